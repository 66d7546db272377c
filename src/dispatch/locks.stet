// Keeps a ticket from moving while a request decides what to do with it.
part of dispatch

// Keeps the ticket where it is until the transaction ends, and returns its team, or none for
// triage. Fails with 404 unless it's among `visible`.
pub fn lock_team_of(edit tx: Tx, visible: sql.Rows<access.Tickets>, id: Int) -> LockedTeam? {
  var team: LockedTeam? = none

  // Until it's locked, the ticket can go to another team or agent, so each lock needs a new look.
  loop {
    match error.found(tx.find<Location>(visible, id)).team_id {
      some(team_id) if team?.id == some(team_id) => return team
      some(team_id) => team = locked_team.lock(edit tx, team_id)
      none => if lock_in_triage(edit tx, id) { return none }
    }
  }
}

// Triage has no lock, so this takes the ticket's own. Returns false if the ticket has left.
fn lock_in_triage(edit tx: Tx, id: Int) -> Bool {
  tx.one<Int>("""
    select id from {access.tickets_to_move()} where id = {id} and status = 'triage'
    for no key update
    """)
    is not none
}
