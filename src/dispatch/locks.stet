// Keeps a ticket from moving while a request decides what to do with it.
part of dispatch

// A ticket that stays where it is until the transaction ends. `team` is none in triage.
pub type LockedTicket { pub readonly location: Location, team: LockedTeam? }

// Fails with 404 unless the ticket is among `visible`.
pub fn lock_ticket(edit tx: Tx, visible: sql.Rows<access.Tickets>, id: Int) -> LockedTicket {
  var team: LockedTeam? = none

  // Until it's locked, the ticket can go to another team or agent, so each lock needs a new look.
  loop {
    location = error.found(tx.find<Location>(visible, id))
    match location.team_id {
      some(team_id) if team?.id == some(team_id) => return LockedTicket { location, team }
      some(team_id) => team = locked_team.lock(edit tx, team_id)
      none => if lock_in_triage(edit tx, id) { return LockedTicket { location, team: none } }
    }
  }
}

// Triage has no lock, so this takes the ticket's own. Returns false if the ticket has left.
fn lock_in_triage(edit tx: Tx, id: Int) -> Bool {
  tx.one<Int>("""
    select id from {access.tickets_to_move()} where id = {id} and status = 'triage'
    for no key update
    """)
    is not none
}
