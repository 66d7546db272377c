// Hands a team's waiting tickets to its agents, and sees that no change leaves room unused.
part of dispatch

// The most tickets that one transaction hands out, so that it doesn't hold the team's lock for
// long.
const batch_size = 20

// The tickets that wait in a team's queue, with R's columns. Sort them by `id`.
//
// Given plain columns, Postgres may look for the oldest by reading every team's tickets in order of
// id. So this finds them by a `case`, and gives `id + 0` as their `id`, since only the index
// ticket_by_queue fits those two. The table's own `id` is its first column, which is renamed.
pub fn queue_of<R: sql.Row + record of sql.Row>(
  tickets: sql.Rows<access.Tickets>,
  team_id: Int,
) -> sql.Rows<R> {
  """
    select * from (
      select *, id + 0 as id from {tickets}
      where case when status = 'waiting' then team_id end = {team_id}) queue (stored_id)
    """
}

// The front of the queue, without the tickets that are only for agents who are offline or full. The
// database doesn't count anyone's load until it meets a ticket that isn't for everyone.
fn oldest_to_offer(edit tx: Tx, team: LockedTeam, most: Int) -> List<Waiting> {
  queue = queue_of<Waiting>(access.tickets_to_move().read_only(), team.id)
  tx.all<Waiting>("""
    with available as (
      select id from {access.agents_to_serve()}
      where team_id = {team.id} and is_online and capacity > (
        select count(*) from {access.assignments_to_count()}
        where assignment.team_id = agent.team_id and assignment.agent_id = agent.id))
    select id, waits_for, handed_back_by from {queue}
    where case
      when waits_for is not null then waits_for in (select id from available)
      when cardinality(handed_back_by) > 0 then not handed_back_by @> array(select id from available)
      else true end
    order by id limit {most}
    """)
}

fn can_hand_out(edit tx: Tx, team: LockedTeam, saved: Roster) -> Bool {
  saved.has_room() and not oldest_to_offer(edit tx, team, 1).is_empty()
}

// A ticket joins the team's queue even if someone has room, so that it can't overtake an older one.
// This then serves the queue, and says why if that didn't reach the ticket.
fn offer_to_team(edit tx: Tx, team: LockedTeam, id: Int) -> Location {
  saved = serve_queue(edit tx, team)
  location = locate(edit tx, id)
  if location.status == :waiting {
    ticket = row.required(tx.find<Waiting>(access.tickets_to_move(), id))
    history.record(edit tx, id, :queued(history.Queued { because: saved.holdup(ticket) }))
  }

  location
}

// If an agent fills up, the rest of the tickets that were read may be for them alone. So this reads
// again until the batch is full, for as long as that hands out any.
fn serve_queue(edit tx: Tx, team: LockedTeam) -> Roster {
  var left = batch_size
  loop {
    waiting = oldest_to_offer(edit tx, team, left)
    (moves, saved) = team.update(edit tx, roster => Moves { handouts: roster.assign_all(waiting) })
    for given in moves.handouts { save_handout(edit tx, given) }

    has_read_all = waiting.size < left
    if has_read_all or not can_hand_out(edit tx, team, saved) { return saved }

    left -= moves.handouts.size
    if left == 0 or moves.handouts.is_empty() {
      drain_later(edit tx, team)
      return saved
    }
  }
}

fn save_handout(edit tx: Tx, given: Handout) {
  tx.must_change("""
    update {access.tickets_to_move()}
    set status = 'open', agent_id = {given.agent_id}, waits_for = null
    where id = {given.ticket.id} and status = 'waiting'
    """)

  assigned = history.Assigned { agent_id: given.agent_id, skipped: given.skipped }
  history.record(edit tx, given.ticket.id, :assigned(assigned))
}

// Other modules change a roster through this, so that none can make room and leave tickets waiting.
// `change` isn't proved if it hands out a ticket or releases one.
pub fn update_roster(
  edit tx: Tx,
  team: LockedTeam,
  change: pure fn(edit Roster) fails error.Error,
) -> Roster {
  update_then_drain(edit tx, team, roster => {
    change(edit roster)
    Moves {}
  })
}

// Gives the ticket's agent that room again. Fails with 409 unless it's open in the team.
fn release(edit tx: Tx, team: LockedTeam, id: Int) -> Roster {
  update_then_drain(edit tx, team, roster => {
    roster.release(id)
    Moves { released: id }
  })
}

fn update_then_drain(
  edit tx: Tx,
  team: LockedTeam,
  change: pure fn(edit Roster) -> Moves fails error.Error,
) -> Roster {
  (_, saved) = team.update(edit tx, change)
  if can_hand_out(edit tx, team, saved) { drain_later(edit tx, team) }
  saved
}
