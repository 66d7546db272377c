// Moves tickets between queues and agents. No other module changes a ticket.
import error
import json { Json }
import sql { Row }
import server/db { Tx }
import server/jobs
import server/jobs_sql
import server/row
import ./access
import ./history
import ./locked_team { LockedTeam, Moves }
import ./roster { Handout, Roster, Waiting }
import ./routing { Message }
import ./rules
import ./transfers { Standing }

pub type Status = triage | waiting | open | closed
pub Status is Json
pub Status is Row

// Where a ticket is. It has a team unless it's in triage, and an agent if it's open or closed.
pub data Location is Row { id: Int, status: Status, team_id: Int?, agent_id: Int? }
pub Location is Json { writes_null = true }

pub fn receive(edit tx: Tx, verdict: rules.Verdict) -> Location {
  // The ticket is added once, for the team of the rule that was picked, or for triage if none was.
  claim if succeeds { add_ticket.calls.size == 1 }
  claim before add_ticket(_, added, team_id) {
    added == verdict.message and team_id == verdict.rule?.team_id
  }

  rule = verdict.rule else {
    id = add_ticket(edit tx, verdict.message, none)
    history.record(edit tx, id, :matched_no_rule(history.Unmatched {
      rules_version: verdict.version,
    }))

    return locate(edit tx, id)
  }

  team = locked_team.lock(edit tx, rule.team_id)
  id = add_ticket(edit tx, verdict.message, team.id)
  history.record(edit tx, id, :matched_rule(history.Matched {
    rules_version: verdict.version,
    rule,
  }))

  offer_newcomer(edit tx, team, id)
}

// A ticket joins the team's queue even if someone has room, so that it can't overtake an older one.
// This then serves the queue, and says why if that didn't reach the ticket.
fn offer_newcomer(edit tx: Tx, team: LockedTeam, id: Int) -> Location {
  saved = serve_queue(edit tx, team)
  location = locate(edit tx, id)
  if location.status == :waiting {
    ticket = row.required(tx.find<Waiting>(access.tickets_to_move(), id))
    history.record(edit tx, id, :queued(history.Queued { because: saved.holdup(ticket) }))
  }

  location
}

fn locate(edit tx: Tx, id: Int) -> Location {
  row.required(tx.find<Location>(access.tickets_to_move(), id))
}

fn add_ticket(edit tx: Tx, message: Message, team_id: Int?) -> Int {
  status: Status = if team_id is none { :triage } else { :waiting }
  row.required(tx.execute_one<Int>("""
    insert into {access.tickets_to_move()} (channel, sender, subject, body, priority, status, team_id)
    values ({message.channel}, {message.sender}, {message.subject}, {message.body},
      {message.priority}, {status}, {team_id})
    returning id
    """))
}

// The most tickets that one transaction hands out, so that it doesn't hold the team's lock for
// long.
const batch_size = 20

// The tickets that wait in a team's queue. Sort them by `id + 0`. Only the index ticket_by_queue
// fits those two expressions. Given plain columns, Postgres may look for the oldest by reading
// every team's tickets in order of id.
pub fn queue_of(tickets: sql.Rows<access.Tickets>, team_id: Int) -> sql.Rows<access.Tickets> {
  tickets.where("case when status = 'waiting' then team_id end = {team_id}")
}

// The front of the queue, without the tickets that are only for agents who are offline or full. The
// database doesn't count anyone's load until it meets a ticket that isn't for everyone.
fn oldest_to_offer(edit tx: Tx, team: LockedTeam, most: Int) -> List<Waiting> {
  queue = queue_of(access.tickets_to_move().read_only(), team.id)
  tx.all<Waiting>("""
    with available as (
      select id from {access.agents_to_serve()}
      where team_id = {team.id} and is_online and capacity > (
        select count(*) from {access.assignments_to_count()}
        where assignment.team_id = agent.team_id and assignment.agent_id = agent.id))
    select id, waits_for, handed_back_by from {queue}
    where case
      when waits_for is not null then waits_for in (select id from available)
      when cardinality(handed_back_by) > 0 then not handed_back_by @> array(select id from available)
      else true end
    order by id + 0 limit {most}
    """)
}

fn can_hand_out(edit tx: Tx, team: LockedTeam, saved: Roster) -> Bool {
  saved.has_room() and not oldest_to_offer(edit tx, team, 1).is_empty()
}

// If an agent fills up, the rest of the tickets that were read may be for them alone. So this reads
// again until the batch is full, for as long as that hands out any.
fn serve_queue(edit tx: Tx, team: LockedTeam) -> Roster {
  var left = batch_size
  loop {
    waiting = oldest_to_offer(edit tx, team, left)
    (moves, saved) = team.update(edit tx, roster => Moves { handouts: roster.assign_all(waiting) })
    for given in moves.handouts { save_handout(edit tx, given) }

    has_read_all = waiting.size < left
    if has_read_all or not can_hand_out(edit tx, team, saved) { return saved }

    left -= moves.handouts.size
    if left == 0 or moves.handouts.is_empty() {
      drain_later(edit tx, team)
      return saved
    }
  }
}

fn save_handout(edit tx: Tx, given: Handout) {
  tx.must_change("""
    update {access.tickets_to_move()}
    set status = 'open', agent_id = {given.agent_id}, waits_for = null
    where id = {given.ticket.id} and status = 'waiting'
    """)

  assigned = history.Assigned { agent_id: given.agent_id, skipped: given.skipped }
  history.record(edit tx, given.ticket.id, :assigned(assigned))
}

// Other modules change a roster through this, so that none can make room and leave tickets waiting.
// `change` isn't proved if it hands out a ticket or releases one.
pub fn update_roster(
  edit tx: Tx,
  team: LockedTeam,
  change: pure fn(edit Roster) fails error.Error,
) -> Roster {
  (_, saved) = team.update(edit tx, roster => {
    change(edit roster)
    Moves {}
  })

  drain_later_if_needed(edit tx, team, saved)
  saved
}

// Keeps the ticket where it is until the transaction ends, and returns its team, or none for
// triage. Fails with 404 unless it's among `visible`.
pub fn lock_team_of(edit tx: Tx, visible: sql.Rows<access.Tickets>, id: Int) -> LockedTeam? {
  var team: LockedTeam? = none

  // Until it's locked, the ticket can go to another team or agent, so each lock needs a new look.
  loop {
    match error.found(tx.find<Location>(visible, id)).team_id {
      some(team_id) if team?.id == some(team_id) => return team
      some(team_id) => team = locked_team.lock(edit tx, team_id)
      none => if lock_in_triage(edit tx, id) { return none }
    }
  }
}

// Triage has no lock, so this takes the ticket's own. Returns false if the ticket has left.
fn lock_in_triage(edit tx: Tx, id: Int) -> Bool {
  tx.one<Int>("""
    select id from {access.tickets_to_move()} where id = {id} and status = 'triage'
    for no key update
    """)
    is not none
}

// Gives the ticket's agent that room again. Fails with 409 unless it's open in the team.
fn release(edit tx: Tx, team: LockedTeam, id: Int) -> Roster {
  (_, saved) = team.update(edit tx, roster => {
    roster.release(id)
    Moves { released: id }
  })

  drain_later_if_needed(edit tx, team, saved)
  saved
}

// Fails with 409 unless one of the team's agents has the ticket open.
pub fn close(edit tx: Tx, team: LockedTeam, id: Int, by_account: Int) -> Location {
  _ = release(edit tx, team, id)
  tx.must_change("update {access.tickets_to_move()} set status = 'closed' where id = {id}")
  history.record(edit tx, id, :closed(history.Closed { by_account }))
  locate(edit tx, id)
}

pub fn not_closed() -> error.Error {
  error.conflict("the ticket isn't closed", code: "not_closed")
}

// The ticket goes back through the queue, named for its agent, so it waits if they're offline or
// full. `team` comes from `lock_team_of`. Fails with 409 unless the ticket is closed.
pub fn reopen(edit tx: Tx, team: LockedTeam, id: Int, by_account: Int) -> Location {
  was = locate(edit tx, id)
  if was.status != :closed { fail not_closed() }

  // If they've left the team, nobody is named, and the ticket is for the others.
  named = tx.one<Int>("""
    select id from {access.agents_to_serve()} where id = {was.agent_id} and team_id = {team.id}
    """)

  tx.must_change("""
    update {access.tickets_to_move()}
    set status = 'waiting', agent_id = null, waits_for = {named} where id = {id}
    """)

  removed_agent_id = if named is none { was.agent_id } else { none }
  history.record(edit tx, id, :reopened(history.Reopened { by_account, removed_agent_id }))
  offer_newcomer(edit tx, team, id)
}

// Fails with 409 unless the ticket is in triage.
pub fn send_from_triage(edit tx: Tx, team: LockedTeam, id: Int, by_account: Int) -> Location {
  _ = tx.execute_one<Int>("""
    update {access.tickets_to_move()} set status = 'waiting', team_id = {team.id}
    where id = {id} and status = 'triage' returning id
    """)
    else fail error.conflict("the ticket isn't in triage", code: "not_in_triage")

  history.record(edit tx, id, :sent_from_triage(history.Sent { team_id: team.id, by_account }))
  offer_newcomer(edit tx, team, id)
}

// `source` comes from `lock_team_of`. A `target` of none is triage, and `named` is its agent.
pub data Transfer {
  source: LockedTeam?,
  target: LockedTeam?,
  named: Int?,
  reason: Text,
  by_account: Int,
  is_by_lead: Bool,
}

// Fails with 409 if an agent asks for a ticket that only waits for them.
pub fn transfer(edit tx: Tx, id: Int, order: Transfer) -> Location {
  was = row.required(tx.find<Standing>(access.tickets_to_move(), id))
  if not order.is_by_lead and was.agent_id != some(order.by_account) { fail roster.not_open() }

  team_id = order.target?.id
  ticket = transfers.requeue(was, team_id, order.named)
  if was.status == :open and order.source is some(source) {
    saved = release(edit tx, source, id)
    if team_id == was.team_id and not saved.has_agent_for(ticket) {
      fail error.conflict("no other agent in the team may take the ticket", code: "no_other_agent")
    }
  }

  status: Status = if team_id is none { :triage } else { :waiting }
  tx.must_change("""
    update {access.tickets_to_move()}
    set status = {status}, team_id = {team_id}, agent_id = null, waits_for = {ticket.waits_for},
      handed_back_by = {ticket.handed_back_by}::int8[], transfer_reason = {order.reason}
    where id = {id}
    """)

  history.record(edit tx, id, :transferred(history.Transferred {
    by_account: order.by_account,
    reason: order.reason,
    from_team_id: was.team_id,
    from_agent_id: was.agent_id,
    to_team_id: team_id,
    to_agent_id: ticket.waits_for,
  }))

  offer_newcomer(edit tx, order.target else return locate(edit tx, id), id)
}

// The agent's open tickets go back to the team's queue, and those that waited for them stay in it.
pub fn remove_agent(edit tx: Tx, team: LockedTeam, agent_id: Int, by_account: Int) {
  returned = tx.execute_all<Int>("""
    update {access.tickets_to_move()} set status = 'waiting', agent_id = null, waits_for = null
    where team_id = {team.id} and (agent_id = {agent_id} and status = 'open' or waits_for = {agent_id})
    returning id
    """)

  history.record_for_each(edit tx, returned, :agent_removed(history.Removed {
    agent_id,
    by_account,
  }))

  _ = update_roster(edit tx, team, roster => roster.leave(agent_id))
}

// ## Draining in the background
// A job's owner is the team's id. It holds nothing else, since it serves the queue as it finds it,
// and so it's harmless to run twice.

data Drains {}
Drains is jobs_sql.Queue<Text> { name = "drains" }

fn drain_later(edit tx: Tx, team: LockedTeam) { Drains {}.add(edit tx, "{team.id}", "") }

fn drain_later_if_needed(edit tx: Tx, team: LockedTeam, saved: Roster) {
  if can_hand_out(edit tx, team, saved) { drain_later(edit tx, team) }
}

pub fn run_drains() {
  // A team's second job would only hold a connection while it waited for the lock.
  options = jobs.Options {
    waits: jobs.doubling(1s, 1m),
    give_up: :not_ever,
    max_concurrent: 4,
    max_concurrent_per_owner: 1,
  }

  Drains {}.run_calls(:exact, (owner: Text, _: jobs.Job<Text>) => drain(owner), options)
}

fn drain(owner: Str) {
  team_id = owner.to_int() else panic("a drain's owner is a team's id")
  db.transaction(tx => {
    team = locked_team.wait_for_lock(edit tx, team_id)
    _ = serve_queue(edit tx, team)
  })
}
