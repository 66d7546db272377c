// Moves tickets between queues and agents. No other module changes a ticket. This file has the
// moves that a request can ask for, and its parts have the work that those share.
part dispatch/locks, dispatch/queues, dispatch/drains

import error
import sql
import server/db { Tx }
import server/jobs
import server/jobs_sql
import server/row
import ./access
import ./conditions { Message }
import ./history
import ./judging { Verdict }
import ./locations { Location, Status }
import ./locked_team { LockedTeam, Moves }
import ./roster { Handout, Roster, Waiting }
import ./transfers { Standing }

pub fn receive(edit tx: Tx, verdict: Verdict) -> Location {
  // The ticket is added once, for the team of the rule that was picked, or for triage if none was.
  claim if succeeds { add_ticket.calls.size == 1 }
  claim before add_ticket(_, added, team_id) {
    added == verdict.message and team_id == verdict.rule?.team_id
  }

  rule = verdict.rule else {
    id = add_ticket(edit tx, verdict.message, none)
    history.record(edit tx, id, :matched_no_rule(history.Unmatched {
      rules_version: verdict.version,
    }))

    return locate(edit tx, id)
  }

  team = locked_team.lock(edit tx, rule.team_id)
  id = add_ticket(edit tx, verdict.message, team.id)
  history.record(edit tx, id, :matched_rule(history.Matched {
    rules_version: verdict.version,
    rule,
  }))

  offer_to_team(edit tx, team, id)
}

fn locate(edit tx: Tx, id: Int) -> Location {
  row.required(tx.find<Location>(access.tickets_to_move(), id))
}

fn add_ticket(edit tx: Tx, message: Message, team_id: Int?) -> Int {
  status: Status = if team_id is none { :triage } else { :waiting }
  row.required(tx.execute_one<Int>("""
    insert into {access.tickets_to_move()} (channel, sender, subject, body, priority, status, team_id)
    values ({message.channel}, {message.sender}, {message.subject}, {message.body},
      {message.priority}, {status}, {team_id})
    returning id
    """))
}

// Fails with 409 unless the ticket is open.
pub fn close(edit tx: Tx, ticket: LockedTicket, by_account: Int) -> Location {
  id = ticket.location.id
  _ = release(edit tx, ticket.team else fail roster.not_open(), id)
  tx.must_change("update {access.tickets_to_move()} set status = 'closed' where id = {id}")
  history.record(edit tx, id, :closed(history.Closed { by_account }))
  locate(edit tx, id)
}

// The ticket goes back through the queue, named for its agent, so it waits if they're offline or
// full. Fails with 409 unless the ticket is closed.
pub fn reopen(edit tx: Tx, ticket: LockedTicket, by_account: Int) -> Location {
  (id, was) = (ticket.location.id, ticket.location)
  (:closed, some(team)) = (was.status, ticket.team)
    else fail error.conflict("the ticket isn't closed", code: "not_closed")

  // If they've left the team, nobody is named, and the ticket is for the others.
  named = tx.one<Int>("""
    select id from {access.agents_to_serve()} where id = {was.agent_id} and team_id = {team.id}
    """)

  tx.must_change("""
    update {access.tickets_to_move()}
    set status = 'waiting', agent_id = null, waits_for = {named} where id = {id}
    """)

  removed_agent_id = if named is none { was.agent_id } else { none }
  history.record(edit tx, id, :reopened(history.Reopened { by_account, removed_agent_id }))
  offer_to_team(edit tx, team, id)
}

// Fails with 409 unless the ticket is in triage.
pub fn send_from_triage(edit tx: Tx, team: LockedTeam, id: Int, by_account: Int) -> Location {
  _ = tx.execute_one<Int>("""
    update {access.tickets_to_move()} set status = 'waiting', team_id = {team.id}
    where id = {id} and status = 'triage' returning id
    """)
    else fail error.conflict("the ticket isn't in triage", code: "not_in_triage")

  history.record(edit tx, id, :sent_from_triage(history.Sent { team_id: team.id, by_account }))
  offer_to_team(edit tx, team, id)
}

// A `target` of none is triage, and `named` is its agent.
pub data Transfer { target: LockedTeam?, named: Int?, reason: Text, by_account: Int }

// The caller has already decided that this account may make the transfer.
pub fn transfer(edit tx: Tx, locked: LockedTicket, order: Transfer) -> Location {
  id = locked.location.id
  was = row.required(tx.find<Standing>(access.tickets_to_move(), id))
  team_id = order.target?.id
  ticket = transfers.requeue(was, team_id, order.named)
  if was.status == :open and locked.team is some(source) {
    saved = release(edit tx, source, id)
    if team_id == was.team_id and not saved.has_agent_for(ticket) {
      fail error.conflict("no other agent in the team may take the ticket", code: "no_other_agent")
    }
  }

  status: Status = if team_id is none { :triage } else { :waiting }
  tx.must_change("""
    update {access.tickets_to_move()}
    set status = {status}, team_id = {team_id}, agent_id = null, waits_for = {ticket.waits_for},
      handed_back_by = {ticket.handed_back_by}::int8[], transfer_reason = {order.reason}
    where id = {id}
    """)

  history.record(edit tx, id, :transferred(history.Transferred {
    by_account: order.by_account,
    reason: order.reason,
    from_team_id: was.team_id,
    from_agent_id: was.agent_id,
    to_team_id: team_id,
    to_agent_id: ticket.waits_for,
  }))

  offer_to_team(edit tx, order.target else return locate(edit tx, id), id)
}

// The agent's open tickets go back to the team's queue, and those that waited for them stay in it.
pub fn remove_agent(edit tx: Tx, team: LockedTeam, agent_id: Int, by_account: Int) {
  returned = tx.execute_all<Int>("""
    update {access.tickets_to_move()} set status = 'waiting', agent_id = null, waits_for = null
    where team_id = {team.id} and (agent_id = {agent_id} and status = 'open' or waits_for = {agent_id})
    returning id
    """)

  history.record_for_each(edit tx, returned, :agent_removed(history.Removed {
    agent_id,
    by_account,
  }))

  _ = update_roster(edit tx, team, roster => roster.leave(agent_id))
}
