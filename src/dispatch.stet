// Moves tickets between queues and agents. No other module changes a ticket.
import json { Json }
import sql { Row }
import server/db { Tx }
import server/row
import ./access
import ./locked_team { LockedTeam }
import ./routing { Message }
import ./rules

pub type Status = triage | waiting | open | closed
pub Status is Json
pub Status is Row

// Where a ticket is. It has a team unless it's in triage, and an agent if it's open or closed.
pub data Location is Row { id: Int, status: Status, team_id: Int?, agent_id: Int? }
pub Location is Json { writes_null = true }

pub fn receive(edit tx: Tx, message: Message) -> Location {
  verdict = rules.judge(edit tx, message)
  rule = verdict.rule else {
    id = add_ticket(edit tx, message, none)
    return locate(edit tx, id)
  }

  // It joins the queue even if someone has room, so that it can't overtake an older ticket.
  team = locked_team.lock(edit tx, rule.team_id)
  id = add_ticket(edit tx, message, team.id)
  serve_queue(edit tx, team)
  locate(edit tx, id)
}

fn locate(edit tx: Tx, id: Int) -> Location {
  row.required(tx.find<Location>(access.tickets_to_move(), id))
}

fn add_ticket(edit tx: Tx, message: Message, team_id: Int?) -> Int {
  status: Status = if team_id is none { :triage } else { :waiting }
  row.required(tx.execute_one<Int>("""
    insert into {access.tickets_to_move()} (channel, sender, subject, body, priority, status, team_id)
    values ({message.channel}, {message.sender}, {message.subject}, {message.body},
      {message.priority}, {status}, {team_id})
    returning id
    """))
}

// The most tickets that one transaction hands out, so that it doesn't hold the team's lock for
// long.
const batch_size = 20

fn oldest_waiting(edit tx: Tx, team: LockedTeam, most: Int) -> List<Int> {
  tx.all<Int>("""
    select id from {access.tickets_to_move()} where team_id = {team.id} and status = 'waiting'
    order by id limit {most}
    """)
}

fn serve_queue(edit tx: Tx, team: LockedTeam) {
  waiting = oldest_waiting(edit tx, team, batch_size)
  (handouts, _) = team.update(edit tx, roster => roster.assign_all(waiting))
  for given in handouts {
    tx.must_change("""
      update {access.tickets_to_move()} set status = 'open', agent_id = {given.agent_id}
      where id = {given.ticket_id} and status = 'waiting'
      """)
  }
}
