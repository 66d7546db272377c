// Moves tickets between queues and agents. No other module changes a ticket.
import json { Json }
import sql { Row }
import server/db { Tx }
import server/row
import ./access
import ./routing { Message }
import ./rules

pub type Status = triage | waiting | open | closed
pub Status is Json
pub Status is Row

// Where a ticket is. It has a team unless it's in triage, and an agent if it's open or closed.
pub data Location is Row { id: Int, status: Status, team_id: Int?, agent_id: Int? }
pub Location is Json { writes_null = true }

pub fn receive(edit tx: Tx, message: Message) -> Location {
  verdict = rules.judge(edit tx, message)
  add_ticket(edit tx, message, verdict.rule?.team_id)
}

fn add_ticket(edit tx: Tx, message: Message, team_id: Int?) -> Location {
  status: Status = if team_id is none { :triage } else { :waiting }
  row.required(tx.execute_one<Location>("""
    insert into {access.tickets_to_move()} (channel, sender, subject, body, priority, status, team_id)
    values ({message.channel}, {message.sender}, {message.subject}, {message.body},
      {message.priority}, {status}, {team_id})
    returning id, status, team_id, agent_id
    """))
}
