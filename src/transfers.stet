// Which transfers are refused, and who may take a ticket after one. This is plain code on plain
// values, with no database.
import error
import sql { Row }
import ./dispatch { Status }
import ./roster { Waiting }

// Where a ticket is, and who may take it.
pub data Standing is Row {
  id: Int,
  status: Status,
  team_id: Int?,
  agent_id: Int?,
  handed_back_by: List<Int>,
}

// Returns the ticket as it will wait in that team's queue, or in triage if there's no team.
pub fn requeue(ticket: Standing, team_id: Int?) -> Waiting {
  if ticket.status == :closed { fail error.conflict("the ticket is closed", code: "closed") }
  if team_id != ticket.team_id { return Waiting { id: ticket.id } }

  holder = ticket.agent_id else fail no_change()
  Waiting { id: ticket.id, handed_back_by: ticket.handed_back_by + [holder] }
}

fn no_change() -> error.Error {
  error.conflict("that transfer would change nothing", code: "no_change")
}
