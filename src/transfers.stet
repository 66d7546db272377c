// Which transfers are refused, and who may take a ticket after one. This is plain code on plain
// values, with no database.
import error
import sql { Row }
import ./locations { Status }
import ./roster { Waiting }
import ./terms

// Where a ticket is, and who may take it.
pub data Standing is Row {
  id: Int,
  status: Status,
  team_id: Int?,
  agent_id: Int?,
  waits_for: Int?,
  handed_back_by: List<Int>,
}

// Returns the ticket as it will wait in that team's queue, or in triage if there's no team.
// `named` is one of that team's agents.
pub fn requeue(ticket: Standing, team_id: Int?, named: Int?) -> Waiting {
  claim fails == (ticket.status == :closed or changes_nothing(ticket, team_id, named))
  claim if succeeds { result.id == ticket.id and result.waits_for == named }

  // A hand-back lasts until the ticket leaves the team or that agent is named, and no longer.
  claim every id: Int {
    if succeeds {
      result.handed_back_by.has(id)
        == (team_id == ticket.team_id
          and named != some(id)
          and (ticket.handed_back_by.has(id) or (named is none and ticket.agent_id == some(id))))
    }
  }

  // A transfer within a team never lets the ticket go straight back to the agent who had it.
  claim if succeeds and team_id == ticket.team_id and ticket.agent_id is some(holder) {
    not terms.may_take(result, holder)
  }

  if ticket.status == :closed { fail error.conflict("the ticket is closed", code: "closed") }
  if team_id != ticket.team_id { return Waiting { id: ticket.id, waits_for: named } }

  var handed_back_by = copy ticket.handed_back_by
  if named is some(agent_id) {
    if named == ticket.agent_id or named == ticket.waits_for { fail no_change() }
    handed_back_by.retain(other => other != agent_id)
  } else if ticket.agent_id is some(holder) {
    handed_back_by.push(holder)
  } else if ticket.waits_for is none {
    fail no_change()
  }

  Waiting { id: ticket.id, waits_for: named, handed_back_by }
}

spec fn changes_nothing(ticket: Standing, team_id: Int?, named: Int?) -> Bool {
  team_id == ticket.team_id and match named {
    some(_) => named == ticket.agent_id or named == ticket.waits_for
    none => ticket.agent_id is none and ticket.waits_for is none
  }
}

fn no_change() -> error.Error {
  error.conflict("that transfer would change nothing", code: "no_change")
}
