import keys
import server/scenarios { becomes_true }
import ./scene { add_agent, add_team, lead, set_rules, submit, with_server }

with scenarios
with Keys, keys.KeyChecks = scene.server_keys()

// Returns the ticket's events as JSON, without their times.
fn events_of(ticket_id: Int) -> List<Text> {
  reply = lead().get("/tickets/{ticket_id}/history")
  List.filled_by(reply.int_at("events.size"), at => {
    reply.json_at("events.{at}").replace("\"at\":{reply.json_at("events.{at}.at")},", "")
  })
}

test "a lead sees the rule that matched as it was then, and who was skipped" {
  with_server(() => {
    team = add_team("billing")
    _ = set_rules([("priority > 5", add_team("urgent")), ("priority > 2", team)])
    (ann, _, _) = (add_agent("ann", team, 1), add_agent("bo", team, 0), add_agent("cy", team, 1))
    ann.set_online(false)
    _ = submit("Help", 3)
    _ = set_rules([])

    expect events_of(1) == [
      `{"event":"matched_rule","rules_version":1,"rule":{"position":2,"name":"to 1","condition":"priority > 2","team_id":1}}`,
      `{"event":"assigned","agent_id":4,"skipped":[{"agent_id":2,"because":"offline"},{"agent_id":3,"because":"at_capacity"}]}`,
    ]

    expect ann.client.get("/tickets/1/history").status() == 403
    expect lead().get("/tickets/2/history").status() == 404
  })
}

test "every move of a ticket is in its history" {
  with_server(() => {
    team = add_team("billing")
    _ = submit()
    _ = scene.send_to(team, 1)
    (ann, bo) = (add_agent("ann", team, 1), add_agent("bo", team, 1))
    expect becomes_true(2s, () => ann.open_tickets() == [1])
    _ = lead().delete("/agents/{ann.id}")
    expect becomes_true(2s, () => bo.open_tickets() == [1])
    _ = bo.close(1)

    expect events_of(1) == [
      `{"event":"matched_no_rule","rules_version":0}`,
      `{"event":"sent_from_triage","team_id":1,"by_account":1}`,
      `{"event":"queued","because":"no_agents"}`,
      `{"event":"assigned","agent_id":2,"skipped":[]}`,
      `{"event":"agent_removed","agent_id":2,"by_account":1}`,
      `{"event":"assigned","agent_id":3,"skipped":[]}`,
      `{"event":"closed","by_account":3}`,
    ]
  })
}
