import json
import keys
import tasks
import server/scenarios
import ./scene { add_team, lead, set_rules, ticket_ids, with_server }

with scenarios
with Keys, keys.KeyChecks = scene.server_keys()

test "a ticket goes to the team of the first rule that matches, or to triage" {
  with_server(() => {
    (billing, urgent) = (add_team("billing"), add_team("urgent"))
    _ = set_rules([
      (`priority >= 3 and subject contains "refund"`, billing),
      ("priority >= 3", urgent),
    ])

    expect scene.submit("Refund, please", 3).int_at("team_id") == billing
    expect scene.submit("It's on fire", 3).int_at("team_id") == urgent
    expect scene.submit("Refund, please", 2).body
      == `{"id":3,"status":"triage","team_id":null,"agent_id":null}`

    // New rules apply to new tickets, and leave the others where they are.
    _ = set_rules([("true", urgent), ("true", billing)])
    expect scene.submit("Refund, please", 3).int_at("team_id") == urgent
    expect ticket_ids(lead(), "status=triage") == [3]
    expect ticket_ids(lead(), "status=waiting&team_id={billing}") == [1]
    expect ticket_ids(lead(), "team_id={urgent}") == [2, 4]
  })
}

test "a search ignores capitals outside ASCII, and the ticket is stored as it was sent" {
  with_server(() => {
    billing = add_team("billing")
    _ = set_rules([
      (`subject contains "возврат"`, billing),
      (`subject like "%rückerstattung"`, billing),
    ])

    for at, subject in ["ВОЗВРАТ денег", "Bitte RÜCKERSTATTUNG"] {
      expect scene.submit(subject).text_at("status") == "waiting"
      expect lead().get("/tickets/{at + 1}/history").int_at("events.0.rule.position") == at + 1
      expect lead().get("/tickets/{at + 1}").text_at("subject") == subject
    }

    expect scene.submit("Bitte Ruckerstattung").text_at("status") == "triage"
    _ = set_rules([(`subject = "возврат"`, billing)])
    expect scene.submit("Возврат").text_at("status") == "triage"
  })
}

test "an underscore in a like stands for any one character" {
  with_server(() => {
    _ = set_rules([(`sender like "no_reply@%"`, add_team("billing"))])
    for (sender, status) in [
      ("no_reply@x.org", "waiting"),
      ("No-Reply@x.org", "waiting"),
      ("noéreply@x.org", "waiting"),
      ("noreply@x.org", "triage"),
      ("no--reply@x.org", "triage"),
    ] {
      sent = json.object().put("channel", "mail").put("sender", sender).put("subject", "Help")
      expect lead().post("/tickets", sent.finish()).text_at("status") == status
    }
  })
}

test "a ticket is judged by the latest rules, even if only a team, a name or nothing changed" {
  with_server(() => {
    (billing, tech) = (add_team("billing"), add_team("tech"))
    saves = [("refunds", billing), ("refunds", tech), ("returns", tech), ("returns", tech)]
    for version, (name, team) in saves {
      rule = json.object()
        .put("name", name)
        .put("condition", `subject contains "refund"`)
        .put("team_id", team)
        .finish()

      _ = lead().put("/rules", "\{\"version\":{version},\"rules\":[{rule}]}")
      taken = scene.submit("Refund")
      expect taken.int_at("team_id") == team

      shown = lead().get("/tickets/{taken.int_at("id")}/history")
      expect shown.int_at("events.0.rules_version") == version + 1
      expect shown.text_at("events.0.rule.name") == name
    }
  })
}

test "tickets that arrive as the rules change are each judged by the version in their history" {
  set_time_limit(2m)
  with_server(() => {
    teams = [add_team("billing"), add_team("sales")]
    _ = set_rules([(`subject contains "refund"`, teams[0])])
    _ = simulate(only: [], () => tasks.map_index(3, i => {
      if i > 0 { return scene.submit("Refund my order") }
      set_rules([(`subject contains "order"`, teams[1])])
    }))

    for id in 1..=2 {
      matched = lead().get("/tickets/{id}/history")
      expect matched.int_at("events.0.rule.team_id")
        == teams[matched.int_at("events.0.rules_version") - 1]
    }

    expect scene.submit("Refund my order").int_at("team_id") == teams[1]
  })
}
