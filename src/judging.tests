import json
import keys
import server/scenarios
import ./scene { add_team, lead, set_rules, with_server }

with scenarios
with Keys, keys.KeyChecks = scene.server_keys()

test "an underscore in a like stands for any one character" {
  with_server(() => {
    _ = set_rules([(`sender like "no_reply@%"`, add_team("billing"))])
    for (sender, status) in [
      ("no_reply@x.org", "waiting"),
      ("No-Reply@x.org", "waiting"),
      ("noéreply@x.org", "waiting"),
      ("noreply@x.org", "triage"),
      ("no--reply@x.org", "triage"),
    ] {
      sent = json.object().put("channel", "mail").put("sender", sender).put("subject", "Help")
      expect lead().post("/tickets", sent.finish()).text_at("status") == status
    }
  })
}

test "a ticket is judged by the latest rules, even if only a team, a name or nothing changed" {
  with_server(() => {
    (billing, tech) = (add_team("billing"), add_team("tech"))
    saves = [("refunds", billing), ("refunds", tech), ("returns", tech), ("returns", tech)]
    for version, (name, team) in saves {
      rule = json.object()
        .put("name", name)
        .put("condition", `subject contains "refund"`)
        .put("team_id", team)
        .finish()

      _ = lead().put("/rules", "\{\"version\":{version},\"rules\":[{rule}]}")
      taken = scene.submit("Refund")
      expect taken.int_at("team_id") == team

      shown = lead().get("/tickets/{taken.int_at("id")}/history")
      expect shown.int_at("events.0.rules_version") == version + 1
      expect shown.text_at("events.0.rule.name") == name
    }
  })
}
