import json
import keys
import tasks
import server/scenarios { Reply }
import ./scene { add_team, lead, set_rules, with_server }

with scenarios
with Keys, keys.KeyChecks = scene.server_keys()

test "rules keep their order, and earlier versions can still be read" {
  with_server(() => {
    expect lead().get("/rules").json_at("rules") == "[]"
    (billing, general) = (add_team("billing"), add_team("general"))
    expect set_rules([("priority >= 3", billing), ("true", general)]).int_at("version") == 1
    expect set_rules([("true", general), ("priority >= 3", billing)]).int_at("version") == 2

    expect lead().get("/rules").int_at("rules.1.team_id") == billing
    expect lead().get("/rules/1").json_at("rules.0")
      == `{"position":1,"name":"to 1","condition":"priority >= 3","team_id":1}`
    expect lead().get("/rules/3").status() == 404

    expect set_rules([]).status() == 200
    expect lead().get("/rules").json_at("rules") == "[]"
  })
}

test "a list with a bad rule is refused whole, and the reply says which" {
  with_server(() => {
    team = add_team("billing")
    for condition in ["priority >", "urgency > 3", "subject > 3"] {
      refused = set_rules([("true", team), (condition, team)])
      expect refused.status() == 400 and refused.text_at("field") == "rules[1].condition"
    }

    expect set_rules([("true", team + 1)]).text_at("field") == "rules[0].team_id"
    expect lead().get("/rules").int_at("version") == 0
  })
}

test "when two leads save the same version, only one succeeds" {
  with_server(() => {
    statuses = tasks.map_index(2, _ => lead().put("/rules", `{"version":0,"rules":[]}`).status())
    expect statuses.sorted() == [200, 409]
    expect lead().put("/rules", `{"version":0,"rules":[]}`).text_at("code") == "stale_version"
    expect lead().put("/rules", `{"version":7,"rules":[]}`).text_at("code") == "stale_version"
  })
}

test "each version of the rules names the lead who saved it" {
  with_server(() => {
    lee = scene.add_account("lee", "lead")
    expect lee.client.put("/rules", `{"version":0,"rules":[]}`).status() == 200
    _ = set_rules([])
    expect lead().get("/rules/1").int_at("saved_by") == lee.id
    expect lead().get("/rules/2").int_at("saved_by") == 1
  })
}

test "a rule with a mistyped channel or a null is refused" {
  with_server(() => {
    team = add_team("billing")
    for condition in [
      `channel = "email"`,
      `"Mail" != channel`,
      `true or channel in ("mail", "chat")`,
      "subject != null",
    ] {
      refused = set_rules([("true", team), (condition, team)])
      expect refused.status() == 400 and refused.text_at("field") == "rules[1].condition"
      expect lead().get("/rules").int_at("version") == 0
    }

    refused = set_rules([(`channel = "email"`, team)])
    expect refused.contains(`"mail"`) and refused.contains(`"web"`)

    for condition in [
      `channel in ("mail", "web")`,
      `channel contains "MAIL"`,
      `subject = "email"`,
    ] {
      expect set_rules([("true", team), (condition, team)]).status() == 200
    }
  })
}

test "such rules that were saved earlier are still shown and tried" {
  with_server(() => {
    (_, tech) = (add_team("billing"), add_team("tech"))
    scene.run_sql("insert into rule_list (version, saved_by) values (1, 1)")
    scene.run_sql("""
      insert into rule (version, position, name, condition, team_id) values
        (1, 1, 'mail', 'channel = "email"', 1),
        (1, 2, 'blank', 'subject = null', 1),
        (1, 3, 'the rest', 'true', 2)
      """)

    expect lead().get("/rules").int_at("rules.size") == 3
    taken = scene.submit()
    expect taken.status() == 201 and taken.int_at("team_id") == tech
    expect lead().get("/tickets/1/history").int_at("events.0.rule.position") == 3
  })
}

const texts: [Str] = ["mail", "web", "Mail", "email", "", "null"]

// Returns comparisons of every kind, each with whether a lead may save it.
fn comparisons() -> List<(Text, Bool)> {
  var found: List<(Text, Bool)> = [("channel = subject", true), ("channel in ()", true)]
  for field in ["channel", "subject"] {
    for text in texts {
      is_possible = field != "channel" or text == "mail" or text == "web"
      for operator in ["=", "!=", "<", ">=", "contains", "starts_with"] {
        is_allowed = is_possible or (operator != "=" and operator != "!=")
        found.push(("{field} {operator} '{text}'", is_allowed))
        found.push(("'{text}' {operator} {field}", is_allowed))
      }

      found.push(("{field} like '{text}'", true))
      found.push(("{field} in ('{text}', 'web')", is_possible))
      found.push(("{field} not in ('mail', '{text}')", is_possible))
    }
  }

  for other in ["channel", "body", "priority", "3", "'mail'"] {
    for operator in ["=", "!=", "<"] {
      found.push(("{other} {operator} null", false))
      found.push(("null {operator} {other}", false))
    }

    found.push(("{other} in (null)", false))
  }

  found
}

test "a rule is refused for an unknown channel or a null wherever it stands, and for no other text" {
  set_time_limit(2m)
  shape = each("#", "not #", "true or #", "false and (priority = 1 or not (# and true))")
  with_server(() => {
    team = add_team("billing")
    for (comparison, is_allowed) in comparisons() {
      condition = shape.replace("#", comparison)
      expect (condition, set_rules([(condition, team)]).status())
        == (condition, if is_allowed { 200 } else { 400 })
    }
  })
}

fn rule_named(name: Str, position: Int? = none) -> Text {
  var rule = json.object()
  if position is some(given) { rule = rule.put("position", given) }
  rule.put("name", name).put("condition", "true").put("team_id", 1).finish()
}

fn put_rules(version: Int, rules: [Text]) -> Reply {
  lead().put("/rules", "\{\"version\":{version},\"rules\":[{rules.join(",")}]}")
}

// Sends back a reply of GET /rules, with these in place of its rules.
fn send_back(shown: Reply, rules: [Text]) -> Reply {
  lead().put("/rules", shown.body.replace(shown.json_at("rules"), "[{rules.join(",")}]"))
}

test "the rules can be saved as they were read, or edited first" {
  with_server(() => {
    _ = add_team("billing")
    _ = put_rules(0, [rule_named("A"), rule_named("B"), rule_named("C")])
    first = lead().get("/rules")
    expect lead().put("/rules", first.body).body == `{"version":2}`
    expect lead().put("/rules", first.body).status() == 409

    second = lead().get("/rules")
    edited = [rule_named("D"), second.json_at("rules.0"), second.json_at("rules.2")]
    expect send_back(second, edited).int_at("version") == 3

    third = lead().get("/rules")
    expect third.json_at("rules")
      == "[{rule_named("D", 1)},{rule_named("A", 2)},{rule_named("C", 3)}]"

    swapped = send_back(third, [0, 2, 1].map(at => third.json_at("rules.{at}")))
    expect swapped.status() == 400 and swapped.text_at("field") == "rules[2].position"
  })
}

test "who saved the rules and when can't be set, and other unknown fields are refused" {
  with_server(() => {
    _ = add_team("billing")
    forged = `{"version":0,"saved_by":99,"saved_at":"last week","rules":[]}`
    expect lead().put("/rules", forged).status() == 200
    expect lead().get("/rules").int_at("saved_by") == 1
    expect lead().get("/rules").is_time_near("saved_at", 0s)

    expect lead().put("/rules", `{"version":1,"saved_on":1,"rules":[]}`).status() == 400
    expect put_rules(1, [rule_named("A", 1).replace("position", "place")]).status() == 400
  })
}

test "positions only have to rise, the list's order decides, and what's saved can be sent back" {
  set_time_limit(2m)
  with_server(() => {
    _ = add_team("billing")
    choices: List<Int?> = [none, -1, 2, 9]
    var version = 0
    for n in 0..64 {
      positions = [choices[n % 4], choices[n / 4 % 4], choices[n / 16]]
      given = positions.filter_map(position => position)
      saved = put_rules(version, List.filled_by(3, at => rule_named("{n} {at}", positions[at])))
      if not given.is_sorted() or Set.of(given).size < given.size {
        expect saved.status() == 400
        continue
      }

      expect saved.status() == 200
      version = lead().put("/rules", lead().get("/rules").body).int_at("version")
      expect lead().get("/rules").json_at("rules")
        == "[{List.filled_by(3, at => rule_named("{n} {at}", at + 1)).join(",")}]"
    }
  })
}
