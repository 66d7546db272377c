import json
import keys
import server/scenarios
import ./scene { lead, with_server }

with scenarios
with Keys, keys.KeyChecks = scene.server_keys()

test "a team, an account and a rule each have a name of 1 to 100 characters" {
  (length, is_accepted) = each((0, false), (100, true), (101, false))
  with_server(() => {
    team = scene.add_team("billing")
    named = json.object().put("name", "é".repeat(length))
    rule = named.put("condition", "true").put("team_id", team).finish()
    replies = [
      lead().post("/teams", named.finish()),
      lead().post("/accounts", named.put("role", "agent").finish()),
      lead().put("/rules", "\{\"version\":0,\"rules\":[{rule}]}"),
    ]

    expect replies.map(reply => reply.status())
      == if is_accepted { [201, 201, 200] } else { [400, 400, 400] }
  })
}
