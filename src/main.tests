import server/scenarios { anonymous }
import ./scene { add_account, lead, with_server }

with scenarios
with Keys, KeyChecks = scene.server_keys()

test "only leads hand out tokens, and a new token ends the last one" {
  with_server(() => {
    ann = add_account("ann", "agent")
    expect anonymous().post("/accounts/{ann.id}/token", "").status() == 401
    expect ann.client.post("/accounts/{ann.id}/token", "").status() == 403
    expect lead().post("/accounts/{ann.id}/token", "").status() == 201
    expect ann.client.post("/accounts/{ann.id}/token", "").status() == 401
  })
}
