import keys
import server/scenarios
import ./scene { add_account, lead, with_server }

with scenarios
with Keys, keys.KeyChecks = scene.server_keys()

test "a lead adds a team, under a name of its own" {
  with_server(() => {
    billing = `{"name":"billing"}`
    expect add_account("ann", "agent").client.post("/teams", billing).status() == 403
    expect lead().post("/teams", billing).status() == 201
    expect lead().post("/teams", billing).text_at("code") == "name_taken"
    expect lead().post("/teams", `{"name":""}`).status() == 400
  })
}

test "an agent sees the teams' ids and names, and nothing more of them" {
  with_server(() => {
    ann = scene.add_agent("ann", scene.add_team("billing"), 1)
    _ = scene.add_team("tech")
    expect ann.client.get("/teams").json_at("items")
      == `[{"id":1,"name":"billing"},{"id":2,"name":"tech"}]`
    expect ann.client.get("/teams/1").status() == 403
  })
}
