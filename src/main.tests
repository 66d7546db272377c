import server/access_test { Customer }
import server/scenarios { TestClient, anonymous }
import server/two_worlds
import ./scene { add_account, lead, with_server }

with scenarios
with Keys, KeyChecks = scene.server_keys()

test "only leads hand out tokens, and a new token ends the last one" {
  with_server(() => {
    ann = add_account("ann", "agent")
    expect anonymous().post("/accounts/{ann.id}/token", "").status() == 401
    expect ann.client.post("/accounts/{ann.id}/token", "").status() == 403
    expect lead().post("/accounts/{ann.id}/token", "").status() == 201
    expect ann.client.post("/accounts/{ann.id}/token", "").status() == 401
  })
}

test "the admin's account isn't issued a token, since that couldn't end ADMIN_TOKEN" {
  with_server(() => {
    refused = add_account("lee", "lead").client.post("/accounts/1/token", "")
    expect refused.status() == 409 and refused.text_at("code") == "token_is_a_setting"
    expect lead().get("/teams").status() == 200
  })
}

test "each role is refused the routes above it" {
  with_server(() => {
    team = scene.only_team()
    (ann, form) = (scene.add_agent("ann", team, 1), add_account("form", "intake").client)
    _ = scene.submit()

    for route in [
      "POST /accounts",
      "GET /accounts",
      "POST /accounts/2/token",
      "DELETE /accounts/2/token",
      "POST /teams",
      "GET /teams/1",
      "POST /teams/1/agents",
      "DELETE /agents/2",
      "GET /rules",
      "GET /rules/1",
      "PUT /rules",
      "GET /tickets/1/history",
      "POST /tickets/1/send",
    ] {
      expect status_of(ann.client, route) == 403 and status_of(form, route) == 403
    }

    for route in [
      "GET /teams",
      "GET /tickets",
      "GET /tickets/1",
      "POST /tickets/1/close",
      "POST /tickets/1/reopen",
      "POST /tickets/1/transfer",
      "PATCH /agents/2",
    ] {
      expect status_of(form, route) == 403
    }

    expect status_of(anonymous(), "POST /tickets") == 401
  })
}

fn status_of(client: TestClient, route: Str) -> Int {
  (method, path) = route.cut(' ')
  client.call(method, path else "", "").status()
}

// Each agent is in a team of their own, and holds tickets that have their name in them.
fn set_up_agent(name: Str) -> Customer {
  team = scene.add_team(name)
  agent = scene.add_agent(name, team, 5)
  _ = scene.set_rules([("subject contains \"{name}\"", team)])
  for _ in 0..3 { _ = scene.submit("For {name}") }
  _ = agent.client.get("/tickets?after={agent.client.get("/tickets?limit=1").text_at("next")}")
  _ = scene.transfer(scene.submit("For {name}").int_at("id"), :triage, agent.client, "From {name}")
  closed = agent.open_tickets()[0]
  _ = agent.close(closed)
  _ = scene.reopen(closed, agent.client)
  _ = agent.close(closed)
  agent.set_online(true)
  Customer {
    people: [agent.client],
    staff: [lead()],
    staff_only: [
      "/accounts/*",
      "POST /teams",
      "/teams/* except /teams",
      "/rules/*",
      "DELETE /agents/:id",
      "/tickets/:id/history",
      "/tickets/:id/send",
    ],
  }
}

// This finds each route by itself, including any that's added later.
test "no route lets an agent see or change another's tickets" {
  set_time_limit(5m)
  access_test.run(with_server, set_up_agent, [:shared_reply("GET /teams")])
}

// Ids count up, so anyone can tell how many tickets there are. What they say is the secret.
test "no reply to another agent or to an intake account depends on what a ticket says" {
  set_time_limit(5m)
  two_worlds.run(with_server, worlds => {
    team = scene.only_team()
    (ann, bo) = (scene.add_agent("ann", team, 1), scene.add_agent("bo", team, 2))
    form = add_account("form", "intake").client
    _ = worlds.secretly_either(
      owner: ann.client,
      outsiders: [bo.client, form, anonymous()],
      () => lead().post("/tickets", `{"channel":"mail","sender":"kim","subject":"Refund"}`),
      () => lead().post(
        "/tickets",
        `{"channel":"web","sender":"max","subject":"Lawsuit","body":"See you","priority":9}`,
      ),
    )

    expect scene.submit().int_at("agent_id") == bo.id
    expect bo.close(1).status() == 404 and scene.reopen(1, bo.client).status() == 404
    worlds.also_get(["/tickets?agent_id={ann.id}", "/tickets?status=open&limit=1"])
  })
}
