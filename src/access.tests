// Who may call each route, and which tickets they see.
import server/access_test { Customer }
import server/scenarios { TestClient, anonymous, wait }
import server/two_worlds
import ./scene { Account, add_account, billing, lead, reopen, ticket_ids, transfer, with_server }

with scenarios
with Keys, keys.KeyChecks = scene.server_keys()

test "each role is refused the routes above it" {
  with_server(() => {
    team = scene.only_team()
    (ann, form) = (scene.add_agent("ann", team, 1), add_account("form", "intake").client)
    _ = scene.submit()

    for route in [
      "POST /accounts",
      "GET /accounts",
      "POST /accounts/2/token",
      "DELETE /accounts/2/token",
      "POST /teams",
      "GET /teams/1",
      "POST /teams/1/agents",
      "DELETE /agents/2",
      "GET /rules",
      "GET /rules/1",
      "PUT /rules",
      "GET /tickets/1/history",
      "POST /tickets/1/send",
    ] {
      expect status_of(ann.client, route) == 403 and status_of(form, route) == 403
    }

    for route in [
      "GET /teams",
      "GET /tickets",
      "GET /tickets/1",
      "POST /tickets/1/close",
      "POST /tickets/1/reopen",
      "POST /tickets/1/transfer",
      "PATCH /agents/2",
    ] {
      expect status_of(form, route) == 403
    }

    expect status_of(anonymous(), "POST /tickets") == 401
  })
}

fn status_of(client: TestClient, route: Str) -> Int {
  (method, path) = route.cut(' ')
  client.call(method, path else "", "").status()
}

// Each agent is in a team of their own, and holds tickets that have their name in them.
fn set_up_agent(name: Str) -> Customer {
  team = scene.add_team(name)
  agent = scene.add_agent(name, team, 5)
  _ = scene.set_rules([("subject contains \"{name}\"", team)])
  for _ in 0..3 { _ = scene.submit("For {name}") }
  _ = agent.client.get("/tickets?after={agent.client.get("/tickets?limit=1").text_at("next")}")
  _ = scene.transfer(scene.submit("For {name}").int_at("id"), :triage, agent.client, "From {name}")
  closed = agent.open_tickets()[0]
  _ = agent.close(closed)
  _ = scene.reopen(closed, agent.client)
  _ = agent.close(closed)
  agent.set_online(true)
  Customer {
    people: [agent.client],
    staff: [lead()],
    staff_only: [
      "/accounts/*",
      "POST /teams",
      "/teams/* except /teams",
      "/rules/*",
      "DELETE /agents/:id",
      "/tickets/:id/history",
      "/tickets/:id/send",
    ],
  }
}

// This finds each route by itself, including any that's added later.
test "no route lets an agent see or change another's tickets" {
  set_time_limit(5m)
  access_test.run(with_server, set_up_agent, [:shared_reply("GET /teams")])
}

// Ids count up, so anyone can tell how many tickets there are. What they say is the secret.
test "no reply to another agent or to an intake account depends on what a ticket says" {
  set_time_limit(5m)
  two_worlds.run(with_server, worlds => {
    team = scene.only_team()
    (ann, bo) = (scene.add_agent("ann", team, 1), scene.add_agent("bo", team, 2))
    form = add_account("form", "intake").client
    _ = worlds.secretly_either(
      owner: ann.client,
      outsiders: [bo.client, form, anonymous()],
      () => lead().post("/tickets", `{"channel":"mail","sender":"kim","subject":"Refund"}`),
      () => lead().post(
        "/tickets",
        `{"channel":"web","sender":"max","subject":"Lawsuit","body":"See you","priority":9}`,
      ),
    )

    expect scene.submit().int_at("agent_id") == bo.id
    expect bo.close(1).status() == 404 and scene.reopen(1, bo.client).status() == 404
    worlds.also_get(["/tickets?agent_id={ann.id}", "/tickets?status=open&limit=1"])
  })
}

const waiting_in_billing = `{"id":1,"status":"waiting","team_id":1,"agent_id":null}`

// Ann and Bo have room for one ticket each. She holds 3, he holds 2, and 1 waits for her.
fn with_ticket_waiting_for_ann(steps: fn(Account, Account)) {
  scene.with_two_teams(() => {
    (ann, bo) = (scene.add_agent("ann", billing, 1), scene.add_agent("bo", billing, 1))
    _ = lead().post("/tickets", `{"channel":"web","sender":"kim","subject":"Hi","body":"It broke"}`)
    for _ in 0..2 { _ = scene.submit() }
    _ = ann.close(1)
    expect ann.comes_to_hold([3])
    expect reopen(1, ann.client).body == waiting_in_billing
    steps(ann, bo)
  })
}

test "an agent reads and lists a ticket that waits for them, but can't change it yet" {
  with_ticket_waiting_for_ann((ann, bo) => {
    shown = ann.client.get("/tickets/1")
    expect shown.status() == 200 and shown.text_at("body") == "It broke"
    expect shown.text_at("status") == "waiting" and shown.int_at("waits_for") == ann.id

    expect ticket_ids(ann.client) == [1, 3] and ticket_ids(ann.client, "status=waiting") == [1]
    expect ann.open_tickets() == [3] and ticket_ids(ann.client, "agent_id={ann.id}") == [3]
    next = ann.client.get("/tickets?limit=1").text_at("next")
    expect ticket_ids(ann.client, "limit=1&after={next}") == [3]

    before = scene.all_rows()
    for (agent, status) in [(ann, 409), (bo, 404)] {
      expect agent.close(1).status() == status and reopen(1, agent.client).status() == status
      expect transfer(1, :triage, agent.client).status() == status
    }

    // These faults come before a 409.
    expect transfer(1, :agent(bo.id), ann.client).status() == 403
    expect transfer(1, :team(99), ann.client).status() == 404
    expect bo.client.get("/tickets/1").status() == 404 and scene.all_rows() == before

    _ = bo.close(2)
    wait(2s)
    expect ticket_ids(ann.client, "status=waiting") == [1]
    _ = ann.close(3)
    expect ann.comes_to_hold([1])
  })
}

test "an agent sees a ticket only for as long as it waits for them" {
  with_ticket_waiting_for_ann((ann, bo) => {
    expect transfer(1, :agent(bo.id)).body == waiting_in_billing
    expect bo.client.get("/tickets/1").status() == 200 and ticket_ids(bo.client) == [1, 2]
    expect ann.client.get("/tickets/1").status() == 404 and ticket_ids(ann.client) == [3]

    _ = lead().delete("/agents/{bo.id}")
    for path in ["/tickets/1", "/tickets/2"] {
      expect lead().get(path).json_at("waits_for") == "null"
      expect ann.client.get(path).status() == 404 and bo.client.get(path).status() == 404
    }
  })
}

test "a lead who is also an agent lists and transfers as a lead does" {
  scene.with_two_teams(() => {
    lee = add_account("lee", "lead")
    _ = scene.join(billing, lee.id, 1)
    for _ in 0..3 { _ = scene.submit() }
    expect transfer(2, :agent(lee.id)).text_at("status") == "waiting"

    expect ticket_ids(lee.client, "agent_id={lee.id}") == [1]
    expect ticket_ids(lee.client, "status=waiting") == [2, 3]
    expect ticket_ids(lee.client, "status=waiting&team_id={billing}") == [2, 3]

    refused = lee.close(2)
    expect refused.status() == 409 and refused.text_at("code") == "not_open"
    expect transfer(2, :triage, lee.client).status() == 200
  })
}
