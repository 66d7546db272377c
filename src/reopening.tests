import keys
import tasks
import server/scenarios { wait }
import ./scene {
  Account, billing, event_names, events_of, lead, line_of, reopen, submit, tech, ticket_ids,
  transfer, with_server,
}

with scenarios
with Keys, keys.KeyChecks = scene.server_keys()

// Billing's agents are Ann, Bo and Cy, whose ids are 2, 3 and 4.
fn with_three_agents(capacity: Int, steps: fn(Account, Account, Account)) {
  scene.with_two_teams(() => {
    agents = ["ann", "bo", "cy"].map(name => scene.add_agent(name, billing, capacity))
    steps(agents[0], agents[1], agents[2])
  })
}

const open_with_ann = `{"id":1,"status":"open","team_id":1,"agent_id":2}`
const waiting_in_billing = `{"id":1,"status":"waiting","team_id":1,"agent_id":null}`

test "an agent reopens their ticket, which is as it was and has all of its history" {
  with_three_agents(3, (ann, bo, _) => {
    _ = lead().post("/tickets", `{"channel":"web","sender":"kim","subject":"Hi","body":"It broke"}`)
    shown = ann.client.get("/tickets/1").body
    _ = ann.close(1)
    earlier = events_of(1)
    wait(1h)

    reply = reopen(1, ann.client)
    expect reply.status() == 200 and reply.body == open_with_ann
    expect ann.open_tickets() == [1] and ann.client.get("/tickets/1").body == shown
    expect lead().get("/teams/1").int_at("line.2.open_tickets") == 1
    expect event_names(1) == "matched_rule assigned closed reopened assigned"
    expect events_of(1)[..3] == earlier
      and events_of(1)[3..] == [
        `{"event":"reopened","by_account":2}`,
        `{"event":"assigned","agent_id":2,"skipped":[{"agent_id":3,"because":"not_named"},{"agent_id":4,"because":"not_named"}]}`,
      ]

    expect submit().int_at("agent_id") == bo.id
  })
}

test "a lead reopens a ticket for its agent, whatever the rules now say, and only that agent moves" {
  with_three_agents(3, (ann, bo, cy) => {
    for _ in 0..2 { _ = submit() }
    expect line_of(billing) == [cy.id, ann.id, bo.id]
    _ = lead().post("/tickets/1/close", "")
    _ = scene.set_rules([("true", tech)])

    expect reopen(1).body == open_with_ann
    expect events_of(1)[3] == `{"event":"reopened","by_account":1}`
    expect line_of(billing) == [cy.id, bo.id, ann.id]
  })
}

test "a reopened ticket keeps its transfer reason and its hand-backs" {
  with_three_agents(3, (ann, bo, cy) => {
    _ = submit()
    expect transfer(1, :team(billing), ann.client, "Ask B").int_at("agent_id") == bo.id
    _ = bo.close(1)
    expect reopen(1, ann.client).status() == 404
    expect reopen(1, bo.client).int_at("agent_id") == bo.id
    expect bo.client.get("/tickets/1").text_at("transfer_reason") == "Ask B"

    for agent in [cy.id, ann.id, bo.id, cy.id] { expect submit().int_at("agent_id") == agent }
    expect line_of(billing) == [ann.id, bo.id, cy.id]
    _ = transfer(1, :team(billing), bo.client)
    expect events_of(1).last_items(1) == [
      `{"event":"assigned","agent_id":4,"skipped":[{"agent_id":2,"because":"handed_back"},{"agent_id":3,"because":"handed_back"}]}`,
    ]

    _ = cy.close(1)
    expect reopen(1).body == `{"id":1,"status":"open","team_id":1,"agent_id":4}`
  })
}

test "a reopening that is refused changes nothing" {
  with_three_agents(3, (ann, bo, _) => {
    form = scene.add_account("form", "intake")
    _ = submit()
    _ = ann.close(1)
    for _ in 0..3 { _ = submit() }
    _ = transfer(3, :triage)
    expect transfer(4, :team(tech)).text_at("status") == "waiting"
    before = scene.all_rows()

    expect reopen(1, form.client).status() == 403
    for id in [1, 3, 4, 99] { expect reopen(id, bo.client).status() == 404 }
    expect reopen(99).status() == 404
    for refused in [reopen(2), reopen(3), reopen(4), reopen(2, bo.client)] {
      expect refused.status() == 409 and refused.text_at("code") == "not_closed"
    }

    expect transfer(1, :team(tech)).status() == 409 and ann.close(1).status() == 409
    expect scene.all_rows() == before
  })
}

test "a reopened ticket waits for its agent while they're full, ahead of newer tickets" {
  with_three_agents(1, (ann, bo, _) => {
    for _ in 0..5 { _ = submit() }
    _ = ann.close(1)
    expect ann.comes_to_hold([4])
    line = line_of(billing)

    expect reopen(1, ann.client).body == waiting_in_billing and line_of(billing) == line
    expect lead().get("/tickets/1").int_at("waits_for") == ann.id
    expect events_of(1)[4..] == [`{"event":"queued","because":"all_online_are_full"}`]
    expect reopen(1).status() == 409 and reopen(1, ann.client).status() == 409

    _ = bo.close(2)
    expect bo.comes_to_hold([5])
    _ = submit()
    _ = ann.close(4)
    expect ann.comes_to_hold([1])
    expect event_names(1) == "matched_rule assigned closed reopened queued assigned"
  })
}

test "a reopened ticket waits for its agent while they're offline" {
  with_three_agents(3, (ann, _, _) => {
    _ = submit()
    _ = ann.close(1)
    ann.set_online(false)

    expect reopen(1).body == waiting_in_billing
    wait(2s)
    expect events_of(1)[4..] == [`{"event":"queued","because":"all_offline"}`]
    ann.set_online(true)
    expect ann.comes_to_hold([1])
  })
}

test "a reopened ticket doesn't overtake an older one that waits for the drain" {
  with_three_agents(1, (ann, _, _) => {
    for _ in 0..4 { _ = submit() }
    _ = transfer(1, :triage)
    expect ann.comes_to_hold([4])
    _ = ann.close(4)
    ann.set_online(false)
    expect scene.send_to(billing, 1).body == waiting_in_billing

    // A request would start a drain, which might finish before the reopening came.
    scene.run_sql("update agent set is_online = true")
    expect reopen(4, ann.client).text_at("status") == "waiting" and ann.open_tickets() == [1]
    _ = ann.close(1)
    expect ann.comes_to_hold([4])
  })
}

test "a reopened ticket goes to the rest of its team if its agent has left, even for another" {
  (has_joined_tech, is_by_lead) = (each(false, true), each(false, true))
  with_three_agents(3, (ann, bo, _) => {
    _ = submit()
    _ = ann.close(1)
    _ = lead().delete("/agents/{ann.id}")
    if has_joined_tech { _ = scene.join(tech, ann.id, 3) }

    by = if is_by_lead { Account { id: 1, client: lead() } } else { ann }
    expect reopen(1, by.client).body == `{"id":1,"status":"open","team_id":1,"agent_id":3}`
    expect bo.open_tickets() == [1] and ann.client.get("/tickets/1").status() == 404
    expect events_of(1)[3..] == [
      "\{\"event\":\"reopened\",\"by_account\":{by.id},\"removed_agent_id\":2}",
      `{"event":"assigned","agent_id":3,"skipped":[]}`,
    ]
  })
}

test "an agent who has left and rejoined gets their reopened ticket" {
  with_three_agents(3, (ann, _, _) => {
    _ = submit()
    _ = ann.close(1)
    _ = lead().delete("/agents/{ann.id}")
    _ = scene.join(billing, ann.id, 3)
    expect reopen(1).body == open_with_ann
  })
}

test "a hand-back lasts even when a reopened ticket has nobody else left, and a lead can end it" {
  with_three_agents(3, (ann, bo, cy) => {
    _ = submit()
    _ = transfer(1, :team(billing), ann.client)
    _ = bo.close(1)
    for agent in [bo, cy] { _ = lead().delete("/agents/{agent.id}") }

    expect reopen(1).body == waiting_in_billing
    wait(2s)
    expect events_of(1).last_items(1) == [`{"event":"queued","because":"no_agents"}`]
    expect transfer(1, :agent(ann.id)).body == open_with_ann
  })
}

test "two requests at once reopen a ticket once" {
  set_time_limit(3m)
  with_three_agents(3, (ann, _, _) => {
    _ = submit()
    _ = ann.close(1)

    callers = [ann.client, lead()]
    replies = simulate(only: [], () => tasks.map_index(2, i => reopen(1, callers[i])))
    expect replies.map(reply => reply.status()).sorted() == [200, 409]
    expect ann.open_tickets() == [1]
    expect event_names(1) == "matched_rule assigned closed reopened assigned"
  })
}

test "a reopening and a new ticket don't both get an agent's last room" {
  set_time_limit(3m)
  with_three_agents(1, (ann, _, _) => {
    for _ in 0..3 { _ = submit() }
    _ = ann.close(1)

    replies = simulate(only: [], () => tasks.map_index(2, i => {
      if i == 0 { reopen(1) } else { submit() }
    }))

    expect replies.map(reply => reply.status()) == [200, 201]
    expect (ann.open_tickets(), ticket_ids(lead(), "status=waiting"))
      == if replies[0].body == open_with_ann { ([1], [4]) } else { ([4], [1]) }
  })
}

test "a ticket that is reopened as its agent is removed ends up with the next in line" {
  set_time_limit(3m)
  is_online = each(false, true)
  with_three_agents(3, (ann, bo, _) => {
    _ = submit()
    _ = ann.close(1)
    ann.set_online(is_online)

    replies = simulate(only: [], () => tasks.map_index(2, i => {
      if i == 0 { reopen(1, ann.client) } else { lead().delete("/agents/{ann.id}") }
    }))

    expect replies.map(reply => reply.status()) == [200, 204]
    expect bo.comes_to_hold([1])
  })
}

test "whatever fails, a reopening happens whole and once" {
  set_time_limit(5m)
  (closed, reopened) = (
    "closed 1 2 matched_rule assigned closed",
    "open 1 2 2 matched_rule assigned closed reopened assigned",
  )

  with_server(() => {
    ann = scene.add_agent("ann", scene.only_team(), 1)
    _ = submit()
    _ = ann.close(1)
    asker = ann.client.with_header("idempotency-key", "reopen")
    simulate(() => { _ = reopen(1, asker) })

    expect [closed, reopened].has(scene.stored_ticket(1))
    expect reopen(1, asker).body == open_with_ann and scene.stored_ticket(1) == reopened
  })
}
