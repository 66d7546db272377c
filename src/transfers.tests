import json
import keys
import tasks
import server/scenarios { wait }
import ./scene {
  add_agent, billing, events_of, lead, line_of, submit, tech, transfer, with_two_teams,
}

with scenarios
with Keys, keys.KeyChecks = scene.server_keys()

fn last_event(ticket_id: Int) -> Text { events_of(ticket_id).last() else "" }

fn queued(because: Str) -> Text {
  json.object().put("event", "queued").put("because", because).finish()
}

test "a ticket joins another team's queue by its age, and its agent gets the next" {
  with_two_teams(() => {
    (ann, cy) = (add_agent("ann", billing, 1), add_agent("cy", tech, 1))
    for subject in ["Refund", "Refund", "Bug", "Bug"] { _ = submit(subject) }

    expect transfer(1, :team(tech), ann.client, "It's a bug").body
      == `{"id":1,"status":"waiting","team_id":2,"agent_id":null}`
    expect ann.comes_to_hold([2]) and ann.client.get("/tickets/1").status() == 404

    _ = cy.close(3)
    expect cy.comes_to_hold([1])
    expect cy.client.get("/tickets/1").text_at("transfer_reason") == "It's a bug"
    expect events_of(1)[1..] == [
      `{"event":"assigned","agent_id":2,"skipped":[]}`,
      `{"event":"transferred","by_account":2,"reason":"It's a bug","from_team_id":1,"from_agent_id":2,"to_team_id":2,"to_agent_id":null}`,
      queued("all_online_are_full"),
      `{"event":"assigned","agent_id":3,"skipped":[]}`,
    ]
  })
}

test "an agent doesn't get a ticket that they handed back, until it has left the team" {
  with_two_teams(() => {
    (ann, bo) = (add_agent("ann", billing, 1), add_agent("bo", billing, 1))
    for _ in 0..3 { _ = submit() }

    expect transfer(1, :team(billing), ann.client).text_at("status") == "waiting"
    expect last_event(1) == queued("all_online_are_full") and ann.open_tickets() == [3]
    _ = ann.close(3)
    wait(2s)
    expect ann.open_tickets().is_empty()

    _ = bo.close(2)
    expect bo.comes_to_hold([1])
    expect transfer(1, :team(billing), bo.client).text_at("code") == "no_other_agent"
    expect bo.open_tickets() == [1]

    expect transfer(1, :triage, bo.client, "Nobody knows").body
      == `{"id":1,"status":"triage","team_id":null,"agent_id":null}`
    expect last_event(1)
      == `{"event":"transferred","by_account":3,"reason":"Nobody knows","from_team_id":1,"from_agent_id":3,"to_team_id":null,"to_agent_id":null}`
    expect scene.send_to(billing, 1).int_at("agent_id") == ann.id
    expect lead().get("/tickets/1").text_at("transfer_reason") == "Nobody knows"
  })
}

test "a lead hands a ticket back for its agent, and that outlasts their leaving and rejoining" {
  with_two_teams(() => {
    ann = add_agent("ann", billing, 1)
    _ = submit()
    expect transfer(1, :team(billing)).text_at("code") == "no_other_agent"

    bo = add_agent("bo", billing, 0)
    expect transfer(1, :team(billing)).text_at("status") == "waiting"
    for agent in [ann, bo] { _ = lead().delete("/agents/{agent.id}") }
    _ = scene.join(billing, ann.id, 1)
    wait(2s)
    expect ann.open_tickets().is_empty()

    expect transfer(1, :team(tech)).status() == 200 and last_event(1) == queued("no_agents")
    expect transfer(1, :team(billing)).int_at("agent_id") == ann.id
  })
}

test "a lead names the agent who handed a ticket back, and only those who get a ticket move" {
  with_two_teams(() => {
    (ann, bo, cy) =
      (add_agent("ann", billing, 2), add_agent("bo", billing, 2), add_agent("cy", billing, 2))
    for _ in 0..3 { _ = submit() }

    _ = transfer(1, :team(billing), ann.client)
    expect last_event(1)
      == `{"event":"assigned","agent_id":3,"skipped":[{"agent_id":2,"because":"handed_back"}]}`
    expect line_of(billing) == [ann.id, cy.id, bo.id]
    expect submit().int_at("agent_id") == ann.id and line_of(billing) == [cy.id, bo.id, ann.id]

    expect transfer(1, :agent(ann.id)).int_at("agent_id") == ann.id
    expect events_of(1).last_items(2) == [
      `{"event":"transferred","by_account":1,"reason":"Not mine","from_team_id":1,"from_agent_id":3,"to_team_id":1,"to_agent_id":2}`,
      `{"event":"assigned","agent_id":2,"skipped":[{"agent_id":4,"because":"not_named"},{"agent_id":3,"because":"not_named"}]}`,
    ]

    expect line_of(billing) == [cy.id, bo.id, ann.id]
  })
}

test "a ticket waits for its named agent, until they get it or are removed" {
  with_two_teams(() => {
    (ann, bo) = (add_agent("ann", billing, 1), add_agent("bo", billing, 1))
    bo.set_online(false)
    _ = submit()

    expect transfer(1, :agent(bo.id)).body
      == `{"id":1,"status":"waiting","team_id":1,"agent_id":null}`
    expect last_event(1) == queued("all_offline") and bo.client.get("/tickets/1").status() == 200
    expect lead().get("/tickets/1").int_at("waits_for") == bo.id
    expect lead().get("/tickets").int_at("items.0.waits_for") == bo.id
    expect submit().int_at("agent_id") == ann.id and submit().text_at("status") == "waiting"

    bo.set_online(true)
    expect bo.comes_to_hold([1]) and bo.client.get("/tickets/1").json_at("waits_for") == "null"
    expect transfer(2, :agent(bo.id)).text_at("status") == "waiting" and ann.comes_to_hold([3])
    _ = ann.close(3)
    wait(2s)
    expect ann.open_tickets().is_empty()

    _ = lead().delete("/agents/{bo.id}")
    expect ann.comes_to_hold([1])
    _ = ann.close(1)
    expect ann.comes_to_hold([2])
    expect events_of(2).last_items(4) == [
      `{"event":"transferred","by_account":1,"reason":"Not mine","from_team_id":1,"from_agent_id":2,"to_team_id":1,"to_agent_id":3}`,
      queued("all_online_are_full"),
      `{"event":"agent_removed","agent_id":3,"by_account":1}`,
      `{"event":"assigned","agent_id":2,"skipped":[]}`,
    ]
  })
}

test "transferring a ticket to its own team ends a naming, and leaves others' hand-backs" {
  with_two_teams(() => {
    (ann, bo) = (add_agent("ann", billing, 1), add_agent("bo", billing, 0))
    _ = submit()
    _ = transfer(1, :team(billing), ann.client)
    expect transfer(1, :agent(bo.id)).status() == 200
    expect transfer(1, :agent(bo.id)).text_at("code") == "no_change"

    expect transfer(1, :team(billing)).text_at("status") == "waiting"
    expect lead().get("/tickets/1").json_at("waits_for") == "null"
    expect add_agent("cy", billing, 1).comes_to_hold([1])
  })
}

test "500 tickets that wait for an offline agent hold up no others" {
  set_time_limit(2m)
  with_two_teams(() => {
    (ann, bo) = (add_agent("ann", billing, 1), add_agent("bo", billing, 1))
    ann.set_online(false)
    scene.run_sql("""
      insert into ticket (channel, sender, subject, body, priority, status)
      select 'mail', 'kim', 'Spam', '', 0, 'triage' from generate_series(1, 500)
      """)

    for id in 1..=500 { expect transfer(id, :agent(ann.id)).status() == 200 }
    expect submit().body == `{"id":501,"status":"open","team_id":1,"agent_id":3}`
    expect submit().text_at("status") == "waiting"
    _ = bo.close(501)
    expect bo.comes_to_hold([502])
    ann.set_online(true)
    expect ann.comes_to_hold([1])
  })
}

test "a transfer that is refused changes nothing" {
  with_two_teams(() => {
    (ann, bo) = (add_agent("ann", billing, 1), add_agent("bo", billing, 1))
    form = scene.add_account("form", "intake")
    _ = submit()
    _ = ann.close(1)
    for subject in ["Bo's", "Ann's", "Waiting", "Spam"] { _ = submit(subject) }
    expect ann.open_tickets() == [3] and bo.open_tickets() == [2]
    before = scene.all_rows()

    for body in [
      `{"team_id":2}`,
      `{"reason":"","team_id":2}`,
      `{"reason":"\u0000","team_id":2}`,
      `{"reason":"Why"}`,
      `{"reason":"Why","team_id":null}`,
      `{"reason":"Why","team_id":2,"triage":true}`,
      `{"reason":"Why","team_id":2,"agent_id":3}`,
      `{"reason":"Why","triage":false}`,
      `{"reason":"Why","team_id":2,"triage":false}`,
    ] {
      expect ann.client.post("/tickets/3/transfer", body).status() == 400
    }

    expect transfer(3, :triage, reason: "é".repeat(501)).status() == 400
    expect transfer(3, :triage, form.client).status() == 403
    expect transfer(3, :agent(bo.id), ann.client).status() == 403
    for id in [1, form.id, 99] { expect transfer(3, :agent(id)).status() == 404 }
    expect transfer(3, :agent(ann.id)).status() == 409
    for id in [2, 4, 5, 99] { expect transfer(id, :team(tech), ann.client).status() == 404 }
    expect transfer(3, :team(99), ann.client).status() == 404
    for by in [ann.client, lead()] { expect transfer(1, :team(tech), by).status() == 409 }
    expect transfer(5, :triage).status() == 409 and transfer(4, :team(billing)).status() == 409

    expect scene.all_rows() == before
    expect transfer(3, :triage, reason: "é".repeat(500)).status() == 200
  })
}

test "a transfer with several faults gets the first of 400, 403, 404 and 409" {
  with_two_teams(() => {
    (ann, bo) = (add_agent("ann", billing, 1), add_agent("bo", billing, 1))
    for _ in 0..2 { _ = submit() }
    _ = ann.close(1)

    to_both = `{"reason":"Why","agent_id":2,"triage":true}`
    expect ann.client.post("/tickets/2/transfer", to_both).status() == 400
    expect transfer(2, :agent(ann.id), ann.client).status() == 403
    expect transfer(1, :team(99), ann.client).status() == 404
    expect transfer(1, :team(tech), ann.client).status() == 409

    with_nulls = `{"reason":"Why","team_id":null,"agent_id":null,"triage":true}`
    expect bo.client.post("/tickets/2/transfer", with_nulls).text_at("status") == "triage"
  })
}

test "a close that races a transfer comes first, or finds the ticket where it went" {
  set_time_limit(3m)
  is_by_lead = each(false, true)
  with_two_teams(() => {
    (ann, cy) = (add_agent("ann", billing, 1), add_agent("cy", tech, 1))
    _ = submit()

    closer = if is_by_lead { lead() } else { ann.client }
    statuses = simulate(only: [], () => tasks.map_index(2, i => {
      if i == 0 { closer.post("/tickets/1/close", "") } else { transfer(1, :team(tech)) }
    })).map(reply => reply.status())

    if statuses == [200, 409] {
      expect scene.ticket_ids(ann.client, "status=closed") == [1]
    } else {
      expect statuses == [if is_by_lead { 200 } else { 404 }, 200]
      expect scene.ticket_ids(cy.client) == [1] and cy.open_tickets().is_empty() == is_by_lead
    }
  })
}

test "two transfers of one ticket at once both happen, one after the other" {
  set_time_limit(3m)
  with_two_teams(() => {
    agents = [add_agent("ann", billing, 1), add_agent("cy", tech, 1)]
    _ = submit("Spam")

    replies = simulate(only: [], () => tasks.map_index(2, i => transfer(1, :team(1 + i))))
    expect replies.all(reply => reply.status() == 200)
    expect agents[0].open_tickets() + agents[1].open_tickets() == [1]

    events = lead().get("/tickets/1/history")
    expect events.json_at("events.1.from_team_id") == "null"
    expect events.int_at("events.3.from_team_id") == events.int_at("events.1.to_team_id")
  })
}

test "a ticket never waits for an agent who was removed as they were named" {
  set_time_limit(3m)
  with_two_teams(() => {
    (ann, cy) = (add_agent("ann", billing, 1), add_agent("cy", tech, 0))
    _ = submit()

    replies = simulate(only: [], () => tasks.map_index(2, i => {
      if i == 0 { lead().delete("/agents/{cy.id}") } else { transfer(1, :agent(cy.id)) }
    }))

    expect replies[0].status() == 204 and lead().get("/tickets/1").json_at("waits_for") == "null"
    if replies[1].status() == 200 {
      expect last_event(1) == `{"event":"agent_removed","agent_id":3,"by_account":1}`
    } else {
      expect replies[1].status() == 404 and ann.open_tickets() == [1]
    }
  })
}

test "whatever fails, a transfer happens whole and once, and is followed by its drain" {
  set_time_limit(5m)
  with_two_teams(() => {
    (ann, _) = (add_agent("ann", billing, 1), add_agent("cy", tech, 1))
    for _ in 0..2 { _ = submit() }
    asker = ann.client.with_header("idempotency-key", "transfer")
    simulate(() => { _ = transfer(1, :team(tech), asker) })

    expect scene.stored_ticket(1) is "open 1 2 2 matched_rule assigned"
      | "open 2 3 3 matched_rule assigned transferred assigned"

    expect transfer(1, :team(tech), asker).status() == 200
    expect scene.stored_ticket(1) == "open 2 3 3 matched_rule assigned transferred assigned"
    expect ann.comes_to_hold([2], 2m)
  })
}
