import keys
import tasks
import server/scenarios { wait }
import server/test_db
import ./scene { add_agent, lead, only_team, submit, ticket_ids, with_server }

with scenarios
with Keys, keys.KeyChecks = scene.server_keys()

test "closing a ticket gives its agent the oldest one that waits" {
  with_server(() => {
    team = only_team()
    (ann, bo) = (add_agent("ann", team, 1), add_agent("bo", team, 1))
    for priority in 0..4 { _ = submit("Help", priority) }

    expect ann.close(2).status() == 404
    expect bo.close(2).body == `{"id":2,"status":"closed","team_id":1,"agent_id":3}`
    expect bo.comes_to_hold([3])
    expect bo.close(2).text_at("code") == "not_open"
    expect lead().post("/tickets/4/close", "").text_at("code") == "not_open"

    expect lead().post("/tickets/1/close", "").status() == 200
    expect ann.comes_to_hold([4])
  })
}

test "whatever fails, a ticket is taken in once, and a close is followed by its drain" {
  set_time_limit(5m)
  with_server(() => {
    ann = add_agent("ann", only_team(), 1)
    for _ in 0..2 { _ = submit() }
    closer = ann.client.with_header("idempotency-key", "close")
    gateway = lead().with_header("idempotency-key", "mail")

    simulate(() => {
      _ = closer.post("/tickets/1/close", "")
      wait(1s)
      _ = gateway.post("/tickets", scene.mail("Help"))
    })

    // Either call may have been cut off, so the clients send them again.
    expect closer.post("/tickets/1/close", "").status() == 200
    expect ann.comes_to_hold([2], 2m)
    expect gateway.post("/tickets", scene.mail("Help")).status() == 201
    expect ticket_ids(lead(), "status=waiting").size == 1 and ticket_ids(lead()).size == 3

    // One query, since a longer run means that fewer faults are tried.
    histories = test_db.rows("""
      select string_agg(event->>'event', ' ' order by id) from ticket_event
      group by ticket_id order by ticket_id
      """)

    expect histories.map(row => row[0] else "")
      == ["matched_rule assigned closed", "matched_rule queued assigned", "matched_rule queued"]
  })
}

test "a lead sends a ticket from triage to one team, even if another sends it at once" {
  with_server(() => {
    teams = [scene.add_team("billing"), scene.add_team("sales")]
    (ann, bo) = (add_agent("ann", teams[0], 1), add_agent("bo", teams[1], 1))
    _ = submit()
    expect lead().post("/tickets/1/close", "").text_at("code") == "not_open"
    expect scene.send_to(99, 1).status() == 404 and scene.send_to(teams[0], 99).status() == 404

    expect tasks.map_index(2, i => scene.send_to(teams[i], 1).status()).sorted() == [200, 409]
    expect ann.open_tickets() + bo.open_tickets() == [1]
  })
}

test "when an agent leaves, their open tickets wait ahead of newer ones" {
  with_server(() => {
    team = only_team()
    ann = add_agent("ann", team, 3)
    for _ in 0..3 { _ = submit() }
    _ = ann.close(1)
    ann.set_online(false)
    _ = submit()

    expect lead().delete("/agents/{ann.id}").status() == 204
    expect lead().delete("/agents/{ann.id}").status() == 404
    expect ticket_ids(lead(), "status=waiting") == [2, 3, 4] and ticket_ids(ann.client) == [1]

    bo = add_agent("bo", team, 2)
    expect bo.comes_to_hold([2, 3])
    expect ann.close(2).status() == 404
  })
}

test "an agent who is being removed closes their ticket first, or not at all" {
  set_time_limit(2m)
  with_server(() => {
    team = only_team()
    (ann, bo) = (add_agent("ann", team, 1), add_agent("bo", team, 2))
    _ = submit()

    replies = simulate(only: [], () => tasks.map_index(3, i => match i {
      0 => lead().delete("/agents/{ann.id}")
      1 => submit()
      else => ann.close(1)
    }))

    wait(2s)
    if replies[2].status() == 200 {
      expect ticket_ids(ann.client, "status=closed") == [1] and bo.open_tickets() == [2]
    } else {
      expect replies[2].status() == 404 and bo.open_tickets() == [1, 2]
    }
  })
}
