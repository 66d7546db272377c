// Who gets a team's waiting tickets, and when.
import keys
import tasks
import server/scenarios { becomes_true, wait }
import server/test_db
import ./scene { add_agent, lead, line_of, only_team, submit, ticket_ids, with_server }

with scenarios
with Keys, keys.KeyChecks = scene.server_keys()

test "tickets go round the team, and wait once nobody has room" {
  with_server(() => {
    team = only_team()
    (ann, bo) = (add_agent("ann", team, 1), add_agent("bo", team, 2))
    expect submit().body == `{"id":1,"status":"open","team_id":1,"agent_id":2}`
    for _ in 0..2 { expect submit().int_at("agent_id") == bo.id }
    expect submit().body == `{"id":4,"status":"waiting","team_id":1,"agent_id":null}`

    expect ann.open_tickets() == [1] and bo.open_tickets() == [2, 3]
    expect ann.client.get("/tickets/2").status() == 404
    expect lead().get("/teams/{team}").int_at("line.1.open_tickets") == 2
    expect scene.set_capacity(bo.id, 1).text_at("code") == "over_capacity"
  })
}

test "an offline agent stays at the front of the line" {
  with_server(() => {
    team = only_team()
    (ann, bo, cy) = (add_agent("ann", team, 9), add_agent("bo", team, 9), add_agent("cy", team, 9))
    ann.set_online(false)
    for agent in [bo.id, cy.id, bo.id] { expect submit().int_at("agent_id") == agent }
    expect line_of(team) == [ann.id, cy.id, bo.id]

    ann.set_online(true)
    for agent in [ann.id, cy.id, bo.id] { expect submit().int_at("agent_id") == agent }
  })
}

test "tickets that arrive together take turns, and overfill nobody" {
  with_server(() => {
    team = only_team()
    (ann, bo) = (add_agent("ann", team, 2), add_agent("bo", team, 3))
    expect tasks.map_index(8, _ => submit().status()).all(status => status == 201)
    expect ann.open_tickets() == [1, 3] and bo.open_tickets() == [2, 4, 5]
    expect ticket_ids(lead(), "status=waiting") == [6, 7, 8]
  })
}

test "a new ticket doesn't overtake one that waits for the drain" {
  with_server(() => {
    ann = add_agent("ann", only_team(), 1)
    for _ in 0..2 { _ = submit() }
    _ = tasks.map_index(2, i => if i == 0 { ann.close(1) } else { submit() })
    wait(2s)
    expect ann.open_tickets() == [2]
  })
}

test "every way of making room drains the queue, however many batches that takes" {
  with_server(() => {
    team = only_team()
    for _ in 0..50 { _ = submit() }

    ann = add_agent("ann", team, 1)
    expect ann.comes_to_hold([1])
    _ = scene.set_capacity(ann.id, 2)
    expect ann.comes_to_hold([1, 2])

    ann.set_online(false)
    _ = scene.set_capacity(ann.id, 49)
    wait(2s)
    expect ann.open_tickets() == [1, 2]

    ann.set_online(true)
    expect becomes_true(5s, () => ticket_ids(lead(), "status=waiting") == [50])
    wait(2s)
    expect test_db.rows("select id from st_jobs").is_empty()
  })
}

// Adds this many tickets to team 1's queue, and starts no drain.
fn add_waiting(count: Int, waits_for: Int? = none, handed_back_by: [Int] = []) {
  scene.run_sql("""
    insert into ticket (
      channel, sender, subject, body, priority, status, team_id, waits_for, handed_back_by)
    select 'mail', 'kim', '', '', 0, 'waiting', 1, {waits_for}::int8, {handed_back_by}::int8[]
    from generate_series(1, {count})
    """)
}

test "tickets that nobody can take hold up no others, and keep no job running" {
  with_server(() => {
    team = only_team()
    (ann, bo) = (add_agent("ann", team, 2), add_agent("bo", team, 1))
    ann.set_online(false)
    add_waiting(1, handed_back_by: [bo.id])
    add_waiting(50, waits_for: ann.id)
    add_waiting(49, handed_back_by: [bo.id])

    expect submit().int_at("agent_id") == bo.id
    expect submit().text_at("status") == "waiting"
    _ = bo.close(101)
    expect bo.comes_to_hold([102])
    _ = bo.close(102)
    wait(2s)
    expect test_db.rows("select id from st_jobs").is_empty()

    ann.set_online(true)
    expect ann.comes_to_hold([1, 2])
    expect bo.open_tickets().is_empty()
  })
}

test "tickets for agents who fill up partway through a batch hold up no others" {
  with_server(() => {
    team = only_team()
    (ann, bo, cy) = (add_agent("ann", team, 1), add_agent("bo", team, 2), add_agent("cy", team, 1))
    add_waiting(30, waits_for: ann.id)
    add_waiting(30, handed_back_by: [cy.id])

    expect submit().int_at("agent_id") == cy.id
    expect ann.open_tickets() == [1] and bo.open_tickets() == [31, 32]
  })
}
