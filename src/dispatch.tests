import keys
import tasks
import server/scenarios
import server/test_db
import ./scene { add_agent, lead, line_of, only_team, submit, ticket_ids, with_server }

with scenarios
with Keys, keys.KeyChecks = scene.server_keys()

test "tickets go round the team, and wait once nobody has room" {
  with_server(() => {
    team = only_team()
    (ann, bo) = (add_agent("ann", team, 1), add_agent("bo", team, 2))
    expect submit().body == `{"id":1,"status":"open","team_id":1,"agent_id":2}`
    for _ in 0..2 { expect submit().int_at("agent_id") == bo.id }
    expect submit().body == `{"id":4,"status":"waiting","team_id":1,"agent_id":null}`

    expect ann.open_tickets() == [1] and bo.open_tickets() == [2, 3]
    expect ann.client.get("/tickets/2").status() == 404
    expect lead().get("/teams/{team}").int_at("line.1.open_tickets") == 2
    expect scene.set_capacity(bo.id, 1).text_at("code") == "over_capacity"
  })
}

test "an offline agent stays at the front of the line" {
  with_server(() => {
    team = only_team()
    (ann, bo, cy) = (add_agent("ann", team, 9), add_agent("bo", team, 9), add_agent("cy", team, 9))
    ann.set_online(false)
    for agent in [bo.id, cy.id, bo.id] { expect submit().int_at("agent_id") == agent }
    expect line_of(team) == [ann.id, cy.id, bo.id]

    ann.set_online(true)
    for agent in [ann.id, cy.id, bo.id] { expect submit().int_at("agent_id") == agent }
  })
}

test "tickets that arrive together take turns, and overfill nobody" {
  with_server(() => {
    team = only_team()
    (ann, bo) = (add_agent("ann", team, 2), add_agent("bo", team, 3))
    expect tasks.map_index(8, _ => submit().status()).all(status => status == 201)
    expect ann.open_tickets() == [1, 3] and bo.open_tickets() == [2, 4, 5]
    expect ticket_ids(lead(), "status=waiting") == [6, 7, 8]
  })
}

test "the database refuses a ticket in no place or in two, whoever writes it" {
  with_server(() => {
    team = only_team()
    _ = add_agent("ann", team, 1)
    for _ in 0..2 { _ = submit() }  // The first is open, and the second waits.

    tickets = access.tickets_to_move()
    with db.Pool = db.new_pool(), db.Db = test_db.of_scene() {
      expect db.execute("update {tickets} set priority = 1") == 2
      expect db.execute("update {tickets} set team_id = null where id = 2") fails _
      expect db.execute("update {tickets} set agent_id = 2 where id = 2") fails _
      expect db.execute("update {tickets} set status = 'open', agent_id = 2 where id = 2") fails _
      expect db.execute("update {tickets} set agent_id = 1 where id = 1") fails _
      expect db.execute(
        "update {tickets} set status = 'waiting', agent_id = null where id = 1"
      ) fails _
    }
  })
}
