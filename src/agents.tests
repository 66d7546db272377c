import keys
import tasks
import server/scenarios { wait }
import ./scene { join, lead, line_of, set_capacity, with_server }

with scenarios
with Keys, keys.KeyChecks = scene.server_keys()

test "agents join at the back of the line, and changing them doesn't move them" {
  with_server(() => {
    team = scene.add_team("billing")
    ann = scene.add_account("ann", "agent")
    bo = scene.add_agent("bo", team, 2)
    expect join(team, ann.id, 3).body
      == `{"id":2,"team_id":1,"capacity":3,"is_online":true,"open_tickets":0}`

    bo.set_online(false)
    expect set_capacity(bo.id, 5).status() == 200
    expect line_of(team) == [bo.id, ann.id]
    expect lead().get("/teams/{team}").json_at("line.0")
      == `{"id":3,"name":"bo","capacity":5,"is_online":false,"open_tickets":0}`
    expect lead().get("/teams").json_at("items") == `[{"id":1,"name":"billing"}]`
  })
}

test "an agent who is added offline gets no tickets until they come online" {
  with_server(() => {
    team = scene.only_team()
    ann = scene.add_account("ann", "agent")
    _ = scene.submit()
    expect join(team, ann.id, 3, is_online: false).json_at("is_online") == "false"
    expect scene.submit().text_at("status") == "waiting"
    wait(2s)
    expect ann.open_tickets().is_empty()

    ann.set_online(true)
    expect ann.comes_to_hold([1, 2])
  })
}

test "only a known account that works on tickets can join, and only a known team" {
  with_server(() => {
    team = scene.add_team("billing")
    (ann, form) = (scene.add_account("ann", "agent"), scene.add_account("form", "intake"))
    expect join(team, form.id, 1).status() == 400 and join(team, 99, 1).status() == 400
    expect join(team, ann.id, -1).status() == 400 and join(team, ann.id, 101).status() == 400
    expect join(team + 1, ann.id, 1).status() == 404
    expect line_of(team).is_empty()
  })
}

test "an account is in one team, even if two add it at once" {
  with_server(() => {
    teams = [scene.add_team("billing"), scene.add_team("sales")]
    ann = scene.add_account("ann", "agent")
    expect tasks.map_index(2, i => join(teams[i], ann.id, 1).status()).sorted() == [201, 409]
    expect line_of(teams[0]) + line_of(teams[1]) == [ann.id]
    expect join(teams[0], ann.id, 1).text_at("code") == "already_in_team"
  })
}

test "an agent sets only whether they themselves are online" {
  with_server(() => {
    team = scene.add_team("billing")
    (ann, bo) = (scene.add_agent("ann", team, 1), scene.add_agent("bo", team, 1))
    expect ann.client.patch("/agents/{ann.id}", `{"capacity":0}`).status() == 403
    expect ann.client.patch("/agents/{bo.id}", `{"is_online":false}`).status() == 404
    expect lead().patch("/agents/{bo.id}", `{"is_online":false}`).json_at("is_online") == "false"
  })
}

test "a change to an agent who is being removed comes first, or gets 404" {
  with_server(() => {
    team = scene.add_team("billing")
    ann = scene.add_agent("ann", team, 1)
    replies = simulate(only: [], () => tasks.map_index(2, i => {
      if i == 0 {
        lead().delete("/agents/{ann.id}")
      } else {
        lead().patch("/agents/{ann.id}", `{}`)
      }
    }))

    expect replies[0].status() == 204 and replies[1].status() is 200 | 404
    expect line_of(team).is_empty()
  })
}
