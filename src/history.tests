import keys
import random
import time
import server/scenarios { becomes_true }
import ./scene { add_agent, add_team, events_of, lead, set_rules, submit, with_server }

with scenarios
with Keys, keys.KeyChecks = scene.server_keys()

test "a lead sees the rule that matched as it was then, and who was skipped" {
  with_server(() => {
    team = add_team("billing")
    _ = set_rules([("priority > 5", add_team("urgent")), ("priority > 2", team)])
    (ann, _, _) = (add_agent("ann", team, 1), add_agent("bo", team, 0), add_agent("cy", team, 1))
    ann.set_online(false)
    _ = submit("Help", 3)
    _ = set_rules([])

    expect events_of(1) == [
      `{"event":"matched_rule","rules_version":1,"rule":{"position":2,"name":"to 1","condition":"priority > 2","team_id":1}}`,
      `{"event":"assigned","agent_id":4,"skipped":[{"agent_id":2,"because":"offline"},{"agent_id":3,"because":"at_capacity"}]}`,
    ]

    expect ann.client.get("/tickets/1/history").status() == 403
    expect lead().get("/tickets/2/history").status() == 404
  })
}

test "every move of a ticket is in its history" {
  with_server(() => {
    team = add_team("billing")
    _ = submit()
    _ = scene.send_to(team, 1)
    (ann, bo) = (add_agent("ann", team, 1), add_agent("bo", team, 1))
    expect ann.comes_to_hold([1])
    _ = lead().delete("/agents/{ann.id}")
    expect bo.comes_to_hold([1])
    _ = bo.close(1)

    expect events_of(1) == [
      `{"event":"matched_no_rule","rules_version":0}`,
      `{"event":"sent_from_triage","team_id":1,"by_account":1}`,
      `{"event":"queued","because":"no_agents"}`,
      `{"event":"assigned","agent_id":2,"skipped":[]}`,
      `{"event":"agent_removed","agent_id":2,"by_account":1}`,
      `{"event":"assigned","agent_id":3,"skipped":[]}`,
      `{"event":"closed","by_account":3}`,
    ]
  })
}

test "a ticket that has to wait says why" {
  with_server(() => {
    team = scene.only_team()
    _ = submit()
    ann = add_agent("ann", team, 0)
    _ = submit()
    ann.set_online(false)
    _ = submit()

    expect events_of(1)[1..] == [`{"event":"queued","because":"no_agents"}`]
    expect events_of(2)[1..] == [`{"event":"queued","because":"all_online_are_full"}`]
    expect events_of(3)[1..] == [`{"event":"queued","because":"all_offline"}`]
  })
}

test "a ticket behind a long queue waits for the older ones, and says so" {
  with_server(() => {
    ann = add_agent("ann", scene.only_team(), 0)
    for _ in 0..30 { _ = submit() }

    // A request would start a drain, which might finish before the next ticket came.
    scene.run_sql("update agent set capacity = 100")
    expect submit().text_at("status") == "waiting"
    expect becomes_true(2s, () => ann.open_tickets().size == 31)
    expect events_of(31)[1..] == [
      `{"event":"queued","because":"older_tickets_first"}`,
      `{"event":"assigned","agent_id":2,"skipped":[]}`,
    ]
  })
}

test "a history has the version of the rules that didn't match, and the lead who acted" {
  with_server(() => {
    team = add_team("billing")
    (ann, _) = (add_agent("ann", team, 1), add_agent("bo", team, 1))
    lee = scene.add_account("lee", "lead")
    for _ in 0..2 { _ = set_rules([("priority > 5", team)]) }
    _ = submit()
    _ = scene.send_to(team, 1, lee.client)
    _ = lee.client.delete("/agents/{ann.id}")
    expect becomes_true(2s, () => lee.close(1).status() == 200)

    expect events_of(1) == [
      `{"event":"matched_no_rule","rules_version":2}`,
      `{"event":"sent_from_triage","team_id":1,"by_account":4}`,
      `{"event":"assigned","agent_id":2,"skipped":[]}`,
      `{"event":"agent_removed","agent_id":2,"by_account":4}`,
      `{"event":"assigned","agent_id":3,"skipped":[]}`,
      `{"event":"closed","by_account":4}`,
    ]
  })
}

test "an event's time is when it happened, and not when its transaction began" {
  with_server(() => {
    _ = add_agent("ann", scene.only_team(), 1)
    scenarios.set_peer("sql", :slow(100ms))
    _ = submit()
    scenarios.set_peer("sql", :ok)

    reply = lead().get("/tickets/1/history")
    times = [0, 1].filter_map(at => time.parse(reply.text_at("events.{at}.at")))
    expect times[1] - times[0] >= 100ms
  })
}

test "a history has 100 events to a page, and says when more follow" {
  with_server(() => {
    ann = add_agent("ann", scene.only_team(), 1)
    _ = submit()
    for round in 1..=40 {
      expect ann.close(1).status() == 200 and scene.reopen(1, ann.client).status() == 200
      if round > 1 { continue }

      whole = lead().get("/tickets/1/history")
      expect whole.int_at("events.size") == 5
      expect whole.body == "\{\"events\":{whole.json_at("events")}}"
    }

    first = lead().get("/tickets/1/history")
    expect first.int_at("events.size") == 100 and first.text_at("events.0.event") == "matched_rule"
    rest = lead().get("/tickets/1/history?after={first.text_at("next")}")
    expect rest.int_at("events.size") == 22 and not rest.contains("\"next\"")

    few = lead().get("/tickets/1/history?limit=10")
    expect few.int_at("events.size") == 10
    for at in 0..10 {
      expect few.json_at("events.{at}") == first.json_at("events.{at}")
    }

    for query in ["limit=0", "limit=101", "after=nonsense"] {
      expect lead().get("/tickets/1/history?{query}").status() == 400
    }

    expect ann.client.get("/tickets/1/history?limit=10").status() == 403
  })
}

test "the pages have each event once and in order, however they're sized and whatever is added" {
  var rng = random.new(each(1, 2, 3))
  with_server(() => {
    _ = add_agent("ann", scene.only_team(), 2)
    for _ in 0..2 { _ = submit() }

    // Each transfer's reason is its number, and it's followed by a `queued`.
    (other, spare) = (add_team("other"), add_team("spare"))
    var expected: List<Text> = ["matched_rule", "assigned"], read = List<Text>(), after = ""
    for round in 0..1000 {
      for _ in 0..if round == 0 { 60 } else if round < 8 { rng.below(3) } else { 0 } {
        team = if expected.size % 4 == 0 { other } else { spare }
        for id in 1..=2 {
          _ = scene.transfer(id, :team(team), reason: "{id} {expected.size}")
        }

        expected += ["1 {expected.size}", "queued"]
      }

      left = expected.size - read.size
      limit = [1, 2, 1 + rng.below(30), left.clamp(1, 30)][rng.below(4)]
      page = lead().get("/tickets/1/history?limit={limit}&after={after}")
      expect page.int_at("events.size") == min(limit, left)
      for at in 0..min(limit, left) {
        name = page.text_at("events.{at}.event")
        read.push(if name == "transferred" { page.text_at("events.{at}.reason") } else { name })
      }

      expect page.contains("\"next\"") == (limit < left)
      if limit >= left { break }
      after = page.text_at("next")
    }

    expect read == expected
  })
}
