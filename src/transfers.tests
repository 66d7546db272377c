import json
import keys
import server/scenarios { becomes_true, wait }
import server/test_db
import ./scene { Account, add_agent, events_of, lead, line_of, submit, transfer, with_server }

with scenarios
with Keys, keys.KeyChecks = scene.server_keys()

const billing = 1
const tech = 2

// A ticket whose subject is "Bug" goes to tech, "Spam" to triage, and any other to billing.
fn with_two_teams(steps: fn()) {
  with_server(() => {
    for name in ["billing", "tech"] { _ = scene.add_team(name) }
    _ = scene.set_rules([(`subject = "Bug"`, tech), (`subject != "Spam"`, billing)])
    steps()
  })
}

fn Account.comes_to_hold(self, tickets: [Int]) -> Bool {
  becomes_true(1s, () => @open_tickets() == tickets)
}

fn last_event(ticket_id: Int) -> Text { events_of(ticket_id).last() else "" }

fn queued(because: Str) -> Text {
  json.object().put("event", "queued").put("because", because).finish()
}

test "a ticket joins another team's queue by its age, and its agent gets the next" {
  with_two_teams(() => {
    (ann, cy) = (add_agent("ann", billing, 1), add_agent("cy", tech, 1))
    for subject in ["Refund", "Refund", "Bug", "Bug"] { _ = submit(subject) }

    expect transfer(1, :team(tech), ann.client, "It's a bug").body
      == `{"id":1,"status":"waiting","team_id":2,"agent_id":null}`
    expect ann.comes_to_hold([2]) and ann.client.get("/tickets/1").status() == 404

    _ = cy.close(3)
    expect cy.comes_to_hold([1])
    expect cy.client.get("/tickets/1").text_at("transfer_reason") == "It's a bug"
    expect events_of(1)[1..] == [
      `{"event":"assigned","agent_id":2,"skipped":[]}`,
      `{"event":"transferred","by_account":2,"reason":"It's a bug","from_team_id":1,"from_agent_id":2,"to_team_id":2,"to_agent_id":null}`,
      queued("all_online_are_full"),
      `{"event":"assigned","agent_id":3,"skipped":[]}`,
    ]
  })
}

test "an agent doesn't get a ticket that they handed back, until it has left the team" {
  with_two_teams(() => {
    (ann, bo) = (add_agent("ann", billing, 1), add_agent("bo", billing, 1))
    for _ in 0..3 { _ = submit() }

    expect transfer(1, :team(billing), ann.client).text_at("status") == "waiting"
    expect last_event(1) == queued("all_online_are_full") and ann.open_tickets() == [3]
    _ = ann.close(3)
    wait(2s)
    expect ann.open_tickets().is_empty()

    _ = bo.close(2)
    expect bo.comes_to_hold([1])
    expect transfer(1, :team(billing), bo.client).text_at("code") == "no_other_agent"
    expect bo.open_tickets() == [1]

    expect transfer(1, :triage, bo.client, "Nobody knows").body
      == `{"id":1,"status":"triage","team_id":null,"agent_id":null}`
    expect last_event(1)
      == `{"event":"transferred","by_account":3,"reason":"Nobody knows","from_team_id":1,"from_agent_id":3,"to_team_id":null,"to_agent_id":null}`
    expect scene.send_to(billing, 1).int_at("agent_id") == ann.id
    expect lead().get("/tickets/1").text_at("transfer_reason") == "Nobody knows"
  })
}

test "a lead hands a ticket back for its agent, and that outlasts their leaving and rejoining" {
  with_two_teams(() => {
    ann = add_agent("ann", billing, 1)
    _ = submit()
    expect transfer(1, :team(billing)).text_at("code") == "no_other_agent"

    bo = add_agent("bo", billing, 0)
    expect transfer(1, :team(billing)).text_at("status") == "waiting"
    for agent in [ann, bo] { _ = lead().delete("/agents/{agent.id}") }
    _ = scene.join(billing, ann.id, 1)
    wait(2s)
    expect ann.open_tickets().is_empty()

    expect transfer(1, :team(tech)).status() == 200 and last_event(1) == queued("no_agents")
    expect transfer(1, :team(billing)).int_at("agent_id") == ann.id
  })
}

fn all_rows() -> List<Text> {
  test_db.rows("""
    select to_json(ticket)::text from ticket union all select to_json(agent)::text from agent
    union all select to_json(assignment)::text from assignment
    union all select to_json(ticket_event)::text from ticket_event order by 1
    """)
    .map(row => row[0] else "")
}

test "a transfer that is refused changes nothing" {
  with_two_teams(() => {
    (ann, bo) = (add_agent("ann", billing, 1), add_agent("bo", billing, 1))
    form = scene.add_account("form", "intake")
    _ = submit()
    _ = ann.close(1)
    for subject in ["Bo's", "Ann's", "Waiting", "Spam"] { _ = submit(subject) }
    expect ann.open_tickets() == [3] and bo.open_tickets() == [2]
    before = all_rows()

    for body in [
      `{"team_id":2}`,
      `{"reason":"","team_id":2}`,
      `{"reason":"\u0000","team_id":2}`,
      `{"reason":"Why"}`,
      `{"reason":"Why","team_id":null}`,
      `{"reason":"Why","team_id":2,"triage":true}`,
      `{"reason":"Why","triage":false}`,
      `{"reason":"Why","team_id":2,"triage":false}`,
    ] {
      expect ann.client.post("/tickets/3/transfer", body).status() == 400
    }

    expect transfer(3, :triage, reason: "é".repeat(501)).status() == 400
    expect transfer(3, :triage, form.client).status() == 403
    for id in [2, 4, 5, 99] { expect transfer(id, :team(tech), ann.client).status() == 404 }
    expect transfer(3, :team(99), ann.client).status() == 404
    for by in [ann.client, lead()] { expect transfer(1, :team(tech), by).status() == 409 }
    expect transfer(5, :triage).status() == 409 and transfer(4, :team(billing)).status() == 409

    expect all_rows() == before
    expect transfer(3, :triage, reason: "é".repeat(500)).status() == 200
  })
}
