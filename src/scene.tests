// Helpers for scenes, which run the real server beside an empty database, on a simulated network
// and clock.
import json
import keys { FakeKeys }
import sql
import server/db { Schema }
import server/scenarios { Reply, TestClient, as_user, becomes_true }
import server/test_db
import ./database
import ./main

const admin_token: Str = "the admin's token for tests"

// The test database accepts any client, so its password is empty.
pub fn server_keys() -> FakeKeys {
  FakeKeys.with_keys([("DATABASE_URL", "".bytes), ("ADMIN_TOKEN", admin_token.bytes)])
}

pub fn with_server(scene: fn()) { test_db.run(main.main, database.Migrations.steps, scene) }

pub fn with_token(name: Str, token: Str) -> TestClient {
  as_user(name).with_header("authorization", "Bearer {token}")
}

pub fn lead() -> TestClient { with_token("lead", admin_token) }

pub data Account { id: Int, client: TestClient }

pub fn add_account(name: Str, role: Str) -> Account {
  body = json.object().put("name", name).put("role", role).finish()
  id = lead().post("/accounts", body).int_at("id")
  Account { id, client: with_token(name, lead().post("/accounts/{id}/token", "").text_at("token")) }
}

pub fn add_team(name: Str) -> Int {
  lead().post("/teams", json.object().put("name", name).finish()).int_at("id")
}

// Replaces the rules with these conditions, each with its team.
pub fn set_rules(rules: [(Str, Int)]) -> Reply {
  listed = rules.map(((condition, team_id)) => {
    json.object()
      .put("name", "to {team_id}")
      .put("condition", condition)
      .put("team_id", team_id)
      .finish()
  })

  version = lead().get("/rules").int_at("version")
  lead().put("/rules", "\{\"version\":{version},\"rules\":[{listed.join(",")}]}")
}

pub fn mail(subject: Str, priority: Int = 0) -> Text {
  json.object()
    .put("channel", "mail")
    .put("sender", "kim@example.com")
    .put("subject", subject)
    .put("priority", priority)
    .finish()
}

pub fn submit(subject: Str = "Help", priority: Int = 0) -> Reply {
  lead().post("/tickets", mail(subject, priority))
}

// Returns the ids of the tickets that the client is shown, oldest first.
pub fn ticket_ids(client: TestClient, query: Str = "") -> List<Int> {
  page = client.get("/tickets?{query}")
  List.filled_by(page.int_at("items.size"), at => page.int_at("items.{at}.id"))
}

pub fn join(team_id: Int, account_id: Int, capacity: Int, is_online: Bool? = none) -> Reply {
  var body = json.object().put("account_id", account_id).put("capacity", capacity)
  if is_online is some(chosen) { body = body.put("is_online", chosen) }
  lead().post("/teams/{team_id}/agents", body.finish())
}

pub fn add_agent(name: Str, team_id: Int, capacity: Int) -> Account {
  account = add_account(name, "agent")
  expect join(team_id, account.id, capacity).status() == 201
  account
}

pub fn Account.set_online(self, is_online: Bool) {
  expect @client.patch("/agents/{@id}", json.object().put("is_online", is_online).finish()).status()
    == 200
}

pub fn set_capacity(agent_id: Int, capacity: Int) -> Reply {
  lead().patch("/agents/{agent_id}", json.object().put("capacity", capacity).finish())
}

// Returns the team's agents, beginning with the one whose turn it is.
pub fn line_of(team_id: Int) -> List<Int> {
  team = lead().get("/teams/{team_id}")
  List.filled_by(team.int_at("line.size"), at => team.int_at("line.{at}.id"))
}

// Returns a new team that gets every ticket.
pub fn only_team() -> Int {
  team_id = add_team("support")
  expect set_rules([("true", team_id)]).status() == 200
  team_id
}

pub const billing = 1
pub const tech = 2

// A ticket whose subject is "Bug" goes to tech, "Spam" to triage, and any other to billing.
pub fn with_two_teams(scene: fn()) {
  with_server(() => {
    for name in ["billing", "tech"] { _ = add_team(name) }
    _ = set_rules([(`subject = "Bug"`, tech), (`subject != "Spam"`, billing)])
    scene()
  })
}

pub fn Account.open_tickets(self) -> List<Int> { ticket_ids(@client, "status=open") }

// Waits for a drain to leave the agent with just these open tickets.
pub fn Account.comes_to_hold(self, tickets: [Int], limit: Duration = 1s) -> Bool {
  becomes_true(limit, () => @open_tickets() == tickets)
}

pub fn Account.close(self, ticket_id: Int) -> Reply {
  @client.post("/tickets/{ticket_id}/close", "")
}

pub fn reopen(ticket_id: Int, by: TestClient = lead()) -> Reply {
  by.post("/tickets/{ticket_id}/reopen", "")
}

pub fn send_to(team_id: Int, ticket_id: Int, by: TestClient = lead()) -> Reply {
  by.post("/tickets/{ticket_id}/send", json.object().put("team_id", team_id).finish())
}

pub type Destination = triage | team(Int) | agent(Int)

pub fn transfer(
  ticket_id: Int,
  to: Destination,
  by: TestClient = lead(),
  reason: Str = "Not mine",
) -> Reply {
  body = json.object().put("reason", reason)
  by.post("/tickets/{ticket_id}/transfer", match to {
    :triage => body.put("triage", true).finish()
    :team(id) => body.put("team_id", id).finish()
    :agent(id) => body.put("agent_id", id).finish()
  })
}

// Returns the ticket's events as JSON, without their times.
pub fn events_of(ticket_id: Int) -> List<Text> {
  var events = List<Text>(), after = ""
  loop {
    reply = lead().get("/tickets/{ticket_id}/history?after={after}")
    events += List.filled_by(reply.int_at("events.size"), at => {
      reply.json_at("events.{at}").replace("\"at\":{reply.json_at("events.{at}.at")},", "")
    })

    after = json.parse(reply.body).at("next").opt_text() else return events
  }
}

pub fn event_names(ticket_id: Int) -> Text {
  events_of(ticket_id).map(event => json.parse(event).at("event").text()).join(" ")
}

// The ticket's status, its team, its agent, the agent that it's counted against, and its events.
// It's one query, since a longer run of a simulation means that fewer faults are tried.
pub fn stored_ticket(id: Int) -> Text {
  test_db.rows("""
    select concat_ws(' ', status, team_id, agent_id,
      (select agent_id from assignment where ticket_id = ticket.id),
      (select string_agg(event->>'event', ' ' order by id) from ticket_event
        where ticket_id = ticket.id))
    from ticket where id = {id}
    """)[0][0]
    else ""
}

// Everything that's stored about tickets, lines and histories.
pub fn all_rows() -> List<Text> {
  test_db.rows("""
    select to_json(ticket)::text from ticket union all select to_json(agent)::text from agent
    union all select to_json(assignment)::text from assignment
    union all select to_json(ticket_event)::text from ticket_event order by 1
    """)
    .map(row => row[0] else "")
}

// Writes to the database behind the server's back.
pub fn run_sql(statement: sql.Statement) {
  with db.Pool = db.new_pool(), db.Db = test_db.of_scene() { _ = db.execute(statement) }
}
