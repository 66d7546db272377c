// Starts the server on rows that an earlier version wrote.
import keys
import sql
import server/scenarios
import server/test_db
import ./database { Migrations }
import ./main
import ./scene { event_names, events_of, lead, reopen, run_sql }

with scenarios
with Keys, keys.KeyChecks = scene.server_keys()

// Runs the server on a database that got these rows just before `newer` was added to its tables.
// That's the name of a column or an index, since a migration's own name can't be read.
fn with_database_before(newer: Str, rows: [Sql], scene: fn()) {
  steps = Migrations.steps
  count = steps.find_where(step => step.statement().with_placeholders().contains(newer))
    else panic("no migration has {newer}")

  test_db.run(main.main, steps[..count], inserts: rows, scene)
}

test "a token from before issuers were recorded is listed without one" {
  old_rows: [Sql] = [
    "insert into account (name, role, token_hash) values ('lee', 'lead', 'secret')",
  ]

  with_database_before("token_issued_by", old_rows, () => {
    expect lead().get("/accounts").json_at("items.1")
      == `{"id":2,"name":"lee","role":"lead","has_token":true,"token_issued_by":null}`
  })
}

test "a ticket from before moves were counted can move, and its old events excuse nothing" {
  old_rows: [Sql] = [
    "insert into team (name) values ('billing')",
    """
      insert into ticket (channel, sender, subject, body, priority, status)
      values ('mail', 'kim', 'Help', '', 0, 'triage')
      """,
    `insert into ticket_event (ticket_id, event) values (1, '{"event":"matched_no_rule","rules_version":0}')`,
  ]

  with_database_before("token_issued_by", old_rows, () => {
    expect run_sql("update ticket set status = 'waiting', team_id = 1") fails _
    expect scene.send_to(1, 1).text_at("status") == "waiting"
    expect events_of(1).size == 3
  })
}

test "an open ticket from before transfers has none, and is transferred once under one key" {
  old_rows: [Sql] = [
    "insert into team (name, next_place) values ('billing', 1)",
    "insert into account (name, role) values ('ann', 'agent')",
    "insert into agent (id, team_id, capacity, is_online, place) values (2, 1, 1, true, 0)",
    """
      with added as (
        insert into ticket (channel, sender, subject, body, priority, status, team_id, agent_id)
        values ('mail', 'kim', 'Help', '', 0, 'open', 1, 2) returning *)
      insert into assignment select id, team_id, agent_id from added
      """,
    `insert into ticket_event (ticket_id, event) values (1, '{"event":"assigned","agent_id":2,"skipped":[]}')`,
  ]

  with_database_before("waits_for", old_rows, () => {
    ann = scene.with_token("ann", lead().post("/accounts/2/token", "").text_at("token"))
    shown = ann.get("/tickets/1")
    expect shown.json_at("waits_for") == "null" and shown.json_at("transfer_reason") == "null"

    for _ in 0..2 {
      expect scene.transfer(1, :triage, ann.with_header("idempotency-key", "once")).body
        == `{"id":1,"status":"triage","team_id":null,"agent_id":null}`
    }

    expect events_of(1) == [
      `{"event":"assigned","agent_id":2,"skipped":[]}`,
      `{"event":"transferred","by_account":2,"reason":"Not mine","from_team_id":1,"from_agent_id":2,"to_team_id":null,"to_agent_id":null}`,
    ]
  })
}

test "a ticket that was closed before there were reopenings is reopened once under one key" {
  old_rows: [Sql] = [
    "insert into team (name, next_place) values ('billing', 2)",
    "insert into account (name, role) values ('ann', 'agent')",
    "insert into agent (id, team_id, capacity, is_online, place) values (2, 1, 3, true, 1)",
    """
      insert into ticket (channel, sender, subject, body, priority, status, team_id, agent_id, moves)
      values ('mail', 'kim', 'Help', '', 0, 'closed', 1, 2, 2)
      """,
    `insert into ticket_event (ticket_id, event) values (1, '{"event":"assigned","agent_id":2,"skipped":[]}')`,
    `insert into ticket_event (ticket_id, event) values (1, '{"event":"closed","by_account":2}')`,
  ]

  with_database_before("ticket_by_queue", old_rows, () => {
    ann = scene.with_token("ann", lead().post("/accounts/2/token", "").text_at("token"))
    first = reopen(1, ann.with_header("idempotency-key", "once"))
    expect ann.post("/tickets/1/close", "").status() == 200
    again = reopen(1, ann.with_header("idempotency-key", "once"))

    open_with_ann = `{"id":1,"status":"open","team_id":1,"agent_id":2}`
    expect [first, again].all(reply => reply.status() == 200 and reply.body == open_with_ann)
    expect ann.get("/tickets/1").text_at("status") == "closed"
    expect event_names(1) == "assigned closed reopened assigned closed"
  })
}
