// What the database refuses, whoever writes it, and that no answer depends on how it stores rows.
import keys
import sql
import server/scenarios
import server/test_db
import ./access
import ./history
import ./scene { add_agent, add_team, events_of, lead, run_sql, set_rules, submit, with_server }

with scenarios
with Keys, keys.KeyChecks = scene.server_keys()

// Returns one column of a query's rows.
fn column(query: Sql) -> List<Text> { test_db.rows(query).map(row => row[0] else "null") }

// A statement with no `order by` may return its rows in any order. In a small test they nearly
// always come out as they were written, so the tests of an order first store them backwards.
//
// An index would put the rows in order again, so this drops those that a statement could use.
fn store_rules_backwards() {
  run_sql("alter table rule drop constraint rule_pkey")
  run_sql("create index backwards on rule (version, position desc)")
  run_sql("cluster rule using backwards")
}

test "rules are tried and shown by position, however they're stored" {
  with_server(() => {
    teams = [add_team("billing"), add_team("sales"), add_team("general")]
    _ = set_rules([("priority > 2", teams[0]), ("priority > 1", teams[1]), ("true", teams[2])])
    store_rules_backwards()
    expect column("select position from rule where version = 1") == ["3", "2", "1"]

    for at, team in teams {
      expect submit("Help", 3 - at).int_at("team_id") == team
      expect lead().get("/rules").int_at("rules.{at}.team_id") == team
    }
  })
}

test "a history is in the order that it happened, however it's stored" {
  with_server(() => {
    ann = add_agent("ann", scene.only_team(), 1)
    _ = submit()
    _ = ann.close(1)
    as_written = events_of(1)

    run_sql("drop index event_by_ticket")
    run_sql("create index backwards on ticket_event (ticket_id, id desc)")
    run_sql("cluster ticket_event using backwards")
    expect column("select id from ticket_event where ticket_id = 1") == ["3", "2", "1"]
    expect events_of(1) == as_written
  })
}

test "a queue is served from its oldest ticket, and a line from its front, however they're stored" {
  with_server(() => {
    team = scene.only_team()
    (ann, bo) = (add_agent("ann", team, 0), add_agent("bo", team, 0))
    for _ in 0..3 { _ = submit() }

    run_sql("drop index ticket_by_team, ticket_by_status, ticket_by_queue")
    run_sql("create index backwards on ticket (team_id, status, id desc)")
    run_sql("cluster ticket using backwards")
    expect column("select id from ticket where team_id = 1 and status = 'waiting'")
      == ["3", "2", "1"]

    _ = scene.set_capacity(ann.id, 1)
    expect ann.comes_to_hold([1])
    expect scene.line_of(team) == [bo.id, ann.id]
  })
}

test "the database refuses a token for the admin, whoever writes it" {
  with_server(() => {
    _ = scene.add_account("lee", "lead")
    run_sql("update account set token_hash = 'secret' where id = 2")
    expect run_sql("update account set token_hash = 'another' where id = 1") fails _
  })
}

// Gives the first two tickets an event, so that the statement isn't refused for lacking one.
fn change_and_record(statement: sql.Statement) -> Int {
  with db.Pool = db.new_pool(), db.Db = test_db.of_scene() {
    db.transaction(tx => {
      changed = tx.execute_and_count(statement)
      for id in 1..=2 {
        history.record(edit tx, id, :closed(history.Closed { by_account: 1 }))
      }

      changed
    })
  }
}

test "the database refuses a ticket in no place or in two, whoever writes it" {
  with_server(() => {
    team = scene.only_team()
    _ = add_agent("ann", team, 1)
    for _ in 0..2 { _ = submit() }  // The first is open, and the second waits.

    tickets = access.tickets_to_move()
    expect change_and_record("update {tickets} set priority = 1") == 2
    expect change_and_record("update {tickets} set team_id = null where id = 2") fails _
    expect change_and_record("update {tickets} set agent_id = 2 where id = 2") fails _
    expect change_and_record(
      "update {tickets} set status = 'open', agent_id = 2 where id = 2"
    ) fails _
    expect change_and_record("update {tickets} set agent_id = 1 where id = 1") fails _
    expect change_and_record(
      "update {tickets} set status = 'waiting', agent_id = null where id = 1"
    ) fails _
  })
}

test "the database refuses a naming or a hand-back that doesn't fit the ticket, whoever writes it" {
  with_server(() => {
    _ = add_agent("ann", scene.only_team(), 1)
    _ = add_agent("bo", add_team("tech"), 1)
    for _ in 0..2 { _ = submit() }  // The first is Ann's, and the second waits.

    tickets = access.tickets_to_move()
    expect change_and_record("update {tickets} set waits_for = 2 where id = 2") == 1
    expect change_and_record("update {tickets} set waits_for = 2 where id = 1") fails _
    expect change_and_record("update {tickets} set waits_for = 3 where id = 2") fails _
    for id in 1..=2 {
      expect change_and_record(
        "update {tickets} set handed_back_by = array[2] where id = {id}"
      ) fails _
    }
  })
}

test "a waiting ticket can't go to triage or to another team with nothing in its history" {
  with_server(() => {
    (team, _) = (scene.only_team(), add_team("sales"))
    _ = submit()
    expect run_sql("update ticket set status = 'triage', team_id = null where id = 1") fails _
    expect run_sql("update ticket set team_id = 2 where id = 1") fails _
    expect scene.ticket_ids(lead(), "status=waiting&team_id={team}") == [1]
  })
}

// Between them, these change a ticket's status, team, agent and named agent, alone and together.
table Move      | ticket_id: Int {
  other_agent   | 1
  reopen        | 1
  close         | 2
  other_team    | 3
  to_triage     | 3
  name_agent    | 3
  out_of_triage | 4
}

fn Move.make(self, edit tx: db.Tx) {
  if self == :close { tx.execute("delete from assignment where ticket_id = 2") }
  tx.execute(match self {
    :other_agent => "update ticket set agent_id = 1 where id = 1"
    :reopen => "update ticket set status = 'waiting', agent_id = null where id = 1"
    :close => "update ticket set status = 'closed' where id = 2"
    :other_team => "update ticket set team_id = 2 where id = 3"
    :to_triage => "update ticket set status = 'triage', team_id = null where id = 3"
    :name_agent => "update ticket set waits_for = 2 where id = 3"
    :out_of_triage => "update ticket set status = 'waiting', team_id = 2 where id = 4"
  })
}

// What else the transaction does after its move.
table Sequel               | is_accepted: Bool {
  nothing                  | false
  records_it               | true
  records_another_ticket   | false
  records_only_a_wait      | false
  records_only_a_next_move | false
  records_it_but_not_next  | false
  records_it_and_next      | true
}

fn Sequel.make(self, edit tx: db.Tx, id: Int) {
  moved: history.Event = :sent_from_triage(history.Sent { team_id: 2, by_account: 1 })
  if self is :records_it | :records_it_but_not_next | :records_it_and_next {
    history.record(edit tx, id, moved)
  }

  if self is :records_only_a_next_move | :records_it_but_not_next | :records_it_and_next {
    tx.execute("""
      update ticket set status = 'waiting', team_id = 3, agent_id = null, waits_for = null
      where id = {id}
      """)
  }

  match self {
    :records_only_a_next_move | :records_it_and_next => history.record(edit tx, id, moved)
    :records_another_ticket => history.record(edit tx, id % 4 + 1, moved)
    :records_only_a_wait =>
      history.record(edit tx, id, :queued(history.Queued { because: :no_agents }))
    else => {}
  }
}

fn locations() -> List<Text> {
  column("select concat_ws(' ', status, team_id, agent_id, waits_for) from ticket order by id")
}

test "a move is saved just if it has an event of its own, whoever makes it" {
  set_time_limit(2m)
  (move, sequel) = (each(Move.all), each(Sequel.all))
  with_server(() => {
    teams = [add_team("billing"), add_team("sales"), add_team("general")]
    ann = add_agent("ann", teams[0], 1)
    _ = set_rules([("priority = 0", teams[0])])
    _ = submit()
    _ = ann.close(1)
    for priority in [0, 0, 1] { _ = submit("Help", priority) }
    before = locations()
    expect before == ["closed 1 2", "open 1 2", "waiting 1", "triage"]

    var is_saved = true
    with db.Pool = db.new_pool(), db.Db = test_db.of_scene() {
      db.transaction(tx => {
        move.make(edit tx)
        sequel.make(edit tx, move.ticket_id)
      }) catch _ {
        is_saved = false
      }
    }

    expect is_saved == sequel.is_accepted and is_saved == (locations() != before)
  })
}
