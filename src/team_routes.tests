import keys
import tasks
import server/scenarios { Reply, wait }
import server/test_db
import ./scene { add_agent, add_team, lead, submit, with_server }

with scenarios
with Keys, keys.KeyChecks = scene.server_keys()

// Holds the team's lock as a slow change on another copy would, and returns the replies to a burst
// of requests. `meanwhile` runs once they have all arrived, and the lock is then released.
fn burst_at_locked_team(
  team_id: Int,
  size: Size,
  request: concurrent fn(Int) -> Reply,
  meanwhile: concurrent fn(),
) -> List<Reply> {
  var database = test_db.of_scene()
  database.idle_transaction_timeout = 10m
  with db.Pool = db.new_pool(), db.Db = database {
    (_, replies) = tasks.all(
      () => db.transaction_no_retry(tx => {
        _ = locked_team.lock(edit tx, team_id)
        wait(2s)
        meanwhile()
      }),
      () => {
        wait(1s)
        tasks.map_index(size, max_tasks: size, request)
      },
    )

    replies
  }
}

// Returns a team that gets every ticket but those that `expect_prompt_answer` sends.
fn add_busy_and_quiet_teams() -> Int {
  (busy, quiet) = (add_team("busy"), add_team("quiet"))
  _ = scene.set_rules([(`subject = "Quiet"`, quiet), (`subject != "Triage"`, busy)])
  busy
}

fn expect_prompt_answer() {
  expect lead().with_timeout(1s).post("/tickets", scene.mail("Quiet")).end is :status(201)
}

// Every route that changes a team, with its status the first time and each time after that.
table Change   | first: Int | again: Int {
  submit       | 201        | 201
  close        | 200        | 409
  reopen       | 200        | 409
  send         | 200        | 409
  join         | 201        | 409
  go_offline   | 200        | 200
  leave        | 204        | 404
  transfer_in  | 200        | 409
  transfer_out | 200        | 409
}

test "requests that wait for one team hold up no other, and each is answered in the end" {
  change = each(Change.all)
  with_server(() => {
    busy = add_busy_and_quiet_teams()
    (ann, bo) = (add_agent("ann", busy, 1), scene.add_account("bo", "agent"))
    (open, in_triage) = (submit().int_at("id"), submit("Triage").int_at("id"))
    quiet = submit("Quiet")
    if change == :reopen { _ = ann.close(open) }

    // The server has 16 connections.
    replies = burst_at_locked_team(
      busy,
      20,
      _ => match change {
        :submit => submit()
        :close => ann.close(open)
        :reopen => scene.reopen(open, ann.client)
        :send => scene.send_to(busy, in_triage)
        :join => scene.join(busy, bo.id, 1)
        :go_offline => lead().patch("/agents/{ann.id}", `{"is_online":false}`)
        :leave => lead().delete("/agents/{ann.id}")
        :transfer_in => scene.transfer(quiet.int_at("id"), :team(busy))
        :transfer_out => scene.transfer(open, :team(quiet.int_at("team_id")))
      },
      expect_prompt_answer,
    )

    expect replies.map(reply => reply.status()).sorted()
      == [change.first] + List.filled(19, change.again)
  })
}

fn submit_under_key(number: Int) -> Reply {
  lead()
    .with_header("idempotency-key", "mail-{number}")
    .with_timeout(5m)
    .post("/tickets", scene.mail("Help {number}"))
}

fn invites_retry(reply: Reply) -> Bool {
  reply.status() == 503 and reply.header("retry-after") != ""
}

// Returns how many tickets the team has, and how many of those are different.
fn count_tickets(team_id: Int) -> (Int, Int) {
  subjects = test_db.rows("select subject from ticket where team_id = {team_id}")
  (subjects.size, Set.of(subjects.map(row => row[0] else "")).size)
}

test "300 tickets can wait for a team, and the rest of a burst are added once when they're retried" {
  set_time_limit(2m)
  with_server(() => {
    busy = add_busy_and_quiet_teams()
    replies = burst_at_locked_team(busy, 310, submit_under_key, expect_prompt_answer)
    expect replies.count(reply => reply.status() == 201) == 300
    expect replies.count(reply => invites_retry(reply)) == 10
    expect count_tickets(busy) == (300, 300)

    for number in 0..310 { expect submit_under_key(number).status() == 201 }
    expect count_tickets(busy) == (310, 310)
  })
}

test "a ticket that is sent again is answered at once, and added once if the first still waits" {
  with_server(() => {
    busy = add_busy_and_quiet_teams()
    first = submit_under_key(1)
    twins = burst_at_locked_team(
      busy,
      3,
      _ => submit_under_key(2),
      () => { expect submit_under_key(1).body == first.body },
    )

    expect twins.all(reply => reply.status() == 201 and reply.body == twins[0].body)
    expect count_tickets(busy) == (2, 2)
  })
}

test "if a team stays locked, its tickets are told to come back" {
  with_server(() => {
    busy = add_busy_and_quiet_teams()
    replies = burst_at_locked_team(busy, 8, submit_under_key, () => wait(3m))
    expect replies.all(reply => invites_retry(reply))
    expect submit_under_key(0).status() == 201 and count_tickets(busy) == (1, 1)
  })
}

test "transfers that wait for a busy team don't hold the other, whichever id is lower" {
  (busy, quiet) = each((1, 2), (2, 1))
  with_server(() => {
    for name in ["first", "second"] { _ = add_team(name) }
    _ = scene.set_rules([(`subject = "Quiet"`, quiet)])
    for _ in 0..20 { _ = submit("Quiet") }

    replies = burst_at_locked_team(
      busy,
      20,
      at => scene.transfer(at + 1, :team(busy)),
      expect_prompt_answer,
    )
    expect replies.all(reply => reply.int_at("team_id") == busy)
  })
}

test "transfers cross between two teams that are never free" {
  set_time_limit(2m)
  with_server(() => {
    teams = [add_team("billing"), add_team("tech")]
    _ = scene.set_rules([("priority = 0", teams[0]), ("true", teams[1])])
    for priority in 0..2 { _ = submit("Help", priority) }

    // Each team has one change that holds its lock and another that's waiting, for 20 s.
    with db.Pool = db.new_pool(), db.Db = test_db.of_scene() {
      _ = tasks.all(
        () => tasks.map_index(4, at => {
          for _ in 0..50 {
            db.transaction_no_retry(tx => {
              _ = locked_team.wait_for_lock(edit tx, teams[at % 2])
              wait(200ms)
            })
          }
        }),
        () => tasks.map_index(2, at => {
          wait(1s)
          expect scene.transfer(at + 1, :team(teams[1 - at]), lead().with_timeout(10s)).end
            is :status(200)
        }),
      )
    }
  })
}
