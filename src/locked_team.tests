import keys
import tasks
import server/scenarios { Reply, wait }
import server/test_db
import ./scene { add_agent, add_team, lead, submit, with_server }

with scenarios
with Keys, keys.KeyChecks = scene.server_keys()

// Holds the team's lock as a slow change on another copy would, and returns the replies to a burst
// of requests. `meanwhile` runs once they have all arrived, and the lock is then released.
fn burst_at_locked_team(
  team_id: Int,
  size: Size,
  request: concurrent fn(Int) -> Reply,
  meanwhile: concurrent fn(),
) -> List<Reply> {
  var database = test_db.of_scene()
  database.idle_transaction_timeout = 10m
  with db.Pool = db.new_pool(), db.Db = database {
    (_, replies) = tasks.all(
      () => db.transaction_no_retry(tx => {
        _ = lock(edit tx, team_id)
        wait(2s)
        meanwhile()
      }),
      () => {
        wait(1s)
        tasks.map_index(size, max_tasks: size, request)
      },
    )

    replies
  }
}

// Returns a team that gets every ticket but those that `expect_prompt_answer` sends.
fn add_busy_and_quiet_teams() -> Int {
  (busy, quiet) = (add_team("busy"), add_team("quiet"))
  _ = scene.set_rules([(`subject = "Quiet"`, quiet), (`subject != "Triage"`, busy)])
  busy
}

fn expect_prompt_answer() {
  expect lead().with_timeout(1s).post("/tickets", scene.mail("Quiet")).end is :status(201)
}

// Every route that changes a team, with its status the first time and each time after that.
table Change | first: Int | again: Int {
  submit     | 201        | 201
  close      | 200        | 409
  send       | 200        | 409
  join       | 201        | 409
  go_offline | 200        | 200
  leave      | 204        | 404
}

test "requests that wait for one team hold up no other, and each is answered in the end" {
  change = each(Change.all)
  with_server(() => {
    busy = add_busy_and_quiet_teams()
    (ann, bo) = (add_agent("ann", busy, 1), scene.add_account("bo", "agent"))
    (open, in_triage) = (submit().int_at("id"), submit("Triage").int_at("id"))

    // The server has 16 connections.
    replies = burst_at_locked_team(
      busy,
      20,
      _ => match change {
        :submit => submit()
        :close => ann.close(open)
        :send => scene.send_to(busy, in_triage)
        :join => scene.join(busy, bo.id, 1)
        :go_offline => lead().patch("/agents/{ann.id}", `{"is_online":false}`)
        :leave => lead().delete("/agents/{ann.id}")
      },
      expect_prompt_answer,
    )

    expect replies.map(reply => reply.status()).sorted()
      == [change.first] + List.filled(19, change.again)
  })
}
