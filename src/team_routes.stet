// Adds the routes that change a team. They work like the router's `change`, except that a request
// whose team is busy waits in memory, and not on one of the connections that all teams share.
//
// Such a request is rolled back, joins a line for that team, and is run again when it gets to the
// front. Only then does it wait for the team's lock. A transfer needs two teams, and may then find
// the other busy, and start again in that one's line.
import error
import system
import tasks
import type_parts
import server/db { Tx }
import server/http { Input, Response }
import server/marks
import server/repeats
import server/row_ids { Searchable }
import server/slots
import server/verbs { Caller, Outcome }
import ./access { Identity }
import ./locked_team { Busy }

// Each team has one of each line, so that its agents don't wait behind a burst of tickets. The
// largest honest burst is 300, and the rest of a larger one would crowd out other teams' requests.
const new_tickets = slots.Limit { name: "new tickets", max_per_key: 300 }
const other_changes = slots.Limit { name: "other changes", max_per_key: system.no_limit }

// The largest team takes about 45 s to get through a full line.
const longest_wait = 2m

// This is the server's usual limit on a whole request.
const longest_step = 30s

pub fn change<W: Caller<Identity>, A: record of Input, R: Searchable + Outcome of db.Recorded>(
  edit router: http.Router<Identity>,
  route: Route<W, A>,
  handler: pure fn(W, edit Tx, ..A) -> R fails error.Error | Busy allowing marks.InTx,
) {
  from handler

  use = router.use_of_keys<R>(:optional)
  router.writes(route.planned, call => {
    W.enter(call.by, call.request)
    in_turn<W, A, R>(other_changes, call, use, (caller, tx) => {
      handler(caller, edit tx, ..call.inputs<A>())
    })
  })
}

// Like `change`, for a new ticket. `judge` runs first, outside the transaction, and a repeat of a
// request that has finished skips it.
pub fn intake<W: Caller<Identity>, A: record of Input, V: Owned, R: Searchable + Outcome of db.Recorded>(
  edit router: http.Router<Identity>,
  route: Route<W, A>,
  judge: concurrent fn(..A) -> V fails error.Error,
  handler: pure fn(W, edit Tx, V) -> R fails error.Error | Busy allowing marks.InTx,
) {
  from judge, handler

  use = router.use_of_keys<R>(:optional)

  // With a time limit of their own, these requests take none of the other routes' slots.
  router.with(http.Options { time_limit: longest_wait + longest_step * 2 }, group => {
    group.writes(route.planned, call => {
      W.enter(call.by, call.request)
      if earlier_reply<W, A, R>(call, use) is some(response) { return response }

      verdict = tasks.limit_waits(longest_step, () => judge(..call.inputs<A>()))
      in_turn<W, A, R>(new_tickets, call, use, (caller, tx) => handler(caller, edit tx, verdict))
    })
  })
}

data IsNew {}

// If the request's key is unused, this leaves it free.
fn earlier_reply<W: Caller<Identity>, A: record of Input, R: Searchable + Outcome of db.Recorded>(
  call: http.Call<W.By>,
  use: repeats.Use,
) -> Response? {
  if repeats.key_sent(call, use) is none { return none }
  attempt<W, A, R, IsNew>(call, use, (_, _) => fail IsNew {}) catch IsNew(_) { return none }
}

fn in_turn<W: Caller<Identity>, A: record of Input, R: Searchable + Outcome of db.Recorded>(
  line: slots.Limit,
  call: http.Call<W.By>,
  use: repeats.Use,
  run: marks.ChangeBy<W, Tx, R, Busy>,
) -> Response {
  var found_busy = List<Int>()
  loop {
    return match found_busy.last() {
      none => attempt<W, A, R, Busy>(call, use, run)
      some(team_id) => wait_in(
        line,
        team_id,
        () => attempt<W, A, R, Busy>(call, use, (caller, tx) => {
          for id in teams_to_wait_for(found_busy) { _ = locked_team.wait_for_lock(edit tx, id) }
          run(caller, edit tx)
        }),
      )
    } catch Busy(found) {
      found_busy.push(found.team_id)
      continue
    }
  }
}

// Holding one team while waiting for another would let a burst hold up both. So a transfer only
// does that once it has found each busy this many times, since they may never be free at the same
// moment.
const tries_at_each_team = 4

// They're in order of id, so that no two requests wait for each other.
fn teams_to_wait_for(found_busy: [Int]) -> List<Int> {
  found_busy.last_items(if found_busy.size < 2 * tries_at_each_team { 1 } else { 2 }).sorted()
}

// Runs `f` at the front of the team's line. Fails with 503 if the line is full or too slow.
fn wait_in<E>(line: slots.Limit, team_id: Int, f: fn() -> Response fails E) -> Response {
  served = slots.try_run(line, "{team_id}", () => {
    slots.run_when_free("{line.name} {team_id}", () => 1, longest_wait, f)
  })

  some(some(response)) = served else fail too_busy()
  response
}

pub fn too_busy() -> error.Error {
  error.with_retry_after(error.unavailable("too many requests are waiting", code: "busy"), 5s)
}

// One transaction, or the first reply if the request's key has been used.
fn attempt<W: Caller<Identity>, A: record of Input, R: Searchable + Outcome of db.Recorded, E>(
  call: http.Call<W.By>,
  use: repeats.Use,
  run: marks.ChangeBy<W, Tx, R, E>,
) -> Response {
  tasks.limit_waits(longest_step, () => {
    verbs.change_once<http.Router<Identity>, W, A, R, E>(
      call,
      repeats.key_sent(call, use),
      use,
      run,
    )
  })
}

// A method and a path, which is checked against the handler as the router's own are.
pub type Route<W: Caller<Identity>, A> { planned: read http.Planned<http.Writes, W.By> }

pub Route<W: Caller<Identity>, A: record of Input> is FromLiteral<()> {
  fn plan(pieces: [Str], _known: [type_parts.Nothing?]) -> http.Planned<http.Writes, W.By>
      fails type_parts.Refused {
    http.plan<http.Writes, Identity, W.By>(
      pieces[0],
      W.checks,
      http.taken_by<A>,
      http.taken_by<W.Given>,
      W.role,
    )
  }

  fn fill(plan: http.Planned<http.Writes, W.By>, .._holes: ()) -> Route<W, A> {
    Route { planned: plan }
  }
}
