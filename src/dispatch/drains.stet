// Serves queues in the background. A job's owner is the team's id. It holds nothing else, since it
// serves the queue as it finds it, and so it's harmless to run twice.
part of dispatch

data Drains {}
Drains is jobs_sql.Queue<Text> { name = "drains" }

fn drain_later(edit tx: Tx, team: LockedTeam) { Drains {}.add(edit tx, "{team.id}", "") }

pub fn run_drains() {
  // A team's second job would only hold a connection while it waited for the lock.
  options = jobs.Options {
    waits: jobs.doubling(1s, 1m),
    give_up: :not_ever,
    max_concurrent: 4,
    max_concurrent_per_owner: 1,
  }

  Drains {}.run_calls(:exact, (owner: Text, _: jobs.Job<Text>) => drain(owner), options)
}

fn drain(owner: Str) {
  team_id = owner.to_int() else panic("a drain's owner is a team's id")
  db.transaction(tx => {
    team = locked_team.wait_for_lock(edit tx, team_id)
    _ = serve_queue(edit tx, team)
  })
}
