// The only way to change a team's roster. The claims on `keep_rules` are proved for every change
// that the program makes, including any that's added later.
import error
import server/db { Tx }
import server/db_group
import ./access
import ./roster { Handout, Roster }
import ./terms

// A team whose roster and queue no other transaction can change until this one ends. Lock the team
// before writing any of its tickets, so that no two transactions wait for each other.
pub type LockedTeam { pub readonly id: Int }

// Another transaction has the team's lock. The router's own verbs don't take a handler that can
// fail with this, so a route that locks a team has to be added by team_routes.stet.
pub data Busy { team_id: Int }

// Fails with 404 if there's no such team, and never waits. db_group has a lock of its own, but
// takes it too late to cover a read of the queue.
pub fn lock(edit tx: Tx, id: Int) -> LockedTeam {
  claim if succeeds { result.id == id }

  teams = access.teams_to_lock()
  if tx.one<Int>("select id from {teams} where id = {id} for no key update skip locked") is none {
    _ = error.found(tx.one<Int>("select id from {teams} where id = {id}"))
    fail Busy { team_id: id }
  }

  LockedTeam { id }
}

// This holds a connection while it waits, so limit how many callers do that for one team.
pub fn wait_for_lock(edit tx: Tx, id: Int) -> LockedTeam {
  teams = access.teams_to_lock()
  _ = error.found(tx.one<Int>("select id from {teams} where id = {id} for no key update"))
  LockedTeam { id }
}

fn roster_tables(edit rows: Roster, edit tables: db_group.Tables) {
  tables.required_row("team (id)", edit rows.line)
  tables.rows("agent (team_id, id)", edit rows.agents)
  tables.rows("assignment (team_id, ticket_id)", edit rows.open)
}

// A change's own account of what it did to tickets, which `keep_rules` holds it to. It leaves out
// those that go back to the queue because their agent left. `released` was closed or transferred.
pub data Moves { handouts: List<Handout> = [], released: Int? = none }

// Returns what `change` returns, and the roster as it's now stored.
pub fn LockedTeam.update(
  self,
  edit tx: Tx,
  change: pure fn(edit Roster) -> Moves fails error.Error,
) -> (Moves, Roster) {
  key = db_group.key(["{@id}"])
  db_group.update(edit tx, key, Roster {}, roster_tables, Roster.is_valid, team => {
    keep_rules(edit team, change)
  })
}

fn keep_rules(edit team: Roster, change: pure fn(edit Roster) -> Moves fails error.Error) -> Moves {
  claim if succeeds and (old team).is_valid() { team.is_valid() }
  claim if succeeds and (old team).is_valid() { terms.keeps_turns(old team, team) }
  claim if succeeds { terms.keeps_holders(old team, team) }
  claim if succeeds { terms.spares_offline(old team, team) }

  // Turns are judged from the team as it was loaded, so a change that makes room has to be saved
  // before the one that hands out tickets.
  claim if succeeds { terms.are_in_turn(old team, result.handouts) }
  claim if succeeds { terms.opens_just(old team, result.handouts, team) }
  claim if succeeds { terms.moves_just(old team, result.handouts, team) }
  claim if succeeds and (old team).is_valid() { terms.keeps_open(old team, team, result.released) }

  change(edit team)
}
