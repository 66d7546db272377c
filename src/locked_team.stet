// The only way to change a team's roster. The claims on `keep_rules` are proved for every change
// that the program makes, including any that's added later.
import error
import server/db { Tx }
import server/db_group
import ./access
import ./roster { Roster }

// A team whose roster and queue no other transaction can change until this one ends. Lock the team
// before writing any of its tickets, so that no two transactions wait for each other.
pub type LockedTeam { pub readonly id: Int }

// Fails with 404 if there's no such team. db_group has a lock of its own, but takes it too late to
// cover a read of the queue.
pub fn lock(edit tx: Tx, id: Int) -> LockedTeam {
  teams = access.teams_to_lock()
  LockedTeam {
    id: error.found(tx.one<Int>("select id from {teams} where id = {id} for no key update")),
  }
}

fn roster_tables(edit rows: Roster, edit tables: db_group.Tables) {
  tables.required_row("team (id)", edit rows.line)
  tables.rows("agent (team_id, id)", edit rows.agents)
  tables.rows("assignment (team_id, ticket_id)", edit rows.open)
}

// Returns what `change` returns, and the roster as it's now stored.
pub fn LockedTeam.update<T: Owned>(
  self,
  edit tx: Tx,
  change: pure fn(edit Roster) -> T fails error.Error,
) -> (T, Roster) {
  key = db_group.key(["{@id}"])
  db_group.update(edit tx, key, Roster {}, roster_tables, Roster.is_valid, team => {
    keep_rules(edit team, change)
  })
}

fn keep_rules<T: Owned>(
  edit team: Roster,
  change: pure fn(edit Roster) -> T fails error.Error,
) -> T {
  claim if succeeds and (old team).is_valid() { team.is_valid() }
  claim if succeeds and (old team).is_valid() { roster.keeps_turns(old team, team) }
  claim if succeeds { roster.keeps_holders(old team, team) }
  claim if succeeds { roster.spares_offline(old team, team) }

  change(edit team)
}
