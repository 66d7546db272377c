// A shared inbox that routes tickets to teams by ordered rules, and to agents in turn. Any number
// of copies can share the database. NOTES.md lists the rules that must always hold.

import cores
import keys
import settings
import system
import server/config
import server/db { Db }
import server/http
import server/slots
import ./access { Identity, Role }
import ./accounts
import ./agents
import ./conditions
import ./database
import ./dispatch
import ./rulebook
import ./rules
import ./teams
import ./tickets

// Trying the rules can take seconds. `compute` lets other requests go on, and can't be called in a
// transaction, which the database would end for being idle.
claim before conditions.Condition.matches(_, _) inside http.Request.compute { true }

fn add_routes(edit router: http.Router<Identity>) {
  accounts.add_routes(edit router)
  teams.add_routes(edit router)
  agents.add_routes(edit router)
  rules.add_routes(edit router)
  tickets.add_routes(edit router)
  router.background(dispatch.run_drains)
  router.health("/healthz", () => true)
}

// HOSTS lists the names that the server answers to, and DATABASE_URL names the database.
pub fn main() {
  system.private_file_modes()  // so that this machine's other users can't read what it saves
  host = settings.host("HOST") else "127.0.0.1"
  port = settings.port("PORT") else 8080
  admin_token = Keys.get("ADMIN_TOKEN") else fail config.invalid("ADMIN_TOKEN", "it isn't set")
  if not keys.has_min_size(admin_token, 16) {
    fail config.invalid("ADMIN_TOKEN", "it's under 16 bytes, so it could be guessed")
  }

  http_config = http.Config { max_body: 65_536, staff_role: Int(Role.lead) }

  // Check the settings first, since a migration can't be undone.
  http_config.validate(host)

  // Every ticket for a team writes the same rows, so serializable transactions would keep undoing
  // each other. They wait for the team's lock instead, which locked_team.stet takes.
  var opened = db.open_from_settings(db.all_read_committed())
  opened.migrate<database.Migrations>()

  // Up to four cores serve requests. They share what's created above, and the database's
  // connections. Each has its own copy of anything that's created inside this call
  // (`stet doc SERVICE.cores`).
  with slots.Slots = slots.SlotTable.new(), rulebook.LastRulebook = rulebook.Shelf.new() {
    cores.each(config.core_count(port), _ => {
      with Db = opened {
        http.serve(
          host,
          port,
          http_config,
          request => access.sign_in(request, admin_token),
          http.json_errors,
          add_routes,
        )
      }
    })
  }
}
