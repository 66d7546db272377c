// The routes by which leads keep their teams.
import error
import json { Json }
import sql { Row }
import server/db { Page, Tx }
import server/http { Created }
import server/owned
import server/row_ids { Id }
import server/verbs { Verbs }
import ./access { AgentOrLead, Identity, Lead, Teams }
import ./names { Name }

pub fn add_routes(edit router: http.Router<Identity>) {
  router.change("POST /teams", add_team)
  router.read("GET /teams", list_teams)
  router.query("GET /teams/:id", show_team)
}

data NewTeam is Json { name: Name }
data Team is Json, Row { id: Id<Teams>, name: Text }

fn add_team(lead: Lead, edit tx: Tx, new: NewTeam) -> Created<Team> {
  Created(
    tx.execute_one<Team>("""
      insert into {access.teams(lead)} (name) values ({new.name})
      on conflict (name) do nothing returning *
      """)
      else fail error.conflict("another team has that name", code: "name_taken")
  )
}

fn list_teams(user: AgentOrLead, paging: owned.Wanted<100>) -> Page<Team> {
  db.page<Team>(access.visible_teams(user), "id", paging.page())
}

data Member is Json, Row { id: Int, name: Text, capacity: Int, is_online: Bool, open_tickets: Int }

// The agent whose turn it is comes first.
data TeamWithLine is Json { id: Id<Teams>, name: Text, line: List<Member> }

fn show_team(lead: Lead, edit tx: Tx, id: Int) -> TeamWithLine {
  team = error.found(tx.find<Team>(access.teams(lead), id))
  line = tx.all<Member>("""
    select agent.id, account.name, agent.capacity, agent.is_online,
      (select count(*) from {access.assignments(lead)}
        where assignment.team_id = agent.team_id and assignment.agent_id = agent.id) as open_tickets
    from {access.agents(lead)} join {access.accounts(lead)} on account.id = agent.id
    where agent.team_id = {id} order by agent.place
    """)

  TeamWithLine { id: team.id, name: team.name, line }
}
