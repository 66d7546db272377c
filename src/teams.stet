// The routes by which leads keep their teams.
import error
import json { Json }
import sql { Row }
import server/db { Tx }
import server/http { Created }
import server/row_ids { Id }
import server/verbs { Verbs }
import ./access { Lead, Teams }

pub fn add_routes(edit router: http.Router<Text>) { router.change("POST /teams", add_team) }

type Name = Text where 1 <= it.char_count() <= 100

data NewTeam is Json { name: Name }
data Team is Json, Row { id: Id<Teams>, name: Text }

fn add_team(lead: Lead, edit tx: Tx, new: NewTeam) -> Created<Team> {
  Created(
    tx.execute_one<Team>("""
      insert into {access.teams(lead)} (name) values ({new.name})
      on conflict (name) do nothing returning *
      """)
      else fail error.conflict("another team has that name", code: "name_taken")
  )
}
