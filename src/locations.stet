// Where a ticket is, as it's stored and as replies show it.
import json { Json }
import sql { Row }

pub type Status = triage | waiting | open | closed
pub Status is Json
pub Status is Row

// A ticket has a team unless it's in triage, and an agent if it's open or closed.
pub data Location is Row { id: Int, status: Status, team_id: Int?, agent_id: Int? }
pub Location is Json { writes_null = true }
