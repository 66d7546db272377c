// The routes that put an account in a team, and set how many tickets it can take.
import error
import json { Json }
import server/db { Tx }
import server/http { Created }
import ./access { AgentOrLead, Identity, Lead, Role }
import ./dispatch
import ./locked_team { LockedTeam }
import ./roster { Capacity, Roster }
import ./team_routes

pub fn add_routes(edit router: http.Router<Identity>) {
  team_routes.change(edit router, "POST /teams/:team_id/agents", add_agent)
  team_routes.change(edit router, "PATCH /agents/:id", change_agent)
  team_routes.change(edit router, "DELETE /agents/:id", remove_agent)
}

data AgentState is Json { id: Int, team_id: Int, capacity: Int, is_online: Bool, open_tickets: Int }

fn state_of(id: Int, team: LockedTeam, saved: Roster) -> AgentState {
  agent = saved.agents[id]
  AgentState {
    id,
    team_id: team.id,
    capacity: agent.capacity,
    is_online: agent.is_online,
    open_tickets: Int(saved.load(id)),
  }
}

data NewAgent is Json { account_id: Int, capacity: Capacity, is_online: Bool = true }

fn add_agent(lead: Lead, edit tx: Tx, team_id: Int, new: NewAgent) -> Created<AgentState> {
  team = locked_team.lock(edit tx, team_id)
  id = new.account_id
  if tx.one<Role>("select role from {access.accounts(lead)} where id = {id}") is none
      | some(:intake) {
    fail error.with_field(error.bad_request("must be an agent's or a lead's account"), "account_id")
  }

  // If two teams add one account at once, the primary key refuses the second, also with 409.
  if tx.one<Int>("select id from {access.agents(lead)} where id = {id}") is not none {
    fail error.conflict("that account is already in a team", code: "already_in_team")
  }

  saved =
    dispatch.update_roster(edit tx, team, roster => roster.join(id, new.capacity, new.is_online))
  Created(state_of(id, team, saved))
}

// Fails with 404 unless the account is in a team, and the caller can see that.
pub fn team_of(user: AgentOrLead, edit tx: Tx, id: Int) -> Int {
  error.found(tx.one<Int>("select team_id from {access.visible_agents(user)} where id = {id}"))
}

data Changes is Json { capacity: Capacity? = none, is_online: Bool? = none }

fn change_agent(user: AgentOrLead, edit tx: Tx, id: Int, changes: Changes) -> AgentState {
  team_id = team_of(user, edit tx, id)
  if changes.capacity is not none and not access.is_lead(user) {
    fail error.forbidden("only a lead can set a capacity")
  }

  team = locked_team.lock(edit tx, team_id)
  saved = dispatch.update_roster(edit tx, team, roster => {
    // They may have left the team while this waited for its lock.
    if not roster.agents.has(id) { fail error.not_found() }
    if changes.capacity is some(capacity) { roster.set_capacity(id, capacity) }
    if changes.is_online is some(is_online) { roster.set_online(id, is_online) }
  })

  state_of(id, team, saved)
}

fn remove_agent(lead: Lead, edit tx: Tx, id: Int) {
  team_id = error.found(tx.one<Int>("select team_id from {access.agents(lead)} where id = {id}"))
  team = locked_team.lock(edit tx, team_id)
  dispatch.remove_agent(edit tx, team, id, access.account_id(lead))
}
