// The routes for tickets.
import error
import format { Flat }
import json { Json }
import sql { Row }
import server/db { Page, PageRequest, Tx }
import server/http { Created, SignedIn }
import server/owned
import server/verbs { Verbs }
import ./access { AgentOrLead, Identity, Lead, Tickets }
import ./agents
import ./conditions { Channel }
import ./dispatch
import ./history
import ./judging { Verdict }
import ./locations { Location, Status }
import ./locked_team { LockedTeam }
import ./roster
import ./team_routes

pub fn add_routes(edit router: http.Router<Identity>) {
  // There's room for the largest ticket with every character escaped, and for the slowest rules.
  router.with(http.Options { max_body: 1 << 20, cpu: 10s }, group => {
    team_routes.intake(edit group, "POST /tickets", judging.judge_when_free, submit)
  })

  router.read("GET /tickets", list_tickets)
  router.read("GET /tickets/:id", show_ticket)
  router.query("GET /tickets/:id/history", show_history)
  team_routes.change(edit router, "POST /tickets/:id/close", close)
  team_routes.change(edit router, "POST /tickets/:id/reopen", reopen)
  team_routes.change(edit router, "POST /tickets/:id/send", send_to_team)
  team_routes.change(edit router, "POST /tickets/:id/transfer", transfer)
}

fn submit(_: SignedIn<Identity>, edit tx: Tx, verdict: Verdict) -> Created<Location> {
  Created(dispatch.receive(edit tx, verdict))
}

// All of a ticket but its body, which would make a page too large.
data Summary is Row {
  id: Int,
  status: Status,
  team_id: Int?,
  agent_id: Int?,
  waits_for: Int?,
  channel: Channel,
  sender: Text,
  subject: Text,
  priority: Int,
  received_at: Moment,
}

Summary is Json { writes_null = true }

data Search is http.Query { status: Status? = none, team_id: Int? = none, agent_id: Int? = none }

// The oldest comes first, which is the order that a queue is served in.
fn list_tickets(user: AgentOrLead, search: Search, paging: owned.Wanted<100>) -> Page<Summary> {
  (visible, wanted) = (access.visible_tickets(user), paging.page())

  // Queues can be very long, so a search for waiting tickets starts from as few as it can.
  match (search.status, search.team_id, access.is_lead(user)) {
    (some(:waiting), _, false) => search.page_of(access.tickets_named_for(user), wanted)
    (some(:waiting), some(team_id), true) => search.page_of_queue(visible, team_id, wanted)
    else => search.page_of(visible, wanted)
  }
}

fn Search.page_of(self, tickets: sql.Rows<Tickets>, wanted: PageRequest) -> Page<Summary> {
  db.page<Summary>(@narrow(tickets), "id", wanted)
}

fn Search.page_of_queue(
  self,
  tickets: sql.Rows<Tickets>,
  team_id: Int,
  wanted: PageRequest,
) -> Page<Summary> {
  // The queue stands for these two filters, which would let Postgres choose another index.
  rest = Search { ..self, status: none, team_id: none }
  db.page<Summary>(dispatch.queue_of<Summary>(rest.narrow(tickets), team_id), "id", wanted)
}

fn Search.narrow(self, tickets: sql.Rows<Tickets>) -> sql.Rows<Tickets> {
  var rows = tickets
  if @status is some(status) { rows = rows.where("status = {status}") }
  if @team_id is some(team_id) { rows = rows.where("team_id = {team_id}") }
  if @agent_id is some(agent_id) { rows = rows.where("agent_id = {agent_id}") }
  rows
}

data Ticket is Row { summary: Flat<Summary>, body: Text, transfer_reason: Text? }
Ticket is Json { writes_null = true }

fn show_ticket(user: AgentOrLead, id: Int) -> Ticket {
  error.found(db.find<Ticket>(access.visible_tickets(user), id))
}

fn show_history(lead: Lead, edit tx: Tx, id: Int, paging: owned.Wanted<100>) -> history.Page {
  _ = error.found(tx.find<Location>(access.tickets(lead), id))
  history.of_ticket(lead, edit tx, id, paging.page())
}

fn close(user: AgentOrLead, edit tx: Tx, id: Int) -> Location {
  ticket = dispatch.lock_ticket(edit tx, access.visible_tickets(user), id)
  dispatch.close(edit tx, ticket, access.account_id(user))
}

fn reopen(user: AgentOrLead, edit tx: Tx, id: Int) -> Location {
  ticket = dispatch.lock_ticket(edit tx, access.visible_tickets(user), id)
  dispatch.reopen(edit tx, ticket, access.account_id(user))
}

data Destination is Json { team_id: Int }

fn send_to_team(lead: Lead, edit tx: Tx, id: Int, to: Destination) -> Location {
  _ = error.found(tx.find<Location>(access.tickets(lead), id))
  team = locked_team.lock(edit tx, to.team_id)
  dispatch.send_from_triage(edit tx, team, id, access.account_id(lead))
}

type Reason = Text where 1 <= it.char_count() <= 500

data NewTransfer is Json {
  reason: Reason,
  team_id: Int? = none,
  agent_id: Int? = none,
  triage: Bool? = none,
}

// The refusals have to stay in this order: 400, 403, 404 and 409.
fn transfer(user: AgentOrLead, edit tx: Tx, id: Int, new: NewTransfer) -> Location {
  destinations = [new.team_id is not none, new.agent_id is not none, new.triage is not none]
  if destinations.count(is_given => is_given) != 1 or new.triage == some(false) {
    fail error.bad_request(`give exactly one of team_id, agent_id and "triage": true`)
  }

  if new.agent_id is not none and not access.is_lead(user) {
    fail error.forbidden("only a lead can name an agent")
  }

  ticket = dispatch.lock_ticket(edit tx, access.visible_tickets(user), id)
  target = lock_target(user, edit tx, new)

  // An agent also sees the tickets that only wait for them, but can't transfer those.
  by_account = access.account_id(user)
  if not access.is_lead(user) and ticket.location.agent_id != some(by_account) {
    fail roster.not_open()
  }

  order = dispatch.Transfer { target, named: new.agent_id, reason: new.reason, by_account }
  dispatch.transfer(edit tx, ticket, order)
}

// Returns none for triage.
fn lock_target(user: AgentOrLead, edit tx: Tx, new: NewTransfer) -> LockedTeam? {
  if new.team_id is some(team_id) { return locked_team.lock(edit tx, team_id) }

  named = try new.agent_id
  team_id = agents.team_of(user, edit tx, named)
  team = locked_team.lock(edit tx, team_id)

  // They may have left it just before it was locked.
  if agents.team_of(user, edit tx, named) != team.id { fail error.not_found() }
  team
}
