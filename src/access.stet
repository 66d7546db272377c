// Who is calling, and which rows they may reach. A statement takes each table from one of these
// functions, so a handler can't forget the condition.

import json { Json }
import keys
import sql { Row }
import server/auth
import server/http { Staff }
import server/row_ids
import server/tables
import server/verbs

// ## Callers

// In order of rank, since the library knows a role by its number. An intake account is for a mail
// gateway or a web form, and may only hand in tickets.
pub type Role = intake | agent | lead
pub Role is Json
pub Role is Row

// An account, and the hash of the token that it signed in with. The admin's isn't stored.
pub type Identity { account_id: Int, token_hash: [u8; 32]? }

pub type Lead = Staff<Identity>
pub type AgentOrLead = verbs.HasRole<Identity, 1>

expect Int(Role.agent) == 1

pub fn is_lead(user: AgentOrLead) -> Bool { user.caller.role == Int(Role.lead) }

// The first migration adds this account, which is a lead.
pub const admin_id = 1

data TokenOwner is Row { id: Int, role: Role }

// The admin's token is a setting. Every other is stored, as its hash.
pub fn sign_in(request: http.SignInRequest, admin_token: keys.Key) -> auth.SignIn<Identity> {
  proof = auth.verify_key("ADMIN_TOKEN", request.bearer(), admin_token) catch e {
    return auth.key_unavailable(e)
  }

  if proof is not none {
    admin = Identity { account_id: admin_id, token_hash: none }
    return auth.by_proof_lookup_with_id(proof, _ => :found(admin, Int(Role.lead)), name_of)
  }

  auth.by_hash_with_id(request.bearer(), find_owner, name_of)
}

fn find_owner(take hash: [u8; 32]) -> auth.LookupResult<Identity> {
  owner = Accounts.whole().find_by_token<TokenOwner>("token_hash", hash) else return :unknown
  :found(Identity { account_id: owner.id, token_hash: hash }, Int(owner.role))
}

// Idempotency keys go by this, so they outlast a change of token.
fn name_of(caller: Identity) -> Text { "{caller.account_id}" }

// Returns the account of a Lead or an AgentOrLead.
pub fn account_id(caller: any HasAccount) -> Int { caller.account() }

// The library keeps an Identity in a field named `id`, which each kind of caller has in a different
// place. A line can't be for just a Staff<Identity>, so Identity has one too.
pub trait HasAccount { account(self) -> Int }

pub Identity is HasAccount {
  fn account(self) -> Int { @account_id }
}

pub Staff<C: HasAccount> is HasAccount {
  fn account(self) -> Int { @id.account() }
}

pub verbs.HasRole<C: HasAccount, least> is HasAccount {
  fn account(self) -> Int { @caller.id.account() }
}

// ## Tables

pub type Accounts {}

Accounts is tables.OfMember {
  name = "account"
  member_column = "id"
}

pub fn accounts(lead: Lead) -> sql.Writable<Accounts, sql.Everyone> {
  Accounts.whole().for_staff(lead)
}

// The lead's own account, or no row if the token that they signed in with has since been ended or
// replaced.
pub fn account_with_same_token(lead: Lead) -> sql.Rows<Accounts> {
  identity: Identity = lead.id
  accounts(lead)
    .read_only()
    .where("id = {account_id(lead)} and token_hash is not distinct from {identity.token_hash}")
}

pub type Teams {}
Teams is tables.Shared { name = "team" }

pub Teams is row_ids.Table {
  Key = Int
  fn column() -> row_ids.Column { Teams.whole().ids_in("id") }
}

pub fn teams(_: Lead) -> sql.Writable<Teams, sql.Everyone> { Teams.rows() }

// An agent sees every team, so that they can choose one to transfer a ticket to.
pub fn visible_teams(_: AgentOrLead) -> sql.Rows<Teams> { Teams.rows().read_only() }

// package.stet lets only locked_team.stet call this.
pub fn teams_to_lock() -> sql.Writable<Teams, sql.Everyone> { Teams.rows() }

// These two are only written by locked_team.stet, as part of a roster.
pub type Agents {}
Agents is tables.Shared { name = "agent" }

pub type Assignments {}
Assignments is tables.Shared { name = "assignment" }

pub fn assignments(_: Lead) -> sql.Rows<Assignments> { Assignments.rows().read_only() }
pub fn agents(_: Lead) -> sql.Rows<Agents> { Agents.rows().read_only() }

// Everyone's, with no caller. package.stet lets only dispatch.stet call these.
pub fn agents_to_serve() -> sql.Rows<Agents> { Agents.rows().read_only() }
pub fn assignments_to_count() -> sql.Rows<Assignments> { Assignments.rows().read_only() }

// A lead sees every agent, and an agent only themselves.
pub fn visible_agents(user: AgentOrLead) -> sql.Rows<Agents> {
  everyone = Agents.rows().read_only()
  if is_lead(user) { return everyone }
  everyone.where("id = {account_id(user)}")
}

pub type RuleLists {}
RuleLists is tables.Shared { name = "rule_list" }

pub type Rules {}
Rules is tables.Shared { name = "rule" }

// Every ticket is tried against the rules, whoever hands it in.
pub fn rule_lists() -> sql.Rows<RuleLists> { RuleLists.rows().read_only() }
pub fn rules() -> sql.Rows<Rules> { Rules.rows().read_only() }

pub fn rule_lists_to_write(_: Lead) -> sql.Writable<RuleLists, sql.Everyone> { RuleLists.rows() }
pub fn rules_to_write(_: Lead) -> sql.Writable<Rules, sql.Everyone> { Rules.rows() }

pub type Tickets {}
Tickets is tables.Shared { name = "ticket" }

pub fn tickets(_: Lead) -> sql.Rows<Tickets> { Tickets.rows().read_only() }

// A lead sees every ticket, and an agent their own and those that wait for them by name.
pub fn visible_tickets(user: AgentOrLead) -> sql.Rows<Tickets> {
  everyones = Tickets.rows().read_only()
  if is_lead(user) { return everyones }
  id = account_id(user)
  everyones.where_any(["agent_id = {id}", "waits_for = {id}"])
}

// The only waiting tickets that an agent sees.
pub fn tickets_named_for(user: AgentOrLead) -> sql.Rows<Tickets> {
  Tickets.rows().read_only().where("waits_for = {account_id(user)}")
}

// Everyone's, with no caller. package.stet lets only dispatch.stet call this.
pub fn tickets_to_move() -> sql.Writable<Tickets, sql.Everyone> { Tickets.rows() }

pub type Events {}
Events is tables.Shared { name = "ticket_event" }

pub fn events(_: Lead) -> sql.Rows<Events> { Events.rows().read_only() }

// package.stet lets only history.stet call this.
pub fn events_to_record() -> sql.Writable<Events, sql.Everyone> { Events.rows() }
