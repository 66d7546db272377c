// Takes random steps on the real server and on a plain model that's written from the spec, and
// compares them after each one. Histories only grow, so they're compared at the end. The model
// calls nothing of the program's.
import json { Json }
import keys
import random
import server/scenarios { wait }
import server/test_db
import ./scene { Account, Destination, lead, with_server }

with scenarios
with Keys, keys.KeyChecks = scene.server_keys()

data Agent { id: Int, team: Int, capacity: Int, is_online: Bool }

// A team or an agent of 0 means none. `history` has each event's JSON, without its time.
data Ticket {
  team: Int = 0,
  agent: Int = 0,
  named: Int = 0,
  handed_back: Set<Int> = Set(),
  is_closed: Bool = false,
  history: List<Text> = [],
}

fn Ticket.is_for(self, agent: Agent) -> Bool {
  agent.team == @team
    and if @named != 0 { agent.id == @named } else { not @handed_back.has(agent.id) }
}

fn or_null(id: Int) -> Int? {
  if id == 0 { none } else { id }
}

fn event(name: Str) -> json.Writer { json.object().put("event", name) }

fn Ticket.record(edit self, take happened: json.Writer) { @history.push(happened.finish()) }

// What a rule's text means is in `matches`.
type Rule = urgent_refunds | any_priority

table Rule.condition(self) -> Str {
  :urgent_refunds => `priority >= 3 and subject contains "refund"`
  :any_priority   => "priority >= 1"
}

fn Rule.team(self) -> Int { Int(self) + 1 }

fn Rule.matches(self, is_refund: Bool, priority: Int) -> Bool {
  if self == :urgent_refunds { priority >= 3 and is_refund } else { priority >= 1 }
}

// The agents of all teams are in one list, in the order of their turns. A ticket's id is its
// position plus 1.
data Inbox {
  agents: List<Agent> = [],
  tickets: List<Ticket> = [],
  rules: List<Rule> = [],
  rules_version: Int = 0,
}

data Skip is Json { agent_id: Int, because: Text }

fn Inbox.held_by(self, agent: Int) -> Int {
  @tickets.count(ticket => ticket.agent == agent and not ticket.is_closed)
}

// Every agent is in a team at each step, and no lead is.
fn Inbox.is_agent(self, account: Account) -> Bool { @agents.any(agent => agent.id == account.id) }

fn Inbox.is_hidden(self, ticket: Ticket, from: Account) -> Bool {
  @is_agent(from) and ticket.agent != from.id and ticket.named != from.id
}

fn Inbox.drain(edit self) {
  for at in 0..@tickets.size {
    if @tickets[at].agent != 0 { continue }
    turn = @agents.find_where(agent => {
      @tickets[at].is_for(agent) and agent.is_online and @held_by(agent.id) < agent.capacity
    }) else continue

    skipped = @agents[..turn].filter(ahead => ahead.team == @tickets[at].team).map(ahead => Skip {
      agent_id: ahead.id,
      because: if @tickets[at].named != 0 {
        "not_named"
      } else if @tickets[at].handed_back.has(ahead.id) {
        "handed_back"
      } else if ahead.is_online {
        "at_capacity"
      } else {
        "offline"
      },
    })

    agent = @agents.remove(turn)
    @tickets[at].agent = agent.id
    @tickets[at].named = 0
    @tickets[at].record(event("assigned").put("agent_id", agent.id).put("skipped", skipped))
    @agents.push(agent)
  }
}

fn Ticket.text(self) -> Text {
  status = if @is_closed {
    "closed"
  } else if @agent != 0 {
    "open"
  } else if @team != 0 {
    "waiting"
  } else {
    "triage"
  }

  "{status} {@team} {@agent} {@named}"
}

fn Inbox.set_rules(edit self, rules: [Rule]) {
  expect scene.set_rules(rules.map(rule => (rule.condition(), rule.team()))).status() == 200
  @rules = rules
  @rules_version += 1
}

fn Inbox.submit(edit self, is_refund: Bool, priority: Int) {
  expect scene.submit(if is_refund { "A refund" } else { "Hello" }, priority).status() == 201
  @tickets.push(Ticket {})
  at = @tickets.size - 1
  first = @rules.find_where(rule => rule.matches(is_refund, priority))
    else return @tickets[at].record(event("matched_no_rule").put("rules_version", @rules_version))

  rule = @rules[first]
  shown = json.object()
    .put("position", first + 1)
    .put("name", "to {rule.team()}")
    .put("condition", rule.condition())
    .put("team_id", rule.team())

  @tickets[at].record(
    event("matched_rule").put("rules_version", @rules_version).object("rule", shown)
  )

  @offer(at, rule.team())
}

// The queues have drained before each step, so a ticket never waits just for older ones.
fn Inbox.offer(edit self, at: Int, team: Int) {
  @tickets[at].team = team
  @drain()
  if @tickets[at].agent != 0 { return }

  members = @agents.filter(agent => @tickets[at].is_for(agent))
  because = if members.is_empty() {
    "no_agents"
  } else if members.all(agent => not agent.is_online) {
    "all_offline"
  } else {
    "all_online_are_full"
  }

  @tickets[at].record(event("queued").put("because", because))
}

fn Inbox.close(edit self, at: Int, by: Account) {
  is_open = @tickets[at].agent != 0 and not @tickets[at].is_closed
  status = if @is_hidden(@tickets[at], by) { 404 } else if is_open { 200 } else { 409 }
  expect by.close(at + 1).status() == status
  if status != 200 { return }

  edit ticket = @tickets[at]
  ticket.is_closed = true
  ticket.record(event("closed").put("by_account", by.id))
}

fn Inbox.reopen(edit self, at: Int, by: Account) {
  (team, had_it) = (@tickets[at].team, @tickets[at].agent)
  is_hidden = @is_hidden(@tickets[at], by)
  status = if is_hidden { 404 } else if @tickets[at].is_closed { 200 } else { 409 }
  expect scene.reopen(at + 1, by.client).status() == status
  if status != 200 { return }

  is_in_team = @agents.any(agent => agent.id == had_it and agent.team == team)
  reopened = event("reopened").put("by_account", by.id)
  edit ticket = @tickets[at]
  ticket.record(if is_in_team { reopened } else { reopened.put("removed_agent_id", had_it) })
  ticket.is_closed = false
  ticket.agent = 0
  ticket.named = if is_in_team { had_it } else { 0 }
  @offer(at, team)
}

fn Inbox.send(edit self, at: Int, team: Int, by: Account) {
  is_in_triage = @tickets[at].team == 0
  expect scene.send_to(team, at + 1, by.client).status() == if is_in_triage { 200 } else { 409 }
  if not is_in_triage { return }

  @tickets[at].record(event("sent_from_triage").put("team_id", team).put("by_account", by.id))
  @offer(at, team)
}

data Transferred {
  event: Text = "transferred",
  by_account: Int,
  reason: Text,
  from_team_id: Int?,
  from_agent_id: Int?,
  to_team_id: Int?,
  to_agent_id: Int?,
}

Transferred is Json { writes_null = true }

fn Inbox.status_of_transfer(self, ticket: Ticket, to: Destination, by: Account) -> Int {
  if @is_agent(by) {
    if to is :agent(_) { return 403 }
    if @is_hidden(ticket, by) { return 404 }
    if ticket.agent != by.id { return 409 }
  }

  is_refused = ticket.is_closed or match to {
    :triage => ticket.team == 0
    :agent(id) => id == ticket.agent or id == ticket.named
    :team(id) if id != ticket.team => false
    :team(_) if ticket.agent == 0 => ticket.named == 0
    :team(id) => @agents.all(other => {
      other.team != id or other.id == ticket.agent or ticket.handed_back.has(other.id)
    })
  }

  if is_refused { 409 } else { 200 }
}

fn Inbox.transfer(edit self, at: Int, to: Destination, by: Account) {
  status = @status_of_transfer(@tickets[at], to, by)
  reason = "Step {@tickets[at].history.size}"
  expect scene.transfer(at + 1, to, by.client, reason).status() == status
  if status != 200 { return }

  (team, named) = match to {
    :triage => (0, 0)
    :team(id) => (id, 0)
    :agent(id) => (@agents.first_where(agent => agent.id == id)?.team else 0, id)
  }

  edit ticket = @tickets[at]
  ticket.history.push(json.encode(Transferred {
    by_account: by.id,
    reason,
    from_team_id: or_null(ticket.team),
    from_agent_id: or_null(ticket.agent),
    to_team_id: or_null(team),
    to_agent_id: or_null(named),
  }))

  if to == :team(ticket.team) and ticket.agent != 0 { _ = ticket.handed_back.add(ticket.agent) }
  if team != ticket.team { ticket.handed_back = Set() }
  _ = ticket.handed_back.swap_remove(named)
  ticket.team = team
  ticket.agent = 0
  ticket.named = named
  if team != 0 { @offer(at, team) }
}

fn Inbox.set_capacity(edit self, at: Int, capacity: Int) {
  fits = capacity >= @held_by(@agents[at].id)
  expect scene.set_capacity(@agents[at].id, capacity).status() == if fits { 200 } else { 409 }
  if fits { @agents[at].capacity = capacity }
}

fn Inbox.toggle_online(edit self, at: Int) {
  edit agent = @agents[at]
  agent.is_online = not agent.is_online
  expect lead().patch("/agents/{agent.id}", "\{\"is_online\":{agent.is_online}}").status() == 200
}

// Takes the agent out of their team, and adds them to this one.
fn Inbox.move(edit self, at: Int, team: Int, by: Account) {
  agent = @agents.remove(at)
  expect by.client.delete("/agents/{agent.id}").status() == 204
  for edit ticket in @tickets {
    if (ticket.agent != agent.id and ticket.named != agent.id) or ticket.is_closed { continue }
    ticket.agent = 0
    ticket.named = 0
    ticket.record(event("agent_removed").put("agent_id", agent.id).put("by_account", by.id))
  }

  @compare()
  @join(Agent { ..agent, team })
}

fn Inbox.join(edit self, agent: Agent) {
  expect scene.join(agent.team, agent.id, agent.capacity, agent.is_online).status() == 201
  @agents.push(agent)
}

// Lets both drain their queues first.
fn Inbox.compare(edit self) {
  @drain()
  wait(1s)
  stored = test_db.rows("""
    select concat_ws(' ', status, coalesce(team_id, 0), coalesce(agent_id, 0), coalesce(waits_for, 0))
    from ticket order by id
    """)

  expect stored.size == @tickets.size
  for at, ticket in @tickets { expect stored[at][0] == some(ticket.text()) }
  for team in 1..=2 {
    expect scene.line_of(team) == @agents.filter(agent => agent.team == team).map(agent => agent.id)
  }
}

// The agent lists their tickets, and then reads this one and tries to change it if it isn't theirs.
fn Inbox.pry(edit self, at: Int, by: Account) {
  visible = List
    .filled_by(@tickets.size, each => each + 1)
    .filter(id => not @is_hidden(@tickets[id - 1], by))

  expect scene.ticket_ids(by.client) == visible
  expect by.client.get("/tickets/{at + 1}").status() == if visible.has(at + 1) { 200 } else { 404 }
  if @tickets[at].agent == by.id { return }

  @close(at, by)
  @reopen(at, by)
  @transfer(at, :team(1 + at % 2), by)
}

// `accounts` has the agents' own, by their ids.
fn Inbox.take_a_step(
  edit self,
  edit rng: random.Rng,
  leads: [Account],
  accounts: Map<Int, Account>,
  transfer_weight: Int,
) {
  (agent, ticket, team) = (rng.below(@agents.size), rng.below(@tickets.size), 1 + rng.below(2))
  by = leads[rng.below(leads.size)]
  match rng.below(20 + transfer_weight) {
    0..=5 => @submit(rng.below(4) > 0, rng.below(5))
    6..=8 => {
      id = @agents[agent].id
      held = @tickets.find_where(each => each.agent == id and not each.is_closed)
      @close(
        held else ticket,
        if held is not none and rng.below(2) == 0 { accounts[id] } else { by },
      )
    }
    9 => @close(ticket, by)
    10 => @send(@tickets.find_where(each => each.team == 0) else ticket, team, by)
    11 | 12 => @set_capacity(agent, rng.below(4))
    13 | 14 => @toggle_online(agent)
    15 => @set_rules(if rng.below(4) == 0 { Rule.all.reversed() } else { Rule.all })
    16 => @move(agent, team, by)
    17..=19 => {
      closed = List.filled_by(@tickets.size, at => at).filter(at => @tickets[at].is_closed)
      at = if rng.below(4) == 0 { ticket } else { rng.choice(closed) else ticket }
      @reopen(at, match rng.below(6) {
        0 => accounts[@agents[agent].id]
        1 | 2 => accounts.get(@tickets[at].agent) else by
        else => by
      })
    }
    else => {
      // It's often the oldest that's open, so that one ticket is transferred many times.
      oldest = @tickets.find_where(each => each.agent != 0 and not each.is_closed)
      at = if rng.below(3) == 0 { ticket } else { oldest else ticket }
      to: Destination = match rng.below(7) {
        0 => :triage
        1 => :team(team)
        2..=4 => :team(max(@tickets[at].team, 1))
        else => :agent(@agents[agent].id)
      }

      asker = accounts.get(@tickets[at].agent) else accounts[@agents[agent].id]
      @transfer(at, to, if rng.below(3) == 0 { asker } else { by })
    }
  }
}

test "the server agrees with a plain model" {
  set_time_limit(3m)
  (seed, transfer_weight) = each((1, 7), (2, 7), (3, 7), (4, 7), (5, 25), (6, 25))
  var rng = random.new(seed)
  with_server(() => {
    for name in ["billing", "general"] { _ = scene.add_team(name) }
    leads = [Account { id: 1, client: lead() }, scene.add_account("lee", "lead")]

    var inbox = Inbox {}, accounts = Map<Int, Account>()
    inbox.set_rules(Rule.all)
    for i in 0..6 {
      account = scene.add_account("agent {i}", "agent")
      inbox.join(Agent { id: account.id, team: 1 + i % 2, capacity: 1 + i % 3, is_online: i != 2 })
      accounts[account.id] = account
    }

    inbox.submit(true, 3)
    inbox.compare()
    for _ in 0..210 {
      were_named = inbox.tickets.map(ticket => ticket.named)
      inbox.take_a_step(edit rng, leads, accounts, transfer_weight)
      inbox.compare()

      // When a naming begins or ends, its agent looks at the ticket, and so does one at random.
      for at, was in were_named {
        named = inbox.tickets[at].named
        if named == was { continue }
        for id in [was, named, inbox.agents[rng.below(inbox.agents.size)].id] {
          if id != 0 { inbox.pry(at, accounts[id]) }
        }
      }
    }

    for at, ticket in inbox.tickets { expect scene.events_of(at + 1) == ticket.history }
  })
}
