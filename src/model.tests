// Takes random steps on the real server and on a plain model that's written from the spec, and
// compares them after each one. The model calls nothing of the program's.
import keys
import random
import server/scenarios { wait }
import server/test_db
import ./scene { lead, with_server }

with scenarios
with Keys, keys.KeyChecks = scene.server_keys()

data Agent { id: Int, team: Int, capacity: Int, is_online: Bool = true }

// A team or an agent of 0 means none.
data Ticket { team: Int, agent: Int = 0, is_closed: Bool = false }

// The agents of all teams are in one list, in the order of their turns. A ticket's id is its
// position plus 1.
data Inbox { agents: List<Agent> = [], tickets: List<Ticket> = [] }

fn Inbox.held_by(self, agent: Int) -> Int {
  @tickets.count(ticket => ticket.agent == agent and not ticket.is_closed)
}

fn Inbox.drain(edit self) {
  for at in 0..@tickets.size {
    if @tickets[at].agent != 0 { continue }
    turn = @agents.find_where(agent => {
      agent.team == @tickets[at].team and agent.is_online and @held_by(agent.id) < agent.capacity
    }) else continue

    agent = @agents.remove(turn)
    @tickets[at].agent = agent.id
    @agents.push(agent)
  }
}

fn Ticket.text(self) -> Text {
  status = if @is_closed {
    "closed"
  } else if @agent != 0 {
    "open"
  } else if @team != 0 {
    "waiting"
  } else {
    "triage"
  }

  "{status} {@team} {@agent}"
}

const rules: [(Str, Int)] = [
  (`priority >= 3 and subject contains "refund"`, 1),
  ("priority >= 1", 2),
]

fn Inbox.submit(edit self, is_refund: Bool, priority: Int) {
  expect scene.submit(if is_refund { "A refund" } else { "Hello" }, priority).status() == 201
  @tickets.push(Ticket {
    team: if priority >= 3 and is_refund { 1 } else if priority >= 1 { 2 } else { 0 },
  })
}

fn Inbox.close(edit self, at: Int) {
  is_open = @tickets[at].agent != 0 and not @tickets[at].is_closed
  expect lead().post("/tickets/{at + 1}/close", "").status() == if is_open { 200 } else { 409 }
  if is_open { @tickets[at].is_closed = true }
}

fn Inbox.send(edit self, at: Int, team: Int) {
  is_in_triage = @tickets[at].team == 0
  expect scene.send_to(team, at + 1).status() == if is_in_triage { 200 } else { 409 }
  if is_in_triage { @tickets[at].team = team }
}

fn Inbox.set_capacity(edit self, at: Int, capacity: Int) {
  fits = capacity >= @held_by(@agents[at].id)
  expect scene.set_capacity(@agents[at].id, capacity).status() == if fits { 200 } else { 409 }
  if fits { @agents[at].capacity = capacity }
}

fn Inbox.toggle_online(edit self, at: Int) {
  edit agent = @agents[at]
  agent.is_online = not agent.is_online
  expect lead().patch("/agents/{agent.id}", "\{\"is_online\":{agent.is_online}}").status() == 200
}

// Takes the agent out of their team, and adds them to this one.
fn Inbox.move(edit self, at: Int, team: Int) {
  agent = @agents.remove(at)
  expect lead().delete("/agents/{agent.id}").status() == 204
  for edit ticket in @tickets {
    if ticket.agent == agent.id and not ticket.is_closed { ticket.agent = 0 }
  }

  @compare()
  @join(agent.id, team, agent.capacity)
}

fn Inbox.join(edit self, id: Int, team: Int, capacity: Int) {
  expect scene.join(team, id, capacity).status() == 201
  @agents.push(Agent { id, team, capacity })
}

// Lets both drain their queues first.
fn Inbox.compare(edit self) {
  @drain()
  wait(1s)
  stored = test_db.rows(
    "select concat_ws(' ', status, coalesce(team_id, 0), coalesce(agent_id, 0)) from ticket order by id"
  )

  expect stored.size == @tickets.size
  for at, ticket in @tickets { expect stored[at][0] == some(ticket.text()) }
  for team in 1..=2 {
    expect scene.line_of(team) == @agents.filter(agent => agent.team == team).map(agent => agent.id)
  }
}

fn Inbox.take_a_step(edit self, edit rng: random.Rng) {
  (agent, ticket, team) = (rng.below(@agents.size), rng.below(@tickets.size), 1 + rng.below(2))
  match rng.below(16) {
    0..=5 => @submit(rng.below(4) > 0, rng.below(5))
    6..=8 => @close(
      @tickets.find_where(each => each.agent == @agents[agent].id and not each.is_closed)
        else ticket
    )
    9 => @close(ticket)
    10 => @send(@tickets.find_where(each => each.team == 0) else ticket, team)
    11 | 12 => @set_capacity(agent, rng.below(4))
    13 | 14 => @toggle_online(agent)
    else => @move(agent, team)
  }
}

test "the server agrees with a plain model" {
  set_time_limit(3m)
  var rng = random.new(each(1, 2, 3, 4))
  with_server(() => {
    for name in ["billing", "general"] { _ = scene.add_team(name) }
    _ = scene.set_rules(rules)

    var inbox = Inbox {}
    for i in 0..6 {
      inbox.join(scene.add_account("agent {i}", "agent").id, 1 + i % 2, 1 + i % 3)
    }

    inbox.submit(true, 3)
    inbox.compare()
    for _ in 0..120 {
      inbox.take_a_step(edit rng)
      inbox.compare()
    }
  })
}
