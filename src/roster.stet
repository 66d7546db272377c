// One team's agents, the line that they stand in, and the open tickets that they hold. This is
// plain code on plain values, with no database.
//
// Whose turn it is isn't a pointer into a fixed circle, since that would have to move past an agent
// who is skipped. Instead the agent who receives a ticket goes to the back of the line, and nobody
// else moves.
import error
import json { Json }
import maps
import sql { Row }
import ./terms

// A change loads all of a team's open tickets, so these two bound its cost.
pub type Capacity = Int where 0 <= it <= 100
pub const max_agents = 200

// The agent with the lowest place is at the front of the line.
pub data Agent is Row { capacity: Capacity, is_online: Bool, place: Int }
pub data Assignment is Row { agent_id: Int }
pub data Line is Row { next_place: Int = 0 }

// `agents` is keyed by their accounts' ids, and `open` by the tickets'.
pub data Roster {
  line: Line = Line {},
  agents: Map<Int, Agent> = Map(),
  open: Map<Int, Assignment> = Map(),
}

pub fn Roster.load(self, agent_id: Int) -> i128 {
  claim result == @open.entry_list().count(entry => entry.value.agent_id == agent_id)

  maps.count(@open, held => held.agent_id == agent_id)
}

// Nobody is over their capacity, and each open ticket is with one of the team's agents.
pub fn Roster.is_valid(self) -> Bool {
  (every id, agent in @agents {
    @load(id) <= agent.capacity and agent.place < @line.next_place
  }) and (every _, held in @open { @agents.has(held.agent_id) })
}

// The claims on a change and the check on each save both call `is_valid`, so a slip in it would
// otherwise loosen them together.
pub proof fn nobody_is_overloaded(team: Roster, id: Int) {
  require team.is_valid()

  claim team.load(id) <= (team.agents.get(id)?.capacity else 0)
}

// Everyone's `load`, in one pass over the open tickets. It leaves out an agent who has none.
fn Roster.loads(self) -> Map<Int, Int> {
  claim every id: Int { (result.get(id) else 0) == @load(id) }

  var loads = Map<Int, Int>()
  entries = @open.entry_list()
  for at, entry in entries {
    invariant every id: Int {
      (loads.get(id) else 0) == entries[..at].count(each => each.value.agent_id == id)
    }

    loads.increment(entry.value.agent_id)
  }

  loads
}

// A ticket in the team's queue. `waits_for` is the agent who is named for it.
pub data Waiting is Row { id: Int, waits_for: Int? = none, handed_back_by: List<Int> = [] }

pub fn Waiting.allows(self, agent_id: Int) -> Bool {
  claim result == terms.may_take(self, agent_id)

  named = @waits_for else return not @handed_back_by.has(agent_id)
  named == agent_id
}

fn Agent.can_take(self, load: i128) -> Bool { @is_online and load < @capacity }

pub fn Roster.has_room(self) -> Bool {
  claim result == any id, agent in @agents { agent.is_online and @load(id) < agent.capacity }

  loads = @loads()
  @agents.any((id, agent) => agent.can_take(loads.get(id) else 0))
}

pub fn Roster.in_line(self) -> List<MapEntry<Int, Agent>> {
  @agents.entry_list().sorted_by(entry => entry.value.place)
}

// Returns the agent who would get the ticket.
pub fn Roster.next_agent(self, ticket: Waiting) -> Int? {
  claim (result is not none) == any id, agent in @agents {
    ticket.allows(id) and agent.is_online and @load(id) < agent.capacity
  }

  claim if result is some(chosen) {
    @agents.get(chosen) is some(first)
      and ticket.allows(chosen)
      and first.can_take(@load(chosen))
      and every id, other in @agents {
        if other.place < first.place { not (ticket.allows(id) and other.can_take(@load(id))) }
      }
  }

  (line, loads) = (@in_line(), @loads())
  line.first_where(entry => {
    ticket.allows(entry.key) and entry.value.can_take(loads.get(entry.key) else 0)
  })?.key
}

// Whether any of the team's agents may take the ticket, even if not yet.
pub fn Roster.has_agent_for(self, ticket: Waiting) -> Bool {
  claim result == any id, _ in @agents { terms.may_take(ticket, id) }

  @agents.any((id, _) => ticket.allows(id))
}

pub type Holdup = older_tickets_first | no_agents | all_offline | all_online_are_full

// Why a ticket that's left in the team's queue is still there. Only agents who may take it count.
pub fn Roster.holdup(self, ticket: Waiting) -> Holdup {
  claim match result {
    :older_tickets_first => any id, agent in @agents {
      ticket.allows(id) and agent.is_online and @load(id) < agent.capacity
    }
    :no_agents => every id, _ in @agents { not ticket.allows(id) }
    :all_offline => (any id, _ in @agents { ticket.allows(id) })
      and every id, agent in @agents { not (ticket.allows(id) and agent.is_online) }
    :all_online_are_full => (any id, agent in @agents { ticket.allows(id) and agent.is_online })
      and every id, agent in @agents {
        if ticket.allows(id) and agent.is_online { @load(id) >= agent.capacity }
      }
  }

  if @next_agent(ticket) is not none { return :older_tickets_first }
  if not @has_agent_for(ticket) { return :no_agents }
  is_anyone_online = @agents.any((id, agent) => ticket.allows(id) and agent.is_online)
  if is_anyone_online { :all_online_are_full } else { :all_offline }
}

pub type Obstacle = offline | at_capacity | not_named | handed_back
pub data Skip is Json { agent_id: Int, because: Obstacle }

// `skipped` has those who were ahead of the agent, from the front of the line.
pub data Handout { ticket: Waiting, agent_id: Int, skipped: List<Skip> }

// Why an agent who didn't get the ticket was passed over.
fn obstacle(ticket: Waiting, agent_id: Int, agent: Agent) -> Obstacle {
  if ticket.allows(agent_id) {
    return if agent.is_online { :at_capacity } else { :offline }
  }

  if ticket.waits_for is none { :handed_back } else { :not_named }
}

fn Roster.skipped_for(self, ticket: Waiting, place: Int) -> List<Skip> {
  claim every skip in result {
    @agents.get(skip.agent_id) is some(agent)
      and agent.place < place
      and skip.because == obstacle(ticket, skip.agent_id, agent)
  }

  claim every id, agent in @agents {
    if agent.place < place {
      any skip in result { skip.agent_id == id }
    }
  }

  claim every at, skip in result {
    every ahead in result[..at] {
      ahead.agent_id != skip.agent_id
        and @agents[ahead.agent_id].place <= @agents[skip.agent_id].place
    }
  }

  @in_line()
    .filter(entry => entry.value.place < place)
    .map(entry => Skip { agent_id: entry.key, because: obstacle(ticket, entry.key, entry.value) })
}

// Gives the ticket to the first agent in line who can and may take it, if there is one.
pub fn Roster.assign(edit self, ticket: Waiting) -> Handout? {
  require not @open.has(ticket.id)

  claim result?.agent_id == (old self).next_agent(ticket)
  claim if result is none { identical(self, old self) }
  claim if result is some(given) {
    given.ticket == ticket
      and @open.get(ticket.id) == some(Assignment { agent_id: given.agent_id })
      and @agents[given.agent_id].place == (old self).line.next_place
      and every other: Int {
        other == given.agent_id or @agents.get(other) == (old @agents).get(other)
      }
  }

  claim if (old self).is_valid() { @is_valid() }
  claim if result is some(given) { terms.is_next(old self, [], ticket, given.agent_id) }
  claim if result is some(given) { terms.explains_skips(old self, [], given) }

  agent_id = try @next_agent(ticket)
  skipped = @skipped_for(ticket, @agents[agent_id].place)
  @open[ticket.id] = Assignment { agent_id }
  @agents[agent_id].place = @line.next_place
  @line.next_place += 1
  Handout { ticket, agent_id, skipped }
}

// Assigns the tickets in order, and passes over those that nobody can take.
pub fn Roster.assign_all(edit self, tickets: [Waiting]) -> List<Handout> {
  claim result.size <= tickets.size
  claim terms.follows(tickets, result)
  claim terms.leaves_none_behind(tickets, result, self)
  claim terms.serves_in_order(tickets, result)
  claim terms.keeps_turns(old self, self) and terms.keeps_holders(old self, self)
  claim terms.spares_offline(old self, self)
  claim if (old self).is_valid() { @is_valid() }
  claim terms.are_in_turn(old self, result)
  claim terms.opens_just(old self, result, self)
  claim terms.moves_just(old self, result, self)
  claim if (old self).is_valid() { terms.keeps_open(old self, self, none) }

  var handouts = List<Handout>()
  for at, ticket in tickets {
    invariant if (old self).is_valid() { @is_valid() }
    invariant terms.spares_offline(old self, self)
    invariant terms.keeps_turns(old self, self) and @line.next_place >= (old self).line.next_place
    invariant every id: Int {
      @load(id) >= (old self).load(id) and @agents.has(id) == (old @agents).has(id)
    }

    invariant every id: Int {
      if (old @open).has(id) { @open.get(id) == (old @open).get(id) }
    }

    invariant terms.is_after(old self, handouts, self)
    invariant terms.are_in_turn(old self, handouts)
    invariant terms.opens_just(old self, handouts, self)
    invariant every given in handouts { tickets[..at].has(given.ticket) }
    invariant terms.follows(tickets, handouts)
    invariant terms.leaves_none_behind(tickets[..at], handouts, self)
    invariant terms.serves_in_order(tickets, handouts)

    spec before = self
    given = @assign(ticket) else {
      if @has_room() { continue }
      break
    }

    proof terms.one_more(old self, handouts, before, given)
    proof terms.one_more_in_order(tickets, at, handouts, before, given)
    handouts.push(given)
  }

  handouts
}

pub fn not_open() -> error.Error { error.conflict("the ticket isn't open", code: "not_open") }

// The ticket is being closed or transferred.
pub fn Roster.release(edit self, ticket_id: Int) {
  claim succeeds == (old @open).has(ticket_id)
  claim not @open.has(ticket_id) and identical(@agents, old @agents)

  if not @open.has(ticket_id) { fail not_open() }

  _ = @open.swap_remove(ticket_id)
}

// A new agent starts at the back of the line.
pub fn Roster.join(edit self, agent_id: Int, capacity: Capacity, is_online: Bool) {
  claim succeeds == (old @agents.size < 200 and not (old @agents).has(agent_id))
  claim if succeeds {
    @agents.get(agent_id) == some(Agent { capacity, is_online, place: old @line.next_place })
  }

  claim terms.keeps_others(old self, self, agent_id)

  if @agents.size >= max_agents {
    fail error.conflict("a team can have {max_agents} agents", code: "team_full")
  }

  maps.insert(edit @agents, agent_id, Agent { capacity, is_online, place: @line.next_place })
  @line.next_place += 1
}

pub fn Roster.leave(edit self, agent_id: Int) {
  claim succeeds == (old @agents).has(agent_id)
  claim not @agents.has(agent_id) and terms.keeps_others(old self, self, agent_id)

  _ = error.found(@agents.swap_remove(agent_id))
  @open.retain((_, held) => held.agent_id != agent_id)
}

pub fn Roster.set_online(edit self, agent_id: Int, is_online: Bool) {
  claim succeeds == (old @agents).has(agent_id)
  claim if succeeds {
    @agents.get(agent_id) == some(Agent { ..(old @agents)[agent_id], is_online })
  }

  claim terms.keeps_others(old self, self, agent_id)

  edit agent = @agents.get(agent_id) else fail error.not_found()
  agent.is_online = is_online
}

pub fn Roster.set_capacity(edit self, agent_id: Int, capacity: Capacity) {
  claim succeeds == ((old @agents).has(agent_id) and capacity >= (old self).load(agent_id))
  claim if succeeds {
    @agents.get(agent_id) == some(Agent { ..(old @agents)[agent_id], capacity })
  }

  claim terms.keeps_others(old self, self, agent_id)

  load = @load(agent_id)
  edit agent = @agents.get(agent_id) else fail error.not_found()
  if capacity < load {
    fail error.conflict("the agent holds {load} open tickets", code: "over_capacity")
  }

  agent.capacity = capacity
}
