// The terms for claims about a team. They never run, and share nothing with the code that changes a
// team, apart from the count of an agent's tickets.
import ./roster { Handout, Roster, Waiting }

// ## What a change keeps
// In each, `earlier` is the team before the change, and `later` is the team after it.

// An agent goes to the back of the line if they now hold more tickets, and otherwise keeps their
// place. `moves_just` goes by the handouts that a change reports, and this goes by the loads alone.
// So only this refuses a change that both releases an agent's ticket and hands them another.
pub spec fn keeps_turns(earlier: Roster, later: Roster) -> Bool {
  every id: Int {
    if earlier.agents.get(id) is some(was) and later.agents.get(id) is some(now) {
      if later.load(id) > earlier.load(id) {
        now.place >= earlier.line.next_place
      } else {
        now.place == was.place
      }
    }
  }
}

// An open ticket is never given to a second agent.
pub spec fn keeps_holders(earlier: Roster, later: Roster) -> Bool {
  every id: Int {
    if earlier.open.get(id) is some(was) and later.open.get(id) is some(now) { now == was }
  }
}

// A ticket stays open unless it's the one that was released, or its agent has left the team.
pub spec fn keeps_open(earlier: Roster, later: Roster, released: Int?) -> Bool {
  every id: Int {
    if earlier.open.get(id) is some(held) {
      later.open.has(id) == (released != some(id) and later.agents.has(held.agent_id))
    }
  }
}

// Someone who is away comes back to no more tickets than they left.
pub spec fn spares_offline(earlier: Roster, later: Roster) -> Bool {
  every id: Int {
    if later.agents.get(id) is some(now) and not now.is_online {
      later.load(id) <= earlier.load(id)
    }
  }
}

// Every agent but this one is as they were.
pub spec fn keeps_others(earlier: Roster, later: Roster, agent_id: Int) -> Bool {
  every id: Int {
    id == agent_id or later.agents.get(id) == earlier.agents.get(id)
  }
}

// ## Handing out tickets in turn
// In each, `start` is the team before a change, and `given` is the change's handouts so far.

pub spec fn may_take(ticket: Waiting, id: Int) -> Bool {
  match ticket.waits_for {
    some(named) => id == named
    none => every other in ticket.handed_back_by { other != id }
  }
}

pub spec fn load_after(start: Roster, given: [Handout], id: Int) -> Int {
  start.load(id) + given.count(handout => handout.agent_id == id)
}

// Each handout sends its agent to the back of the line, and moves nobody else.
pub spec fn place_after(start: Roster, given: [Handout], id: Int) -> Int {
  latest = given.last() else return start.agents.get(id)?.place else 0
  if latest.agent_id == id { return start.line.next_place + given.size - 1 }
  place_after(start, given[..given.size - 1], id)
}

pub spec fn is_ahead(start: Roster, given: [Handout], id: Int, other: Int) -> Bool {
  place_after(start, given, id) < place_after(start, given, other)
}

pub spec fn is_available(start: Roster, given: [Handout], id: Int) -> Bool {
  start.agents.get(id) is some(agent)
    and agent.is_online
    and load_after(start, given, id) < agent.capacity
}

// The agent is the first in line who is online, has room and may take the ticket.
pub spec fn is_next(start: Roster, given: [Handout], ticket: Waiting, id: Int) -> Bool {
  is_available(start, given, id) and may_take(ticket, id) and every other: Int {
    if is_ahead(start, given, other, id) and may_take(ticket, other) {
      not is_available(start, given, other)
    }
  }
}

// `next.skipped` has everyone who was ahead of its agent, once each and from the front of the line,
// and each reason is true.
pub spec fn explains_skips(start: Roster, given: [Handout], next: Handout) -> Bool {
  are_all_true = every skip in next.skipped {
    start.agents.get(skip.agent_id) is some(agent)
      and is_ahead(start, given, skip.agent_id, next.agent_id)
      and may_take(next.ticket, skip.agent_id) == (skip.because is :offline | :at_capacity)
      and match skip.because {
        :not_named => next.ticket.waits_for is not none
        :handed_back => next.ticket.waits_for is none
        :offline => not agent.is_online
        :at_capacity =>
          agent.is_online and load_after(start, given, skip.agent_id) >= agent.capacity
      }
  }

  has_everyone = every id: Int {
    if start.agents.has(id) and is_ahead(start, given, id, next.agent_id) {
      any skip in next.skipped { skip.agent_id == id }
    }
  }

  is_in_order = every at, skip in next.skipped {
    every earlier in next.skipped[..at] {
      earlier.agent_id != skip.agent_id
        and not is_ahead(start, given, skip.agent_id, earlier.agent_id)
    }
  }

  are_all_true and has_everyone and is_in_order
}

// Each handout was right for the team as the ones before it had left it.
pub spec fn are_in_turn(start: Roster, given: [Handout]) -> Bool {
  latest = given.last() else return true
  earlier = given[..given.size - 1]
  are_in_turn(start, earlier)
    and is_next(start, earlier, latest.ticket, latest.agent_id)
    and explains_skips(start, earlier, latest)
}

// The tickets that are newly open are exactly those in `given`, each with its handout's agent.
pub spec fn opens_just(start: Roster, given: [Handout], end: Roster) -> Bool {
  are_held = every handout in given {
    end.open.get(handout.ticket.id) is some(held) and held.agent_id == handout.agent_id
  }

  are_held and every id: Int {
    is_new = end.open.has(id) and not start.open.has(id)
    given.count(handout => handout.ticket.id == id) == if is_new { 1 } else { 0 }
  }
}

// Only the handouts have moved anyone in the line, and a new agent is behind everyone who was
// there.
pub spec fn moves_just(start: Roster, given: [Handout], end: Roster) -> Bool {
  every id: Int {
    if end.agents.get(id) is some(agent) {
      if start.agents.has(id) {
        agent.place == place_after(start, given, id)
      } else {
        agent.place >= start.line.next_place + given.size
      }
    }
  }
}

// The handouts are of these tickets, and are made in their order.
pub spec fn follows(tickets: [Waiting], given: [Handout]) -> Bool {
  every at, handout in given {
    any position, ticket in tickets {
      ticket == handout.ticket
        and every before in given[..at] { tickets[..position].has(before.ticket) }
    }
  }
}

spec fn hands_out(given: [Handout], ticket: Waiting) -> Bool {
  any handout in given { handout.ticket.id == ticket.id }
}

// None of the tickets still waits while an agent who may take it is online and has room.
pub spec fn leaves_none_behind(tickets: [Waiting], given: [Handout], end: Roster) -> Bool {
  every ticket in tickets {
    hands_out(given, ticket)
      or every id: Int { not (may_take(ticket, id) and is_available(end, [], id)) }
  }
}

// Nobody got one of the tickets while an earlier one that they may take was waiting.
pub spec fn serves_in_order(tickets: [Waiting], given: [Handout]) -> Bool {
  every at, handout in given {
    every position, earlier in tickets {
      if not tickets[..position + 1].has(handout.ticket) and may_take(earlier, handout.agent_id) {
        hands_out(given[..at], earlier)
      }
    }
  }
}

// ## Steps of the proof

// `now` has the same agents as `start`, with the loads and the places that `given` leaves them.
pub spec fn is_after(start: Roster, given: [Handout], now: Roster) -> Bool {
  now.line.next_place == start.line.next_place + given.size and every id: Int {
    now.load(id) == load_after(start, given, id)
      and now.agents.has(id) == start.agents.has(id)
      and if now.agents.get(id) is some(agent) {
        agent.capacity == start.agents[id].capacity
          and agent.is_online == start.agents[id].is_online
          and agent.place == place_after(start, given, id)
      }
  }
}

// A handout that's right for the team as it is now is right as the next of a batch.
pub proof fn one_more(start: Roster, given: [Handout], now: Roster, next: Handout) {
  require is_after(start, given, now) and are_in_turn(start, given)
  require is_next(now, [], next.ticket, next.agent_id) and explains_skips(now, [], next)

  claim are_in_turn(start, given + [next])

  prove every id: Int {
    place_after(now, [], id) == place_after(start, given, id) or not now.agents.has(id)
  }
}

// An agent who is available now could have had any earlier ticket that they may take.
pub proof fn one_more_in_order(
  tickets: [Waiting],
  at: Size,
  given: [Handout],
  now: Roster,
  next: Handout,
) {
  require at < tickets.size
    and next.ticket == tickets[at]
    and is_next(now, [], next.ticket, next.agent_id)
  require serves_in_order(tickets, given) and leaves_none_behind(tickets[..at], given, now)

  claim serves_in_order(tickets, given + [next])
}
