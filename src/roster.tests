import tasks

// The agents have the ids 1, 2 and so on, and stand in that order.
fn team_of(capacities: [Capacity]) -> Roster {
  var roster = Roster {}
  for at, capacity in capacities { roster.join(at + 1, capacity, true) }
  roster
}

// Returns who gets each of the tickets, with 0 for nobody.
fn Roster.deal(edit self, tickets: [Int]) -> List<Int> {
  var agents = List<Int>()
  for id in tickets { agents.push(@assign(Waiting { id })?.agent_id else 0) }
  agents
}

// Returns each ticket that's handed out, with its agent.
fn Roster.serve(edit self, queue: [Waiting]) -> List<(Int, Int)> {
  @assign_all(queue).map(given => (given.ticket.id, given.agent_id))
}

test "tickets go round the team until everyone is full" {
  var roster = team_of([2, 1, 3])
  expect roster.deal([1, 2, 3, 4, 5, 6, 7]) == [1, 2, 3, 1, 3, 3, 0]
  expect roster.is_valid() and not roster.has_room()
}

test "an offline agent is skipped, and is next when they come back" {
  var roster = team_of([9, 9, 9])
  roster.set_online(1, false)
  expect roster.deal([1, 2, 3]) == [2, 3, 2]
  roster.set_online(1, true)
  expect roster.deal([4, 5, 6, 7]) == [1, 3, 2, 1]
}

test "a full agent is skipped, and is next when they close a ticket" {
  var roster = team_of([1, 9, 9])
  expect roster.deal([1, 2, 3, 4]) == [1, 2, 3, 2]
  roster.release(1)
  expect roster.deal([5, 6]) == [1, 3]
  expect roster.release(1) fails error.Error { status: 409, .. }
}

test "a handout says who was skipped, in the line's order, and why" {
  var roster = team_of([1, 9, 9, 9])
  _ = roster.deal([1])
  roster.set_online(2, false)
  _ = roster.deal([2, 3])
  expect roster.assign(Waiting { id: 4 }) == some(Handout {
    ticket: Waiting { id: 4 },
    agent_id: 3,
    skipped: [Skip { agent_id: 2, because: :offline }, Skip { agent_id: 1, because: :at_capacity }],
  })
}

test "nobody gets a ticket in an empty team, or with a capacity of 0" {
  var empty = team_of([]), resting = team_of([0])
  expect empty.deal([1]) == [0] and resting.deal([1]) == [0]
}

test "a capacity can't go below what the agent holds" {
  var roster = team_of([3])
  _ = roster.deal([1, 2])
  expect roster.set_capacity(1, 1) fails error.Error { status: 409, .. }
  roster.set_capacity(1, 2)
  expect roster.deal([3]) == [0]
}

test "a team has a limit on its agents" {
  var roster = team_of(List.filled(200, Capacity(1)))
  expect roster.join(201, 1, true) fails error.Error { status: 409, .. }
}

test "a queue is served from its front, for as long as there's room" {
  var roster = team_of([1, 2])
  expect roster.serve([7, 8, 9, 10].map(id => Waiting { id })) == [(7, 1), (8, 2), (9, 2)]
}

test "a ticket that nobody can take holds up none behind it" {
  var roster = team_of([1, 1, 2])
  roster.set_online(1, false)
  expect roster.serve([
    Waiting { id: 1, waits_for: 1 },
    Waiting { id: 2, handed_back_by: [2, 3] },
    Waiting { id: 3, waits_for: 2 },
    Waiting { id: 4, waits_for: 2 },
    Waiting { id: 5, handed_back_by: [3] },
    Waiting { id: 6, handed_back_by: [1] },
    Waiting { id: 7 },
  ]) == [(3, 2), (6, 3), (7, 3)]
}

test "an agent who may not take a ticket is skipped for that, even if they're offline or full" {
  var roster = team_of([9, 0, 9, 9])
  roster.set_online(1, false)
  for (ticket, because) in [
    (Waiting { id: 1, handed_back_by: [1, 2, 3] }, Obstacle.handed_back),
    (Waiting { id: 2, waits_for: 4, handed_back_by: [1] }, Obstacle.not_named),
  ] {
    skipped: List<Skip> = [1, 2, 3].map(agent_id => Skip { agent_id, because })
    expect roster.assign(ticket) == some(Handout { ticket, agent_id: 4, skipped })
  }
}

test "the reason for a wait counts only agents who may take the ticket" {
  var roster = team_of([1, 0, 1])
  roster.set_online(1, false)
  expect roster.holdup(Waiting { id: 1, waits_for: 1 }) == :all_offline
  expect roster.holdup(Waiting { id: 1, waits_for: 2 }) == :all_online_are_full
  expect roster.holdup(Waiting { id: 1, waits_for: 3 }) == :older_tickets_first
  expect roster.holdup(Waiting { id: 1, handed_back_by: [3] }) == :all_online_are_full
  expect roster.holdup(Waiting { id: 1, handed_back_by: [2, 3] }) == :all_offline
  expect roster.holdup(Waiting { id: 1, handed_back_by: [1, 2, 3] }) == :no_agents
}

test "a team says why a ticket has to wait" {
  var roster = team_of([1, 1])
  ticket = Waiting { id: 2 }
  expect roster.holdup(ticket) == :older_tickets_first and team_of([]).holdup(ticket) == :no_agents
  roster.set_online(1, false)
  _ = roster.deal([1])
  expect roster.holdup(ticket) == :all_online_are_full
  roster.set_online(2, false)
  expect roster.holdup(ticket) == :all_offline
}

// Each of the 200 agents is full, apart from the one at this place in the line.
fn largest_team(has_room: Int) -> Roster {
  var roster = team_of(List.filled(200, Capacity(100)))
  for id in 1..=200 {
    if id == has_room { continue }
    for n in 0..100 { roster.open[id * 100 + n] = Assignment { agent_id: id } }
  }

  roster
}

// A request is stopped if it computes for 250 ms at a stretch, and it has to check the team too.
test "the largest team hands out a batch in a small part of a request's CPU time" {
  start = largest_team(has_room: each(1, 100, 200))
  handouts = tasks.isolated(limits: tasks.Limits { cpu: :total(100ms) }, () => {
    var roster = copy start
    roster.assign_all(List.filled_by(20, id => Waiting { id }))
  })

  expect handouts.size == 20
}
