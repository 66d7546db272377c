import tasks

// The agents have the ids 1, 2 and so on, and stand in that order.
fn team_of(capacities: [Capacity]) -> Roster {
  var roster = Roster {}
  for at, capacity in capacities { roster.join(at + 1, capacity, true) }
  roster
}

// Returns who gets each of the tickets, with 0 for nobody.
fn Roster.deal(edit self, tickets: [Int]) -> List<Int> {
  var agents = List<Int>()
  for ticket in tickets { agents.push(@assign(ticket)?.agent_id else 0) }
  agents
}

test "tickets go round the team until everyone is full" {
  var roster = team_of([2, 1, 3])
  expect roster.deal([1, 2, 3, 4, 5, 6, 7]) == [1, 2, 3, 1, 3, 3, 0]
  expect roster.is_valid() and not roster.has_room()
}

test "an offline agent is skipped, and is next when they come back" {
  var roster = team_of([9, 9, 9])
  roster.set_online(1, false)
  expect roster.deal([1, 2, 3]) == [2, 3, 2]
  roster.set_online(1, true)
  expect roster.deal([4, 5, 6, 7]) == [1, 3, 2, 1]
}

test "a full agent is skipped, and is next when they close a ticket" {
  var roster = team_of([1, 9, 9])
  expect roster.deal([1, 2, 3, 4]) == [1, 2, 3, 2]
  roster.close(1)
  expect roster.deal([5, 6]) == [1, 3]
  expect roster.close(1) fails error.Error { status: 409, .. }
}

test "a handout says who was skipped, in the line's order, and why" {
  var roster = team_of([1, 9, 9, 9])
  _ = roster.deal([1])
  roster.set_online(2, false)
  _ = roster.deal([2, 3])
  expect roster.assign(4) == some(Handout {
    ticket_id: 4,
    agent_id: 3,
    skipped: [Skip { agent_id: 2, because: :offline }, Skip { agent_id: 1, because: :at_capacity }],
  })
}

test "nobody gets a ticket in an empty team, or with a capacity of 0" {
  var empty = team_of([]), resting = team_of([0])
  expect empty.deal([1]) == [0] and resting.deal([1]) == [0]
}

test "a capacity can't go below what the agent holds" {
  var roster = team_of([3])
  _ = roster.deal([1, 2])
  expect roster.set_capacity(1, 1) fails error.Error { status: 409, .. }
  roster.set_capacity(1, 2)
  expect roster.deal([3]) == [0]
}

test "a team has a limit on its agents" {
  var roster = team_of(List.filled(200, Capacity(1)))
  expect roster.join(201, 1, true) fails error.Error { status: 409, .. }
}

test "a queue is served from its front, for as long as there's room" {
  var roster = team_of([1, 2])
  given = roster.assign_all([7, 8, 9, 10]).map(each => (each.ticket_id, each.agent_id))
  expect given == [(7, 1), (8, 2), (9, 2)]
}

test "a team says why a ticket has to wait" {
  var roster = team_of([1, 1])
  expect roster.holdup() == :older_tickets_first and team_of([]).holdup() == :no_agents
  roster.set_online(1, false)
  _ = roster.deal([1])
  expect roster.holdup() == :all_online_are_full
  roster.set_online(2, false)
  expect roster.holdup() == :all_offline
}

// Each of the 200 agents is full, apart from the one at this place in the line.
fn largest_team(has_room: Int) -> Roster {
  var roster = team_of(List.filled(200, Capacity(100)))
  for id in 1..=200 {
    if id == has_room { continue }
    for n in 0..100 { roster.open[id * 100 + n] = Assignment { agent_id: id } }
  }

  roster
}

// A request is stopped if it computes for 250 ms at a stretch, and it has to check the team too.
test "the largest team hands out a batch in a small part of a request's CPU time" {
  start = largest_team(has_room: each(1, 100, 200))
  handouts = tasks.isolated(limits: tasks.Limits { cpu: :total(100ms) }, () => {
    var roster = copy start
    roster.assign_all(List.filled_by(20, at => at))
  })

  expect handouts.size == 20
}
