# Notes

## Rules that must always hold
1. A ticket goes to the team of the first rule that matches it, or to triage if none does.
2. No agent holds more open tickets than their capacity, even through a transfer, which happens whole or not at all.
3. A ticket goes only to the first agent in line who is online, has room and may take it, and an agent loses their turn only by receiving one. If an agent is named for a ticket, only they may take it. Otherwise anyone in its team may, except those who have handed it back.
4. Every ticket is with exactly one agent, or waits in exactly one queue.
5. No ticket stays waiting while an agent who may take it is online and has room, and no agent gets a ticket while an older one that they may take waits. However long a queue is, it slows no other team. Tickets that nobody can take yet hold up no others, and they alone can slow their own team.
6. A ticket never moves without an event in its history, so a lead can see why it went where it did. A history's pages give every event once and in order, however long it is.
7. An agent sees only the tickets that are theirs or that wait for them by name. They close or transfer only those that they hold, and reopen only their own. Only leads choose an agent for a ticket, or change teams and rules.
8. A burst of up to 300 tickets for one team is all taken in, and meanwhile other teams' tickets are answered within a second. On four cores, that holds for tickets of any size, whichever rule they match, if the rules are within the limits in README.md.
9. A token that has been ended or replaced never works again, and never issues another, even by a request that began earlier. No list shows a token or its hash.
10. A reopened ticket keeps its id, its text, its age and all of its history, and is reopened once even if two requests ask at the same moment.

## Other rules that a user would notice
- A team is a line: the first agent who can and may take a ticket gets it and goes to the back, and everyone else stays put. A skipped agent gets the next ticket once they can take one, but isn't owed the ones they missed.
- Only an open ticket can be closed, and it stays its agent's while it's closed. One that waits, such as spam in triage, can't be.
- A capacity below what the agent holds is refused. The lead can set the agent offline until they've closed enough.
- Only rules read a priority. A queue is served oldest ticket first.
- A ticket leaves triage when a lead sends or transfers it. New rules apply only to tickets that arrive later, and a transfer doesn't run the rules again.
- An account is in at most one team. A lead's account can join one, and an intake account can't.
- An agent who joins, or rejoins, starts at the back of the line, and is online unless the lead says otherwise.
- A ticket that is transferred or reopened, or comes from triage or from an agent who was removed, waits by its original age, ahead of newer tickets.
- An agent whose ticket is transferred has that room again and keeps their place in line.
- Transferring an open ticket to its own team hands it back, whoever asks. Its agent may not take it again, even after leaving and rejoining, until it leaves that team or a lead names them for it. Naming one agent ends only that agent's hand-back, and doesn't count as a hand-back by whoever held the ticket.
- A hand-back is refused unless the team has another agent who may take the ticket. They may be offline or full. It lasts even if nobody else is left to take the ticket, which then waits until someone new joins or a lead transfers it.
- A ticket waits for its named agent while they're offline or full, even if others have room. Meanwhile they can read and list it, but it takes none of their capacity, a list by their `agent_id` leaves it out, and closing, reopening or transferring it gets them 409. The naming ends when they get it, when it's transferred again, or when they're removed from the team. A removal adds `agent_removed` to its history, and leaves it in the queue for the others.
- The reason in `queued` counts only agents who may take the ticket, so it's `no_agents` if none may. In `skipped`, an agent who may not take it has `not_named` if someone is named, and otherwise `handed_back`, even if they're also offline or full.
- A transfer that has several faults gets the first that applies of 400, 403, 404 and 409, except that an intake account always gets 403. A destination that's null counts as left out, and `"triage": false` is refused even beside another destination.
- An event in a history has the time that it was recorded, so a ticket's first event can be a little later than its `received_at`.
- A closed ticket can't be transferred, and closing it again gets 409.
- Reopening a ticket names the agent who had it when it was closed, whoever closed it, and doesn't run the rules again. They get it at once, unless they're offline or full, or older tickets come first (rule 5). Then the reply says `waiting`, and its history has `queued` before `assigned`. Its `transfer_reason` and its hand-backs are as they were.
- If that agent isn't in the ticket's team when it's reopened, nobody is named, and `reopened` has their id as `removed_agent_id`. It doesn't follow them to another team, but goes to the others in its own. One who has left and rejoined gets it back.
- An agent who goes offline keeps their open tickets. One who is removed from a team keeps their token, and can still read and reopen their closed tickets.
- Ending or replacing a lead's token doesn't end those that they issued. A request that they had already sent may still finish, unless it's to issue a token.
- Teams, accounts and tickets are never deleted, and two teams can't have the same name.
- A priority is any whole number that fits in 64 bits, and is 0 if it's left out.
- A rule is refused when it's saved if it names an unknown field or team, or compares text with a number. So is a `like` on the body, or one whose pattern is a field, since a sender could make those very slow.
- A ticket is judged once, before it waits for its team, by the rules as they are then. One that isn't judged within 30 s gets 503.
- Each copy of the server lets 300 tickets wait for one team, for up to two minutes. A ticket past either limit gets 503 with `Retry-After`. Other changes to the team don't wait behind them. A ticket's `received_at` is when its wait ended.
- A transfer between teams waits for whichever is busy without holding up the other. Only if it keeps finding both busy does it hold one while it waits for the other. Like any change but a new ticket, one that has waited 30 s gets 503 with `Retry-After`.
- A team has up to 200 agents, each with a capacity from 0 to 100. A team with all 20,000 tickets open takes about 0.15 s for each change, one at a time.
- There can be 200 rules, each with a condition of up to 1,000 characters. A name has up to 100 characters.
- A ticket's sender has 1 to 320 bytes, its subject up to 1,000 characters and its body up to 100,000 bytes. A larger one, or one with a NUL, is refused.
