# Notes

## Open questions
- **Does the one second in rule 8 have to hold for the largest rules and tickets together?** A ticket's team isn't known until it's judged. Under 200 rules of 1,000 characters, a burst of 100 KB tickets takes a few seconds to judge, and another team's ticket of about that size waits behind it. Small ones don't.

## Rules that must always hold
1. A ticket goes to the team of the first rule that matches it, or to triage if none does.
2. No agent holds more open tickets than their capacity.
3. An agent loses their turn only by receiving a ticket, and a ticket goes to the first agent in line who is online and has room.
4. Every ticket is with exactly one agent, or waits in exactly one queue.
5. A ticket doesn't stay waiting while someone in its team could take it, and a newer ticket doesn't overtake it.
6. A lead can see why each ticket went where it did, and a ticket never moves without an event in its history.
7. An agent sees and closes only their own tickets, and only leads change teams and rules.
8. A burst of up to 300 tickets for one team is all taken in, and meanwhile other teams' tickets are answered within a second.
9. An ended token never works again, and no list shows a token or its hash.

## Other rules that a user would notice
- A team is a line: the first agent who can take a ticket gets it and goes to the back, and everyone else stays put. A skipped agent gets the next ticket once they can take one, but isn't owed the ones they missed.
- Only an open ticket can be closed, and it stays its agent's. One that waits, such as spam in triage, can't be.
- A capacity below what the agent holds is refused. The lead can set the agent offline until they've closed enough.
- Only rules read a priority. A queue is served oldest ticket first.
- A ticket leaves triage when a lead sends it to a team. New rules apply only to tickets that arrive later.
- An account is in at most one team. A lead's account can join one, and an intake account can't.
- An agent who joins, or rejoins, starts at the back of the line, and is online unless the lead says otherwise.
- A ticket that comes from triage, or from an agent who was removed, waits ahead of newer tickets.
- An event in a history has the time that it was recorded, so a ticket's first event can be a little later than its `received_at`.
- A ticket never leaves its team, a closed one can't be reopened, and closing it again gets 409.
- An agent who goes offline keeps their open tickets. One who is removed from a team keeps their token, and can still read the tickets that they closed.
- Ending a lead's token doesn't end those that they issued. A request that they had already sent may still finish, unless it's to issue a token.
- Teams, accounts and tickets are never deleted, and two teams can't have the same name.
- A priority is any whole number that fits in 64 bits, and is 0 if it's left out.
- A rule is refused when it's saved if it names an unknown field or team, or compares text with a number. So is a `like` on the body, or one whose pattern is a field, since a sender could make those very slow.
- A ticket is judged once, before it waits for its team, by the rules as they are then. One that isn't judged within 30 s gets 503.
- Each copy of the server lets 300 tickets wait for one team, for up to two minutes. A ticket past either limit gets 503 with `Retry-After`. Other changes to the team don't wait behind them. A ticket's `received_at` is when its wait ended.
- A team has up to 200 agents, each with a capacity from 0 to 100. A team with all 20,000 tickets open takes about 0.15 s for each change, one at a time.
- There can be 200 rules, each with a condition of up to 1,000 characters. A name has up to 100 characters.
- A ticket's sender has 1 to 320 bytes, its subject up to 1,000 characters and its body up to 100,000 bytes. A larger one, or one with a NUL, is refused.
