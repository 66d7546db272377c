# Notes

## Rules that must always hold
1. A ticket goes to the team of the first rule that matches it, or to triage if none does.
2. No agent holds more open tickets than their capacity, even through a transfer, which happens whole or not at all.
3. A ticket goes only to the first agent in line who is online, has room and may take it, and an agent loses their turn only by receiving one. If an agent is named for a ticket, only they may take it. Otherwise anyone in its team may, except those who have handed it back.
4. Every ticket is with exactly one agent, or waits in exactly one queue.
5. No ticket stays waiting while an agent who may take it is online and has room, and no agent gets a ticket while an older one that they may take waits. However long a queue is, it slows no other team. Tickets that nobody can take yet hold up no others, and they alone can slow their own team.
6. A ticket never moves without an event in its history, so a lead can see why it went where it did. A history's pages give every event once and in order, however long it is.
7. An agent sees only the tickets that are theirs or that wait for them by name. They close or transfer only those that they hold, and reopen only their own. Only leads choose an agent for a ticket, or change teams and rules.
8. A burst of up to 300 tickets for one team is all taken in, and meanwhile other teams' tickets are answered within a second. On four cores, that holds for tickets of any size, whichever rule they match, if the rules are within the limits in README.md.
9. A token that has been ended or replaced never works again, and never issues another, even by a request that began earlier. No list shows a token or its hash.
10. A reopened ticket keeps its id, its text, its age and all of its history, and is reopened once even if two requests ask at the same moment.

## Other rules that a user would notice

### Tickets
- A ticket's sender has 1 to 320 bytes, its subject up to 1,000 characters and its body up to 100,000 bytes. A larger one, or one with a NUL, is refused.
- A priority is any whole number that fits in 64 bits, and is 0 if it's left out. Only rules read it.
- A ticket is judged once, before it waits for its team, by the rules as they are then. New rules, a transfer or a reopening don't judge it again, so it leaves triage only when a lead sends or transfers it.
- Only an open ticket can be closed. One that waits, such as spam in triage, or that's already closed, gets 409. A closed ticket stays its agent's.
- Whoever hands in, transfers or reopens a ticket is told where it went. Ids count up, so the number of tickets isn't secret.
- Teams, accounts and tickets are never deleted.

### Rules
- There can be 200 rules, each with a condition of up to 1,000 characters.
- A rule is refused when it's saved if it names an unknown field or team, or compares text with a number. So is a `like` on the body, or one whose pattern is a field, since a sender could make those very slow.
- A rule is also refused if any part of it compares anything with `null`, or compares `channel` by `=`, `!=` or `in` with a text other than "mail" or "web". Such rules that were saved earlier are still shown and tried, and have to be corrected before the list is saved again. No other kind of rule that can't match is looked for, so `priority > 3 and priority < 2` is saved.
- Case is ignored by Unicode's simple case folding, so "ß" isn't "ss".
- `PUT /rules` ignores `saved_by` and `saved_at`. The list's order decides, and any `position`s that are given have to strictly rise along it, or it gets 400.

### Teams and queues
- A team has up to 200 agents, each with a capacity from 0 to 100. A capacity below what the agent holds is refused.
- An account is in at most one team. A lead's account can join one, and an intake account can't. An agent who joins or rejoins is online unless the lead gives `is_online`.
- A skipped agent gets the next ticket once they can take one, but isn't owed the ones they missed.
- A ticket that is transferred or reopened, or comes from triage or from an agent who was removed, waits by its original age, ahead of newer tickets.
- An agent who goes offline keeps their open tickets. One who is removed from a team keeps their token, and can still read and reopen their closed tickets.

### Transfers and reopenings
- A lead can transfer any ticket that isn't closed, and its agent then has that room again. The reason has 1 to 500 characters, and the ticket shows the latest as `transfer_reason`.
- A transfer that has several faults gets the first that applies of 400, 403, 404 and 409, except that an intake account always gets 403. A destination that's null counts as left out, and `"triage": false` is refused even beside another destination.
- A hand-back counts against the ticket's agent, whoever asks for it, and lasts even if they leave and rejoin. Naming another agent isn't a hand-back.
- A hand-back is refused unless the team has another agent who may take the ticket. They may be offline or full. It lasts even if nobody else is left to take the ticket, which then waits until someone new joins or a lead transfers it.
- A ticket that waits for a named agent shows them as `waits_for`. It takes none of their capacity, and a list by their `agent_id` leaves it out. Closing or reopening it gets them 409, and so does transferring it, unless they're a lead.
- A naming ends when the agent gets the ticket, when it's transferred again, or when they're removed from the team. A removal adds `agent_removed` to its history, and leaves it in the queue for the others.
- Reopening a ticket names the agent who had it when it was closed, whoever closed it, and keeps its `transfer_reason` and its hand-backs. If they can't have it at once, the reply says `waiting`, and its history has `queued` before `assigned`.
- If that agent isn't in the ticket's team when it's reopened, nobody is named, and `reopened` has their id as `removed_agent_id`. It doesn't follow them to another team, but goes to the others in its own. One who has left and rejoined gets it back.

### Histories
- A history's `events` come oldest first. They give the rule that matched and the rules' version, why the ticket waited, who was skipped and why, who transferred it and why, and who reopened it.
- An event has the time that it was recorded, so a ticket's first event can be a little later than its `received_at`.
- The reason in `queued` is `no_agents` if no agent may take the ticket. In `skipped`, an agent who may not take it has `not_named` if someone is named, and otherwise `handed_back`, even if they're also offline or full.

### Accounts
- The name of an account, a team or a rule has 1 to 100 characters, and two teams can't have the same one.
- `GET /accounts` lists them by `id`, with `name`, `role`, `has_token` and `token_issued_by`. The last is null if there's no token, or if its issuer wasn't recorded.
- Issuing or ending a token for account 1 gets 409, since its only token is `ADMIN_TOKEN`.
- Ending another account's token works even if it has none, and leaves its team and tickets alone. Its idempotency keys outlast a change of token.
- Ending or replacing a lead's token doesn't end those that they issued. A request that they had already sent may still finish, unless it's to issue a token.

### Under load
- Each copy of the server lets 300 tickets wait for one team, for up to two minutes. A ticket past either limit gets 503 with `Retry-After`, and one that isn't judged within 30 s also gets 503. A ticket's `received_at` is when its wait ended.
- Other changes to a team don't wait behind its new tickets. One that has waited 30 s gets 503 with `Retry-After`.
- A transfer between teams waits for whichever is busy without holding up the other. Only if it keeps finding both busy does it hold one while it waits for the other.
- A team with all 20,000 tickets open takes about 0.15 s for each change, one at a time. A queue of 200,000 tickets that nobody can take adds about 0.1 s.
