# Shared Inbox Router

An HTTP service on Postgres that routes support tickets. The first rule that matches a ticket picks its team, and a ticket that none matches goes to triage. A team's agents get tickets in turn. One who is offline or at capacity is skipped and stays at the front of the line. If nobody has room, the ticket waits in the team's queue, which drains in the background. A ticket can be transferred to another team, to one agent or to triage, and a closed one can be reopened. Any number of copies can share one database.

## Running it
Postgres 14 or later has to be installed. This serves http://127.0.0.1:8080, on a development database:

    export ADMIN_TOKEN=$(openssl rand -hex 16)
    stet run

`stet release` builds it for production, where `DATABASE_URL` names the database. `HOST` and `PORT` say where it listens, and `HOSTS` lists the names that it answers to. Stop any copy from before transfers before making the first one. It can't show a transferred ticket's history, and can fail on a queue whose next ticket isn't for everyone. Likewise, a copy from before reopenings can't show a reopened ticket's history.

`ADMIN_TOKEN` is the first lead's token. In another shell that has it:

    api() { curl -s -H "Authorization: Bearer $ADMIN_TOKEN" "127.0.0.1:8080$@"; echo; }

    api /teams --json '{"name": "billing"}'
    api /accounts --json '{"name": "Ann", "role": "agent"}'
    api /teams/1/agents --json '{"account_id": 2, "capacity": 1}'
    api /rules -X PUT --json '{"version": 0, "rules": [{"name": "urgent refunds", "team_id": 1,
      "condition": "priority >= 3 and subject contains \"refund\""}]}'

    ticket='{"channel": "mail", "sender": "kim@example.com", "subject": "Refund?", "priority": 3}'
    api /tickets --json "$ticket"    # goes to Ann
    api /tickets --json "$ticket"    # waits, since she's full
    api /tickets/1/close -X POST
    sleep 1; api /tickets/2/history  # the rule that matched, why it waited, and who got it

## The API
Every route but `GET /healthz` needs a bearer token. An account's role is `lead`, `agent`, or `intake` for a mail gateway or a web form.

| Route | Who | What it does |
|-|-|-|
| `POST /tickets` | any role | Takes `channel` (`mail` or `web`), `sender`, `subject`, and optionally `body` and `priority`. Says where the ticket went |
| `GET /tickets` | agent, lead | Lists tickets, oldest first. Narrow it by `status` (`triage`, `waiting`, `open` or `closed`), `team_id` and `agent_id` |
| `GET /tickets/:id` | agent, lead | Shows a ticket, with its body and the latest `transfer_reason` |
| `POST /tickets/:id/close` | agent, lead | Closes an open ticket |
| `POST /tickets/:id/reopen` | agent, lead | Reopens a closed ticket, and says where it went. It goes back to the agent who had it, and waits for them if they're offline or full. If they've left its team, it goes to the others there |
| `POST /tickets/:id/send` | lead | Sends a ticket from triage to `team_id` |
| `POST /tickets/:id/transfer` | agent, lead | Takes a `reason` of 1 to 500 characters, and exactly one of `team_id`, `agent_id` and `"triage": true`. Says where the ticket went. A lead can transfer any ticket that isn't closed, and only a lead can name an agent. The ticket then waits for that agent alone, and shows them as `waits_for`. Transferring an open ticket to its own team hands it back, so that its agent doesn't get it again |
| `GET /tickets/:id/history` | lead | Says why it went where it did: the rule and the rules' version, who transferred it and why, who reopened it, why it waited, who was skipped and why. Its `events` come oldest first, in pages like a list's |
| `GET /rules`, `GET /rules/:version` | lead | Shows the rules, now or as they were |
| `PUT /rules` | lead | Replaces the ordered `rules`, each with a `name`, a `condition` and a `team_id`. Gets 409 unless `version` is the current one. It accepts a reply of `GET /rules`, and ignores `saved_by` and `saved_at`. The list's order decides, and any `position`s that are given have to strictly rise along it, or it gets 400 |
| `POST /teams` | lead | Adds a team by `name` |
| `GET /teams` | agent, lead | Lists the teams' ids and names |
| `GET /teams/:id` | lead | Shows its agents and their loads, beginning with the one whose turn it is |
| `POST /teams/:id/agents` | lead | Adds `account_id` to the team, with a `capacity` and optionally `is_online` |
| `PATCH /agents/:id` | agent, lead | Sets `is_online`. A lead can also set `capacity` |
| `DELETE /agents/:id` | lead | Takes an agent out of their team, and leaves the tickets that they held or were named for in its queue |
| `POST /accounts` | lead | Adds an account, with a `name` and a `role` |
| `GET /accounts` | lead | Lists accounts by `id`, with `name`, `role`, `has_token` and `token_issued_by`. That's the account that issued the current token, or null if there's none or it wasn't recorded |
| `POST /accounts/:id/token` | lead | Issues a token, which ends the account's last one. Account 1 gets 409, since its only token is `ADMIN_TOKEN` |
| `DELETE /accounts/:id/token` | lead | Ends the account's token, if it has one, and leaves its team and tickets alone. Account 1 gets 409 |

An agent's id is their account's, and they can reach only themselves and their own tickets. They can also read and list a ticket that waits for them by name, but get 409 for changing it until they hold it. A list or a history takes `limit`, which is 1 to 100 and is 100 if it's left out, and `after`, which is the last page's `next`. There's a `next` only when more follow. Send an `Idempotency-Key` header with a ticket, a transfer or a reopening, so that a retry within a day doesn't do it twice. A team takes in a burst of 300 tickets without holding up the others. In a larger burst, its tickets may get 503 with `Retry-After`. On four cores, other teams' tickets are meanwhile answered within a second, whatever their size and whichever rule they match, if the rules have in all:
- at most 100,000 bytes of different texts after `contains`, which turn up at most 400,000 times in one ticket
- at most 200 `like`s, with at most 2,000 bytes of patterns
- at most 5 comparisons with a field on their right, such as `body contains subject`

Rules past those limits still work, but another team's ticket may wait until most of the burst has been tried against them.

A condition is about `channel`, `sender`, `subject`, `body` and `priority`. It can use `=`, `!=`, `<`, `<=`, `>`, `>=`, `in (…)`, `contains`, `starts_with` and `like`, joined by `and`, `or` and `not`. Text goes in quotes, and `true` matches every ticket. `contains`, `starts_with` and `like` ignore case in every script, by Unicode's simple case folding, so accents still count and "ß" isn't "ss". The other comparisons are exact.

    sender like "%@example.com" and not (channel = "web" or priority in (0, 1))

Saving gets 400 if any part of a condition compares `channel` by `=`, `!=` or `in` with a text other than "mail" or "web", or compares anything with `null`. No other kind of rule that can't match is looked for, so `priority > 3 and priority < 2` is saved. Rules of those two kinds that were saved earlier are still shown and tried, and have to be corrected before the list is saved again.

## What's proved, and what's tested
Below, an agent *may take* a ticket if they're named for it, or if nobody is named and they haven't handed it back.

**Proved about routing:**
- A new ticket is added for the team of the first rule that matches it, or for triage if none does. "First" goes by the rules' positions, whatever order the database returns them in. That also holds when the server uses rules that it has already parsed. Whether a condition matches a ticket is only tested.

**Proved of every change to a team,** including any that's added later:
- It puts no agent over their capacity, gives no ticket to an offline agent, and gives no open ticket to a second agent.
- Each ticket that it hands out goes to the first agent in line who is online, has room and may take it. That agent then holds it, and no other ticket becomes open.
- It lists everyone who was skipped for a ticket, once each and in the line's order, with a true reason.
- An agent who receives a ticket goes to the back of the line, a newcomer starts there, and nobody else's place changes.
- An open ticket stays with its agent, unless it's being closed or transferred, or they leave the team.

**Proved about queues and agents:**
- A queue is served up to 20 tickets at a time, and those are handed out in order. None of them is left while an agent who may take it is online and has room, and nobody gets one while an earlier one that they may take is left. That they're the oldest tickets that someone can take is only tested.
- The reason given for a wait is true of the agents who may take the ticket. For "older tickets first", it's proved that one of them has room, and only tested that older tickets are waiting.
- Adding, changing or removing an agent sets just what was asked, and leaves the other agents alone.
- A team refuses only these: an agent it already has, a 201st agent, a change to an agent it doesn't have, a capacity below what the agent holds, and closing a ticket that isn't open. A route's own refusals, such as 403, are only tested.

**Proved about transfers:**
- A transfer names just the agent who was asked for, if any. That the ticket reaches the team that was asked for is only tested.
- A transfer keeps the ticket's hand-backs, but ends them all if it leaves its team, and ends that of an agent who is named. That they outlast a close, a reopening or a removal is only tested.
- Straight after a transfer within a team, the agent who held the ticket may not take it.
- A closed ticket is refused, and so is a transfer that changes nothing. The other refusals, including a hand-back that leaves nobody to take the ticket, are only tested.

**Where all of these proofs stop.** They cover what's decided from the rules, the team and the ticket once those have been read, and some suppose that nobody in the team was already over capacity. The work around each decision is only tested: locking and reading the right rows, passing on the request's values and who may take the ticket, and saving the result in the team, the ticket and its history.

**Checked at run time:** The database refuses a ticket that isn't with exactly one agent or in exactly one queue, an open ticket that isn't counted against its agent, a ticket that's with an agent who handed it back, and one that waits for an agent outside its team. It also refuses any change to a ticket's status, team, agent or named agent that isn't followed by an event of its own, whichever route or job makes it. Capacities are checked again whenever a team is saved.

**Only tested:**
- Queues drain, oldest ticket first, even after a crash or a lost reply. The simulation tries a sample of the possible faults.
- Tickets that nobody can take hold up no others. They're still read past, which adds about 0.1 s to each change for 200,000 of them.
- A long queue slows neither its own team nor another, even beside two million closed tickets.
- A transfer happens whole and once, even beside a crash, a close, a removal or another transfer.
- A ticket is reopened whole and once, only by a lead or its own agent, and keeps its text, age, history and hand-backs. It's named for the agent who had it, if they're still in its team. From there it's handed out like any other, so the proofs about teams cover that.
- A history has every move once, in order, with the right rule, version, reason and account. Its pages give each event once, even while more are added. The database only checks that each later move has an event, and not what that says, or that a new ticket has one.
- A burst for one team is taken in once, and doesn't hold up another team. The rules have to be within the limits above.
- The tokens that work are just those that `GET /accounts` says exist, and one that's ended or replaced stays ended. It issues no other, even by a request that was already under way.
- Who may see and change what, and that no reply to another agent or an intake account gives away what a ticket says. Whoever hands one in is told where it went. Ids count up, so the number of tickets isn't secret.

The tests compare tickets, lines and histories with a plain model over random steps, and run the ordered queries on rows that are stored backwards. The scripts in test/ run two real copies. They race them, check the histories that they leave, and try bursts and the largest rules, ticket and team. Run them with `stet test --thorough --scripts`, since the largest burst is too much for an unoptimized build. test/rows_read.py counts the rows that each kind of work reads beside a backlog or a long history, and test/long_rules.py times the longest rules. The scripts in slow/ are run by hand, and try the largest team, backlog, rules and history.
