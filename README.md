# Shared Inbox Router

An HTTP service on Postgres that routes support tickets. The first rule that matches a ticket picks its team, and a ticket that none matches goes to triage. A team's agents get tickets in turn. One who is offline or at capacity is skipped and stays at the front of the line. If nobody has room, the ticket waits in the team's queue, which drains in the background. Any number of copies can share one database.

## Running it
Postgres 14 or later has to be installed. This serves http://127.0.0.1:8080, on a development database:

    export ADMIN_TOKEN=$(openssl rand -hex 16)
    stet run

`stet release` builds it for production, where `DATABASE_URL` names the database. `HOST` and `PORT` say where it listens, and `HOSTS` lists the names that it answers to.

`ADMIN_TOKEN` is the first lead's token. In another shell that has it:

    api() { curl -s -H "Authorization: Bearer $ADMIN_TOKEN" "127.0.0.1:8080$@"; echo; }

    api /teams --json '{"name": "billing"}'
    api /accounts --json '{"name": "Ann", "role": "agent"}'
    api /teams/1/agents --json '{"account_id": 2, "capacity": 1}'
    api /rules -X PUT --json '{"version": 0, "rules": [{"name": "urgent refunds", "team_id": 1,
      "condition": "priority >= 3 and subject contains \"refund\""}]}'

    ticket='{"channel": "mail", "sender": "kim@example.com", "subject": "Refund?", "priority": 3}'
    api /tickets --json "$ticket"    # goes to Ann
    api /tickets --json "$ticket"    # waits, since she's full
    api /tickets/1/close -X POST
    sleep 1; api /tickets/2/history  # the rule that matched, why it waited, and who got it

## The API
Every route but `GET /healthz` needs a bearer token. An account's role is `lead`, `agent`, or `intake` for a mail gateway or a web form.

| Route | Who | What it does |
|-|-|-|
| `POST /tickets` | any role | Takes `channel` (`mail` or `web`), `sender`, `subject`, and optionally `body` and `priority`. Says where the ticket went |
| `GET /tickets` | agent, lead | Lists tickets, oldest first. Narrow it by `status` (`triage`, `waiting`, `open` or `closed`), `team_id` and `agent_id` |
| `GET /tickets/:id` | agent, lead | Shows a ticket, with its body |
| `POST /tickets/:id/close` | agent, lead | Closes an open ticket |
| `POST /tickets/:id/send` | lead | Sends a ticket from triage to `team_id` |
| `GET /tickets/:id/history` | lead | Says why it went where it did: the rule and the rules' version, why it waited, who was skipped and why |
| `GET /rules`, `GET /rules/:version` | lead | Shows the rules, now or as they were |
| `PUT /rules` | lead | Replaces the ordered `rules`, each with a `name`, a `condition` and a `team_id`. Gets 409 unless `version` is the current one |
| `POST /teams`, `GET /teams` | lead | Adds a team by `name`, or lists them |
| `GET /teams/:id` | lead | Shows its agents and their loads, beginning with the one whose turn it is |
| `POST /teams/:id/agents` | lead | Adds `account_id` to the team, with a `capacity` and optionally `is_online` |
| `PATCH /agents/:id` | agent, lead | Sets `is_online`. A lead can also set `capacity` |
| `DELETE /agents/:id` | lead | Takes an agent out of their team, and returns their open tickets to its queue |
| `POST /accounts` | lead | Adds an account, with a `name` and a `role` |
| `POST /accounts/:id/token` | lead | Issues a token, which ends the account's last one |

An agent's id is their account's, and they can reach only themselves and their own tickets. A list takes `limit`, up to 100, and `after`, which is the last page's `next`. Send an `Idempotency-Key` header with a ticket, so that a retry within a day doesn't add it twice.

A condition is about `channel`, `sender`, `subject`, `body` and `priority`. It can use `=`, `!=`, `<`, `<=`, `>`, `>=`, `in (…)`, `contains`, `starts_with` and `like`, joined by `and`, `or` and `not`. Text goes in quotes, and `true` matches every ticket. `contains`, `starts_with` and `like` ignore the case of ASCII letters, and the others don't.

    sender like "%@example.com" and not (channel = "web" or priority in (0, 1))

## What's proved, and what's tested
**Proved:**
- The rule that's picked is the first whose condition matches, and none is picked only if none matches. Reading the saved rules, and what a condition means, are only tested.
- No change to a team puts an agent over their capacity, gives a ticket to an offline agent, or gives an open ticket to a second agent.
- An agent who receives a ticket goes behind those who didn't, and nobody else's place in the line changes.
- A ticket that's offered to a team goes to the first agent in line who is online and has room, and to nobody only if there's no such agent.
- A batch of waiting tickets is handed out from its front, until it's done or nobody has room. That the batch has the queue's oldest tickets is only tested.

The proofs about teams cover a team as it's loaded into memory. Locking, loading and saving it are only tested.

**Checked at run time:** The database refuses a ticket that isn't with exactly one agent or in exactly one queue, and an open ticket that isn't counted against its agent. Capacities are checked again whenever a team is saved.

**Only tested:** that queues drain, even after a crash or a lost reply; that a history is right; and who may see and change what. The tests also compare the server with a plain model over random steps, and test/two_servers.py races two real copies and tries the largest rules, ticket and team.
