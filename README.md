# Shared Inbox Router

This is an HTTP service for a support lead who runs one inbox for several teams. It decides which team and which agent gets each ticket, and records why.

The lead keeps an ordered list of rules. The first rule that matches a ticket picks its team, and a ticket that matches none goes to triage. A team's agents get tickets in turn. An agent who is offline or at capacity is skipped, but keeps their place in line. If nobody has room, the ticket waits in the team's queue until someone does.

## Try it
You need Stet, Postgres 14 or later, and curl. Start the server, which makes a development database for itself:

```sh
export ADMIN_TOKEN=[REDACTED]
stet run
```

When it's ready, open another shell. Add a billing team, give it one agent who can hold one ticket, and send it the urgent refunds:

```sh
api() { curl -s -H "Authorization: Bearer [REDACTED]" "127.0.0.1:8080$@"; echo; }

api /teams --json '{"name": "billing"}'
api /accounts --json '{"name": "Ann", "role": "agent"}'
api /teams/1/agents --json '{"account_id": 2, "capacity": 1}'
api /rules -X PUT --json '{"version": 0, "rules": [{"name": "urgent refunds", "team_id": 1,
  "condition": "priority >= 3 and subject contains \"refund\""}]}'
```

Now hand in two tickets:

```sh
ticket='{"channel": "mail", "sender": "kim@example.com", "subject": "Refund?", "priority": 3}'
api /tickets --json "$ticket"
api /tickets --json "$ticket"
```

Ann gets the first, and the second waits because she's full:

```json
{"id":1,"status":"open","team_id":1,"agent_id":2}
{"id":2,"status":"waiting","team_id":1,"agent_id":null}
```

Close the first, and she gets the second. Its history shows the rule that matched, why it waited and who got it:

```sh
api /tickets/1/close -X POST
sleep 1
api /tickets/2/history
```

## Writing rules
A rule has a `name`, a `condition` and a `team_id`. A condition asks about a ticket's `channel`, `sender`, `subject`, `body` and `priority`:

    sender like "%@example.com" and not (channel = "web" or priority in (0, 1))

- Join comparisons with `and`, `or` and `not`, and put text in quotes. The condition `true` matches every ticket.
- `=`, `!=`, `<`, `<=`, `>`, `>=` and `in (…)` are exact.
- `contains`, `starts_with` and `like` ignore case in every script, but accents still count.
- In a `like`, `%` stands for any run of characters, even an empty one, and `_` stands for exactly one. Neither can be escaped, so `"no_reply@%"` also matches "no-reply@x.org". Use `contains` or `starts_with` to look for those two characters.

To change the rules, read them with `GET /rules`, edit the list, and send it back with `PUT /rules`. You get 409 if someone else has saved a newer `version` meanwhile.

## The API
Every route but `GET /healthz` needs a bearer token. An account's role is `lead`, `agent`, or `intake` for a mail gateway or a web form. `ADMIN_TOKEN` is the token of account 1, the first lead. An agent's id is their account's, and they can reach only themselves, their own tickets and those that wait for them by name.

| Route | Who | What it does |
|-|-|-|
| `POST /tickets` | any role | Hands in a ticket |
| `GET /tickets` | agent, lead | Lists tickets, oldest first |
| `GET /tickets/:id` | agent, lead | Shows a ticket with its body |
| `POST /tickets/:id/close` | agent, lead | Closes an open ticket |
| `POST /tickets/:id/reopen` | agent, lead | Reopens a ticket for the agent who had it |
| `POST /tickets/:id/transfer` | agent, lead | Moves a ticket to a team, an agent or triage |
| `POST /tickets/:id/send` | lead | Sends a ticket from triage to `team_id` |
| `GET /tickets/:id/history` | lead | Says why a ticket went where it did |
| `GET /rules`, `GET /rules/:version` | lead | Shows the rules, now or as they were |
| `PUT /rules` | lead | Replaces the rules |
| `POST /teams` | lead | Adds a team by `name` |
| `GET /teams` | agent, lead | Lists the teams' ids and names |
| `GET /teams/:id` | lead | Shows its agents and their loads, next in turn first |
| `POST /teams/:id/agents` | lead | Adds `account_id` with a `capacity` |
| `PATCH /agents/:id` | agent, lead | Sets `is_online`, or for a lead also `capacity` |
| `DELETE /agents/:id` | lead | Removes an agent, and queues their open tickets |
| `POST /accounts` | lead | Adds an account by `name` and `role` |
| `GET /accounts` | lead | Lists accounts, and who issued their tokens |
| `POST /accounts/:id/token` | lead | Issues a token, which ends the last one |
| `DELETE /accounts/:id/token` | lead | Ends the account's token |

**New tickets.** A ticket has a `channel` of `mail` or `web`, a `sender` and a `subject`. It may also have a `body` and a `priority`.

**Lists.** Narrow a list of tickets by `team_id`, `agent_id` or `status`, which is `triage`, `waiting`, `open` or `closed`. Lists and histories come in pages of 100, or of a smaller `limit`. If more follow, a page has a `next`, which you pass as `after`.

**Transfers.** Give a `reason`, and exactly one of `team_id`, `agent_id` and `"triage": true`. Only a lead can name an agent, and the ticket then waits for that agent alone. Transferring an open ticket to its own team *hands it back*, so that its agent doesn't get it again.

**Retries.** Send an `Idempotency-Key` header with a ticket, a transfer or a reopening. A retry from the same account within a day then doesn't do it twice.

## Running it in production
Build it with `stet release`. Set `DATABASE_URL` to the database, and `ADMIN_TOKEN` to a secret of at least 16 bytes. `HOST` and `PORT` say where it listens, and `HOSTS` lists the names that it answers to.

Any number of copies can share one database. Before the first transfer or reopening, stop any copy that's older than that feature. It couldn't show such a ticket's history, and one from before transfers could also fail on its queue.

A team takes in a burst of 300 tickets. In a larger burst, some may get 503 with `Retry-After`. On four cores, other teams' tickets are meanwhile answered within a second, if all of the rules together have:
- at most 100,000 bytes of different texts after `contains`, which turn up at most 400,000 times in one ticket
- at most 200 `like`s, with at most 2,000 bytes of patterns
- at most 5 comparisons with a field on their right, such as `body contains subject`

Longer rules still work, but another team's ticket may then wait for most of the burst.

## What's proved, and what's only tested
Below, an agent *may take* a ticket if they're named for it, or if nobody is named and they haven't handed it back. An agent is *free* if they're online and have room.

### Proved
- A new ticket is added for the team of the first rule that matches it, or for triage if none does.
- No change to a team puts an agent over capacity, gives a ticket to an offline agent, or gives an open ticket to a second agent.
- Each ticket that's handed out goes to the first free agent in line who may take it. Everyone who was skipped is listed in order, with a true reason.
- An agent goes to the back of the line when they join or receive a ticket, and nobody else moves.
- An open ticket stays with its agent until it's closed or transferred, or they leave the team.
- A queue is served in batches of up to 20, each in order. None of a batch is left while a free agent may take it.
- The reason given for a wait is true of the agents who may take the ticket. For "older tickets first", it's only proved that one of them is free.
- Adding, changing or removing an agent sets just what was asked. A team refuses only an agent it already has or a 201st, a change to one it doesn't have, a capacity below what they hold, and closing a ticket that isn't open.
- A transfer names just the agent who was asked for. It ends a hand-back only if the ticket leaves its team or that agent is named. Straight after a transfer within a team, the agent who held the ticket may not take it.
- A transfer is refused if the ticket is closed, or if nothing would change.

These proofs cover what's decided once the rules, the team and the ticket have been read. Some of them suppose that nobody was already over capacity.

### Checked as it runs
The database refuses a ticket that isn't with exactly one agent or in exactly one queue. It also refuses an open ticket that isn't counted against its agent, one that's with an agent who handed it back, and one that waits for an agent outside its team. Each move of an existing ticket has to have an event of its own. Capacities are checked again whenever a team is saved.

### Only tested
- A condition matches the tickets that it should.
- The work around each proved decision is right. It locks and reads the right rows, passes on the request's values and who may take the ticket, and saves the result.
- A batch has the oldest tickets that someone can take, and a ticket that's said to wait for older ones really does. Queues drain even after a crash or a lost reply.
- A transfer reaches the team that was asked for, and its other refusals are right. A hand-back outlasts a close, a reopening or a removal.
- A transfer or a reopening happens whole and once, even beside a crash or another request. A reopened ticket is as it was, and is named for the right agent.
- A history has every move once and in order, with the right rule, reason and account.
- Bursts and long queues hold up no other team, and tickets that nobody can take hold up no others.
- Each caller sees and changes only what they may, and a token that was ended stays ended.

## Checking it
```sh
stet prove --thorough
stet test --thorough --scripts
```

The tests compare the server with a plain model over random steps, and simulate a sample of the possible crashes and lost replies. The scripts in test/ run two real copies, with races, bursts and the largest inputs. They need the optimized build that `--thorough` makes. The scripts in slow/ take longer, and each says how to run it by hand.

[NOTES.md](NOTES.md) has the finer rules and the limits, and [AGENTS.md](AGENTS.md) says how to change the code.
