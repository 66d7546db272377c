# Reviews

## 2027-01-07, of 60812f3
Two bugs: a replaced token can take its account back, and a very large backlog slows every team. I saw no ticket lost, doubled or sent to the wrong team.

**Tried,** on the built program with Postgres 15, on four cores, where the review below didn't look:
- Replacing a token, and not only deleting it, during a request.
- 2,000 random conditions on 8,000 tickets against a separate model, conditions around the deepest nesting, extreme numbers, broken Unicode and odd paging.
- Bursts for triage, for 30 teams, for two teams at once, of fully escaped bodies, and in Russian and Chinese.
- Races through two copies: one account joining two teams, four saves of the rules, and 30 tickets with one key.
- A team locked for 50 s, a copy frozen during a drain, and long queues for named agents in the largest team.
- A large backlog together with many closed tickets.

### Bugs
**1. A lead's token that has been replaced can still issue a token, so whoever stole it keeps the account.**
- Input: account 2 is a lead with the token T. With T, begin `POST /accounts/2/token` with `Content-Length: 2`, and send only `{`. The admin now calls `POST /accounts/2/token`, and gets the token N. From then on, new requests with T get 401. Then send the `}`.
- Right answer: 401, and N goes on working. README.md says that issuing a token "ends the account's last one". By NOTES.md an ended token never works again (rule 9), and a request already sent may finish "unless it's to issue a token".
- What it did: 201, with a new token that works as a lead. N then got 401, so the rightful lead is locked out, though the admin was told 201.
- The same happens if the admin deletes the token and then issues one, and T can issue another lead's token this way too. A request that was held for 2 s worked, and one held for 8 s timed out.
- No held request is needed. A client that kept replacing its own token in a loop outlived the admin's `POST` in 67 tries of 100. Against `DELETE` alone it was 0 of 100.

**2. One team's very large backlog makes every team about 100 times slower, and most of a burst is refused.**
- Input: two teams of 10 agents, each with a million closed tickets. The first is full, and has 200,000 newer tickets waiting. The second has room and an empty queue. I added the closed, open and waiting tickets by SQL, as test/two_servers.py does, and ran `vacuum analyze ticket`. Send 300 small tickets at once for the first team, and meanwhile single ones for the second. There are two short rules.
- Right answer: 201 for all 300, and the second team's within a second (rule 8). README.md puts the cost of 200,000 waiting tickets at about 0.1 s, and that's for ones that have to be read past.
- What it did: after two minutes, 120 had got 201, and 180 got 503. The second team's tickets took up to 1.35 s. In a burst for the second team, which has no backlog, 202 of 300 got 503. With no burst, one ticket for either team took 1.0 s, against 0.01 s with no backlog.
- It comes on suddenly: with 100,000 waiting, a ticket took 0.01 to 0.04 s. With a million closed tickets in all and 200,000 waiting, it took about 0.5 s, and a burst was all taken in, in 93 s. It takes an old database and a flood, such as a mail loop.

### For the owner to decide
README.md or NOTES.md allows each of these, and each could hurt a user.
- **A lead who is leaving can hide a second account's origin.** Lead 2 adds lead 3 and issues its token, and 3 then replaces its own. `GET /accounts` now says that 3 issued it, and nothing there points to 2. It still works once 2's token is ended.
- **A mail with an empty sender, as a bounce has, or a body over 100,000 bytes, gets 400.** It reaches neither a team nor triage, unless the gateway changes it and sends it again.
- **An agent can transfer a ticket to a team that has no agents.** It gets 200 and waits there, where only a lead can see it, though a hand-back that leaves nobody to take it is refused.
- **Spam in triage can't be closed** (409). A lead has to get it to an agent first, which takes that agent's turn.
- **`_` in a `like` matches any character, and README.md doesn't say so.** `sender like "no_reply@%"` also takes "no-reply@x.org".

## 2027-01-07, of 8e33228
Two minor bugs, both under heavy use. I saw no ticket lost, doubled or given to the wrong agent.

**Tried,** on the built program with Postgres, on four cores:
- About 90 conditions and odd values, the largest rules and tickets, and 20 requests as a stranger, an intake account and another agent.
- 24 callers making 45,000 random changes through two copies, while copies were killed and connections cut. Replaying the histories gave every ticket's state, each accepted move once, and no ticket ahead of an older one. The queues drained, also after a kill during a drain.
- Repeated and reused keys, a token ended during a request, and reopening a ticket that the build before reopenings had closed.
- Bursts of new tickets, closes and reopenings, the largest team, and 2 million closed tickets.

### Bugs
**1. A burst holds up another team's ticket for over a second, with rules and tickets well below the largest.**
- Input: two teams. The first rule is `subject = "Q"`, for one of them, and the last is `true`, for the other. Between them are 100 rules that don't match, each with 20 parts (600 characters), as in `body contains "refund 7" or body contains "invoice 7" or …`. Send 300 tickets at once, each with 50,000 bytes of plain English. Then, 50 ms later, send one with that body and the subject "Q".
- Right answer: 201 for "Q" within a second. Rule 8 in NOTES.md excepts only "the largest rules and tickets together", and these are half of each limit or so.
- What it did: "Q" took 1.36 to 1.46 s in three runs, and takes 0.01 s alone. All 300 got 201. With 198 rules of 28 parts, bodies of just 2,000 bytes gave 1.05 to 1.24 s. With 50 rules of 10 parts it stayed under a second.

**2. A very long history can't be read at all.**
- Input: a team of 200 agents. One of them closes and reopens their ticket 8,000 times, which took under five minutes. A lead then asks for `GET /tickets/:id/history`.
- Right answer: the history, or a way to read it in parts. The ticket allows reopening "any number of times", and by rule 6 a lead can see why each ticket went where it did.
- What it did: 500, "this needs more CPU time than a request's limit of 250 ms: ask for less at a time", on five reads of five. `?limit=10` gets the same. At 7,000 some reads failed, and in another run it still worked at 6,000. Nobody would do this by hand, but a looping client could, and so could an agent who wants to hide a ticket's history.

### For the owner to decide
README.md or NOTES.md allows each of these, and each could hurt a user.
- **A reopened ticket can wait while a colleague is idle.** A is full, and reopens a ticket. The reply is 200 with `waiting`, and A then gets 404 for reading it or reopening it again. It still waited once B had nothing to do. Only a lead can see it. This is the first open question in NOTES.md.
- **A removed agent can put old tickets ahead of live ones.** After `DELETE /agents/:id`, the agent reopened all 50 of their closed tickets. The next agent with room got one of those, and not the customer who was already waiting. Ending the token is a separate step.
- **Text that looks the same can miss a rule, and go to triage.** `subject contains "café"` misses a "café" whose accent is a separate character. `sender = "kim@example.com"` misses "Kim@Example.com", and README.md's `sender like "%@example.com"` misses "Kim <kim@example.com>".
- **A mail with a NUL in its body is refused,** with 400 and "a value is invalid", which names no field. It's lost unless the gateway cleans it up and sends it again.
- **A copy from before reopenings still runs beside a new one,** and gives 500 for a reopened ticket's history. README.md says to stop it, but nothing checks that.
