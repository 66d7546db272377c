# Reviews

## 2027-01-07, of 8e33228
Two minor bugs, both under heavy use. I saw no ticket lost, doubled or given to the wrong agent.

**Tried,** on the built program with Postgres, on four cores:
- About 90 conditions and odd values, the largest rules and tickets, and 20 requests as a stranger, an intake account and another agent.
- 24 callers making 45,000 random changes through two copies, while copies were killed and connections cut. Replaying the histories gave every ticket's state, each accepted move once, and no ticket ahead of an older one. The queues drained, also after a kill during a drain.
- Repeated and reused keys, a token ended during a request, and reopening a ticket that the build before reopenings had closed.
- Bursts of new tickets, closes and reopenings, the largest team, and 2 million closed tickets.

### Bugs
**1. A burst holds up another team's ticket for over a second, with rules and tickets well below the largest.**
- Input: two teams. The first rule is `subject = "Q"`, for one of them, and the last is `true`, for the other. Between them are 100 rules that don't match, each with 20 parts (600 characters), as in `body contains "refund 7" or body contains "invoice 7" or …`. Send 300 tickets at once, each with 50,000 bytes of plain English. Then, 50 ms later, send one with that body and the subject "Q".
- Right answer: 201 for "Q" within a second. Rule 8 in NOTES.md excepts only "the largest rules and tickets together", and these are half of each limit or so.
- What it did: "Q" took 1.36 to 1.46 s in three runs, and takes 0.01 s alone. All 300 got 201. With 198 rules of 28 parts, bodies of just 2,000 bytes gave 1.05 to 1.24 s. With 50 rules of 10 parts it stayed under a second.

**2. A very long history can't be read at all.**
- Input: a team of 200 agents. One of them closes and reopens their ticket 8,000 times, which took under five minutes. A lead then asks for `GET /tickets/:id/history`.
- Right answer: the history, or a way to read it in parts. The ticket allows reopening "any number of times", and by rule 6 a lead can see why each ticket went where it did.
- What it did: 500, "this needs more CPU time than a request's limit of 250 ms: ask for less at a time", on five reads of five. `?limit=10` gets the same. At 7,000 some reads failed, and in another run it still worked at 6,000. Nobody would do this by hand, but a looping client could, and so could an agent who wants to hide a ticket's history.

### For the owner to decide
README.md or NOTES.md allows each of these, and each could hurt a user.
- **A reopened ticket can wait while a colleague is idle.** A is full, and reopens a ticket. The reply is 200 with `waiting`, and A then gets 404 for reading it or reopening it again. It still waited once B had nothing to do. Only a lead can see it. This is the first open question in NOTES.md.
- **A removed agent can put old tickets ahead of live ones.** After `DELETE /agents/:id`, the agent reopened all 50 of their closed tickets. The next agent with room got one of those, and not the customer who was already waiting. Ending the token is a separate step.
- **Text that looks the same can miss a rule, and go to triage.** `subject contains "café"` misses a "café" whose accent is a separate character. `sender = "kim@example.com"` misses "Kim@Example.com", and README.md's `sender like "%@example.com"` misses "Kim <kim@example.com>".
- **A mail with a NUL in its body is refused,** with 400 and "a value is invalid", which names no field. It's lost unless the gateway cleans it up and sends it again.
- **A copy from before reopenings still runs beside a new one,** and gives 500 for a reopened ticket's history. README.md says to stop it, but nothing checks that.
