# Shared Inbox Router

An HTTP service on Postgres that routes support tickets to teams by ordered rules, and to each team's agents in turn.
