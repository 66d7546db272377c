#!/usr/bin/env python3
"""Checks that no request reads more tickets or events for all the others that the database holds.

Postgres counts the rows, so this doesn't depend on the machine's speed. It plans each statement by
its statistics, so those are tried both before and after they've caught up with the tickets.
"""
import os
import subprocess

from helpers.api import add_team, replace_token, set_rules_by_team, submit, transfer
from helpers.bulk import add_backlog, add_closed, run_sql
from helpers.servers import call, eventually, run, send

BACKLOG = 20_000
teams = {}


def ask(query):
    return int(subprocess.check_output(["psql", "-Atc", query, os.environ["DATABASE_URL"]]))


def rows_read(table):
    """A connection's counts are only sure to be in once it has ended."""
    ours = "usename = user and datname = current_database()"
    eventually(lambda: ask(f"select count(*) from pg_stat_activity where {ours}") == 1)
    return ask(f"""
        select seq_tup_read
          + (select sum(idx_tup_read) from pg_stat_user_indexes where relname = '{table}')
        from pg_stat_user_tables where relname = '{table}'""")


def set_up():
    for table in ["ticket", "ticket_event"]:
        run_sql(f"alter table {table} set (autovacuum_enabled = false)")

    for name in ["flooded", "other"]:
        team, agents = add_team(name, [1] * 2)
        teams[team] = agents

    add_closed(25_000)
    set_rules_by_team([(f'subject = "{team}"', team) for team in teams])
    for _ in range(30):
        submit(subject="1")


def held_by(agent):
    return call("GET", f"/tickets?agent_id={agent}&status=open")["items"]


def do_each_kind_of_work():
    for team, (ann, bo) in teams.items():
        token = replace_token(ann)
        while submit(subject=str(team))["status"] == "open":
            pass

        id = held_by(ann)[0]["id"]
        call("POST", f"/tickets/{id}/close")
        eventually(lambda: held_by(ann))
        call("POST", f"/tickets/{id}/reopen")
        for query in ["", "status=waiting", f"status=waiting&team_id={team}", "status=open"]:
            assert send("GET", f"/tickets?{query}", token=token)[0].status == 200

        page = call("GET", f"/tickets?team_id={team}&status=waiting&limit=1")
        call("GET", f"/tickets?team_id={team}&status=waiting&after={page.get('next', '')}")
        call("GET", f"/teams/{team}")
        assert transfer(id, triage=True).status == 200
        call("POST", f"/tickets/{id}/send", {"team_id": team})
        assert transfer(id, agent_id=bo).status == 200

        call("PATCH", f"/agents/{ann}", {"is_online": True})
        call("DELETE", f"/agents/{bo}")
        call("POST", f"/teams/{team}/agents", {"account_id": bo, "capacity": 1})
        eventually(lambda: held_by(bo))


def add_events(ticket, size):
    run_sql(f"""
        insert into ticket_event (ticket_id, event)
        select {ticket}, '{{"event": "closed", "by_account": 1}}' from generate_series(1, {size})""")


def read_histories():
    """Ticket 1's events come before all of ticket 2's, and ticket 3's after them."""
    for ticket in [1, 2, 3]:
        after = ""
        for _ in range(3):
            after = call("GET", f"/tickets/{ticket}/history?after={after}").get("next", "")


def count_rows_read(table, work, changes):
    counts = {}
    for name, change in changes:
        change()
        before = rows_read(table)
        run([work])
        counts[name] = rows_read(table) - before

    print(f"rows of {table} read:", counts)
    assert all(0 < count < BACKLOG for count in counts.values())


run([set_up])
count_rows_read("ticket", do_each_kind_of_work, [
    ("a short queue", lambda: run_sql("analyze ticket")),
    ("a backlog that Postgres hasn't noticed", lambda: add_backlog(1, BACKLOG)),
    ("one that it has", lambda: run_sql("vacuum analyze ticket")),
    ("another behind it", lambda: add_backlog(2, BACKLOG) or run_sql("analyze ticket")),
])
count_rows_read("ticket_event", read_histories, [
    ("short histories", lambda: add_events(1, 150) or run_sql("analyze ticket_event")),
    ("a long one that Postgres hasn't noticed", lambda: add_events(2, BACKLOG)),
    ("another, and it has", lambda: add_events(3, BACKLOG) or run_sql("analyze ticket_event")),
])
