#!/usr/bin/env python3
"""Sends bursts to two teams with a million closed tickets each, with and without a long queue.

    stet build && PORT=8090 PROGRAM=tmp/main kit/bin/with-database slow/largest_backlog.py

The database has to be empty.
"""
import pathlib
import sys
import time

sys.path.insert(0, str(pathlib.Path(__file__).parent.parent / "test"))
from helpers.api import add_team, set_rules, submit
from helpers.bulk import add_backlog, add_closed, run_sql
from helpers.load import burst_beside_another_team
from helpers.servers import call, eventually, run


def time_burst(busy, quiet):
    began = time.monotonic()
    replies = burst_beside_another_team(busy, [f"{began}-{n}" for n in range(300)], quiet=quiet)
    assert [reply.status for reply in replies] == [201] * 300
    return time.monotonic() - began


def a_backlog_slows_neither_team():
    (full, _), (roomy, _) = add_team("full", [1] * 10), add_team("roomy", [100] * 10)
    add_closed(100_000)
    set_rules(["true"], full)
    held, *_, oldest = [submit() for _ in range(11)]

    times = []
    for backlog in [0, 200_000]:
        add_backlog(full, backlog)
        run_sql("vacuum analyze ticket")
        times.append([time_burst(full, roomy), time_burst(roomy, full)])
        print(f"with {backlog} waiting, bursts took {[round(each, 1) for each in times[-1]]} s")

    assert all(after <= 3 * before for before, after in zip(*times))
    call("POST", f"/tickets/{held['id']}/close")
    eventually(lambda: call("GET", f"/tickets/{oldest['id']}")["agent_id"] == held["agent_id"], 1)


run([a_backlog_slows_neither_team])
