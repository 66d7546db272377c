#!/usr/bin/env python3
"""Reopens a ticket 8,000 times in a team of 200, and reads its history. That takes minutes.

    stet build && PORT=8090 PROGRAM=tmp/main kit/bin/with-database slow/longest_history.py

The database has to be empty.
"""
import pathlib
import sys
import time

sys.path.insert(0, str(pathlib.Path(__file__).parent.parent / "test"))
from helpers.api import add_team, set_rules, submit
from helpers.servers import call, pages, run


def a_very_long_history_is_read_in_pages():
    set_rules(["true"], add_team("patient", [1] * 200)[0])
    path = f"/tickets/{[submit() for _ in range(200)][-1]['id']}"
    for _ in range(8000):
        call("POST", f"{path}/close")
        call("POST", f"{path}/reopen")

    names, slowest, began = [], 0, time.monotonic()
    for page in pages(f"{path}/history"):
        slowest = max(slowest, time.monotonic() - began)
        names += [each["event"] for each in page["events"]]
        began = time.monotonic()

    print(f"a page took up to {slowest:.2f} s", flush=True)
    assert names == ["matched_rule", "assigned"] + ["closed", "reopened", "assigned"] * 8000
    assert slowest < 1


run([a_very_long_history_is_read_in_pages])
