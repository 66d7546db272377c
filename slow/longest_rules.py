#!/usr/bin/env python3
"""Sends bursts under the longest rules that README.md says hold up no other team, on four cores.

    stet build && PORT=8090 PROGRAM=tmp/main kit/bin/with-database slow/longest_rules.py

The database has to be empty.
"""
import concurrent.futures
import pathlib
import sys
import threading
import time

sys.path.insert(0, str(pathlib.Path(__file__).parent.parent / "test"))
from long_rules import kinds_of_rules, letters, longest_rules
from two_servers import add_team, call, mail, run, set_rules_by_team, submit


def at_every_limit():
    likes = [" or ".join(['subject like "%aaaaaaab%"'] * 20)] * 10
    fields = ["body contains sender"] * 5
    everywhere = [f'not body contains "{"a" * size}"' for size in range(1, 5)]
    keywords = longest_rules(lambda: f'body contains "{letters("a", "z", 24)}"')[:179]
    return "every limit", likes + fields + everywhere + keywords, "a" * 1000, "a" * 100_000


def the_last_team_is_served_during_a_burst():
    for name, conditions, subject, body in [*kinds_of_rules(), at_every_limit()]:
        (busy, _), (quiet, _) = add_team(name, [0]), add_team(f"beside {name}", [0])
        set_rules_by_team([(each, busy) for each in conditions] + [
            ('channel = "web"', quiet), ("true", busy),
        ])

        slowest, form = 0, {**mail(subject, body), "channel": "web"}
        start = threading.Barrier(301)

        def send_with_the_rest():
            start.wait()
            return submit(subject=subject, body=body)

        with concurrent.futures.ThreadPoolExecutor(300) as pool:
            burst = [pool.submit(send_with_the_rest) for _ in range(300)]
            start.wait()
            while not all(each.done() for each in burst):
                began = time.monotonic()
                assert call("POST", "/tickets", form)["team_id"] == quiet
                slowest = max(slowest, time.monotonic() - began)

        print(f"{name}: a ticket took up to {slowest:.2f} s", flush=True)
        assert all(each.result()["team_id"] == busy for each in burst) and slowest < 1


run([the_last_team_is_served_during_a_burst])
