#!/usr/bin/env python3
"""Sends bursts under the longest rules that README.md says hold up no other team, on four cores.

    stet build && PORT=8090 PROGRAM=tmp/main kit/bin/with-database slow/longest_rules.py

The database has to be empty.
"""
import pathlib
import sys

sys.path.insert(0, str(pathlib.Path(__file__).parent.parent / "test"))
from helpers.api import add_team, mail, set_rules_by_team, submit
from helpers.load import burst_beside
from helpers.samples import kinds_of_rules, letters, longest_rules
from helpers.servers import call, run


def at_every_limit():
    likes = [" or ".join(['subject like "%aaaaaaab%"'] * 20)] * 10
    fields = ["body contains sender"] * 5
    everywhere = [f'not body contains "{"a" * size}"' for size in range(1, 5)]
    keywords = longest_rules(lambda: f'body contains "{letters("a", "z", 24)}"')[:179]
    return "every limit", likes + fields + everywhere + keywords, "a" * 1000, "a" * 100_000


def the_last_team_is_served_during_a_burst():
    for name, conditions, subject, body in [*kinds_of_rules(), at_every_limit()]:
        (busy, _), (quiet, _) = add_team(name, [0]), add_team(f"beside {name}", [0])
        set_rules_by_team([(each, busy) for each in conditions] + [
            ('channel = "web"', quiet), ("true", busy),
        ])

        def send_form():
            form = {**mail(subject, body), "channel": "web"}
            assert call("POST", "/tickets", form)["team_id"] == quiet

        def send_mail(_):
            assert submit(subject=subject, body=body)["team_id"] == busy

        print(name, end=": ")
        burst_beside(send_form, send_mail, range(300), pause=0)


run([the_last_team_is_served_during_a_burst])
