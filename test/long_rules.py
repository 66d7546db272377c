#!/usr/bin/env python3
"""Tries the longest rules of each kind on the largest ticket."""
import random
import time

from helpers.api import add_team, set_rules, submit
from helpers.samples import english, kinds_of_rules
from helpers.servers import call, run_on_every_core


def least_time(team, conditions, subject, body):
    """The least of several tries, since other scripts share the machine."""
    set_rules([*conditions, "true"], team)
    times = []
    for _ in range(20):
        began = time.monotonic()
        submit(subject=subject, body=body)
        times.append(time.monotonic() - began)

    return min(times)


def long_rules_add_little_to_a_ticket():
    """A ticket's team isn't known until it's judged, so it may wait for a whole burst to be.

    For that to take under a second on four cores, each of the 300 can have about 13 ms.
    """
    team, _ = add_team("wordy", [0])
    added = {
        name: least_time(team, conditions, *ticket) - least_time(team, [], *ticket)
        for name, conditions, *ticket in kinds_of_rules()
    }

    print("ms added:", {name: round(each * 1000, 1) for name, each in added.items()})
    assert max(added.values()) < 4 / 300


def the_largest_rules_judge_the_largest_ticket():
    team, _ = add_team("largest", [1])
    tray = "\N{INBOX TRAY}"
    for slow in [
        " or ".join(['body contains "aaaabaaaa"'] * 34),
        " or ".join(['subject like "%_____b%"'] * 37),
        f'subject like "%{tray * 500}b%"',
        f'subject = "{tray * 988}"',
    ]:
        set_rules([slow] * 199 + ["true"], team)
        path = f"/tickets/{submit(subject=tray * 1000, body='a' * 100_000)['id']}"
        assert len(call("GET", path)["body"]) == 100_000
        assert call("GET", f"{path}/history")["events"][0]["rule"]["position"] == 200


def a_ticket_that_is_slow_to_judge_is_taken_in():
    """The body nearly matches everywhere, and each search for the subject has to read it again."""
    team, _ = add_team("patient", [100])
    for part in ['body contains"abababc"', "body contains subject"]:
        set_rules([" or ".join([part] * 38)] * 199 + ["true"], team)
        assert submit(subject="abababc", body="ab" * 50_000)["team_id"] == team


def the_most_varied_keywords_are_all_found():
    """They'd make the searcher's tables far too large, so most are looked for one at a time."""
    team, _ = add_team("varied", [0])
    rng = random.Random(1)
    ranges = [(0x5D, 0x7F), (0x80, 0x800), (0x800, 0xD800), (0x10000, 0x110000)]
    words = ["".join(chr(rng.randrange(*rng.choice(ranges))) for _ in range(984)) for _ in range(200)]
    set_rules([f'body contains "{word}"' for word in words], team)
    for at in [0, 199]:
        path = f"/tickets/{submit(body=english(90_000) + words[at])['id']}"
        assert call("GET", f"{path}/history")["events"][0]["rule"]["position"] == at + 1


run_on_every_core([
    long_rules_add_little_to_a_ticket,
    the_largest_rules_judge_the_largest_ticket,
    a_ticket_that_is_slow_to_judge_is_taken_in,
    the_most_varied_keywords_are_all_found,
])
