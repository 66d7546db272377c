#!/usr/bin/env python3
"""Checks that the longest rules of each kind add little to the largest ticket that meets none.

A ticket's team isn't known until it's judged, so it may wait for a whole burst to be. For that to
take under a second on four cores, each of the 300 can have about 13 ms.
"""
import random
import time

from two_servers import add_team, english, run, set_rules, submit

rng = random.Random(1)


def letters(first, last, size):
    return "".join(chr(rng.randint(ord(first), ord(last))) for _ in range(size))


def longest_rules(make_part):
    """Returns 198 conditions, each with as many parts as fit."""
    def condition():
        text = make_part()
        while len(longer := f"{text} or {make_part()}") <= 1000:
            text = longer
        return text

    return [condition() for _ in range(198)]


def kinds_of_rules():
    """Each has a name, conditions, and a subject and a body that meet none of them."""
    prose, pairs = english(100_000), "ab" * 50_000
    for name, make_part, body in [
        ("phrases", lambda: f'body contains "the invoice {letters("0", "9", 4)}"', prose),
        ("common words", lambda: f'not body contains "{rng.choice(prose[:60].split())}"', prose),
        ("near misses", lambda: f'body contains "ababab{letters("c", "z", 3)}"', pairs),
        ("subjects", lambda: f'subject contains "ababab{letters("c", "z", 3)}"', pairs),
        ("beginnings", lambda: f'body starts_with "{letters("0", "9", 4)}"', prose),
        ("empty texts", lambda: 'not body contains ""', prose),
        ("exact texts", lambda: f'body = "{letters("a", "z", 4)}" or priority = 1', prose),
        ("Russian", lambda: f'body contains "{letters("А", "я", 5)}ё"', letters("А", "я", 50_000)),
        ("Chinese", lambda: f'body contains "{letters("一", "龥", 2)}。"', letters("一", "龥", 33_333)),
    ]:
        yield name, longest_rules(make_part), body[:1000], body


def least_time(team, conditions, subject, body):
    """The least of several tries, since other scripts share the machine."""
    set_rules([*conditions, "true"], team)
    times = []
    for _ in range(20):
        began = time.monotonic()
        submit(subject=subject, body=body)
        times.append(time.monotonic() - began)

    return min(times)


def long_rules_add_little_to_a_ticket():
    team, _ = add_team("wordy", [0])
    added = {
        name: least_time(team, conditions, *ticket) - least_time(team, [], *ticket)
        for name, conditions, *ticket in kinds_of_rules()
    }

    print("ms added:", {name: round(each * 1000, 1) for name, each in added.items()})
    assert max(added.values()) < 4 / 300


if __name__ == "__main__":
    run([long_rules_add_little_to_a_ticket])
