#!/usr/bin/env python3
"""Checks that a burst for one team is taken in once, and holds up no other team."""
from helpers.api import add_team, mail, tickets
from helpers.bulk import add_full_team
from helpers.load import burst_beside_another_team, check_honest_burst, swap_open_tickets
from helpers.samples import english
from helpers.servers import at_once, eventually, run_on_every_core, send


def a_burst_is_taken_in_and_holds_up_no_other_team():
    check_honest_burst(add_full_team("flooded", 100, 50)[0])


def a_larger_burst_is_taken_in_once_by_retrying():
    busy, _ = add_full_team("swamped", 20, 50)
    subjects = [f"{busy}-{n}" for n in range(600)]
    for reply in burst_beside_another_team(busy, subjects):
        assert reply.status == 201 or (reply.status == 503 and reply.getheader("retry-after"))

    retries = at_once(lambda each: send("POST", "/tickets", mail(each), key=each)[0], subjects)
    assert all(reply.status == 201 for reply in retries)
    assert sorted(each["subject"] for each in tickets(busy, "waiting")) == sorted(subjects)


def transfers_cross_during_a_burst():
    teams = [add_full_team(name, 5, 10)[0] for name in ["billing", "tech"]]
    subjects = [f"{teams[0]}-{n}" for n in range(300)]
    replies = burst_beside_another_team(
        teams[0], subjects, meanwhile=lambda: swap_open_tickets(teams, 50)
    )
    assert [reply.status for reply in replies] == [201] * 300
    eventually(lambda: [len(tickets(team, "open")) for team in teams] == [50, 50])
    assert [len(tickets(team, "waiting")) for team in teams] == [300, 0]


def a_burst_that_is_slow_to_judge_holds_up_no_small_ticket():
    searches = " or ".join(["body contains sender"] * 33)
    check_honest_burst(add_team("verbose", [0])[0], "some text " * 10_000, [searches] * 198)


def a_burst_under_long_rules_holds_up_no_ticket_of_its_size():
    parts = [f'body contains "{["refund", "invoice"][n % 2]} {70 + n}"' for n in range(150 * 25)]
    conditions = [" or ".join(parts[at:at + 25]) for at in range(0, len(parts), 25)]
    body = english(50_000)
    check_honest_burst(add_team("thorny", [0])[0], body, conditions, quiet_body=body)


run_on_every_core([
    a_burst_is_taken_in_and_holds_up_no_other_team,
    a_larger_burst_is_taken_in_once_by_retrying,
    transfers_cross_during_a_burst,
    a_burst_that_is_slow_to_judge_holds_up_no_small_ticket,
    a_burst_under_long_rules_holds_up_no_ticket_of_its_size,
])
