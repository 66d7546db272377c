#!/usr/bin/env python3
"""Races callers against each other through two copies of the server."""
import concurrent.futures
import datetime
import re
import threading
import time

from helpers.api import (
    add_team, history, replace_token, set_rules, set_rules_by_team, submit, tickets,
)
from helpers.bulk import add_full_team
from helpers.load import swap_open_tickets
from helpers.servers import TOKEN, at_once, call, eventually, run_on_every_core, send


def check_history(ticket):
    events = history(f"/tickets/{ticket['id']}")
    expected = {
        "waiting": "matched_rule queued",
        "open": "matched_rule (queued )?assigned",
        "closed": "matched_rule (queued )?assigned closed",
    }[ticket["status"]]
    assert re.fullmatch(expected, " ".join(each["event"] for each in events)), (ticket, events)
    assert all(each["agent_id"] == ticket["agent_id"] for each in events if "agent_id" in each)

    times = [datetime.datetime.fromisoformat(each["at"]) for each in events]
    assert times == sorted(times), (ticket, events)


def works(token):
    return send("GET", "/teams", token=token)[0].status == 200


def racing_callers_keep_turns_and_capacities():
    team, agents = add_team("racing", [10] * 5)
    set_rules(["true"], team)
    ids = sorted(ticket["id"] for ticket in at_once(submit, range(200)))
    assert [(each["id"], each["agent_id"]) for each in tickets(team, "open")] == list(
        zip(ids, agents * 10)
    )

    # Closes race with arrivals and with both servers' drains.
    for start in range(0, 150, 50):
        def close_and_submit(id):
            call("POST", f"/tickets/{id}/close", server=id)
            assert all(each["open_tickets"] <= 10 for each in call("GET", f"/teams/{team}")["line"])
            return submit(id + 1)["id"]

        ids += sorted(at_once(close_and_submit, ids[start:start + 50]))
        eventually(lambda: [each["id"] for each in tickets(team, "open")] == ids[start + 50:][:50])

    assert [each["id"] for each in tickets(team, "waiting")] == ids[200:]
    for status in ["waiting", "open", "closed"]:
        at_once(check_history, tickets(team, status))


def a_history_never_goes_back_in_time():
    """A request may wait for the team's lock, and then hand out a ticket that came meanwhile."""
    team, agents = add_team("busy", [1] * 8)
    set_rules(["true"], team)

    def submit_and_close(server):
        path = f"/tickets/{submit(server)['id']}"
        eventually(lambda: call("GET", path)["status"] == "open")
        call("POST", f"{path}/close", server=server)

    at_once(submit_and_close, range(300))
    at_once(check_history, tickets(team, "closed"))


def transfers_get_through_teams_that_are_never_idle():
    teams = [add_full_team(name, 20, 50)[0] for name in ["east", "west"]]
    set_rules_by_team([(f'subject = "{team}"', team) for team in teams])
    is_over = threading.Event()

    def keep_busy(n):
        while not is_over.is_set():
            submit(n, subject=str(teams[n // 2 % 2]))

    with concurrent.futures.ThreadPoolExecutor(16) as pool:
        senders = [pool.submit(keep_busy, n) for n in range(16)]
        try:
            swap_open_tickets(teams, 20)
        finally:
            is_over.set()
        for each in senders:
            each.result()


def two_copies_reopen_a_ticket_once():
    team, (ann, _, _) = add_team("reopening", [3] * 3)
    set_rules(["true"], team)
    path = f"/tickets/{submit()['id']}"
    tokens = [call("POST", f"/accounts/{ann}/token")["token"], TOKEN]
    start = threading.Barrier(2)

    def reopen(server):
        start.wait()
        return send("POST", f"{path}/reopen", server=server, token=tokens[server])[0].status

    winners = []
    for _ in range(50):
        call("POST", f"{path}/close")
        statuses = at_once(reopen, range(2))
        assert sorted(statuses) == [200, 409]
        winners.append([ann, 1][statuses.index(200)])
        last = call("GET", f"/teams/{team}")["line"][-1]
        assert (last["id"], last["open_tickets"]) == (ann, 1)

    events = history(path)[2:]
    assert [each["event"] for each in events] == ["closed", "reopened", "assigned"] * 50
    assert [each["by_account"] for each in events[1::3]] == winners


def two_copies_replace_a_token_once():
    lee = call("POST", "/accounts", {"name": "lee", "role": "lead"})["id"]
    token = replace_token(lee)
    start = threading.Barrier(2)

    def replace(server):
        start.wait()
        return replace_token(lee, token, server)

    for _ in range(50):
        [token] = filter(None, at_once(replace, range(2)))
        assert works(token)


def a_thief_who_keeps_replacing_a_token_loses_it():
    lee = call("POST", "/accounts", {"name": "lee", "role": "lead"})["id"]

    def keep_replacing(stolen):
        while len(stolen) < 1000 and (token := replace_token(lee, stolen[-1], len(stolen))):
            stolen.append(token)

    for n in range(100):
        stolen = [replace_token(lee)]
        thief = threading.Thread(target=keep_replacing, args=[stolen])
        thief.start()
        time.sleep(n % 10 / 1000)
        rightful = replace_token(lee, server=n)
        thief.join()
        assert works(rightful) and not any(map(works, stolen))


run_on_every_core([
    racing_callers_keep_turns_and_capacities,
    a_history_never_goes_back_in_time,
    transfers_get_through_teams_that_are_never_idle,
    two_copies_reopen_a_ticket_once,
    two_copies_replace_a_token_once,
    a_thief_who_keeps_replacing_a_token_loses_it,
])
