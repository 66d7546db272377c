"""Sends many requests at once, and checks how they and other teams' tickets are answered."""
import concurrent.futures
import threading
import time

from .api import add_team, mail, set_rules_by_team, submit, tickets, transfer
from .servers import call, send


def burst_beside(send_other, send_one, items, meanwhile=lambda: None, pause=0.05):
    """Calls `send_one` on all of the items at once, and returns the results.

    Until those and `meanwhile` end, it keeps calling `send_other`, which has a second each time.
    """
    start = threading.Barrier(len(items) + 1)

    def send_with_the_rest(item):
        start.wait()
        return send_one(item)

    slowest = 0
    with concurrent.futures.ThreadPoolExecutor(len(items) + 1) as pool:
        burst = [pool.submit(send_with_the_rest, item) for item in items]
        start.wait()
        other_work = pool.submit(meanwhile)
        while not all(each.done() for each in [*burst, other_work]):
            began = time.monotonic()
            send_other()
            slowest = max(slowest, time.monotonic() - began)
            time.sleep(pause)

    print(f"beside a burst of {len(items)}, a ticket took up to {slowest:.2f} s", flush=True)
    assert slowest < 1
    other_work.result()
    return [each.result() for each in burst]


def burst_beside_another_team(
    busy, subjects, body="", conditions=(), meanwhile=lambda: None, quiet=None, quiet_body=""
):
    """Returns the burst's replies. Each ticket's subject is also its key."""
    quiet = quiet or add_team(f"beside {busy}", [100] * 2)[0]
    for_busy = [(each, busy) for each in [*conditions, "true"]]
    set_rules_by_team([('subject = "Quiet"', quiet), *for_busy])

    def send_quiet():
        assert submit(subject="Quiet", body=quiet_body)["team_id"] == quiet

    def send_busy(subject):
        return send("POST", "/tickets", mail(subject, body), key=subject)[0]

    return burst_beside(send_quiet, send_busy, subjects, meanwhile)


def check_honest_burst(busy, body="", conditions=(), quiet_body=""):
    subjects = [f"{busy}-{n}" for n in range(300)]
    replies = burst_beside_another_team(busy, subjects, body, conditions, quiet_body=quiet_body)
    assert [reply.status for reply in replies] == [201] * 300
    assert sorted(each["subject"] for each in tickets(busy, "waiting")) == sorted(subjects)


def swap_open_tickets(teams, count):
    """Transfers this many of each team's open tickets to the other, all at once."""
    moves = [
        (ticket["id"], other)
        for team, other in [teams, teams[::-1]]
        for ticket in call("GET", f"/tickets?team_id={team}&status=open&limit={count}")["items"]
    ]
    assert len(moves) == count * 2
    began = time.monotonic()
    with concurrent.futures.ThreadPoolExecutor(len(moves)) as pool:
        replies = list(pool.map(lambda move: transfer(move[0], move[0], team_id=move[1]), moves))

    print(f"{len(moves)} transfers took {time.monotonic() - began:.1f} s", flush=True)
    assert [reply.status for reply in replies] == [200] * len(moves)
    for id, team in moves:
        events = call("GET", f"/tickets/{id}/history")["events"]
        assert [each["to_team_id"] for each in events if each["event"] == "transferred"] == [team]
        assert call("GET", f"/tickets/{id}")["team_id"] == team
