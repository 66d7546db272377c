#!/usr/bin/env python3
"""Makes each kind of change to the largest team, and serves a team that has a long backlog."""
from helpers.api import add_team, set_rules, submit, tickets
from helpers.bulk import add_backlog, add_largest_team, add_reserved_backlog
from helpers.servers import call, eventually, run


def the_largest_team_fills_up_and_drains():
    team, agents = add_largest_team("huge", room=1)
    set_rules(["true"], team)

    last = submit()
    assert last["agent_id"] == agents[-1]
    assert len(call("GET", f"/tickets/{last['id']}/history")["events"][1]["skipped"]) == 199

    queued = submit()
    assert queued["status"] == "waiting"
    call("POST", f"/tickets/{last['id']}/close")
    eventually(lambda: call("GET", f"/tickets/{queued['id']}")["agent_id"] == agents[-1])

    call("DELETE", f"/agents/{agents[0]}")
    assert len(tickets(team, "waiting")) == 100
    call("POST", f"/teams/{team}/agents", {"account_id": agents[0], "capacity": 100})
    eventually(lambda: not tickets(team, "waiting"))


def the_largest_team_takes_changes_while_it_drains():
    team, agents = add_largest_team("draining", room=100)
    set_rules(['subject = "Direct"'], team)
    in_triage = submit()["id"]
    held = call("GET", f"/tickets?agent_id={agents[0]}")["items"][0]["id"]

    for change in [
        lambda: call("POST", f"/tickets/{in_triage}/send", {"team_id": team}),
        lambda: submit(subject="Direct"),
        lambda: call("POST", f"/tickets/{held}/close"),
        lambda: call("PATCH", f"/agents/{agents[1]}", {"is_online": False}),
    ]:
        add_backlog(team, 20)
        change()
        eventually(lambda: not tickets(team, "waiting"))

    assert call("GET", f"/tickets/{in_triage}")["agent_id"] == agents[-1]


def the_largest_teams_take_transfers():
    (first, firsts), (second, seconds) = [add_largest_team(name, room=1) for name in ["a", "b"]]
    id = call("GET", f"/tickets?agent_id={firsts[0]}")["items"][0]["id"]
    reason = "\N{INBOX TRAY}" * 500
    for destination, holder in [
        ({"team_id": first}, firsts[-1]),
        ({"agent_id": seconds[-1]}, seconds[-1]),
        ({"agent_id": seconds[0]}, None),
        ({"team_id": first}, firsts[0]),
        ({"triage": True}, None),
    ]:
        moved = call("POST", f"/tickets/{id}/transfer", {"reason": reason, **destination})
        assert moved["agent_id"] == holder, (destination, moved)

    assert call("GET", f"/tickets/{id}")["transfer_reason"] == reason


def a_backlog_that_nobody_can_take_holds_up_no_ticket():
    team, (away, here) = add_team("reserved", [1, 1])
    call("PATCH", f"/agents/{away}", {"is_online": False})
    set_rules(["true"], team)
    add_reserved_backlog(team, 20_000, away, here)

    first, second = submit(), submit()
    assert (first["agent_id"], second["status"]) == (here, "waiting")
    call("POST", f"/tickets/{first['id']}/close")
    eventually(lambda: call("GET", f"/tickets/{second['id']}")["agent_id"] == here, seconds=1)

    call("DELETE", f"/agents/{away}")
    call("POST", f"/tickets/{second['id']}/close")
    eventually(lambda: call("GET", f"/tickets/{first['id'] - 19_999}")["agent_id"] == here)


def the_largest_team_reopens_the_largest_ticket():
    team, agents = add_largest_team("thorough", room=1)
    set_rules(["true"], team)
    path = f"/tickets/{submit(subject='a' * 1000, body='a' * 100_000)['id']}"
    shown = call("GET", path)
    call("POST", f"{path}/close")
    assert call("POST", f"{path}/reopen")["agent_id"] == agents[-1]

    call("POST", f"{path}/close")
    newer = submit()["id"]
    add_backlog(team, 20_000)
    assert call("POST", f"{path}/reopen")["status"] == "waiting"
    call("POST", f"/tickets/{newer}/close")
    eventually(lambda: call("GET", path) == shown)


run([
    the_largest_team_fills_up_and_drains,
    the_largest_team_takes_changes_while_it_drains,
    the_largest_teams_take_transfers,
    a_backlog_that_nobody_can_take_holds_up_no_ticket,
    the_largest_team_reopens_the_largest_ticket,
])
