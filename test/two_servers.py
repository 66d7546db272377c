#!/usr/bin/env python3
"""Runs two copies of the built server on one database, with races and the largest inputs."""
import concurrent.futures
import datetime
import http.client
import json
import os
import random
import re
import secrets
import subprocess
import threading
import time

TOKEN = secrets.token_hex(16)
PORTS = [int(os.environ["PORT"]), int(os.environ["PORT"]) + 1]


def send(method, path, body=None, server=0, key=None, token=TOKEN):
    connection = http.client.HTTPConnection("127.0.0.1", PORTS[server % 2], timeout=180)
    headers = {"authorization": f"Bearer {token}", "content-type": "application/json"}
    if key is not None:
        headers["idempotency-key"] = key
    connection.request(method, path, None if body is None else json.dumps(body), headers)
    reply = connection.getresponse()
    text = reply.read()
    connection.close()
    return reply, text


def call(method, path, body=None, server=0):
    reply, text = send(method, path, body, server)
    assert reply.status in (200, 201, 204), (method, path, reply.status, text)
    return json.loads(text) if text.startswith(b"{") else None


def eventually(is_done, seconds=60):
    deadline = time.monotonic() + seconds
    while not is_done():
        assert time.monotonic() < deadline, "it didn't happen in time"
        time.sleep(0.05)


def is_up(server):
    try:
        call("GET", "/healthz", server=server)
        return True
    except ConnectionError:
        return False


def at_once(work, items):
    with concurrent.futures.ThreadPoolExecutor(16) as pool:
        return list(pool.map(work, items))


def add_team(name, capacities):
    team = call("POST", "/teams", {"name": name})["id"]
    agents = [call("POST", "/accounts", {"name": name, "role": "agent"})["id"] for _ in capacities]
    for agent, capacity in zip(agents, capacities):
        call("POST", f"/teams/{team}/agents", {"account_id": agent, "capacity": capacity})
    return team, agents


def set_rules_by_team(pairs):
    rules = [{"name": "a rule", "condition": each, "team_id": team} for each, team in pairs]
    call("PUT", "/rules", {"version": call("GET", "/rules")["version"], "rules": rules})


def set_rules(conditions, team):
    set_rules_by_team([(each, team) for each in conditions])


def mail(subject, body=""):
    return {"channel": "mail", "sender": "kim@example.com", "subject": subject, "body": body}


def submit(server=0, subject="Help", body=""):
    return call("POST", "/tickets", mail(subject, body), server)


def tickets(team, status):
    found, after = [], ""
    while after is not None:
        page = call("GET", f"/tickets?team_id={team}&status={status}&after={after}")
        found += page["items"]
        after = page.get("next")
    return found


def history(path):
    found, after = [], ""
    while after is not None:
        page = call("GET", f"{path}/history?after={after}")
        found += page["events"]
        after = page.get("next")
    return found


def check_history(ticket):
    events = history(f"/tickets/{ticket['id']}")
    expected = {
        "waiting": "matched_rule queued",
        "open": "matched_rule (queued )?assigned",
        "closed": "matched_rule (queued )?assigned closed",
    }[ticket["status"]]
    assert re.fullmatch(expected, " ".join(each["event"] for each in events)), (ticket, events)
    assert all(each["agent_id"] == ticket["agent_id"] for each in events if "agent_id" in each)

    times = [datetime.datetime.fromisoformat(each["at"]) for each in events]
    assert times == sorted(times), (ticket, events)


def racing_callers_keep_turns_and_capacities():
    team, agents = add_team("racing", [10] * 5)
    set_rules(["true"], team)
    ids = sorted(ticket["id"] for ticket in at_once(submit, range(200)))
    assert [(each["id"], each["agent_id"]) for each in tickets(team, "open")] == list(
        zip(ids, agents * 10)
    )

    # Closes race with arrivals and with both servers' drains.
    for start in range(0, 150, 50):
        def close_and_submit(id):
            call("POST", f"/tickets/{id}/close", server=id)
            assert all(each["open_tickets"] <= 10 for each in call("GET", f"/teams/{team}")["line"])
            return submit(id + 1)["id"]

        ids += sorted(at_once(close_and_submit, ids[start:start + 50]))
        eventually(lambda: [each["id"] for each in tickets(team, "open")] == ids[start + 50:][:50])

    assert [each["id"] for each in tickets(team, "waiting")] == ids[200:]
    for status in ["waiting", "open", "closed"]:
        at_once(check_history, tickets(team, status))


def a_history_never_goes_back_in_time():
    """A request may wait for the team's lock, and then hand out a ticket that came meanwhile."""
    team, agents = add_team("busy", [1] * 8)
    set_rules(["true"], team)

    def submit_and_close(server):
        path = f"/tickets/{submit(server)['id']}"
        eventually(lambda: call("GET", path)["status"] == "open")
        call("POST", f"{path}/close", server=server)

    at_once(submit_and_close, range(300))
    at_once(check_history, tickets(team, "closed"))


def the_largest_rules_judge_the_largest_ticket():
    team, _ = add_team("wordy", [1])
    tray = "\N{INBOX TRAY}"
    for slow in [
        " or ".join(['body contains "aaaabaaaa"'] * 34),
        " or ".join(['subject like "%_____b%"'] * 37),
        f'subject like "%{tray * 500}b%"',
        f'subject = "{tray * 988}"',
    ]:
        set_rules([slow] * 199 + ["true"], team)
        path = f"/tickets/{submit(subject=tray * 1000, body='a' * 100_000)['id']}"
        assert len(call("GET", path)["body"]) == 100_000
        assert call("GET", f"{path}/history")["events"][0]["rule"]["position"] == 200


def a_ticket_that_is_slow_to_judge_is_taken_in():
    """The body nearly matches everywhere, and each search for the subject has to read it again."""
    team, _ = add_team("patient", [100])
    for part in ['body contains"abababc"', "body contains subject"]:
        set_rules([" or ".join([part] * 38)] * 199 + ["true"], team)
        assert submit(subject="abababc", body="ab" * 50_000)["team_id"] == team


def the_most_varied_keywords_are_all_found():
    """They'd make the searcher's tables far too large, so most are looked for one at a time."""
    team, _ = add_team("varied", [0])
    rng = random.Random(1)
    ranges = [(0x5D, 0x7F), (0x80, 0x800), (0x800, 0xD800), (0x10000, 0x110000)]
    words = ["".join(chr(rng.randrange(*rng.choice(ranges))) for _ in range(984)) for _ in range(200)]
    set_rules([f'body contains "{word}"' for word in words], team)
    for at in [0, 199]:
        path = f"/tickets/{submit(body=english(90_000) + words[at])['id']}"
        assert call("GET", f"{path}/history")["events"][0]["rule"]["position"] == at + 1


def run_sql(statement):
    subprocess.run(["psql", "-q", os.environ["DATABASE_URL"], "-c", statement], check=True)


def add_full_team(name, size, capacity, room=0):
    """Only its last agent has room. Sending the other tickets one by one would take many minutes."""
    team, agents = add_team(name, [capacity] * size)
    run_sql(f"""
        with added as (
          insert into ticket (channel, sender, subject, body, priority, status, team_id, agent_id)
          select 'mail', 'kim', '', '', 0, 'open', team_id, id
          from agent, generate_series(1, {capacity}) n
          where team_id = {team} and (id <> {agents[-1]} or n > {room}) returning *)
        insert into assignment select id, team_id, agent_id from added""")
    return team, agents


def add_largest_team(name, room):
    return add_full_team(name, 200, 100, room)


def add_backlog(team, size):
    """Leaves the team as it is between two batches of a drain, but with no job to race against."""
    run_sql(f"""
        insert into ticket (channel, sender, subject, body, priority, status, team_id)
        select 'mail', 'kim', '', '', 0, 'waiting', {team} from generate_series(1, {size})""")


def add_closed(each):
    """Gives every agent this many closed tickets. The triggers would only make that slow."""
    run_sql(f"""
        alter table ticket disable trigger user;
        insert into ticket (channel, sender, subject, body, priority, status, team_id, agent_id)
        select 'mail', 'kim', '', '', 0, 'closed', team_id, id
        from generate_series(1, {each}) n, agent order by n;
        alter table ticket enable trigger user""")


def the_largest_team_fills_up_and_drains():
    team, agents = add_largest_team("huge", room=1)
    set_rules(["true"], team)

    last = submit()
    assert last["agent_id"] == agents[-1]
    assert len(call("GET", f"/tickets/{last['id']}/history")["events"][1]["skipped"]) == 199

    queued = submit()
    assert queued["status"] == "waiting"
    call("POST", f"/tickets/{last['id']}/close")
    eventually(lambda: call("GET", f"/tickets/{queued['id']}")["agent_id"] == agents[-1])

    call("DELETE", f"/agents/{agents[0]}")
    assert len(tickets(team, "waiting")) == 100
    call("POST", f"/teams/{team}/agents", {"account_id": agents[0], "capacity": 100})
    eventually(lambda: not tickets(team, "waiting"))


def the_largest_team_takes_changes_while_it_drains():
    team, agents = add_largest_team("draining", room=100)
    set_rules(['subject = "Direct"'], team)
    in_triage = submit()["id"]
    held = call("GET", f"/tickets?agent_id={agents[0]}")["items"][0]["id"]

    for change in [
        lambda: call("POST", f"/tickets/{in_triage}/send", {"team_id": team}),
        lambda: submit(subject="Direct"),
        lambda: call("POST", f"/tickets/{held}/close"),
        lambda: call("PATCH", f"/agents/{agents[1]}", {"is_online": False}),
    ]:
        add_backlog(team, 20)
        change()
        eventually(lambda: not tickets(team, "waiting"))

    assert call("GET", f"/tickets/{in_triage}")["agent_id"] == agents[-1]


def burst_beside_another_team(
    busy, subjects, body="", conditions=(), meanwhile=lambda: None, quiet=None, quiet_body=""
):
    """Returns the burst's replies. Each ticket's subject is also its key."""
    quiet = quiet or add_team(f"beside {busy}", [100] * 2)[0]
    for_busy = [(each, busy) for each in [*conditions, "true"]]
    set_rules_by_team([('subject = "Quiet"', quiet), *for_busy])
    start = threading.Barrier(len(subjects) + 1)

    def send_with_the_rest(subject):
        start.wait()
        return send("POST", "/tickets", mail(subject, body), key=subject)[0]

    slowest = 0
    with concurrent.futures.ThreadPoolExecutor(len(subjects) + 1) as pool:
        burst = [pool.submit(send_with_the_rest, subject) for subject in subjects]
        start.wait()
        other_work = pool.submit(meanwhile)
        while not all(each.done() for each in [*burst, other_work]):
            began = time.monotonic()
            assert submit(subject="Quiet", body=quiet_body)["team_id"] == quiet
            slowest = max(slowest, time.monotonic() - began)
            time.sleep(0.05)

    print(f"beside a burst of {len(subjects)}, a ticket took up to {slowest:.2f} s", flush=True)
    assert slowest < 1
    other_work.result()
    return [each.result() for each in burst]


def check_honest_burst(busy, body="", conditions=(), quiet_body=""):
    subjects = [f"{busy}-{n}" for n in range(300)]
    replies = burst_beside_another_team(busy, subjects, body, conditions, quiet_body=quiet_body)
    assert [reply.status for reply in replies] == [201] * 300
    assert sorted(each["subject"] for each in tickets(busy, "waiting")) == sorted(subjects)


def a_burst_is_taken_in_and_holds_up_no_other_team():
    check_honest_burst(add_full_team("flooded", 100, 50)[0])


def a_burst_that_is_slow_to_judge_holds_up_no_small_ticket():
    searches = " or ".join(["body contains sender"] * 33)
    check_honest_burst(add_team("verbose", [0])[0], "some text " * 10_000, [searches] * 198)


def english(size):
    return ("I'd like a refund, since the invoice for my last order was wrong. " * size)[:size]


def a_burst_under_long_rules_holds_up_no_ticket_of_its_size():
    parts = [f'body contains "{["refund", "invoice"][n % 2]} {70 + n}"' for n in range(150 * 25)]
    conditions = [" or ".join(parts[at:at + 25]) for at in range(0, len(parts), 25)]
    body = english(50_000)
    check_honest_burst(add_team("thorny", [0])[0], body, conditions, quiet_body=body)


def a_larger_burst_is_taken_in_once_by_retrying():
    busy, _ = add_full_team("swamped", 20, 50)
    subjects = [f"{busy}-{n}" for n in range(600)]
    for reply in burst_beside_another_team(busy, subjects):
        assert reply.status == 201 or (reply.status == 503 and reply.getheader("retry-after"))

    retries = at_once(lambda each: send("POST", "/tickets", mail(each), key=each)[0], subjects)
    assert all(reply.status == 201 for reply in retries)
    assert sorted(each["subject"] for each in tickets(busy, "waiting")) == sorted(subjects)


def transfer(id, server=0, **destination):
    return send("POST", f"/tickets/{id}/transfer", {"reason": "Not ours", **destination}, server)[0]


def swap_open_tickets(teams, count):
    """Transfers this many of each team's open tickets to the other, all at once."""
    moves = [
        (ticket["id"], other)
        for team, other in [teams, teams[::-1]]
        for ticket in call("GET", f"/tickets?team_id={team}&status=open&limit={count}")["items"]
    ]
    assert len(moves) == count * 2
    began = time.monotonic()
    with concurrent.futures.ThreadPoolExecutor(len(moves)) as pool:
        replies = list(pool.map(lambda move: transfer(move[0], move[0], team_id=move[1]), moves))

    print(f"{len(moves)} transfers took {time.monotonic() - began:.1f} s", flush=True)
    assert [reply.status for reply in replies] == [200] * len(moves)
    for id, team in moves:
        events = call("GET", f"/tickets/{id}/history")["events"]
        assert [each["to_team_id"] for each in events if each["event"] == "transferred"] == [team]
        assert call("GET", f"/tickets/{id}")["team_id"] == team


def transfers_cross_during_a_burst():
    teams = [add_full_team(name, 5, 10)[0] for name in ["billing", "tech"]]
    subjects = [f"{teams[0]}-{n}" for n in range(300)]
    replies = burst_beside_another_team(
        teams[0], subjects, meanwhile=lambda: swap_open_tickets(teams, 50)
    )
    assert [reply.status for reply in replies] == [201] * 300
    eventually(lambda: [len(tickets(team, "open")) for team in teams] == [50, 50])
    assert [len(tickets(team, "waiting")) for team in teams] == [300, 0]


def transfers_get_through_teams_that_are_never_idle():
    teams = [add_full_team(name, 20, 50)[0] for name in ["east", "west"]]
    set_rules_by_team([(f'subject = "{team}"', team) for team in teams])
    is_over = threading.Event()

    def keep_busy(n):
        while not is_over.is_set():
            submit(n, subject=str(teams[n // 2 % 2]))

    with concurrent.futures.ThreadPoolExecutor(16) as pool:
        senders = [pool.submit(keep_busy, n) for n in range(16)]
        try:
            swap_open_tickets(teams, 20)
        finally:
            is_over.set()
        for each in senders:
            each.result()


def the_largest_teams_take_transfers():
    (first, firsts), (second, seconds) = [add_largest_team(name, room=1) for name in ["a", "b"]]
    id = call("GET", f"/tickets?agent_id={firsts[0]}")["items"][0]["id"]
    reason = "\N{INBOX TRAY}" * 500
    for destination, holder in [
        ({"team_id": first}, firsts[-1]),
        ({"agent_id": seconds[-1]}, seconds[-1]),
        ({"agent_id": seconds[0]}, None),
        ({"team_id": first}, firsts[0]),
        ({"triage": True}, None),
    ]:
        moved = call("POST", f"/tickets/{id}/transfer", {"reason": reason, **destination})
        assert moved["agent_id"] == holder, (destination, moved)

    assert call("GET", f"/tickets/{id}")["transfer_reason"] == reason


def add_reserved_backlog(team, size, named, other):
    """Half of it waits for `named`, and `other` has handed back the rest."""
    run_sql(f"""
        insert into ticket (
          channel, sender, subject, body, priority, status, team_id, waits_for, handed_back_by)
        select 'mail', 'kim', '', '', 0, 'waiting', {team}, case when n % 2 = 0 then {named} end,
          case when n % 2 = 0 then array[]::int8[] else array[{other}] end
        from generate_series(1, {size}) n""")


def a_backlog_that_nobody_can_take_holds_up_no_ticket():
    team, (away, here) = add_team("reserved", [1, 1])
    call("PATCH", f"/agents/{away}", {"is_online": False})
    set_rules(["true"], team)
    add_reserved_backlog(team, 20_000, away, here)

    first, second = submit(), submit()
    assert (first["agent_id"], second["status"]) == (here, "waiting")
    call("POST", f"/tickets/{first['id']}/close")
    eventually(lambda: call("GET", f"/tickets/{second['id']}")["agent_id"] == here, seconds=1)

    call("DELETE", f"/agents/{away}")
    call("POST", f"/tickets/{second['id']}/close")
    eventually(lambda: call("GET", f"/tickets/{first['id'] - 19_999}")["agent_id"] == here)


def two_copies_reopen_a_ticket_once():
    team, (ann, _, _) = add_team("reopening", [3] * 3)
    set_rules(["true"], team)
    path = f"/tickets/{submit()['id']}"
    tokens = [call("POST", f"/accounts/{ann}/token")["token"], TOKEN]
    start = threading.Barrier(2)

    def reopen(server):
        start.wait()
        return send("POST", f"{path}/reopen", server=server, token=tokens[server])[0].status

    winners = []
    for _ in range(50):
        call("POST", f"{path}/close")
        statuses = at_once(reopen, range(2))
        assert sorted(statuses) == [200, 409]
        winners.append([ann, 1][statuses.index(200)])
        last = call("GET", f"/teams/{team}")["line"][-1]
        assert (last["id"], last["open_tickets"]) == (ann, 1)

    events = history(path)[2:]
    assert [each["event"] for each in events] == ["closed", "reopened", "assigned"] * 50
    assert [each["by_account"] for each in events[1::3]] == winners


def the_largest_team_reopens_the_largest_ticket():
    team, agents = add_largest_team("thorough", room=1)
    set_rules(["true"], team)
    path = f"/tickets/{submit(subject='a' * 1000, body='a' * 100_000)['id']}"
    shown = call("GET", path)
    call("POST", f"{path}/close")
    assert call("POST", f"{path}/reopen")["agent_id"] == agents[-1]

    call("POST", f"{path}/close")
    newer = submit()["id"]
    add_backlog(team, 20_000)
    assert call("POST", f"{path}/reopen")["status"] == "waiting"
    call("POST", f"/tickets/{newer}/close")
    eventually(lambda: call("GET", path) == shown)


def replace_token(id, token=TOKEN, server=0):
    """Returns the new token, or none if the request got 401."""
    reply, text = send("POST", f"/accounts/{id}/token", server=server, token=token)
    assert reply.status in (201, 401), (reply.status, text)
    return json.loads(text).get("token")


def works(token):
    return send("GET", "/teams", token=token)[0].status == 200


def two_copies_replace_a_token_once():
    lee = call("POST", "/accounts", {"name": "lee", "role": "lead"})["id"]
    token = replace_token(lee)
    start = threading.Barrier(2)

    def replace(server):
        start.wait()
        return replace_token(lee, token, server)

    for _ in range(50):
        [token] = filter(None, at_once(replace, range(2)))
        assert works(token)


def a_thief_who_keeps_replacing_a_token_loses_it():
    lee = call("POST", "/accounts", {"name": "lee", "role": "lead"})["id"]

    def keep_replacing(stolen):
        while len(stolen) < 1000 and (token := replace_token(lee, stolen[-1], len(stolen))):
            stolen.append(token)

    for n in range(100):
        stolen = [replace_token(lee)]
        thief = threading.Thread(target=keep_replacing, args=[stolen])
        thief.start()
        time.sleep(n % 10 / 1000)
        rightful = replace_token(lee, server=n)
        thief.join()
        assert works(rightful) and not any(map(works, stolen))


def run(checks):
    servers = [
        subprocess.Popen(
            [os.environ["PROGRAM"]],
            env={**os.environ, "PORT": str(port), "ADMIN_TOKEN": TOKEN},
            stderr=open(f"server-{port}.log", "w"),
        )
        for port in PORTS
    ]
    try:
        eventually(lambda: is_up(0) and is_up(1))
        for check in checks:
            began = time.monotonic()
            check()
            print(f"{check.__name__}: {time.monotonic() - began:.1f} s", flush=True)
    finally:
        for server in servers:
            server.terminate()
            server.wait()


if __name__ == "__main__":
    run([
        racing_callers_keep_turns_and_capacities,
        a_history_never_goes_back_in_time,
        the_largest_rules_judge_the_largest_ticket,
        a_ticket_that_is_slow_to_judge_is_taken_in,
        the_most_varied_keywords_are_all_found,
        the_largest_team_fills_up_and_drains,
        the_largest_team_takes_changes_while_it_drains,
        a_burst_is_taken_in_and_holds_up_no_other_team,
        a_burst_that_is_slow_to_judge_holds_up_no_small_ticket,
        a_burst_under_long_rules_holds_up_no_ticket_of_its_size,
        a_larger_burst_is_taken_in_once_by_retrying,
        transfers_cross_during_a_burst,
        transfers_get_through_teams_that_are_never_idle,
        the_largest_teams_take_transfers,
        a_backlog_that_nobody_can_take_holds_up_no_ticket,
        two_copies_reopen_a_ticket_once,
        the_largest_team_reopens_the_largest_ticket,
        two_copies_replace_a_token_once,
        a_thief_who_keeps_replacing_a_token_loses_it,
    ])
