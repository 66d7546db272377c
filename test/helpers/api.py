"""The requests that many checks make."""
import json

from .servers import TOKEN, call, pages, send


def add_team(name, capacities):
    team = call("POST", "/teams", {"name": name})["id"]
    agents = [call("POST", "/accounts", {"name": name, "role": "agent"})["id"] for _ in capacities]
    for agent, capacity in zip(agents, capacities):
        call("POST", f"/teams/{team}/agents", {"account_id": agent, "capacity": capacity})
    return team, agents


def set_rules_by_team(pairs):
    rules = [{"name": "a rule", "condition": each, "team_id": team} for each, team in pairs]
    call("PUT", "/rules", {"version": call("GET", "/rules")["version"], "rules": rules})


def set_rules(conditions, team):
    set_rules_by_team([(each, team) for each in conditions])


def mail(subject, body=""):
    return {"channel": "mail", "sender": "kim@example.com", "subject": subject, "body": body}


def submit(server=0, subject="Help", body=""):
    return call("POST", "/tickets", mail(subject, body), server)


def transfer(id, server=0, **destination):
    return send("POST", f"/tickets/{id}/transfer", {"reason": "Not ours", **destination}, server)[0]


def tickets(team, status):
    query = f"team_id={team}&status={status}"
    return [ticket for page in pages("/tickets", query) for ticket in page["items"]]


def history(path):
    return [event for page in pages(f"{path}/history") for event in page["events"]]


def replace_token(id, token=TOKEN, server=0):
    """Returns the new token, or none if the request got 401."""
    reply, text = send("POST", f"/accounts/{id}/token", server=server, token=token)
    assert reply.status in (201, 401), (reply.status, text)
    return json.loads(text).get("token")
