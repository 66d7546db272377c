import keys
import server/scenarios { Reply }
import ./scene { add_account, lead, mail, ticket_ids, with_server }

with scenarios
with Keys, keys.KeyChecks = scene.server_keys()

test "an intake account hands in tickets, and can't read them" {
  with_server(() => {
    form = add_account("form", "intake").client
    sent = `{"channel":"web","sender":"kim","subject":"Hi","body":"Où est ma commande?"}`
    expect form.post("/tickets", sent).status() == 201
    expect form.get("/tickets/1").status() == 403 and form.get("/tickets").status() == 403

    ticket = lead().get("/tickets/1")
    expect ticket.text_at("channel") == "web" and ticket.text_at("sender") == "kim"
    expect ticket.text_at("subject") == "Hi" and ticket.text_at("body") == "Où est ma commande?"
    expect ticket.int_at("priority") == 0
  })
}

test "a malformed ticket is refused" {
  with_server(() => {
    for sent in [
      `{"channel":"fax","sender":"kim","subject":"Hi"}`,
      `{"channel":"web","sender":"","subject":"Hi"}`,
      `{"channel":"web","sender":"kim","subject":"\u0000"}`,
      `{"channel":"web","sender":"kim","subject":"Hi","priority":1.5}`,
      mail("x".repeat(1001)),
    ] {
      expect lead().post("/tickets", sent).status() == 400
    }

    expect ticket_ids(lead()).is_empty()
  })
}

fn submit_with(sender: Str, body: Str, priority: Str) -> Reply {
  lead().post(
    "/tickets",
    """
      \{"channel":"mail","sender":"{sender}","subject":"Help","body":"{body}","priority":{priority}}
      """,
  )
}

test "a sender and a body are limited in bytes, and a priority to 64 bits" {
  (sender, body, priority) = ("é".repeat(160), "é".repeat(50_000), "9223372036854775807")
  with_server(() => {
    expect submit_with(sender, body, priority).status() == 201
    shown = lead().get("/tickets/1")
    expect shown.text_at("sender") == sender and shown.text_at("body") == body
    expect shown.json_at("priority") == priority

    for (field, refused) in [
      ("sender", submit_with(sender + "a", body, priority)),
      ("body", submit_with(sender, body + "a", priority)),
      ("priority", submit_with(sender, body, "9223372036854775808")),
    ] {
      expect refused.status() == 400 and refused.text_at("field") == field
    }
  })
}

test "a ticket keeps the priority that it was routed by, and is listed under its agent alone" {
  with_server(() => {
    team = scene.only_team()
    agents = ["ann", "bo", "cy"].map(name => scene.add_agent(name, team, 1))
    for priority in [7, -2, 0] { _ = scene.submit("Help", priority) }

    expect lead().get("/tickets/1").int_at("priority") == 7
    expect lead().get("/tickets").int_at("items.1.priority") == -2
    expect ticket_ids(lead(), "agent_id={agents[1].id}") == [2]
    expect ticket_ids(agents[0].client, "agent_id={agents[1].id}").is_empty()
  })
}

test "a team's queue is listed and paged like any other tickets" {
  with_server(() => {
    team = scene.only_team()
    ann = scene.add_agent("ann", team, 1)
    for priority in 0..5 { _ = scene.submit("Help {priority}", priority) }
    _ = scene.transfer(3, :agent(ann.id))

    next = lead().get("/tickets?limit=2").text_at("next")
    for paging in ["", "limit=2", "limit=2&after={next}"] {
      expect lead().get("/tickets?status=waiting&team_id={team}&{paging}").body
        == lead().get("/tickets?status=waiting&{paging}").body
    }

    expect ticket_ids(lead(), "status=waiting&team_id={team}&after={next}") == [3, 4, 5]
    expect ticket_ids(ann.client, "status=waiting&team_id={team}") == [3]
    for client in [lead(), ann.client] {
      expect ticket_ids(client, "status=waiting&team_id={team}&agent_id={ann.id}").is_empty()
      expect ticket_ids(client, "status=waiting&team_id={team + 1}").is_empty()
    }
  })
}
