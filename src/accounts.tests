import keys
import server/scenarios { TestClient }
import ./scene { lead, ticket_ids, with_server, with_token }

with scenarios
with Keys, keys.KeyChecks = scene.server_keys()

fn issue_token(id: Int, by: TestClient) -> TestClient {
  with_token("account {id}", by.post("/accounts/{id}/token", "").text_at("token"))
}

test "a lead sees who issued each token, and can end it" {
  with_server(() => {
    lee = scene.add_account("lee", "lead")
    expect lee.client.post("/accounts", `{"name":"max","role":"lead"}`).int_at("id") == 3
    max = issue_token(3, lee.client)

    listed = lead().get("/accounts")
    expect List.filled_by(listed.int_at("items.size"), at => listed.json_at("items.{at}")) == [
      `{"id":1,"name":"admin","role":"lead","has_token":true,"token_issued_by":null}`,
      `{"id":2,"name":"lee","role":"lead","has_token":true,"token_issued_by":1}`,
      `{"id":3,"name":"max","role":"lead","has_token":true,"token_issued_by":2}`,
    ]

    for _ in 0..2 { expect lead().delete("/accounts/3/token").status() == 204 }
    expect max.get("/teams").status() == 401
    expect lead()
        .get("/accounts?after={lead().get("/accounts?limit=2").text_at("next")}")
        .json_at("items")
      == `[{"id":3,"name":"max","role":"lead","has_token":false,"token_issued_by":null}]`

    expect lead().delete("/accounts/1/token").status() == 409
    expect lead().delete("/accounts/99/token").status() == 404
  })
}

test "an agent whose token is ended keeps their team and their tickets" {
  with_server(() => {
    team = scene.only_team()
    ann = scene.add_agent("ann", team, 1)
    _ = scene.submit()
    expect lead().delete("/accounts/{ann.id}/token").status() == 204
    expect scene.line_of(team) == [ann.id]
    expect ticket_ids(issue_token(ann.id, lead()), "status=open") == [1]
  })
}
