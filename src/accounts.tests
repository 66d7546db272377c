import keys
import random
import tasks
import server/scenarios { Reply, TestClient, anonymous, wait }
import server/test_db
import ./scene { lead, ticket_ids, with_server, with_token }

with scenarios
with Keys, keys.KeyChecks = scene.server_keys()

fn issue_token(id: Int, by: TestClient) -> TestClient {
  with_token("account {id}", by.post("/accounts/{id}/token", "").text_at("token"))
}

test "only leads hand out tokens, and a new token ends the last one" {
  with_server(() => {
    ann = scene.add_account("ann", "agent")
    expect anonymous().post("/accounts/{ann.id}/token", "").status() == 401
    expect ann.client.post("/accounts/{ann.id}/token", "").status() == 403
    expect lead().post("/accounts/{ann.id}/token", "").status() == 201
    expect ann.client.post("/accounts/{ann.id}/token", "").status() == 401
  })
}

test "the admin's account isn't issued a token, since that couldn't end ADMIN_TOKEN" {
  with_server(() => {
    refused = scene.add_account("lee", "lead").client.post("/accounts/1/token", "")
    expect refused.status() == 409 and refused.text_at("code") == "token_is_a_setting"
    expect lead().get("/teams").status() == 200
  })
}

test "a lead sees who issued each token, and can end it" {
  with_server(() => {
    lee = scene.add_account("lee", "lead")
    expect lee.client.post("/accounts", `{"name":"max","role":"lead"}`).int_at("id") == 3
    max = issue_token(3, lee.client)

    listed = lead().get("/accounts")
    expect List.filled_by(listed.int_at("items.size"), at => listed.json_at("items.{at}")) == [
      `{"id":1,"name":"admin","role":"lead","has_token":true,"token_issued_by":null}`,
      `{"id":2,"name":"lee","role":"lead","has_token":true,"token_issued_by":1}`,
      `{"id":3,"name":"max","role":"lead","has_token":true,"token_issued_by":2}`,
    ]

    for _ in 0..2 { expect lead().delete("/accounts/3/token").status() == 204 }
    expect max.get("/teams").status() == 401
    expect lead()
        .get("/accounts?after={lead().get("/accounts?limit=2").text_at("next")}")
        .json_at("items")
      == `[{"id":3,"name":"max","role":"lead","has_token":false,"token_issued_by":null}]`

    expect lead().delete("/accounts/1/token").status() == 409
    expect lead().delete("/accounts/99/token").status() == 404
  })
}

test "an agent whose token is ended keeps their team and their tickets" {
  with_server(() => {
    team = scene.only_team()
    ann = scene.add_agent("ann", team, 1)
    _ = scene.submit()
    expect lead().delete("/accounts/{ann.id}/token").status() == 204
    expect scene.line_of(team) == [ann.id]
    expect ticket_ids(issue_token(ann.id, lead()), "status=open") == [1]
  })
}

data Token { account_id: Int, issued_by: Int, client: TestClient, is_ended: Bool = false }

test "the tokens that work are just those that the list shows, whoever issued or ended them" {
  set_time_limit(2m)
  var rng = random.new(each(1, 2))
  with_server(() => {
    for _ in 2..=4 { _ = lead().post("/accounts", `{"name":"lee","role":"lead"}`) }
    var tokens = List<Token>()
    for _ in 0..25 {
      leads = tokens
          .filter(token => not token.is_ended)
          .map(token => (token.account_id, token.client))
        + [(1, lead())]
      (by, client) = leads[rng.below(leads.size)]
      id = 2 + rng.below(3)

      for edit token in tokens {
        if token.account_id == id { token.is_ended = true }
      }

      if rng.below(3) == 0 {
        expect client.delete("/accounts/{id}/token").status() == 204
      } else {
        tokens.push(Token { account_id: id, issued_by: by, client: issue_token(id, client) })
      }

      for token in tokens {
        expect token.client.get("/teams").status() == if token.is_ended { 401 } else { 200 }
      }

      listed = lead().get("/accounts")
      for shown in 2..=4 {
        current = tokens.first_where(token => token.account_id == shown and not token.is_ended)
        issuer = current.map(token => "{token.issued_by}") else "null"
        expect listed.json_at("items.{shown - 1}")
          == "\{\"id\":{shown},\"name\":\"lee\",\"role\":\"lead\",\"has_token\":{current is not none},\"token_issued_by\":{issuer}}"
      }
    }
  })
}

test "a lead can't keep a way in by replacing their token just as it's ended" {
  set_time_limit(2m)
  with_server(() => {
    lee = scene.add_account("lee", "lead")
    (ended, replaced) = simulate(
      only: [],
      () => tasks.all(
        () => lead().delete("/accounts/{lee.id}/token"),
        () => lee.client.post("/accounts/{lee.id}/token", ""),
      ),
    )

    expect ended.status() == 204 and lee.client.get("/teams").status() == 401
    if replaced.status() != 401 {
      expect with_token("lee", replaced.text_at("token")).get("/teams").status() == 401
    }
  })
}

// The server knows who is asking at once, but gets the end of the body only after `meanwhile`.
fn ask_for_token_slowly(id: Int, by: TestClient, meanwhile: fn()) -> Reply {
  (_, reply) = tasks.all(
    () => {
      wait(500ms)
      meanwhile()
    },
    () => by.with_slow_body(1s).post("/accounts/{id}/token", `{}`),
  )

  reply
}

test "a token that is replaced during a request issues no other" {
  (target, is_deleted_first) = (each(2, 3), each(false, true))
  with_server(() => {
    (lee, max) = (scene.add_account("lee", "lead"), scene.add_account("max", "lead"))
    var rightful = lee.client
    held = ask_for_token_slowly(target, lee.client, () => {
      if is_deleted_first { expect lead().delete("/accounts/2/token").status() == 204 }
      rightful = issue_token(2, lead())
    })

    expect held.status() == 401
    expect rightful.get("/teams").status() == 200 and max.client.get("/teams").status() == 200
    expect lead().get("/accounts").int_at("items.1.token_issued_by") == 1
  })
}

// Lee's account is 2, and Max's is 3.
type TokenChange =
  | nothing
  | admin_ends
  | admin_replaces
  | max_replaces
  | lee_replaces
  | max_is_replaced

// `tokens` has the latest that was issued for Lee and for Max, whether or not it still works.
fn TokenChange.make(self, edit tokens: List<TestClient>) {
  (by, id) = match self {
    :nothing => return
    :admin_ends => {
      expect lead().delete("/accounts/2/token").status() == 204
      return
    }
    :admin_replaces => (lead(), 2)
    :max_replaces => (tokens[1], 2)
    :lee_replaces => (tokens[0], 2)
    :max_is_replaced => (lead(), 3)
  }

  if works(by) { tokens[id - 2] = issue_token(id, by) }
}

fn works(client: TestClient) -> Bool { client.get("/teams").status() == 200 }

fn stored_tokens() -> List<List<Text?>> {
  test_db.rows("select token_hash::text, token_issued_by from account order by id")
}

test "a request issues a token just if its own still works, whatever has happened since it began" {
  set_time_limit(2m)
  changes = [each(TokenChange.all), each(TokenChange.all)]
  with_server(() => {
    var tokens = ["lee", "max"].map(name => scene.add_account(name, "lead").client)
    _ = scene.add_account("ann", "agent")

    for target in 2..=4 {
      asker = issue_token(2, lead())
      tokens[0] = asker
      tokens[1] = issue_token(3, lead())
      var still_worked = false, before = stored_tokens()
      held = ask_for_token_slowly(target, asker, () => {
        for change in changes { change.make(edit tokens) }
        still_worked = works(asker)
        before = stored_tokens()
      })

      if still_worked {
        expect works(with_token("new", held.text_at("token")))
      } else {
        expect held.status() == 401 and stored_tokens() == before
      }
    }
  })
}

test "of two requests that end each other's token, one gets a token that works and the other 401" {
  set_time_limit(2m)
  is_one_lead = each(true, false)
  with_server(() => {
    (lee, max) = (scene.add_account("lee", "lead"), scene.add_account("max", "lead"))
    askers = if is_one_lead { [lee, lee] } else { [lee, max] }
    replies = simulate(only: [], () => tasks.map_index(2, i => {
      askers[i].client.post("/accounts/{askers[1 - i].id}/token", "")
    }))

    expect replies.map(reply => reply.status()).sorted() == [201, 401]
    for reply in replies.filter(reply => reply.status() == 201) {
      expect works(with_token("winner", reply.text_at("token")))
    }
  })
}

fn submit_under_one_key(by: TestClient) -> Reply {
  by.with_header("idempotency-key", "k").post("/tickets", scene.mail("Help"))
}

test "an idempotency key is its account's, and outlasts a change of token" {
  with_server(() => {
    (form, other) = (scene.add_account("form", "intake"), scene.add_account("other", "intake"))
    first = submit_under_one_key(form.client)
    expect first.status() == 201

    renewed = issue_token(form.id, lead())
    expect submit_under_one_key(form.client).status() == 401
    again = submit_under_one_key(renewed)
    expect again.status() == 201 and again.body == first.body and ticket_ids(lead()) == [1]
    expect submit_under_one_key(other.client).int_at("id") == 2
  })
}
