// Leads add accounts, and hand out and end their tokens.
import error
import json { Json }
import sql { Row }
import server/auth
import server/db { Page, Tx }
import server/http { Created }
import server/owned
import server/row
import server/verbs { Verbs }
import ./access { Identity, Lead, Role }
import ./names { Name }

pub fn add_routes(edit router: http.Router<Identity>) {
  router.change("POST /accounts", add_account)
  router.read("GET /accounts", list_accounts)
  router.change("DELETE /accounts/:id/token", end_token)

  // A token is never stored, so a retry can't be sent the same one. It gets a new one.
  router.change("POST /accounts/:id/token", replace_token, key: :ignored)
}

data NewAccount is Json { name: Name, role: Role }
data Added is Json, Row { id: Int }

fn add_account(lead: Lead, edit tx: Tx, new: NewAccount) -> Created<Added> {
  Created(row.required(tx.execute_one<Added>("""
    insert into {access.accounts(lead)} (name, role) values ({new.name}, {new.role})
    returning *
    """)))
}

data Account is Row { id: Int, name: Text, role: Role, has_token: Bool, token_issued_by: Int? }
Account is Json { writes_null = true }

fn list_accounts(lead: Lead, paging: owned.Wanted<100>) -> Page<Account> {
  rows: sql.Rows<Account> = """
    select id, name, role, token_issued_by,
      (token_hash is not null or id = {access.admin_id}) as has_token
    from {access.accounts(lead)}
    """

  db.page<Account>(rows, "id", paging.page())
}

// The account's last token stops working. `must_change` fails with 404 if no row matches.
fn replace_token(lead: Lead, edit tx: Tx, id: Int) -> http.Response {
  check_not_admin(id)
  issuer = access.account_id(lead)

  // The lock keeps the issuer's own token from changing after it's checked. Both rows are locked in
  // one order, so that two leads who issue each other's don't deadlock.
  _ = tx.all<Int>("""
    select id from {access.accounts(lead)} where id in ({issuer}, {id})
    order by id for no key update
    """)

  if tx.one<Int>("select id from {access.account_with_same_token(lead)}") is none {
    fail error.new(401, "your token has been ended")
  }

  token = auth.new_token()
  tx.must_change("""
    update {access.accounts(lead)}
    set token_hash = {token.hash}, token_issued_by = {issuer} where id = {id}
    """)

  http.json_with_token(201, "token", token)
}

fn end_token(lead: Lead, edit tx: Tx, id: Int) {
  check_not_admin(id)
  tx.must_change(
    "update {access.accounts(lead)} set token_hash = null, token_issued_by = null where id = {id}"
  )
}

fn check_not_admin(id: Int) {
  if id == access.admin_id {
    fail error.conflict("change ADMIN_TOKEN to replace this token", code: "token_is_a_setting")
  }
}
