// An admin adds accounts, and hands out their tokens.
import error
import json { Json }
import sql { Row }
import server/auth
import server/db { Page, Tx }
import server/http { Created }
import server/owned
import server/row
import server/verbs { Verbs }
import ./access { Admin, Bearer, Role, first_admin }
import ./branches
import ./names { Code, Name }

pub fn add_routes(edit router: http.Router<Bearer>) {
  router.read("GET /accounts", list_accounts)
  router.change("POST /accounts", add_account)
  router.change("POST /accounts/:id/token", replace_token)
  router.change("DELETE /accounts/:id/token", revoke_token)
}

data Account is Json, Row { id: Int, name: Text, role: Role, site: Text? }

fn list_accounts(admin: Admin, paging: owned.Wanted<200>) -> Page<Account> {
  db.page<Account>(access.accounts(admin), "id", paging.page())
}

data NewAccount is Json { name: Name, role: Role, site: Code? = none }
  where (role is :clerk) == (site is not none), "must have a site for a clerk, and for nobody else"

fn add_account(admin: Admin, edit tx: Tx, new: NewAccount) -> Created<Account> {
  accounts = access.accounts(admin)
  if tx.one<Int>("select id from {accounts} where name = {new.name}") is not none {
    fail error.conflict("An account has that name.", code: "name_taken")
  }

  if new.site is some(site) { branches.check_site(edit tx, site, field: "site") }
  Created(row.required(tx.execute_one<Account>("""
    insert into {accounts} (name, role, site) values ({new.name}, {new.role}, {new.site}) returning *
    """)))
}

// The account's last token stops working. `must_change` fails with 404 if no row matches.
fn replace_token(admin: Admin, edit tx: Tx, id: Int) -> http.Response {
  token = auth.new_token()
  tx.must_change("update {access.accounts(admin)} set token_hash = {token.hash} where id = {id}")
  http.json_with_token(201, "token", token)
}

fn revoke_token(admin: Admin, edit tx: Tx, id: Int) {
  accounts = access.accounts(admin)
  if id == first_admin
      and tx.one<Int>("select id from {accounts} where id = {id} and token_hash is not null")
        is none {
    fail error.conflict(
      "This account signs in with ADMIN_TOKEN. To end that token, the setting has to be changed.",
      code: "set_at_startup",
    )
  }

  tx.must_change("update {accounts} set token_hash = null where id = {id}")
}
