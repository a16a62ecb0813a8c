// The people who work in the shop. Managers add them, and hand out their tokens.
import error
import json { Json }
import sql { Row }
import server/auth
import server/db { Page, Tx }
import server/http { Created, SignedIn, Staff }
import server/row
import server/row_ids { Id }
import ./access { Accounts, Bearer, Issuer, Manager, Role }
import ./names { Name }
import ./routes { Paging }

pub fn add_routes(edit router: http.Router<Bearer>) {
  routes.read(edit router, "GET /me", show_own_account)
  routes.read(edit router, "GET /accounts", list_accounts)
  routes.change(edit router, "POST /accounts", add_account)

  // A token is never stored, so a retry can't be sent the same one. It gets a new one.
  routes.change(edit router, "POST /accounts/:id/token", replace_token, key: :ignored)
  routes.change(edit router, "DELETE /accounts/:id/token", revoke_token)
}

data Account is Json, Row { id: Id<Accounts>, name: Text, role: Role }

fn show_own_account(caller: SignedIn<Bearer>) -> Account {
  row.required(db.one<Account>("select * from {access.own_account(caller)}"))
}

fn list_accounts(manager: Staff<Bearer>, paging: Paging) -> Page<Account> {
  db.page<Account>(access.accounts(manager), "id", paging.page())
}

data NewAccount is Json { name: Name, role: Role }

fn add_account(manager: Manager, edit tx: Tx, new: NewAccount) -> Created<Account> {
  Created(row.required(tx.execute_one<Account>("""
    insert into {access.accounts_for_manager(manager)} (name, role) values ({new.name}, {new.role})
    returning *
    """)))
}

// A stored token for the admin would outlast a change of ADMIN_TOKEN, and revoking one wouldn't
// stop ADMIN_TOKEN from working.
fn refuse_admin(id: Int) {
  if id == access.admin_id {
    fail error.conflict("The admin's token is the setting ADMIN_TOKEN.", code: "admin_token")
  }
}

// The account's last token stops working.
fn replace_token(issuer: Issuer, edit tx: Tx, id: Int) -> http.Response {
  refuse_admin(id)
  token = auth.new_token()
  accounts = access.accounts_for_manager(issuer.manager)
  tx.must_change("update {accounts} set token_hash = {token.hash} where id = {id}")
  http.json_with_token(201, "token", token)
}

fn revoke_token(issuer: Issuer, edit tx: Tx, id: Int) {
  refuse_admin(id)
  accounts = access.accounts_for_manager(issuer.manager)
  tx.must_change("update {accounts} set token_hash = null where id = {id}")
}
