// Who is calling, and which rows they may reach. Everyone in the shop shares its records, so what
// differs by role is who may write. A statement takes each table from one of these functions.

import json { Json }
import keys
import sql { Row }
import server/auth
import server/http { SignedIn }
import server/tables

// ## Callers

// In order of rank, since the library knows a role by its number. Its `Staff` are the managers.
pub type Role = worker | manager
pub Role is Json
pub Role is Row

// The first migration adds this account, which is a manager's.
const admin_id = 1

// The admin's token is a setting.
pub fn sign_in(request: http.SignInRequest, admin_token: keys.Key) -> auth.SignIn<Text> {
  proof = auth.verify_key("ADMIN_TOKEN", request.bearer(), admin_token) catch e {
    return auth.key_unavailable(e)
  }

  auth.by_proof_lookup(proof, _ => :found("{admin_id}", Int(Role.manager)))
}

// ## Tables

pub type Accounts {}

Accounts is tables.OfMember {
  name = "account"
  member_column = "id"
}

pub fn own_account(caller: SignedIn<Text>) -> sql.Rows<Accounts> {
  Accounts.readable(caller.owner())
}
