// Who is calling, and which rows they may reach. Everyone in the shop shares its records, so what
// differs by role is who may write. A statement takes each table from one of these functions.

import error
import json { Json }
import keys
import sql { Row }
import server/auth
import server/db { Tx }
import server/http { SignedIn, Staff }
import server/row
import server/row_ids
import server/tables
import server/verbs
import ./stages { Stage }

// ## Callers

// In order of rank, since the library knows a role by its number. Its `Staff` are the managers.
pub type Role = worker | manager
pub Role is Json
pub Role is Row

// The first migration adds this account, which is a manager's.
pub const admin_id = 1

// Whose token a request came with, and its stored hash. The admin's has none.
pub type Bearer { account_id: Int, token_hash: [u8; 32]? }

data TokenOwner is Row { id: Int, role: Role }

// The admin's token is a setting. Every other is stored, as its hash.
pub fn sign_in(request: http.SignInRequest, admin_token: keys.Key) -> auth.SignIn<Bearer> {
  proof = auth.verify_key("ADMIN_TOKEN", request.bearer(), admin_token) catch e {
    return auth.key_unavailable(e)
  }

  if proof is not none {
    return auth.by_proof_lookup_with_id(
      proof,
      _ => :found(Bearer { account_id: admin_id, token_hash: none }, Int(Role.manager)),
      bearer => "{bearer.account_id}",
    )
  }

  auth.by_hash_with_id(request.bearer(), find_bearer, bearer => "{bearer.account_id}")
}

fn find_bearer(take hash: [u8; 32]) -> auth.LookupResult<Bearer> {
  owner = Accounts.whole().find_by_token<TokenOwner>("token_hash", hash) else return :unknown
  :found(Bearer { account_id: owner.id, token_hash: hash }, Int(owner.role))
}

// The callers of the routes that write. Signing in comes before a request's body has arrived, so
// these check the token again, in the transaction. A request needs one to get a table to write to.
// An Employee is anyone who is signed in, whether a worker or a manager.
pub check Employee { by: SignedIn<Bearer> }
pub check Manager { by: Staff<Bearer> }

pub Employee is verbs.Caller<Bearer> {
  checks = ["token"]
  fn admit(take by: SignedIn<Bearer>, _given: (), edit tx: Tx) -> Employee {
    hold_token(edit tx, by)
    Employee { by }
  }
}

pub Manager is verbs.Caller<Bearer> {
  checks = ["token"]
  fn admit(take by: Staff<Bearer>, _given: (), edit tx: Tx) -> Manager {
    hold_token(edit tx, http.caller_of_staff(by))
    Manager { by }
  }
}

// A manager who changes someone's token. These take turns, by a lock on the admin's account, since
// two who held their own tokens and waited for each other's would deadlock.
pub check Issuer { pub readonly manager: Manager }

pub Issuer is verbs.Caller<Bearer> {
  checks = ["token"]
  fn admit(take by: Staff<Bearer>, _given: (), edit tx: Tx) -> Issuer {
    all = Accounts.whole().for_staff(by)
    lock = lock_if_saving(edit tx)
    _ = row.required(tx.one<Int>("select id from {all} where id = {admin_id} {lock}"))
    Issuer { manager: Manager.admit(by, (), edit tx) }
  }
}

// Fails if the token has ended since the request began, and otherwise keeps it from ending until
// the commit. The lock isn't a shared one, or a stream of writes could keep a revocation waiting.
// The admin's token is a setting, so it can't end while the server runs.
pub fn hold_token(edit tx: Tx, caller: SignedIn<Bearer>) {
  hash = caller.id.token_hash else return
  own = Accounts.writable(caller.owner())
  lock = lock_if_saving(edit tx)
  if tx.one<Int>("select id from {own} where token_hash = {hash} {lock}") is none {
    fail error.new(401, "That token has been revoked or replaced.", code: "token_ended")
  }
}

type RowLock {}

// Before the library answers 413, it runs `admit` in a read-only transaction, to see if the caller
// should be refused first. Postgres allows no row lock there, and nothing can be saved either.
fn lock_if_saving(edit tx: Tx) -> sql.Fragment<RowLock> {
  is_read_only = row.required(tx.one<Bool>("select current_setting('transaction_read_only')::bool"))
  if is_read_only { "" } else { "for no key update" }
}

// ## Tables

pub type Accounts {}

Accounts is tables.OfMember {
  name = "account"
  member_column = "id"
}

pub Accounts is row_ids.Table {
  Key = Int
  fn column() -> row_ids.Column { Accounts.whole().ids_in("id") }
}

pub fn own_account(caller: SignedIn<Bearer>) -> sql.Rows<Accounts> {
  Accounts.readable(caller.owner())
}

pub data AccountName is Row { id: Int, name: Text }

// Everyone may see who moved a screen.
pub fn account_names() -> sql.Rows<AccountName> { Accounts.whole().any_owner_read("true") }

pub fn accounts(manager: Staff<Bearer>) -> sql.Rows<Accounts> {
  Accounts.whole().for_staff(manager).read_only()
}

pub fn accounts_for_manager(manager: Manager) -> sql.Writable<Accounts, sql.Everyone> {
  Accounts.whole().for_staff(manager.by)
}

pub type Designs {}
Designs is tables.Shared { name = "design" }

pub Designs is row_ids.Table {
  Key = Int
  fn column() -> row_ids.Column { Designs.whole().ids_in("id") }
}

pub fn designs() -> sql.Rows<Designs> { Designs.rows().read_only() }

pub fn designs_for_manager(_: Manager) -> sql.Writable<Designs, sql.Everyone> { Designs.rows() }

// For startup, which has no caller. package.stet lets only names.stet call this.
pub fn designs_without_keys() -> sql.Writable<Designs, sql.Everyone> {
  Designs.rows().where("match_key is null")
}

// Entering an order and reclaiming a screen take turns by this lock, which lasts until the commit.
// So do changes to a design's colors and to its screens'. Lock a screen before its design.
// It's `for update` so that another program's order takes its turn too, by its foreign key.
// Returns none if there's no such design.
pub fn lock_design(edit tx: Tx, id: Int) -> Int? {
  tx.one<Int>("select id from {Designs.rows()} where id = {id} for update")
}

pub type DesignColors {}

DesignColors is tables.Shared {
  name = "design_color"
  fixed = ["design_id", "name"]
}

pub fn design_colors() -> sql.Rows<DesignColors> { DesignColors.rows().read_only() }

pub fn design_colors_for_manager(_: Manager) -> sql.Writable<DesignColors, sql.Everyone> {
  DesignColors.rows()
}

pub type DryingTimes {}

DryingTimes is tables.Shared {
  name = "drying_time"
  fixed = ["stage"]
}

pub fn drying_times() -> sql.Rows<DryingTimes> { DryingTimes.rows().read_only() }

pub fn drying_times_for_manager(_: Manager) -> sql.Writable<DryingTimes, sql.Everyone> {
  DryingTimes.rows()
}

// Keeps managers from changing it until the commit. Other moves can take the same lock.
pub fn lock_drying_time(edit tx: Tx, stage: Stage) {
  _ = row.required(
    tx.one<Stage>("select stage from {DryingTimes.rows()} where stage = {stage} for share")
  )
}

pub type Screens {}
Screens is tables.Shared { name = "screen" }

pub Screens is row_ids.Table {
  Key = Int
  fn column() -> row_ids.Column { Screens.whole().ids_in("id") }
}

pub fn screens() -> sql.Rows<Screens> { Screens.rows().read_only() }

pub fn screens_for_manager(_: Manager) -> sql.Writable<Screens, sql.Everyone> { Screens.rows() }

// For startup, which has no caller. package.stet lets only names.stet call this.
pub fn screens_without_keys() -> sql.Writable<Screens, sql.Everyone> {
  Screens.rows().where("match_key is null")
}

// package.stet lets only stage_changes.stet call this.
pub fn screens_to_move(_: Employee) -> sql.Writable<Screens, sql.Everyone> { Screens.rows() }

// package.stet lets only stencils.stet call this.
pub fn screens_to_mark(_: Employee) -> sql.Writable<Screens, sql.Everyone> { Screens.rows() }

pub type StageChanges {}

StageChanges is tables.OfMember {
  name = "stage_change"
  member_column = "moved_by"
}

pub fn stage_changes() -> sql.Rows<StageChanges> { StageChanges.whole().shared().read_only() }

// A change that's added to these is recorded as the caller's. Only stage_changes.stet may call
// this.
pub fn own_stage_changes(employee: Employee) -> sql.Writable<StageChanges> {
  StageChanges.writable(employee.by.owner())
}

pub type Orders {}

Orders is tables.Shared {
  name = "customer_order"
  fixed = ["design_id", "is_reorder"]
}

pub Orders is row_ids.Table {
  Key = Int
  fn column() -> row_ids.Column { Orders.whole().ids_in("id") }
}

pub fn orders() -> sql.Rows<Orders> { Orders.rows().read_only() }

pub fn orders_for_manager(_: Manager) -> sql.Writable<Orders, sql.Everyone> { Orders.rows() }
