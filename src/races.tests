// Staging a race in a scene. The clock is simulated, so the timing is the same on every run:
//
//     0 s    another connection takes a lock
//     0.5 s  `first` is sent, passes its checks, and stalls at the lock
//     1 s    `second` is sent
//     2 s    the lock is released
import sql
import tasks
import server/db
import server/scenarios { wait }
import server/test_db

const head_start = 500ms
const stall = 2s

// Locks that stall a request as it saves. They don't stop it from reading, or from locking a row.
pub const saving_order: Sql = "lock table customer_order in share mode"
pub const saving_history: Sql = "lock table stage_change in share mode"
pub const saving_color_or_screen: Sql = "lock table design_color, screen in share mode"

// Returns what `first` and `second` did, when the second arrives while the first is stalled.
pub fn race<A, B, E>(stall_at: Sql, first: fn() -> A fails E, second: fn() -> B fails E) -> (A, B) {
  while_stalled(stall_at, () => overlap(first, second))
}

// For a test that tries both orders. The results are `one`'s and `other`'s, whichever was first.
pub fn race_either_way<R>(
  stall_at: Sql,
  is_one_first: Bool,
  one: fn() -> R,
  other: fn() -> R,
) -> (R, R) {
  if is_one_first { return race(stall_at, one, other) }
  (first, second) = race(stall_at, other, one)
  (second, first)
}

// A race without the lock, for a `first` that's slow by itself, as one with a slow body is.
pub fn overlap<A, B, E>(first: fn() -> A fails E, second: fn() -> B fails E) -> (A, B) {
  tasks.all(first, () => {
    wait(head_start)
    second()
  })
}

// A race without the order, for `requests` that are sent together and all stall.
pub fn while_stalled<R, E>(stall_at: Sql, requests: fn() -> R fails E) -> R {
  overlap(() => hold(stall_at), requests).1
}

fn hold(lock: Sql) {
  with db.Pool = db.new_pool(), db.Db = test_db.of_scene() {
    db.transaction_no_retry(tx => {
      _ = tx.execute_and_count(db.unchecked(lock))
      wait(stall)
    })
  }
}
