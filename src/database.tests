// These send plain SQL, as a faulty route or another program might.
import error
import sql
import server/scenarios { move_clock }
import server/test_db
import ./races { race, saving_history }
import ./shop {
  admin, expose, given_coated, given_design, given_fun_run, given_printed, given_screen,
  history_size, move, old_fun_run, order, reorder, set_drying, skip_drying, with_server,
  with_upgraded_server,
}

with scenarios

fn transact(statements: [Sql]) {
  db.transaction(tx => {
    for statement in statements { tx.execute(db.unchecked(statement)) }
  })
}

fn send(statements: [Sql]) {
  with db.Pool = db.new_pool(), db.Db = test_db.of_scene() { transact(statements) }
}

// What the database made of a write. A refusal names the rule or the constraint that was broken.
type Verdict = committed | rule(Text) | constraint(Text) | foreign_key(Text)

// Any other kind of failure fails the test.
fn verdict_of(write: fn() fails error.Error) -> Verdict {
  write() catch e {
    return match e.cause {
      :rejected => :rule("{e}".trim_prefix("it broke the rule "))
      :constraint(name) => :constraint(name)
      :foreign_key(name) => :foreign_key(name)
      else => fail e
    }
  }

  :committed
}

fn verdict(statements: [Sql]) -> Verdict { verdict_of(() => send(statements)) }

// These are about screen 1, and are dated `ahead` of the clock.
fn bare_move(to: Str, design_id: Int?, ahead: Duration = 0s) -> Sql {
  "update screen set stage = {to}, design_id = {design_id}, moved_at = now() + {ahead} where id = 1"
}

fn history_row(from: Str, to: Str, design_id: Int?, ahead: Duration = 0s) -> Sql {
  """
    insert into stage_change (screen_id, from_stage, to_stage, design_id, moved_by, moved_at)
    values (1, {from}, {to}, {design_id}, 1, now() + {ahead})
    """
}

// `design_id` is the design that's exposed, printed or washed out.
fn recorded_move(from: Str, to: Str, design_id: Int?, ahead: Duration = 0s) -> List<Sql> {
  [
    bare_move(to, if to == "clean" { none } else { design_id }, ahead),
    history_row(from, to, design_id, ahead),
  ]
}

test "the database refuses to skip a stage" {
  with_server(() => {
    (_, design) = (given_screen("A1"), given_design("Fun Run"))
    expect verdict(recorded_move("clean", "exposed", design)) == :rule("stages_in_order")
    expect verdict(recorded_move("clean", "coated", none)) == :committed
  })
}

test "the database refuses to move a wet screen" {
  with_server(() => {
    design = given_design("Fun Run")
    set_drying("coated", 1h)
    _ = move(admin(), given_screen("A1"), "coated")
    move_clock(59m)
    expect verdict(recorded_move("coated", "exposed", design)) == :rule("dries_before_moving")
    move_clock(1m)
    expect verdict(recorded_move("coated", "exposed", design)) == :committed
  })
}

// A refusal by `move_is_dated_now` has its message in place of its name.
const misdated: Verdict =
  :rule("The clock was set back during the move, so it wasn't made. Try again.")

test "a wet screen can't be moved by dating the move in the future" {
  with_server(() => {
    design = given_design("Fun Run")
    set_drying("coated", 1h)
    _ = move(admin(), given_screen("A1"), "coated")
    expect verdict(recorded_move("coated", "exposed", design, ahead: 2h)) == misdated
    move_clock(1h - 1s)
    expect verdict(recorded_move("coated", "exposed", design, ahead: 1s)) == misdated
  })
}

test "a screen can't be dried by dating its move in the past" {
  with_server(() => {
    _ = given_screen("A1")
    for ago in [2h, 2ms] {
      expect verdict(recorded_move("clean", "coated", none, ahead: -ago)) == misdated
    }
  })
}

test "a screen can't be dried by changing the time of its last move" {
  with_server(() => {
    skip_drying()
    (screen, design) = (given_screen("A1"), given_design("Fun Run"))
    set_drying("coated", 1h)
    _ = move(admin(), screen, "coated")
    expect verdict(["update screen set moved_at = moved_at - {2h}"])
      == :rule("time_changes_by_moving")
    expect expose(admin(), screen, design).text_at("code") == "still_drying"

    // A clean screen with no time would pass for a new one, which is dry.
    skip_drying()
    _ = (expose(admin(), screen, design), move(admin(), screen, "printed"))
    expect move(admin(), screen, "clean").status() == 200
    expect verdict(["update screen set moved_at = null"]) == :rule("time_changes_by_moving")
  })
}

test "the database refuses to reclaim a held screen, or to take its design away" {
  with_server(() => {
    skip_drying()
    design = given_design("Fun Run")
    _ = (given_printed("A1", design), reorder("Harriers", design), given_design("Chess Club"))
    expect verdict(recorded_move("printed", "clean", design)) == :rule("reorder_holds_screen")
    expect verdict(["update screen set design_id = 2"]) == :rule("reorder_holds_screen")
    _ = admin().post("/orders/1/fulfill", "")
    expect verdict(recorded_move("printed", "clean", design)) == :committed
  })
}

test "the database refuses a move that isn't recorded, and any change to the history" {
  with_server(() => {
    _ = given_screen("A1")
    statements = recorded_move("clean", "coated", none)
    expect verdict(statements[..1]) == :rule("move_ends_history")
    expect verdict(statements) == :committed
    expect verdict(["update stage_change set moved_by = 1"]) == :rule("history_is_final")
    expect verdict(["delete from stage_change"]) == :rule("history_is_kept")
  })
}

test "the database refuses a history row for a move that never happened" {
  with_server(() => {
    _ = given_screen("A1")
    expect verdict([history_row("clean", "coated", none)]) == :rule("history_follows_screen")

    // A second copy of a real move agrees with the screen, but it didn't happen twice.
    _ = move(admin(), 1, "coated")
    again: Sql = """
      insert into stage_change (screen_id, from_stage, to_stage, design_id, moved_by, moved_at)
      select screen_id, from_stage, to_stage, design_id, moved_by, moved_at from stage_change
      """
    expect verdict([again]) == :rule("history_follows_screen")

    earlier: Sql = """
      insert into stage_change (id, screen_id, from_stage, to_stage, moved_by, moved_at)
      select 0, screen_id, from_stage, to_stage, moved_by, moved_at from stage_change
      """
    expect verdict([earlier]) == :rule("history_follows_screen")
  })
}

test "a real move can't bring other rows into the history" {
  with_server(() => {
    (_, design) = (given_screen("A1"), given_design("Fun Run"))
    real = recorded_move("clean", "coated", none)
    expect verdict(real + [history_row("clean", "coated", none)]) == :rule("history_follows_screen")

    whole_round: List<Sql> = [
      history_row("coated", "exposed", design),
      history_row("exposed", "printed", design),
      history_row("printed", "clean", design),
      history_row("clean", "coated", none),
    ]
    expect verdict(real + whole_round) == :rule("history_follows_screen")
  })
}

test "the history has to name the design that was washed out" {
  with_server(() => {
    skip_drying()
    (run, chess) = (given_design("Fun Run"), given_design("Chess Club"))
    _ = given_printed("A1", run)
    expect verdict(recorded_move("printed", "clean", chess)) == :rule("move_ends_history")
    expect verdict(recorded_move("printed", "clean", none)) == :rule("move_ends_history")
    expect verdict(recorded_move("printed", "clean", run)) == :committed
  })
}

fn new_screen(stage: Str, design_id: Int?, moved_at: Moment?) -> Sql {
  """
    insert into screen (label, label_key, stage, design_id, moved_at)
    values ('A1', 'a1', {stage}, {design_id}, {moved_at})
    """
}

test "a new screen has to be clean, and never to have moved" {
  with_server(() => {
    design = given_design("Fun Run")
    expect verdict([new_screen("printed", design, Clock.now())]) == :rule("screen_starts_clean")
    expect verdict([new_screen("clean", none, Clock.now())]) == :rule("screen_starts_clean")
    expect verdict([new_screen("clean", none, none)]) == :committed
  })
}

test "a hold can't be ended except by closing its reorder" {
  with_server(() => {
    skip_drying()
    design = given_design("Fun Run")
    screen = given_printed("A1", design)
    _ = (reorder("Harriers", design), given_design("Chess Club"))

    expect verdict(["update customer_order set is_reorder = false"])
      == :rule("order_keeps_its_terms")
    expect verdict(["update customer_order set design_id = 2"]) == :rule("order_keeps_its_terms")
    expect verdict(["update customer_order set id = 2"]) == :rule("order_keeps_its_terms")
    expect verdict(["delete from customer_order"]) == :rule("order_is_kept")
    expect move(admin(), screen, "clean").text_at("code") == "held"

    expect verdict(["update customer_order set status = 'canceled'"]) == :committed
    expect move(admin(), screen, "clean").status() == 200
  })
}

test "a closed order stays closed, so a hold can't be lifted just for a reclaim" {
  with_server(() => {
    skip_drying()
    design = given_design("Fun Run")
    _ = (given_printed("A1", design), reorder("Harriers", design))
    close: Sql = "update customer_order set status = 'fulfilled'"
    reopen: Sql = "update customer_order set status = 'pending'"
    reclaim = recorded_move("printed", "clean", design)

    expect verdict(reclaim + [close, reopen]) == :rule("reorder_holds_screen")
    expect verdict(reclaim + [close]) == :committed
    expect verdict([reopen]) == :rule("order_stays_closed")
    expect verdict(["update customer_order set status = 'canceled'"]) == :rule("order_stays_closed")
  })
}

fn new_order(design_id: Int, is_reorder: Bool) -> Sql {
  """
    insert into customer_order (customer, design_id, is_reorder)
    values ('Harriers', {design_id}, {is_reorder})
    """
}

test "a design's later orders can't be entered as first ones, which would hold nothing" {
  with_server(() => {
    (run, chess) = (given_design("Fun Run"), given_design("Chess Club"))
    expect verdict([new_order(run, false), new_order(run, false)])
      == :rule("later_order_is_reorder")
    expect verdict([new_order(run, false), new_order(run, true)]) == :committed
    expect verdict([new_order(run, false)]) == :rule("later_order_is_reorder")
    expect verdict([new_order(chess, false)]) == :committed
  })
}

fn numbered_order(id: Int, is_reorder: Bool) -> Sql {
  """
    insert into customer_order (id, customer, design_id, is_reorder)
    values ({id}, 'Harriers', 1, {is_reorder})
    """
}

test "a design never has two first orders, whatever their ids, and a reorder is always accepted" {
  (id, is_reorder) = (each(10, 30), each(false, true))
  with_server(() => {
    _ = given_design("Fun Run")
    send([numbered_order(20, false)])
    found = verdict([numbered_order(id, is_reorder)])
    expect if is_reorder { found is :committed } else { found is :rule(_) }
    expect order("Striders", 1).json_at("is_reorder") == "true"
  })
}

test "the orders and the history can't be truncated" {
  with_server(() => {
    _ = (reorder("Harriers", given_design("Fun Run")), move(admin(), given_screen("A1"), "coated"))
    expect send(["truncate customer_order"]) fails error.Error { cause: :other, .. }
    expect send(["truncate stage_change"]) fails error.Error { cause: :other, .. }
    expect admin().get("/orders").int_at("items.size") == 1
    expect history_size(1) == 1
  })
}

// If it could, a reorder that came later wouldn't find the screen that has its stencil.
test "a screen keeps its design from exposure until it's reclaimed" {
  with_server(() => {
    skip_drying()
    (screen, run, chess) = (given_screen("A1"), given_design("Fun Run"), given_design("Chess Club"))
    _ = (move(admin(), screen, "coated"), expose(admin(), screen, run))
    expect verdict(recorded_move("exposed", "printed", chess)) == :rule("screen_keeps_its_design")
    expect verdict(recorded_move("exposed", "printed", run)) == :committed
    expect verdict(["update screen set design_id = {chess}"]) == :rule("screen_keeps_its_design")
  })
}

test "a held screen can't be swapped for a clean one with its id" {
  with_server(() => {
    skip_drying()
    design = given_design("Fun Run")
    _ = (given_printed("A1", design), reorder("Harriers", design))

    // The history's foreign key allows these, since the id is back when the statement ends.
    deleted: Sql = """
      with gone as (delete from screen returning label, label_key)
      insert into screen (id, label, label_key) select 1, label, label_key from gone
      """
    renumbered: Sql = """
      with gone as (update screen set id = 2, label_key = 'old' returning label)
      insert into screen (id, label, label_key) select 1, label, 'a1' from gone
      """
    expect verdict([deleted]) == :rule("screen_is_kept")
    expect verdict([renumbered]) == :rule("screen_keeps_its_id")
  })
}

test "a screen can't have a color that its design doesn't, whichever of them is changed" {
  with_server(() => {
    skip_drying()
    (run, chess) = (given_fun_run(), given_design("Chess Club"))
    _ = (given_printed("A1", run, "Red"), given_printed("A2", chess), given_screen("A3"))

    strays: List<Sql> = [
      "update screen set color = 'Green' where id = 1",
      "update screen set color = 'Red' where id = 2",
      "update design_color set name = 'Rose' where name = 'Red'",
      "delete from design_color where name = 'Red'",
    ]
    for stray in strays {
      expect verdict([stray]) == :foreign_key("color_is_its_designs")
    }

    expect verdict(["update screen set color = 'Red' where id = 3"])
      == :constraint("color_needs_stencil")
    send(["update screen set color = 'Navy' where id = 1"])
  })
}

test "a screen can't stay spoiled once it's reclaimed" {
  with_server(() => {
    skip_drying()
    design = given_design("Fun Run")
    _ = given_printed("A1", design)
    send(["update screen set spoiled = true"])
    expect verdict(recorded_move("printed", "clean", design))
      == :constraint("spoiled_needs_stencil")
  })
}

fn colored_row(from: Str, to: Str, color: Str?) -> Sql {
  """
    insert into stage_change (screen_id, from_stage, to_stage, design_id, color, moved_by, moved_at)
    values (1, {from}, {to}, 1, {color}, 1, now())
    """
}

test "the history has to name the color that was printed or washed out" {
  with_server(() => {
    skip_drying()
    _ = expose(admin(), given_coated("A1"), given_fun_run(), "Red")
    wash: Sql =
      "update screen set stage = 'clean', design_id = null, color = null, moved_at = now()"
    moves: List<(Str, Str, Sql)> = [
      ("exposed", "printed", bare_move("printed", 1)),
      ("printed", "clean", wash),
    ]
    for (from, to, made) in moves {
      expect verdict([made, colored_row(from, to, none)]) == :rule("move_records_color")
      expect verdict([made, colored_row(from, to, "Navy")]) == :rule("move_records_color")
      expect verdict([made, colored_row(from, to, "Red")]) == :committed
    }
  })
}

const commit_lock: Sql = "select pg_advisory_xact_lock(1)"

// Sends the statements at read committed, as most programs do. It takes `commit_lock` last, so a
// race can stall it just before its commit.
fn send_stallable(statements: [Sql]) {
  with db.Pool = db.new_pool(), db.Db = test_db.of_scene() {
    db.read_committed(tx => {
      for statement in statements { tx.execute(db.unchecked(statement)) }
      tx.execute(db.unchecked(commit_lock))
    })
  }
}

test "an order waits for another program's that's on its way in, and is a reorder" {
  with_server(() => {
    skip_drying()
    design = given_design("Fun Run")
    screen = given_printed("A1", design)
    (_, entered) = race(
      stall_at: commit_lock,
      first: () => send_stallable([new_order(design, false)]),
      second: () => order("Striders", design),
    )

    expect entered.json_at("is_reorder") == "true"
    expect move(admin(), screen, "clean").text_at("code") == "held"
  })
}

test "a reclaim waits for another program's reorder that's on its way in, and is refused" {
  with_server(() => {
    skip_drying()
    design = given_design("Fun Run")
    screen = given_printed("A1", design)
    (_, reclaim) = race(
      stall_at: commit_lock,
      first: () => send_stallable([new_order(design, true)]),
      second: () => move(admin(), screen, "clean"),
    )

    expect reclaim.status() == 409 and reclaim.text_at("code") == "held"
  })
}

test "another program's reorder waits for a reclaim that has passed its checks" {
  with_server(() => {
    skip_drying()
    design = given_design("Fun Run")
    screen = given_printed("A1", design)

    (reclaim, stage_once_entered) = race(
      stall_at: saving_history,
      first: () => move(admin(), screen, "clean"),
      second: () => {
        send([new_order(design, true)])
        admin().get("/screens/{screen}").text_at("stage")
      },
    )

    expect reclaim.status() == 200 and stage_once_entered == "clean"
  })
}

// Neither takes the design's lock, so only the rule at the commit can stop this.
test "one program's reorder stops another's reclaim that's on its way in" {
  with_server(() => {
    skip_drying()
    design = given_design("Fun Run")
    screen = given_printed("A1", design)

    (reclaim, _) = race(
      stall_at: commit_lock,
      first: () => verdict_of(() => send_stallable(recorded_move("printed", "clean", design))),
      second: () => send([new_order(design, true)]),
    )

    expect reclaim == :rule("reorder_holds_screen")
    expect history_size(screen) == 3
    expect move(admin(), screen, "clean").text_at("code") == "held"
  })
}

const stage_names: [Str; 4] = ["clean", "coated", "exposed", "printed"]

// Each write that's near the real move from `from` to `next`.
fn near_misses(from: Str, next: Str, design_id: Int?) -> List<List<Sql>> {
  [real_move, real_row] =
    recorded_move(from, next, design_id) else panic("a move is two statements")
  designs: List<Int?> = [none, 1, 2]
  var misses = List<List<Sql>>()
  for to in stage_names {
    for design in designs {
      for ahead in [-2h, 0s, 2h] {
        is_real = to == next and ahead == 0s
        misses.push([bare_move(to, design, ahead)])
        if not is_real { misses.push(recorded_move(from, to, design, ahead)) }

        for row_from in stage_names {
          row = history_row(row_from, to, design, ahead)
          misses.push([row])
          misses.push([real_move, real_row, row])
          if not (is_real and row_from == from and design == design_id) {
            misses.push([real_move, row])
          }
        }
      }
    }
  }

  misses
}

test "in each stage, the only move that commits is the next, once dry and recorded as it was" {
  set_time_limit(120s)
  with_server(() => {
    _ = (given_screen("A1"), given_design("Fun Run"), given_design("Chess Club"))
    for stage in stage_names { set_drying(stage, 1h) }
    _ = move(admin(), 1, "coated")

    for at in 1..=4 {
      (from, next) = (stage_names[at % 4], stage_names[(at + 1) % 4])
      design_id = if next == "coated" { none } else { some(1) }
      expect verdict(recorded_move(from, next, design_id)) == :rule("dries_before_moving")
      move_clock(4h)

      // There are hundreds of these, so they share a connection.
      with db.Pool = db.new_pool(), db.Db = test_db.of_scene() {
        for miss in near_misses(from, next, design_id) {
          expect verdict_of(() => transact(miss)) is :rule(_) | :constraint(_)
        }
      }

      send(recorded_move(from, next, design_id))
    }
  })
}

// The first release's rules let these rows in.
test "screens with a false or a missing history don't stop an upgrade, and can still be moved" {
  damage: List<Sql> = [
    old_fun_run,
    "insert into screen (label, label_key) values ('A1', 'a1')",
    """
      insert into stage_change (screen_id, from_stage, to_stage, moved_by, moved_at)
      values (1, 'clean', 'coated', 1, now())
      """,
    """
      insert into screen (label, label_key, stage, design_id, moved_at)
      values ('A2', 'a2', 'printed', 1, now())
      """,
  ]

  with_upgraded_server(damage, () => {
    expect move(admin(), 1, "coated").status() == 200
    expect move(admin(), 2, "clean").status() == 200
    expect verdict([history_row("coated", "exposed", 1)]) == :rule("history_follows_screen")
  })
}

test "a design that already has two first orders doesn't stop an upgrade, and can be reordered" {
  damage: List<Sql> = [old_fun_run, new_order(1, false), new_order(1, false)]

  with_upgraded_server(damage, () => {
    expect order("Striders", 1).json_at("is_reorder") == "true"
    expect admin().post("/orders/2/fulfill", "").status() == 200
  })
}
