import sql
import server/scenarios { Reply, move_clock }
import server/test_db
import ./shop {
  a2, a3, admin, column, expose, fun_run, given_coated, given_design, given_fun_run, given_one_job,
  given_printed, history_colors, move, old_fun_run, order, reorder, set_color, set_colors,
  set_drying, set_spoiled, skip_drying, time_at, with_server, with_upgraded_server,
}

with scenarios

// The first order's status, and the label that each of its entries has. It also checks that the
// order is found by that status and no other.
fn summary() -> Text {
  queue = admin().get("/press-queue")
  for status in ["ready", "drying", "missing"] {
    expect admin().get("/press-queue?status={status}").int_at("items.size")
      == if status == queue.text_at("items.0.status") { 1 } else { 0 }
  }

  labels = column(queue, "items.0.screens", "label").join(" ").replace(`"`, "")
  "{queue.text_at("items.0.status")}: {labels}"
}

fn first_order_time(field: Str) -> Moment? {
  (queue, path) = (admin().get("/press-queue"), "items.0.{field}")
  if queue.json_at(path) == "null" { none } else { time_at(queue, path) }
}

test "a reorder is missing a screen that was washed, until another has been exposed and is dry" {
  with_server(() => {
    ann = given_one_job()
    _ = (move(ann, a3, "clean"), reorder("Harriers", fun_run))
    expect ann.get("/press-queue").json_at("items")
      == `[{"order_id":1,"customer":"Harriers","design_id":1,"design_name":"Fun Run",`
        + `"status":"missing","ready_at":null,"screens":[`
        + `{"color":"White","screen_id":1,"label":"A1","ready_at":null},`
        + `{"color":"Red","screen_id":2,"label":"A2","ready_at":null},`
        + `{"color":"Navy","screen_id":null,"label":null,"ready_at":null}]}]`

    set_drying("exposed", 1h)
    _ = move(ann, a3, "coated")
    exposed_at = time_at(expose(ann, a3, fun_run, "Navy"), "moved_at")
    expect summary() == "drying: A1 A2 A3" and first_order_time("ready_at") == exposed_at + 1h

    set_drying("exposed", 0s)
    expect summary() == "ready: A1 A2 A3" and first_order_time("ready_at") is none
    set_drying("printed", 1h)
    expect summary() == "ready: A1 A2 A3"

    _ = admin().post("/orders/1/fulfill", "")
    expect ann.get("/press-queue").json_at("items") == "[]"
  })
}

test "a spoiled screen doesn't count, but is still held" {
  with_server(() => {
    ann = given_one_job()
    _ = reorder("Harriers", fun_run)
    expect summary() == "ready: A1 A2 A3"

    (shown, history) = (ann.get("/screens/{a2}"), ann.get("/screens/{a2}/history"))
    expect set_spoiled(a2, true, ann).text_at("moved_at") == shown.text_at("moved_at")
    expect summary() == "missing: A1 null A3"
    expect ann.get("/screens/{a2}/history").body == history.body
    held = move(ann, a2, "clean")
    expect held.status() == 409 and held.text_at("code") == "held"

    _ = set_spoiled(a2, false, ann)
    expect summary() == "ready: A1 A2 A3"

    _ = (set_spoiled(a2, true, ann), admin().post("/orders/1/cancel", ""))
    expect move(ann, a2, "clean").json_at("spoiled") == "false"
    for refused in [set_spoiled(a2, true, ann), set_color(a2, "Red")] {
      expect refused.status() == 409 and refused.text_at("code") == "no_stencil"
    }
  })
}

test "an entry names the ready screen with the lowest id, or else the first that will be ready" {
  with_server(() => {
    skip_drying()
    design = given_fun_run()
    (b1, b2, b3) = (given_coated("B1"), given_coated("B2"), given_printed("B3", design, "White"))
    _ = order("Harriers", design)
    set_drying("exposed", 1h)
    earlier = expose(admin(), b2, design, "White")
    move_clock(1s)
    _ = expose(admin(), b1, design, "White")
    expect summary() == "missing: B3 null null"

    _ = set_spoiled(b3, true)
    expect summary() == "missing: B2 null null" and first_order_time("ready_at") is none
    expect first_order_time("screens.0.ready_at") == time_at(earlier, "ready_at")

    set_drying("exposed", 0s)
    expect summary() == "missing: B1 null null"
  })
}

test "an order is drying until the last of its screens is dry" {
  with_server(() => {
    skip_drying()
    design = given_fun_run()
    _ = order("Harriers", design)
    set_drying("exposed", 1h)
    var last: Moment? = none
    for color in ["White", "Navy", "Red"] {
      move_clock(10m)
      last = time_at(expose(admin(), given_coated(color), design, color), "ready_at")
    }

    expect summary() == "drying: White Red Navy" and first_order_time("ready_at") == last
    move_clock(1h - 1s)
    expect summary() == "drying: White Red Navy" and first_order_time("ready_at") == last
    expect first_order_time("screens.0.ready_at") is none
    move_clock(1s)
    expect summary() == "ready: White Red Navy"
  })
}

const old_reorder: Sql =
  "insert into customer_order (customer, design_id, is_reorder) values ('Harriers', 1, true)"

test "of screens that will be ready at the same moment, an entry names the lowest id" {
  screens: Sql = """
    insert into screen (id, label, label_key, stage, design_id, moved_at)
    select n, 'A' || n, 'a' || n, 'exposed', 1, now() from unnest(array[2, 1, 3]) n
    """

  with_upgraded_server([old_fun_run, old_reorder, screens], () => {
    set_drying("exposed", 24h)
    expect summary() == "drying: A1"
  })
}

test "screens from before there were colors count until their design has some, and once given one" {
  rows: List<Sql> = [
    old_fun_run,
    old_reorder,
    """
      insert into screen (label, label_key, stage, design_id, moved_at)
      values ('C1', 'c1', 'printed', 1, now()), ('C2', 'c2', 'printed', 1, now())
      """,
    """
      insert into stage_change (screen_id, from_stage, to_stage, design_id, moved_by, moved_at)
      select id, was, became, design, 1, now() from screen, (values
        ('clean', 'coated', null), ('coated', 'exposed', 1), ('exposed', 'printed', 1))
        as moves (was, became, design)
      """,
  ]

  with_upgraded_server(rows, () => {
    expect admin().get("/designs").json_at("items.0.colors") == "[]"
    expect column(admin().get("/screens"), "items", "spoiled") == ["false", "false"]
    expect summary() == "ready: C1"
    expect admin().get("/press-queue").json_at("items.0.screens.0.color") == "null"

    expect set_colors(1, ["Black", "Gold"]).status() == 200
    expect summary() == "missing: null null"
    for screen in 1..=2 {
      expect move(admin(), screen, "clean").text_at("code") == "held"
    }

    _ = (set_color(1, "Gold"), set_color(2, "Black"))
    expect summary() == "ready: C2 C1"
    for screen in 1..=2 { expect history_colors(screen) == ["null", "null", "null"] }
  })
}

fn order_ids(page: Reply) -> List<Int> {
  List.filled_by(page.int_at("items.size"), i => page.int_at("items.{i}.order_id"))
}

test "a filter applies before the paging, so a page is never short" {
  set_time_limit(120s)
  with_server(() => {
    skip_drying()
    (run, chess) = (given_fun_run(), given_design("Chess Club"))
    for _ in 0..150 { _ = order("Harriers", run) }
    _ = (given_printed("A1", chess), order("Knights", chess))

    for query in ["status=ready", "design_id={chess}", "status=ready&design_id={chess}"] {
      expect order_ids(admin().get("/press-queue?{query}")) == [151]
    }

    for query in ["status=drying", "design_id=99", "status=missing&design_id={chess}"] {
      expect order_ids(admin().get("/press-queue?{query}")).is_empty()
    }

    first = admin().get("/press-queue?status=missing")
    rest = admin().get("/press-queue?status=missing&after={first.text_at("next")}")
    expect order_ids(first) == List.filled_by(100, i => i + 1)
    expect order_ids(rest) == List.filled_by(50, i => i + 101) and not rest.contains(`"next"`)
    expect admin().get("/press-queue?status=held").status() == 400
  })
}

// A request can't be timed to the millisecond, so this gives the queries their time.
test "a screen is ready at the very end of its drying time, both as shown and as filtered" {
  with_server(() => {
    skip_drying()
    design = given_design("Fun Run")
    set_drying("exposed", 1h)
    _ = order("Harriers", design)
    dry_at = time_at(expose(admin(), given_coated("A1"), design), "ready_at")

    with db.Pool = db.new_pool(), db.Db = test_db.of_scene() {
      for (now, status) in [(dry_at - 1ms, Status.drying), (dry_at, Status.ready)] {
        best = db.all<Usable>("select * from {best_screens(now)}")
        found = db.all<Pending>("select * from {Filter { status }.orders(now)}")
        expect found.map(pending => pending.queued(best, now).status) == [status]
      }
    }
  })
}
