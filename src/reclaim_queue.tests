import sql
import server/scenarios { Reply, move_clock }
import ./shop {
  admin, expose, given_design, given_printed, given_screen, hire, move, old_fun_run, order, reorder,
  set_drying, skip_drying, with_server, with_upgraded_server,
}

with scenarios

fn summary(queue: Reply) -> List<Text> {
  List.filled_by(
    queue.int_at("items.size"),
    i => "{queue.text_at("items.{i}.label")} {queue.text_at("items.{i}.status")}",
  )
}

test "the queue has only printed screens, and says whose orders hold each" {
  with_server(() => {
    skip_drying()
    (ann, run, chess) = (hire("ann"), given_design("Fun Run"), given_design("Chess Club"))
    expect summary(ann.get("/reclaim-queue")).is_empty()

    _ = (given_printed("A1", run), given_printed("A2", chess))
    exposed = given_screen("A3")
    _ = (move(ann, exposed, "coated"), expose(ann, exposed, run))
    _ = (order("Harriers", run), order("Knights", chess))
    _ = (reorder("Harriers", run), reorder("Joggers", run), reorder("Striders", run))
    _ = admin().post("/orders/4/cancel", "")

    queue = ann.get("/reclaim-queue")
    expect summary(queue) == ["A2 washable", "A1 held"]
    expect queue.json_at("items.0")
      == `{"screen_id":2,"label":"A2","design_id":2,"design_name":"Chess Club","color":null,`
        + `"spoiled":false,"status":"washable","ready_at":null,"held_by":[]}`
    expect queue.json_at("items.1.held_by")
      == `[{"order_id":3,"customer":"Harriers"},{"order_id":5,"customer":"Striders"}]`
  })
}

test "washable screens come first, then drying ones and then held ones, across pages" {
  with_server(() => {
    skip_drying()
    set_drying("printed", 10m)
    (run, chess) = (given_design("Fun Run"), given_design("Chess Club"))
    _ = (given_printed("A1", run), given_printed("A2", chess), reorder("Harriers", run))
    move_clock(10m)
    drying = given_printed("A3", chess)

    first = admin().get("/reclaim-queue?limit=2")
    expect summary(first) == ["A2 washable", "A3 drying"]
    expect first.text_at("items.1.ready_at") == move(admin(), drying, "clean").text_at("ready_at")
    expect summary(admin().get("/reclaim-queue?after={first.text_at("next")}")) == ["A1 held"]
  })
}

test "screens that were printed at the same moment are each listed once, across pages" {
  rows: List<Sql> = [
    old_fun_run,
    """
      insert into screen (id, label, label_key, stage, design_id, moved_at)
      select n, 'A' || n, 'a' || n, 'printed', 1, now() from unnest(array[2, 3, 1]) n
      """,
  ]

  with_upgraded_server(rows, () => {
    first = admin().get("/reclaim-queue?limit=2")
    expect summary(first) == ["A1 washable", "A2 washable"]
    expect summary(admin().get("/reclaim-queue?after={first.text_at("next")}")) == ["A3 washable"]
  })
}

test "a reorder that's entered after the worker looked at the queue still holds the screen" {
  with_server(() => {
    skip_drying()
    (ann, design) = (hire("ann"), given_design("Fun Run"))
    screen = given_printed("A1", design)
    expect summary(ann.get("/reclaim-queue")) == ["A1 washable"]

    _ = reorder("Harriers", design)
    expect move(ann, screen, "clean").text_at("code") == "held"
    expect summary(ann.get("/reclaim-queue")) == ["A1 held"]

    _ = admin().post("/orders/1/fulfill", "")
    expect move(ann, screen, "clean").status() == 200
    expect summary(ann.get("/reclaim-queue")).is_empty()
  })
}

test "a screen that's both drying and held is shown as held, and its refusal gives both reasons" {
  with_server(() => {
    skip_drying()
    set_drying("printed", 10m)
    design = given_design("Fun Run")
    (screen, _) = (given_printed("A1", design), reorder("Harriers", design))

    (queue, refused) = (admin().get("/reclaim-queue"), move(admin(), screen, "clean"))
    expect summary(queue) == ["A1 held"] and refused.text_at("code") == "still_drying"
    expect refused.text_at("ready_at") == queue.text_at("items.0.ready_at")
    expect refused.text_at("held_by.0.customer") == "Harriers"
  })
}
