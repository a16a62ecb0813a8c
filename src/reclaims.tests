import server/scenarios { Reply, anonymous, move_clock }
import ./races { race, race_either_way, saving_color_or_screen, saving_history, saving_order }
import ./shop {
  a1, a2, a3, admin, chess_club, column, expose, fun_run, given_coated, given_design, given_one_job,
  given_printed, given_screen, given_two_jobs, hire, history_size, move, order, print_as, reclaim,
  reorder, set_color, set_drying, set_spoiled, with_server,
}

with scenarios

fn labels(reply: Reply, list: Str = "reclaimed") -> Text {
  expect reply.status() == 200
  column(reply, list, "label").join(" ").replace("\"", "")
}

// All that's shown of these screens, with their histories.
fn records(screens: [Int]) -> List<Text> {
  screens.map(id => admin().get("/screens/{id}").body + admin().get("/screens/{id}/history").body)
}

test "a design's screens are reclaimed in order of id, each as a move would leave it" {
  with_server(() => {
    ann = given_one_job()
    _ = order("Harriers", fun_run)
    set_drying("clean", 1h)
    before = (ann.get("/designs").body, ann.get("/orders").body)

    reply = reclaim(ann, fun_run)
    expect labels(reply) == "A1 A2 A3"
    for at, color in ["White", "Red", "Navy"] {
      (shown, history) = (ann.get("/screens/{at + 1}"), ann.get("/screens/{at + 1}/history"))
      expect reply.json_at("reclaimed.{at}") == shown.body
      expect shown.text_at("stage") == "clean" and shown.is_time_near("ready_at", 1h)
      expect shown.json_at("design_id") == "null" and shown.json_at("color") == "null"

      expect history.int_at("items.size") == 4 and history.int_at("items.3.design_id") == fun_run
      expect ["from_stage", "to_stage", "moved_by_name", "color", "moved_at"].map(
        field => history.text_at("items.3.{field}")
      ) == ["printed", "clean", "Ann", color, shown.text_at("moved_at")]
    }

    expect ann.get("/reclaim-queue").int_at("items.size") == 0
    expect (ann.get("/designs").body, ann.get("/orders").body) == before
  })
}

test "spare and spoiled screens are reclaimed too, and no other design's" {
  with_server(() => {
    ann = given_one_job()
    _ = (given_printed("A4", fun_run, "Red"), set_spoiled(a2, true))
    chess = given_design("Chess Club")
    others = [given_printed("B1", chess), given_coated("C1")]
    before = records(others)

    reply = reclaim(ann, fun_run)
    expect labels(reply) == "A1 A2 A3 A4"
    expect column(reply, "reclaimed", "spoiled") == ["false", "false", "false", "false"]
    expect records(others) == before
    expect labels(reclaim(hire("Meg", "manager"), chess)) == "B1"
  })
}

test "reclaiming a design needs a token and a design, and a second time finds nothing" {
  with_server(() => {
    ann = given_one_job()
    before = records([a1, a2, a3])
    expect reclaim(anonymous(), fun_run).status() == 401 and reclaim(ann, 999).status() == 404
    expect records([a1, a2, a3]) == before

    expect labels(reclaim(ann, fun_run)) == "A1 A2 A3"
    again = reclaim(ann, fun_run)
    expect again.status() == 200 and again.body == `{"reclaimed":[]}`
    expect [a1, a2, a3].all(screen => history_size(screen) == 4)
  })
}

test "a retry gets the first reply, and leaves a screen that has been printed again" {
  with_server(() => {
    ann = given_one_job()
    keyed = ann.with_header("idempotency-key", "k")
    first = reclaim(keyed, fun_run)
    print_as(a1, fun_run, "White")

    retry = reclaim(keyed, fun_run)
    expect labels(retry) == "A1 A2 A3" and retry.body == first.body
    expect ann.get("/screens/{a1}").text_at("stage") == "printed" and history_size(a1) == 7
  })
}

test "more screens than a page holds are reclaimed in one reply" {
  set_time_limit(120s)
  with_server(() => {
    ann = given_one_job()
    for n in 4..=150 { _ = given_printed("A{n}", fun_run, "White") }
    expect column(reclaim(ann, fun_run), "reclaimed", "id") == List.filled_by(150, i => "{i + 1}")
    expect ann.get("/reclaim-queue").int_at("items.size") == 0
  })
}

// ## Screens that can't be reclaimed

test "a reorder holds all of a design's screens, spoiled or not, until it's closed" {
  with_server(() => {
    ann = given_one_job()
    _ = (set_spoiled(a2, true), reorder("Harriers", fun_run))
    before = records([a1, a2, a3])
    for reply in [reclaim(ann, fun_run), reclaim(admin(), fun_run)] {
      expect labels(reply) == "" and labels(reply, "refused") == "A1 A2 A3"
      expect column(reply, "refused", "code").all(code => code == `"held"`)
      expect reply.json_at("held_by") == `[{"order_id":1,"customer":"Harriers"}]`
    }

    expect records([a1, a2, a3]) == before

    _ = admin().post("/orders/1/fulfill", "")
    expect labels(reclaim(ann, fun_run)) == "A1 A2 A3"
  })
}

test "a reclaim that left its screens uses up its idempotency key, so a new try needs another" {
  with_server(() => {
    ann = given_two_jobs()
    (key_a, key_b) =
      (ann.with_header("idempotency-key", "a"), ann.with_header("idempotency-key", "b"))
    _ = reorder("Harriers", fun_run)
    first = reclaim(key_a, fun_run)
    expect labels(first, "refused") == "A1 A2 A3"
    expect column(first, "refused", "code").all(code => code == `"held"`)

    expect admin().post("/orders/1/fulfill", "").status() == 200
    retry = reclaim(key_a, fun_run)
    expect retry.status() == 200 and retry.body == first.body
    other = reclaim(key_a, chess_club)
    expect other.status() == 409 and other.text_at("code") == "key_reused"
    expect labels(ann.get("/screens?stage=printed"), "items") == "A1 A2 A3 B1"

    expect labels(reclaim(key_b, fun_run)) == "A1 A2 A3"
  })
}

test "a screen that's drying or only exposed is told why it's left, and the rest are reclaimed" {
  with_server(() => {
    ann = given_one_job()
    move_clock(1h)
    (wet, exposed) = (given_printed("A4", fun_run, "Red"), given_coated("A5"))
    _ = expose(ann, exposed, fun_run, "Red")
    set_drying("printed", 1h)
    before = records([wet, exposed])

    reply = reclaim(ann, fun_run)
    expect labels(reply) == "A1 A2 A3" and labels(reply, "refused") == "A4 A5"
    expect column(reply, "refused", "code") == [`"still_drying"`, `"wrong_stage"`]
    expect reply.text_at("refused.0.ready_at") == ann.get("/screens/{wet}").text_at("ready_at")
    expect reply.text_at("refused.1.next_stage") == "printed" and not reply.contains("held_by")
    expect records([wet, exposed]) == before

    move_clock(1h)
    expect labels(reclaim(ann, fun_run)) == "A4"
  })
}

test "a screen that's both drying and held is given its time, and its reorders are named" {
  with_server(() => {
    ann = given_one_job()
    set_drying("printed", 1h)
    _ = reorder("Harriers", fun_run)
    (reply, moved) = (reclaim(ann, fun_run), move(ann, a1, "clean"))
    expect reply.text_at("refused.0.code") == "still_drying"
    expect reply.json_at("refused.0.ready_at") == moved.json_at("ready_at")
    expect reply.json_at("held_by") == moved.json_at("held_by")
  })
}

test "a reorder isn't named if its design has no printed screen to hold" {
  with_server(() => {
    ann = given_one_job()
    chess = given_design("Chess Club")
    _ = reorder("Knights", chess)
    expect reclaim(ann, chess).body == `{"reclaimed":[]}`

    _ = expose(ann, given_coated("B1"), chess)
    reply = reclaim(ann, chess)
    expect labels(reply, "refused") == "B1" and not reply.contains("held_by")
  })
}

// ## Several people at once

test "a screen that's moved to clean as its design is reclaimed is washed by just one of them" {
  is_ann_first = each(true, false)
  with_server(() => {
    ann = given_one_job()
    bo = hire("Bo")
    (reply, moved) = race_either_way(
      saving_color_or_screen,
      is_ann_first,
      () => reclaim(ann, fun_run),
      () => move(bo, a2, "clean"),
    )
    if is_ann_first {
      expect labels(reply) == "A1 A2 A3"
      expect moved.status() == 409 and moved.text_at("code") == "wrong_stage"
    } else {
      expect labels(reply) == "A1 A3" and moved.status() == 200
    }

    expect not reply.contains("refused") and history_size(a2) == 4
  })
}

test "of two workers who reclaim a design at once, the later finds nothing" {
  with_server(() => {
    ann = given_one_job()
    bo = hire("Bo")
    (first, later) = race(
      stall_at: saving_color_or_screen,
      first: () => reclaim(ann, fun_run),
      second: () => reclaim(bo, fun_run),
    )
    expect labels(first) == "A1 A2 A3" and later.body == `{"reclaimed":[]}`
    expect [a1, a2, a3].all(screen => history_size(screen) == 4)
  })
}

test "a correction and a design's reclaim take turns, so the history has the color that went" {
  is_correction_first = each(true, false)
  with_server(() => {
    ann = given_one_job()
    (corrected, reply) = race_either_way(
      saving_color_or_screen,
      is_correction_first,
      () => set_color(a2, "Navy"),
      () => reclaim(ann, fun_run),
    )
    expect labels(reply) == "A1 A2 A3"
    expect (corrected.status(), ann.get("/screens/{a2}/history").text_at("items.3.color"))
      == if is_correction_first { (200, "Navy") } else { (409, "Red") }
  })
}

test "a design's reclaim waits for a reorder that's on its way in, and washes nothing" {
  with_server(() => {
    ann = given_one_job()
    (entered, reply) = race(
      stall_at: saving_order,
      first: () => reorder("Harriers", fun_run),
      second: () => reclaim(ann, fun_run),
    )

    expect entered.status() == 201
    expect labels(reply) == "" and reply.text_at("held_by.0.customer") == "Harriers"
  })
}

test "a reorder or a longer drying time waits for a design's reclaim that has passed its checks" {
  is_reorder = each(true, false)
  with_server(() => {
    ann = given_one_job()
    (reply, queue_once_saved) = race(
      stall_at: saving_history,
      first: () => reclaim(ann, fun_run),
      second: () => {
        if is_reorder {
          expect reorder("Harriers", fun_run).status() == 201
        } else {
          set_drying("printed", 1h)
        }

        admin().get("/reclaim-queue")
      },
    )

    expect labels(reply) == "A1 A2 A3" and queue_once_saved.int_at("items.size") == 0
  })
}

test "a screen that changes design while the reclaim waits for another is left alone" {
  with_server(() => {
    ann = given_one_job()
    (chess, late) = (given_design("Chess Club"), given_screen("A4"))
    (reply, before) = race(
      stall_at: "select from screen where id = 1 for update",
      first: () => reclaim(ann, fun_run),
      second: () => {
        _ = move(admin(), a2, "clean")
        print_as(a2, chess)
        print_as(late, fun_run, "Red")
        admin().get("/reclaim-queue")
      },
    )

    expect labels(before, "items") == "A3 A1 A2 A4"
    expect labels(reply) == "A1 A3" and not reply.contains("refused")
    expect labels(ann.get("/reclaim-queue"), "items") == "A2 A4"
  })
}

test "whatever fails, a design's screens are reclaimed together, and a retry lists them" {
  set_time_limit(120s)
  with_server(() => {
    ann = given_one_job()
    keyed = ann.with_header("idempotency-key", "k")
    _ = simulate(() => reclaim(keyed, fun_run))
    sizes = [a1, a2, a3].map(screen => history_size(screen))
    expect sizes == [3, 3, 3] or sizes == [4, 4, 4]

    expect labels(reclaim(keyed, fun_run)) == "A1 A2 A3"
    expect [a1, a2, a3].all(screen => history_size(screen) == 4)
  })
}
