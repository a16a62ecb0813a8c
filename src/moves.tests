import tasks
import server/scenarios { move_clock }
import ./races { overlap, race, saving_history }
import ./shop {
  a1, a2, admin, b1, chess_club, expose, fun_run, given_design, given_printed, given_screen,
  given_two_jobs, hire, history_size, move, print_as, reorder, set_drying, skip_drying, time_at,
  wash, with_server,
}

with scenarios

test "a screen goes round its stages, and has a design from exposure until it's reclaimed" {
  with_server(() => {
    (ann, screen, design) = (hire("ann"), given_screen("A1"), given_design("Fun Run"))
    for _ in 0..2 {
      expect move(ann, screen, "coated").json_at("design_id") == "null"
      move_clock(1h)
      expect expose(ann, screen, design).int_at("design_id") == design
      move_clock(30m)
      expect move(ann, screen, "printed").int_at("design_id") == design
      expect move(ann, screen, "clean").json_at("design_id") == "null"
      move_clock(30m)
    }
  })
}

test "a stage can't be skipped or repeated" {
  with_server(() => {
    (ann, screen, design) = (hire("ann"), given_screen("A1"), given_design("Fun Run"))
    before = ann.get("/screens/{screen}").body
    for reply in [
      expose(ann, screen, design),
      move(ann, screen, "printed"),
      move(ann, screen, "clean"),
    ] {
      expect reply.status() == 409 and reply.text_at("code") == "wrong_stage"
      expect reply.text_at("stage") == "clean" and reply.text_at("next_stage") == "coated"
    }

    expect ann.get("/screens/{screen}").body == before
  })
}

test "a move that's too early is refused, with the time that the screen will be ready" {
  with_server(() => {
    (ann, screen, design) = (hire("ann"), given_screen("A1"), given_design("Fun Run"))
    coated = move(ann, screen, "coated")
    ready_at = time_at(coated, "moved_at") + 1h
    expect time_at(coated, "ready_at") == ready_at

    move_clock(1h - 1s)
    early = expose(ann, screen, design)
    expect early.status() == 409 and early.text_at("code") == "still_drying"
    expect time_at(early, "ready_at") == ready_at
    expect ann.get("/screens/{screen}").body == coated.body

    move_clock(1s)
    expect expose(ann, screen, design).status() == 200
  })
}

test "a new drying time applies to a screen that's already drying" {
  with_server(() => {
    (ann, screen, design) = (hire("ann"), given_screen("A1"), given_design("Fun Run"))
    coated_at = time_at(move(ann, screen, "coated"), "moved_at")
    set_drying("coated", 3h)
    move_clock(2h)
    expect time_at(expose(ann, screen, design), "ready_at") == coated_at + 3h

    set_drying("coated", 90m)
    expect expose(ann, screen, design).status() == 200
  })
}

test "exposing needs a design that exists, and coating takes none" {
  with_server(() => {
    (screen, design) = (given_screen("A1"), given_design("Fun Run"))
    set_drying("coated", 0s)
    expect admin().post("/screens/1/moves", `{"to":"coated","design_id":1}`).status() == 400
    expect move(admin(), screen, "coated").status() == 200
    expect move(admin(), screen, "exposed").status() == 400
    expect expose(admin(), screen, design + 1).status() == 400
    expect expose(admin(), screen + 1, design).status() == 404
  })
}

test "when two workers make the same move at once, only one does" {
  with_server(() => {
    (workers, screen) = ([hire("ann"), hire("bo")], given_screen("A1"))
    set_drying("coated", 0s)
    statuses =
      simulate(only: [], () => tasks.map_index(2, i => move(workers[i], screen, "coated").status()))
    expect statuses.sorted() == [200, 409]
    expect history_size(screen) == 1
  })
}

test "a longer drying time waits for a move that has passed its checks" {
  with_server(() => {
    (ann, screen, design) = (hire("ann"), given_screen("A1"), given_design("Fun Run"))
    set_drying("coated", 0s)
    _ = move(ann, screen, "coated")

    (exposure, stage_once_set) = race(
      stall_at: saving_history,
      first: () => expose(ann, screen, design),
      second: () => {
        set_drying("coated", 1h)
        admin().get("/screens/{screen}").text_at("stage")
      },
    )

    expect exposure.status() == 200 and stage_once_set == "exposed"
  })
}

test "a move is refused if the clock is set back in the middle of it, and can be tried again" {
  with_server(() => {
    skip_drying()
    ann = hire("ann").with_header("idempotency-key", "k")
    screen = given_printed("A1", given_design("Fun Run"))
    before = ann.get("/screens/{screen}").body

    (refused, _) = race(
      stall_at: "lock table customer_order",  // A reclaim reads this after the time.
      first: () => move(ann, screen, "clean"),
      second: () => move_clock(-1h),
    )

    expect refused.status() == 409 and refused.text_at("error").ends_with("Try again.")

    move_clock(1h)
    expect ann.get("/screens/{screen}").body == before
    expect move(ann, screen, "clean").status() == 200
    expect history_size(screen) == 4
  })
}

// ## Naming the design that's to be washed out

test "a move to clean that names a design only reclaims a screen that has it" {
  with_server(() => {
    ann = given_two_jobs()
    _ = move(admin(), a1, "clean")
    print_as(a1, chess_club)
    before = ann.get("/screens/{a1}").body

    late = wash(ann, a1, fun_run)
    expect late.status() == 409 and late.text_at("code") == "wrong_design"
    expect late.text_at("stage") == "printed" and late.text_at("next_stage") == "clean"
    expect ann.get("/screens/{a1}").body == before
    expect history_size(a1) == 7

    expect wash(ann, a1, chess_club).status() == 200
    expect ann.get("/screens/{a1}/history").int_at("items.7.design_id") == chess_club

    expect wash(ann, a2, fun_run).status() == 200
    history = ann.get("/screens/{a2}/history")
    expect history.int_at("items.3.design_id") == fun_run
      and history.text_at("items.3.color") == "Red"
    expect move(ann, b1, "clean").status() == 200
  })
}

test "a move is refused if the screen gets another design while the request is on its way" {
  with_server(() => {
    ann = given_two_jobs()
    (late, _) = overlap(first: () => wash(ann.with_slow_body(5s), a1, fun_run), second: () => {
      _ = move(admin(), a1, "clean")
      print_as(a1, chess_club)
    })

    expect late.status() == 409 and late.text_at("code") == "wrong_design"
    expect ann.get("/screens/{a1}").text_at("stage") == "printed"
  })
}

test "a hold, a drying time and the wrong stage come before the wrong design" {
  design = each(fun_run, chess_club)
  with_server(() => {
    ann = given_two_jobs()
    _ = reorder("Knights", chess_club)
    held = wash(ann, b1, design)
    expect held.status() == 409 and held.text_at("code") == "held"
    expect held.text_at("held_by.0.customer") == "Knights"

    expect admin().post("/orders/1/cancel", "").status() == 200
    set_drying("printed", 1h)
    early = wash(ann, b1, design)
    expect early.status() == 409 and early.text_at("code") == "still_drying"
    expect early.text_at("ready_at") == ann.get("/screens/{b1}").text_at("ready_at")

    expect wash(ann, given_screen("C1"), design).text_at("code") == "wrong_stage"
  })
}

test "a move to clean takes only a design that exists, and one to coated or printed takes none" {
  with_server(() => {
    ann = given_two_jobs()
    for reply in [
      wash(ann, a2, 999),
      wash(ann, 999, 999),
      ann.post("/screens/{a2}/moves?design_id=2", `{"to": "clean"}`),
    ] {
      expect reply.status() == 400 and reply.text_at("field") == "design_id"
    }

    with_color = `{"to": "clean", "design_id": 1, "color": "Red"}`
    expect ann.post("/screens/{a2}/moves", with_color).status() == 400
    expect ann.get("/screens/{a2}").text_at("stage") == "printed"

    new = given_screen("C1")
    expect ann.post("/screens/{new}/moves", `{"to": "coated", "design_id": 1}`).status() == 400
    _ = (move(ann, new, "coated"), expose(ann, new, chess_club))
    expect ann.post("/screens/{new}/moves", `{"to": "printed", "design_id": 2}`).status() == 400
  })
}

test "only the design is compared, so a screen that's printed again in another color is reclaimed" {
  with_server(() => {
    ann = given_two_jobs()
    _ = move(ann, a1, "clean")
    print_as(a1, fun_run, "Red")

    expect wash(ann, a1, fun_run).status() == 200
    history = ann.get("/screens/{a1}/history")
    expect history.int_at("items.7.design_id") == fun_run
    expect history.text_at("items.7.color") == "Red"
  })
}
