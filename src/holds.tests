import server/scenarios
import ./races { race, saving_history, saving_order }
import ./shop {
  admin, b1, chess_club, given_design, given_printed, given_two_jobs, hire, move, order, reorder,
  skip_drying, with_server,
}

with scenarios

test "a screen is held until every reorder for its design is closed" {
  with_server(() => {
    skip_drying()
    (ann, design) = (hire("ann"), given_design("Fun Run"))
    screens = [given_printed("A1", design), given_printed("A2", design)]
    _ = reorder("Harriers", design)
    _ = reorder("Striders", design)

    for screen in screens {
      before = [ann.get("/screens/{screen}").body, ann.get("/screens/{screen}/history").body]
      refused = move(ann, screen, "clean")
      expect refused.status() == 409 and refused.text_at("code") == "held"
      expect refused.json_at("held_by")
        == `[{"order_id":1,"customer":"Harriers"},{"order_id":2,"customer":"Striders"}]`
      expect before
        == [ann.get("/screens/{screen}").body, ann.get("/screens/{screen}/history").body]
    }

    _ = admin().post("/orders/1/fulfill", "")
    expect move(admin(), screens[0], "clean").text_at("held_by.0.customer") == "Striders"
    _ = admin().post("/orders/2/cancel", "")
    expect move(ann, screens[0], "clean").status() == 200
  })
}

test "neither a first order nor another design's reorder holds a screen" {
  with_server(() => {
    skip_drying()
    (run, chess) = (given_design("Fun Run"), given_design("Chess Club"))
    _ = order("Harriers", run)
    _ = reorder("Knights", chess)
    expect move(admin(), given_printed("A1", run), "clean").status() == 200
  })
}

test "an order that follows a canceled first one is a reorder, and holds the screen" {
  with_server(() => {
    ann = given_two_jobs()
    _ = order("Knights", chess_club)
    expect admin().post("/orders/1/cancel", "").status() == 200
    expect order("Knights", chess_club).json_at("is_reorder") == "true"

    refused = move(ann, b1, "clean")
    expect refused.status() == 409 and refused.text_at("code") == "held"
    expect refused.json_at("held_by") == `[{"order_id":2,"customer":"Knights"}]`
  })
}

test "a screen can be exposed and printed for a reorder, and is then held by it" {
  with_server(() => {
    skip_drying()
    design = given_design("Fun Run")
    _ = reorder("Harriers", design)
    expect move(admin(), given_printed("A1", design), "clean").text_at("code") == "held"
  })
}

test "a reclaim waits for a reorder that's on its way in, and is refused" {
  with_server(() => {
    skip_drying()
    (ann, design) = (hire("ann"), given_design("Fun Run"))
    screen = given_printed("A1", design)

    (entered, reclaim) = race(
      stall_at: saving_order,
      first: () => reorder("Harriers", design),
      second: () => move(ann, screen, "clean"),
    )

    expect entered.status() == 201
    expect reclaim.status() == 409 and reclaim.text_at("code") == "held"
  })
}

test "a reorder waits for a reclaim that has passed its checks, so no screen goes after it's entered" {
  with_server(() => {
    skip_drying()
    (ann, design) = (hire("ann"), given_design("Fun Run"))
    screen = given_printed("A1", design)

    (reclaim, stage_once_entered) = race(
      stall_at: saving_history,
      first: () => move(ann, screen, "clean"),
      second: () => {
        expect reorder("Harriers", design).status() == 201
        admin().get("/screens/{screen}").text_at("stage")
      },
    )

    expect reclaim.status() == 200 and stage_once_entered == "clean"
  })
}
