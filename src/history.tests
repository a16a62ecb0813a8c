import server/scenarios
import ./shop {
  admin, b1, expose, given_design, given_screen, given_two_jobs, hire, history_size, move,
  set_drying, skip_drying, with_server,
}

with scenarios

test "the history says who made each move, when, and with which design" {
  with_server(() => {
    (ann, bo, design) = (hire("ann"), hire("bo"), given_design("Fun Run"))
    (screen, other) = (given_screen("A1"), given_screen("A2"))
    skip_drying()
    _ = move(ann, other, "coated")
    moves = [
      move(ann, screen, "coated"),
      expose(bo, screen, design),
      move(ann, screen, "printed"),
      move(bo, screen, "clean"),
    ]

    history = ann.get("/screens/{screen}/history")
    expect history.int_at("items.size") == 4
    for i, reply in moves {
      expect history.text_at("items.{i}.from_stage") == ["clean", "coated", "exposed", "printed"][i]
      expect history.text_at("items.{i}.to_stage") == reply.text_at("stage")
      expect history.text_at("items.{i}.moved_at") == reply.text_at("moved_at")
      expect history.text_at("items.{i}.moved_by_name") == ["ann", "bo"][i % 2]
      expect history.json_at("items.{i}.design_id") == if i == 0 { "null" } else { "{design}" }
    }

    expect ann.get("/screens/99/history").status() == 404
  })
}

test "a refused move leaves the history as it was" {
  with_server(() => {
    (ann, screen, design) = (hire("ann"), given_screen("A1"), given_design("Fun Run"))
    set_drying("coated", 1h)
    _ = move(ann, screen, "coated")
    before = ann.get("/screens/{screen}/history").body

    expect move(ann, screen, "printed").text_at("code") == "wrong_stage"
    expect expose(ann, screen, design).text_at("code") == "still_drying"
    expect ann.get("/screens/{screen}/history").body == before
  })
}

test "whatever fails, a move that's retried is made and recorded once" {
  set_time_limit(120s)
  with_server(() => {
    (ann, screen) = (hire("ann").with_header("idempotency-key", "k"), given_screen("A1"))
    _ = simulate(() => move(ann, screen, "coated"))
    is_moved = ann.get("/screens/{screen}").text_at("stage") == "coated"
    expect history_size(screen) == if is_moved { 1 } else { 0 }

    expect move(ann, screen, "coated").status() == 200
    expect history_size(screen) == 1
  })
}

test "a refused move doesn't use up its idempotency key, and is then made and recorded once" {
  with_server(() => {
    ann = given_two_jobs().with_header("idempotency-key", "a")
    set_drying("printed", 1h)
    expect move(ann, b1, "clean").text_at("code") == "still_drying"

    set_drying("printed", 0s)
    (made, retry) = (move(ann, b1, "clean"), move(ann, b1, "clean"))
    expect made.status() == 200 and retry.status() == 200 and retry.body == made.body
    expect history_size(b1) == 4
  })
}

test "a move stays its worker's once they've left, even if another has the same name" {
  with_server(() => {
    expect move(given_two_jobs(), b1, "clean").status() == 200
    expect admin().delete("/accounts/2/token").status() == 204
    namesake = admin().post("/accounts", `{"name":"Ann","role":"worker"}`)
    expect namesake.status() == 201 and namesake.int_at("id") == 3

    history = admin().get("/screens/{b1}/history")
    expect history.int_at("items.3.moved_by") == 2
    expect history.text_at("items.3.moved_by_name") == "Ann"
  })
}
