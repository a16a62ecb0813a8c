// These find each route by themselves, including any that's added later.
import server/access_test { Customer }
import server/request_search
import server/scenarios { anonymous }
import server/test_db
import server/two_worlds
import ./shop {
  admin, expose, given_design, given_printed, given_screen, hire, move, order, reorder, skip_drying,
  with_server,
}

with scenarios

// The library sets up two of these, but they work in the same shop and share all of its records.
fn set_up_crew(name: Str) -> Customer {
  (manager, worker) = (hire("{name} manager", "manager"), hire("{name} worker"))
  skip_drying()
  design = given_design("{name} design")
  _ = (given_printed("{name} 1", design), move(worker, given_screen("{name} 2"), "coated"))
  _ = (order("{name} club", design), reorder("{name} club", design))
  _ = given_printed("{name} 3", design)
  _ = worker.get("/reclaim-queue?after={worker.get("/reclaim-queue?limit=1").text_at("next")}")

  Customer {
    people: [manager, worker],
    refused: [
      (worker, "POST PUT PATCH DELETE /* except /screens/:id/moves"),
      (worker, "GET /accounts"),
      (anonymous(), "/* except /healthz"),
    ],
    never_changes: [
      ([worker], "select customer_order::text from customer_order"),
      ([worker], "select * from drying_time"),
      ([worker], "select id, name, role, token_hash::text from account"),
    ],
  }
}

test "each route needs a token, and a worker can change nothing but a screen's stage" {
  set_time_limit(5m)
  access_test.run(with_server, set_up_crew, [:shared("/*")], read_rows: test_db.rows)
}

test "no sequence of requests breaks one of the database's rules, or gets a 500" (
  seed: request_search.Seed,
) {
  set_time_limit(5m)
  request_search.run(with_server, seed, set_up_crew)
}

// A move only works once, so the tests above can't repeat one to see what it changes.
test "a worker's moves leave the orders, drying times and accounts as they were" {
  with_server(() => {
    skip_drying()
    (ann, screen, design) = (hire("ann"), given_screen("A1"), given_design("Fun Run"))
    _ = order("Harriers", design)
    paths = ["/orders", "/drying-times", "/accounts"]
    before = paths.map(path => admin().get(path).body)

    _ = (move(ann, screen, "coated"), expose(ann, screen, design), move(ann, screen, "printed"))
    expect move(ann, screen, "clean").status() == 200
    expect paths.map(path => admin().get(path).body) == before
  })
}

test "someone with no token, or a revoked one, can't tell anything about the shop" {
  set_time_limit(120s)
  two_worlds.run(with_server, worlds => {
    (ann, gone) = (hire("ann"), hire("gone"))
    expect admin().delete("/accounts/3/token").status() == 204
    _ = worlds.secretly(owner: ann, outsiders: [anonymous(), gone], () => {
      skip_drying()
      design = given_design("Fun Run")
      _ = given_printed("A1", design)
      reorder("Harriers", design)
    })
  })
}

// Bo has a token in one world and none in the other, so any reply that's made from it differs.
test "nothing that a worker or a manager is sent depends on someone else's token" {
  set_time_limit(120s)
  two_worlds.run(with_server, worlds => {
    (bo, ann, meg) = (hire("bo"), hire("ann"), hire("meg", "manager"))
    _ = (move(bo, given_screen("A1"), "coated"), given_design("Fun Run"))
    _ = worlds.secretly(owner: bo, outsiders: [ann, meg], () => admin().delete("/accounts/2/token"))
  })
}
