// These find each route by themselves, including any that's added later.
import server/access_test { Customer }
import server/request_search
import server/scenarios { anonymous }
import server/test_db
import ./shop {
  admin, expose, given_design, given_printed, given_screen, hire, move, order, reorder, skip_drying,
  with_server,
}

with scenarios

// The library sets up two of these, but they work in the same shop and share all of its records.
fn set_up_crew(name: Str) -> Customer {
  (manager, worker) = (hire("{name} manager", "manager"), hire("{name} worker"))
  skip_drying()
  design = given_design("{name} design")
  _ = (given_printed("{name} 1", design), move(worker, given_screen("{name} 2"), "coated"))
  _ = (order("{name} club", design), reorder("{name} club", design))
  _ = given_printed("{name} 3", design)
  _ = worker.get("/reclaim-queue?after={worker.get("/reclaim-queue?limit=1").text_at("next")}")

  Customer {
    people: [manager, worker],
    refused: [
      (worker, "POST PUT PATCH DELETE /* except /screens/:id/moves"),
      (worker, "GET /accounts"),
      (anonymous(), "/* except /healthz"),
    ],
    never_changes: [
      ([worker], "select customer_order::text from customer_order"),
      ([worker], "select * from drying_time"),
      ([worker], "select id, name, role, token_hash::text from account"),
    ],
  }
}

test "each route needs a token, and a worker can change nothing but a screen's stage" {
  set_time_limit(5m)
  access_test.run(with_server, set_up_crew, [:shared("/*")], read_rows: test_db.rows)
}

test "no sequence of requests breaks one of the database's rules, or gets a 500" (
  seed: request_search.Seed,
) {
  set_time_limit(5m)
  request_search.run(with_server, seed, set_up_crew)
}

// A move only works once, so the tests above can't repeat one to see what it changes.
test "a worker's moves leave the orders, drying times and accounts as they were" {
  with_server(() => {
    skip_drying()
    (ann, screen, design) = (hire("ann"), given_screen("A1"), given_design("Fun Run"))
    _ = order("Harriers", design)
    paths = ["/orders", "/drying-times", "/accounts"]
    before = paths.map(path => admin().get(path).body)

    _ = (move(ann, screen, "coated"), expose(ann, screen, design), move(ann, screen, "printed"))
    expect move(ann, screen, "clean").status() == 200
    expect paths.map(path => admin().get(path).body) == before
  })
}
