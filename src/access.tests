// These find each route by themselves, including any that's added later.
import tasks
import server/access_test { Customer }
import server/request_search
import server/scenarios { anonymous }
import server/test_db
import server/two_worlds
import ./races { overlap, race, saving_order, while_stalled }
import ./shop {
  admin, expose, given_design, given_fun_run, given_printed, given_screen, hire, move, order,
  reclaim, reorder, set_color, set_colors, set_spoiled, skip_drying, with_server,
}

with scenarios

const worker_writes: Str = "/screens/:id/moves /screens/:id/spoiled /designs/:id/reclaim"

// The library sets up two of these, but they work in the same shop and share all of its records.
fn set_up_crew(name: Str) -> Customer {
  (manager, worker) = (hire("{name} manager", "manager"), hire("{name} worker"))
  skip_drying()
  design = given_design("{name} design")
  _ = (given_printed("{name} 1", design), move(worker, given_screen("{name} 2"), "coated"))
  _ = (order("{name} club", design), reorder("{name} club", design))
  _ = set_colors(design, ["{name} red", "{name} navy"], manager)
  screen = given_printed("{name} 3", design, "{name} red")
  _ = (set_color(screen, "{name} navy", manager), set_spoiled(screen, true, worker))
  _ = given_screen("{name} 4")  // so that the search has a clean screen to coat
  finished = given_design("{name} job")
  _ = (given_printed("{name} 5", finished), reclaim(worker, finished))
  for list in ["/reclaim-queue", "/press-queue", "/screens/{screen}/history"] {
    _ = worker.get("{list}?after={worker.get("{list}?limit=1").text_at("next")}")
  }

  Customer {
    people: [manager, worker],
    refused: [
      (worker, "POST PUT PATCH DELETE /* except {worker_writes}"),
      (worker, "GET /accounts"),
      (anonymous(), "/* except /healthz"),
    ],
    never_changes: [
      ([worker], "select customer_order::text from customer_order"),
      ([worker], "select * from design_color"),
      ([worker], "select * from drying_time"),
      ([worker], "select id, name, role, token_hash::text from account"),
    ],
  }
}

test "each route needs a token, and a worker can change nothing but a screen's stage and mark" {
  set_time_limit(5m)
  access_test.run(with_server, set_up_crew, [:shared("/*")], read_rows: test_db.rows)
}

test "no sequence of requests breaks one of the database's rules, or gets a 500" (
  seed: request_search.Seed,
) {
  set_time_limit(5m)
  request_search.run(with_server, seed, set_up_crew)
}

// A move only works once, so the tests above can't repeat one to see what it changes.
test "a worker's moves leave the orders, drying times and accounts as they were" {
  with_server(() => {
    skip_drying()
    (ann, screen, design) = (hire("ann"), given_screen("A1"), given_design("Fun Run"))
    _ = order("Harriers", design)
    paths = ["/orders", "/drying-times", "/accounts"]
    before = paths.map(path => admin().get(path).body)

    _ = (move(ann, screen, "coated"), expose(ann, screen, design), move(ann, screen, "printed"))
    expect move(ann, screen, "clean").status() == 200
    expect paths.map(path => admin().get(path).body) == before
  })
}

test "someone with no token, or a revoked one, can't tell anything about the shop" {
  set_time_limit(120s)
  two_worlds.run(with_server, worlds => {
    (ann, gone) = (hire("ann"), hire("gone"))
    expect admin().delete("/accounts/3/token").status() == 204
    _ = worlds.secretly(owner: ann, outsiders: [anonymous(), gone], () => {
      skip_drying()
      design = given_design("Fun Run")
      _ = given_printed("A1", design)
      reorder("Harriers", design)
    })
  })
}

// Bo has a token in one world and none in the other, so any reply that's made from it differs.
test "nothing that a worker or a manager is sent depends on someone else's token" {
  set_time_limit(120s)
  two_worlds.run(with_server, worlds => {
    (bo, ann, meg) = (hire("bo"), hire("ann"), hire("meg", "manager"))
    _ = (move(bo, given_screen("A1"), "coated"), given_design("Fun Run"))
    _ = worlds.secretly(owner: bo, outsiders: [ann, meg], () => admin().delete("/accounts/2/token"))

    // These only work on a screen that has a stencil.
    skip_drying()
    _ = set_colors(1, ["Red", "Navy"])
    screen = given_printed("A2", 1, "Red")
    _ = (set_color(screen, "Navy", meg), set_spoiled(screen, true, ann), reclaim(ann, 1))
  })
}

const writes: [(Str, Str, Str); 14] = [
  ("POST", "/accounts", `{"name":"spare","role":"manager"}`),
  ("POST", "/accounts/2/token", `{}`),
  ("DELETE", "/accounts/2/token", `{}`),
  ("POST", "/designs", `{"name":"Chess Club"}`),
  ("PUT", "/designs/1/colors", `{"colors":["Red","Gold"]}`),
  ("POST", "/designs/2/reclaim", `{}`),
  ("PUT", "/drying-times/coated", `{"seconds":1}`),
  ("POST", "/screens", `{"label":"A3"}`),
  ("POST", "/screens/1/moves", `{"to":"coated"}`),
  ("PUT", "/screens/2/color", `{"color":"Navy"}`),
  ("PUT", "/screens/2/spoiled", `{"spoiled":true}`),
  ("POST", "/orders", `{"customer":"Striders","design_id":1}`),
  ("POST", "/orders/1/fulfill", `{}`),
  ("POST", "/orders/1/cancel", `{}`),
]

test "no write is saved once its token has been revoked or replaced, even if it began before" {
  set_time_limit(120s)
  (method, path, body) = writes[each(0..writes.size)]
  ending = each("DELETE", "POST")
  with_server(() => {
    (ann, meg) = (hire("ann"), hire("meg", "manager"))
    skip_drying()
    design = given_fun_run()
    _ = (given_screen("A1"), given_printed("A2", design, "Red"), reorder("Harriers", design))
    _ = given_printed("B1", given_design("Bake Sale"))
    lists = ["/accounts", "/designs", "/drying-times", "/screens", "/orders"]
    before = lists.map(list => admin().get(list).body)

    (late, ended) = overlap(
      first: () => meg.with_slow_body(1s).call(method, path, body),
      second: () => admin().call(ending, "/accounts/3/token", ""),
    )

    expect ended.status() == if ending == "DELETE" { 204 } else { 201 }
    expect late.status() == 401
    expect lists.map(list => admin().get(list).body) == before and ann.get("/me").status() == 200
  })
}

test "a revocation waits for a write that has passed its checks, so nothing is saved after it" {
  with_server(() => {
    meg = hire("meg", "manager")
    _ = reorder("Harriers", given_design("Fun Run"))

    (closed, status_once_revoked) = race(
      stall_at: saving_order,
      first: () => meg.post("/orders/1/cancel", ""),
      second: () => {
        expect admin().delete("/accounts/2/token").status() == 204
        admin().get("/orders/1").text_at("status")
      },
    )

    expect closed.status() == 200 and status_once_revoked == "canceled"
  })
}

test "of two managers who revoke each other at once, one stays" {
  with_server(() => {
    managers = [hire("meg", "manager"), hire("max", "manager")]
    statuses = while_stalled(
      "lock table account in share mode",
      () => tasks.map_index(2, i => managers[i].delete("/accounts/{3 - i}/token").status()),
    )

    expect statuses.sorted() == [204, 401]
    for i, manager in managers {
      expect manager.get("/me").status() == if statuses[i] == 204 { 200 } else { 401 }
    }
  })
}
