// A bad request is told what's wrong with it, and saves nothing.
import sql
import server/scenarios {
  Reply, TestClient, anonymous, close, connect_to, served_routes, write_bytes,
}
import server/test_db
import ./shop {
  a1, a2, a3, admin, column, given_design, given_screen, given_two_jobs, hire, history_size,
  reorder, with_server,
}

with scenarios

const largest_body = 65_536

fn too_large(body: Str) -> Text { body.pad_end(largest_body + 1) }

test "a worker's move gets 413 if it's a byte too large, and is made if it isn't" {
  with_server(() => {
    (ann, screen, body) = (hire("ann"), given_screen("A1"), `{"to": "coated"}`)
    refused = ann.post("/screens/{screen}/moves", too_large(body))
    expect refused.status() == 413 and refused.text_at("error") == "the request is too large"
    expect ann.get("/screens/{screen}").text_at("stage") == "clean"
    expect history_size(screen) == 0
    expect ann.post("/screens/{screen}/moves", body.pad_end(largest_body)).status() == 200
  })
}

test "a design that's too large gets 413 from a manager, 403 from a worker and 401 once revoked" {
  with_server(() => {
    (ann, meg, gone) = (hire("ann"), hire("meg", "manager"), hire("gone", "manager"))
    expect admin().delete("/accounts/4/token").status() == 204
    body = too_large(`{"name":"Fun Run"}`)
    expect [meg, ann, gone].map(by => by.post("/designs", body).status()) == [413, 403, 401]
    expect admin().get("/designs").int_at("items.size") == 0
  })
}

test "a change of token that's too large gets 413, and the token still works" {
  with_server(() => {
    (ann, meg) = (hire("ann"), hire("meg", "manager"))
    for by in [admin(), meg] {
      for method in ["POST", "DELETE"] {
        expect by.call(method, "/accounts/2/token", too_large("\{}")).status() == 413
        expect ann.get("/me").status() == 200
      }
    }
  })
}

test "a list refuses a limit that isn't from 1 to 100, and an after that it never gave" {
  with_server(() => {
    ann = given_two_jobs()
    for limit in [0, 101] {
      refused = ann.get("/reclaim-queue?limit={limit}")
      expect refused.status() == 400 and refused.text_at("field") == "limit"
    }

    expect ann.get("/reclaim-queue?after=zzz").status() == 400
  })
}

// ## Every route, caller and way of sending a body

// A request's headers about its body, what's sent of that, and the status that it deserves.
data BadBody { headers: Text, sent: Text, status: Int }

fn chunk(text: Str) -> Text { "{text.size.hex(1)}\r\n{text}\r\n" }

const chunked: Str = "transfer-encoding: chunked"

fn bad_bodies() -> List<BadBody> {
  large = too_large("\{}")
  sized = "content-length: {large.size}"
  [
    BadBody { headers: sized, sent: large, status: 413 },
    BadBody { headers: "{sized}\r\nidempotency-key: k", sent: large, status: 413 },
    BadBody { headers: "{sized}\r\nexpect: 100-continue", sent: "", status: 413 },
    BadBody { headers: "content-length: 999999999999", sent: "", status: 413 },
    BadBody { headers: chunked, sent: chunk(large) + chunk(""), status: 413 },
    BadBody { headers: chunked, sent: "not a chunk\r\n", status: 400 },
  ]
}

// Opens the connection "raw", and returns the start of a request for it.
fn begin(by: TestClient, route: Str, headers: Str) -> Text {
  connect_to("raw", scenarios.port)
  own = by.headers.map(((name, value)) => "{name}: {value}\r\n").join("")
  "{route} HTTP/1.1\r\nhost: 127.0.0.1\r\ncontent-type: application/json\r\n{own}{headers}\r\n\r\n"
}

// Sends the rest of it, and returns the reply's status.
fn finish(rest: Str) -> Int? {
  reply = write_bytes("raw", rest, 5s).bytes()
  close("raw")
  (try reply.split(' ').get(1)).to_int()
}

fn shop_rows() -> List<List<List<Text?>>> {
  queries: List<Sql> = [
    "select account::text from account order by id",
    "select design::text from design order by id",
    "select design_color::text from design_color order by design_id, position",
    "select drying_time::text from drying_time order by stage",
    "select screen::text from screen order by id",
    "select stage_change::text from stage_change order by id",
    "select customer_order::text from customer_order order by id",
  ]

  queries.map(query => test_db.rows(query))
}

// This asks the server for its routes, so it covers any that's added later.
fn shop_routes() -> List<(Text, Text)> {
  routes = served_routes().filter(((_, pattern)) => pattern != "/healthz")
  expect routes.size >= 20
  routes
}

fn path_of(pattern: Str) -> Text { pattern.replace(":id", "2").replace(":stage", "coated") }

fn is_for_workers(method: Str, pattern: Str) -> Bool {
  if method == "GET" { return pattern != "/accounts" }
  pattern is "/screens/:id/moves" | "/screens/:id/spoiled" | "/designs/:id/reclaim"
}

test "on every route, a body that can't be taken gets 401, 403 or its own status, in that order" {
  set_time_limit(120s)
  bad = bad_bodies()[each(0..bad_bodies().size)]
  query = each("", "?color=Red")
  with_server(() => {
    (ann, meg, gone) = (hire("ann"), hire("meg", "manager"), hire("gone", "manager"))
    expect admin().delete("/accounts/4/token").status() == 204
    design = given_design("Fun Run")
    _ = (
      given_screen("A1"),
      given_screen("A2"),
      reorder("Harriers", design),
      reorder("Ace", design),
    )
    before = shop_rows()

    for (method, pattern) in shop_routes() {
      route = "{method} {path_of(pattern)}{query}"
      deserved: List<(TestClient, Int)> = [
        (admin(), bad.status),
        (meg, bad.status),
        (ann, if is_for_workers(method, pattern) { bad.status } else { 403 }),
        (gone, 401),
        (anonymous(), 401),
      ]
      for (by, status) in deserved {
        found = finish(begin(by, route, bad.headers) + bad.sent)
        expect (by.name, route, found) == (by.name, route, some(status))
      }
    }

    expect shop_rows() == before
  })
}

test "a token that ends while too large a body is arriving gets 401" {
  route = each("POST /designs", "POST /screens/1/moves", "POST /accounts/2/token")
  with_server(() => {
    meg = hire("meg", "manager")
    expect write_bytes("raw", begin(meg, route, chunked) + chunk("\{}"), 1s).bytes().is_empty()
    expect admin().delete("/accounts/2/token").status() == 204
    expect finish(chunk(too_large("")) + chunk("")) == 401
  })
}

// ## Names that a route doesn't take

// The name that the request was refused for, if it was.
fn unknown_name(reply: Reply) -> Text? {
  if reply.status() != 400 or reply.text_at("code") != "unknown_name" { return none }
  reply.text_at("field")
}

test "a design's reclaim that names a color is refused, and washes nothing" {
  with_server(() => {
    ann = given_two_jobs()
    expect unknown_name(ann.post("/designs/1/reclaim", `{"color": "Red"}`)) == "color"
    expect unknown_name(ann.post("/designs/1/reclaim?color=Red", "")) == "color"
    for body in [`["Red"]`, `{"color"`] {
      expect ann.post("/designs/1/reclaim", body).status() == 400
    }

    for screen in [a1, a2, a3] {
      expect ann.get("/screens/{screen}").text_at("stage") == "printed"
      expect history_size(screen) == 3
    }

    expect column(ann.post("/designs/1/reclaim", `{}`), "reclaimed", "id") == ["1", "2", "3"]
    expect column(ann.call_with_bytes("POST", "/designs/2/reclaim", ""), "reclaimed", "id") == ["4"]
  })
}

test "an order isn't entered or closed if part of the request would be ignored" {
  with_server(() => {
    (ann, meg) = (given_two_jobs(), hire("meg", "manager"))
    first = meg.post("/orders?is_reorder=true", `{"customer": "Harriers", "design_id": 1}`)
    expect unknown_name(first) == "is_reorder"
    expect ann.get("/orders").int_at("items.size") == 0

    expect reorder("Harriers", 1).status() == 201
    expect unknown_name(meg.post("/orders/1/fulfill", `{"partial": true}`)) == "partial"
    expect unknown_name(meg.post("/orders/1/cancel?dry_run", "")) == "dry_run"
    expect ann.get("/orders/1").text_at("status") == "pending"
    for screen in [a1, a2, a3] {
      expect shop.move(ann, screen, "clean").text_at("code") == "held"
    }
  })
}

test "a change of token that has a field is refused, and the token still works" {
  with_server(() => {
    (ann, meg) = (hire("ann"), hire("meg", "manager"))
    for method in ["POST", "DELETE"] {
      reply = meg.call(method, "/accounts/2/token", `{"expires_in": 60}`)
      expect unknown_name(reply) == "expires_in" and ann.get("/me").status() == 200
    }
  })
}

test "a read refuses a filter that it doesn't have, and takes those that it does" {
  with_server(() => {
    ann = given_two_jobs()
    expect unknown_name(ann.get("/reclaim-queue?status=washable")) == "status"
    expect unknown_name(ann.get("/screens?design_id=1")) == "design_id"
    expect unknown_name(ann.get("/press-queue?stauts=ready")) == "stauts"
    expect unknown_name(ann.get("/orders?status=pending&customer=")) == "customer"
    expect unknown_name(ann.get("/screens/1?limit=1")) == "limit"

    first = ann.get("/screens?stage=printed&limit=2")
    second = ann.get("/screens?stage=printed&limit=2&after={first.text_at("next")}")
    expect column(first, "items", "id") == ["1", "2"]
      and column(second, "items", "id") == ["3", "4"]
    for path in [
      "/press-queue?status=ready&design_id=1&limit=5",
      "/reclaim-queue?",
      "/drying-times?limit=100",
      "/healthz?probe=1",
    ] {
      expect (path, ann.get(path).status()) == (path, 200)
    }
  })
}

test "an empty name is unknown too, and the reply has no field" {
  with_server(() => {
    refused = given_two_jobs().get("/reclaim-queue?=1")
    expect refused.status() == 400 and refused.text_at("code") == "unknown_name"
    expect not refused.body.contains(`"field"`)
  })
}

test "a read ignores its body" {
  with_server(() => {
    ann = given_two_jobs()
    reply = ann.call("GET", "/screens", `{"stage": "clean"}`)
    expect reply.int_at("items.size") == 4 and reply.body == ann.get("/screens").body
  })
}

test "401, 403 and 413 come before an unknown name" {
  with_server(() => {
    ann = given_two_jobs()
    expect anonymous().get("/reclaim-queue?status=washable").status() == 401
    expect ann.post("/orders?is_reorder=true", `{"customer":"Ace","design_id":1}`).status() == 403
    expect ann.post("/designs/1/reclaim?color=Red", too_large(`{}`)).status() == 413
  })
}

// ## Every route, and every way of sending it a name

// From README.md, and not from the handlers. A route that isn't here takes none.
table query_names(method: Str, pattern: Str) -> Str {
  "GET" | "/orders" or "/press-queue" => "limit after status design_id"
  "GET" | "/screens"                  => "limit after stage"
  "GET" | "/accounts" or "/designs" or "/drying-times" => "limit after"
  "GET" | "/reclaim-queue" or "/screens/:id/history" => "limit after"
  _     | _                           => ""
}

// Each is a query and the name in it.
const sample_queries: List<(Text, Text)> = [
  ("limit=1", "limit"),
  ("after=", "after"),
  ("stage=printed", "stage"),
  ("status=", "status"),
  ("design_id=1", "design_id"),
  ("id=2", "id"),
  ("to=clean", "to"),
  ("dry_run", "dry_run"),
  ("&&%6cimit=1&", "limit"),
  ("Limit=1", "Limit"),
  ("limit[]=1", "limit[]"),
  ("limit+=1", "limit "),
  ("limit%3D1", "limit=1"),
  ("after;limit=1", "after;limit"),
  ("?limit=1", "?limit"),
  ("%zz", "%zz"),
  ("%00%ff", "\u{0}\u{fffd}"),
]

test "every route refuses exactly the query names that it doesn't take, and saves nothing" {
  set_time_limit(120s)
  with_server(() => {
    (ann, meg) = (given_two_jobs(), hire("meg", "manager"))
    _ = (reorder("Harriers", 1), reorder("Ace", 1))
    before = shop_rows()

    for (method, pattern) in shop_routes() {
      for (query, name) in sample_queries {
        target = "{path_of(pattern)}?{query}"
        reply = meg.call(method, target, "")
        if query_names(method, pattern).words().has(name) {
          expect (target, reply.status()) == (target, 200)
        } else {
          expect (method, target, unknown_name(reply)) == (method, target, some(name))
        }
      }

      callers = [anonymous(), ann]
      statuses = callers.map(by => by.call(method, "{path_of(pattern)}?x", "").status())
      expect statuses == [401, if is_for_workers(method, pattern) { 400 } else { 403 }]
    }

    expect shop_rows() == before
  })
}

test "every write refuses an unknown field, or a body that's no object, as an order does" {
  set_time_limit(120s)
  with_server(() => {
    (_, meg) = (given_two_jobs(), hire("meg", "manager"))
    _ = (reorder("Harriers", 1), reorder("Ace", 1))
    before = shop_rows()

    for body in [
      `{"x":1}`,
      `{"x":null}`,
      `{"":1}`,
      `{"x"`,
      `{} {}`,
      "[]",
      "null",
      "0",
      " ",
      "x=1",
    ] {
      usual = meg.post("/orders", body)
      for (method, pattern) in shop_routes().filter(((method, _)) => method != "GET") {
        reply = meg.call(method, path_of(pattern), body)
        expect (pattern, body, reply.status(), reply.body) == (pattern, body, 400, usual.body)
      }
    }

    expect shop_rows() == before
  })
}

test "a write that takes no body accepts an empty one or an empty object, and a bare ?" {
  body = each("", `{}`, ` { } `)
  with_server(() => {
    _ = (given_two_jobs(), reorder("Harriers", 1), reorder("Ace", 1))
    expect admin().post("/orders/1/fulfill?", body).status() == 200
    expect admin().post("/orders/2/cancel?", body).status() == 200
    expect admin().post("/designs/1/reclaim?", body).int_at("reclaimed.size") == 3
    expect admin().post("/accounts/2/token?", body).status() == 201
    expect admin().call("DELETE", "/accounts/2/token?", body).status() == 204

    in_chunks = if body.is_empty() { chunk("") } else { chunk(body) + chunk("") }
    expect finish(begin(admin(), "POST /designs/2/reclaim", chunked) + in_chunks) == 200
  })
}

test "an unknown name is refused even if the caller was let in before the body was sent" {
  (route, body) = each(
    ("POST /designs/1/reclaim?color=Red", `{}`),
    ("POST /designs/1/reclaim", `{"color":"Red"}`),
    ("GET /reclaim-queue?status=washable", `{}`),
    ("GET /press-queue?stauts=ready", `{}`),
  )
  with_server(() => {
    ann = given_two_jobs()
    head = begin(ann, route, "content-length: {body.size}\r\nexpect: 100-continue")
    expect write_bytes("raw", head, 1s).bytes().starts_with("HTTP/1.1 100 ")
    expect finish(body) == 400
  })
}

test "a token that ends while a request with an unknown name is arriving gets 401" {
  (path, body) = each(("/designs/1/reclaim?color=Red", `{}`), ("/accounts/2/token", `{"x":1}`))
  with_server(() => {
    meg = hire("meg", "manager")
    sent = begin(meg, "POST {path}", chunked) + chunk(body)
    expect write_bytes("raw", sent, 1s).bytes().is_empty()
    expect admin().delete("/accounts/2/token").status() == 204
    expect finish(chunk("")) == 401
  })
}

test "an unknown name is refused whatever its idempotency key, and doesn't use that up" {
  with_server(() => {
    ann = given_two_jobs().with_header("idempotency-key", "k")
    for _ in 0..2 {
      expect unknown_name(ann.post("/designs/1/reclaim?color=Red", "")) == "color"
      expect unknown_name(ann.post("/designs/1/reclaim", `{"color":"Red"}`)) == "color"
      expect ann.post("/designs/1/reclaim", "").int_at("reclaimed.size") == 3
    }
  })
}
