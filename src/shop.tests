// Helpers for the scenes, which run the real server beside an empty database, on a simulated
// network and clock.
import json
import sql
import server/db { Schema }
import server/scenarios { Reply, TestClient, as_user }
import server/test_db
import ./database
import ./main

pub const admin_token: Str = "the-admin-token-for-tests"

pub fn with_server(scene: fn()) {
  test_db.run(main.main, database.Migrations.steps, settings: ["ADMIN_TOKEN={admin_token}"], scene)
}

const migrations_in_first_release = 15

// Fun Run, as the first release stored it.
pub const old_fun_run: Sql = "insert into design (name, name_key) values ('Fun Run', 'fun run')"

// The database is the first release's when it's given `rows`, so they needn't keep the later rules.
// The server then runs the other migrations.
pub fn with_upgraded_server(rows: [Sql], scene: fn()) {
  test_db.run(
    main.main,
    database.Migrations.steps[..migrations_in_first_release],
    settings: ["ADMIN_TOKEN={admin_token}"],
    inserts: rows,
    scene,
  )
}

pub fn with_token(name: Str, token: Str) -> TestClient {
  as_user(name).with_header("authorization", "Bearer {token}")
}

pub fn admin() -> TestClient { with_token("admin", admin_token) }

pub fn hire(name: Str, role: Str = "worker") -> TestClient {
  id = admin()
    .post("/accounts", json.object().put("name", name).put("role", role).finish())
    .int_at("id")
  with_token(name, admin().post("/accounts/{id}/token", "").text_at("token"))
}

pub fn given_design(name: Str) -> Int {
  admin().post("/designs", json.object().put("name", name).finish()).int_at("id")
}

pub fn given_fun_run() -> Int {
  admin().post("/designs", `{"name":"Fun Run","colors":["White","Red","Navy"]}`).int_at("id")
}

pub fn set_colors(design: Int, colors: [Str], by: TestClient = admin()) -> Reply {
  by.put("/designs/{design}/colors", json.object().put("colors", colors).finish())
}

pub fn set_color(screen: Int, color: Str, by: TestClient = admin()) -> Reply {
  by.put("/screens/{screen}/color", json.object().put("color", color).finish())
}

pub fn set_spoiled(screen: Int, spoiled: Bool, by: TestClient = admin()) -> Reply {
  by.put("/screens/{screen}/spoiled", json.object().put("spoiled", spoiled).finish())
}

pub fn given_screen(label: Str) -> Int {
  admin().post("/screens", json.object().put("label", label).finish()).int_at("id")
}

pub fn set_drying(stage: Str, time: Duration) {
  body = json.object().put("seconds", time.seconds()).finish()
  expect admin().put("/drying-times/{stage}", body).status() == 200
}

pub fn skip_drying() {
  for stage in ["clean", "coated", "exposed", "printed"] { set_drying(stage, 0s) }
}

pub fn move(by: TestClient, screen: Int, to: Str) -> Reply {
  by.post("/screens/{screen}/moves", json.object().put("to", to).finish())
}

pub fn expose(by: TestClient, screen: Int, design: Int, color: Str? = none) -> Reply {
  var body = json.object().put("to", "exposed").put("design_id", design)
  if color is some(name) { body = body.put("color", name) }
  by.post("/screens/{screen}/moves", body.finish())
}

// A move to clean that names the design that the worker saw.
pub fn wash(by: TestClient, screen: Int, design: Int) -> Reply {
  by.post(
    "/screens/{screen}/moves",
    json.object().put("to", "clean").put("design_id", design).finish(),
  )
}

pub fn reclaim(by: TestClient, design: Int) -> Reply { by.post("/designs/{design}/reclaim", "") }

pub fn order(customer: Str, design: Int) -> Reply {
  admin().post("/orders", json.object().put("customer", customer).put("design_id", design).finish())
}

pub fn reorder(customer: Str, design: Int) -> Reply {
  body = json.object().put("customer", customer).put("design_id", design).put("is_reorder", true)
  admin().post("/orders", body.finish())
}

pub fn given_coated(label: Str) -> Int {
  screen = given_screen(label)
  expect move(admin(), screen, "coated").status() == 200
  screen
}

// Takes a clean screen to printed. Call `skip_drying` first.
pub fn print_as(screen: Int, design: Int, color: Str? = none) {
  expect move(admin(), screen, "coated").status() == 200
  expect expose(admin(), screen, design, color).status() == 200
  expect move(admin(), screen, "printed").int_at("design_id") == design
}

pub fn given_printed(label: Str, design: Int, color: Str? = none) -> Int {
  screen = given_screen(label)
  print_as(screen, design, color)
  screen
}

// The ids of the designs and the screens that the next two functions add to an empty shop.
pub const fun_run = 1
pub const chess_club = 2
pub const a1 = 1
pub const a2 = 2
pub const a3 = 3
pub const b1 = 4

// A1, A2 and A3 are printed as Fun Run's White, Red and Navy, but not in order of id. Nothing needs
// to dry. Returns Ann, a worker whose account is 2.
pub fn given_one_job() -> TestClient {
  skip_drying()
  _ = (given_fun_run(), given_screen("A1"), given_screen("A2"), given_screen("A3"))
  for (screen, color) in [(a3, "Navy"), (a1, "White"), (a2, "Red")] {
    print_as(screen, fun_run, color)
  }

  hire("Ann")
}

// The same, and B1 is printed with Chess Club, which has no colors.
pub fn given_two_jobs() -> TestClient {
  ann = given_one_job()
  _ = given_printed("B1", given_design("Chess Club"))
  ann
}

pub fn time_at(reply: Reply, path: Str) -> Moment { json.decode<Moment>(reply.json_at(path)) }

// The JSON of one field of each item in a list.
pub fn column(reply: Reply, list: Str, field: Str) -> List<Text> {
  List.filled_by(reply.int_at("{list}.size"), i => reply.json_at("{list}.{i}.{field}"))
}

pub fn history_size(screen: Int) -> Int {
  admin().get("/screens/{screen}/history").int_at("items.size")
}

pub fn history_colors(screen: Int) -> List<Text> {
  column(admin().get("/screens/{screen}/history"), "items", "color")
}
