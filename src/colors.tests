import json
import server/scenarios { Reply }
import ./races { race, race_either_way, saving_color_or_screen }
import ./shop {
  admin, expose, given_coated, given_design, given_fun_run, given_printed, given_screen, hire,
  history_colors, move, set_colors, skip_drying, with_server,
}

with scenarios

fn add_design(name: Str, colors: [Str]) -> Reply {
  admin().post("/designs", json.object().put("name", name).put("colors", colors).finish())
}

fn numbered_colors(count: Size) -> List<Text> { List.filled_by(count, i => "Ink {count - i}") }

test "a design has up to 12 colors, in the order that they were given" {
  with_server(() => {
    twelve = numbered_colors(12)
    added = add_design("Fun Run", twelve.map(color => color[..]))
    expect added.status() == 201 and added.json_at("colors") == json.encode(twelve)
    expect admin().post("/designs", `{"name":"Chess Club"}`).json_at("colors") == "[]"

    listed = admin().get("/designs")
    expect listed.json_at("items.0") == added.body and listed.json_at("items.1.colors") == "[]"
  })
}

fn bad_lists() -> List<List<Text>> {
  [
    ["Red", " red"],
    ["Sky Blue", "Navy", "sky\u{a0} bl\u{ad}ue"],
    ["Red", "\u{200b}"],
    ["Red", "a".repeat(201)],
    ["Red", "Na\u{0}vy"],
    numbered_colors(13),
  ]
}

test "a design with a bad color, two that match or too many isn't added" {
  with_server(() => {
    for colors in bad_lists() {
      expect add_design("Fun Run", colors.map(color => color[..])).status() == 400
    }

    expect admin().get("/designs").int_at("items.size") == 0
  })
}

test "a color is shown as it was typed, even if it looks like SQL's own syntax" {
  with_server(() => {
    colors: [Str; 5] = ["NULL", " Sky  Blue ", `{"a",b}`, `\'`, "👕"]
    expect add_design("Fun Run", colors).json_at("colors") == json.encode(colors)
    expect admin().get("/designs").json_at("items.0.colors") == json.encode(colors)
    expect set_colors(1, []).json_at("colors") == "[]"
  })
}

// ## Exposing

test "a screen is exposed as one of its design's colors, and keeps it until it's reclaimed" {
  with_server(() => {
    skip_drying()
    (ann, design, screen) = (hire("ann"), given_fun_run(), given_coated("A1"))
    expect expose(ann, screen, design).status() == 400
    expect expose(ann, screen, design, "Green").status() == 400
    expect ann.get("/screens/{screen}").text_at("stage") == "coated"

    exposed = expose(ann, screen, design, "RED ")
    expect exposed.status() == 200 and exposed.text_at("color") == "Red"
    expect ann.post("/screens/{screen}/moves", `{"to":"printed","color":"Red"}`).status() == 400
    expect move(ann, screen, "printed").text_at("color") == "Red"
    for list in ["/screens", "/reclaim-queue"] {
      expect ann.get(list).text_at("items.0.color") == "Red"
    }

    expect move(ann, screen, "clean").json_at("color") == "null"
    expect history_colors(screen) == ["null", `"Red"`, `"Red"`, `"Red"`]
  })
}

test "a design without colors takes none, not even another design's" {
  with_server(() => {
    skip_drying()
    (_, chess, screen) = (given_fun_run(), given_design("Chess Club"), given_coated("A1"))
    for color in ["Red", ""] { expect expose(admin(), screen, chess, color).status() == 400 }
    expect expose(admin(), screen, chess).json_at("color") == "null"
  })
}

test "a bad color is refused before a wrong stage, a wet screen or one that isn't there" {
  with_server(() => {
    (design, clean, wet) = (given_fun_run(), given_screen("A1"), given_coated("A2"))
    for (screen, status) in [(clean, 409), (wet, 409), (99, 404)] {
      expect expose(admin(), screen, design, "Red").status() == status
      expect expose(admin(), screen, design, "Green").status() == 400
      expect expose(admin(), screen, design).status() == 400
      expect admin().post("/screens/{screen}/moves", `{"to":"clean","color":"Red"}`).status() == 400
    }
  })
}

// ## Replacing a design's colors

fn stored_colors() -> Text { admin().get("/designs").json_at("items.0.colors") }

test "only a manager replaces a design's colors, which are checked as a new design's are" {
  with_server(() => {
    (design, other) = (given_fun_run(), add_design("Chess Club", ["White"]))
    expect set_colors(design, ["Gold"], hire("ann")).status() == 403
    expect set_colors(99, ["Gold"]).status() == 404
    for colors in bad_lists() {
      expect set_colors(design, colors.map(color => color[..])).status() == 400
    }

    for body in ["\{}", `{"colors":null}`] {
      expect admin().put("/designs/{design}/colors", body).status() == 400
    }

    expect stored_colors() == `["White","Red","Navy"]`
    expect set_colors(design, ["navy", "Gold", " RED"]).body
      == `{"id":1,"name":"Fun Run","colors":["Navy","Gold","Red"]}`
    expect stored_colors() == `["Navy","Gold","Red"]`
    expect admin().get("/designs").json_at("items.1") == other.body
  })
}

test "a color can't be left out until its screen has been reclaimed" {
  with_server(() => {
    skip_drying()
    design = given_fun_run()
    screen = given_printed("A1", design, "Red")
    for refused in [set_colors(design, ["White", "Navy"]), set_colors(design, [])] {
      expect refused.status() == 409 and refused.text_at("code") == "color_in_use"
    }

    expect stored_colors() == `["White","Red","Navy"]`
    expect set_colors(design, ["Gold", "RED"]).json_at("colors") == `["Gold","Red"]`

    _ = move(admin(), screen, "clean")
    expect set_colors(design, []).json_at("colors") == "[]"
    expect set_colors(design, ["RED"]).json_at("colors") == `["RED"]`
    expect history_colors(screen) == ["null", `"Red"`, `"Red"`, `"Red"`]
  })
}

test "neither a screen with no color nor another design's keeps a color in use" {
  with_server(() => {
    skip_drying()
    (run, chess) = (given_fun_run(), given_design("Chess Club"))
    (_, early) = (given_printed("A1", run, "Red"), given_printed("A2", chess))
    expect set_colors(chess, ["Red"]).status() == 200
    expect admin().get("/screens/{early}").json_at("color") == "null"
    expect set_colors(chess, []).status() == 200
  })
}

test "of an exposure and a change that leaves out its color, the later is refused" {
  is_manager_first = each(true, false)
  with_server(() => {
    skip_drying()
    (ann, design, screen) = (hire("ann"), given_fun_run(), given_coated("A1"))
    _ = set_colors(design, ["Gold", "Teal"])
    statuses = race_either_way(
      saving_color_or_screen,
      is_manager_first,
      () => set_colors(design, ["Gold"]).status(),
      () => expose(ann, screen, design, "Teal").status(),
    )

    expect (statuses, stored_colors(), ann.get("/screens/{screen}").json_at("color"))
      == if is_manager_first {
        ((200, 400), `["Gold"]`, "null")
      } else {
        ((409, 200), `["Gold","Teal"]`, `"Teal"`)
      }
  })
}

test "an exposure with no color is refused if it arrives as the design is given its first" {
  with_server(() => {
    skip_drying()
    (design, screen) = (given_design("Fun Run"), given_coated("A1"))
    (colored, exposed) = race(
      stall_at: saving_color_or_screen,
      first: () => set_colors(design, ["Gold"]),
      second: () => expose(admin(), screen, design),
    )

    expect colored.status() == 200 and exposed.status() == 400
  })
}

test "of two managers who replace the colors at once, the later one's list stands" {
  with_server(() => {
    design = given_fun_run()
    (earlier, later) = race(
      stall_at: saving_color_or_screen,
      first: () => set_colors(design, ["Gold", "Teal"]),
      second: () => set_colors(design, ["Red", "GOLD"]),
    )

    expect earlier.status() == 200 and later.status() == 200
    expect stored_colors() == `["Red","Gold"]`
  })
}
