import json
import server/scenarios { Reply }
import ./shop { admin, with_server }

with scenarios

fn add_design(name: Str, colors: [Str]) -> Reply {
  admin().post("/designs", json.object().put("name", name).put("colors", colors).finish())
}

fn numbered_colors(count: Size) -> List<Text> { List.filled_by(count, i => "Ink {count - i}") }

test "a design has up to 12 colors, in the order that they were given" {
  with_server(() => {
    twelve = numbered_colors(12)
    added = add_design("Fun Run", twelve.map(color => color[..]))
    expect added.status() == 201 and added.json_at("colors") == json.encode(twelve)
    expect admin().post("/designs", `{"name":"Chess Club"}`).json_at("colors") == "[]"

    listed = admin().get("/designs")
    expect listed.json_at("items.0") == added.body and listed.json_at("items.1.colors") == "[]"
  })
}

fn bad_lists() -> List<List<Text>> {
  [
    ["Red", " red"],
    ["Sky Blue", "Navy", "sky\u{a0} bl\u{ad}ue"],
    ["Red", "\u{200b}"],
    ["Red", "a".repeat(201)],
    ["Red", "Na\u{0}vy"],
    numbered_colors(13),
  ]
}

test "a design with a bad color, two that match or too many isn't added" {
  with_server(() => {
    for colors in bad_lists() {
      expect add_design("Fun Run", colors.map(color => color[..])).status() == 400
    }

    expect admin().get("/designs").int_at("items.size") == 0
  })
}

test "a color is shown as it was typed, even if it looks like SQL's own syntax" {
  with_server(() => {
    colors: [Str; 5] = ["NULL", " Sky  Blue ", `{"a",b}`, `\'`, "👕"]
    expect add_design("Fun Run", colors).json_at("colors") == json.encode(colors)
    expect admin().get("/designs").json_at("items.0.colors") == json.encode(colors)
  })
}
