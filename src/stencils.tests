import server/scenarios
import ./races { race_either_way, saving_color_or_screen }
import ./shop {
  admin, expose, given_coated, given_design, given_fun_run, given_printed, given_screen, hire,
  history_colors, move, reorder, set_color, set_colors, set_drying, set_spoiled, skip_drying,
  with_server,
}

with scenarios

// ## A screen's color

test "only a manager corrects a screen's color, and the history keeps the one that it had" {
  with_server(() => {
    skip_drying()
    design = given_fun_run()
    screen = given_printed("A1", design, "Red")
    expect set_colors(design, ["Gold", "RED"]).status() == 200
    expect set_color(screen, "Gold", hire("ann")).status() == 403

    expect set_color(screen, " gold").text_at("color") == "Gold"
    expect set_colors(design, ["Gold"]).status() == 200
    expect move(admin(), screen, "clean").status() == 200
    expect history_colors(screen) == ["null", `"Red"`, `"Red"`, `"Gold"`]
  })
}

test "a correction is checked as an exposure is" {
  with_server(() => {
    skip_drying()
    red = given_printed("A1", given_fun_run(), "Red")
    plain = given_printed("A2", given_design("Chess Club"))
    for body in [`{"color":"Green"}`, `{"color":" "}`, `{"color":null}`, "\{}"] {
      expect admin().put("/screens/{red}/color", body).status() == 400
    }

    expect admin().get("/screens/{red}").text_at("color") == "Red"
    expect set_color(plain, "Red").status() == 400
    expect admin().put("/screens/{plain}/color", `{"color":null}`).json_at("color") == "null"
  })
}

test "a correction changes nothing else, even on a screen that's drying or held" {
  with_server(() => {
    skip_drying()
    design = given_fun_run()
    (held, wet) = (given_printed("A1", design, "Red"), given_coated("A2"))
    set_drying("exposed", 1h)
    _ = (expose(admin(), wet, design, "Red"), reorder("Harriers", design))

    for screen in [held, wet] {
      (shown, history) =
        (admin().get("/screens/{screen}"), admin().get("/screens/{screen}/history"))
      expect set_color(screen, "Navy").body == shown.body.replace("Red", "Navy")
      expect admin().get("/screens/{screen}/history").body == history.body
    }

    expect move(admin(), held, "clean").text_at("code") == "held"
  })
}

test "a clean or coated screen can't be given a color" {
  with_server(() => {
    _ = given_fun_run()
    for screen in [given_screen("A1"), given_coated("A2")] {
      refused = set_color(screen, "Red")
      expect refused.status() == 409 and refused.text_at("code") == "no_stencil"
    }

    expect set_color(99, "Red").status() == 404
  })
}

test "of a correction and a change that leaves out its color, the later is refused" {
  is_correction_first = each(true, false)
  with_server(() => {
    skip_drying()
    design = given_fun_run()
    screen = given_printed("A1", design, "Red")
    statuses = race_either_way(
      saving_color_or_screen,
      is_correction_first,
      () => set_color(screen, "Navy").status(),
      () => set_colors(design, ["Red"]).status(),
    )

    expect (statuses, admin().get("/screens/{screen}").text_at("color"))
      == if is_correction_first { ((200, 409), "Navy") } else { ((400, 200), "Red") }
  })
}

test "a correction and a reclaim take turns" {
  is_correction_first = each(true, false)
  with_server(() => {
    skip_drying()
    screen = given_printed("A1", given_fun_run(), "Red")
    statuses = race_either_way(
      saving_color_or_screen,
      is_correction_first,
      () => set_color(screen, "Navy").status(),
      () => move(admin(), screen, "clean").status(),
    )

    expect (statuses, history_colors(screen)[3])
      == if is_correction_first { ((200, 200), `"Navy"`) } else { ((409, 200), `"Red"`) }
    expect admin().get("/screens/{screen}").json_at("color") == "null"
  })
}

// ## Spoiled stencils

test "a spoiled screen goes through every stage, and isn't spoiled once it's reclaimed" {
  with_server(() => {
    skip_drying()
    (ann, design, screen) = (hire("ann"), given_fun_run(), given_coated("A1"))
    expect expose(ann, screen, design, "Red").json_at("spoiled") == "false"
    expect set_spoiled(screen, true, ann).json_at("spoiled") == "true"
    expect move(ann, screen, "printed").json_at("spoiled") == "true"
    expect set_color(screen, "Navy").json_at("spoiled") == "true"
    for list in ["/screens", "/reclaim-queue"] {
      expect ann.get(list).json_at("items.0.spoiled") == "true"
    }

    expect set_colors(design, ["Red"]).text_at("code") == "color_in_use"
    expect move(ann, screen, "clean").json_at("spoiled") == "false"
  })
}

test "a mark changes nothing else, even on a screen that's drying or held, and can be taken off" {
  with_server(() => {
    skip_drying()
    (ann, design) = (hire("ann"), given_fun_run())
    (held, wet) = (given_printed("A1", design, "Red"), given_coated("A2"))
    set_drying("exposed", 1h)
    _ = (expose(ann, wet, design, "Red"), reorder("Harriers", design))

    for (screen, next, code) in [(held, "clean", "held"), (wet, "printed", "still_drying")] {
      (shown, history) = (ann.get("/screens/{screen}"), ann.get("/screens/{screen}/history"))
      for spoiled in [true, true, false] {
        expect set_spoiled(screen, spoiled, ann).body
          == shown.body.replace(`"spoiled":false`, "\"spoiled\":{spoiled}")
        expect ann.get("/screens/{screen}/history").body == history.body
        expect move(ann, screen, next).text_at("code") == code
      }
    }
  })
}

test "a mark has to be true or false, and a clean or coated screen can't have either" {
  with_server(() => {
    skip_drying()
    printed = given_printed("A1", given_design("Fun Run"))
    for body in ["\{}", `{"spoiled":null}`, `{"spoiled":"true"}`] {
      expect admin().put("/screens/{printed}/spoiled", body).status() == 400
    }

    for screen in [given_screen("A2"), given_coated("A3")] {
      for refused in [set_spoiled(screen, true), set_spoiled(screen, false)] {
        expect refused.status() == 409 and refused.text_at("code") == "no_stencil"
      }
    }

    expect set_spoiled(99, true).status() == 404
  })
}

test "a mark that's made as a screen moves lasts through printing, and not through reclaiming" {
  (is_mark_first, to) = (each(true, false), each("printed", "clean"))
  with_server(() => {
    skip_drying()
    (ann, screen) = (hire("ann"), given_coated("A1"))
    _ = expose(ann, screen, given_design("Fun Run"))
    if to == "clean" { _ = move(ann, screen, "printed") }

    statuses = race_either_way(
      saving_color_or_screen,
      is_mark_first,
      () => set_spoiled(screen, true, ann).status(),
      () => move(admin(), screen, to).status(),
    )

    expect statuses == (if to == "clean" and not is_mark_first { 409 } else { 200 }, 200)
    expect ann.get("/screens/{screen}").json_at("spoiled") == "{to == "printed"}"
  })
}
