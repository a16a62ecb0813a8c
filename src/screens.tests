import server/scenarios
import ./shop { admin, given_screen, hire, with_server }

with scenarios

test "only a manager adds a screen, which starts clean and dry" {
  with_server(() => {
    ann = hire("ann")
    expect ann.post("/screens", `{"label":"A1"}`).status() == 403
    expect ann.get("/screens/1").status() == 404

    _ = given_screen("A1")
    expect ann.get("/screens/1").body
      == `{"id":1,"label":"A1","stage":"clean","design_id":null,"color":null,"spoiled":false,`
        + `"moved_at":null,"ready_at":null}`
    expect admin().post("/screens", `{"label":"a1"}`).text_at("code") == "label_taken"
  })
}

test "screens are listed a page at a time, and by stage" {
  with_server(() => {
    for label in ["A1", "A2", "A3"] { _ = given_screen(label) }
    first = admin().get("/screens?stage=clean&limit=2")
    expect first.int_at("items.size") == 2
    expect admin().get("/screens?after={first.text_at("next")}").text_at("items.0.label") == "A3"
    expect admin().get("/screens?stage=coated").int_at("items.size") == 0
  })
}
