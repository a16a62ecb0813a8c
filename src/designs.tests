import server/scenarios
import ./shop { given_design, admin, hire, with_server }

with scenarios

test "managers add designs, and everyone can list them" {
  with_server(() => {
    ann = hire("ann")
    _ = given_design("Fun Run")
    expect ann.post("/designs", `{"name":"Chess Club"}`).status() == 403
    expect ann.get("/designs").json_at("items") == `[{"id":1,"name":"Fun Run","colors":[]}]`
  })
}

test "a design can't be entered twice, even in another case or with spaces around it" {
  with_server(() => {
    _ = given_design("Fun Run")
    expect admin().post("/designs", `{"name":" fun RUN "}`).text_at("code") == "name_taken"
    expect admin().get("/designs").int_at("items.size") == 1
  })
}
