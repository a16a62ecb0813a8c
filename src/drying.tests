import server/scenarios
import ./shop { admin, hire, with_server }

with scenarios

test "each stage starts with a drying time, which only a manager can change" {
  with_server(() => {
    ann = hire("ann")
    expect ann.put("/drying-times/coated", `{"seconds":0}`).status() == 403
    expect admin().put("/drying-times/clean", `{"seconds":90}`).status() == 200

    times = ann.get("/drying-times")
    expect times.int_at("items.size") == 4
    expect times.json_at("items.0") == `{"stage":"clean","seconds":90}`
    expect times.json_at("items.1") == `{"stage":"coated","seconds":3600}`
    expect times.json_at("items.2") == `{"stage":"exposed","seconds":1800}`
    expect times.json_at("items.3") == `{"stage":"printed","seconds":0}`
  })
}

test "the drying times are all listed, whatever the limit and after" {
  with_server(() => {
    for query in ["limit=1", "limit=0&after=x"] {
      expect admin().get("/drying-times?{query}").body == admin().get("/drying-times").body
    }
  })
}

test "a drying time is from none up to a year, for a stage that exists" {
  with_server(() => {
    expect admin().put("/drying-times/coated", `{"seconds":0}`).status() == 200
    expect admin().put("/drying-times/coated", `{"seconds":31622400}`).status() == 200
    expect admin().put("/drying-times/coated", `{"seconds":31622401}`).status() == 400
    expect admin().put("/drying-times/coated", `{"seconds":-1}`).status() == 400
    expect admin().put("/drying-times/baked", `{"seconds":1}`).status() == 404
  })
}
