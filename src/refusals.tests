// A bad request is told what's wrong with it, and saves nothing.
import server/scenarios
import ./shop { admin, given_screen, hire, with_server }

with scenarios

const largest_body = 65_536

fn too_large(body: Str) -> Text { body.pad_end(largest_body + 1) }

test "a worker's move gets 413 if it's a byte too large, and is made if it isn't" {
  with_server(() => {
    (ann, screen, body) = (hire("ann"), given_screen("A1"), `{"to": "coated"}`)
    refused = ann.post("/screens/{screen}/moves", too_large(body))
    expect refused.status() == 413 and refused.text_at("error") == "the request is too large"
    expect ann.get("/screens/{screen}").text_at("stage") == "clean"
    expect ann.get("/screens/{screen}/history").int_at("items.size") == 0
    expect ann.post("/screens/{screen}/moves", body.pad_end(largest_body)).status() == 200
  })
}

test "a design that's too large gets 413 from a manager, 403 from a worker and 401 once revoked" {
  with_server(() => {
    (ann, meg, gone) = (hire("ann"), hire("meg", "manager"), hire("gone", "manager"))
    expect admin().delete("/accounts/4/token").status() == 204
    body = too_large(`{"name":"Fun Run"}`)
    expect [meg, ann, gone].map(by => by.post("/designs", body).status()) == [413, 403, 401]
    expect admin().get("/designs").int_at("items.size") == 0
  })
}

test "a change of token that's too large gets 413, and the token still works" {
  with_server(() => {
    (ann, meg) = (hire("ann"), hire("meg", "manager"))
    for by in [admin(), meg] {
      for method in ["POST", "DELETE"] {
        expect by.call(method, "/accounts/2/token", too_large("\{}")).status() == 413
        expect ann.get("/me").status() == 200
      }
    }
  })
}
