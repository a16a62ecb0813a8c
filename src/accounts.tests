import server/scenarios { anonymous, checkpoint, count_writes_containing }
import ./races { overlap }
import ./shop { admin, admin_token, hire, with_server, with_token }

with scenarios

test "the admin's token signs in a manager, and no other does" {
  with_server(() => {
    expect admin().get("/me").body == `{"id":1,"name":"admin","role":"manager"}`
    expect anonymous().get("/me").status() == 401
    expect with_token("eve", "a-token-that-was-never-issued").get("/me").status() == 401
  })
}

test "only managers add accounts and hand out tokens" {
  with_server(() => {
    (ann, meg) = (hire("ann"), hire("meg", "manager"))
    expect ann.get("/me").body == `{"id":2,"name":"ann","role":"worker"}`
    expect ann.get("/accounts").status() == 403
    expect ann.post("/accounts", `{"name":"bo","role":"manager"}`).status() == 403
    expect ann.post("/accounts/3/token", "").status() == 403
    expect ann.delete("/accounts/3/token").status() == 403

    expect meg.post("/accounts", `{"name":"bo","role":"worker"}`).status() == 201
    expect meg.post("/accounts", `{"name":" ","role":"worker"}`).status() == 400
    expect meg.get("/accounts").int_at("items.size") == 4
  })
}

test "a token isn't stored, and ends when it's replaced or revoked" {
  with_server(() => {
    ann = hire("ann")
    token = admin().post("/accounts/2/token", "").text_at("token")
    expect count_writes_containing(token) == 0
    expect ann.get("/me").status() == 401
    expect with_token("ann", token).get("/me").status() == 200

    expect admin().delete("/accounts/2/token").status() == 204
    expect with_token("ann", token).get("/me").status() == 401
    expect admin().post("/accounts/99/token", "").status() == 404
  })
}

// A request with an idempotency key would usually have its reply saved.
test "no token is stored or logged, even if it's asked for with an idempotency key" {
  with_server(() => {
    since = checkpoint()
    _ = hire("ann")
    retrier = admin().with_header("idempotency-key", "k")
    tokens = List.filled_by(2, _ => retrier.post("/accounts/2/token", "").text_at("token"))
    expect tokens.map(token => with_token("ann", token).get("/me").status()) == [401, 200]

    for token in [tokens[0][..], tokens[1][..], admin_token] {
      expect count_writes_containing(token) == 0 and since.places_reached(token).is_empty()
    }
  })
}

test "the admin's token can't be replaced or revoked by a request" {
  with_server(() => {
    expect admin().post("/accounts/1/token", "").text_at("code") == "admin_token"
    expect admin().delete("/accounts/1/token").text_at("code") == "admin_token"
  })
}

test "a manager whose token is revoked can't get a new one by a request that they'd begun" {
  with_server(() => {
    meg = hire("meg", "manager")
    (renewal, revocation) = overlap(
      first: () => meg.with_slow_body(1s).post("/accounts/2/token", "\{}"),
      second: () => admin().delete("/accounts/2/token"),
    )

    expect revocation.status() == 204 and renewal.status() == 401
  })
}
