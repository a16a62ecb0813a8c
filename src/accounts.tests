import server/scenarios { anonymous }
import ./shop { admin, with_server, with_token }

with scenarios

test "the admin's token signs in a manager, and no other does" {
  with_server(() => {
    expect admin().get("/me").body == `{"id":1,"name":"admin","role":"manager"}`
    expect anonymous().get("/me").status() == 401
    expect with_token("eve", "a-token-that-was-never-issued").get("/me").status() == 401
  })
}
