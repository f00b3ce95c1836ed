import keys
import server/scenarios { anonymous }
import ./office { admin, with_server, with_token }

with scenarios
with Keys, keys.KeyChecks = office.fake_keys()

test "the admin's token signs in, and no other does" {
  with_server(() => {
    expect admin().get("/me").text_at("role") == "admin"
    expect anonymous().get("/me").status() == 401
    expect with_token("stranger", "a token that nobody was given").get("/me").status() == 401
  })
}
