import keys
import server/scenarios { anonymous }
import server/test_db
import ./office {
  Office, Person, add_building, add_person, admin, first_admin, object, outcome, with_server,
  with_token,
}

with scenarios
with Keys, keys.KeyChecks = office.fake_keys()

test "the admin's token signs in, and no other does" {
  with_server(() => {
    expect admin().get("/me").text_at("role") == "admin"
    expect anonymous().get("/me").status() == 401
    expect with_token("stranger", "a token that nobody was given").get("/me").status() == 401
  })
}

test "only admins add people and hand out tokens" {
  with_server(() => {
    ann = add_person("ann", none, each("member", "facilities"))
    expect ann.client.post("/people", `{"name": "bo", "role": "admin"}`).status() == 403
    expect ann.client.patch("/people/{ann.id}", `{"role": "admin"}`).status() == 403
    expect ann.client.patch("/me", `{"role": "admin", "access_needs": []}`).status() == 400
    expect ann.client.post("/people/{first_admin().id}/token", "").status() == 403
    expect ann.client.delete("/people/{first_admin().id}/token").status() == 403
  })
}

test "facilities staff maintain rooms, layouts and items, until they lose that role" {
  with_server(() => {
    here = Office()
    expect fay_maintains(here) == [201, 200, 200, 204, 201, 200, 200]
    expect admin().patch("/people/{here.fay.id}", `{"role": "member"}`).status() == 200
    expect fay_maintains(here) == List.filled(7, 403)
  })
}

fn fay_maintains(here: Office) -> List<Int> {
  (fay, in_north) = (here.fay.client, "'building_id': {here.north}")
  replies = [
    fay.post("/rooms", object("{in_north}, 'name': 'Den'")),
    fay.patch("/rooms/{here.attic}", `{"in_service": false}`),
    fay.put("/rooms/{here.attic}/layouts/theater", `{"seats": 9}`),
    fay.delete("/rooms/{here.attic}/layouts/theater"),
    fay.post("/items", object("{in_north}, 'name': 'Screen C', 'kind': 'screen'")),
    fay.patch("/items/{here.screen_a}", `{"in_service": false}`),
    fay.get("/setups"),
  ]

  replies.map(reply => reply.status())
}

test "a token ends when it's replaced or revoked" {
  with_server(() => {
    (ann, bo) = (add_person("ann", none), add_person("bo", none))
    expect admin().post("/people/{ann.id}/token", "").status() == 201
    expect ann.client.get("/me").status() == 401 and bo.client.get("/me").status() == 200
    expect admin().delete("/people/{bo.id}/token").status() == 204
    expect bo.client.get("/me").status() == 401
  })
}

test "a revocation under a key that was used before still ends the present token" {
  with_server(() => {
    ann = add_person("ann", none)
    (keyed, path) = (admin().with_header("idempotency-key", "revoke-ann"), "/people/{ann.id}/token")
    expect keyed.delete(path).status() == 204
    second = with_token("second", admin().post(path, "").text_at("token"))
    expect keyed.delete(path).status() == 204
    expect second.get("/me").status() == 401
  })
}

test "the first admin's token can't be revoked or replaced, and only admins are told so" {
  with_server(() => {
    (ann, eve) = (add_person("ann", none), add_person("eve", none, "admin"))
    before = test_db.read_rows()
    for (client, expected) in [
      (admin(), "409 first_admin"),
      (eve.client, "409 first_admin"),
      (ann.client, "403"),
    ] {
      expect outcome(client.delete("/people/{first_admin().id}/token")) == expected
      expect outcome(client.post("/people/{first_admin().id}/token", "")) == expected
    }

    expect test_db.read_rows() == before and admin().get("/me").int_at("id") == first_admin().id
  })
}

test "a token that an older build issued for the first admin gets 401, and others' still work" {
  with_server(() => {
    (ann, bo) = (add_person("ann", none), add_person("bo", none))
    with db.Pool = db.new_pool(), db.Db = test_db.of_scene() {
      // Bo's token becomes the first admin's.
      hash = db.one<List<u8>>("select token_hash from {access.people()} where id = {bo.id}")
      expect admin().delete("/people/{bo.id}/token").status() == 204
      id = first_admin().id
      expect db.execute(db.unchecked("update person set token_hash = {hash} where id = {id}")) == 1
    }

    expect bo.client.get("/me").status() == 401
    expect bo.client.post("/buildings", `{"name": "Folly"}`).status() == 401
    expect ann.client.get("/me").status() == 200 and admin().get("/me").status() == 200
  })
}

type Whose = Int where 0 <= it < 2
data TokenRequest { is_revoking: Bool, whose: Whose, has_key: Bool }
type TokenRequests = List<TokenRequest> where it.size <= 12

// A token that was ever given out, and whether the admin has since been told that it has ended.
data Issued { owner: Person, has_ended: Bool = false }

test "a token works until an admin is told that it has ended, and no longer" (
  requests: TokenRequests,
) {
  set_time_limit(5m)
  with_server(() => {
    people = [first_admin(), add_person("ann", none)]
    eve = add_person("eve", none, "admin")
    var tokens = people.map(owner => Issued { owner })
    for request in requests {
      id = people[request.whose].id
      path = "/people/{id}/token"
      key = "{request.is_revoking}-{id}"
      sender = if request.has_key {
        eve.client.with_header("idempotency-key", key)
      } else {
        eve.client
      }

      reply = if request.is_revoking { sender.delete(path) } else { sender.post(path, "") }
      if reply.status() < 300 {
        for edit token in tokens {
          if token.owner.id == id { token.has_ended = true }
        }
      }

      if reply.status() == 201 {
        client = with_token("bearer{tokens.size}", reply.text_at("token"))
        tokens.push(Issued { owner: Person { id, client } })
      }

      for token in tokens {
        expect token.owner.client.get("/me").status() == if token.has_ended { 401 } else { 200 }
      }
    }
  })
}

test "people set their own access needs, which the directory leaves out" {
  with_server(() => {
    (ann, bo) = (add_person("ann", none), add_person("bo", none))
    expect ann.client.patch("/me", `{"access_needs": ["Step Free"]}`).status() == 400
    expect ann.client.patch("/me", `{"access_needs": ["step_free"]}`).status() == 200
    expect ann.client.get("/me").json_at("access_needs") == `["step_free"]`
    expect bo.client.get("/me").json_at("access_needs") == "[]"

    directory = bo.client.get("/people")
    expect directory.contains("ann") and not directory.contains("step_free")
  })
}

test "an admin moves someone to another building" {
  with_server(() => {
    (ann, south) = (add_person("ann", add_building("North")), add_building("South"))
    path = "/people/{ann.id}"
    expect admin().patch(path, object("'building_id': {office.unknown_id}")).status() == 400
    expect admin().patch(path, object("'building_id': {south}")).text_at("name") == "ann"
    expect ann.client.get("/me").int_at("building_id") == south
    expect admin().patch("/people/{first_admin().id}", `{"role": "member"}`).status() == 409
  })
}
