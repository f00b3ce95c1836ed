import keys
import tasks
import server/scenarios { Reply, anonymous }
import server/test_db
import ./office {
  Office, Person, add_building, add_person, admin, first_admin, held_up, meeting_of, object,
  outcome, tuesday, with_server, with_token,
}

with scenarios
with Keys, keys.KeyChecks = office.fake_keys()

test "the admin's token signs in, and no other does" {
  with_server(() => {
    expect admin().get("/me").text_at("role") == "admin"
    expect anonymous().get("/me").status() == 401
    expect with_token("stranger", "a token that nobody was given").get("/me").status() == 401
  })
}

test "only admins add people and hand out tokens" {
  with_server(() => {
    ann = add_person("ann", none, each("member", "facilities"))
    expect ann.client.post("/people", `{"name": "bo", "role": "admin"}`).status() == 403
    expect ann.client.patch("/people/{ann.id}", `{"role": "admin"}`).status() == 403
    expect ann.client.patch("/me", `{"role": "admin", "access_needs": []}`).status() == 400
    expect ann.client.post("/people/{first_admin().id}/token", "").status() == 403
    expect ann.client.delete("/people/{first_admin().id}/token").status() == 403
  })
}

test "facilities staff maintain rooms, layouts and items, until they lose that role" {
  with_server(() => {
    here = Office()
    expect fay_maintains(here) == [201, 200, 200, 204, 201, 200, 200]
    expect admin().patch("/people/{here.fay.id}", `{"role": "member"}`).status() == 200
    expect fay_maintains(here) == List.filled(7, 403)
  })
}

fn fay_maintains(here: Office) -> List<Int> {
  (fay, in_north) = (here.fay.client, "'building_id': {here.north}")
  replies = [
    fay.post("/rooms", object("{in_north}, 'name': 'Den'")),
    fay.patch("/rooms/{here.attic}", `{"in_service": false}`),
    fay.put("/rooms/{here.attic}/layouts/theater", `{"seats": 9}`),
    fay.delete("/rooms/{here.attic}/layouts/theater"),
    fay.post("/items", object("{in_north}, 'name': 'Screen C', 'kind': 'screen'")),
    fay.patch("/items/{here.screen_a}", `{"in_service": false}`),
    fay.get("/setups"),
  ]

  replies.map(reply => reply.status())
}

test "a token ends when it's replaced or revoked" {
  with_server(() => {
    (ann, bo) = (add_person("ann", none), add_person("bo", none))
    expect admin().post("/people/{ann.id}/token", "").status() == 201
    expect ann.client.get("/me").status() == 401 and bo.client.get("/me").status() == 200
    expect admin().delete("/people/{bo.id}/token").status() == 204
    expect bo.client.get("/me").status() == 401
  })
}

test "a revocation under a key that was used before still ends the present token" {
  with_server(() => {
    ann = add_person("ann", none)
    (keyed, path) = (admin().with_header("idempotency-key", "revoke-ann"), "/people/{ann.id}/token")
    expect keyed.delete(path).status() == 204
    second = with_token("second", admin().post(path, "").text_at("token"))
    expect keyed.delete(path).status() == 204
    expect second.get("/me").status() == 401
  })
}

test "the first admin's token can't be revoked or replaced, and only admins are told so" {
  with_server(() => {
    (ann, eve) = (add_person("ann", none), add_person("eve", none, "admin"))
    before = test_db.read_rows()
    for (client, expected) in [
      (admin(), "409 first_admin"),
      (eve.client, "409 first_admin"),
      (ann.client, "403"),
    ] {
      expect outcome(client.delete("/people/{first_admin().id}/token")) == expected
      expect outcome(client.post("/people/{first_admin().id}/token", "")) == expected
    }

    expect test_db.read_rows() == before and admin().get("/me").int_at("id") == first_admin().id
  })
}

test "a token that an older build issued for the first admin gets 401, and others' still work" {
  with_server(() => {
    (ann, bo) = (add_person("ann", none), add_person("bo", none))
    with db.Pool = db.new_pool(), db.Db = test_db.of_scene() {
      // Bo's token becomes the first admin's.
      hash = db.one<List<u8>>("select token_hash from {access.people()} where id = {bo.id}")
      expect admin().delete("/people/{bo.id}/token").status() == 204
      id = first_admin().id
      expect db.execute(db.unchecked("update person set token_hash = {hash} where id = {id}")) == 1
    }

    expect bo.client.get("/me").status() == 401
    expect bo.client.post("/buildings", `{"name": "Folly"}`).status() == 401
    expect ann.client.get("/me").status() == 200 and admin().get("/me").status() == 200
  })
}

type Whose = Int where 0 <= it < 2
data TokenRequest { is_revoking: Bool, whose: Whose, has_key: Bool }
type TokenRequests = List<TokenRequest> where it.size <= 12

// A token that was ever given out, and whether the admin has since been told that it has ended.
data Issued { owner: Person, has_ended: Bool = false }

test "a token works until an admin is told that it has ended, and no longer" (
  requests: TokenRequests,
) {
  set_time_limit(5m)
  with_server(() => {
    people = [first_admin(), add_person("ann", none)]
    eve = add_person("eve", none, "admin")
    var tokens = people.map(owner => Issued { owner })
    for request in requests {
      id = people[request.whose].id
      path = "/people/{id}/token"
      key = "{request.is_revoking}-{id}"
      sender = if request.has_key {
        eve.client.with_header("idempotency-key", key)
      } else {
        eve.client
      }

      reply = if request.is_revoking { sender.delete(path) } else { sender.post(path, "") }
      if reply.status() < 300 {
        for edit token in tokens {
          if token.owner.id == id { token.has_ended = true }
        }
      }

      if reply.status() == 201 {
        client = with_token("bearer{tokens.size}", reply.text_at("token"))
        tokens.push(Issued { owner: Person { id, client } })
      }

      for token in tokens {
        expect token.owner.client.get("/me").status() == if token.has_ended { 401 } else { 200 }
      }
    }
  })
}

// Sends the second request while the first one's body is on its way, and returns both statuses.
fn overtaken(slow: fn() -> Reply, by: concurrent fn() -> Reply) -> (Int, Int) {
  tasks.all(
    () => slow().status(),
    () => {
      scenarios.wait(1s)
      by().status()
    },
  )
}

test "a demoted admin can't take the role back with a request that they had already begun" {
  with_server(() => {
    eve = add_person("eve", none, "admin")
    path = "/people/{eve.id}"
    expect overtaken(
      () => eve.client.with_slow_body(2s).patch(path, `{"role": "admin"}`),
      by: () => admin().patch(path, `{"role": "member"}`),
    ) == (403, 200)
    expect eve.client.get("/me").text_at("role") == "member"
  })
}

type Loss = made_facilities | made_member | token_revoked | token_replaced

fn Loss.inflict(self, id: Int) -> Reply {
  match self {
    :made_facilities => admin().patch("/people/{id}", `{"role": "facilities"}`)
    :made_member => admin().patch("/people/{id}", `{"role": "member"}`)
    :token_revoked => admin().delete("/people/{id}/token")
    :token_replaced => admin().post("/people/{id}/token", "")
  }
}

// A read and a write for each role that has them. Ann has no building.
fn requests(ann: Person) -> List<(Str, Text, Text)> {
  window = "\{'from': '{tuesday("10:00")}', 'to': '{tuesday("11:00")}'}"
  place = "'starts_at': '{tuesday("10:00")}', 'room_ids': []"
  [
    ("POST", "/searches", object("{meeting_of([ann.id])}, 'windows': [{window}]")),
    ("POST", "/meetings", object("'title': 'Farewell', {meeting_of([ann.id])}, {place}")),
    ("GET", "/setups", object("")),
    ("POST", "/buildings", object("'name': 'Folly'")),
    ("POST", "/people/{ann.id}/token", object("")),
    ("POST", "/people", object("'name': 'Friend', 'role': 'admin'")),
  ]
}

test "a request has only the rights that its caller still has when it's carried out" {
  loss = each(Loss.all)
  with_server(() => {
    statuses = requests(add_person("ann", none)).map(((method, path, body)) => {
      eve = add_person("eve", none, "admin")
      (status, _) = overtaken(
        () => eve.client.with_slow_body(2s).call(method, path, body),
        by: () => loss.inflict(eve.id),
      )
      status
    })

    expect statuses == match loss {
      :made_facilities => [200, 201, 200, 201, 403, 403]
      :made_member => [200, 201, 403, 403, 403, 403]
      :token_revoked | :token_replaced => [401, 401, 401, 401, 401, 401]
    }
  })
}

test "an admin who's dismissed can't cancel another's meeting with a request they had begun" {
  loss = each(Loss.all)
  with_server(() => {
    (ann, eve) = (add_person("ann", none), add_person("eve", none, "admin"))
    path = office.path_of(office.add_meeting(ann, meeting_of([ann.id]), "10:00", []))
    (status, _) = overtaken(
      () => eve.client.with_slow_body(2s).call("DELETE", path, object("")),
      by: () => loss.inflict(eve.id),
    )
    expect status == match loss {
      :made_facilities | :made_member => 404
      :token_revoked | :token_replaced => 401
    }

    expect ann.client.get(path).status() == 200
  })
}

test "an organizer whose token is revoked can't change a meeting with a request they had begun" {
  with_server(() => {
    ann = add_person("ann", none)
    path = office.path_of(office.add_meeting(ann, meeting_of([ann.id]), "10:00", []))
    expect overtaken(
      () => ann.client.with_slow_body(2s).patch(path, `{"minutes": 90}`),
      by: () => Loss.token_revoked.inflict(ann.id),
    ) == (401, 204)
  })
}

// These stop a request as it first writes or locks any row but its caller's own.
fn all_rows_but(caller: Person) -> List<Sql> {
  [
    """
      lock building, room, layout, item, appointment, meeting, attendee, room_hold, item_hold
      in exclusive mode
      """,
    "select id from person where id <> {caller.id} for share",
  ]
}

test "a change that's running when its organizer's token ends gets 401, and moves nothing" {
  (loss, status) = each((Loss.token_revoked, 204), (Loss.token_replaced, 201))
  change = each(object("'starts_at': '{tuesday("14:00")}'"), object("'minutes': 90"))
  with_server(() => {
    (ann, bo) = (add_person("ann", none), add_person("bo", none))
    path = office.path_of(office.add_meeting(ann, meeting_of([bo.id]), "10:00", []))
    reply = held_up(all_rows_but(ann), () => ann.client.patch(path, change), meanwhile: _ => {
      expect loss.inflict(ann.id).status() == status
      expect office.busy_times(bo) == "10:00 to 11:00"
    })

    expect reply.status() == 401 and office.busy_times(bo) == "10:00 to 11:00"
  })
}

// A request to each route that saves, with the least role that it needs. `PATCH /me` is left out,
// since it writes only the row that an admin's change has to wait for anyway.
fn writes(here: Office, eve: Person) -> List<(Role, Str, Text, Text)> {
  meeting = here.book_attic()
  wish = "{meeting_of([here.dee.id])}, 'optional': [{eve.id}]"
  invited = office.path_of(office.add_meeting(here.dee, wish, "12:00", [here.hall]))
  own = office.path_of(office.add_meeting(eve, meeting_of([here.cy.id]), "12:00", [here.cellar]))
  dentist = office.add_appointment(eve, "Dentist", "08:00", "09:00").text_at("id")
  (from, to) = (tuesday("15:00"), tuesday("16:00"))
  booking = "{meeting_of([here.cy.id])}, 'starts_at': '{from}', 'room_ids': [{here.cellar}]"
  in_north = "'building_id': {here.north}"
  items = "'item_id': {here.screen_a}, 'new_item_id': {here.screen_b}"
  [
    (:member, "POST", "/appointments", "'title': 'Vet', 'starts_at': '{from}', 'ends_at': '{to}'"),
    (:member, "DELETE", "/appointments/{dentist}", ""),
    (:member, "POST", "/meetings", "'title': 'Farewell', {booking}"),
    (:member, "PATCH", own, "'title': 'Farewell'"),
    (:member, "DELETE", own, ""),
    (:member, "DELETE", "{invited}/attendance", ""),
    (:facilities, "POST", "/buildings", "'name': 'Folly'"),
    (:facilities, "PATCH", "/buildings/{here.north}", "'name': 'Folly'"),
    (:facilities, "POST", "/rooms", "{in_north}, 'name': 'Den'"),
    (:facilities, "PATCH", "/rooms/{here.hall}", "'in_service': false"),
    (:facilities, "PUT", "/rooms/{here.hall}/layouts/theater", "'seats': 9"),
    (:facilities, "DELETE", "/rooms/{here.hall}/layouts/boardroom", ""),
    (:facilities, "POST", "/items", "{in_north}, 'name': 'Screen C', 'kind': 'screen'"),
    (:facilities, "PATCH", "/items/{here.screen_a}", "'in_service': false"),
    (:facilities, "POST", "/setups/swaps", "'meeting_id': '{meeting.id()}', {items}"),
    (:admin, "POST", "/people", "'name': 'Friend', 'role': 'admin', {in_north}"),
    (:admin, "PATCH", "/people/{here.dee.id}", "'role': 'admin'"),
    (:admin, "POST", "/people/{here.dee.id}/token", ""),
    (:admin, "DELETE", "/people/{here.dee.id}/token", ""),
  ]
}

fn Loss.role_left(self) -> Role? {
  match self {
    :made_facilities => :facilities
    :made_member => :member
    :token_revoked | :token_replaced => none
  }
}

test "once an admin has taken my rights away, nothing that I had running is saved without them" {
  set_time_limit(5m)
  (loss, at) = (each(Loss.all), each(0..19))
  with_server(() => {
    eve = add_person("eve", none, "admin")
    all = writes(Office(), eve)
    expect all.size == 19

    (least, method, path, members) = all[at]
    var when_told = test_db.read_rows()
    reply = held_up(
      all_rows_but(eve),
      () => eve.client.call(method, path, object(members)),
      meanwhile: _ => {
        expect loss.inflict(eve.id).status() is 200..=204
        when_told = test_db.read_rows()
      },
    )

    is_saved = test_db.read_rows() != when_told
    match loss.role_left() {
      none => expect reply.status() == 401 and not is_saved
      some(role) if Int(role) < Int(least) => expect reply.status() == 403 and not is_saved
      some(_) => expect reply.status() is 200..=204 and is_saved
    }
  })
}

// A large booking can take longer than an admin's request may wait.
test "an admin doesn't wait for a running booking, whether I organize it or attend" {
  (loss, is_organizer) = (each(Loss.all), each(true, false))
  with_server(() => {
    here = Office()
    eve = add_person("eve", none, "admin")
    (organizer, attendee) = if is_organizer { (eve, here.cy) } else { (here.cy, eve) }
    wish = "{meeting_of([here.dee.id])}, 'optional': [{attendee.id}]"
    reply = held_up(
      ["lock room_hold in exclusive mode"],  // By then it has saved the meeting and its attendees.
      () => office.add_meeting(organizer, wish, "12:00", [here.hall]),
      meanwhile: _ => expect loss.inflict(eve.id).status() is 200..=204,
    )

    expect reply.status() == if is_organizer and loss.role_left() is none { 401 } else { 201 }
  })
}

test "of two admins who demote each other at once, one is refused" {
  set_time_limit(5m)
  with_server(() => {
    admins = ["ann", "bo"].map(name => add_person(name, none, "admin"))
    statuses = simulate(only: [], () => tasks.map_index(2, i => {
      admins[i].client.patch("/people/{admins[1 - i].id}", `{"role": "member"}`).status()
    }))

    expect statuses.sorted() == [200, 403]
    expect test_db.rows("select id from person where role = 'member'").size == 1
  })
}

test "people set their own access needs, which the directory leaves out" {
  with_server(() => {
    (ann, bo) = (add_person("ann", none), add_person("bo", none))
    expect ann.client.patch("/me", `{"access_needs": ["Step Free"]}`).status() == 400
    expect ann.client.patch("/me", `{"access_needs": ["step_free"]}`).status() == 200
    expect ann.client.get("/me").json_at("access_needs") == `["step_free"]`
    expect bo.client.get("/me").json_at("access_needs") == "[]"

    directory = bo.client.get("/people")
    expect directory.contains("ann") and not directory.contains("step_free")
  })
}

test "an admin moves someone to another building" {
  with_server(() => {
    (ann, south) = (add_person("ann", add_building("North")), add_building("South"))
    path = "/people/{ann.id}"
    expect admin().patch(path, object("'building_id': {office.unknown_id}")).status() == 400
    expect admin().patch(path, object("'building_id': {south}")).text_at("name") == "ann"
    expect ann.client.get("/me").int_at("building_id") == south
    expect admin().patch("/people/{first_admin().id}", `{"role": "member"}`).status() == 409
  })
}
