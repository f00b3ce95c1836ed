// A caller can lose their token or their role in the middle of any request. These check that
// access.stet notices, whatever the route.
import keys
import sql
import tasks
import server/scenarios { Reply }
import server/test_db
import ./access { Role }
import ./office {
  Office, Person, add_person, admin, held_up, meeting_of, object, tuesday, with_server,
}

with scenarios
with Keys, keys.KeyChecks = office.fake_keys()

// ## While a request's body is on its way

// Sends the second request while the first one's body is on its way, and returns both statuses.
fn overtaken(slow: fn() -> Reply, by: concurrent fn() -> Reply) -> (Int, Int) {
  tasks.all(
    () => slow().status(),
    () => {
      scenarios.wait(1s)
      by().status()
    },
  )
}

test "a demoted admin can't take the role back with a request that they had already begun" {
  with_server(() => {
    eve = add_person("eve", none, "admin")
    path = "/people/{eve.id}"
    expect overtaken(
      () => eve.client.with_slow_body(2s).patch(path, `{"role": "admin"}`),
      by: () => admin().patch(path, `{"role": "member"}`),
    ) == (403, 200)
    expect eve.client.get("/me").text_at("role") == "member"
  })
}

type Loss = made_facilities | made_member | token_revoked | token_replaced

fn Loss.inflict(self, id: Int) -> Reply {
  match self {
    :made_facilities => admin().patch("/people/{id}", `{"role": "facilities"}`)
    :made_member => admin().patch("/people/{id}", `{"role": "member"}`)
    :token_revoked => admin().delete("/people/{id}/token")
    :token_replaced => admin().post("/people/{id}/token", "")
  }
}

// A read and a write for each role that has them. Ann has no building.
fn requests(ann: Person) -> List<(Str, Text, Text)> {
  window = "\{'from': '{tuesday("10:00")}', 'to': '{tuesday("11:00")}'}"
  place = "'starts_at': '{tuesday("10:00")}', 'room_ids': []"
  [
    ("POST", "/searches", object("{meeting_of([ann.id])}, 'windows': [{window}]")),
    ("POST", "/meetings", object("'title': 'Farewell', {meeting_of([ann.id])}, {place}")),
    ("GET", "/setups", object("")),
    ("POST", "/buildings", object("'name': 'Folly'")),
    ("POST", "/people/{ann.id}/token", object("")),
    ("POST", "/people", object("'name': 'Friend', 'role': 'admin'")),
  ]
}

test "a request has only the rights that its caller still has when it's carried out" {
  loss = each(Loss.all)
  with_server(() => {
    statuses = requests(add_person("ann", none)).map(((method, path, body)) => {
      eve = add_person("eve", none, "admin")
      (status, _) = overtaken(
        () => eve.client.with_slow_body(2s).call(method, path, body),
        by: () => loss.inflict(eve.id),
      )
      status
    })

    expect statuses == match loss {
      :made_facilities => [200, 201, 200, 201, 403, 403]
      :made_member => [200, 201, 403, 403, 403, 403]
      :token_revoked | :token_replaced => [401, 401, 401, 401, 401, 401]
    }
  })
}

test "an admin who's dismissed can't cancel another's meeting with a request they had begun" {
  loss = each(Loss.all)
  with_server(() => {
    (ann, eve) = (add_person("ann", none), add_person("eve", none, "admin"))
    path = office.path_of(office.add_meeting(ann, meeting_of([ann.id]), "10:00", []))
    (status, _) = overtaken(
      () => eve.client.with_slow_body(2s).call("DELETE", path, object("")),
      by: () => loss.inflict(eve.id),
    )
    expect status == match loss {
      :made_facilities | :made_member => 404
      :token_revoked | :token_replaced => 401
    }

    expect ann.client.get(path).status() == 200
  })
}

test "an organizer whose token is revoked can't change a meeting with a request they had begun" {
  with_server(() => {
    ann = add_person("ann", none)
    path = office.path_of(office.add_meeting(ann, meeting_of([ann.id]), "10:00", []))
    expect overtaken(
      () => ann.client.with_slow_body(2s).patch(path, `{"minutes": 90}`),
      by: () => Loss.token_revoked.inflict(ann.id),
    ) == (401, 204)
  })
}

// ## While its transaction is running

// These stop a request as it first writes or locks any row but its caller's own.
fn all_rows_but(caller: Person) -> List<Sql> {
  [
    """
      lock building, room, layout, item, appointment, meeting, attendee, room_hold, item_hold
      in exclusive mode
      """,
    "select id from person where id <> {caller.id} for share",
  ]
}

test "a change that's running when its organizer's token ends gets 401, and moves nothing" {
  (loss, status) = each((Loss.token_revoked, 204), (Loss.token_replaced, 201))
  change = each(object("'starts_at': '{tuesday("14:00")}'"), object("'minutes': 90"))
  with_server(() => {
    (ann, bo) = (add_person("ann", none), add_person("bo", none))
    path = office.path_of(office.add_meeting(ann, meeting_of([bo.id]), "10:00", []))
    reply = held_up(all_rows_but(ann), () => ann.client.patch(path, change), meanwhile: _ => {
      expect loss.inflict(ann.id).status() == status
      expect office.busy_times(bo) == "10:00 to 11:00"
    })

    expect reply.status() == 401 and office.busy_times(bo) == "10:00 to 11:00"
  })
}

// A request to each route that saves, with the least role that it needs. `PATCH /me` is left out,
// since it writes only the row that an admin's change has to wait for anyway.
fn writes(here: Office, eve: Person) -> List<(Role, Str, Text, Text)> {
  meeting = here.book_attic()
  wish = "{meeting_of([here.dee.id])}, 'optional': [{eve.id}]"
  invited = office.path_of(office.add_meeting(here.dee, wish, "12:00", [here.hall]))
  own = office.path_of(office.add_meeting(eve, meeting_of([here.cy.id]), "12:00", [here.cellar]))
  dentist = office.add_appointment(eve, "Dentist", "08:00", "09:00").text_at("id")
  (from, to) = (tuesday("15:00"), tuesday("16:00"))
  booking = "{meeting_of([here.cy.id])}, 'starts_at': '{from}', 'room_ids': [{here.cellar}]"
  in_north = "'building_id': {here.north}"
  items = "'item_id': {here.screen_a}, 'new_item_id': {here.screen_b}"
  [
    (:member, "POST", "/appointments", "'title': 'Vet', 'starts_at': '{from}', 'ends_at': '{to}'"),
    (:member, "DELETE", "/appointments/{dentist}", ""),
    (:member, "POST", "/meetings", "'title': 'Farewell', {booking}"),
    (:member, "PATCH", own, "'title': 'Farewell'"),
    (:member, "DELETE", own, ""),
    (:member, "DELETE", "{invited}/attendance", ""),
    (:facilities, "POST", "/buildings", "'name': 'Folly'"),
    (:facilities, "PATCH", "/buildings/{here.north}", "'name': 'Folly'"),
    (:facilities, "POST", "/rooms", "{in_north}, 'name': 'Den'"),
    (:facilities, "PATCH", "/rooms/{here.hall}", "'in_service': false"),
    (:facilities, "PUT", "/rooms/{here.hall}/layouts/theater", "'seats': 9"),
    (:facilities, "DELETE", "/rooms/{here.hall}/layouts/boardroom", ""),
    (:facilities, "POST", "/items", "{in_north}, 'name': 'Screen C', 'kind': 'screen'"),
    (:facilities, "PATCH", "/items/{here.screen_a}", "'in_service': false"),
    (:facilities, "POST", "/setups/swaps", "'meeting_id': '{meeting.id()}', {items}"),
    (:admin, "POST", "/people", "'name': 'Friend', 'role': 'admin', {in_north}"),
    (:admin, "PATCH", "/people/{here.dee.id}", "'role': 'admin'"),
    (:admin, "POST", "/people/{here.dee.id}/token", ""),
    (:admin, "DELETE", "/people/{here.dee.id}/token", ""),
  ]
}

fn Loss.role_left(self) -> Role? {
  match self {
    :made_facilities => :facilities
    :made_member => :member
    :token_revoked | :token_replaced => none
  }
}

test "once an admin has taken my rights away, nothing that I had running is saved without them" {
  set_time_limit(5m)
  (loss, at) = (each(Loss.all), each(0..19))
  with_server(() => {
    eve = add_person("eve", none, "admin")
    all = writes(Office(), eve)
    expect all.size == 19

    (least, method, path, members) = all[at]
    var when_told = test_db.read_rows()
    reply = held_up(
      all_rows_but(eve),
      () => eve.client.call(method, path, object(members)),
      meanwhile: _ => {
        expect loss.inflict(eve.id).status() is 200..=204
        when_told = test_db.read_rows()
      },
    )

    is_saved = test_db.read_rows() != when_told
    match loss.role_left() {
      none => expect reply.status() == 401 and not is_saved
      some(role) if Int(role) < Int(least) => expect reply.status() == 403 and not is_saved
      some(_) => expect reply.status() is 200..=204 and is_saved
    }
  })
}

// A large booking can take longer than an admin's request may wait.
test "an admin doesn't wait for a running booking, whether I organize it or attend" {
  (loss, is_organizer) = (each(Loss.all), each(true, false))
  with_server(() => {
    here = Office()
    eve = add_person("eve", none, "admin")
    (organizer, attendee) = if is_organizer { (eve, here.cy) } else { (here.cy, eve) }
    wish = "{meeting_of([here.dee.id])}, 'optional': [{attendee.id}]"
    reply = held_up(
      ["lock room_hold in exclusive mode"],  // By then it has saved the meeting and its attendees.
      () => office.add_meeting(organizer, wish, "12:00", [here.hall]),
      meanwhile: _ => expect loss.inflict(eve.id).status() is 200..=204,
    )

    expect reply.status() == if is_organizer and loss.role_left() is none { 401 } else { 201 }
  })
}

test "of two admins who demote each other at once, one is refused" {
  set_time_limit(5m)
  with_server(() => {
    admins = ["ann", "bo"].map(name => add_person(name, none, "admin"))
    statuses = simulate(only: [], () => tasks.map_index(2, i => {
      admins[i].client.patch("/people/{admins[1 - i].id}", `{"role": "member"}`).status()
    }))

    expect statuses.sorted() == [200, 403]
    expect test_db.rows("select id from person where role = 'member'").size == 1
  })
}
