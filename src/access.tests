// These find each route by themselves, including any that's added later.
import server/access_test { Customer }
import server/request_search
import server/scenarios { Reply }
import server/two_worlds
import ./office {
  Person, add_appointment, add_building, add_item, add_meeting, add_person, add_room, find_times,
  meeting_of, tuesday, with_screen, with_server,
}

with scenarios
with Keys, keys.KeyChecks = office.fake_keys()

fn set_up_member(name: Str) -> Customer {
  building = add_building("Building {office.admin().get("/buildings").int_at("items.size")}")
  (person, room) = (add_person(name, building), add_room(building, "Attic", 2, setup: 10))
  _ = add_item(building, "Screen A", "screen", 5)
  _ = find_times(person, with_screen([person.id]), "09:00", "12:00")
  _ = person.client.get("/people/{person.id}/busy?from={tuesday("00:00")}&to={tuesday("23:00")}")
  for hour in ["10", "14"] {
    _ = add_meeting(person, with_screen([person.id]), "{hour}:00", [room], "Plans of {name}")
    _ = add_appointment(person, "Dentist for {name}", "{hour}:00", "{hour}:30")
  }

  for list in ["/meetings", "/appointments"] {
    _ = person.client.get("{list}?after={person.client.get("{list}?limit=1").text_at("next")}")
  }

  Customer {
    people: [person.client],
    staff: [office.admin()],
    staff_only: [
      "POST PUT PATCH DELETE /people/*",
      "POST PATCH /buildings/*",
      "POST PUT PATCH DELETE /rooms/*",
      "POST PATCH /items/*",
      "/setups/*",
    ],
  }
}

test "each route keeps members apart" {
  set_time_limit(10m)
  access_test.run(with_server, set_up_member, [
    :shared("GET /people/*"),
    :shared("GET /buildings"),
    :shared("GET /rooms/*"),
    :shared("GET /items"),

    // Anyone may invite anyone, to any room. The next tests look at what these replies give away.
    :shared("POST /meetings"),
    :shared("POST /searches"),

    // So may a change. changes.tests checks that it has to be to one's own meeting.
    :shared("PATCH /meetings/:id"),
  ])
}

test "nobody can tell a meeting from an appointment at the same time" {
  set_time_limit(10m)
  two_worlds.run(with_server, worlds => {
    (ann, bo) = (add_person("ann", none), add_person("bo", none))
    fay = add_person("fay", none, "facilities")
    _ = worlds.secretly_either(
      owner: ann.client,
      outsiders: [bo.client, fay.client],
      () => add_appointment(ann, "Dentist", "10:00", "11:00"),
      () => add_meeting(ann, meeting_of([ann.id]), "10:00", [], "Interview"),
    )
    _ = find_times(bo, meeting_of([ann.id, bo.id]), "09:00", "12:00")
    for time in ["10:00", "11:00"] { _ = add_meeting(bo, meeting_of([ann.id]), time, []) }
    worlds.also_get(["/people/{ann.id}/busy?from={tuesday("00:00")}&to={tuesday("23:00")}"])
  })
}

// Books 10:00 in these rooms, and gives the `others` appointments then.
fn keep_busy(
  organizer: Person,
  title: Str,
  meeting: Str,
  room_ids: [Int],
  others: [Person],
) -> Reply {
  booked = add_meeting(organizer, meeting, "10:00", room_ids, title)
  expect booked.status() == 201
  for person in others {
    expect add_appointment(person, "Dentist", "10:00", "11:00").status() == 201
  }

  booked
}

// In both worlds the same people are busy, and the same rooms and items are held for as many of
// them. That's all that an outsider may know.
test "a meeting's rooms, items and setups don't give away its title, organizer or attendees" {
  set_time_limit(30m)
  two_worlds.run(with_server, worlds => {
    (north, south) = (add_building("North"), add_building("South"))
    (ann, cy, di, ed) = (
      add_person("ann", north),
      add_person("cy", north),
      add_person("di", south),
      add_person("ed", none),
    )
    fay = add_person("fay", north, "facilities")  // She may do all that a member may, and more.
    expect ann.client.patch("/me", `{"access_needs": ["step_free"]}`).status() == 200
    step_free = "'access': ['step_free']"
    attic = add_room(north, "Attic", 2, step_free, setup: 10)
    den = add_room(north, "Den", 3, step_free)
    garden = add_room(south, "Garden", 2, "'fixtures': \{'screen': 1}")
    screen = add_item(north, "Screen A", "screen", 20)

    secret = worlds.secretly_either(
      owner: ann.client,
      outsiders: [fay.client],
      () => keep_busy(
        ann,
        "Merger talks",
        "{with_screen([ann.id, di.id])}, 'optional': [{ed.id}]",
        [attic, garden],
        others: [cy],
      ),
      () => keep_busy(di, "Layoffs", with_screen([cy.id, di.id]), [attic, garden], others: [
        ann,
        ed,
      ]),
    )

    // She runs into each of its people, its room and its screen.
    for person in [ann, cy, ed] {
      pair = meeting_of([fay.id, person.id])
      expect find_times(fay, pair, "09:00", "12:00").status() == 200
      expect add_meeting(fay, pair, "10:00", [den]).text_at("code") == "person_busy"
    }

    anyone = "{with_screen([fay.id])}, 'optional': [{ann.id}, {cy.id}, {di.id}, {ed.id}]"
    for wish in [anyone, anyone.replace("'screen': 1", "")] {
      expect find_times(fay, wish, "09:00", "13:00").int_at("offers.size") > 0
    }

    for (wish, room) in [(meeting_of([fay.id]), attic), (with_screen([fay.id]), den)] {
      expect add_meeting(fay, wish, "10:00", [room]).text_at("code") == "unavailable"
    }

    // She learns its id from its setups.
    path = office.path_of(secret)
    expect fay.client.get(path).status() == 404
    expect fay.client.delete(path).status() == 404
    expect fay.client.patch(path, `{"minutes": 30}`).status() == 404
    replacing = "{anyone}, 'replacing': '{secret.text_at("id")}'"
    expect find_times(fay, replacing, "09:00", "12:00").status() == 404
    expect fay.client.delete("{path}/attendance").status() == 404

    // She shares a meeting of her own with its people, and spoils its setup.
    shared = "{meeting_of([fay.id])}, 'optional': [{ann.id}, {cy.id}]"
    expect add_meeting(fay, shared, "10:30", [den], "Lunch").status() == 201
    expect fay.client.patch("/items/{screen}", `{"in_service": false}`).status() == 200
    expect fay.client.get("/setups").json_at("items.0.problems") == `["equipment_missing"]`

    // She shuts Ann out of the Attic, where Ann's seat is in just one of the worlds.
    expect fay.client.patch("/rooms/{attic}", `{"access": []}`).status() == 200

    // She puts a spare in the broken screen's place, and is sent the Attic's setup.
    spare = add_item(north, "Screen B", "screen", 30)
    expect office.swap_item(fay.client, secret.text_at("id"), screen, spare).status() == 200

    day = "from={tuesday("00:00")}&to={tuesday("23:00")}"
    worlds.also_get([ann, cy, di, ed].map(person => "/people/{person.id}/busy?{day}"))
  })
}

test "while the rooms meet my access needs, no reply to a colleague depends on them" {
  set_time_limit(10m)
  two_worlds.run(with_server, worlds => {
    north = add_building("North")
    (ann, fay) = (add_person("ann", north), add_person("fay", north, "facilities"))
    attic = add_room(north, "Attic", 2, "'access': ['step_free']")
    _ = worlds.secretly(
      owner: ann.client,
      outsiders: [fay.client],
      () => ann.client.patch("/me", `{"access_needs": ["step_free"]}`),
    )

    both = meeting_of([ann.id, fay.id])
    expect find_times(fay, both, "10:00", "11:00").int_at("offers.size") == 1
    expect add_meeting(fay, both, "10:00", [attic]).status() == 201
  })
}

test "no request gets a 500" (seed: request_search.Seed) {
  set_time_limit(10m)
  request_search.run(with_server, seed, set_up_member)
}
