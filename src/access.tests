// These find each route by themselves, including any that's added later.
import server/access_test { Customer }
import server/request_search
import server/scenarios
import server/two_worlds
import ./office {
  add_appointment, add_building, add_item, add_meeting, add_person, add_room, find_times,
  meeting_of, tuesday, with_screen, with_server,
}

with scenarios
with Keys, keys.KeyChecks = office.fake_keys()

fn set_up_member(name: Str) -> Customer {
  building = add_building("Building {office.admin().get("/buildings").int_at("items.size")}")
  (person, room) = (add_person(name, building), add_room(building, "Attic", 2, setup: 10))
  _ = add_item(building, "Screen A", "screen", 5)
  _ = find_times(person, with_screen([person.id]), "09:00", "12:00")
  _ = person.client.get("/people/{person.id}/busy?from={tuesday("00:00")}&to={tuesday("23:00")}")
  for hour in ["10", "14"] {
    _ = add_meeting(person, with_screen([person.id]), "{hour}:00", [room], "Plans of {name}")
    _ = add_appointment(person, "Dentist for {name}", "{hour}:00", "{hour}:30")
  }

  for list in ["/meetings", "/appointments"] {
    _ = person.client.get("{list}?after={person.client.get("{list}?limit=1").text_at("next")}")
  }

  Customer {
    people: [person.client],
    staff: [office.admin()],
    staff_only: [
      "POST PUT PATCH DELETE /people/*",
      "POST PATCH /buildings/*",
      "POST PUT PATCH DELETE /rooms/*",
      "POST PATCH /items/*",
      "/setups",
    ],
  }
}

test "each route keeps members apart" {
  set_time_limit(10m)
  access_test.run(with_server, set_up_member, [
    :shared("GET /people/*"),
    :shared("GET /buildings"),
    :shared("GET /rooms/*"),
    :shared("GET /items"),

    // Anyone may invite anyone, to any room. The next test looks at what these replies give away.
    :shared("POST /meetings"),
    :shared("POST /searches"),
  ])
}

test "nobody can tell a meeting from an appointment at the same time" {
  set_time_limit(10m)
  two_worlds.run(with_server, worlds => {
    (ann, bo) = (add_person("ann", none), add_person("bo", none))
    fay = add_person("fay", none, "facilities")
    _ = worlds.secretly_either(
      owner: ann.client,
      outsiders: [bo.client, fay.client],
      () => add_appointment(ann, "Dentist", "10:00", "11:00"),
      () => add_meeting(ann, meeting_of([ann.id]), "10:00", [], "Interview"),
    )
    _ = find_times(bo, meeting_of([ann.id, bo.id]), "09:00", "12:00")
    for time in ["10:00", "11:00"] { _ = add_meeting(bo, meeting_of([ann.id]), time, []) }
    worlds.also_get(["/people/{ann.id}/busy?from={tuesday("00:00")}&to={tuesday("23:00")}"])
  })
}

test "no request gets a 500" (seed: request_search.Seed) {
  set_time_limit(10m)
  request_search.run(with_server, seed, set_up_member)
}
