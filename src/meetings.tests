import json
import keys
import tasks
import server/scenarios
import ./office {
  Office, Person, add_building, add_item, add_meeting, add_person, add_room, admin, meeting_of,
  move, path_of, tuesday, with_screen, with_server,
}

with scenarios
with Keys, keys.KeyChecks = office.fake_keys()

test "a meeting is shown to its organizer and attendees, and to nobody else" {
  with_server(() => {
    north = add_building("North")
    (ann, bo, cy) = (add_person("ann", north), add_person("bo", north), add_person("cy", none))
    booked = add_meeting(ann, "{meeting_of([bo.id])}, 'optional': [{cy.id}]", "10:00", [
      add_room(north, "Attic", 1),
    ])
    expect booked.text_at("title") == "Merger talks"
      and booked.text_at("ends_at") == tuesday("11:00")
    expect booked.json_at("required") == "[{bo.id}]" and booked.json_at("optional") == "[{cy.id}]"
    expect booked.text_at("rooms.0.room_name") == "Attic"

    path = path_of(booked)
    for person in [ann, bo, cy] {
      expect person.client.get(path).body == booked.body
      expect person.client.get("/meetings").int_at("items.size") == 1
    }

    di = add_person("di", north).client
    expect di.delete(path).status() == 404
    for outsider in [di, admin()] {
      expect outsider.get(path).status() == 404
      expect outsider.get("/meetings").int_at("items.size") == 0
    }
  })
}

test "the organizer cancels, which frees the people, the room and the items" {
  with_server(() => {
    north = add_building("North")
    (ann, bo, attic) =
      (add_person("ann", north), add_person("bo", north), add_room(north, "Attic", 2))
    _ = add_item(north, "Screen A", "screen")
    path = path_of(add_meeting(ann, with_screen([ann.id, bo.id]), "10:00", [attic]))
    expect ann.client.get("/meetings").int_at("items.size") == 1
    expect bo.client.delete(path).status() == 403
    expect ann.client.delete(path).status() == 204
    expect add_meeting(bo, with_screen([ann.id, bo.id]), "10:00", [attic]).status() == 201
  })
}

test "an admin frees a room whose organizer has left, and still can't read the meeting" {
  with_server(() => {
    here = Office()
    _ = here.book_attic(optional: [here.cy, here.gus])
    expect admin().delete("/people/{here.bob.id}/token").status() == 204
    path = "/meetings/{admin().get("/setups").text_at("items.0.meeting_id")}"
    expect here.fay.client.delete(path).status() == 404
    expect here.ann.client.delete(path).status() == 403
    expect admin().get(path).status() == 404

    canceled = admin().delete(path)
    expect canceled.status() == 204 and canceled.body.is_empty()
    expect admin().delete(path).status() == 404
    expect admin().get("/setups").json_at("items") == "[]"
    hour = "from={tuesday("10:00")}&to={tuesday("11:00")}"
    expect here.ann.client.get("/people/{here.ann.id}/busy?{hour}").json_at("busy") == "[]"
    expect office.holds(add_meeting(here.ann, with_screen([here.ann.id]), "10:00", [here.attic]))
      == "Attic 09:50, Screen A 09:50, until 11:00"
  })
}

test "only its organizer or an admin cancels a meeting, whatever their role and their part in it" {
  role = each("member", "facilities", "admin")
  with_server(() => {
    (ann, eve) = (add_person("ann", none), add_person("eve", none, role))
    for (organizer, wish, time, unless_admin) in [
      (eve, meeting_of([ann.id]), "10:00", 204),
      (ann, meeting_of([ann.id, eve.id]), "11:00", 403),
      (ann, "{meeting_of([ann.id])}, 'optional': [{eve.id}]", "12:00", 403),
      (ann, meeting_of([ann.id]), "13:00", 404),
    ] {
      path = path_of(add_meeting(organizer, wish, time, []))
      expected = if role == "admin" { 204 } else { unless_admin }
      expect eve.client.delete(path).status() == expected
      expect ann.client.get(path).status() == if expected == 204 { 404 } else { 200 }
    }
  })
}

test "of an organizer and an admin who cancel at once, one finds the meeting gone" {
  set_time_limit(5m)
  with_server(() => {
    ann = add_person("ann", none)
    path = path_of(add_meeting(ann, meeting_of([ann.id]), "10:00", []))
    callers = [ann.client, admin()]
    statuses = simulate(only: [], () => tasks.map_index(2, i => callers[i].delete(path).status()))
    expect statuses.sorted() == [204, 404]
  })
}

test "an attendee who declines is free again, and the meeting goes on for the others" {
  with_server(() => {
    (ann, bo) = (add_person("ann", none), add_person("bo", none))
    path = path_of(add_meeting(ann, meeting_of([ann.id, bo.id]), "10:00", []))
    expect bo.client.delete("{path}/attendance").status() == 204
    expect bo.client.get(path).status() == 404
    expect ann.client.get(path).json_at("required") == "[{ann.id}]"
    expect add_meeting(bo, meeting_of([bo.id]), "10:00", []).status() == 201
  })
}

test "a meeting keeps its room when everyone declines, and its organizer's token is revoked" {
  with_server(() => {
    north = add_building("North")
    (ann, bo, attic) =
      (add_person("ann", north), add_person("bo", north), add_room(north, "Attic", 2))
    path = path_of(add_meeting(ann, meeting_of([ann.id]), "10:00", [attic]))
    expect ann.client.delete("{path}/attendance").status() == 204
    expect admin().delete("/people/{ann.id}/token").status() == 204
    expect add_meeting(bo, meeting_of([bo.id]), "10:00", [attic]).text_at("code") == "unavailable"
  })
}

// Checks a meeting as this person reads it, and its entry in their list.
fn expect_state(reader: Person, path: Str, without_room: [Person], has_problems: Bool) {
  shown = reader.client.get(path)
  expect shown.json_at("without_room") == json.encode(without_room.map(person => person.id))
  expect shown.json_at("has_problems") == "{has_problems}"

  listed = reader.client.get("/meetings?from={shown.text_at("starts_at")}")
  expect listed.text_at("items.0.id") == shown.text_at("id")
  expect listed.json_at("items.0.has_problems") == "{has_problems}"
}

test "a meeting says so when a required person moves to a building where it has no room" {
  with_server(() => {
    here = Office()
    path = here.book_attic(optional: [here.cy, here.gus]).path()
    move(here.ann, here.south)
    expect_state(here.bob, path, [here.ann, here.cy, here.gus], has_problems: true)
    shown = here.bob.client.get(path)
    expect shown.int_at("rooms.0.headcount") == 1 and shown.json_at("rooms.0.problems") == "[]"

    // With no building she joins remotely, and needs no seat.
    move(here.ann, none)
    expect_state(here.bob, path, [here.ann, here.cy, here.gus], has_problems: false)
  })
}

test "a meeting is booked without problems, and names the same people without a room as a search" {
  with_server(() => {
    here = Office()
    found = office.find_times(here.bob, here.wish(optional: [here.cy, here.gus]), "10:00", "11:00")
    booked = here.book_attic(optional: [here.cy, here.gus]).reply
    expect booked.json_at("without_room") == found.json_at("without_room")
    expect here.bob.client.get(path_of(booked)).body == booked.body
    expect_state(here.bob, path_of(booked), [here.cy, here.gus], has_problems: false)
  })
}

test "a meeting is marked for as long as its room shuts someone out" {
  with_server(() => {
    here = Office()
    path = here.book_attic(optional: [here.cy, here.gus]).path()
    for (access, has_problems) in [("[]", true), ("['step_free']", false)] {
      here.maintain("/rooms/{here.attic}", "'access': {access}")
      for reader in [here.bob, here.cy] {
        expect_state(reader, path, [here.cy, here.gus], has_problems)
      }
    }
  })
}

test "someone who has declined needs no room" {
  with_server(() => {
    here = Office()
    path = here.book_attic(optional: [here.cy, here.gus]).path()
    move(here.ann, here.south)
    expect here.ann.client.delete("{path}/attendance").status() == 204
    expect_state(here.bob, path, [here.cy, here.gus], has_problems: false)
  })
}

test "someone who moves to another of the meeting's buildings brings their needs to its room" {
  with_server(() => {
    here = Office()
    _ = here.book_attic(optional: [here.cy, here.gus])
    wish = meeting_of([here.ann.id, here.bob.id, here.cy.id])
    path = path_of(add_meeting(here.bob, wish, "14:00", [here.attic, here.cellar]))
    move(here.ann, here.south)
    expect_state(here.bob, path, [], has_problems: true)

    shown = here.bob.client.get(path)
    expect shown.int_at("rooms.1.headcount") == 2
    expect shown.json_at("rooms.1.problems") == `["access_needs_unmet"]`
    listed = here.fay.client.get("/setups?building_id={here.south}")
    expect listed.int_at("items.0.headcount") == 2 and listed.json_at("items.0.problems") == "[]"
  })
}

test "a meeting with no rooms is marked once a required person has a building, on any page" {
  with_server(() => {
    (north, ann, bo) = (add_building("North"), add_person("ann", none), add_person("bo", none))
    first = path_of(add_meeting(ann, "{meeting_of([ann.id])}, 'optional': [{bo.id}]", "10:00", []))
    second = path_of(add_meeting(ann, meeting_of([ann.id, bo.id]), "14:00", []))
    expect_state(ann, second, [ann, bo], has_problems: false)
    move(bo, north)
    expect_state(ann, first, [ann, bo], has_problems: false)
    expect_state(ann, second, [ann, bo], has_problems: true)

    next = ann.client.get("/meetings?limit=1").text_at("next")
    expect ann.client.get("/meetings?after={next}").json_at("items.0.has_problems") == "true"
  })
}
