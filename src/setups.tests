import json
import keys
import random { Rng }
import server/scenarios
import ./office {
  Office, add_building, add_item, add_meeting, add_person, add_room, expect_problems, meeting_of,
  object, tuesday, unknown_id, with_screen, with_server,
}

with scenarios
with Keys, keys.KeyChecks = office.fake_keys()

test "facilities staff see what to set up and when, but not for whom or why" {
  with_server(() => {
    north = add_building("North")
    (ann, fay) = (add_person("ann", north), add_person("fay", north, "facilities").client)
    attic = add_room(north, "Attic", 2, setup: 15)
    screen = add_item(north, "Screen A", "screen", 10)
    _ = add_meeting(ann, meeting_of([ann.id]), "14:00", [attic])
    id = add_meeting(ann, with_screen([ann.id]), "10:00", [attic]).text_at("id")

    first = fay.get("/setups?building_id={north}&limit=1")
    expected = office.object("""
      'meeting_id': '{id}', 'room_id': {attic}, 'room_name': 'Attic', 'building_id': {north},
      'held_from': '{tuesday("09:45")}',
      'starts_at': '{tuesday("10:00")}', 'ends_at': '{tuesday("11:00")}',
      'headcount': 1, 'layout': 'boardroom', 'equipment': \{'screen': 1},
      'wheel_in': [
        \{'id': {screen}, 'name': 'Screen A', 'kind': 'screen', 'held_from': '{tuesday("09:50")}'}],
      'problems': []
      """)
    expect first.json_at("items.0") == json.encode(json.decode<json.Tree>(expected))
    expect fay.get("/setups?after={first.text_at("next")}").text_at("items.0.starts_at")
      == tuesday("14:00")
    expect fay.get("/setups?building_id={unknown_id}").int_at("items.size") == 0
    expect ann.client.get("/setups").status() == 403
  })
}

test "a change that spoils a booking shows to its organizer, and to staff unless it's a need" {
  with_server(() => {
    (north, south, staff) = (add_building("North"), add_building("South"), office.admin())
    (ann, bo) = (add_person("ann", north), add_person("bo", north))
    attic = add_room(north, "Attic", 2, "'fixtures': \{'screen': 1}")
    screen = add_item(north, "Screen A", "screen", 10)
    _ = add_meeting(ann, "{meeting_of([ann.id, bo.id])}, 'equipment': \{'screen': 2}", "10:00", [
      attic,
    ])
    expect_problems(ann, "[]")

    (room, item) = ("/rooms/{attic}", "/items/{screen}")
    for (path, change, undo, problem) in [
      (room, "'in_service': false", "'in_service': true", "room_out_of_service"),
      (room, "'fixtures': \{'screen': 0}", "'fixtures': \{'screen': 1}", "equipment_missing"),
      (item, "'in_service': false", "'in_service': true", "equipment_missing"),
      (item, "'building_id': {south}", "'building_id': {north}", "equipment_missing"),
      (item, "'kind': 'easel'", "'kind': 'screen'", "equipment_missing"),
      (item, "'setup_minutes': 11", "'setup_minutes': 10", "setup_too_short"),
      (
        "/people/{bo.id}",
        "'access_needs': ['step_free']",
        "'access_needs': []",
        "access_needs_unmet",
      ),
    ] {
      expect staff.patch(path, object(change)).status() == 200
      expect_problems(ann, "[\"{problem}\"]")
      expect staff.patch(path, object(undo)).status() == 200
      expect_problems(ann, "[]")
    }

    _ = staff.put("{room}/layouts/boardroom", `{"seats": 1, "setup_minutes": 11}`)
    expect_problems(ann, `["too_few_seats","setup_too_short"]`)
    _ = staff.delete("{room}/layouts/boardroom")
    expect_problems(ann, `["too_few_seats"]`)
  })
}

test "a room that has lost its layout has too few seats, until nobody attends" {
  with_server(() => {
    here = Office()
    meeting = here.book_attic()
    expect here.fay.client.delete("/rooms/{here.attic}/layouts/boardroom").status() == 204
    expect_problems(here.bob, `["too_few_seats"]`)
    spoiled = meeting.shown()
    expect spoiled.int_at("rooms.0.headcount") == 2 and spoiled.json_at("has_problems") == "true"

    for person in [here.ann, here.bob] {
      expect person.client.delete("{meeting.path()}/attendance").status() == 204
    }

    expect_problems(here.bob, "[]")
    empty = meeting.shown()
    expect empty.int_at("rooms.0.headcount") == 0 and empty.json_at("has_problems") == "false"
  })
}

test "unmet access needs show on the meeting, and never in the list of setups" {
  with_server(() => {
    here = Office()
    path = here.book_attic(optional: [here.cy, here.gus]).path()
    for (change, listed, on_meeting) in [
      ("'access': []", "[]", `["access_needs_unmet"]`),
      ("'access': ['step_free']", "[]", "[]"),
      (
        "'access': [], 'in_service': false",
        `["room_out_of_service"]`,
        `["room_out_of_service","access_needs_unmet"]`,
      ),
    ] {
      here.maintain("/rooms/{here.attic}", change)
      for staff in [here.fay.client, office.admin()] {
        expect staff.get("/setups").json_at("items.0.problems") == listed
      }

      for person in [here.bob, here.cy] {
        expect person.client.get(path).json_at("rooms.0.problems") == on_meeting
      }
    }
  })
}

const tags: List<Text> = ["ramp", "hearing_loop", "braille"]

fn some_tags(edit rng: Rng) -> Text { json.encode(tags.filter(_ => rng.below(3) == 0)) }

// Changes anything about the room or the item that facilities staff can.
fn tamper(edit rng: Rng, staff: scenarios.TestClient, room_id: Int, item_id: Int) {
  (room, layout) = ("/rooms/{room_id}", "/rooms/{room_id}/layouts/boardroom")
  in_service = "'in_service': {rng.below(2) == 0}"
  setup = "'setup_minutes': {rng.below(2)}"
  reply = match rng.below(5) {
    0 => staff.patch(room, object("'access': {some_tags(edit rng)}"))
    1 => staff.patch(room, object("{in_service}, 'fixtures': \{'screen': {rng.below(2)}}"))
    2 => staff.put(layout, object("'seats': {1 + rng.below(4)}, {setup}"))
    3 => {
      _ = staff.put(layout, `{"seats": 1}`)
      expect staff.delete(layout).status() == 204
      return
    }
    else => staff.patch("/items/{item_id}", object("{in_service}, {setup}"))
  }

  expect reply.status() == 200
}

// The meetings differ only in their times and their people. There are more of them than there are
// possible headcounts, so some are always compared.
test "whatever staff change, a room's setups are alike if as many attend from its building" {
  seed = u64(each(0..4))
  with_server(() => {
    var rng = random.new(seed)
    (north, south) = (add_building("North"), add_building("South"))
    attic = add_room(north, "Attic", 4, "'access': {json.encode(tags)}")
    screen = add_item(north, "Screen A", "screen")
    fay = add_person("fay", north, "facilities").client
    people = List.filled_by(8, i => add_person("person{i}", north))
    for hour in 10..20 {
      var ids = people.map(person => person.id)
      rng.shuffle(edit ids)
      optional = json.encode(ids.last_items(rng.below(3)))
      wish = "{with_screen(ids.first_items(1 + rng.below(2)))}, 'optional': {optional}"
      expect add_meeting(people[rng.below(8)], wish, "{hour}:00", [attic]).status() == 201
    }

    buildings: List<Int?> = [north, north, south, none]
    for _ in 0..40 {
      home = json.encode(buildings[rng.below(4)])
      details = object("'building_id': {home}, 'access_needs': {some_tags(edit rng)}")
      expect office.admin().patch("/people/{people[rng.below(8)].id}", details).status() == 200
      tamper(edit rng, fay, attic, screen)

      listed = fay.get("/setups")
      var by_headcount = Map<Int, Text>()
      for i in 0..10 {
        var shown = listed.json_at("items.{i}")
        for own in ["meeting_id", "starts_at", "ends_at"] {
          shown = shown.replace(listed.text_at("items.{i}.{own}"), own)
        }

        expect shown == by_headcount.get_or_insert(listed.int_at("items.{i}.headcount"), shown)
      }
    }
  })
}
