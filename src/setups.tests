import json
import keys
import random { Rng }
import sql
import tasks
import server/scenarios { Reply }
import ./office {
  Booking, Office, add_building, add_item, add_meeting, add_person, add_room, holds, meeting_of,
  moment, object, outcome, path_of, tuesday, unknown_id, wait_until, with_screen, with_server,
}

with scenarios
with Keys, keys.KeyChecks = office.fake_keys()

test "facilities staff see what to set up and when, but not for whom or why" {
  with_server(() => {
    north = add_building("North")
    (ann, fay) = (add_person("ann", north), add_person("fay", north, "facilities").client)
    attic = add_room(north, "Attic", 2, setup: 15)
    screen = add_item(north, "Screen A", "screen", 10)
    _ = add_meeting(ann, meeting_of([ann.id]), "14:00", [attic])
    id = add_meeting(ann, with_screen([ann.id]), "10:00", [attic]).text_at("id")

    first = fay.get("/setups?building_id={north}&limit=1")
    expected = office.object("""
      'meeting_id': '{id}', 'room_id': {attic}, 'room_name': 'Attic', 'building_id': {north},
      'held_from': '{tuesday("09:45")}',
      'starts_at': '{tuesday("10:00")}', 'ends_at': '{tuesday("11:00")}',
      'headcount': 1, 'layout': 'boardroom', 'equipment': \{'screen': 1},
      'wheel_in': [
        \{'id': {screen}, 'name': 'Screen A', 'kind': 'screen', 'held_from': '{tuesday("09:50")}'}],
      'problems': []
      """)
    expect first.json_at("items.0") == json.encode(json.decode<json.Tree>(expected))
    expect fay.get("/setups?after={first.text_at("next")}").text_at("items.0.starts_at")
      == tuesday("14:00")
    expect fay.get("/setups?building_id={unknown_id}").int_at("items.size") == 0
    expect ann.client.get("/setups").status() == 403
  })
}

test "a change that spoils a booking shows to its organizer, and to staff unless it's a need" {
  with_server(() => {
    (north, south, staff) = (add_building("North"), add_building("South"), office.admin())
    (ann, bo) = (add_person("ann", north), add_person("bo", north))
    attic = add_room(north, "Attic", 2, "'fixtures': \{'screen': 1}")
    screen = add_item(north, "Screen A", "screen", 10)
    _ = add_meeting(ann, "{meeting_of([ann.id, bo.id])}, 'equipment': \{'screen': 2}", "10:00", [
      attic,
    ])
    expect_problems(ann, "[]")

    (room, item) = ("/rooms/{attic}", "/items/{screen}")
    for (path, change, undo, problem) in [
      (room, "'in_service': false", "'in_service': true", "room_out_of_service"),
      (room, "'fixtures': \{'screen': 0}", "'fixtures': \{'screen': 1}", "equipment_missing"),
      (item, "'in_service': false", "'in_service': true", "equipment_missing"),
      (item, "'building_id': {south}", "'building_id': {north}", "equipment_missing"),
      (item, "'kind': 'easel'", "'kind': 'screen'", "equipment_missing"),
      (item, "'setup_minutes': 11", "'setup_minutes': 10", "setup_too_short"),
      (
        "/people/{bo.id}",
        "'access_needs': ['step_free']",
        "'access_needs': []",
        "access_needs_unmet",
      ),
    ] {
      expect staff.patch(path, object(change)).status() == 200
      expect_problems(ann, "[\"{problem}\"]")
      expect staff.patch(path, object(undo)).status() == 200
      expect_problems(ann, "[]")
    }

    _ = staff.put("{room}/layouts/boardroom", `{"seats": 1, "setup_minutes": 11}`)
    expect_problems(ann, `["too_few_seats","setup_too_short"]`)
    _ = staff.delete("{room}/layouts/boardroom")
    expect_problems(ann, `["too_few_seats"]`)
  })
}

fn expect_problems(organizer: office.Person, expected: Str) {
  id = organizer.client.get("/meetings").text_at("items.0.id")
  expect organizer.client.get("/meetings/{id}").json_at("rooms.0.problems") == expected
  expect office.admin().get("/setups").json_at("items.0.problems")
    == if expected == `["access_needs_unmet"]` { "[]" } else { expected }
}

test "unmet access needs show on the meeting, and never in the list of setups" {
  with_server(() => {
    here = Office()
    path = here.book_attic(optional: [here.cy, here.gus]).path()
    for (change, listed, on_meeting) in [
      ("'access': []", "[]", `["access_needs_unmet"]`),
      ("'access': ['step_free']", "[]", "[]"),
      (
        "'access': [], 'in_service': false",
        `["room_out_of_service"]`,
        `["room_out_of_service","access_needs_unmet"]`,
      ),
    ] {
      here.maintain("/rooms/{here.attic}", change)
      for staff in [here.fay.client, office.admin()] {
        expect staff.get("/setups").json_at("items.0.problems") == listed
      }

      for person in [here.bob, here.cy] {
        expect person.client.get(path).json_at("rooms.0.problems") == on_meeting
      }
    }
  })
}

const tags: List<Text> = ["ramp", "hearing_loop", "braille"]

fn some_tags(edit rng: Rng) -> Text { json.encode(tags.filter(_ => rng.below(3) == 0)) }

// Changes anything about the room or the item that facilities staff can.
fn tamper(edit rng: Rng, staff: scenarios.TestClient, room_id: Int, item_id: Int) {
  (room, layout) = ("/rooms/{room_id}", "/rooms/{room_id}/layouts/boardroom")
  in_service = "'in_service': {rng.below(2) == 0}"
  setup = "'setup_minutes': {rng.below(2)}"
  reply = match rng.below(5) {
    0 => staff.patch(room, object("'access': {some_tags(edit rng)}"))
    1 => staff.patch(room, object("{in_service}, 'fixtures': \{'screen': {rng.below(2)}}"))
    2 => staff.put(layout, object("'seats': {1 + rng.below(4)}, {setup}"))
    3 => {
      _ = staff.put(layout, `{"seats": 1}`)
      expect staff.delete(layout).status() == 204
      return
    }
    else => staff.patch("/items/{item_id}", object("{in_service}, {setup}"))
  }

  expect reply.status() == 200
}

// The meetings differ only in their times and their people. There are more of them than there are
// possible headcounts, so some are always compared.
test "whatever staff change, a room's setups are alike if as many attend from its building" {
  seed = u64(each(0..4))
  with_server(() => {
    var rng = random.new(seed)
    (north, south) = (add_building("North"), add_building("South"))
    attic = add_room(north, "Attic", 4, "'access': {json.encode(tags)}")
    screen = add_item(north, "Screen A", "screen")
    fay = add_person("fay", north, "facilities").client
    people = List.filled_by(8, i => add_person("person{i}", north))
    for hour in 10..20 {
      var ids = people.map(person => person.id)
      rng.shuffle(edit ids)
      optional = json.encode(ids.last_items(rng.below(3)))
      wish = "{with_screen(ids.first_items(1 + rng.below(2)))}, 'optional': {optional}"
      expect add_meeting(people[rng.below(8)], wish, "{hour}:00", [attic]).status() == 201
    }

    buildings: List<Int?> = [north, north, south, none]
    for _ in 0..40 {
      home = json.encode(buildings[rng.below(4)])
      details = object("'building_id': {home}, 'access_needs': {some_tags(edit rng)}")
      expect office.admin().patch("/people/{people[rng.below(8)].id}", details).status() == 200
      tamper(edit rng, fay, attic, screen)

      listed = fay.get("/setups")
      var by_headcount = Map<Int, Text>()
      for i in 0..10 {
        var shown = listed.json_at("items.{i}")
        for own in ["meeting_id", "starts_at", "ends_at"] {
          shown = shown.replace(listed.text_at("items.{i}.{own}"), own)
        }

        expect shown == by_headcount.get_or_insert(listed.int_at("items.{i}.headcount"), shown)
      }
    }
  })
}

// ## Swapping an item

const unknown_meeting: Str = "00000000-0000-4000-8000-000000000000"

fn Office.send_swap(self, meeting: Booking, item_id: Int, new_item_id: Int) -> Reply {
  office.swap_item(@fay.client, meeting.id(), item_id, new_item_id)
}

// Returns the meeting after a swap in its first room.
fn Office.swapped(self, meeting: Booking, item_id: Int, new_item_id: Int) -> Reply {
  (reply, shown) = (@send_swap(meeting, item_id, new_item_id), meeting.shown())
  expect reply.status() == 200 and reply.body == shown.json_at("rooms.0")
  shown
}

fn Office.refused_swap(self, meeting: Booking, item_id: Int, new_item_id: Int) -> Text {
  meeting.refusal_of(() => @send_swap(meeting, item_id, new_item_id))
}

test "a spare takes a broken screen's place, and the meeting shows it at once" {
  with_server(() => {
    here = Office()
    meeting = here.book_attic()
    here.maintain("/items/{here.screen_a}", "'in_service': false")
    expect_problems(here.bob, `["equipment_missing"]`)
    mended = here.swapped(meeting, here.screen_a, here.screen_b)
    expect holds(mended) == "Attic 09:40, Screen B 09:40, until 11:00"
    expect mended.json_at("has_problems") == "false"
    expect_problems(here.bob, "[]")
    expect office.busy_times(here.ann) == "10:00 to 11:00"
  })
}

test "a quicker item leaves the room held as it was, and the old one is free for others" {
  with_server(() => {
    here = Office()
    meeting = here.book_attic()
    expect holds(here.swapped(meeting, here.screen_a, add_item(here.north, "Screen C", "screen")))
      == "Attic 09:50, Screen C 10:00, until 11:00"
    expect holds(add_meeting(here.dee, with_screen([here.dee.id]), "10:00", [here.hall]))
      == "Hall 09:50, Screen A 09:50, until 11:00"
  })
}

test "the new item has to be another of the same kind, in service and in the room's building" {
  with_server(() => {
    here = Office()
    meeting = here.book_attic()
    microphone = add_item(here.north, "Microphone", "microphone")
    screen_s = add_item(here.south, "Screen S", "screen")
    here.maintain("/items/{here.screen_b}", "'in_service': false")
    for wrong in [microphone, screen_s, here.screen_a, here.screen_b] {
      expect here.refused_swap(meeting, here.screen_a, wrong) == "409 wrong_item"
    }

    // The old item's present kind counts, but not its present building.
    here.maintain("/items/{here.screen_b}", "'in_service': true")
    here.maintain("/items/{here.screen_a}", "'building_id': {here.south}")
    expect here.refused_swap(meeting, here.screen_a, screen_s) == "409 wrong_item"
    here.maintain("/items/{here.screen_a}", "'kind': 'microphone'")
    expect here.refused_swap(meeting, here.screen_a, here.screen_b) == "409 wrong_item"
    _ = here.swapped(meeting, here.screen_a, microphone)
  })
}

test "a swap gets 400 for its fields, and then 404, even after the meeting has ended" {
  with_server(() => {
    here = Office()
    meeting = here.book_attic()
    (fay, a, b) = (here.fay.client, here.screen_a, here.screen_b)
    named = "'meeting_id': '{meeting.id()}'"
    for time in ["09:00", "11:00"] {
      wait_until(time)
      for members in [
        "'item_id': {a}, 'new_item_id': {b}",
        "{named}, 'new_item_id': {b}",
        "{named}, 'item_id': {a}",
        "{named}, 'item_id': null, 'new_item_id': {b}",
        "'meeting_id': 'Attic', 'item_id': {a}, 'new_item_id': {b}",
      ] {
        expect fay.post("/setups/swaps", object(members)).status() == 400
      }

      for item in [a, b] { expect here.refused_swap(meeting, item, unknown_id) == "400" }
      for item in [b, unknown_id] { expect here.refused_swap(meeting, item, a) == "404" }
      expect office.swap_item(fay, unknown_meeting, a, unknown_id).status() == 400
      expect office.swap_item(fay, unknown_meeting, a, b).status() == 404
    }
  })
}

test "members can't swap an item, even in their own meeting, and admins can" {
  with_server(() => {
    here = Office()
    meeting = here.book_attic()
    (id, a, b) = (meeting.id(), here.screen_a, here.screen_b)
    for member in [here.bob, here.ann, here.dee] {
      expect office.swap_item(member.client, id, a, b).status() == 403
      expect member.client.post("/setups/swaps", `{}`).status() == 403
    }

    expect office.swap_item(scenarios.anonymous(), id, a, b).status() == 401
    expect meeting.shown().body == meeting.reply.body
    expect office.swap_item(office.admin(), id, a, b).status() == 200
  })
}

test "after a swap, a new length keeps the new item, and a rebooking chooses afresh" {
  with_server(() => {
    here = Office()
    meeting = here.book_attic()
    _ = here.swapped(meeting, here.screen_a, here.screen_b)
    expect holds(meeting.change("'minutes': 90")) == "Attic 09:40, Screen B 09:40, until 11:30"
    expect holds(meeting.change("'room_ids': [{here.attic}]"))
      == "Attic 09:50, Screen A 09:50, until 11:30"
  })
}

test "an item can be swapped until the meeting ends" {
  with_server(() => {
    here = Office()
    meeting = here.book_attic()
    wait_until("10:20")
    expect holds(here.swapped(meeting, here.screen_a, here.screen_b))
      == "Attic 09:40, Screen B 09:40, until 11:00"
    expect_problems(here.bob, "[]")
    wait_until("11:00")
    expect here.refused_swap(meeting, here.screen_b, here.screen_a) == "409 too_late"
  })
}

test "a swap is refused if the new item is taken, or the room is during the longer setup" {
  with_server(() => {
    here = Office()
    meeting = here.book_attic()
    (a, b) = (here.screen_a, here.screen_b)
    later = add_meeting(here.dee, with_screen([here.dee.id]), "10:55", [here.hall])
    expect holds(later) == "Hall 10:35, Screen B 10:35, until 11:55"
    expect here.refused_swap(meeting, a, b) == "409 unavailable"
    expect here.dee.client.delete(path_of(later)).status() == 204

    earlier = path_of(here.dee_books_attic("09:11"))
    expect here.refused_swap(meeting, a, b) == "409 unavailable"
    expect here.dee.client.patch(earlier, `{"minutes": 29}`).status() == 200
    expect holds(here.swapped(meeting, a, b)) == "Attic 09:40, Screen B 09:40, until 11:00"
  })
}

test "a hold that has ended still counts, even at the start of the longest setup" {
  is_room = each(false, true)
  with_server(() => {
    here = Office()
    meeting = here.book_attic()
    slow = add_item(here.north, "Wall", "wall", 0)
    _ = meeting.change("'starts_at': '2027-03-03T10:00:00Z'")
    wish = "{meeting_of([here.dee.id])}, 'equipment': \{'wall': {if is_room { 0 } else { 1 }}}"
    room = if is_room { here.attic } else { here.hall }
    expect add_meeting(here.dee, wish, "09:01", [room]).status() == 201
    wait_until("12:00")

    here.maintain("/items/{slow}", "'kind': 'screen', 'setup_minutes': 1440")
    expect here.refused_swap(meeting, here.screen_a, slow) == "409 unavailable"
    here.maintain("/items/{slow}", "'setup_minutes': 1439")
    expect here.swapped(meeting, here.screen_a, slow).text_at("rooms.0.held_from")
      == tuesday("10:01")
  })
}

test "a swap leaves the rest of the meeting as it was, and can't take another of its items" {
  with_server(() => {
    here = Office()
    meeting = here.book_attic()
    _ = add_item(here.south, "Screen S", "screen", 15)
    screen_c = add_item(here.north, "Screen C", "screen", 30)
    people = "'required': [{here.bob.id}, {here.cy.id}], 'optional': [{here.ann.id}]"
    was = meeting.change(
      "{people}, 'room_ids': [{here.attic}, {here.cellar}], 'equipment': \{'screen': 2}"
    )
    expect holds(was)
      == "Attic 09:40, Screen A 09:50, Screen B 09:40, Cellar 09:45, Screen S 09:45, until 11:00"
    expect here.refused_swap(meeting, here.screen_a, here.screen_b) == "409 unavailable"

    after = here.swapped(meeting, here.screen_a, screen_c)
    expect holds(after)
      == "Attic 09:30, Screen B 09:40, Screen C 09:30, Cellar 09:45, Screen S 09:45, until 11:00"
    expect after.body.replace(after.json_at("rooms.0"), "")
      == was.body.replace(was.json_at("rooms.0"), "")
  })
}

test "problems don't prevent a swap, and its reply never lists unmet access needs" {
  with_server(() => {
    here = Office()
    meeting = here.book_attic()
    (id, a, b) = (meeting.id(), here.screen_a, here.screen_b)
    here.maintain("/rooms/{here.attic}", "'access': [], 'in_service': false")
    expect office.add_appointment(here.ann, "Dentist", "10:00", "11:00").status() == 201
    for (staff, lent, spare) in [(here.fay.client, a, b), (office.admin(), b, a)] {
      expect office.swap_item(staff, id, lent, spare).json_at("problems")
        == `["room_out_of_service"]`
      expect meeting.shown().json_at("rooms.0.problems")
        == `["room_out_of_service","access_needs_unmet"]`
    }
  })
}

test "a swap that's repeated under its idempotency key gets its first reply" {
  with_server(() => {
    here = Office()
    meeting = here.book_attic()
    (id, a, b) = (meeting.id(), here.screen_a, here.screen_b)
    fay = here.fay.client.with_header("idempotency-key", "swap-1")
    first = office.swap_item(fay, id, a, b)
    was = here.swapped(meeting, b, a)
    expect first.status() == 200 and office.swap_item(fay, id, a, b).body == first.body
    expect meeting.shown().body == was.body
  })
}

// ## Swaps that race or fail

const with_screen_b: Str = "Attic 09:40, Screen B 09:40, until 11:00"

test "a swap and a booking that race for a screen or a room take turns" {
  set_time_limit(5m)
  is_room = each(false, true)
  with_server(() => {
    here = Office()
    meeting = here.book_attic()
    (swapped, booked) = simulate(
      only: [],
      () => tasks.all(
        () => outcome(here.send_swap(meeting, here.screen_a, here.screen_b)),
        () => if is_room {
          here.dee_books_attic("09:15")
        } else {
          add_meeting(here.dee, with_screen([here.dee.id]), "10:00", [here.hall])
        },
      ),
    )

    if swapped == "200" {
      expect holds(meeting.shown()) == with_screen_b
      expect if is_room {
        outcome(booked) == "409 unavailable"
      } else {
        holds(booked) == "Hall 09:50, Screen A 09:50, until 11:00"
      }
    } else {
      expect swapped == "409 unavailable" and meeting.shown().body == meeting.reply.body
      expect holds(booked)
        == if is_room {
          "Attic 09:10, until 09:45"
        } else {
          "Hall 09:40, Screen B 09:40, until 11:00"
        }
    }
  })
}

test "of two swaps that race for one spare, one succeeds" {
  set_time_limit(5m)
  with_server(() => {
    here = Office()
    meeting = here.book_attic()
    other = add_meeting(here.dee, with_screen([here.dee.id]), "10:00", [here.hall])
    spare = add_item(here.north, "Screen C", "screen", 30)
    told = simulate(
      only: [],
      () => tasks.all(
        () => outcome(here.send_swap(meeting, here.screen_a, spare)),
        () => outcome(office.swap_item(office.admin(), other.text_at("id"), here.screen_b, spare)),
      ),
    )

    (bobs, dees) = (meeting.shown(), here.dee.client.get(path_of(other)))
    if told == ("200", "409 unavailable") {
      expect holds(bobs) == "Attic 09:30, Screen C 09:30, until 11:00" and dees.body == other.body
    } else {
      expect told == ("409 unavailable", "200") and bobs.body == meeting.reply.body
      expect holds(dees) == "Hall 09:30, Screen C 09:30, until 11:00"
    }
  })
}

test "a swap and a lengthening at once both take effect, and the same swap again gets 404" {
  set_time_limit(5m)
  with_server(() => {
    here = Office()
    meeting = here.book_attic()
    statuses = simulate(only: [], () => tasks.map_index(3, i => {
      reply = if i == 0 {
        meeting.send("'minutes': 90")
      } else {
        here.send_swap(meeting, here.screen_a, here.screen_b)
      }

      reply.status()
    }))

    expect statuses == [200, 200, 404] or statuses == [200, 404, 200]
    expect holds(meeting.shown()) == "Attic 09:40, Screen B 09:40, until 11:30"
  })
}

// The afternoon's meeting takes the Attic or Screen B early, or the morning's is lent Screen B too.
type Rival = room | screen | same_meeting

// The races above seldom have a constraint refuse the swap, so this one sees to it.
test "a swap that has to wait for another's hold is refused with the usual code" {
  rival = each(Rival.all)
  with_server(() => {
    here = Office()
    meeting = here.book_attic()
    expect add_meeting(here.dee, here.wish(), "14:00", [here.attic]).status() == 201
    reply = office.held_up(
      [take_first(rival, here.screen_b)],
      () => here.send_swap(meeting, here.screen_a, here.screen_b),
      meanwhile: changed => expect changed == 1,
    )
    expect outcome(reply) == "409 unavailable"
    expect holds(meeting.shown()).starts_with("Attic 09:50, Screen A 09:50, ")
  })
}

fn take_first(rival: Rival, spare: Int) -> Sql {
  (from, to, noon) = (moment("09:30"), moment("09:45"), moment("12:00"))
  match rival {
    :room => "update room_hold set held_from = {from}, ends_at = {to} where ends_at > {noon}"
    :screen => "update item_hold set item_id = {spare}, held_from = {to} where ends_at > {noon}"
    :same_meeting => """
      insert into item_hold (meeting_id, room_id, item_id, held_from, ends_at)
      select meeting_id, room_id, {spare}, held_from, ends_at from room_hold where ends_at < {noon}
      """
  }
}

test "a swap happens whole or not at all, whatever fails" {
  set_time_limit(5m)
  with_server(() => {
    here = Office()
    meeting = here.book_attic()
    reply = simulate(() => here.send_swap(meeting, here.screen_a, here.screen_b))
    shown = meeting.shown()
    if reply.end is :status(200) or shown.body != meeting.reply.body {
      expect holds(shown) == with_screen_b
    }
  })
}
