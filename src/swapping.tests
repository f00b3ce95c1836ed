import keys
import sql
import tasks
import server/scenarios { Reply }
import ./office {
  Booking, Office, add_item, add_meeting, expect_problems, holds, meeting_of, moment, object,
  outcome, path_of, tuesday, unknown_id, wait_until, with_screen, with_server,
}
import ./samples { at, item, span, timeline_of }

with scenarios
with Keys, keys.KeyChecks = office.fake_keys()

// ## The rule by itself

// Screen 1 is lent to a meeting from 60 to 120. Its room is held from 50, and by another until 40.
fn lent() -> OldItem {
  OldItem {
    id: 1,
    kind: "screen",
    meeting_time: span(60, 120),
    room_building_id: 1,
    room_held_from: at(50),
    room_holds: Timeline.of([span(0, 40), span(50, 120)]),
  }
}

test "the new item is held for its own setup, and the room for no less than it was" {
  now = at(each(0, 55, 119))
  expect lent().approve_swap(item(2, "screen", 20), now) == HeldFrom { item: at(40), room: at(40) }
  expect lent().approve_swap(item(2, "screen"), now) == HeldFrom { item: at(60), room: at(50) }
}

test "too late comes before the wrong item, and that comes before one that's taken" {
  taken = Item { ..item(2, "screen"), holds: timeline_of(60, 120) }
  expect lent().approve_swap(taken, at(0)) fails :unavailable
  for wrong in [
    Item { ..taken, id: 1 },
    Item { ..taken, kind: "microphone" },
    Item { ..taken, in_service: false },
    Item { ..taken, building_id: 2 },
  ] {
    expect lent().approve_swap(wrong, at(0)) fails :wrong_item
    expect lent().approve_swap(wrong, at(120)) fails :too_late
  }
}

test "a swap's holds may touch others but not overlap them, even ones that have ended" {
  (spare, now) = (item(2, "screen", 20), at(each(0, 80)))
  expect lent().approve_swap(item(2, "screen", 21), now) fails :unavailable
  for other in [timeline_of(0, 40), timeline_of(120, 180)] {
    expect lent().approve_swap(Item { ..spare, holds: other }, now) succeeds
  }

  for other in [timeline_of(0, 41), timeline_of(119, 180)] {
    expect lent().approve_swap(Item { ..spare, holds: other }, now) fails :unavailable
  }
}

// ## Through the server

const unknown_meeting: Str = "00000000-0000-4000-8000-000000000000"

fn Office.send_swap(self, meeting: Booking, item_id: Int, new_item_id: Int) -> Reply {
  office.swap_item(@fay.client, meeting.id(), item_id, new_item_id)
}

// Returns the meeting after a swap in its first room.
fn Office.swapped(self, meeting: Booking, item_id: Int, new_item_id: Int) -> Reply {
  (reply, shown) = (@send_swap(meeting, item_id, new_item_id), meeting.shown())
  expect reply.status() == 200 and reply.body == shown.json_at("rooms.0")
  shown
}

fn Office.refused_swap(self, meeting: Booking, item_id: Int, new_item_id: Int) -> Text {
  meeting.refusal_of(() => @send_swap(meeting, item_id, new_item_id))
}

test "a spare takes a broken screen's place, and the meeting shows it at once" {
  with_server(() => {
    here = Office()
    meeting = here.book_attic()
    here.maintain("/items/{here.screen_a}", "'in_service': false")
    expect_problems(here.bob, `["equipment_missing"]`)
    mended = here.swapped(meeting, here.screen_a, here.screen_b)
    expect holds(mended) == "Attic 09:40, Screen B 09:40, until 11:00"
    expect mended.json_at("has_problems") == "false"
    expect_problems(here.bob, "[]")
    expect office.busy_times(here.ann) == "10:00 to 11:00"
  })
}

test "a quicker item leaves the room held as it was, and the old one is free for others" {
  with_server(() => {
    here = Office()
    meeting = here.book_attic()
    expect holds(here.swapped(meeting, here.screen_a, add_item(here.north, "Screen C", "screen")))
      == "Attic 09:50, Screen C 10:00, until 11:00"
    expect holds(add_meeting(here.dee, with_screen([here.dee.id]), "10:00", [here.hall]))
      == "Hall 09:50, Screen A 09:50, until 11:00"
  })
}

test "the new item has to be another of the same kind, in service and in the room's building" {
  with_server(() => {
    here = Office()
    meeting = here.book_attic()
    microphone = add_item(here.north, "Microphone", "microphone")
    screen_s = add_item(here.south, "Screen S", "screen")
    here.maintain("/items/{here.screen_b}", "'in_service': false")
    for wrong in [microphone, screen_s, here.screen_a, here.screen_b] {
      expect here.refused_swap(meeting, here.screen_a, wrong) == "409 wrong_item"
    }

    // The old item's present kind counts, but not its present building.
    here.maintain("/items/{here.screen_b}", "'in_service': true")
    here.maintain("/items/{here.screen_a}", "'building_id': {here.south}")
    expect here.refused_swap(meeting, here.screen_a, screen_s) == "409 wrong_item"
    here.maintain("/items/{here.screen_a}", "'kind': 'microphone'")
    expect here.refused_swap(meeting, here.screen_a, here.screen_b) == "409 wrong_item"
    _ = here.swapped(meeting, here.screen_a, microphone)
  })
}

test "a swap gets 400 for its fields, and then 404, even after the meeting has ended" {
  with_server(() => {
    here = Office()
    meeting = here.book_attic()
    (fay, a, b) = (here.fay.client, here.screen_a, here.screen_b)
    named = "'meeting_id': '{meeting.id()}'"
    for time in ["09:00", "11:00"] {
      wait_until(time)
      for members in [
        "'item_id': {a}, 'new_item_id': {b}",
        "{named}, 'new_item_id': {b}",
        "{named}, 'item_id': {a}",
        "{named}, 'item_id': null, 'new_item_id': {b}",
        "'meeting_id': 'Attic', 'item_id': {a}, 'new_item_id': {b}",
      ] {
        expect fay.post("/setups/swaps", object(members)).status() == 400
      }

      for item in [a, b] { expect here.refused_swap(meeting, item, unknown_id) == "400" }
      for item in [b, unknown_id] { expect here.refused_swap(meeting, item, a) == "404" }
      expect office.swap_item(fay, unknown_meeting, a, unknown_id).status() == 400
      expect office.swap_item(fay, unknown_meeting, a, b).status() == 404
    }
  })
}

test "members can't swap an item, even in their own meeting, and admins can" {
  with_server(() => {
    here = Office()
    meeting = here.book_attic()
    (id, a, b) = (meeting.id(), here.screen_a, here.screen_b)
    for member in [here.bob, here.ann, here.dee] {
      expect office.swap_item(member.client, id, a, b).status() == 403
      expect member.client.post("/setups/swaps", `{}`).status() == 403
    }

    expect office.swap_item(scenarios.anonymous(), id, a, b).status() == 401
    expect meeting.shown().body == meeting.reply.body
    expect office.swap_item(office.admin(), id, a, b).status() == 200
  })
}

test "after a swap, a new length keeps the new item, and a rebooking chooses afresh" {
  with_server(() => {
    here = Office()
    meeting = here.book_attic()
    _ = here.swapped(meeting, here.screen_a, here.screen_b)
    expect holds(meeting.change("'minutes': 90")) == "Attic 09:40, Screen B 09:40, until 11:30"
    expect holds(meeting.change("'room_ids': [{here.attic}]"))
      == "Attic 09:50, Screen A 09:50, until 11:30"
  })
}

test "swapping back doesn't free the room time that a swap took, but a rebooking does" {
  with_server(() => {
    here = Office()
    meeting = here.book_attic()
    _ = here.swapped(meeting, here.screen_a, here.screen_b)
    expect holds(here.swapped(meeting, here.screen_b, here.screen_a))
      == "Attic 09:40, Screen A 09:50, until 11:00"
    expect outcome(here.dee_books_attic("09:15")) == "409 unavailable"
    expect holds(meeting.change("'room_ids': [{here.attic}]"))
      == "Attic 09:50, Screen A 09:50, until 11:00"
    expect outcome(here.dee_books_attic("09:15")) == "201"
  })
}

test "an item can be swapped until the meeting ends" {
  with_server(() => {
    here = Office()
    meeting = here.book_attic()
    wait_until("10:20")
    expect holds(here.swapped(meeting, here.screen_a, here.screen_b))
      == "Attic 09:40, Screen B 09:40, until 11:00"
    expect_problems(here.bob, "[]")
    wait_until("11:00")
    expect here.refused_swap(meeting, here.screen_b, here.screen_a) == "409 too_late"
  })
}

test "a swap is refused if the new item is taken, or the room is during the longer setup" {
  with_server(() => {
    here = Office()
    meeting = here.book_attic()
    (a, b) = (here.screen_a, here.screen_b)
    later = add_meeting(here.dee, with_screen([here.dee.id]), "10:55", [here.hall])
    expect holds(later) == "Hall 10:35, Screen B 10:35, until 11:55"
    expect here.refused_swap(meeting, a, b) == "409 unavailable"
    expect here.dee.client.delete(path_of(later)).status() == 204

    earlier = path_of(here.dee_books_attic("09:11"))
    expect here.refused_swap(meeting, a, b) == "409 unavailable"
    expect here.dee.client.patch(earlier, `{"minutes": 29}`).status() == 200
    expect holds(here.swapped(meeting, a, b)) == "Attic 09:40, Screen B 09:40, until 11:00"
  })
}

test "a hold that has ended still counts, even at the start of the longest setup" {
  is_room = each(false, true)
  with_server(() => {
    here = Office()
    meeting = here.book_attic()
    slow = add_item(here.north, "Wall", "wall", 0)
    _ = meeting.change("'starts_at': '2027-03-03T10:00:00Z'")
    wish = "{meeting_of([here.dee.id])}, 'equipment': \{'wall': {if is_room { 0 } else { 1 }}}"
    room = if is_room { here.attic } else { here.hall }
    expect add_meeting(here.dee, wish, "09:01", [room]).status() == 201
    wait_until("12:00")

    here.maintain("/items/{slow}", "'kind': 'screen', 'setup_minutes': 1440")
    expect here.refused_swap(meeting, here.screen_a, slow) == "409 unavailable"
    here.maintain("/items/{slow}", "'setup_minutes': 1439")
    expect here.swapped(meeting, here.screen_a, slow).text_at("rooms.0.held_from")
      == tuesday("10:01")
  })
}

test "a swap leaves the rest of the meeting as it was, and can't take another of its items" {
  with_server(() => {
    here = Office()
    meeting = here.book_attic()
    _ = add_item(here.south, "Screen S", "screen", 15)
    screen_c = add_item(here.north, "Screen C", "screen", 30)
    people = "'required': [{here.bob.id}, {here.cy.id}], 'optional': [{here.ann.id}]"
    was = meeting.change(
      "{people}, 'room_ids': [{here.attic}, {here.cellar}], 'equipment': \{'screen': 2}"
    )
    expect holds(was)
      == "Attic 09:40, Screen A 09:50, Screen B 09:40, Cellar 09:45, Screen S 09:45, until 11:00"
    expect here.refused_swap(meeting, here.screen_a, here.screen_b) == "409 unavailable"

    after = here.swapped(meeting, here.screen_a, screen_c)
    expect holds(after)
      == "Attic 09:30, Screen B 09:40, Screen C 09:30, Cellar 09:45, Screen S 09:45, until 11:00"
    expect after.body.replace(after.json_at("rooms.0"), "")
      == was.body.replace(was.json_at("rooms.0"), "")
  })
}

test "problems don't prevent a swap, and its reply never lists unmet access needs" {
  with_server(() => {
    here = Office()
    meeting = here.book_attic()
    (id, a, b) = (meeting.id(), here.screen_a, here.screen_b)
    here.maintain("/rooms/{here.attic}", "'access': [], 'in_service': false")
    expect office.add_appointment(here.ann, "Dentist", "10:00", "11:00").status() == 201
    for (staff, listed, spare) in [(here.fay.client, a, b), (office.admin(), b, a)] {
      expect office.swap_item(staff, id, listed, spare).json_at("problems")
        == `["room_out_of_service"]`
      expect meeting.shown().json_at("rooms.0.problems")
        == `["room_out_of_service","access_needs_unmet"]`
    }
  })
}

test "a swap that's repeated under its idempotency key gets its first reply" {
  with_server(() => {
    here = Office()
    meeting = here.book_attic()
    (id, a, b) = (meeting.id(), here.screen_a, here.screen_b)
    fay = here.fay.client.with_header("idempotency-key", "swap-1")
    first = office.swap_item(fay, id, a, b)
    was = here.swapped(meeting, b, a)
    expect first.status() == 200 and office.swap_item(fay, id, a, b).body == first.body
    expect meeting.shown().body == was.body
  })
}

// ## Swaps that race or fail

const with_screen_b: Str = "Attic 09:40, Screen B 09:40, until 11:00"

test "a swap and a booking that race for a screen or a room take turns" {
  set_time_limit(5m)
  is_room = each(false, true)
  with_server(() => {
    here = Office()
    meeting = here.book_attic()
    (swapped, booked) = simulate(
      only: [],
      () => tasks.all(
        () => outcome(here.send_swap(meeting, here.screen_a, here.screen_b)),
        () => if is_room {
          here.dee_books_attic("09:15")
        } else {
          add_meeting(here.dee, with_screen([here.dee.id]), "10:00", [here.hall])
        },
      ),
    )

    if swapped == "200" {
      expect holds(meeting.shown()) == with_screen_b
      expect if is_room {
        outcome(booked) == "409 unavailable"
      } else {
        holds(booked) == "Hall 09:50, Screen A 09:50, until 11:00"
      }
    } else {
      expect swapped == "409 unavailable" and meeting.shown().body == meeting.reply.body
      expect holds(booked)
        == if is_room {
          "Attic 09:10, until 09:45"
        } else {
          "Hall 09:40, Screen B 09:40, until 11:00"
        }
    }
  })
}

test "of two swaps that race for one spare, one succeeds" {
  set_time_limit(5m)
  with_server(() => {
    here = Office()
    meeting = here.book_attic()
    other = add_meeting(here.dee, with_screen([here.dee.id]), "10:00", [here.hall])
    spare = add_item(here.north, "Screen C", "screen", 30)
    told = simulate(
      only: [],
      () => tasks.all(
        () => outcome(here.send_swap(meeting, here.screen_a, spare)),
        () => outcome(office.swap_item(office.admin(), other.text_at("id"), here.screen_b, spare)),
      ),
    )

    (bobs, dees) = (meeting.shown(), here.dee.client.get(path_of(other)))
    if told == ("200", "409 unavailable") {
      expect holds(bobs) == "Attic 09:30, Screen C 09:30, until 11:00" and dees.body == other.body
    } else {
      expect told == ("409 unavailable", "200") and bobs.body == meeting.reply.body
      expect holds(dees) == "Hall 09:30, Screen C 09:30, until 11:00"
    }
  })
}

test "a swap and a lengthening at once both take effect, and the same swap again gets 404" {
  set_time_limit(5m)
  with_server(() => {
    here = Office()
    meeting = here.book_attic()
    statuses = simulate(only: [], () => tasks.map_index(3, i => {
      reply = if i == 0 {
        meeting.send("'minutes': 90")
      } else {
        here.send_swap(meeting, here.screen_a, here.screen_b)
      }

      reply.status()
    }))

    expect statuses == [200, 200, 404] or statuses == [200, 404, 200]
    expect holds(meeting.shown()) == "Attic 09:40, Screen B 09:40, until 11:30"
  })
}

// The afternoon's meeting takes the Attic or Screen B early, or the morning's is lent Screen B too.
type Rival = room | screen | same_meeting

// The races above seldom have a constraint refuse the swap, so this one sees to it.
test "a swap that has to wait for another's hold is refused with the usual code" {
  rival = each(Rival.all)
  with_server(() => {
    here = Office()
    meeting = here.book_attic()
    expect add_meeting(here.dee, here.wish(), "14:00", [here.attic]).status() == 201
    reply = office.held_up(
      [take_first(rival, here.screen_b)],
      () => here.send_swap(meeting, here.screen_a, here.screen_b),
      meanwhile: changed => expect changed == 1,
    )
    expect outcome(reply) == "409 unavailable"
    expect holds(meeting.shown()).starts_with("Attic 09:50, Screen A 09:50, ")
  })
}

fn take_first(rival: Rival, spare: Int) -> Sql {
  (from, to, noon) = (moment("09:30"), moment("09:45"), moment("12:00"))
  match rival {
    :room => "update room_hold set held_from = {from}, ends_at = {to} where ends_at > {noon}"
    :screen => "update item_hold set item_id = {spare}, held_from = {to} where ends_at > {noon}"
    :same_meeting => """
      insert into item_hold (meeting_id, room_id, item_id, held_from, ends_at)
      select meeting_id, room_id, {spare}, held_from, ends_at from room_hold where ends_at < {noon}
      """
  }
}

test "a swap happens whole or not at all, whatever fails" {
  set_time_limit(5m)
  with_server(() => {
    here = Office()
    meeting = here.book_attic()
    reply = simulate(() => here.send_swap(meeting, here.screen_a, here.screen_b))
    shown = meeting.shown()
    if reply.end is :status(200) or shown.body != meeting.reply.body {
      expect holds(shown) == with_screen_b
    }
  })
}
