import keys
import tasks
import server/scenarios
import ./office {
  Booking, Office, add_appointment, add_meeting, admin, busy_times, holds, meeting_of, object,
  outcome, path_of, time_at, tuesday, wait_until, with_screen, with_server,
}

with scenarios
with Keys, keys.KeyChecks = office.fake_keys()

fn Booking.refusal(self, members: Str) -> Text { @refusal_of(() => @send(members)) }

// ## Who may change what

test "only its organizer changes a meeting, whatever their role and their part in it" {
  role = each("member", "facilities", "admin")
  with_server(() => {
    (ann, eve) = (office.add_person("ann", none), office.add_person("eve", none, role))
    for (organizer, wish, time, expected) in [
      (eve, meeting_of([ann.id]), "10:00", 200),
      (ann, meeting_of([ann.id, eve.id]), "11:00", 403),
      (ann, "{meeting_of([ann.id])}, 'optional': [{eve.id}]", "12:00", 403),
      (ann, meeting_of([ann.id]), "13:00", 404),
    ] {
      booked = add_meeting(organizer, wish, time, [])
      expect eve.client.patch(path_of(booked), `{"title": "Mine"}`).status() == expected
      expect ann.client.get(path_of(booked)).contains("Mine") == (expected == 200)
      search = "{wish}, 'replacing': '{booked.text_at("id")}'"
      expect office.find_times(eve, search, "15:00", "16:00").status() == expected
    }

    expect eve.client.patch("/meetings/00000000-0000-4000-8000-000000000000", `{}`).status() == 404
  })
}

test "a change that makes no sense is refused, and an empty one changes nothing" {
  with_server(() => {
    here = Office()
    meeting = here.book_attic()
    for members in [
      "'minutes': 0", "'minutes': 10081", "'title': ' '", "'title': null", "'id': 1",
    ] {
      expect meeting.refusal(members) == "400"
    }

    for (client, status) in [(here.ann.client, 403), (here.fay.client, 404), (admin(), 404)] {
      for body in [`{"title": "Mine"}`, `{"minutes": 0}`] {
        expect client.patch(meeting.path(), body).status() == status
      }
    }

    expect meeting.change("").body == meeting.reply.body
  })
}

// ## Lengthening and shortening

test "a meeting is lengthened up to the next one's setup, and shortening frees its people" {
  with_server(() => {
    here = Office()
    meeting = here.book_attic()
    next = here.dee_books_attic("11:30")
    expect meeting.refusal("'title': 'Longer', 'minutes': 86") == "409 unavailable"
    expect holds(meeting.change("'minutes': 85")) == "Attic 09:50, Screen A 09:50, until 11:25"
    expect busy_times(here.ann) == "10:00 to 11:25"
    expect meeting.change("'title': 'Shorter', 'minutes': 30").text_at("title") == "Shorter"
    expect busy_times(here.ann) == "10:00 to 10:30"
    expect here.dee.client.get(path_of(next)).body == next.body
  })
}

test "lengthening needs the meeting's own items, even if others are free, and holds them" {
  with_server(() => {
    here = Office()
    meeting = here.book_attic()
    next = add_meeting(here.dee, with_screen([here.dee.id]), "12:30", [here.hall])
    expect holds(next) == "Hall 12:20, Screen A 12:20, until 13:30"
    expect meeting.refusal("'minutes': 141") == "409 unavailable"
    _ = meeting.change("'minutes': 140")
    expect holds(add_meeting(here.dee, with_screen([here.dee.id]), "11:15", [here.hall]))
      == "Hall 10:55, Screen B 10:55, until 12:15"
  })
}

test "lengthening asks first that the required people are free, and only for the added time" {
  with_server(() => {
    here = Office()
    meeting = here.book_attic()
    _ = add_appointment(here.ann, "Call", "10:30", "11:00")
    _ = add_appointment(here.ann, "Dentist", "11:25", "12:00")
    _ = here.dee_books_attic("11:30")
    expect meeting.refusal("'minutes': 86") == "409 person_busy"
    _ = meeting.change("'minutes': 85")

    // Ann is busy, but optional. Her invitation then counts against Bob's meeting.
    _ = meeting.change("'minutes': 60")
    with_ann = "{meeting_of([here.cy.id])}, 'optional': [{here.ann.id}]"
    path = path_of(add_meeting(here.cy, with_ann, "09:00", [here.cellar]))
    expect here.cy.client.patch(path, `{"minutes": 121}`).status() == 200
    expect meeting.refusal("'minutes': 61") == "409 person_busy"
  })
}

test "a room or an item that's out of service prevents lengthening, and no other problem does" {
  with_server(() => {
    here = Office()
    meeting = here.book_attic()
    for path in ["/rooms/{here.attic}", "/items/{here.screen_a}"] {
      here.maintain(path, "'in_service': false")
      expect meeting.refusal("'minutes': 90") == "409 unavailable"
      for members in ["'title': 'Spoiled'", "'minutes': 30", "'minutes': 30"] {
        expect meeting.change(members).json_at("has_problems") == "true"
      }

      here.maintain(path, "'in_service': true")
    }

    here.maintain("/rooms/{here.attic}", "'access': []")
    here.maintain("/items/{here.screen_a}", "'building_id': {here.south}, 'setup_minutes': 30")
    expect here.fay.client.delete("/rooms/{here.attic}/layouts/boardroom").status() == 204
    longer = meeting.change("'minutes': 90")
    expect holds(longer) == "Attic 09:50, Screen A 09:50, until 11:30"
    expect longer.json_at("rooms.0.problems")
      == `["too_few_seats","access_needs_unmet","equipment_missing","setup_too_short"]`
  })
}

test "a meeting's length can change until it ends, and its title even after that" {
  with_server(() => {
    here = Office()
    meeting = here.book_attic()
    wait_until("09:55")
    expect holds(meeting.change("'minutes': 61")) == "Attic 09:50, Screen A 09:50, until 11:01"

    wait_until("10:20")
    for minutes in [15, 20] {
      expect meeting.refusal("'minutes': {minutes}") == "409 too_late"
    }

    expect holds(meeting.change("'minutes': 90")) == "Attic 09:50, Screen A 09:50, until 11:30"
    _ = meeting.change("'minutes': 25")
    expect holds(add_meeting(here.dee, with_screen([here.dee.id]), "10:35", [here.attic]))
      == "Attic 10:25, Screen A 10:25, until 11:35"

    wait_until("11:00")
    for minutes in [120, 25] {
      expect meeting.refusal("'minutes': {minutes}") == "409 too_late"
    }

    expect meeting.change("'title': 'Done'").text_at("title") == "Done"
  })
}

test "a change that's repeated under its idempotency key gets its first reply, and isn't redone" {
  with_server(() => {
    here = Office()
    meeting = here.book_attic()
    keyed = here.bob.client.with_header("idempotency-key", "longer")
    first = keyed.patch(meeting.path(), `{"minutes": 90}`)
    expect time_at(first, "ends_at") == "11:30"
    _ = meeting.change("'minutes': 30")
    expect keyed.patch(meeting.path(), `{"minutes": 90}`).body == first.body
    expect time_at(meeting.shown(), "ends_at") == "10:30"
  })
}

// ## Rebooking

fn starting(time: Str) -> Text { "'starts_at': '{tuesday(time)}'" }

test "a meeting moves across its own old time, and lists, setups and busy times follow" {
  with_server(() => {
    here = Office()
    meeting = here.book_attic()
    expect meeting.change(starting("10:30")).text_at("id") == meeting.id()
    expect busy_times(here.ann) == "10:30 to 11:30"
    expect time_at(here.ann.client.get("/meetings"), "items.0.starts_at") == "10:30"
    setups = here.fay.client.get("/setups")
    expect setups.int_at("items.size") == 1 and time_at(setups, "items.0.held_from") == "10:20"
    expect holds(add_meeting(here.dee, with_screen([here.ann.id]), "09:20", [here.attic]))
      == "Attic 09:10, Screen A 09:10, until 10:20"
  })
}

test "a rebooking gets just the reply that a new booking would, but for its id" {
  with_server(() => {
    here = Office()
    meeting = here.book_attic()
    (people, rooms) = ([here.ann.id, here.cy.id, here.bob.id], [here.cellar, here.attic])
    second = add_meeting(here.bob, with_screen(people), "14:00", rooms)
    expect holds(second) == "Attic 13:50, Screen A 13:50, Cellar 14:00, until 15:00"
    expect here.bob.client.delete(path_of(second)).status() == 204

    changed = meeting.change(
      "{starting("14:00")}, 'required': {json.encode(people)}, 'room_ids': {json.encode(rooms)}"
    )
    expect changed.body == second.body.replace(second.text_at("id"), meeting.id())
  })
}

test "a rebooking is refused as a booking would be, and leaves the meeting as it was" {
  with_server(() => {
    here = Office()
    meeting = here.book_attic()
    expect here.dee_books_attic("11:30").status() == 201
    expect meeting.refusal("'title': 'Later', {starting("10:30")}") == "409 unavailable"
    expect meeting.refusal("'starts_at': '2027-03-01T08:00:00Z'") == "409 too_late"
    expect meeting.refusal("'layout': 'theater'") == "409 wrong_rooms"
    for members in [
      "'optional': [{here.ann.id}]",
      "'optional': null",
      "'required': []",
      "'required': [{office.unknown_id}]",
      "'layout': 'U Shape'",
      "'equipment': \{'screen': -1}",
      "'starts_at': '9999-01-01T00:00:00Z'",
    ] {
      expect meeting.refusal(members) == "400"
    }
  })
}

test "more people need the rooms for them, and someone who declined stays out unless they're named" {
  with_server(() => {
    here = Office()
    meeting = here.book_attic()
    with_dee = "'optional': [{here.dee.id}]"
    expect meeting.refusal(with_dee) == "409 wrong_rooms"
    expect meeting.change("{with_dee}, 'room_ids': [{here.hall}]").int_at("rooms.0.headcount") == 3

    with_cy = "'required': [{here.ann.id}, {here.bob.id}, {here.cy.id}]"
    expect meeting.refusal(with_cy) == "409 wrong_rooms"
    expect holds(meeting.change("{with_cy}, 'room_ids': [{here.hall}, {here.cellar}]"))
      == "Hall 09:50, Screen A 09:50, Cellar 10:00, until 11:00"

    expect here.dee.client.delete("{meeting.path()}/attendance").status() == 204
    moved = meeting.change(starting("14:00"))
    expect moved.json_at("optional") == "[]" and moved.int_at("rooms.0.headcount") == 2
    expect meeting.change(with_dee).int_at("rooms.0.headcount") == 3
  })
}

test "naming the same room replaces a broken screen, and new equipment replaces the old whole" {
  with_server(() => {
    here = Office()
    meeting = here.book_attic()
    here.maintain("/items/{here.screen_a}", "'in_service': false")
    expect meeting.change("'title': 'Spoiled'").json_at("has_problems") == "true"
    expect meeting.refusal("'minutes': 90") == "409 unavailable"
    mended = meeting.change("'room_ids': [{here.attic}]")
    expect holds(mended) == "Attic 09:40, Screen B 09:40, until 11:00"
    expect mended.json_at("has_problems") == "false" and mended.text_at("title") == "Spoiled"
    expect holds(meeting.change("'equipment': \{}")) == "Attic 09:55, until 11:00"
  })
}

test "an appointment that was added since doesn't keep a meeting in its room" {
  with_server(() => {
    here = Office()
    meeting = here.book_attic()
    _ = add_appointment(here.ann, "Dentist", "10:30", "10:45")
    (later, in_hall) = (starting("10:15"), "'room_ids': [{here.hall}]")
    for members in [later, "{later}, 'minutes': 45", "{in_hall}, 'minutes': 59"] {
      expect meeting.refusal(members) == "409 person_busy"
    }

    _ = meeting.change(in_hall)
    _ = meeting.change("{here.wish()}, {starting("10:00")}")
    expect holds(meeting.change("'minutes': 90")) == "Hall 09:50, Screen A 09:50, until 11:30"

    // She still needs to be able to get in.
    here.maintain("/rooms/{here.attic}", "'access': []")
    expect meeting.refusal("'room_ids': [{here.attic}]") == "409 wrong_rooms"
  })
}

test "someone who was optional, or has declined, has to be free to be required" {
  with_server(() => {
    here = Office()
    meeting = here.book_attic()
    both = "'required': [{here.ann.id}, {here.bob.id}], 'optional': []"
    only_bob = "'required': [{here.bob.id}], 'optional': [{here.ann.id}]"
    for members in [only_bob, both, only_bob] { _ = meeting.change(members) }
    _ = add_appointment(here.ann, "Dentist", "10:30", "10:45")
    expect meeting.refusal(both) == "409 person_busy"
    expect here.ann.client.delete("{meeting.path()}/attendance").status() == 204
    expect meeting.refusal(both) == "409 person_busy"
  })
}

test "a meeting that everyone has declined can be lengthened, but needs someone to be rebooked" {
  with_server(() => {
    here = Office()
    meeting = here.book_attic()
    for person in [here.ann, here.bob] {
      expect person.client.delete("{meeting.path()}/attendance").status() == 204
    }

    _ = meeting.change("'minutes': 90")
    expect meeting.refusal(starting("14:00")) == "400"
    _ = meeting.change("{starting("14:00")}, 'required': [{here.dee.id}]")
    expect busy_times(here.dee) == "14:00 to 15:30"
  })
}

test "any other field rebooks even with its present value, so it's refused once setup has begun" {
  with_server(() => {
    here = Office()
    meeting = here.book_attic()
    unchanged = [
      starting("10:00"),
      "'room_ids': [{here.attic}]",
      "'required': [{here.ann.id}, {here.bob.id}]",
      "'optional': []",
      "'layout': 'boardroom'",
      "'equipment': \{'screen': 1}",
    ]

    for members in unchanged { expect meeting.change(members).body == meeting.reply.body }
    for (time, expected) in [("09:51", "409 unavailable"), ("10:00", "409 too_late")] {
      wait_until(time)
      for members in unchanged { expect meeting.refusal(members) == expected }
    }

    wait_until("10:20")
    for members in [starting("14:00"), "'room_ids': [{here.hall}]", "'required': []"] {
      expect meeting.refusal(members) == "409 too_late"
    }
  })
}

test "a meeting that's being set up can still be put off" {
  with_server(() => {
    here = Office()
    meeting = here.book_attic()
    wait_until("09:59")
    expect holds(meeting.change(starting("10:10"))) == "Attic 10:00, Screen A 10:00, until 11:10"
  })
}

// ## Races and failures

type Prize = room | screen | person

test "of a change and a booking that race for a room, a screen or a person, one succeeds" {
  set_time_limit(5m)
  (prize, is_move) = (each(Prize.all), each(false, true))
  with_server(() => {
    here = Office()
    meeting = here.book_attic()
    here.maintain("/items/{here.screen_b}", "'in_service': false")
    (change, from) = if is_move {
      (starting("14:00"), "13:50")
    } else {
      ("'minutes': 300", "09:50")
    }

    (wish, room) = match prize {
      :room => (meeting_of([here.dee.id]), here.attic)
      :screen => (with_screen([here.dee.id]), here.hall)
      :person => (meeting_of([here.ann.id]), here.hall)
    }

    (bob, dee) = simulate(
      only: [],
      () => tasks.all(
        () => outcome(meeting.send("'title': 'Changed', {change}")),
        () => outcome(add_meeting(here.dee, wish, "14:00", [room])),
      ),
    )

    refused = if prize == :person { "409 person_busy" } else { "409 unavailable" }
    if bob == "200" {
      expect dee == refused
        and holds(meeting.shown()) == "Attic {from}, Screen A {from}, until 15:00"
    } else {
      expect bob == refused and dee == "201" and meeting.shown().body == meeting.reply.body
    }
  })
}

// The race above seldom has a constraint refuse the lengthening, so this one sees to it.
test "a lengthening that has to wait for another's hold is refused with the usual code" {
  prize = each(Prize.all)
  with_server(() => {
    here = Office()
    meeting = here.book_attic()
    expect add_meeting(here.dee, here.wish(), "14:00", [here.attic]).status() == 201
    refusal = meeting.refusal_of(
      () => office.held_up(
        [take_from_noon(prize)],
        () => meeting.send("'minutes': 121"),
        meanwhile: changed => expect changed > 0,
      )
    )
    expect refusal == if prize == :person { "409 person_busy" } else { "409 unavailable" }
  })
}

// Has the afternoon's meeting take the prize earlier.
fn take_from_noon(prize: Prize) -> Sql {
  noon = office.moment("12:00")
  match prize {
    :room => "update room_hold set held_from = {noon} where ends_at > {noon}"
    :screen => "update item_hold set held_from = {noon} where ends_at > {noon}"
    :person => "update attendee set starts_at = {noon} where ends_at > {noon}"
  }
}

test "nobody can take a meeting's room while it's being rebooked, whether or not that's refused" {
  set_time_limit(5m)
  (time, expected) = each(("10:15", "200"), ("10:30", "409 unavailable"))
  with_server(() => {
    here = Office()
    meeting = here.book_attic()
    expect here.dee_books_attic("11:30").status() == 201
    (bob, dee) = simulate(
      only: [],
      () => tasks.all(
        () => outcome(meeting.send(starting(time))),
        () => outcome(here.dee_books_attic("10:15")),
      ),
    )
    expect bob == expected and dee == "409 unavailable"
  })
}

test "a move, a lengthening and a decline at once all take effect" {
  set_time_limit(5m)
  with_server(() => {
    here = Office()
    meeting = here.book_attic()
    statuses = simulate(only: [], () => tasks.map_index(3, i => {
      reply = match i {
        0 => meeting.send(starting("14:00"))
        1 => meeting.send("'minutes': 90")
        else => here.ann.client.delete("{meeting.path()}/attendance")
      }

      reply.status()
    }))

    expect statuses == [200, 200, 204]
    expect holds(meeting.shown()) == "Attic 13:50, Screen A 13:50, until 15:30"
    expect busy_times(here.bob) == "14:00 to 15:30" and busy_times(here.ann) == ""
  })
}

test "a move that races with a cancellation leaves nothing held" {
  set_time_limit(5m)
  with_server(() => {
    here = Office()
    meeting = here.book_attic()
    (moved, canceled) = simulate(
      only: [],
      () => tasks.all(
        () => meeting.send(starting("14:00")).status(),
        () => admin().delete(meeting.path()).status(),
      ),
    )
    expect moved is 200 | 404 and canceled == 204
    expect here.fay.client.get("/setups").json_at("items") == "[]" and busy_times(here.ann) == ""
  })
}

test "a change happens whole or not at all, whatever fails" {
  set_time_limit(5m)
  (change, held, time) = each(
    ("'minutes': 90", "Attic 09:50, Screen A 09:50, until 11:30", "10:00 to 11:30"),
    (starting("14:00"), "Attic 13:50, Screen A 13:50, until 15:00", "14:00 to 15:00"),
  )
  with_server(() => {
    here = Office()
    meeting = here.book_attic()
    reply = simulate(() => meeting.send("'title': 'Changed', {change}"))
    shown = meeting.shown()
    if reply.end is :status(200) or shown.body != meeting.reply.body {
      expect shown.text_at("title") == "Changed"
        and holds(shown) == held
        and busy_times(here.ann) == time
    } else {
      expect busy_times(here.ann) == "10:00 to 11:00"
    }
  })
}
