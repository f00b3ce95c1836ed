import keys
import tasks
import server/scenarios { Reply }
import ./office {
  BookedOffice, Person, add_appointment, add_meeting, admin, meeting_of, object, outcome, path_of,
  tuesday, wait_until, with_screen, with_server,
}

with scenarios
with Keys, keys.KeyChecks = office.fake_keys()

fn BookedOffice.send(self, members: Str) -> Reply { @bob.client.patch(@path(), object(members)) }
fn BookedOffice.shown(self) -> Reply { @bob.client.get(@path()) }

fn BookedOffice.change(self, members: Str) -> Reply {
  reply = @send(members)
  expect reply.status() == 200 and reply.body == @shown().body
  reply
}

// Returns the outcome of a change that has to leave the meeting as it was.
fn BookedOffice.refusal(self, members: Str) -> Text {
  was = @shown()
  reply = @send(members)
  expect @shown().body == was.body
  outcome(reply)
}

fn BookedOffice.maintain(self, path: Str, members: Str) {
  expect @fay.client.patch(path, object(members)).status() == 200
}

fn BookedOffice.dee_books_attic(self, time: Str) -> Reply {
  add_meeting(@dee, meeting_of([@dee.id]).replace("60", "30"), time, [@attic])
}

fn time_at(reply: Reply, path: Str) -> Text { reply.text_at(path)[11..16] }

// Describes a meeting's holds, as in "Attic 09:50, Screen A 09:50, until 11:00".
fn holds(meeting: Reply) -> Text {
  var text = ""
  for i in 0..meeting.int_at("rooms.size") {
    room = "rooms.{i}"
    expect meeting.text_at("{room}.ends_at") == meeting.text_at("ends_at")
    text += "{meeting.text_at("{room}.room_name")} {time_at(meeting, "{room}.held_from")}, "
    for j in 0..meeting.int_at("{room}.wheel_in.size") {
      item = "{room}.wheel_in.{j}"
      text += "{meeting.text_at("{item}.name")} {time_at(meeting, "{item}.held_from")}, "
    }
  }

  "{text}until {time_at(meeting, "ends_at")}"
}

fn busy(person: Person) -> Text {
  day = person.client.get("/people/{person.id}/busy?from={tuesday("00:00")}&to={tuesday("23:00")}")
  List
    .filled_by(
      day.int_at("busy.size"),
      i => "{time_at(day, "busy.{i}.starts_at")} to {time_at(day, "busy.{i}.ends_at")}",
    )
    .join(", ")
}

// ## Who may change what

test "only its organizer changes a meeting, whatever their role and their part in it" {
  role = each("member", "facilities", "admin")
  with_server(() => {
    (ann, eve) = (office.add_person("ann", none), office.add_person("eve", none, role))
    for (organizer, wish, time, expected) in [
      (eve, meeting_of([ann.id]), "10:00", 200),
      (ann, meeting_of([ann.id, eve.id]), "11:00", 403),
      (ann, "{meeting_of([ann.id])}, 'optional': [{eve.id}]", "12:00", 403),
      (ann, meeting_of([ann.id]), "13:00", 404),
    ] {
      booked = add_meeting(organizer, wish, time, [])
      expect eve.client.patch(path_of(booked), `{"title": "Mine"}`).status() == expected
      expect ann.client.get(path_of(booked)).contains("Mine") == (expected == 200)
      search = "{wish}, 'replacing': '{booked.text_at("id")}'"
      expect office.find_times(eve, search, "15:00", "16:00").status() == expected
    }

    expect eve.client.patch("/meetings/00000000-0000-4000-8000-000000000000", `{}`).status() == 404
  })
}

test "a change that makes no sense is refused, and an empty one changes nothing" {
  with_server(() => {
    here = BookedOffice()
    for members in [
      "'minutes': 0", "'minutes': 10081", "'title': ' '", "'title': null", "'id': 1",
    ] {
      expect here.refusal(members) == "400"
    }

    for (client, status) in [(here.ann.client, 403), (here.fay.client, 404), (admin(), 404)] {
      for body in [`{"title": "Mine"}`, `{"minutes": 0}`] {
        expect client.patch(here.path(), body).status() == status
      }
    }

    expect here.change("").body == here.booked.body
  })
}

// ## Lengthening and shortening

test "a meeting is lengthened up to the next one's setup, and shortening frees its people" {
  with_server(() => {
    here = BookedOffice()
    next = here.dee_books_attic("11:30")
    expect here.refusal("'title': 'Longer', 'minutes': 86") == "409 unavailable"
    expect holds(here.change("'minutes': 85")) == "Attic 09:50, Screen A 09:50, until 11:25"
    expect busy(here.ann) == "10:00 to 11:25"
    expect here.change("'title': 'Shorter', 'minutes': 30").text_at("title") == "Shorter"
    expect busy(here.ann) == "10:00 to 10:30"
    expect here.dee.client.get(path_of(next)).body == next.body
  })
}

test "lengthening needs the meeting's own items, even if others are free, and holds them" {
  with_server(() => {
    here = BookedOffice()
    next = add_meeting(here.dee, with_screen([here.dee.id]), "12:30", [here.hall])
    expect holds(next) == "Hall 12:20, Screen A 12:20, until 13:30"
    expect here.refusal("'minutes': 141") == "409 unavailable"
    _ = here.change("'minutes': 140")
    expect holds(add_meeting(here.dee, with_screen([here.dee.id]), "11:15", [here.hall]))
      == "Hall 10:55, Screen B 10:55, until 12:15"
  })
}

test "lengthening asks first that the required people are free, and only for the added time" {
  with_server(() => {
    here = BookedOffice()
    _ = add_appointment(here.ann, "Call", "10:30", "11:00")
    _ = add_appointment(here.ann, "Dentist", "11:25", "12:00")
    _ = here.dee_books_attic("11:30")
    expect here.refusal("'minutes': 86") == "409 person_busy"
    _ = here.change("'minutes': 85")

    // Ann is busy, but optional. Her invitation then counts against Bob's meeting.
    _ = here.change("'minutes': 60")
    with_ann = "{meeting_of([here.cy.id])}, 'optional': [{here.ann.id}]"
    path = path_of(add_meeting(here.cy, with_ann, "09:00", [here.cellar]))
    expect here.cy.client.patch(path, `{"minutes": 121}`).status() == 200
    expect here.refusal("'minutes': 61") == "409 person_busy"
  })
}

test "a room or an item that's out of service prevents lengthening, and no other problem does" {
  with_server(() => {
    here = BookedOffice()
    for path in ["/rooms/{here.attic}", "/items/{here.screen_a}"] {
      here.maintain(path, "'in_service': false")
      expect here.refusal("'minutes': 90") == "409 unavailable"
      for members in ["'title': 'Spoiled'", "'minutes': 30", "'minutes': 30"] {
        expect here.change(members).json_at("has_problems") == "true"
      }

      here.maintain(path, "'in_service': true")
    }

    here.maintain("/rooms/{here.attic}", "'access': []")
    here.maintain("/items/{here.screen_a}", "'building_id': 2, 'setup_minutes': 30")
    expect here.fay.client.delete("/rooms/{here.attic}/layouts/boardroom").status() == 204
    longer = here.change("'minutes': 90")
    expect holds(longer) == "Attic 09:50, Screen A 09:50, until 11:30"
    expect longer.json_at("rooms.0.problems")
      == `["too_few_seats","access_needs_unmet","equipment_missing","setup_too_short"]`
  })
}

test "a meeting's length can change until it ends, and its title even after that" {
  with_server(() => {
    here = BookedOffice()
    wait_until("09:55")
    expect holds(here.change("'minutes': 61")) == "Attic 09:50, Screen A 09:50, until 11:01"

    wait_until("10:20")
    for minutes in [15, 20] {
      expect here.refusal("'minutes': {minutes}") == "409 too_late"
    }

    expect holds(here.change("'minutes': 90")) == "Attic 09:50, Screen A 09:50, until 11:30"
    _ = here.change("'minutes': 25")
    expect holds(add_meeting(here.dee, with_screen([here.dee.id]), "10:35", [here.attic]))
      == "Attic 10:25, Screen A 10:25, until 11:35"

    wait_until("11:00")
    for minutes in [120, 25] {
      expect here.refusal("'minutes': {minutes}") == "409 too_late"
    }

    expect here.change("'title': 'Done'").text_at("title") == "Done"
  })
}

type Prize = room | screen | person

test "of a lengthening and a booking that race for a room, a screen or a person, one succeeds" {
  set_time_limit(5m)
  prize = each(Prize.all)
  with_server(() => {
    here = BookedOffice()
    here.maintain("/items/2", "'in_service': false")
    (wish, room) = match prize {
      :room => (meeting_of([here.dee.id]), here.attic)
      :screen => (with_screen([here.dee.id]), here.hall)
      :person => (meeting_of([here.ann.id]), here.hall)
    }

    (bob, dee) = simulate(
      only: [],
      () => tasks.all(
        () => outcome(here.send("'title': 'Longer', 'minutes': 120")),
        () => outcome(add_meeting(here.dee, wish, "11:30", [room])),
      ),
    )

    refused = if prize == :person { "409 person_busy" } else { "409 unavailable" }
    if bob == "200" {
      expect dee == refused and holds(here.shown()) == "Attic 09:50, Screen A 09:50, until 12:00"
    } else {
      expect bob == refused and dee == "201" and here.shown().body == here.booked.body
    }
  })
}
