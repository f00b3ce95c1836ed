import keys
import server/scenarios { Reply }
import ./office {
  Booking, Office, add_appointment, add_building, add_item, add_meeting, add_person, add_room,
  admin, find_times, meeting_of, object, outcome, time_at, tuesday, wait_until, with_screen,
  with_server,
}

with scenarios
with Keys, keys.KeyChecks = office.fake_keys()

test "a search finds a room in each building, and says what to wheel in" {
  with_server(() => {
    (north, south) = (add_building("North"), add_building("South"))
    (ann, bo, cy) = (add_person("ann", north), add_person("bo", south), add_person("cy", none))
    _ = add_room(north, "Hall", 40, "'fixtures': \{'screen': 1}")
    attic = add_room(north, "Attic", 2, "'fixtures': \{'screen': 1}")
    _ = add_room(south, "Loft", 1)
    garden = add_room(south, "Garden", 4, "'access': ['step_free']", setup: 5)
    screen = add_item(south, "Screen A", "screen", 10)
    _ = bo.client.patch("/me", `{"access_needs": ["step_free"]}`)
    _ = add_appointment(bo, "Dentist", "09:00", "10:00")
    _ = add_appointment(cy, "Interview", "09:00", "12:00")

    wanted = "{meeting_of([ann.id, bo.id])}, 'optional': [{cy.id}], 'equipment': \{'screen': 1}"
    expected = object("""
      'offers': [\{
        'starts_at': '{tuesday("10:00")}', 'ends_at': '{tuesday("11:00")}',
        'busy_optional': [{cy.id}],
        'rooms': [
          \{'id': {attic}, 'name': 'Attic', 'building_id': {north}, 'spare_seats': 1,
            'held_from': '{tuesday("10:00")}', 'wheel_in': []},
          \{'id': {garden}, 'name': 'Garden', 'building_id': {south}, 'spare_seats': 3,
            'held_from': '{tuesday("09:50")}',
            'wheel_in': [
              \{'id': {screen}, 'name': 'Screen A', 'kind': 'screen',
                'held_from': '{tuesday("09:50")}'}]}]}],
      'without_room': [{cy.id}]
      """)
    expect find_times(ann, wanted, "09:00", "11:00").body
      == json.encode(json.decode<json.Tree>(expected))

    _ = admin().patch("/items/{screen}", `{"in_service": false}`)
    expect find_times(ann, wanted, "09:00", "11:00").int_at("offers.size") == 0
  })
}

test "nothing is offered whose setup would have begun already" {
  with_server(() => {
    north = add_building("North")
    ann = add_person("ann", north)
    _ = add_room(north, "Attic", 2, setup: 20)
    today = "'windows': [\{'from': '2027-03-01T00:00:00Z', 'to': '2027-03-01T18:00:00+01:00'}]"
    found = ann.client.post("/searches", object("{meeting_of([ann.id])}, {today}"))
    expect found.text_at("offers.0.starts_at") == "2027-03-01T09:30:00.000Z"
    expect found.int_at("offers.size") == 10
  })
}

test "a time that has passed isn't offered, even if nobody needs a room" {
  with_server(() => {
    ann = add_person("ann", none)
    today = "'windows': [\{'from': '2027-03-01T00:00:00Z', 'to': '2027-03-01T18:00:00Z'}]"
    found = ann.client.post("/searches", object("{meeting_of([ann.id])}, {today}"))
    expect found.text_at("offers.0.starts_at") == "2027-03-01T09:15:00.000Z"
    expect found.int_at("offers.size") == 10
  })
}

test "a search that makes no sense is refused" {
  with_server(() => {
    ann = add_person("ann", none)
    alone = meeting_of([ann.id])
    for wanted in [
      meeting_of([]),
      meeting_of([office.unknown_id]),
      "{alone}, 'optional': [{ann.id}]",
      alone.replace("60", "0"),
      "{alone}, 'equipmnt': \{}",
    ] {
      expect find_times(ann, wanted, "09:00", "11:00").status() == 400
    }

    expect find_times(ann, alone, "11:00", "09:00").status() == 400
    for windows in ["", "\{'from': '2027-03-01T00:00:00Z', 'to': '2027-04-01T00:00:01Z'}"] {
      expect ann.client.post("/searches", object("{alone}, 'windows': [{windows}]")).status() == 400
    }
  })
}

fn Booking.replacing(self, wish: Str) -> Text { "{wish}, 'replacing': '{@id()}'" }

fn Office.find_replacement(self, meeting: Booking, from: Str, to: Str) -> Reply {
  find_times(@bob, meeting.replacing(@wish()), from, to)
}

test "a meeting doesn't block the search for its replacement, which changes nothing" {
  with_server(() => {
    here = Office()
    meeting = here.book_attic()
    found = here.find_replacement(meeting, "10:30", "11:30")
    expect found.int_at("offers.size") == 1
    expect found.text_at("offers.0.starts_at") == tuesday("10:30")
    expect found.text_at("offers.0.rooms.0.name") == "Attic"
    expect found.text_at("offers.0.rooms.0.held_from") == tuesday("10:20")
    expect found.text_at("offers.0.rooms.0.wheel_in.0.name") == "Screen A"

    expect here.bob.client.get(meeting.path()).body == meeting.reply.body
    for wish in [here.wish(), "{here.wish()}, 'replacing': null"] {
      expect find_times(here.bob, wish, "10:30", "11:30").json_at("offers") == "[]"
    }
  })
}

test "an appointment during the meeting that's being replaced still counts" {
  with_server(() => {
    here = Office()
    meeting = here.book_attic()
    _ = add_appointment(here.ann, "Dentist", "10:30", "10:45")
    found = here.find_replacement(meeting, "10:00", "11:45")
    expect found.int_at("offers.size") == 1
    expect found.text_at("offers.0.starts_at") == tuesday("10:45")
  })
}

test "a search for a replacement gets just the reply that it would after canceling" {
  with_server(() => {
    here = Office()
    meeting = here.book_attic()
    with_ann = "{with_screen([here.dee.id])}, 'optional': [{here.ann.id}]"
    expect add_meeting(here.dee, with_ann, "10:45", [here.hall]).status() == 201

    wish = "{with_screen([here.bob.id])}, 'optional': [{here.ann.id}]"
    found = find_times(here.bob, meeting.replacing(wish), "09:45", "13:00")
    expect found.text_at("offers.0.starts_at") == tuesday("09:45")
    expect found.text_at("offers.3.starts_at") == tuesday("10:00")  // after 11:45 and 12:00
    expect found.json_at("offers.3.busy_optional") == "[{here.ann.id}]"
    expect here.bob.client.delete(meeting.path()).status() == 204
    expect find_times(here.bob, wish, "09:45", "13:00").body == found.body
    expect here.find_replacement(meeting, "09:45", "13:00").status() == 404
  })
}

test "only its organizer searches for a meeting's replacement, and only until it begins" {
  with_server(() => {
    here = Office()
    meeting = here.book_attic()
    for (asker, status) in [(here.ann, 403), (here.fay, 404), (office.first_admin(), 404)] {
      expect find_times(asker, meeting.replacing(here.wish()), "14:00", "15:00").status() == status
    }

    for (time, expected) in [
      ("09:59", "200"),
      ("10:00", "409 too_late"),
      ("10:20", "409 too_late"),
    ] {
      wait_until(time)
      expect outcome(here.find_replacement(meeting, "14:00", "15:00")) == expected
    }
  })
}

// Bob wants half an hour with Ann.
fn Office.half_hour(self) -> Text {
  "'required': [{@ann.id}, {@bob.id}], 'minutes': 30, 'layout': 'boardroom'"
}

// Describes each offer, as in "09:10 Attic from 09:05".
fn Office.offers(self, windows: [(Str, Str)], replacing: Str? = none) -> List<Text> {
  listed = windows.map(((from, to)) => "\{'from': '{tuesday(from)}', 'to': '{tuesday(to)}'}")
  more = "'windows': [{listed.join(", ")}], 'replacing': {json.encode(replacing)}"
  found = @bob.client.post("/searches", object("{@half_hour()}, {more}"))
  List.filled_by(found.int_at("offers.size"), i => {
    room = "offers.{i}.rooms.0"
    start = time_at(found, "offers.{i}.starts_at")
    "{start} {found.text_at("{room}.name")} from {time_at(found, "{room}.held_from")}"
  })
}

test "a window that fits the meeting at no quarter hour is tried at its own start" {
  with_server(() => {
    here = Office()
    expect here.offers([("09:10", "09:40")]) == ["09:10 Attic from 09:05"]
    expect here.offers([("09:10", "09:44")]) == ["09:10 Attic from 09:05"]
    expect here.offers([("09:10", "09:45")]) == ["09:15 Attic from 09:10"]
    expect here.offers([("09:10", "09:39")]).is_empty()
  })
}

test "a window's own start isn't tried in place of a quarter hour that's taken" {
  with_server(() => {
    here = Office()
    expect add_appointment(here.ann, "Dentist", "14:40", "15:00").status() == 201
    expect here.offers([("14:10", "14:45")]).is_empty()
    expect here.offers([("14:10", "14:40")]) == ["14:10 Attic from 14:05"]
  })
}

test "each window is judged by itself, and no time is offered twice" {
  with_server(() => {
    here = Office()
    windows: List<(Str, Str)> = [("09:10", "09:40"), ("09:10", "09:42"), ("09:00", "09:45")]
    expect here.offers(windows)
      == ["09:00 Attic from 08:55", "09:10 Attic from 09:05", "09:15 Attic from 09:10"]
    expect add_appointment(here.ann, "Dentist", "09:39", "10:00").status() == 201
    expect here.offers(windows) == ["09:00 Attic from 08:55"]
  })
}

test "if its room breaks, a meeting at ten past can be moved to another for the same time" {
  with_server(() => {
    here = Office()
    booked = add_meeting(here.bob, here.half_hour(), "10:10", [here.attic])
    expect admin().patch("/rooms/{here.attic}", `{"in_service": false}`).status() == 200
    expect here.offers([("10:10", "10:40")], replacing: booked.text_at("id"))
      == ["10:10 Hall from 10:05"]

    offer = "'starts_at': '{tuesday("10:10")}', 'room_ids': [{here.hall}]"
    moved = here.bob.client.patch(office.path_of(booked), object("{here.half_hour()}, {offer}"))
    expect moved.status() == 200 and office.holds(moved) == "Hall 10:05, until 10:40"
  })
}

test "a window's start is offered exactly as it's written, and can be booked" {
  with_server(() => {
    here = Office()
    (from, to) = ("2027-03-02T09:10:00.000001Z", "2027-03-02T09:40:00.000001Z")
    window = "\{'from': '{from}', 'to': '{to}'}"
    found = here.bob.client.post("/searches", object("{here.half_hour()}, 'windows': [{window}]"))
    expect found.int_at("offers.size") == 1 and found.text_at("offers.0.starts_at") == from

    offer = "'starts_at': '{from}', 'room_ids': [{here.attic}]"
    booked =
      here.bob.client.post("/meetings", object("'title': 'Odd', {here.half_hour()}, {offer}"))
    expect booked.status() == 201 and booked.text_at("ends_at") == to
  })
}
