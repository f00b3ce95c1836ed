import error
import keys
import tasks
import server/scenarios
import server/test_db
import ./office {
  Office, Person, add_appointment, add_building, add_item, add_meeting, add_person, add_room,
  find_times, meeting_of, outcome, tuesday, with_screen, with_server,
}

with scenarios
with Keys, keys.KeyChecks = office.fake_keys()

test "a booked room is taken from when its setup begins until the meeting ends" {
  with_server(() => {
    here = Office()
    (ann, bob, attic) = (here.ann, here.bob, here.attic)
    alone = meeting_of([bob.id])
    expect add_meeting(ann, meeting_of([ann.id]), "10:00", [attic]).status() == 201
    for time in ["08:56", "10:00", "11:04"] {
      expect add_meeting(bob, alone, time, [attic]).text_at("code") == "unavailable"
    }

    expect find_times(bob, alone, "11:00", "12:00").int_at("offers.0.rooms.0.id") == here.hall
    for time in ["08:55", "11:05"] {
      expect add_meeting(bob, alone, time, [attic]).status() == 201
    }
  })
}

test "a booked item is taken from when its setup begins until the meeting ends" {
  with_server(() => {
    here = Office()
    here.maintain("/items/{here.screen_a}", "'setup_minutes': 30")
    here.maintain("/items/{here.screen_b}", "'in_service': false")
    (ann, bob) = (here.ann, here.bob)
    wish = with_screen([bob.id])
    expect add_meeting(ann, with_screen([ann.id]), "10:00", [here.hall]).status() == 201
    for time in ["08:31", "11:29"] {
      expect add_meeting(bob, wish, time, [here.attic]).text_at("code") == "unavailable"
    }

    expect find_times(bob, wish, "11:00", "14:00").text_at("offers.0.starts_at") == tuesday("11:30")
    for time in ["08:30", "11:30"] {
      expect add_meeting(bob, wish, time, [here.attic]).status() == 201
    }
  })
}

test "a setup of a whole day runs into the meeting of the day before" {
  is_for_item = each(false, true)
  with_server(() => {
    north = add_building("North")
    (ann, attic) = (add_person("ann", north), add_room(north, "Attic", 2))
    hall = add_room(north, "Hall", 2, setup: if is_for_item { 0 } else { 1_440 })
    _ = add_item(north, "Screen A", "screen", if is_for_item { 1_440 } else { 0 })
    wish = with_screen([ann.id])
    expect add_meeting(ann, wish, "10:00", [if is_for_item { attic } else { hall }]).status() == 201

    for (time, expected) in [("10:59", "409 unavailable"), ("11:00", "201")] {
      place = "'starts_at': '2027-03-03T{time}:00Z', 'room_ids': [{hall}]"
      body = office.object("'title': 'Gala', {wish}, {place}")
      expect outcome(ann.client.post("/meetings", body)) == expected
    }
  })
}

test "a required person has to be free of appointments and meetings, and an optional one doesn't" {
  with_server(() => {
    here = Office()
    (ann, bob, dee) = (here.ann, here.bob, here.dee)
    _ = add_appointment(bob, "Dentist", "10:59", "12:00")
    expect add_meeting(ann, meeting_of([ann.id, bob.id]), "10:00", [here.attic]).text_at("code")
      == "person_busy"

    with_ann = meeting_of([ann.id])
    with_both = "{with_ann}, 'optional': [{bob.id}]"
    expect add_meeting(ann, with_both, "10:00", [here.attic]).status() == 201
    expect add_meeting(dee, with_ann, "10:30", [here.hall]).text_at("code") == "person_busy"
    expect add_meeting(dee, with_ann, "11:00", [here.hall]).status() == 201
  })
}

test "if one building's room is taken, nothing is booked in the other" {
  with_server(() => {
    here = Office()
    (ann, attic, cellar) = (here.ann, here.attic, here.cellar)
    ed = add_person("ed", here.south)
    expect add_meeting(ed, meeting_of([ed.id]), "10:00", [cellar]).status() == 201
    both = meeting_of([ann.id, here.cy.id])
    expect add_meeting(ann, both, "10:00", [attic, cellar]).text_at("code") == "unavailable"
    expect add_meeting(ann, both, "10:00", [attic]).text_at("code") == "wrong_rooms"
    expect test_db.rows("select * from room_hold").size == 1
    expect add_meeting(ann, both, "11:00", [cellar, attic]).status() == 201
    expect test_db.rows("select * from room_hold").size == 3
  })
}

type Prize = room | person | screens

test "three organizers race for one room, one person or two screens" {
  set_time_limit(5m)
  prize = each(Prize.all)
  with_server(() => {
    // A whole Office would make each run longer, so fewer orders would be tried.
    north = add_building("North")
    people = List.filled_by(3, i => add_person("racer{i}", north))
    rooms = List.filled_by(3, i => add_room(north, "Room {i}", 2, setup: 10))
    for i in 0..2 { _ = add_item(north, "Screen {i}", "screen") }
    outcomes = simulate(only: [], () => tasks.map_index(3, i => {
      reply = match prize {
        :room => add_meeting(people[i], meeting_of([people[i].id]), "10:00", [rooms[0]])
        :person => add_meeting(people[i], meeting_of([people[0].id]), "10:00", [rooms[i]])
        :screens => add_meeting(people[i], with_screen([people[i].id]), "10:00", [rooms[i]])
      }

      outcome(reply)
    }))

    expect outcomes.sorted() == match prize {
      :room => ["201", "409 unavailable", "409 unavailable"]
      :person => ["201", "409 person_busy", "409 person_busy"]
      :screens => ["201", "201", "409 unavailable"]
    }
  })
}

type Engagement = appointment | required | optional

test "a booking that races with an appointment and an optional invitation never stops those" {
  set_time_limit(5m)
  with_server(() => {
    (ann, bo, cy) = (add_person("ann", none), add_person("bo", none), add_person("cy", none))
    statuses = simulate(only: [], () => tasks.map(Engagement.all, engagement => {
      reply = match engagement {
        :appointment => add_appointment(ann, "Dentist", "10:00", "11:00")
        :required => add_meeting(bo, meeting_of([ann.id]), "10:00", [])
        :optional => add_meeting(cy, "{meeting_of([cy.id])}, 'optional': [{ann.id}]", "10:00", [])
      }

      reply.status()
    }))

    is_booked = bo.client.get("/meetings").int_at("items.size") == 1
    expect statuses == [201, if is_booked { 201 } else { 409 }, 201]
  })
}

// No constraint stops this one. It rests on the transactions being serializable.
test "of two bookings at once, each requiring the other's optional attendee, one is refused" {
  set_time_limit(5m)
  with_server(() => {
    people = ["ann", "bo"].map(name => add_person(name, none))
    outcomes = simulate(only: [], () => tasks.map_index(2, i => {
      wish = "{meeting_of([people[i].id])}, 'optional': [{people[1 - i].id}]"
      outcome(add_meeting(people[i], wish, "10:00", []))
    }))

    expect outcomes.sorted() == ["201", "409 person_busy"]
  })
}

test "a retry doesn't book twice, even if a reply is lost" {
  set_time_limit(5m)
  with_server(() => {
    north = add_building("North")
    (ann, room) = (add_person("ann", north), add_room(north, "Attic", 2))
    retrying = Person { id: ann.id, client: ann.client.with_header("idempotency-key", "k") }
    _ = simulate(only: [:lost_reply], () => add_meeting(retrying, meeting_of([ann.id]), "10:00", [
      room,
    ]))
    expect add_meeting(retrying, meeting_of([ann.id]), "10:00", [room]).status() == 201
    expect test_db.rows("select * from meeting").size == 1
  })
}

test "a booking that's repeated after it was canceled isn't made again" {
  with_server(() => {
    here = Office()
    dee = Person { ..here.dee, client: here.dee.client.with_header("idempotency-key", "hall") }
    path = office.path_of(add_meeting(dee, meeting_of([dee.id]), "15:00", [here.hall]))
    expect here.dee.client.delete(path).status() == 204
    expect outcome(add_meeting(dee, meeting_of([dee.id]), "15:00", [here.hall]))
      == "409 already_done"
    expect office.busy_times(here.dee) == ""
  })
}

test "the database itself refuses holds that overlap" {
  with_server(() => {
    here = Office()
    for time in ["10:00", "11:10"] {
      expect add_meeting(here.bob, here.wish(), time, [here.attic]).status() == 201
    }

    with db.Pool = db.new_pool(), db.Db = test_db.of_scene() {
      expect db.execute(
        "update {access.room_holds_to_add()} set held_from = held_from - {1m}"
      ) fails error.Error { cause: :duplicate("room_held_once"), .. }
      expect db.execute(
        "update {access.item_holds_to_add()} set held_from = held_from - {1m}"
      ) fails error.Error { cause: :duplicate("item_held_once"), .. }
    }
  })
}

test "the database itself refuses to require someone in two meetings at once" {
  with_server(() => {
    (ann, bo) = (add_person("ann", none), add_person("bo", none))
    expect add_meeting(ann, meeting_of([ann.id]), "10:00", []).status() == 201

    with_ann = "{meeting_of([bo.id])}, 'optional': [{ann.id}]"
    with db.Pool = db.new_pool(), db.Db = test_db.of_scene() {
      for time in ["09:01", "10:00", "10:59"] {
        path = office.path_of(add_meeting(bo, with_ann, time, []))
        expect require_everyone() fails error.Error {
          cause: :duplicate("person_required_once"),
          ..,
        }

        expect bo.client.delete(path).status() == 204
      }

      for time in ["09:00", "11:00"] { expect add_meeting(bo, with_ann, time, []).status() == 201 }
      expect require_everyone() succeeds
    }
  })
}

fn require_everyone() {
  _ = db.execute("update {access.attendees_to_add()} set is_required = true")
}
