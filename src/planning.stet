// What an organizer asks for, and the rows that decide whether it can be had. Searches and bookings
// both start here, so that they agree.
import error
import json { Json }
import sql { Row }
import server/db { Tx }
import ./access { OwnMeeting }
import ./calendars
import ./fields { Equipment, SetupMinutes, Tag, max_setup_minutes }
import ./finder { Attendee, Finder }
import ./items
import ./placement { Item, Room }
import ./promises
import ./refusals
import ./rooms
import ./timeline { Span, Timeline }

pub type Ids = List<Int> where it.size <= 1_000
pub type Minutes = Int where 1 <= it <= 10_080

pub data Request is Json {
  required: Ids,
  optional: Ids = [],
  minutes: Minutes,
  layout: Tag,
  equipment: Equipment = Map(),
}

pub fn Request.length(self) -> Duration { 1m * @minutes }

pub data Facts { attendees: List<Attendee>, rooms: List<Room>, items: List<Item> }

pub fn Facts.finder(self, request: Request) -> Finder {
  Finder(@attendees, request.layout, request.equipment, @rooms, @items)
}

// If a rebooked meeting keeps its start and end, those who were already required needn't be free.
pub fn Facts.excusing(self, were_required: [Int], was: Span, span: Span) -> Facts {
  claim promises.required_are_free(result.attendees, span) == every person in @attendees {
    if person.is_required and not (span == was and were_required.has(person.id)) {
      timeline.is_clear(person.calendar.busy, span)
    }
  }

  // They still need their seats and their access.
  claim identical(result.rooms, @rooms) and identical(result.items, @items)
  claim result.attendees.size == @attendees.size and every i, person in @attendees {
    identical(Attendee { ..result.attendees[i], calendar: person.calendar }, person)
  }

  attendees = @attendees.map(person => {
    is_excused = span == was and were_required.has(person.id)
    if is_excused { Attendee { ..person, calendar: Timeline.of([]) } } else { person }
  })

  Facts { attendees, rooms: @rooms, items: @items }
}

// A meeting that can still be rebooked, or have its replacement searched for.
pub check Replaceable { meeting: OwnMeeting }

pub fn check_replaceable(meeting: OwnMeeting, now: Moment) -> Replaceable {
  if meeting.span.starts_at <= now { fail refusals.meeting_has_begun() }
  Replaceable { meeting }
}

// The result is only good for meetings that lie inside `period`. It's what would be loaded if the
// meeting that's being replaced had been canceled.
pub fn load(edit tx: Tx, request: Request, period: Span, replacing: Replaceable?) -> Facts {
  claim before load_attendees(_, _, loaded, _) { timeline.is_inside(period, loaded) }
  claim before load_rooms(_, _, loaded, _) { covers_setups(loaded, period) }
  claim before load_items(_, _, _, loaded, _) { covers_setups(loaded, period) }

  set_aside = replacing?.meeting
  attendees = load_attendees(edit tx, request, period, set_aside)
  building_ids = finder.required_buildings(attendees)
  with_setup = Span { ..period, starts_at: period.starts_at - 1m * max_setup_minutes }
  Facts {
    attendees,
    rooms: load_rooms(edit tx, building_ids, with_setup, set_aside),
    items: load_items(edit tx, building_ids, request.equipment.keys(), with_setup, set_aside),
  }
}

pub spec fn covers_setups(loaded: Span, period: Span) -> Bool {
  period.ends_at <= loaded.ends_at
    and every setup: SetupMinutes { loaded.starts_at <= period.starts_at - 1m * setup }
}

data Person is Row { id: Int, building_id: Int?, access_needs: List<Tag> }

fn load_attendees(
  edit tx: Tx,
  request: Request,
  period: Span,
  replacing: OwnMeeting?,
) -> List<Attendee> {
  claim before calendars.load(_, _, _, loaded) { loaded == period }

  ids = request.required + request.optional
  error.check(not request.required.is_empty(), "at least one attendee has to be required")
  error.check(Set.of(ids).size == ids.size, "an attendee is named twice")

  people = tx.all<Person>("select * from {access.people()} where id = any({ids}) order by id")
  error.check(people.size == ids.size, "an attendee isn't in the directory")

  busy = calendars.load(edit tx, access.busy_people(replacing), ids, period)
  people.map(person => Attendee {
    id: person.id,
    building_id: person.building_id,
    is_required: request.required.has(person.id),
    access_needs: person.access_needs,
    calendar: busy.of(person.id),
  })
}

fn load_rooms(
  edit tx: Tx,
  building_ids: [Int],
  period: Span,
  replacing: OwnMeeting?,
) -> List<Room> {
  claim before calendars.load(_, _, _, loaded) { loaded == period }

  found = tx.all<rooms.Listing>(
    "select * from {rooms.listings()} room where building_id = any({building_ids})"
  )
  holds =
    calendars.load(edit tx, access.busy_rooms(replacing), found.map(room => room.id.value), period)
  found.map(room => Room {
    id: room.id.value,
    name: room.details.value.name,
    building_id: room.details.value.building_id,
    in_service: room.details.value.in_service,
    access: room.details.value.access,
    fixtures: room.details.value.fixtures.value,
    layouts: room.layouts.value,
    holds: holds.of(room.id.value),
  })
}

fn load_items(
  edit tx: Tx,
  building_ids: [Int],
  kinds: [Tag],
  period: Span,
  replacing: OwnMeeting?,
) -> List<Item> {
  claim before calendars.load(_, _, _, loaded) { loaded == period }

  found = tx.all<items.Listing>("""
    select * from {access.items()}
    where building_id = any({building_ids}) and kind = any({kinds}::text[])
    """)
  holds =
    calendars.load(edit tx, access.busy_items(replacing), found.map(item => item.id.value), period)
  found.map(item => item_of(item, holds.of(item.id.value)))
}

pub fn item_of(item: items.Listing, take holds: Timeline) -> Item {
  Item {
    id: item.id.value,
    name: item.details.value.name,
    building_id: item.details.value.building_id,
    in_service: item.details.value.in_service,
    kind: item.details.value.kind,
    setup_minutes: item.details.value.setup_minutes,
    holds,
  }
}
