// Whether one room can hold its part of a meeting at one time, and what has to be wheeled in.
import json { Json }
import ./fields { Quantity, Seats, SetupMinutes, Tag }
import ./promises
import ./timeline { Span, Timeline }

pub data Layout is Json { seats: Seats, setup_minutes: SetupMinutes = 0 }

pub data Room {
  id: Int,
  name: Text,
  building_id: Int,
  in_service: Bool,
  access: List<Tag>,
  fixtures: Map<Tag, Quantity>,
  layouts: Map<Tag, Layout>,
  holds: Timeline,
}

pub data Item {
  id: Int,
  name: Text,
  building_id: Int,
  in_service: Bool,
  kind: Tag,
  setup_minutes: SetupMinutes,
  holds: Timeline,
}

// What a meeting asks of its room in one building.
pub data Needs {
  building_id: Int,
  headcount: Size,
  access: List<Tag>,
  layout: Tag,
  equipment: Map<Tag, Quantity>,
}

// A time for a meeting. Setting up for it can't begin before `now`.
pub data Slot { span: Span, now: Moment }

// A room or an item is held from `held_from`, when its setup begins, until the meeting ends.
pub data Loan { item_id: Int, kind: Tag, held_from: Moment }

pub data Placement {
  room_id: Int,
  building_id: Int,
  spare_seats: Int,
  held_from: Moment,
  loans: List<Loan>,
}

fn Slot.setup_starts(self, setup: SetupMinutes) -> Moment { @span.starts_at - 1m * setup }

fn Slot.can_hold(self, holds: Timeline, setup: SetupMinutes) -> Bool {
  claim result == promises.has_time(holds, self, setup)

  starts_at = @setup_starts(setup)
  @now <= starts_at and holds.is_free(Span { starts_at, ends_at: @span.ends_at })
}

// Returns the requested layout, if the room suits the people. Time and equipment don't come into
// it.
pub fn Room.layout_for(self, needs: Needs) -> Layout? {
  claim (result is not none) == promises.suits(self, needs)
  claim if result is some(layout) { @layouts.get(needs.layout) == some(layout) }

  if not @in_service or @building_id != needs.building_id { return none }
  layout = try @layouts.get(needs.layout)
  if layout.seats < needs.headcount { return none }
  if not needs.access.all(need => @access.has(need)) { return none }
  layout
}

pub fn Room.shortfall(self, kind: Tag, wanted: Quantity) -> Quantity {
  max(wanted - (@fixtures.get(kind) else 0), 0)
}

// Takes the first `count` items of a kind that can be set up in the room in time.
fn borrow(items: [Item], kind: Tag, count: Quantity, room: Room, slot: Slot) -> List<Loan>? {
  claim (result is not none) == (count <= promises.lendable(items, kind, room, slot))
  claim if result is some(loans) { promises.lends_each_once(loans, items) }
  claim if result is some(loans) {
    loans.size == count and every loan in loans {
      loan.kind == kind and promises.is_sound_loan(loan, items, room, slot)
    }
  }

  var loans = List<Loan>()
  for at, item in items {
    invariant promises.lends_each_once(loans, items[..at])
    invariant loans.size <= count and loans.size == promises.lendable(items[..at], kind, room, slot)

    if loans.size == count { break }
    if item.kind != kind or not item.in_service or item.building_id != room.building_id { continue }
    if slot.can_hold(item.holds, item.setup_minutes)
        and slot.can_hold(room.holds, item.setup_minutes) {
      loans.push(Loan { item_id: item.id, kind, held_from: slot.setup_starts(item.setup_minutes) })
    }
  }

  if loans.size == count { loans } else { none }
}

// Earlier items are preferred to later ones.
pub fn place(room: Room, needs: Needs, items: [Item], slot: Slot) -> Placement? {
  claim (result is not none) == promises.can_host(room, needs, items, slot)
  claim if result is some(placed) { promises.is_sound(placed, room, needs, items, slot) }

  layout = try room.layout_for(needs)
  if not slot.can_hold(room.holds, layout.setup_minutes) { return none }

  var loans = List<Loan>()
  for kind, wanted in needs.equipment {
    invariant promises.lends_each_once(loans, items)
    invariant every loan in loans { promises.is_sound_loan(loan, items, room, slot) }
    invariant every other: Tag {
      loans.count(loan => loan.kind == other)
        == if _rest.has(other) { 0 } else { promises.missing(room, needs, other) }
    }

    loans.append(try borrow(items, kind, room.shortfall(kind, wanted), room, slot))
  }

  var held_from = slot.setup_starts(layout.setup_minutes)
  for at, loan in loans {
    invariant promises.is_free_from(room.holds, slot, held_from)
    invariant held_from <= slot.setup_starts(layout.setup_minutes)
    invariant held_from == slot.setup_starts(layout.setup_minutes)
      or loans.any(other => other.held_from == held_from)
    invariant every earlier in loans[..at] { held_from <= earlier.held_from }

    held_from = min(held_from, loan.held_from)
  }

  Placement {
    room_id: room.id,
    building_id: room.building_id,
    spare_seats: layout.seats - needs.headcount,
    held_from,
    loans,
  }
}
