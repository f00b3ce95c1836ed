// The rules of NOTES.md, as terms for claims. None of this runs, and it calls none of the code that
// it judges.
import ./fields { SetupMinutes, Tag }
import ./finder { Attendee, Finder, Offer }
import ./placement { Item, Loan, Needs, Placement, Room, Slot }
import ./site { Site }
import ./timeline { Span, Timeline }

// Nothing else has it between `from` and the meeting's end, and `from` hasn't passed.
pub spec fn is_free_from(holds: Timeline, slot: Slot, from: Moment) -> Bool {
  slot.now <= from
    and every hold in holds.busy { hold.ends_at <= from or slot.span.ends_at <= hold.starts_at }
}

pub spec fn has_time(holds: Timeline, slot: Slot, setup: SetupMinutes) -> Bool {
  is_free_from(holds, slot, slot.span.starts_at - 1m * setup)
}

pub spec fn suits(room: Room, needs: Needs) -> Bool {
  room.in_service
    and room.building_id == needs.building_id
    and room.layouts.get(needs.layout) is some(layout)
    and layout.seats >= needs.headcount
    and every need in needs.access { room.access.has(need) }
}

spec fn is_on_hand(item: Item, kind: Tag, room: Room) -> Bool {
  item.kind == kind and item.in_service and item.building_id == room.building_id
}

// How many items of a kind could be wheeled in. The room has to be free while each is set up.
pub spec fn lendable(items: [Item], kind: Tag, room: Room, slot: Slot) -> Int {
  items.count(
    item => is_on_hand(item, kind, room)
      and has_time(item.holds, slot, item.setup_minutes)
      and has_time(room.holds, slot, item.setup_minutes)
  )
}

pub spec fn missing(room: Room, needs: Needs, kind: Tag) -> Int {
  max((needs.equipment.get(kind) else 0) - (room.fixtures.get(kind) else 0), 0)
}

// There's some way to hold the meeting in this room at this time.
pub spec fn can_host(room: Room, needs: Needs, items: [Item], slot: Slot) -> Bool {
  suits(room, needs)
    and room.layouts.get(needs.layout) is some(layout)
    and has_time(room.holds, slot, layout.setup_minutes)
    and every kind, _ in needs.equipment {
      missing(room, needs, kind) <= lendable(items, kind, room, slot)
    }
}

pub spec fn is_sound_loan(loan: Loan, items: [Item], room: Room, slot: Slot) -> Bool {
  is_free_from(room.holds, slot, loan.held_from) and any item in items {
    item.id == loan.item_id
      and is_on_hand(item, loan.kind, room)
      and loan.held_from == slot.span.starts_at - 1m * item.setup_minutes
      and is_free_from(item.holds, slot, loan.held_from)
  }
}

// One screen is never counted as two.
pub spec fn lends_each_once(loans: [Loan], items: [Item]) -> Bool {
  every id: Int, kind: Tag {
    loans.count(loan => loan.item_id == id and loan.kind == kind)
      <= items.count(item => item.id == id and item.kind == kind)
  }
}

// The room suits the people, exactly what it lacks is wheeled in, and it's free for every setup.
// It's held for the longest of those, and no longer.
pub spec fn is_sound(
  placed: Placement,
  room: Room,
  needs: Needs,
  items: [Item],
  slot: Slot,
) -> Bool {
  placed.room_id == room.id
    and placed.building_id == room.building_id
    and suits(room, needs)
    and room.layouts.get(needs.layout) is some(layout)
    and placed.spare_seats == layout.seats - needs.headcount
    and placed.held_from <= slot.span.starts_at - 1m * layout.setup_minutes
    and (placed.held_from == slot.span.starts_at - 1m * layout.setup_minutes
      or placed.loans.any(loan => loan.held_from == placed.held_from))
    and is_free_from(room.holds, slot, placed.held_from)
    and lends_each_once(placed.loans, items)
    and (every kind: Tag {
      placed.loans.count(loan => loan.kind == kind) == missing(room, needs, kind)
    })
    and every loan in placed.loans {
      placed.held_from <= loan.held_from and is_sound_loan(loan, items, room, slot)
    }
}

pub spec fn seats(room: Room, needs: Needs) -> Int { room.layouts.get(needs.layout)?.seats else 0 }

// Nothing is made up, and no room or item that could be of use is left out.
pub spec fn draws_on(here: Site, rooms: [Room], items: [Item]) -> Bool {
  is_permutation(here.rooms, rooms.filter(room => suits(room, here.needs)))
    and is_permutation(
      here.items,
      items.filter(
        item => item.building_id == here.needs.building_id and here.needs.equipment.has(item.kind)
      ),
    )
}

pub spec fn has_room(here: Site, slot: Slot) -> Bool {
  any room in here.rooms { can_host(room, here.needs, here.items, slot) }
}

pub spec fn is_sound_at(placed: Placement, here: Site, slot: Slot) -> Bool {
  any room in here.rooms {
    can_host(room, here.needs, here.items, slot)
      and is_sound(placed, room, here.needs, here.items, slot)
  }
}

// No room that could be had at this time has fewer spare seats.
pub spec fn is_best(placed: Placement, here: Site, slot: Slot) -> Bool {
  is_sound_at(placed, here, slot) and every room in here.rooms {
    if can_host(room, here.needs, here.items, slot) {
      placed.spare_seats <= seats(room, here.needs) - here.needs.headcount
    }
  }
}

// The needs count each attendee in their building, and have just those people's access needs.
pub spec fn speaks_for(needs: Needs, attendees: [Attendee]) -> Bool {
  needs.headcount == attendees.count(person => person.building_id == needs.building_id)
    and every need: Tag {
      needs.access.has(need) == attendees.any(
        person => person.building_id == needs.building_id and person.access_needs.has(need)
      )
    }
}

// Everyone who attends from the room's building has a seat in it, and all that they need.
pub spec fn fits_locals(room: Room, layout: Tag, attendees: [Attendee]) -> Bool {
  attendees.count(person => person.building_id == room.building_id)
      <= (room.layouts.get(layout)?.seats else 0)
    and every person in attendees {
      if person.building_id == room.building_id {
        every need in person.access_needs { room.access.has(need) }
      }
    }
}

pub spec fn has_site(person: Attendee, search: Finder) -> Bool {
  search.sites.any(here => person.building_id == here.needs.building_id)
}

pub spec fn required_are_free(attendees: [Attendee], span: Span) -> Bool {
  every person in attendees {
    if person.is_required { timeline.is_clear(person.calendar.busy, span) }
  }
}

pub spec fn works(search: Finder, slot: Slot) -> Bool {
  slot.now <= slot.span.starts_at
    and required_are_free(search.attendees, slot.span)
    and every here in search.sites { has_room(here, slot) }
}

pub spec fn is_good(offer: Offer, search: Finder, now: Moment) -> Bool {
  now <= offer.span.starts_at
    and required_are_free(search.attendees, offer.span)
    and offer.placements.size == search.sites.size
    and every i, placed in offer.placements {
      is_best(placed, search.sites[i], Slot { span: offer.span, now })
    }
}

pub spec fn spare_seats(offer: Offer) -> Int { offer.placements.sum(placed => placed.spare_seats) }

// A time that a search has to try, for the sake of one of its windows.
pub spec fn is_candidate(span: Span, windows: [Span], length: Duration) -> Bool {
  span.ends_at - span.starts_at == length
    and any window in windows { is_tried(span.starts_at, window, length) }
}

// That's each quarter hour at which the meeting fits, or if there's none, the window's own start.
pub spec fn is_tried(start: Moment, window: Span, length: Duration) -> Bool {
  fits(start, window, length)
    and (is_quarter_hour(start)
      or (start == window.starts_at and every other: Moment {
        if is_quarter_hour(other) { not fits(other, window, length) }
      }))
}

pub spec fn fits(start: Moment, window: Span, length: Duration) -> Bool {
  window.starts_at <= start and length <= window.ends_at - start
}

pub spec fn is_quarter_hour(time: Moment) -> Bool { time.micros() % 15m.micros() == 0 }

pub spec fn are_in_order(spans: [Span]) -> Bool {
  every j in 0..spans.size {
    every i in 0..j { spans[i].starts_at < spans[j].starts_at }
  }
}

pub spec fn is_busy_optional(person: Attendee, span: Span) -> Bool {
  not person.is_required and not timeline.is_clear(person.calendar.busy, span)
}

pub spec fn count_busy_optional(search: Finder, span: Span) -> Int {
  search.attendees.count(person => is_busy_optional(person, span))
}

// Fewer spare seats come first, then fewer busy optional attendees, and then the earlier time.
pub spec fn outranks(a: Offer, b: Offer, search: Finder) -> Bool {
  if spare_seats(a) != spare_seats(b) { return spare_seats(a) < spare_seats(b) }
  (busy_a, busy_b) = (count_busy_optional(search, a.span), count_busy_optional(search, b.span))
  if busy_a != busy_b { busy_a < busy_b } else { a.span.starts_at < b.span.starts_at }
}

spec fn could_be_had(placed: Placement, here: Site, slot: Slot) -> Bool {
  any room in here.rooms {
    can_host(room, here.needs, here.items, slot)
      and placed.spare_seats == seats(room, here.needs) - here.needs.headcount
  }
}

// The meeting could be held at the offer's time, in rooms with its spare seats. They needn't be the
// best ones.
pub spec fn is_possible(offer: Offer, search: Finder, now: Moment) -> Bool {
  now <= offer.span.starts_at
    and required_are_free(search.attendees, offer.span)
    and offer.placements.size == search.sites.size
    and every i, placed in offer.placements {
      could_be_had(placed, search.sites[i], Slot { span: offer.span, now })
    }
}

// There's an id for each building, and one of them names a room there that suits its people.
pub spec fn names_a_room_in_each(room_ids: [Int], search: Finder) -> Bool {
  room_ids.size == search.sites.size and every here in search.sites {
    any room in here.rooms { room_ids.has(room.id) }
  }
}

// This room suits its people, but it or an item that it needs can't be had in time.
pub spec fn is_unavailable(room_id: Int, search: Finder, slot: Slot) -> Bool {
  any here in search.sites {
    any room in here.rooms {
      room.id == room_id and not can_host(room, here.needs, here.items, slot)
    }
  }
}

pub spec fn can_be_booked(room_ids: [Int], search: Finder, slot: Slot) -> Bool {
  slot.now <= slot.span.starts_at
    and required_are_free(search.attendees, slot.span)
    and names_a_room_in_each(room_ids, search)
    and every id in room_ids { not is_unavailable(id, search, slot) }
}

// No two of the finder's rooms have the same id.
pub spec fn tells_rooms_apart(search: Finder) -> Bool {
  every i, here in search.sites {
    every j, there in search.sites {
      every a in here.rooms {
        every b in there.rooms {
          if a.id == b.id { i == j and identical(a, b) }
        }
      }
    }
  }
}

// The room table's primary key sees to this.
pub spec fn have_own_ids(rooms: [Room]) -> Bool {
  every a in rooms {
    every b in rooms {
      if a.id == b.id { identical(a, b) }
    }
  }
}
