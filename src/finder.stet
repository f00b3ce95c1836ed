// Finds the times at which a meeting can be held, with a room in each building that needs one.
import ./fields { Quantity, Tag }
import ./placement { Item, Needs, Placement, Room, Slot }
import ./promises
import ./site { Site }
import ./timeline { Span, Timeline }

// Someone with no building joins remotely.
pub data Attendee {
  id: Int,
  building_id: Int?,
  is_required: Bool,
  access_needs: List<Tag>,
  calendar: Timeline,
}

// There's a placement for each of the finder's sites, in the same order.
pub data Offer { span: Span, placements: List<Placement> }

pub type Finder { pub readonly attendees: List<Attendee>, pub readonly sites: List<Site> }

pub fn Finder.new(
  attendees: [Attendee],
  layout: Tag,
  equipment: Map<Tag, Quantity>,
  rooms: [Room],
  items: [Item],
) -> Finder {
  claim identical(result.attendees, attendees)

  // The sites are just the required people's buildings.
  claim every person in attendees {
    if person.is_required and person.building_id is some(id) {
      any here in result.sites { here.needs.building_id == id }
    }
  }

  claim every here in result.sites {
    any person in attendees {
      person.is_required and person.building_id == here.needs.building_id
    }
  }

  // No building gets two rooms.
  claim every j in 0..result.sites.size {
    every i in 0..j {
      result.sites[i].needs.building_id < result.sites[j].needs.building_id
    }
  }

  claim every here in result.sites {
    promises.speaks_for(here.needs, attendees)
      and here.needs.layout == layout
      and identical(here.needs.equipment, equipment)
  }

  claim every here in result.sites { promises.draws_on(here, rooms, items) }
  claim if promises.have_own_ids(rooms) { promises.tells_rooms_apart(result) }

  // Whichever of its rooms is chosen, nobody is left standing or can't get in.
  claim every here in result.sites {
    every room in here.rooms { promises.fits_locals(room, layout, attendees) }
  }

  ids = required_buildings(attendees)
  sites = ids.map(id => Site(needs_in(id, attendees, layout, equipment), rooms, items))
  prove every here in sites { ids.has(here.needs.building_id) }
  prove every person in attendees {
    if person.is_required and person.building_id is some(id) { ids.has(id) }
  }

  prove every here in sites {
    every room in here.rooms {
      room.building_id == here.needs.building_id and any given in rooms { identical(given, room) }
    }
  }

  Finder { attendees, sites }
}

pub fn required_buildings(attendees: [Attendee]) -> List<Int> {
  claim every id: Int {
    result.has(id) == attendees.any(person => person.is_required and person.building_id == id)
  }

  claim every j in 0..result.size {
    every i in 0..j { result[i] < result[j] }
  }

  var ids = List<Int>()
  for person in attendees {
    invariant every j in 0..ids.size {
      every i in 0..j { ids[i] != ids[j] }
    }

    if person.is_required and person.building_id is some(id) and not ids.has(id) { ids.push(id) }
  }

  ids.sorted()
}

// Optional attendees count too, even if they're busy, since they may still come.
fn needs_in(
  building_id: Int,
  attendees: [Attendee],
  layout: Tag,
  equipment: Map<Tag, Quantity>,
) -> Needs {
  claim promises.speaks_for(result, attendees)
  claim result.building_id == building_id
    and result.layout == layout
    and identical(result.equipment, equipment)

  locals = attendees.filter(person => person.building_id == building_id)
  access = Set.of(locals.flat_map(person => person.access_needs)).keys()
  Needs { building_id, headcount: locals.size, access, layout, equipment }
}

pub fn Finder.are_required_free(self, span: Span) -> Bool {
  claim result == promises.required_are_free(@attendees, span)

  @attendees.all(person => not person.is_required or person.calendar.is_free(span))
}

pub fn Finder.busy_optional(self, span: Span) -> List<Int> {
  claim result.size == promises.count_busy_optional(self, span)
  claim every id: Int {
    result.has(id)
      == @attendees.any(person => person.id == id and promises.is_busy_optional(person, span))
  }

  @attendees.filter_map(person => if person.is_required or person.calendar.is_free(span) {
    none
  } else {
    person.id
  })
}

pub fn Finder.without_room(self) -> List<Int> {
  claim every id: Int {
    result.has(id)
      == @attendees.any(person => person.id == id and not promises.has_site(person, self))
  }

  @attendees.filter_map(person => {
    if @sites.any(here => person.building_id == here.needs.building_id) { none } else { person.id }
  })
}

fn Finder.offer_at(self, slot: Slot) -> Offer? {
  claim (result is not none) == promises.works(self, slot)
  claim if result is some(offer) {
    offer.span == slot.span and promises.is_good(offer, self, slot.now)
  }

  if slot.span.starts_at < slot.now or not @are_required_free(slot.span) { return none }

  var placements = List<Placement>()
  for at, here in @sites {
    invariant placements.size == at

    placements.push(try here.best_placement(slot))
  }

  Offer { span: slot.span, placements }
}

pub type Refusal = too_late | person_busy | wrong_rooms | unavailable(room_id: Int)

// Plans the meeting in the rooms that its organizer chose, which needn't be the best ones.
pub fn Finder.offer_in(self, room_ids: [Int], slot: Slot) -> Offer {
  claim if succeeds { result.span == slot.span and slot.now <= slot.span.starts_at }
  claim if succeeds { promises.required_are_free(@attendees, slot.span) }
  claim if succeeds {
    result.placements.size == @sites.size and every i, placed in result.placements {
      room_ids.has(placed.room_id) and promises.is_sound_at(placed, @sites[i], slot)
    }
  }

  // A booking is only refused for a reason that's true, so one that can be had is accepted.
  claim if fails :too_late { slot.span.starts_at < slot.now }
  claim if fails :person_busy { not promises.required_are_free(@attendees, slot.span) }
  claim if fails :wrong_rooms { not promises.names_a_room_in_each(room_ids, self) }
  claim if fails :unavailable(id) { room_ids.has(id) and promises.is_unavailable(id, self, slot) }
  claim if promises.can_be_booked(room_ids, self, slot) { succeeds }

  if slot.span.starts_at < slot.now { fail Refusal.too_late }
  if room_ids.size != @sites.size { fail Refusal.wrong_rooms }
  if not @are_required_free(slot.span) { fail Refusal.person_busy }

  var placements = List<Placement>()
  for at, here in @sites {
    invariant placements.size == at

    chosen = here.rooms.first_where(room => room_ids.has(room.id)) else fail Refusal.wrong_rooms
    placements.push(
      placement.place(chosen, here.needs, here.items, slot)
        else fail Refusal.unavailable(room_id: chosen.id)
    )
  }

  Offer { span: slot.span, placements }
}

data Score { span: Span, spare_seats: Int, busy_optional: Int }

spec fn Score.is_as_good_as(self, other: Offer, search: Finder) -> Bool {
  @span == other.span
    and @spare_seats <= promises.spare_seats(other)
    and @busy_optional == promises.count_busy_optional(search, other.span)
}

fn Finder.score(self, slot: Slot) -> Score? {
  claim (result is not none) == promises.works(self, slot)
  claim if result is some(score) {
    score.span == slot.span and score.busy_optional == promises.count_busy_optional(self, slot.span)
  }

  claim if result is some(score) and @offer_at(slot) is some(offer) {
    score.spare_seats == promises.spare_seats(offer)
  }

  claim every other: Offer {
    if other.span == slot.span and promises.is_possible(other, self, slot.now) {
      result is some(score) and score.is_as_good_as(other, self)
    }
  }

  offer = try @offer_at(slot)
  Score {
    span: slot.span,
    spare_seats: offer.placements.sum(placed => placed.spare_seats),
    busy_optional: @busy_optional(slot.span).size,
  }
}

// Returns the best offers first: by spare seats, then by how many optional attendees are busy, and
// then by time.
pub fn Finder.best_offers(self, spans: [Span], now: Moment, limit: Size) -> List<Offer> {
  claim every offer in result { spans.has(offer.span) and promises.is_good(offer, self, now) }
  claim result.size == min(limit, spans.count(span => promises.works(self, Slot { span, now })))
  claim every i in 1..result.size { not promises.outranks(result[i], result[i - 1], self) }

  // No time is offered twice.
  claim if promises.are_in_order(spans) {
    every j in 0..result.size {
      every i in 0..j { result[i].span != result[j].span }
    }
  }

  // The limit only leaves out a time if no choice of rooms then would beat any offer that's kept.
  claim every other: Offer {
    if spans.has(other.span) and promises.is_possible(other, self, now) {
      result.any(kept => kept.span == other.span)
        or every kept in result { not promises.outranks(other, kept, self) }
    }
  }

  // Only scores are kept at first, since thousands of whole offers could take a lot of memory.
  var scores = spans.filter_map(span => @score(Slot { span, now }))
  scores.sort_by(score => (score.spare_seats, score.busy_optional, score.span.starts_at))
  prove if promises.are_in_order(spans) {
    every j in 0..scores.size {
      every i in 0..j { scores[i].span != scores[j].span }
    }
  }

  prove every other: Offer {
    if spans.has(other.span) and promises.is_possible(other, self, now) {
      any score in scores { score.is_as_good_as(other, self) }
    }
  }

  scores.first_items(limit).map(
    score => @offer_at(Slot { span: score.span, now })
      else panic("a time with a score has an offer")
  )
}

// Until something changes, a booking that names an offer's time and rooms is accepted.
pub proof fn offer_can_be_booked(search: Finder, offer: Offer, room_ids: List<Int>, now: Moment) {
  require promises.tells_rooms_apart(search) and promises.is_good(offer, search, now)
  require room_ids == offer.placements.map(placed => placed.room_id)

  claim promises.can_be_booked(room_ids, search, Slot { span: offer.span, now })
}

const step = 15m

// Lists the spans of this length that a search tries, in order. Each window is judged by itself.
pub fn candidate_spans(windows: [Span], length: Duration) -> List<Span> {
  require length > 0s

  claim every span: Span {
    result.has(span) == promises.is_candidate(span, windows, length)
  }

  // No window that's long enough goes unsearched, and nothing outside the windows is tried.
  claim every window in windows {
    if length <= window.ends_at - window.starts_at {
      any span in result { timeline.is_inside(span, window) }
    }
  }

  claim every span in result {
    any window in windows { timeline.is_inside(span, window) }
  }

  claim promises.are_in_order(result)

  var starts = Set<Moment>()
  for at, window in windows {
    invariant every time: Moment {
      starts.has(time) == any done in windows[..at] { promises.is_tried(time, done, length) }
    }

    starts.extend(starts_in(window, length))
  }

  starts.keys().sorted().map(start => Span { starts_at: start, ends_at: start + length })
}

// Lists the quarter hours at which the meeting fits. If there are none, it may still fit at the
// window's own start.
fn starts_in(window: Span, length: Duration) -> List<Moment> {
  require length > 0s

  claim every time: Moment { result.has(time) == promises.is_tried(time, window, length) }
  claim if length <= window.ends_at - window.starts_at { not result.is_empty() }

  var starts = List<Moment>(), start = window.starts_at.round_up(step)
  while length <= window.ends_at - start {
    invariant window.starts_at <= start
    invariant promises.is_quarter_hour(start) or window.ends_at <= start
    invariant every time: Moment {
      starts.has(time)
        == (time < start and promises.is_quarter_hour(time) and promises.fits(time, window, length))
    }

    starts.push(start)
    start += step
  }

  if starts.is_empty() and length <= window.ends_at - window.starts_at { return [window.starts_at] }

  starts
}
