// A slow, plain model of SPEC.md and NOTES.md, which model_trials.tests compares with the server.
// It calls none of the server's code. Its records have the API's field names, so that they can be
// sent as requests and read from replies.
import json { Json }

pub data Person { building_id: Int?, access_needs: List<Text> }
pub data Layout is Json { seats: Int, setup_minutes: Int }

pub data Room is Json {
  building_id: Int,
  name: Text,
  in_service: Bool,
  access: List<Text>,
  fixtures: Map<Text, Int>,
}

pub data Item is Json {
  building_id: Int,
  name: Text,
  in_service: Bool,
  kind: Text,
  setup_minutes: Int,
}

pub data Wish is Json {
  required: List<Int>,
  optional: List<Int>,
  minutes: Int,
  layout: Text,
  equipment: Map<Text, Int>,
}

pub data Window is Json { from: Moment, to: Moment }

pub data LentItem { id: Int, held_from: Moment }
pub data HeldRoom { id: Int, spare_seats: Int, held_from: Moment, wheel_in: List<LentItem> }

pub data Offer {
  starts_at: Moment,
  ends_at: Moment,
  busy_optional: List<Int>,
  rooms: List<HeldRoom>,
}

pub data Results is Json { offers: List<Offer>, without_room: List<Int> }

pub data Meeting { id: Text, organizer_id: Int, wish: Wish, time: Window, rooms: List<HeldRoom> }
pub data Appointment { id: Text, person_id: Int, time: Window }

// People, rooms and items are kept by their ids, and layouts by their room's id and their name.
pub data Model {
  people: Map<Int, Person> = Map(),
  rooms: Map<Int, Room> = Map(),
  layouts: Map<(Int, Text), Layout> = Map(),
  items: Map<Int, Item> = Map(),
  meetings: List<Meeting> = [],
  appointments: List<Appointment> = [],
}

pub fn Model.person(self, id: Int) -> Person { @people.get(id) else panic("they were added") }
pub fn Model.room(self, id: Int) -> Room { @rooms.get(id) else panic("it was added") }
pub fn Model.item(self, id: Int) -> Item { @items.get(id) else panic("it was added") }

pub fn Wish.attendees(self) -> List<Int> { (@required + @optional).sorted() }

fn Window.overlaps(self, from: Moment, to: Moment) -> Bool { max(@from, from) < min(@to, to) }

// ## Who and what is free

fn Model.is_busy(self, person_id: Int, time: Window) -> Bool {
  @appointments.any(
    other => other.person_id == person_id and time.overlaps(other.time.from, other.time.to)
  )
    or @meetings.any(
      other => time.overlaps(other.time.from, other.time.to)
        and other.wish.attendees().has(person_id)
    )
}

// Every time in a test is a multiple of five minutes.
pub fn Model.busy_times(self, person_id: Int, window: Window) -> List<Window> {
  var busy = List<Window>(), from = window.from
  while from < window.to {
    time = Window { from, to: from + 5m }
    if @is_busy(person_id, time) {
      if busy.last()?.to == from { busy[busy.size - 1].to = time.to } else { busy.push(time) }
    }

    from = time.to
  }

  busy
}

fn Model.can_hold_room(self, id: Int, time: Window) -> Bool {
  Clock.now() <= time.from and not @is_held(id, time)
}

fn Model.is_held(self, id: Int, time: Window) -> Bool {
  @meetings.any(meeting => {
    meeting.rooms.any(held => held.id == id and time.overlaps(held.held_from, meeting.time.to))
  })
}

fn Model.is_lent(self, id: Int, time: Window) -> Bool {
  @meetings.any(meeting => {
    loans = meeting.rooms.flat_map(held => held.wheel_in)
    loans.any(lent => lent.id == id and time.overlaps(lent.held_from, meeting.time.to))
  })
}

// ## Searching

fn Window.with_setup(self, minutes: Int) -> Window {
  Window { from: @from - 1m * minutes, to: @to }
}

pub fn Model.buildings_for(self, wish: Wish) -> List<Int> {
  Set.of(wish.required.filter_map(id => @person(id).building_id)).keys().sorted()
}

fn Model.locals(self, wish: Wish, room: Room) -> List<Person> {
  wish.attendees().map(id => @person(id)).filter(person => person.building_id == room.building_id)
}

fn Model.meets_needs(self, wish: Wish, room: Room) -> Bool {
  @locals(wish, room).all(person => person.access_needs.all(need => room.access.has(need)))
}

fn Model.suitable_layout(self, wish: Wish, room_id: Int) -> Layout? {
  room = @room(room_id)
  layout = try @layouts.get((room_id, wish.layout))
  if room.in_service and @locals(wish, room).size <= layout.seats and @meets_needs(wish, room) {
    layout
  } else {
    none
  }
}

pub fn Model.place(self, wish: Wish, room_id: Int, time: Window) -> HeldRoom? {
  room = @room(room_id)
  layout = try @suitable_layout(wish, room_id)

  var wheel_in = List<LentItem>(), longest_setup = layout.setup_minutes
  for kind, wanted in wish.equipment {
    var count = room.fixtures.get(kind) else 0
    for id in @items.keys().sorted_by(id => (@item(id).setup_minutes, id)) {
      item = @item(id)
      needed = time.with_setup(item.setup_minutes)
      if count < wanted and item.serves(room, kind) and not @is_lent(id, needed) {
        wheel_in.push(LentItem { id, held_from: needed.from })
        longest_setup = max(longest_setup, item.setup_minutes)
        count += 1
      }
    }

    if count < wanted { return none }
  }

  held = time.with_setup(longest_setup)
  if not @can_hold_room(room_id, held) { return none }
  HeldRoom {
    id: room_id,
    spare_seats: layout.seats - @locals(wish, room).size,
    held_from: held.from,
    wheel_in: wheel_in.sorted_by(lent => lent.id),
  }
}

fn Item.serves(self, room: Room, kind: Str) -> Bool {
  @in_service and @kind == kind and @building_id == room.building_id
}

pub fn Model.rooms_in(self, building_id: Int) -> List<Int> {
  @rooms.keys().filter(id => @room(id).building_id == building_id)
}

fn Model.offer_at(self, wish: Wish, time: Window) -> Offer? {
  if time.from < Clock.now() or wish.required.any(id => @is_busy(id, time)) { return none }

  var rooms = List<HeldRoom>()
  for building_id in @buildings_for(wish) {
    choices = @rooms_in(building_id).filter_map(id => @place(wish, id, time))
    rooms.push(try choices.min_by(held => (held.spare_seats, held.wheel_in.size, held.id)))
  }

  busy_optional = wish.optional.filter(id => @is_busy(id, time)).sorted()
  Offer { starts_at: time.from, ends_at: time.to, busy_optional, rooms }
}

// The model only knows one day, which is the Monday on which scenes begin, just after 09:00.
pub const midnight = Moment.from_seconds(1_803_859_200)

fn Window.starts_to_try(self, minutes: Int) -> List<Moment> {
  quarters = List
    .filled_by(24 * 4, quarter => midnight + 15m * quarter)
    .filter(from => @from <= from and from + 1m * minutes <= @to)
  if quarters.is_empty() and @from + 1m * minutes <= @to { [@from] } else { quarters }
}

pub fn Model.search(self, wish: Wish, windows: [Window], limit: Size) -> Results {
  var offers = List<Offer>()
  for from in Set.of(windows.flat_map(window => window.starts_to_try(wish.minutes))) {
    offers.push(@offer_at(wish, Window { from, to: from + 1m * wish.minutes }) else continue)
  }

  offers.sort_by(
    offer => (offer.rooms.sum(held => held.spare_seats), offer.busy_optional.size, offer.starts_at)
  )
  offers.truncate(limit)
  buildings = @buildings_for(wish)
  without_room = wish.attendees()
    .filter(id => buildings.all(building_id => @person(id).building_id != building_id))
  Results { offers, without_room }
}

// ## Booking

// Lists the code of each reason to refuse this booking. The spec doesn't say which comes first.
// Those who are `excused` needn't be free.
pub fn Model.refusals(
  self,
  wish: Wish,
  time: Window,
  room_ids: [Int],
  excused: [Int] = [],
) -> List<Text> {
  suitable = room_ids.filter(id => @suitable_layout(wish, id) is not none)
  buildings = room_ids.map(id => @room(id).building_id).sorted()

  var codes = List<Text>()
  if time.from < Clock.now() { codes.push("too_late") }
  if wish.required.any(id => @is_busy(id, time) and not excused.has(id)) {
    codes.push("person_busy")
  }

  if buildings != @buildings_for(wish) or suitable.size < room_ids.size {
    codes.push("wrong_rooms")
  }

  if suitable.any(id => @place(wish, id, time) is none) { codes.push("unavailable") }
  codes
}

// Whatever was predicted, nothing may be booked twice.
pub fn Model.book(edit self, meeting: Meeting, excused: [Int] = []) {
  for id in meeting.wish.required { expect excused.has(id) or not @is_busy(id, meeting.time) }
  for held in meeting.rooms {
    expect @can_hold_room(held.id, Window { ..meeting.time, from: held.held_from })
  }

  @add(meeting)
}

// Unlike a booking, this meeting may be under way.
pub fn Model.add(edit self, meeting: Meeting) {
  for held in meeting.rooms {
    expect not @is_held(held.id, Window { ..meeting.time, from: held.held_from })
    for lent in held.wheel_in {
      expect not @is_lent(lent.id, Window { ..meeting.time, from: lent.held_from })
    }
  }

  @meetings.push(meeting)
}

pub fn Meeting.is_shown_to(self, person_id: Int) -> Bool {
  @organizer_id == person_id or @wish.attendees().has(person_id)
}

// ## Changing a meeting

pub fn Model.without(self, meeting: Meeting) -> Model {
  Model { ..self, meetings: @meetings.filter(other => other.id != meeting.id) }
}

pub fn Meeting.has_begun(self) -> Bool { @time.from <= Clock.now() }

// Returns the code of the first reason to refuse a new end, if there's one.
pub fn Model.refusal_of_end(self, meeting: Meeting, to: Moment) -> Text? {
  if meeting.time.to <= Clock.now() or to <= Clock.now() { return "too_late" }
  if to <= meeting.time.to { return none }

  added = Window { from: meeting.time.to, to }
  if meeting.wish.required.any(id => @is_busy(id, added)) { return "person_busy" }
  for held in meeting.rooms {
    if not @room(held.id).in_service or not @can_hold_room(held.id, added) { return "unavailable" }
    for lent in held.wheel_in {
      if not @item(lent.id).in_service or @is_lent(lent.id, added) { return "unavailable" }
    }
  }

  none
}

// ## Swapping an item

// Returns the meeting as it would be after the swap, if the old item is on its list.
pub fn Model.swapped(self, meeting: Meeting, old_id: Int, new_id: Int) -> Meeting? {
  var changed = copy meeting
  edit held = try changed.rooms.first_where(held => held.lends(old_id))
  from = meeting.time.with_setup(@item(new_id).setup_minutes).from
  held.wheel_in.retain(lent => lent.id != old_id)
  held.wheel_in.push(LentItem { id: new_id, held_from: from })
  held.wheel_in.sort_by(lent => lent.id)
  held.held_from = min(held.held_from, from)
  changed
}

fn HeldRoom.lends(self, item_id: Int) -> Bool { @wheel_in.any(lent => lent.id == item_id) }

// Returns the status that a swap by staff gets, and for a conflict its code too.
pub fn Model.outcome_of_swap(self, meeting: Meeting, old_id: Int, new_id: Int) -> Text {
  new = @items.get(new_id) else return "400"
  held = meeting.rooms.first_where(held => held.lends(old_id)) else return "404"
  if meeting.time.to <= Clock.now() { return "409 too_late" }
  if new_id == old_id or not new.serves(@room(held.id), @item(old_id).kind) {
    return "409 wrong_item"
  }

  needed = meeting.time.with_setup(new.setup_minutes)
  if @is_lent(new_id, needed) or @without(meeting).is_held(held.id, needed) {
    return "409 unavailable"
  }

  "200"
}

// ## Setups

pub data Setup is Json {
  meeting_id: Text,
  room_id: Int,
  held_from: Moment,
  starts_at: Moment,
  ends_at: Moment,
  headcount: Int,
  layout: Text,
  equipment: Map<Text, Int>,
  wheel_in: List<LentItem>,
  problems: Set<Text>,
}

pub fn Model.setups(self, meeting: Meeting) -> List<Setup> {
  meeting.rooms.map(held => Setup {
    meeting_id: meeting.id,
    room_id: held.id,
    held_from: held.held_from,
    starts_at: meeting.time.from,
    ends_at: meeting.time.to,
    headcount: @locals(meeting.wish, @room(held.id)).size,
    layout: meeting.wish.layout,
    equipment: meeting.wish.equipment,
    wheel_in: held.wheel_in,
    problems: @problems(meeting, held),
  })
}

pub fn Setup.for_staff(self) -> Setup {
  Setup { ..self, problems: @problems.difference(Set.of(["access_needs_unmet"])) }
}

fn Model.problems(self, meeting: Meeting, held: HeldRoom) -> Set<Text> {
  (wish, room) = (meeting.wish, @room(held.id))
  layout = @layouts.get((held.id, wish.layout)) else Layout { seats: 0, setup_minutes: 0 }

  var problems = Set<Text>()
  if not room.in_service { problems.add("room_out_of_service") }
  if layout.seats < @locals(wish, room).size { problems.add("too_few_seats") }
  if not @meets_needs(wish, room) { problems.add("access_needs_unmet") }
  for kind, wanted in wish.equipment {
    wheeled_in = held.wheel_in.count(lent => @item(lent.id).serves(room, kind))
    if (room.fixtures.get(kind) else 0) + wheeled_in < wanted { problems.add("equipment_missing") }
  }

  ready_times = [held.held_from + 1m * layout.setup_minutes]
    + held.wheel_in.map(lent => lent.held_from + 1m * @item(lent.id).setup_minutes)
  if ready_times.any(ready => ready > meeting.time.from) { problems.add("setup_too_short") }
  problems
}

// ## Whether a meeting is still sound

pub fn Model.without_room(self, meeting: Meeting) -> List<Int> {
  meeting.wish.attendees().filter(id => {
    meeting.rooms.all(held => @person(id).building_id != @room(held.id).building_id)
  })
}

pub fn Model.has_spoiled_room(self, meeting: Meeting) -> Bool {
  meeting.rooms.any(held => not @problems(meeting, held).is_empty())
}

pub fn Model.lacks_a_room(self, meeting: Meeting) -> Bool {
  booked = meeting.rooms.map(held => @room(held.id).building_id)
  @buildings_for(meeting.wish).any(id => not booked.has(id))
}

pub fn Model.has_problems(self, meeting: Meeting) -> Bool {
  @has_spoiled_room(meeting) or @lacks_a_room(meeting)
}
