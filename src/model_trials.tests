// The server against the plain model in model.tests, in generated offices. Each step is taken in
// both, and their answers have to be the same. The tests are at the end.
import json { Json }
import keys
import random { Rng }
import server/scenarios { Reply, TestClient }
import ./model {
  Appointment, Item, Layout, Meeting, Model, Person, Results, Room, Setup, Window, Wish, midnight,
}
import ./office { admin, created, outcome, with_server }

with scenarios
with Keys, keys.KeyChecks = office.fake_keys()

// There are few of each, so that meetings often compete.
const layouts: List<Text> = ["boardroom", "theater"]
const kinds: List<Text> = ["screen", "microphone"]
const needs: List<Text> = ["ramp", "hearing_loop"]

type Trial {
  rng: Rng,
  buildings: List<Int> = [],
  model: Model = Model {},
  clients: Map<Int, TestClient> = Map(),
  problems_seen: Set<Text> = Set(),
  saw_only_a_lost_seat: Bool = false,
  outcomes_seen: Set<Text> = Set(),
}

// ## Random choices

fn Trial.one_in(edit self, count: Int) -> Bool { @rng.below(count) == 0 }

fn Trial.pick<T: Copy>(edit self, choices: [T]) -> T { choices[@rng.below(choices.size)] }

// Times and lengths are in steps of five minutes, so that one thing often ends as another begins.
// Some have passed already.
fn Trial.random_time(edit self) -> Moment { midnight + 8h + 40m + 5m * @rng.below(42) }

fn Trial.random_window(edit self, longest: Duration) -> Window {
  from = @random_time()
  Window { from, to: from + 5m * (1 + @rng.below(longest / 5m)) }
}

fn Trial.random_equipment(edit self, most: Int) -> Map<Text, Int> {
  var equipment = Map<Text, Int>()
  for kind in kinds {
    if not @one_in(4) { equipment[kind] = @rng.below(most + 1) }
  }

  equipment
}

fn Trial.random_person(edit self) -> Person {
  Person {
    building_id: if @one_in(5) { none } else { @pick(@buildings) },
    access_needs: needs.filter(_ => @one_in(5)),
  }
}

fn Trial.random_room(edit self, building_id: Int, name: Str) -> Room {
  Room {
    building_id,
    name,
    in_service: not @one_in(8),
    access: needs.filter(_ => not @one_in(3)),
    fixtures: @random_equipment(most: 1),
  }
}

fn Trial.random_item(edit self, name: Str) -> Item {
  Item {
    building_id: @pick(@buildings),
    name,
    in_service: not @one_in(8),
    kind: @pick(kinds),
    setup_minutes: 5 * @rng.below(8),
  }
}

fn Trial.someone(edit self) -> Int { @pick(@model.people.keys()) }

fn Trial.random_wish(edit self) -> Wish {
  var ids = @model.people.keys()
  @rng.shuffle(edit ids)
  Wish {
    required: ids.first_items(1 + @rng.below(2)),
    optional: ids.last_items(@rng.below(3)),
    minutes: 20 + 10 * @rng.below(5),
    layout: @pick(layouts),
    equipment: @random_equipment(most: 2),
  }
}

// ## The office

fn Trial.set_up(edit self) {
  @buildings = [office.add_building("North"), office.add_building("South")]
  for i in 0..14 {
    item = @random_item("Item {i}")
    @model.items[created(admin().post("/items", json.encode(item)))] = item
  }

  for i in 0..8 {
    room = @random_room(@buildings[i % 2], "Room {i}")
    id = created(admin().post("/rooms", json.encode(room)))
    @model.rooms[id] = room
    for name in layouts {
      if not @one_in(6) { @set_layout(id, name) }
    }
  }

  for i in 0..8 {
    person = @random_person()
    member = office.add_person("person{i}", person.building_id)
    @model.people[member.id] = person
    @clients[member.id] = member.client
    @set_needs(member.id, person.access_needs)
  }
}

fn Trial.client(self, id: Int) -> TestClient { @clients.get(id) else panic("everyone has a token") }

fn Trial.set_layout(edit self, room_id: Int, name: Text) {
  layout = Layout { seats: 1 + @rng.below(4), setup_minutes: 10 * @rng.below(3) }
  expect admin().put("/rooms/{room_id}/layouts/{name}", json.encode(layout)).status() == 200
  @model.layouts[(room_id, name)] = layout
}

fn Trial.set_needs(edit self, id: Int, access_needs: List<Text>) {
  body = json.object().put("access_needs", access_needs).finish()
  expect @client(id).patch("/me", body).status() == 200
  @model.people[id] = Person { ..@model.person(id), access_needs }
}

// ## Searches and bookings

// A request's body, with the wish's members and then these.
fn body_of(wish: Wish, more: Str) -> Text {
  office.object("{json.encode(wish).trim_prefix("\{").trim_suffix("}")}, {more}")
}

fn Trial.search(edit self, asker: Int, wish: Wish, replacing: Meeting? = none) -> Results {
  windows = List.filled_by(1 + @rng.below(3), _ => @random_window(longest: 4h))
  limit = @pick([1, 3, 50])
  var more = "'windows': {json.encode(windows)}, 'limit': {limit}"
  if replacing is some(meeting) { more += ", 'replacing': '{meeting.id}'" }
  reply = @client(asker).post("/searches", body_of(wish, more))

  var found = json.decode<Results>(reply.body)
  for edit offer in found.offers {
    for edit held in offer.rooms { held.wheel_in.sort_by(lent => lent.id) }
  }

  searched = if replacing is some(meeting) { @model.without(meeting) } else { @model }
  expect found == searched.search(wish, windows, limit)
  found
}

fn Trial.send_booking(
  self,
  organizer_id: Int,
  wish: Wish,
  starts_at: Moment,
  room_ids: [Int],
) -> Reply {
  place = "'starts_at': '{starts_at}', 'room_ids': {json.encode(room_ids)}"
  @client(organizer_id).post("/meetings", body_of(wish, "'title': 'Plans', {place}"))
}

// Whatever is offered can be booked.
fn Trial.book_an_offer(edit self) {
  (organizer_id, wish) = (@someone(), @random_wish())
  found = @search(organizer_id, wish)
  offers = found.offers
  if offers.is_empty() { return }

  offer = @pick(offers)
  booked = @send_booking(organizer_id, wish, offer.starts_at, offer.rooms.map(held => held.id))
  expect booked.status() == 201
  for i in 0..offer.rooms.size { expect booked.json_at("rooms.{i}.problems") == "[]" }
  expect booked.json_at("without_room") == json.encode(found.without_room)
  expect booked.json_at("has_problems") == "false"

  time = Window { from: offer.starts_at, to: offer.ends_at }
  @model.book(Meeting { id: booked.text_at("id"), organizer_id, wish, time, rooms: offer.rooms })
}

// This names any time, and usually a room in each building that needs one.
fn Trial.book_blindly(edit self) {
  (organizer_id, wish, from) = (@someone(), @random_wish(), @random_time())
  var room_ids = @model.buildings_for(wish).map(id => @pick(@model.rooms_in(id)))
  if @one_in(8) { _ = room_ids.pop() }
  if @one_in(8) { room_ids.push(@pick(@model.rooms.keys())) }
  @rng.shuffle(edit room_ids)

  time = Window { from, to: from + 1m * wish.minutes }
  refusals = @model.refusals(wish, time, room_ids)
  reply = @send_booking(organizer_id, wish, from, room_ids)
  if not refusals.is_empty() {
    expect reply.status() == 409 and refusals.has(reply.text_at("code"))
    return
  }

  expect reply.status() == 201
  rooms = room_ids.filter_map(id => @model.place(wish, id, time))
  @model.book(Meeting { id: reply.text_at("id"), organizer_id, wish, time, rooms })
}

fn Trial.cancel(edit self) {
  if @model.meetings.is_empty() { return }
  meeting = @pick(@model.meetings)
  caller = if @one_in(2) { meeting.organizer_id } else { @someone() }
  is_admin = @one_in(4)
  client = if is_admin { admin() } else { @client(caller) }
  status = client.delete("/meetings/{meeting.id}").status()
  if is_admin or caller == meeting.organizer_id {
    expect status == 204
    @model.meetings.retain(other => other.id != meeting.id)
  } else {
    expect status == if meeting.is_shown_to(caller) { 403 } else { 404 }
  }
}

fn Trial.decline(edit self) {
  if @model.meetings.is_empty() { return }
  at = @rng.below(@model.meetings.size)
  attendees = @model.meetings[at].wish.attendees()
  caller = if attendees.is_empty() or @one_in(4) { @someone() } else { @pick(attendees) }
  expect @client(caller).delete("/meetings/{@model.meetings[at].id}/attendance").status()
    == if attendees.has(caller) { 204 } else { 404 }

  edit wish = @model.meetings[at].wish
  wish.required.retain(id => id != caller)
  wish.optional.retain(id => id != caller)
}

// ## Changing a meeting

fn Trial.send_change(self, meeting: Meeting, body: Str) -> Text {
  outcome(@client(meeting.organizer_id).patch("/meetings/{meeting.id}", body))
}

fn Trial.replace(edit self, meeting: Meeting, excused: [Int] = []) {
  @model = @model.without(meeting)
  @model.book(meeting, excused)
}

// Whatever is offered in its place can be taken.
fn Trial.take_an_offer(edit self, meeting: Meeting) {
  if meeting.has_begun() { return }
  wish = if meeting.wish.required.is_empty() or @one_in(3) { @random_wish() } else { meeting.wish }
  offers = @search(meeting.organizer_id, wish, replacing: meeting).offers
  if offers.is_empty() { return }

  offer = @pick(offers)
  room_ids = json.encode(offer.rooms.map(held => held.id))
  body = body_of(wish, "'starts_at': '{offer.starts_at}', 'room_ids': {room_ids}")
  expect @send_change(meeting, body) == "200"

  time = Window { from: offer.starts_at, to: offer.ends_at }
  changed = Meeting { ..meeting, wish, time, rooms: offer.rooms }
  @replace(changed)
  expect not @model.has_problems(changed)
  @outcomes_seen.add("offer 200")
}

// Either adds the drawn value to a change, or leaves its field out. Returns the value that results.
fn Trial.perhaps<T: Json + Copy>(
  edit self,
  edit sent: List<Text>,
  name: Str,
  was: T,
  drawn: T,
) -> T {
  if not @one_in(4) { return was }
  sent.push("'{name}': {json.encode(drawn)}")
  drawn
}

fn Trial.rebook_blindly(edit self, meeting: Meeting) {
  (was, drawn) = (meeting.wish, @random_wish())
  var sent = List<Text>()
  wish = Wish {
    required: @perhaps(edit sent, "required", was.required, drawn.required),
    optional: @perhaps(edit sent, "optional", was.optional, drawn.optional),
    minutes: @perhaps(edit sent, "minutes", was.minutes, drawn.minutes),
    layout: @perhaps(edit sent, "layout", was.layout, drawn.layout),
    equipment: @perhaps(edit sent, "equipment", was.equipment, drawn.equipment),
  }

  from = @perhaps(edit sent, "starts_at", meeting.time.from, @random_time())
  other_rooms = @model.buildings_for(wish).map(id => @pick(@model.rooms_in(id)))
  room_ids = @perhaps(edit sent, "room_ids", meeting.rooms.map(held => held.id), other_rooms)
  if sent.all(member => member.starts_with("'minutes'")) { return }

  time = Window { from, to: from + 1m * wish.minutes }
  excused = was.required.filter(_ => time == meeting.time)
  others = @model.without(meeting)
  refusals = others.refusals(wish, time, room_ids, excused)
  told = @send_change(meeting, office.object(sent.join(", ")))
  @outcomes_seen.add("rebook {told}")
  if meeting.has_begun() {
    expect told == "409 too_late"
  } else if wish.required.is_empty() or wish.required.any(id => wish.optional.has(id)) {
    expect told == "400"
  } else if not refusals.is_empty() {
    expect refusals.any(code => told == "409 {code}")
  } else {
    expect told == "200"
    rooms = room_ids.filter_map(id => others.place(wish, id, time))
    changed = Meeting { ..meeting, wish, time, rooms }
    @replace(changed, excused)
    expect not @model.has_problems(changed)
  }
}

fn Trial.resize(edit self, meeting: Meeting) {
  minutes = 5 * (1 + @rng.below(20))
  time = Window { ..meeting.time, to: meeting.time.from + 1m * minutes }
  told = @send_change(meeting, office.object("'minutes': {minutes}"))
  @outcomes_seen.add("resize {told}")
  if @model.refusal_of_end(meeting, time.to) is some(code) {
    expect told == "409 {code}"
    return
  }

  expect told == "200"
  wish = Wish { ..meeting.wish, minutes }
  @model = @model.without(meeting)
  @model.add(Meeting { ..meeting, wish, time })
}

// ## Swapping an item

// This usually names an item on the meeting's list, and one of its kind from its building.
fn Trial.swap_item(edit self) {
  borrowers = @model.meetings.filter(one => one.rooms.any(held => not held.wheel_in.is_empty()))
  meeting = if borrowers.is_empty() { @pick(@model.meetings) } else { @pick(borrowers) }
  loans = meeting.rooms.flat_map(held => held.wheel_in)
  old_id = @usually(loans.map(lent => lent.id), @model.items.keys())
  was = @model.item(old_id)
  alike = @model.items.keys().filter(id => {
    id != old_id
      and @model.item(id).kind == was.kind
      and @model.item(id).building_id == was.building_id
  })

  new_id = if @one_in(20) { office.unknown_id } else { @usually(alike, @model.items.keys()) }
  reply = office.swap_item(admin(), meeting.id, old_id, new_id)
  @outcomes_seen.add("swap {outcome(reply)}")
  expect outcome(reply) == @model.outcome_of_swap(meeting, old_id, new_id)
  if reply.status() != 200 { return }

  changed = @model.swapped(meeting, old_id, new_id) else panic("it's on the list")
  @model = @model.without(meeting)
  @model.add(changed)
  setup = @model.setups(changed).first_where(setup => setup.wheel_in.any(lent => lent.id == new_id))
  expect json.decode<Setup>(reply.body) == setup?.for_staff()
}

// ## Calendars

fn Trial.add_appointment(edit self) {
  (person_id, time) = (@someone(), @random_window(longest: 1h))
  body = office.object("'title': 'Dentist', 'starts_at': '{time.from}', 'ends_at': '{time.to}'")
  id = @client(person_id).post("/appointments", body).text_at("id")
  @model.appointments.push(Appointment { id, person_id, time })
}

fn Trial.remove_appointment(edit self) {
  if @model.appointments.is_empty() { return }
  appointment = @pick(@model.appointments)
  caller = if @one_in(2) { appointment.person_id } else { @someone() }
  is_theirs = caller == appointment.person_id
  expect @client(caller).delete("/appointments/{appointment.id}").status()
    == if is_theirs { 204 } else { 404 }
  if is_theirs {
    @model.appointments.retain(other => other.id != appointment.id)
  }
}

data Listed is Json { id: Text = "", starts_at: Moment, ends_at: Moment }

fn listed(reply: Reply, member: Str) -> List<(Text, Window)> {
  json.decode<List<Listed>>(reply.json_at(member))
    .map(row => (row.id, Window { from: row.starts_at, to: row.ends_at }))
}

fn Trial.compare_calendar(edit self, id: Int) {
  (asker, window) = (@someone(), @random_window(longest: 4h))
  told = @client(asker).get("/people/{id}/busy?from={window.from}&to={window.to}")
  expect listed(told, "busy").map(((_, time)) => time) == @model.busy_times(id, window)

  expect Map.of_pairs(listed(@client(id).get("/meetings?from={midnight}&limit=100"), "items"))
    == Map.of(@model.meetings.filter(one => one.is_shown_to(id)), one => (one.id, one.time))
  expect Map.of_pairs(listed(@client(id).get("/appointments?from={midnight}&limit=100"), "items"))
    == Map.of(@model.appointments.filter(one => one.person_id == id), one => (one.id, one.time))
}

// ## Later changes to the office

// Most changes are to something that's booked. Each keeps some of the fields, so that it can spoil
// a booking in just one way.
fn Trial.usually(edit self, booked: [Int], all: [Int]) -> Int {
  if booked.is_empty() or @one_in(4) { @pick(all) } else { @pick(booked) }
}

fn Trial.held_rooms(self) -> List<model.HeldRoom> {
  @model.meetings.flat_map(meeting => meeting.rooms)
}

fn Trial.room_to_change(edit self) -> Int {
  @usually(@held_rooms().map(held => held.id), @model.rooms.keys())
}

fn Trial.change_room(edit self) {
  id = @room_to_change()
  was = @model.room(id)
  drawn = @random_room(was.building_id, was.name)
  var room = Room { ..drawn, access: @pick([was.access, drawn.access]) }
  expect admin().patch("/rooms/{id}", json.encode(room)).status() == 200

  // A PATCH keeps the fixtures that it doesn't name.
  for kind, count in was.fixtures { _ = room.fixtures.get_or_insert(kind, count) }
  @model.rooms[id] = room
}

fn Trial.change_item(edit self) {
  loans = @held_rooms().flat_map(held => held.wheel_in)
  id = @usually(loans.map(lent => lent.id), @model.items.keys())
  was = @model.item(id)
  drawn = @random_item(was.name)
  item = Item {
    ..drawn,
    building_id: @pick([was.building_id, drawn.building_id]),
    kind: @pick([was.kind, drawn.kind]),
  }

  expect admin().patch("/items/{id}", json.encode(item)).status() == 200
  @model.items[id] = item
}

fn Trial.change_person(edit self) {
  (id, drawn) = (@someone(), @random_person())
  if @one_in(2) { @set_needs(id, drawn.access_needs) } else { @move(id, drawn.building_id) }
}

// Someone who's required in a sound meeting goes to the other building.
fn Trial.move_required(edit self) {
  sound = @model.meetings.filter(meeting => not @model.has_problems(meeting))
  id = @usually(sound.flat_map(meeting => meeting.wish.required), @model.people.keys())
  home = @model.person(id).building_id
  @move(id, @buildings.first_where(other => other != home))
}

fn Trial.move(edit self, id: Int, building_id: Int?) {
  body = office.object("'building_id': {json.encode(building_id)}")
  expect admin().patch("/people/{id}", body).status() == 200
  @model.people[id] = Person { ..@model.person(id), building_id }
}

fn Trial.change_layout(edit self) {
  (room_id, name) = (@room_to_change(), @pick(layouts))
  if not @one_in(4) { return @set_layout(room_id, name) }

  removed = @model.layouts.swap_remove((room_id, name))
  expect admin().delete("/rooms/{room_id}/layouts/{name}").status()
    == if removed is none { 404 } else { 204 }
}

// Staff see every setup, and an organizer sees their own meeting's.
fn Trial.compare_setups(edit self) {
  setups = @model.meetings.flat_map(meeting => @model.setups(meeting))
  expect json.decode<List<Setup>>(admin().get("/setups?from={midnight}&limit=100").json_at("items"))
    == setups.map(setup => setup.for_staff()).sorted_by(setup => (setup.held_from, setup.room_id))
  for setup in setups { @problems_seen.add_all(setup.problems) }
  for meeting in @model.meetings { @compare_meeting(meeting) }
  if @model.meetings.any(one => @model.lacks_a_room(one) and not @model.has_spoiled_room(one)) {
    @saw_only_a_lost_seat = true
  }
}

fn Trial.compare_meeting(self, meeting: Meeting) {
  shown = @client(meeting.organizer_id).get("/meetings/{meeting.id}")
  expect shown.json_at("required") == json.encode(meeting.wish.required.sorted())
  expect shown.json_at("optional") == json.encode(meeting.wish.optional.sorted())
  expect json.decode<List<Setup>>(shown.json_at("rooms"))
    == @model.setups(meeting).sorted_by(setup => @model.room(setup.room_id).building_id)
  expect shown.json_at("without_room") == json.encode(@model.without_room(meeting))
  expect shown.json_at("has_problems") == "{@model.has_problems(meeting)}"
}

data Marked is Json { id: Text, has_problems: Bool }

fn Trial.compare_marks(self, id: Int) {
  reply = @client(id).get("/meetings?from={midnight}&limit=100")
  theirs = @model.meetings.filter(one => one.is_shown_to(id))
  expect Map.of(
    json.decode<List<Marked>>(reply.json_at("items")),
    one => (one.id, one.has_problems),
  ) == Map.of(theirs, one => (one.id, @model.has_problems(one)))
}

// ## Running a trial

type Change =
  | cancel
  | decline
  | add_appointment
  | remove_appointment
  | room
  | item
  | person
  | move_required
  | layout

fn Trial.make_a_change(edit self) {
  match @pick(Change.all) {
    :cancel => @cancel()
    :decline => @decline()
    :add_appointment => @add_appointment()
    :remove_appointment => @remove_appointment()
    :room => @change_room()
    :item => @change_item()
    :person => @change_person()
    :move_required => @move_required()
    :layout => @change_layout()
  }
}

// Each round, in an office that's drawn from the seed, books an offer and then takes the `steps`.
// A trial in which little happened would show little, so `was_thorough` has to agree at the end.
fn run_trial(seed: Int, rounds: Int, steps: fn(edit Trial), was_thorough: fn(Trial) -> Bool) {
  with_server(() => {
    var trial = Trial { rng: random.new(u64(seed)) }
    trial.set_up()
    for _ in 0..rounds {
      trial.book_an_offer()
      steps(edit trial)
    }

    expect was_thorough(trial)
  })
}

fn Trial.any_meeting(edit self) -> Meeting { @pick(@model.meetings) }

fn Trial.compare(edit self) {
  @compare_calendar(@someone())
  @compare_setups()
}

test "the server agrees with a plain model" {
  set_time_limit(5m)
  run_trial(
    seed: each(0..12),
    rounds: 50,
    steps: trial => {
      trial.book_blindly()
      for _ in 0..2 { trial.make_a_change() }
      trial.compare()
      for id in trial.model.people.keys() { trial.compare_marks(id) }
    },
    was_thorough: trial => {
      trial.model.meetings.size >= 5
        and trial.problems_seen.size >= 3
        and trial.saw_only_a_lost_seat
    },
  )
}

test "the server agrees with the model as meetings are changed, and as they begin and end" {
  set_time_limit(5m)
  run_trial(
    seed: each(0..6),
    rounds: 50,
    steps: trial => {
      trial.make_a_change()
      if trial.model.meetings.is_empty() { return }

      trial.take_an_offer(trial.any_meeting())
      for _ in 0..3 { trial.rebook_blindly(trial.any_meeting()) }
      for _ in 0..2 { trial.resize(trial.any_meeting()) }
      trial.compare()
      scenarios.wait(2m)
    },
    // A change can end in 11 ways.
    was_thorough: trial => trial.outcomes_seen.size >= 10,
  )
}

test "the server agrees with the model as items are swapped, and as meetings begin and end" {
  set_time_limit(5m)
  run_trial(
    seed: each(0..4),
    rounds: 40,
    steps: trial => {
      trial.make_a_change()
      if trial.model.meetings.is_empty() { return }

      for _ in 0..5 { trial.swap_item() }
      trial.resize(trial.any_meeting())
      trial.rebook_blindly(trial.any_meeting())
      trial.compare()
      scenarios.wait(6m)
    },
    // A swap by staff can end in 6 ways.
    was_thorough: trial => trial.outcomes_seen.count(told => told.starts_with("swap")) == 6,
  )
}
