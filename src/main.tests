// The server against the plain model in model.tests, in generated offices. Each step is taken in
// both, and their answers have to be the same.
import json
import keys
import random { Rng }
import server/scenarios { Reply, TestClient }
import ./model { Item, Layout, Meeting, Model, Person, Results, Room, Window, Wish, midnight }
import ./office { admin, created, with_server }

with scenarios
with Keys, keys.KeyChecks = office.fake_keys()

// There are few of each, so that meetings often compete.
const layouts: List<Text> = ["boardroom", "theater"]
const kinds: List<Text> = ["screen", "microphone"]
const needs: List<Text> = ["ramp", "hearing_loop"]

type Trial { rng: Rng, model: Model = Model {}, clients: Map<Int, TestClient> = Map() }

// ## Random choices

fn Trial.one_in(edit self, count: Int) -> Bool { @rng.below(count) == 0 }

fn Trial.pick<T: Copy>(edit self, choices: [T]) -> T { choices[@rng.below(choices.size)] }

// Times and lengths are in steps of five minutes, so that one thing often ends as another begins.
// Some have passed already.
fn Trial.random_time(edit self) -> Moment { midnight + 8h + 5m * @rng.below(48) }

fn Trial.random_window(edit self, longest: Duration) -> Window {
  from = @random_time()
  Window { from, to: from + 5m * (1 + @rng.below(longest / 5m)) }
}

fn Trial.random_equipment(edit self, most: Int) -> Map<Text, Int> {
  var equipment = Map<Text, Int>()
  for kind in kinds {
    if not @one_in(4) { equipment[kind] = @rng.below(most + 1) }
  }

  equipment
}

fn Trial.random_person(edit self) -> Person {
  Person {
    building_id: if @one_in(5) { none } else { 1 + @rng.below(2) },
    access_needs: needs.filter(_ => @one_in(5)),
  }
}

fn Trial.random_room(edit self, building_id: Int, name: Str) -> Room {
  Room {
    building_id,
    name,
    in_service: not @one_in(8),
    access: needs.filter(_ => not @one_in(3)),
    fixtures: @random_equipment(most: 1),
  }
}

fn Trial.random_item(edit self, name: Str) -> Item {
  Item {
    building_id: 1 + @rng.below(2),
    name,
    in_service: not @one_in(8),
    kind: @pick(kinds),
    setup_minutes: 5 * @rng.below(8),
  }
}

fn Trial.random_wish(edit self) -> Wish {
  var ids = @model.people.keys()
  @rng.shuffle(edit ids)
  Wish {
    required: ids.first_items(1 + @rng.below(2)),
    optional: ids.last_items(@rng.below(3)),
    minutes: 20 + 10 * @rng.below(5),
    layout: @pick(layouts),
    equipment: @random_equipment(most: 2),
  }
}

// ## The office

fn Trial.set_up(edit self) {
  for name in ["North", "South"] { _ = office.add_building(name) }
  for i in 0..10 {
    item = @random_item("Item {i}")
    @model.items[created(admin().post("/items", json.encode(item)))] = item
  }

  for i in 0..6 {
    room = @random_room(1 + i % 2, "Room {i}")
    id = created(admin().post("/rooms", json.encode(room)))
    @model.rooms[id] = room
    for name in layouts {
      if not @one_in(6) { @set_layout(id, name) }
    }
  }

  for i in 0..8 {
    person = @random_person()
    member = office.add_person("person{i}", person.building_id)
    @model.people[member.id] = person
    @clients[member.id] = member.client
    @set_needs(member.id, person.access_needs)
  }
}

fn Trial.client(self, id: Int) -> TestClient { @clients.get(id) else panic("everyone has a token") }

fn Trial.set_layout(edit self, room_id: Int, name: Text) {
  layout = Layout { seats: 1 + @rng.below(4), setup_minutes: 10 * @rng.below(3) }
  expect admin().put("/rooms/{room_id}/layouts/{name}", json.encode(layout)).status() == 200
  @model.layouts[(room_id, name)] = layout
}

fn Trial.set_needs(edit self, id: Int, access_needs: List<Text>) {
  body = json.object().put("access_needs", access_needs).finish()
  expect @client(id).patch("/me", body).status() == 200
  @model.people[id] = Person { ..@model.person(id), access_needs }
}

// ## Searches and bookings

// A request's body, with the wish's members and then these.
fn body_of(wish: Wish, more: Str) -> Text {
  office.object("{json.encode(wish).trim_prefix("\{").trim_suffix("}")}, {more}")
}

fn Trial.search(edit self, asker: Int, wish: Wish) -> Results {
  windows = List.filled_by(1 + @rng.below(3), _ => @random_window(longest: 3h))
  limit = @pick([1, 3, 50])
  reply = @client(asker)
    .post("/searches", body_of(wish, "'windows': {json.encode(windows)}, 'limit': {limit}"))

  var found = json.decode<Results>(reply.body)
  for edit offer in found.offers {
    for edit held in offer.rooms { held.wheel_in.sort_by(lent => lent.id) }
  }

  expect found == @model.search(wish, windows, limit)
  found
}

fn Trial.send_booking(
  self,
  organizer_id: Int,
  wish: Wish,
  starts_at: Moment,
  room_ids: [Int],
) -> Reply {
  place = "'starts_at': '{starts_at}', 'room_ids': {json.encode(room_ids)}"
  @client(organizer_id).post("/meetings", body_of(wish, "'title': 'Plans', {place}"))
}

// Whatever is offered can be booked.
fn Trial.book_an_offer(edit self) {
  (organizer_id, wish) = (@pick(@model.people.keys()), @random_wish())
  offers = @search(organizer_id, wish).offers
  if offers.is_empty() { return }

  offer = @pick(offers)
  booked = @send_booking(organizer_id, wish, offer.starts_at, offer.rooms.map(held => held.id))
  expect booked.status() == 201
  for i in 0..offer.rooms.size { expect booked.json_at("rooms.{i}.problems") == "[]" }

  time = Window { from: offer.starts_at, to: offer.ends_at }
  @model.book(Meeting { id: booked.text_at("id"), organizer_id, wish, time, rooms: offer.rooms })
}

fn Trial.cancel(edit self) {
  if @model.meetings.is_empty() { return }
  meeting = @model.meetings.remove(@rng.below(@model.meetings.size))
  expect @client(meeting.organizer_id).delete("/meetings/{meeting.id}").status() == 204
}

test "the server agrees with a plain model" {
  set_time_limit(5m)
  seed = u64(each(0..12))
  with_server(() => {
    var trial = Trial { rng: random.new(seed) }
    trial.set_up()
    for _ in 0..25 {
      trial.book_an_offer()
      if trial.one_in(6) { trial.cancel() }
    }

    expect not trial.model.meetings.is_empty()
  })
}
