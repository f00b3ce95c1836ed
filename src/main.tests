// The server against a slow, plain model of the spec, in generated offices. The model calls none of
// the server's code. Its times are minutes after 09:00 on Tuesday.
import json { Json }
import keys
import random
import server/scenarios
import ./office {
  add_building, add_item, add_meeting, add_person, add_room, find_times, with_server,
}

with scenarios
with Keys, keys.KeyChecks = office.fake_keys()

data ModelPerson { building: Int, needs_ramp: Bool }
data ModelRoom { building: Int, seats: Int, setup: Int, screens: Int, has_ramp: Bool }
data ModelScreen { building: Int, setup: Int }

// People are named by their positions, and rooms and screens by their ids, which count from 1.
type Thing = person(Int) | room(Int) | screen(Int)
data Taken { meeting: Text, thing: Thing, from: Int, to: Int }
data Wish { required: List<Int>, optional: List<Int>, length: Int, screens: Int }

data Model {
  people: List<ModelPerson>,
  rooms: List<ModelRoom>,
  screens: List<ModelScreen>,
  taken: List<Taken> = [],
}

fn Model.is_free(self, thing: Thing, from: Int, to: Int) -> Bool {
  @taken.all(other => other.thing != thing or max(from, other.from) >= min(to, other.to))
}

// Returns the room's spare seats, if the meeting could be held in it.
fn Model.spare_seats(self, wish: Wish, room_id: Int, start: Int) -> Int? {
  (room, end) = (@rooms[room_id - 1], start + wish.length)
  locals = (wish.required + wish.optional)
    .map(i => @people[i])
    .filter(person => person.building == room.building)
  if locals.size > room.seats or (locals.any(person => person.needs_ramp) and not room.has_ramp) {
    return none
  }

  if not @is_free(:room(room_id), start - room.setup, end) { return none }

  var screens = room.screens
  for i, screen in @screens {
    from = start - screen.setup
    if screen.building == room.building
        and @is_free(:screen(i + 1), from, end)
        and @is_free(:room(room_id), from, end) {
      screens += 1
    }
  }

  if screens >= wish.screens { room.seats - locals.size } else { none }
}

fn Model.fewest_spare_seats(self, wish: Wish, start: Int) -> Int? {
  if not wish.required.all(i => @is_free(:person(i), start, start + wish.length)) { return none }

  var total = 0
  for building in Set.of(wish.required.map(i => @people[i].building)) {
    var choices = List<Int>()
    for i, room in @rooms {
      if room.building == building and @spare_seats(wish, i + 1, start) is some(spare) {
        choices.push(spare)
      }
    }

    total += try choices.min()
  }

  total
}

// Each offer of the morning, best first: its spare seats, its busy optional attendees and its
// start.
fn Model.offers(self, wish: Wish) -> List<(Int, Int, Int)> {
  var offers = List<(Int, Int, Int)>()
  for start in 0..=180 - wish.length by 15 {
    spare = @fewest_spare_seats(wish, start) else continue
    offers.push(
      (spare, wish.optional.count(i => not @is_free(:person(i), start, start + wish.length)), start)
    )
  }

  offers.sorted()
}

data SeenItem { id: Int }
data SeenRoom { id: Int, spare_seats: Int, wheel_in: List<SeenItem> }
data SeenOffer is Json { starts_at: Moment, busy_optional: List<Int>, rooms: List<SeenRoom> }

fn SeenOffer.start(self) -> Int { @starts_at.seconds() % 86_400 / 60 - 9 * 60 }

fn Model.hold(edit self, wanted: Taken) {
  expect @is_free(wanted.thing, wanted.from, wanted.to)
  @taken.push(wanted)
}

fn Model.book(edit self, meeting: Text, wish: Wish, offer: SeenOffer) {
  (start, to) = (offer.start(), offer.start() + wish.length)
  for seen in offer.rooms {
    room = @rooms[seen.id - 1]
    expect @spare_seats(wish, seen.id, start) == seen.spare_seats
    expect seen.wheel_in.size == max(wish.screens - room.screens, 0)

    var setup = room.setup
    for item in seen.wheel_in {
      screen = @screens[item.id - 1]
      expect screen.building == room.building
      @hold(Taken { meeting, thing: :screen(item.id), from: start - screen.setup, to })
      setup = max(setup, screen.setup)
    }

    @hold(Taken { meeting, thing: :room(seen.id), from: start - setup, to })
  }

  for i in wish.required + wish.optional {
    @taken.push(Taken { meeting, thing: :person(i), from: start, to })
  }
}

fn random_model(edit rng: random.Rng) -> Model {
  Model {
    people: List.filled_by(8, i => ModelPerson {
      building: 1 + i % 2,
      needs_ramp: rng.below(5) == 0,
    }),
    rooms: List.filled_by(6, i => ModelRoom {
      building: 1 + i % 2,
      seats: 1 + rng.below(4),
      setup: 10 * rng.below(3),
      screens: rng.below(2),
      has_ramp: rng.below(2) == 0,
    }),
    screens: List.filled_by(4, _ => ModelScreen {
      building: 1 + rng.below(2),
      setup: 5 * rng.below(8),
    }),
  }
}

fn random_wish(edit rng: random.Rng) -> Wish {
  var order = List.filled_by(8, i => i)
  rng.shuffle(edit order)
  Wish {
    required: order.first_items(1 + rng.below(2)),
    optional: order.last_items(rng.below(3)),
    length: 20 + 10 * rng.below(5),
    screens: rng.below(3),
  }
}

fn set_up(model: Model) -> List<office.Person> {
  for name in ["North", "South"] { _ = add_building(name) }
  for i, screen in model.screens {
    _ = add_item(screen.building, "Screen {i}", "screen", screen.setup)
  }

  for i, room in model.rooms {
    features = if room.has_ramp { "'ramp'" } else { "" }
    more = "'access': [{features}], 'fixtures': \{'screen': {room.screens}}"
    _ = add_room(room.building, "Room {i}", room.seats, more, room.setup)
  }

  var members = List<office.Person>()
  for i, person in model.people {
    members.push(add_person("person{i}", person.building))
    if person.needs_ramp {
      _ = members[i].client.patch("/me", `{"access_needs": ["ramp"]}`)
    }
  }

  members
}

test "searches, bookings and cancellations agree with a plain model" {
  set_time_limit(5m)
  var rng = random.new(u64(each(0..12)))
  with_server(() => {
    var model = random_model(edit rng)
    members = set_up(model)
    for _ in 0..25 {
      wish = random_wish(edit rng)
      request = """
        'required': {json.encode(wish.required.map(i => members[i].id))},
        'optional': {json.encode(wish.optional.map(i => members[i].id))},
        'minutes': {wish.length}, 'layout': 'boardroom', 'equipment': \{'screen': {wish.screens}}
        """
      found = find_times(members[0], "{request}, 'limit': 50", "09:00", "12:00")
      offers = json.decode<List<SeenOffer>>(found.json_at("offers"))
      expect model.offers(wish) == offers.map(
        offer => (
          offer.rooms.sum(room => room.spare_seats),
          offer.busy_optional.size,
          offer.start(),
        )
      )
      if offers.is_empty() { continue }

      // Whatever is offered can be booked.
      offer = offers[rng.below(offers.size)]
      time = "{(9 + offer.start() / 60).zero_pad(2)}:{(offer.start() % 60).zero_pad(2)}"
      booked = add_meeting(members[0], request, time, offer.rooms.map(room => room.id))
      model.book(office.path_of(booked), wish, offer)
      for i in 0..offer.rooms.size { expect booked.json_at("rooms.{i}.problems") == "[]" }

      if rng.below(4) == 0 {
        meeting = model.taken[rng.below(model.taken.size)].meeting
        expect members[0].client.delete(meeting).status() == 204
        model.taken.retain(taken => taken.meeting != meeting)
      }
    }

    expect not model.taken.is_empty()
  })
}
