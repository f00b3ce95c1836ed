import json
import keys
import random { Rng }
import server/scenarios
import ./office { add_building, add_person, add_room, admin, object, unknown_id, with_server }

with scenarios
with Keys, keys.KeyChecks = office.fake_keys()

test "a room has fixtures, access features and a number of seats in each layout" {
  with_server(() => {
    id = add_room(add_building("North"), "Attic", 8, "'fixtures': \{'screen': 1}")
    expect admin().put("/rooms/{id}/layouts/theater", `{"seats": 30}`).status() == 200
    expect admin().put("/rooms/{id}/layouts/theater", `{"seats": 20, "setup_minutes": 15}`).status()
      == 200
    expect admin().delete("/rooms/{id}/layouts/boardroom").status() == 204
    expect admin()
        .patch("/rooms/{id}", `{"access": ["step_free"], "fixtures": {"microphone": 2}}`)
        .status()
      == 200

    room = add_person("ann", none).client.get("/rooms/{id}")
    expect room.json_at("layouts") == `{"theater":{"seats":20,"setup_minutes":15}}`
    expect room.json_at("fixtures") == `{"screen":1,"microphone":2}`
    expect room.json_at("access") == `["step_free"]`
  })
}

test "rooms are listed by building" {
  with_server(() => {
    (north, south) = (add_building("North"), add_building("South"))
    _ = add_room(north, "Attic", 8)
    id = add_room(south, "Attic", 8)
    expect admin().get("/rooms").int_at("items.size") == 2
    listed = admin().get("/rooms?building_id={south}")
    expect listed.int_at("items.size") == 1 and listed.int_at("items.0.id") == id
  })
}

test "rooms and layouts that make no sense are refused" {
  with_server(() => {
    (north, south) = (add_building("North"), add_building("South"))
    id = add_room(north, "Attic", 8)
    expect admin().post("/rooms", object("'building_id': {north}, 'name': 'Attic'")).status() == 409
    expect admin().post("/rooms", object("'building_id': {unknown_id}, 'name': 'Den'")).status()
      == 400
    expect admin().patch("/rooms/{id}", object("'building_id': {south}")).status() == 400
    expect admin().patch("/rooms/{id}", `{"fixtures": {"screen": -1}}`).status() == 400
    expect admin().patch("/rooms/{id}", `{"fixtures": {"Screen": 1}}`).status() == 400
    expect admin().put("/rooms/{id}/layouts/theater", `{"seats": 0}`).status() == 400
    expect admin().put("/rooms/{unknown_id}/layouts/theater", `{"seats": 1}`).status() == 404
  })
}

test "a fixture that has been removed makes way for another" {
  with_server(() => {
    fifty = List.filled_by(50, i => "'kind_{i}': 1").join(", ")
    id = add_room(add_building("North"), "Attic", 8, "'fixtures': \{{fifty}}")
    add_screen = `{"fixtures": {"screen": 1}}`
    expect admin().patch("/rooms/{id}", add_screen).status() == 400
    expect admin().patch("/rooms/{id}", `{"fixtures": {"kind_0": 0}}`).status() == 200
    expect admin().patch("/rooms/{id}", add_screen).status() == 200
  })
}

type Counts = Map<Text, Int>

// Some of 70 kinds, of which about a third have a count of 0.
fn random_fixtures(edit rng: Rng, draws: Size) -> Counts {
  var fixtures = Counts()
  for _ in 0..draws { fixtures["kind_{rng.below(70)}"] = rng.below(3) }
  fixtures
}

test "a room lists just the fixtures that it has, and only those count toward its limit" {
  with_server(() => {
    var rng = random.new(1), refusals = 0
    var expected = random_fixtures(edit rng, 40)
    id = add_room(add_building("North"), "Attic", 8, "'fixtures': {json.encode(expected)}")
    expected.retain((_, count) => count > 0)

    for _ in 0..200 {
      expect json.decode<Counts>(admin().get("/rooms/{id}").json_at("fixtures")) == expected

      changes = random_fixtures(edit rng, 10)
      var wanted = copy expected
      for kind, count in changes { wanted[kind] = count }
      wanted.retain((_, count) => count > 0)

      reply = admin().patch("/rooms/{id}", object("'fixtures': {json.encode(changes)}"))
      expect reply.status() == if wanted.size <= 50 { 200 } else { 400 }
      if wanted.size <= 50 { expected = wanted } else { refusals += 1 }
    }

    expect refusals > 0  // or the limit wasn't reached
  })
}
