import keys
import server/scenarios
import ./office {
  Office, add_building, add_item, add_person, admin, object, unknown_id, with_server,
}

with scenarios
with Keys, keys.KeyChecks = office.fake_keys()

test "facilities staff move an item between buildings" {
  with_server(() => {
    (north, south) = (add_building("North"), add_building("South"))
    (ann, id) = (add_person("ann", north).client, add_item(north, "Screen A", "screen", 10))
    to_south = object("'building_id': {south}")
    expect ann.patch("/items/{id}", to_south).status() == 403
    expect admin().patch("/items/{id}", object("'building_id': {unknown_id}")).status() == 400
    expect admin().patch("/items/{id}", `{"setup_minutes": -1}`).status() == 400
    expect admin().patch("/items/{id}", to_south).status() == 200

    expect ann.get("/items?building_id={north}").int_at("items.size") == 0
    expect ann.get("/items?building_id={south}").int_at("items.0.setup_minutes") == 10
  })
}

test "an item moves only under a name that's free in its new building, and its setup follows" {
  with_server(() => {
    here = Office()
    meeting = here.book_attic()
    _ = add_item(here.south, "Screen A", "screen")
    (path, to_south) = ("/items/{here.screen_a}", "'building_id': {here.south}")
    expect here.fay.client.patch(path, object(to_south)).status() == 409
    expect meeting.shown().body == meeting.reply.body

    here.maintain(path, "{to_south}, 'name': 'Screen Z'")
    expect office.holds(meeting.shown()) == "Attic 09:50, Screen Z 09:50, until 11:00"
    office.expect_problems(here.bob, `["equipment_missing"]`)
  })
}
