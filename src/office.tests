// Helpers for the scenes, which run the real server beside an empty database. Their clock starts on
// Monday 2027-03-01, just after 09:00 UTC.
import json
import keys { FakeKeys }
import sql
import tasks
import server/db { Schema, Tx }
import server/scenarios { Reply, TestClient, as_user, wait }
import server/test_db
import ./database
import ./main

const admin_token: Str = "the admin's token for tests"

// The test database accepts any client, so its password is empty.
pub fn fake_keys() -> FakeKeys {
  FakeKeys.with_keys([("DATABASE_URL", "".bytes), ("ADMIN_TOKEN", admin_token.bytes)])
}

pub fn with_server(scene: fn()) { test_db.run(main.main, database.Migrations.steps, scene) }

pub fn with_token(name: Str, token: Str) -> TestClient {
  as_user(name).with_header("authorization", "Bearer {token}")
}

pub fn admin() -> TestClient { with_token("admin", admin_token) }

// Turns single quotes into double ones, so that JSON with values in it is easier to read.
pub fn object(members: Str) -> Text { "\{{members.replace("'", "\"")}}" }

pub fn created(reply: Reply) -> Int {
  expect reply.status() == 201
  reply.int_at("id")
}

pub fn add_building(name: Str) -> Int {
  created(admin().post("/buildings", object("'name': '{name}'")))
}

pub data Person { id: Int, client: TestClient }

// The API promises that this is person 1.
pub fn first_admin() -> Person { Person { id: 1, client: admin() } }

// No scene adds this many of anything.
pub const unknown_id = 99

pub fn add_person(name: Str, building_id: Int?, role: Str = "member") -> Person {
  body = object("'name': '{name}', 'role': '{role}', 'building_id': {json.encode(building_id)}")
  id = created(admin().post("/people", body))
  Person { id, client: with_token(name, admin().post("/people/{id}/token", "").text_at("token")) }
}

// The room has one layout, "boardroom". `more` has any other members of its JSON.
pub fn add_room(
  building_id: Int,
  name: Str,
  seats: Int,
  more: Str = "'in_service': true",
  setup: Int = 0,
) -> Int {
  id = created(
    admin().post("/rooms", object("'building_id': {building_id}, 'name': '{name}', {more}"))
  )
  layout = object("'seats': {seats}, 'setup_minutes': {setup}")
  expect admin().put("/rooms/{id}/layouts/boardroom", layout).status() == 200
  id
}

pub fn add_item(building_id: Int, name: Str, kind: Str, setup: Int = 0) -> Int {
  members = "'name': '{name}', 'kind': '{kind}', 'setup_minutes': {setup}"
  created(admin().post("/items", object("'building_id': {building_id}, {members}")))
}

// A time such as "09:30" on the scene's second day, as the server writes it.
pub fn tuesday(time: Str) -> Text { "2027-03-02T{time}:00.000Z" }

pub fn moment(time: Str) -> Moment { json.decode<Moment>(json.quote(tuesday(time))) }

pub fn add_appointment(person: Person, title: Str, from: Str, to: Str) -> Reply {
  times = "'starts_at': '{tuesday(from)}', 'ends_at': '{tuesday(to)}'"
  person.client.post("/appointments", object("'title': '{title}', {times}"))
}

// The members of a request for an hour around a table.
pub fn meeting_of(required: [Int]) -> Text {
  "'required': {json.encode(required)}, 'minutes': 60, 'layout': 'boardroom'"
}

pub fn find_times(organizer: Person, meeting: Str, from: Str, to: Str) -> Reply {
  window = "\{'from': '{tuesday(from)}', 'to': '{tuesday(to)}'}"
  organizer.client.post("/searches", object("{meeting}, 'windows': [{window}]"))
}

pub fn with_screen(required: [Int]) -> Text {
  "{meeting_of(required)}, 'equipment': \{'screen': 1}"
}

pub fn add_meeting(
  organizer: Person,
  meeting: Str,
  time: Str,
  room_ids: [Int],
  title: Str = "Merger talks",
) -> Reply {
  place = "'starts_at': '{tuesday(time)}', 'room_ids': {json.encode(room_ids)}"
  organizer.client.post("/meetings", object("'title': '{title}', {meeting}, {place}"))
}

pub fn path_of(meeting: Reply) -> Text {
  expect meeting.status() == 201
  "/meetings/{meeting.text_at("id")}"
}

pub fn swap_item(client: TestClient, meeting_id: Str, item_id: Int, new_item_id: Int) -> Reply {
  items = "'item_id': {item_id}, 'new_item_id': {new_item_id}"
  client.post("/setups/swaps", object("'meeting_id': '{meeting_id}', {items}"))
}

pub fn move(person: Person, building_id: Int?) {
  body = object("'building_id': {json.encode(building_id)}")
  expect admin().patch("/people/{person.id}", body).status() == 200
}

// ## The office that most scenes share

// North has the Attic for 2 and the Hall for 10, which take 5 minutes to set, and Screens A and B,
// which take 10 and 20. South has the Cellar for 4, with a fixed screen.
//
// Ann, Bob and Dee are members in North, Cy is one in South, and Gus has no building. Fay is
// facilities staff. Only Ann needs `step_free`, which only North's rooms have.
pub data Office {
  north: Int,
  south: Int,
  attic: Int,
  hall: Int,
  cellar: Int,
  screen_a: Int,
  screen_b: Int,
  ann: Person,
  bob: Person,
  cy: Person,
  dee: Person,
  fay: Person,
  gus: Person,
}

pub fn Office.new() -> Office {
  (north, south) = (add_building("North"), add_building("South"))
  ann = add_person("ann", north)
  expect ann.client.patch("/me", `{"access_needs": ["step_free"]}`).status() == 200
  Office {
    north,
    south,
    attic: add_room(north, "Attic", 2, "'access': ['step_free']", setup: 5),
    hall: add_room(north, "Hall", 10, "'access': ['step_free']", setup: 5),
    cellar: add_room(south, "Cellar", 4, "'fixtures': \{'screen': 1}"),
    screen_a: add_item(north, "Screen A", "screen", 10),
    screen_b: add_item(north, "Screen B", "screen", 20),
    ann,
    bob: add_person("bob", north),
    cy: add_person("cy", south),
    dee: add_person("dee", north),
    fay: add_person("fay", north, "facilities"),
    gus: add_person("gus", none),
  }
}

pub fn Office.maintain(self, path: Str, members: Str) {
  expect @fay.client.patch(path, object(members)).status() == 200
}

// The members of a request for an hour with a screen, in which Ann and Bob are required.
pub fn Office.wish(self, optional: [Person] = []) -> Text {
  wish = with_screen([@ann.id, @bob.id])
  if optional.is_empty() { return wish }
  "{wish}, 'optional': {json.encode(optional.map(person => person.id))}"
}

// Bob books that from 10:00 to 11:00, and is lent Screen A.
pub fn Office.book_attic(self, optional: [Person] = []) -> Booking {
  Booking { organizer: @bob, reply: add_meeting(@bob, @wish(optional), "10:00", [@attic]) }
}

// Dee asks for half an hour in it by herself.
pub fn Office.dee_books_attic(self, time: Str) -> Reply {
  add_meeting(@dee, meeting_of([@dee.id]).replace("60", "30"), time, [@attic])
}

// A meeting, and the reply that its organizer got on booking it.
pub data Booking { organizer: Person, reply: Reply }

pub fn Booking.id(self) -> Text { @reply.text_at("id") }
pub fn Booking.path(self) -> Text { path_of(@reply) }
pub fn Booking.shown(self) -> Reply { @organizer.client.get(@path()) }

pub fn Booking.send(self, members: Str) -> Reply {
  @organizer.client.patch(@path(), object(members))
}

// Sends a change that has to succeed.
pub fn Booking.change(self, members: Str) -> Reply {
  reply = @send(members)
  expect reply.status() == 200 and reply.body == @shown().body
  reply
}

// Returns the outcome of a request that has to leave the meeting as it was.
pub fn Booking.refusal_of(self, request: fn() -> Reply) -> Text {
  was = @shown()
  reply = request()
  expect @shown().body == was.body
  outcome(reply)
}

// ## Reading replies

pub fn time_at(reply: Reply, path: Str) -> Text { reply.text_at(path)[11..16] }

// Describes a meeting's holds, as in "Attic 09:50, Screen A 09:50, until 11:00".
pub fn holds(meeting: Reply) -> Text {
  var text = ""
  for i in 0..meeting.int_at("rooms.size") {
    room = "rooms.{i}"
    expect meeting.text_at("{room}.ends_at") == meeting.text_at("ends_at")
    text += "{meeting.text_at("{room}.room_name")} {time_at(meeting, "{room}.held_from")}, "
    for j in 0..meeting.int_at("{room}.wheel_in.size") {
      item = "{room}.wheel_in.{j}"
      text += "{meeting.text_at("{item}.name")} {time_at(meeting, "{item}.held_from")}, "
    }
  }

  "{text}until {time_at(meeting, "ends_at")}"
}

// Describes the person's Tuesday, as in "10:00 to 11:00, 14:00 to 15:00".
pub fn busy_times(person: Person) -> Text {
  day = person.client.get("/people/{person.id}/busy?from={tuesday("00:00")}&to={tuesday("23:00")}")
  List
    .filled_by(
      day.int_at("busy.size"),
      i => "{time_at(day, "busy.{i}.starts_at")} to {time_at(day, "busy.{i}.ends_at")}",
    )
    .join(", ")
}

// The status, and for a conflict its code too.
pub fn outcome(reply: Reply) -> Text {
  if reply.status() == 409 { "409 {reply.text_at("code")}" } else { "{reply.status()}" }
}

// Checks the first room of the organizer's first meeting, as they and staff are shown it.
pub fn expect_problems(organizer: Person, expected: Str) {
  id = organizer.client.get("/meetings").text_at("items.0.id")
  expect organizer.client.get("/meetings/{id}").json_at("rooms.0.problems") == expected
  expect admin().get("/setups").json_at("items.0.problems")
    == if expected == `["access_needs_unmet"]` { "[]" } else { expected }
}

// ## Waiting

pub fn wait_until(time: Str) { wait(moment(time) - Clock.now()) }

// Keeps the `slow` request waiting, in the middle of its transaction, for another that has run the
// `statements`. That one commits after `meanwhile`, which is told how many rows they affected.
pub fn held_up(statements: [Sql], slow: concurrent fn() -> Reply, meanwhile: fn(Int)) -> Reply {
  with db.Pool = db.new_pool(), db.Db = test_db.of_scene() {
    (_, reply) = tasks.all(
      () => db.transaction_no_retry(tx => {
        var affected = 0
        for statement in statements { affected += tx.execute_and_count(db.unchecked(statement)) }
        expect comes_to_block_another(edit tx)
        meanwhile(affected)
      }),
      () => {
        wait(1s)
        slow()
      },
    )
    reply
  }
}

// A transaction can't sleep, so this keeps asking.
fn comes_to_block_another(edit tx: Tx) -> Bool {
  for _ in 0..2_000 {
    waiter = tx.one<Int>("""
      select 1 from pg_locks
      where not granted and pg_backend_pid() = any(pg_blocking_pids(pid)) limit 1
      """)
    if waiter is not none { return true }
  }

  false
}
