// Who is calling, and which rows they may reach. A statement takes each table from one of these
// functions, so a handler can't forget whose rows it may see.

import error
import json { AsText, Json }
import keys
import sql { Row }
import uuid { Uuid }
import server/auth
import server/db { Tx }
import server/http
import server/row_ids { Id }
import server/tables
import server/verbs
import ./fields { Equipment, Tag }
import ./problems { Problem, Roomless }
import ./timeline { Span }

// ## Callers

// In order of rank, since the library knows a role by its number.
pub type Role = member | facilities | admin
pub Role is Json
pub Role is Row

// Who signed in, and with which stored token. ADMIN_TOKEN isn't stored, so it has no hash.
pub type Bearer { id: Int, token_hash: [u8; 32]? }

pub type Router = http.Router<Bearer>

// The first migration adds this person, who is an admin, and signs in by ADMIN_TOKEN alone. So
// this id is all that it takes to recognize them.
pub const first_admin = 1

data TokenOwner is Row { id: Int, role: Role }

// The admin's token is a setting. Every other is stored, as its hash.
pub fn sign_in(request: http.SignInRequest, admin_token: keys.Key) -> auth.SignIn<Bearer> {
  proof = auth.verify_key("ADMIN_TOKEN", request.bearer(), admin_token) catch e {
    return auth.key_unavailable(e)
  }

  if proof is not none {
    admin = Bearer { id: first_admin, token_hash: none }
    return auth.by_proof_lookup_with_id(proof, _ => :found(admin, Int(Role.admin)), account_of)
  }

  auth.by_hash_with_id(request.bearer(), find_bearer, account_of)
}

fn find_bearer(take hash: [u8; 32]) -> auth.LookupResult<Bearer> {
  owner = People.whole().find_by_token<TokenOwner>("token_hash", hash) else return :unknown
  if owner.id == first_admin { return :unknown }  // An older build may have stored one for them.
  :found(Bearer { id: owner.id, token_hash: hash }, Int(owner.role))
}

fn account_of(bearer: Bearer) -> Text { "{bearer.id}" }

// Someone whose token still works, and whose role is still at least `least`.
pub check Caller<least> { pub readonly id: Int, is_admin: Bool }

pub type Member = Caller<0>
pub type Facilities = Caller<1>
pub type Admin = Caller<2>
expect Role.all == [:member, :facilities, :admin]

// A request signs in when its headers arrive, and its sender can delay the rest. So the token and
// the role are read again here, which for a change or a query is in the handler's own transaction.
pub Caller<least> is verbs.Caller<Bearer> {
  checks = ["token", "role"]
  role = least

  fn admit(take by: http.SignedIn<Bearer>, _: (), edit tx: Tx) -> Caller<least> {
    (id, hash) = (by.id.id, by.id.token_hash)
    if id == first_admin { return Caller { id, is_admin: true } }
    now = tx.one<Role>("select role from {people()} where id = {id} and token_hash = {hash}")
      else fail error.new(401)
    if Int(now) < least { fail error.forbidden() }
    Caller { id, is_admin: now == :admin }
  }
}

// Whose word a change is saved on. The compiler requires one of every route that saves.
pub type SignOff { person_id: Int? }

pub type Signed<R> = http.Noted<SignOff, R>

// Nobody can take away the rights of ADMIN_TOKEN, so its changes have nobody to lock.
pub fn Caller.sign_off<least, R>(self, take reply: R) -> Signed<R> {
  person_id = if @id == first_admin { none } else { @id }
  http.Noted { note: SignOff { person_id }, reply }
}

// `admit` saw the caller's row as it was when the transaction began. Locking it fails if it has
// changed since, so the transaction runs again, and `admit` sees that. Once it's locked, an admin's
// change to it waits for the commit.
//
// It's locked last, so that an admin never waits for a slow change. The lock isn't a shared one,
// since a stream of those could keep an admin waiting for ever.
pub SignOff is db.Recorded {
  fn record(take self, edit tx: Tx) {
    if @person_id is some(id) { _ = tx.find_for_update<TokenOwner>(People.rows(), id) }
  }
}

// Rows that the caller may change.
type Editable<T> = sql.Writable<T, sql.Everyone>

// ## People

pub type People {}
People is tables.Shared { name = "person" }

pub People is row_ids.Table {
  Key = Int
  fn column() -> row_ids.Column { People.whole().ids_in("id") }
}

pub fn own_profile(caller: Member) -> Editable<People> { People.rows().where("id = {caller.id}") }

pub fn people() -> sql.Rows<People> { People.rows().read_only() }
pub fn people_for(_: Admin) -> Editable<People> { People.rows() }

// ## What facilities staff maintain, and everyone may read

pub type Buildings {}
Buildings is tables.Shared { name = "building" }

pub Buildings is row_ids.Table {
  Key = Int
  fn column() -> row_ids.Column { Buildings.whole().ids_in("id") }
}

pub fn buildings() -> sql.Rows<Buildings> { Buildings.rows().read_only() }
pub fn buildings_for(_: Facilities) -> Editable<Buildings> { Buildings.rows() }

pub type Rooms {}

Rooms is tables.Shared {
  name = "room"
  fixed = ["building_id"]
}

pub Rooms is row_ids.Table {
  Key = Int
  fn column() -> row_ids.Column { Rooms.whole().ids_in("id") }
}

pub fn rooms() -> sql.Rows<Rooms> { Rooms.rows().read_only() }
pub fn rooms_for(_: Facilities) -> Editable<Rooms> { Rooms.rows() }

pub type Layouts {}
Layouts is tables.Shared { name = "layout" }

pub fn layouts() -> sql.Rows<Layouts> { Layouts.rows().read_only() }
pub fn layouts_for(_: Facilities) -> Editable<Layouts> { Layouts.rows() }

pub type Items {}
Items is tables.Shared { name = "item" }

pub Items is row_ids.Table {
  Key = Int
  fn column() -> row_ids.Column { Items.whole().ids_in("id") }
}

pub fn items() -> sql.Rows<Items> { Items.rows().read_only() }
pub fn items_for(_: Facilities) -> Editable<Items> { Items.rows() }

// ## Calendars

pub type Appointments {}
Appointments is tables.Shared { name = "appointment" }

pub Appointments is row_ids.Table {
  Key = Uuid
  fn column() -> row_ids.Column { Appointments.whole().ids_in("id") }
}

pub fn own_appointments(caller: Member) -> Editable<Appointments> {
  Appointments.rows().restrict_to("person_id = {caller.id}")
}

// A time when a person, a room or an item is taken. It's all that this module gives out about
// somebody else's calendar.
pub data Busy is Row { id: Int, starts_at: Moment, ends_at: Moment }

// These three leave out the meeting that's being replaced, and nothing that overlaps it.
pub fn busy_people(replacing: OwnMeeting?) -> sql.Rows<Busy> {
  """
    select person_id as id, starts_at, ends_at from {Appointments.rows()}
    union all select person_id, starts_at, ends_at from {Attendees.rows()}
      where meeting_id is distinct from {replacing?.id}
    """
}

pub fn busy_rooms(replacing: OwnMeeting?) -> sql.Rows<Busy> {
  """
    select room_id as id, held_from as starts_at, ends_at from {RoomHolds.rows()}
    where meeting_id is distinct from {replacing?.id}
    """
}

pub fn busy_items(replacing: OwnMeeting?) -> sql.Rows<Busy> {
  """
    select item_id as id, held_from as starts_at, ends_at from {ItemHolds.rows()}
    where meeting_id is distinct from {replacing?.id}
    """
}

// ## Meetings

pub type Meetings {}
Meetings is tables.Shared { name = "meeting" }

pub Meetings is row_ids.Table {
  Key = Uuid
  fn column() -> row_ids.Column { Meetings.whole().ids_in("id") }
}

pub type Attendees {}
Attendees is tables.Shared { name = "attendee" }

pub type RoomHolds {}
RoomHolds is tables.Shared { name = "room_hold" }

pub type ItemHolds {}
ItemHolds is tables.Shared { name = "item_hold" }

pub fn organized_meetings(caller: Member) -> Editable<Meetings> {
  Meetings.rows().restrict_to("organizer_id = {caller.id}")
}

// Facilities staff get no more than members, since seeing who became free would tell who attended.
pub fn meetings_to_cancel(caller: Member) -> Editable<Meetings> {
  if caller.is_admin { Meetings.rows() } else { organized_meetings(caller) }
}

pub fn own_attendance(caller: Member) -> Editable<Attendees> {
  Attendees.rows().where("person_id = {caller.id}")
}

pub fn visible_meetings(caller: Member) -> sql.Rows<Meetings> {
  Meetings.rows()
    .where_any([
      "organizer_id = {caller.id}",
      "id in (select attendee.meeting_id from {own_attendance(caller)})",
    ])
    .read_only()
}

// Keeps the rows of this meeting, or none of them if the caller can't see it.
fn of_visible_meeting<T: sql.Named>(rows: sql.Rows<T>, caller: Member, id: Uuid) -> sql.Rows<T> {
  visible = visible_meetings(caller).where("id = {id}")
  rows.where("meeting_id = (select meeting.id from {visible})")
}

pub fn attendees_of_meeting(caller: Member, id: Uuid) -> sql.Rows<Attendees> {
  of_visible_meeting(Attendees.rows().read_only(), caller, id)
}

// A meeting that the caller organizes. Only `own_meeting` makes one, since anyone else who could
// set a meeting aside would learn who attends it.
pub check OwnMeeting { pub readonly id: Uuid, pub readonly span: Span }

data Scheduled is Row { organizer_id: Int, starts_at: Moment, ends_at: Moment }

pub fn own_meeting(edit tx: Tx, caller: Member, id: Uuid) -> OwnMeeting {
  found = error.found(tx.one<Scheduled>("select * from {visible_meetings(caller)} where id = {id}"))
  if found.organizer_id != caller.id {
    fail error.forbidden("only its organizer can change a meeting")
  }

  OwnMeeting { id, span: Span { starts_at: found.starts_at, ends_at: found.ends_at } }
}

pub fn OwnMeeting.row(self) -> sql.Rows<Meetings> {
  Meetings.rows().where("id = {@id}").read_only()
}

pub fn OwnMeeting.attendees(self) -> sql.Rows<Attendees> {
  Attendees.rows().where("meeting_id = {@id}").read_only()
}

pub fn OwnMeeting.room_holds(self) -> sql.Rows<RoomHolds> {
  RoomHolds.rows().where("meeting_id = {@id}").read_only()
}

pub fn OwnMeeting.item_holds(self) -> sql.Rows<ItemHolds> {
  ItemHolds.rows().where("meeting_id = {@id}").read_only()
}

// package.stet says which modules may call the rest of these.
pub fn attendees_to_add() -> Editable<Attendees> { Attendees.rows() }
pub fn room_holds_to_add() -> Editable<RoomHolds> { RoomHolds.rows() }
pub fn item_holds_to_add() -> Editable<ItemHolds> { ItemHolds.rows() }

// A change reaches no other meeting's rows.
pub fn meeting_to_change(meeting: OwnMeeting) -> Editable<Meetings> {
  Meetings.rows().restrict_to("id = {meeting.id}")
}

pub fn attendees_to_change(meeting: OwnMeeting) -> Editable<Attendees> {
  Attendees.rows().restrict_to("meeting_id = {meeting.id}")
}

pub fn room_holds_to_change(meeting: OwnMeeting) -> Editable<RoomHolds> {
  RoomHolds.rows().restrict_to("meeting_id = {meeting.id}")
}

pub fn item_holds_to_change(meeting: OwnMeeting) -> Editable<ItemHolds> {
  ItemHolds.rows().restrict_to("meeting_id = {meeting.id}")
}

// ## Setups and problems

// A row for each booked room. It leaves out the meeting's title, its organizer and who attends.
pub data Setup is Json, Row {
  meeting_id: Uuid,
  room_id: Id<Rooms>,
  room_name: Text,
  building_id: Int,
  held_from: Moment,
  starts_at: Moment,
  ends_at: Moment,
  headcount: Size,
  layout: Tag,
  equipment: AsText<Equipment>,
  wheel_in: AsText<List<LentItem>>,
  problems: List<Problem>,
}

pub data LentItem is Json { id: Id<Items>, name: Text, kind: Tag, held_from: Moment }

// problems.stet works from these rows, and only the functions below give out what it finds.
fn all_bookings() -> problems.Bookings {
  problems.Bookings {
    meetings: Meetings.rows().read_only(),
    attendees: Attendees.rows().read_only(),
    room_holds: RoomHolds.rows().read_only(),
    item_holds: ItemHolds.rows().read_only(),
  }
}

// Whether a room meets its people's needs depends on who they are. So `with_needs` is only for
// those who may know who attends.
pub fn setups_for(_: Facilities) -> sql.Rows<Setup> { all_bookings().setups(with_needs: false) }

pub fn setups_of_meeting(caller: Member, id: Uuid) -> sql.Rows<Setup> {
  of_visible_meeting(all_bookings().setups(with_needs: true), caller, id)
}

pub fn roomless_of_meeting(caller: Member, id: Uuid) -> sql.Rows<Roomless> {
  of_visible_meeting(all_bookings().roomless(), caller, id)
}

pub fn meetings_with_problems(caller: Member) -> sql.Rows<Meetings> {
  visible_meetings(caller).where(all_bookings().has_problems())
}

// ## Swapping an item

// An item on a meeting's list to wheel in. It tells staff nothing that the room's setup doesn't.
pub data ListedItem is Row {
  meeting_id: Uuid,
  room_id: Int,
  item_id: Int,
  kind: Tag,
  room_building_id: Int,
  room_held_from: Moment,
  starts_at: Moment,
  ends_at: Moment,
}

pub fn listed_items(_: Facilities) -> sql.Rows<ListedItem> {
  """
    select meeting_id, room_id, item_id, item.kind, room.building_id as room_building_id,
      room_hold.held_from as room_held_from, meeting.starts_at, meeting.ends_at
    from {ItemHolds.rows()}
      join {RoomHolds.rows()} using (meeting_id, room_id)
      join {Meetings.rows()} on meeting.id = meeting_id
      join {rooms()} on room.id = room_id
      join {items()} on item.id = item_id
    """
}

// A swap reaches only these two rows. package.stet lets only swapping.stet have them.
pub fn room_hold_to_swap(_: Facilities, listed: ListedItem) -> Editable<RoomHolds> {
  RoomHolds.rows().restrict_to("meeting_id = {listed.meeting_id} and room_id = {listed.room_id}")
}

pub fn item_hold_to_swap(_: Facilities, listed: ListedItem) -> Editable<ItemHolds> {
  ItemHolds.rows()
    .restrict_to("meeting_id = {listed.meeting_id} and room_id = {listed.room_id}")
    .where("item_id = {listed.item_id}")
}
