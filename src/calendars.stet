// People keep their own appointments. Others can only ask when they're busy.
import error
import json { Json }
import sql { Row }
import uuid { Uuid }
import server/db { Page, Tx }
import server/http { Created }
import server/row
import server/row_ids { Id }
import server/verbs { Verbs }
import ./access { Appointments, Busy, Member, Signed }
import ./fields { Name, Paging, Since, Time }
import ./timeline { Span, Timeline }

pub fn add_routes(edit router: access.Router) {
  router.read("GET /appointments", list_appointments)
  router.change("POST /appointments", create_appointment)
  router.change("DELETE /appointments/:id", remove_appointment)
  router.query("GET /people/:id/busy", show_busy)
}

data Appointment is Json, Row {
  id: Id<Appointments>,
  title: Text,
  starts_at: Moment,
  ends_at: Moment,
}

fn list_appointments(caller: Member, since: Since, paging: Paging) -> Page<Appointment> {
  rows = access.own_appointments(caller).where("ends_at > {since.time()}")
  db.page<Appointment>(rows, "starts_at, id", paging.page())
}

data NewAppointment is Json { title: Name, starts_at: Time, ends_at: Time }

fn create_appointment(
  caller: Member,
  edit tx: Tx,
  new: NewAppointment,
) -> Signed<Created<Appointment>> {
  error.check(new.starts_at < new.ends_at, "an appointment has to end after it starts")
  added = tx.execute_one<Appointment>("""
    insert into {access.own_appointments(caller)} (person_id, title, starts_at, ends_at)
    values ({caller.id}, {new.title}, {new.starts_at}, {new.ends_at}) returning *
    """)
  caller.sign_off(Created(row.required(added)))
}

fn remove_appointment(caller: Member, edit tx: Tx, id: Uuid) -> Signed<()> {
  tx.must_change("delete from {access.own_appointments(caller)} where id = {id}")
  caller.sign_off(())
}

pub data Window is Json, http.Query { from: Time, to: Time }

pub fn Window.span(self) -> Span {
  if @from >= @to { fail error.bad_request("`to` has to be after `from`") }
  Span { starts_at: @from, ends_at: @to }
}

data BusyTimes is Json { busy: List<Span> }

fn show_busy(_: Member, edit tx: Tx, id: Int, window: Window) -> BusyTimes {
  _ = error.found(tx.one<Int>("select id from {access.people()} where id = {id}"))
  rows = access.busy_people(replacing: none)
  BusyTimes { busy: load(edit tx, rows, [id], window.span()).of(id).busy }
}

// ## Reading calendars

// The busy times of several people, rooms or items during one period. `load` is the only way to
// read a calendar.
pub type Calendars { by_id: Map<Int, Timeline> }

pub fn Calendars.of(self, id: Int) -> Timeline { @by_id.get(id) else panic("it was loaded") }

// A month can have millions of busy times. Reading a few calendars at a time keeps their rows from
// all being in memory at once, and lets other requests run in between.
const batch_size = 100

pub fn load(edit tx: Tx, rows: sql.Rows<Busy>, ids: [Int], period: Span) -> Calendars {
  claim before load_batch(_, _, _, loaded) { loaded == period }
  claim before busy_during(_, shown) { shown == period }

  var by_id = Map<Int, Timeline>()
  for batch in ids.chunks(batch_size) {
    spans = load_batch(edit tx, rows, batch, period)
    for id in batch { by_id[id] = busy_during(spans.get(id) else [], period) }
  }

  Calendars { by_id }
}

fn load_batch(edit tx: Tx, rows: sql.Rows<Busy>, ids: [Int], period: Span) -> Map<Int, List<Span>> {
  found = tx.all<Busy>("""
    select * from {rows} busy
    where id = any({ids}) and ends_at > {period.starts_at} and starts_at < {period.ends_at}
    """)

  var spans = Map<Int, List<Span>>()
  for busy in found {
    spans.get_or_insert(busy.id, []).push(Span { starts_at: busy.starts_at, ends_at: busy.ends_at })
  }

  spans
}

// This is exact inside the period, and says nothing about other times, where it would show the ends
// of whichever spans happened to be loaded.
fn busy_during(spans: [Span], period: Span) -> Timeline {
  claim every span in result.busy { timeline.is_inside(span, period) }
  claim timeline.agree(result.busy, spans, period)

  Timeline.of(spans).during(period)
}

// Two calendars that are busy at the same times in a period read the same, however that time is
// split up, and whatever lies outside it.
pub proof fn split_is_hidden(a: [Span], b: [Span], period: Span) {
  require timeline.agree(a, b, period)

  claim busy_during(a, period).busy == busy_during(b, period).busy

  timeline.has_one_form(busy_during(a, period), busy_during(b, period), period)
}
