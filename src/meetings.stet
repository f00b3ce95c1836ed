// The routes for booked meetings. To anyone but its organizer and attendees, a meeting gets 404,
// except that an admin may cancel it.
import error
import format { Flat }
import json { Json }
import sql { Row }
import uuid { Uuid }
import server/db { Page, Tx }
import server/http { Created, Later }
import server/row_ids { Id }
import server/verbs { Verbs }
import ./access { Meetings, Member, Setup, Signed }
import ./booking { NewMeeting }
import ./changes { Change }
import ./fields { Paging, Since }
import ./setups

pub fn add_routes(edit router: access.Router) {
  router.query("GET /meetings", list_meetings)
  router.query("GET /meetings/:id", show_meeting)
  router.change("DELETE /meetings/:id", cancel)
  router.change("DELETE /meetings/:id/attendance", decline)

  // As with a search, several bookings at once may need more than the usual share of CPU.
  router.with(http.Options { cpu: 1s, time_limit: 30s }, group => {
    group.change("POST /meetings", create_meeting)
  })

  // A change can be twice the work of a booking, and whatever could be booked has to be changeable.
  router.with(http.Options { cpu: 1s, time_limit: 2m }, group => {
    group.change("PATCH /meetings/:id", change_meeting)
  })
}

data Summary is Json, Row {
  id: Id<Meetings>,
  title: Text,
  organizer_id: Int,
  starts_at: Moment,
  ends_at: Moment,
}

data Listing is Json { summary: Flat<Summary>, has_problems: Bool }

// Finding problems is costly, so it's only done for the meetings that will be shown.
fn with_marks(edit tx: Tx, caller: Member, summaries: [Summary]) -> List<Listing> {
  ids = summaries.map(summary => summary.id.value)
  marked =
    tx.all<Uuid>("select id from {access.meetings_with_problems(caller)} where id = any({ids})")
  summaries.map(summary => Listing {
    summary: Flat(summary),
    has_problems: marked.has(summary.id.value),
  })
}

fn list_meetings(caller: Member, edit tx: Tx, since: Since, paging: Paging) -> Page<Listing> {
  rows = access.visible_meetings(caller).where("ends_at > {since.time()}")
  page = tx.page<Summary>(rows, "starts_at, id", paging.page())
  Page { items: with_marks(edit tx, caller, page.items), next: page.next }
}

data Meeting is Json {
  listing: Flat<Listing>,
  required: List<Int>,
  optional: List<Int>,
  rooms: List<Setup>,
  without_room: List<Int>,
}

data Invitation is Row { person_id: Int, is_required: Bool }

fn show_meeting(caller: Member, edit tx: Tx, id: Uuid) -> Meeting {
  summary = error.found(tx.find<Summary>(access.visible_meetings(caller), Id<Meetings>(id)))
  invitations =
    tx.all<Invitation>("select * from {access.attendees_of_meeting(caller, id)} order by person_id")
  Meeting {
    listing: Flat(with_marks(edit tx, caller, [summary])[0]),
    required: invitations.filter(one => one.is_required).map(one => one.person_id),
    optional: invitations.filter(one => not one.is_required).map(one => one.person_id),
    rooms: setups.of_meeting(edit tx, caller, id),
    without_room: tx.all<Int>(
      "select person_id from {access.roomless_of_meeting(caller, id)} roomless order by person_id"
    ),
  }
}

fn create_meeting(caller: Member, edit tx: Tx, new: NewMeeting) -> Signed<Created<Meeting>> {
  id = booking.book(edit tx, caller, new)
  caller.sign_off(Created(show_meeting(caller, edit tx, id)))
}

fn change_meeting(caller: Member, edit tx: Tx, id: Uuid, change: Later<Change>) -> Signed<Meeting> {
  meeting = access.own_meeting(edit tx, caller, id)
  changes.apply(edit tx, caller, meeting, change.read())
  caller.sign_off(show_meeting(caller, edit tx, id))
}

// Its attendees and holds are deleted with it.
fn cancel(caller: Member, edit tx: Tx, id: Uuid) -> Signed<()> {
  deleted = tx.execute_one<Uuid>(
    "delete from {access.meetings_to_cancel(caller)} where id = {id} returning id"
  )
  if deleted is none {
    _ = error.found(tx.find<Summary>(access.visible_meetings(caller), Id<Meetings>(id)))
    fail error.forbidden("only its organizer or an admin can cancel a meeting")
  }

  caller.sign_off(())
}

fn decline(caller: Member, edit tx: Tx, id: Uuid) -> Signed<()> {
  tx.must_change("delete from {access.own_attendance(caller)} where meeting_id = {id}")
  caller.sign_off(())
}
