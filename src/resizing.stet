// Gives a meeting another length. It keeps its start, its rooms and its items.
import error
import sql { Row }
import server/db { Tx }
import ./access { Busy, OwnMeeting }
import ./calendars
import ./finder { Refusal }
import ./planning { Minutes }
import ./refusals
import ./timeline { Span, Timeline }

// Only the end moves, so this works even while the meeting is under way.
pub fn resize(edit tx: Tx, meeting: OwnMeeting, minutes: Minutes) {
  claim before Availability.approve(_, was, ends_at, _) {
    was == meeting.span
      and ends_at == was.starts_at + 1m * minutes
      and any load_availability(_, _, period) returned _ {
        period.starts_at <= was.ends_at and ends_at <= period.ends_at
      }
  }

  claim before set_end(_, _, saved) { Availability.approve(ends_at: saved) returned _ }

  span = Span { ..meeting.span, ends_at: meeting.span.starts_at + 1m * minutes }
  availability = load_availability(edit tx, meeting, span)
  availability.approve(meeting.span, span.ends_at, Clock.now()) catch refusal {
    fail refusals.explain(refusal)
  }

  set_end(edit tx, meeting, span.ends_at)
}

// ## Deciding

// One of the meeting's rooms, or an item that's lent to that room.
data RoomOrItem { room_id: Int, in_service: Bool, holds: Timeline }

// When the meeting's required people, rooms and items are free, if it's left out itself.
data Availability { required: List<Timeline>, rooms_and_items: List<RoomOrItem> }

spec fn Availability.people_are_free(self, span: Span) -> Bool {
  every calendar in @required { timeline.is_clear(calendar.busy, span) }
}

spec fn Availability.nothing_is_held(self, span: Span) -> Bool {
  every one in @rooms_and_items { timeline.is_clear(one.holds.busy, span) }
}

fn Availability.approve(self, was: Span, ends_at: Moment, now: Moment) {
  claim (fails :too_late) == (was.ends_at <= now or ends_at <= now)
  claim if now < ends_at <= was.ends_at { succeeds }
  claim every added: Span {
    if now < was.ends_at and added.starts_at == was.ends_at and added.ends_at == ends_at {
      (fails :person_busy) == not @people_are_free(added)
        and succeeds
          == (@people_are_free(added)
            and @nothing_is_held(added)
            and every one in @rooms_and_items { one.in_service })
    }
  }

  // Whenever its setup began, a meeting that clashed with nothing still clashes with nothing.
  claim every before: Span, after: Span {
    if succeeds
        and before.starts_at == after.starts_at
        and before.ends_at == was.ends_at
        and after.ends_at == ends_at {
      every one in @rooms_and_items {
        if timeline.is_clear(one.holds.busy, before) { timeline.is_clear(one.holds.busy, after) }
      }
    }
  }

  if min(was.ends_at, ends_at) <= now { fail Refusal.too_late }
  if ends_at <= was.ends_at { return }

  extra = Span { starts_at: was.ends_at, ends_at }
  if not @required.all(calendar => calendar.is_free(extra)) { fail Refusal.person_busy }
  if @rooms_and_items.first_where(one => not one.in_service or not one.holds.is_free(extra))
      is some(lost) {
    fail Refusal.unavailable(room_id: lost.room_id)
  }
}

// ## Loading and saving

data RoomOrItemRow is Row { id: Int, room_id: Int, in_service: Bool }

// The result is only good for times inside `period`.
fn load_availability(edit tx: Tx, meeting: OwnMeeting, period: Span) -> Availability {
  claim before calendars.load(_, _, _, loaded) { loaded == period }

  required = tx.all<Int>("select person_id from {meeting.attendees()} where is_required")
  busy = calendars.load(edit tx, access.busy_people(meeting), required, period)
  its_rooms = tx.all<RoomOrItemRow>("""
    select id, room_id, in_service from {meeting.room_holds()} join {access.rooms()} on id = room_id
    order by id
    """)
  its_items = tx.all<RoomOrItemRow>("""
    select id, room_id, in_service from {meeting.item_holds()} join {access.items()} on id = item_id
    order by id
    """)
  Availability {
    required: required.map(id => busy.of(id)),
    rooms_and_items: with_holds(edit tx, its_rooms, access.busy_rooms(meeting), period)
      + with_holds(edit tx, its_items, access.busy_items(meeting), period),
  }
}

fn with_holds(
  edit tx: Tx,
  found: [RoomOrItemRow],
  busy: sql.Rows<Busy>,
  period: Span,
) -> List<RoomOrItem> {
  holds = calendars.load(edit tx, busy, found.map(one => one.id), period)
  found.map(one => RoomOrItem {
    room_id: one.room_id,
    in_service: one.in_service,
    holds: holds.of(one.id),
  })
}

fn set_end(edit tx: Tx, meeting: OwnMeeting, ends_at: Moment) {
  tx.execute("update {access.meeting_to_change(meeting)} set ends_at = {ends_at}")

  {
    _ = tx.try_execute("update {access.attendees_to_change(meeting)} set ends_at = {ends_at}")
    _ = tx.try_execute("update {access.room_holds_to_change(meeting)} set ends_at = {ends_at}")
    _ = tx.try_execute("update {access.item_holds_to_change(meeting)} set ends_at = {ends_at}")
  } catch e {
    fail refusals.explain_clash(
      e,
      if_held: error.conflict("one of its rooms or items has just been taken", code: "unavailable"),
    )
  }
}
