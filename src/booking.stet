// Books a meeting with all of its rooms and items, or else does nothing.
import format { Flat }
import json { AsText, Json }
import sql { Row }
import uuid { Uuid }
import server/db { Tx }
import server/row
import ./access { Member, OwnMeeting }
import ./fields { Name, Time }
import ./finder { Attendee, Offer }
import ./placement { Slot }
import ./planning { Ids }
import ./refusals
import ./timeline { Span }

pub data NewMeeting is Json {
  title: Name,
  starts_at: Time,
  room_ids: Ids,
  meeting: Flat<planning.Request>,
}

fn NewMeeting.span(self) -> Span {
  Span { starts_at: @starts_at, ends_at: @starts_at + @meeting.value.length() }
}

// Returns the meeting's id. Nothing that a search said is trusted, since it may be out of date.
pub fn book(edit tx: Tx, organizer: Member, new: NewMeeting) -> Uuid {
  // The finder is asked about the organizer's time and rooms, with that time's calendars.
  claim before finder.Finder.offer_in(_, room_ids, slot) {
    room_ids == new.room_ids
      and slot.span.starts_at == new.starts_at
      and slot.span.ends_at == new.starts_at + 1m * new.meeting.value.minutes
      and planning.load(period: slot.span) returned _
  }

  claim before hold(_, _, held) {
    any finder.Finder.offer_in(_, _, _) returned accepted { held == accepted }
  }

  (request, span) = (new.meeting.value, new.span())
  planner = planning.load(edit tx, request, span, replacing: none).finder(request)
  offer = planner.offer_in(new.room_ids, Slot { span, now: Clock.now() }) catch refusal {
    fail refusals.explain(refusal)
  }

  meeting_id = row.required(tx.execute_one<Uuid>("""
    insert into {access.organized_meetings(organizer)}
      (organizer_id, title, starts_at, ends_at, layout, equipment)
    values ({organizer.id}, {new.title}, {span.starts_at}, {span.ends_at},
      {request.layout}, {AsText(request.equipment)})
    returning id
    """))

  invite(edit tx, meeting_id, planner.attendees, span)
  hold(edit tx, meeting_id, offer)
  meeting_id
}

// Books `new` in the meeting's place, under the same id.
pub fn rebook(edit tx: Tx, meeting: OwnMeeting, were_required: [Int], new: NewMeeting) {
  claim before planning.Facts.excusing(_, excused, was, wanted) {
    excused == were_required and was == meeting.span and wanted == new.span()
  }

  claim before finder.Finder.offer_in(_, room_ids, slot) {
    room_ids == new.room_ids
      and slot.span.starts_at == new.starts_at
      and slot.span.ends_at == new.starts_at + 1m * new.meeting.value.minutes
      and planning.load(period: slot.span) returned _
  }

  claim before hold(_, _, held) {
    any finder.Finder.offer_in(_, _, _) returned accepted { held == accepted }
  }

  (request, span) = (new.meeting.value, new.span())
  replacing = planning.check_replaceable(meeting, Clock.now())
  planner = planning.load(edit tx, request, span, replacing)
    .excusing(were_required, meeting.span, span)
    .finder(request)
  offer = planner.offer_in(new.room_ids, Slot { span, now: Clock.now() }) catch refusal {
    fail refusals.explain(refusal)
  }

  tx.execute("""
    update {access.meeting_to_change(meeting)}
    set title = {new.title}, starts_at = {span.starts_at}, ends_at = {span.ends_at},
      layout = {request.layout}, equipment = {AsText(request.equipment)}
    """)

  // Others see the old rows until the new ones are committed. Items' holds go with their room's.
  tx.execute("delete from {access.attendees_to_change(meeting)}")
  tx.execute("delete from {access.room_holds_to_change(meeting)}")
  invite(edit tx, meeting.id, planner.attendees, span)
  hold(edit tx, meeting.id, offer)
}

pub fn rename(edit tx: Tx, meeting: OwnMeeting, title: Name) {
  tx.execute("update {access.meeting_to_change(meeting)} set title = {title}")
}

data AttendeeRow is Row {
  meeting_id: Uuid,
  person_id: Int,
  is_required: Bool,
  starts_at: Moment,
  ends_at: Moment,
}

fn invite(edit tx: Tx, meeting_id: Uuid, people: [Attendee], span: Span) {
  attendees = people.map(person => AttendeeRow {
    meeting_id,
    person_id: person.id,
    is_required: person.is_required,
    starts_at: span.starts_at,
    ends_at: span.ends_at,
  })

  // As in `hold`, "do nothing" has the loser of a race run again, and so learn who's busy.
  added = tx.insert_all(access.attendees_to_add(), attendees, on_conflict: "do nothing")
  if added != attendees.size { panic("an offer clashes with a calendar that it was shown") }
}

data RoomHold is Row { meeting_id: Uuid, room_id: Int, held_from: Moment, ends_at: Moment }

data ItemHold is Row {
  meeting_id: Uuid,
  room_id: Int,
  item_id: Int,
  held_from: Moment,
  ends_at: Moment,
}

fn hold(edit tx: Tx, meeting_id: Uuid, offer: Offer) {
  ends_at = offer.span.ends_at
  var rooms = List<RoomHold>(), items = List<ItemHold>()
  for placed in offer.placements {
    room_id = placed.room_id
    rooms.push(RoomHold { meeting_id, room_id, held_from: placed.held_from, ends_at })
    for loan in placed.loans {
      items.push(ItemHold {
        meeting_id,
        room_id,
        item_id: loan.item_id,
        held_from: loan.held_from,
        ends_at,
      })
    }
  }

  // Two bookings at once may pick the same item while another is free. With "do nothing", Postgres
  // reports that as a conflict between transactions, so the loser runs again and picks the other.
  added = tx.insert_all(access.room_holds_to_add(), rooms, on_conflict: "do nothing")
    + tx.insert_all(access.item_holds_to_add(), items, on_conflict: "do nothing")
  if added != rooms.size + items.size { panic("an offer clashes with a hold that it was shown") }
}
