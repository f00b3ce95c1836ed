// Books or rebooks a meeting with all of its rooms and items, or else does nothing.
import format { Flat }
import json { AsText, Json }
import sql { Row }
import uuid { Uuid }
import server/db { Tx }
import server/row
import ./access { Member, OwnMeeting }
import ./fields { Name, Time }
import ./finder { Attendee, Offer }
import ./placement { Slot }
import ./planning { Ids }
import ./refusals
import ./timeline { Span }

pub data NewMeeting is Json {
  title: Name,
  starts_at: Time,
  room_ids: Ids,
  request: Flat<planning.Request>,
}

fn NewMeeting.span(self) -> Span {
  Span { starts_at: @starts_at, ends_at: @starts_at + @request.value.length() }
}

// The meeting that a rebooking replaces, and who was required in it.
pub data Previous { meeting: OwnMeeting, required: List<Int> }

// Returns the meeting's id, which a rebooking keeps. Nothing that a search said is trusted, since
// it may be out of date.
pub fn book(edit tx: Tx, organizer: Member, new: NewMeeting, previous: Previous? = none) -> Uuid {
  claim before planning.Facts.excusing(_, excused, was, wanted) {
    previous is some(replaced)
      and excused == replaced.required
      and was == replaced.meeting.span
      and wanted == new.span()
  }

  // The finder is asked about the organizer's time and rooms, with that time's calendars.
  claim before finder.Finder.offer_in(_, room_ids, slot) {
    room_ids == new.room_ids
      and slot.span.starts_at == new.starts_at
      and slot.span.ends_at == new.starts_at + 1m * new.request.value.minutes
      and planning.load(period: slot.span) returned _
  }

  claim before hold(_, _, held) {
    any finder.Finder.offer_in(_, _, _) returned accepted { held == accepted }
  }

  (request, span) = (new.request.value, new.span())
  facts = match previous {
    none => planning.load(edit tx, request, span, replacing: none)
    some(replaced) => {
      replacing = planning.check_replaceable(replaced.meeting, Clock.now())
      planning.load(edit tx, request, span, replacing)
        .excusing(replaced.required, replaced.meeting.span, span)
    }
  }

  planner = facts.finder(request)
  offer = planner.offer_in(new.room_ids, Slot { span, now: Clock.now() }) catch refusal {
    fail refusals.explain(refusal)
  }

  meeting_id = match previous {
    none => insert_meeting(edit tx, organizer, new)
    some(replaced) => reset_meeting(edit tx, replaced.meeting, new)
  }

  invite(edit tx, meeting_id, planner.attendees, span)
  hold(edit tx, meeting_id, offer)
  meeting_id
}

pub fn rename(edit tx: Tx, meeting: OwnMeeting, title: Name) {
  tx.execute("update {access.meeting_to_change(meeting)} set title = {title}")
}

// ## Saving

fn insert_meeting(edit tx: Tx, organizer: Member, new: NewMeeting) -> Uuid {
  (request, span) = (new.request.value, new.span())
  row.required(tx.execute_one<Uuid>("""
    insert into {access.organized_meetings(organizer)}
      (organizer_id, title, starts_at, ends_at, layout, equipment)
    values ({organizer.id}, {new.title}, {span.starts_at}, {span.ends_at},
      {request.layout}, {AsText(request.equipment)})
    returning id
    """))
}

// Leaves the meeting as `insert_meeting` would, with no attendees or holds yet.
fn reset_meeting(edit tx: Tx, meeting: OwnMeeting, new: NewMeeting) -> Uuid {
  (request, span) = (new.request.value, new.span())
  tx.execute("""
    update {access.meeting_to_change(meeting)}
    set title = {new.title}, starts_at = {span.starts_at}, ends_at = {span.ends_at},
      layout = {request.layout}, equipment = {AsText(request.equipment)}
    """)

  // Others see the old rows until the new ones are committed. Items' holds go with their room's.
  tx.execute("delete from {access.attendees_to_change(meeting)}")
  tx.execute("delete from {access.room_holds_to_change(meeting)}")
  meeting.id
}

data AttendeeRow is Row {
  meeting_id: Uuid,
  person_id: Int,
  is_required: Bool,
  starts_at: Moment,
  ends_at: Moment,
}

fn invite(edit tx: Tx, meeting_id: Uuid, people: [Attendee], span: Span) {
  attendees = people.map(person => AttendeeRow {
    meeting_id,
    person_id: person.id,
    is_required: person.is_required,
    starts_at: span.starts_at,
    ends_at: span.ends_at,
  })

  // As in `hold`, "do nothing" has the loser of a race run again, and so learn who's busy.
  added = tx.insert_all(access.attendees_to_add(), attendees, on_conflict: "do nothing")
  if added != attendees.size { panic("an offer clashes with a calendar that it was shown") }
}

data RoomHold is Row { meeting_id: Uuid, room_id: Int, held_from: Moment, ends_at: Moment }

data ItemHold is Row {
  meeting_id: Uuid,
  room_id: Int,
  item_id: Int,
  held_from: Moment,
  ends_at: Moment,
}

fn hold(edit tx: Tx, meeting_id: Uuid, offer: Offer) {
  ends_at = offer.span.ends_at
  var rooms = List<RoomHold>(), items = List<ItemHold>()
  for placed in offer.placements {
    room_id = placed.room_id
    rooms.push(RoomHold { meeting_id, room_id, held_from: placed.held_from, ends_at })
    for loan in placed.loans {
      items.push(ItemHold {
        meeting_id,
        room_id,
        item_id: loan.item_id,
        held_from: loan.held_from,
        ends_at,
      })
    }
  }

  // Two bookings at once may pick the same item while another is free. With "do nothing", Postgres
  // reports that as a conflict between transactions, so the loser runs again and picks the other.
  added = tx.insert_all(access.room_holds_to_add(), rooms, on_conflict: "do nothing")
    + tx.insert_all(access.item_holds_to_add(), items, on_conflict: "do nothing")
  if added != rooms.size + items.size { panic("an offer clashes with a hold that it was shown") }
}
