// An organizer's change to a booked meeting. The fields that are sent decide what kind it is.
import format { Flat }
import json { AsText, Json }
import sql { Row }
import server/db { Tx }
import server/row
import ./access { Member, OwnMeeting }
import ./booking { NewMeeting }
import ./fields { Equipment, Name, Tag, Time }
import ./planning { Ids, Minutes, Request }
import ./resizing

// This isn't an http.Patch, which would merge `equipment`, and can't say which fields were sent.
pub data Change {
  title: Name?,
  minutes: Minutes?,
  starts_at: Time?,
  room_ids: Ids?,
  required: Ids?,
  optional: Ids?,
  layout: Tag?,
  equipment: Equipment?,
}

pub Change is Json { null_is_none = false }

pub fn apply(edit tx: Tx, organizer: Member, meeting: OwnMeeting, change: Change) {
  if change.is_rebooking() {
    was = load_booking(edit tx, meeting)
    previous = booking.Previous { meeting, required: was.request.value.required }
    _ = booking.book(edit tx, organizer, change.applied_to(was), previous)
    return
  }

  if change.minutes is some(minutes) { resizing.resize(edit tx, meeting, minutes) }
  if change.title is some(title) { booking.rename(edit tx, meeting, title) }
}

fn Change.is_rebooking(self) -> Bool {
  @starts_at is not none
    or @room_ids is not none
    or @required is not none
    or @optional is not none
    or @layout is not none
    or @equipment is not none
}

fn Change.applied_to(self, was: NewMeeting) -> NewMeeting {
  request = was.request.value
  NewMeeting {
    title: @title else was.title,
    starts_at: @starts_at else was.starts_at,
    room_ids: @room_ids else was.room_ids,
    request: Flat(Request {
      required: @required else request.required,
      optional: @optional else request.optional,
      minutes: @minutes else request.minutes,
      layout: @layout else request.layout,
      equipment: @equipment else request.equipment,
    }),
  }
}

data Booked is Row {
  title: Name,
  layout: Tag,
  equipment: AsText<Equipment>,
  room_ids: Ids,
  required: Ids,
  optional: Ids,
}

// Returns the request that would book the meeting as it is now.
fn load_booking(edit tx: Tx, meeting: OwnMeeting) -> NewMeeting {
  booked = row.required(tx.one<Booked>("""
    select title, layout, equipment,
      array(select room_id from {meeting.room_holds()}) as room_ids,
      array(select person_id from {meeting.attendees()} where is_required) as required,
      array(select person_id from {meeting.attendees()} where not is_required) as optional
    from {meeting.row()}
    """))
  NewMeeting {
    title: booked.title,
    starts_at: meeting.span.starts_at,
    room_ids: booked.room_ids,
    request: Flat(Request {
      required: booked.required,
      optional: booked.optional,
      minutes: (meeting.span.ends_at - meeting.span.starts_at) / 1m,
      layout: booked.layout,
      equipment: booked.equipment.value,
    }),
  }
}
