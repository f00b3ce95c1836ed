// An organizer's change to a booked meeting. The fields that are sent decide what kind it is.
import json { Json }
import server/db { Tx }
import ./access { OwnMeeting }
import ./booking
import ./fields { Name }
import ./planning { Minutes }

pub data Change { title: Name?, minutes: Minutes? }
pub Change is Json { null_is_none = false }

pub fn apply(edit tx: Tx, meeting: OwnMeeting, change: Change) {
  if change.minutes is some(minutes) { booking.resize(edit tx, meeting, minutes) }
  if change.title is some(title) { booking.rename(edit tx, meeting, title) }
}
