// What a caller is told when a time, a room or an item can't be had.
import error
import ./finder { Refusal }

pub fn explain(refusal: Refusal) -> error.Error {
  match refusal {
    :too_late => error.conflict("that time has passed", code: "too_late")
    :person_busy => error.conflict("a required attendee is busy then", code: "person_busy")
    :wrong_rooms => error.conflict(
      "each required attendee's building needs exactly one room, which suits its attendees",
      code: "wrong_rooms",
    )
    :unavailable(room_id) => error.conflict(
      "room {room_id}, or an item that it needs, can't be had in time",
      code: "unavailable",
    )
  }
}

pub fn meeting_has_begun() -> error.Error {
  error.conflict("the meeting has begun", code: "too_late")
}

// An update can't say "do nothing", so one that loses a race may hear of it from a constraint in
// database.stet. This turns that failure into a refusal, and leaves any other as it is.
pub fn explain_clash(take failure: error.Error, take if_held: error.Error) -> error.Error {
  match failure.cause {
    :duplicate("person_required_once") => explain(:person_busy)
    :duplicate("room_held_once") | :duplicate("item_held_once") | :duplicate("item_hold_pkey") =>
      if_held
    else => failure
  }
}
