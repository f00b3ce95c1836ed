// Whether a meeting can end at another time, keeping its start, its rooms and its items.
import ./finder { Refusal }
import ./timeline { Span, Timeline }

// One of the meeting's rooms, or an item that's lent to that room.
pub data Kept { room_id: Int, in_service: Bool, holds: Timeline }

// What else the meeting's required people, rooms and items are taken for.
pub data Commitments { required: List<Timeline>, kept: List<Kept> }

spec fn Commitments.people_are_free(self, span: Span) -> Bool {
  every calendar in @required { timeline.is_clear(calendar.busy, span) }
}

spec fn Commitments.nothing_is_held(self, span: Span) -> Bool {
  every kept in @kept { timeline.is_clear(kept.holds.busy, span) }
}

pub fn Commitments.approve(self, was: Span, ends_at: Moment, now: Moment) {
  claim (fails :too_late) == (was.ends_at <= now or ends_at <= now)
  claim if now < ends_at <= was.ends_at { succeeds }
  claim every added: Span {
    if now < was.ends_at and added.starts_at == was.ends_at and added.ends_at == ends_at {
      (fails :person_busy) == not @people_are_free(added)
        and succeeds
          == (@people_are_free(added)
            and @nothing_is_held(added)
            and every kept in @kept { kept.in_service })
    }
  }

  // Whenever its setup began, a meeting that clashed with nothing still clashes with nothing.
  claim every before: Span, after: Span {
    if succeeds
        and before.starts_at == after.starts_at
        and before.ends_at == was.ends_at
        and after.ends_at == ends_at {
      every kept in @kept {
        if timeline.is_clear(kept.holds.busy, before) { timeline.is_clear(kept.holds.busy, after) }
      }
    }
  }

  if min(was.ends_at, ends_at) <= now { fail Refusal.too_late }
  if ends_at <= was.ends_at { return }

  extra = Span { starts_at: was.ends_at, ends_at }
  if not @required.all(calendar => calendar.is_free(extra)) { fail Refusal.person_busy }
  if @kept.first_where(kept => not kept.in_service or not kept.holds.is_free(extra)) is some(lost) {
    fail Refusal.unavailable(room_id: lost.room_id)
  }
}
