// Whether a portable item can take another's place in a booked room.
import ./fields { Tag }
import ./placement { Item }
import ./timeline { Span, Timeline }

// The old item's place. `building_id` is the room's, and `room_holds` includes this meeting's.
pub data Place {
  item_id: Int,
  kind: Tag,
  building_id: Int,
  meeting: Span,
  room_held_from: Moment,
  room_holds: Timeline,
}

// When the new item and the room are first held. Both stay held until the meeting ends.
pub data HeldFrom { item: Moment, room: Moment }

pub type Refusal = too_late | wrong_item | unavailable

spec fn Place.could_take(self, new: Item) -> Bool {
  new.id != @item_id and new.kind == @kind and new.in_service and new.building_id == @building_id
}

spec fn Place.has_time_for(self, new: Item) -> Bool {
  from = @meeting.starts_at - 1m * new.setup_minutes
  (every hold in new.holds.busy { hold.ends_at <= from or @meeting.ends_at <= hold.starts_at })
    and (@room_held_from <= from or every hold in @room_holds.busy {
      hold.ends_at <= from or @room_held_from <= hold.starts_at
    })
}

// Unlike a booking's, this setup may begin in the past.
pub fn Place.approve(self, new: Item, now: Moment) -> HeldFrom {
  claim (fails :too_late) == (@meeting.ends_at <= now)
  claim (fails :wrong_item) == (now < @meeting.ends_at and not @could_take(new))
  claim succeeds == (now < @meeting.ends_at and @could_take(new) and @has_time_for(new))
  claim if succeeds {
    result.item == @meeting.starts_at - 1m * new.setup_minutes
      and result.room == min(result.item, @room_held_from)
  }

  // Nothing had the item or the room at any time that the swap adds to its holds.
  claim every time: Span {
    if succeeds and result.item <= time.starts_at and time.ends_at <= @meeting.ends_at {
      timeline.is_clear(new.holds.busy, time)
    }
  }

  claim every time: Span {
    if succeeds and result.room <= time.starts_at and time.ends_at <= @room_held_from {
      timeline.is_clear(@room_holds.busy, time)
    }
  }

  if @meeting.ends_at <= now { fail Refusal.too_late }
  if new.id == @item_id or new.kind != @kind { fail Refusal.wrong_item }
  if not new.in_service or new.building_id != @building_id { fail Refusal.wrong_item }

  starts_at = @meeting.starts_at - 1m * new.setup_minutes
  if not new.holds.is_free(Span { ..@meeting, starts_at }) { fail Refusal.unavailable }
  if starts_at < @room_held_from
      and not @room_holds.is_free(Span { starts_at, ends_at: @room_held_from }) {
    fail Refusal.unavailable
  }

  HeldFrom { item: starts_at, room: min(starts_at, @room_held_from) }
}
