// Facilities staff put one portable item in another's place, in a booked room.
import error
import json { Json }
import uuid { Uuid }
import server/db { Tx }
import server/row
import server/verbs { Verbs }
import ./access { Facilities, ListedItem, Setup, Signed }
import ./calendars
import ./fields { Tag, max_setup_minutes }
import ./items
import ./placement { Item }
import ./planning
import ./refusals
import ./timeline { Span, Timeline }

pub fn add_routes(edit router: access.Router) { router.change("POST /setups/swaps", swap_item) }

data Swap is Json { meeting_id: Uuid, item_id: Int, new_item_id: Int }

fn swap_item(staff: Facilities, edit tx: Tx, wanted: Swap) -> Signed<Setup> {
  found = tx.find<items.Listing>(access.items(), wanted.new_item_id)
  new = error.check_field("new_item_id", found, "isn't an item")
  listed = error.found(tx.one<ListedItem>("""
    select * from {access.listed_items(staff)} listed
    where meeting_id = {wanted.meeting_id} and item_id = {wanted.item_id}
    """))

  replace_item(edit tx, staff, listed, new)
  setup = tx.one<Setup>("""
    select * from {access.setups_for(staff)} setup
    where meeting_id = {listed.meeting_id} and room_id = {listed.room_id}
    """)
  staff.sign_off(row.required(setup))
}

fn replace_item(edit tx: Tx, staff: Facilities, listed: ListedItem, new: items.Listing) {
  claim before OldItem.approve_swap(asked, spare, _) {
    asked.id == listed.item_id
      and asked.meeting_time.starts_at == listed.starts_at
      and asked.meeting_time.ends_at == listed.ends_at
      and asked.room_held_from == listed.room_held_from
      and spare.id == new.id.value
  }

  claim before hold_instead(_, _, replaced, item_id, saved) {
    replaced == listed
      and item_id == new.id.value
      and any OldItem.approve_swap(_, _, _) returned approved { saved == approved }
  }

  (old_item, item) = load_swap(edit tx, listed, new)
  held_from = old_item.approve_swap(item, Clock.now()) catch refusal { fail explain(refusal) }
  hold_instead(edit tx, staff, listed, item.id, held_from)
}

fn explain(refusal: Refusal) -> error.Error {
  match refusal {
    :too_late => error.conflict("the meeting has ended", code: "too_late")
    :wrong_item => error.conflict(
      "the new item has to be another of the same kind, in service and in the room's building",
      code: "wrong_item",
    )
    :unavailable => error.conflict(
      "the new item is taken, or the room isn't free for its setup",
      code: "unavailable",
    )
  }
}

// ## Deciding

// The item that's to be replaced, with its meeting's time and its room. `room_holds` includes this
// meeting's.
data OldItem {
  id: Int,
  kind: Tag,
  meeting_time: Span,
  room_building_id: Int,
  room_held_from: Moment,
  room_holds: Timeline,
}

// When the new item and the room are first held. Both stay held until the meeting ends.
data HeldFrom { item: Moment, room: Moment }

type Refusal = too_late | wrong_item | unavailable

spec fn OldItem.is_matched_by(self, new: Item) -> Bool {
  new.id != @id and new.kind == @kind and new.in_service and new.building_id == @room_building_id
}

spec fn OldItem.has_time_for(self, new: Item) -> Bool {
  from = @meeting_time.starts_at - 1m * new.setup_minutes
  (every hold in new.holds.busy {
    hold.ends_at <= from or @meeting_time.ends_at <= hold.starts_at
  })
    and (@room_held_from <= from or every hold in @room_holds.busy {
      hold.ends_at <= from or @room_held_from <= hold.starts_at
    })
}

// Unlike a booking's, this setup may begin in the past.
fn OldItem.approve_swap(self, new: Item, now: Moment) -> HeldFrom {
  claim (fails :too_late) == (@meeting_time.ends_at <= now)
  claim (fails :wrong_item) == (now < @meeting_time.ends_at and not @is_matched_by(new))
  claim succeeds == (now < @meeting_time.ends_at and @is_matched_by(new) and @has_time_for(new))
  claim if succeeds {
    result.item == @meeting_time.starts_at - 1m * new.setup_minutes
      and result.room == min(result.item, @room_held_from)
  }

  // Nothing had the item or the room at any time that the swap adds to its holds.
  claim every time: Span {
    if succeeds and result.item <= time.starts_at and time.ends_at <= @meeting_time.ends_at {
      timeline.is_clear(new.holds.busy, time)
    }
  }

  claim every time: Span {
    if succeeds and result.room <= time.starts_at and time.ends_at <= @room_held_from {
      timeline.is_clear(@room_holds.busy, time)
    }
  }

  if @meeting_time.ends_at <= now { fail Refusal.too_late }
  if new.id == @id or new.kind != @kind { fail Refusal.wrong_item }
  if not new.in_service or new.building_id != @room_building_id { fail Refusal.wrong_item }

  starts_at = @meeting_time.starts_at - 1m * new.setup_minutes
  if not new.holds.is_free(Span { ..@meeting_time, starts_at }) { fail Refusal.unavailable }
  if starts_at < @room_held_from
      and not @room_holds.is_free(Span { starts_at, ends_at: @room_held_from }) {
    fail Refusal.unavailable
  }

  HeldFrom { item: starts_at, room: min(starts_at, @room_held_from) }
}

// ## Loading and saving

// No meeting is set aside, so an item that's already on this one's list counts as taken.
fn load_swap(edit tx: Tx, listed: ListedItem, new: items.Listing) -> (OldItem, Item) {
  claim before calendars.load(_, _, _, loaded) {
    planning.covers_setups(loaded, Span { starts_at: listed.starts_at, ends_at: listed.ends_at })
  }

  claim if succeeds {
    result.0.id == listed.item_id
      and result.0.meeting_time.starts_at == listed.starts_at
      and result.0.meeting_time.ends_at == listed.ends_at
      and result.0.room_held_from == listed.room_held_from
      and result.1.id == new.id.value
  }

  meeting_time = Span { starts_at: listed.starts_at, ends_at: listed.ends_at }
  period = Span { ..meeting_time, starts_at: listed.starts_at - 1m * max_setup_minutes }
  (room_id, new_id) = (listed.room_id, new.id.value)
  room_holds = calendars.load(edit tx, access.busy_rooms(replacing: none), [room_id], period)
  item_holds = calendars.load(edit tx, access.busy_items(replacing: none), [new_id], period)
  old_item = OldItem {
    id: listed.item_id,
    kind: listed.kind,
    meeting_time,
    room_building_id: listed.room_building_id,
    room_held_from: listed.room_held_from,
    room_holds: room_holds.of(room_id),
  }

  (old_item, planning.item_of(new, item_holds.of(new_id)))
}

fn hold_instead(edit tx: Tx, staff: Facilities, listed: ListedItem, item_id: Int, from: HeldFrom) {
  {
    _ = tx.try_execute(
      "update {access.room_hold_to_swap(staff, listed)} set held_from = {from.room}"
    )
    _ = tx.try_execute("""
      update {access.item_hold_to_swap(staff, listed)}
      set item_id = {item_id}, held_from = {from.item}
      """)
  } catch e {
    fail refusals.explain_clash(e, if_held: explain(:unavailable))
  }
}
