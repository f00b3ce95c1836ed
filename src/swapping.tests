import ./samples { at, item, span, timeline_of }

// Screen 1 is lent to a meeting from 60 to 120. Its room is held from 50, and by another until 40.
fn place() -> Place {
  Place {
    item_id: 1,
    kind: "screen",
    building_id: 1,
    meeting: span(60, 120),
    room_held_from: at(50),
    room_holds: Timeline.of([span(0, 40), span(50, 120)]),
  }
}

test "the new item is held for its own setup, and the room for no less than it was" {
  now = at(each(0, 55, 119))
  expect place().approve(item(2, "screen", 20), now) == HeldFrom { item: at(40), room: at(40) }
  expect place().approve(item(2, "screen"), now) == HeldFrom { item: at(60), room: at(50) }
}

test "too late comes before the wrong item, and that comes before one that's taken" {
  taken = Item { ..item(2, "screen"), holds: timeline_of(60, 120) }
  expect place().approve(taken, at(0)) fails :unavailable
  for wrong in [
    Item { ..taken, id: 1 },
    Item { ..taken, kind: "microphone" },
    Item { ..taken, in_service: false },
    Item { ..taken, building_id: 2 },
  ] {
    expect place().approve(wrong, at(0)) fails :wrong_item
    expect place().approve(wrong, at(120)) fails :too_late
  }
}

test "a swap's holds may touch others but not overlap them, even ones that have ended" {
  (spare, now) = (item(2, "screen", 20), at(each(0, 80)))
  expect place().approve(item(2, "screen", 21), now) fails :unavailable
  for holds in [timeline_of(0, 40), timeline_of(120, 180)] {
    expect place().approve(Item { ..spare, holds }, now) succeeds
  }

  for holds in [timeline_of(0, 41), timeline_of(119, 180)] {
    expect place().approve(Item { ..spare, holds }, now) fails :unavailable
  }
}
