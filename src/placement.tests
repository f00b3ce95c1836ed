import ./samples { at, item, needs, room, slot, timeline_of }

test "a room has to seat everyone in the layout, and meet their access needs" {
  (attic, hour) = (room(1, 4), slot(60, 120))
  expect place(attic, needs(4), [], hour)?.spare_seats == 0
  expect place(attic, needs(5), [], hour) is none
  expect place(attic, Needs { ..needs(2), layout: "theater" }, [], hour) is none
  expect place(attic, Needs { ..needs(2), building_id: 2 }, [], hour) is none
  expect place(Room { ..room(1, 4), in_service: false }, needs(2), [], hour) is none

  both = Needs { ..needs(2), access: ["step_free", "hearing_loop"] }
  expect place(Room { ..room(1, 4), access: ["step_free"] }, both, [], hour) is none
  expect place(Room { ..room(1, 4), access: ["hearing_loop", "step_free"] }, both, [], hour)
    is not none
}

test "only what the fixtures lack is wheeled in, from the building's working items" {
  attic = Room { ..room(1, 4), fixtures: Map.of_pairs([("screen", 2), ("microphone", 1)]) }
  wanted = Needs { ..needs(2), equipment: Map.of_pairs([("screen", 1), ("microphone", 3)]) }
  items = [
    item(1, "screen"),
    Item { ..item(2, "microphone"), in_service: false },
    Item { ..item(3, "microphone"), building_id: 2 },
    item(4, "microphone"),
    item(5, "microphone"),
    item(6, "microphone"),
  ]

  placed = place(attic, wanted, items, slot(60, 120)) else panic("it fits")
  expect placed.loans.map(loan => loan.item_id) == [4, 5]
  expect place(attic, wanted, items[..4], slot(60, 120)) is none
}

test "a room is held for the longest setup, and an item for its own" {
  wanted = Needs { ..needs(2), equipment: Map.of_pairs([("screen", 1), ("microphone", 1)]) }
  items = [item(1, "screen", 20), item(2, "microphone", 5)]
  placed = place(room(1, 4, 10), wanted, items, slot(60, 120)) else panic("it fits")
  expect placed.held_from == at(40)
  expect placed.loans.map(loan => loan.held_from) == [at(40), at(55)]
}

test "setup can't overlap another booking, or begin in the past" {
  taken = Room { ..room(1, 4, 10), holds: timeline_of(0, 50) }
  expect place(taken, needs(2), [], slot(60, 120)) is not none
  expect place(taken, needs(2), [], slot(59, 120)) is none
  expect place(room(1, 4, 10), needs(2), [], slot(9, 60)) is none

  wanted = Needs { ..needs(2), equipment: Map.of_pairs([("screen", 1)]) }
  expect place(taken, wanted, [item(1, "screen", 11)], slot(60, 120)) is none

  lent = [Item { ..item(1, "screen", 20), holds: timeline_of(0, 40) }]
  expect place(room(1, 4), wanted, lent, slot(60, 120)) is not none
  expect place(room(1, 4), wanted, lent, slot(59, 120)) is none
}
