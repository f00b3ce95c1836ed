import ./samples { item, needs, room, slot, timeline_of }

fn best(wanted: Needs, rooms: [Room], items: [Item]) -> Placement? {
  Site(wanted, rooms, items).best_placement(slot(60, 120))
}

test "the best room is the smallest that's large enough and free" {
  expect best(needs(4), [room(1, 10), room(2, 3), room(3, 5), room(4, 6)], [])?.room_id == 3
  taken = Room { ..room(3, 5), holds: timeline_of(100, 200) }
  expect best(needs(4), [room(1, 10), taken, room(4, 6)], [])?.room_id == 4
  expect best(needs(4), [], []) is none
}

test "spare seats count for more than fixtures, which only break a tie" {
  wanted = Needs { ..needs(4), equipment: Map.of_pairs([("screen", 1)]) }
  fitted = Room { ..room(2, 5), fixtures: Map.of_pairs([("screen", 1)]) }
  expect best(wanted, [room(1, 4), fitted], [item(1, "screen")])?.room_id == 1
  expect best(wanted, [room(1, 5), fitted], [item(1, "screen")])?.room_id == 2
  expect best(wanted, [room(1, 4), fitted], [])?.room_id == 2
}

test "the item that's quickest to set up is lent first" {
  wanted = Needs { ..needs(4), equipment: Map.of_pairs([("screen", 1)]) }
  placed =
    best(wanted, [room(1, 4)], [item(1, "screen", 30), item(2, "screen", 5)]) else panic("it fits")
  expect placed.loans.map(loan => loan.item_id) == [2]
}
