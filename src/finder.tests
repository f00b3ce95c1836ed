import ./samples { at, room, slot, span, timeline_of }

fn required(id: Int, building_id: Int?) -> Attendee {
  Attendee { id, building_id, is_required: true, access_needs: [], calendar: Timeline.of([]) }
}

fn optional(id: Int, building_id: Int?) -> Attendee {
  Attendee { ..required(id, building_id), is_required: false }
}

// Searches the first hour for half an hour, and returns each offer's first minute and its rooms.
fn offers(attendees: [Attendee], rooms: [Room], limit: Size = 10) -> List<(Int, List<Int>)> {
  found = Finder(attendees, "boardroom", Map(), rooms, [])
    .best_offers(candidate_spans([span(0, 60)], 30m), at(0), limit)
  found.map(
    offer => ((offer.span.starts_at - at(0)) / 1m, offer.placements.map(placed => placed.room_id))
  )
}

test "each quarter hour at which the meeting fits a window is a candidate, and none is repeated" {
  expect candidate_spans([span(90, 120), span(1, 60), span(30, 74)], 30m)
    == [span(15, 45), span(30, 60), span(90, 120)]
  expect candidate_spans([span(0, 29)], 30m).is_empty() and candidate_spans([], 30m).is_empty()
}

test "a window's own start is a candidate only if no quarter hour fits that window" {
  expect candidate_spans([span(10, 40), span(10, 44), span(0, 45), span(5, 45)], 30m)
    == [span(0, 30), span(10, 40), span(15, 45)]
  expect candidate_spans([span(10, 39)], 30m).is_empty()
}

test "a window that's a microsecond short loses that candidate, even in the year 9998" {
  hour = each(0, 4_222_846_020)
  short = Span { starts_at: at(hour) + 1us, ends_at: at(hour + 60) - 1us }
  expect candidate_spans([short], 30m) == [span(hour + 15, hour + 45)]
}

test "each required person's building needs a room, and nobody else's does" {
  rooms = [room(1, 2), Room { ..room(2, 2), building_id: 2 }]
  expect offers([required(1, 2), required(2, 1)], rooms, 1) == [(0, [1, 2])]
  expect offers([required(1, 1), required(2, 3)], rooms).is_empty()
  expect offers([required(1, 1), optional(2, 3), required(3, none)], rooms, 1) == [(0, [1])]
}

test "an optional attendee gets a seat, and has their access needs met" {
  rooms = [room(1, 1), room(2, 2), Room { ..room(3, 9), access: ["step_free"] }]
  expect offers([required(1, 1), optional(2, 1)], rooms, 1) == [(0, [2])]
  expect offers(
    [required(1, 1), Attendee { ..optional(2, 1), access_needs: ["step_free"] }],
    rooms,
    1,
  ) == [(0, [3])]
  expect offers(
    [required(1, 1), Attendee { ..optional(2, 2), access_needs: ["step_free"] }],
    rooms,
    1,
  ) == [(0, [1])]
}

test "a busy required person rules a time out, and a busy optional one only puts it last" {
  expect offers([Attendee { ..required(1, 1), calendar: timeline_of(0, 16) }], [room(1, 2)])
    == [(30, [1])]
  expect offers(
    [required(1, 1), Attendee { ..optional(2, 1), calendar: timeline_of(0, 15) }],
    [room(1, 2)],
  ) == [(15, [1]), (30, [1]), (0, [1])]
}

test "a later time with fewer spare seats comes first, and survives the limit" {
  rooms = [room(1, 10), Room { ..room(2, 1), holds: timeline_of(0, 30) }]
  expect offers([required(1, 1)], rooms) == [(30, [2]), (0, [1]), (15, [1])]
  expect offers([required(1, 1)], rooms, 1) == [(30, [2])]
}

test "an organizer may choose any one suitable room in each building" {
  rooms = [room(1, 1), room(2, 2), room(3, 9), Room { ..room(4, 2), building_id: 2 }]
  planner = Finder([required(1, 1), optional(2, 1)], "boardroom", Map(), rooms, [])
  expect planner.offer_in([3], slot(0, 30)).placements.map(placed => placed.room_id) == [3]
  expect planner.offer_in([3], slot(-1, 30)) fails :too_late

  wrong: List<List<Int>> = [[], [1], [4], [99], [2, 3], [2, 2]]
  for room_ids in wrong {
    expect planner.offer_in(room_ids, slot(0, 30)) fails :wrong_rooms
  }
}
