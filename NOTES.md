# Notes

## Open questions
- **Do portable items travel between buildings?** Assumed not, since they're "wheeled in". Each is
  kept in one building and serves its rooms, until facilities staff move it.
- **Do setup times add up?** Assumed not. The layout and the items are set up side by side, so a room
  is held for the longest of their times, and an item for its own. There's no time for clearing up.
- **Does a building with only optional attendees get a room?** Assumed not, since the spec asks for
  rooms in the required people's buildings. Such attendees are listed as being without a room.
- **When is the office open?** The spec gives no hours, so the organizer lists the windows to search.
- **How private are access needs?** They're shown only to their owner and to admins. But an organizer
  can work them out from which rooms are offered, which the spec's rule on rooms makes unavoidable.
- **Are admins trusted?** Assumed so. No route shows them another's calendar, but they can issue a
  token for anyone. Members are trusted not to flood it, so there are no quotas.

## Rules that must always hold
1. A room that I'm offered, or book, seats everyone who attends from its building in the layout that I
   asked for, and meets all of their access needs.
2. The equipment that I asked for is in each room, either as a fixture or on the list to wheel in.
3. No room or portable item is booked twice at once, counting setup time.
4. I'm never offered a time, and can't book one, at which a required person is busy.
5. If a time works, the search finds it, with the rooms that have the fewest spare seats.
6. Other people learn only whether I'm free or busy, apart from the meetings that we share.

## Other rules
- A search tries each quarter hour in its windows, and holds nothing. A booking may start at any time.
- Offers are ranked by their total spare seats, then by how many optional attendees are busy, and then
  by time. Between rooms with as many spare seats, the one that needs fewer items wins.
- A booking may name any suitable rooms. Its items are chosen afresh, quickest to set up first.
- Nothing is offered or booked whose setup would have to begin in the past.
- An organizer attends only if they name themselves. Someone with no building joins remotely.
- An optional attendee is counted for seats and access needs even when busy, and the meeting makes
  them busy until they decline it.
- An appointment may overlap anything, including a meeting that's already booked.
- Busy times that touch or overlap are shown as one.
- A meeting can't be edited, only canceled and booked again. It keeps its rooms whoever declines, and
  when its organizer's token is revoked.
- Rule 1 and rule 2 hold when a meeting is booked. A later change to a room, an item or a person is
  never refused for a meeting's sake, and moves nothing. The booked room lists it under `problems`, as
  `room_out_of_service`, `too_few_seats`, `access_needs_unmet`, `equipment_missing` or
  `setup_too_short`. Someone who moves to a building where the meeting has no room isn't flagged.
- Facilities staff see each booked room's times, headcount and equipment, but no title or names.
- Rooms and items are taken out of service, and never deleted. Their names are unique in a building.
- A request may have 1,000 required and 1,000 optional attendees, 50 kinds of equipment, 50 access
  tags, and 100 windows within 31 days, and ask for 50 offers. A meeting lasts up to a week, and a
  setup up to a day.
