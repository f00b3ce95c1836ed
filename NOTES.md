# Notes

## Open questions
- **Do portable items travel between buildings?** Assumed not, since they're "wheeled in". Each is
  kept in one building and serves its rooms, until facilities staff move it.
- **Do setup times add up?** Assumed not. The layout and the items are set up side by side, so a room
  is held for the longest of their times, and an item for its own. There's no time for clearing up.
- **Does a building with only optional attendees get a room?** Assumed not, since the spec asks for
  rooms in the required people's buildings. Such attendees are listed as being without a room.
- **When is the office open?** The spec gives no hours, so the organizer lists the windows to search.

## Rules that must always hold
1. A room that I'm offered, or book, seats everyone who attends from its building in the layout that I
   asked for, and meets all of their access needs.
2. The equipment that I asked for is in each room, either as a fixture or on the list to wheel in.
3. No room or portable item is booked twice at once, counting setup time.
4. I'm never offered a time, and can't book one, at which a required person is busy.
5. If a time works, the search finds it, with the rooms that have the fewest spare seats.
6. Other people learn only whether I'm free or busy, apart from the meetings that we share.
