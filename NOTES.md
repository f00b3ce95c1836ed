# Notes

## Open questions
None.

## Rules that must always hold
1. A room that I'm offered, book or rebook seats everyone who attends from its building in the layout
   that I asked for, and meets all of their access needs.
2. The equipment that I asked for is in each such room, either as a fixture or on the list to wheel in.
3. No booking, change or swap holds a room or a portable item twice at once, counting setup time.
4. I'm never offered a time, and can't book one, at which a required person is busy. Nor can I move or
   lengthen a meeting into one. But if a rebooked meeting keeps its start and end, those who were
   already required needn't be free.
5. If a time that a search has to try works, the search finds it, with the rooms that have the fewest
   spare seats, and I can book it. README.md says which times those are. A search that replaces my
   meeting offers just what it would if I'd canceled it, and I can change the meeting to any of those.
6. Other people learn only whether I'm free or busy. Apart from the meetings that we share, nothing
   that they're told about me depends on how my busy time is split into appointments and meetings.
7. Inside the window that I ask about, a colleague is shown as busy exactly when they are.
8. A request has only the rights that its caller still has when it's carried out, even if it began
   before their token was revoked or their role was lowered. Once an admin is told that my token is
   revoked or replaced, no earlier token of mine works, and nothing more is saved on its word.
9. Only its organizer can change a meeting, or search for its replacement. Only its organizer or an
   admin can cancel it, and only facilities staff and admins can swap one of its items.
10. Whatever facilities staff change about a booked room, what its setup then shows them doesn't depend
    on which people attend, only on how many attend from its building.
11. My list of meetings marks exactly those where a room has a problem or a required person's building
    has no room.
12. A change or a swap happens whole or not at all, and alters no other meeting. If it's refused, or
    loses a race, my meeting is as it was, and nobody could have taken its rooms or items meanwhile.
13. A swap leaves my meeting's title, start, end, people, choice of rooms and other items as they were.

## Other rules

### Searching and booking
- A portable item serves only the building where it's kept, until facilities staff move it.
- Setups run side by side, so a room is held for the longest of its layout's and its items' times, and
  an item for its own. There's no time for clearing up.
- If the meeting fits in a window at a quarter hour, that window's `from` isn't tried in its place, even
  if that quarter hour has passed or is taken.
- Between rooms with as many spare seats, the one that needs fewer items is offered. A booking's items
  are chosen afresh, quickest to set up first. Any other tie goes to the lowest id.
- A request may have 1,000 required and 1,000 optional attendees, 50 kinds of equipment, 50 access
  tags, and 100 windows within 31 days, and ask for 50 offers. A meeting lasts up to a week, and a
  setup up to a day. A room may have 50 kinds of fixture at a time.

### Calendars
- An appointment may overlap anything, including a meeting that's already booked.
- Someone's busy times are joined where they touch or overlap, even if they ask themselves. Busy time
  that only touches an edge of the window isn't listed.

### Changes and swaps
- A meeting has begun from the very moment of its start, and an end has passed from its very moment.
- A title can always be changed. `minutes` gets `too_late` once the meeting has ended, even with its
  present value. A new length doesn't move the time from which a room or an item is held.
- No problem prevents lengthening but a room or an item that's out of service, not even that an item
  has been moved to another building.
- In a rebooking, someone who has declined, or was optional, doesn't count as already required. If all
  who were required have declined, it gets 400 unless it sends `required`.
- A change gets 403 or 404, and a swap gets 403, before its body is looked at. A null in either gets
  400, as does a swap's `meeting_id` that isn't a UUID. A search's `replacing` may be null, which is
  like leaving it out.
- A swap works whatever its setup's `problems` are, whoever is busy, and wherever the old item has been
  moved to. An item that the same meeting already has is `unavailable`. The old item's hold is dropped
  whole, even if the meeting is under way.
- A booking, a change or a swap that's repeated under its idempotency key isn't done twice. Its first
  reply is sent again as it was, even if the meeting has changed since.

### After a meeting is booked
- A meeting keeps its rooms whoever declines, and when its organizer's token is revoked.
- Rules 1 and 2 hold when a meeting is booked or rebooked. A later change to a room, an item or a
  person is never refused for a meeting's sake, and moves nothing. A room's `problems` can be
  `room_out_of_service`, `too_few_seats`, `access_needs_unmet`, `equipment_missing` and `setup_too_short`.
- `problems`, `without_room` and `has_problems` describe things as they are now, even for a meeting
  that has ended. `without_room` has optional attendees too, and lists the lowest id first.
- Rooms and items are taken out of service, and never deleted. Their names are unique in a building.

### Who sees and does what
- Access needs are shown only to their owner and to admins.
- Facilities staff see each booked room's times, headcount and equipment, but no title or names. Not
  even an admin is shown `access_needs_unmet` by `GET /setups` or a swap's reply.
- Admins are trusted. No route shows them another's calendar, but they can issue a token for anyone,
  or cancel a meeting and see who becomes free.
- Someone who tries to cancel a meeting, and may not, gets 403 if they attend it, and 404 if they have
  no part in it. So does an admin who's demoted while their cancellation is running.
- Revoking or replacing a token ignores an idempotency key, so a repeat ends the present token too.
