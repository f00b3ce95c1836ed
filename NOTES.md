# Notes

## Open questions
None.

## Rules that must always hold
1. A room that I'm offered, or book, seats everyone who attends from its building in the layout that I
   asked for, and meets all of their access needs.
2. The equipment that I asked for is in each room, either as a fixture or on the list to wheel in.
3. No room or portable item is booked twice at once, counting setup time.
4. I'm never offered a time, and can't book one, at which a required person is busy. Nor can I move or
   lengthen a meeting into one. But if a rebooked meeting keeps its start and end, those who were
   already required needn't be free.
5. If a time that a search has to try works, the search finds it, with the rooms that have the fewest
   spare seats, and I can book it. README.md says which times those are.
6. Other people learn only whether I'm free or busy. Apart from the meetings that we share, nothing
   that they're told about me depends on how my busy time is split into appointments and meetings.
7. Inside the window that I ask about, a colleague is shown as busy exactly when they are.
8. A request has only the rights that its caller still has when it's carried out, even if it began
   before their token was revoked or their role was lowered. Once an admin is told that my token is
   revoked or replaced, no earlier token of mine works, and nothing more is saved on its word.
9. Only its organizer or an admin can cancel a meeting.
10. Whatever facilities staff change about a booked room, what its setup then shows them doesn't depend
    on which people attend, only on how many attend from its building.
11. My list of meetings marks exactly those where a room has a problem or a required person's building
    has no room.
12. Only its organizer can change a meeting, apart from a swap of an item, or search for its replacement.
13. A change happens whole or not at all. If it's refused, or loses a race, my meeting is as it was, and
    nobody could have taken its rooms or items meanwhile.
14. No change books a room or an item twice at once, counting setup time, or alters another meeting. A
    rebooked meeting's rooms seat its people, meet their access needs and have its equipment.
15. A search that replaces my meeting offers just what it would if I'd canceled it, and I can change the
    meeting to any of those offers.
16. Only facilities staff and admins can swap an item.
17. A swap leaves my meeting's title, start, end, people, choice of rooms and other items as they were.
    One that's refused changes nothing.

## Other rules
- A portable item serves only the building where it's kept, until facilities staff move it.
- Setups run side by side, so a room is held for the longest of its layout's and its items' times, and
  an item for its own. A swap never shortens a room's hold. There's no time for clearing up.
- A building with only optional attendees gets no room, and they're listed as being without one.
- There are no office hours. The organizer lists the windows to search.
- Access needs are shown only to their owner and to admins.
- Admins are trusted. No route shows them another's calendar, but they can issue a token for anyone,
  or cancel a meeting and see who becomes free.
- Revoking or replacing a token ignores an idempotency key, so a repeat ends the present token too.
- An admin cancels any meeting just as its organizer would, by a setup's `meeting_id`. Anyone else,
  facilities staff included, gets 403 if they attend it, and 404 if they have no part in it. So does an
  admin who's demoted while their cancellation is running.
- A search holds nothing. If the meeting fits in a window at a quarter hour, that window's `from` isn't
  tried in its place, even if that quarter hour has passed or is taken.
- Offers are ranked by their total spare seats, then by how many optional attendees are busy, and then
  by time. Between rooms with as many spare seats, the one that needs fewer items wins.
- A booking may name any suitable rooms. Its items are chosen afresh, quickest to set up first.
- Between rooms or items that are otherwise as good, the one with the lowest id is chosen.
- Nothing is offered or booked if it, or its setup, would have to begin in the past. Only an item that's
  swapped in, and its room, may be newly held from a time that has passed.
- An organizer attends only if they name themselves. Someone with no building joins remotely.
- An optional attendee is counted for seats and access needs even when busy, and the meeting makes
  them busy until they decline it.
- An appointment may overlap anything, including a meeting that's already booked.
- Whoever asks, someone's busy times are listed in order, joined where they touch or overlap, and cut
  off at `from` and `to`. Busy time that only touches an edge of the window isn't listed.
- A meeting keeps its rooms whoever declines, and when its organizer's token is revoked.
- A meeting has begun from the very moment of its start, and an end has passed from its very moment.
- A change of only `title` or `minutes` keeps the meeting's rooms, its items and when each is first
  held. A title can always be changed. `minutes`, even with its present value, gets `too_late` if the
  old or the new end has passed. Otherwise shortening is never refused.
- Lengthening looks only at the added time. It gets `person_busy` if a required person is busy then,
  and otherwise `unavailable` if a room or an item is held then or is out of service. Nothing else
  prevents it, not even that an item has been moved to another building.
- A change with any other field is checked as a new booking would be without this meeting, and gets
  `too_late` once the meeting has begun. Someone who has declined, or was optional, doesn't count as
  already required. If all who were required have declined, it gets 400 unless it sends `required`.
- A change gets 403 or 404 before its body is looked at. A null in it gets 400, but a search's
  `replacing` may be null, which is like leaving it out.
- A swap works until the meeting ends, whatever its setup's `problems` are and whoever is busy. Its
  refusals come in this order: 403, 400, 404, `too_late`, `wrong_item`, `unavailable`. A null, or a
  `meeting_id` that isn't a UUID, gets 400.
- A swap compares the kinds that the two items have now, even if the old one's has changed since it
  was lent. The new item has to be in the room's building, wherever the old one has been moved to.
- A swap gets `unavailable` if the new item is held at any time from its setup until the meeting ends,
  even by the same meeting, or if another meeting holds the room during that setup. Time that has
  passed counts too. The old item's hold is dropped whole, even if the meeting is under way.
- Rule 1 and rule 2 hold when a meeting is booked or rebooked. A later change to a room, an item or a
  person is never refused for a meeting's sake, and moves nothing. The booked room lists it under
  `problems`, as `room_out_of_service`, `too_few_seats`, `access_needs_unmet`, `equipment_missing` or
  `setup_too_short`.
- A meeting's `without_room` lists its present attendees, required or optional, who have no building or
  whose building has none of its rooms, lowest id first. Optional attendees without a room, and people
  who join remotely, don't make `has_problems` true.
- `problems`, `without_room` and `has_problems` describe things as they are now, even for a meeting
  that has ended. But a booking, a change or a swap that's repeated under its idempotency key gets its
  first reply again, or else 409 `already_done`. It isn't done twice.
- Facilities staff see each booked room's times, headcount and equipment, but no title or names.
  `GET /setups` and a swap's reply never list `access_needs_unmet`, whoever asks. Only the meeting
  itself shows that.
- Rooms and items are taken out of service, and never deleted. Their names are unique in a building.
- A request may have 1,000 required and 1,000 optional attendees, 50 kinds of equipment, 50 access
  tags, and 100 windows within 31 days, and ask for 50 offers. A meeting lasts up to a week, and a
  setup up to a day. A room may have 50 kinds of fixture at a time.
