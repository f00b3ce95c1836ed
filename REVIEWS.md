# Reviews

## 2027-01-07, after swaps were added (c5fcec3)
**No bug found.**

### What was tried
All of it was over HTTP, on a real Postgres, under `stet run` and with the program from `stet build`.
- About 10,000 random searches, bookings, changes, swaps, declines, cancellations and edits, on two
  servers, against a new model written from NOTES.md. Offers, holds and `problems` all agreed.
- Odd names, nulls, repeated keys, huge ids, leap seconds, microseconds, the year 9998, and paging.
- Strangers, members and demoted staff, repeats under an idempotency key, and bodies that arrive after
  a meeting's start or end, or after the caller has lost their rights.
- 64 bookings at once, and 16 callers who book, change, swap and cancel on two servers, one of which
  was killed and later restarted. No meeting was left half saved.
- An office of 3,000 people, 310 rooms and 138,000 meetings, and the largest requests allowed.

### For the owner to decide
Each of these was seen, and could hurt a user. These are new, or go further than README.md says:
1. **A month's search for a very large meeting can get 500,** "needs more CPU time", on an idle server.
   For 2,000 people with 8 appointments each working day, most tries failed under `stet run`, and none
   did with the built program. That failed 4 tries in 55 once they had 16 to 20 a day. So a slower
   machine may fail on ordinary calendars, and not only after "a flood of bookings".
2. **A search for more equipment than a building has is slow to say no.** A month's search for 1,000
   screens takes 0.6 s with 100 rooms and 200 items, 4 s with 300 and 500, and 24 to 28 s with 1,000
   of each, where 30 s gets 504. Any member can send one.
3. **A search misses a time that isn't on a quarter hour.** For 30 minutes in a window from 09:10 to
   09:40 it offers nothing, though booking 09:10 succeeds. Rule 5 says "If a time works, the search
   finds it".
4. **A mistaken swap can't be undone.** Swap in an item with a day's setup, and swap straight back. The
   room stays held for the whole day before, and others get `unavailable`. The ticket asks for this,
   but staff can't free that time.
5. **An item whose kind was corrected can't be replaced.** Lend it as a screen, and change its kind to
   `mic`. Swapping it for a screen gets `wrong_item`. Swapping it for a microphone gets 200, and the
   setup still has `equipment_missing`.
6. **Any member can block a colleague for a week,** by inviting them as optional to a meeting with no
   room. Until they decline, a booking that requires them gets `person_busy`, even their own.
7. **`DELETE /people/1/token` gets 204, and ADMIN_TOKEN still works.** An admin may think it's revoked.

These behave as README.md's Limits say:
- During a meeting, a spare that's idle gets `unavailable` if another meeting had it earlier on.
- Once a meeting's setup has begun, adding an optional attendee gets `unavailable` for its own room.
- A member can tell that a colleague has an access need from the room that a search offers, and, with
  `replacing`, that an attendee has something else during their meeting.
- A token still works after the admin who issued it has lost their own.
- Booking 1,000 rooms with 50 items each took 19 s with the built program, and got 500 under
  `stet run`. A list of 50 meetings of 2,000 people with 50 needs each took 3 s.

### Slips that the proofs allow
None is in the program. With all four made in a copy, `stet prove` still passed:
- `GET /people/:id/busy` answers for a day more than was asked about.
- A swap reads the old item's holds in place of the new one's.
- A swap takes the new item's building for the room's.
- A rebooking lets off everyone who's now required, and not just those who already were.

## 2027-01-07, a second look at the same code (43ef32e)
**One bug found.** It's a narrow one.

### Bug: a change is saved after its organizer's token has been revoked
**Input.** Ann, a member, books a meeting that she doesn't attend, with 1,000 required and 1,000
optional people who have no building. She sends `PATCH /meetings/:id` with a new `starts_at`, body and
all. 40 ms later, an admin sends `DELETE /people/:id/token` for her.

**The right answer.** Once the admin has 204, the meeting mustn't move on Ann's word. Either her change
gets 401, or it's saved before the admin is answered. Rule 8 says that a request has only the rights that
its caller still has when it's carried out, "even if it began before their token was revoked", and
README.md says that "a request which is under way loses its rights when its caller does".

**What the program did,** in 10 tries of 10:
1. The admin got 204, and Ann's token got 401 for `GET /me`.
2. An attendee's busy times still showed the old start, so the change hadn't been saved yet.
3. About 0.2 s later Ann's change got 200, and the meeting had moved.

The gap lasts as long as the change takes. It was 1 s for 300 rooms with 20 items each, and 14 to 20 s
for 700 rooms with 50. Replacing her token has the same result as revoking it. If Ann attends the
meeting, the same steps get 401, as they should.

### What was tried
All of it was over HTTP, on a real Postgres, with the program from `stet build`.
- Losing rights while the handler is running or waiting for a lock, where the last review had late
  bodies. A dismissed admin's waiting request for a token got 401. Revoking a token that 32 callers
  were booking with took up to 6 s, but always worked.
- 2,400 writes, retried under their idempotency keys, while the database's connections were cut 1,755
  times, at commits too. None was lost or done twice. The server recovered from an outage.
- An upgrade from 9984602 with data, with the old build still serving, and three servers that start
  at once on an empty database.
- A database with another time zone and date style, and day-long setups across changes of the clocks.
- Tags such as `null`, `0` and `value`, misspelled fields, odd PATCH bodies, and times with offsets.
- Two years of history, with 587,000 meetings in 200 rooms. Lists, searches, bookings, changes and
  swaps each took under 0.2 s. Bookings also all succeeded beside large searches and slow lists.

### For the owner to decide
Each of these was seen, and isn't in the last review:
1. **A repeat doesn't always get its first reply,** though NOTES.md says so. A repeated booking gets
   409 `already_done` if the meeting has since been canceled, or if its reply was over 1 MiB. Nothing
   is booked twice. This is the server library's way, and README.md doesn't list that code.
2. **A large change can take a room that has just been put out of service.** Staff got 200 for that
   while a rebooking of 300 rooms was running. The rebooking got 200 over a second later, with
   `has_problems` false. Reading the meeting again gives true.
3. **A burst of bookings can get 503 though none clash.** With 16 callers making about 300 a second, and
   a revocation waiting behind them, up to 2% did. Postgres, at its default settings, had run out of room
   for predicate locks. README.md doesn't mention `max_pred_locks_per_transaction`.
4. **`/healthz` says `ok` while the database is down,** and other requests get 503.
5. **A misspelled filter is ignored.** `GET /setups?building=1` gets 200 and isn't filtered, whereas a
   misspelled field in a body gets 400.
