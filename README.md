# Meeting Room Finder

Meeting Room Finder finds a time and rooms for a meeting in an office that has several buildings. You
say who should come, for how long, and what equipment you need. It offers times when those people are
free, with a room in each of their buildings that seats them and meets their access needs. If a room
lacks a screen or a microphone, it finds a portable one to wheel in. Then you book the offer you like.

It's an HTTP service that speaks JSON and keeps its data in Postgres. Three kinds of people use it:
- **Members** search for times, book and change their meetings, and record their other appointments.
  They see a colleague's calendar only as free or busy.
- **Facilities staff** keep the lists of buildings, rooms and portable items, and see what has to be
  set up where and when. They aren't told what a meeting is about or who attends.
- **Admins** add people, and give each a token to sign in with.

## Running it
You need Postgres 14 or later, with the btree_gist extension that comes with it, and an empty database.
Put that database's address in DATABASE_URL, as in `postgres://user:password@localhost/rooms`. Then
build the server and start it:

    stet build
    export ADMIN_TOKEN=$(openssl rand -hex 16)
    tmp/main &
    curl -s --retry 10 --retry-all-errors 127.0.0.1:8080/healthz; echo

It creates its tables, and listens on 127.0.0.1:8080 unless HOST or PORT says otherwise. Any number
of copies can share the database.

In the same shell, the admin now sets up a small office and gives Ann a token. She searches for an hour
with a screen, and books what she's offered. This needs curl 7.82 or later, and jq.

    call() { curl -s -X "$1" "127.0.0.1:8080$2" -H "Authorization: Bearer $TOKEN" --json "$3"; echo; }
    TOKEN=$ADMIN_TOKEN
    call POST /buildings '{"name": "North"}'
    call POST /rooms '{"building_id": 1, "name": "Attic", "access": ["step_free"]}'
    call PUT /rooms/1/layouts/boardroom '{"seats": 6, "setup_minutes": 5}'
    call POST /items '{"building_id": 1, "name": "Screen A", "kind": "screen", "setup_minutes": 10}'
    call POST /people '{"name": "Ann", "role": "member", "building_id": 1, "access_needs": ["step_free"]}'
    TOKEN=$(call POST /people/2/token '' | jq -r .token)

    call POST /searches '{"required": [2], "minutes": 60, "layout": "boardroom", "equipment": {"screen": 1},
      "windows": [{"from": "2040-03-05T09:00:00Z", "to": "2040-03-05T17:00:00Z"}], "limit": 1}'
    call POST /meetings '{"required": [2], "minutes": 60, "layout": "boardroom", "equipment": {"screen": 1},
      "title": "Planning", "starts_at": "2040-03-05T09:00:00Z", "room_ids": [1]}'

The search offers her the Attic at 09:00, with Screen A to wheel in. Each `held_from` says when a setup
begins, and the room or the item is taken from then on.

    {"offers": [{"starts_at": "2040-03-05T09:00:00.000Z", "ends_at": "2040-03-05T10:00:00.000Z",
      "busy_optional": [],
      "rooms": [{"id": 1, "name": "Attic", "building_id": 1, "spare_seats": 5,
        "held_from": "2040-03-05T08:50:00.000Z",
        "wheel_in": [{"id": 1, "name": "Screen A", "kind": "screen", "held_from": "2040-03-05T08:50:00.000Z"}]}]}],
     "without_room": []}

Person 1, the first admin, signs in by ADMIN_TOKEN alone, and no route can revoke that. To change it,
set a new value of at least 16 bytes and restart every copy of the server. The old value works until
the last copy that has it has stopped.

## Finding a time and booking it
`POST /searches` takes these fields. The first five describe the meeting.

| Field | What it says |
|-|-|
| `required` | The ids of the people who have to be free. There has to be at least one, and each of their buildings gets a room. You attend only if you name yourself |
| `optional` | The ids of people who may be busy. They're counted for seats and access needs even so, but their buildings get no room for their sake. It can be left out |
| `minutes` | How long the meeting lasts |
| `layout` | How the rooms are to be set, such as `boardroom`. A room has a number of seats for each of its layouts |
| `equipment` | How many of each kind every room needs, as in `{"screen": 1}`. What a room's fixtures lack is wheeled in. It can be left out |
| `windows` | The periods to search, each with a `from` and a `to`. The whole meeting has to fit in one. There are no office hours, so list only times that suit you |
| `limit` | The most offers to send, which is 10 if it's left out |
| `replacing` | The id of a meeting of yours that you want to move, if there is one. See "Changing a meeting" |

Layouts, kinds of equipment and access needs are tags that you choose, such as `hearing_loop`. A room
meets a need if its `access` has the same tag.

A search tries each quarter hour at which the meeting fits in a window. If it fits in a window but at no
quarter hour, it tries that window's `from`. Other times can be missed, though a booking may start at any
time. To ask about one, send a window that's just as long as the meeting.

The offers with the fewest spare seats in all come first, then those with the fewest busy optional
attendees, and then the earliest. Each names those attendees in `busy_optional`. `without_room` lists the
people whose building gets no room, and those who have no building and so join remotely.

A search holds nothing, so someone else may book first. To book, send `POST /meetings` the fields that
describe the meeting, with a `title`, the `starts_at` and the `room_ids`. You may name any suitable rooms,
and not just those that were offered. A booking or a change that can't be had gets 409, with the `code`
`too_late`, `person_busy`, `wrong_rooms` or `unavailable`.

Later events can spoil a meeting, as when a screen breaks. Each of its `rooms` lists its `problems`, and
`without_room` lists the attendees who have no building, or no room in theirs. `has_problems`, which is in
your list of meetings too, is true if a room has a problem or a required person's building has no room.

## Changing a meeting
A field that you send replaces the old value whole, `equipment` too. A change that's refused leaves the
meeting as it was.
- **With only `title` or `minutes`,** it keeps its rooms and items, even while it's under way. To be
  lengthened, its required people have to be free for the added time, and its rooms and items have to
  be free then and in service. Neither the old end nor the new one may have passed.
- **With any other field,** it's rebooked, and checked as a new booking would be without it. That's
  `too_late` once it has begun. If its start and end stay the same, those who were already required
  needn't be free. Its items are chosen afresh, so sending the same `room_ids` replaces a broken screen.
- **To find a new time or room,** search with its id as `replacing`. The reply is what it would be if
  you'd canceled it. To take an offer, send its `starts_at` and `room_ids` with the fields that describe
  the meeting. Send an empty `optional` or `equipment` too, or the meeting keeps its own.

## Swapping an item
Until a meeting ends, staff can put `new_item_id` in the place of `item_id`, which is on its list to
wheel in. The reply is that room's setup, and the old item is free for others.
- The new item is held from its own setup time before the start, even if that has passed. So is the
  room, unless it was already held from earlier.
- It gets 400 if `new_item_id` isn't an item, and 404 if there's no such meeting or `item_id` isn't on
  its list. Then it gets 409 with `too_late` if the meeting has ended, `wrong_item` unless the new item
  is another of the same kind, in service and in the room's building, and `unavailable` if that item or
  the room can't be held for that long. A refused swap changes nothing.
- A new length keeps the new item, and a rebooking chooses items afresh.

## All of the routes
The roles are `member`, `facilities` and `admin`, and each may do all that those before it may. A `?`
marks a field that can be left out.

| Role | Route | Takes, or does |
|-|-|-|
| no token | `GET /healthz` | 200 and `ok` if the database can be reached, and otherwise 503 |
| member | `POST /searches` | Finds times and rooms, as above |
| | `POST /meetings` | Books a meeting, as above |
| | `GET /meetings`, `GET /meetings/:id` | Those that you organize or attend |
| | `PATCH /meetings/:id` | Changes one that you organized: any fields of `POST /meetings` |
| | `DELETE /meetings/:id` | Cancels one that you organized. An admin may cancel any, by a setup's `meeting_id` |
| | `DELETE /meetings/:id/attendance` | Declines one |
| | `GET`, `POST /appointments`, `DELETE /appointments/:id` | Your other busy times: `title`, `starts_at`, `ends_at` |
| | `GET /people/:id/busy?from=…&to=…` | When someone is busy between those times |
| | `GET`, `PATCH /me` | `access_needs` |
| | `GET /people`, `/buildings`, `/rooms`, `/rooms/:id`, `/items` | The directory |
| facilities | `POST /buildings`, `PATCH /buildings/:id` | `name` |
| | `POST /rooms`, `PATCH /rooms/:id` | `building_id`, `name`, `access?`, `fixtures?`, `in_service?` |
| | `PUT`, `DELETE /rooms/:id/layouts/:name` | `seats`, `setup_minutes?` |
| | `POST /items`, `PATCH /items/:id` | `building_id`, `name`, `kind`, `setup_minutes?`, `in_service?` |
| | `GET /setups` | What to set up and wheel in, where and when, and any `problems` but `access_needs_unmet` |
| | `POST /setups/swaps` | `meeting_id`, `item_id`, `new_item_id` |
| admin | `POST /people`, `PATCH /people/:id` | `name`, `role`, `building_id?`, `access_needs?` |
| | `POST`, `DELETE /people/:id/token` | Replaces or revokes a token. For person 1, both get 409 `first_admin` |

- A PATCH changes only the fields that it's sent. To remove a fixture, set its count to 0.
- A list takes `limit`, and `after` with the last page's `next`. Rooms, items and setups also take
  `building_id`. Meetings, appointments and setups leave out what has ended by `from`, or by now.
- `/healthz` tells of the database's loss or return within 5 seconds. It makes a connection of its own,
  so leave room for that in Postgres's `max_connections`. After a failover, other requests may get 503
  for some seconds more, until their old connections have been replaced.

## Limits

### In everyday use
- An invitation makes an optional attendee busy until they decline it.
- A booking's setup may not begin in the past, even if the meeting's old one is under way. So in the
  minutes before a meeting starts, rebooking it can get `unavailable`, even for the room that it has.
- A swap's holds can't overlap others that have ended. So a spare that's idle now gets `unavailable` if
  it was in use earlier in the meeting, or if it or the room was in use when its setup would have begun.
- Swapping back doesn't free the room time that a mistaken swap took.
- An item whose kind has been changed can only be swapped for one of its present kind.
- A repeat under an idempotency key can get 409 `already_done` in place of its first reply, as when the
  meeting has since been canceled or that reply was over 1 MiB.

### Privacy and trust
- A room's use isn't part of a colleague's calendar, so long as no title or name is shown. Searches
  show when a room is taken, and staff see its headcount, which can suggest who's in a meeting.
- A member may be able to work out a colleague's access needs from the rooms that a search offers.
  Rooms' access tags are visible to all.
- A search with `replacing` tells an organizer whether an attendee is also busy with something else
  during that meeting, just as canceling it would.
- A token outlasts the admin who issued it, so replace those tokens when an admin is dismissed.
- There are no quotas, and a flood of bookings can make a large search fail.

### In a very large office
- Calendars have no limit. A month's search is known to work for 2,000 people who each have 40 meetings
  and appointments every working day, in about 2 seconds, and with four such searches at once. One that
  needs over 256 MiB gets 507, and one that takes over 30 seconds gets 504.
- A search for more equipment than a large building has is slow, and takes about 7 seconds for a month
  with 300 rooms and 500 items.
- A list of meetings checks every attendee of each. A page of 100 that each have 2,000 people with 50
  access needs takes about 12 seconds, so ask for a smaller `limit` if yours are like that.
- A meeting that wheels 50 items into each of 1,000 rooms takes 15 to 20 of the 30 seconds that a
  booking may have, and can take twice as long or more to change.

## What's proved, and what's only tested
The code that decides is proved: given the present time, and the people, rooms, items and busy times
that it's handed, it always gives the answers below. That it's handed the right ones is only tested. So
are all SQL and JSON, the codes of refusals, and that the answer is what gets saved. The proofs don't
rule out a panic or a timeout.

The numbers are those of the rules in NOTES.md. src/promises.stet and src/timeline.stet define the terms
of the proofs. "The model" is a slow, plain version of the spec, which src/model_trials.tests compares
with the server through random searches, bookings, changes, swaps and edits to the office.

### Rooms and equipment
**Proved,** for every offer, booking and rebooking:
- There's one room in each required person's building. It seats that building's attendees in the
  requested layout, and meets their access needs. (1)
- Exactly what a room's fixtures lack is wheeled in, from its building's working items. (2)

**Only tested,** against the model: the choice among rooms with as many spare seats, which items are
lent, and a booked meeting's `problems`, `without_room` and `has_problems`. (11)

### Nothing is booked twice
**Proved:**
- The rooms and items of an offer, a booking or a rebooking are free from the start of their setup until
  the meeting ends, and are held for no longer. Neither the meeting nor a setup begins in the past. (3)
- Its required people are free. If a rebooking keeps its start and end, those who were already required
  needn't be. Working out who those are is only tested. (4)
- A booking, a change or a swap is checked before it saves attendees or holds, in the same transaction.
- Each of those, and a search, asks for busy times over a long enough period, setups included.

**Checked by Postgres** on every write: no room or item has two holds that overlap (3), and nobody is
required in two meetings at once (4). No constraint keeps a required person clear of their appointments
and optional invitations, since those may be added on top later. That rests on the proved check, and on
serializable transactions.

**Only tested:** bookings, changes and swaps that race, are retried or meet failures (12). Those are
simulated, and two real servers also race each other.

### Searching and booking
**Proved:**
- A search tries just the times that are described above, and so some time in every window that's long
  enough. Up to its limit, it offers each one that works, once, in the order that's described. (5)
- No time that the limit leaves out could beat one that it keeps, and no room that could be had at an
  offered time has fewer spare seats than the one offered. (5)
- Its results have just those times, rooms and items, and name the right people as busy or as being
  without a room.
- A booking is accepted if it names a suitable room for each building, and its time, people, rooms and
  items can be had. It's only refused for a reason that's true. So an offer can be booked if nothing
  has changed, the time included.

**Only tested:** that a search with `replacing` sets aside just that meeting, and that its offers can be
taken (5). Also that full calendars can be searched and booked, in test/full_calendars.py.

### Changes and swaps
**Proved:**
- A new length is too late exactly if the old or the new end has passed. Otherwise a shorter one is
  accepted. A longer one is accepted exactly if the required people, rooms and items are free for the
  added time, and the rooms and items are in service. A busy person is the first reason given. (3, 4)
- A swap is too late exactly if the meeting has ended. Until then, it's accepted exactly if both of
  these hold, and the first that doesn't is the reason given. (3)
  - The new item is another of the same kind, in service and in the room's building.
  - It's free from its setup until the meeting ends, and the room is free for any time that this adds.
- After a swap, the new item is held from its setup. So is the room, unless it was held from earlier.

**Only tested,** with the model too: which kind a change is, the values that it keeps, that a meeting
which has begun can't be rebooked, and that no other meeting is altered (12). So is finding a swap's old
item, and that the rest of its meeting stays as it was (13).

### Privacy
**Proved:** someone's busy times are exact inside a window, and none reaches outside it. They're in order
and joined, and come out the same however they're split into appointments and meetings. (6, 7)

**Only tested:**
- That this is the window which you asked about. src/calendars.tests tries it on generated calendars.
- That no other reply gives away more of a calendar than free or busy (6). src/access.tests compares what
  an outsider is told in two worlds. They differ in whether someone has a meeting or an appointment, in a
  meeting's title, organizer and attendees, or in someone's access needs. In both, the same rooms are
  held for as many people, and a search is offered the same rooms, so these tests leave out the limits
  above on a room's use and on access needs.
- That what staff see of a setup depends only on how many attend (10), in src/setups.tests.

### Who may do what
**Checked by the compiler:** no route can use the server library's own check of a signed-in caller, which
doesn't read their rights again, and every route that saves ends with the caller's sign-off, which checks
them once more (8). A change, or a search with `replacing`, comes after the check for the meeting's
organizer, and a swap after the check for facilities staff or an admin (9).

**Only tested:**
- That those checks admit the right people, and who may see, change or cancel what, for each role and
  each part in a meeting. (9)
- That a request which is under way loses its rights when its caller does, and saves nothing after the
  admin is answered, who doesn't have to wait for it. Also that a token works just until an admin is
  told that it has ended. (8)

### Running the server
**Only tested:** that `/healthz` follows the database, in src/health.tests and test/outage.py, and that
ADMIN_TOKEN can be changed, in test/admin_token.py.
