# Meeting Room Finder

An HTTP service on Postgres that finds a time and rooms for a meeting across several buildings, and
makes up for missing fixtures with portable equipment.

## Running it
It needs Postgres 14 or later, with the btree_gist extension that comes with it. Build it with
`stet build`, and then:

    export ADMIN_TOKEN=$(openssl rand -hex 16)
    DATABASE_URL=postgres://user:password@localhost/rooms tmp/main

It creates its tables, and listens on 127.0.0.1:8080 unless HOST or PORT says otherwise. Any number
of copies can share the database. Set up a small office, search, and book an offer:

    call() { curl -s -X "$1" "127.0.0.1:8080$2" -H "Authorization: Bearer $TOKEN" --json "$3"; echo; }
    TOKEN=$ADMIN_TOKEN
    call POST /buildings '{"name": "North"}'
    call POST /rooms '{"building_id": 1, "name": "Attic", "access": ["step_free"]}'
    call PUT /rooms/1/layouts/boardroom '{"seats": 6, "setup_minutes": 5}'
    call POST /items '{"building_id": 1, "name": "Screen A", "kind": "screen", "setup_minutes": 10}'
    call POST /people '{"name": "Ann", "role": "member", "building_id": 1, "access_needs": ["step_free"]}'
    TOKEN=$(call POST /people/2/token '' | jq -r .token)

    call POST /searches '{"required": [2], "minutes": 60, "layout": "boardroom", "equipment": {"screen": 1},
      "windows": [{"from": "2040-03-05T09:00:00Z", "to": "2040-03-05T17:00:00Z"}], "limit": 1}'
    call POST /meetings '{"required": [2], "minutes": 60, "layout": "boardroom", "equipment": {"screen": 1},
      "title": "Planning", "starts_at": "2040-03-05T09:00:00Z", "room_ids": [1]}'

The search replies with this, where `held_from` is when a setup begins:

    {"offers": [{"starts_at": "2040-03-05T09:00:00.000Z", "ends_at": "2040-03-05T10:00:00.000Z",
      "busy_optional": [],
      "rooms": [{"id": 1, "name": "Attic", "building_id": 1, "spare_seats": 5,
        "held_from": "2040-03-05T08:50:00.000Z",
        "wheel_in": [{"id": 1, "name": "Screen A", "kind": "screen", "held_from": "2040-03-05T08:50:00.000Z"}]}]}],
     "without_room": []}

## Routes
The roles are `member`, `facilities` and `admin`, and each may do all that those before it may. A `?`
marks a field that can be left out.

| Role | Route | Takes, or does |
|-|-|-|
| member | `POST /searches` | `required`, `optional?`, `minutes`, `layout`, `equipment?`, `windows`, `limit?` |
| | `POST /meetings` | The same first five, and `title`, `starts_at`, `room_ids` |
| | `GET /meetings`, `GET /meetings/:id` | Those that you organize or attend |
| | `DELETE /meetings/:id` | Cancels one that you organized |
| | `DELETE /meetings/:id/attendance` | Declines one |
| | `GET`, `POST /appointments`, `DELETE /appointments/:id` | Your other busy times: `title`, `starts_at`, `ends_at` |
| | `GET /people/:id/busy?from=…&to=…` | When someone is busy between those times |
| | `GET`, `PATCH /me` | `access_needs` |
| | `GET /people`, `/buildings`, `/rooms`, `/rooms/:id`, `/items` | The directory |
| facilities | `POST /buildings`, `PATCH /buildings/:id` | `name` |
| | `POST /rooms`, `PATCH /rooms/:id` | `building_id`, `name`, `access?`, `fixtures?`, `in_service?` |
| | `PUT`, `DELETE /rooms/:id/layouts/:name` | `seats`, `setup_minutes?` |
| | `POST /items`, `PATCH /items/:id` | `building_id`, `name`, `kind`, `setup_minutes?`, `in_service?` |
| | `GET /setups` | What to set up and wheel in, where and when, and any `problems` |
| admin | `POST /people`, `PATCH /people/:id` | `name`, `role`, `building_id?`, `access_needs?` |
| | `POST`, `DELETE /people/:id/token` | Replaces or revokes a token |

- Layouts, kinds of equipment and access needs are tags that you choose, such as `hearing_loop`. A
  room meets a need if its `access` has the same tag.
- A PATCH changes only the fields that it's sent. To remove a fixture, set its count to 0.
- A list takes `limit`, and `after` with the last page's `next`. Rooms, items and setups also take
  `building_id`. Meetings, appointments and setups leave out what has ended by `from`, or by now.
- A booking that can't be had gets 409, with the `code` `too_late`, `person_busy`, `wrong_rooms` or
  `unavailable`.

## What's proved, and what's tested
**Proved,** given the people, rooms, items and busy times that were loaded (src/promises.stet and
src/timeline.stet have the terms):
- Every offer and booking has a room in each required person's building. It seats that building's
  attendees in the requested layout, and meets their access needs.
- Exactly what a room's fixtures lack is wheeled in, from its building's working items.
- Those rooms and items are free from the start of their setup until the meeting ends, and the
  required people are free for the meeting.
- No room that could be had at an offered time has fewer spare seats than the one offered. A search
  returns as many offers as there are times that work, among those that it tries and up to its
  limit, in order of spare seats.
- Someone's busy times are exact inside the window that was asked about, and none reaches outside it.
  They're in order and joined, and come out the same however they're split into appointments and
  meetings.

**Checked by Postgres on every write:** no room or item has two holds that overlap.

**Only tested:** loading and saving rows, and writing replies; which times a search tries, and that
its limit keeps the best; that an offer can be booked; bookings that race or are retried; the
`problems` of a setup; and who may see or change what, including that no other reply gives away more
of a calendar than free or busy. One test compares the whole server with a plain model of the spec,
and another does so for the busy times of generated calendars.
