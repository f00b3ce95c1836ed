#!/usr/bin/env python3
"""Runs two copies of the built server on one database: races between them, and the largest requests."""
import json
import time
from concurrent.futures import ThreadPoolExecutor

from served import add, call, ok, running, timed


def add_room(building, name, seats, **more):
    room = add("/rooms", building_id=building, name=name, **more)
    ok("PUT", f"/rooms/{room}/layouts/boardroom", seats=seats, setup_minutes=10)
    return room


def add_racers(name, count):
    """Adds a building with this many members, and a room for each. Returns the ids of all three."""
    building = add("/buildings", name=name)
    people = [add("/people", name=f"racer {i}", role="member", building_id=building) for i in range(count)]
    return building, people, [add_room(building, f"room {i}", 2) for i in range(count)]


def add_screen(building, name, setup_minutes=0):
    return add("/items", building_id=building, name=name, kind="screen", setup_minutes=setup_minutes)


def contender(prize, people, rooms, i, starts_at):
    """Racer i's booking, which shares only the prize with the others': a room, a person or screens."""
    return dict(title="Race", starts_at=starts_at, minutes=60, layout="boardroom",
                required=[people[0 if prize == "person" else i]],
                room_ids=[rooms[0 if prize == "room" else i]],
                equipment={"screen": 1} if prize == "screens" else {})


def at_once(requests):
    """Sends each (method, path, body) at the same time, to the two servers in turn."""
    with ThreadPoolExecutor(len(requests)) as pool:
        return list(pool.map(lambda i: call(*requests[i], copy=i % 2), range(len(requests))))


def race():
    """Twelve bookings at once compete for five screens, for one room, or for one person."""
    building, people, rooms = add_racers("Racecourse", 12)
    for i in range(5):
        add_screen(building, f"screen {i}", setup_minutes=5)

    for day, (prize, winners) in enumerate([("screens", 5), ("room", 1), ("person", 1)] * 4, 1):
        replies = at_once([("POST", "/meetings", contender(prize, people, rooms, i, f"2098-01-{day:02}T10:00:00Z"))
                           for i in range(12)])
        statuses = sorted(status for status, _ in replies)
        assert statuses == [201] * winners + [409] * (12 - winners), (prize, replies)
        codes = {json.loads(reply)["code"] for status, reply in replies if status == 409}
        assert codes == {"person_busy" if prize == "person" else "unavailable"}, (prize, codes)
        lent = [item["id"] for status, reply in replies if status == 201
                for item in json.loads(reply)["rooms"][0]["wheel_in"]]
        assert len(set(lent)) == (5 if prize == "screens" else 0), lent


def race_changes():
    """A lengthening, two moves and a booking at once compete for a room, a screen or a person at 14:00."""
    building, people, rooms = add_racers("Paddock", 4)
    add_screen(building, "screen", setup_minutes=5)

    for day, prize in enumerate(["room", "screens", "person"] * 10, 1):
        def at(hour):
            return f"2097-01-{day:02}T{hour:02}:00:00.000Z"

        def meeting(i, hour):
            return contender(prize, people, rooms, i, at(hour))

        before = [ok("POST", "/meetings", **meeting(i, 12 - 2 * i)) for i in range(3)]
        paths = [f"/meetings/{booked['id']}" for booked in before]
        replies = at_once([("PATCH", paths[0], {"minutes": 180}), ("PATCH", paths[1], {"starts_at": at(14)}),
                           ("PATCH", paths[2], {"starts_at": at(14)}), ("POST", "/meetings", meeting(3, 14))])
        won = [json.loads(reply)["ends_at"] for status, reply in replies if status in (200, 201)]
        codes = [json.loads(reply)["code"] for status, reply in replies if status == 409]
        assert won == [at(15)], (prize, replies)
        assert codes == ["person_busy" if prize == "person" else "unavailable"] * 3, (prize, replies)
        for path, was, (status, reply) in zip(paths, before, replies):
            assert ok("GET", path) == (json.loads(reply) if status == 200 else was), (prize, path)


def race_swaps():
    """Four meetings' swaps and a lengthening at once compete for one spare screen at 14:00."""
    building, people, rooms = add_racers("Pit lane", 5)
    screens = [add_screen(building, f"screen {i}") for i in range(4)]
    spare = add_screen(building, "spare", setup_minutes=20)

    def swap(booked):
        lent = booked["rooms"][0]["wheel_in"][0]["id"]
        return "POST", "/setups/swaps", dict(meeting_id=booked["id"], item_id=lent, new_item_id=spare)

    for day in range(1, 11):
        before = [ok("POST", "/meetings", **contender("screens", people, rooms, i, f"2096-01-{day:02}T{hour}:00:00Z"))
                  for i, hour in enumerate([14, 14, 14, 14, 12])]
        assert [booked["rooms"][0]["wheel_in"][0]["id"] for booked in before[:4]] == screens
        assert call(*swap(before[4]))[0] == 200
        paths = [f"/meetings/{booked['id']}" for booked in before]
        before[4] = ok("GET", paths[4])

        replies = at_once([swap(booked) for booked in before[:4]] + [("PATCH", paths[4], {"minutes": 180})])
        assert sorted(status for status, _ in replies) == [200] + [409] * 4, replies
        for path, was, (status, reply) in zip(paths, before, replies):
            shown = ok("GET", path)
            if status == 200:
                assert [item["id"] for item in shown["rooms"][0]["wheel_in"]] == [spare], shown
                assert shown["ends_at"] == f"2096-01-{day:02}T15:00:00.000Z", shown
            else:
                assert json.loads(reply)["code"] == "unavailable" and shown == was, (reply, shown)


def new_token(person):
    return ok("POST", f"/people/{person}/token")["token"]


def race_revocations():
    """An organizer's token ends on one server, while the other is changing her large meeting."""
    ann = add("/people", name="Ann", role="member")
    people = [add("/people", name=f"remote {i}", role="member") for i in range(2000)]

    def busy():
        spans = ok("GET", f"/people/{people[0]}/busy?from=2040-03-05T00:00:00Z&to=2040-03-06T00:00:00Z")["busy"]
        return [(span["starts_at"][11:16], span["ends_at"][11:16]) for span in spans]

    for method, status in [("DELETE", 204), ("POST", 201)]:
        for change, changed in [({"starts_at": "2040-03-05T14:00:00Z"}, ("14:00", "15:00")),
                                ({"minutes": 90}, ("10:00", "11:30"))]:
            for delay in [0.01, 0.04, 0.16]:
                token = new_token(ann)
                path = "/meetings/" + json.loads(call("POST", "/meetings", token=token, body=dict(
                    title="Race", starts_at="2040-03-05T10:00:00Z", minutes=60, layout="boardroom",
                    required=people[:1000], optional=people[1000:], room_ids=[]))[1])["id"]
                with ThreadPoolExecutor(1) as pool:
                    running_change = pool.submit(call, "PATCH", path, change, copy=1, token=token)
                    time.sleep(delay)
                    assert call(method, f"/people/{ann}/token")[0] == status
                    when_told = busy()
                seen = (running_change.result()[0], when_told)
                assert seen in [(401, [("10:00", "11:00")]), (200, [changed])] and busy() == when_told, seen
                assert call("DELETE", path)[0] == 204


def revoke_during_a_flood():
    """A leaked token's stream of writes can't keep an admin from revoking it, and ends when they do."""
    boss = new_token(add("/people", name="Boss", role="admin"))
    for attempt in range(3):
        thief = add("/people", name="Thief", role="facilities")
        token = new_token(thief)

        def flood(i):
            for n in range(2000):
                body = {"name": f"shed {attempt} {i} {n}"}
                if call("POST", "/buildings", body, copy=i % 2, token=token)[0] == 401:
                    return True
            return False

        with ThreadPoolExecutor(16) as pool:
            were_stopped = pool.map(flood, range(16))
            time.sleep(0.3)
            assert call("DELETE", f"/people/{thief}/token", token=boss)[0] == 204
            when_told = count_buildings()
        assert all(were_stopped) and count_buildings() == when_told


def count_buildings():
    page = ok("GET", "/buildings?limit=100")
    count = len(page["items"])
    while page.get("next"):
        page = ok("GET", f"/buildings?limit=100&after={page['next']}")
        count += len(page["items"])
    return count


def largest():
    """The most attendees, access needs, kinds of equipment, windows, days and offers allowed."""
    kinds = [f"kind_{i:035}" for i in range(50)]
    needs = [f"need_{i:035}" for i in range(50)]
    buildings = [add("/buildings", name=f"building {i}") for i in range(10)]
    for building in buildings:
        for i in range(20):
            add_room(building, f"room {i}", 200 + i, access=needs)
        for kind in kinds:
            add("/items", building_id=building, name=kind, kind=kind, setup_minutes=15)
    people = [add("/people", name=f"person {i}", role="member", building_id=buildings[i % 10], access_needs=needs)
              for i in range(2000)]

    meeting = dict(required=people[:1000], optional=people[1000:], layout="boardroom",
                   equipment={kind: 1 for kind in kinds})
    month = [{"from": "2099-01-01T00:00:00Z", "to": "2099-02-01T00:00:00Z"}] * 100
    for minutes, first in [(1, "2099-01-01T00:00:00.000Z"), (10080, "2099-01-01T00:30:00.000Z")]:
        offers = timed("POST", "/searches", **meeting, minutes=minutes, windows=month, limit=50)["offers"]
        assert len(offers) == 50 and offers[0]["starts_at"] == first, offers[0]["starts_at"]
        booked = timed("POST", "/meetings", **meeting, minutes=minutes, title="All hands", starts_at=first,
                       room_ids=[room["id"] for room in offers[0]["rooms"]])
        seen = [(room["headcount"], len(room["wheel_in"]), room["problems"]) for room in booked["rooms"]]
        assert seen == [(200, 50, [])] * 10, seen

    path = f"/meetings/{booked['id']}"
    assert timed("POST", "/searches", **meeting, minutes=10080, windows=month, limit=50,
                 replacing=booked["id"])["offers"] == offers
    moved = timed("PATCH", path, **meeting, minutes=10080, starts_at=offers[-1]["starts_at"],
                  room_ids=[room["id"] for room in offers[-1]["rooms"]])
    assert moved["ends_at"] == offers[-1]["ends_at"] and not moved["has_problems"]
    assert timed("PATCH", path, starts_at=first) == booked
    assert timed("PATCH", path, layout="boardroom") == booked
    assert timed("PATCH", path, minutes=1)["ends_at"] == "2099-01-01T00:31:00.000Z"
    assert timed("PATCH", path, minutes=10080) == booked

    lent = booked["rooms"][0]["wheel_in"][0]
    spare = add("/items", building_id=buildings[0], name="spare", kind=lent["kind"], setup_minutes=20)
    setup = timed("POST", "/setups/swaps", meeting_id=booked["id"], item_id=lent["id"], new_item_id=spare)
    assert setup["held_from"] == "2099-01-01T00:10:00.000Z" and setup["wheel_in"][-1]["id"] == spare, setup
    assert setup["wheel_in"][:-1] == booked["rooms"][0]["wheel_in"][1:]
    assert ok("GET", path) == {**booked, "rooms": [setup] + booked["rooms"][1:]}

    assert len(timed("GET", "/setups?from=2099-01-01T00:00:00Z")["items"]) == 20
    busy = timed("GET", f"/people/{people[0]}/busy?from=1970-01-01T00:00:00Z&to=9998-12-31T23:59:59.999999Z")["busy"]
    assert busy == [{"starts_at": "2099-01-01T00:00:00.000Z", "ends_at": "2099-01-01T00:01:00.000Z"},
                    {"starts_at": "2099-01-01T00:30:00.000Z", "ends_at": "2099-01-08T00:30:00.000Z"}], busy

    def marks():
        return [meeting["has_problems"] for meeting in timed("GET", "/meetings?from=2099-01-01T00:00:00Z")["items"]]

    assert marks() == [False, False]
    ok("PATCH", f"/people/{people[0]}", building_id=add("/buildings", name="Annex"))
    assert marks() == [True, True]
    assert timed("GET", f"/meetings/{booked['id']}")["without_room"] == [people[0]]
    assert call("DELETE", f"/meetings/{booked['id']}") == (204, b"")
    assert marks() == [True]


with running(copies=2):
    race()
    race_changes()
    race_swaps()
    race_revocations()
    revoke_during_a_flood()
    largest()
