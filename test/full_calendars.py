#!/usr/bin/env python3
"""The largest meeting, for people whose calendars are full. README.md gives this size as known to work."""
import json
import os
import subprocess
from concurrent.futures import ThreadPoolExecutor

from served import call, ok, running, timed

PEOPLE = list(range(2, 2002))
MEETING = dict(required=PEOPLE[:1000], optional=PEOPLE[1000:], layout="boardroom")
MONTH = [{"from": "2040-03-05T08:00:00Z", "to": "2040-04-05T00:00:00Z"}]


# There are far too many rows to add by the routes.
def sql(statements):
    subprocess.run(["psql", os.environ["DATABASE_URL"], "-q", "-v", "ON_ERROR_STOP=1", "-c", statements], check=True)


def fill(table, references, insert):
    """Checks the table's foreign keys once at the end, which is much quicker than for each row."""
    keys = [(f"{table}_{parent}_id_fkey", parent, action) for parent, action in references.items()]
    drop = [f"drop constraint {name}" for name, _, _ in keys]
    restore = [f"add constraint {name} foreign key ({parent}_id) references {parent} on delete {action}"
               for name, parent, action in keys]
    sql(f"alter table {table} {', '.join(drop)}; {insert}; alter table {table} {', '.join(restore)}")


def twenty_a_day(first):
    """A query for the times 25 minutes apart, from `first`, on each working day of the month."""
    return f"""
        select day + interval '{first}' + i * interval '25 min' as at
        from generate_series(timestamptz '2040-03-05Z', '2040-04-04Z', '24 hours') day, generate_series(0, 19) i
        where extract(isodow from day at time zone 'UTC') < 6"""


def add_people_with_appointments():
    sql("insert into person (name, role) select 'person ' || i, 'member' from generate_series(1, 2000) i")
    fill("appointment", {"person": "no action"}, f"""
        insert into appointment (id, person_id, title, starts_at, ends_at)
        select lpad(to_hex(row_number() over ()), 32, '0')::uuid, person.id, 'Call', at, at + interval '15 min'
        from ({twenty_a_day("08:25")}) times, person where person.id > 1""")


def double_with_meetings():
    sql(f"""
        insert into meeting (organizer_id, title, starts_at, ends_at, layout, equipment)
        select 1, 'Huddle', at, at + interval '5 min', 'boardroom', '{{}}' from ({twenty_a_day("08:42")}) times""")
    fill("attendee", {"meeting": "cascade", "person": "no action"}, """
        insert into attendee (meeting_id, person_id, is_required, starts_at, ends_at)
        select meeting.id, person.id, false, starts_at, ends_at from meeting, person where person.id > 1""")


def four_at_once(request):
    with ThreadPoolExecutor(4) as pool:
        return list(pool.map(request, range(4)))


def search_the_month(**more):
    offers = timed("POST", "/searches", **MEETING, minutes=60, windows=MONTH, **more)["offers"]
    evening = [f"2040-03-05T{quarter // 4}:{quarter % 4 * 15:02}:00.000Z" for quarter in range(67, 77)]
    assert [(offer["starts_at"], offer["busy_optional"]) for offer in offers] == [(at, []) for at in evening], offers


def refusal(method, path, **body):
    status, reply = call(method, path, body)
    return status, json.loads(reply).get("code")


def use_every_route_that_reads_calendars():
    four_at_once(lambda _: search_the_month())

    week = dict(MEETING, title="Retreat", starts_at="2040-03-12T08:00:00Z", minutes=10080, room_ids=[])
    refused = [(409, "person_busy")] * 4
    assert four_at_once(lambda _: refusal("POST", "/meetings", **week)) == refused

    ids = [ok("POST", "/meetings", **{**week, "starts_at": f"2040-03-{13 + i}T20:00:00Z", "minutes": 60})["id"]
           for i in range(4)]
    assert four_at_once(lambda i: refusal("PATCH", f"/meetings/{ids[i]}", **week)) == refused
    assert four_at_once(lambda i: refusal("PATCH", f"/meetings/{ids[i]}", minutes=10080)) == refused
    search_the_month(replacing=ids[0])

    busy = ok("GET", f"/people/{PEOPLE[-1]}/busy?from={MONTH[0]['from']}&to={MONTH[0]['to']}")["busy"]
    assert len(busy) == 23 * 40 + 4, len(busy)


def each_has_their_own_calendar():
    sql("""
        insert into appointment (person_id, title, starts_at, ends_at)
        select id, 'Shift', at, at + interval '15 min'
        from (select id, timestamptz '2040-03-10 09:00Z' + id % 7 * interval '15 min' as at from person) shifts""")
    offers = ok("POST", "/searches", required=[1], optional=PEOPLE[1000:], minutes=15, layout="boardroom",
                windows=[{"from": "2040-03-10T09:00:00Z", "to": "2040-03-10T10:45:00Z"}])["offers"]
    assert {offer["starts_at"][11:16]: offer["busy_optional"] for offer in offers} == {
        f"{9 + shift // 4:02}:{shift % 4 * 15:02}": [person for person in PEOPLE[1000:] if person % 7 == shift]
        for shift in range(7) if shift != 1}, offers


# On one core, requests that are sent at once always have to share it.
with running(copies=1, STET_CORES="1"):
    add_people_with_appointments()
    for _ in range(12):
        search_the_month()
    double_with_meetings()
    use_every_route_that_reads_calendars()
    each_has_their_own_calendar()
