#!/usr/bin/env python3
"""The largest meeting, for people whose calendars are full. README.md gives this size as known to work."""
import os
import subprocess

from served import running, timed

PEOPLE = list(range(2, 2002))
MEETING = dict(required=PEOPLE[:1000], optional=PEOPLE[1000:], layout="boardroom")
MONTH = [{"from": "2040-03-05T08:00:00Z", "to": "2040-04-05T00:00:00Z"}]


# There are far too many rows to add by the routes.
def sql(statements):
    subprocess.run(["psql", os.environ["DATABASE_URL"], "-q", "-v", "ON_ERROR_STOP=1", "-c", statements], check=True)


def twenty_a_day(first):
    """A query for the times 25 minutes apart, from `first`, on each working day of the month."""
    return f"""
        select day + interval '{first}' + i * interval '25 min' as at
        from generate_series(timestamptz '2040-03-05Z', '2040-04-04Z', '24 hours') day, generate_series(0, 19) i
        where extract(isodow from day at time zone 'UTC') < 6"""


def add_people_with_appointments():
    sql(f"""
        insert into person (name, role) select 'person ' || i, 'member' from generate_series(1, 2000) i;
        insert into appointment (person_id, title, starts_at, ends_at)
        select person.id, 'Call', at, at + interval '15 min'
        from ({twenty_a_day("08:25")}) times, person where person.id > 1""")


def search_the_month(**more):
    offers = timed("POST", "/searches", **MEETING, minutes=60, windows=MONTH, **more)["offers"]
    evening = [f"2040-03-05T{quarter // 4}:{quarter % 4 * 15:02}:00.000Z" for quarter in range(67, 77)]
    assert [(offer["starts_at"], offer["busy_optional"]) for offer in offers] == [(at, []) for at in evening], offers


with running(copies=1):
    add_people_with_appointments()
    for _ in range(12):
        search_the_month()
