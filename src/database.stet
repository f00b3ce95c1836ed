// The tables. `stet test` checks every statement in the program against them.
import server/db
import server/idempotency_sql

pub type Migrations {}

// At startup the server runs any of these that it hasn't run before. To change a table, add a step
// at the end, and never edit one that has run. For a rule that spans rows, such as a total, add a
// step from server/db_rules (`stet doc SQL-RULES.checked`).
pub Migrations is db.Schema {
  steps = [
    // Another app has another id, so neither starts on the other's database. Only change it if you
    // copy this project to begin a new app.
    db.app_id("a39e665f58e9e7d0"),
    idempotency_sql.create_table,
    db.step(
      "create_person",
      """
        create table person (
          id bigserial primary key,
          name text not null,
          role text not null check (role in ('member', 'facilities', 'admin')),
          token_hash bytea unique);
        insert into person (name, role) values ('admin', 'admin')
        """,
    ),
    db.step(
      "create_building",
      """
        create table building (id bigserial primary key, name text not null unique);
        alter table person
          add building_id bigint references building,
          add access_needs text[] not null default array[]::text[]
        """,
    ),
    db.step(
      "create_room",
      """
        create table room (
          id bigserial primary key,
          building_id bigint not null references building,
          name text not null,
          in_service boolean not null,
          access text[] not null,
          fixtures jsonb not null,
          unique (building_id, name));
        create table layout (
          room_id bigint not null references room,
          name text not null,
          seats integer not null check (seats > 0),
          setup_minutes integer not null check (setup_minutes >= 0),
          primary key (room_id, name))
        """,
    ),
    db.step(
      "create_item",
      """
        create table item (
          id bigserial primary key,
          building_id bigint not null references building,
          name text not null,
          kind text not null,
          setup_minutes integer not null check (setup_minutes >= 0),
          in_service boolean not null,
          unique (building_id, name))
        """,
    ),
    // Appointments and meetings have random ids, since a sequence would tell of other people's.
    db.step(
      "create_appointment",
      """
        create table appointment (
          id uuid primary key default gen_random_uuid(),
          person_id bigint not null references person,
          title text not null,
          starts_at timestamptz not null,
          ends_at timestamptz not null check (starts_at < ends_at));
        create index on appointment (person_id, ends_at)
        """,
    ),
    // A meeting's times are repeated in its attendees and holds, so that an index finds when each
    // is busy without going through its whole history. A change to them has to update them all.
    db.step(
      "create_meeting",
      """
        create extension if not exists btree_gist;
        create table meeting (
          id uuid primary key default gen_random_uuid(),
          organizer_id bigint not null references person,
          title text not null,
          starts_at timestamptz not null,
          ends_at timestamptz not null check (starts_at < ends_at),
          layout text not null,
          equipment jsonb not null);
        create index on meeting (organizer_id, ends_at);
        create table attendee (
          meeting_id uuid not null references meeting on delete cascade,
          person_id bigint not null references person,
          is_required boolean not null,
          starts_at timestamptz not null,
          ends_at timestamptz not null check (starts_at < ends_at),
          primary key (meeting_id, person_id));
        create index on attendee (person_id, ends_at);
        create table room_hold (
          meeting_id uuid not null references meeting on delete cascade,
          room_id bigint not null references room,
          held_from timestamptz not null,
          ends_at timestamptz not null check (held_from < ends_at),
          primary key (meeting_id, room_id),
          constraint room_held_once
            exclude using gist (room_id with =, tstzrange(held_from, ends_at) with &&));
        create index on room_hold (room_id, ends_at);
        create table item_hold (
          meeting_id uuid not null,
          room_id bigint not null,
          item_id bigint not null references item,
          held_from timestamptz not null,
          ends_at timestamptz not null check (held_from < ends_at),
          primary key (meeting_id, item_id),
          foreign key (meeting_id, room_id) references room_hold on delete cascade,
          constraint item_held_once
            exclude using gist (item_id with =, tstzrange(held_from, ends_at) with &&));
        create index on item_hold (item_id, ends_at)
        """,
    ),
    // Appointments and optional invitations are left out, since they may overlap anything.
    db.step(
      "require_person_once",
      """
        alter table attendee add constraint person_required_once
          exclude using gist (person_id with =, tstzrange(starts_at, ends_at) with &&)
          where (is_required)
        """,
    ).ignorable(),
    // Without this, each of a meeting's rooms goes through all of its attendees to find its own.
    db.step("index_person_building", "create index on person (building_id)").ignorable(),
    // To change a column that a foreign key could refer to, Postgres waits for every transaction
    // that has added a row for this person. No foreign key can use a partial index.
    db.step(
      "revoke_without_waiting",
      """
        alter table person drop constraint person_token_hash_key;
        create unique index person_token_hash_key on person (token_hash)
          where token_hash is not null
        """,
    ).ignorable(),
  ]
}
