// What has spoiled a meeting since it was booked. These queries read the meetings that they're
// handed, and access.stet decides who's shown the answers.
import json { Json }
import sql { Row, Rows, Sql }
import uuid { Uuid }
import ./access { Attendees, ItemHolds, Meetings, RoomHolds, Setup }

pub data Bookings {
  meetings: Rows<Meetings>,
  attendees: Rows<Attendees>,
  room_holds: Rows<RoomHolds>,
  item_holds: Rows<ItemHolds>,
}

// ## A room's problems

// A screen can break after it has been booked, and staff have to be able to record that. So such a
// change is never refused, and the setups that it spoils say so for as long as it lasts.
pub type Problem =
  | room_out_of_service
  | too_few_seats
  | access_needs_unmet
  | equipment_missing
  | setup_too_short

pub Problem is Json, Row

// Lists the problems of one row of `setups`. Its `locals` are the attendees from the room's
// building, and `lent` is what's wheeled in. A layout that has been deleted has no seats.
fn room_problems(with_needs: Bool) -> sql.Fragment<Problem> {
  """
    array_remove(array[
      case when not room.in_service then 'room_out_of_service' end,
      case when locals.headcount > coalesce(layout.seats, 0) then 'too_few_seats' end,
      case when {with_needs} and not locals.are_needs_met then 'access_needs_unmet' end,
      case when exists (
        select 1 from jsonb_each_text(meeting.equipment) wanted
        where wanted.value::int > coalesce((room.fixtures ->> wanted.key)::int, 0)
          + coalesce(cardinality(array_positions(lent.usable_kinds, wanted.key)), 0)
      ) then 'equipment_missing' end,
      case when meeting.starts_at - room_hold.held_from < layout.setup_minutes * interval '1 min'
        or lent.is_rushed then 'setup_too_short' end
    ], null)
    """
}

const is_local: Sql = "attendee.meeting_id = meeting.id and person.building_id = room.building_id"

// An item only counts toward the equipment while it's in service and in the room's building.
const lent_columns: Sql = """
  jsonb_agg(jsonb_build_object('id', item.id, 'name', item.name, 'kind', item.kind,
    'held_from', item_hold.held_from) order by item.id) as wheel_in,
  array_agg(item.kind)
    filter (where item.in_service and item.building_id = room.building_id) as usable_kinds,
  bool_or(meeting.starts_at - item_hold.held_from < item.setup_minutes * interval '1 min')
    as is_rushed
  """

// Without `with_needs`, nothing in a setup depends on who attends, but only on how many.
//
// `locals` has a subquery for each column, so that Postgres works them out only for a page's rows.
pub fn Bookings.setups(self, with_needs: Bool) -> Rows<Setup> {
  """
    select room_hold.*, room.name as room_name, room.building_id,
      meeting.starts_at, meeting.layout, meeting.equipment,
      locals.headcount, coalesce(lent.wheel_in, '[]') as wheel_in,
      {room_problems(with_needs)} as problems
    from {@room_holds}
      join {access.rooms()} on room.id = room_hold.room_id
      join {@meetings} on meeting.id = room_hold.meeting_id
      left join {access.layouts()} on layout.room_id = room.id and layout.name = meeting.layout
      cross join lateral (
        select
          (select count(*)
            from {@attendees} join {access.people()} on person.id = attendee.person_id
            where {is_local}) as headcount,
          (select bool_and(person.access_needs <@ room.access)
            from {@attendees} join {access.people()} on person.id = attendee.person_id
            where {is_local}) as are_needs_met
      ) locals
      cross join lateral (
        select {lent_columns}
        from {@item_holds} join {access.items()} on item.id = item_hold.item_id
        where item_hold.meeting_id = meeting.id and item_hold.room_id = room.id
      ) lent
    """
}

// ## A meeting's problems

// An attendee who has no building, or whose building has none of the meeting's rooms.
pub data Roomless is Row { meeting_id: Uuid, person_id: Int, is_required: Bool, building_id: Int? }

pub fn Bookings.roomless(self) -> Rows<Roomless> {
  """
    select attendee.meeting_id, attendee.person_id, attendee.is_required, person.building_id
    from {@attendees} join {access.people()} on person.id = attendee.person_id
    where not exists (
      select 1 from {@room_holds} join {access.rooms()} on room.id = room_hold.room_id
      where room_hold.meeting_id = attendee.meeting_id and room.building_id = person.building_id)
    """
}

// True of a meeting in which a room has a problem, or a required person's building has no room.
pub fn Bookings.has_problems(self) -> sql.Where<Meetings> {
  """
    exists (
      select 1 from {@setups(with_needs: true)} setup
      where setup.meeting_id = meeting.id and cardinality(setup.problems) > 0
      union all
      select 1 from {@roomless()} roomless
      where roomless.meeting_id = meeting.id
        and roomless.is_required and roomless.building_id is not null)
    """
}
