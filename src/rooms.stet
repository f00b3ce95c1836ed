// Facilities staff keep the rooms and their seating layouts, and anyone may read them.
import error
import format { Flat }
import json { AsText, Json }
import sql { Row }
import server/db { Page, Tx }
import server/http { Created, Patch }
import server/row
import server/row_ids { Id }
import server/verbs { Verbs }
import ./access { Facilities, Member, Rooms, Signed }
import ./buildings { InBuilding }
import ./fields { Name, Paging, Quantity, Tag, Tags }
import ./placement { Layout }

pub fn add_routes(edit router: access.Router) {
  router.read("GET /rooms", list_rooms)
  router.query("GET /rooms/:id", show_room)
  router.change("POST /rooms", create_room)
  router.change("PATCH /rooms/:id", change_room)
  router.change("PUT /rooms/:id/layouts/:name", set_layout)
  router.change("DELETE /rooms/:id/layouts/:name", remove_layout)
}

// A count of 0 is how a PATCH removes a fixture, so it doesn't count toward the limit.
pub type Fixtures = Map<Tag, Quantity>
  where it.count((_, count) => count > 0) <= 50, "must have at most 50 kinds"

fn without_removed(fixtures: AsText<Fixtures>) -> AsText<Fixtures> {
  var kept: Map<Tag, Quantity> = copy fixtures.value
  kept.retain((_, count) => count > 0)
  AsText(kept)
}

pub data Details is Json, Row {
  building_id: Int,
  name: Name,
  in_service: Bool = true,
  access: Tags = [],
  fixtures: AsText<Fixtures> = AsText(Map()),
}

pub data Listing is Json, Row {
  id: Id<Rooms>,
  details: Flat<Details>,
  layouts: AsText<Map<Tag, Layout>>,
}

pub fn listings() -> sql.Rows<Listing> {
  """
    select room.*, (
      select coalesce(jsonb_object_agg(layout.name, jsonb_build_object(
        'seats', layout.seats, 'setup_minutes', layout.setup_minutes)), jsonb_build_object())
      from {access.layouts()} where layout.room_id = room.id) as layouts
    from {access.rooms()}
    """
}

fn find_room(edit tx: Tx, id: Int) -> Listing { error.found(tx.find<Listing>(listings(), id)) }

fn list_rooms(_: Member, filter: InBuilding, paging: Paging) -> Page<Listing> {
  var rows = listings()
  if filter.building_id is some(id) { rows = rows.where("building_id = {id}") }
  db.page<Listing>(rows, "id", paging.page())
}

fn show_room(_: Member, edit tx: Tx, id: Int) -> Listing { find_room(edit tx, id) }

fn create_room(staff: Facilities, edit tx: Tx, new: Details) -> Signed<Created<Listing>> {
  buildings.check_id(edit tx, new.building_id)
  id = row.required(tx.execute_one<Int>("""
    insert into {access.rooms_for(staff)} (building_id, name, in_service, access, fixtures)
    values ({new.building_id}, {new.name}, {new.in_service}, {new.access}::text[],
      {without_removed(new.fixtures)})
    returning id
    """))
  staff.sign_off(Created(find_room(edit tx, id)))
}

data Saved is Row { id: Int, details: Details }

fn change_room(staff: Facilities, edit tx: Tx, id: Int, patch: Patch<Details>) -> Signed<Listing> {
  before = error.found(tx.find<Saved>(access.rooms(), id))
  var details = patch.applied_to(before.details)
  details.fixtures = without_removed(details.fixtures)
  error.check(
    details.building_id == before.details.building_id,
    "a room can't move to another building",
  )
  tx.save(access.rooms_for(staff), before, Saved { id, details })
  staff.sign_off(find_room(edit tx, id))
}

fn set_layout(
  staff: Facilities,
  edit tx: Tx,
  id: Int,
  name: Tag,
  layout: Layout,
) -> Signed<Listing> {
  _ = find_room(edit tx, id)
  tx.execute("""
    insert into {access.layouts_for(staff)} (room_id, name, seats, setup_minutes)
    values ({id}, {name}, {layout.seats}, {layout.setup_minutes})
    on conflict (room_id, name)
    do update set seats = excluded.seats, setup_minutes = excluded.setup_minutes
    """)
  staff.sign_off(find_room(edit tx, id))
}

fn remove_layout(staff: Facilities, edit tx: Tx, id: Int, name: Tag) -> Signed<()> {
  tx.must_change("delete from {access.layouts_for(staff)} where room_id = {id} and name = {name}")
  staff.sign_off(())
}
