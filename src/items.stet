// Facilities staff keep the pool of portable items, and anyone may read it.
import error
import format { Flat }
import json { Json }
import sql { Row }
import server/db { Page, Tx }
import server/http { Created, Patch }
import server/row
import server/row_ids { Id }
import server/verbs { Verbs }
import ./access { Facilities, Items, Member, Signed }
import ./buildings { InBuilding }
import ./fields { Name, Paging, SetupMinutes, Tag }

pub fn add_routes(edit router: access.Router) {
  router.read("GET /items", list_items)
  router.change("POST /items", create_item)
  router.change("PATCH /items/:id", change_item)
}

pub data Details is Json, Row {
  building_id: Int,
  name: Name,
  kind: Tag,
  setup_minutes: SetupMinutes = 0,
  in_service: Bool = true,
}

pub data Listing is Json, Row { id: Id<Items>, details: Flat<Details> }

fn list_items(_: Member, filter: InBuilding, paging: Paging) -> Page<Listing> {
  var rows = access.items()
  if filter.building_id is some(id) { rows = rows.where("building_id = {id}") }
  db.page<Listing>(rows, "id", paging.page())
}

fn create_item(staff: Facilities, edit tx: Tx, new: Details) -> Signed<Created<Listing>> {
  buildings.check_id(edit tx, new.building_id)
  added = tx.execute_one<Listing>("""
    insert into {access.items_for(staff)} (building_id, name, kind, setup_minutes, in_service)
    values ({new.building_id}, {new.name}, {new.kind}, {new.setup_minutes}, {new.in_service})
    returning *
    """)
  staff.sign_off(Created(row.required(added)))
}

fn change_item(staff: Facilities, edit tx: Tx, id: Int, patch: Patch<Details>) -> Signed<Listing> {
  before = error.found(tx.find<Listing>(access.items(), id))
  details = patch.applied_to(before.details.value)
  buildings.check_id(edit tx, details.building_id)

  after = Listing { id: before.id, details: Flat(details) }
  tx.save(access.items_for(staff), before, after)
  staff.sign_off(after)
}
