// Facilities staff keep the list of buildings, and anyone may read it.
import error
import json { Json }
import sql { Row }
import server/db { Page, Tx }
import server/http { Created }
import server/row
import server/row_ids { Id }
import server/verbs { Verbs }
import ./access { Buildings, Facilities, Member, Signed }
import ./fields { Name, Paging }

pub fn add_routes(edit router: access.Router) {
  router.read("GET /buildings", list_buildings)
  router.change("POST /buildings", create_building)
  router.change("PATCH /buildings/:id", rename_building)
}

data Building is Json, Row { id: Id<Buildings>, name: Text }
data Details is Json { name: Name }

fn list_buildings(_: Member, paging: Paging) -> Page<Building> {
  db.page<Building>(access.buildings(), "id", paging.page())
}

fn create_building(staff: Facilities, edit tx: Tx, new: Details) -> Signed<Created<Building>> {
  added = tx.execute_one<Building>(
    "insert into {access.buildings_for(staff)} (name) values ({new.name}) returning *"
  )
  staff.sign_off(Created(row.required(added)))
}

fn rename_building(staff: Facilities, edit tx: Tx, id: Int, new: Details) -> Signed<Building> {
  renamed = tx.execute_one<Building>(
    "update {access.buildings_for(staff)} set name = {new.name} where id = {id} returning *"
  )
  staff.sign_off(error.found(renamed))
}

// Fails with 400 unless a body's building_id names a building.
pub fn check_id(edit tx: Tx, id: Int) {
  _ = error.check_field(
    "building_id",
    tx.find<Building>(access.buildings(), id),
    "isn't a building",
  )
}

// Narrows a list to one building.
pub data InBuilding is http.Query { building_id: Int? = none }
