// What each booked room has to be made ready with. Facilities staff see all of these, so a setup
// doesn't say what its meeting is about or who attends.
import error
import json { Json }
import uuid { Uuid }
import server/db { Page, Tx }
import server/row
import server/verbs { Verbs }
import ./access { Facilities, ListedItem, Member, Setup, Signed }
import ./booking
import ./buildings { InBuilding }
import ./fields { Paging, Since }
import ./items

pub fn add_routes(edit router: access.Router) {
  router.query("GET /setups", list_setups)
  router.change("POST /setups/swaps", swap_item)
}

fn list_setups(
  staff: Facilities,
  edit tx: Tx,
  filter: InBuilding,
  since: Since,
  paging: Paging,
) -> Page<Setup> {
  var rows = access.setups_for(staff).where("ends_at > {since.time()}")
  if filter.building_id is some(id) { rows = rows.where("building_id = {id}") }
  tx.page<Setup>(rows, "held_from, room_id", paging.page())
}

data Swap is Json { meeting_id: Uuid, item_id: Int, new_item_id: Int }

fn swap_item(staff: Facilities, edit tx: Tx, wanted: Swap) -> Signed<Setup> {
  found = tx.find<items.Listing>(access.items(), wanted.new_item_id)
  new = error.check_field("new_item_id", found, "isn't an item")
  listed = error.found(tx.one<ListedItem>("""
    select * from {access.listed_items(staff)} listed
    where meeting_id = {wanted.meeting_id} and item_id = {wanted.item_id}
    """))

  booking.swap_item(edit tx, staff, listed, new)
  setup = tx.one<Setup>("""
    select * from {access.setups_for(staff)} setup
    where meeting_id = {listed.meeting_id} and room_id = {listed.room_id}
    """)
  staff.sign_off(row.required(setup))
}

pub fn of_meeting(edit tx: Tx, caller: Member, meeting_id: Uuid) -> List<Setup> {
  tx.all<Setup>(
    "select * from {access.setups_of_meeting(caller, meeting_id)} setup order by building_id"
  )
}
