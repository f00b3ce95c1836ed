// What each booked room has to be made ready with. Facilities staff see all of these, so a setup
// doesn't say what its meeting is about or who attends. problems.stet has the query.
import uuid { Uuid }
import server/db { Page, Tx }
import server/verbs { Verbs }
import ./access { Facilities, Member, Setup }
import ./buildings { InBuilding }
import ./fields { Paging, Since }

pub fn add_routes(edit router: access.Router) { router.query("GET /setups", list_setups) }

fn list_setups(
  staff: Facilities,
  edit tx: Tx,
  filter: InBuilding,
  since: Since,
  paging: Paging,
) -> Page<Setup> {
  var rows = access.setups_for(staff).where("ends_at > {since.time()}")
  if filter.building_id is some(id) { rows = rows.where("building_id = {id}") }
  tx.page<Setup>(rows, "held_from, room_id", paging.page())
}

pub fn of_meeting(edit tx: Tx, caller: Member, meeting_id: Uuid) -> List<Setup> {
  tx.all<Setup>(
    "select * from {access.setups_of_meeting(caller, meeting_id)} setup order by building_id"
  )
}
