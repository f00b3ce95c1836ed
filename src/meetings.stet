// The routes for booked meetings.
import json { Json }
import server/db { Tx }
import server/http { Created }
import server/verbs { Verbs }
import ./access { Member }
import ./booking { NewMeeting }

pub fn add_routes(edit router: http.Router<Text>) {
  router.change("POST /meetings", create_meeting)
}

data Booked is Json { id: Int }

fn create_meeting(caller: Member, edit tx: Tx, new: NewMeeting) -> Created<Booked> {
  Created(Booked { id: booking.book(edit tx, caller, new) })
}
