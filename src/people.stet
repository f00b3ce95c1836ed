// The people of the office, and their tokens.
import error
import json { Json }
import sql { Row }
import server/db
import server/http
import server/row_ids { Id }
import server/verbs { Verbs }
import ./access { Member, People, Role }

pub fn add_routes(edit router: http.Router<Text>) { router.read("GET /me", show_me) }

data Profile is Json, Row { id: Id<People>, name: Text, role: Role }

fn show_me(caller: Member) -> Profile {
  error.found(db.one<Profile>("select * from {access.own_profile(caller)}"))
}
