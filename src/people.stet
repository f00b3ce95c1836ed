// The people of the office, and their tokens. Everyone can read the directory, but someone's access
// needs are shown only to them and to admins.
import error
import format { Flat }
import json { Json }
import sql { Row }
import server/auth
import server/db { Page, Tx }
import server/http { Created, Patch }
import server/row
import server/row_ids { Id }
import server/verbs { Verbs }
import ./access { Admin, Member, People, Role, Signed }
import ./buildings
import ./fields { Name, Paging, Tags }

pub fn add_routes(edit router: access.Router) {
  router.read("GET /me", show_me)
  router.change("PATCH /me", set_own_needs)
  router.read("GET /people", list_people)
  router.change("POST /people", create_person)
  router.change("PATCH /people/:id", change_person)

  // A token is never stored, so a retry can't be sent the same one. It gets a new one.
  router.change("POST /people/:id/token", replace_token, key: :ignored)

  // A repeat revokes again, since the first reply would be untrue of a token that was issued since.
  router.change("DELETE /people/:id/token", revoke_token, key: :ignored)
}

data Details is Json, Row { name: Name, role: Role, building_id: Int?, access_needs: Tags = [] }
data Profile is Json, Row { id: Id<People>, details: Flat<Details> }

fn show_me(caller: Member) -> Profile {
  error.found(db.one<Profile>("select * from {access.own_profile(caller)}"))
}

data OwnNeeds is Json { access_needs: Tags }

fn set_own_needs(caller: Member, edit tx: Tx, new: OwnNeeds) -> Signed<Profile> {
  changed = tx.execute_one<Profile>("""
    update {access.own_profile(caller)} set access_needs = {new.access_needs}::text[] returning *
    """)
  caller.sign_off(error.found(changed))
}

data Listing is Json, Row { id: Int, name: Text, role: Role, building_id: Int? }

fn list_people(_: Member, paging: Paging) -> Page<Listing> {
  db.page<Listing>(access.people(), "id", paging.page())
}

fn create_person(admin: Admin, edit tx: Tx, new: Details) -> Signed<Created<Profile>> {
  if new.building_id is some(building_id) { buildings.check_id(edit tx, building_id) }
  added = tx.execute_one<Profile>("""
    insert into {access.people_for(admin)} (name, role, building_id, access_needs)
    values ({new.name}, {new.role}, {new.building_id}, {new.access_needs}::text[]) returning *
    """)
  admin.sign_off(Created(row.required(added)))
}

fn change_person(admin: Admin, edit tx: Tx, id: Int, patch: Patch<Details>) -> Signed<Profile> {
  before = error.found(tx.find<Profile>(access.people_for(admin), id))
  details = patch.applied_to(before.details.value)
  if details.building_id is some(building_id) { buildings.check_id(edit tx, building_id) }
  if id == access.first_admin and details.role != :admin {
    fail error.conflict("whoever has ADMIN_TOKEN is always an admin", code: "first_admin")
  }

  after = Profile { id: before.id, details: Flat(details) }
  tx.save(access.people_for(admin), before, after)
  admin.sign_off(after)
}

// The person's last token stops working.
fn replace_token(admin: Admin, edit tx: Tx, id: Int) -> Signed<http.Response> {
  token = auth.new_token()
  set_token(edit tx, admin, id, token.hash)
  admin.sign_off(http.json_with_token(201, "token", token))
}

fn revoke_token(admin: Admin, edit tx: Tx, id: Int) -> Signed<()> {
  set_token(edit tx, admin, id, hash: none)
  admin.sign_off(())
}

fn set_token(edit tx: Tx, admin: Admin, id: Int, hash: [u8; 32]?) {
  if id == access.first_admin {
    fail error.conflict(
      "the first admin signs in by ADMIN_TOKEN, which is one of the server's settings",
      code: "first_admin",
    )
  }

  tx.must_change("update {access.people_for(admin)} set token_hash = {hash} where id = {id}")
}
