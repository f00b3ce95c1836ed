// Who is calling, and which rows they may reach. A statement takes each table from one of these
// functions, so a handler can't forget whose rows it may see.

import json { Json }
import keys
import sql { Row }
import server/auth
import server/http { SignedIn }
import server/row_ids { Id }
import server/tables

// ## Callers

// In order of rank, since the library knows a role by its number.
pub type Role = member | facilities | admin
pub Role is Json
pub Role is Row

// Anyone who is signed in, whatever their role.
pub type Member = SignedIn<Text>

pub fn id_of(caller: Member) -> Int {
  caller.id.to_int() else panic("sign_in names each caller by the number of their row")
}

// The first migration adds this person, who is an admin.
const admin_id: Str = "1"

data TokenOwner is Row { id: Int, role: Role }

// The admin's token is a setting. Every other is stored, as its hash.
pub fn sign_in(request: http.SignInRequest, admin_token: keys.Key) -> auth.SignIn<Text> {
  proof = auth.verify_key("ADMIN_TOKEN", request.bearer(), admin_token) catch e {
    return auth.key_unavailable(e)
  }

  if proof is not none {
    return auth.by_proof_lookup(proof, _ => :found(copy admin_id, Int(Role.admin)))
  }

  auth.by_hash(request.bearer(), hash => {
    owner = People.whole().find_by_token<TokenOwner>("token_hash", hash) else return :unknown
    :found("{owner.id}", Int(owner.role))
  })
}

// ## People

pub type People {}
People is tables.Shared { name = "person" }

pub People is row_ids.Table {
  Key = Int
  fn column() -> row_ids.Column { People.whole().ids_in("id") }
}

pub fn own_profile(caller: Member) -> sql.Writable<People, sql.Everyone> {
  People.rows().where("id = {id_of(caller)}")
}
