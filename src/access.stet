// Who is calling, and which rows they may reach. A statement takes each table from one of these
// functions, so a handler can only write what its kind of caller may.
import json { Json }
import keys
import sql { Row }
import server/auth
import server/http
import server/tables

// ## Callers

// The library knows a role by its position here, and lets only the last use the admin's routes.
pub type Role = clerk | reviewer | admin
pub Role is Json
pub Role is Row

pub type Admin = http.Staff<Text>

data TokenOwner is Row { id: Int, role: Role }

// The admin's token is a setting. Every other is stored, as its hash.
pub fn sign_in(request: http.SignInRequest, admin_token: keys.Key) -> auth.SignIn<Text> {
  proof = auth.verify_key("ADMIN_TOKEN", request.bearer(), admin_token) catch e {
    return auth.key_unavailable(e)
  }

  if proof is not none {
    return auth.by_proof_lookup(proof, _ => :found("admin", Int(Role.admin)))
  }

  auth.by_hash(request.bearer(), hash => {
    owner = Accounts.whole().find_by_token<TokenOwner>("token_hash", hash) else return :unknown
    :found("{owner.id}", Int(owner.role))
  })
}

// ## Tables

pub type Accounts {}

Accounts is tables.Shared {
  name = "account"
  fixed = ["role"]
}

pub fn accounts(_: Admin) -> sql.Writable<Accounts, sql.Everyone> { Accounts.rows() }

pub type Centers {}
Centers is tables.Shared { name = "center" }

pub fn centers() -> sql.Rows<Centers> { Centers.rows().read_only() }

pub fn centers_to_change(_: Admin) -> sql.Writable<Centers, sql.Everyone> { Centers.rows() }

pub type Cities {}
Cities is tables.Shared { name = "city" }

pub fn cities() -> sql.Rows<Cities> { Cities.rows().read_only() }

pub fn cities_to_change(_: Admin) -> sql.Writable<Cities, sql.Everyone> { Cities.rows() }
