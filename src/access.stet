// Who is calling, and which rows they may reach. A statement takes each table from one of these
// functions, so a handler can only write what its kind of caller may.
import error
import json { Json }
import keys
import sql { Row }
import client/new_token { NewToken }
import server/auth
import server/db { Tx }
import server/http { SignedIn }
import server/tables
import server/verbs { NoDatabase }
import ./checks { Check }

// ## Callers

// The library knows a role by its position here, and lets only the last use the admin's routes.
pub type Role = applicant | clerk | reviewer | admin
pub Role is Json
pub Role is Row

pub type Admin = http.Staff<Text>

// Permission to read every application, or `only` one and those that it's combined with.
pub check Reader { only: Int? }

// An applicant's hold depends on applications that they can't read. package.stet says who may ask.
pub fn reader_for_holds() -> Reader { Reader { only: none } }

// Anyone who works here, and so may read every center's applications.
pub check Employee { pub reader: Reader }

pub Employee is verbs.Caller<Text> {
  checks = ["employee"]
  role = Int(Role.clerk)
  fn admit(take _by: SignedIn<Text>, _given: (), edit _tx: NoDatabase) -> Employee {
    Employee { reader: Reader { only: none } }
  }
}

// Recording facts and approving them are separate jobs, so no role includes another.
pub check Clerk { pub id: Int, pub reader: Reader }

pub Clerk is verbs.Caller<Text> {
  checks = ["clerk"]
  fn admit(take by: SignedIn<Text>, _given: (), edit _tx: NoDatabase) -> Clerk {
    Clerk { id: account_in_role(by, :clerk), reader: Reader { only: none } }
  }
}

pub check Reviewer { pub id: Int, pub reader: Reader }

pub Reviewer is verbs.Caller<Text> {
  checks = ["reviewer"]
  fn admit(take by: SignedIn<Text>, _given: (), edit _tx: NoDatabase) -> Reviewer {
    Reviewer { id: account_in_role(by, :reviewer), reader: Reader { only: none } }
  }
}

fn account_in_role(caller: SignedIn<Text>, role: Role) -> Int {
  if caller.role != Int(role) { fail error.forbidden() }
  caller.id.to_int() else panic("everyone but the admin has an account")
}

pub check Applicant { pub application_id: Int, pub reader: Reader }

// This keeps applicants' ids apart from accounts'.
const applicant_prefix: Str = "applicant:"

pub Applicant is verbs.Caller<Text> {
  checks = ["applicant"]
  may_write = false

  fn admit(take by: SignedIn<Text>, _given: (), edit _tx: NoDatabase) -> Applicant {
    digits = by.id.strip_prefix(applicant_prefix) else fail error.forbidden()
    application_id = digits.to_int() else panic("sign_in puts an id after the prefix")
    Applicant { application_id, reader: Reader { only: application_id } }
  }
}

data TokenAccount is Row { id: Int, role: Role }
data TokenApplication is Row { id: Int }

// The admin's token is a setting. Every other is stored, as its hash.
pub fn sign_in(request: http.SignInRequest, admin_token: keys.Key) -> auth.SignIn<Text> {
  proof = auth.verify_key("ADMIN_TOKEN", request.bearer(), admin_token) catch e {
    return auth.key_unavailable(e)
  }

  if proof is not none {
    return auth.by_proof_lookup(proof, _ => :found("admin", Int(Role.admin)))
  }

  auth.by_hash(request.bearer(), hash => {
    if Accounts.whole().find_by_token<TokenAccount>("token_hash", hash) is some(account) {
      return :found("{account.id}", Int(account.role))
    }

    own = Applications.whole().find_by_token<TokenApplication>("token_hash", hash)
      else return :unknown
    :found("{applicant_prefix}{own.id}", Int(Role.applicant))
  })
}

// The applicant's earlier tokens stop working, whichever of their forms each was issued for.
pub fn replace_applicant_token(edit tx: Tx, clerk: Clerk, id: Int, form_ids: [Int]) -> NewToken {
  rows = applications_to_change(clerk)
  token = auth.new_token()
  tx.must_change("update {rows} set token_hash = null where id = any({form_ids})")
  tx.must_change("update {rows} set token_hash = {token.hash} where id = {id}")
  token
}

// ## Tables

pub type Accounts {}

Accounts is tables.Shared {
  name = "account"
  fixed = ["role"]
}

pub fn accounts(_: Admin) -> sql.Writable<Accounts, sql.Everyone> { Accounts.rows() }

pub type Centers {}
Centers is tables.Shared { name = "center" }

pub fn centers() -> sql.Rows<Centers> { Centers.rows().read_only() }

pub fn centers_to_change(_: Admin) -> sql.Writable<Centers, sql.Everyone> { Centers.rows() }

pub type Cities {}
Cities is tables.Shared { name = "city" }

pub fn cities() -> sql.Rows<Cities> { Cities.rows().read_only() }

pub fn cities_to_change(_: Admin) -> sql.Writable<Cities, sql.Everyone> { Cities.rows() }

pub type Applications {}

Applications is tables.Shared {
  name = "application"
  fixed = ["center", "recorded_by"]
}

pub fn applications(reader: Reader) -> sql.Rows<Applications> {
  rows = Applications.rows().read_only()
  id = reader.only else return rows
  rows.where("""
    coalesce(merged_into, id) =
      (select coalesce(own.merged_into, own.id) from {rows} own where own.id = {id})
    """)
}

pub fn applications_to_change(_: Clerk) -> sql.Writable<Applications, sql.Everyone> {
  Applications.rows()
}

pub type Approvals {}

Approvals is tables.Shared {
  name = "approval"
  fixed = ["application_id", "kind", "seen"]
}

pub fn approvals(reader: Reader) -> sql.Rows<Approvals> {
  rows = Approvals.rows().read_only()
  if reader.only is none { return rows }
  rows.where("application_id in (select form.id from {applications(reader)} form)")
}

pub fn approvals_to_add(_: Reviewer) -> sql.Writable<Approvals, sql.Everyone> { Approvals.rows() }

// Reopens every approval on these forms, unless its check is in `kept`. This is all that a clerk's
// change can do to an approval. It names the checks to keep, so that one which the caller
// overlooked is reopened.
pub fn reopen_checks_except(edit tx: Tx, _: Reader, form_ids: [Int], kept: [Check]) {
  tx.execute("""
    update {Approvals.rows()} set reopened_at = now()
    where application_id = any({form_ids}) and reopened_at is null and kind <> all({kept})
    """)
}

pub type Rejections {}

Rejections is tables.Shared {
  name = "rejection"
  fixed = ["application_id", "kind", "reason"]
}

pub fn rejections(reader: Reader) -> sql.Rows<Rejections> {
  rows = Rejections.rows().read_only()
  if reader.only is none { return rows }
  rows.where("application_id in (select form.id from {applications(reader)} form)")
}

pub fn rejections_to_change(_: Reviewer) -> sql.Writable<Rejections, sql.Everyone> {
  Rejections.rows()
}

pub type FormerClues {}

FormerClues is tables.Shared {
  name = "former_clue"
  fixed = ["application_id", "clue", "rejection_ids"]
}

pub fn former_clues(reader: Reader) -> sql.Rows<FormerClues> {
  rows = FormerClues.rows().read_only()
  if reader.only is none { return rows }
  rows.where("application_id in (select form.id from {applications(reader)} form)")
}

pub fn former_clues_to_add(_: Clerk) -> sql.Writable<FormerClues, sql.Everyone> {
  FormerClues.rows()
}

pub type Rulings {}

Rulings is tables.Shared {
  name = "ruling"
  fixed = ["application_id", "other", "verdict", "reason"]
}

// Each names a second application, so an applicant reads none.
pub fn rulings(reader: Reader) -> sql.Rows<Rulings> {
  rows = Rulings.rows().read_only()
  if reader.only is none { rows } else { rows.where("false") }
}

pub fn rulings_to_change(_: Reviewer) -> sql.Writable<Rulings, sql.Everyone> { Rulings.rows() }

// This is all that a clerk's change can do to a ruling.
pub fn end_rulings(edit tx: Tx, _: Clerk, id: Int) {
  tx.execute("""
    update {Rulings.rows()} set ended_at = now()
    where (application_id = {id} or other = {id}) and ended_at is null
    """)
}
