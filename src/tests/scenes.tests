// Steps for the tests that run the real server beside an empty database.
import json
import keys { FakeKeys }
import server/scenarios { Reply, TestClient, as_user }
import ../facts { Fact, Facts }
import ../samples { van_driver }

const admin_token: Str = "the admin's token for tests"

// The test database accepts any client, so its password is empty.
pub fn server_keys() -> FakeKeys {
  FakeKeys.with_keys([("DATABASE_URL", "".bytes), ("ADMIN_TOKEN", admin_token.bytes)])
}

pub fn with_token(name: Str, token: Str) -> TestClient {
  as_user(name).with_header("authorization", "Bearer {token}")
}

pub fn admin() -> TestClient { with_token("admin", admin_token) }

pub fn hire(role: Str) -> TestClient {
  body = json.object().put("name", "A {role}").put("role", role).finish()
  id = admin().post("/accounts", body).int_at("id")
  with_token(role, admin().post("/accounts/{id}/token", "").text_at("token"))
}

pub fn put_city(code: Str, requirements: [Str]) -> Reply {
  admin().put("/cities/{code}", `{"name":"A city","requirements":[` + requirements.join(",") + "]}")
}

pub fn add_places() {
  for code in ["north", "south"] {
    expect admin().put("/centers/{code}", `{"name":"A center"}`).status() == 204
  }

  identity = `{"name":"Identity","any_of":["passport","national_id"]}`
  record = `{"name":"Record","any_of":["background"]}`
  safe = `{"name":"Safe vehicle","any_of":["vehicle_inspection"],"vehicles":["car","van"]}`
  expect put_city("lisbon", [identity, record, safe]).status() == 204
  expect put_city("porto", [identity, record]).status() == 204
}

pub data Office { clerk: TestClient, reviewer: TestClient }

pub fn open_office() -> Office {
  add_places()
  Office { clerk: hire("clerk"), reviewer: hire("reviewer") }
}

pub fn form(known: Facts, center: Str = "north", on: Str = "2027-01-10") -> Text {
  json.object().put("center", center).put("applied_on", on).put("facts", known).finish()
}

pub fn Office.record(self, known: Facts, center: Str = "north", on: Str = "2027-01-10") -> Int {
  @clerk.post("/applications", form(known, center, on)).int_at("id")
}

pub fn Office.show(self, id: Int) -> Reply { @reviewer.get("/applications/{id}") }

pub fn Office.change(self, id: Int, patch: Str) -> Reply {
  @clerk.patch("/applications/{id}/facts", patch)
}

pub fn Office.change_passport(self, id: Int, number: Str) -> Reply {
  @change(id, `{"passport":{"issuer":"PT","number":"` + number + `"}}`)
}

pub fn correction(version: Int, day: Str) -> Text {
  json.object().put("version", version).put("applied_on", day).finish()
}

// With no `version`, the clerk looks at the application first.
pub fn Office.correct(self, id: Int, day: Str, version: Int? = none) -> Reply {
  seen = version else @show(id).int_at("version")
  @clerk.put("/applications/{id}/applied_on", correction(seen, day))
}

data ListedForm is json.Json { id: Int, applied_on: Text }

pub fn Office.form_dates(self, id: Int) -> List<(Int, Text)> {
  json.decode<List<ListedForm>>(@show(id).json_at("sources"))
    .map(each => (each.id, each.applied_on))
}

pub fn Office.duplicates(self, id: Int) -> Reply { @clerk.get("/applications/{id}/duplicates") }

pub fn Office.duplicate_ids(self, id: Int) -> List<Int> { ids_in(@duplicates(id)) }

pub fn Office.listed(self, query: Str) -> List<Int> { ids_in(@clerk.get("/applications?{query}")) }

// `kind` may have more of the query after it.
pub fn Office.matched(self, kind: Str) -> List<Int> { @listed("matches={kind}") }

fn ids_in(listed: Reply) -> List<Int> {
  List.filled_by(listed.int_at("items.size"), at => listed.int_at("items.{at}.id"))
}

pub fn Office.passed(self, id: Int) -> Text { @show(id).json_at("checklist.passed") }

pub fn Office.status(self, id: Int) -> Text { @show(id).text_at("checklist.status") }

pub fn Office.is_held(self, id: Int) -> Bool { json.decode<Bool>(@show(id).json_at("is_held")) }

pub fn Office.approve(self, id: Int, check: Str, version: Int) -> Reply {
  body = json.object().put("check", check).put("version", version).finish()
  @reviewer.post("/applications/{id}/approvals", body)
}

pub fn Office.pass(self, id: Int, checks: [Str]) {
  version = @show(id).int_at("version")
  for check in checks { expect @approve(id, check, version).status() == 201 }
}

// Approves all that Porto asks for.
pub fn Office.finish(self, id: Int) { @pass(id, ["passport", "background"]) }

pub fn Office.reject(self, id: Int, check: Str) -> Reply {
  body = json.object().put("check", check).put("reason", "It looks forged").finish()
  @reviewer.post("/applications/{id}/rejections", body)
}

pub fn Office.resolve(self, rejection_id: Int) -> Reply {
  @reviewer.post("/rejections/{rejection_id}/resolution", `{"resolution":"It's genuine"}`)
}

pub fn Office.merge_request(
  self,
  id: Int,
  other: Int,
  from_this: [Fact] = [],
  from_other: [Fact] = [],
) -> Text {
  json.object()
    .put("version", @show(id).int_at("version"))
    .put("other", other)
    .put("other_version", @show(other).int_at("version"))
    .put("from_this", from_this)
    .put("from_other", from_other)
    .finish()
}

pub fn Office.merge(
  self,
  id: Int,
  other: Int,
  from_this: [Fact] = [],
  from_other: [Fact] = [],
) -> Reply {
  @clerk.post("/applications/{id}/merge", @merge_request(id, other, from_this, from_other))
}

pub fn Office.ruling_request(
  self,
  id: Int,
  other: Int,
  verdict: Str,
  reason: Str = "I met them",
) -> Text {
  json.object()
    .put("version", @show(id).int_at("version"))
    .put("other", other)
    .put("other_version", @show(other).int_at("version"))
    .put("verdict", verdict)
    .put("reason", reason)
    .finish()
}

pub fn Office.rule(self, id: Int, other: Int, verdict: Str, reason: Str = "I met them") -> Reply {
  @reviewer.post("/applications/{id}/rulings", @ruling_request(id, other, verdict, reason))
}

pub fn Office.rulings(self, id: Int) -> Reply { @clerk.get("/applications/{id}/rulings") }

data ListedRuling is json.Json { ended_at: Text? }

// Whether each of its rulings has ended, oldest first.
pub fn Office.ended(self, id: Int) -> List<Bool> {
  json.decode<List<ListedRuling>>(@rulings(id).json_at("items"))
    .map(each => each.ended_at is not none)
}

pub fn Office.applicant(self, id: Int) -> TestClient {
  with_token("applicant {id}", @clerk.post("/applications/{id}/token", "").text_at("token"))
}

// Returns Ann's application, whose background is rejected, and a finished one with these facts.
pub fn Office.record_held(self, known: Facts) -> (Int, Int) {
  rejected = @record(van_driver())
  expect @reject(rejected, "background").status() == 201
  held = @record(known)
  @finish(held)
  expect @status(held) == "on_hold"
  (rejected, held)
}

// ## Replies

pub fn is_conflict(reply: Reply, code: Str) -> Bool {
  reply.status() == 409 and reply.text_at("code") == code
}

pub fn is_bad_date(reply: Reply) -> Bool {
  reply.status() == 400 and reply.text_at("code") == "bad_date"
}

pub fn is_dated(reply: Reply, version: Int, day: Str) -> Bool {
  reply.status() == 200
    and reply.int_at("version") == version
    and reply.text_at("applied_on") == day
}
