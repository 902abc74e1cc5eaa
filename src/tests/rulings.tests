// Reviewers' rulings on whether two applicants are one.
import json
import keys { KeyChecks }
import server/scenarios { Reply }
import ../facts { Fact, Facts }
import ../main { with_server }
import ../samples { ann, ann_with_other, bo, van_driver }
import ./scenes { Office, admin, form, is_conflict, open_office }

with scenarios
with Keys, KeyChecks = scenes.server_keys()

// ## Making a ruling

test "a ruling is listed once for both sides, with the ids that it was made on" {
  with_server(() => {
    office = open_office()
    (a, b, c) = (office.record(ann()), office.record(ann()), office.record(ann()))
    before = [a, b].map(id => office.show(id).body)
    made = office.rule(b, a, "same")
    expect made.status() == 201 and [a, b].map(id => office.show(id).body) == before

    listed = office.rulings(a)
    expect listed.body == office.rulings(b).body and office.ended(c) == []
    expect listed.text_at("items.0.ruled_at").starts_with("2027-03-01")
    expect listed.json_at("items.0")
      == json.object()
        .put("id", made.int_at("id"))
        .put("application_id", b)
        .put("other", a)
        .put("verdict", "same")
        .put("reason", "I met them")
        .put("ruled_by", 2)
        .put("ruled_at", listed.text_at("items.0.ruled_at"))
        .finish()

    for id in [a, b] { expect office.rule(id, c, "different").status() == 201 }
    expect office.ended(a) == [false, false]

    // This merge changes no fact, and still ends all three.
    expect office.merge(a, b).int_at("version") == 2
    for id in [a, b] { expect office.ended(id) == [true, true, true] }
    path = "/applications/{a}/rulings"
    rest = admin().get("{path}?after={admin().get("{path}?limit=2").text_at("next")}")
    expect rest.int_at("items.size") == 1 and rest.int_at("items.0.application_id") == b
  })
}

test "a ruling is refused as a merge is, before the two are compared" {
  with_server(() => {
    office = open_office()
    (id, gone, stranger) = (office.record(ann()), office.record(ann()), office.record(bo()))
    for reason in ["", "\u{200b}", "é".repeat(1001)] {
      expect office.rule(id, gone, "same", reason).text_at("field") == "reason"
    }

    expect office.rule(id, gone, "unsure").text_at("field") == "verdict"
    expect office.rule(id, id, "same").text_at("code") == "same_application"
    expect office.merge(id, gone).status() == 200
    expect is_conflict(office.rule(gone, stranger, "different"), "merged")
    expect is_conflict(office.rule(stranger, gone, "different"), "merged")

    path = "/applications/{id}/rulings"
    for changed in [id, stranger] {
      request = office.ruling_request(id, stranger, "same")
      expect office.change(changed, `{"address":null}`).status() == 200
      expect is_conflict(office.reviewer.post(path, request), "stale_version")
      expect office.reviewer.post("/applications/99/rulings", request).status() == 404
      unknown = request.replace("\"other\":{stranger}", `"other":99`)
      expect office.reviewer.post(path, unknown).status() == 404
    }

    expect office.ended(id) == []
  })
}

test "a merge and a ruling refuse a pair for the same reasons, in the same order" {
  with_server(() => {
    office = open_office()
    (a, b) = (office.record(van_driver()), office.record(van_driver()))
    expect office.merge(a, b).status() == 200
    c = office.record(van_driver("Cora Reis", "P3"))

    for (route, with_itself, once_compared) in [
      ("merge", "it can't be merged with itself", "not_same_person"),
      ("rulings", "it can't be compared with itself", "not_duplicates"),
    ] {
      itself = send_pair(office, route, c, 9, other: c)
      expect itself.status() == 400 and itself.text_at("code") == "same_application"
      expect itself.text_at("error") == with_itself
      expect send_pair(office, route, c, 9, other: 99).status() == 404
      expect is_conflict(send_pair(office, route, c, 9, other: b), "merged")
      expect is_conflict(send_pair(office, route, c, 9, other: a), "stale_version")
      expect is_conflict(send_pair(office, route, c, 1, other: a), once_compared)
    }
  })
}

// Asks for a merge or for a ruling of `different`, with the other at version 2.
fn send_pair(office: Office, route: Str, id: Int, version: Int, other: Int) -> Reply {
  path = "/applications/{id}/{route}"
  pair = json.object().put("version", version).put("other", other).put("other_version", 2)
  if route == "merge" { return office.clerk.post(path, pair.finish()) }
  office.reviewer.post(path, pair.put("verdict", "different").put("reason", "I met them").finish())
}

test "a shared phone holds nobody, and isn't enough to rule two the same" {
  with_server(() => {
    office = open_office()
    a = office.record(Facts { ..van_driver(), phone: ann().phone })
    expect office.reject(a, "background").status() == 201
    bea = Facts { ..van_driver("Bea Lee", "P2"), phone: ann().phone }
    recorded = office.clerk.post("/applications", form(bea))
    b = recorded.int_at("id")
    expect recorded.int_at("open_matches") == 0 and office.duplicate_ids(b) == [a]
    expect office.duplicates(b).json_at("items.0.phone_only") == "true"
    office.finish(b)
    expect office.status(b) == "ready"
    expect is_conflict(office.rule(a, b, "same"), "not_same_person")
    expect office.rule(a, b, "different").status() == 201

    c = office.record(van_driver("Cora Reis", "P3"))
    for verdict in ["same", "different"] {
      expect is_conflict(office.rule(a, c, verdict), "not_duplicates")
    }
  })
}

test "two with different birth dates can't be ruled the same, even with one passport" {
  with_server(() => {
    office = open_office()
    (a, b) = (office.record(ann()), office.record(ann_with_other(["birth_date"])))
    expect is_conflict(office.rule(a, b, "same"), "not_same_person")
  })
}

test "a ruling is refused after a merge that its reviewer never saw, even if no fact changed" {
  with_server(() => {
    office = open_office()
    x = office.record(van_driver(passport: "P2"))
    expect office.reject(x, "background").status() == 201
    a = office.record(Facts { ..van_driver(), national_id: ann().national_id })
    office.finish(a)
    b = office.record(Facts { ..van_driver(passport: "P2"), national_id: ann().national_id })

    request = office.ruling_request(a, x, "different")
    merged = office.merge(a, b, from_this: [:passport])
    expect is_conflict(office.reviewer.post("/applications/{a}/rulings", request), "stale_version")
    expect merged.int_at("version") == 2 and office.status(a) == "on_hold"
    expect office.rule(a, x, "different").status() == 201 and office.status(a) == "ready"
  })
}

// ## What a ruling does, and what ends it

test "of all the facts, only a name, a birth date or an identity document ends a ruling" {
  with_server(() => {
    office = open_office()
    (a, b) = (office.record(ann()), office.record(ann()))
    side = each(a, b)
    retyped = json.encode(ann()).replace("Lee", " LEE").replace("PT", "pt")
    for fact in Fact.all {
      expect office.rule(a, b, "different").status() == 201
      expect office.change(side, retyped).status() == 200 and office.ended(a).last() == false
      for known in [ann_with_other([fact.name]), ann()] {
        expect office.change(side, json.encode(known)).status() == 200
        expect office.ended(a).last()
          == (fact is :name | :birth_date | :passport | :national_id | :driving_license)
      }
    }
  })
}

test "a namesake who is ruled different is free, until either one's identity changes" {
  with_server(() => {
    office = open_office()
    (a, b) = office.record_held(van_driver(passport: "P2"))
    applicant = office.applicant(b)
    expect office.rule(a, b, "different").status() == 201
    expect office.status(b) == "ready" and office.duplicate_ids(b) == [a]
    expect office.matched("open") == [] and office.matched("held") == []
    expect applicant.get("/checklist").text_at("checklist.status") == "ready"
    listed = office.duplicates(b)
    expect listed.json_at("items.0.has_rejection") == "true"
    expect listed.text_at("items.0.verdict") == "different"

    expect office.change(b, `{"name":"ANN LEE","phone":"+351910000001"}`).status() == 200
    expect office.status(b) == "ready"
    expect office.change_passport(a, "P3").int_at("open_matches") == 1
    expect office.change_passport(a, "P1").status() == 200
    expect office.status(b) == "on_hold" and office.ended(b) == [true]
  })
}

test "a courier who has renewed her passport can be merged once she's ruled the same" {
  with_server(() => {
    office = open_office()
    a = office.record(van_driver(), on: "2026-03-01")
    office.finish(a)
    b = office.record(van_driver(passport: "P2"))
    (path, request) = ("/applications/{b}", office.merge_request(b, a, from_this: [:passport]))
    expect is_conflict(office.clerk.post("{path}/merge", request), "not_same_person")
    expect office.clerk.post("{path}/rulings", office.ruling_request(b, a, "same")).status() == 403
    expect office.rule(b, a, "same").status() == 201
    expect office.duplicates(b).json_at("items.0.is_same_person") == "true"
    expect is_conflict(office.merge(b, a), "undecided")

    merged = office.clerk.post("{path}/merge", request)
    expect merged.json_at("kept") == `["background"]`
    expect merged.json_at("reopened") == `["passport"]`
    expect office.show(b).text_at("applied_on") == "2026-03-01" and office.ended(b) == [true]
  })
}

test "two who are ruled different aren't merged on a shared passport, until that's overruled" {
  with_server(() => {
    office = open_office()
    (a, b) = (office.record(van_driver()), office.record(van_driver()))
    expect office.rule(a, b, "different").status() == 201
    for (id, other) in [(a, b), (b, a)] {
      expect office.duplicates(id).json_at("items.0.is_same_person") == "false"
      expect is_conflict(office.merge(id, other), "not_same_person")
    }

    expect office.rule(b, a, "same").status() == 201 and office.ended(a) == [true, false]
    expect office.merge(b, a).status() == 200
  })
}

test "a ruling of `different` stands when its two no longer list each other" {
  with_server(() => {
    office = open_office()
    a = office.record(Facts { ..van_driver(), phone: ann().phone })
    b = office.record(Facts { ..van_driver("Bea Dias", "P2"), phone: ann().phone })
    expect office.rule(a, b, "different").status() == 201
    expect office.change(b, `{"phone":null}`).status() == 200
    expect office.duplicate_ids(a) == [] and office.duplicate_ids(b) == []
    expect office.ended(a) == [false]
    for verdict in ["same", "different"] {
      expect is_conflict(office.rule(a, b, verdict), "not_duplicates")
    }
  })
}

// ## Two who were ever ruled the same

test "a former passport holds just those who have it, and `same` outlasts it" {
  with_server(() => {
    office = open_office()
    phone: facts.Phone? = each(none, ann().phone)
    a = office.record(Facts { ..van_driver(), phone })
    rejection = office.reject(a, "passport").int_at("id")
    expect office.change_passport(a, "P9").status() == 200
    b = office.record(Facts { ..van_driver("Ann Costa"), phone })
    c = office.record(van_driver("Ann Costa", "P2"))
    for id in [b, c] { office.finish(id) }
    expect office.status(b) == "on_hold" and office.status(c) == "ready"
    expect office.rule(a, b, "same").status() == 201 and office.status(b) == "on_hold"

    expect office.resolve(rejection).status() == 204 and office.status(b) == "ready"
    expect office.ended(b) == [false]
    expect office.merge(b, a, from_this: [:name, :passport]).status() == 200
  })
}

// Returns X, whose background is rejected, and the finished A, who is ruled the same as her. They
// no longer have a fact in common that would make them duplicates.
fn record_ruled_same(office: Office) -> (Int, Int) {
  x = office.record(van_driver())
  passport = office.reject(x, "passport").int_at("id")
  expect office.change(x, json.encode(van_driver("Bea Dias", "P2"))).status() == 200
  expect office.reject(x, "background").status() == 201
  a = office.record(van_driver())
  office.finish(a)
  expect office.rule(a, x, "same").status() == 201 and office.resolve(passport).status() == 204
  (x, a)
}

test "someone who was ruled to be a rejected applicant is held until they're ruled different" {
  with_server(() => {
    office = open_office()
    (x, a) = record_ruled_same(office)
    expect office.status(a) == "on_hold" and office.duplicate_ids(a) == [x]
    expect office.applicant(a).get("/checklist").text_at("checklist.status") == "on_hold"
    standing = office.duplicates(a)
    expect standing.json_at("items.0.has_rejection") == "true"
    expect standing.json_at("items.0.phone_only") == "false"
    expect standing.json_at("items.0.is_same_person") == "true"
    expect standing.text_at("items.0.verdict") == "same"
    expect office.matched("open") == [x, a] and office.matched("held") == [a]

    expect office.change_passport(x, "P3").int_at("open_matches") == 1 and office.ended(a) == [true]
    expect office.status(a) == "on_hold" and office.duplicate_ids(a) == [x]
    ended = office.duplicates(a)
    expect not ended.contains("verdict") and ended.json_at("items.0.is_same_person") == "false"
    expect is_conflict(office.merge(a, x, from_this: [:name, :passport]), "not_same_person")

    expect office.rule(a, x, "different").status() == 201
    expect office.status(a) == "ready" and office.duplicate_ids(a) == [x]
  })
}

test "two who stand ruled the same can be merged once nothing else connects them" {
  with_server(() => {
    office = open_office()
    (x, a) = record_ruled_same(office)
    expect office.merge(a, x, from_this: [:name, :passport]).status() == 200
    expect office.status(a) == "rejected"
  })
}

test "two who were ruled the same still match after one is merged into a third" {
  with_server(() => {
    office = open_office()
    (x, a) = record_ruled_same(office)
    y = office.record(van_driver("Bea Dias", "P2"))
    expect office.merge(y, x).int_at("open_matches") == 1
    expect office.status(a) == "on_hold" and office.duplicate_ids(a) == [y]
    expect not office.duplicates(a).contains("verdict")
  })
}

test "a hold on someone who was ruled the same comes back when a ruling of `different` ends" {
  with_server(() => {
    office = open_office()
    (x, a) = office.record_held(van_driver("Bea Dias"))
    expect office.rule(a, x, "same").status() == 201
    expect office.change_passport(a, "P2").int_at("open_matches") == 1 and office.is_held(a)
    expect office.rule(a, x, "different").status() == 201 and not office.is_held(a)

    added = office.change(x, `{"national_id":{"issuer":"PT","number":"N1"}}`)
    expect added.int_at("open_matches") == 1
    expect office.is_held(a) and office.ended(a) == [true, true]
  })
}
