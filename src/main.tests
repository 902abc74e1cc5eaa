// These tests run the real server beside an empty database, on a simulated network and clock,
// which starts on 2027-03-01.
import json
import sql
import tasks
import server/access_test { Customer }
import server/db { Schema }
import server/scenarios { Reply, anonymous, kill, move_clock, start }
import server/test_db
import server/two_worlds
import ./facts { Fact, Facts }
import ./model { Action, Model }
import ./samples { ann, ann_with_other, bare_ann, bo, date, van_driver, with_issuer }
import ./scenes {
  Office, add_places, admin, correction, form, hire, is_bad_date, is_conflict, is_dated,
  open_office, put_city,
}
import ./checks

with scenarios
with Keys, KeyChecks = scenes.server_keys()

pub fn with_server(scene: fn()) { with_server_on(database.Migrations.steps, [], scene) }

// The database starts with these migrations and rows, and the server runs any later migrations.
pub fn with_server_on(migrations: [db.Step], rows: [Sql], scene: fn()) {
  test_db.run(main, migrations, inserts: rows, scene)
}

// ## Accounts

test "only the admin hands out tokens, and a replaced or revoked one stops working" {
  with_server(() => {
    (clerk, reviewer) = (hire("clerk"), hire("reviewer"))
    expect admin().get("/accounts").text_at("items.1.role") == "reviewer"
    expect anonymous().get("/accounts").status() == 401
    expect clerk.post("/accounts/2/token", "").status() == 403
    expect reviewer.get("/accounts").status() == 403
    expect admin().post("/accounts", `{"name":"Al","role":"admin"}`).status() == 400

    expect admin().post("/accounts/1/token", "").status() == 201
    expect clerk.get("/accounts").status() == 401
    expect admin().delete("/accounts/2/token").status() == 204
    expect reviewer.get("/accounts").status() == 401
  })
}

// ## Places

test "the admin sets a city's requirements, and others read them" {
  with_server(() => {
    add_places()
    clerk = hire("clerk")
    expect clerk.get("/centers").int_at("items.size") == 2
    expect clerk.get("/cities").text_at("items.0.requirements.2.vehicles.1") == "van"
    expect clerk.get("/checks").json_at("4") == `{"check":"phone","relies_on":["phone"]}`
    expect clerk.put("/cities/porto", `{"name":"Porto","requirements":[]}`).status() == 403

    expect put_city("porto", [`{"name":"Reachable","any_of":["phone"]}`]).status() == 204
    expect put_city("porto", [`{"name":"Impossible","any_of":[]}`]).status() == 400
    expect put_city("porto", [`{"name":"Unknown","any_of":["horoscope"]}`]).status() == 400
    expect clerk.get("/cities").text_at("items.1.requirements.0.name") == "Reachable"
  })
}

// ## Applications

test "a clerk records an application, and changes its facts" {
  with_server(() => {
    office = open_office()
    (id, other) = (office.record(ann()), office.record(bo(), "south"))
    expect json.decode<Facts>(office.show(id).json_at("facts")) == ann()
    expect office.show(id).int_at("checklist.remaining.size") == 3

    for filter in ["center=south", "city=porto"] { expect office.listed(filter) == [other] }

    expect office.change(id, `{"city":"porto","phone":null}`).int_at("version") == 2
    expect office.change(id, `{"city":"porto"}`).int_at("version") == 2
    shown = office.show(id)
    expect json.decode<Facts>(shown.json_at("facts"))
      == Facts { ..ann(), city: "porto", phone: none }
    expect shown.int_at("checklist.remaining.size") == 2
  })
}

test "an application needs a known place and possible dates" {
  with_server(() => {
    office = open_office()
    for (body, code) in [
      (form(ann(), "west"), "unknown_center"),
      (form(Facts { ..ann(), city: "faro" }), "unknown_city"),
      (form(ann(), on: "2027-03-02"), "bad_date"),
      (form(ann(), on: "1990-05-17"), "bad_date"),
      (form(Facts { ..ann(), birth_date: date("0990-05-17") }), "bad_date"),
    ] {
      expect office.clerk.post("/applications", body).text_at("code") == code
    }

    undated = json.object().put("center", "north").put("facts", bare_ann()).finish()
    id = office.clerk.post("/applications", undated).int_at("id")
    expect office.show(id).text_at("applied_on") == "2027-03-01"
    expect office.change(id, `{"city":"faro"}`).text_at("code") == "unknown_city"
    expect office.change(id, `{"name":null}`).status() == 400
    expect office.change(id, `{"phone":"91 000"}`).text_at("field") == "phone"
    expect office.change(id + 1, `{}`).status() == 404
  })
}

test "a day may be used once it has begun anywhere, and a birth date from 1900 on" {
  with_server(() => {
    office = open_office()
    tomorrow = form(ann(), on: "2027-03-02")

    // It's just after 09:00 UTC, and the next day first begins at 10:00.
    move_clock(55m)
    expect is_bad_date(office.clerk.post("/applications", tomorrow))
    move_clock(5m)
    id = office.clerk.post("/applications", tomorrow).int_at("id")

    for (born, status) in [
      ("1899-12-31", 400),
      ("1900-01-01", 200),
      ("2027-03-01", 200),
      ("2027-03-02", 400),
    ] {
      expect office.change(id, json.object().put("birth_date", born).finish()).status() == status
    }
  })
}

// Text that's pasted from a web page or a PDF often has one.
test "an invisible character reopens no check, and hides no duplicate" {
  with_server(() => {
    office = open_office()
    known = Facts { ..bare_ann(), passport: ann().passport }
    (id, again) = (office.record(known), office.record(known))
    office.pass(id, ["passport", "background"])

    pasted = office.change(id, `{"name":"Ann\u200b Lee","passport":{"issuer":"\ufeffPT"}}`)
    expect pasted.json_at("kept") == `["passport","background"]`
    expect office.duplicate_ids(again) == [id]
  })
}

test "a name or a reason that's all invisible is refused" {
  with_server(() => {
    office = open_office()
    nameless = form(ann()).replace("Ann Lee", "\u{200b}")
    expect office.clerk.post("/applications", nameless).status() == 400

    path = "/applications/{office.record(ann())}/rejections"
    expect office.reviewer.post(path, `{"check":"phone","reason":"\u200b"}`).status() == 400
  })
}

// This finds the texts by itself, including those of a fact that's added later.
test "no fact can be recorded or changed to a text that looks blank" {
  with_server(() => {
    office = open_office()
    (id, full) = (office.record(ann()), json.encode(ann()))
    pieces = full.split_text(`":"`).list()
    for at in 1..pieces.size {
      after = pieces[at..].join(`":"`)
      rest = after.cut('"').1 else panic("each text ends")
      for blank in [" ", "\u{200b}", "\u{3164} \u{ad}"] {
        blanked = pieces[..at].join(`":"`) + "\":\"{blank}\"{rest}"
        expect office.change(id, blanked).status() == 400
        expect office.clerk.post("/applications", form(ann()).replace(full, blanked)).status()
          == 400
      }
    }
  })
}

// Tablets type a curly one by themselves.
test "a retyped apostrophe reopens no check, and hides no duplicate" {
  with_server(() => {
    office = open_office()
    id = office.record(van_driver("Ann O'Neil"))
    office.pass(id, ["passport", "background"])
    expect office.change(id, `{"name":"Ann O\u2019Neil"}`).json_at("kept")
      == `["passport","background"]`
    expect office.show(id).text_at("facts.name") == "Ann O\u{2019}Neil"

    again = office.record(Facts { ..van_driver("Ann O'Neil"), passport: none })
    expect office.duplicate_ids(again) == [id]
    expect office.duplicates(again).json_at("items.0.agrees")
      == `["name","birth_date","city","vehicle"]`
    expect office.change(id, `{"name":"Ann ONeil"}`).json_at("reopened")
      == `["passport","background"]`
  })
}

// ## Reviews

test "a new vehicle reopens its inspection for good, and the other checks are kept" {
  with_server(() => {
    office = open_office()
    id = office.record(ann())
    office.pass(id, ["passport", "background", "vehicle_inspection"])
    expect office.status(id) == "ready"

    changed = office.change(id, `{"vehicle":{"kind":"van","number":"ZZ99"}}`)
    expect changed.json_at("kept") == `["passport","background"]`
    expect changed.json_at("reopened") == `["vehicle_inspection"]`
    expect office.show(id).json_at("checklist.remaining")
      == `[{"check":"vehicle_inspection","missing":[]}]`

    expect office.change(id, `{"vehicle":{"kind":"car","number":"AA11BB"}}`).status() == 200
    expect office.status(id) == "incomplete"
    office.pass(id, ["vehicle_inspection"])
    expect office.status(id) == "ready"

    history = office.clerk.get("/applications/{id}/approvals")
    expect history.int_at("items.size") == 4 and history.body.count("reopened_at") == 1
    expect history.text_at("items.2.reopened_at").starts_with("2027-03-01")
  })
}

test "a check stays reopened even if another program changed its fact and marked nothing" {
  with_server(() => {
    office = open_office()
    id = office.record(ann())
    office.pass(id, ["passport", "background"])
    with db.Pool = db.new_pool(), Db = test_db.of_scene() {
      db.transaction(
        tx => tx.execute("update application set facts = jsonb_set(facts, '\{city}', '\"porto\"')")
      )
    }

    expect office.passed(id) == `["passport"]`
    expect office.change(id, `{"city":"lisbon"}`).status() == 200
    expect office.passed(id) == `["passport"]`
  })
}

test "a reviewer approves only facts that are recorded, and that they've seen" {
  with_server(() => {
    office = open_office()
    id = office.record(bare_ann())
    expect is_conflict(office.approve(id, "passport", 1), "missing_facts")
    expect office.change(id, `{"name":"Ann Dias"}`).status() == 200
    expect is_conflict(office.approve(id, "background", 1), "stale_version")
    expect office.approve(id, "background", 2).status() == 201
    expect is_conflict(office.approve(id, "background", 2), "already_approved")
  })
}

test "an approval that races a change of name is refused or reopened" {
  with_server(() => {
    office = open_office()
    id = office.record(ann())
    approver = each(0, 1)
    replies = tasks.map_index(2, i => {
      if i == approver {
        office.approve(id, "passport", 1)
      } else {
        office.change(id, `{"name":"Al"}`)
      }
    })

    (approval, change) = (replies[approver], replies[1 - approver])
    expect (approval.status(), change.int_at("reopened.size")) is (201, 1) | (409, 0)
    expect office.change(id, `{"name":"Ann Lee"}`).status() == 200
    expect office.passed(id) == "[]"
  })
}

test "a rejection lasts until a reviewer resolves it, and then its check is done again" {
  with_server(() => {
    office = open_office()
    id = office.record(bo())
    office.pass(id, ["passport", "national_id", "background"])
    rejection = office.reject(id, "passport").int_at("id")
    expect office.status(id) == "rejected" and office.passed(id) == `["national_id","background"]`
    expect is_conflict(office.approve(id, "passport", 1), "rejected")
    expect is_conflict(office.reject(id, "passport"), "rejected")

    expect office.resolve(rejection).status() == 204
    expect is_conflict(office.resolve(rejection), "already_resolved")
    expect office.status(id) == "ready" and office.passed(id) == `["national_id","background"]`
    office.pass(id, ["passport"])

    history = office.clerk.get("/applications/{id}/rejections")
    expect history.text_at("items.0.reason") == "It looks forged"
    expect history.text_at("items.0.resolution") == "It's genuine"
  })
}

test "changing or removing facts doesn't clear a rejection" {
  with_server(() => {
    office = open_office()
    id = office.record(ann())
    rejection = office.reject(id, "passport").int_at("id")
    expect office.change(id, `{"name":"Al","city":"porto","passport":null}`).status() == 200
    expect office.show(id).int_at("checklist.rejections.0.id") == rejection
  })
}

// ## Merges

test "a merge keeps the earliest date, and the checks whose facts still match" {
  with_server(() => {
    office = open_office()
    first = office.record(ann(), "north", "2026-11-05")
    second = office.record(ann_with_other(["city"]), "south", "2027-02-01")
    office.pass(first, ["passport", "background"])
    office.pass(second, ["phone"])

    refused = office.merge(second, first)
    expect is_conflict(refused, "undecided") and refused.text_at("field") == "city"
    merged = office.merge(second, first, from_this: [:city])
    expect merged.json_at("kept") == `["passport","phone"]`
    expect merged.json_at("reopened") == `["background"]`

    shown = office.show(first)
    expect shown.body == office.show(second).body and shown.int_at("id") == second
    expect shown.text_at("applied_on") == "2026-11-05" and shown.int_at("sources.size") == 2
    for filter in ["", "center=north", "center=south"] { expect office.listed(filter) == [second] }

    expect office.change(second, `{"city":"lisbon"}`).json_at("kept") == `["passport","phone"]`
    expect office.passed(second) == `["passport","phone"]`
    expect office.clerk.get("/applications/{second}/approvals").int_at("items.size") == 3
  })
}

test "a check that several forms passed is kept for all of them, or reopened for all" {
  with_server(() => {
    office = open_office()
    ids = [ann(), ann(), ann_with_other(["city"])].map(known => office.record(known))
    for id in ids { office.pass(id, checks.Check.all.map(check => check.name)) }
    expect office.merge(ids[0], ids[1]).status() == 200
    path = "/applications/{ids[0]}/approvals"
    expect office.clerk.get(path).body.count("reopened_at") == 0

    // Two checks rely on the city. The third's approvals of them don't keep the other four.
    expect office.merge(ids[0], ids[2], from_other: [:city]).json_at("reopened") == "[]"
    expect office.clerk.get(path).body.count("reopened_at") == 4
    expect office.change(ids[0], `{"city":"lisbon"}`).json_at("reopened")
      == `["background","city_permit"]`

    expect office.resolve(office.reject(ids[0], "passport").int_at("id")).status() == 204
    expect not office.passed(ids[0]).contains("passport")
    expect office.clerk.get(path).body.count("reopened_at") == 9
  })
}

test "a rejection follows its application through a chain of merges" {
  with_server(() => {
    office = open_office()
    (first, second, third) = (office.record(bo()), office.record(bo()), office.record(bo()))
    rejection = office.reject(first, "background").int_at("id")
    office.pass(third, ["passport", "background"])
    expect office.merge(second, first).status() == 200
    expect office.merge(third, second).json_at("reopened") == `["background"]`

    for id in [first, second, third] {
      expect office.status(id) == "rejected"
      expect office.clerk.get("/applications/{id}/rejections").int_at("items.0.id") == rejection
    }

    expect office.resolve(rejection).status() == 204
    expect office.status(third) == "incomplete"
  })
}

test "a rejection that's resolved before a merge leaves the other's older approval" {
  with_server(() => {
    office = open_office()
    (approved, rejected) = (office.record(ann()), office.record(ann()))
    office.pass(approved, ["passport", "background"])
    expect office.resolve(office.reject(rejected, "passport").int_at("id")).status() == 204
    unresolved = office.reject(rejected, "background").int_at("id")

    (kept, gone) = each((approved, rejected), (rejected, approved))
    merged = office.merge(kept, gone)
    expect merged.json_at("kept") == `["passport"]`
    expect merged.json_at("reopened") == `["background"]`

    // Resolving one after the merge is too late.
    expect office.resolve(unresolved).status() == 204
    expect office.passed(kept) == `["passport"]`
  })
}

test "a merged application takes no new facts, merge or approval, but passes on a rejection" {
  with_server(() => {
    office = open_office()
    (kept, gone) = (office.record(ann()), office.record(ann()))
    expect office.merge(kept, kept).text_at("code") == "same_application"
    expect office.merge(kept, gone).status() == 200
    for reply in [
      office.merge(kept, gone),
      office.merge(gone, kept),
      office.change(gone, `{}`),
      office.approve(gone, "phone", 1),
    ] {
      expect is_conflict(reply, "merged")
    }

    expect office.reject(gone, "phone").status() == 201 and office.status(kept) == "rejected"
  })
}

test "a merge is refused on a shared phone alone, or if either side has changed" {
  with_server(() => {
    office = open_office()
    (id, again) = (office.record(ann()), office.record(ann()))
    housemate = office.record(Facts { ..bo(), phone: ann().phone })
    expect is_conflict(office.merge(id, housemate, from_this: Fact.all), "not_same_person")

    for changed in [id, again] {
      request = office.merge_request(id, again)
      expect office.change(changed, `{"address":null}`).status() == 200
      expect is_conflict(office.clerk.post("/applications/{id}/merge", request), "stale_version")
    }
  })
}

test "duplicates are listed with what they share, and whether that's enough" {
  with_server(() => {
    office = open_office()
    (id, moved) = (office.record(ann()), office.record(ann_with_other(["city", "phone"])))
    (housemate, earlier) = (office.record(bo()), office.record(ann_with_other(["city", "phone"])))
    expect office.reject(earlier, "passport").status() == 201
    expect office.merge(moved, earlier).status() == 200

    expect office.duplicate_ids(id) == [moved]
    listed = office.duplicates(id)
    expect listed.json_at("items.0.is_same_person") == "true"
    expect listed.json_at("items.0.conflicts") == `["city","phone"]`
    expect listed.json_at("items.0.has_rejection") == "true"

    expect office.change(housemate, `{"phone":"+351910000001"}`).status() == 200
    path = "/applications/{id}/duplicates"
    next = office.clerk.get("{path}?after={office.clerk.get("{path}?limit=1").text_at("next")}")
    expect next.int_at("items.0.id") == housemate and next.json_at("items.0.agrees") == `["phone"]`
    expect next.json_at("items.0.is_same_person") == "false"
    expect next.json_at("items.0.has_rejection") == "false"
  })
}

test "a merge doesn't hide a rejection from a duplicate that has the facts which weren't chosen" {
  with_server(() => {
    office = open_office()
    renamed = office.record(ann_with_other(["name", "passport"]))
    rejected = office.record(ann())
    third = office.record(Facts { ..bare_ann(), passport: ann().passport })
    expect office.reject(rejected, "background").status() == 201
    expect office.duplicates(third).json_at("items.0.has_rejection") == "true"

    merged = if each(true, false) {
      office.merge(renamed, rejected, from_this: [:name, :passport])
    } else {
      office.merge(rejected, renamed, from_other: [:name, :passport])
    }

    combined = merged.int_at("id")
    expect office.change(combined, `{"city":"porto"}`).status() == 200
    expect office.duplicate_ids(third) == [combined]
    expect office.duplicates(third).json_at("items.0.has_rejection") == "true"
    expect office.duplicate_ids(combined) == [third]
  })
}

// Returns her older application, whose van was inspected, and the one where a clerk has cleared it.
fn record_sold_van(office: Office) -> (Int, Int) {
  (older, newer) = (office.record(van_driver()), office.record(van_driver()))
  office.pass(older, ["passport", "background", "vehicle_inspection"])
  expect office.change(newer, `{"vehicle":null}`).status() == 200
  (older, newer)
}

test "a van that was sold doesn't come back if the clerk chooses the side that has none" {
  with_server(() => {
    office = open_office()
    (older, newer) = record_sold_van(office)
    merged = if each(true, false) {
      office.merge(newer, older, from_this: [:vehicle])
    } else {
      office.merge(older, newer, from_other: [:vehicle])
    }

    expect merged.json_at("kept") == `["passport","background"]`
    expect merged.json_at("reopened") == `["vehicle_inspection"]`
    shown = office.show(newer)
    expect json.decode<Facts>(shown.json_at("facts")) == Facts { ..van_driver(), vehicle: none }
    expect shown.text_at("checklist.status") == "incomplete"
    expect shown.json_at("checklist.needs_vehicle") == "true"

    restored = office.change(merged.int_at("id"), json.encode(van_driver()))
    expect restored.json_at("kept") == `["passport","background"]`
  })
}

test "a van that only one has is undecided if it's listed for both, and kept if for neither" {
  with_server(() => {
    office = open_office()
    (older, newer) = record_sold_van(office)
    expect office.duplicates(newer).json_at("items.0.conflicts") == "[]"
    before = [older, newer].map(id => office.show(id).body)
    refused = office.merge(newer, older, from_this: [:vehicle], from_other: [:vehicle])
    expect is_conflict(refused, "undecided") and refused.text_at("field") == "vehicle"
    expect [older, newer].map(id => office.show(id).body) == before

    merged = office.merge(newer, older)
    expect merged.json_at("kept") == `["passport","background","vehicle_inspection"]`
    expect json.decode<Facts>(office.show(newer).json_at("facts")) == van_driver()
    expect office.status(newer) == "ready"
  })
}

test "a fact that a merge dropped for a blank still finds duplicates" {
  with_server(() => {
    office = open_office()
    with_phone = office.record(Facts { ..van_driver(), phone: bo().phone })
    without = office.record(van_driver())
    merged = if each(true, false) {
      office.merge(without, with_phone, from_this: [:phone])
    } else {
      office.merge(with_phone, without, from_other: [:phone])
    }

    (combined, housemate) = (merged.int_at("id"), office.record(bo()))
    expect json.decode<Facts>(office.show(combined).json_at("facts")) == van_driver()
    expect office.duplicate_ids(housemate) == [combined]
    expect office.duplicate_ids(combined) == [housemate]
  })
}

// ## The duplicates of a rejected application

test "replacing or clearing a rejected passport doesn't hide the rejection from a duplicate" {
  with_server(() => {
    office = open_office()
    (rejected, costa) = (office.record(van_driver()), office.record(van_driver("Ann Costa")))
    rejection = office.reject(rejected, "passport").int_at("id")
    expect office.change_passport(rejected, "P2").status() == 200
    expect office.change(rejected, `{"passport":null}`).status() == 200
    silva = office.record(van_driver("Ann Silva", "P2"))

    for id in [costa, silva] {
      expect office.duplicate_ids(id) == [rejected]
      listed = office.duplicates(id)
      expect listed.json_at("items.0.has_rejection") == "true"
      expect listed.json_at("items.0.is_same_person") == "false"
      expect listed.json_at("items.0.agrees") == `["birth_date","city","vehicle"]`
      expect listed.json_at("items.0.conflicts") == `["name"]`
    }

    expect office.duplicate_ids(rejected) == [costa, silva]
    refused = office.merge(costa, rejected, from_this: [:name])
    expect is_conflict(refused, "not_same_person")

    expect office.resolve(rejection).status() == 204
    for id in [rejected, costa, silva] { expect office.duplicate_ids(id) == [] }
  })
}

test "each rejection keeps the facts from when it was made until it's resolved" {
  with_server(() => {
    office = open_office()
    id = office.record(van_driver(passport: "P9"))
    expect office.change_passport(id, "P1").status() == 200
    first = office.reject(id, "passport").int_at("id")
    expect office.change_passport(id, "P2").status() == 200
    expect office.reject(id, "background").status() == 201
    expect office.change_passport(id, "P3").status() == 200

    bea = office.record(van_driver("Bea Dias", "P9"))
    cora = office.record(van_driver("Cora Reis", "P1"))
    dina = office.record(van_driver("Dina Luz", "P2"))
    expect office.duplicate_ids(bea) == []
    expect office.duplicate_ids(cora) == [id] and office.duplicate_ids(dina) == [id]

    expect office.resolve(first).status() == 204
    expect office.duplicate_ids(cora) == [] and office.duplicate_ids(dina) == [id]
  })
}

test "the facts that a rejection keeps follow it through a merge, and end with it" {
  with_server(() => {
    office = open_office()
    (rejected, costa) = (office.record(van_driver()), office.record(van_driver("Ann Costa")))
    rejection = office.reject(rejected, "passport").int_at("id")
    expect office.change_passport(rejected, "P2").status() == 200
    again = office.record(van_driver(passport: "P2"))
    (kept, gone) = each((again, rejected), (rejected, again))
    expect office.merge(kept, gone).status() == 200

    expect office.duplicate_ids(costa) == [kept] and office.duplicate_ids(kept) == [costa]
    expect office.duplicates(costa).json_at("items.0.has_rejection") == "true"
    expect office.resolve(rejection).status() == 204
    expect office.duplicate_ids(costa) == [] and office.duplicate_ids(kept) == []
  })
}

test "a rejection that a merge brings in keeps no fact that the other had lost by then" {
  with_server(() => {
    office = open_office()
    (older, id) = (office.record(van_driver(passport: "P2")), office.record(van_driver()))
    expect office.reject(older, "background").status() == 201
    rejection = office.reject(id, "passport").int_at("id")
    expect office.change_passport(id, "P2").status() == 200
    expect office.merge(id, older).status() == 200
    expect office.change_passport(id, "P3").status() == 200
    expect office.change_passport(id, "P4").status() == 200

    expect office.resolve(rejection).status() == 204
    expect office.duplicate_ids(office.record(van_driver("Cora Reis", "P1"))) == []
    expect office.duplicate_ids(office.record(van_driver("Dina Luz", "P3"))) == [id]
  })
}

// ## Matches

test "a clerk is told how many applications match, and a shared phone isn't a match" {
  with_server(() => {
    office = open_office()
    housemate = office.record(Facts { ..bo(), phone: ann().phone })
    replies = List.filled_by(3, _ => office.clerk.post("/applications", form(ann())))
    expect replies.map(reply => reply.int_at("open_matches")) == [0, 1, 2]

    ids = replies.map(reply => reply.int_at("id"))
    expect office.merge(ids[0], ids[1]).int_at("open_matches") == 1
    expect office.change(ids[2], `{}`).int_at("open_matches") == 1
    expect office.duplicate_ids(ids[2]) == [housemate, ids[0]]
    listed = office.duplicates(ids[2])
    expect listed.json_at("items.0.phone_only") == "true"
    expect listed.json_at("items.1.phone_only") == "false"

    expect office.change(housemate, `{"name":"Ann Lee"}`).int_at("open_matches") == 0
    expect office.change(housemate, `{"birth_date":"1990-05-17"}`).int_at("open_matches") == 2
  })
}

// ## Holds

test "someone who begins again is on hold until their rejection is resolved" {
  with_server(() => {
    office = open_office()
    first = office.clerk.post("/applications", form(van_driver()))
    a = first.int_at("id")
    rejection = office.reject(a, "background").int_at("id")
    second = office.clerk.post("/applications", form(van_driver()))
    b = second.int_at("id")
    expect first.int_at("open_matches") == 0 and second.int_at("open_matches") == 1
    expect office.status(b) == "incomplete" and office.is_held(b)
    expect office.status(a) == "rejected" and not office.is_held(a)

    office.finish(b)
    applicant = office.applicant(b)
    for seen in [office.show(b), applicant.get("/checklist")] {
      expect seen.text_at("checklist.status") == "on_hold"
      expect seen.json_at("checklist.remaining") == "[]"
      expect seen.json_at("checklist.rejections") == "[]"
    }

    expect office.matched("open") == [a, b] and office.matched("held") == [b]
    expect office.resolve(rejection).status() == 204
    expect office.matched("open") == [a, b] and office.matched("held") == []
    expect applicant.get("/checklist").text_at("checklist.status") == "ready"
    expect office.status(b) == "ready" and not office.is_held(b)
  })
}

test "merging a held application with the rejected one turns its hold into the rejection" {
  with_server(() => {
    office = open_office()
    (a, b) = office.record_held(van_driver())
    merged = office.merge(b, a)
    expect merged.json_at("kept") == `["passport"]` and merged.int_at("open_matches") == 0
    expect merged.json_at("reopened") == `["background"]`
    expect office.status(b) == "rejected" and not office.is_held(b)
    expect office.matched("open") == [] and office.matched("held") == []
  })
}

// ## Other spellings of an issuer

test "another spelling of an issuer hides no rejection, but takes a ruling to merge" {
  with_server(() => {
    office = open_office()
    x = office.record(van_driver())
    expect office.reject(x, "background").status() == 201
    recorded =
      office.clerk.post("/applications", form(with_issuer(van_driver("Ann M Lee"), "Portugal")))
    expect recorded.int_at("open_matches") == 1
    a = recorded.int_at("id")
    office.finish(a)
    expect office.status(a) == "on_hold" and office.matched("held") == [a]

    listed = office.duplicates(a)
    expect office.duplicate_ids(a) == [x] and listed.json_at("items.0.has_rejection") == "true"
    expect listed.json_at("items.0.phone_only") == "false"
    expect listed.json_at("items.0.is_same_person") == "false"
    expect listed.json_at("items.0.conflicts") == `["name","passport"]`

    expect is_conflict(office.merge(a, x, from_this: [:name, :passport]), "not_same_person")
    expect office.rule(a, x, "same").status() == 201
    expect office.merge(a, x, from_this: [:name, :passport]).status() == 200
    expect office.status(a) == "rejected"
  })
}

test "a former number goes with its kind of document, and the birth date it was recorded with" {
  with_server(() => {
    office = open_office()
    x = office.record(van_driver())
    rejection = office.reject(x, "background").int_at("id")
    expect office.change(x, `{"birth_date":"1991-05-17","passport":{"number":"P2"}}`).status()
      == 200

    bea = with_issuer(van_driver("Bea Dias"), "Portugal")
    cora = Facts {
      ..with_issuer(van_driver("Cora Reis"), "Brazil"),
      birth_date: date("1991-05-17"),
    }

    dina = Facts { ..van_driver("Dina Luz"), passport: none, national_id: samples.document("P1") }
    replies = [bea, cora, dina].map(known => office.clerk.post("/applications", form(known)))
    expect replies.map(reply => reply.int_at("open_matches")) == [1, 0, 0]

    expect office.resolve(rejection).status() == 204
    expect office.duplicate_ids(replies[0].int_at("id")) == []
  })
}

// ## Rulings

test "a ruling is listed once for both sides, with the ids that it was made on" {
  with_server(() => {
    office = open_office()
    (a, b, c) = (office.record(ann()), office.record(ann()), office.record(ann()))
    before = [a, b].map(id => office.show(id).body)
    made = office.rule(b, a, "same")
    expect made.status() == 201 and [a, b].map(id => office.show(id).body) == before

    listed = office.rulings(a)
    expect listed.body == office.rulings(b).body and office.ended(c) == []
    expect listed.text_at("items.0.ruled_at").starts_with("2027-03-01")
    expect listed.json_at("items.0")
      == json.object()
        .put("id", made.int_at("id"))
        .put("application_id", b)
        .put("other", a)
        .put("verdict", "same")
        .put("reason", "I met them")
        .put("ruled_by", 2)
        .put("ruled_at", listed.text_at("items.0.ruled_at"))
        .finish()

    for id in [a, b] { expect office.rule(id, c, "different").status() == 201 }
    expect office.ended(a) == [false, false]

    // This merge changes no fact, and still ends all three.
    expect office.merge(a, b).int_at("version") == 2
    for id in [a, b] { expect office.ended(id) == [true, true, true] }
    path = "/applications/{a}/rulings"
    rest = admin().get("{path}?after={admin().get("{path}?limit=2").text_at("next")}")
    expect rest.int_at("items.size") == 1 and rest.int_at("items.0.application_id") == b
  })
}

test "a ruling is refused as a merge is, before the two are compared" {
  with_server(() => {
    office = open_office()
    (id, gone, stranger) = (office.record(ann()), office.record(ann()), office.record(bo()))
    for reason in ["", "\u{200b}", "é".repeat(1001)] {
      expect office.rule(id, gone, "same", reason).text_at("field") == "reason"
    }

    expect office.rule(id, gone, "unsure").text_at("field") == "verdict"
    expect office.rule(id, id, "same").text_at("code") == "same_application"
    expect office.merge(id, gone).status() == 200
    expect is_conflict(office.rule(gone, stranger, "different"), "merged")
    expect is_conflict(office.rule(stranger, gone, "different"), "merged")

    path = "/applications/{id}/rulings"
    for changed in [id, stranger] {
      request = office.ruling_request(id, stranger, "same")
      expect office.change(changed, `{"address":null}`).status() == 200
      expect is_conflict(office.reviewer.post(path, request), "stale_version")
      expect office.reviewer.post("/applications/99/rulings", request).status() == 404
      unknown = request.replace("\"other\":{stranger}", `"other":99`)
      expect office.reviewer.post(path, unknown).status() == 404
    }

    expect office.ended(id) == []
  })
}

test "a shared phone holds nobody, and isn't enough to rule two the same" {
  with_server(() => {
    office = open_office()
    a = office.record(Facts { ..van_driver(), phone: ann().phone })
    expect office.reject(a, "background").status() == 201
    bea = Facts { ..van_driver("Bea Lee", "P2"), phone: ann().phone }
    recorded = office.clerk.post("/applications", form(bea))
    b = recorded.int_at("id")
    expect recorded.int_at("open_matches") == 0 and office.duplicate_ids(b) == [a]
    expect office.duplicates(b).json_at("items.0.phone_only") == "true"
    office.finish(b)
    expect office.status(b) == "ready"
    expect is_conflict(office.rule(a, b, "same"), "not_same_person")
    expect office.rule(a, b, "different").status() == 201

    c = office.record(van_driver("Cora Reis", "P3"))
    for verdict in ["same", "different"] {
      expect is_conflict(office.rule(a, c, verdict), "not_duplicates")
    }
  })
}

test "two with different birth dates can't be ruled the same, even with one passport" {
  with_server(() => {
    office = open_office()
    (a, b) = (office.record(ann()), office.record(ann_with_other(["birth_date"])))
    expect is_conflict(office.rule(a, b, "same"), "not_same_person")
  })
}

test "of all the facts, only a name, a birth date or an identity document ends a ruling" {
  with_server(() => {
    office = open_office()
    (a, b) = (office.record(ann()), office.record(ann()))
    side = each(a, b)
    retyped = json.encode(ann()).replace("Lee", " LEE").replace("PT", "pt")
    for fact in Fact.all {
      expect office.rule(a, b, "different").status() == 201
      expect office.change(side, retyped).status() == 200 and office.ended(a).last() == false
      for known in [ann_with_other([fact.name]), ann()] {
        expect office.change(side, json.encode(known)).status() == 200
        expect office.ended(a).last()
          == (fact is :name | :birth_date | :passport | :national_id | :driving_license)
      }
    }
  })
}

test "a namesake who is ruled different is free, until either one's identity changes" {
  with_server(() => {
    office = open_office()
    (a, b) = office.record_held(van_driver(passport: "P2"))
    applicant = office.applicant(b)
    expect office.rule(a, b, "different").status() == 201
    expect office.status(b) == "ready" and office.duplicate_ids(b) == [a]
    expect office.matched("open") == [] and office.matched("held") == []
    expect applicant.get("/checklist").text_at("checklist.status") == "ready"
    listed = office.duplicates(b)
    expect listed.json_at("items.0.has_rejection") == "true"
    expect listed.text_at("items.0.verdict") == "different"

    expect office.change(b, `{"name":"ANN LEE","phone":"+351910000001"}`).status() == 200
    expect office.status(b) == "ready"
    expect office.change_passport(a, "P3").int_at("open_matches") == 1
    expect office.change_passport(a, "P1").status() == 200
    expect office.status(b) == "on_hold" and office.ended(b) == [true]
  })
}

test "a courier who has renewed her passport can be merged once she's ruled the same" {
  with_server(() => {
    office = open_office()
    a = office.record(van_driver(), on: "2026-03-01")
    office.finish(a)
    b = office.record(van_driver(passport: "P2"))
    (path, request) = ("/applications/{b}", office.merge_request(b, a, from_this: [:passport]))
    expect is_conflict(office.clerk.post("{path}/merge", request), "not_same_person")
    expect office.clerk.post("{path}/rulings", office.ruling_request(b, a, "same")).status() == 403
    expect office.rule(b, a, "same").status() == 201
    expect office.duplicates(b).json_at("items.0.is_same_person") == "true"
    expect is_conflict(office.merge(b, a), "undecided")

    merged = office.clerk.post("{path}/merge", request)
    expect merged.json_at("kept") == `["background"]`
    expect merged.json_at("reopened") == `["passport"]`
    expect office.show(b).text_at("applied_on") == "2026-03-01" and office.ended(b) == [true]
  })
}

test "two who are ruled different aren't merged on a shared passport, until that's overruled" {
  with_server(() => {
    office = open_office()
    (a, b) = (office.record(van_driver()), office.record(van_driver()))
    expect office.rule(a, b, "different").status() == 201
    for (id, other) in [(a, b), (b, a)] {
      expect office.duplicates(id).json_at("items.0.is_same_person") == "false"
      expect is_conflict(office.merge(id, other), "not_same_person")
    }

    expect office.rule(b, a, "same").status() == 201 and office.ended(a) == [true, false]
    expect office.merge(b, a).status() == 200
  })
}

test "a former passport holds just those who have it, and `same` outlasts it" {
  with_server(() => {
    office = open_office()
    phone: facts.Phone? = each(none, ann().phone)
    a = office.record(Facts { ..van_driver(), phone })
    rejection = office.reject(a, "passport").int_at("id")
    expect office.change_passport(a, "P9").status() == 200
    b = office.record(Facts { ..van_driver("Ann Costa"), phone })
    c = office.record(van_driver("Ann Costa", "P2"))
    for id in [b, c] { office.finish(id) }
    expect office.status(b) == "on_hold" and office.status(c) == "ready"
    expect office.rule(a, b, "same").status() == 201 and office.status(b) == "on_hold"

    expect office.resolve(rejection).status() == 204 and office.status(b) == "ready"
    expect office.ended(b) == [false]
    expect office.merge(b, a, from_this: [:name, :passport]).status() == 200
  })
}

// Returns X, whose background is rejected, and the finished A, who is ruled the same as her. They
// no longer have a fact in common that would make them duplicates.
fn record_ruled_same(office: Office) -> (Int, Int) {
  x = office.record(van_driver())
  passport = office.reject(x, "passport").int_at("id")
  expect office.change(x, json.encode(van_driver("Bea Dias", "P2"))).status() == 200
  expect office.reject(x, "background").status() == 201
  a = office.record(van_driver())
  office.finish(a)
  expect office.rule(a, x, "same").status() == 201 and office.resolve(passport).status() == 204
  (x, a)
}

test "someone who was ruled to be a rejected applicant is held until they're ruled different" {
  with_server(() => {
    office = open_office()
    (x, a) = record_ruled_same(office)
    expect office.status(a) == "on_hold" and office.duplicate_ids(a) == [x]
    expect office.applicant(a).get("/checklist").text_at("checklist.status") == "on_hold"
    standing = office.duplicates(a)
    expect standing.json_at("items.0.has_rejection") == "true"
    expect standing.json_at("items.0.phone_only") == "false"
    expect standing.json_at("items.0.is_same_person") == "true"
    expect standing.text_at("items.0.verdict") == "same"
    expect office.matched("open") == [x, a] and office.matched("held") == [a]

    expect office.change_passport(x, "P3").int_at("open_matches") == 1 and office.ended(a) == [true]
    expect office.status(a) == "on_hold" and office.duplicate_ids(a) == [x]
    ended = office.duplicates(a)
    expect not ended.contains("verdict") and ended.json_at("items.0.is_same_person") == "false"
    expect is_conflict(office.merge(a, x, from_this: [:name, :passport]), "not_same_person")

    expect office.rule(a, x, "different").status() == 201
    expect office.status(a) == "ready" and office.duplicate_ids(a) == [x]
  })
}

test "two who stand ruled the same can be merged once nothing else connects them" {
  with_server(() => {
    office = open_office()
    (x, a) = record_ruled_same(office)
    expect office.merge(a, x, from_this: [:name, :passport]).status() == 200
    expect office.status(a) == "rejected"
  })
}

test "two who were ruled the same still match after one is merged into a third" {
  with_server(() => {
    office = open_office()
    (x, a) = record_ruled_same(office)
    y = office.record(van_driver("Bea Dias", "P2"))
    expect office.merge(y, x).int_at("open_matches") == 1
    expect office.status(a) == "on_hold" and office.duplicate_ids(a) == [y]
    expect not office.duplicates(a).contains("verdict")
  })
}

test "a ruling is refused after a merge that its reviewer never saw, even if no fact changed" {
  with_server(() => {
    office = open_office()
    x = office.record(van_driver(passport: "P2"))
    expect office.reject(x, "background").status() == 201
    a = office.record(Facts { ..van_driver(), national_id: ann().national_id })
    office.finish(a)
    b = office.record(Facts { ..van_driver(passport: "P2"), national_id: ann().national_id })

    request = office.ruling_request(a, x, "different")
    merged = office.merge(a, b, from_this: [:passport])
    expect is_conflict(office.reviewer.post("/applications/{a}/rulings", request), "stale_version")
    expect merged.int_at("version") == 2 and office.status(a) == "on_hold"
    expect office.rule(a, x, "different").status() == 201 and office.status(a) == "ready"
  })
}

test "no hold passes through a third application, until that's merged in" {
  with_server(() => {
    office = open_office()
    national_id = ann().national_id
    x = office.record(Facts { ..van_driver("Ann Dias"), passport: none, national_id })
    expect office.reject(x, "background").status() == 201
    (b, a) = (office.record(Facts { ..van_driver(), national_id }), office.record(van_driver()))
    for id in [b, a] { office.finish(id) }
    expect office.rule(a, b, "same").status() == 201 and office.rule(b, x, "same").status() == 201
    expect office.status(b) == "on_hold"
    expect office.status(a) == "ready" and office.duplicate_ids(a) == [b]

    expect office.merge(a, b).int_at("open_matches") == 1
    expect office.status(a) == "on_hold" and office.duplicate_ids(a) == [x]
  })
}

test "mending a mistyped passport ends the hold that rested on it" {
  with_server(() => {
    office = open_office()
    (_, a) = office.record_held(van_driver("Bea Dias"))
    changed = office.change_passport(a, "P2")
    expect changed.json_at("kept") == `["background"]`
    expect changed.json_at("reopened") == `["passport"]`
    expect changed.int_at("open_matches") == 0 and not office.is_held(a)
  })
}

test "a hold on someone who was ruled the same comes back when a ruling of `different` ends" {
  with_server(() => {
    office = open_office()
    (x, a) = office.record_held(van_driver("Bea Dias"))
    expect office.rule(a, x, "same").status() == 201
    expect office.change_passport(a, "P2").int_at("open_matches") == 1 and office.is_held(a)
    expect office.rule(a, x, "different").status() == 201 and not office.is_held(a)

    added = office.change(x, `{"national_id":{"issuer":"PT","number":"N1"}}`)
    expect added.int_at("open_matches") == 1
    expect office.is_held(a) and office.ended(a) == [true, true]
  })
}

test "a ruling of `different` stands when its two no longer list each other" {
  with_server(() => {
    office = open_office()
    a = office.record(Facts { ..van_driver(), phone: ann().phone })
    b = office.record(Facts { ..van_driver("Bea Dias", "P2"), phone: ann().phone })
    expect office.rule(a, b, "different").status() == 201
    expect office.change(b, `{"phone":null}`).status() == 200
    expect office.duplicate_ids(a) == [] and office.duplicate_ids(b) == []
    expect office.ended(a) == [false]
    for verdict in ["same", "different"] {
      expect is_conflict(office.rule(a, b, verdict), "not_duplicates")
    }
  })
}

test "a merge and a ruling refuse a pair for the same reasons, in the same order" {
  with_server(() => {
    office = open_office()
    (a, b) = (office.record(van_driver()), office.record(van_driver()))
    expect office.merge(a, b).status() == 200
    c = office.record(van_driver("Cora Reis", "P3"))

    for (route, with_itself, once_compared) in [
      ("merge", "it can't be merged with itself", "not_same_person"),
      ("rulings", "it can't be compared with itself", "not_duplicates"),
    ] {
      itself = send_pair(office, route, c, 9, other: c)
      expect itself.status() == 400 and itself.text_at("code") == "same_application"
      expect itself.text_at("error") == with_itself
      expect send_pair(office, route, c, 9, other: 99).status() == 404
      expect is_conflict(send_pair(office, route, c, 9, other: b), "merged")
      expect is_conflict(send_pair(office, route, c, 9, other: a), "stale_version")
      expect is_conflict(send_pair(office, route, c, 1, other: a), once_compared)
    }
  })
}

// Asks for a merge or for a ruling of `different`, with the other at version 2.
fn send_pair(office: Office, route: Str, id: Int, version: Int, other: Int) -> Reply {
  path = "/applications/{id}/{route}"
  pair = json.object().put("version", version).put("other", other).put("other_version", 2)
  if route == "merge" { return office.clerk.post(path, pair.finish()) }
  office.reviewer.post(path, pair.put("verdict", "different").put("reason", "I met them").finish())
}

// ## Lists of matches

test "both lists of matches work with a center, a city and paging" {
  with_server(() => {
    office = open_office()
    (rejected, _) = (office.record(ann()), office.record(bo(), "south"))
    expect office.reject(rejected, "phone").status() == 201
    (south, porto) = (office.record(ann(), "south"), office.record(van_driver()))
    (both, gone) = (office.record(van_driver()), office.record(van_driver(), "south"))
    expect office.merge(both, gone).status() == 200

    for kind in ["open", "held"] {
      expect office.matched("{kind}&center=south") == [south, both]
      expect office.matched("{kind}&city=porto&center=") == [porto, both]
      expect office.matched("{kind}&city=porto&center=south") == [both]
      next = office.clerk.get("/applications?matches={kind}&city=porto&limit=1").text_at("next")
      expect office.matched("{kind}&city=porto&after={next}") == [both]
    }

    for kind in ["all", "OPEN", ""] {
      expect office.clerk.get("/applications?matches={kind}").status() == 400
    }
  })
}

test "a ruling closes the match between its two alone" {
  with_server(() => {
    office = open_office()
    (a, b) = office.record_held(van_driver())
    c = office.record(van_driver())
    expect office.rule(b, c, "different").status() == 201
    expect office.matched("open") == [a, b, c] and office.matched("held") == [b, c]
    expect office.rule(a, b, "different").status() == 201
    expect office.matched("open") == [a, c] and office.matched("held") == [c]
    expect not office.is_held(b) and office.is_held(c)
  })
}

// ## Corrected dates

test "a corrected date is shown everywhere at once, and the applicant is still ready" {
  with_server(() => {
    office = open_office()
    a = office.record(van_driver(), on: "2016-11-05")
    office.finish(a)
    applicant = office.applicant(a)
    expect office.correct(a, "2026-11-05", 1).body
      == `{"id":1,"version":2,"applied_on":"2026-11-05"}`
    expect is_dated(office.show(a), 2, "2026-11-05")
    expect office.clerk.get("/applications").text_at("items.0.applied_on") == "2026-11-05"
    expect applicant.get("/checklist").text_at("applied_on") == "2026-11-05"
    expect office.status(a) == "ready" and office.passed(a) == `["passport","background"]`
  })
}

test "a date can be corrected again, and its version only rises if it changes" {
  with_server(() => {
    office = open_office()
    undated = json.object().put("center", "north").put("facts", van_driver()).finish()
    a = office.clerk.post("/applications", undated).int_at("id")
    expect is_dated(office.correct(a, "2026-03-01", 1), 2, "2026-03-01")
    expect is_conflict(office.correct(a, "2026-03-01", 1), "stale_version")
    expect is_dated(office.correct(a, "2026-03-01", 2), 2, "2026-03-01")
    expect is_dated(office.correct(a, "2026-03-10", 2), 3, "2026-03-10")
  })
}

test "a correction needs a known id, then the current version, and then a possible date" {
  with_server(() => {
    office = open_office()
    a = office.record(van_driver(), on: "2026-11-05")
    for day in ["2999-01-01", "1990-05-17"] { expect is_bad_date(office.correct(a, day, 1)) }
    for body in [
      correction(1, "2026-02-30"),
      `{"version":1,"applied_on":null}`,
      `{"version":1}`,
      `{"applied_on":"2026-03-01"}`,
    ] {
      expect office.clerk.put("/applications/{a}/applied_on", body).status() == 400
      expect office.clerk.put("/applications/99/applied_on", body).status() == 404
    }

    expect is_conflict(office.correct(a, "2999-01-01", 7), "stale_version")
    expect office.correct(99, "2999-01-01", 7).status() == 404
    expect office.change(a, `{"applied_on":"2026-03-01"}`).status() == 400
    expect is_dated(office.show(a), 1, "2026-11-05")
    expect is_dated(office.correct(a, "1990-05-18", 1), 2, "1990-05-18")

    // It's just after 09:00 UTC, and the next day first begins at 10:00.
    move_clock(55m)
    expect is_bad_date(office.correct(a, "2027-03-02"))
    move_clock(5m)
    expect is_dated(office.correct(a, "2027-03-02"), 3, "2027-03-02")
  })
}

test "only a clerk corrects a date" {
  with_server(() => {
    office = open_office()
    a = office.record(van_driver(), on: "2026-11-05")
    (path, body) = ("/applications/{a}/applied_on", correction(1, "2026-03-01"))
    for caller in [office.reviewer, admin(), office.applicant(a)] {
      expect caller.put(path, body).status() == 403
    }

    expect anonymous().put(path, body).status() == 401
    expect is_dated(office.show(a), 1, "2026-11-05")
  })
}

test "a correction leaves a rejection, a hold and a ruling as they were" {
  with_server(() => {
    office = open_office()
    a = office.record(van_driver(), on: "2026-11-05")
    expect office.reject(a, "background").status() == 201
    b = office.record(van_driver(passport: "P2"), on: "2026-11-05")
    office.finish(b)
    for id in [a, b] {
      expect is_dated(office.correct(id, "2026-12-01"), 2, "2026-12-01")
    }

    expect office.status(a) == "rejected" and office.status(b) == "on_hold"

    expect office.rule(a, b, "different").status() == 201
    for id in [a, b] {
      expect is_dated(office.correct(id, "2026-10-01"), 3, "2026-10-01")
    }

    expect office.ended(a) == [false] and office.status(b) == "ready"
  })
}

test "a birth date is checked against the corrected date" {
  with_server(() => {
    office = open_office()
    a = office.record(van_driver(), on: "1996-11-05")
    expect is_bad_date(office.change(a, `{"birth_date":"1999-05-17"}`))
    expect office.correct(a, "2026-11-05").status() == 200
    expect office.change(a, `{"birth_date":"1999-05-17"}`).status() == 200
  })
}

test "a combined application's corrected date is shown only while it's the earliest" {
  with_server(() => {
    office = open_office()
    mistyped = office.record(van_driver(), on: "2016-11-05")
    (march, june) =
      (office.record(van_driver(), on: "2026-03-01"), office.record(van_driver(), on: "2026-06-01"))
    (kept, gone) = each((march, june), (june, march))
    applicant = office.applicant(gone)
    expect office.merge(kept, gone).status() == 200 and office.merge(mistyped, kept).status() == 200

    for (sent, version, shown) in [
      ("2026-11-05", 3, "2026-03-01"),
      ("2026-12-01", 3, "2026-03-01"),
      ("2026-03-01", 3, "2026-03-01"),
      ("2026-01-01", 4, "2026-01-01"),
      ("2026-02-28", 5, "2026-02-28"),
      ("2026-03-02", 6, "2026-03-01"),
    ] {
      expect is_dated(office.correct(mistyped, sent), version, shown)
      expect is_dated(office.show(gone), version, shown)
      expect applicant.get("/checklist").text_at("applied_on") == shown
    }

    expect is_bad_date(office.correct(mistyped, "2999-01-01"))
  })
}

test "a mistyped date can be corrected once it's merged into another application" {
  with_server(() => {
    office = open_office()
    a = office.record(van_driver(), on: "2016-11-05")
    b = office.record(van_driver(), on: "2026-12-01")
    office.finish(b)
    expect office.merge(b, a).int_at("version") == 2
    expect is_conflict(office.correct(a, "2026-11-05", 1), "stale_version")
    for day in ["2999-01-01", "1990-05-17"] { expect is_bad_date(office.correct(a, day, 2)) }
    expect office.correct(a, "2026-11-05", 2).body
      == `{"id":2,"version":3,"applied_on":"2026-11-05"}`
    expect is_dated(office.correct(b, "2026-11-20"), 3, "2026-11-05")
    expect is_dated(office.correct(a, "2026-12-10"), 4, "2026-11-20")
    expect office.form_dates(b) == [(a, "2026-12-10"), (b, "2026-11-20")]
    expect office.status(b) == "ready" and is_conflict(office.change(a, `{}`), "merged")
  })
}

// This is the exception that NOTES.md gives to the rule about versions.
test "a correction from before a merge is accepted if its version is the combined one's too" {
  with_server(() => {
    office = open_office()
    a = office.record(van_driver(), on: "2026-11-05")
    b = office.record(van_driver(), on: "2026-12-01")
    expect office.change(a, `{"phone":"+351910000001"}`).int_at("version") == 2
    expect office.merge(b, a).int_at("version") == 2

    corrected = office.correct(a, "2026-11-06", 2)
    expect is_dated(corrected, 3, "2026-11-06") and corrected.int_at("id") == b
    expect is_conflict(office.approve(a, "passport", 3), "merged")
  })
}

// ## Applicants

test "an applicant sees their own checklist, by either token after a merge" {
  with_server(() => {
    office = open_office()
    (first, second) = (office.record(ann(), on: "2026-11-05"), office.record(ann(), "south"))
    (north, south) = (office.applicant(first), office.applicant(second))
    stranger = office.applicant(office.record(bo()))
    before = stranger.get("/checklist").body
    office.pass(first, ["national_id"])
    office.pass(second, ["vehicle_inspection"])
    expect office.reject(first, "background").status() == 201
    expect south.get("/checklist").json_at("checklist.passed") == `["vehicle_inspection"]`

    expect office.merge(second, first).status() == 200
    for applicant in [north, south] {
      seen = applicant.get("/checklist")
      expect seen.text_at("applied_on") == "2026-11-05" and not seen.contains("Ann")
      expect seen.json_at("checklist.remaining") == `[{"check":"background","missing":[]}]`
      expect seen.text_at("checklist.rejections.0.reason") == "It looks forged"
    }

    expect stranger.get("/checklist").body == before
    expect office.applicant(first).get("/checklist").int_at("id") == second
    expect north.get("/checklist").status() == 401 and south.get("/checklist").status() == 401
  })
}

test "a checklist follows its city's new requirements" {
  with_server(() => {
    office = open_office()
    id = office.record(bo())
    applicant = office.applicant(id)
    office.pass(id, ["passport", "background"])
    expect applicant.get("/checklist").text_at("checklist.status") == "ready"
    expect put_city("porto", [`{"name":"Trained","any_of":["safety_training"]}`]).status() == 204
    expect applicant.get("/checklist").text_at("checklist.remaining.0.check") == "safety_training"
  })
}

// ## Access

// One courier, who has been through every route.
fn set_up_courier(name: Str) -> Customer {
  office = open_office()
  known = Facts { ..ann(), name: samples.words(name) }
  (id, again, _) = (office.record(known), office.record(known), office.record(known))
  (applicant, clerk, reviewer) = (office.applicant(id), office.clerk, office.reviewer)
  office.pass(id, ["background"])
  expect office.resolve(office.reject(id, "phone").int_at("id")).status() == 204
  rejection = json.object().put("check", "passport").put("reason", "It isn't {name}'s").finish()
  expect reviewer.post("/applications/{again}/rejections", rejection).status() == 201
  expect office.rule(id, again, "same", "Both are {name}").status() == 201
  expect office.merge(id, again).status() == 200
  expect office.change(id, `{"address":"1 Rua Nova"}`).status() == 200
  expect office.change_passport(id, "P2").status() == 200
  expect office.correct(id, "2027-01-10").status() == 200
  expect clerk.get("/centers?after={clerk.get("/centers?limit=1").text_at("next")}").status() == 200

  Customer {
    people: [applicant],
    staff: [admin(), clerk, reviewer],
    staff_only: ["/accounts/*", "/applications/*", "/rejections/*", "PUT /*"],
    never_changes: [
      ([clerk, admin()], "select id from approval"),
      ([clerk, admin()], "select * from rejection"),
      ([clerk, admin()], "select id, verdict from ruling"),
      ([reviewer, admin()], "select application::text from application"),
      ([reviewer, admin()], "select * from former_clue"),
      ([clerk, reviewer], "select * from city"),
      ([clerk, reviewer], "select account::text from account"),
    ],
  }
}

// This finds each route by itself, including any that's added later.
test "each route keeps applicants apart, and each role to its job" {
  set_time_limit(5m)
  access_test.run(
    with_server,
    set_up_courier,
    [:shared("/centers"), :shared("/cities"), :shared("/checks")],
    read_rows: test_db.rows,
  )
}

// Her twin shares her phone, so each is listed among the other's duplicates.
test "an applicant can't tell what happens to anyone else's application" {
  set_time_limit(5m)
  two_worlds.run(with_server, worlds => {
    office = open_office()
    amy = Facts { ..bare_ann(), name: samples.words("Amy Lee"), phone: ann().phone }
    twin = office.applicant(office.record(amy))
    (id, again) = (office.record(ann()), office.record(ann()))
    request = office.merge_request(id, again)
    _ = worlds.secretly(owner: office.clerk, outsiders: [twin, anonymous()], () => {
      office.pass(id, ["passport", "phone"])
      expect office.reject(again, "passport").status() == 201
      expect office.merge(id, again).status() == 200
      expect office.change(id, `{"city":"porto"}`).status() == 200
      office.clerk.post("/applications", form(ann()))
    })

    for outsider in [twin, anonymous()] { _ = outsider.post("/applications/{id}/merge", request) }
  })
}

test "an applicant who is on hold can't tell anything more about the other application" {
  set_time_limit(5m)
  two_worlds.run(with_server, worlds => {
    office = open_office()
    (rejected, held) = office.record_held(van_driver())
    applicant = office.applicant(held)
    request = office.merge_request(held, rejected)
    _ = worlds.secretly(owner: office.clerk, outsiders: [applicant], () => {
      expect office.reject(rejected, "passport").status() == 201
      expect office.change_passport(rejected, "P9").status() == 200
      office.clerk.post("/applications", form(van_driver()))
    })

    _ = applicant.post("/applications/{held}/merge", request)
  })
}

test "whoever finds an applicant's token learns none of their personal details" {
  set_time_limit(5m)
  two_worlds.run(with_server, worlds => {
    office = open_office()
    id = office.record(bare_ann())
    finder = office.applicant(id)

    // The checklist does depend on their city and their kind of vehicle.
    other = Facts { ..bo(), city: "lisbon", vehicle: facts.Vehicle { kind: :car, number: "ZZ99" } }
    _ = worlds.secretly_either(
      owner: office.clerk,
      outsiders: [finder],
      () => office.change(id, json.encode(ann())),
      () => office.change(id, json.encode(other)),
    )

    _ = finder.post("/applications/{id}/merge", `{"version":2,"other":2,"other_version":1}`)
  })
}

test "nobody does another role's job, not even the admin" {
  with_server(() => {
    office = open_office()
    id = office.record(ann())
    rejection = office.reject(id, "phone").int_at("id")
    callers = [office.applicant(id), office.clerk, office.reviewer, admin()]
    for (role, method, path) in [
      ("clerk", "POST", "/applications"),
      ("clerk", "PATCH", "/applications/{id}/facts"),
      ("clerk", "PUT", "/applications/{id}/applied_on"),
      ("clerk", "POST", "/applications/{id}/merge"),
      ("clerk", "POST", "/applications/{id}/token"),
      ("reviewer", "POST", "/applications/{id}/approvals"),
      ("reviewer", "POST", "/applications/{id}/rejections"),
      ("reviewer", "POST", "/applications/{id}/rulings"),
      ("reviewer", "POST", "/rejections/{rejection}/resolution"),
      ("applicant", "GET", "/checklist"),
    ] {
      for caller in callers.filter(caller => not caller.name.starts_with(role)) {
        expect caller.call(method, path, "").status() == 403
      }
    }
  })
}

// ## Whole histories

type Actions = List<Action> where it.size <= 12

// Comparing only duplicates, holds and rulings is quicker, so those histories can be longer.
type Compared = everything | duplicates

fn compare_with_model(compared: Compared, actions: [Action]) {
  with_server(() => {
    office = open_office()
    var plain = Model(office)

    // This gives the first actions some checks to reopen.
    if compared == :everything {
      for slot in 0..2 { plain.apply(office, :approve_all(slot)) }
    }

    for action in actions {
      plain.apply(office, action)
      match compared {
        :everything => plain.compare(office)
        :duplicates => plain.compare_duplicates(office)
      }
    }
  })
}

test "the server agrees with a plain model" (actions: Actions) {
  set_time_limit(5m)
  compare_with_model(:everything, actions)
}

// Each fact and each check has two histories that keep coming back to it.
test "the server agrees with the plain model over long histories" {
  set_time_limit(5m)
  compare_with_model(:everything, model.long_history(seed: each(0..24)))
}

test "the server agrees with the plain model as dates are corrected" {
  set_time_limit(5m)
  compare_with_model(:everything, model.history_of_corrections(seed: each(0..8)))
}

test "the server agrees with the plain model when only rulings connect applications" {
  set_time_limit(5m)
  compare_with_model(:everything, model.history_of_lost_matches(seed: each(0..8)))
}

test "the server finds the same duplicates as the plain model, as rejections come and go" {
  set_time_limit(5m)
  compare_with_model(:duplicates, model.history_of_duplicates(seed: each(0..12)))
}

test "the server holds and merges the same applications as the plain model, as rulings come and go" {
  set_time_limit(5m)
  compare_with_model(:duplicates, model.history_of_rulings(seed: each(0..12)))
}

// ## Races and failures

// Sends both at once. The test runs twice, so that each gets to start first.
fn at_once(one: fn() -> Reply, other: fn() -> Reply) -> (Int, Int) {
  first = each(0, 1)
  statuses = tasks.map_index(2, i => if i == first { one().status() } else { other().status() })
  (statuses[first], statuses[1 - first])
}

test "when two clerks merge a pair in opposite directions, one of them wins" {
  with_server(() => {
    (office, rival) = (open_office(), hire("clerk"))
    (a, b) = (office.record(ann()), office.record(ann(), on: "2026-11-05"))
    (into_a, into_b) = (office.merge_request(a, b), office.merge_request(b, a))
    statuses = at_once(
      () => office.clerk.post("/applications/{a}/merge", into_a),
      () => rival.post("/applications/{b}/merge", into_b),
    )

    expect statuses is (200, 409) | (409, 200)
    expect office.show(a).body == office.show(b).body
    expect office.show(a).text_at("applied_on") == "2026-11-05"
  })
}

test "a rejection that races a merge isn't hidden, and ends the other's approval" {
  with_server(() => {
    office = open_office()
    (kept, gone) = (office.record(ann()), office.record(ann()))
    office.pass(kept, ["passport"])
    request = office.merge_request(kept, gone)
    statuses = at_once(
      () => office.clerk.post("/applications/{kept}/merge", request),
      () => office.reject(gone, "passport"),
    )

    expect statuses == (200, 201) and office.status(kept) == "rejected"
    expect office.resolve(office.show(kept).int_at("checklist.rejections.0.id")).status() == 204
    expect office.passed(kept) == "[]"
  })
}

test "an approval that races a rejection doesn't count once that's resolved" {
  with_server(() => {
    office = open_office()
    (kept, gone) = (office.record(ann()), office.record(ann()))
    expect office.merge(kept, gone).status() == 200
    version = office.show(kept).int_at("version")
    statuses = at_once(
      () => office.approve(kept, "passport", version),
      () => office.reject(gone, "passport"),
    )

    expect statuses is (201, 201) | (409, 201)
    expect office.resolve(office.show(kept).int_at("checklist.rejections.0.id")).status() == 204
    expect office.passed(kept) == "[]"
  })
}

test "when two clerks change different facts at once, both changes reopen their checks" {
  with_server(() => {
    (office, rival) = (open_office(), hire("clerk"))
    id = office.record(ann())
    office.pass(id, ["passport", "phone", "background"])
    statuses = at_once(
      () => office.change(id, `{"city":"porto"}`),
      () => rival.patch("/applications/{id}/facts", `{"phone":null}`),
    )

    expect statuses == (200, 200) and office.show(id).int_at("version") == 3
    expect json.decode<Facts>(office.show(id).json_at("facts"))
      == Facts { ..ann(), city: "porto", phone: none }
    expect office.change(id, json.encode(ann())).json_at("kept") == `["passport"]`
  })
}

test "when two clerks change a rejected application at once, each of its passports is kept" {
  with_server(() => {
    (office, rival) = (open_office(), open_office())
    id = office.record(van_driver())
    expect office.reject(id, "passport").status() == 201
    statuses =
      at_once(() => office.change_passport(id, "P2"), () => rival.change_passport(id, "P3"))

    expect statuses == (200, 200)
    for (name, passport) in [("Bea Dias", "P1"), ("Cora Reis", "P2"), ("Dina Luz", "P3")] {
      expect office.duplicate_ids(office.record(van_driver(name, passport))) == [id]
    }
  })
}

test "a ruling that races a change of passport is refused or ended" {
  with_server(() => {
    office = open_office()
    (rejected, held) = office.record_held(van_driver(passport: "P2"))
    request = office.ruling_request(held, rejected, "different")
    statuses = at_once(
      () => office.reviewer.post("/applications/{held}/rulings", request),
      () => office.change_passport(rejected, "P2"),
    )

    expect statuses is (201, 200) | (409, 200)
    expect not office.ended(held).has(false) and office.status(held) == "on_hold"
  })
}

test "a ruling that races a merge with a third application is refused or ended" {
  with_server(() => {
    office = open_office()
    (rejected, held) = office.record_held(van_driver(passport: "P2"))
    merge = office.merge_request(held, office.record(van_driver(passport: "P2")))
    ruling = office.ruling_request(held, rejected, "different")
    statuses = at_once(
      () => office.reviewer.post("/applications/{held}/rulings", ruling),
      () => office.clerk.post("/applications/{held}/merge", merge),
    )

    expect statuses is (201, 200) | (409, 200)
    expect not office.ended(held).has(false) and office.status(held) == "on_hold"
  })
}

test "of a merge and a ruling that the two are different, only one is saved" {
  with_server(() => {
    office = open_office()
    (a, b) = (office.record(ann()), office.record(ann()))
    (merge, ruling) = (office.merge_request(a, b), office.ruling_request(a, b, "different"))
    statuses = at_once(
      () => office.clerk.post("/applications/{a}/merge", merge),
      () => office.reviewer.post("/applications/{a}/rulings", ruling),
    )

    expect statuses is (200, 409) | (409, 201)
  })
}

test "when two reviewers rule on a pair at once, only the later ruling stands" {
  with_server(() => {
    (office, rival) = (open_office(), hire("reviewer"))
    (a, b) = (office.record(ann()), office.record(ann()))
    (same, different) =
      (office.ruling_request(a, b, "same"), office.ruling_request(b, a, "different"))
    statuses = at_once(
      () => office.reviewer.post("/applications/{a}/rulings", same),
      () => rival.post("/applications/{b}/rulings", different),
    )

    expect statuses == (201, 201) and office.ended(a) == [true, false]
  })
}

test "when two clerks correct one version at once, only one date is saved" {
  with_server(() => {
    (office, rival) = (open_office(), open_office())
    id = office.record(ann())
    statuses =
      at_once(() => office.correct(id, "2026-11-05", 1), () => rival.correct(id, "2027-02-01", 1))

    expect statuses is (200, 409) | (409, 200)
    expect is_dated(office.show(id), 2, if statuses.0 == 200 { "2026-11-05" } else { "2027-02-01" })
  })
}

test "when two clerks correct two forms of one application at once, the earliest date is shown" {
  with_server(() => {
    (office, rival) = (open_office(), open_office())
    (kept, gone) = (office.record(ann(), on: "2016-11-05"), office.record(ann(), on: "2016-11-05"))
    expect office.merge(kept, gone).int_at("version") == 2

    // Neither correction changes the date by itself, so only the second raises the version.
    statuses = at_once(
      () => office.correct(kept, "2026-12-01", 2),
      () => rival.correct(gone, "2026-11-05", 2),
    )

    expect statuses == (200, 200) and is_dated(office.show(kept), 3, "2026-11-05")
  })
}

test "of a correction and a merge on one version, only one is saved" {
  with_server(() => {
    (office, rival) = (open_office(), open_office())
    (mistyped, other) =
      (office.record(ann(), on: "2016-11-05"), office.record(ann(), on: "2026-03-01"))
    (kept, gone) = each((mistyped, other), (other, mistyped))
    request = office.merge_request(kept, gone)
    statuses = at_once(
      () => office.correct(mistyped, "2026-11-05", 1),
      () => rival.clerk.post("/applications/{kept}/merge", request),
    )

    outcome = (statuses, office.show(mistyped).text_at("applied_on"))
    expect outcome is ((200, 409), "2026-11-05") | ((409, 200), "2016-11-05")
  })
}

test "a correction that races a change of birth date doesn't end up before it" {
  with_server(() => {
    (office, rival) = (open_office(), open_office())
    id = office.record(ann())
    statuses = at_once(
      () => office.correct(id, "1996-11-05", 1),
      () => rival.change(id, `{"birth_date":"1999-05-17"}`),
    )

    expect statuses is (200, 400) | (409, 200)
  })
}

test "a merge that's retried after a lost reply happens once, and outlasts a restart" {
  set_time_limit(5m)
  with_server(() => {
    office = open_office()
    (kept, gone) = (office.record(ann()), office.record(ann(), on: "2026-11-05"))
    office.pass(kept, ["passport"])
    expect office.reject(gone, "passport").status() == 201
    (path, request) = ("/applications/{kept}/merge", office.merge_request(kept, gone))
    clerk = office.clerk.with_header("idempotency-key", "k")

    _ = simulate(only: [:lost_reply], () => clerk.post(path, request))
    expect clerk.post(path, request).json_at("reopened") == `["passport"]`

    kill()
    start([])
    shown = office.show(gone)
    expect shown.int_at("version") == 2 and shown.text_at("applied_on") == "2026-11-05"
    expect shown.int_at("checklist.rejections.size") == 1
  })
}

test "a repeated key records one application, but gets a new token" {
  with_server(() => {
    office = open_office()
    recording = office.clerk.with_header("idempotency-key", "form")
    for _ in 0..2 {
      recorded = recording.post("/applications", form(van_driver()))
      expect recorded.status() == 201 and recorded.body == `{"id":1,"open_matches":0}`
    }

    expect office.listed("") == [1]

    asking = Office { ..office, clerk: office.clerk.with_header("idempotency-key", "token") }
    (first, second) = (asking.applicant(1), asking.applicant(1))
    expect first.get("/checklist").status() == 401 and second.get("/checklist").status() == 200
  })
}

test "while the database is down, nobody is told that their token or application is unknown" {
  with_server(() => {
    office = open_office()
    id = office.record(ann())
    applicant = office.applicant(id)

    scenarios.set_peer("sql", :down)
    expect applicant.get("/checklist").status() == 503
    expect admin().get("/applications/{id}").status() == 503
    expect office.approve(id, "passport", 1).status() == 503
    expect anonymous().get("/healthz").status() == 200

    scenarios.set_peer("sql", :ok)
    scenarios.wait(1m)
    expect applicant.get("/checklist").json_at("checklist.passed") == "[]"
  })
}
