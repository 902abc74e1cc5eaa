// What a merge keeps, and when it's refused.
import json
import keys { KeyChecks }
import server/scenarios
import ../checks
import ../facts { Fact, Facts }
import ../main { with_server }
import ../samples { ann, ann_with_other, bo, van_driver }
import ./scenes { Office, is_conflict, open_office }

with scenarios
with Keys, KeyChecks = scenes.server_keys()

test "a merge keeps the earliest date, and the checks whose facts still match" {
  with_server(() => {
    office = open_office()
    first = office.record(ann(), "north", "2026-11-05")
    second = office.record(ann_with_other(["city"]), "south", "2027-02-01")
    office.pass(first, ["passport", "background"])
    office.pass(second, ["phone"])

    refused = office.merge(second, first)
    expect is_conflict(refused, "undecided") and refused.text_at("field") == "city"
    merged = office.merge(second, first, from_this: [:city])
    expect merged.json_at("kept") == `["passport","phone"]`
    expect merged.json_at("reopened") == `["background"]`

    shown = office.show(first)
    expect shown.body == office.show(second).body and shown.int_at("id") == second
    expect shown.text_at("applied_on") == "2026-11-05" and shown.int_at("sources.size") == 2
    for filter in ["", "center=north", "center=south"] { expect office.listed(filter) == [second] }

    expect office.change(second, `{"city":"lisbon"}`).json_at("kept") == `["passport","phone"]`
    expect office.passed(second) == `["passport","phone"]`
    expect office.clerk.get("/applications/{second}/approvals").int_at("items.size") == 3
  })
}

test "the earlier date is kept, whichever way they're merged" {
  with_server(() => {
    office = open_office()
    for (this_date, other_date, shown) in [
      ("2026-12-31", "2027-01-01", "2026-12-31"),
      ("2027-01-01", "2026-12-31", "2026-12-31"),
      ("2027-01-01", "2027-01-01", "2027-01-01"),
    ] {
      (this, other) = (office.record(ann(), on: this_date), office.record(ann(), on: other_date))
      expect office.merge(this, other).status() == 200
      expect office.show(this).text_at("applied_on") == shown
    }
  })
}

test "a check that several forms passed is kept for all of them, or reopened for all" {
  with_server(() => {
    office = open_office()
    ids = [ann(), ann(), ann_with_other(["city"])].map(known => office.record(known))
    for id in ids { office.pass(id, checks.Check.all.map(check => check.name)) }
    expect office.merge(ids[0], ids[1]).status() == 200
    path = "/applications/{ids[0]}/approvals"
    expect office.clerk.get(path).body.count("reopened_at") == 0

    // Two checks rely on the city. The third's approvals of them don't keep the other four.
    expect office.merge(ids[0], ids[2], from_other: [:city]).json_at("reopened") == "[]"
    expect office.clerk.get(path).body.count("reopened_at") == 4
    expect office.change(ids[0], `{"city":"lisbon"}`).json_at("reopened")
      == `["background","city_permit"]`

    expect office.resolve(office.reject(ids[0], "passport").int_at("id")).status() == 204
    expect not office.passed(ids[0]).contains("passport")
    expect office.clerk.get(path).body.count("reopened_at") == 9
  })
}

test "a rejection follows its application through a chain of merges" {
  with_server(() => {
    office = open_office()
    (first, second, third) = (office.record(bo()), office.record(bo()), office.record(bo()))
    rejection = office.reject(first, "background").int_at("id")
    office.pass(third, ["passport", "background"])
    expect office.merge(second, first).status() == 200
    expect office.merge(third, second).json_at("reopened") == `["background"]`

    for id in [first, second, third] {
      expect office.status(id) == "rejected"
      expect office.clerk.get("/applications/{id}/rejections").int_at("items.0.id") == rejection
    }

    expect office.resolve(rejection).status() == 204
    expect office.status(third) == "incomplete"
  })
}

test "a rejection that's resolved before a merge leaves the other's older approval" {
  with_server(() => {
    office = open_office()
    (approved, rejected) = (office.record(ann()), office.record(ann()))
    office.pass(approved, ["passport", "background"])
    expect office.resolve(office.reject(rejected, "passport").int_at("id")).status() == 204
    unresolved = office.reject(rejected, "background").int_at("id")

    (kept, gone) = each((approved, rejected), (rejected, approved))
    merged = office.merge(kept, gone)
    expect merged.json_at("kept") == `["passport"]`
    expect merged.json_at("reopened") == `["background"]`

    // Resolving one after the merge is too late.
    expect office.resolve(unresolved).status() == 204
    expect office.passed(kept) == `["passport"]`
  })
}

test "a merged application takes no new facts, merge or approval, but passes on a rejection" {
  with_server(() => {
    office = open_office()
    (kept, gone) = (office.record(ann()), office.record(ann()))
    expect office.merge(kept, kept).text_at("code") == "same_application"
    expect office.merge(kept, gone).status() == 200
    for reply in [
      office.merge(kept, gone),
      office.merge(gone, kept),
      office.change(gone, `{}`),
      office.approve(gone, "phone", 1),
    ] {
      expect is_conflict(reply, "merged")
    }

    expect office.reject(gone, "phone").status() == 201 and office.status(kept) == "rejected"
  })
}

test "a merge is refused on a shared phone alone, or if either side has changed" {
  with_server(() => {
    office = open_office()
    (id, again) = (office.record(ann()), office.record(ann()))
    housemate = office.record(Facts { ..bo(), phone: ann().phone })
    expect is_conflict(office.merge(id, housemate, from_this: Fact.all), "not_same_person")

    for changed in [id, again] {
      request = office.merge_request(id, again)
      expect office.change(changed, `{"address":null}`).status() == 200
      expect is_conflict(office.clerk.post("/applications/{id}/merge", request), "stale_version")
    }
  })
}

// Returns her older application, whose van was inspected, and the one where a clerk has cleared it.
fn record_sold_van(office: Office) -> (Int, Int) {
  (older, newer) = (office.record(van_driver()), office.record(van_driver()))
  office.pass(older, ["passport", "background", "vehicle_inspection"])
  expect office.change(newer, `{"vehicle":null}`).status() == 200
  (older, newer)
}

test "a van that was sold doesn't come back if the clerk chooses the side that has none" {
  with_server(() => {
    office = open_office()
    (older, newer) = record_sold_van(office)
    merged = if each(true, false) {
      office.merge(newer, older, from_this: [:vehicle])
    } else {
      office.merge(older, newer, from_other: [:vehicle])
    }

    expect merged.json_at("kept") == `["passport","background"]`
    expect merged.json_at("reopened") == `["vehicle_inspection"]`
    shown = office.show(newer)
    expect json.decode<Facts>(shown.json_at("facts")) == Facts { ..van_driver(), vehicle: none }
    expect shown.text_at("checklist.status") == "incomplete"
    expect shown.json_at("checklist.needs_vehicle") == "true"

    restored = office.change(merged.int_at("id"), json.encode(van_driver()))
    expect restored.json_at("kept") == `["passport","background"]`
  })
}

test "a van that only one has is undecided if it's listed for both, and kept if for neither" {
  with_server(() => {
    office = open_office()
    (older, newer) = record_sold_van(office)
    expect office.duplicates(newer).json_at("items.0.conflicts") == "[]"
    before = [older, newer].map(id => office.show(id).body)
    refused = office.merge(newer, older, from_this: [:vehicle], from_other: [:vehicle])
    expect is_conflict(refused, "undecided") and refused.text_at("field") == "vehicle"
    expect [older, newer].map(id => office.show(id).body) == before

    merged = office.merge(newer, older)
    expect merged.json_at("kept") == `["passport","background","vehicle_inspection"]`
    expect json.decode<Facts>(office.show(newer).json_at("facts")) == van_driver()
    expect office.status(newer) == "ready"
  })
}
