// Two requests that are sent at once.
import json
import keys { KeyChecks }
import tasks
import server/scenarios { Reply }
import ../facts { Facts }
import ../main { with_server }
import ../samples { ann, van_driver }
import ./scenes { hire, is_dated, open_office }

with scenarios
with Keys, KeyChecks = scenes.server_keys()

// Sends both at once. The test runs twice, so that each gets to start first.
fn at_once(one: fn() -> Reply, other: fn() -> Reply) -> (Int, Int) {
  first = each(0, 1)
  statuses = tasks.map_index(2, i => if i == first { one().status() } else { other().status() })
  (statuses[first], statuses[1 - first])
}

test "when two clerks merge a pair in opposite directions, one of them wins" {
  with_server(() => {
    (office, rival) = (open_office(), hire("clerk"))
    (a, b) = (office.record(ann()), office.record(ann(), on: "2026-11-05"))
    (into_a, into_b) = (office.merge_request(a, b), office.merge_request(b, a))
    statuses = at_once(
      () => office.clerk.post("/applications/{a}/merge", into_a),
      () => rival.post("/applications/{b}/merge", into_b),
    )

    expect statuses is (200, 409) | (409, 200)
    expect office.show(a).body == office.show(b).body
    expect office.show(a).text_at("applied_on") == "2026-11-05"
  })
}

test "a rejection that races a merge isn't hidden, and ends the other's approval" {
  with_server(() => {
    office = open_office()
    (kept, gone) = (office.record(ann()), office.record(ann()))
    office.pass(kept, ["passport"])
    request = office.merge_request(kept, gone)
    statuses = at_once(
      () => office.clerk.post("/applications/{kept}/merge", request),
      () => office.reject(gone, "passport"),
    )

    expect statuses == (200, 201) and office.status(kept) == "rejected"
    expect office.resolve(office.show(kept).int_at("checklist.rejections.0.id")).status() == 204
    expect office.passed(kept) == "[]"
  })
}

test "an approval that races a rejection doesn't count once that's resolved" {
  with_server(() => {
    office = open_office()
    (kept, gone) = (office.record(ann()), office.record(ann()))
    expect office.merge(kept, gone).status() == 200
    version = office.show(kept).int_at("version")
    statuses = at_once(
      () => office.approve(kept, "passport", version),
      () => office.reject(gone, "passport"),
    )

    expect statuses is (201, 201) | (409, 201)
    expect office.resolve(office.show(kept).int_at("checklist.rejections.0.id")).status() == 204
    expect office.passed(kept) == "[]"
  })
}

test "when two clerks change different facts at once, both changes reopen their checks" {
  with_server(() => {
    (office, rival) = (open_office(), hire("clerk"))
    id = office.record(ann())
    office.pass(id, ["passport", "phone", "background"])
    statuses = at_once(
      () => office.change(id, `{"city":"porto"}`),
      () => rival.patch("/applications/{id}/facts", `{"phone":null}`),
    )

    expect statuses == (200, 200) and office.show(id).int_at("version") == 3
    expect json.decode<Facts>(office.show(id).json_at("facts"))
      == Facts { ..ann(), city: "porto", phone: none }
    expect office.change(id, json.encode(ann())).json_at("kept") == `["passport"]`
  })
}

test "when two clerks change a rejected application at once, each of its passports is kept" {
  with_server(() => {
    (office, rival) = (open_office(), open_office())
    id = office.record(van_driver())
    expect office.reject(id, "passport").status() == 201
    statuses =
      at_once(() => office.change_passport(id, "P2"), () => rival.change_passport(id, "P3"))

    expect statuses == (200, 200)
    for (name, passport) in [("Bea Dias", "P1"), ("Cora Reis", "P2"), ("Dina Luz", "P3")] {
      expect office.duplicate_ids(office.record(van_driver(name, passport))) == [id]
    }
  })
}

test "a ruling that races a change of passport is refused or ended" {
  with_server(() => {
    office = open_office()
    (rejected, held) = office.record_held(van_driver(passport: "P2"))
    request = office.ruling_request(held, rejected, "different")
    statuses = at_once(
      () => office.reviewer.post("/applications/{held}/rulings", request),
      () => office.change_passport(rejected, "P2"),
    )

    expect statuses is (201, 200) | (409, 200)
    expect not office.ended(held).has(false) and office.status(held) == "on_hold"
  })
}

test "a ruling that races a merge with a third application is refused or ended" {
  with_server(() => {
    office = open_office()
    (rejected, held) = office.record_held(van_driver(passport: "P2"))
    merge = office.merge_request(held, office.record(van_driver(passport: "P2")))
    ruling = office.ruling_request(held, rejected, "different")
    statuses = at_once(
      () => office.reviewer.post("/applications/{held}/rulings", ruling),
      () => office.clerk.post("/applications/{held}/merge", merge),
    )

    expect statuses is (201, 200) | (409, 200)
    expect not office.ended(held).has(false) and office.status(held) == "on_hold"
  })
}

test "of a merge and a ruling that the two are different, only one is saved" {
  with_server(() => {
    office = open_office()
    (a, b) = (office.record(ann()), office.record(ann()))
    (merge, ruling) = (office.merge_request(a, b), office.ruling_request(a, b, "different"))
    statuses = at_once(
      () => office.clerk.post("/applications/{a}/merge", merge),
      () => office.reviewer.post("/applications/{a}/rulings", ruling),
    )

    expect statuses is (200, 409) | (409, 201)
  })
}

test "when two reviewers rule on a pair at once, only the later ruling stands" {
  with_server(() => {
    (office, rival) = (open_office(), hire("reviewer"))
    (a, b) = (office.record(ann()), office.record(ann()))
    (same, different) =
      (office.ruling_request(a, b, "same"), office.ruling_request(b, a, "different"))
    statuses = at_once(
      () => office.reviewer.post("/applications/{a}/rulings", same),
      () => rival.post("/applications/{b}/rulings", different),
    )

    expect statuses == (201, 201) and office.ended(a) == [true, false]
  })
}

test "when two clerks correct one version at once, only one date is saved" {
  with_server(() => {
    (office, rival) = (open_office(), open_office())
    id = office.record(ann())
    statuses =
      at_once(() => office.correct(id, "2026-11-05", 1), () => rival.correct(id, "2027-02-01", 1))

    expect statuses is (200, 409) | (409, 200)
    expect is_dated(office.show(id), 2, if statuses.0 == 200 { "2026-11-05" } else { "2027-02-01" })
  })
}

test "when two clerks correct two forms of one application at once, the earliest date is shown" {
  with_server(() => {
    (office, rival) = (open_office(), open_office())
    (kept, gone) = (office.record(ann(), on: "2016-11-05"), office.record(ann(), on: "2016-11-05"))
    expect office.merge(kept, gone).int_at("version") == 2

    // Neither correction changes the date by itself, so only the second raises the version.
    statuses = at_once(
      () => office.correct(kept, "2026-12-01", 2),
      () => rival.correct(gone, "2026-11-05", 2),
    )

    expect statuses == (200, 200) and is_dated(office.show(kept), 3, "2026-11-05")
  })
}

test "of a correction and a merge on one version, only one is saved" {
  with_server(() => {
    (office, rival) = (open_office(), open_office())
    (mistyped, other) =
      (office.record(ann(), on: "2016-11-05"), office.record(ann(), on: "2026-03-01"))
    (kept, gone) = each((mistyped, other), (other, mistyped))
    request = office.merge_request(kept, gone)
    statuses = at_once(
      () => office.correct(mistyped, "2026-11-05", 1),
      () => rival.clerk.post("/applications/{kept}/merge", request),
    )

    outcome = (statuses, office.show(mistyped).text_at("applied_on"))
    expect outcome is ((200, 409), "2026-11-05") | ((409, 200), "2016-11-05")
  })
}

test "a correction that races a change of birth date doesn't end up before it" {
  with_server(() => {
    (office, rival) = (open_office(), open_office())
    id = office.record(ann())
    statuses = at_once(
      () => office.correct(id, "1996-11-05", 1),
      () => rival.change(id, `{"birth_date":"1999-05-17"}`),
    )

    expect statuses is (200, 400) | (409, 200)
  })
}
