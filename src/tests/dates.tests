// Which dates are possible, and how a clerk corrects one.
import json
import keys { KeyChecks }
import server/scenarios { anonymous, move_clock }
import ../main { with_server }
import ../samples { ann, van_driver }
import ./scenes { admin, correction, form, is_bad_date, is_conflict, is_dated, open_office }

with scenarios
with Keys, KeyChecks = scenes.server_keys()

test "a day may be used once it has begun anywhere, and a birth date from 1900 on" {
  with_server(() => {
    office = open_office()
    tomorrow = form(ann(), on: "2027-03-02")

    // It's just after 09:00 UTC, and the next day first begins at 10:00.
    move_clock(55m)
    expect is_bad_date(office.clerk.post("/applications", tomorrow))
    move_clock(5m)
    id = office.clerk.post("/applications", tomorrow).int_at("id")

    for (born, status) in [
      ("1899-12-31", 400),
      ("1900-01-01", 200),
      ("2027-03-01", 200),
      ("2027-03-02", 400),
    ] {
      expect office.change(id, json.object().put("birth_date", born).finish()).status() == status
    }
  })
}

test "a corrected date is shown everywhere at once, and the applicant is still ready" {
  with_server(() => {
    office = open_office()
    a = office.record(van_driver(), on: "2016-11-05")
    office.finish(a)
    applicant = office.applicant(a)
    expect office.correct(a, "2026-11-05", 1).body
      == `{"id":1,"version":2,"applied_on":"2026-11-05"}`
    expect is_dated(office.show(a), 2, "2026-11-05")
    expect office.clerk.get("/applications").text_at("items.0.applied_on") == "2026-11-05"
    expect applicant.get("/checklist").text_at("applied_on") == "2026-11-05"
    expect office.status(a) == "ready" and office.passed(a) == `["passport","background"]`
  })
}

test "a date can be corrected again, and its version only rises if it changes" {
  with_server(() => {
    office = open_office()
    undated = json.object().put("center", "north").put("facts", van_driver()).finish()
    a = office.clerk.post("/applications", undated).int_at("id")
    expect is_dated(office.correct(a, "2026-03-01", 1), 2, "2026-03-01")
    expect is_conflict(office.correct(a, "2026-03-01", 1), "stale_version")
    expect is_dated(office.correct(a, "2026-03-01", 2), 2, "2026-03-01")
    expect is_dated(office.correct(a, "2026-03-10", 2), 3, "2026-03-10")
  })
}

test "a correction needs a known id, then the current version, and then a possible date" {
  with_server(() => {
    office = open_office()
    a = office.record(van_driver(), on: "2026-11-05")
    for day in ["2999-01-01", "1990-05-17"] { expect is_bad_date(office.correct(a, day, 1)) }
    for body in [
      correction(1, "2026-02-30"),
      `{"version":1,"applied_on":null}`,
      `{"version":1}`,
      `{"applied_on":"2026-03-01"}`,
    ] {
      expect office.clerk.put("/applications/{a}/applied_on", body).status() == 400
      expect office.clerk.put("/applications/99/applied_on", body).status() == 404
    }

    expect is_conflict(office.correct(a, "2999-01-01", 7), "stale_version")
    expect office.correct(99, "2999-01-01", 7).status() == 404
    expect office.change(a, `{"applied_on":"2026-03-01"}`).status() == 400
    expect is_dated(office.show(a), 1, "2026-11-05")
    expect is_dated(office.correct(a, "1990-05-18", 1), 2, "1990-05-18")

    // It's just after 09:00 UTC, and the next day first begins at 10:00.
    move_clock(55m)
    expect is_bad_date(office.correct(a, "2027-03-02"))
    move_clock(5m)
    expect is_dated(office.correct(a, "2027-03-02"), 3, "2027-03-02")
  })
}

test "only a clerk corrects a date" {
  with_server(() => {
    office = open_office()
    a = office.record(van_driver(), on: "2026-11-05")
    (path, body) = ("/applications/{a}/applied_on", correction(1, "2026-03-01"))
    for caller in [office.reviewer, admin(), office.applicant(a)] {
      expect caller.put(path, body).status() == 403
    }

    expect anonymous().put(path, body).status() == 401
    expect is_dated(office.show(a), 1, "2026-11-05")
  })
}

test "a correction leaves a rejection, a hold and a ruling as they were" {
  with_server(() => {
    office = open_office()
    a = office.record(van_driver(), on: "2026-11-05")
    expect office.reject(a, "background").status() == 201
    b = office.record(van_driver(passport: "P2"), on: "2026-11-05")
    office.finish(b)
    for id in [a, b] {
      expect is_dated(office.correct(id, "2026-12-01"), 2, "2026-12-01")
    }

    expect office.status(a) == "rejected" and office.status(b) == "on_hold"

    expect office.rule(a, b, "different").status() == 201
    for id in [a, b] {
      expect is_dated(office.correct(id, "2026-10-01"), 3, "2026-10-01")
    }

    expect office.ended(a) == [false] and office.status(b) == "ready"
  })
}

test "a birth date is checked against the corrected date" {
  with_server(() => {
    office = open_office()
    a = office.record(van_driver(), on: "1996-11-05")
    expect is_bad_date(office.change(a, `{"birth_date":"1999-05-17"}`))
    expect office.correct(a, "2026-11-05").status() == 200
    expect office.change(a, `{"birth_date":"1999-05-17"}`).status() == 200
  })
}

test "a combined application's corrected date is shown only while it's the earliest" {
  with_server(() => {
    office = open_office()
    mistyped = office.record(van_driver(), on: "2016-11-05")
    (march, june) =
      (office.record(van_driver(), on: "2026-03-01"), office.record(van_driver(), on: "2026-06-01"))
    (kept, gone) = each((march, june), (june, march))
    applicant = office.applicant(gone)
    expect office.merge(kept, gone).status() == 200 and office.merge(mistyped, kept).status() == 200

    for (sent, version, shown) in [
      ("2026-11-05", 3, "2026-03-01"),
      ("2026-12-01", 3, "2026-03-01"),
      ("2026-03-01", 3, "2026-03-01"),
      ("2026-01-01", 4, "2026-01-01"),
      ("2026-02-28", 5, "2026-02-28"),
      ("2026-03-02", 6, "2026-03-01"),
    ] {
      expect is_dated(office.correct(mistyped, sent), version, shown)
      expect is_dated(office.show(gone), version, shown)
      expect applicant.get("/checklist").text_at("applied_on") == shown
    }

    expect is_bad_date(office.correct(mistyped, "2999-01-01"))
  })
}

test "a mistyped date can be corrected once it's merged into another application" {
  with_server(() => {
    office = open_office()
    a = office.record(van_driver(), on: "2016-11-05")
    b = office.record(van_driver(), on: "2026-12-01")
    office.finish(b)
    expect office.merge(b, a).int_at("version") == 2
    expect is_conflict(office.correct(a, "2026-11-05", 1), "stale_version")
    for day in ["2999-01-01", "1990-05-17"] { expect is_bad_date(office.correct(a, day, 2)) }
    expect office.correct(a, "2026-11-05", 2).body
      == `{"id":2,"version":3,"applied_on":"2026-11-05"}`
    expect is_dated(office.correct(b, "2026-11-20"), 3, "2026-11-05")
    expect is_dated(office.correct(a, "2026-12-10"), 4, "2026-11-20")
    expect office.form_dates(b) == [(a, "2026-12-10"), (b, "2026-11-20")]
    expect office.status(b) == "ready" and is_conflict(office.change(a, `{}`), "merged")
  })
}

// This is the exception that NOTES.md gives to the rule about versions.
test "a correction from before a merge is accepted if its version is the combined one's too" {
  with_server(() => {
    office = open_office()
    a = office.record(van_driver(), on: "2026-11-05")
    b = office.record(van_driver(), on: "2026-12-01")
    expect office.change(a, `{"phone":"+351910000001"}`).int_at("version") == 2
    expect office.merge(b, a).int_at("version") == 2

    corrected = office.correct(a, "2026-11-06", 2)
    expect is_dated(corrected, 3, "2026-11-06") and corrected.int_at("id") == b
    expect is_conflict(office.approve(a, "passport", 3), "merged")
  })
}
