// What older builds stored is still found, read and changed after an upgrade.
import json
import keys { KeyChecks }
import sql
import server/db { Schema }
import server/scenarios
import server/test_db
import ../clues
import ../database
import ../facts { Facts }
import ../main
import ../samples { ann, bare_ann, bo, van_driver, with_issuer }
import ./scenes { is_dated, open_office }

with scenarios
with Keys, KeyChecks = scenes.server_keys()

// How many migrations each older build had run.
const before_clean_clues = 18
const before_former_clues = 19
const before_straighten_clues = 20
const before_rulings = 21
const before_corrections = 24
const before_number_clues = 26

// Starts on a database that an older build left, with its first `steps` migrations and these rows.
fn with_upgraded_server(steps: Int, rows: [Sql], scene: fn()) {
  places: List<Sql> = [
    "insert into account (name, role) values ('Cleo', 'clerk')",
    "insert into center values ('north', 'North')",
    "insert into city values ('lisbon', 'Lisbon', '[]'), ('porto', 'Porto', '[]')",
  ]

  main.with_server_on(database.Migrations.steps[..steps], places + rows, scene)
}

fn stored_application(known: Facts, stored_clues: [Text]) -> Sql {
  """
    insert into application (center, recorded_by, applied_on, facts, clues)
    values ('north', 1, '2027-01-10', {json.encode(known)}::text::jsonb, {stored_clues}::text[])
    """
}

fn stored_rejection(id: Int, check: Str) -> Sql {
  """
    insert into rejection (application_id, kind, reason, rejected_by)
    values ({id}, {check}, 'No', 1)
    """
}

// The approvals that `Office.finish` would make.
fn stored_finish(id: Int) -> Sql {
  """
    insert into approval (application_id, kind, seen, approved_by)
    select id, unnest(array['passport', 'background']), facts, 1 from application where id = {id}
    """
}

fn stored_merge(id: Int, into: Int) -> Sql {
  "update application set merged_into = {into}, merged_by = 1, merged_at = now() where id = {id}"
}

// Two who share a passport, of whom the first is rejected. An early build took an invisible issuer,
// and `clean_clues` left a clue that isn't the one that it would get today.
fn pair_with_invisible_issuer() -> List<Sql> {
  passport = facts.Document { issuer: samples.words("\u{200b}"), number: "P1" }
  [
    stored_application(Facts { ..ann(), passport }, ["passport P1"]),
    stored_application(Facts { ..bo(), passport }, ["passport P1"]),
    stored_rejection(1, "phone"),
  ]
}

// ## Spellings

test "facts that were stored with invisible characters can still be found, read and mended" {
  (name, address) = (samples.words("Jose\u{ad}\u{301} \u{200b} Lee"), samples.words("\u{200b}"))
  stored = Facts { ..bare_ann(), name, address }

  // There's a clue for each, to show that the migration's list is complete.
  stored_clues =
    samples.invisible_characters().map(c => "born 1990-05-17 jose{c}\u{301} {c} lee {c}")
  with_upgraded_server(before_clean_clues, [stored_application(stored, stored_clues)], () => {
    office = open_office()
    again = office.record(Facts { ..bare_ann(), name: samples.words("José Lee") })
    expect test_db.rows("select distinct unnest(clues) from application").size == 1
    expect office.duplicate_ids(again) == [1]
    expect office.show(1).text_at("facts.address") == "\u{200b}"
    expect office.change(1, `{"address":null}`).status() == 200
  })
}

test "a name that was stored with a curly apostrophe is found, and its checks stay as they were" {
  known = van_driver("Ann O\u{2019}Neil")
  (curly, straight) = (json.encode(known), json.encode(van_driver("Ann O'Neil")))
  rows: [Sql] = [
    stored_application(known, ["born 1990-05-17 ann o\u{2019}neil", "passport P1 pt"]),
    """
      insert into approval (application_id, kind, seen, approved_by, reopened_at) values
        (1, 'safety_training', {straight}::text::jsonb, 1, now()),
        (1, 'passport', {curly}::text::jsonb, 1, null),
        (1, 'background', {curly}::text::jsonb, 1, null)
      """,
  ]

  with_upgraded_server(before_former_clues, rows, () => {
    office = open_office()
    again = office.record(Facts { ..van_driver("Ann O'Neil"), passport: none })
    expect office.duplicate_ids(again) == [1] and office.duplicate_ids(1) == [again]
    expect office.passed(1) == `["passport","background"]`
  })
}

test "every kind of stored clue is found, whichever apostrophe it had" {
  mark = each("\u{2018}", "\u{2019}", "\u{2bc}")
  rows: [Sql] = [
    stored_application(bo(), ["passport P2 pt"]),
    stored_application(bo(), ["passport P2 pt", "passport P7 l{mark}ile d{mark}or"]),
    stored_merge(2, into: 1),
    stored_rejection(1, "phone"),
    """
      insert into former_clue (application_id, clue, rejection_ids)
      values (1, 'born 1990-05-17 d' || {mark} || 'arcy o' || {mark} || 'neil', array[1])
      """,
  ]

  with_upgraded_server(before_straighten_clues, rows, () => {
    office = open_office()
    passport = facts.Document { issuer: samples.words("L'Ile d'Or"), number: "P7" }
    for known in [Facts { ..bare_ann(), passport }, van_driver("D'Arcy O'Neil")] {
      expect office.duplicate_ids(office.record(known)) == [1]
    }
  })
}

test "an application that was stored with another spelling of the issuer is held at once" {
  rows: [Sql] = [
    stored_application(van_driver(), ["born 1990-05-17 ann lee", "passport P1 pt"]),
    stored_application(with_issuer(van_driver("Ann M Lee"), "Portugal"), [
      "born 1990-05-17 ann m lee",
      "passport P1 portugal",
    ]),
    stored_rejection(1, "background"),
    stored_finish(2),
  ]

  with_upgraded_server(before_number_clues, rows, () => {
    office = open_office()
    expect office.status(2) == "on_hold" and office.matched("held") == [2]
  })
}

test "each number that a stored merge kept is found under any issuer, even once it's changed" {
  born = "born 1990-05-17 ann lee"
  stored_clues: List<Text> = [born, "passport P1 pt", "national_id N1 pt", "driving_license D1 pt"]
  rows: [Sql] = [
    stored_application(ann(), stored_clues),
    stored_application(van_driver(passport: "P7"), stored_clues + [born, "passport P7 pt"]),
    stored_merge(2, into: 1),
  ]

  with_upgraded_server(before_number_clues, rows, () => {
    office = open_office()
    expect office.change(1, json.encode(bo())).status() == 200
    for at, known in [
      Facts { ..bare_ann(), passport: ann().passport },
      Facts { ..bare_ann(), passport: samples.document("P7") },
      Facts { ..bare_ann(), national_id: ann().national_id },
      Facts { ..bare_ann(), driving_license: ann().driving_license },
    ] {
      renamed = Facts { ..with_issuer(known, "Portugal"), name: samples.words("Ann {at}") }
      expect office.duplicate_ids(office.record(renamed)) == [1]
    }
  })
}

// ## Rejections and holds

test "a rejection that was stored before the upgrade starts from its application's facts" {
  born = "born 1990-05-17 ann lee"

  // The first was rejected and merged into the second, whose passport was then changed.
  rows: [Sql] = [
    stored_application(van_driver(passport: "P9"), [born, "passport P9 pt"]),
    stored_application(van_driver(), [born, "passport P1 pt"]),
    stored_merge(1, into: 2),
    stored_rejection(1, "phone"),
  ]

  with_upgraded_server(before_former_clues, rows, () => {
    office = open_office()
    expect office.change_passport(2, "P2").status() == 200
    costa = office.record(van_driver("Ann Costa"))
    expect office.duplicate_ids(costa) == [2]
    expect office.resolve(1).status() == 204
    expect office.duplicate_ids(costa) == []
  })
}

test "neither a change nor a merge loses a rejected application's stored clue" {
  with_upgraded_server(before_former_clues, pair_with_invisible_issuer(), () => {
    office = open_office()
    again = office.record(ann())
    expect office.duplicate_ids(2) == [1]
    changed = match each(0..3) {
      0 => office.change_passport(1, "P1")
      1 => office.merge(1, again, from_other: [:passport])
      else => office.merge(again, 1, from_this: [:passport])
    }

    expect office.duplicate_ids(2) == [changed.int_at("id")]
  })
}

test "applications that were stored before there were holds are held at once" {
  known = van_driver()
  stored_clues: List<Text> = ["born 1990-05-17 ann lee", "passport P1 pt"]
  expect clues.from_facts(known) == stored_clues + ["P1 passport 1990-05-17"]
  rows: [Sql] = [
    stored_application(known, stored_clues),
    stored_application(known, stored_clues),
    stored_rejection(1, "background"),
    stored_finish(2),
  ]

  with_upgraded_server(before_rulings, rows, () => {
    office = open_office()
    expect office.status(2) == "on_hold" and office.matched("held") == [2]
  })
}

test "a stored ruling of `same` holds at once, whether or not it has ended" {
  rows: [Sql] = [
    stored_application(van_driver("Bea Dias", "P2"), [
      "born 1990-05-17 bea dias",
      "passport P2 pt",
    ]),
    stored_application(van_driver(), ["born 1990-05-17 ann lee", "passport P1 pt"]),
    stored_rejection(1, "background"),
    stored_finish(2),
    """
      insert into ruling (application_id, other, verdict, reason, ruled_by, ended_at)
      values (2, 1, 'same', 'I met them', 1, case when {each(false, true)} then now() end)
      """,
  ]

  with_upgraded_server(before_number_clues, rows, () => {
    office = open_office()
    expect office.status(2) == "on_hold" and office.matched("held") == [2]
  })
}

// ## Dates

test "a date that was stored before there were corrections can be corrected" {
  rows: [Sql] = [
    stored_application(van_driver(), clues.from_facts(van_driver())),
    "update application set applied_on = '2016-11-05'",
    stored_finish(1),
  ]

  with_upgraded_server(before_corrections, rows, () => {
    office = open_office()
    expect is_dated(office.correct(1, "2026-11-05", 1), 2, "2026-11-05")
    expect is_dated(office.show(1), 2, "2026-11-05") and office.status(1) == "ready"
  })
}

test "a correction keeps a hold that rests on an early build's clue" {
  with_upgraded_server(before_former_clues, pair_with_invisible_issuer(), () => {
    office = open_office()
    expect is_dated(office.correct(2, "2027-02-01"), 2, "2027-02-01") and office.is_held(2)
  })
}

test "a date that a stored merge overwrote stays until that form is corrected too" {
  stored = stored_application(van_driver(), ["born 1990-05-17 ann lee", "passport P1 pt"])
  rows: [Sql] = [
    stored,
    stored,
    "update application set applied_on = '2016-11-05', version = id",
    stored_merge(1, into: 2),
  ]

  with_upgraded_server(before_number_clues, rows, () => {
    office = open_office()
    expect is_dated(office.correct(1, "2026-11-05", 2), 2, "2016-11-05")
    expect office.form_dates(2) == [(1, "2026-11-05"), (2, "2016-11-05")]
    expect is_dated(office.correct(2, "2026-12-01", 2), 3, "2026-11-05")
  })
}
