// Who is listed as a duplicate, and by which former facts.
import json
import keys { KeyChecks }
import server/scenarios
import ../facts { Facts }
import ../main { with_server }
import ../samples { ann, ann_with_other, bare_ann, bo, van_driver }
import ./scenes { is_conflict, open_office }

with scenarios
with Keys, KeyChecks = scenes.server_keys()

test "duplicates are listed with what they share, and whether that's enough" {
  with_server(() => {
    office = open_office()
    (id, moved) = (office.record(ann()), office.record(ann_with_other(["city", "phone"])))
    (housemate, earlier) = (office.record(bo()), office.record(ann_with_other(["city", "phone"])))
    expect office.reject(earlier, "passport").status() == 201
    expect office.merge(moved, earlier).status() == 200

    expect office.duplicate_ids(id) == [moved]
    listed = office.duplicates(id)
    expect listed.json_at("items.0.is_same_person") == "true"
    expect listed.json_at("items.0.conflicts") == `["city","phone"]`
    expect listed.json_at("items.0.has_rejection") == "true"

    expect office.change(housemate, `{"phone":"+351910000001"}`).status() == 200
    path = "/applications/{id}/duplicates"
    next = office.clerk.get("{path}?after={office.clerk.get("{path}?limit=1").text_at("next")}")
    expect next.int_at("items.0.id") == housemate and next.json_at("items.0.agrees") == `["phone"]`
    expect next.json_at("items.0.is_same_person") == "false"
    expect next.json_at("items.0.has_rejection") == "false"
  })
}

// ## After a merge

test "a merge doesn't hide a rejection from a duplicate that has the facts which weren't chosen" {
  with_server(() => {
    office = open_office()
    renamed = office.record(ann_with_other(["name", "passport"]))
    rejected = office.record(ann())
    third = office.record(Facts { ..bare_ann(), passport: ann().passport })
    expect office.reject(rejected, "background").status() == 201
    expect office.duplicates(third).json_at("items.0.has_rejection") == "true"

    merged = if each(true, false) {
      office.merge(renamed, rejected, from_this: [:name, :passport])
    } else {
      office.merge(rejected, renamed, from_other: [:name, :passport])
    }

    combined = merged.int_at("id")
    expect office.change(combined, `{"city":"porto"}`).status() == 200
    expect office.duplicate_ids(third) == [combined]
    expect office.duplicates(third).json_at("items.0.has_rejection") == "true"
    expect office.duplicate_ids(combined) == [third]
  })
}

test "a fact that a merge dropped for a blank still finds duplicates" {
  with_server(() => {
    office = open_office()
    with_phone = office.record(Facts { ..van_driver(), phone: bo().phone })
    without = office.record(van_driver())
    merged = if each(true, false) {
      office.merge(without, with_phone, from_this: [:phone])
    } else {
      office.merge(with_phone, without, from_other: [:phone])
    }

    (combined, housemate) = (merged.int_at("id"), office.record(bo()))
    expect json.decode<Facts>(office.show(combined).json_at("facts")) == van_driver()
    expect office.duplicate_ids(housemate) == [combined]
    expect office.duplicate_ids(combined) == [housemate]
  })
}

// ## The duplicates of a rejected application

test "replacing or clearing a rejected passport doesn't hide the rejection from a duplicate" {
  with_server(() => {
    office = open_office()
    (rejected, costa) = (office.record(van_driver()), office.record(van_driver("Ann Costa")))
    rejection = office.reject(rejected, "passport").int_at("id")
    expect office.change_passport(rejected, "P2").status() == 200
    expect office.change(rejected, `{"passport":null}`).status() == 200
    silva = office.record(van_driver("Ann Silva", "P2"))

    for id in [costa, silva] {
      expect office.duplicate_ids(id) == [rejected]
      listed = office.duplicates(id)
      expect listed.json_at("items.0.has_rejection") == "true"
      expect listed.json_at("items.0.is_same_person") == "false"
      expect listed.json_at("items.0.agrees") == `["birth_date","city","vehicle"]`
      expect listed.json_at("items.0.conflicts") == `["name"]`
    }

    expect office.duplicate_ids(rejected) == [costa, silva]
    refused = office.merge(costa, rejected, from_this: [:name])
    expect is_conflict(refused, "not_same_person")

    expect office.resolve(rejection).status() == 204
    for id in [rejected, costa, silva] { expect office.duplicate_ids(id) == [] }
  })
}

test "each rejection keeps the facts from when it was made until it's resolved" {
  with_server(() => {
    office = open_office()
    id = office.record(van_driver(passport: "P9"))
    expect office.change_passport(id, "P1").status() == 200
    first = office.reject(id, "passport").int_at("id")
    expect office.change_passport(id, "P2").status() == 200
    expect office.reject(id, "background").status() == 201
    expect office.change_passport(id, "P3").status() == 200

    bea = office.record(van_driver("Bea Dias", "P9"))
    cora = office.record(van_driver("Cora Reis", "P1"))
    dina = office.record(van_driver("Dina Luz", "P2"))
    expect office.duplicate_ids(bea) == []
    expect office.duplicate_ids(cora) == [id] and office.duplicate_ids(dina) == [id]

    expect office.resolve(first).status() == 204
    expect office.duplicate_ids(cora) == [] and office.duplicate_ids(dina) == [id]
  })
}

test "the facts that a rejection keeps follow it through a merge, and end with it" {
  with_server(() => {
    office = open_office()
    (rejected, costa) = (office.record(van_driver()), office.record(van_driver("Ann Costa")))
    rejection = office.reject(rejected, "passport").int_at("id")
    expect office.change_passport(rejected, "P2").status() == 200
    again = office.record(van_driver(passport: "P2"))
    (kept, gone) = each((again, rejected), (rejected, again))
    expect office.merge(kept, gone).status() == 200

    expect office.duplicate_ids(costa) == [kept] and office.duplicate_ids(kept) == [costa]
    expect office.duplicates(costa).json_at("items.0.has_rejection") == "true"
    expect office.resolve(rejection).status() == 204
    expect office.duplicate_ids(costa) == [] and office.duplicate_ids(kept) == []
  })
}

test "a rejection that a merge brings in keeps no fact that the other had lost by then" {
  with_server(() => {
    office = open_office()
    (older, id) = (office.record(van_driver(passport: "P2")), office.record(van_driver()))
    expect office.reject(older, "background").status() == 201
    rejection = office.reject(id, "passport").int_at("id")
    expect office.change_passport(id, "P2").status() == 200
    expect office.merge(id, older).status() == 200
    expect office.change_passport(id, "P3").status() == 200
    expect office.change_passport(id, "P4").status() == 200

    expect office.resolve(rejection).status() == 204
    expect office.duplicate_ids(office.record(van_driver("Cora Reis", "P1"))) == []
    expect office.duplicate_ids(office.record(van_driver("Dina Luz", "P3"))) == [id]
  })
}
