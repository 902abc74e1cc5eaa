// Which duplicates match, and whom a match holds.
import keys { KeyChecks }
import server/scenarios
import ../facts { Facts }
import ../main { with_server }
import ../samples { ann, bo, date, van_driver, with_issuer }
import ./scenes { form, is_conflict, open_office }

with scenarios
with Keys, KeyChecks = scenes.server_keys()

// ## Matches

test "a clerk is told how many applications match, and a shared phone isn't a match" {
  with_server(() => {
    office = open_office()
    housemate = office.record(Facts { ..bo(), phone: ann().phone })
    replies = List.filled_by(3, _ => office.clerk.post("/applications", form(ann())))
    expect replies.map(reply => reply.int_at("open_matches")) == [0, 1, 2]

    ids = replies.map(reply => reply.int_at("id"))
    expect office.merge(ids[0], ids[1]).int_at("open_matches") == 1
    expect office.change(ids[2], `{}`).int_at("open_matches") == 1
    expect office.duplicate_ids(ids[2]) == [housemate, ids[0]]
    listed = office.duplicates(ids[2])
    expect listed.json_at("items.0.phone_only") == "true"
    expect listed.json_at("items.1.phone_only") == "false"

    expect office.change(housemate, `{"name":"Ann Lee"}`).int_at("open_matches") == 0
    expect office.change(housemate, `{"birth_date":"1990-05-17"}`).int_at("open_matches") == 2
  })
}

// ## Holds

test "someone who begins again is on hold until their rejection is resolved" {
  with_server(() => {
    office = open_office()
    first = office.clerk.post("/applications", form(van_driver()))
    a = first.int_at("id")
    rejection = office.reject(a, "background").int_at("id")
    second = office.clerk.post("/applications", form(van_driver()))
    b = second.int_at("id")
    expect first.int_at("open_matches") == 0 and second.int_at("open_matches") == 1
    expect office.status(b) == "incomplete" and office.is_held(b)
    expect office.status(a) == "rejected" and not office.is_held(a)

    office.finish(b)
    applicant = office.applicant(b)
    for seen in [office.show(b), applicant.get("/checklist")] {
      expect seen.text_at("checklist.status") == "on_hold"
      expect seen.json_at("checklist.remaining") == "[]"
      expect seen.json_at("checklist.rejections") == "[]"
    }

    expect office.matched("open") == [a, b] and office.matched("held") == [b]
    expect office.resolve(rejection).status() == 204
    expect office.matched("open") == [a, b] and office.matched("held") == []
    expect applicant.get("/checklist").text_at("checklist.status") == "ready"
    expect office.status(b) == "ready" and not office.is_held(b)
  })
}

test "merging a held application with the rejected one turns its hold into the rejection" {
  with_server(() => {
    office = open_office()
    (a, b) = office.record_held(van_driver())
    merged = office.merge(b, a)
    expect merged.json_at("kept") == `["passport"]` and merged.int_at("open_matches") == 0
    expect merged.json_at("reopened") == `["background"]`
    expect office.status(b) == "rejected" and not office.is_held(b)
    expect office.matched("open") == [] and office.matched("held") == []
  })
}

test "mending a mistyped passport ends the hold that rested on it" {
  with_server(() => {
    office = open_office()
    (_, a) = office.record_held(van_driver("Bea Dias"))
    changed = office.change_passport(a, "P2")
    expect changed.json_at("kept") == `["background"]`
    expect changed.json_at("reopened") == `["passport"]`
    expect changed.int_at("open_matches") == 0 and not office.is_held(a)
  })
}

test "no hold passes through a third application, until that's merged in" {
  with_server(() => {
    office = open_office()
    national_id = ann().national_id
    x = office.record(Facts { ..van_driver("Ann Dias"), passport: none, national_id })
    expect office.reject(x, "background").status() == 201
    (b, a) = (office.record(Facts { ..van_driver(), national_id }), office.record(van_driver()))
    for id in [b, a] { office.finish(id) }
    expect office.rule(a, b, "same").status() == 201 and office.rule(b, x, "same").status() == 201
    expect office.status(b) == "on_hold"
    expect office.status(a) == "ready" and office.duplicate_ids(a) == [b]

    expect office.merge(a, b).int_at("open_matches") == 1
    expect office.status(a) == "on_hold" and office.duplicate_ids(a) == [x]
  })
}

// ## Other spellings of an issuer

test "another spelling of an issuer hides no rejection, but takes a ruling to merge" {
  with_server(() => {
    office = open_office()
    x = office.record(van_driver())
    expect office.reject(x, "background").status() == 201
    recorded =
      office.clerk.post("/applications", form(with_issuer(van_driver("Ann M Lee"), "Portugal")))
    expect recorded.int_at("open_matches") == 1
    a = recorded.int_at("id")
    office.finish(a)
    expect office.status(a) == "on_hold" and office.matched("held") == [a]

    listed = office.duplicates(a)
    expect office.duplicate_ids(a) == [x] and listed.json_at("items.0.has_rejection") == "true"
    expect listed.json_at("items.0.phone_only") == "false"
    expect listed.json_at("items.0.is_same_person") == "false"
    expect listed.json_at("items.0.conflicts") == `["name","passport"]`

    expect is_conflict(office.merge(a, x, from_this: [:name, :passport]), "not_same_person")
    expect office.rule(a, x, "same").status() == 201
    expect office.merge(a, x, from_this: [:name, :passport]).status() == 200
    expect office.status(a) == "rejected"
  })
}

test "a former number goes with its kind of document, and the birth date it was recorded with" {
  with_server(() => {
    office = open_office()
    x = office.record(van_driver())
    rejection = office.reject(x, "background").int_at("id")
    expect office.change(x, `{"birth_date":"1991-05-17","passport":{"number":"P2"}}`).status()
      == 200

    bea = with_issuer(van_driver("Bea Dias"), "Portugal")
    cora = Facts {
      ..with_issuer(van_driver("Cora Reis"), "Brazil"),
      birth_date: date("1991-05-17"),
    }

    dina = Facts { ..van_driver("Dina Luz"), passport: none, national_id: samples.document("P1") }
    replies = [bea, cora, dina].map(known => office.clerk.post("/applications", form(known)))
    expect replies.map(reply => reply.int_at("open_matches")) == [1, 0, 0]

    expect office.resolve(rejection).status() == 204
    expect office.duplicate_ids(replies[0].int_at("id")) == []
  })
}

// ## Lists of matches

test "both lists of matches work with a center, a city and paging" {
  with_server(() => {
    office = open_office()
    (rejected, _) = (office.record(ann()), office.record(bo(), "south"))
    expect office.reject(rejected, "phone").status() == 201
    (south, porto) = (office.record(ann(), "south"), office.record(van_driver()))
    (both, gone) = (office.record(van_driver()), office.record(van_driver(), "south"))
    expect office.merge(both, gone).status() == 200

    for kind in ["open", "held"] {
      expect office.matched("{kind}&center=south") == [south, both]
      expect office.matched("{kind}&city=porto&center=") == [porto, both]
      expect office.matched("{kind}&city=porto&center=south") == [both]
      next = office.clerk.get("/applications?matches={kind}&city=porto&limit=1").text_at("next")
      expect office.matched("{kind}&city=porto&after={next}") == [both]
    }

    for kind in ["all", "OPEN", ""] {
      expect office.clerk.get("/applications?matches={kind}").status() == 400
    }
  })
}

test "a ruling closes the match between its two alone" {
  with_server(() => {
    office = open_office()
    (a, b) = office.record_held(van_driver())
    c = office.record(van_driver())
    expect office.rule(b, c, "different").status() == 201
    expect office.matched("open") == [a, b, c] and office.matched("held") == [b, c]
    expect office.rule(a, b, "different").status() == 201
    expect office.matched("open") == [a, c] and office.matched("held") == [c]
    expect not office.is_held(b) and office.is_held(c)
  })
}
