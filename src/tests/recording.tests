// Recording an application, and changing its facts.
import json
import keys { KeyChecks }
import server/scenarios
import ../facts { Facts }
import ../main { with_server }
import ../samples { ann, bare_ann, bo, date, van_driver }
import ./scenes { form, open_office }

with scenarios
with Keys, KeyChecks = scenes.server_keys()

test "a clerk records an application, and changes its facts" {
  with_server(() => {
    office = open_office()
    (id, other) = (office.record(ann()), office.record(bo(), "south"))
    expect json.decode<Facts>(office.show(id).json_at("facts")) == ann()
    expect office.show(id).int_at("checklist.remaining.size") == 3

    for filter in ["center=south", "city=porto"] { expect office.listed(filter) == [other] }

    expect office.change(id, `{"city":"porto","phone":null}`).int_at("version") == 2
    expect office.change(id, `{"city":"porto"}`).int_at("version") == 2
    shown = office.show(id)
    expect json.decode<Facts>(shown.json_at("facts"))
      == Facts { ..ann(), city: "porto", phone: none }
    expect shown.int_at("checklist.remaining.size") == 2
  })
}

test "an application needs a known place and possible dates" {
  with_server(() => {
    office = open_office()
    for (body, code) in [
      (form(ann(), "west"), "unknown_center"),
      (form(Facts { ..ann(), city: "faro" }), "unknown_city"),
      (form(ann(), on: "2027-03-02"), "bad_date"),
      (form(ann(), on: "1990-05-17"), "bad_date"),
      (form(Facts { ..ann(), birth_date: date("0990-05-17") }), "bad_date"),
    ] {
      expect office.clerk.post("/applications", body).text_at("code") == code
    }

    undated = json.object().put("center", "north").put("facts", bare_ann()).finish()
    id = office.clerk.post("/applications", undated).int_at("id")
    expect office.show(id).text_at("applied_on") == "2027-03-01"
    expect office.change(id, `{"city":"faro"}`).text_at("code") == "unknown_city"
    expect office.change(id, `{"name":null}`).status() == 400
    expect office.change(id, `{"phone":"91 000"}`).text_at("field") == "phone"
    expect office.change(id + 1, `{}`).status() == 404
  })
}

// ## Spellings and blanks

// Text that's pasted from a web page or a PDF often has one.
test "an invisible character reopens no check, and hides no duplicate" {
  with_server(() => {
    office = open_office()
    known = Facts { ..bare_ann(), passport: ann().passport }
    (id, again) = (office.record(known), office.record(known))
    office.pass(id, ["passport", "background"])

    pasted = office.change(id, `{"name":"Ann\u200b Lee","passport":{"issuer":"\ufeffPT"}}`)
    expect pasted.json_at("kept") == `["passport","background"]`
    expect office.duplicate_ids(again) == [id]
  })
}

test "a name or a reason that's all invisible is refused" {
  with_server(() => {
    office = open_office()
    nameless = form(ann()).replace("Ann Lee", "\u{200b}")
    expect office.clerk.post("/applications", nameless).status() == 400

    path = "/applications/{office.record(ann())}/rejections"
    expect office.reviewer.post(path, `{"check":"phone","reason":"\u200b"}`).status() == 400
  })
}

// This finds the texts by itself, including those of a fact that's added later.
test "no fact can be recorded or changed to only spaces and default ignorable characters" {
  with_server(() => {
    office = open_office()
    (id, full) = (office.record(ann()), json.encode(ann()))
    pieces = full.split_text(`":"`).list()
    for at in 1..pieces.size {
      after = pieces[at..].join(`":"`)
      rest = after.cut('"').1 else panic("each text ends")
      for blank in [" ", "\u{200b}", "\u{3164} \u{ad}"] {
        blanked = pieces[..at].join(`":"`) + "\":\"{blank}\"{rest}"
        expect office.change(id, blanked).status() == 400
        expect office.clerk.post("/applications", form(ann()).replace(full, blanked)).status()
          == 400
      }
    }
  })
}

// Tablets type a curly one by themselves.
test "a retyped apostrophe reopens no check, and hides no duplicate" {
  with_server(() => {
    office = open_office()
    id = office.record(van_driver("Ann O'Neil"))
    office.pass(id, ["passport", "background"])
    expect office.change(id, `{"name":"Ann O\u2019Neil"}`).json_at("kept")
      == `["passport","background"]`
    expect office.show(id).text_at("facts.name") == "Ann O\u{2019}Neil"

    again = office.record(Facts { ..van_driver("Ann O'Neil"), passport: none })
    expect office.duplicate_ids(again) == [id]
    expect office.duplicates(again).json_at("items.0.agrees")
      == `["name","birth_date","city","vehicle"]`
    expect office.change(id, `{"name":"Ann ONeil"}`).json_at("reopened")
      == `["passport","background"]`
  })
}
