// Who may call each route, and what they can learn from it.
import json
import keys { KeyChecks }
import server/access_test { Customer }
import server/scenarios { anonymous }
import server/test_db
import server/two_worlds
import ../facts { Facts }
import ../main { with_server }
import ../samples { ann, bare_ann, bo, van_driver }
import ./scenes { admin, form, open_office }

with scenarios
with Keys, KeyChecks = scenes.server_keys()

// One courier, who has been through every route.
fn set_up_courier(name: Str) -> Customer {
  office = open_office()
  known = Facts { ..ann(), name: samples.words(name) }
  (id, again, _) = (office.record(known), office.record(known), office.record(known))
  (applicant, clerk, reviewer) = (office.applicant(id), office.clerk, office.reviewer)
  office.pass(id, ["background"])
  expect office.resolve(office.reject(id, "phone").int_at("id")).status() == 204
  rejection = json.object().put("check", "passport").put("reason", "It isn't {name}'s").finish()
  expect reviewer.post("/applications/{again}/rejections", rejection).status() == 201
  expect office.rule(id, again, "same", "Both are {name}").status() == 201
  expect office.merge(id, again).status() == 200
  expect office.change(id, `{"address":"1 Rua Nova"}`).status() == 200
  expect office.change_passport(id, "P2").status() == 200
  expect office.correct(id, "2027-01-10").status() == 200
  expect clerk.get("/centers?after={clerk.get("/centers?limit=1").text_at("next")}").status() == 200

  Customer {
    people: [applicant],
    staff: [admin(), clerk, reviewer],
    staff_only: ["/accounts/*", "/applications/*", "/rejections/*", "PUT /*"],
    never_changes: [
      ([clerk, admin()], "select id from approval"),
      ([clerk, admin()], "select * from rejection"),
      ([clerk, admin()], "select id, verdict from ruling"),
      ([reviewer, admin()], "select application::text from application"),
      ([reviewer, admin()], "select * from former_clue"),
      ([clerk, reviewer], "select * from city"),
      ([clerk, reviewer], "select account::text from account"),
    ],
  }
}

// This finds each route by itself, including any that's added later.
test "each route keeps applicants apart, and each role to its job" {
  set_time_limit(5m)
  access_test.run(
    with_server,
    set_up_courier,
    [:shared("/centers"), :shared("/cities"), :shared("/checks")],
    read_rows: test_db.rows,
  )
}

// Her twin shares her phone, so each is listed among the other's duplicates.
test "an applicant can't tell what happens to anyone else's application" {
  set_time_limit(5m)
  two_worlds.run(with_server, worlds => {
    office = open_office()
    amy = Facts { ..bare_ann(), name: samples.words("Amy Lee"), phone: ann().phone }
    twin = office.applicant(office.record(amy))
    (id, again) = (office.record(ann()), office.record(ann()))
    request = office.merge_request(id, again)
    _ = worlds.secretly(owner: office.clerk, outsiders: [twin, anonymous()], () => {
      office.pass(id, ["passport", "phone"])
      expect office.reject(again, "passport").status() == 201
      expect office.merge(id, again).status() == 200
      expect office.change(id, `{"city":"porto"}`).status() == 200
      office.clerk.post("/applications", form(ann()))
    })

    for outsider in [twin, anonymous()] { _ = outsider.post("/applications/{id}/merge", request) }
  })
}

test "an applicant who is on hold can't tell anything more about the other application" {
  set_time_limit(5m)
  two_worlds.run(with_server, worlds => {
    office = open_office()
    (rejected, held) = office.record_held(van_driver())
    applicant = office.applicant(held)
    request = office.merge_request(held, rejected)
    _ = worlds.secretly(owner: office.clerk, outsiders: [applicant], () => {
      expect office.reject(rejected, "passport").status() == 201
      expect office.change_passport(rejected, "P9").status() == 200
      office.clerk.post("/applications", form(van_driver()))
    })

    _ = applicant.post("/applications/{held}/merge", request)
  })
}

test "whoever finds an applicant's token learns none of their personal details" {
  set_time_limit(5m)
  two_worlds.run(with_server, worlds => {
    office = open_office()
    id = office.record(bare_ann())
    finder = office.applicant(id)

    // The checklist does depend on their city and their kind of vehicle.
    other = Facts { ..bo(), city: "lisbon", vehicle: facts.Vehicle { kind: :car, number: "ZZ99" } }
    _ = worlds.secretly_either(
      owner: office.clerk,
      outsiders: [finder],
      () => office.change(id, json.encode(ann())),
      () => office.change(id, json.encode(other)),
    )

    _ = finder.post("/applications/{id}/merge", `{"version":2,"other":2,"other_version":1}`)
  })
}

test "nobody does another role's job, not even the admin" {
  with_server(() => {
    office = open_office()
    id = office.record(ann())
    rejection = office.reject(id, "phone").int_at("id")
    callers = [office.applicant(id), office.clerk, office.reviewer, admin()]
    for (role, method, path) in [
      ("clerk", "POST", "/applications"),
      ("clerk", "PATCH", "/applications/{id}/facts"),
      ("clerk", "PUT", "/applications/{id}/applied_on"),
      ("clerk", "POST", "/applications/{id}/merge"),
      ("clerk", "POST", "/applications/{id}/token"),
      ("reviewer", "POST", "/applications/{id}/approvals"),
      ("reviewer", "POST", "/applications/{id}/rejections"),
      ("reviewer", "POST", "/applications/{id}/rulings"),
      ("reviewer", "POST", "/rejections/{rejection}/resolution"),
      ("applicant", "GET", "/checklist"),
    ] {
      for caller in callers.filter(caller => not caller.name.starts_with(role)) {
        expect caller.call(method, path, "").status() == 403
      }
    }
  })
}
