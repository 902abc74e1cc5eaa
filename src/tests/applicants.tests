// What an applicant is shown.
import keys { KeyChecks }
import server/scenarios
import ../main { with_server }
import ../samples { ann, bo }
import ./scenes { open_office, put_city }

with scenarios
with Keys, KeyChecks = scenes.server_keys()

test "an applicant sees their own checklist, by either token after a merge" {
  with_server(() => {
    office = open_office()
    (first, second) = (office.record(ann(), on: "2026-11-05"), office.record(ann(), "south"))
    (north, south) = (office.applicant(first), office.applicant(second))
    stranger = office.applicant(office.record(bo()))
    before = stranger.get("/checklist").body
    office.pass(first, ["national_id"])
    office.pass(second, ["vehicle_inspection"])
    expect office.reject(first, "background").status() == 201
    expect south.get("/checklist").json_at("checklist.passed") == `["vehicle_inspection"]`

    expect office.merge(second, first).status() == 200
    for applicant in [north, south] {
      seen = applicant.get("/checklist")
      expect seen.text_at("applied_on") == "2026-11-05" and not seen.contains("Ann")
      expect seen.json_at("checklist.remaining") == `[{"check":"background","missing":[]}]`
      expect seen.text_at("checklist.rejections.0.reason") == "It looks forged"
    }

    expect stranger.get("/checklist").body == before
    expect office.applicant(first).get("/checklist").int_at("id") == second
    expect north.get("/checklist").status() == 401 and south.get("/checklist").status() == 401
  })
}

test "a checklist follows its city's new requirements" {
  with_server(() => {
    office = open_office()
    id = office.record(bo())
    applicant = office.applicant(id)
    office.pass(id, ["passport", "background"])
    expect applicant.get("/checklist").text_at("checklist.status") == "ready"
    expect put_city("porto", [`{"name":"Trained","any_of":["safety_training"]}`]).status() == 204
    expect applicant.get("/checklist").text_at("checklist.remaining.0.check") == "safety_training"
  })
}
