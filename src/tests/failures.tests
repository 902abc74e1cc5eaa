// Lost replies, repeated requests, a restart and an outage.
import keys { KeyChecks }
import server/scenarios { anonymous, kill, start }
import ../main { with_server }
import ../samples { ann, van_driver }
import ./scenes { Office, admin, form, open_office }

with scenarios
with Keys, KeyChecks = scenes.server_keys()

test "a merge that's retried after a lost reply happens once, and outlasts a restart" {
  set_time_limit(5m)
  with_server(() => {
    office = open_office()
    (kept, gone) = (office.record(ann()), office.record(ann(), on: "2026-11-05"))
    office.pass(kept, ["passport"])
    expect office.reject(gone, "passport").status() == 201
    (path, request) = ("/applications/{kept}/merge", office.merge_request(kept, gone))
    clerk = office.clerk.with_header("idempotency-key", "k")

    _ = simulate(only: [:lost_reply], () => clerk.post(path, request))
    expect clerk.post(path, request).json_at("reopened") == `["passport"]`

    kill()
    start([])
    shown = office.show(gone)
    expect shown.int_at("version") == 2 and shown.text_at("applied_on") == "2026-11-05"
    expect shown.int_at("checklist.rejections.size") == 1
  })
}

test "a repeated key records one application, but gets a new token" {
  with_server(() => {
    office = open_office()
    recording = office.clerk.with_header("idempotency-key", "form")
    for _ in 0..2 {
      recorded = recording.post("/applications", form(van_driver()))
      expect recorded.status() == 201 and recorded.body == `{"id":1,"open_matches":0}`
    }

    expect office.listed("") == [1]

    asking = Office { ..office, clerk: office.clerk.with_header("idempotency-key", "token") }
    (first, second) = (asking.applicant(1), asking.applicant(1))
    expect first.get("/checklist").status() == 401 and second.get("/checklist").status() == 200
  })
}

test "while the database is down, nobody is told that their token or application is unknown" {
  with_server(() => {
    office = open_office()
    id = office.record(ann())
    applicant = office.applicant(id)

    scenarios.set_peer("sql", :down)
    expect applicant.get("/checklist").status() == 503
    expect admin().get("/applications/{id}").status() == 503
    expect office.approve(id, "passport", 1).status() == 503
    expect anonymous().get("/healthz").status() == 200

    scenarios.set_peer("sql", :ok)
    scenarios.wait(1m)
    expect applicant.get("/checklist").json_at("checklist.passed") == "[]"
  })
}
