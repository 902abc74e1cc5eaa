// Approving, reopening and rejecting checks.
import keys { KeyChecks }
import tasks
import server/db { Db }
import server/scenarios
import server/test_db
import ../main { with_server }
import ../samples { ann, bare_ann, bo }
import ./scenes { is_conflict, open_office }

with scenarios
with Keys, KeyChecks = scenes.server_keys()

test "a new vehicle reopens its inspection for good, and the other checks are kept" {
  with_server(() => {
    office = open_office()
    id = office.record(ann())
    office.pass(id, ["passport", "background", "vehicle_inspection"])
    expect office.status(id) == "ready"

    changed = office.change(id, `{"vehicle":{"kind":"van","number":"ZZ99"}}`)
    expect changed.json_at("kept") == `["passport","background"]`
    expect changed.json_at("reopened") == `["vehicle_inspection"]`
    expect office.show(id).json_at("checklist.remaining")
      == `[{"check":"vehicle_inspection","missing":[]}]`

    expect office.change(id, `{"vehicle":{"kind":"car","number":"AA11BB"}}`).status() == 200
    expect office.status(id) == "incomplete"
    office.pass(id, ["vehicle_inspection"])
    expect office.status(id) == "ready"

    history = office.clerk.get("/applications/{id}/approvals")
    expect history.int_at("items.size") == 4 and history.body.count("reopened_at") == 1
    expect history.text_at("items.2.reopened_at").starts_with("2027-03-01")
  })
}

test "a check stays reopened even if another program changed its fact and marked nothing" {
  with_server(() => {
    office = open_office()
    id = office.record(ann())
    office.pass(id, ["passport", "background"])
    with db.Pool = db.new_pool(), Db = test_db.of_scene() {
      db.transaction(
        tx => tx.execute("update application set facts = jsonb_set(facts, '\{city}', '\"porto\"')")
      )
    }

    expect office.passed(id) == `["passport"]`
    expect office.change(id, `{"city":"lisbon"}`).status() == 200
    expect office.passed(id) == `["passport"]`
  })
}

test "a reviewer approves only facts that are recorded, and that they've seen" {
  with_server(() => {
    office = open_office()
    id = office.record(bare_ann())
    expect is_conflict(office.approve(id, "passport", 1), "missing_facts")
    expect office.change(id, `{"name":"Ann Dias"}`).status() == 200
    expect is_conflict(office.approve(id, "background", 1), "stale_version")
    expect office.approve(id, "background", 2).status() == 201
    expect is_conflict(office.approve(id, "background", 2), "already_approved")
  })
}

test "an approval that races a change of name is refused or reopened" {
  with_server(() => {
    office = open_office()
    id = office.record(ann())
    approver = each(0, 1)
    replies = tasks.map_index(2, i => {
      if i == approver {
        office.approve(id, "passport", 1)
      } else {
        office.change(id, `{"name":"Al"}`)
      }
    })

    (approval, change) = (replies[approver], replies[1 - approver])
    expect (approval.status(), change.int_at("reopened.size")) is (201, 1) | (409, 0)
    expect office.change(id, `{"name":"Ann Lee"}`).status() == 200
    expect office.passed(id) == "[]"
  })
}

test "a rejection lasts until a reviewer resolves it, and then its check is done again" {
  with_server(() => {
    office = open_office()
    id = office.record(bo())
    office.pass(id, ["passport", "national_id", "background"])
    rejection = office.reject(id, "passport").int_at("id")
    expect office.status(id) == "rejected" and office.passed(id) == `["national_id","background"]`
    expect is_conflict(office.approve(id, "passport", 1), "rejected")
    expect is_conflict(office.reject(id, "passport"), "rejected")

    expect office.resolve(rejection).status() == 204
    expect is_conflict(office.resolve(rejection), "already_resolved")
    expect office.status(id) == "ready" and office.passed(id) == `["national_id","background"]`
    office.pass(id, ["passport"])

    history = office.clerk.get("/applications/{id}/rejections")
    expect history.text_at("items.0.reason") == "It looks forged"
    expect history.text_at("items.0.resolution") == "It's genuine"
  })
}

test "changing or removing facts doesn't clear a rejection" {
  with_server(() => {
    office = open_office()
    id = office.record(ann())
    rejection = office.reject(id, "passport").int_at("id")
    expect office.change(id, `{"name":"Al","city":"porto","passport":null}`).status() == 200
    expect office.show(id).int_at("checklist.rejections.0.id") == rejection
  })
}
