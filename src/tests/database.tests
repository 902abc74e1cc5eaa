// No route can break the database's own rules, so these tests send it plain statements.
import error
import keys { KeyChecks }
import sql
import server/db { Db }
import server/scenarios
import server/test_db
import ../main { with_server }
import ../samples { ann }
import ./scenes { open_office }

with scenarios
with Keys, KeyChecks = scenes.server_keys()

// There are three forms, all dated 2027-01-10. The second was ruled the same as the first, and
// merged into it. The first has an approved phone, a rejected address, and a passport whose
// approval was reopened by a rejection that's now resolved.
fn expect_to_break(rule: Str, statement: sql.Statement) {
  with_server(() => {
    office = open_office()
    (kept, gone, _) = (office.record(ann()), office.record(ann()), office.record(ann()))
    office.pass(kept, ["passport", "phone"])
    expect office.resolve(office.reject(kept, "passport").int_at("id")).status() == 204
    expect office.reject(kept, "address").status() == 201
    expect office.rule(kept, gone, "same").status() == 201
    expect office.merge(kept, gone).status() == 200

    with db.Pool = db.new_pool(), Db = test_db.of_scene() {
      // An earlier date is accepted, and so is a later one with a new version.
      db.transaction(
        tx => tx.execute("update application set applied_on = '2027-01-09' where id = 3")
      )
      db.transaction(
        tx => tx.execute(
          "update application set applied_on = '2027-01-10', version = 2 where id = 3"
        )
      )

      var refusal: error.Error? = none
      db.transaction(tx => tx.execute(statement)) catch error.Error(e) { refusal = e }
      expect refusal is some(broken)
        and broken.code == "23R01"
        and "{broken.reason}" == "it broke the rule {rule}"
    }
  })
}

test "an only form's date can't move later without a new version" {
  expect_to_break(
    "new_date_is_a_correction",
    "update application set applied_on = '2027-02-01' where id = 3",
  )
}

test "a merged form's date can't change together with its facts" {
  expect_to_break(
    "new_date_is_a_correction",
    "update application set applied_on = '2026-01-01', facts = facts - 'phone' where id = 2",
  )
}

test "an unmerged form's date can't change together with its facts, even with a new version" {
  expect_to_break(
    "new_date_is_a_correction",
    """
      update application set applied_on = '2027-02-01', version = 9, facts = facts - 'phone'
      where id = {each(1, 3)}
      """,
  )
}

test "a form's date can't change as it's merged" {
  expect_to_break(
    "new_date_is_a_correction",
    """
      update application
      set applied_on = '2026-01-01', merged_into = 1, merged_by = 1, merged_at = now()
      where id = 3
      """,
  )
}

test "a form can't be left pointing to a merged application" {
  expect_to_break(
    "merged_into_unmerged",
    "update application set merged_into = 3, merged_by = 1, merged_at = now() where id = 1",
  )
}

test "a merge can't be undone" {
  expect_to_break(
    "merged_for_good",
    "update application set merged_into = null, merged_by = null, merged_at = null",
  )
}

test "a reopened approval can't be revived" {
  expect_to_break("reopened_for_good", "update approval set reopened_at = null")
}

test "an approval can't be deleted" { expect_to_break("approval_is_kept", "delete from approval") }

test "a rejection can't leave an approval of its check standing" {
  expect_to_break(
    "rejected_check_is_reopened",
    """
      insert into rejection (application_id, kind, reason, rejected_by)
      values (1, 'phone', 'Its approval is left unmarked', 2)
      """,
  )
}

test "a check that stands rejected can't be approved" {
  expect_to_break(
    "rejected_check_is_reopened",
    """
      insert into approval (application_id, kind, seen, approved_by)
      select id, 'address', facts, 2 from application where id = 1
      """,
  )
}

test "a resolved rejection can't change" {
  expect_to_break("resolved_for_good", "update rejection set resolution = 'Rewritten' where id = 1")
}

test "a rejection can't be deleted" {
  expect_to_break("rejection_is_kept", "delete from rejection")
}

test "an ended ruling can't be revived" {
  expect_to_break("ended_for_good", "update ruling set ended_at = null")
}

test "a ruling can't be deleted" { expect_to_break("ruling_is_kept", "delete from ruling") }
