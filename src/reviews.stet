// Reviewers decide checks. Every decision is kept, with who made it and when.
import error
import json { Json }
import sql { Row }
import server/db { Page, Tx }
import server/http { Created }
import server/row
import server/verbs { Verbs }
import ./access { Employee, Reviewer }
import ./api { Added, Paging }
import ./checks { Check }
import ./dossiers
import ./facts { Facts }

pub fn add_routes(edit router: http.Router<Text>) {
  router.change("POST /applications/:id/approvals", approve)
  router.query("GET /applications/:id/approvals", list_approvals)
}

// `version` is the one that the reviewer looked at.
data NewApproval is Json { check: Check, version: Int }

fn approve(reviewer: Reviewer, edit tx: Tx, id: Int, new: NewApproval) -> Created<Added> {
  dossier = dossiers.load(edit tx, reviewer.employee, id)
  dossier.check_version(new.version)
  applied = dossier.application
  if applied.has_passed(new.check) {
    fail error.conflict("that check already counts", code: "already_approved")
  }

  if not new.check.missing_from(applied.facts).is_empty() {
    fail error.conflict("a fact that the check relies on isn't recorded", code: "missing_facts")
  }

  Created(row.required(tx.execute_one<Added>("""
    insert into {access.approvals_to_add(reviewer)} (application_id, kind, seen, approved_by)
    values ({dossier.id}, {new.check}, {json.AsText(applied.facts)}, {reviewer.id})
    returning id
    """)))
}

data PastApproval is Json {
  id: Int,
  application_id: Int,
  check: Check,
  seen: json.AsText<Facts>,
  approved_by: Int,
  approved_at: Moment,
  reopened_at: Moment?,
}

PastApproval is Row { check as "kind" }

fn list_approvals(employee: Employee, edit tx: Tx, id: Int, paging: Paging) -> Page<PastApproval> {
  dossier = dossiers.load(edit tx, employee, id)
  rows = access.approvals(employee).where("application_id = {dossier.id}")
  tx.page<PastApproval>(rows, "id", paging.page())
}
