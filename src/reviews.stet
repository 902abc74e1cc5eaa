// Reviewers decide checks. Every decision is kept, with who made it and when.
import error
import json { Json }
import sql { Row }
import server/db { Page, Tx }
import server/http { Created }
import server/verbs { Verbs }
import ./access { Employee, Reviewer }
import ./api { Added, Explanation, Paging }
import ./checks { Check }
import ./decisions
import ./dossiers
import ./facts { Facts }

pub fn add_routes(edit router: http.Router<Text>) {
  router.change("POST /applications/:id/approvals", approve)
  router.query("GET /applications/:id/approvals", list_approvals)
  router.change("POST /applications/:id/rejections", reject)
  router.query("GET /applications/:id/rejections", list_rejections)
  router.change("POST /rejections/:id/resolution", resolve)
}

// `version` is the one that the reviewer looked at.
data NewApproval is Json { check: Check, version: Int }

fn approve(reviewer: Reviewer, edit tx: Tx, id: Int, new: NewApproval) -> Created<Added> {
  // What's approved is the reviewer's check, of the very version that they looked at.
  claim before decisions.approve(_, _, approved, check) {
    approved.id == id and approved.version == new.version and check == new.check
  }

  dossier = dossiers.load_unmerged(edit tx, reviewer.reader, id)
  dossier.check_version(new.version)
  applied = dossier.application
  if applied.has_rejection(new.check) {
    fail error.conflict("that check's rejection has to be resolved first", code: "rejected")
  }

  if applied.has_passed(new.check) {
    fail error.conflict("that check already counts", code: "already_approved")
  }

  if not new.check.missing_from(applied.facts).is_empty() {
    fail error.conflict("a fact that the check relies on isn't recorded", code: "missing_facts")
  }

  Created(Added { id: decisions.approve(edit tx, reviewer, dossier, new.check) })
}

data PastApproval is Json {
  id: Int,
  application_id: Int,
  check: Check,
  seen: json.AsText<Facts>,
  approved_by: Int,
  approved_at: Moment,
  reopened_at: Moment?,
}

PastApproval is Row { check as "kind" }

fn list_approvals(employee: Employee, edit tx: Tx, id: Int, paging: Paging) -> Page<PastApproval> {
  dossier = dossiers.load(edit tx, employee.reader, id)
  rows = access.approvals(employee.reader).where("application_id = any({dossier.form_ids()})")
  tx.page<PastApproval>(rows, "id", paging.page())
}

data NewRejection is Json { check: Check, reason: Explanation }

// This takes no version, and follows a merge, so that no clerk's change can head off a rejection.
fn reject(reviewer: Reviewer, edit tx: Tx, id: Int, new: NewRejection) -> Created<Added> {
  dossier = dossiers.load(edit tx, reviewer.reader, id)
  if dossier.application.has_rejection(new.check) {
    fail error.conflict("that check has an unresolved rejection already", code: "rejected")
  }

  Created(Added { id: decisions.reject(edit tx, reviewer, dossier, new.check, new.reason) })
}

data PastRejection is Json {
  id: Int,
  application_id: Int,
  check: Check,
  reason: Text,
  rejected_by: Int,
  rejected_at: Moment,
  resolution: Text?,
  resolved_by: Int?,
  resolved_at: Moment?,
}

PastRejection is Row { check as "kind" }

fn list_rejections(
  employee: Employee,
  edit tx: Tx,
  id: Int,
  paging: Paging,
) -> Page<PastRejection> {
  dossier = dossiers.load(edit tx, employee.reader, id)
  rows = access.rejections(employee.reader).where("application_id = any({dossier.form_ids()})")
  tx.page<PastRejection>(rows, "id", paging.page())
}

data Resolution is Json { resolution: Explanation }

// This only lets the check be tried again. It doesn't approve it.
fn resolve(reviewer: Reviewer, edit tx: Tx, id: Int, new: Resolution) {
  rejections = access.rejections_to_change(reviewer)
  if error.found(tx.find<PastRejection>(rejections, id)).resolved_at is not none {
    fail error.conflict("that rejection has been resolved already", code: "already_resolved")
  }

  tx.must_change("""
    update {rejections}
    set resolution = {new.resolution}, resolved_by = {reviewer.id}, resolved_at = now()
    where id = {id}
    """)
}
