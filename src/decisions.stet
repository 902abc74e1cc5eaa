// Saves reviewers' approvals, rejections and rulings, and reopens the checks that no longer count.
import json
import server/db { Tx }
import server/row
import ./access { Reader, Reviewer }
import ./application { Application, Rejection, is_rejected }
import ./checks { Check }
import ./dossiers { Dossier }
import ./facts { Fact }
import ./identity { Verdict }
import ./terms { depends_on, is_recorded }

// Returns the new approval's id.
pub fn approve(edit tx: Tx, reviewer: Reviewer, dossier: Dossier, check: Check) -> Int {
  // It has to count from the start, or it could come to count later, with nobody looking.
  proved require not is_rejected(check, dossier.application.rejections)
  proved require every fact: Fact {
    if depends_on(check, fact) { is_recorded(dossier.application.facts, fact) }
  }

  row.required(tx.execute_one<Int>("""
    insert into {access.approvals_to_add(reviewer)} (application_id, kind, seen, approved_by)
    values ({dossier.id}, {check}, {json.AsText(dossier.application.facts)}, {reviewer.id})
    returning id
    """))
}

// Returns the new rejection's id.
pub fn reject(edit tx: Tx, reviewer: Reviewer, dossier: Dossier, check: Check, reason: Str) -> Int {
  // Every approval of that check is reopened, and no other.
  claim if succeeds {
    any Application.with_rejection(_, _) returned next {
      has_kept_only(dossier, next) and every approval in dossier.application.approvals {
        next.approvals.has(approval) == (approval.check != check)
      }
    }
  }

  id = row.required(tx.execute_one<Int>("""
    insert into {access.rejections_to_change(reviewer)} (application_id, kind, reason, rejected_by)
    values ({dossier.id}, {check}, {reason}, {reviewer.id})
    returning id
    """))
  next = dossier.application.with_rejection(Rejection { id, check, reason })
  reopen_dropped(edit tx, reviewer.reader, dossier, next)
  id
}

// Ends any ruling that stands between the two, and returns the new one's id.
pub fn rule(
  edit tx: Tx,
  reviewer: Reviewer,
  dossier: Dossier,
  other: Dossier,
  verdict: Verdict,
  reason: Str,
) -> Int {
  rulings = access.rulings_to_change(reviewer)
  tx.execute("""
    update {rulings} set ended_at = now()
    where (application_id, other) in (({dossier.id}, {other.id}), ({other.id}, {dossier.id}))
      and ended_at is null
    """)
  row.required(tx.execute_one<Int>("""
    insert into {rulings} (application_id, other, verdict, reason, ruled_by)
    values ({dossier.id}, {other.id}, {verdict}, {reason}, {reviewer.id})
    returning id
    """))
}

// Records which of the dossier's checks `next` has dropped, so that they never count again. An
// approval that a merge brings in from the other side keeps none of this side's.
pub fn reopen_dropped(edit tx: Tx, reader: Reader, dossier: Dossier, next: Application) {
  claim if succeeds { has_kept_only(dossier, next) }

  kept = Check.all.filter(check => {
    dossier.application.approvals.any(
      approval => approval.check == check and next.approvals.has(approval)
    )
  })

  access.reopen_checks_except(edit tx, reader, dossier.form_ids(), kept)
}

// All of the dossier's checks were reopened but those whose approvals count in `next`.
pub spec fn has_kept_only(dossier: Dossier, next: Application) -> Bool {
  any access.reopen_checks_except(_, _, form_ids, kept) returned _ {
    form_ids == dossier.forms.map(form => form.id) and every check: Check {
      kept.has(check) == any approval in dossier.application.approvals {
        approval.check == check and next.approvals.has(approval)
      }
    }
  }
}
