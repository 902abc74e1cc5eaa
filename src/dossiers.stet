// Loads an application, and checks that it's still as a caller last read it. This saves nothing.
import error
import json
import sql { Row }
import time { Date }
import server/db { Tx }
import ./access { Reader }
import ./application { Application, Approval, Rejection }
import ./checks { Check }
import ./dates
import ./facts { Facts }
import ./forms { Form }

// A stored application, with all that have been merged into it. `forms` includes its own.
// `version` rises by one with each merge, and whenever the facts or the date that are shown change.
// So a correction that leaves the earliest date doesn't raise it, and nor does a reviewer's
// decision.
pub type Dossier {
  pub readonly id: Int,
  pub readonly version: Int,
  pub readonly applied_on: Date,
  pub readonly forms: List<Form>,
  pub readonly application: Application,
}
  // Its date is the earliest of its forms'.
  claim every form in @forms { @applied_on <= form.applied_on }
  claim any form in @forms { @applied_on == form.applied_on }

pub fn Dossier.form_ids(self) -> List<Int> { @forms.map(form => form.id) }

data Stored is Row { id: Int, version: Int, facts: json.AsText<Facts> }

// If the application has been merged, this loads the one that it's now part of.
pub fn load(edit tx: Tx, reader: Reader, id: Int) -> Dossier {
  stored = error.found(tx.one<Stored>("""
    select * from {access.applications(reader)}
    where id = (select asked.part_of from {forms.all(reader)} asked where asked.id = {id})
    """))
  own_forms = tx.all<Form>("select * from {forms.of(reader, stored.id)} order by id")

  ids = own_forms.map(form => form.id)
  approvals = load_approvals(edit tx, reader, ids)
  rejections = load_rejections(edit tx, reader, ids)
  applied_on = dates.earliest(own_forms.map(form => form.applied_on))
  applied = Application(stored.facts.value, approvals, rejections)
  Dossier {
    id: stored.id,
    version: stored.version,
    applied_on,
    forms: own_forms,
    application: applied,
  }
}

// For a change that rests on this application's own facts, which a merge would have replaced.
pub fn load_unmerged(edit tx: Tx, reader: Reader, id: Int) -> Dossier {
  dossier = load(edit tx, reader, id)
  if dossier.id != id {
    fail error.conflict("the application has been merged into another", code: "merged")
  }

  dossier
}

data StoredApproval is Row { id: Int, kind: Check, seen: json.AsText<Facts> }

// One for each check. Merges can leave 99 more, whose facts are too costly to read in one request.
// They relied on the same facts as the latest, so a check is kept or reopened as a whole.
type LatestApprovals = List<Approval> where it.size <= Check.all.size

fn load_approvals(edit tx: Tx, reader: Reader, ids: [Int]) -> LatestApprovals {
  rows = tx.all<StoredApproval>("""
    select distinct on (kind) * from {access.approvals(reader)}
    where application_id = any({ids}) and reopened_at is null order by kind, id desc
    """)
  rows.map(stored => Approval { id: stored.id, check: stored.kind, seen: stored.seen.value })
}

fn load_rejections(edit tx: Tx, reader: Reader, ids: [Int]) -> List<Rejection> {
  tx.all<Rejection>("""
    select * from {access.rejections(reader)}
    where application_id = any({ids}) and resolved_at is null order by id
    """)
}

// Refuses a decision that was made about facts that have since changed.
pub fn Dossier.check_version(self, seen: Int) {
  if seen != @version {
    fail error.conflict("the application has changed since it was read", code: "stale_version")
  }
}

// An application as a clerk or a reviewer last read it.
pub data Seen { id: Int, version: Int }

// For a decision about two applications. An id that's unknown or merged is refused before either
// version is looked at.
pub fn load_pair(edit tx: Tx, reader: Reader, this: Seen, other: Seen) -> (Dossier, Dossier) {
  claim if succeeds {
    result.0.id == this.id
      and result.0.version == this.version
      and result.1.id == other.id
      and result.1.version == other.version
  }

  ours = load_unmerged(edit tx, reader, this.id)
  theirs = load_unmerged(edit tx, reader, other.id)
  ours.check_version(this.version)
  theirs.check_version(other.version)
  (ours, theirs)
}
