// Loads applications, and corrects their dates.
import error
import json { Json }
import sql { Row }
import time { Date }
import server/db { Db, Tx }
import ./access { Clerk, Reader }
import ./application { Application, Approval, Rejection }
import ./checks { Check }
import ./facts { Facts }
import ./forms { Form }

// A stored application, with all that have been merged into it. `forms` includes its own, and
// `version` rises whenever a clerk changes it.
pub type Dossier {
  pub readonly id: Int,
  pub readonly version: Int,
  pub readonly forms: List<Form>,
  pub readonly application: Application,
}
  // Its date is the earliest of its forms'.
  claim every form in @forms { @application.applied_on <= form.applied_on }
  claim any form in @forms { @application.applied_on == form.applied_on }

fn earliest(dates: [Date]) -> Date { dates.min() else panic("an application has its own form") }

data Stored is Row { id: Int, version: Int, facts: json.AsText<Facts> }

// If the application has been merged, this loads the one that it's now part of.
pub fn load(edit tx: Tx, reader: Reader, id: Int) -> Dossier {
  stored = error.found(tx.one<Stored>("""
    select * from {access.applications(reader)}
    where id = (select asked.part_of from {forms.all(reader)} asked where asked.id = {id})
    """))
  own_forms = tx.all<Form>("select * from {forms.of(reader, stored.id)} order by id")

  ids = own_forms.map(form => form.id)
  approvals = load_approvals(edit tx, reader, ids)
  rejections = load_rejections(edit tx, reader, ids)
  applied_on = earliest(own_forms.map(form => form.applied_on))
  applied = Application(stored.facts.value, applied_on, approvals, rejections)
  Dossier { id: stored.id, version: stored.version, forms: own_forms, application: applied }
}

// For a change that rests on this application's own facts, which a merge would have replaced.
pub fn load_unmerged(edit tx: Tx, reader: Reader, id: Int) -> Dossier {
  dossier = load(edit tx, reader, id)
  if dossier.id != id {
    fail error.conflict("the application has been merged into another", code: "merged")
  }

  dossier
}

pub fn Dossier.form_ids(self) -> List<Int> { @forms.map(form => form.id) }

data StoredApproval is Row { id: Int, kind: Check, seen: json.AsText<Facts> }

// One for each check. Merges can leave 99 more, whose facts are too costly to read in one request.
// They relied on the same facts as the latest, so they're kept or reopened with it.
type LatestApprovals = List<Approval> where it.size <= Check.all.size

fn load_approvals(edit tx: Tx, reader: Reader, ids: [Int]) -> LatestApprovals {
  rows = tx.all<StoredApproval>("""
    select distinct on (kind) * from {access.approvals(reader)}
    where application_id = any({ids}) and reopened_at is null order by kind, id desc
    """)
  rows.map(stored => Approval { id: stored.id, check: stored.kind, seen: stored.seen.value })
}

fn load_rejections(edit tx: Tx, reader: Reader, ids: [Int]) -> List<Rejection> {
  tx.all<Rejection>("""
    select * from {access.rejections(reader)}
    where application_id = any({ids}) and resolved_at is null order by id
    """)
}

// Refuses a decision that was made about facts that have since changed.
pub fn Dossier.check_version(self, seen: Int) {
  if seen != @version {
    fail error.conflict("the application has changed since it was read", code: "stale_version")
  }
}

// An application as a clerk or a reviewer last read it.
pub data Seen { id: Int, version: Int }

// For a decision about two applications. An id that's unknown or merged is refused before either
// version is looked at.
pub fn load_pair(edit tx: Tx, reader: Reader, this: Seen, other: Seen) -> (Dossier, Dossier) {
  claim if succeeds { result.0.id == this.id and result.0.version == this.version }
  claim if succeeds {
    result.1.id == other.id and result.1.version == other.version
  }

  ours = load_unmerged(edit tx, reader, this.id)
  theirs = load_unmerged(edit tx, reader, other.id)
  ours.check_version(this.version)
  theirs.check_version(other.version)
  (ours, theirs)
}

// The version and the date that an application is shown with.
pub data Dated { id: Int, version: Int, applied_on: Date }
pub Dated is Json

// Replaces the date of one of its forms, and returns the earliest of them all.
pub fn Dossier.correct_date(self, edit tx: Tx, clerk: Clerk, form_id: Int, date: Date) -> Dated {
  require @forms.any(form => form.id == form_id)

  // Nobody loses the place in line that one of their forms gives them, or gains one that none does.
  claim if succeeds {
    result.applied_on <= date
      and every form in @forms { form.id == form_id or result.applied_on <= form.applied_on }
  }

  claim if succeeds {
    result.applied_on == date
      or any form in @forms { form.id != form_id and result.applied_on == form.applied_on }
  }

  // The version rises just if the date that's shown changes.
  claim if succeeds {
    result.id == @id
      and result.version
        == if result.applied_on == @application.applied_on { @version } else { @version + 1 }
  }

  // The form's date is saved even if it isn't the earliest.
  claim if succeeds {
    any Dossier.save_date(saved, _, _, next, saved_id, saved_date) returned _ {
      saved.id == @id and next == result.version and saved_id == form_id and saved_date == date
    }
  }

  // So it calls nothing that saves a fact, an approval, a rejection or a ruling.
  claim never uses Db.write except [Dossier.save_date]

  applied_on = earliest(@forms.map(form => if form.id == form_id { date } else { form.applied_on }))
  version = if applied_on == @application.applied_on { @version } else { @version + 1 }
  @save_date(edit tx, clerk, version, form_id, date)
  Dated { id: @id, version, applied_on }
}

fn Dossier.save_date(self, edit tx: Tx, clerk: Clerk, version: Int, form_id: Int, date: Date) {
  tx.must_change("""
    update {access.applications_to_change(clerk)}
    set version = case when id = {@id} then {version} else version end,
      applied_on = case when id = {form_id} then {date} else applied_on end
    where id in ({@id}, {form_id})
    """)
}
