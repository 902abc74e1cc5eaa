// Loads and saves applications. Every change of facts and merge is saved here, together with the
// approvals and rulings that it ends.
import error
import json { Json }
import sql { Row }
import time { Date }
import server/db { Db, Tx }
import server/row
import ./access { Clerk, Reader }
import ./application { Application, Approval, Rejection, is_approved, is_unchanged }
import ./checks { Check }
import ./clues
import ./decisions { has_kept_only }
import ./facts { Code, Facts }
import ./forms { Form }
import ./identity { is_same_identity }
import ./matches
import ./merging { Choices }

// A stored application, with all that have been merged into it. `forms` includes its own, and
// `version` rises whenever a clerk changes it.
pub type Dossier {
  pub readonly id: Int,
  pub readonly version: Int,
  pub readonly forms: List<Form>,
  pub readonly application: Application,
}
  // Its date is the earliest of its forms'.
  claim every form in @forms { @application.applied_on <= form.applied_on }
  claim any form in @forms { @application.applied_on == form.applied_on }

fn earliest(dates: [Date]) -> Date { dates.min() else panic("an application has its own form") }

data Stored is Row { id: Int, version: Int, facts: json.AsText<Facts> }

// If the application has been merged, this loads the one that it's now part of.
pub fn load(edit tx: Tx, reader: Reader, id: Int) -> Dossier {
  stored = error.found(tx.one<Stored>("""
    select * from {access.applications(reader)}
    where id = (select asked.part_of from {forms.all(reader)} asked where asked.id = {id})
    """))
  own_forms = tx.all<Form>("select * from {forms.of(reader, stored.id)} order by id")

  ids = own_forms.map(form => form.id)
  approvals = load_approvals(edit tx, reader, ids)
  rejections = load_rejections(edit tx, reader, ids)
  applied_on = earliest(own_forms.map(form => form.applied_on))
  applied = Application(stored.facts.value, applied_on, approvals, rejections)
  Dossier { id: stored.id, version: stored.version, forms: own_forms, application: applied }
}

// For a change that rests on this application's own facts, which a merge would have replaced.
pub fn load_unmerged(edit tx: Tx, reader: Reader, id: Int) -> Dossier {
  dossier = load(edit tx, reader, id)
  if dossier.id != id {
    fail error.conflict("the application has been merged into another", code: "merged")
  }

  dossier
}

pub fn Dossier.form_ids(self) -> List<Int> { @forms.map(form => form.id) }

data StoredApproval is Row { id: Int, kind: Check, seen: json.AsText<Facts> }

// One for each check. Merges can leave 99 more, whose facts are too costly to read in one request.
// They relied on the same facts as the latest, so they're kept or reopened with it.
type LatestApprovals = List<Approval> where it.size <= Check.all.size

fn load_approvals(edit tx: Tx, reader: Reader, ids: [Int]) -> LatestApprovals {
  rows = tx.all<StoredApproval>("""
    select distinct on (kind) * from {access.approvals(reader)}
    where application_id = any({ids}) and reopened_at is null order by kind, id desc
    """)
  rows.map(stored => Approval { id: stored.id, check: stored.kind, seen: stored.seen.value })
}

fn load_rejections(edit tx: Tx, reader: Reader, ids: [Int]) -> List<Rejection> {
  tx.all<Rejection>("""
    select * from {access.rejections(reader)}
    where application_id = any({ids}) and resolved_at is null order by id
    """)
}

// Refuses a decision that was made about facts that have since changed.
pub fn Dossier.check_version(self, seen: Int) {
  if seen != @version {
    fail error.conflict("the application has changed since it was read", code: "stale_version")
  }
}

// An application as a clerk or a reviewer last read it.
pub data Seen { id: Int, version: Int }

// For a decision about two applications. An id that's unknown or merged is refused before either
// version is looked at.
pub fn load_pair(edit tx: Tx, reader: Reader, this: Seen, other: Seen) -> (Dossier, Dossier) {
  claim if succeeds { result.0.id == this.id and result.0.version == this.version }
  claim if succeeds {
    result.1.id == other.id and result.1.version == other.version
  }

  ours = load_unmerged(edit tx, reader, this.id)
  theirs = load_unmerged(edit tx, reader, other.id)
  ours.check_version(this.version)
  theirs.check_version(other.version)
  (ours, theirs)
}

// Returns the new application's id.
pub fn add(edit tx: Tx, clerk: Clerk, center: Code, applied_on: Date, known: Facts) -> Int {
  row.required(tx.execute_one<Int>("""
    insert into {access.applications_to_change(clerk)}
      (center, recorded_by, applied_on, facts, clues)
    values
      ({center}, {clerk.id}, {applied_on}, {json.AsText(known)}, {clues.from_facts(known)}::text[])
    returning id
    """))
}

// What a clerk's change did to the checks that counted before it, and the matches it left open.
pub data Outcome {
  id: Int,
  version: Int,
  kept: List<Check>,
  reopened: List<Check>,
  open_matches: Int,
}

pub Outcome is Json

fn Outcome.new(
  id: Int,
  version: Int,
  earlier: [Application],
  now: Application,
  open_matches: Int,
) -> Outcome {
  proved require every approval in now.approvals {
    earlier.any(each => each.approvals.has(approval))
  }

  claim result.describes(earlier, now)

  Outcome { id, version, kept: now.passed(), reopened: now.reopened_since(earlier), open_matches }
}

// Each check that counted in one of `earlier` is in one of the two lists, and no other check is.
spec fn Outcome.describes(self, earlier: [Application], now: Application) -> Bool {
  every check: Check {
    counted = any each in earlier { is_approved(check, each) }
    @kept.has(check) == is_approved(check, now)
      and @reopened.has(check) == (counted and not is_approved(check, now))
      and (counted or not @kept.has(check))
  }
}

spec fn still_matches(check: Check, applied: Application, now: Facts) -> Bool {
  any approval in applied.approvals { approval.check == check and is_unchanged(approval, now) }
}

pub fn Dossier.change_facts(self, edit tx: Tx, clerk: Clerk, changed: Facts) -> Outcome {
  claim before Dossier.save(saved, _, _, _, next) {
    saved.id == @id and next.facts == changed and next.applied_on == @application.applied_on
  }

  // Each check that counted is kept if its facts still match, and is otherwise reported as
  // reopened.
  claim if succeeds {
    any Dossier.save(_, _, _, _, next) returned _ { result.describes([@application], next) }
  }

  claim every check: Check {
    if succeeds {
      result.kept.has(check) == still_matches(check, @application, changed)
    }
  }

  next = @application.with_facts(changed)
  version = if next == @application { @version } else { @version + 1 }
  @save(edit tx, clerk, version, next)
  Outcome(@id, version, [@application], next, @count_open_matches(edit tx, clerk.reader))
}

// The version and the date that an application is shown with.
pub data Dated { id: Int, version: Int, applied_on: Date }
pub Dated is Json

// Replaces the date of one of its forms, and returns the earliest of them all.
pub fn Dossier.correct_date(self, edit tx: Tx, clerk: Clerk, form_id: Int, date: Date) -> Dated {
  require @forms.any(form => form.id == form_id)

  // Nobody loses the place in line that one of their forms gives them, or gains one that none does.
  claim if succeeds {
    result.applied_on <= date
      and every form in @forms { form.id == form_id or result.applied_on <= form.applied_on }
  }

  claim if succeeds {
    result.applied_on == date
      or any form in @forms { form.id != form_id and result.applied_on == form.applied_on }
  }

  // The version rises just if the date that's shown changes.
  claim if succeeds {
    result.id == @id
      and result.version
        == if result.applied_on == @application.applied_on { @version } else { @version + 1 }
  }

  // The form's date is saved even if it isn't the earliest.
  claim if succeeds {
    any Dossier.save_date(saved, _, _, next, saved_id, saved_date) returned _ {
      saved.id == @id and next == result.version and saved_id == form_id and saved_date == date
    }
  }

  // So it calls nothing that saves a fact, an approval, a rejection or a ruling.
  claim never uses Db.write except [Dossier.save_date]

  applied_on = earliest(@forms.map(form => if form.id == form_id { date } else { form.applied_on }))
  version = if applied_on == @application.applied_on { @version } else { @version + 1 }
  @save_date(edit tx, clerk, version, form_id, date)
  Dated { id: @id, version, applied_on }
}

fn Dossier.save_date(self, edit tx: Tx, clerk: Clerk, version: Int, form_id: Int, date: Date) {
  tx.must_change("""
    update {access.applications_to_change(clerk)}
    set version = case when id = {@id} then {version} else version end,
      applied_on = case when id = {form_id} then {date} else applied_on end
    where id in ({@id}, {form_id})
    """)
}

// Replaces both applications with their merge, which takes this one's id.
pub fn Dossier.absorb(
  self,
  edit tx: Tx,
  clerk: Clerk,
  other: Dossier,
  choices: Choices,
) -> Outcome {
  // What's saved is the merge of these two, so all of its claims hold of that.
  claim before Dossier.save(saved, _, _, _, next) {
    saved.id == @id and any matches.link_between(_, _, id, other_id) returned found {
      id == @id
        and other_id == other.id
        and merging.merge(@application, other.application, choices, found) returned next
    }
  }

  claim if succeeds {
    any Dossier.save(_, _, _, _, merged) returned _ {
      has_kept_only(self, merged)
        and has_kept_only(other, merged)
        and result.describes([@application, other.application], merged)
    }
  }

  // Even a merge that changes no fact brings in a form that nobody has seen as part of this one.
  claim if succeeds {
    result.version == @version + 1 and Dossier.save(version: result.version) returned _
  }

  // No ruling on either outlasts it.
  claim if succeeds {
    access.end_rulings(id: @id) returned _ and access.end_rulings(id: other.id) returned _
  }

  link = matches.link_between(edit tx, clerk.reader, @id, other.id)
  merged = merging.merge(@application, other.application, choices, link)
  clues.keep_through_merge(edit tx, clerk, @id, merged_id: other.id)

  version = @version + 1
  @save(edit tx, clerk, version, merged)
  decisions.reopen_dropped(edit tx, clerk.reader, other, merged)
  access.end_rulings(edit tx, clerk, @id)
  access.end_rulings(edit tx, clerk, other.id)
  tx.must_change("""
    update {access.applications_to_change(clerk)}
    set merged_into = {@id},
      merged_by = coalesce(merged_by, {clerk.id}), merged_at = coalesce(merged_at, now())
    where id = any({other.form_ids()})
    """)
  open_matches = @count_open_matches(edit tx, clerk.reader)
  Outcome(@id, version, [@application, other.application], merged, open_matches)
}

// This goes by what's stored, so call it once all of a change has been saved.
fn Dossier.count_open_matches(self, edit tx: Tx, reader: Reader) -> Int {
  own_clues = clues.load(edit tx, reader, @id)
  matches.count_open(edit tx, reader, @id, own_clues)
}

// Replaces the dossier's application with `next`.
fn Dossier.save(self, edit tx: Tx, clerk: Clerk, version: Int, next: Application) {
  // So a decision that was made about the earlier facts is refused.
  proved require version > @version or (version == @version and next.facts == @application.facts)

  claim if succeeds { has_kept_only(self, next) }

  // Its rulings end just if a fact that their reviewers went by has changed.
  claim if succeeds and not is_same_identity(@application.facts, next.facts) {
    access.end_rulings(id: @id) returned _
  }

  claim if is_same_identity(@application.facts, next.facts) { access.end_rulings never called }

  next_clues = clues.from_facts(next.facts)
  clues.keep_while_rejected(edit tx, clerk, @id, @application.rejections, next_clues)
  tx.must_change("""
    update {access.applications_to_change(clerk)}
    set version = {version}, facts = {json.AsText(next.facts)}, clues = {next_clues}::text[]
    where id = {@id}
    """)
  decisions.reopen_dropped(edit tx, clerk.reader, self, next)
  if identity.has_changed(@application.facts, next.facts) {
    access.end_rulings(edit tx, clerk, @id)
  }
}
