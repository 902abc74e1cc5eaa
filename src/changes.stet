// Saves new applications, changes of facts and merges, together with all that follows from each:
// the checks that it reopens, the rulings that it ends and the clues that it keeps.
import json
import time { Date }
import server/db { Tx }
import server/row
import ./access { Clerk, Reader }
import ./application { Application, is_unchanged }
import ./checks { Check }
import ./clues
import ./dates
import ./decisions { has_kept_only }
import ./dossiers { Dossier }
import ./facts { Code, Facts }
import ./identity { is_same_identity }
import ./matches
import ./merging { Choices }
import ./outcomes { Outcome }

// Returns the new application's id.
pub fn add(edit tx: Tx, clerk: Clerk, center: Code, applied_on: Date, known: Facts) -> Int {
  row.required(tx.execute_one<Int>("""
    insert into {access.applications_to_change(clerk)}
      (center, recorded_by, applied_on, facts, clues)
    values
      ({center}, {clerk.id}, {applied_on}, {json.AsText(known)}, {clues.from_facts(known)}::text[])
    returning id
    """))
}

pub fn change_facts(edit tx: Tx, clerk: Clerk, dossier: Dossier, changed: Facts) -> Outcome {
  claim before save_facts(_, _, saved, _, next) { saved.id == dossier.id and next.facts == changed }

  claim never uses dates.save_date

  // Each check that counted is kept if its facts still match, and is otherwise reported as
  // reopened.
  claim if succeeds {
    any save_facts(_, _, _, _, next) returned _ { result.describes([dossier.application], next) }
  }

  claim every check: Check {
    if succeeds {
      result.kept.has(check) == still_matches(check, dossier.application, changed)
    }
  }

  next = dossier.application.with_facts(changed)
  version = if next == dossier.application { dossier.version } else { dossier.version + 1 }
  save_facts(edit tx, clerk, dossier, version, next)
  open_matches = count_open_matches(edit tx, clerk.reader, dossier.id)
  Outcome(dossier.id, version, [dossier.application], next, open_matches)
}

spec fn still_matches(check: Check, applied: Application, now: Facts) -> Bool {
  any approval in applied.approvals { approval.check == check and is_unchanged(approval, now) }
}

// Replaces both applications with their merge, which takes this one's id.
pub fn absorb(
  edit tx: Tx,
  clerk: Clerk,
  this: Dossier,
  other: Dossier,
  choices: Choices,
) -> Outcome {
  // What's saved is the merge of these two, so all of its claims hold of that.
  claim before save_facts(_, _, saved, _, next) {
    saved.id == this.id and any matches.link_between(_, _, id, other_id) returned found {
      id == this.id
        and other_id == other.id
        and merging.merge(this.application, other.application, choices, found) returned next
    }
  }

  claim if succeeds {
    any save_facts(_, _, _, _, merged) returned _ {
      has_kept_only(this, merged)
        and has_kept_only(other, merged)
        and result.describes([this.application, other.application], merged)
    }
  }

  // Even a merge that changes no fact brings in a form that nobody has seen as part of this one.
  claim if succeeds {
    result.version == this.version + 1 and save_facts(version: result.version) returned _
  }

  // It gets the other's forms with their own dates, so `dates.merge_keeps_the_earliest` applies.
  claim if succeeds { move_forms(from: other, into: this) returned _ }
  claim never uses dates.save_date

  // No ruling on either outlasts it.
  claim if succeeds {
    access.end_rulings(id: this.id) returned _ and access.end_rulings(id: other.id) returned _
  }

  link = matches.link_between(edit tx, clerk.reader, this.id, other.id)
  merged = merging.merge(this.application, other.application, choices, link)
  clues.keep_through_merge(edit tx, clerk, this.id, merged_id: other.id)

  version = this.version + 1
  save_facts(edit tx, clerk, this, version, merged)
  decisions.reopen_dropped(edit tx, clerk.reader, other, merged)
  access.end_rulings(edit tx, clerk, this.id)
  access.end_rulings(edit tx, clerk, other.id)
  move_forms(edit tx, clerk, from: other, into: this)
  open_matches = count_open_matches(edit tx, clerk.reader, this.id)
  Outcome(this.id, version, [this.application, other.application], merged, open_matches)
}

fn move_forms(edit tx: Tx, clerk: Clerk, from: Dossier, into: Dossier) {
  tx.must_change("""
    update {access.applications_to_change(clerk)}
    set merged_into = {into.id},
      merged_by = coalesce(merged_by, {clerk.id}), merged_at = coalesce(merged_at, now())
    where id = any({from.form_ids()})
    """)
}

// Saves the version and the facts of `next`, with their clues, and ends the approvals and rulings
// that the change undoes. It saves no date.
fn save_facts(edit tx: Tx, clerk: Clerk, dossier: Dossier, version: Int, next: Application) {
  // So a decision that was made about the earlier facts is refused.
  proved require version > dossier.version
    or (version == dossier.version and next.facts == dossier.application.facts)

  claim if succeeds { has_kept_only(dossier, next) }

  // Its rulings end just if a fact that their reviewers went by has changed.
  claim if succeeds and not is_same_identity(dossier.application.facts, next.facts) {
    access.end_rulings(id: dossier.id) returned _
  }

  claim if is_same_identity(dossier.application.facts, next.facts) {
    access.end_rulings never called
  }

  next_clues = clues.from_facts(next.facts)
  clues.keep_while_rejected(edit tx, clerk, dossier.id, dossier.application.rejections, next_clues)
  tx.must_change("""
    update {access.applications_to_change(clerk)}
    set version = {version}, facts = {json.AsText(next.facts)}, clues = {next_clues}::text[]
    where id = {dossier.id}
    """)
  decisions.reopen_dropped(edit tx, clerk.reader, dossier, next)
  if identity.has_changed(dossier.application.facts, next.facts) {
    access.end_rulings(edit tx, clerk, dossier.id)
  }
}

// This goes by what's stored, so call it once all of a change has been saved.
fn count_open_matches(edit tx: Tx, reader: Reader, id: Int) -> Int {
  own_clues = clues.load(edit tx, reader, id)
  matches.count_open(edit tx, reader, id, own_clues)
}
