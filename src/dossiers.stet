// Loads and saves applications.
import error
import json { Json }
import sql { Row }
import time { Date }
import server/db { Tx }
import server/row
import ./access { Clerk, Reader }
import ./application { Application, Approval, Rejection }
import ./checks { Check }
import ./facts { Code, Facts }
import ./identity

// A stored application, with all that have been merged into it. `sources` includes its own, and
// `version` rises whenever a clerk changes it.
pub data Dossier { id: Int, version: Int, sources: List<Source>, application: Application }

pub data Source { id: Int, center: Text, recorded_by: Int, merged_by: Int?, merged_at: Moment? }
pub Source is Row

data Stored is Row { id: Int, version: Int, applied_on: Date, facts: json.AsText<Facts> }

// If the application has been merged, this loads the one that it's now part of.
pub fn load(edit tx: Tx, reader: Reader, id: Int) -> Dossier {
  applications = access.applications(reader)
  stored = error.found(tx.one<Stored>("""
    select * from {applications}
    where id = (
      select coalesce(asked.merged_into, asked.id) from {applications} asked where asked.id = {id})
    """))
  sources = tx.all<Source>(
    "select * from {applications} where id = {stored.id} or merged_into = {stored.id} order by id"
  )

  ids = sources.map(source => source.id)
  approvals = load_approvals(edit tx, reader, ids)
  rejections = load_rejections(edit tx, reader, ids)
  applied = Application(stored.facts.value, stored.applied_on, approvals, rejections)
  Dossier { id: stored.id, version: stored.version, sources, application: applied }
}

// For a change that rests on this application's own facts, which a merge would have replaced.
pub fn load_unmerged(edit tx: Tx, reader: Reader, id: Int) -> Dossier {
  dossier = load(edit tx, reader, id)
  if dossier.id != id {
    fail error.conflict("the application has been merged into another", code: "merged")
  }

  dossier
}

pub fn Dossier.source_ids(self) -> List<Int> { @sources.map(source => source.id) }

data StoredApproval is Row { id: Int, kind: Check, seen: json.AsText<Facts> }

fn load_approvals(edit tx: Tx, reader: Reader, ids: [Int]) -> List<Approval> {
  rows = tx.all<StoredApproval>("""
    select * from {access.approvals(reader)}
    where application_id = any({ids}) and reopened_at is null order by id
    """)
  rows.map(stored => Approval { id: stored.id, check: stored.kind, seen: stored.seen.value })
}

fn load_rejections(edit tx: Tx, reader: Reader, ids: [Int]) -> List<Rejection> {
  tx.all<Rejection>("""
    select * from {access.rejections(reader)}
    where application_id = any({ids}) and resolved_at is null order by id
    """)
}

// Refuses a decision that was made about facts that have since changed.
pub fn Dossier.check_version(self, seen: Int) {
  if seen != @version {
    fail error.conflict("the application has changed since it was read", code: "stale_version")
  }
}

// Returns the new application's id.
pub fn add(edit tx: Tx, clerk: Clerk, center: Code, applied_on: Date, known: Facts) -> Int {
  row.required(tx.execute_one<Int>("""
    insert into {access.applications_to_change(clerk)}
      (center, recorded_by, applied_on, facts, clues)
    values
      ({center}, {clerk.id}, {applied_on}, {json.AsText(known)}, {identity.clues(known)}::text[])
    returning id
    """))
}

// What a clerk's change did to the checks that counted before it.
pub data Outcome { id: Int, version: Int, kept: List<Check>, reopened: List<Check> }
pub Outcome is Json

// Replaces the dossier's application with `next`.
pub fn Dossier.save(self, edit tx: Tx, clerk: Clerk, next: Application) -> Outcome {
  version = if next == @application { @version } else { @version + 1 }
  tx.must_change("""
    update {access.applications_to_change(clerk)}
    set version = {version}, applied_on = {next.applied_on}, facts = {json.AsText(next.facts)},
      clues = {identity.clues(next.facts)}::text[]
    where id = {@id}
    """)
  @reopen_all_but(edit tx, clerk.reader, next)
  Outcome { id: @id, version, kept: next.passed(), reopened: next.reopened_since([@application]) }
}

// Replaces both applications with `merged`, which takes this one's id.
pub fn Dossier.absorb(
  self,
  edit tx: Tx,
  clerk: Clerk,
  other: Dossier,
  merged: Application,
) -> Outcome {
  outcome = @save(edit tx, clerk, merged)
  other.reopen_all_but(edit tx, clerk.reader, merged)
  tx.must_change("""
    update {access.applications_to_change(clerk)}
    set merged_into = {@id},
      merged_by = coalesce(merged_by, {clerk.id}), merged_at = coalesce(merged_at, now())
    where id = any({other.source_ids()})
    """)
  Outcome { ..outcome, reopened: merged.reopened_since([@application, other.application]) }
}

// Records which approvals `next` has dropped, so that they never count again.
pub fn Dossier.reopen_all_but(self, edit tx: Tx, reader: Reader, next: Application) {
  dropped = @application.approvals.filter(approval => not next.approvals.has(approval))
  access.reopen_approvals(edit tx, reader, dropped.map(approval => approval.id))
}
