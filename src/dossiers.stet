// Loads and saves applications.
import error
import json
import sql { Row }
import time { Date }
import server/db { Tx }
import server/row
import ./access { Clerk, Employee }
import ./application { Application }
import ./facts { Code, Facts }

// An application as it's stored. `version` rises whenever its facts change.
pub data Dossier { id: Int, version: Int, application: Application }

data Stored is Row { id: Int, version: Int, applied_on: Date, facts: json.AsText<Facts> }

pub fn load(edit tx: Tx, employee: Employee, id: Int) -> Dossier {
  stored = error.found(tx.find<Stored>(access.applications(employee), id))
  applied = Application(stored.facts.value, stored.applied_on, [], [])
  Dossier { id: stored.id, version: stored.version, application: applied }
}

// Returns the new application's id.
pub fn add(edit tx: Tx, clerk: Clerk, center: Code, applied_on: Date, known: Facts) -> Int {
  row.required(tx.execute_one<Int>("""
    insert into {access.applications_to_change(clerk)} (center, recorded_by, applied_on, facts)
    values ({center}, {clerk.id}, {applied_on}, {json.AsText(known)})
    returning id
    """))
}

// Replaces the dossier's application with `next`, and returns its new version.
pub fn Dossier.save(self, edit tx: Tx, clerk: Clerk, next: Application) -> Int {
  version = @version + 1
  tx.must_change("""
    update {access.applications_to_change(clerk)}
    set version = {version}, applied_on = {next.applied_on}, facts = {json.AsText(next.facts)}
    where id = {@id}
    """)
  version
}
