// Clerks record applications and mend their facts and dates, and any employee may read them.
import error
import json { Json }
import sql { Row }
import time { Date }
import server/db { Page, Tx }
import server/http { Created }
import server/verbs { Verbs }
import ./access { Clerk, Employee }
import ./api { Paging }
import ./changes
import ./checklist { Checklist }
import ./clues
import ./dates { Dated }
import ./dossiers
import ./facts { Code, Fact, Facts }
import ./forms { Form }
import ./matches
import ./outcomes { Outcome }
import ./places

pub fn add_routes(edit router: http.Router<Text>) {
  router.change("POST /applications", add_application)
  router.read("GET /applications", list_applications)
  router.query("GET /applications/:id", show_application)
  router.change("PATCH /applications/:id/facts", change_facts)
  router.change("PUT /applications/:id/applied_on", correct_date)
}

// `applied_on` is for a form that's typed in later. It's today in UTC if it's left out.
data NewApplication is Json { center: Code, applied_on: Date?, facts: Facts }

data Recorded is Json { id: Int, open_matches: Int }

fn add_application(clerk: Clerk, edit tx: Tx, new: NewApplication) -> Created<Recorded> {
  now = Clock.now()
  applied_on = new.applied_on else time.date(now)
  dates.check_has_begun(applied_on, now)
  places.check_center(edit tx, new.center)
  check_facts(edit tx, new.facts, applied_on)
  id = changes.add(edit tx, clerk, new.center, applied_on, new.facts)

  // Reading its clues back by id would conflict with every other clerk who is recording one.
  open_matches = matches.count_open(edit tx, clerk.reader, id, clues.from_facts(new.facts))
  Created(Recorded { id, open_matches })
}

fn check_facts(edit tx: Tx, known: Facts, applied_on: Date) {
  if Fact.all.first_where(each => known.is_invisible(each)) is some(fact) {
    fail error.with_field(error.bad_request("must have a visible character"), fact.name)
  }

  places.check_city(edit tx, known.city)
  dates.check_order(known.birth_date, applied_on, blamed: :birth_date)
}

data Filter { center: Code?, city: Code? }
Filter is http.Query

// This is apart from Filter, since an empty value is refused here.
data MatchFilter { matches: matches.Kind? }
MatchFilter is http.Query { null_is_none = false }

data Summary is Json, Row { id: Int, center: Text, applied_on: Date, facts: json.AsText<Facts> }

// Each has the earliest of its forms' dates, as `dates.earliest` would give. This is in SQL, so
// that a page takes one statement.
fn summaries(employee: Employee, rows: sql.Rows<access.Applications>) -> sql.Rows<Summary> {
  """
    select listed.id, listed.center, listed.facts, least(listed.applied_on, (
      select min(form.applied_on) from {access.applications(employee.reader)} form
      where form.merged_into = listed.id)) as applied_on
    from {rows} listed
    """
}

// A combined application is listed once, and is found by any center where it was begun.
fn list_applications(
  employee: Employee,
  filter: Filter,
  wanted: MatchFilter,
  paging: Paging,
) -> Page<Summary> {
  applications = access.applications(employee.reader)
  var rows = applications.where("merged_into is null")
  if filter.center is some(center) {
    rows = rows.where("""
      id in (
        select form.part_of from {forms.all(employee.reader)} form where form.center = {center})
      """)
  }

  if filter.city is some(city) { rows = rows.where("city = {city}") }
  kind = wanted.matches else return db.page<Summary>(summaries(employee, rows), "id", paging.page())

  // With `in`, `any` or a plain join, Postgres may go through all of the matches for each row.
  matched: sql.Rows<Summary> = """
    select found.id, stored.center, stored.applied_on, stored.facts
    from (
      select id from {matches.all_with(employee, kind)} matched intersect select id from {rows}
      order by id) found,
      lateral (
        select * from {summaries(employee, applications)} summary
        where summary.id = found.id offset 0) stored
    """
  db.page<Summary>(matched, "id", paging.page())
}

data View is Json {
  id: Int,
  version: Int,
  applied_on: Date,
  sources: List<Form>,
  facts: Facts,
  is_held: Bool,
  checklist: Checklist,
}

fn show_application(employee: Employee, edit tx: Tx, id: Int) -> View {
  // A reviewer is shown the facts that go with the version, and that application's checklist.
  claim if succeeds {
    any dossiers.load(_, _, asked_id) returned found {
      asked_id == id
        and result.version == found.version
        and result.facts == found.application.facts
        and result.applied_on == found.applied_on
        and matches.is_held(id: found.id) returned result.is_held
        and places.checklist_for(_, found.application, result.is_held) returned result.checklist
    }
  }

  dossier = dossiers.load(edit tx, employee.reader, id)
  applied = dossier.application
  is_held = matches.is_held(edit tx, employee.reader, dossier.id)
  View {
    id: dossier.id,
    version: dossier.version,
    applied_on: dossier.applied_on,
    sources: dossier.forms,
    facts: applied.facts,
    is_held,
    checklist: places.checklist_for(edit tx, applied, is_held),
  }
}

fn change_facts(clerk: Clerk, edit tx: Tx, id: Int, patch: http.Patch<Facts>) -> Outcome {
  dossier = dossiers.load_unmerged(edit tx, clerk.reader, id)
  changed = patch.applied_to(dossier.application.facts)
  check_facts(edit tx, changed, dossier.applied_on)
  changes.change_facts(edit tx, clerk, dossier, changed)
}

// `applied_on` is from the form in the path, and `version` is that of the application that it's now
// part of.
data Correction is Json { version: Int, applied_on: Date }

fn correct_date(clerk: Clerk, edit tx: Tx, id: Int, body: http.Later<Correction>) -> Dated {
  // What's corrected is the very version that the clerk looked at, and to the date that they sent.
  claim before dates.correct(_, _, corrected, form_id, date) {
    form_id == id
      and dossiers.load(_, _, id) returned corrected
      and any http.Later<Correction>.read(_) returned sent {
        corrected.version == sent.version and date == sent.applied_on
      }
  }

  claim if succeeds { dates.correct(_, _, _, _, _) returned result }

  // Nobody is corrected to have applied before they were born.
  claim before dates.correct(_, _, corrected, _, date) {
    corrected.application.facts.birth_date < date
  }

  dossier = dossiers.load(edit tx, clerk.reader, id)
  correction = body.read()
  dossier.check_version(correction.version)
  dates.check_has_begun(correction.applied_on, Clock.now())
  dates.check_order(
    dossier.application.facts.birth_date,
    correction.applied_on,
    blamed: :applied_on,
  )
  dates.correct(edit tx, clerk, dossier, id, correction.applied_on)
}
