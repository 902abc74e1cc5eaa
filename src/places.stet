// The admin lists the sign-up centers, and the cities with their requirements.
import error
import json { Json }
import sql { Row }
import server/db { Page, Tx }
import server/http { SignedIn }
import server/row
import server/verbs { Verbs }
import ./access { Admin }
import ./api { Label, Paging }
import ./application { Application }
import ./checklist { Checklist, Requirement }
import ./checks { Check }
import ./facts { Code, Fact }

pub fn add_routes(edit router: http.Router<Text>) {
  router.read("GET /centers", list_centers)
  router.change("PUT /centers/:code", put_center)
  router.read("GET /cities", list_cities)
  router.change("PUT /cities/:code", put_city)
  router.read("GET /checks", list_checks)
}

data Center is Json, Row { code: Text, name: Text }

fn list_centers(_: SignedIn<Text>, paging: Paging) -> Page<Center> {
  db.page<Center>(access.centers(), "code", paging.page())
}

data NewCenter is Json { name: Label }

fn put_center(admin: Admin, edit tx: Tx, code: Code, new: NewCenter) {
  tx.execute("""
    insert into {access.centers_to_change(admin)} (code, name) values ({code}, {new.name})
    on conflict (code) do update set name = excluded.name
    """)
}

pub fn check_center(edit tx: Tx, code: Code) {
  found = tx.one<Text>("select code from {access.centers()} where code = {code}")
  error.check(found is not none, "there's no such center", code: "unknown_center")
}

data City is Json, Row { code: Text, name: Text, requirements: json.AsText<List<Requirement>> }

fn list_cities(_: SignedIn<Text>, paging: Paging) -> Page<City> {
  db.page<City>(access.cities(), "code", paging.page())
}

type Requirements = List<Requirement> where it.size <= 100
data NewCity is Json { name: Label, requirements: Requirements }

// Checklists aren't stored, so each applicant's follows the new requirements at once.
fn put_city(admin: Admin, edit tx: Tx, code: Code, new: NewCity) {
  requirements = json.AsText<List<Requirement>>(new.requirements)
  tx.execute("""
    insert into {access.cities_to_change(admin)} (code, name, requirements)
    values ({code}, {new.name}, {requirements})
    on conflict (code) do update set name = excluded.name, requirements = excluded.requirements
    """)
}

pub fn check_city(edit tx: Tx, code: Code) {
  found = tx.one<Text>("select code from {access.cities()} where code = {code}")
  error.check(found is not none, "there's no such city", code: "unknown_city")
}

pub fn checklist_for(edit tx: Tx, applied: Application, is_held: Bool) -> Checklist {
  // It's under the requirements of the city that the applicant has chosen.
  claim if succeeds {
    any find_city(_, code) returned found {
      code == applied.facts.city
        and Checklist.new(applied, found.requirements.value, is_held) returned result
    }
  }

  city = find_city(edit tx, applied.facts.city)
  Checklist(applied, city.requirements.value, is_held)
}

fn find_city(edit tx: Tx, code: Code) -> City {
  row.required(tx.one<City>("select * from {access.cities()} where code = {code}"))
}

data CheckView is Json { check: Check, relies_on: List<Fact> }

fn list_checks(_: SignedIn<Text>) -> List<CheckView> {
  Check.all.map(check => CheckView { check, relies_on: check.relies_on })
}
