// The checks that a reviewer can make, and the facts that each relies on.
import json { Json }
import sql { Row }
import ./facts { Fact, Facts }
import ./terms { depends_on, is_recorded }

pub table Check      | relies_on: [Fact] {
  passport           | [:name, :birth_date, :passport]
  national_id        | [:name, :birth_date, :national_id]
  driving_license    | [:name, :birth_date, :driving_license, :vehicle]
  work_permit        | [:name, :birth_date, :work_permit]
  phone              | [:phone]
  address            | [:name, :address]
  background         | [:name, :birth_date, :city]
  safety_training    | [:name, :birth_date]
  vehicle_inspection | [:vehicle]
  registration       | [:vehicle, :registration]
  insurance          | [:name, :vehicle, :insurance]
  city_permit        | [:name, :city, :vehicle]
}

// The table agrees with the one that the claims go by, so a change to it has to be made in both.
pub proof fn relies_on_is_right(check: Check, fact: Fact) {
  claim check.relies_on.has(fact) == depends_on(check, fact)
}

pub Check is Json
pub Check is Row

// What a clerk has to record before this check can be approved.
pub fn Check.missing_from(self, known: Facts) -> List<Fact> {
  claim every fact: Fact {
    result.has(fact) == (depends_on(self, fact) and not is_recorded(known, fact))
  }

  @relies_on.filter(fact => not known.has(fact))
}
