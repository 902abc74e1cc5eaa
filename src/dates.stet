// An application's date. Only each form's own date is stored, and only a correction changes that.
// The date that's shown is the earliest of them, and is worked out on each read: by `earliest` for
// one application, and by `intake.summaries`, in SQL, for a list. A merge just gathers forms.
import error
import json { Json }
import time { Date }
import server/db { Db, Tx }
import ./access { Clerk }
import ./dossiers { Dossier }
import ./forms { Form }

// ## The date that's shown

pub fn earliest(dates: [Date]) -> Date { dates.min() else panic("an application has its own form") }

// Nobody loses their place in line when the forms of two applications become one's.
pub proof fn merge_keeps_the_earliest(this: Dossier, other: Dossier, merged: Dossier) {
  claim if has_forms_of_both(merged, this, other) {
    merged.applied_on <= this.applied_on
      and merged.applied_on <= other.applied_on
      and (merged.applied_on == this.applied_on or merged.applied_on == other.applied_on)
  }
}

spec fn has_forms_of_both(merged: Dossier, this: Dossier, other: Dossier) -> Bool {
  (every form in this.forms { has_form(merged, form) })
    and (every form in other.forms { has_form(merged, form) })
    and every form in merged.forms { has_form(this, form) or has_form(other, form) }
}

spec fn has_form(dossier: Dossier, form: Form) -> Bool {
  any own in dossier.forms { own.id == form.id and own.applied_on == form.applied_on }
}

// ## Possible dates

// A center's own date may be up to 14 hours ahead of UTC.
pub fn check_has_begun(applied_on: Date, now: Moment) {
  error.check(applied_on <= time.date(now + 14h), "applied_on is in the future", code: "bad_date")
}

// Which of the two dates a clerk is told to mend.
pub type Blamed = birth_date | applied_on

// Nobody applied before they were born.
pub fn check_order(birth_date: Date, applied_on: Date, blamed: Blamed) {
  claim if succeeds { birth_date < applied_on }

  is_in_order = birth_date < applied_on
  match blamed {
    :birth_date => error.check(
      birth_date.year >= 1900 and is_in_order,
      "birth_date must be from 1900 on, and before applied_on",
      code: "bad_date",
    )
    :applied_on => error.check(is_in_order, "applied_on must be after birth_date", code: "bad_date")
  }
}

// ## Corrections

// The version and the date that an application is shown with.
pub data Dated { id: Int, version: Int, applied_on: Date }
pub Dated is Json

// Replaces the date of one of the dossier's forms, and returns the earliest of them all.
pub fn correct(edit tx: Tx, clerk: Clerk, dossier: Dossier, form_id: Int, date: Date) -> Dated {
  require dossier.forms.any(form => form.id == form_id)

  // Nobody loses the place in line that one of their forms gives them, or gains one that none does.
  claim if succeeds {
    result.applied_on <= date
      and every form in dossier.forms { form.id == form_id or result.applied_on <= form.applied_on }
  }

  claim if succeeds {
    result.applied_on == date
      or any form in dossier.forms { form.id != form_id and result.applied_on == form.applied_on }
  }

  // The version rises just if the date that's shown changes.
  claim if succeeds {
    result.id == dossier.id
      and result.version
        == if result.applied_on == dossier.applied_on {
          dossier.version
        } else {
          dossier.version + 1
        }
  }

  // The form's date is saved even if it isn't the earliest.
  claim if succeeds {
    any save_date(_, _, saved, next, saved_id, saved_date) returned _ {
      saved.id == dossier.id
        and next == result.version
        and saved_id == form_id
        and saved_date == date
    }
  }

  // So it calls nothing that saves a fact, an approval, a rejection or a ruling.
  claim never uses Db.write except [save_date]

  applied_on =
    earliest(dossier.forms.map(form => if form.id == form_id { date } else { form.applied_on }))
  version = if applied_on == dossier.applied_on { dossier.version } else { dossier.version + 1 }
  save_date(edit tx, clerk, dossier, version, form_id, date)
  Dated { id: dossier.id, version, applied_on }
}

fn save_date(edit tx: Tx, clerk: Clerk, dossier: Dossier, version: Int, form_id: Int, date: Date) {
  tx.must_change("""
    update {access.applications_to_change(clerk)}
    set version = case when id = {dossier.id} then {version} else version end,
      applied_on = case when id = {form_id} then {date} else applied_on end
    where id in ({dossier.id}, {form_id})
    """)
}
