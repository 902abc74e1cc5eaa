import ./samples { ann, ann_with_other, applying, bare_ann, bo, words }

fn passed_after(change: Facts) -> List<Check> {
  applying(ann(), Check.all).with_facts(change).passed()
}

fn reopened_by(field: Str) -> List<Check> {
  kept = passed_after(ann_with_other([field]))
  Check.all.filter(check => not kept.has(check))
}

test "a new city, vehicle or name reopens just the checks that relied on it" {
  expect reopened_by("city") == [:background, :city_permit]
  expect reopened_by("vehicle")
    == [:driving_license, :vehicle_inspection, :registration, :insurance, :city_permit]
  expect passed_after(ann_with_other(["name"])) == [:phone, :vehicle_inspection, :registration]
  expect reopened_by("birth_date")
    == [:passport, :national_id, :driving_license, :work_permit, :background, :safety_training]
}

test "a new document, phone or address reopens only its own check" {
  field = each(
    "passport",
    "national_id",
    "driving_license",
    "work_permit",
    "registration",
    "insurance",
    "phone",
    "address",
  )
  expect reopened_by(field).map(check => check.name) == [field]
}

test "retyping a name reopens nothing" {
  expect passed_after(Facts { ..ann(), name: words("ANN  LEE") }) == Check.all
}

test "removing a fact reopens the checks that relied on it" {
  expect passed_after(bare_ann()) == [:background, :safety_training]
}

test "a check stays reopened when its fact changes back" {
  moved = applying(ann(), [:background, :phone]).with_facts(ann_with_other(["city"]))
  expect moved.with_facts(ann()).passed() == [:phone]
}

test "a rejection overrides an approval, and outlasts any change of facts" {
  rejected = applying(ann(), [:passport, :phone], rejected: [:passport])
  expect rejected.passed() == [:phone]
  expect rejected.with_facts(bo()).has_rejection(:passport)
}
