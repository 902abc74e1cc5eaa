import ./samples { ann, ann_with_other, bare_ann, bo, document, words }

fn with_anns_phone(known: Facts) -> Facts { Facts { ..known, phone: ann().phone } }

test "a shared phone doesn't join housemates or twins" {
  expect not is_same_person(ann(), with_anns_phone(bo()))
  expect not is_same_person(ann(), with_anns_phone(Facts { ..bare_ann(), name: words("Amy Lee") }))
}

test "a name and a birth date need the same phone too, and no document that differs" {
  expect is_same_person(ann(), with_anns_phone(bare_ann()))
  expect not is_same_person(ann(), bare_ann()) and not is_same_person(bare_ann(), bare_ann())
  expect not is_same_person(
    ann(),
    with_anns_phone(Facts { ..bare_ann(), passport: document("P2") }),
  )
}

test "a shared identity document outweighs anything but the birth date" {
  expect is_same_person(ann(), ann_with_other(["name", "phone", "passport", "driving_license"]))
  expect not is_same_person(ann(), ann_with_other(["birth_date"]))
}

test "a shared home, car and insurance policy say nothing of who someone is" {
  partner = ann_with_other(["name", "passport", "national_id", "driving_license"])
  expect not is_same_person(ann(), partner)
}

test "adding or clearing an identity document changes who someone is" {
  for known in [
    Facts { ..ann(), passport: none },
    Facts { ..ann(), national_id: none },
    Facts { ..ann(), driving_license: none },
  ] {
    expect has_changed(ann(), known) and has_changed(known, ann()) and not has_changed(known, known)
  }
}
