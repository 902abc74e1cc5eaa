import ./samples { ann, ann_with_other, bare_ann, bo, document, words }

fn with_anns_phone(known: Facts) -> Facts { Facts { ..known, phone: ann().phone } }

test "a shared phone doesn't join housemates or twins" {
  expect not is_same_person(ann(), with_anns_phone(bo()))
  expect not is_same_person(ann(), with_anns_phone(Facts { ..bare_ann(), name: words("Amy Lee") }))
}

test "a name and a birth date need the same phone too, and no document that differs" {
  expect is_same_person(ann(), with_anns_phone(bare_ann()))
  expect not is_same_person(ann(), bare_ann()) and not is_same_person(bare_ann(), bare_ann())
  expect not is_same_person(
    ann(),
    with_anns_phone(Facts { ..bare_ann(), passport: document("P2") }),
  )
}

test "a shared identity document outweighs anything but the birth date" {
  expect is_same_person(ann(), ann_with_other(["name", "phone", "passport", "driving_license"]))
  expect not is_same_person(ann(), ann_with_other(["birth_date"]))
}

test "a shared home, car and insurance policy say nothing of who someone is" {
  partner = ann_with_other(["name", "passport", "national_id", "driving_license"])
  expect not is_same_person(ann(), partner)
}

test "any two that may be merged share a clue" (same: List<Fact>) {
  other = ann_with_other(Fact.all.filter(fact => not same.has(fact)).map(fact => fact.name))
  if is_same_person(ann(), other) { expect clues(ann()).any(clue => clues(other).has(clue)) }
}

test "only a phone makes a phone's clue, whatever the other facts say" {
  passport = facts.Document { issuer: words("phone +351910000001"), number: "PHONE" }
  known = Facts { ..ann(), name: passport.issuer, passport }
  expect clues(known).filter(clue => is_phone_clue(clue)) == ["phone +351910000001"]
}

test "two match just by an identity document, or by name and birth date" (same: List<Fact>) {
  other = ann_with_other(Fact.all.filter(fact => not same.has(fact)).map(fact => fact.name))
  do_match = is_match(clues(ann()).filter(clue => clues(other).has(clue)))
  expect do_match
    == (same.any(fact => fact is :passport | :national_id | :driving_license)
      or (same.has(:name) and same.has(:birth_date)))

  // No others are merged, whatever is ruled.
  for verdict in [none, some(Verdict.same), some(Verdict.different)] {
    expect do_match or not may_merge(ann(), other, Link { is_match: false, verdict })
  }
}

test "adding or clearing an identity document changes who someone is" {
  for known in [
    Facts { ..ann(), passport: none },
    Facts { ..ann(), national_id: none },
    Facts { ..ann(), driving_license: none },
  ] {
    expect has_changed(ann(), known) and has_changed(known, ann()) and not has_changed(known, known)
  }
}
