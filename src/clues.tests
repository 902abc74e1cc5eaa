import ./identity { Link, Verdict, may_merge }
import ./samples { ann, ann_with_other, bo, with_issuer, words }

test "any two that may be merged share a clue" (same: List<Fact>) {
  other = ann_with_other(Fact.all.filter(fact => not same.has(fact)).map(fact => fact.name))
  if is_same_person(ann(), other) {
    expect from_facts(ann()).any(clue => from_facts(other).has(clue))
  }
}

test "only a phone makes a phone's clue, whatever the other facts say" {
  passport = facts.Document { issuer: words("phone +351910000001"), number: "PHONE" }
  known = Facts { ..ann(), name: passport.issuer, passport }
  expect from_facts(known).filter(clue => is_phone_clue(clue)) == ["phone +351910000001"]
}

test "two match just by an identity document, or by name and birth date" (same: List<Fact>) {
  other = ann_with_other(Fact.all.filter(fact => not same.has(fact)).map(fact => fact.name))
  do_match = is_match(from_facts(ann()).filter(clue => from_facts(other).has(clue)))
  expect do_match
    == (same.any(fact => fact is :passport | :national_id | :driving_license)
      or (same.has(:name) and same.has(:birth_date)))

  // No others are merged, whatever is ruled.
  for verdict in [none, some(Verdict.same), some(Verdict.different)] {
    expect do_match or not may_merge(ann(), other, Link { is_match: false, verdict })
  }
}

test "an issuer that's typed as a date isn't taken for a birth date" {
  other = with_issuer(Facts { ..bo(), passport: ann().passport }, "{ann().birth_date}")
  expect not from_facts(ann()).any(clue => from_facts(other).has(clue))
}
