import ./samples { ann, bare_ann, document }

test "one check that meets two needs beats one for each" {
  needs: List<Need> = [[:passport, :national_id], [:work_permit, :national_id]]
  expect checks_for(needs, ann()) == [:national_id]
}

test "the check that meets the most needs may be the wrong one to begin with" {
  needs: List<Need> = [
    [:passport, :phone],
    [:passport, :phone],
    [:phone, :background],
    [:passport, :address],
    [:passport, :address],
    [:address, :insurance],
  ]
  expect checks_for(needs, ann()) == [:phone, :address]
}

test "a tie goes to a document that's on file, and then to the earlier check" {
  needs: List<Need> = [[:national_id, :passport]]
  expect checks_for(needs, Facts { ..bare_ann(), national_id: document("N1") }) == [:national_id]
  expect checks_for(needs, each(ann(), bare_ann())) == [:passport]
}

test "no needs take no checks, and a need for each takes them all" {
  expect checks_for([], ann()).is_empty()
  needs = Check.all.map(check => Check.all.filter(other => other == check))
  expect checks_for(needs, ann()) == Check.all
}
