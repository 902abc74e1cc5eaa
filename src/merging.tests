import json
import ./samples { ann, ann_with_other, applying, bare_ann, bo }

const unruled: Link = Link { is_match: true, verdict: none }

test "each fills the other's blanks, and brings its checks" {
  with_phone = applying(Facts { ..ann(), vehicle: none }, [:phone])
  with_car = applying(Facts { ..ann(), phone: none }, [:vehicle_inspection])
  merged = merge(with_phone, with_car, Choices {}, unruled)
  expect merged.facts == ann() and merged.passed() == [:phone, :vehicle_inspection]
}

test "a check that relied on a fact that wasn't chosen is reopened" {
  this = applying(ann(), [:background, :vehicle_inspection, :city_permit])
  other = applying(ann_with_other(["city", "vehicle"]), [:passport, :insurance, :city_permit])
  merged = merge(this, other, Choices { from_this: [:city], from_other: [:vehicle] }, unruled)
  expect merged.facts == ann_with_other(["vehicle"])
  expect merged.passed() == [:passport, :background, :insurance]

  // One permit had the city, and one the vehicle, but neither had both.
  expect merged.reopened_since([this, other]) == [:vehicle_inspection, :city_permit]
}

test "each fact that differs comes from the side that the clerk chose" {
  fact = each(Fact.all.filter(fact => fact != :birth_date))
  (this, other) = (applying(ann()), applying(ann_with_other([fact.name])))
  expect merge(this, other, Choices { from_this: [fact] }, unruled).facts == this.facts
  expect merge(this, other, Choices { from_other: [fact] }, unruled).facts == other.facts
}

test "choosing the side that's blank clears every fact that it lacks, and their checks" {
  full = applying(ann(), [:passport, :phone, :background, :insurance])
  bare = applying(Facts { ..bare_ann(), phone: ann().phone })
  for merged in [
    merge(full, bare, Choices { from_other: Fact.all }, unruled),
    merge(bare, full, Choices { from_this: Fact.all }, unruled),
  ] {
    expect merged.facts == bare.facts and merged.passed() == [:phone, :background]
  }

  expect merge(full, bare, Choices { from_this: Fact.all }, unruled).facts == ann()
  expect merge(bare, full, Choices { from_other: Fact.all }, unruled).facts == ann()
}

test "of the facts that are listed for both sides, only those that differ are undecided" {
  bare = Facts { ..bare_ann(), passport: ann().passport }
  (this, other) = (applying(Facts { ..bare, phone: ann().phone }), applying(bare))
  both = Choices { from_this: Fact.all, from_other: Fact.all }
  expect merge(this, other, both, unruled) fails :undecided([:phone])
  expect merge(other, this, both, unruled) fails :undecided([:phone])
  expect merge(other, other, both, unruled).facts == bare
}

test "listing a fact that both agree on does nothing, even if they typed it differently" {
  retyped = json.encode(ann()).replace("Lee", "LEE").replace("Rua", "RUA").replace("PT", "pt")
  (this, other) = (applying(ann()), applying(json.decode<Facts>(retyped)))
  fact = each(Fact.all)
  choices = Choices { from_this: if each(true, false) { [fact] } else { [] }, from_other: [fact] }
  expect merge(this, other, choices, unruled) == merge(this, other, Choices {}, unruled)
}

test "a conflict has to be decided one way" {
  (this, other) = (applying(ann()), applying(ann_with_other(["city"])))
  choices = each(Choices {}, Choices { from_this: [:city], from_other: [:city] })
  expect merge(this, other, choices, unruled) fails :undecided([:city])
}

test "an approval at one center doesn't hide a rejection at another" {
  (approved, rejected) = (applying(ann(), [:passport]), applying(ann(), rejected: [:passport]))
  for merged in [
    merge(approved, rejected, Choices {}, unruled),
    merge(rejected, approved, Choices {}, unruled),
  ] {
    expect merged.has_rejection(:passport) and not merged.has_passed(:passport)
  }
}

test "people who only share a phone aren't merged" {
  housemate = applying(Facts { ..bare_ann(), phone: bo().phone })
  expect merge(
    housemate,
    applying(bo()),
    Choices { from_this: Fact.all },
    unruled,
  ) fails :not_same_person
}
