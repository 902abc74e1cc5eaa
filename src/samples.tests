// Applicants for tests.
import json
import time { Date }
import unicode
import ./application { Application, Approval, Rejection }
import ./checks { Check }
import ./facts { Document, Facts, Vehicle, Words }

pub fn words(text: Str) -> Words { Words.read(text) else panic("those aren't words") }

// Every character that doesn't show, apart from those that are refused as unsafe to print.
pub fn invisible_characters() -> List<Char> {
  var found = List<Char>()
  ranges = unicode.property_ranges("Default_Ignorable_Code_Point") else panic("Unicode has that")
  for range in ranges.chunks(2) {
    for code in range[0]..=range[1] {
      character = Char.of(u32(code)) else panic("no surrogate has that property")
      if not character.is_unsafe_to_print() { found.push(character) }
    }
  }

  found
}

pub fn date(text: Str) -> Date { Date.read(text) else panic("that isn't a date") }

pub fn document(number: Str) -> Document { Document { issuer: words("PT"), number } }

// Ann, with only the facts that an application has to have.
pub fn bare_ann() -> Facts {
  Facts { name: words("Ann Lee"), birth_date: date("1990-05-17"), city: "lisbon" }
}

pub fn ann() -> Facts {
  Facts {
    ..bare_ann(),
    phone: "+351910000001",
    address: words("1 Rua Nova"),
    vehicle: Vehicle { kind: :car, number: "AA11BB" },
    passport: document("P1"),
    national_id: document("N1"),
    driving_license: document("D1"),
    work_permit: document("W1"),
    registration: document("R1"),
    insurance: document("I1"),
  }
}

// Has a passport and a van, and applies in Porto, which asks for no check of the van.
pub fn van_driver(name: Str = "Ann Lee", passport: Str = "P1") -> Facts {
  Facts {
    ..bare_ann(),
    name: words(name),
    city: "porto",
    vehicle: Vehicle { kind: :van, number: "V1" },
    passport: document(passport),
  }
}

// Differs from Ann in every fact.
pub fn bo() -> Facts {
  Facts {
    name: words("Bo Dias"),
    birth_date: date("1985-01-02"),
    city: "porto",
    phone: "+351910000002",
    address: words("2 Rua Velha"),
    vehicle: Vehicle { kind: :van, number: "CC22DD" },
    passport: document("P2"),
    national_id: document("N2"),
    driving_license: document("D2"),
    work_permit: document("W2"),
    registration: document("R2"),
    insurance: document("I2"),
  }
}

// Ann, with Bo's values in the fields that are named.
pub fn ann_with_other(fields: [Str]) -> Facts {
  var mixed = json.decode<Map<Text, json.RawJson>>(json.encode(ann()))
  for field, value in json.decode<Map<Text, json.RawJson>>(json.encode(bo())) {
    if fields.has(field) { mixed[field] = value }
  }

  json.decode<Facts>(json.encode(mixed))
}

pub fn with_issuer(known: Facts, issuer: Str) -> Facts {
  json.decode<Facts>(json.encode(known).replace(`"PT"`, json.quote(issuer)))
}

pub fn applying(known: Facts, passed: [Check] = [], rejected: [Check] = []) -> Application {
  approvals = passed.map(check => Approval { id: Int(check), check, seen: known })
  rejections = rejected.map(check => Rejection { id: Int(check), check, reason: "Forged" })
  Application(known, approvals, rejections)
}
