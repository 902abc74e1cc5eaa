// Whether two applications are one person's.
import ./facts { Fact, Facts }

const identity_documents: [Fact] = [:passport, :national_id, :driving_license]

// A shared document is enough even if the name has changed. Without one, it takes the name and the
// phone together, and no document that says otherwise. Either way the birth dates have to match.
pub fn is_same_person(a: Facts, b: Facts) -> Bool {
  // A shared phone never joins people with different names and no document in common, even twins.
  claim if a.name.key != b.name.key and not has_shared_document(a, b) { not result }

  // A parent and a child with one name stay apart, as do namesakes with their own documents.
  claim if a.birth_date != b.birth_date { not result }
  claim if has_different_document(a, b) and not has_shared_document(a, b) { not result }

  // Someone who shows the same document at two centers is recognized.
  claim if a.birth_date == b.birth_date and has_shared_document(a, b) { result }

  if not a.agrees(b, :birth_date) { return false }
  if identity_documents.any(document => a.agrees(b, document)) { return true }
  a.agrees(b, :name)
    and a.agrees(b, :phone)
    and not identity_documents.any(document => a.conflicts(b, document))
}

// Applications that share one of these are worth comparing. That's all that it shows.
pub fn clues(known: Facts) -> List<Text> {
  var found: List<Text> = ["born {known.birth_date} {known.name.key}"]
  if known.phone is some(phone) { found.push("phone {phone}") }
  for document in identity_documents {
    if known.value(document) is some(:document(issuer, number)) {
      found.push("{document.name} {number} {issuer}")
    }
  }

  found
}

spec fn has_shared_document(a: Facts, b: Facts) -> Bool {
  is_same(a.passport, b.passport) == some(true)
    or is_same(a.national_id, b.national_id) == some(true)
    or is_same(a.driving_license, b.driving_license) == some(true)
}

spec fn has_different_document(a: Facts, b: Facts) -> Bool {
  is_same(a.passport, b.passport) == some(false)
    or is_same(a.national_id, b.national_id) == some(false)
    or is_same(a.driving_license, b.driving_license) == some(false)
}

// This is none unless both were shown.
spec fn is_same(a: facts.Document?, b: facts.Document?) -> Bool? {
  (one, other) = (try a, try b)
  one.issuer.key == other.issuer.key and one.number == other.number
}
