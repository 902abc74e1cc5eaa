// Whether two applications are one person's.
import json { Json }
import sql { Row }
import ./facts { Fact, Facts }
import ./terms { is_disputed, is_recorded, is_shared }

pub const identity_documents: [Fact] = [:passport, :national_id, :driving_license]

// A shared document is enough even if the name has changed. Without one, it takes the name and the
// phone together, and no document that says otherwise. Either way the birth dates have to match.
pub fn is_same_person(a: Facts, b: Facts) -> Bool {
  // A shared phone never joins people with different names and no document in common, even twins.
  claim if a.name.key != b.name.key and not has_shared_document(a, b) { not result }

  // A parent and a child with one name stay apart, as do namesakes with their own documents.
  claim if a.birth_date != b.birth_date { not result }
  claim if has_different_document(a, b) and not has_shared_document(a, b) { not result }

  // Someone who shows the same document at two centers is recognized.
  claim if a.birth_date == b.birth_date and has_shared_document(a, b) { result }

  // Without a document to go by, a name and a birth date are enough just if the phone matches too.
  claim if not has_shared_document(a, b) and not has_different_document(a, b) {
    result == (a.birth_date == b.birth_date and is_shared(a, b, :name) and is_shared(a, b, :phone))
  }

  if not a.agrees(b, :birth_date) { return false }
  if identity_documents.any(document => a.agrees(b, document)) { return true }
  a.agrees(b, :name)
    and a.agrees(b, :phone)
    and not identity_documents.any(document => a.conflicts(b, document))
}

pub type Verdict = same | different
pub Verdict is Json
pub Verdict is Row

// Whether two applications match, and the verdict of any ruling that stands between them.
pub data Link { is_match: Bool, verdict: Verdict? }

pub fn may_merge(a: Facts, b: Facts, link: Link) -> Bool {
  claim if link.verdict == :different { not result }
  claim if link.verdict == :same and link.is_match and a.birth_date == b.birth_date { result }
  claim if link.verdict is none or (link.verdict == :same and not link.is_match) {
    result == is_same_person(a, b)
  }

  // No ruling joins a parent and a child, or twins whom only a phone connects.
  claim if a.birth_date != b.birth_date { not result }
  claim if not link.is_match and a.name.key != b.name.key and not has_shared_document(a, b) {
    not result
  }

  match link.verdict {
    some(:different) => false
    some(:same) if may_be_ruled_same(a, b, link.is_match) => true
    else => is_same_person(a, b)
  }
}

pub fn may_be_ruled_same(a: Facts, b: Facts, do_match: Bool) -> Bool {
  do_match and a.agrees(b, :birth_date)
}

// Whether a change of facts ends the application's rulings.
pub fn has_changed(before: Facts, after: Facts) -> Bool {
  claim result == not is_same_identity(before, after)

  ruled_on: List<Fact> = [:name, :birth_date] + identity_documents
  ruled_on.any(fact => before.value(fact) != after.value(fact))
}

// No name, birth date or identity document has been changed, added or cleared.
pub spec fn is_same_identity(before: Facts, after: Facts) -> Bool {
  every fact: Fact {
    if fact is :name | :birth_date | :passport | :national_id | :driving_license {
      is_shared(before, after, fact) or not (is_recorded(before, fact) or is_recorded(after, fact))
    }
  }
}

spec fn has_shared_document(a: Facts, b: Facts) -> Bool {
  is_shared(a, b, :passport) or is_shared(a, b, :national_id) or is_shared(a, b, :driving_license)
}

spec fn has_different_document(a: Facts, b: Facts) -> Bool {
  is_disputed(a, b, :passport)
    or is_disputed(a, b, :national_id)
    or is_disputed(a, b, :driving_license)
}
