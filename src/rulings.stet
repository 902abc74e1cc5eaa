// Reviewers rule on whether two duplicates are one person. Every ruling is kept, even once it ends.
import error
import json { Json }
import sql { Row }
import server/db { Page, Tx }
import server/http { Created }
import server/verbs { Verbs }
import ./access { Employee, Reviewer }
import ./api { Added, Explanation, Paging }
import ./clues
import ./decisions
import ./dossiers { Seen }
import ./identity { Verdict }
import ./matches

pub fn add_routes(edit router: http.Router<Text>) {
  router.change("POST /applications/:id/rulings", rule)
  router.query("GET /applications/:id/rulings", list_rulings)
}

// The versions are those that the reviewer compared.
data NewRuling is Json {
  version: Int,
  other: Int,
  other_version: Int,
  verdict: Verdict,
  reason: Explanation,
}

fn rule(reviewer: Reviewer, edit tx: Tx, id: Int, new: NewRuling) -> Created<Added> {
  // What's saved is the reviewer's verdict, on the very versions that they compared.
  claim before decisions.rule(_, _, this, other, verdict, _) {
    this.id == id
      and this.version == new.version
      and other.id == new.other
      and other.version == new.other_version
      and verdict == new.verdict
  }

  // Nobody is ruled to be someone with another birth date, or with whom they only share a phone.
  claim before decisions.rule(_, _, this, other, verdict, _) {
    verdict == :different or any matches.shared_clues(_, _, this_id, other_id) returned found {
      this_id == this.id
        and other_id == other.id
        and this.application.facts.birth_date == other.application.facts.birth_date
        and any clue in found { not clues.is_phone_clue(clue) }
    }
  }

  error.check(id != new.other, "it can't be compared with itself", code: "same_application")
  (this, other) = dossiers.load_pair(
    edit tx,
    reviewer.reader,
    Seen { id, version: new.version },
    Seen { id: new.other, version: new.other_version },
  )

  in_common = matches.shared_clues(edit tx, reviewer.reader, this.id, other.id)
  if in_common.is_empty() {
    fail error.conflict("these don't list each other as duplicates", code: "not_duplicates")
  }

  (ours, theirs) = (this.application.facts, other.application.facts)
  if new.verdict == :same
      and not identity.may_be_ruled_same(ours, theirs, clues.is_match(in_common)) {
    fail error.conflict("these have to match, and have one birth date", code: "not_same_person")
  }

  Created(Added { id: decisions.rule(edit tx, reviewer, this, other, new.verdict, new.reason) })
}

data PastRuling is Json, Row {
  id: Int,
  application_id: Int,
  other: Int,
  verdict: Verdict,
  reason: Text,
  ruled_by: Int,
  ruled_at: Moment,
  ended_at: Moment?,
}

fn list_rulings(employee: Employee, edit tx: Tx, id: Int, paging: Paging) -> Page<PastRuling> {
  ids = dossiers.load(edit tx, employee.reader, id).form_ids()
  rows = access.rulings(employee.reader).where("application_id = any({ids}) or other = any({ids})")
  tx.page<PastRuling>(rows, "id", paging.page())
}
