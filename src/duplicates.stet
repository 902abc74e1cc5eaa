// Finds the applications that may be one person's, and lets clerks merge them.
import error
import json { Json }
import sql { Row }
import server/db { Page, Tx }
import server/http
import server/verbs { Verbs }
import ./access { Clerk, Employee }
import ./api { Paging }
import ./changes
import ./clues
import ./dossiers { Seen }
import ./facts { Fact, Facts }
import ./identity { Link, Verdict }
import ./matches
import ./merging { Choices }
import ./outcomes { Outcome }

pub fn add_routes(edit router: http.Router<Text>) {
  router.query("GET /applications/:id/duplicates", list_duplicates)
  router.change("POST /applications/:id/merge", merge)
}

data Candidate is Row {
  id: Int,
  version: Int,
  facts: json.AsText<Facts>,
  is_match: Bool,
  verdict: Verdict?,
  has_rejection: Bool,
}

data Duplicate is Json {
  id: Int,
  version: Int,
  is_same_person: Bool,
  agrees: List<Fact>,
  conflicts: List<Fact>,
  has_rejection: Bool,
  phone_only: Bool,
  verdict: Verdict?,
}

fn list_duplicates(employee: Employee, edit tx: Tx, id: Int, paging: Paging) -> Page<Duplicate> {
  this = dossiers.load(edit tx, employee.reader, id)
  known = this.application.facts
  own_clues = clues.load(edit tx, employee.reader, this.id)

  // Without `offset 0`, Postgres may read the whole table.
  candidates: sql.Rows<Candidate> = """
    select alike.*, other.* from {matches.duplicates(employee.reader, this.id, own_clues)} alike,
      lateral (
        select stored.version, stored.facts from {access.applications(employee.reader)} stored
        where stored.id = alike.id offset 0) other
    """
  found = tx.page<Candidate>(candidates, "id", paging.page())
  Page { items: found.items.map(candidate => candidate.compared_with(known)), next: found.next }
}

fn Candidate.compared_with(self, known: Facts) -> Duplicate {
  link = Link { is_match: @is_match, verdict: @verdict }
  Duplicate {
    id: @id,
    version: @version,
    is_same_person: identity.may_merge(known, @facts.value, link),
    agrees: Fact.all.filter(fact => known.agrees(@facts.value, fact)),
    conflicts: merging.conflicts(known, @facts.value),
    has_rejection: @has_rejection,
    phone_only: not @is_match,
    verdict: @verdict,
  }
}

// This bounds how many forms and rejections one request has to load.
const max_forms = 100

// The versions are those that the clerk compared.
data MergeRequest is Json {
  version: Int,
  other: Int,
  other_version: Int,
  from_this: List<Fact> = [],
  from_other: List<Fact> = [],
}

fn merge(clerk: Clerk, edit tx: Tx, id: Int, request: MergeRequest) -> Outcome {
  // The clerk's choices are applied to the very versions that they compared.
  claim before changes.absorb(_, _, this, other, choices) {
    this.id == id
      and this.version == request.version
      and other.id == request.other
      and other.version == request.other_version
      and choices.from_this == request.from_this
      and choices.from_other == request.from_other
  }

  // So a decision that was made before the merge is refused after it.
  claim if succeeds { result.version == request.version + 1 }

  error.check(id != request.other, "it can't be merged with itself", code: "same_application")
  (this, other) = dossiers.load_pair(
    edit tx,
    clerk.reader,
    Seen { id, version: request.version },
    Seen { id: request.other, version: request.other_version },
  )

  if this.forms.size + other.forms.size > max_forms {
    fail error.conflict("that would combine too many applications", code: "too_many_sources")
  }

  choices = Choices { from_this: request.from_this, from_other: request.from_other }
  changes.absorb(edit tx, clerk, this, other, choices) catch merging.Refusal(refusal) {
    fail explain(refusal)
  }
}

fn explain(refusal: merging.Refusal) -> error.Error {
  match refusal {
    :not_same_person =>
      error.conflict("too little shows that these are one person", code: "not_same_person")
    :undecided(undecided) => error.with_field(
      error.conflict("list each fact that differs in from_this or from_other", code: "undecided"),
      undecided[0].name,
    )
  }
}
