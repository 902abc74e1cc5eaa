// Finds the applications that may be one person's, and lets clerks merge them.
import error
import json { Json }
import sql { Row }
import server/db { Page, Tx }
import server/http
import server/verbs { Verbs }
import ./access { Clerk, Employee }
import ./api { Paging }
import ./dossiers { Dossier, Outcome }
import ./facts { Fact, Facts }
import ./identity
import ./merging { Choices }

pub fn add_routes(edit router: http.Router<Text>) {
  router.query("GET /applications/:id/duplicates", list_duplicates)
  router.change("POST /applications/:id/merge", merge)
}

data Candidate is Row { id: Int, version: Int, facts: json.AsText<Facts>, has_rejection: Bool }

data Duplicate is Json {
  id: Int,
  version: Int,
  is_same_person: Bool,
  agrees: List<Fact>,
  conflicts: List<Fact>,
  has_rejection: Bool,
}

fn list_duplicates(employee: Employee, edit tx: Tx, id: Int, paging: Paging) -> Page<Duplicate> {
  this = dossiers.load(edit tx, employee.reader, id)
  known = this.application.facts
  applications = access.applications(employee.reader)
  former_clues = access.former_clues(employee)

  // Both sides go by the clues of all their sources, so that a merge hides no duplicate, and by
  // their former clues, so that a change of facts hides no rejection.
  source_ids = this.source_ids()
  clues = tx.all<Text>("""
    select unnest(clues) from {applications} where id = any({source_ids})
    union select clue from {former_clues} where application_id = any({source_ids})
    """)

  // Without `array` and `offset 0`, Postgres reads the whole table, and not just its indexes. It
  // would also do that for a long list of clues, so each is looked up by itself.
  candidates: sql.Rows<Candidate> = """
    select other.id, other.version, other.facts, exists (
      select 1 from {applications} source
      join {access.rejections(employee.reader)} rejected on rejected.application_id = source.id
      where (source.id = other.id or source.merged_into = other.id) and rejected.resolved_at is null
    ) as has_rejection
    from {applications} other
    where other.id <> {this.id} and other.id = any(array(
      select coalesce(alike.merged_into, alike.id)
      from unnest((select {clues}::text[])) wanted (clue), lateral (
        select id, merged_into from {applications} where clues @> array[wanted.clue]
        union all
        select source.id, source.merged_into from {former_clues} former
        join {applications} source on source.id = former.application_id
        where former.clue = wanted.clue
        offset 0) alike))
    offset 0
    """
  found = tx.page<Candidate>(candidates, "id", paging.page())
  Page { items: found.items.map(candidate => candidate.compared_with(known)), next: found.next }
}

fn Candidate.compared_with(self, known: Facts) -> Duplicate {
  Duplicate {
    id: @id,
    version: @version,
    is_same_person: identity.is_same_person(known, @facts.value),
    agrees: Fact.all.filter(fact => known.agrees(@facts.value, fact)),
    conflicts: merging.conflicts(known, @facts.value),
    has_rejection: @has_rejection,
  }
}

// This bounds how many approvals and rejections one request has to load.
const max_sources = 100

// The versions are those that the clerk compared.
data MergeRequest is Json {
  version: Int,
  other: Int,
  other_version: Int,
  from_this: List<Fact> = [],
  from_other: List<Fact> = [],
}

fn merge(clerk: Clerk, edit tx: Tx, id: Int, request: MergeRequest) -> Outcome {
  // The clerk's choices are applied to the very versions that they compared.
  claim before Dossier.absorb(this, _, _, other, choices) {
    this.id == id
      and this.version == request.version
      and other.id == request.other
      and other.version == request.other_version
      and choices.from_this == request.from_this
      and choices.from_other == request.from_other
  }

  error.check(id != request.other, "it can't be merged with itself", code: "same_application")
  this = dossiers.load_unmerged(edit tx, clerk.reader, id)
  other = dossiers.load_unmerged(edit tx, clerk.reader, request.other)
  this.check_version(request.version)
  other.check_version(request.other_version)
  if this.sources.size + other.sources.size > max_sources {
    fail error.conflict("that would combine too many applications", code: "too_many_sources")
  }

  choices = Choices { from_this: request.from_this, from_other: request.from_other }
  this.absorb(edit tx, clerk, other, choices) catch merging.Refusal(refusal) {
    fail explain(refusal)
  }
}

fn explain(refusal: merging.Refusal) -> error.Error {
  match refusal {
    :not_same_person =>
      error.conflict("too little shows that these are one person", code: "not_same_person")
    :undecided(undecided) => error.with_field(
      error.conflict("list each fact that differs in from_this or from_other", code: "undecided"),
      undecided[0].name,
    )
  }
}
