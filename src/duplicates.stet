// Clerks merge one person's applications.
import error
import json { Json }
import server/db { Tx }
import server/http
import server/verbs { Verbs }
import ./access { Clerk }
import ./dossiers { Outcome }
import ./facts { Fact }
import ./merging { Choices }

pub fn add_routes(edit router: http.Router<Text>) {
  router.change("POST /applications/:id/merge", merge)
}

// This bounds how many approvals and rejections one request has to load.
const max_sources = 100

// The versions are those that the clerk compared.
data MergeRequest is Json {
  version: Int,
  other: Int,
  other_version: Int,
  from_this: List<Fact> = [],
  from_other: List<Fact> = [],
}

fn merge(clerk: Clerk, edit tx: Tx, id: Int, request: MergeRequest) -> Outcome {
  error.check(id != request.other, "it can't be merged with itself", code: "same_application")
  this = dossiers.load_unmerged(edit tx, clerk.employee, id)
  other = dossiers.load_unmerged(edit tx, clerk.employee, request.other)
  this.check_version(request.version)
  other.check_version(request.other_version)
  if this.sources.size + other.sources.size > max_sources {
    fail error.conflict("that would combine too many applications", code: "too_many_sources")
  }

  choices = Choices { from_this: request.from_this, from_other: request.from_other }
  merged = merging.merge(this.application, other.application, choices) catch refusal {
    fail explain(refusal)
  }

  this.absorb(edit tx, clerk, other, merged)
}

fn explain(refusal: merging.Refusal) -> error.Error {
  match refusal {
    :not_same_person =>
      error.conflict("too little shows that these are one person", code: "not_same_person")
    :undecided(undecided) => error.with_field(
      error.conflict("list each fact that differs in from_this or from_other", code: "undecided"),
      undecided[0].name,
    )
  }
}
