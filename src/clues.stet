// A clue is a short text that an application is found by. Two that share one are worth comparing,
// and that's all that it shows. There are five kinds:
//
//   Name and birth date      born 1990-05-17 ann lee
//   Identity document        passport P1 pt
//   Number and birth date    P1 passport 1990-05-17
//   Phone                    phone +351910000001       This alone makes no match.
//   Ruling of `same`         ruling 7                  Only that ruling's two sides have it.
//
// An application goes by the clues of all its forms, which are kept in four places:
// - Those of today's facts are in its own form's `clues`, until the facts change.
// - Those that both sides of a merge had are in the `clues` of the form that was merged away, for
//   good.
// - One that it lost while it was rejected is in `former_clue`, and counts until every rejection
//   that it had at the time is resolved.
// - A ruling's is worked out from that ruling's row, for good, even once the ruling has ended.
//
// Clues are stored as they're spelled here, so a change to a spelling needs a migration.
import sql { Row }
import time { Date }
import server/db { Tx }
import ./access { Clerk, Reader }
import ./application { Rejection }
import ./facts { Document, Fact, Facts }
import ./forms
import ./identity { identity_documents, is_same_person }

// ## Spelling them

pub fn from_facts(known: Facts) -> List<Text> {
  claim birth_clue(known.birth_date, known.name.key) returns _
  claim result.has(birth_clue(known.birth_date, known.name.key))
  claim every document in identity_documents {
    if known.value(document) is some(:document(issuer, number)) {
      document_clue(document, issuer, number) returns _
        and result.has(document_clue(document, issuer, number))
        and number_clue(known.birth_date, document, number) returns _
        and result.has(number_clue(known.birth_date, document, number))
    }
  }

  var found: List<Text> = [birth_clue(known.birth_date, known.name.key)]
  if known.phone is some(phone) { found.push("{phone_prefix}{phone}") }
  for document in identity_documents {
    if known.value(document) is some(:document(issuer, number)) {
      found.push(document_clue(document, issuer, number))
      found.push(number_clue(known.birth_date, document, number))
    }
  }

  found
}

pub const phone_prefix: Str = "phone "

pub fn is_phone_clue(clue: Str) -> Bool { clue.starts_with(phone_prefix) }

pub fn is_match(shared_clues: [Text]) -> Bool { shared_clues.any(clue => not is_phone_clue(clue)) }

fn birth_clue(born: Date, name: Str) -> Text { "born {born} {name}" }

fn document_clue(document: Fact, issuer: Str, number: Str) -> Text {
  "{document.name} {number} {issuer}"
}

// This leaves out the issuer, which clerks spell in many ways. Two issuers may use one number, so
// it has the birth date instead. The number comes first, since otherwise this would be spelled like
// the `document_clue` of an issuer that was typed as a date.
fn number_clue(born: Date, document: Fact, number: Str) -> Text {
  "{number} {document.name} {born}"
}

// So whoever may be merged with an applicant can be found among their duplicates.
pub proof fn same_person_shares_a_clue(a: Facts, b: Facts) {
  claim if is_same_person(a, b) and from_facts(a) returns ours and from_facts(b) returns theirs {
    any clue in ours { theirs.has(clue) }
  }
}

// However a clerk spells the issuer or the name, whoever shows the same document again is found.
pub proof fn same_number_shares_a_clue(a: Facts, b: Facts) {
  claim if a.birth_date == b.birth_date
      and has_shared_number(a, b)
      and from_facts(a) returns ours
      and from_facts(b) returns theirs {
    any clue in ours { theirs.has(clue) }
  }
}

spec fn has_shared_number(a: Facts, b: Facts) -> Bool {
  is_same_number(a.passport, b.passport)
    or is_same_number(a.national_id, b.national_id)
    or is_same_number(a.driving_license, b.driving_license)
}

spec fn is_same_number(a: Document?, b: Document?) -> Bool {
  a is some(one) and b is some(other) and one.number == other.number
}

// ## Keeping them

// Call this before the merged facts are saved. The form that's merged away is never given new
// facts, so its `clues` can keep both sides' for good, including those of facts that weren't
// chosen.
pub fn keep_through_merge(edit tx: Tx, clerk: Clerk, id: Int, merged_id: Int) {
  applications = access.applications_to_change(clerk)
  both = tx.all<Text>("select unnest(clues) from {applications} where id in ({id}, {merged_id})")
  tx.must_change("update {applications} set clues = {both}::text[] where id = {merged_id}")
}

// Call this before the stored clues are replaced by `next`, so that no change hides a rejection
// from a duplicate. A later rejection doesn't keep these, nor does one that a merge brings in.
pub fn keep_while_rejected(
  edit tx: Tx,
  clerk: Clerk,
  id: Int,
  rejections: [Rejection],
  next: [Text],
) {
  if rejections.is_empty() { return }
  rejection_ids = rejections.map(rejection => rejection.id)
  tx.execute("""
    insert into {access.former_clues_to_add(clerk)} (application_id, clue, rejection_ids)
    select own.id, lost, {rejection_ids}::bigint[]
    from {access.applications(clerk.reader)} own, unnest(own.clues) lost
    where own.id = {id} and lost <> all({next}::text[])
    """)
}

// ## Reading them

data FormClue is Row { form_id: Int, clue: Text }

// Those that a rejection or a ruling keeps. A former clue's rejections are looked up one at a time,
// since with a join Postgres may compare each clue with every rejection. The index `ruling_by_clue`
// has the same spelling of a ruling's clue.
fn lasting(reader: Reader) -> sql.Rows<FormClue> {
  same = access.rulings(reader).where("verdict = 'same'")
  """
    select former.application_id as form_id, former.clue from {access.former_clues(reader)} former
    where exists (
      select 1 from unnest(former.rejection_ids) kept (id) where (
        select rejected.resolved_at is null from {access.rejections(reader)} rejected
        where rejected.id = kept.id))
    union all select application_id, 'ruling ' || id::text from {same}
    union all select other, 'ruling ' || id::text from {same}
    """
}

// All that the unmerged application `id` goes by.
pub fn load(edit tx: Tx, reader: Reader, id: Int) -> List<Text> {
  load_for_forms(edit tx, reader, forms.of(reader, id))
}

// An applicant's reader reaches no ruling, and so would miss those clues. This lets
// `matches.is_held` find the forms with theirs, and the clues with another.
pub fn load_for_forms(
  edit tx: Tx,
  reader: Reader,
  own_forms: sql.Rows<access.Applications>,
) -> List<Text> {
  tx.all<Text>("""
    select unnest(clues) from {own_forms}
    union
    select clue from {lasting(reader)} lasting
    where form_id = any(array(select form.id from {own_forms} form))
    """)
}

// An unmerged application, and a clue that it goes by. The three functions below may repeat one.
// Each is written for its own use, since Postgres has no one plan that's quick for all three.
pub data Known { id: Int, clue: Text }
pub Known is Row

// For reading every application's.
pub fn all(reader: Reader) -> sql.Rows<Known> {
  """
    select form.part_of as id, unnest(form.clues) collate "C" as clue from {forms.all(reader)} form
    union all
    select form.part_of, lasting.clue from {lasting(reader)} lasting
    join {forms.all(reader)} form on form.id = lasting.form_id
    """
}

// For a statement that looks up the clues of each application that it finds.
pub fn by_application(reader: Reader) -> sql.Rows<Known> {
  """
    select form.part_of as id, unnest(form.clues || array(
      select lasting.clue from {lasting(reader)} lasting where lasting.form_id = form.id)) as clue
    from {forms.by_application(reader)} form
    """
}

// For finding who has any of these clues. Without `offset 0`, Postgres reads whole tables, and not
// just their indexes. It would also do that for a long list, so each is looked up by itself.
pub fn look_up(reader: Reader, wanted: [Text]) -> sql.Rows<Known> {
  all_forms = forms.all(reader)
  """
    select found.id, wanted.clue from unnest((select {wanted}::text[])) wanted (clue), lateral (
      select form.part_of as id from {all_forms} form where form.clues @> array[wanted.clue]
      union all
      select form.part_of from {lasting(reader)} lasting
      join {all_forms} form on form.id = lasting.form_id
      where lasting.clue = wanted.clue
      offset 0) found
    """
}
