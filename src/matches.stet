// Finds the applications that share a clue. Those are duplicates, and they match unless all that
// they share is a phone. A match is open unless the two are ruled different. Neither matches nor
// holds are stored, so they follow every change at once.
import sql { Row }
import server/db { Tx }
import server/row
import ./access { Employee, OwnClue, Reader }
import ./forms
import ./identity { Link, Verdict }

// The clues that outlast a change of facts, so that none hides a rejection.
fn lasting_clues(reader: Reader) -> sql.Rows<OwnClue> {
  """
    select application_id, clue from {access.former_clues(reader)}
    union all select application_id, clue from {access.ruling_clues(reader)} ruled
    """
}

// An application goes by the clues of all its forms, so that a merge hides no duplicate.
pub fn clues_of(edit tx: Tx, reader: Reader, id: Int) -> List<Text> {
  own_forms = forms.of(reader, id)
  tx.all<Text>("""
    select unnest(clues) from {own_forms}
    union
    select clue from {lasting_clues(reader)} lasting
    where application_id = any(array(select form.id from {own_forms} form))
    """)
}

pub fn shared_clues(edit tx: Tx, reader: Reader, id: Int, other: Int) -> List<Text> {
  theirs = Set.of(clues_of(edit tx, reader, other))
  clues_of(edit tx, reader, id).filter(clue => theirs.has(clue))
}

pub fn link_between(edit tx: Tx, reader: Reader, id: Int, other: Int) -> Link {
  is_match = identity.is_match(shared_clues(edit tx, reader, id, other))
  verdict = tx.one<Verdict>(
    "select verdict from {standing_rulings(reader)} ruled where id = {id} and other = {other}"
  )

  Link { is_match, verdict }
}

data Standing is Row { id: Int, other: Int, verdict: Verdict }

// Each is here twice, as seen from either side.
fn standing_rulings(reader: Reader) -> sql.Rows<Standing> {
  rulings = access.rulings(reader).where("ended_at is null")
  """
    select application_id as id, other, verdict from {rulings}
    union all select other, application_id, verdict from {rulings}
    """
}

pub data Alike { id: Int, is_match: Bool, verdict: Verdict?, has_rejection: Bool }
pub Alike is Row

// The duplicates of the unmerged application `id`, which has these clues.
pub fn duplicates(reader: Reader, id: Int, clues: [Text]) -> sql.Rows<Alike> {
  // Without `offset 0`, Postgres reads whole tables, and not just their indexes. It would also do
  // that for a long list of clues, so each is looked up by itself.
  """
    select other.id, other.is_match, (
      select ruled.verdict from {standing_rulings(reader)} ruled
      where ruled.id = {id} and ruled.other = other.id
    ) as verdict, exists (
      select 1 from {forms.by_application(reader)} form where form.part_of = other.id and exists (
        select 1 from {access.rejections(reader)} rejected
        where rejected.application_id = form.id and rejected.resolved_at is null offset 0)
    ) as has_rejection
    from (
      select alike.part_of as id,
        bool_or(not starts_with(wanted.clue, {identity.phone_prefix})) is true as is_match
      from unnest((select {clues}::text[])) wanted (clue), lateral (
        select form.part_of from {forms.all(reader)} form where form.clues @> array[wanted.clue]
        union all
        select form.part_of from {lasting_clues(reader)} lasting
        join {forms.all(reader)} form on form.id = lasting.application_id
        where lasting.clue = wanted.clue
        offset 0) alike
      group by 1) other
    where other.id <> {id}
    """
}

// Phones aren't even looked up, since a center's own may be on any number of applications.
fn open_matches(reader: Reader, id: Int, clues: [Text]) -> sql.Rows<Alike> {
  duplicates(reader, id, clues.filter(clue => not identity.is_phone_clue(clue)))
    .where("verdict is distinct from 'different'")
}

pub fn count_open(edit tx: Tx, reader: Reader, id: Int, clues: [Text]) -> Int {
  row.required(tx.one<Int>("select count(*) from {open_matches(reader, id, clues)} other"))
}

// This is all that an applicant may learn about other applications. Their own `reader` finds the
// clues, so they can't ask it about anyone else.
pub fn is_held(edit tx: Tx, reader: Reader, id: Int) -> Bool {
  others = open_matches(access.reader_for_holds(), id, clues_of(edit tx, reader, id))
  row.required(
    tx.one<Bool>("select exists (select 1 from {others} other where other.has_rejection)")
  )
}

// Whether any open match will do, or only one that holds the application.
pub type Kind = open | held

pub data Matched { id: Int }
pub Matched is Row

// Every unmerged application that has such a match, perhaps more than once. Looking each one up
// would be too slow, and so would pairing up all who share a clue. So this counts the others who
// have each of its clues, and leaves a clue out if just that many have been ruled different.
pub fn all_with(employee: Employee, kind: Kind) -> sql.Rows<Matched> {
  reader = employee.reader
  """
    with rejected as (
      select distinct form.part_of as id from {forms.all(reader)} form
      join {access.rejections(reader)} made on made.application_id = form.id
      where made.resolved_at is null
    ), known as (
      select unnest(clues) collate "C" as clue, part_of as id from {forms.all(reader)} form
      union all
      select lasting.clue, form.part_of
      from {lasting_clues(reader)} lasting
      join {forms.all(reader)} form on form.id = lasting.application_id
    ), counted as (
      select clue, id, sum(counts) over (partition by clue) - counts as others
      from (
        select clue, id, ({kind == :open} or id in (select id from rejected))::int as counts
        from known where not starts_with(clue, {identity.phone_prefix}) group by clue, id) holder
    )
    select id from (
      select clue, id, others from counted where others > 0
      except
      select theirs.clue, ruled.id, count(*) from {standing_rulings(reader)} ruled, lateral (
        select distinct unnest(form.clues || array(
          select lasting.clue from {lasting_clues(reader)} lasting
          where lasting.application_id = form.id)) as clue
        from {forms.by_application(reader)} form where form.part_of = ruled.other) theirs
      where ruled.verdict = 'different'
        and ({kind == :open} or ruled.other in (select id from rejected))
      group by 1, 2) unsettled
    """
}
