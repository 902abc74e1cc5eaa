// Finds the applications that share a clue. Those are duplicates, and they match unless all that
// they share is a phone. A match is open unless the two are ruled different. Neither matches nor
// holds are stored, so they follow every change at once.
import sql { Row }
import server/db { Tx }
import server/row
import ./access { Employee, Reader }
import ./clues
import ./forms
import ./identity { Link, Verdict }

pub fn shared_clues(edit tx: Tx, reader: Reader, id: Int, other: Int) -> List<Text> {
  theirs = Set.of(clues.load(edit tx, reader, other))
  clues.load(edit tx, reader, id).filter(clue => theirs.has(clue))
}

pub fn link_between(edit tx: Tx, reader: Reader, id: Int, other: Int) -> Link {
  is_match = clues.is_match(shared_clues(edit tx, reader, id, other))
  verdict = tx.one<Verdict>(
    "select verdict from {standing_rulings(reader)} ruled where id = {id} and other = {other}"
  )

  Link { is_match, verdict }
}

data Standing is Row { id: Int, other: Int, verdict: Verdict }

// Each is here twice, as seen from either side.
fn standing_rulings(reader: Reader) -> sql.Rows<Standing> {
  rulings = access.rulings(reader).where("ended_at is null")
  """
    select application_id as id, other, verdict from {rulings}
    union all select other, application_id, verdict from {rulings}
    """
}

pub data Alike { id: Int, is_match: Bool, verdict: Verdict?, has_rejection: Bool }
pub Alike is Row

// The duplicates of the unmerged application `id`, which has `own_clues`.
pub fn duplicates(reader: Reader, id: Int, own_clues: [Text]) -> sql.Rows<Alike> {
  // Without `offset 0`, Postgres reads every rejection, and not just their index.
  """
    select other.id, other.is_match, (
      select ruled.verdict from {standing_rulings(reader)} ruled
      where ruled.id = {id} and ruled.other = other.id
    ) as verdict, exists (
      select 1 from {forms.by_application(reader)} form where form.part_of = other.id and exists (
        select 1 from {access.rejections(reader)} rejected
        where rejected.application_id = form.id and rejected.resolved_at is null offset 0)
    ) as has_rejection
    from (
      select alike.id,
        bool_or(not starts_with(alike.clue, {clues.phone_prefix})) is true as is_match
      from {clues.look_up(reader, own_clues)} alike group by 1) other
    where other.id <> {id}
    """
}

// Phones aren't even looked up, since a center's own may be on any number of applications.
fn open_matches(reader: Reader, id: Int, own_clues: [Text]) -> sql.Rows<Alike> {
  duplicates(reader, id, own_clues.filter(clue => not clues.is_phone_clue(clue)))
    .where("verdict is distinct from 'different'")
}

pub fn count_open(edit tx: Tx, reader: Reader, id: Int, own_clues: [Text]) -> Int {
  row.required(tx.one<Int>("select count(*) from {open_matches(reader, id, own_clues)} other"))
}

// This is all that an applicant may learn about other applications. Their own `reader` finds the
// forms, so they can't ask it about anyone else.
pub fn is_held(edit tx: Tx, reader: Reader, id: Int) -> Bool {
  for_holds = access.reader_for_holds()
  own_clues = clues.load_for_forms(edit tx, for_holds, forms.of(reader, id))
  others = open_matches(for_holds, id, own_clues)
  row.required(
    tx.one<Bool>("select exists (select 1 from {others} other where other.has_rejection)")
  )
}

// Whether any open match will do, or only one that holds the application.
pub type Kind = open | held

pub data Matched { id: Int }
pub Matched is Row

// Every unmerged application that has such a match, perhaps more than once. Looking each one up
// would be too slow, and so would pairing up all who share a clue. So this counts the others who
// have each of its clues, and leaves a clue out if just that many have been ruled different.
pub fn all_with(employee: Employee, kind: Kind) -> sql.Rows<Matched> {
  reader = employee.reader
  """
    with rejected as (
      select distinct form.part_of as id from {forms.all(reader)} form
      join {access.rejections(reader)} made on made.application_id = form.id
      where made.resolved_at is null
    ), counted as (
      select clue, id, sum(counts) over (partition by clue) - counts as others
      from (
        select clue, id, ({kind == :open} or id in (select id from rejected))::int as counts
        from {clues.all(reader)} known
        where not starts_with(clue, {clues.phone_prefix}) group by clue, id) holder
    )
    select id from (
      select clue, id, others from counted where others > 0
      except
      select theirs.clue, ruled.id, count(*) from {standing_rulings(reader)} ruled, lateral (
        select distinct known.clue from {clues.by_application(reader)} known
        where known.id = ruled.other) theirs
      where ruled.verdict = 'different'
        and ({kind == :open} or ruled.other in (select id from rejected))
      group by 1, 2) unsettled
    """
}
