// Finds the fewest checks that meet some needs, where any one of a need's checks meets it. One
// check may meet several needs, so choosing for each need in turn can give too many.
import ./checks { Check }
import ./facts { Fact, Facts }
import ./terms { depends_on, is_recorded }

pub type Need = List<Check>

pub spec fn meets(chosen: [Check], needs: [Need]) -> Bool {
  every need in needs {
    any check in need { chosen.has(check) }
  }
}

pub spec fn is_waiting(check: Check, known: Facts) -> Bool {
  any fact: Fact { depends_on(check, fact) and not is_recorded(known, fact) }
}

// Of the shortest lists, this prefers one whose facts are already `known`.
pub fn checks_for(needs: [Need], known: Facts) -> List<Check> {
  require needs.all(need => not need.is_empty())
  claim meets(result, needs)
  claim every other: List<Check> {
    if meets(other, needs) { result.size <= other.size }
  }

  claim every other: List<Check> {
    if meets(other, needs) and other.size == result.size {
      result.count(check => is_waiting(check, known))
        <= other.count(check => is_waiting(check, known))
    }
  }

  claim every check in result { needs.any(need => need.has(check)) }

  prove every other: List<Check> { Check.all.count(check => other.has(check)) <= other.size } by {
    pigeonhole(Check.all.filter(check => other.has(check)), check => check, other)
  }

  prove every other: List<Check> {
    Check.all.count(check => other.has(check) and is_waiting(check, known))
      <= other.count(check => is_waiting(check, known))
  } by {
    pigeonhole(
      Check.all.filter(check => other.has(check) and is_waiting(check, known)),
      check => check,
      other.filter(check => is_waiting(check, known)),
    )
  }

  search(needs, Check.all, known) else panic("all the checks together meet every need")
}

// Tries with and without each candidate. There are only a dozen, so that's at most 4,096 lists.
fn search(needs: [Need], candidates: [Check], known: Facts) -> List<Check>? {
  claim terminates
  claim if result is some(found) { meets(found, needs) }
  claim every other: List<Check> {
    if meets_from(other, candidates, needs) {
      result is some(found) and found.size <= candidates.count(check => other.has(check))
    }
  }

  claim every other: List<Check> {
    if meets_from(other, candidates, needs)
        and result is some(found)
        and found.size == candidates.count(check => other.has(check)) {
      found.count(check => is_waiting(check, known))
        <= candidates.count(check => other.has(check) and is_waiting(check, known))
    }
  }

  claim if result is some(found) {
    every check in found { needs.any(need => need.has(check)) }
  }

  if needs.is_empty() { return [] }
  check = try candidates.last()
  rest = candidates[..candidates.size - 1]

  // allow(deep-input): each level drops one candidate, and the first call has only Check.all.
  without_it = search(needs, rest, known)
  others = search(needs.filter(need => not need.has(check)), rest, known) else return without_it
  with_it = others + [check]
  if without_it is some(rival) and not is_better(with_it, rival, known) { rival } else { with_it }
}

spec fn meets_from(chosen: [Check], candidates: [Check], needs: [Need]) -> Bool {
  every need in needs {
    any check in need { chosen.has(check) and candidates.has(check) }
  }
}

fn is_better(list: [Check], rival: [Check], known: Facts) -> Bool {
  if list.size != rival.size { return list.size < rival.size }
  count_waiting(list, known) < count_waiting(rival, known)
}

fn count_waiting(list: [Check], known: Facts) -> Int {
  claim result == list.count(check => is_waiting(check, known))

  list.count(check => not check.missing_from(known).is_empty())
}
