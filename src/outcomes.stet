// The reply to a change of facts or a merge.
import json { Json }
import ./application { Application, is_approved }
import ./checks { Check }

// What a clerk's change did to the checks that counted before it, and the matches it left open.
pub data Outcome {
  id: Int,
  version: Int,
  kept: List<Check>,
  reopened: List<Check>,
  open_matches: Int,
}

pub Outcome is Json

pub fn Outcome.new(
  id: Int,
  version: Int,
  earlier: [Application],
  now: Application,
  open_matches: Int,
) -> Outcome {
  proved require every approval in now.approvals {
    earlier.any(each => each.approvals.has(approval))
  }

  claim result.describes(earlier, now)

  Outcome { id, version, kept: now.passed(), reopened: now.reopened_since(earlier), open_matches }
}

// Each check that counted in one of `earlier` is in one of the two lists, and no other check is.
pub spec fn Outcome.describes(self, earlier: [Application], now: Application) -> Bool {
  every check: Check {
    counted = any each in earlier { is_approved(check, each) }
    @kept.has(check) == is_approved(check, now)
      and @reopened.has(check) == (counted and not is_approved(check, now))
      and (counted or not @kept.has(check))
  }
}
