// Which of an application's checks count. Only this module can make or change an Application.
import sql { Row }
import ./checks { Check }
import ./facts { Fact, Facts }
import ./terms { depends_on, is_shared }

// `seen` is the application's facts as they were when the reviewer approved it. In a merge, `id`
// tells one side's approval from a like one of the other's.
pub data Approval { id: Int, check: Check, seen: Facts }

pub data Rejection { id: Int, check: Check, reason: Text }
pub Rejection is Row { check as "kind" }

pub type Application {
  pub readonly facts: Facts,
  pub readonly approvals: List<Approval>,    // those that count
  pub readonly rejections: List<Rejection>,  // those that are unresolved
}
  // A check counts only while every fact that it relied on is unchanged.
  claim every approval in @approvals { is_unchanged(approval, @facts) }

  // No approval stands in for a rejection, even one from another center.
  claim every approval in @approvals { not is_rejected(approval.check, @rejections) }

pub spec fn is_unchanged(approval: Approval, now: Facts) -> Bool {
  every fact: Fact {
    if depends_on(approval.check, fact) { is_shared(now, approval.seen, fact) }
  }
}

pub spec fn is_rejected(check: Check, rejections: [Rejection]) -> Bool {
  any rejection in rejections { rejection.check == check }
}

pub spec fn is_approved(check: Check, applied: Application) -> Bool {
  any approval in applied.approvals {
    approval.check == check and is_unchanged(approval, applied.facts)
  }
}

// Keeps the approvals that count, and leaves out the rest.
pub fn Application.new(
  take now: Facts,
  approvals: [Approval],
  take rejections: List<Rejection>,
) -> Application {
  claim result.facts == now and result.rejections == rejections
  claim every approval in result.approvals { approvals.has(approval) }
  claim every approval in approvals {
    if is_unchanged(approval, now) and not is_rejected(approval.check, rejections) {
      result.approvals.has(approval)
    }
  }

  counting = approvals.filter(approval => approval.counts(now, rejections))
  Application { facts: now, approvals: counting, rejections }
}

fn Approval.counts(self, now: Facts, rejections: [Rejection]) -> Bool {
  claim result == (is_unchanged(self, now) and not is_rejected(@check, rejections))

  @check.relies_on.all(fact => now.agrees(@seen, fact))
    and not rejections.any(rejection => rejection.check == @check)
}

pub fn Application.with_facts(self, take now: Facts) -> Application {
  claim result.facts == now
  claim result.rejections == @rejections

  // Nobody repeats a check whose facts still match, and nobody gains one.
  claim every approval in @approvals {
    if is_unchanged(approval, now) { result.approvals.has(approval) }
  }

  claim every approval in result.approvals { @approvals.has(approval) }

  Application(now, @approvals, @rejections)
}

pub fn Application.with_rejection(self, take rejection: Rejection) -> Application {
  claim result.rejections == @rejections + [rejection]
  claim every approval in @approvals {
    if approval.check != rejection.check { result.approvals.has(approval) }
  }

  Application(@facts, @approvals, @rejections + [rejection])
}

pub fn Application.has_passed(self, check: Check) -> Bool {
  claim result == is_approved(check, self)

  @approvals.any(approval => approval.check == check)
}

pub fn Application.has_rejection(self, check: Check) -> Bool {
  claim result == is_rejected(check, @rejections)

  @rejections.any(rejection => rejection.check == check)
}

pub fn Application.passed(self) -> List<Check> {
  claim every check: Check { result.has(check) == is_approved(check, self) }

  Check.all.filter(check => @has_passed(check))
}

pub fn Application.reopened_since(self, earlier: [Application]) -> List<Check> {
  claim every check: Check {
    result.has(check)
      == (not is_approved(check, self) and any each in earlier { is_approved(check, each) })
  }

  Check.all.filter(check => not @has_passed(check) and earlier.any(each => each.has_passed(check)))
}
