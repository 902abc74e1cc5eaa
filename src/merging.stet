// Combines the facts, checks and rejections of two of one person's applications. Their forms keep
// their own dates, as dates.stet says.
import ./application { Application, is_rejected, is_unchanged }
import ./facts { Fact, Facts }
import ./identity { Link, may_merge }
import ./terms { depends_on, is_disputed, is_recorded, is_shared }

// Which application is right about each fact that they disagree on. A clerk has to say, since a
// wrong guess would reopen checks for good. They may also choose a side that's blank.
pub data Choices { from_this: List<Fact> = [], from_other: List<Fact> = [] }

pub type Refusal = not_same_person | undecided(List<Fact>)

pub fn merge(this: Application, other: Application, choices: Choices, link: Link) -> Application {
  claim succeeds
    == (may_merge(this.facts, other.facts, link) and every fact: Fact {
      if is_disputed(this.facts, other.facts, fact) {
        choices.from_this.has(fact) != choices.from_other.has(fact)
      } else if is_recorded(this.facts, fact) != is_recorded(other.facts, fact) {
        not (choices.from_this.has(fact) and choices.from_other.has(fact))
      }
    })

  // Where they disagree, the merged fact is the one that the clerk chose.
  claim every fact: Fact {
    if succeeds and is_disputed(this.facts, other.facts, fact) {
      is_shared(result.facts, this.facts, fact) == choices.from_this.has(fact)
        and is_shared(result.facts, other.facts, fact) == choices.from_other.has(fact)
    }
  }

  // A fact is blank just if neither has it, or the clerk chose a side that hasn't.
  claim every fact: Fact {
    if succeeds {
      (in_this, in_other) = (is_recorded(this.facts, fact), is_recorded(other.facts, fact))
      (not is_recorded(result.facts, fact))
        == ((not in_this and not in_other)
          or (not in_this and choices.from_this.has(fact))
          or (not in_other and choices.from_other.has(fact)))
    }
  }

  // Where they don't disagree, no fact is altered.
  claim every fact: Fact {
    if succeeds
        and is_recorded(result.facts, fact)
        and not is_disputed(this.facts, other.facts, fact) {
      is_shared(result.facts, this.facts, fact) == is_recorded(this.facts, fact)
        and is_shared(result.facts, other.facts, fact) == is_recorded(other.facts, fact)
    }
  }

  // A fact is lost only where the clerk chose against it, and no check that relied on it counts.
  claim every fact: Fact {
    if succeeds and is_lost(fact, this, result) {
      choices.from_other.has(fact)
        and not choices.from_this.has(fact)
        and has_reopened(fact, this, result)
    }
  }

  claim every fact: Fact {
    if succeeds and is_lost(fact, other, result) {
      choices.from_this.has(fact)
        and not choices.from_other.has(fact)
        and has_reopened(fact, other, result)
    }
  }

  // No unresolved rejection is lost.
  claim if succeeds { result.rejections == this.rejections + other.rejections }

  // A check from either is kept if its facts still match and neither has rejected it.
  claim if succeeds {
    every approval in this.approvals + other.approvals {
      result.approvals.has(approval)
        == (is_unchanged(approval, result.facts)
          and not is_rejected(approval.check, result.rejections))
    }
  }

  claim if succeeds {
    every approval in result.approvals {
      this.approvals.has(approval) or other.approvals.has(approval)
    }
  }

  if not may_merge(this.facts, other.facts, link) { fail Refusal.not_same_person }
  undecided = Fact.all.filter(fact => not choices.decides(fact, this.facts, other.facts))
  if not undecided.is_empty() { fail Refusal.undecided(undecided) }

  Application(
    combine(this.facts, other.facts, choices),
    this.approvals + other.approvals,
    this.rejections + other.rejections,
  )
}

spec fn is_lost(fact: Fact, side: Application, merged: Application) -> Bool {
  is_recorded(side.facts, fact) and not is_shared(merged.facts, side.facts, fact)
}

spec fn has_reopened(fact: Fact, side: Application, merged: Application) -> Bool {
  every approval in side.approvals {
    if depends_on(approval.check, fact) { not merged.approvals.has(approval) }
  }
}

pub fn conflicts(this: Facts, other: Facts) -> List<Fact> {
  claim every fact: Fact { result.has(fact) == is_disputed(this, other, fact) }

  Fact.all.filter(fact => this.conflicts(other, fact))
}

fn Choices.decides(self, fact: Fact, this: Facts, other: Facts) -> Bool {
  if @from_this.has(fact) != @from_other.has(fact) { return true }
  if this.conflicts(other, fact) { return false }
  not @from_this.has(fact) or this.has(fact) == other.has(fact)
}

// The other fills in a blank, unless the clerk chose that blank.
fn Choices.takes_other(self, fact: Fact, this: Facts, other: Facts) -> Bool {
  if this.agrees(other, fact) { return false }
  @from_other.has(fact) or (not this.has(fact) and not @from_this.has(fact))
}

fn combine(this: Facts, other: Facts, choices: Choices) -> Facts {
  claim every fact: Fact {
    if choices.takes_other(fact, this, other) {
      is_recorded(result, fact) == is_recorded(other, fact)
        and is_shared(result, other, fact) == is_recorded(other, fact)
        and is_shared(result, this, fact) == is_shared(this, other, fact)
    } else {
      is_recorded(result, fact) == is_recorded(this, fact)
        and is_shared(result, this, fact) == is_recorded(this, fact)
        and is_shared(result, other, fact) == is_shared(this, other, fact)
    }
  }

  from_other = Fact.all.filter(fact => choices.takes_other(fact, this, other))
  Facts {
    name: if from_other.has(:name) { other.name } else { this.name },
    birth_date: if from_other.has(:birth_date) { other.birth_date } else { this.birth_date },
    city: if from_other.has(:city) { other.city } else { this.city },
    phone: if from_other.has(:phone) { other.phone } else { this.phone },
    address: if from_other.has(:address) { other.address } else { this.address },
    vehicle: if from_other.has(:vehicle) { other.vehicle } else { this.vehicle },
    passport: if from_other.has(:passport) { other.passport } else { this.passport },
    national_id: if from_other.has(:national_id) { other.national_id } else { this.national_id },
    driving_license: if from_other.has(:driving_license) {
      other.driving_license
    } else {
      this.driving_license
    },
    work_permit: if from_other.has(:work_permit) { other.work_permit } else { this.work_permit },
    registration: if from_other.has(:registration) {
      other.registration
    } else {
      this.registration
    },
    insurance: if from_other.has(:insurance) { other.insurance } else { this.insurance },
  }
}
