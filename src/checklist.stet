// What an applicant still has to do under a city's requirements.
import json { Json }
import ./api { Label }
import ./application { Application, Rejection, is_approved }
import ./checks { Check }
import ./facts { Fact, Facts, VehicleKind }
import ./shortest { is_waiting }
import ./terms { depends_on, is_recorded }

pub type Alternatives = List<Check> where 1 <= it.size <= Check.all.size, "must list its checks"

// It applies to couriers with one of these `vehicles`, or to everyone if there are none.
pub data Requirement { name: Label, any_of: Alternatives, vehicles: List<VehicleKind> = [] }
pub Requirement is Json

pub type Status = incomplete | rejected | on_hold | ready

// `missing` is what a clerk has to record before the check can be approved.
pub data Step { check: Check, missing: List<Fact> }

pub data Checklist {
  status: Status,
  needs_vehicle: Bool,  // Until one is recorded, the list only has what's asked of everyone.
  remaining: List<Step>,
  unmet: List<Requirement>,  // These show the alternatives to `remaining`.
  passed: List<Check>,
  rejections: List<Rejection>,
}

pub Checklist is Json

pub fn Checklist.new(
  applied: Application,
  requirements: [Requirement],
  is_held: Bool,
) -> Checklist {
  // The list is enough, and no shorter one is.
  claim is_enough(result.remaining.map(step => step.check), applied, requirements)
  claim every other: List<Check> {
    if is_enough(other, applied, requirements) { result.remaining.size <= other.size }
  }

  // No list that's as short has fewer checks that are waiting for a fact.
  claim every other: List<Check> {
    if is_enough(other, applied, requirements) and other.size == result.remaining.size {
      result.remaining.map(step => step.check).count(check => is_waiting(check, applied.facts))
        <= other.count(check => is_waiting(check, applied.facts))
    }
  }

  // Every rejection is shown, whether or not the city asks for its check.
  claim result.rejections == applied.rejections
  claim (result.status == :rejected) == (applied.rejections.size > 0)

  // Nobody is called ready on a stale check or while they're held, and only a hold keeps someone
  // who has finished waiting.
  claim (result.status == :ready) == (is_finished(applied, requirements) and not is_held)
  claim (result.status == :on_hold) == (is_finished(applied, requirements) and is_held)

  claim result.needs_vehicle == (applied.facts.vehicle is none)

  // Each of the other lists has all that belongs in it, and nothing else.
  claim every check: Check { result.passed.has(check) == is_approved(check, applied) }
  claim result.unmet == requirements.filter(requirement => not is_met(requirement, [], applied))
  claim every step in result.remaining {
    every fact: Fact {
      step.missing.has(fact)
        == (depends_on(step.check, fact) and not is_recorded(applied.facts, fact))
    }
  }

  // Nobody is sent to repeat a check that counts.
  claim every step in result.remaining { not is_approved(step.check, applied) }

  unmet = requirements.filter(requirement => requirement.is_unmet(applied))
  needs: List<shortest.Need> = unmet.map(requirement => requirement.any_of)
  prove every more: List<Check> {
    if is_enough(more, applied, requirements) { shortest.meets(more, needs) }
  }

  chosen = shortest.checks_for(needs, applied.facts)
  remaining = chosen.map(check => Step { check, missing: check.missing_from(applied.facts) })
  prove remaining.map(step => step.check) == chosen

  needs_vehicle = applied.facts.vehicle is none
  status: Status = if not applied.rejections.is_empty() {
    :rejected
  } else if needs_vehicle or not unmet.is_empty() {
    :incomplete
  } else if is_held {
    :on_hold
  } else {
    :ready
  }

  Checklist {
    status,
    needs_vehicle,
    remaining,
    unmet,
    passed: applied.passed(),
    rejections: applied.rejections,
  }
}

fn Requirement.is_unmet(self, applied: Application) -> Bool {
  claim result == not is_met(self, [], applied)

  @applies_to(applied.facts) and not @any_of.any(check => applied.has_passed(check))
}

fn Requirement.applies_to(self, known: Facts) -> Bool {
  @vehicles.is_empty() or (known.vehicle is some(vehicle) and @vehicles.has(vehicle.kind))
}

spec fn is_finished(applied: Application, requirements: [Requirement]) -> Bool {
  applied.rejections.is_empty()
    and applied.facts.vehicle is not none
    and is_enough([], applied, requirements)
}

// Whether passing `more` checks would meet every requirement for this applicant's vehicle.
spec fn is_enough(more: [Check], applied: Application, requirements: [Requirement]) -> Bool {
  every requirement in requirements { is_met(requirement, more, applied) }
}

spec fn is_met(requirement: Requirement, more: [Check], applied: Application) -> Bool {
  is_exempt(applied.facts, requirement)
    or any check in requirement.any_of { more.has(check) or is_approved(check, applied) }
}

spec fn is_exempt(known: Facts, requirement: Requirement) -> Bool {
  requirement.vehicles.size > 0
    and every kind in requirement.vehicles { known.vehicle?.kind != some(kind) }
}
