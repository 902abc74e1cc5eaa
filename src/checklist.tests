import ./facts { Vehicle }
import ./samples { ann, applying, bare_ann }

const lisbon: List<Requirement> = [
  Requirement { name: "Identity", any_of: [:passport, :driving_license] },
  Requirement { name: "May drive", any_of: [:driving_license], vehicles: [:car, :van] },
  Requirement { name: "Record", any_of: [:background] },
]

fn Checklist.to_do(self) -> List<Check> { @remaining.map(step => step.check) }

test "a driver's license also proves identity, and a cyclist needs none" {
  expect Checklist(applying(ann()), lisbon, is_held: false).to_do()
    == [:driving_license, :background]

  cyclist = Facts { ..ann(), vehicle: Vehicle { kind: :bicycle, number: "F1" } }
  expect Checklist(applying(cyclist), lisbon, is_held: false).to_do() == [:passport, :background]
}

test "checks that count are left off, until none remains" {
  begun = Checklist(applying(ann(), [:driving_license]), lisbon, is_held: false)
  expect begun.to_do() == [:background] and begun.status == :incomplete
  expect begun.unmet == [lisbon[2]]

  done = Checklist(applying(ann(), [:driving_license, :background]), lisbon, is_held: false)
  expect done.to_do().is_empty() and done.status == :ready
}

test "a step says which facts it's waiting for" {
  expect Checklist(applying(bare_ann()), lisbon, is_held: false).remaining
    == [Step { check: :passport, missing: [:passport] }, Step { check: :background, missing: [] }]
}

test "leaving out the vehicle doesn't get around its requirements" {
  list = Checklist(
    applying(Facts { ..ann(), vehicle: none }, [:passport, :background]),
    lisbon,
    is_held: false,
  )
  expect list.to_do().is_empty() and list.needs_vehicle and list.status == :incomplete
}

test "a rejection holds an applicant back even if the city doesn't ask for its check" {
  list = Checklist(applying(ann(), Check.all, rejected: [:work_permit]), lisbon, is_held: false)
  expect list.to_do().is_empty() and list.status == :rejected
  expect list.rejections.map(rejection => rejection.check) == [:work_permit]
}

test "a hold changes nothing but the word ready" {
  passed: List<Check> = each([], [:background], Check.all)
  applied = applying(each(ann(), bare_ann()), passed, rejected: Check.all[..each(0, 1)])
  free = Checklist(applied, lisbon, is_held: false)
  status: Status = if free.status == :ready { :on_hold } else { free.status }
  expect Checklist(applied, lisbon, is_held: true) == Checklist { ..free, status }
}
