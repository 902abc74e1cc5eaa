// A plain model of one person's three applications, written from SPEC.md and NOTES.md. It shares no
// code with the server: it strikes out checks as facts change, where the server compares snapshots.
import json
import ./samples { ann }
import ./scenes { Office }

table Detail | first: Str                        | second: Str {
  person     | `{"name":"Ann Lee"}`              | `{"name":"Ann Dias"}`
  city       | `{"city":"lisbon"}`               | `{"city":"porto"}`
  vehicle    | `{"vehicle":{"number":"AA11BB"}}` | `{"vehicle":{"number":"ZZ99"}}`
}

table Review         | relies_on: [Detail] {
  passport           | [:person]
  background         | [:person, :city]
  vehicle_inspection | [:vehicle]
}

type Slot = Int where 0 <= it < 3

pub type Action =
  | flip(Slot, Detail)
  | approve_all(Slot)
  | reject(Slot, Review)
  | resolve(Slot)
  | merge(into: Slot, from: Slot, prefers_other: Bool)

type Form {
  id: Int,
  day: Text,
  flipped: Set<Detail> = Set(),
  passed: Set<Review> = Set(),
  rejections: List<(Int, Review)> = [],
}

// `homes` says which form each of the three is now part of.
pub type Model { forms: List<Form>, homes: List<Slot> }

pub fn Model.new(office: Office) -> Model {
  days: List<Text> = ["2027-01-02", "2027-01-01", "2027-01-03"]
  Model {
    forms: days.map(day => Form { id: office.record(ann(), on: day), day }),
    homes: [0, 1, 2],
  }
}

// Takes the action on both the server and the model.
pub fn Model.apply(edit self, office: Office, action: Action) {
  match action {
    :flip(slot, detail) => @forms[@homes[slot]].flip(office, detail)
    :approve_all(slot) => @forms[@homes[slot]].approve_all(office)
    :reject(slot, review) => @forms[@homes[slot]].reject(office, review)
    :resolve(slot) => if @forms[@homes[slot]].rejections.pop() is some((id, _)) {
      expect office.resolve(id).status() == 204
    }
    :merge(into, from, prefers_other) => {
      (kept, gone) = (@homes[into], @homes[from])
      if kept == gone { return }
      other = copy @forms[gone]
      @forms[kept].absorb(office, other, prefers_other)
      @homes = @homes.map(home => if home == gone { kept } else { home })
    }
  }
}

fn Form.change(edit self, detail: Detail) {
  if not @flipped.add(detail) { @flipped.retain(each => each != detail) }
  @passed.retain(review => not review.relies_on.has(detail))
}

fn Form.is_rejected(self, review: Review) -> Bool { @rejections.any(each => each.1 == review) }

fn Form.flip(edit self, office: Office, detail: Detail) {
  @change(detail)
  patch = if @flipped.has(detail) { detail.second } else { detail.first }
  expect office.change(@id, patch).status() == 200
}

fn Form.approve_all(edit self, office: Office) {
  open = Review.all.filter(review => not @passed.has(review) and not @is_rejected(review))
  office.pass(@id, open.map(review => review.name))
  @passed.extend(open)
}

fn Form.reject(edit self, office: Office, review: Review) {
  if @is_rejected(review) { return }
  @rejections.push((office.reject(@id, review.name).int_at("id"), review))
  @passed.retain(each => each != review)
}

fn Form.absorb(edit self, office: Office, take other: Form, prefers_other: Bool) {
  reply = if prefers_other {
    office.merge(@id, other.id, from_other: [:name, :city, :vehicle])
  } else {
    office.merge(@id, other.id, from_this: [:name, :city, :vehicle])
  }

  expect reply.status() == 200

  for detail in Detail.all {
    if @flipped.has(detail) == other.flipped.has(detail) { continue }
    if prefers_other { @change(detail) } else { other.change(detail) }
  }

  if other.day < @day { @day = other.day }
  @rejections.extend(other.rejections)
  @passed = Set.of(@passed.union(other.passed).keys().filter(review => not @is_rejected(review)))
}

pub fn Model.compare(self, office: Office) {
  for slot, home in @homes {
    (shown, form) = (office.show(@forms[slot].id), @forms[home])
    expect shown.int_at("id") == form.id and shown.text_at("applied_on") == form.day

    passed = Review.all.filter(review => form.passed.has(review))
    expect json.decode<List<Text>>(shown.json_at("checklist.passed")).join(" ")
      == passed.map(review => review.name).join(" ")

    rejections = List.filled_by(shown.int_at("checklist.rejections.size"), i => {
      shown.int_at("checklist.rejections.{i}.id")
    })

    expect rejections == form.rejections.map(each => each.0).sorted()

    // Porto doesn't inspect vehicles.
    required =
      Review.all.filter(review => review != :vehicle_inspection or not form.flipped.has(:city))
    left = required.count(review => not passed.has(review))
    expect shown.int_at("checklist.remaining.size") == left
    expect (shown.text_at("checklist.status") == "ready") == (left == 0 and rejections.is_empty())
  }
}
