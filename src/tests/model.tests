// A plain model of four applications, written from README.md and NOTES.md. It shares no code with
// the server: it strikes out checks as facts change, where the server compares snapshots.
import json { Json }
import random
import server/scenarios { Reply, TestClient }
import ./scenes { Office, admin }

// ## Facts and checks

type Detail =
  | name
  | birth_date
  | city
  | phone
  | address
  | vehicle
  | passport
  | national_id
  | driving_license
  | work_permit
  | registration
  | insurance

Detail is Json

table Review         | relies_on: [Detail] {
  passport           | [:name, :birth_date, :passport]
  national_id        | [:name, :birth_date, :national_id]
  driving_license    | [:name, :birth_date, :vehicle, :driving_license]
  work_permit        | [:name, :birth_date, :work_permit]
  phone              | [:phone]
  address            | [:name, :address]
  background         | [:name, :birth_date, :city]
  safety_training    | [:name, :birth_date]
  vehicle_inspection | [:vehicle]
  registration       | [:vehicle, :registration]
  insurance          | [:name, :vehicle, :insurance]
  city_permit        | [:name, :city, :vehicle]
}

Review is Json

// Each fact has three values. A vehicle's or a document's differ from the first in one part each.
type Pick = first | second | third

fn Detail.json(self, pick: Pick) -> Str {
  values: [Str; 3] = match self {
    :name => [`"Ann Lee"`, `"Amy Lee"`, `"Ann O'Neil"`]
    :birth_date => [`"1990-05-17"`, `"1990-05-18"`, `"1960-05-17"`]
    :city => [`"lisbon"`, `"porto"`, `"faro"`]
    :phone => [`"+351910000001"`, `"+351910000002"`, `"+3519100000010"`]
    :address => [`"1 Rua Nova"`, `"2 Rua Nova"`, `"1 Rua d'Ouro"`]
    :vehicle => [
      `{"kind":"car","number":"A1"}`,
      `{"kind":"car","number":"A2"}`,
      `{"kind":"bicycle","number":"A1"}`,
    ]
    else => [
      `{"issuer":"Pt","number":"A1"}`,
      `{"issuer":"Pt","number":"A2"}`,
      `{"issuer":"Cote d'Ivoire","number":"A1"}`,
    ]
  }

  values[Int(pick)]
}

// The same value, as another clerk might type it.
fn retype(value: Str) -> Text {
  value.replace("Lee", " LEE").replace("Rua", "RUA").replace("Pt", "PT").replace("'", "\u{2019}")
}

fn untype(value: Str) -> Text {
  value.replace(" LEE", "Lee").replace("RUA", "Rua").replace("PT", "Pt").replace("\u{2019}", "'")
}

const identity_documents: [Detail] = [:passport, :national_id, :driving_license]

// ## Cities

type Kind = bicycle | car | van
Kind is Json

data Need is Json { name: Text, any_of: List<Review>, vehicles: List<Kind> = [] }

fn needs_of(city: Pick) -> List<Need> {
  match city {
    :first => [
      Need { name: "Identity", any_of: [:passport, :national_id, :driving_license] },
      Need { name: "May work", any_of: [:work_permit, :national_id] },
      Need { name: "Record", any_of: [:background] },
      Need { name: "May drive", any_of: [:driving_license], vehicles: [:car, :van] },
      Need { name: "Safe car", any_of: [:vehicle_inspection, :registration], vehicles: [:car] },
    ]
    :second => [
      Need { name: "Reachable", any_of: [:phone, :address] },
      Need { name: "Allowed", any_of: [:city_permit, :insurance] },
      Need { name: "Trained", any_of: [:safety_training], vehicles: [:bicycle] },
    ]
    :third => []
  }
}

// ## One application

type Details = Map<Detail, Pick>

// `known_as` has the application's details when it was rejected, and after each change since.
type Unresolved { id: Int, review: Review, known_as: List<Details> }

// `days` has the date on its own form and on each that was merged into it, by their ids.
type Application {
  id: Int,
  days: Map<Int, Text>,
  details: Details,
  before_merges: List<Details> = [],
  passed: Set<Review> = Set(),
  rejections: List<Unresolved> = [],
}

fn Application.new(office: Office, day: Str, first: [Detail], second: [Detail]) -> Application {
  var details = Map.of(first, detail => (detail, Pick.first))
  for detail in second { details[detail] = :second }
  fields = details.map((detail, pick) => "\"{detail.name}\":{detail.json(pick)}").join(",")
  body = `{"center":"north","applied_on":"` + day + `","facts":{` + fields + "}}"
  id = office.clerk.post("/applications", body).int_at("id")
  Application { id, days: Map.of_pairs([(id, copy day)]), details }
}

fn Application.day(self) -> Text { @days.values().sorted()[0] }

fn Application.is_rejected(self, review: Review) -> Bool {
  @rejections.any(each => each.review == review)
}

fn Application.missing(self, review: Review) -> List<Detail> {
  review.relies_on.filter(detail => not @details.has(detail))
}

fn Application.agrees(self, other: Application, detail: Detail) -> Bool {
  @details.has(detail) and @details.get(detail) == other.details.get(detail)
}

fn Application.conflicts(self, other: Application, detail: Detail) -> Bool {
  @details.has(detail) and other.details.has(detail) and not @agrees(other, detail)
}

fn Application.known_as(self) -> List<Details> {
  @before_merges + [@details] + @rejections.flat_map(each => each.known_as)
}

fn Application.remember_details(edit self) {
  for edit rejection in @rejections { rejection.known_as.push_unique(@details) }
}

// Tries each pairing of what the two are known as.
fn Application.overlaps(self, other: Application, are_alike: fn(Details, Details) -> Bool) -> Bool {
  other.id != @id
    and @known_as().any(ours => other.known_as().any(theirs => are_alike(ours, theirs)))
}

// A document's first and third values have one number, from two issuers.
fn number_on(details: Details, document: Detail) -> Pick? {
  details.get(document).map(pick => if pick == :third { Pick.first } else { pick })
}

fn do_match(ours: Details, theirs: Details) -> Bool {
  documents = identity_documents.filter(detail => ours.has(detail))
  if documents.any(detail => ours.get(detail) == theirs.get(detail)) { return true }
  ours[:birth_date] == theirs[:birth_date]
    and (ours[:name] == theirs[:name]
      or documents.any(detail => number_on(ours, detail) == number_on(theirs, detail)))
}

fn share_a_phone(ours: Details, theirs: Details) -> Bool {
  ours.has(:phone) and ours.get(:phone) == theirs.get(:phone)
}

fn Application.is_same_person(self, other: Application, verdict: Verdict?) -> Bool {
  if verdict is some(ruled) { return ruled == :same }
  by_document = identity_documents.any(detail => @agrees(other, detail))
  by_name_and_phone = @agrees(other, :name)
    and @agrees(other, :phone)
    and not identity_documents.any(detail => @conflicts(other, detail))
  @agrees(other, :birth_date) and (by_document or by_name_and_phone)
}

fn Application.change(edit self, detail: Detail, to: Pick?) {
  if @details.get(detail) == to { return }
  @passed.retain(review => not review.relies_on.has(detail))
  if to is some(pick) { @details[detail] = pick } else { _ = @details.swap_remove(detail) }
}

fn in_order(reviews: Set<Review>) -> List<Review> { Review.all.filter(each => reviews.has(each)) }

fn Application.expect_outcome(self, reply: Reply, passed_before: Set<Review>) {
  expect reply.status() == 200 and reply.int_at("id") == @id
  expect reply.json_at("kept") == json.encode(in_order(@passed))
  expect reply.json_at("reopened") == json.encode(in_order(passed_before.difference(@passed)))
}

// Returns the reply, unless the change was refused.
fn Application.set(
  edit self,
  office: Office,
  detail: Detail,
  to: Pick?,
  is_retyped: Bool,
) -> Reply? {
  value = if to is some(pick) { detail.json(pick) } else { "null" }
  typed: Text = if is_retyped { retype(value) } else { value }
  reply = office.change(@id, "\{\"{detail.name}\":{typed}}")
  if to is none and detail is :name | :birth_date | :city {
    expect reply.status() == 400
    return none
  }

  before = copy @passed
  @change(detail, to)
  @remember_details()
  @expect_outcome(reply, before)
  reply
}

fn Application.correct(edit self, office: Office, asked_id: Int, day: Str) {
  (version, before) = (office.show(@id).int_at("version"), @day())
  reply = office.correct(asked_id, day, version)
  @days[asked_id] = day
  expect reply.int_at("id") == @id and reply.text_at("applied_on") == @day()
  for shown in [reply, office.show(@id)] {
    expect shown.int_at("version") == if @day() == before { version } else { version + 1 }
  }
}

fn Application.approve(edit self, office: Office, reviews: [Review]) {
  version = office.show(@id).int_at("version")
  for review in reviews {
    reply = office.approve(@id, review.name, version)
    if @is_rejected(review) {
      expect reply.text_at("code") == "rejected"
    } else if @passed.has(review) {
      expect reply.text_at("code") == "already_approved"
    } else if not @missing(review).is_empty() {
      expect reply.text_at("code") == "missing_facts"
    } else {
      expect reply.status() == 201
      @passed.add(review)
    }
  }
}

// `asked_id` may be that of an application that has been merged into this one.
fn Application.reject(edit self, office: Office, asked_id: Int, review: Review) {
  reply = office.reject(asked_id, review.name)
  if @is_rejected(review) {
    expect reply.text_at("code") == "rejected"
    return
  }

  @rejections.push(Unresolved { id: reply.int_at("id"), review, known_as: [@details] })
  @passed.retain(each => each != review)
}

fn Application.resolve(edit self, office: Office, is_first: Bool) {
  if @rejections.is_empty() { return }
  resolved = @rejections.remove(if is_first { 0 } else { @rejections.size - 1 })
  expect office.resolve(resolved.id).status() == 204
}

// Returns the reply, unless the merge was refused.
fn Application.absorb(
  edit self,
  office: Office,
  take other: Application,
  verdict: Verdict?,
  from_this: [Detail],
  from_other: [Detail],
) -> Reply? {
  version = office.show(@id).int_at("version")
  request = json.object()
    .put("version", version)
    .put("other", other.id)
    .put("other_version", office.show(other.id).int_at("version"))
    .put("from_this", from_this)
    .put("from_other", from_other)
  reply = office.clerk.post("/applications/{@id}/merge", request.finish())
  if not @is_same_person(other, verdict) {
    expect reply.text_at("code") == "not_same_person"
    return none
  }

  undecided = Detail.all.filter(detail => match (from_this.has(detail), from_other.has(detail)) {
    (true, true) => @details.get(detail) != other.details.get(detail)
    (false, false) => @conflicts(other, detail)
    else => false
  })

  if undecided.first() is some(detail) {
    expect reply.text_at("code") == "undecided" and reply.text_at("field") == detail.name
    return none
  }

  for shown in [reply, office.show(@id)] { expect shown.int_at("version") == version + 1 }
  for late in [office.approve(@id, "background", version), office.correct(@id, @day(), version)] {
    expect late.text_at("code") == "stale_version"
  }

  before = @passed.union(other.passed)
  @before_merges += other.before_merges + [@details, other.details]
  for detail in Detail.all {
    if from_other.has(detail) or (not @details.has(detail) and not from_this.has(detail)) {
      @change(detail, other.details.get(detail))
    } else {
      other.change(detail, @details.get(detail))
    }
  }

  for id, day in other.days { @days[id] = day }
  @rejections.extend(other.rejections)
  @remember_details()
  @passed = Set.of(@passed.union(other.passed).keys().filter(review => not @is_rejected(review)))
  @expect_outcome(reply, before)
  reply
}

// ## Rulings

type Verdict = same | different
Verdict is Json

type Ruling { id: Int, on: Slot, other: Slot, verdict: Verdict, has_ended: Bool = false }

fn Ruling.names(self, slot: Slot) -> Bool { @on == slot or @other == slot }

fn Model.were_ruled_same(self, one: Slot, other: Slot) -> Bool {
  one != other and @rulings.any(each => {
    homes = [@homes[each.on], @homes[each.other]]
    each.verdict == :same and homes.has(one) and homes.has(other)
  })
}

fn Model.is_match(self, one: Slot, other: Slot) -> Bool {
  @were_ruled_same(one, other) or @applications[one].overlaps(@applications[other], do_match)
}

fn Model.is_duplicate(self, one: Slot, other: Slot) -> Bool {
  @is_match(one, other) or @applications[one].overlaps(@applications[other], share_a_phone)
}

fn Model.verdict(self, one: Slot, other: Slot) -> Verdict? {
  @rulings.first_where(
    each => not each.has_ended and each.names(one) and each.names(other)
  )?.verdict
}

fn Model.end_rulings(edit self, should_end: fn(Ruling) -> Bool) {
  for edit ruling in @rulings {
    if should_end(ruling) { ruling.has_ended = true }
  }
}

fn Model.rule(edit self, office: Office, on: Slot, other: Slot, verdict: Verdict) {
  (ours, theirs) = (@applications[on], @applications[other])
  reply = office.rule(ours.id, theirs.id, verdict.name)
  if on == other {
    expect reply.text_at("code") == "same_application"
  } else if not @is_duplicate(on, other) {
    expect reply.text_at("code") == "not_duplicates"
  } else if verdict == :same and not (@is_match(on, other) and ours.agrees(theirs, :birth_date)) {
    expect reply.text_at("code") == "not_same_person"
  } else {
    @end_rulings(each => each.names(on) and each.names(other))
    @rulings.push(Ruling { id: reply.int_at("id"), on, other, verdict })
  }
}

// ## Histories

type Slot = Int where 0 <= it < 4

// A day in January 2027, among the four forms' own or just after them.
type Day = Int where 1 <= it <= 5

pub type Action =
  | set(Slot, Detail, Pick?, is_retyped: Bool)
  | approve(Slot, Review)
  | approve_all(Slot)
  | reject(Slot, Review)
  | resolve(Slot, is_first: Bool)
  | merge(into: Slot, from: Slot, Listing)
  | rule(on: Slot, other: Slot, Verdict)
  | correct(Slot, Day)

// What a clerk lists for a merge. Any other detail is listed for the side that's kept.
pub data Listing {
  from_other: List<Detail>,
  for_neither: Detail? = none,
  for_both: Detail? = none,
  is_only_conflicts: Bool = false,
}

// Returns `from_this` and `from_other`.
fn Listing.lists(self, this: Application, other: Application) -> (List<Detail>, List<Detail>) {
  listed = Detail.all.filter(detail => {
    @for_neither != detail and (this.conflicts(other, detail) or not @is_only_conflicts)
  })

  (
    listed.filter(detail => not @from_other.has(detail) or @for_both == detail),
    listed.filter(detail => @from_other.has(detail) or @for_both == detail),
  )
}

// Generated lists seldom change a fact and change it back, or chain merges. So these histories are
// longer, and each keeps to a few facts and checks, which makes its actions meet.
pub fn long_history(seed: Int) -> List<Action> {
  var rng = random.new(seed), actions = List<Action>()
  details = rng.sample(Detail.all, 3) + [Detail.all[seed % Detail.all.size]]
  reviews = rng.sample(Review.all, 2) + [Review.all[seed % Review.all.size]]
  for step in 0..40 {
    slot: Slot = rng.below(4)
    (detail, review) = (details[rng.below(details.size)], reviews[rng.below(reviews.size)])
    actions.push(match rng.below(20) {
      0..=7 => :set(slot, detail, Pick.all.get(rng.below(6) % 4), is_retyped: rng.chance(0.5))
      8..=9 => :approve(slot, review)
      10..=12 => :approve_all(slot)
      13..=14 => :reject(slot, review)
      15..=16 => :resolve(slot, is_first: step % 2 == 0)
      else => :merge(into: slot, from: rng.below(4), Listing {
        from_other: rng.sample(Detail.all, 6),
        for_neither: if rng.chance(0.3) { detail } else { none },
        for_both: if rng.chance(0.3) { details[0] } else { none },
        is_only_conflicts: rng.chance(0.5),
      })
    })
  }

  actions
}

// The four start with so much in common that they're seldom off each other's lists. These histories
// first set them apart, and then keep changing the facts that duplicates are found by.
pub fn history_of_duplicates(seed: Int) -> List<Action> {
  var rng = random.new(seed), actions = List<Action>()
  for slot in 0..4 {
    actions.push(:set(slot, :phone, none, is_retyped: false))
    actions.push(:set(slot, :name, Pick.all[slot % 3], is_retyped: false))
  }

  details: [Detail] = [
    identity_documents[seed % 3],
    [Detail.name, Detail.phone, Detail.birth_date, Detail.passport][seed % 4],
  ]
  for _ in 0..60 {
    slot: Slot = rng.below(4)
    actions.push(match rng.below(20) {
      0..=10 => :set(slot, details[rng.below(2)], Pick.all.get(rng.below(5)), is_retyped: false)
      11..=14 => :reject(slot, Review.all[rng.below(3)])
      15..=17 => :resolve(slot, is_first: rng.chance(0.5))
      else =>
        :merge(into: slot, from: rng.below(4), Listing { from_other: rng.sample(Detail.all, 6) })
    })
  }

  actions
}

// A reviewer rules on the two sides before each merge, and on any two before half of the rest.
pub fn history_of_rulings(seed: Int) -> List<Action> {
  var rng = random.new(seed), actions = List<Action>()
  for action in history_of_duplicates(100 + seed) {
    (slot, verdict) = (rng.below(4), Verdict.all[rng.below(2)])
    if action is :merge(into, from, _) {
      actions.push(:rule(on: from, other: into, verdict))
    } else if rng.chance(0.5) {
      actions.push(:rule(on: slot, other: (slot + 1 + rng.below(3)) % 4, verdict))
    }

    actions.push(action)
  }

  actions
}

// In the histories above, two who are ruled the same nearly always go on sharing a fact. Here two
// pairs are ruled the same and then set apart, so that only those rulings connect them.
pub fn history_of_lost_matches(seed: Int) -> List<Action> {
  var rng = random.new(seed)
  var actions: List<Action> = [:rule(on: 0, other: 1, :same), :rule(on: 2, other: 0, :same)]
  actions.push(:set(1, :passport, :second, is_retyped: false))
  for slot in 0..4 {
    // The third city asks for nothing, so whoever has a vehicle is ready unless they're held.
    actions.push(:set(slot, :city, :third, is_retyped: false))
    actions.push(:set(slot, :vehicle, :first, is_retyped: false))
    actions.push(:set(slot, :name, Pick.all[min(slot, 2)], is_retyped: false))
  }

  for _ in 0..16 {
    slot: Slot = rng.below(4)
    other = (slot + 1 + rng.below(3)) % 4
    match rng.below(10) {
      0..=2 => actions.push(:reject(slot, :background))
      3 => actions.push(:resolve(slot, is_first: true))
      4..=5 => actions.push(:set(slot, :national_id, Pick.all.get(rng.below(4)), is_retyped: false))
      6..=7 => actions.push(:rule(on: slot, other, :different))
      else => {
        actions.push(:rule(on: slot, other, :same))
        actions.push(:merge(into: slot, from: other, Listing { from_other: [] }))
      }
    }
  }

  actions
}

// A clerk corrects a date after half of the actions. Those seldom combine three applications, so
// every second history begins by merging all of Ann's.
pub fn history_of_corrections(seed: Int) -> List<Action> {
  var rng = random.new(seed), actions = List<Action>()
  merges: List<Action> = [1, 2].map(slot => {
    (into, from) = if rng.chance(0.5) { (0, slot) } else { (slot, 0) }
    :merge(into, from, Listing { from_other: if from == 0 { Detail.all } else { [] } })
  })

  others = if seed % 2 == 0 {
    merges + long_history(100 + seed)
  } else {
    history_of_rulings(100 + seed)
  }

  for action in others.first_items(50) {
    actions.push(action)
    if rng.chance(0.5) { actions.push(:correct(rng.below(4), 1 + rng.below(5))) }
  }

  actions
}

// `homes` says which application each of the four is now part of. Each has an applicant's token.
pub type Model {
  applications: List<Application>,
  homes: List<Slot>,
  applicants: List<TestClient>,
  rulings: List<Ruling> = [],
}

pub fn Model.new(office: Office) -> Model {
  for city, code in ["lisbon", "porto", "faro"] {
    body = json.object().put("name", code).put("requirements", needs_of(Pick.all[city])).finish()
    expect admin().put("/cities/{code}", body).status() == 204
  }

  // Ann applies in full, again with her passport, and again with just her phone. Her twin shares
  // her phone, her home and her car.
  applications: List<Application> = [
    Application(office, "2027-01-02", Detail.all, []),
    Application(
      office,
      "2027-01-01",
      [:name, :birth_date, :passport, :insurance],
      [:city, :phone, :vehicle],
    ),
    Application(
      office,
      "2027-01-03",
      [:name, :birth_date, :city, :phone],
      [:address, :work_permit],
    ),
    Application(office, "2027-01-01", [:birth_date, :city, :phone, :address, :vehicle], [:name]),
  ]
  Model {
    applications,
    homes: [0, 1, 2, 3],
    applicants: applications.map(application => office.applicant(application.id)),
  }
}

// Takes the action on both the server and the model.
pub fn Model.apply(edit self, office: Office, action: Action) {
  match action {
    :set(slot, detail, to, is_retyped) => {
      home = @homes[slot]
      listed = if @applications[home].rejections.is_empty() {
        none
      } else {
        some(@shown_duplicates(office))
      }

      earlier = copy @applications[home].details
      reply = @applications[home].set(office, detail, to, is_retyped)
      is_identity = detail is :name | :birth_date or identity_documents.has(detail)
      if is_identity and @applications[home].details != earlier {
        @end_rulings(each => each.names(home))
      }

      if listed is some(before) { @expect_still_shown(office, before) }
      if reply is some(changed) {
        expect changed.int_at("open_matches") == @open_matches(home).size
      }
    }
    :approve(slot, review) => @applications[@homes[slot]].approve(office, [review])
    :approve_all(slot) => @applications[@homes[slot]].approve(office, Review.all)
    :reject(slot, review) =>
      @applications[@homes[slot]].reject(office, @applications[slot].id, review)
    :resolve(slot, is_first) => @applications[@homes[slot]].resolve(office, is_first)
    :correct(slot, day) =>
      @applications[@homes[slot]].correct(office, @applications[slot].id, "2027-01-0{day}")
    :rule(on, other, verdict) => {
      listed = @shown_duplicates(office)
      @rule(office, @homes[on], @homes[other], verdict)
      @expect_still_shown(office, listed)
    }
    :merge(into, from, listing) => {
      (kept, gone) = (@homes[into], @homes[from])
      if kept == gone { return }
      (other, verdict) = (copy @applications[gone], @verdict(kept, gone))
      (from_this, from_other) = listing.lists(@applications[kept], other)
      listed = @shown_duplicates(office)
      if @applications[kept].absorb(office, other, verdict, from_this, from_other) is some(reply) {
        @end_rulings(each => each.names(kept) or each.names(gone))
        @homes = @homes.map(home => if home == gone { kept } else { home })
        expect reply.int_at("open_matches") == @open_matches(kept).size
        @expect_still_shown(office, listed)
      }
    }
  }
}

fn Model.unmerged(self) -> List<Slot> { Set.of(@homes).keys().sorted() }

fn Model.open_matches(self, home: Slot) -> List<Slot> {
  @unmerged().filter(other => @is_match(home, other) and @verdict(home, other) != :different)
}

fn Model.is_held(self, home: Slot) -> Bool {
  @open_matches(home).any(other => not @applications[other].rejections.is_empty())
}

fn Model.shown_duplicates(self, office: Office) -> List<List<ShownDuplicate>> {
  @applications.map(application => application.shown_duplicates(office))
}

// No merge, ruling or change to a rejected application hides a duplicate, or its rejection. This
// only compares the server with what it said before, so it doesn't rest on the model's rule for
// finding them.
fn Model.expect_still_shown(self, office: Office, before: [List<ShownDuplicate>]) {
  for slot, application in @applications { application.expect_still_shown(office, before[slot]) }
}

fn Application.expect_still_shown(self, office: Office, before: [ShownDuplicate]) {
  (own_id, listed) = (office.show(@id).int_at("id"), @shown_duplicates(office))
  for earlier in before {
    id = office.show(earlier.id).int_at("id")
    if id == own_id { continue }
    expect listed.any(now => now.id == id and (now.has_rejection or not earlier.has_rejection))
  }
}

// ## Comparing

pub fn Model.compare(self, office: Office) {
  @expect_none_evades_a_ruling(office)
  @compare_duplicates(office)
  @compare_dates(office)
  for slot, home in @homes {
    (shown, application) = (office.show(@applications[slot].id), @applications[home])
    expect shown.int_at("id") == application.id and shown.text_at("applied_on") == application.day()
    application.compare_facts(shown)
    application.compare_checklist(
      json.decode_strict<ShownChecklist>(shown.json_at("checklist")),
      @is_held(home),
    )

    // The applicant sees the same checklist, and no personal detail.
    own = json.decode_strict<OwnChecklist>(@applicants[slot].get("/checklist").body)
    expect own.id == application.id and own.applied_on == application.day()
    expect json.encode(own.city) == Detail.city.json(application.details[:city])
    application.compare_checklist(own.checklist, @is_held(home))

    if slot == home { application.compare_approvals(office) }
  }
}

data ShownSummary is Json { id: Int, applied_on: Text }

// Each form keeps its own date, and the lists show the earliest of an application's.
fn Model.compare_dates(self, office: Office) {
  applications = @unmerged().map(home => @applications[home])
  for application in applications {
    expect Map.of_pairs(office.form_dates(application.id)) == application.days
  }

  for path in ["/applications", "/applications?matches=open"] {
    for shown in json.decode<List<ShownSummary>>(office.clerk.get(path).json_at("items")) {
      expect applications.any(
        application => application.id == shown.id and application.day() == shown.applied_on
      )
    }
  }
}

pub fn Model.compare_duplicates(self, office: Office) {
  open = @unmerged().filter(home => not @open_matches(home).is_empty())
  expect office.matched("open") == open.map(home => @applications[home].id)
  expect office.matched("held")
    == open.filter(home => @is_held(home)).map(home => @applications[home].id)
  for slot, home in @homes {
    @compare_rulings(office, slot)
    expect office.is_held(@applications[slot].id) == @is_held(home)
    expect @applications[slot].shown_duplicates(office)
      == @unmerged().filter_map(other => @duplicate(home, other))
  }
}

// Nobody is told `ready` while someone they were ruled the same as has an unresolved rejection,
// unless `different` stands between the two. This doesn't rest on the model's rule for matches.
fn Model.expect_none_evades_a_ruling(self, office: Office) {
  for ruling in @rulings.filter(each => each.verdict == :same) {
    (one, other) = (@homes[ruling.on], @homes[ruling.other])
    if one == other or @verdict(one, other) == :different { continue }
    for (rejected, held) in [(one, other), (other, one)] {
      if @applications[rejected].rejections.is_empty() { continue }
      expect office.status(@applications[held].id) != "ready"
      expect @applicants[held].get("/checklist").text_at("checklist.status") != "ready"
    }
  }
}

data ShownRuling is Json { id: Int, ended_at: Text? }

fn Model.compare_rulings(self, office: Office, slot: Slot) {
  shown = json.decode<List<ShownRuling>>(office.rulings(@applications[slot].id).json_at("items"))
  own = @rulings.filter(each => [@homes[each.on], @homes[each.other]].has(@homes[slot]))
  expect shown.map(each => (each.id, each.ended_at is not none))
    == own.map(each => (each.id, each.has_ended))
}

data OwnChecklist is Json { id: Int, applied_on: Text, city: Text, checklist: ShownChecklist }

data ShownApproval { check: Review, reopened_at: Text? }
data ApprovalPage is Json { items: List<ShownApproval>, next: Text? }

// An approval that's left unmarked would only show in the checklist once its fact changed back.
fn Application.compare_approvals(self, office: Office) {
  var unmarked = Set<Review>(), after = ""
  loop {
    page = json.decode<ApprovalPage>(
      office.clerk.get("/applications/{@id}/approvals?after={after}").body
    )
    unmarked.extend(page.items.filter(each => each.reopened_at is none).map(each => each.check))
    after = page.next else break
  }

  expect unmarked == @passed
}

data ShownDuplicate is Json {
  id: Int,
  is_same_person: Bool,
  agrees: List<Detail>,
  conflicts: List<Detail>,
  has_rejection: Bool,
  phone_only: Bool,
  verdict: Verdict?,
}

fn Application.shown_duplicates(self, office: Office) -> List<ShownDuplicate> {
  reply = office.clerk.get("/applications/{@id}/duplicates")
  json.decode<List<ShownDuplicate>>(reply.json_at("items"))
}

fn Model.duplicate(self, home: Slot, other: Slot) -> ShownDuplicate? {
  if not @is_duplicate(home, other) { return none }
  (ours, theirs, verdict) = (@applications[home], @applications[other], @verdict(home, other))
  ShownDuplicate {
    id: theirs.id,
    is_same_person: ours.is_same_person(theirs, verdict),
    agrees: Detail.all.filter(detail => ours.agrees(theirs, detail)),
    conflicts: Detail.all.filter(detail => ours.conflicts(theirs, detail)),
    has_rejection: not theirs.rejections.is_empty(),
    phone_only: not @is_match(home, other),
    verdict,
  }
}

fn Application.compare_facts(self, shown: Reply) {
  expect json.decode<Map<Text, json.RawJson>>(shown.json_at("facts")).size == @details.size
  for detail, pick in @details {
    expect untype(shown.json_at("facts.{detail.name}")) == detail.json(pick)
  }
}

data ShownStep { check: Review, missing: List<Detail> }
data ShownRejection { id: Int, check: Review, reason: Text }

data ShownChecklist is Json {
  status: Text,
  needs_vehicle: Bool,
  remaining: List<ShownStep>,
  unmet: List<Need>,
  passed: List<Review>,
  rejections: List<ShownRejection>,
}

fn Application.compare_checklist(self, shown: ShownChecklist, is_held: Bool) {
  expect shown.passed == in_order(@passed)
  expect shown.rejections.map(each => (each.id, each.check))
    == @rejections.map(each => (each.id, each.review)).sorted_by(each => each.0)
  expect shown.needs_vehicle == not @details.has(:vehicle)

  unmet = @unmet()
  expect shown.unmet == unmet and shown.remaining.size == fewest_checks(unmet)
  expect unmet.all(need => shown.remaining.any(step => need.any_of.has(step.check)))
  for step in shown.remaining { expect Set.of(step.missing) == Set.of(@missing(step.check)) }

  expect (shown.status == "rejected") == not @rejections.is_empty()
  is_finished = @rejections.is_empty() and unmet.is_empty() and @details.has(:vehicle)
  expect (shown.status == "ready") == (is_finished and not is_held)
  expect (shown.status == "on_hold") == (is_finished and is_held)
}

fn Application.unmet(self) -> List<Need> {
  kind = @details.get(:vehicle).map(pick => if pick == :third { Kind.bicycle } else { Kind.car })
  needs_of(@details[:city]).filter(need => {
    applies = need.vehicles.is_empty() or need.vehicles.any(each => kind == each)
    applies and not need.any_of.any(review => @passed.has(review))
  })
}

fn fewest_checks(needs: [Need]) -> Int {
  first = needs.first() else return 0
  tries =
    first.any_of.map(review => fewest_checks(needs.filter(need => not need.any_of.has(review))))
  1 + (tries.min() else panic("a need lists its checks"))
}
