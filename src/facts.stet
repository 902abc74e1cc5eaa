// What clerks record about an applicant, and when two records of a fact are the same.
import json { Json }
import time { Date }
import unicode
import ./blanks
import ./terms { is_disputed, is_recorded, is_shared }

// Names a city or a center in paths and records, as in "north-end".
pub type Code = Text where is_code(it), "must be 1 to 40 lower-case letters, digits or hyphens"

fn is_code(text: Str) -> Bool {
  1 <= text.size <= 40 and text.bytes.all(c => c is 'a'..='z' | '0'..='9' | '-')
}

// Numbers are only accepted in one spelling, so that two centers record them alike.
pub type Number = Text where is_number(it), "must be 1 to 40 capital letters or digits"

fn is_number(text: Str) -> Bool {
  1 <= text.size <= 40 and text.bytes.all(c => c is 'A'..='Z' | '0'..='9')
}

pub type Phone = Text where is_phone(it), "must be a + and then 7 to 15 digits"

fn is_phone(text: Str) -> Bool {
  digits = text.strip_prefix("+") else return false
  7 <= digits.size <= 15 and digits.bytes.all(c => c.is_digit())
}

// Text that clerks may type in several ways, such as a name. It's shown as it was typed, and
// compared by a key that ignores case, extra spaces, invisible characters, the kind of apostrophe
// and how an accent is encoded. Stored clues have keys in them, so a change to those needs a
// migration.
pub type Words { typed: Text, pub readonly key: Text }

pub Words is Shown {
  fn text(self) -> Text { @typed }
}

pub Words is FromText {
  misfit = "must be one line of 1 to 200 characters"

  fn read(text: Str) -> Words? {
    if text.char_count() > 200 or text.chars.any(c => c.is_unsafe_to_print()) { return none }
    if blanks.is_all_spaces(text) { return none }
    visible = unicode.split_where(text, c => unicode.is_default_ignorable(c)).join("")
    folded = unicode.name_key(unicode.words(visible).join(" "))

    // This comes last, since folding the case of U+0149 makes an apostrophe.
    key = unicode.split_where(folded, c => c is '\u{2018}' | '\u{2019}' | '\u{2bc}').join("'")
    Words { typed: text, key }
  }
}

pub type VehicleKind = bicycle | e_bike | scooter | car | van
pub VehicleKind is Json

// `number` is its plate, or a bicycle's frame number.
pub data Vehicle { kind: VehicleKind, number: Number }

pub data Document { issuer: Words, number: Number }

pub data Facts {
  name: Words,
  birth_date: Date,
  city: Code,
  phone: Phone? = none,
  address: Words? = none,
  vehicle: Vehicle? = none,
  passport: Document? = none,
  national_id: Document? = none,
  driving_license: Document? = none,
  work_permit: Document? = none,
  registration: Document? = none,
  insurance: Document? = none,
}

pub Facts is Json { is_saved = true }

// Names one field of Facts.
pub type Fact =
  | name
  | birth_date
  | city
  | phone
  | address
  | vehicle
  | passport
  | national_id
  | driving_license
  | work_permit
  | registration
  | insurance

pub Fact is Json

// A fact in the form in which it's compared.
pub type Value = text(Text) | date(Date) | vehicle(Vehicle) | document(issuer: Text, number: Text)

// Returns none if the fact hasn't been recorded.
pub fn Facts.value(self, fact: Fact) -> Value? {
  match fact {
    :name => :text(@name.key)
    :birth_date => :date(@birth_date)
    :city => :text(@city)
    :phone => :text(try @phone)
    :address => :text((try @address).key)
    :vehicle => :vehicle(try @vehicle)
    :passport => (try @passport).value()
    :national_id => (try @national_id).value()
    :driving_license => (try @driving_license).value()
    :work_permit => (try @work_permit).value()
    :registration => (try @registration).value()
    :insurance => (try @insurance).value()
  }
}

fn Document.value(self) -> Value { :document(issuer: @issuer.key, number: @number) }

pub fn Facts.has(self, fact: Fact) -> Bool {
  claim result == is_recorded(self, fact)

  @value(fact) is not none
}

// Its words are all invisible, so their key is empty. blanks.stet says why `Words.read` takes
// those.
pub fn Facts.is_invisible(self, fact: Fact) -> Bool {
  @value(fact) is some(:text("") | :document("", _))
}

// Both have the fact, and it's the same. Two blanks are no evidence of anything.
pub fn Facts.agrees(self, other: Facts, fact: Fact) -> Bool {
  claim result == is_shared(self, other, fact)

  @has(fact) and @value(fact) == other.value(fact)
}

// Both have the fact, and it's different.
pub fn Facts.conflicts(self, other: Facts, fact: Fact) -> Bool {
  claim result == is_disputed(self, other, fact)

  @has(fact) and other.has(fact) and @value(fact) != other.value(fact)
}
