// The words that claims about facts and checks are written in. They read the fields of Facts
// directly, and call none of the code that they judge, such as `Facts.value` and `Check.relies_on`.
// Keep it so, however alike they look, or one slip would change both.
import ./checks { Check }
import ./facts { Document, Fact, Facts, Words }

pub spec fn is_recorded(known: Facts, fact: Fact) -> Bool {
  match fact {
    :name | :birth_date | :city => true
    :phone => known.phone is not none
    :address => known.address is not none
    :vehicle => known.vehicle is not none
    :passport => known.passport is not none
    :national_id => known.national_id is not none
    :driving_license => known.driving_license is not none
    :work_permit => known.work_permit is not none
    :registration => known.registration is not none
    :insurance => known.insurance is not none
  }
}

// Both have the fact, and it's the same apart from its spelling.
pub spec fn is_shared(a: Facts, b: Facts, fact: Fact) -> Bool {
  match fact {
    :name => a.name.key == b.name.key
    :birth_date => a.birth_date == b.birth_date
    :city => a.city == b.city
    :phone => a.phone is not none and a.phone == b.phone
    :address => is_same_address(a.address, b.address)
    :vehicle => a.vehicle is not none and a.vehicle == b.vehicle
    :passport => is_same_document(a.passport, b.passport)
    :national_id => is_same_document(a.national_id, b.national_id)
    :driving_license => is_same_document(a.driving_license, b.driving_license)
    :work_permit => is_same_document(a.work_permit, b.work_permit)
    :registration => is_same_document(a.registration, b.registration)
    :insurance => is_same_document(a.insurance, b.insurance)
  }
}

spec fn is_same_address(a: Words?, b: Words?) -> Bool {
  a is some(one) and b is some(other) and one.key == other.key
}

spec fn is_same_document(a: Document?, b: Document?) -> Bool {
  a is some(one)
    and b is some(other)
    and one.issuer.key == other.issuer.key
    and one.number == other.number
}

pub spec fn is_disputed(a: Facts, b: Facts, fact: Fact) -> Bool {
  is_recorded(a, fact) and is_recorded(b, fact) and not is_shared(a, b, fact)
}

// README.md's table, read the other way: the checks that a change of each fact reopens.
pub spec fn depends_on(check: Check, fact: Fact) -> Bool {
  match fact {
    :name => check is not (:phone | :vehicle_inspection | :registration)
    :birth_date => check is :passport | :national_id | :driving_license | :work_permit | :background
      | :safety_training
    :city => check is :background | :city_permit
    :phone => check is :phone
    :address => check is :address
    :vehicle =>
      check is :driving_license | :vehicle_inspection | :registration | :insurance | :city_permit
    :passport => check is :passport
    :national_id => check is :national_id
    :driving_license => check is :driving_license
    :work_permit => check is :work_permit
    :registration => check is :registration
    :insurance => check is :insurance
  }
}
