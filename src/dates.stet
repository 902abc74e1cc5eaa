// Which dates an application may have.
import error
import time { Date }

// A center's own date may be up to 14 hours ahead of UTC.
pub fn check_has_begun(applied_on: Date, now: Moment) {
  error.check(applied_on <= time.date(now + 14h), "applied_on is in the future", code: "bad_date")
}

// Which of the two dates a clerk has sent, and so is told to mend.
pub type Sent = birth_date | applied_on

// Everyone was born from 1900 on, and before they applied.
pub fn check_order(birth_date: Date, applied_on: Date, sent: Sent) {
  claim if succeeds { birth_date < applied_on }

  if birth_date.year >= 1900 and birth_date < applied_on { return }
  fail match sent {
    :birth_date =>
      error.bad_request("birth_date must be from 1900 on, and before applied_on", code: "bad_date")
    :applied_on => error.bad_request("applied_on must be after birth_date", code: "bad_date")
  }
}
