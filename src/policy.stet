// The company's hedging policy, as its accountants state it.
import json { Json }
import time { Date }
import ./units { Days, Period }

// Which of a shipment's links gives way first when the shipment shrinks. A link's age is its place
// in the history. Where contracts mature on the same day, the newer link gives way.
pub type ReleaseOrder =
  | newest_first
  | oldest_first
  | latest_maturity_first
  | earliest_maturity_first

pub type Percent = Int where 0 <= it <= 100
pub type FailureCount = Int where it >= 1
pub type RollCount = Int where it >= 0

pub data Policy is Json {
  max_gap_days: Days,  // How far a contract's maturity may be from the payment, either way.
  release_order: ReleaseOrder,

  // A forecast fails if it slips or shrinks by more than these.
  max_delay_days: Days,
  max_shrink_percent: Percent,

  // This many failures within the window suspend a department.
  failures_to_suspend: FailureCount,
  failure_window_days: Period,
  suspension_days: Period,

  warning_days: Days,  // How long before maturity a contract with an unpaid trade needs attention.
  max_rolls: RollCount? = none,  // A link breaks if it's rolled more often than this.
}

pub fn Policy.allows_rolls(self, count: RollCount) -> Bool {
  if @max_rolls is some(most) { count <= most } else { true }
}

pub fn Policy.is_close_enough(self, matures: Date, paid: Date) -> Bool {
  claim result == (-@max_gap_days <= paid.day_number() - matures.day_number() <= @max_gap_days)

  time.days_between(matures, paid).abs() <= @max_gap_days
}

// The day on which a link breaks if its trade is still unpaid, or none if the calendar ends first.
pub fn Policy.breaks_on(self, matures: Date) -> Date? {
  spec last_day = matures.day_number() + @max_gap_days
  claim if result is some(day) {
    day.day_number() == last_day + 1
  } else {
    every day: Date { day.day_number() <= last_day }
  }

  matures.plus_days(@max_gap_days + 1)
}

// The last day of a suspension that begins on `first`, or of the calendar if that ends sooner.
pub fn Policy.suspended_through(self, first: Date) -> Date {
  claim every day: Date {
    (day <= result) == (day.day_number() - first.day_number() < @suspension_days)
  }

  first.plus_days(@suspension_days - 1) else Date { year: 9999, month: 12, day: 31 }
}

// The day on which an unpaid trade becomes too late, or none if the calendar ends first.
pub fn Policy.too_late_on(self, first_due: Date) -> Date? {
  first_due.plus_days(@max_delay_days + 1)
}
