import time { Date }

// Tests count days from the start of 2027.
pub fn day(number: Int) -> Date {
  Date { year: 2027, month: 1, day: 1 }.plus_days(number) else panic("the day is in the calendar")
}
