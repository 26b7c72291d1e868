// The union's days, and how long a complaint counts.
import time { Date }

// India has one time zone, and no summer time.
pub fn day_in_india(now: Moment) -> Date { time.date(now + 330m) }

// The same day six months later, or the last day of a shorter month.
pub fn six_months_after(day: Date) -> Date { day.plus_months(6) else last_date }

const last_date = Date { year: 9999, month: 12, day: 31 }

test "the day changes at midnight in India" {
  day_at = each(("2027-03-01T18:29:59Z", "2027-03-01"), ("2027-03-01T18:30:00Z", "2027-03-02"))
  expect "{day_in_india(time.parse(day_at.0) else never)}" == day_at.1
}

test "six months end on the same day of the month, or on the last day of a shorter one" {
  (day, expected) = each(
    ("2027-03-10", "2027-09-10"),
    ("2026-08-31", "2027-02-28"),
    ("2027-08-31", "2028-02-29"),
    ("9999-10-01", "9999-12-31"),
  )
  expect "{six_months_after(Date.parse(day) else never)}" == expected
}
