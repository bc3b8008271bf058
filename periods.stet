// Lengths of time in months, days and seconds, and billing schedules that repeat them.
//
// A period keeps its three counts apart, because a month has no fixed length.

pub module

must not panic
must terminate

part parts/calendar
part parts/applying
part parts/between
part parts/moments
part parts/comparing
part parts/schedules
part parts/renewals
part parts/weekends
part parts/cycles
part parts/charging
part parts/terms
part parts/schedule_terms
part proofs/calendar
part proofs/comparing
part proofs/schedules
part proofs/charging

import time { Date }

const months_per_year = 12
const days_per_week = 7
const seconds_per_minute = 60
const seconds_per_hour = 3600
const seconds_per_day = 86_400

// A length of time. Each count has its own sign, so a period can be "a month less a day".
//
// `==` compares the counts, so one day isn't `==` to 86,400 seconds.
pub data Period { months: Int = 0, days: Int = 0, seconds: Int = 0 }

// The exact answer has a count that doesn't fit in an Int.
pub data Overflow {}

Overflow is Shown {
  fn text(self) -> LogLine { "the period has too many months, days or seconds" }
}

// Makes a period from everyday units, as in `Period.of(years: 1, weeks: 2)`. Years are kept as
// months, weeks as days, and hours and minutes as seconds.
pub fn Period.of(
  years: Int = 0,
  months: Int = 0,
  weeks: Int = 0,
  days: Int = 0,
  hours: Int = 0,
  minutes: Int = 0,
  seconds: Int = 0,
) -> Period fails Overflow {
  spec all_months = years * 12 + months
  spec all_days = weeks * 7 + days
  spec all_seconds = (hours * 60 + minutes) * 60 + seconds
  claim succeeds == counts_fit(all_months, all_days, all_seconds)
  claim if succeeds { result.has_counts(all_months, all_days, all_seconds) }
  claim terminates

  from_wide_counts(
    i128(years) * months_per_year + months,
    i128(weeks) * days_per_week + days,
    i128(hours) * seconds_per_hour + i128(minutes) * seconds_per_minute + seconds,
  )
}

// Adds months to months, days to days and seconds to seconds.
pub fn Period.plus(self, other: Period) -> Period fails Overflow {
  spec months = @months + other.months
  spec days = @days + other.days
  spec seconds = @seconds + other.seconds
  claim succeeds == counts_fit(months, days, seconds)
  claim if succeeds { result.has_counts(months, days, seconds) }
  claim terminates

  from_wide_counts(
    i128(@months) + other.months,
    i128(@days) + other.days,
    i128(@seconds) + other.seconds,
  )
}

// Subtracts months from months, days from days and seconds from seconds.
pub fn Period.minus(self, other: Period) -> Period fails Overflow {
  spec months = @months - other.months
  spec days = @days - other.days
  spec seconds = @seconds - other.seconds
  claim succeeds == counts_fit(months, days, seconds)
  claim if succeeds { result.has_counts(months, days, seconds) }
  claim terminates

  from_wide_counts(
    i128(@months) - other.months,
    i128(@days) - other.days,
    i128(@seconds) - other.seconds,
  )
}

// Multiplies each count by `factor`.
pub fn Period.times(self, factor: Int) -> Period fails Overflow {
  claim succeeds == counts_fit(@months * factor, @days * factor, @seconds * factor)
  claim if succeeds {
    result.has_counts(@months * factor, @days * factor, @seconds * factor)
  }

  claim terminates

  from_wide_counts(i128(@months) * factor, i128(@days) * factor, i128(@seconds) * factor)
}

// Flips the sign of each count. It fails only if a count is the smallest Int.
pub fn Period.negated(self) -> Period fails Overflow {
  claim succeeds == counts_fit(-@months, -@days, -@seconds)
  claim if succeeds { result.has_counts(-@months, -@days, -@seconds) }
  claim terminates

  @times(-1)
}

// Moves whole days out of the seconds, and gives the days and the seconds the same sign. The months
// are left alone, however many days there are.
pub fn Period.simplified(self) -> Period fails Overflow {
  spec total = @days * 86_400 + @seconds
  claim succeeds == fits_in_int(total / 86_400)
  claim if succeeds {
    result.months == @months and result.days * 86_400 + result.seconds == total
  }

  claim if succeeds { result.is_simple() }
  claim terminates

  fixed = @fixed_seconds()
  from_wide_counts(@months, fixed / seconds_per_day, fixed % seconds_per_day)
}

// The length of the days and the seconds together, which is the same from every start.
fn Period.fixed_seconds(self) -> i128 { i128(@days) * seconds_per_day + @seconds }

fn from_wide_counts(months: i128, days: i128, seconds: i128) -> Period fails Overflow {
  Period { months: narrow(months), days: narrow(days), seconds: narrow(seconds) }
}

fn narrow(count: i128) -> Int fails Overflow { Int.of(count) else fail Overflow {} }
