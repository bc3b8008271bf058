// What a schedule is, how one is made, and how its calls can fail.

part of periods

// Why a schedule couldn't be made, or couldn't answer.
pub type ScheduleError =
  // The period's seconds aren't a whole number of days.
  | part_of_a_day
  // The period's months or days are negative, or both are zero.
  | not_forward
  // A span's second date is before its first.
  | backward
  // The answer needs a renewal that's after the year 9999.
  | out_of_range
  // A charge doesn't fit in an Int.
  | overflow

ScheduleError is Shown {
  fn text(self) -> LogLine {
    match self {
      :part_of_a_day => "a schedule's period can't have part of a day"
      :not_forward => "a schedule's period has to go forward"
      :backward => "the span ends before it begins"
      :out_of_range => "the next renewal is after the year 9999"
      :overflow => "the charge has too many cents"
    }
  }
}

// Dates that recur. Renewal n is where n times the period ends, if it begins on the first date. In
// a schedule that keeps off weekends, each renewal after the first date then waits out a weekend.
pub type Schedule {
  pub readonly first: Date,
  pub readonly period: Period,
  pub readonly rule: MonthEnd,
  pub readonly keeps_off_weekends: Bool,
}
  claim @period.seconds % 86_400 == 0 and @period.goes_forward()
  claim if @keeps_off_weekends { not @period.fits_in_a_weekend() }

// Makes a schedule. The period's seconds count as days, so 48 hours is two days. Under `:refuse`, a
// renewal that's refused is skipped, and the others keep their numbers.
pub fn Schedule.new(first: Date, period: Period, rule: MonthEnd) -> Schedule fails ScheduleError {
  claim if period.seconds % 86_400 != 0 {
    fails :part_of_a_day
  } else if not period.goes_forward() {
    fails :not_forward
  } else {
    succeeds and result.first == first and result.period == period and result.rule == rule
  }

  claim if succeeds { not result.keeps_off_weekends }
  claim terminates

  if period.seconds % seconds_per_day != 0 { fail :part_of_a_day }
  days = period.whole_days()
  if period.months < 0 or days < 0 or period.months == 0 and days == 0 { fail :not_forward }
  Schedule { first, period, rule, keeps_off_weekends: false }
}

// The days, with the seconds counted as days. There may be too many for an Int.
fn Period.whole_days(self) -> i128 { i128(@days) + @seconds / seconds_per_day }
