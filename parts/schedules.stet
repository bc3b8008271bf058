// Schedules, their renewals and their cycles.

part of periods

// Why a schedule couldn't be made, or couldn't answer.
pub type ScheduleError =
  // The period's seconds aren't a whole number of days.
  | part_of_a_day
  // The period's months or days are negative, or both are zero.
  | not_forward
  // A span's second date is before its first.
  | backward
  // The answer needs a renewal that's after the year 9999.
  | out_of_range
  // A charge doesn't fit in an Int.
  | overflow

ScheduleError is Shown {
  fn text(self) -> LogLine {
    match self {
      :part_of_a_day => "a schedule's period can't have part of a day"
      :not_forward => "a schedule's period has to go forward"
      :backward => "the span ends before it begins"
      :out_of_range => "the next renewal is after the year 9999"
      :overflow => "the charge has too many cents"
    }
  }
}

// A schedule can't keep off weekends, because its period is only one or two days. This isn't a case
// of ScheduleError, so that callers who never ask for that needn't handle it.
pub data PeriodTooShort {}

PeriodTooShort is Shown {
  fn text(self) -> LogLine {
    "to keep off weekends, a schedule's period has to be at least 3 days"
  }
}

// Dates that recur. Renewal n is where n times the period ends, if it begins on the first date. In
// a schedule that keeps off weekends, each renewal after the first date then waits out a weekend.
pub type Schedule {
  pub readonly first: Date,
  pub readonly period: Period,
  pub readonly rule: MonthEnd,
  pub readonly keeps_off_weekends: Bool,
}
  claim @period.seconds % 86_400 == 0 and @period.goes_forward()
  claim if @keeps_off_weekends { not @period.fits_in_a_weekend() }

// One of a schedule's dates. Renewal 0 is the first date.
pub data Renewal { number: Int, date: Date }

// The days from one renewal up to, but not including, the next that isn't skipped.
pub data Cycle {
  // The number of the renewal that begins it.
  number: Int,
  begins: Date,
  next_begins: Date,
  // Its days before the date that was asked about.
  days_used: Int,
  days: Int,
}

const last_date = Date { year: 9999, month: 12, day: 31 }
const days_per_weekend = 2

// `Date.weekday` counts from 1 for Monday.
const saturday = 6
const next_monday = 8

// Makes a schedule. The period's seconds count as days, so 48 hours is two days. Under `:refuse`, a
// renewal that's refused is skipped, and the others keep their numbers.
pub fn Schedule.new(first: Date, period: Period, rule: MonthEnd) -> Schedule fails ScheduleError {
  claim if period.seconds % 86_400 != 0 {
    fails :part_of_a_day
  } else if not period.goes_forward() {
    fails :not_forward
  } else {
    succeeds and result.first == first and result.period == period and result.rule == rule
  }

  claim if succeeds { not result.keeps_off_weekends }
  claim terminates

  if period.seconds % seconds_per_day != 0 { fail :part_of_a_day }
  days = period.whole_days()
  if period.months < 0 or days < 0 or period.months == 0 and days == 0 { fail :not_forward }
  Schedule { first, period, rule, keeps_off_weekends: false }
}

// Returns the same schedule, but with each renewal that's on a Saturday or a Sunday moved to the
// Monday after. Renewal 0 stays on the first date. It fails for a period of one or two days.
pub fn Schedule.off_weekends(self) -> Schedule fails PeriodTooShort {
  claim fails == @period.fits_in_a_weekend()
  claim if succeeds {
    result.first == @first and result.period == @period and result.rule == @rule
  }

  claim if succeeds { result.keeps_off_weekends }
  claim terminates

  // Renewals would share a Monday, and the cycles between them would be empty.
  if @period.months == 0 and @period.whole_days() <= days_per_weekend { fail PeriodTooShort {} }
  Schedule { ..self, keeps_off_weekends: true }
}

// Returns the first renewal that's strictly after `date`. It fails only with `:out_of_range`.
pub fn Schedule.next_renewal(self, date: Date) -> Renewal fails ScheduleError {
  claim if @runs_out_after(time.epoch_day(date)) { fails :out_of_range } else { succeeds }
  claim if succeeds { @has(result) and result.date > date }
  claim if succeeds {
    every number in 0..result.number {
      if @renews(number) { @day_of(number) <= time.epoch_day(date) }
    }
  }

  claim terminates

  for number in @estimate(date)..@estimate(last_date) + 2 {
    invariant every earlier in 0..number {
      if @renews(earlier) and is_in_range(@day_of(earlier)) {
        @day_of(earlier) <= time.epoch_day(date)
      }
    }

    prove every earlier in 0..number { @day_of(earlier) < @day_of(number) } by {
      renewals_are_in_order(self, earlier, number)
    }

    if @renewal(number) is some(renewal) and renewal.date > date { return renewal }
  }

  fail :out_of_range
}

// Returns the cycle that `date` is in, or none if it's before the first date. It fails only with
// `:out_of_range`, when the next renewal does.
pub fn Schedule.cycle_of(self, date: Date) -> Cycle? fails ScheduleError {
  claim if date < @first {
    succeeds and result is none
  } else if @runs_out_after(time.epoch_day(date)) {
    fails :out_of_range
  } else {
    succeeds and result is some(cycle) and @has_cycle(cycle, date)
  }

  claim terminates

  if date < @first { return none }
  @cycle_around(date)
}

// Returns the renewals from `from` up to, but not including, `to`. It fails only with `:backward`.
pub fn Schedule.renewals(self, from: Date, to: Date) -> List<Renewal> fails ScheduleError {
  claim if to < from { fails :backward } else { succeeds }
  claim if succeeds {
    every renewal in result { @has(renewal) and from <= renewal.date < to }
  }

  claim if succeeds {
    every number: Int {
      if @renews_in(number, from, to) {
        any renewal in result { renewal.number == number }
      }
    }
  }

  claim if succeeds {
    every at in 1..result.size { result[at - 1].date < result[at].date }
  }

  claim terminates

  if to < from { fail :backward }

  var found = List<Renewal>()
  for number in @estimate(from)..@estimate(to) + 2 {
    invariant every renewal in found { renewal.number < number }
    invariant every earlier: Int {
      if earlier < number and @renews_in(earlier, from, to) {
        any renewal in found { renewal.number == earlier }
      }
    }

    prove every renewal in found { @day_of(renewal.number) < @day_of(number) } by {
      renewals_are_in_order(self, renewal.number, number)
    }

    if @renewal(number) is some(renewal) and from <= renewal.date < to { found.push(renewal) }
  }

  found
}

fn Schedule.cycle_around(self, date: Date) -> Cycle fails ScheduleError {
  require date >= @first
  claim if @runs_out_after(time.epoch_day(date)) {
    fails :out_of_range
  } else {
    succeeds and @has_cycle(result, date)
  }

  claim if succeeds {
    0 <= result.number < 3_652_425 and 0 <= result.days_used < result.days < 3_652_425
  }

  latest = @latest_renewal(date)
  next = @next_renewal(date)
  proof starts_on_the_first_date(self)
  proof renewals_are_in_order(self, 0, next.number)
  proof renewals_are_in_order(self, next.number, latest.number)
  prove next.number == @following(latest.number)
  Cycle {
    number: latest.number,
    begins: latest.date,
    next_begins: next.date,
    days_used: time.days_between(latest.date, date),
    days: time.days_between(latest.date, next.date),
  }
}

// Returns the last renewal that's on or before `date`.
fn Schedule.latest_renewal(self, date: Date) -> Renewal {
  require date >= @first
  claim @has(result) and result.date <= date
  claim every number: Int {
    if number > result.number and @renews(number) { @day_of(number) > time.epoch_day(date) }
  }

  proof starts_on_the_first_date(self)
  for number in reverse 1..@estimate(date) + 2 {
    invariant every later: Int {
      if later >= number and @renews(later) { @day_of(later) > time.epoch_day(date) }
    }

    proof renewals_are_in_order(self, 0, number)
    if @renewal(number) is some(renewal) and renewal.date <= date { return renewal }
  }

  Renewal { number: 0, date: @first }
}

// Returns the renewal with this number, or none if it's skipped or after the year 9999.
fn Schedule.renewal(self, number: Int) -> Renewal? {
  proved require number >= 0
  claim (result is not none) == (@renews(number) and is_in_range(@day_of(number)))
  claim if result is some(renewal) { renewal.number == number and @has(renewal) }

  months = try Int.of(i128(@period.months) * number)
  days = try Int.of(@period.whole_days() * number)
  date = Period { months, days }.add_to(@first, @rule) catch _ { return none }
  if not @keeps_off_weekends or number == 0 { return Renewal { number, date } }
  Renewal { number, date: wait_out_weekend(date) }
}

fn wait_out_weekend(date: Date) -> Date {
  claim time.epoch_day(result) == first_weekday_from(time.epoch_day(date))

  weekday = date.weekday()
  if weekday < saturday { return date }
  date.plus_days(next_monday - weekday) else panic("the calendar ends on a Friday")
}

// Returns how many periods of average length fit from the first date to `date`, so that no search
// has to walk there. Renewals with lower numbers are before `date`, and those from two higher on
// are after it.
fn Schedule.estimate(self, date: Date) -> Int {
  claim 0 <= result <= max(0, time.epoch_day(date) - time.epoch_day(@first))
  claim every number in 0..result { @day_of(number) < time.epoch_day(date) }
  claim every number: Int {
    if number >= result + 2 { @day_of(number) > time.epoch_day(date) }
  }

  average = i128(@period.months) * seconds_per_average_month + @period.fixed_seconds()
  elapsed = i128(max(time.days_between(@first, date), 0)) * seconds_per_day
  count = elapsed / average

  // A renewal strays from its average by less than one period, even if it waits for Monday, which
  // is why there's a margin of one renewal on each side.
  proof renewal_is_near_average(self, count + 2)
  proof renewal_is_near_average(self, count - 1)
  prove average * count <= elapsed < average * count + average
  prove every number in 0..count { @day_of(number) < time.epoch_day(date) } by {
    renewals_are_in_order(self, number, count - 1)
  }

  Int(count)
}

// The days, with the seconds counted as days. There may be too many for an Int.
fn Period.whole_days(self) -> i128 { i128(@days) + @seconds / seconds_per_day }
