// Finding the billing cycle that a date is in.

part of periods

// The days from one renewal up to, but not including, the next that isn't skipped.
pub data Cycle {
  // The number of the renewal that begins it.
  number: Int,
  begins: Date,
  next_begins: Date,
  // Its days before the date that was asked about.
  days_used: Int,
  days: Int,
}

// Returns the cycle that `date` is in, or none if it's before the first date. It fails only with
// `:out_of_range`, when the next renewal does.
pub fn Schedule.cycle_of(self, date: Date) -> Cycle? fails ScheduleError {
  claim if date < @first {
    succeeds and result is none
  } else if @runs_out_after(time.epoch_day(date)) {
    fails :out_of_range
  } else {
    succeeds and result is some(cycle) and @has_cycle(cycle, date)
  }

  claim terminates

  if date < @first { return none }
  @cycle_around(date)
}

// Like `cycle_of`, for a date that's known not to be before the first.
fn Schedule.cycle_around(self, date: Date) -> Cycle fails ScheduleError {
  require date >= @first
  claim if @runs_out_after(time.epoch_day(date)) {
    fails :out_of_range
  } else {
    succeeds and @has_cycle(result, date)
  }

  claim if succeeds {
    0 <= result.number < renewal_limit and 0 <= result.days_used < result.days < days_in_calendar
  }

  latest = @latest_renewal(date)
  next = @next_renewal(date)
  proof starts_on_the_first_date(self)
  proof renewals_are_in_order(self, 0, next.number)
  proof renewals_are_in_order(self, next.number, latest.number)
  prove next.number == @following(latest.number)
  Cycle {
    number: latest.number,
    begins: latest.date,
    next_begins: next.date,
    days_used: time.days_between(latest.date, date),
    days: time.days_between(latest.date, next.date),
  }
}
