// Periods and moments. A moment's date is the one in UTC.

part of periods

const micros_per_second = 1_000_000

// Returns the moment at which the period ends, if it begins at `start`. The months and the days
// keep the time of day, and any fraction of a second is kept too.
pub fn Period.add_to_moment(self, start: Moment, rule: MonthEnd) -> Moment fails DateError {
  spec end = start.micros() + @length(time.date_of(start), rule) * 1_000_000
  claim if not is_moment_in_range(start.micros()) {
    fails :out_of_range
  } else if is_refused(time.date_of(start), @months, rule) {
    fails :no_such_day
  } else if not is_moment_in_range(end) {
    fails :out_of_range
  } else {
    succeeds and result.micros() == end
  }

  claim terminates

  check_range(start)
  length = @seconds_from(time.date(start), rule) else fail :no_such_day
  micros = Int.of(length * micros_per_second + start.micros()) else fail :out_of_range
  moment = Moment.checked_from_micros(micros) else fail :out_of_range
  check_range(moment)
  moment
}

// Like `between`, with what's left of a day in seconds. Moments from a clock have microseconds,
// which a period can't hold, so first call `round_down(1s)` on both.
pub fn Period.between_moments(start: Moment, end: Moment, rule: MonthEnd) -> Period
    fails DateError {
  spec micros = end.micros() - start.micros()
  claim if not is_moment_in_range(start.micros()) or not is_moment_in_range(end.micros()) {
    fails :out_of_range
  } else if micros % 1_000_000 != 0 {
    fails :part_of_a_second
  } else {
    succeeds
  }

  claim if succeeds {
    not is_refused(time.date_of(start), result.months, rule)
      and result.length(time.date_of(start), rule) * 1_000_000 == micros
  }

  claim if succeeds { result.is_simple() and result.months * micros.sign() >= 0 }
  claim if succeeds { months_fit_moments(start, result.months, end, rule) }
  claim if succeeds {
    every months: Int {
      if months_fit_moments(start, months, end, rule) { months.abs() <= result.months.abs() }
    }
  }

  claim if succeeds {
    if start <= end {
      result.months >= 0 and result.days >= 0 and result.seconds >= 0
    } else {
      result.months <= 0 and result.days <= 0 and result.seconds <= 0
    }
  }

  claim terminates

  check_range(start)
  check_range(end)
  distance = end - start
  if distance % 1s != 0s { fail :part_of_a_second }

  seconds = distance / 1s
  first = time.date(start)
  proof time.date_round_trip_from_day(start.micros().floor_div(86_400_000_000))
  proof time.date_round_trip_from_day(time.epoch_day(first) + seconds / 86_400)
  last = first.plus_days(seconds / seconds_per_day) else panic("it's between the two moments")
  Period { ..Period.between(first, last, rule), seconds: seconds % seconds_per_day }
}

// A Moment can be outside the years that a Date holds, and `time.date` would silently clamp it.
fn check_range(moment: Moment) fails DateError {
  if not (time.min_millis <= moment.ms() <= time.max_millis) { fail :out_of_range }
}
