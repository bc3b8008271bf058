// The period found between two dates or two moments leads to the end, and misses no whole month.

part of proved

// Adding the period found between two dates to the first succeeds, and gives the second.
pub proof fn between_leads_to_the_end(start: Date, end: Date, rule: MonthEnd) {
  claim Period.between(start, end, rule).add_to(start, rule) == end

  time.epoch_day_round_trip(end)
}

// The same holds for moments.
pub proof fn between_moments_leads_to_the_end(start: Moment, end: Moment, rule: MonthEnd) {
  claim if Period.between_moments(start, end, rule) returns period {
    period.add_to_moment(start, rule) == end
  }
}

// A clock's moments always have a period between them, once they're rounded down to a second.
pub proof fn rounded_moments_have_a_period(start: Moment, end: Moment, rule: MonthEnd) {
  require periods.is_moment_in_range(start.micros()), periods.is_moment_in_range(end.micros())

  claim Period.between_moments(start.round_down(1s), end.round_down(1s), rule) succeeds
}

// A caller can't add more months than were found, without passing the end or being refused. The
// months that were found don't pass it.
pub proof fn no_whole_month_is_missed(start: Date, end: Date, months: Int, rule: MonthEnd) {
  spec found = Period.between(start, end, rule).months
  claim Period { months: found }.add_to(start, rule) returns reached
    and (start <= reached <= end or end <= reached <= start)
  claim if Period { months }.add_to(start, rule) returns reached
      and (start <= reached <= end or end <= reached <= start) {
    months.abs() <= found.abs()
  }

  // Both dates are in range, so every day between them is too.
  time.epoch_day_round_trip(start)
  time.epoch_day_round_trip(end)
}

// The same holds for moments.
pub proof fn no_whole_month_is_missed_between_moments(
  start: Moment,
  end: Moment,
  months: Int,
  rule: MonthEnd,
) {
  claim if Period.between_moments(start, end, rule) returns found {
    Period { months: found.months }.add_to_moment(start, rule) returns reached
      and (start <= reached <= end or end <= reached <= start)
  }

  claim if Period.between_moments(start, end, rule) returns found
      and Period { months }.add_to_moment(start, rule) returns reached
      and (start <= reached <= end or end <= reached <= start) {
    months.abs() <= found.months.abs()
  }
}
