// Applying a period to a date.

part of periods

// Why a period couldn't be applied or found.
pub type DateError =
  // The rule is `:refuse`, and the month that was reached is too short for the starting day.
  | no_such_day
  // A date or a moment is outside the years 0 to 9999.
  | out_of_range
  // The period's seconds aren't a whole number of days, so a date would lose some of them.
  | part_of_a_day
  // Two moments aren't a whole number of seconds apart, so no period leads from one to the other.
  | part_of_a_second

DateError is Shown {
  fn text(self) -> LogLine {
    match self {
      :no_such_day => "that month has no such day"
      :out_of_range => "the date is outside the years 0 to 9999"
      :part_of_a_day => "part of a day can't be added to a date"
      :part_of_a_second => "the moments aren't a whole number of seconds apart"
    }
  }
}

// Returns the date on which the period ends, if it begins on `start`. The months are added first,
// all at once, and then the days and the seconds. For part of a day, use `add_to_moment`.
pub fn Period.add_to(self, start: Date, rule: MonthEnd) -> Date fails DateError {
  spec end = day_after(start, @months, rule) + @days + @seconds / 86_400
  claim if @seconds % 86_400 != 0 {
    fails :part_of_a_day
  } else if is_refused(start, @months, rule) {
    fails :no_such_day
  } else if not is_in_range(end) {
    fails :out_of_range
  } else {
    succeeds and time.epoch_day(result) == end
  }

  claim terminates

  if @seconds % seconds_per_day != 0 { fail :part_of_a_day }
  length = @seconds_from(start, rule) else fail :no_such_day
  days = Int.of(length / seconds_per_day) else fail :out_of_range
  start.plus_days(days) else fail :out_of_range
}

// Returns the period's length if it begins on `start`, or none if the rule refuses that start.
fn Period.seconds_from(self, start: Date, rule: MonthEnd) -> i128? {
  claim (result is none) == is_refused(start, @months, rule)
  claim if result is some(seconds) { seconds == @length(start, rule) }

  days = try days_in_months(start, @months, rule)
  days * seconds_per_day + @fixed_seconds()
}
