// The terms that the claims are written in. None of this is built, and the code shares none of it.

part of periods

pub spec fn Period.has_counts(self, months: Int, days: Int, seconds: Int) -> Bool {
  @months == months and @days == days and @seconds == seconds
}

pub spec fn Period.is_simple(self) -> Bool {
  @days >= 0 and 0 <= @seconds < 86_400 or @days <= 0 and -86_400 < @seconds <= 0
}

pub spec fn counts_fit(months: Int, days: Int, seconds: Int) -> Bool {
  fits_in_int(months) and fits_in_int(days) and fits_in_int(seconds)
}

pub spec fn fits_in_int(count: Int) -> Bool { -(1 << 63) <= count < 1 << 63 }

// Months are numbered from January of the year 0, and go on without end in both directions.
pub spec fn month_number(date: Date) -> Int { date.year * 12 + date.month - 1 }

pub spec fn month_size(month: Int) -> Int {
  time.month_length(month.floor_div(12), month.floor_mod(12) + 1)
}

// The day on which a month begins, counted from 1970-01-01. `months_follow_on` and
// `agrees_with_std` show that this is the Gregorian calendar.
pub spec fn month_start(month: Int) -> Int {
  opaque
  year = month.floor_div(12)
  months_done = month.floor_mod(12)
  leap_days = (year + 3).floor_div(4) - (year + 99).floor_div(100) + (year + 399).floor_div(400)
  february_lacks = if months_done < 2 { 0 } else if time.is_leap_year(year) { 1 } else { 2 }
  (year * 365 + leap_days) + ((months_done * 367 + 5) / 12 - february_lacks) - 719_528
}

pub spec fn is_refused(start: Date, months: Int, rule: MonthEnd) -> Bool {
  rule == :refuse and start.day > month_size(month_number(start) + months)
}

// The day that is `months` after `start`, counted from 1970-01-01.
pub spec fn day_after(start: Date, months: Int, rule: MonthEnd) -> Int {
  month = month_number(start) + months
  same_day = month_start(month) + start.day - 1
  last_day = month_start(month) + month_size(month) - 1
  match rule {
    :clamp => min(same_day, last_day)
    :keep_end if start.day == month_size(month_number(start)) => last_day
    :keep_end => min(same_day, last_day)
    :first_of_next => min(same_day, last_day + 1)
    :spill | :refuse => same_day
  }
}

// Whether adding `months` to `start` is allowed, and stops somewhere from `start` to `end`.
pub spec fn months_fit(start: Date, months: Int, end: Date, rule: MonthEnd) -> Bool {
  from = time.epoch_day(start)
  to = time.epoch_day(end)
  not is_refused(start, months, rule)
    and min(from, to) <= day_after(start, months, rule) <= max(from, to)
}

// The same for moments, where the months keep the time of day.
pub spec fn months_fit_moments(start: Moment, months: Int, end: Moment, rule: MonthEnd) -> Bool {
  date = time.date_of(start)
  reached = (day_after(date, months, rule) - time.epoch_day(date)) * 86_400_000_000
  distance = end.micros() - start.micros()
  not is_refused(date, months, rule) and min(0, distance) <= reached <= max(0, distance)
}

// The seconds from `start` to the end of the period.
pub spec fn Period.length(self, start: Date, rule: MonthEnd) -> Int {
  (day_after(start, @months, rule) + @days - time.epoch_day(start)) * 86_400 + @seconds
}

// How `a` compares with `b` when both begin on `start`, or none if the rule refuses either.
pub spec fn outcome(a: Period, b: Period, start: Date, rule: MonthEnd) -> Order? {
  if is_refused(start, a.months, rule) or is_refused(start, b.months, rule) { return none }
  if a.length(start, rule) < b.length(start, rule) { return :shorter }
  if a.length(start, rule) > b.length(start, rule) { return :longer }
  :equal
}

// Whether two periods have the same months, or average lengths that are more than 8 days apart.
pub spec fn needs_no_search(a: Period, b: Period) -> Bool {
  a.months == b.months or (a.average_length() - b.average_length()).abs() > 8 * 86_400
}

// In seconds. An average month is 30.436875 days.
pub spec fn Period.average_length(self) -> Int { @months * 2_629_746 + @days * 86_400 + @seconds }

pub spec fn Example.shows(self, a: Period, b: Period, rule: MonthEnd) -> Bool {
  outcome(a, b, @start, rule) == @order
}

// Whether both periods end in the years 0 to 9999, if they begin at midnight on `start`.
pub spec fn can_try(a: Period, b: Period, start: Date, rule: MonthEnd) -> Bool {
  is_in_range(time.epoch_day(start) + a.length(start, rule).floor_div(86_400))
    and is_in_range(time.epoch_day(start) + b.length(start, rule).floor_div(86_400))
}

// Whether an example can be tried, unless its start and the two ends span more than 9,600 years.
pub spec fn Example.has_room(self, a: Period, b: Period, rule: MonthEnd) -> Bool {
  earliest = min(0, min(a.length(@start, rule), b.length(@start, rule)))
  latest = max(0, max(a.length(@start, rule), b.length(@start, rule)))
  latest - earliest > 24 * 146_097 * 86_400 or can_try(a, b, @start, rule)
}

// Whether two dates are at the same place in their 400-year eras.
pub spec fn is_whole_eras_from(start: Date, other: Date) -> Bool {
  (other.year - start.year) % 400 == 0 and other.month == start.month and other.day == start.day
}

// This is the old name, which stays only because callers' own claims may use it.
pub spec fn is_whole_cycles_from(start: Date, other: Date) -> Bool {
  is_whole_eras_from(start, other)
}

// Whether every start that has an outcome has one from `low` to `high`.
pub spec fn stays_within(a: Period, b: Period, rule: MonthEnd, low: Order, high: Order) -> Bool {
  every start: Date { is_within(outcome(a, b, start, rule), low, high) }
}

pub spec fn is_within(found: Order?, low: Order, high: Order) -> Bool {
  order = found else return true
  Int(low) <= Int(order) <= Int(high)
}

// Whether a day, counted from 1970-01-01, is in the years 0 to 9999.
pub spec fn is_in_range(day: Int) -> Bool { -719_528 <= day <= 2_932_896 }

// The same, for the microseconds since 1970.
pub spec fn is_moment_in_range(micros: Int) -> Bool {
  is_in_range(micros.floor_div(86_400_000_000))
}
