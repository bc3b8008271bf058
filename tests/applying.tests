import periods { DateError, MonthEnd, Period }
import ./inputs { FewDays, FewMonths, add_days, date }
import ./model { walk }

// The ends under each rule, in the order clamp, keep_end, first_of_next, spill, refuse.
fn ends(start: Str, months: Int) -> Text {
  MonthEnd.all
    .map(rule => "{Period { months }.add_to(date(start), rule)}" catch :no_such_day { "-" })
    .join(" ")
}

test ends {
  "2027-01-15", 1  => "2027-02-15 2027-02-15 2027-02-15 2027-02-15 2027-02-15"
  "2027-01-31", 1  => "2027-02-28 2027-02-28 2027-03-01 2027-03-03 -"
  "2028-01-31", 1  => "2028-02-29 2028-02-29 2028-03-01 2028-03-02 -"
  "2027-01-31", 2  => "2027-03-31 2027-03-31 2027-03-31 2027-03-31 2027-03-31"
  "2027-02-28", 1  => "2027-03-28 2027-03-31 2027-03-28 2027-03-28 2027-03-28"
  "2028-02-28", 1  => "2028-03-28 2028-03-28 2028-03-28 2028-03-28 2028-03-28"
  "2027-03-31", -1 => "2027-02-28 2027-02-28 2027-03-01 2027-03-03 -"
  "2027-04-30", -1 => "2027-03-30 2027-03-31 2027-03-30 2027-03-30 2027-03-30"
  "2028-02-29", 12 => "2029-02-28 2029-02-28 2029-03-01 2029-03-01 -"
  "2096-02-29", 48 => "2100-02-28 2100-02-28 2100-03-01 2100-03-01 -"
  "2396-02-29", 48 => "2400-02-29 2400-02-29 2400-02-29 2400-02-29 2400-02-29"
}

test "the months are added before the days" {
  expect Period { months: 1, days: 2 }.add_to(date("2027-01-30"), :clamp) == date("2027-03-02")
  expect Period { months: 1, days: 2 }.add_to(date("2027-01-30"), :refuse) fails :no_such_day
}

test "seconds can be added to a date only if they are whole days" {
  expect Period.of(hours: -48).add_to(date("2027-01-01"), :clamp) == date("2026-12-30")
  expect Period.of(hours: 25).add_to(date("2027-01-01"), :clamp) fails :part_of_a_day
}

test "an end outside the calendar is a failure" {
  rule = each(MonthEnd.all)
  expect Period { months: 119_999 }.add_to(date("0000-01-31"), rule) == date("9999-12-31")
  expect Period { days: 1 }.add_to(date("9999-12-31"), rule) fails :out_of_range
  expect Period { months: -1 }.add_to(date("0000-01-31"), rule) fails :out_of_range

  count = each(Int.min_value(), Int.max_value())
  expect Period { months: count, days: count }.add_to(date("2027-01-01"), rule) fails :out_of_range
}

test "the months may leave the calendar if the days come back" {
  expect Period { months: 1, days: -31 }.add_to(date("9999-12-31"), :clamp) == date("9999-12-31")

  eras = 1_000_000_000_000
  there_and_back = Period { months: -4800 * eras, days: 146_097 * eras + 1 }
  expect there_and_back.add_to(date("2028-02-29"), :refuse) == date("2028-03-01")
}

test "short months mean that going back may not undo going forward" {
  month = Period { months: 1 }
  there = month.add_to(date("2027-01-31"), :clamp)
  expect month.negated().add_to(there, :clamp) == date("2027-01-28")
  expect month.negated().add_to(there, :keep_end) == date("2027-01-31")
}

test "part of a day is reported before a refused day, and that before an end out of range" {
  start = date("9999-12-31")
  expect Period { months: 2, seconds: 1 }.add_to(start, :refuse) fails :part_of_a_day
  expect Period { months: 2 }.add_to(start, :refuse) fails :no_such_day
  expect Period { months: 3 }.add_to(start, :refuse) fails :out_of_range
}

test "each failure says what went wrong" {
  expect "{DateError.no_such_day}" == "that month has no such day"
  expect "{DateError.out_of_range}" == "the date is outside the years 0 to 9999"
  expect "{DateError.part_of_a_day}" == "part of a day can't be added to a date"
  expect "{DateError.part_of_a_second}" == "the moments aren't a whole number of seconds apart"
}

test "adding agrees with the model around the turn of a century" (
  months: FewMonths,
  days: FewDays,
) {
  first = date(each("1999-12-01", "2099-12-01"))
  for start in first.through(add_days(first, 125)) {
    for rule in MonthEnd.all {
      if walk(start, months, days, rule) is some(end) {
        expect Period { months, days }.add_to(start, rule) == end
      } else {
        expect Period { months, days }.add_to(start, rule) fails :no_such_day
      }
    }
  }
}
