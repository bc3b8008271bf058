import periods { MonthEnd, Period }
import time

fn at(text: Str) -> Moment { time.parse(text) else panic("{text} isn't a moment") }

test "months and days keep the time of day, to the microsecond" {
  end = Period { months: 1, days: 1 }.add_to_moment(at("1969-01-31T09:30:00.000001Z"), :clamp)
  expect end == at("1969-03-01T09:30:00.000001Z")
}

test "seconds are added after the months" {
  period = Period.of(months: 1, hours: 2)
  expect period.add_to_moment(at("2027-01-30T23:00:00Z"), :clamp) == at("2027-03-01T01:00:00Z")
  expect period.add_to_moment(at("2027-01-30T23:00:00Z"), :refuse) fails :no_such_day
}

test "a month counts only once its time of day is reached" {
  start = at("2027-01-15T12:00:00Z")
  expect Period.between_moments(start, at("2027-02-15T12:00:00Z"), :clamp) == Period { months: 1 }
  expect Period.between_moments(start, at("2027-02-15T11:59:59Z"), :clamp)
    == Period { days: 30, seconds: 86_399 }
  expect Period.between_moments(start, at("2026-12-15T12:00:01Z"), :clamp)
    == Period { days: -30, seconds: -86_399 }
}

test "moments have to be whole seconds apart" {
  start = at("2027-01-06T00:00:00.5Z")
  expect Period.between_moments(start, start + 1s, :clamp) == Period { seconds: 1 }
  expect Period.between_moments(start, start + 1s + 1us, :clamp) fails :part_of_a_second
}

test "a moment outside the calendar is a failure" {
  first = at("0000-01-01T00:00:00Z")
  last = at("9999-12-31T23:59:59.999999Z")
  expect Period {}.add_to_moment(each(first, last), :clamp) succeeds
  expect Period { seconds: 1 }.add_to_moment(first - 1us, :clamp) fails :out_of_range
  expect Period { seconds: 1 }.add_to_moment(last, :clamp) fails :out_of_range
  expect Period { days: 1_000_000 * each(10, 1_000_000) }.add_to_moment(
    first, :clamp,
  ) fails :out_of_range
  expect Period.between_moments(first, last + 1us, :clamp) fails :out_of_range
}

test "the period between any two moments leads from one to the other" (
  dates: (time.Date, time.Date),
  seconds: (u16, u16),
) {
  rule = each(MonthEnd.all)
  start = dates.0.start_of_day() + seconds.0 * 1s + 250ms
  end = dates.1.start_of_day() + seconds.1 * 1s + 250ms
  expect Period.between_moments(start, end, rule).add_to_moment(start, rule) == end
}
