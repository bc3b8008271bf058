import periods { MonthEnd, Period }
import time
import ./inputs { add_days, date }
import ./model { walk_between_moments }

fn at(text: Str) -> Moment { time.parse(text) else panic("{text} isn't a moment") }

test "months and days keep the time of day, to the microsecond" {
  end = Period { months: 1, days: 1 }.add_to_moment(at("1969-01-31T09:30:00.000001Z"), :clamp)
  expect end == at("1969-03-01T09:30:00.000001Z")
}

test "seconds are added after the months" {
  period = Period.of(months: 1, hours: 2)
  expect period.add_to_moment(at("2027-01-30T23:00:00Z"), :clamp) == at("2027-03-01T01:00:00Z")
  expect period.add_to_moment(at("2027-01-30T23:00:00Z"), :refuse) fails :no_such_day
}

test "a month counts only once its time of day is reached" {
  start = at("2027-01-15T12:00:00Z")
  expect Period.between_moments(start, at("2027-02-15T12:00:00Z"), :clamp) == Period { months: 1 }
  expect Period.between_moments(start, at("2027-02-15T11:59:59Z"), :clamp)
    == Period { days: 30, seconds: 86_399 }
  expect Period.between_moments(start, at("2026-12-15T12:00:01Z"), :clamp)
    == Period { days: -30, seconds: -86_399 }
}

test "a moment's month ends are UTC's, so a month can end days before the local date's does" {
  month = Period { months: 1 }
  start = at("2027-03-01T08:00:00+09:00")
  expect month.add_to_moment(start, :clamp) == at("2027-03-28T23:00:00Z")
  expect month.add_to(date("2027-03-01"), :clamp) == date("2027-04-01")
  expect Period.between_moments(start, at("2027-04-01T08:00:00+09:00"), :clamp)
    == Period { months: 1, days: 3 }
}

test "a moment's day in UTC can be refused, though its local date isn't" {
  month = Period { months: 1 }
  expect month.add_to_moment(at("2027-01-28T20:00:00-05:00"), :refuse) fails :no_such_day
  expect month.add_to(date("2027-01-28"), :refuse) == date("2027-02-28")
}

// The months, days and seconds under each rule, in the order clamp, keep_end, first_of_next, spill,
// refuse.
fn counts_between(start: Str, end: Str) -> Text {
  MonthEnd.all
    .map(rule => {
      period = Period.between_moments(at("{start}Z"), at("{end}Z"), rule)
      "{period.months},{period.days},{period.seconds}"
    })
    .join(" ")
}

test counts_between {
  "2027-01-15T12:00:00", "2028-03-16T12:00:01" => "14,1,1 14,1,1 14,1,1 14,1,1 14,1,1"
  "2027-01-31T12:00:00", "2027-02-28T12:00:00" => "1,0,0 1,0,0 0,28,0 0,28,0 0,28,0"
  "2027-01-31T12:00:00", "2027-03-01T12:00:00" => "1,1,0 1,1,0 1,0,0 0,29,0 0,29,0"
  "2027-01-31T12:00:00", "2027-03-03T12:00:01" => "1,3,1 1,3,1 1,2,1 1,0,1 0,31,1"
  "2027-02-28T12:00:00", "2027-03-28T12:00:00" => "1,0,0 0,28,0 1,0,0 1,0,0 1,0,0"
  "2027-02-28T12:00:00", "2027-01-31T12:00:00" => "0,-28,0 -1,0,0 0,-28,0 0,-28,0 0,-28,0"
  "2027-03-31T12:00:00", "2027-03-01T11:59:59" => "0,-30,-1 0,-30,-1 -1,0,-1 -1,-2,-1 0,-30,-1"
}

// The starts are the days around two month ends. The ends are on every nearby day, at the start's
// time and a second to each side, since that's where a month begins to count.
test "the period between two moments has the most months that the model allows" {
  rule = each(MonthEnd.all)
  year = each(1969, 2028)
  time_of_day = each(0s, 24h - 1us)
  for month in ["01", "02"] {
    for offset in 0..6 {
      start = add_days(date("{year}-{month}-27"), offset).start_of_day() + time_of_day
      for days in -65..=65 {
        for seconds in -1..=1 {
          end = start + days * 24h + seconds * 1s
          expect Period.between_moments(start, end, rule) == walk_between_moments(start, end, rule)
        }
      }
    }
  }
}

test "moments have to be whole seconds apart" {
  start = at("2027-01-06T00:00:00.5Z")
  expect Period.between_moments(start, start + 1s, :clamp) == Period { seconds: 1 }
  expect Period.between_moments(start, start + 1s + 1us, :clamp) fails :part_of_a_second
}

test "rounding down makes a clock's moments whole seconds apart, even before 1970" {
  start = at("1969-12-31T23:59:59.9Z").round_down(1s)
  end = at("1970-01-01T00:00:00.2Z").round_down(1s)
  expect Period.between_moments(start, end, each(MonthEnd.all)) == Period { seconds: 1 }
}

test "a given moment that's out of range is reported first, and an end that is, last" {
  last = at("9999-12-31T23:59:59Z")
  expect Period { months: 2 }.add_to_moment(last + 1s, :refuse) fails :out_of_range
  expect Period { months: 2 }.add_to_moment(last, :refuse) fails :no_such_day
  expect Period.between_moments(last + 1.5s, last, :refuse) fails :out_of_range
}

test "a moment outside the calendar is a failure" {
  first = at("0000-01-01T00:00:00Z")
  last = at("9999-12-31T23:59:59.999999Z")
  expect Period {}.add_to_moment(each(first, last), :clamp) succeeds
  expect Period { seconds: 1 }.add_to_moment(first - 1us, :clamp) fails :out_of_range
  expect Period { seconds: 1 }.add_to_moment(last, :clamp) fails :out_of_range
  expect Period { days: 1_000_000 * each(10, 1_000_000) }.add_to_moment(
    first, :clamp,
  ) fails :out_of_range
  expect Period.between_moments(first, last + 1us, :clamp) fails :out_of_range
}

test "the period between any two moments leads from one to the other" (
  dates: (time.Date, time.Date),
  seconds: (u16, u16),
) {
  rule = each(MonthEnd.all)
  start = dates.0.start_of_day() + seconds.0 * 1s + 250ms
  end = dates.1.start_of_day() + seconds.1 * 1s + 250ms
  expect Period.between_moments(start, end, rule).add_to_moment(start, rule) == end
}
