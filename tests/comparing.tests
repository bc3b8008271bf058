import periods { Comparison, Example, MonthEnd, Order, Period }
import ./inputs { date }
import ./model { walk }

const month = Period { months: 1 }

fn example(start: Str, order: Order) -> Example { Example { start: date(start), order } }

// The outcomes that a comparison says are the extremes.
fn extremes(a: Period, b: Period, rule: MonthEnd) -> (Order, Order) {
  match a.compare(b, rule) {
    :shorter => (:shorter, :shorter)
    :equal => (:equal, :equal)
    :longer => (:longer, :longer)
    :depends(low, high) => (low.order, high.order)
  }
}

fn months_against_days(months: Int, days: Int, rule: MonthEnd) -> (Order, Order) {
  extremes(Period { months }, Period { days }, rule)
}

test "whether a month is longer than thirty days depends on the start" {
  expect month.compare(Period { days: 30 }, :clamp)
    == :depends(example("2000-01-31", :shorter), example("2000-01-01", :longer))
}

fn quarter_against(days: Int) -> Comparison {
  Period { months: 3 }.compare(Period { days }, :clamp)
}

test quarter_against {
  88 => :longer
  89 => :depends(example("2001-01-31", :equal), example("2000-01-01", :longer))
  90 => :depends(example("2001-01-31", :shorter), example("2000-01-01", :longer))
  92 => :depends(example("2000-01-01", :shorter), example("2000-03-01", :equal))
  93 => :shorter
}

test months_against_days {
  1, 27, :clamp            => (:longer, :longer)
  1, 28, :clamp            => (:equal, :longer)
  1, 31, :clamp            => (:shorter, :equal)
  1, 32, :clamp            => (:shorter, :shorter)
  -1, -27, :spill          => (:shorter, :shorter)
  12, 365, :clamp          => (:equal, :longer)
  // Four years lack a leap day only around a year such as 2100.
  48, 1461, :clamp         => (:shorter, :equal)
  4800, 146_097, :keep_end => (:equal, :equal)
}

test "periods with the same months compare by the rest" {
  expect month.compare(Period { months: 1, seconds: 1 }, each(MonthEnd.all)) == :shorter
}

test "a single second can settle the order" {
  expect month.compare(Period { days: 28, seconds: -1 }, :clamp) == :longer
  expect month.compare(Period { days: 31, seconds: 1 }, :clamp) == :shorter
  expect Period { days: 1 }.compare(Period.of(hours: 24), :clamp) == :equal
}

test "the examples can be tried at any time of day, when a period has part of a day" {
  rule = each(MonthEnd.all)
  other = Period.of(days: 30, hours: 12)
  :depends(low, high) = month.compare(other, rule) else panic("a month has 30 days or 31")
  time_of_day = each(0s, 12h, 24h - 1us)
  from_low = low.start.start_of_day() + time_of_day
  from_high = high.start.start_of_day() + time_of_day
  expect month.add_to_moment(from_low, rule) < other.add_to_moment(from_low, rule)
  expect month.add_to_moment(from_high, rule) > other.add_to_moment(from_high, rule)
}

test "comparing from one start" {
  thirty_days = Period { days: 30 }
  expect month.compare_from(thirty_days, date("2027-02-01"), :clamp) == :shorter
  expect month.compare_from(thirty_days, date("2027-04-01"), :clamp) == :equal
  expect month.compare_from(thirty_days, date("9999-12-31"), :clamp) == :longer
  expect month.compare_from(thirty_days, date("2027-01-31"), :refuse) fails :no_such_day
  expect thirty_days.compare_from(month, date("2027-01-31"), :refuse) fails :no_such_day
}

test "the largest periods can be compared" {
  largest = Period { months: Int.max_value(), days: Int.max_value(), seconds: Int.max_value() }
  smallest = Period { months: Int.min_value(), days: Int.min_value(), seconds: Int.min_value() }
  expect largest.compare(smallest, :clamp) == :longer
  expect extremes(largest, largest.plus(Period { months: -1 }), :clamp) == (:longer, :longer)
}

test "examples leave room to add even very long periods" {
  years = each(9600, 8000, -2400, -9600)
  a = Period.of(years: years, months: -years.sign())
  b = Period { days: years / 400 * 146_097 - 30 * years.sign() }
  :depends(low, high) = a.compare(b, :clamp) else panic("a month is in the difference")
  expect a.add_to(low.start, :clamp) < b.add_to(low.start, :clamp)
  expect a.add_to(high.start, :clamp) > b.add_to(high.start, :clamp)
}

// The dates that show the order of a month and thirty days, each after the same number of years.
fn example_dates(years: Int) -> Text {
  a = Period.of(years: years, months: 1)
  b = Period.of(years: years, days: 30)
  :depends(low, high) = a.compare(b, :clamp) else panic("a month has 30 days or 31")
  "{low.start} {high.start}"
}

// An example is moved by as few 400-year eras as will make room for both periods.
test example_dates {
  7999  => "2000-01-30 2000-01-01"
  8000  => "1600-01-31 1600-01-01"
  9999  => "0000-01-30 0000-01-01"
  -2000 => "2000-01-31 2000-01-01"
  -2001 => "2400-01-30 2400-01-01"
  -9600 => "9600-01-31 9600-01-01"
}

test "periods that are longer than the calendar still get examples" {
  a = Period.of(years: 40_000, months: 1)
  b = Period.of(years: 40_000, days: 30)
  expect a.compare(b, :clamp) == month.compare(Period { days: 30 }, :clamp)
}

// Past 9,600 years, the examples needn't be dates that the periods can be added to.
test "examples still show their outcomes when the periods go back more than 9,600 years" {
  a = Period.of(years: -9601, months: 1)
  b = Period.of(years: -9601, days: 30)
  :depends(low, high) = a.compare(b, :clamp) else panic("a month has 30 days or 31")
  expect a.compare_from(b, low.start, :clamp) == :shorter
  expect a.compare_from(b, high.start, :clamp) == :longer
}

type ShortMonths = Int where -13 <= it <= 13
type NearTie = Int where -10 <= it <= 10  // This reaches past where the search is skipped.

// Periods this short show all of their outcomes within the years that are tried here.
test "comparing agrees with the model on every day of six years" (
  months: ShortMonths,
  other_months: ShortMonths,
  offset: NearTie,
  rule: MonthEnd,
) {
  set_time_limit(120s)
  days = (months - other_months) * 365 / 12 + offset
  var seen = List<Order>()
  for start in date("2026-01-01").through(date("2031-12-31")) {
    end = walk(start, months, 0, rule) else continue
    other_end = walk(start, other_months, days, rule) else continue
    seen.push_unique(
      if end < other_end { :shorter } else if end == other_end { :equal } else { :longer }
    )
  }

  in_order = Order.all.filter(order => seen.has(order))
  expect extremes(Period { months }, Period { months: other_months, days }, rule)
    == (in_order[0], in_order[in_order.size - 1])
}

type ManyMonths = Int where -5000 <= it <= 5000  // This reaches past a whole 400-year era.

test "leaving out the refused starts hides no outcome that another rule has" (
  months: ManyMonths,
  other_months: ManyMonths,
  offset: NearTie,
) {
  a = Period { months }
  b = Period { months: other_months, days: (months - other_months) * 146_097 / 4800 + offset }
  expect extremes(a, b, each(:clamp, :keep_end, :first_of_next, :spill)) == extremes(a, b, :refuse)
}
