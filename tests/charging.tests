import periods { MonthEnd, Period, Schedule }
import ./calls { cost, monthly, schedule_for }
import ./inputs { add_days, date, first_dates, plans }
import ./model { walk_charge, walk_renewals }

type Offset = Int where -40 <= it <= 3500

fn monthly_cost(from: Str, to: Str, price: Int) -> Int {
  cost(monthly("2027-01-31", :clamp), from, to, price)
}

test monthly_cost {
  "2027-02-28", "2027-03-10", 1000  => 322
  "2027-03-10", "2027-03-31", 1000  => 678
  "2027-03-10", "2027-05-10", 1000  => 2000
  "2027-01-01", "2027-02-28", 1000  => 1000
  "2027-01-01", "2027-01-31", 1000  => 0
  "2027-03-10", "2027-03-10", 1000  => 0
  "2027-02-28", "2027-03-10", -1000 => -322
  "2027-03-10", "2027-03-31", -1000 => -678
}

test "a skipped renewal isn't charged for" {
  expect cost(monthly("2027-01-31", :refuse), "2027-01-31", "2027-08-31", 1000) == 4000

  // Only February is too short for the 29th, and not in 2028.
  expect cost(monthly("2027-01-29", :refuse), "2027-01-29", "2029-01-29", 1000) == 23_000
}

test "a cycle that lasts 400 years spreads one price over all its days" {
  schedule = Schedule.new(date("2000-02-29"), Period.of(years: 25), :refuse)
  expect cost(schedule, "2000-02-29", "2027-01-06", 1000) == 67
  expect cost(schedule, "2027-01-06", "2400-02-29", 1000) == 933
}

test "a charge overflows only if it doesn't fit itself" {
  (least, most) = (Int.min_value(), Int.max_value())
  expect monthly_cost("2027-02-28", "2027-03-10", most) == 2_975_281_302_211_218_002
  expect monthly_cost("2027-02-28", "2027-03-31", most) == most
  expect monthly_cost("2027-02-28", "2027-03-31", least) == least
  expect monthly_cost("2027-02-28", "2027-04-01", each(least, most)) fails :overflow

  // The total since the first date is far too large here.
  expect monthly_cost("9027-02-28", "9027-03-31", most) == most
}

test "a charge is out of range only if one of its days is in a cycle that is" {
  schedule = monthly("2027-01-15", :clamp)
  expect cost(schedule, "2027-01-15", "9999-12-15", 1000) == 95_675_000
  expect cost(schedule, "2027-01-15", "9999-12-16", each(1000, 0)) fails :out_of_range
  expect cost(schedule, "9999-12-20", "9999-12-20", 1000) == 0

  endless = Schedule.new(date("2027-01-15"), Period { days: Int.max_value() }, :clamp)
  expect cost(endless, "0000-01-01", "2027-01-15", 1000) == 0
  expect cost(endless, "0000-01-01", "2027-01-16", 1000) fails :out_of_range
}

test "a backward span is reported first, and then a cycle out of range" {
  expect monthly_cost("2027-03-10", "2027-03-09", 1000) fails :backward
  expect monthly_cost("2020-03-10", "2020-03-09", 1000) fails :backward

  schedule = monthly("2027-01-15", :clamp)
  expect cost(schedule, "9999-12-21", "9999-12-20", 1000) fails :backward
  expect cost(schedule, "2027-01-15", "9999-12-20", Int.max_value()) fails :out_of_range
}

test "the whole calendar can be charged for" {
  daily = Schedule.new(date("0000-01-01"), Period { days: 1 }, each(MonthEnd.all))
  expect cost(daily, "0000-01-01", "9999-12-31", 100) == 365_242_400

  // Seven months of each year have a 31st.
  expect cost(monthly("0000-01-31", :refuse), "0000-01-31", "9999-12-31", 100) == 6_999_900
}

test "charging for each day in turn adds up to the price" (price: Int) {
  schedule = monthly("2027-01-31", :refuse)
  days = date("2027-01-31").through(date("2027-03-30"))
  expect days.sum(day => schedule.charge(day, add_days(day, 1), price)) == price
}

test "charges agree with the model" (a: Offset, b: Offset, price: Int) {
  first = date(each(first_dates))
  (from, to) = (add_days(first, min(a, b)), add_days(first, max(a, b)))

  for plan in plans {
    for rule in MonthEnd.all {
      schedule = schedule_for(first, plan, rule)
      renewals = walk_renewals(first, plan, rule, to)
      if Int.of(walk_charge(renewals, from, to, price)) is some(expected) {
        expect schedule.charge(from, to, price) == expected
      } else {
        expect schedule.charge(from, to, price) fails :overflow
      }
    }
  }
}
