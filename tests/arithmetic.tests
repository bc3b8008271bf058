import periods { Overflow, Period }

const largest = Int.max_value()
const smallest = Int.min_value()

test "everyday units become months, days and seconds" {
  expect Period.of() == Period {}
  expect Period.of(years: 1, months: 2) == Period { months: 14 }
  expect Period.of(weeks: 5, days: -1) == Period { days: 34 }
  expect Period.of(hours: 25, minutes: 1, seconds: 1) == Period { seconds: 90_061 }
}

test "arithmetic keeps the three counts apart" {
  plan = Period { months: 1, days: 20, seconds: 80_000 }
  other = Period { months: 2, days: -25, seconds: 10_000 }
  expect plan.plus(other) == Period { months: 3, days: -5, seconds: 90_000 }
  expect plan.minus(other) == Period { months: -1, days: 45, seconds: 70_000 }
  expect plan.times(3) == Period { months: 3, days: 60, seconds: 240_000 }
  expect plan.times(0) == Period {}
  expect other.negated() == Period { months: -2, days: 25, seconds: -10_000 }
}

test "a count that doesn't fit is a failure" {
  expect Period.of(years: largest) fails Overflow {}
  expect Period { months: largest }.plus(Period { months: 1 }) fails Overflow {}
  expect Period { days: smallest }.minus(Period { days: 1 }) fails Overflow {}
  expect Period { seconds: largest }.times(2) fails Overflow {}
  expect Period { days: smallest }.negated() fails Overflow {}
  expect "{Overflow {}}" == "the period has too many months, days or seconds"
}

test "only the answer has to fit" {
  expect Period { days: -1 }.minus(Period { days: smallest }) == Period { days: largest }
  expect Period.of(weeks: largest / 7 + 1, days: -7) == Period { days: largest }
}

test "simplifying moves whole days out of the seconds" {
  expect Period.of(hours: 49).simplified() == Period { days: 2, seconds: 3600 }
  expect Period.of(hours: -49).simplified() == Period { days: -2, seconds: -3600 }
  expect Period.of(hours: 24).simplified() == Period { days: 1 }
}

test "simplifying gives the days and the seconds one sign" {
  expect Period { days: 1, seconds: -1 }.simplified() == Period { seconds: 86_399 }
  expect Period { days: -2, seconds: 1 }.simplified() == Period { days: -1, seconds: -86_399 }
}

test "simplifying never trades days for months" {
  // The last of these is 400 years, which have the same number of days from any start.
  period = Period { months: each(-1, 0, 1), days: each(-1, 30, 31, 365, 146_097) }
  expect period.simplified() == period
}

test "simplifying fails only if the days don't fit" {
  expect Period { days: largest, seconds: 86_399 }.simplified() succeeds
  expect Period { days: largest, seconds: 86_400 }.simplified() fails Overflow {}
}
