// What's owed for a span of a schedule's days.

part of periods

// Returns the charge in cents for the days from `from` up to, but not including, `to`. A whole
// cycle costs `price`, which is negative for a credit. The first d days of a cycle of L days cost
// price × d ÷ L, rounded toward zero, and later days cost the difference between two such amounts.
// Days before the first date are free.
pub fn Schedule.charge(self, from: Date, to: Date, price: Int) -> Int fails ScheduleError {
  if to < from { fail :backward }
  first_day = if from < @first { @first } else { from }
  if to <= first_day { return 0 }

  // The cycle of `to` itself has none of the span's days, and may be out of range.
  proof time.epoch_day_round_trip(first_day)
  proof time.epoch_day_round_trip(to)
  proof time.date_round_trip_from_day(time.epoch_day(to) - 1)
  last_day = to.plus_days(-1) else panic("`to` is after another date")
  opening = @cycle_around(first_day)
  closing = @cycle_around(last_day)
  proof renewals_are_in_order(self, @following(closing.number), opening.number)

  cycles = @count_cycles(opening.number, closing.number)
  prove (price * cycles).abs() <= (1 << 63) * 3_652_425
  total = i128(price) * cycles
    - share(price, opening.days_used, opening.days)
    + share(price, closing.days_used + 1, closing.days)
  Int.of(total) else fail :overflow
}

// Counts the cycles that have numbers from `low` up to, but not including, `high`.
fn Schedule.count_cycles(self, low: Int, high: Int) -> Int {
  require 0 <= low <= high
  claim 0 <= result <= high - low

  if not @can_skip() { return high - low }

  var count = 0
  for number in low..high {
    if @renewal(number) is not none { count += 1 }
  }

  count
}

// Every month has the days up to the 28th.
fn Schedule.can_skip(self) -> Bool { @rule == :refuse and @period.months > 0 and @first.day > 28 }

// The cost of a cycle's first `used` days. This is the only rounding in the package.
fn share(price: Int, used: Int, days: Int) -> i128 {
  require 0 <= used <= days, days > 0
  claim result.abs() <= price.abs()

  i128(price) * used / days
}
