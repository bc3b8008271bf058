// What's owed for a span of a schedule's days.

part of periods

// Returns the charge in cents for the days from `from` up to, but not including, `to`. A whole
// cycle costs `price`, which is negative for a credit. The first d days of a cycle of L days cost
// price × d ÷ L, rounded toward zero, and later days cost the difference between two such amounts.
// Days before the first date are free.
pub fn Schedule.charge(self, from: Date, to: Date, price: Int) -> Int fails ScheduleError {
  spec exact = @exact_charge(from, to, price)
  claim if to < from {
    fails :backward
  } else if @runs_out_in(from, to) {
    fails :out_of_range
  } else if not fits_in_int(exact) {
    fails :overflow
  } else {
    succeeds and result == exact
  }

  claim never panics
  claim terminates

  if to < from { fail :backward }
  first_day = if from < @first { @first } else { from }

  // The cycles below `renewal_limit` are all there are, and none costs anything by the first date.
  proof cost_is_a_difference(self, renewal_limit, time.epoch_day(from), time.epoch_day(to), price)
  proof nothing_accrues_early(self, renewal_limit, time.epoch_day(from), price)
  proof nothing_accrues_early(self, renewal_limit, time.epoch_day(first_day), price)
  proof nothing_accrues_early(self, renewal_limit, time.epoch_day(to), price)
  if to <= first_day { return 0 }

  // The cycle of `to` itself has none of the span's days, and may be out of range.
  proof time.epoch_day_round_trip(first_day)
  proof time.epoch_day_round_trip(to)
  proof time.date_round_trip_from_day(time.epoch_day(to) - 1)
  last_day = to.plus_days(-1) else panic("`to` is after another date")

  // If any of the span's days is in a cycle that's out of range, then its last day is.
  prove @runs_out_in(from, to) == @runs_out_after(time.epoch_day(last_day))
  opening = @cycle_around(first_day)
  closing = @cycle_around(last_day)
  proof renewals_are_in_order(self, @following(closing.number), opening.number)

  cycles = @count_cycles(opening.number, closing.number)
  prove (price * cycles).abs() <= (1 << 63) * renewal_limit
  total = i128(price) * cycles
    - share(price, opening.days_used, opening.days)
    + share(price, closing.days_used + 1, closing.days)
  proof accrued_by(self, opening, first_day, opening.days_used, price)
  proof accrued_by(self, closing, last_day, closing.days_used + 1, price)

  // Both sides are what has accrued by `to`, less what had accrued by `from`.
  prove total == exact
  Int.of(total) else fail :overflow
}

// Counts the cycles that have numbers from `low` up to, but not including, `high`.
fn Schedule.count_cycles(self, low: Int, high: Int) -> Int {
  require 0 <= low <= high
  proved require is_in_range(@day_of(high))
  claim 0 <= result <= high - low
  claim result == @cycles_below(high) - @cycles_below(low)

  if not @can_skip() {
    // Every number has a cycle, since moving a renewal off a weekend never skips it.
    proof all_cycles_count(self, low)
    return high - low
  }

  var count = 0
  for number in low..high {
    invariant count == @cycles_below(number) - @cycles_below(low)

    proof renewals_are_in_order(self, 0, number)
    proof renewals_are_in_order(self, number, high)
    if @renewal(number) is not none { count += 1 }
  }

  count
}

// Every month has the days up to the 28th.
fn Schedule.can_skip(self) -> Bool { @rule == :refuse and @period.months > 0 and @first.day > 28 }

// The cost of a cycle's first `used` days. This is the only rounding in the package.
fn share(price: Int, used: Int, days: Int) -> i128 {
  require 0 <= used <= days, days > 0
  claim result == price * used / days and result.abs() <= price.abs()

  i128(price) * used / days
}
