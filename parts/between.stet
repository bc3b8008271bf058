// Finding the period between two dates.

part of periods

// Returns the period that takes `start` to `end` when it's added under the same rule. It has as
// many months as fit without passing `end`, and the rest in days. If `end` is earlier, it counts
// backward, so neither count is positive.
pub fn Period.between(start: Date, end: Date, rule: MonthEnd) -> Period {
  claim result.seconds == 0 and months_fit(start, result.months, end, rule)
  claim day_after(start, result.months, rule) + result.days == time.epoch_day(end)
  claim if start <= end {
    result.months >= 0 and result.days >= 0
  } else {
    result.months <= 0 and result.days <= 0
  }

  claim every months: Int {
    if months_fit(start, months, end, rule) { months.abs() <= result.months.abs() }
  }

  claim terminates

  distance = time.days_between(start, end)
  direction = if distance < 0 { -1 } else { 1 }

  // The search begins one month beyond `end`, since a short month can spill into the next one.
  var months = start.year_month().months_until(end.year_month()) + direction
  spec most = months
  proof agrees_with_std(start)
  prove every count: Int {
    if months_fit(start, count, end, rule) { 0 <= count * direction <= most * direction }
  } by {
    months_that_fit(start, count, end, rule)
  }

  proof nearly_all_months_fit(start, end, rule)
  while months * direction > 0 {
    decreases months * direction

    // Every larger number of months has been ruled out.
    invariant every count: Int {
      if months_fit(start, count, end, rule) { count * direction <= months * direction }
    }

    // At most three counts are ruled out, so at most four are tried.
    invariant (most - months) * direction <= 3

    proof months_keep_direction(start, months, rule)
    if days_in_months(start, months, rule) is some(days) and days.abs() <= distance.abs() {
      return Period { months, days: distance - Int(days) }
    }

    months -= direction
  }

  Period { days: distance }
}
