// Why a comparison only has to try a few days of each month, for 400 years.

part of periods

spec fn is_sample(date: Date) -> Bool {
  2000 <= date.year < 2400 and (date.day == 1 or date.day >= 28)
}

// At least as many as the samples that come before `date`, since a month has five at most.
spec fn samples_before(date: Date) -> Int {
  5 * (month_number(date) - 2000 * 12) + max(date.day - 27, 0)
}

// The sample from which every period is as long as it is from `start`.
spec fn sample_for(start: Date) -> Date {
  Date {
    year: 2000 + start.year % 400,
    month: start.month,
    day: if start.day < 28 { 1 } else { start.day },
  }
}

proof fn same_length_an_era_apart(period: Period, start: Date, other: Date, rule: MonthEnd) {
  require (other.year - start.year) % 400 == 0 and other.month == start.month
  require other.day == start.day or other.day < 28 and start.day < 28

  claim period.length(other, rule) == period.length(start, rule)
  claim is_refused(other, period.months, rule) == is_refused(start, period.months, rule)
  claim time.epoch_day(other) - other.day
    == time.epoch_day(start) - start.day + (other.year - start.year) / 400 * 146_097

  agrees_with_std(start)
  agrees_with_std(other)
  calendar_repeats(month_number(start), (other.year - start.year) / 400)
  calendar_repeats(month_number(start) + period.months, (other.year - start.year) / 400)
}

// A date that's moved by whole eras stays in range if its day does.
proof fn moves_by_eras(start: Date, eras: Int) {
  require is_in_range(time.epoch_day(start) + eras * 146_097)

  claim 0 <= start.year + eras * 400 <= 9999
}

proof fn samples_cover_every_start(a: Period, b: Period, rule: MonthEnd, low: Order, high: Order) {
  require every sample: Date {
    if is_sample(sample) { is_within(outcome(a, b, sample, rule), low, high) }
  }

  claim stays_within(a, b, rule, low, high)

  prove every start: Date { is_within(outcome(a, b, start, rule), low, high) } by {
    same_length_an_era_apart(a, start, sample_for(start), rule)
    same_length_an_era_apart(b, start, sample_for(start), rule)
  }
}
