// Why a comparison only has to try a few days of each month, for 400 years.

part of periods

spec fn is_sample(date: Date) -> Bool {
  2000 <= date.year < 2400 and (date.day == 1 or date.day >= 28)
}

// The sample from which every period is as long as it is from `start`.
spec fn sample_for(start: Date) -> Date {
  Date {
    year: 2000 + start.year % 400,
    month: start.month,
    day: if start.day < 28 { 1 } else { start.day },
  }
}

proof fn sample_has_same_length(period: Period, start: Date, rule: MonthEnd) {
  spec sample = sample_for(start)
  claim period.length(sample, rule) == period.length(start, rule)
  claim is_refused(sample, period.months, rule) == is_refused(start, period.months, rule)

  agrees_with_std(start)
  agrees_with_std(sample)
  calendar_repeats(month_number(sample), start.year / 400 - 5)
  calendar_repeats(month_number(sample) + period.months, start.year / 400 - 5)
}

proof fn samples_cover_every_start(a: Period, b: Period, rule: MonthEnd, low: Order, high: Order) {
  require every sample: Date {
    if is_sample(sample) { is_within(outcome(a, b, sample, rule), low, high) }
  }

  claim stays_within(a, b, rule, low, high)

  prove every start: Date { is_within(outcome(a, b, start, rule), low, high) } by {
    sample_has_same_length(a, start, rule)
    sample_has_same_length(b, start, rule)
    prove is_sample(sample_for(start))
    prove is_within(outcome(a, b, sample_for(start), rule), low, high)
  }
}
