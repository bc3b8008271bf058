// Facts about the calendar that parts/terms.stet defines.

part of periods

// Each month begins on the day after the one before it ends.
pub proof fn months_follow_on(month: Int) {
  claim month_start(month + 1) == month_start(month) + month_size(month)
}

// In the years that a Date can hold, it's the same calendar as std's.
pub proof fn agrees_with_std(date: Date) {
  claim time.epoch_day(date) == month_start(month_number(date)) + date.day - 1
  claim month_size(month_number(date)) == time.month_length(date.year, date.month)
}

proof fn calendar_repeats(month: Int, eras: Int) {
  claim month_start(month + eras * 4800) == month_start(month) + eras * 146_097
  claim month_size(month + eras * 4800) == month_size(month)
}

// A month begins within a few days of where it would if all months were the same length.
proof fn month_starts_near_average(month: Int) {
  claim -2 * 4800 - 2400
    <= (month_start(month) + 719_528) * 4800 - month * 146_097
    <= 2 * 4800 + 2400
}

proof fn months_are_in_order(earlier: Int, later: Int) {
  claim if earlier < later {
    month_start(later) >= month_start(earlier) + month_size(earlier) + (later - earlier - 1) * 28
  }

  decreases max(later - earlier, 0)

  if earlier < later {
    months_are_in_order(earlier, later - 1)
    months_follow_on(later - 1)
  }
}

proof fn months_keep_direction(start: Date, months: Int, rule: MonthEnd) {
  claim (day_after(start, months, rule) - time.epoch_day(start)).sign() == months.sign()
  claim if months == 0 { not is_refused(start, months, rule) }

  agrees_with_std(start)
  months_are_in_order(month_number(start) + months, month_number(start))
}

// Months that fit between two dates lead toward the end, and at most one month beyond it.
proof fn months_that_fit(start: Date, months: Int, end: Date, rule: MonthEnd) {
  require months_fit(start, months, end, rule)

  spec apart = month_number(end) - month_number(start)
  claim if time.epoch_day(start) <= time.epoch_day(end) {
    0 <= months <= apart
  } else {
    apart - 1 <= months <= 0
  }

  agrees_with_std(start)
  agrees_with_std(end)
  months_are_in_order(month_number(end), month_number(start) + months)
}

// Stopping one or two months before the end's month always fits, because two short months are never
// next to each other.
proof fn nearly_all_months_fit(start: Date, end: Date, rule: MonthEnd) {
  spec apart = month_number(end) - month_number(start)
  claim if apart >= 2 {
    months_fit(start, apart - 1, end, rule) or months_fit(start, apart - 2, end, rule)
  }

  claim if apart <= -2 {
    months_fit(start, apart + 1, end, rule) or months_fit(start, apart + 2, end, rule)
  }

  agrees_with_std(end)
  months_keep_direction(start, apart - 2, rule)
  months_keep_direction(start, apart + 2, rule)
}
