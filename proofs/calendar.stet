// Facts about the calendar that parts/terms.stet defines.

part of periods

// Each month begins on the day after the one before it ends.
pub proof fn months_follow_on(month: Int) {
  claim month_start(month + 1) == month_start(month) + month_size(month)
}

// In the years that a Date can hold, it's the same calendar as std's.
pub proof fn agrees_with_std(date: Date) {
  claim time.epoch_day(date) == month_start(month_number(date)) + date.day - 1
  claim month_size(month_number(date)) == time.month_length(date.year, date.month)
}

proof fn calendar_repeats(month: Int, cycles: Int) {
  claim month_start(month + cycles * 4800) == month_start(month) + cycles * 146_097
  claim month_size(month + cycles * 4800) == month_size(month)
}
