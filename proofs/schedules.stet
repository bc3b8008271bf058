// Facts about the renewals that parts/schedule_terms.stet defines.

part of periods

pub proof fn starts_on_the_first_date(schedule: Schedule) {
  claim schedule.renews(0) and schedule.day_of(0) == time.epoch_day(schedule.first)
}

// Each renewal is at least a day after the one before it, even if one of them is skipped.
pub proof fn renewals_are_in_order(schedule: Schedule, earlier: Int, later: Int) {
  claim if earlier <= later {
    schedule.day_of(later) - schedule.day_of(earlier) >= later - earlier
  }

  unmoved_renewals_are_apart(schedule, earlier, later)
}

// In a schedule that keeps off weekends, they start out further apart than a renewal can move.
proof fn unmoved_renewals_are_apart(schedule: Schedule, earlier: Int, later: Int) {
  spec least_gap = if schedule.period.fits_in_a_weekend() { 1 } else { 3 }
  claim if earlier <= later {
    schedule.unmoved_day_of(later) - schedule.unmoved_day_of(earlier)
      >= (later - earlier) * least_gap
  }

  if earlier < later {
    months = schedule.period.months
    start = month_number(schedule.first)
    months_are_in_order(start + months * earlier, start + months * later)
  }
}

// Before it's moved, a renewal is within 8 days of where it would be if all months were the same
// length, and just there if the period has no months.
proof fn renewal_is_near_average(schedule: Schedule, number: Int) {
  spec seconds = (schedule.unmoved_day_of(number) - time.epoch_day(schedule.first)) * 86_400
  claim (seconds - schedule.period.average_length() * number).abs()
    <= if schedule.period.months == 0 { 0 } else { 8 * 86_400 }
  claim 0
    <= schedule.day_of(number) - schedule.unmoved_day_of(number)
    <= if schedule.keeps_off_weekends { 2 } else { 0 }

  agrees_with_std(schedule.first)
  month_starts_near_average(month_number(schedule.first))
}

// The terms agree with what a caller gets by multiplying the period and adding it.
pub proof fn adding_gives_the_renewal(schedule: Schedule, number: Int, multiple: Period) {
  require number >= 0,
    multiple.has_counts(
      schedule.period.months * number,
      schedule.period.days * number,
      schedule.period.seconds * number,
    )

  claim multiple.seconds % 86_400 == 0
  claim schedule.renews(number) == not is_refused(schedule.first, multiple.months, schedule.rule)
  claim schedule.unmoved_day_of(number)
    == day_after(schedule.first, multiple.months, schedule.rule) + multiple.all_days()
}
