// Keeping a schedule's renewals off Saturdays and Sundays.

part of periods

const days_per_weekend = 2

// `Date.weekday` counts from 1 for Monday.
const saturday = 6
const next_monday = 8

// A schedule can't keep off weekends, because its period is only one or two days. This isn't a case
// of ScheduleError, so that callers who never ask for that needn't handle it.
pub data PeriodTooShort {}

PeriodTooShort is Shown {
  fn text(self) -> LogLine {
    "to keep off weekends, a schedule's period has to be at least 3 days"
  }
}

// Returns the same schedule, but with each renewal that's on a Saturday or a Sunday moved to the
// Monday after. Renewal 0 stays on the first date. It fails for a period of one or two days.
pub fn Schedule.off_weekends(self) -> Schedule fails PeriodTooShort {
  claim fails == @period.fits_in_a_weekend()
  claim if succeeds {
    result.first == @first and result.period == @period and result.rule == @rule
  }

  claim if succeeds { result.keeps_off_weekends }
  claim terminates

  // Renewals would share a Monday, and the cycles between them would be empty.
  if @period.months == 0 and @period.whole_days() <= days_per_weekend { fail PeriodTooShort {} }
  Schedule { ..self, keeps_off_weekends: true }
}

// Returns the date itself, or the Monday after if it's a Saturday or a Sunday.
fn wait_out_weekend(date: Date) -> Date {
  claim time.epoch_day(result) == first_weekday_from(time.epoch_day(date))

  weekday = date.weekday()
  if weekday < saturday { return date }
  date.plus_days(next_monday - weekday) else panic("the calendar ends on a Friday")
}
