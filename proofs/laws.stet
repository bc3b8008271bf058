// Steps that the proofs in laws/ share. They aren't promises to callers.

part of proved

// A date's day is in range, and no other date has that day.
proof fn has_its_own_day(date: Date) {
  spec day = time.epoch_day(date)
  claim periods.is_in_range(day)
  claim every other: Date {
    if time.epoch_day(other) == day { other == date }
  }
}

// Waiting for Monday never takes a renewal into or out of range, and the date that `is_due` accepts
// is the day that parts/schedule_terms.stet gives.
proof fn due_on_its_day(schedule: Schedule, number: Int, multiple: Period, due: Date) {
  claim periods.is_in_range(schedule.unmoved_day_of(number))
    == periods.is_in_range(schedule.day_of(number))
  claim if multiple.add_to(schedule.first, schedule.rule) returns added
      and time.epoch_day(added) == schedule.unmoved_day_of(number) {
    is_due(schedule, number, added, due) == (time.epoch_day(due) == schedule.day_of(number))
  }
}
