// A schedule's renewals are the dates that a caller would get by adding multiples of its period.

part of proved

// Whether `due` is where a caller ends up, who has reached `added` by adding `number` times the
// period, and then waits out a weekend if the schedule calls for that.
spec fn is_due(schedule: Schedule, number: Int, added: Date, due: Date) -> Bool {
  if schedule.keeps_off_weekends and number > 0 and added.weekday() >= 6 {
    due.weekday() == 1 and 0 < time.days_between(added, due) < 7
  } else {
    due == added
  }
}

// A span's renewals are just the dates in it that a caller gets by adding multiples of the period,
// and then waiting out a weekend if the schedule keeps off them.
pub proof fn renewals_are_the_multiples(
  schedule: Schedule,
  from: Date,
  to: Date,
  renewal: Renewal,
) {
  claim if schedule.renewals(from, to) returns listed
      and schedule.period.times(renewal.number) returns multiple {
    listed.has(renewal)
      == (renewal.number >= 0
        and from <= renewal.date < to
        and multiple.add_to(schedule.first, schedule.rule) returns end
        and is_due(schedule, renewal.number, end, renewal.date))
  }

  if renewal.number >= 0 and schedule.period.times(renewal.number) returns multiple {
    periods.adding_gives_the_renewal(schedule, renewal.number, multiple)
    due_on_its_day(schedule, renewal.number, multiple, renewal.date)
  }

  has_its_own_day(renewal.date)
}

// The next renewal is such a date too, and so is the one that begins a cycle.
pub proof fn the_next_renewal_is_a_multiple(schedule: Schedule, date: Date) {
  claim if schedule.next_renewal(date) returns next
      and schedule.period.times(next.number) returns multiple {
    next.number >= 0
      and multiple.add_to(schedule.first, schedule.rule) returns end
      and is_due(schedule, next.number, end, next.date)
  }

  if schedule.next_renewal(date) returns next
      and schedule.period.times(next.number) returns multiple {
    due_on_its_day(schedule, next.number, multiple, next.date)
    has_its_own_day(next.date)
  }
}

pub proof fn a_cycle_begins_on_a_multiple(schedule: Schedule, date: Date) {
  claim if schedule.cycle_of(date) returns some(cycle)
      and schedule.period.times(cycle.number) returns multiple {
    cycle.number >= 0
      and multiple.add_to(schedule.first, schedule.rule) returns end
      and is_due(schedule, cycle.number, end, cycle.begins)
  }

  if schedule.cycle_of(date) returns some(cycle)
      and schedule.period.times(cycle.number) returns multiple {
    due_on_its_day(schedule, cycle.number, multiple, cycle.begins)
    has_its_own_day(cycle.begins)
  }
}

// If a caller can reach a later date that way, the next renewal is found, and is no later.
pub proof fn no_renewal_is_missed(schedule: Schedule, date: Date, number: Int, due: Date) {
  require number >= 0

  claim if schedule.period.times(number) returns multiple
      and multiple.add_to(schedule.first, schedule.rule) returns end
      and is_due(schedule, number, end, due)
      and due > date {
    schedule.next_renewal(date) returns next and date < next.date <= due
  }

  if schedule.period.times(number) returns multiple {
    periods.adding_gives_the_renewal(schedule, number, multiple)
    due_on_its_day(schedule, number, multiple, due)
  }

  if schedule.next_renewal(date) returns next {
    periods.renewals_are_in_order(schedule, next.number, number)
  }
}
