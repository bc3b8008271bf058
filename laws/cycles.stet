// Every date from a schedule's first on is in exactly one cycle.

part of proved

// Every date from the first on is in a cycle that isn't empty, and ends at the next renewal.
pub proof fn every_date_has_a_cycle(schedule: Schedule, date: Date) {
  require date >= schedule.first

  claim if schedule.next_renewal(date) returns next {
    schedule.cycle_of(date) returns some(cycle)
      and cycle.begins <= date < cycle.next_begins
      and cycle.next_begins == next.date
      and cycle.days_used == time.days_between(cycle.begins, date)
      and cycle.days == time.days_between(cycle.begins, cycle.next_begins)
      and 0 <= cycle.days_used < cycle.days
  } else {
    schedule.cycle_of(date) fails :out_of_range
  }
}

// No date is in two cycles, since every day of a cycle is found to be in that one.
pub proof fn cycles_never_overlap(schedule: Schedule, date: Date, other: Date) {
  claim if schedule.cycle_of(date) returns some(cycle)
      and cycle.begins <= other < cycle.next_begins {
    schedule.cycle_of(other) returns some(same)
      and same.number == cycle.number
      and same.begins == cycle.begins
      and same.next_begins == cycle.next_begins
  }

  periods.starts_on_the_first_date(schedule)
  if schedule.cycle_of(date) returns some(cycle) {
    periods.renewals_are_in_order(schedule, 0, cycle.number)
    has_its_own_day(cycle.next_begins)
    if schedule.cycle_of(other) returns some(same) {
      periods.renewals_are_in_order(schedule, schedule.following(cycle.number), same.number)
      periods.renewals_are_in_order(schedule, schedule.following(same.number), cycle.number)
    }
  }
}
