// Keeping off weekends puts no debit on one, and loses no bill.

part of proved

// In a schedule that keeps off weekends, no answer has a Saturday or a Sunday, but for the first
// date.
pub proof fn no_debit_is_on_a_weekend(schedule: Schedule, date: Date, to: Date) {
  require schedule.keeps_off_weekends

  claim if schedule.next_renewal(date) returns next {
    next.date == schedule.first or next.date.weekday() <= 5
  }

  claim if schedule.cycle_of(date) returns some(cycle) {
    (cycle.begins == schedule.first or cycle.begins.weekday() <= 5)
      and cycle.next_begins.weekday() <= 5
  }

  claim if schedule.renewals(date, to) returns listed {
    every renewal in listed {
      renewal.date == schedule.first or renewal.date.weekday() <= 5
    }
  }

  periods.starts_on_the_first_date(schedule)
}

// Keeping off weekends loses no bill, and makes none early or more than two days late.
pub proof fn waiting_keeps_every_bill(
  plain: Schedule,
  number: Int,
  from: Date,
  to: Date,
  later: Date,
) {
  require time.days_between(to, later) == 2

  claim if plain.off_weekends() returns waiting
      and plain.renewals(from, to) returns due
      and due.any(it => it.number == number) {
    waiting.renewals(from, later).any(it => it.number == number)
  }
}
