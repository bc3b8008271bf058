// Short ways to call the package. All of these run the code that's being tested.
import periods { MonthEnd, Period, Schedule }
import time { Date }
import ./inputs { Plan, date }

pub fn schedule_for(first: Date, plan: Plan, rule: MonthEnd) -> Schedule {
  plain = Schedule.new(first, Period { months: plan.months, days: plan.days }, rule)
  if plan.keeps_off_weekends { plain.off_weekends() } else { plain }
}

pub fn monthly(first: Str, rule: MonthEnd) -> Schedule {
  Schedule.new(date(first), Period { months: 1 }, rule)
}

// A schedule's four answers, for dates that are written as text.

pub fn renewals_text(schedule: Schedule, from: Str, to: Str) -> Text {
  schedule.renewals(date(from), date(to)).map(it => "{it.number} on {it.date}").join(", ")
}

pub fn next_renewal_text(schedule: Schedule, day: Str) -> Text {
  renewal = schedule.next_renewal(date(day))
  "{renewal.number} on {renewal.date}"
}

pub fn cycle_text(schedule: Schedule, day: Str) -> Text {
  found = schedule.cycle_of(date(day)) else return "none"
  "{found.number}: {found.begins} to {found.next_begins}, {found.days_used} of {found.days}"
}

pub fn cost(schedule: Schedule, from: Str, to: Str, price: Int) -> Int {
  schedule.charge(date(from), date(to), price)
}
