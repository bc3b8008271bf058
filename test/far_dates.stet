// Checks that a schedule answers about as quickly 7,000 years after its first date as in its first
// year. Walking there from the first date would be thousands of times slower.
import periods { MonthEnd, Period, Schedule }
import time { Date }

const first = Date { year: 2028, month: 1, day: 31 }
const most_times_slower = 5
const rounds = 20

// Times all four questions, for each ten days of a year.
fn time_year(schedule: Schedule, year: Int) -> Duration {
  days = Date { ..first, year }.through(Date { year, month: 12, day: 31 })
  began = Clock.monotonic()
  var answers = 0
  for at in 10..days.size {
    (from, to) = (days[at - 10], days[at])
    answers += schedule.next_renewal(from).number
    answers += schedule.cycle_of(from)?.days_used else 0
    answers += schedule.renewals(from, to).size
    answers += schedule.charge(from, to, 1000)
  }

  // Using the answers keeps the calls from being optimized away.
  if answers <= 0 { panic("the schedule gave no answers") }
  Clock.monotonic() - began
}

fn stays_quick(schedule: Schedule) -> Bool {
  // The best of several rounds is little affected by a busy machine.
  var near = 1h, far = 1h
  for _ in 0..rounds {
    near = min(near, time_year(schedule, first.year))
    far = min(far, time_year(schedule, first.year + 7000))
  }

  weekends = if schedule.keeps_off_weekends { ", off weekends" } else { "" }
  Console.print("{schedule.period}, {schedule.rule}{weekends}: {near} near, {far} far")
  far <= near * most_times_slower
}

fn main() -> u8 {
  var status: u8 = 0
  for rule in MonthEnd.all {
    for period in [Period { days: 1 }, Period { months: 1 }, Period { months: 1, days: 15 }] {
      if not stays_quick(Schedule.new(first, period, rule)) { status = 1 }
    }

    for period in [Period { days: 3 }, Period { months: 1 }, Period { months: 1, days: 15 }] {
      if not stays_quick(Schedule.new(first, period, rule).off_weekends()) { status = 1 }
    }
  }

  status
}
