// A slow, plain calendar to check the package against. It uses the package's types, but must never
// call its code, or one slip would change both.
import periods { MonthEnd, Period, Renewal }
import time { Date }
import ./inputs { Plan, add_days }

// Walks a month at a time, and reads each rule off its description. Returns none if the rule
// refuses. The end has to be in the years 0 to 9999.
pub fn walk(start: Date, months: Int, days: Int, rule: MonthEnd) -> Date? {
  var first = start.with_day(1)
  for _ in 0..months.abs() {
    first = add_days(first, if months > 0 { 31 } else { -1 }).with_day(1)
  }

  last = first.with_day(31)
  if rule == :keep_end and add_days(start, 1).day == 1 { return add_days(last, days) }
  if start.day <= last.day { return add_days(first.with_day(start.day), days) }

  match rule {
    :clamp | :keep_end => add_days(last, days)
    :first_of_next => add_days(last, 1 + days)
    :spill => add_days(first, start.day - 1 + days)
    :refuse => none
  }
}

// The period between two moments that are under five months apart, by trying each count of months.
pub fn walk_between_moments(start: Moment, end: Moment, rule: MonthEnd) -> Period {
  day = time.date(start)
  time_of_day = start - day.start_of_day()
  var months = 0, rest = end - start
  for count in 1..=5 {
    tried = if end < start { -count } else { count }
    reached_day = walk(day, tried, 0, rule) else continue
    reached = reached_day.start_of_day() + time_of_day
    if start <= reached <= end or end <= reached <= start {
      months = tried
      rest = end - reached
    }
  }

  Period { months, days: rest / 24h, seconds: rest % 24h / 1s }
}

// Counts from a known Saturday, and so doesn't share the package's `Date.weekday`.
pub fn is_weekend(day: Date) -> Bool {
  time.days_between(Date { year: 2027, month: 1, day: 9 }, day).floor_mod(7) <= 1
}

// Takes the date that adding a multiple of the period gave, and waits a day at a time.
pub fn due_date(plan: Plan, number: Int, added: Date) -> Date {
  var day = added
  while plan.keeps_off_weekends and number > 0 and is_weekend(day) { day = add_days(day, 1) }
  day
}

// Every renewal that isn't skipped, through the first one after `last`.
pub fn walk_renewals(first: Date, plan: Plan, rule: MonthEnd, last: Date) -> List<Renewal> {
  var renewals = List<Renewal>(), number = 0
  loop {
    if walk(first, plan.months * number, plan.days * number, rule) is some(added) {
      day = due_date(plan, number, added)
      renewals.push(Renewal { number, date: day })
      if day > last { return renewals }
    }

    number += 1
  }
}

// Adds up each cycle's part of a span. The renewals have to go on past `to`.
pub fn walk_charge(renewals: [Renewal], from: Date, to: Date, price: Int) -> i128 {
  var total = i128(0)
  for at in 1..renewals.size {
    begins = renewals[at - 1].date
    length = time.days_between(begins, renewals[at].date)
    left_out = max(time.days_between(begins, from), 0)
    reached = min(time.days_between(begins, to), length)
    if left_out < reached {
      total += i128(price) * reached / length - i128(price) * left_out / length
    }
  }

  total
}
