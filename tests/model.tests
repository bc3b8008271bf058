// A slow, plain calendar to check the package against, and inputs that the tests share.
import periods { MonthEnd, Period, Renewal, Schedule }
import time { Date }

pub type FewMonths = Int where -60 <= it <= 60
pub type FewDays = Int where -100 <= it <= 100

pub fn date(text: Str) -> Date { Date.parse(text) else panic("{text} isn't a date") }

// Walks a month at a time, and reads each rule off its description. Returns none if the rule
// refuses. The end has to be in the years 0 to 9999.
pub fn walk(start: Date, months: Int, days: Int, rule: MonthEnd) -> Date? {
  var first = start.with_day(1)
  for _ in 0..months.abs() {
    first = moved(first, if months > 0 { 31 } else { -1 }).with_day(1)
  }

  last = first.with_day(31)
  if rule == :keep_end and moved(start, 1).day == 1 { return moved(last, days) }
  if start.day <= last.day { return moved(first.with_day(start.day), days) }

  match rule {
    :clamp | :keep_end => moved(last, days)
    :first_of_next => moved(last, 1 + days)
    :spill => moved(first, start.day - 1 + days)
    :refuse => none
  }
}

pub fn moved(start: Date, days: Int) -> Date {
  start.plus_days(days) else panic("the model has left the calendar")
}

// Counts from a known Saturday, and so doesn't share the package's `Date.weekday`.
pub fn is_weekend(day: Date) -> Bool {
  time.days_between(Date { year: 2027, month: 1, day: 9 }, day).floor_mod(7) <= 1
}

// A small period to make a schedule from, and whether that keeps off weekends.
pub data Plan { months: Int, days: Int, keeps_off_weekends: Bool = false }

pub fn Plan.schedule(self, first: Date, rule: MonthEnd) -> Schedule {
  plain = Schedule.new(first, Period { months: @months, days: @days }, rule)
  if @keeps_off_weekends { plain.off_weekends() } else { plain }
}

// Takes the date that adding a multiple of the period gave, and waits a day at a time.
pub fn Plan.due_date(self, number: Int, added: Date) -> Date {
  var day = added
  while @keeps_off_weekends and number > 0 and is_weekend(day) { day = moved(day, 1) }
  day
}

// Every renewal that isn't skipped, through the first one after `last`.
pub fn walk_renewals(first: Date, plan: Plan, rule: MonthEnd, last: Date) -> List<Renewal> {
  var renewals = List<Renewal>(), number = 0
  loop {
    if walk(first, plan.months * number, plan.days * number, rule) is some(added) {
      day = plan.due_date(number, added)
      renewals.push(Renewal { number, date: day })
      if day > last { return renewals }
    }

    number += 1
  }
}

// These are months and days. Three days is the shortest period that can keep off weekends.
const steps: List<(Int, Int)> = [(0, 3), (0, 7), (1, 0), (1, 1), (1, 15), (2, 40), (3, 0), (12, 0)]

pub const plans: List<Plan> = [Plan { months: 0, days: 1 }]
  + steps.map(((months, days)) => Plan { months, days })
  + steps.map(((months, days)) => Plan { months, days, keeps_off_weekends: true })

// First dates that the rules treat differently. From 2096, the year 2100 has no leap day.
pub const first_dates: List<Text> = [
  "2027-01-01", "2027-01-31", "2027-02-28", "2026-11-30", "2096-02-29",
]

pub fn monthly(first: Str, rule: MonthEnd) -> Schedule {
  Schedule.new(date(first), Period { months: 1 }, rule)
}

// Adds up each cycle's part of a span. The renewals have to go on past `to`.
pub fn walk_charge(renewals: [Renewal], from: Date, to: Date, price: Int) -> i128 {
  var total = i128(0)
  for at in 1..renewals.size {
    begins = renewals[at - 1].date
    length = time.days_between(begins, renewals[at].date)
    left_out = max(time.days_between(begins, from), 0)
    reached = min(time.days_between(begins, to), length)
    if left_out < reached {
      total += i128(price) * reached / length - i128(price) * left_out / length
    }
  }

  total
}

// A schedule's four answers, for dates that are written as text.

pub fn listed(schedule: Schedule, from: Str, to: Str) -> Text {
  schedule.renewals(date(from), date(to)).map(it => "{it.number} on {it.date}").join(", ")
}

pub fn next(schedule: Schedule, day: Str) -> Text {
  renewal = schedule.next_renewal(date(day))
  "{renewal.number} on {renewal.date}"
}

pub fn cycle(schedule: Schedule, day: Str) -> Text {
  found = schedule.cycle_of(date(day)) else return "none"
  "{found.number}: {found.begins} to {found.next_begins}, {found.days_used} of {found.days}"
}

pub fn cost(schedule: Schedule, from: Str, to: Str, price: Int) -> Int {
  schedule.charge(date(from), date(to), price)
}
