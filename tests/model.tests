// A slow, plain calendar to check the package against, and inputs that the tests share.
import periods { MonthEnd }
import time { Date }

pub type FewMonths = Int where -60 <= it <= 60
pub type FewDays = Int where -100 <= it <= 100

pub fn date(text: Str) -> Date { Date.parse(text) else panic("{text} isn't a date") }

// Walks a month at a time, and reads each rule off its description. Returns none if the rule
// refuses. The end has to be in the years 0 to 9999.
pub fn walk(start: Date, months: Int, days: Int, rule: MonthEnd) -> Date? {
  var first = start.with_day(1)
  for _ in 0..months.abs() {
    first = moved(first, if months > 0 { 31 } else { -1 }).with_day(1)
  }

  last = first.with_day(31)
  if rule == :keep_end and moved(start, 1).day == 1 { return moved(last, days) }
  if start.day <= last.day { return moved(first.with_day(start.day), days) }

  match rule {
    :clamp | :keep_end => moved(last, days)
    :first_of_next => moved(last, 1 + days)
    :spill => moved(first, start.day - 1 + days)
    :refuse => none
  }
}

pub fn moved(start: Date, days: Int) -> Date {
  start.plus_days(days) else panic("the model has left the calendar")
}
