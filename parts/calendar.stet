// The month-end rules, and how many days a number of months takes under each.

part of periods

// The Gregorian calendar repeats every 400 years, which are called an era here.
const years_per_era = 400
const months_per_era = 4800
const days_per_era = 146_097
const seconds_per_era = days_per_era * seconds_per_day

// The ends of the years 0 to 9999, in seconds since 1970.
const first_second = time.min_millis / 1000
const last_second = time.max_millis / 1000

// What adding months does when the month that it reaches is too short for the starting day. The
// examples are in a year that isn't a leap year.
pub type MonthEnd =
  // Stop at the month's last day. A month after January 31 is February 28.
  | clamp
  // Like `clamp`, but a month's last day always goes to a last day. A month after February 28 is
  // March 31.
  | keep_end
  // Go to the first of the next month. A month after January 31 is March 1.
  | first_of_next
  // Carry the extra days into the next month. A month after January 31 is March 3.
  | spill
  // Fail with `:no_such_day`.
  | refuse

// Returns the days from `start` to `months` later, or none if the rule refuses that start. The end
// may be in any year, even one that a Date can't hold.
fn days_in_months(start: Date, months: Int, rule: MonthEnd) -> i128? {
  claim (result is none) == is_refused(start, months, rule)
  claim if result is some(days) {
    days == day_after(start, months, rule) - time.epoch_day(start)
  }

  // With whole eras taken out of both the start and the months, a Date can hold the end.
  eras = months.floor_div(months_per_era)
  from = Date { ..start, year: start.year % years_per_era }
  clamped =
    from.plus_months(months.floor_mod(months_per_era)) else panic("it's before the year 800")
  missing_days = from.day - clamped.day

  days_past_clamped = match rule {
    :clamp => 0
    :keep_end => if days_left_in_month(from) == 0 { days_left_in_month(clamped) } else { 0 }
    :first_of_next => min(missing_days, 1)
    :spill => missing_days
    :refuse => if missing_days == 0 { 0 } else { return none }
  }

  proof agrees_with_std(start)
  proof agrees_with_std(from)
  proof agrees_with_std(clamped)
  proof calendar_repeats(month_number(from), start.year / 400)
  proof calendar_repeats(month_number(clamped), start.year / 400 + eras)
  i128(eras) * days_per_era + time.days_between(from, clamped) + days_past_clamped
}

fn days_left_in_month(date: Date) -> Int { time.days_in_month(date.year, date.month) - date.day }
