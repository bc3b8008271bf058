import periods { MonthEnd, Period, PeriodTooShort, Schedule }
import ./calls { cost, cycle_text, monthly, next_renewal_text, renewals_text, schedule_for }
import ./inputs { Plan, add_days, date }
import ./model { is_weekend, walk_renewals }

fn from_the_15th() -> Schedule { monthly("2027-01-15", :clamp).off_weekends() }

test "a schedule keeps off weekends only if it's asked to" {
  plain = monthly("2027-01-15", each(MonthEnd.all))
  asked = plain.off_weekends()
  expect asked.keeps_off_weekends and not plain.keeps_off_weekends
  expect (asked.first, asked.period, asked.rule) == (plain.first, plain.period, plain.rule)
  expect asked.off_weekends() == asked
  expect renewals_text(plain, "2027-05-01", "2027-09-01")
    == "4 on 2027-05-15, 5 on 2027-06-15, 6 on 2027-07-15, 7 on 2027-08-15"
}

test "a renewal on a weekend waits for Monday, and doesn't shift the later ones" {
  expect renewals_text(from_the_15th(), "2027-04-01", "2027-10-01")
    == "3 on 2027-04-15, 4 on 2027-05-17, 5 on 2027-06-15, "
      + "6 on 2027-07-15, 7 on 2027-08-16, 8 on 2027-09-15"
}

test "cycles, next renewals and lists go by the moved date" {
  schedule = from_the_15th()
  expect cycle_text(schedule, "2027-05-16") == "3: 2027-04-15 to 2027-05-17, 31 of 32"
  expect next_renewal_text(schedule, "2027-05-15") == "4 on 2027-05-17"
  expect cycle_text(schedule, "2027-05-17") == "4: 2027-05-17 to 2027-06-15, 0 of 29"
  expect renewals_text(schedule, "2027-05-15", "2027-05-17") == ""
  expect renewals_text(schedule, "2027-05-16", "2027-05-18") == "4 on 2027-05-17"
}

fn cost_from_the_15th(from: Str, to: Str) -> Int { cost(from_the_15th(), from, to, 1000) }

test cost_from_the_15th {
  "2027-04-15", "2027-05-17" => 1000
  "2027-04-15", "2027-05-15" => 937
  "2027-05-15", "2027-05-17" => 63
  "2027-05-17", "2027-06-01" => 517
  "2027-06-01", "2027-06-15" => 483
}

test "a credit goes by the moved dates, and is rounded toward zero" {
  schedule = from_the_15th()
  expect cost(schedule, "2027-04-15", "2027-05-15", -1000) == -937
  expect cost(schedule, "2027-05-15", "2027-05-17", -1000) == -63
  expect cost(schedule, "2027-05-15", "2027-06-01", -1000) == -580
}

test "a renewal may move into the next month" {
  schedule = monthly("2027-01-31", :clamp).off_weekends()
  expect renewals_text(schedule, "2027-01-01", "2027-05-01")
    == "0 on 2027-01-31, 1 on 2027-03-01, 2 on 2027-03-31, 3 on 2027-04-30"
  expect cycle_text(schedule, "2027-01-31") == "0: 2027-01-31 to 2027-03-01, 0 of 29"
}

test "under :keep_end, the renewal after a moved one is back on a month's last day" {
  expect renewals_text(monthly("2027-04-30", :keep_end).off_weekends(), "2027-04-30", "2027-12-01")
    == "0 on 2027-04-30, 1 on 2027-05-31, 2 on 2027-06-30, 3 on 2027-08-02, "
      + "4 on 2027-08-31, 5 on 2027-09-30, 6 on 2027-11-01, 7 on 2027-11-30"
}

test "a refused renewal is still skipped" {
  expect renewals_text(monthly("2027-01-31", :refuse).off_weekends(), "2027-01-01", "2027-12-01")
    == "0 on 2027-01-31, 2 on 2027-03-31, 4 on 2027-05-31, "
      + "6 on 2027-08-02, 7 on 2027-08-31, 9 on 2027-11-01"
}

test "renewal 0 stays on a weekend" {
  schedule = Schedule.new(date("2027-01-09"), Period.of(weeks: 1), :clamp).off_weekends()
  expect renewals_text(schedule, "2027-01-01", "2027-02-02")
    == "0 on 2027-01-09, 1 on 2027-01-18, 2 on 2027-01-25, 3 on 2027-02-01"
  expect cycle_text(schedule, "2027-01-10") == "0: 2027-01-09 to 2027-01-18, 1 of 9"
}

test "renewals still move 7,000 years on" {
  expect cycle_text(from_the_15th(), "9027-07-15") == "84005: 9027-06-15 to 9027-07-16, 30 of 31"
  expect cost_from_the_15th("2027-01-15", "9027-07-16") == 84_006_000
}

test "a period of one or two days can't keep off weekends" {
  period = each(
    Period { days: 1 },
    Period { days: 2 },
    Period.of(hours: 48),
    Period.of(days: 3, hours: -24),
  )

  schedule = Schedule.new(add_days(date("2027-01-04"), each(0..7)), period, :clamp)
  expect schedule.off_weekends() fails PeriodTooShort {}
  expect "{PeriodTooShort {}}"
    == "to keep off weekends, a schedule's period has to be at least 3 days"
}

test "a schedule of three days can keep off weekends, and its shortest cycle still has a day" {
  period = each(Period { days: 3 }, Period.of(hours: 72), Period.of(days: 1, hours: 48))
  schedule = Schedule.new(date("2027-01-06"), period, :clamp).off_weekends()
  expect cycle_text(schedule, "2027-01-11") == "1: 2027-01-11 to 2027-01-12, 0 of 1"
  expect cost(schedule, "2027-01-11", "2027-01-12", 1000) == 1000
}

test "keeping off weekends fails just when two renewals would share a date" {
  first = add_days(date("2027-01-25"), each(0..7))
  plan = Plan { months: each(0, 1), days: each(1..=15), keeps_off_weekends: true }
  all = walk_renewals(first, plan, :clamp, add_days(first, 400))
  if all.any(a => all.any(b => a.number != b.number and a.date == b.date)) {
    expect schedule_for(first, plan, :clamp) fails PeriodTooShort {}
  } else {
    expect schedule_for(first, plan, :clamp).renewals(first, all[all.size - 1].date)
      == all[..all.size - 1]
  }
}

test "every renewal in the calendar is kept, on a weekday of its own, and charged for" {
  (first, last) = (date("0000-01-31"), date("9999-12-31"))
  plain = Schedule.new(first, Period { months: 1 }, each(MonthEnd.all))
  schedule = plain.off_weekends()
  all = schedule.renewals(first, last)
  expect all.map(it => it.number) == plain.renewals(first, last).map(it => it.number)
  for at in 1..all.size {
    expect all[at].date > all[at - 1].date and not is_weekend(all[at].date)
  }

  expect schedule.charge(first, all[all.size - 1].date, 100) == (all.size - 1) * 100
}

// The calendar begins on a Saturday, and ends on a Friday.
test "a schedule that keeps off weekends has the same limits as any other" {
  weekly = Schedule.new(date("0000-01-01"), Period.of(weeks: 1), :clamp).off_weekends()
  expect next_renewal_text(weekly, "0000-01-01") == "1 on 0000-01-10"
  expect next_renewal_text(weekly, "9999-12-26") == "521774 on 9999-12-27"
  expect next_renewal_text(weekly, "9999-12-27") fails :out_of_range
  expect cycle_text(weekly, "9999-12-27") fails :out_of_range
  expect cost(weekly, "0000-01-01", "9999-12-27", 1) == 521_774
  expect cost(weekly, "0000-01-01", "9999-12-28", 1) fails :out_of_range

  to_the_end = monthly("9999-10-31", :clamp).off_weekends()
  expect next_renewal_text(to_the_end, "9999-12-30") == "2 on 9999-12-31"
  expect renewals_text(to_the_end, "9999-12-01", "9999-12-31") == ""
}

test "huge periods can keep off weekends" {
  first = date("2027-01-06")
  period =
    each(Period { months: Int.max_value() }, Period { days: Int.max_value(), seconds: 86_400 })
  expect renewals_text(
    Schedule.new(first, period, :clamp).off_weekends(),
    "0000-01-01",
    "9999-12-31",
  ) == "0 on 2027-01-06"

  days = Int.max_value() / 86_400
  cancels_out = Schedule.new(first, Period { days: 3 - days, seconds: days * 86_400 }, :clamp)
  expect next_renewal_text(cancels_out.off_weekends(), "2027-01-29") == "8 on 2027-02-01"
}
