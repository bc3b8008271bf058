import periods { Cycle, MonthEnd, Period, Schedule }
import time { Date }
import ./calls { cycle_text, monthly, next_renewal_text, schedule_for }
import ./inputs { add_days, date, first_dates, plans }
import ./model { due_date, walk_renewals }

test "a cycle has the renewal that begins it, but not the next" {
  schedule = monthly("2027-01-31", :clamp)
  expect cycle_text(schedule, "2027-03-10") == "1: 2027-02-28 to 2027-03-31, 10 of 31"
  expect cycle_text(schedule, "2027-03-31") == "2: 2027-03-31 to 2027-04-30, 0 of 30"
  expect next_renewal_text(schedule, "2027-03-31") == "3 on 2027-04-30"
}

test "before the first date there's no cycle, and the next renewal is the first" {
  schedule = monthly("2027-01-31", :clamp)
  day = each("2027-01-30", "0000-01-01")
  expect cycle_text(schedule, day) == "none"
  expect next_renewal_text(schedule, day) == "0 on 2027-01-31"
}

test "a cycle runs on through skipped renewals" {
  expect cycle_text(monthly("2027-01-31", :refuse), "2027-03-10")
    == "0: 2027-01-31 to 2027-03-31, 38 of 59"

  leap_days = Schedule.new(date("2096-02-29"), Period.of(years: 1), :refuse)
  expect next_renewal_text(leap_days, "2096-02-29") == "8 on 2104-02-29"
  expect cycle_text(leap_days, "2104-02-28") == "0: 2096-02-29 to 2104-02-29, 2920 of 2921"
}

test "skipped renewals can make a cycle last 400 years" {
  schedule = Schedule.new(date("2000-02-29"), Period.of(years: 25), :refuse)
  expect next_renewal_text(schedule, "2000-02-29") == "16 on 2400-02-29"
  expect cycle_text(schedule, "2027-01-06") == "0: 2000-02-29 to 2400-02-29, 9808 of 146097"
}

fn quarter_of_march_1(rule: MonthEnd) -> Text {
  cycle_text(Schedule.new(date("2026-11-30"), Period { months: 3 }, rule), "2027-03-01")
}

test quarter_of_march_1 {
  :clamp         => "1: 2027-02-28 to 2027-05-30, 1 of 91"
  :keep_end      => "1: 2027-02-28 to 2027-05-31, 1 of 92"
  :first_of_next => "1: 2027-03-01 to 2027-05-30, 0 of 90"
  :spill         => "0: 2026-11-30 to 2027-03-02, 91 of 92"
  :refuse        => "0: 2026-11-30 to 2027-05-30, 91 of 181"
}

test "48 hours make a cycle of two days" {
  schedule = Schedule.new(date("2027-01-01"), Period.of(hours: 48), :clamp)
  expect cycle_text(schedule, "2027-01-06") == "2: 2027-01-05 to 2027-01-07, 1 of 2"
}

test "a cycle that ends after the year 9999 is out of range" {
  schedule = monthly("2027-01-15", :clamp)
  expect cycle_text(schedule, "9999-12-14") == "95674: 9999-11-15 to 9999-12-15, 29 of 30"
  expect cycle_text(schedule, "9999-12-15") fails :out_of_range
  expect next_renewal_text(schedule, "9999-12-15") fails :out_of_range

  // Every later renewal in the calendar is skipped.
  leap_days = Schedule.new(date("2028-02-29"), Period.of(years: 1), :refuse)
  expect next_renewal_text(leap_days, "9996-02-29") fails :out_of_range

  endless = Schedule.new(date("2027-01-31"), Period { months: Int.max_value() }, each(MonthEnd.all))
  expect next_renewal_text(endless, "2027-01-30") == "0 on 2027-01-31"
  expect cycle_text(endless, "2027-01-31") fails :out_of_range
}

test "a renewal may be on the calendar's last day" {
  daily = Schedule.new(date("0000-01-01"), Period { days: 1 }, :clamp)
  expect cycle_text(daily, "9999-12-30") == "3652423: 9999-12-30 to 9999-12-31, 0 of 1"
  expect next_renewal_text(daily, "9999-12-31") fails :out_of_range
}

test "cycles and next renewals agree with the model" {
  first = date(each(first_dates))
  plan = each(plans)
  rule = each(MonthEnd.all)
  schedule = schedule_for(first, plan, rule)
  all = walk_renewals(first, plan, rule, add_days(first, 800))

  for at in 1..all.size {
    (latest, following) = (all[at - 1], all[at])
    cycle_days = latest.date.through(add_days(following.date, -1))
    for days_used, day in cycle_days {
      expect schedule.next_renewal(day) == following
      expect schedule.cycle_of(day) == Cycle {
        number: latest.number,
        begins: latest.date,
        next_begins: following.date,
        days_used,
        days: cycle_days.size,
      }
    }
  }
}

test "however far off a date is, its cycle's ends are multiples of the period" (
  first: Date,
  day: Date,
) {
  (plan, rule) = (each(plans), each(MonthEnd.all))
  schedule = schedule_for(first, plan, rule)
  period = schedule.period

  // No cycle of these periods is longer than eight years.
  following = schedule.next_renewal(day) catch :out_of_range {
    expect day.year >= 9992
    return
  }

  expect due_date(plan, following.number, period.times(following.number).add_to(first, rule))
    == following.date
  if schedule.cycle_of(day) is some(found) {
    expect due_date(plan, found.number, period.times(found.number).add_to(first, rule))
      == found.begins
    expect found.begins <= day < found.next_begins and found.next_begins == following.date
    for number in found.number + 1..following.number {
      expect period.times(number).add_to(first, rule) fails :no_such_day
    }
  } else {
    expect day < first and following.number == 0
  }
}
