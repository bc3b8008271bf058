import periods { MonthEnd, Period, Schedule, ScheduleError }
import ./calls { monthly, renewals_text, schedule_for }
import ./inputs { add_days, date, first_dates, plans }
import ./model { walk_renewals }

test "a schedule's period has to be whole days, and go forward" {
  first = date("2027-01-01")
  expect Schedule.new(first, Period.of(hours: each(36, -1)), :clamp) fails :part_of_a_day
  expect Schedule.new(first, Period {}, :clamp) fails :not_forward
  expect Schedule.new(first, Period { months: 1, days: -1 }, :clamp) fails :not_forward
  expect Schedule.new(first, Period { months: -1, days: 60 }, :clamp) fails :not_forward
  expect Schedule.new(first, Period.of(days: 1, hours: -24), :clamp) fails :not_forward

  daily = Schedule.new(first, Period.of(days: -1, hours: 48), :clamp)
  expect renewals_text(daily, "2027-01-02", "2027-01-04") == "1 on 2027-01-02, 2 on 2027-01-03"
}

test "February doesn't shorten the later renewals" {
  expect renewals_text(monthly("2027-01-31", :clamp), "2027-01-01", "2027-05-31")
    == "0 on 2027-01-31, 1 on 2027-02-28, 2 on 2027-03-31, 3 on 2027-04-30"
}

test "a refused renewal is skipped, and the others keep their numbers" {
  expect renewals_text(monthly("2027-01-31", :refuse), "2027-01-01", "2027-09-01")
    == "0 on 2027-01-31, 2 on 2027-03-31, 4 on 2027-05-31, 6 on 2027-07-31, 7 on 2027-08-31"
}

test "a renewal has all its months added before its days" {
  schedule = Schedule.new(date("2027-01-31"), Period { months: 1, days: 15 }, :clamp)
  expect renewals_text(schedule, "2027-01-31", "2027-07-01")
    == "0 on 2027-01-31, 1 on 2027-03-15, 2 on 2027-04-30, 3 on 2027-06-14"
}

test "a span may be empty, but not backward" {
  schedule = monthly("2027-01-31", :clamp)
  expect renewals_text(schedule, "2027-02-28", "2027-02-28") == ""
  expect renewals_text(schedule, "2027-03-10", "2027-03-09") fails :backward
  expect renewals_text(schedule, "2020-03-10", "2020-03-09") fails :backward
}

test "renewals can be listed up to the end of the calendar" {
  expect renewals_text(monthly("2027-01-15", :clamp), "9999-12-01", "9999-12-31")
    == "95675 on 9999-12-15"
}

test "no period is too long" {
  most = Int.max_value()
  period = each(
    Period { months: most },
    Period { days: most },
    Period { months: most, days: most, seconds: most - most % 86_400 },
  )

  schedule = Schedule.new(date("2027-01-31"), period, each(MonthEnd.all))
  expect renewals_text(schedule, "0000-01-01", "9999-12-31") == "0 on 2027-01-31"
}

test "huge days and seconds may cancel out" {
  days = Int.max_value() / 86_400
  period = Period { days: 1 - days, seconds: days * 86_400 }
  daily = Schedule.new(date("2027-01-01"), period, :clamp)
  expect renewals_text(daily, "2027-01-10", "2027-01-11") == "9 on 2027-01-10"
}

test "each of a schedule's failures says what went wrong" {
  expect "{ScheduleError.part_of_a_day}" == "a schedule's period can't have part of a day"
  expect "{ScheduleError.not_forward}" == "a schedule's period has to go forward"
  expect "{ScheduleError.backward}" == "the span ends before it begins"
  expect "{ScheduleError.out_of_range}" == "the next renewal is after the year 9999"
  expect "{ScheduleError.overflow}" == "the charge has too many cents"
}

test "the renewals in a span agree with the model" {
  first = date(each(first_dates))
  plan = each(plans)
  rule = each(MonthEnd.all)
  schedule = schedule_for(first, plan, rule)
  all = walk_renewals(first, plan, rule, add_days(first, 800))

  for from in add_days(first, -3).through(add_days(first, 400)) {
    for length in [0, 1, 30, 400] {
      to = add_days(from, length)
      expect schedule.renewals(from, to) == all.filter(renewal => from <= renewal.date < to)
    }
  }
}
