// What adding a period does, in years, months and days, as README.md says it. These claims use
// nothing from parts/terms.stet, so they'd catch a slip made both there and in the code.

part of proved

// If the month that's reached has the starting day, every rule goes to it, except that `:keep_end`
// goes from a last day to a last day.
pub proof fn months_keep_the_day(start: Date, months: Int, last: Date, rule: MonthEnd) {
  require is_last_day_of_month_reached(start, months, last), start.day <= last.day

  claim Period { months }.add_to(start, rule)
    == if rule == :keep_end and is_last_day(start) { last } else { Date { ..last, day: start.day } }

  periods.agrees_with_std(last)
  has_its_own_day(last)
  has_its_own_day(Date { ..last, day: start.day })
}

// If it doesn't have that day, each rule does what its name says.
pub proof fn the_rule_decides_a_short_month(start: Date, months: Int, last: Date) {
  require is_last_day_of_month_reached(start, months, last), start.day > last.day

  claim Period { months }.add_to(start, :clamp) == last
  claim Period { months }.add_to(start, :keep_end) == last
  claim Period { months }.add_to(start, :first_of_next)
    == Date { ..last, month: last.month + 1, day: 1 }
  claim Period { months }.add_to(start, :spill)
    == Date { ..last, month: last.month + 1, day: start.day - last.day }
  claim Period { months }.add_to(start, :refuse) fails :no_such_day

  periods.agrees_with_std(last)
  has_its_own_day(last)
  periods.agrees_with_std(Date { ..last, month: last.month + 1, day: 1 })
  has_its_own_day(Date { ..last, month: last.month + 1, day: 1 })
  periods.agrees_with_std(Date { ..last, month: last.month + 1, day: start.day - last.day })
  periods.months_follow_on(periods.month_number(last))
  prove periods.month_number(start) + months == periods.month_number(last)
}

spec fn is_last_day_of_month_reached(start: Date, months: Int, last: Date) -> Bool {
  is_last_day(last) and (last.year - start.year) * 12 + (last.month - start.month) == months
}

spec fn is_last_day(date: Date) -> Bool { date.day == time.month_length(date.year, date.month) }

// The days are counted from where the months end, and no rule touches them.
pub proof fn days_follow_the_months(months: Int, days: Int, start: Date, rule: MonthEnd) {
  claim if Period { months }.add_to(start, rule) returns reached {
    if reached.plus_days(days) is some(end) {
      Period { months, days }.add_to(start, rule) == end
    } else {
      Period { months, days }.add_to(start, rule) fails :out_of_range
    }
  }
}

// A moment's date moves as a date would, its time of day is kept, and the seconds come last.
pub proof fn moments_follow_their_dates(period: Period, start: Moment, rule: MonthEnd) {
  claim if period.add_to_moment(start, rule) returns end
      and Period { ..period, seconds: 0 }.add_to(time.date(start), rule) returns day {
    end.micros() - day.start_of_day().micros()
      == start.micros() - time.date(start).start_of_day().micros() + period.seconds * 1_000_000
  }
}

// From one start, more months always end on a later date, whatever the rule.
pub proof fn more_months_end_later(fewer: Int, more: Int, start: Date, rule: MonthEnd) {
  require fewer < more

  claim if Period { months: fewer }.add_to(start, rule) returns first
      and Period { months: more }.add_to(start, rule) returns second {
    first < second
  }
}

// A simplified period ends on the same date as the original, or fails in the same way.
pub proof fn simplifying_keeps_the_end(period: Period, start: Date, rule: MonthEnd) {
  claim if period.simplified() returns simple {
    (if period.add_to(start, rule) returns end { simple.add_to(start, rule) == end })
      and (if period.add_to(start, rule) fails problem { simple.add_to(start, rule) fails problem })
  }
}

// The same holds for moments.
pub proof fn simplifying_keeps_the_moment(period: Period, start: Moment, rule: MonthEnd) {
  claim if period.simplified() returns simple {
    (if period.add_to_moment(start, rule) returns end { simple.add_to_moment(start, rule) == end })
      and (if period.add_to_moment(start, rule) fails problem {
        simple.add_to_moment(start, rule) fails problem
      })
  }
}
