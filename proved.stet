// Laws about several calls. This file is only here for its proofs, and callers can't import it.
import time { Date }
import ./periods { MonthEnd, Period, Renewal, Schedule }

// Adding the period found between two dates to the first succeeds, and gives the second.
pub proof fn between_leads_to_the_end(start: Date, end: Date, rule: MonthEnd) {
  claim Period.between(start, end, rule).add_to(start, rule) == end

  time.epoch_day_round_trip(end)
}

// The same holds for moments.
pub proof fn between_moments_leads_to_the_end(start: Moment, end: Moment, rule: MonthEnd) {
  claim if Period.between_moments(start, end, rule) returns period {
    period.add_to_moment(start, rule) == end
  }
}

// A clock's moments always have a period between them, once they're rounded down to a second.
pub proof fn rounded_moments_have_a_period(start: Moment, end: Moment, rule: MonthEnd) {
  require periods.is_moment_in_range(start.micros()), periods.is_moment_in_range(end.micros())

  claim Period.between_moments(start.round_down(1s), end.round_down(1s), rule) succeeds
}

// A caller can't add more months than were found, without passing the end or being refused. The
// months that were found don't pass it.
pub proof fn no_whole_month_is_missed(start: Date, end: Date, months: Int, rule: MonthEnd) {
  spec found = Period.between(start, end, rule).months
  claim Period { months: found }.add_to(start, rule) returns reached
    and (start <= reached <= end or end <= reached <= start)
  claim if Period { months }.add_to(start, rule) returns reached
      and (start <= reached <= end or end <= reached <= start) {
    months.abs() <= found.abs()
  }

  // Both dates are in range, so every day between them is too.
  time.epoch_day_round_trip(start)
  time.epoch_day_round_trip(end)
}

// The same holds for moments.
pub proof fn no_whole_month_is_missed_between_moments(
  start: Moment,
  end: Moment,
  months: Int,
  rule: MonthEnd,
) {
  claim if Period.between_moments(start, end, rule) returns found {
    Period { months: found.months }.add_to_moment(start, rule) returns reached
      and (start <= reached <= end or end <= reached <= start)
  }

  claim if Period.between_moments(start, end, rule) returns found
      and Period { months }.add_to_moment(start, rule) returns reached
      and (start <= reached <= end or end <= reached <= start) {
    months.abs() <= found.months.abs()
  }
}

// A simplified period ends on the same date as the original, or fails in the same way.
pub proof fn simplifying_keeps_the_end(period: Period, start: Date, rule: MonthEnd) {
  claim if period.simplified() returns simple {
    (if period.add_to(start, rule) returns end { simple.add_to(start, rule) == end })
      and (if period.add_to(start, rule) fails problem { simple.add_to(start, rule) fails problem })
  }
}

pub proof fn simplifying_keeps_the_moment(period: Period, start: Moment, rule: MonthEnd) {
  claim if period.simplified() returns simple {
    (if period.add_to_moment(start, rule) returns end { simple.add_to_moment(start, rule) == end })
      and (if period.add_to_moment(start, rule) fails problem {
        simple.add_to_moment(start, rule) fails problem
      })
  }
}

// A caller who adds both periods to a date never sees an outcome that the comparison ruled out.
pub proof fn adding_bears_out_a_comparison(a: Period, b: Period, start: Date, rule: MonthEnd) {
  claim if a.add_to(start, rule) returns a_end and b.add_to(start, rule) returns b_end {
    match a.compare(b, rule) {
      :shorter => a_end < b_end
      :equal => a_end == b_end
      :longer => a_end > b_end
      :depends(low, high) =>
        (a_end >= b_end or low.order == :shorter) and (a_end <= b_end or high.order == :longer)
    }
  }

  // This applies what `compare` claims of every start to this one.
  prove periods.is_within(periods.outcome(a, b, start, rule), :shorter, :longer)
}

// Nor does one who adds them to a moment, at any time of day. This also covers periods with part of
// a day, which can't be added to a date.
pub proof fn adding_to_a_moment_bears_out_a_comparison(
  a: Period,
  b: Period,
  start: Moment,
  rule: MonthEnd,
) {
  claim if a.add_to_moment(start, rule) returns a_end
      and b.add_to_moment(start, rule) returns b_end {
    match a.compare(b, rule) {
      :shorter => a_end < b_end
      :equal => a_end == b_end
      :longer => a_end > b_end
      :depends(low, high) =>
        (a_end >= b_end or low.order == :shorter) and (a_end <= b_end or high.order == :longer)
    }
  }

  // This applies what `compare` claims of every start to this one.
  prove periods.is_within(periods.outcome(a, b, time.date_of(start), rule), :shorter, :longer)
}

// The order from one start is the order in which the periods really end.
pub proof fn compare_from_agrees_with_adding(a: Period, b: Period, start: Moment, rule: MonthEnd) {
  claim if a.add_to_moment(start, rule) returns a_end
      and b.add_to_moment(start, rule) returns b_end {
    match a.compare_from(b, time.date(start), rule) {
      :shorter => a_end < b_end
      :equal => a_end == b_end
      :longer => a_end > b_end
    }
  }
}

// No comparison holds just because every start was refused and left out.
pub proof fn early_days_are_never_refused(a: Period, b: Period, start: Date, rule: MonthEnd) {
  require start.day <= 28

  claim a.compare_from(b, start, rule) succeeds
}

// A caller who tries the two examples sees two different outcomes, which are the stated ones.
pub proof fn examples_differ(a: Period, b: Period, rule: MonthEnd) {
  claim if a.compare(b, rule) is :depends(low, high) {
    low.start != high.start
      and low.order != high.order
      and a.compare_from(b, low.start, rule) == low.order
      and a.compare_from(b, high.start, rule) == high.order
  }
}

// Renewals that are counted from one start never share a date or go backward, whatever the rule.
pub proof fn more_months_end_later(fewer: Int, more: Int, start: Date, rule: MonthEnd) {
  require fewer < more

  claim if Period { months: fewer }.add_to(start, rule) returns first
      and Period { months: more }.add_to(start, rule) returns second {
    first < second
  }
}

// The laws below say what adding does in years, months and days, as README.md does. Their claims
// use nothing from parts/terms.stet, so they'd catch a slip made both there and in the code.

// If the month that's reached has the starting day, every rule goes to it, except that `:keep_end`
// goes from a last day to a last day.
pub proof fn months_keep_the_day(start: Date, months: Int, last: Date, rule: MonthEnd) {
  require is_last_day_of_month_reached(start, months, last), start.day <= last.day

  claim Period { months }.add_to(start, rule)
    == if rule == :keep_end and is_last_day(start) { last } else { Date { ..last, day: start.day } }

  has_its_own_day(last)
  has_its_own_day(Date { ..last, day: start.day })
}

// If it doesn't have that day, each rule does what its name says.
pub proof fn the_rule_decides_a_short_month(start: Date, months: Int, last: Date) {
  require is_last_day_of_month_reached(start, months, last), start.day > last.day

  claim Period { months }.add_to(start, :clamp) == last
  claim Period { months }.add_to(start, :keep_end) == last
  claim Period { months }.add_to(start, :first_of_next)
    == Date { ..last, month: last.month + 1, day: 1 }
  claim Period { months }.add_to(start, :spill)
    == Date { ..last, month: last.month + 1, day: start.day - last.day }
  claim Period { months }.add_to(start, :refuse) fails :no_such_day

  has_its_own_day(last)
  has_its_own_day(Date { ..last, month: last.month + 1, day: 1 })
  has_its_own_day(Date { ..last, month: last.month + 1, day: start.day - last.day })
  periods.months_follow_on(periods.month_number(last))
  prove periods.month_number(start) + months == periods.month_number(last)
}

// Where a date is in the calendar of parts/terms.stet, and that no other date is there.
proof fn has_its_own_day(date: Date) {
  spec day = time.epoch_day(date)
  claim day == periods.month_start(periods.month_number(date)) + date.day - 1
  claim periods.month_size(periods.month_number(date)) == time.month_length(date.year, date.month)
  claim periods.is_in_range(day)
  claim every other: Date {
    if time.epoch_day(other) == day { other == date }
  }
}

spec fn is_last_day_of_month_reached(start: Date, months: Int, last: Date) -> Bool {
  is_last_day(last) and (last.year - start.year) * 12 + (last.month - start.month) == months
}

spec fn is_last_day(date: Date) -> Bool { date.day == time.month_length(date.year, date.month) }

// The days are counted from where the months end, and no rule touches them.
pub proof fn days_follow_the_months(months: Int, days: Int, start: Date, rule: MonthEnd) {
  claim if Period { months }.add_to(start, rule) returns reached {
    if reached.plus_days(days) is some(end) {
      Period { months, days }.add_to(start, rule) == end
    } else {
      Period { months, days }.add_to(start, rule) fails :out_of_range
    }
  }
}

// A moment's date moves as a date would, its time of day is kept, and the seconds come last.
pub proof fn moments_follow_their_dates(period: Period, start: Moment, rule: MonthEnd) {
  claim if period.add_to_moment(start, rule) returns end
      and Period { ..period, seconds: 0 }.add_to(time.date(start), rule) returns day {
    end.micros() - day.start_of_day().micros()
      == start.micros() - time.date(start).start_of_day().micros() + period.seconds * 1_000_000
  }
}

// The laws below are about schedules. Their claims use nothing from parts/schedule_terms.stet.

// Whether `due` is where a caller ends up, who has reached `added` by adding `number` times the
// period, and then waits out a weekend if the schedule calls for that.
spec fn is_due(schedule: Schedule, number: Int, added: Date, due: Date) -> Bool {
  if schedule.keeps_off_weekends and number > 0 and added.weekday() >= 6 {
    due.weekday() == 1 and 0 < time.days_between(added, due) < 7
  } else {
    due == added
  }
}

// A step for the laws below: that date is the day that parts/schedule_terms.stet gives.
proof fn due_on_its_day(schedule: Schedule, number: Int, multiple: Period, due: Date) {
  claim periods.is_in_range(schedule.unmoved_day_of(number))
    == periods.is_in_range(schedule.day_of(number))
  claim if multiple.add_to(schedule.first, schedule.rule) returns added
      and time.epoch_day(added) == schedule.unmoved_day_of(number) {
    is_due(schedule, number, added, due) == (time.epoch_day(due) == schedule.day_of(number))
  }
}

// A span's renewals are just the dates in it that a caller gets by adding multiples of the period,
// and then waiting out a weekend if the schedule keeps off them.
pub proof fn renewals_are_the_multiples(
  schedule: Schedule,
  from: Date,
  to: Date,
  renewal: Renewal,
) {
  claim if schedule.renewals(from, to) returns listed
      and schedule.period.times(renewal.number) returns multiple {
    listed.has(renewal)
      == (renewal.number >= 0
        and from <= renewal.date < to
        and multiple.add_to(schedule.first, schedule.rule) returns end
        and is_due(schedule, renewal.number, end, renewal.date))
  }

  if renewal.number >= 0 and schedule.period.times(renewal.number) returns multiple {
    periods.adding_gives_the_renewal(schedule, renewal.number, multiple)
    due_on_its_day(schedule, renewal.number, multiple, renewal.date)
  }

  has_its_own_day(renewal.date)
}

// The next renewal is such a date too, and so is the one that begins a cycle.
pub proof fn the_next_renewal_is_a_multiple(schedule: Schedule, date: Date) {
  claim if schedule.next_renewal(date) returns next
      and schedule.period.times(next.number) returns multiple {
    next.number >= 0
      and multiple.add_to(schedule.first, schedule.rule) returns end
      and is_due(schedule, next.number, end, next.date)
  }

  if schedule.next_renewal(date) returns next
      and schedule.period.times(next.number) returns multiple {
    due_on_its_day(schedule, next.number, multiple, next.date)
    has_its_own_day(next.date)
  }
}

pub proof fn a_cycle_begins_on_a_multiple(schedule: Schedule, date: Date) {
  claim if schedule.cycle_of(date) returns some(cycle)
      and schedule.period.times(cycle.number) returns multiple {
    cycle.number >= 0
      and multiple.add_to(schedule.first, schedule.rule) returns end
      and is_due(schedule, cycle.number, end, cycle.begins)
  }

  if schedule.cycle_of(date) returns some(cycle)
      and schedule.period.times(cycle.number) returns multiple {
    due_on_its_day(schedule, cycle.number, multiple, cycle.begins)
    has_its_own_day(cycle.begins)
  }
}

// If a caller can reach a later date that way, the next renewal is found, and is no later.
pub proof fn no_renewal_is_missed(schedule: Schedule, date: Date, number: Int, due: Date) {
  require number >= 0

  claim if schedule.period.times(number) returns multiple
      and multiple.add_to(schedule.first, schedule.rule) returns end
      and is_due(schedule, number, end, due)
      and due > date {
    schedule.next_renewal(date) returns next and date < next.date <= due
  }

  if schedule.period.times(number) returns multiple {
    periods.adding_gives_the_renewal(schedule, number, multiple)
    due_on_its_day(schedule, number, multiple, due)
  }

  if schedule.next_renewal(date) returns next {
    periods.renewals_are_in_order(schedule, next.number, number)
  }
}

// In a schedule that keeps off weekends, no answer has a Saturday or a Sunday, but for the first
// date.
pub proof fn no_debit_is_on_a_weekend(schedule: Schedule, date: Date, to: Date) {
  require schedule.keeps_off_weekends

  claim if schedule.next_renewal(date) returns next {
    next.date == schedule.first or next.date.weekday() <= 5
  }

  claim if schedule.cycle_of(date) returns some(cycle) {
    (cycle.begins == schedule.first or cycle.begins.weekday() <= 5)
      and cycle.next_begins.weekday() <= 5
  }

  claim if schedule.renewals(date, to) returns listed {
    every renewal in listed {
      renewal.date == schedule.first or renewal.date.weekday() <= 5
    }
  }

  periods.starts_on_the_first_date(schedule)
}

// Keeping off weekends loses no bill, and makes none early or more than two days late.
pub proof fn waiting_keeps_every_bill(
  plain: Schedule,
  number: Int,
  from: Date,
  to: Date,
  later: Date,
) {
  require time.days_between(to, later) == 2

  claim if plain.off_weekends() returns waiting
      and plain.renewals(from, to) returns due
      and due.any(it => it.number == number) {
    waiting.renewals(from, later).any(it => it.number == number)
  }
}

// Every date from the first on is in a cycle that isn't empty, and ends at the next renewal.
pub proof fn every_date_has_a_cycle(schedule: Schedule, date: Date) {
  require date >= schedule.first

  claim if schedule.next_renewal(date) returns next {
    schedule.cycle_of(date) returns some(cycle)
      and cycle.begins <= date < cycle.next_begins
      and cycle.next_begins == next.date
      and cycle.days_used == time.days_between(cycle.begins, date)
      and cycle.days == time.days_between(cycle.begins, cycle.next_begins)
      and 0 <= cycle.days_used < cycle.days
  } else {
    schedule.cycle_of(date) fails :out_of_range
  }
}

// No date is in two cycles, since every day of a cycle is found to be in that one.
pub proof fn cycles_never_overlap(schedule: Schedule, date: Date, other: Date) {
  claim if schedule.cycle_of(date) returns some(cycle)
      and cycle.begins <= other < cycle.next_begins {
    schedule.cycle_of(other) returns some(same)
      and same.number == cycle.number
      and same.begins == cycle.begins
      and same.next_begins == cycle.next_begins
  }

  periods.starts_on_the_first_date(schedule)
  if schedule.cycle_of(date) returns some(cycle) {
    periods.renewals_are_in_order(schedule, 0, cycle.number)
    has_its_own_day(cycle.next_begins)
    if schedule.cycle_of(other) returns some(same) {
      periods.renewals_are_in_order(schedule, schedule.following(cycle.number), same.number)
      periods.renewals_are_in_order(schedule, schedule.following(same.number), cycle.number)
    }
  }
}

// A whole cycle costs exactly its price, and its first days cost their share, rounded toward zero.
pub proof fn a_cycle_costs_its_price(schedule: Schedule, date: Date, price: Int) {
  claim if schedule.cycle_of(date) returns some(cycle) {
    schedule.charge(cycle.begins, cycle.next_begins, price) == price
      and schedule.charge(cycle.begins, date, price) == price * cycle.days_used / cycle.days
  }

  if schedule.cycle_of(date) returns some(cycle) {
    periods.cost_within_a_cycle(schedule, cycle, date, cycle.next_begins, price)
    periods.cost_within_a_cycle(schedule, cycle, date, date, price)
    prove schedule.exact_charge(cycle.begins, cycle.next_begins, price) == price
    prove schedule.exact_charge(cycle.begins, date, price) == price * cycle.days_used / cycle.days
  }
}

// Wherever a span that has a charge is cut, both parts have one, and they add up to it. If both
// parts have one, the whole can fail only by being too large.
pub proof fn a_cut_loses_no_cent(schedule: Schedule, from: Date, cut: Date, to: Date, price: Int) {
  require from <= cut <= to

  claim if schedule.charge(from, to, price) returns whole {
    schedule.charge(from, cut, price) + schedule.charge(cut, to, price) == whole
  }

  claim if schedule.charge(from, cut, price) returns before
      and schedule.charge(cut, to, price) returns after
      and periods.fits_in_int(before + after) {
    schedule.charge(from, to, price) == before + after
  }

  periods.exact_charges_add_up(schedule, from, cut, to, price)
  periods.exact_charge_follows_the_price(schedule, cut, to, price)
}

// Nobody is paid for using what has a price, or billed for a credit or for what's free.
pub proof fn a_charge_follows_its_price(schedule: Schedule, from: Date, to: Date, price: Int) {
  claim if schedule.charge(from, to, price) returns cents {
    cents == 0 or cents.sign() == price.sign()
  }

  if from <= to {
    periods.exact_charge_follows_the_price(schedule, from, to, price)
  }
}

// A customer who cancels can always be refunded the rest of the cycle, and never more than they
// paid.
pub proof fn a_refund_is_within_the_price(schedule: Schedule, canceled: Date, price: Int) {
  require price >= 0

  claim if schedule.cycle_of(canceled) returns some(cycle) {
    0 <= schedule.charge(canceled, cycle.next_begins, price) <= price
  }

  if schedule.cycle_of(canceled) returns some(cycle) {
    periods.cost_within_a_cycle(schedule, cycle, canceled, cycle.next_begins, price)
    periods.cost_within_a_cycle(schedule, cycle, canceled, canceled, price)
    periods.a_part_runs_out(schedule, cycle.begins, canceled, cycle.next_begins)
    periods.exact_charges_add_up(schedule, cycle.begins, canceled, cycle.next_begins, price)
  }
}
