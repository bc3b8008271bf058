// The terms that the claims about schedules are written in. As with parts/terms.stet, none of this
// is built, and the code shares none of it. Days are counted from 1970-01-01.

part of periods

// The days in the years 0 to 9999.
const days_in_calendar = 3_652_425

// Every renewal in the calendar has a number below this, since no two renewals share a day. So a
// sum over the cycles with lower numbers is a sum over all of them.
const renewal_limit = days_in_calendar

// A period's days, with its seconds counted as days.
pub spec fn Period.all_days(self) -> Int { @days + @seconds / 86_400 }

pub spec fn Period.goes_forward(self) -> Bool {
  @months >= 0 and @all_days() >= 0 and (@months > 0 or @all_days() > 0)
}

// Whether a period that goes forward is only one or two days.
pub spec fn Period.fits_in_a_weekend(self) -> Bool { @months == 0 and @all_days() <= 2 }

// The day itself, or the Monday after if it's a Saturday or a Sunday. Day 0 was a Thursday.
pub spec fn first_weekday_from(day: Int) -> Int {
  if day.floor_mod(7) == 2 { day + 2 } else if day.floor_mod(7) == 3 { day + 1 } else { day }
}

// The day on which `number` times the period ends, which may be after the year 9999. For a skipped
// renewal, it's the day that `:spill` would give.
pub spec fn Schedule.unmoved_day_of(self, number: Int) -> Int {
  opaque
  day_after(@first, @period.months * number, @rule) + @period.all_days() * number
}

// The day of the renewal with this number, after any wait for Monday.
pub spec fn Schedule.day_of(self, number: Int) -> Int {
  opaque
  day = @unmoved_day_of(number)
  if @keeps_off_weekends and number > 0 { first_weekday_from(day) } else { day }
}

// Whether there's a renewal with this number that isn't skipped, in any year.
pub spec fn Schedule.renews(self, number: Int) -> Bool {
  opaque
  number >= 0 and not is_refused(@first, @period.months * number, @rule)
}

pub spec fn Schedule.has(self, renewal: Renewal) -> Bool {
  @renews(renewal.number) and @day_of(renewal.number) == time.epoch_day(renewal.date)
}

// Whether there's such a renewal, and it's from `from` up to, but not including, `to`.
pub spec fn Schedule.renews_in(self, number: Int, from: Date, to: Date) -> Bool {
  @renews(number) and time.epoch_day(from) <= @day_of(number) < time.epoch_day(to)
}

// The number of the next renewal that isn't skipped. The search gives up at the limit, since every
// renewal from there on is after the year 9999.
pub spec fn Schedule.following(self, number: Int) -> Int {
  claim result > number and (@renews(result) or result >= renewal_limit)
  claim every skipped in number + 1..result { not @renews(skipped) }
  decreases max(renewal_limit - number, 0)

  if @renews(number + 1) or number + 1 >= renewal_limit {
    number + 1
  } else {
    @following(number + 1)
  }
}

// Whether the next renewal after `day` is after the year 9999.
pub spec fn Schedule.runs_out_after(self, day: Int) -> Bool {
  every number: Int {
    if @renews(number) and @day_of(number) > day { not is_in_range(@day_of(number)) }
  }
}

// Whether `date` is in this cycle, and all that the cycle says is right.
pub spec fn Schedule.has_cycle(self, cycle: Cycle, date: Date) -> Bool {
  next = @following(cycle.number)
  @renews(cycle.number)
    and @renews(next)
    and time.epoch_day(cycle.begins) == @day_of(cycle.number)
    and time.epoch_day(cycle.next_begins) == @day_of(next)
    and cycle.begins <= date < cycle.next_begins
    and cycle.days_used == time.epoch_day(date) - @day_of(cycle.number)
    and cycle.days == @day_of(next) - @day_of(cycle.number)
}

// What a cycle's days before `day` cost. A skipped renewal has no cycle, and so costs nothing.
pub spec fn Schedule.cost_before(self, number: Int, day: Int, price: Int) -> Int {
  opaque
  used = day - @day_of(number)
  days = @day_of(@following(number)) - @day_of(number)
  if not @renews(number) or used <= 0 {
    0
  } else if used >= days {
    price
  } else {
    price * used / days
  }
}

// The sum of a span's part of each cycle that has a number below `count`.
pub spec fn Schedule.cost_in_cycles(self, count: Int, from: Int, to: Int, price: Int) -> Int {
  if count <= 0 { return 0 }
  last = count - 1
  @cost_in_cycles(last, from, to, price)
    + @cost_before(last, to, price)
    - @cost_before(last, from, price)
}

// The sum over all the cycles.
pub spec fn Schedule.exact_charge(self, from: Date, to: Date, price: Int) -> Int {
  opaque
  @cost_in_cycles(renewal_limit, time.epoch_day(from), time.epoch_day(to), price)
}

// Whether one of a span's days is in a cycle that ends after the year 9999.
pub spec fn Schedule.runs_out_in(self, from: Date, to: Date) -> Bool {
  opaque
  any day in max(time.epoch_day(from), time.epoch_day(@first))..time.epoch_day(to) {
    @runs_out_after(day)
  }
}
