// Why a charge only has to look at a span's first and last cycles, and count those between.

part of periods

// How many cycles have a number below `count`.
spec fn Schedule.cycles_below(self, count: Int) -> Int {
  if count <= 0 {
    0
  } else {
    @cycles_below(count - 1) + if @renews(count - 1) { 1 } else { 0 }
  }
}

// What the days before `day` cost, in the cycles that have a number below `count`.
spec fn Schedule.accrued(self, count: Int, day: Int, price: Int) -> Int {
  if count <= 0 {
    0
  } else {
    @accrued(count - 1, day, price) + @cost_before(count - 1, day, price)
  }
}

proof fn cost_is_a_difference(schedule: Schedule, count: Int, from: Int, to: Int, price: Int) {
  claim schedule.cost_in_cycles(count, from, to, price)
    == schedule.accrued(count, to, price) - schedule.accrued(count, from, price)
  decreases max(count, 0)

  if count > 0 { cost_is_a_difference(schedule, count - 1, from, to, price) }
}

proof fn nothing_accrues_early(schedule: Schedule, count: Int, day: Int, price: Int) {
  claim if day <= time.epoch_day(schedule.first) { schedule.accrued(count, day, price) == 0 }
  decreases max(count, 0)

  if count > 0 {
    nothing_accrues_early(schedule, count - 1, day, price)
    starts_on_the_first_date(schedule)
    renewals_are_in_order(schedule, 0, count - 1)
  }
}

// On a day in cycle `number`, or at its end, the earlier cycles have each cost their price, and the
// later ones have cost nothing.
proof fn accrued_in_cycle(schedule: Schedule, count: Int, number: Int, day: Int, price: Int) {
  require schedule.renews(number)
  require schedule.day_of(number) <= day <= schedule.day_of(schedule.following(number))

  claim schedule.accrued(count, day, price)
    == if count <= number {
      price * schedule.cycles_below(count)
    } else {
      price * schedule.cycles_below(number) + schedule.cost_before(number, day, price)
    }

  decreases max(count, 0)

  if count > 0 {
    last = count - 1
    accrued_in_cycle(schedule, last, number, day, price)
    if last < number {
      renewals_are_in_order(schedule, last, schedule.following(last))
      renewals_are_in_order(schedule, schedule.following(last), number)

      // An earlier cycle is over.
      prove schedule.cost_before(last, day, price) == if schedule.renews(last) { price } else { 0 }
    } else if last > number {
      renewals_are_in_order(schedule, schedule.following(number), last)

      // A later one hasn't begun.
      prove schedule.cost_before(last, day, price) == 0
    }
  }
}

// The same, for a cycle that the code has found and its first `used` days.
proof fn accrued_by(schedule: Schedule, cycle: Cycle, date: Date, used: Int, price: Int) {
  require schedule.has_cycle(cycle, date), 0 <= used <= cycle.days, cycle.number < renewal_limit

  spec day = schedule.day_of(cycle.number) + used
  claim schedule.accrued(renewal_limit, day, price)
    == price * schedule.cycles_below(cycle.number) + price * used / cycle.days

  accrued_in_cycle(schedule, renewal_limit, cycle.number, day, price)
}

proof fn all_cycles_count(schedule: Schedule, count: Int) {
  require not schedule.can_skip(), count >= 0

  claim schedule.cycles_below(count) == count
  decreases count

  if count > 0 { all_cycles_count(schedule, count - 1) }
}

// Each cycle's part of a span adds up across a cut, so the sum does too.
pub proof fn exact_charges_add_up(schedule: Schedule, from: Date, cut: Date, to: Date, price: Int) {
  claim schedule.exact_charge(from, to, price)
    == schedule.exact_charge(from, cut, price) + schedule.exact_charge(cut, to, price)
}

pub proof fn a_part_runs_out(schedule: Schedule, from: Date, cut: Date, to: Date) {
  require from <= cut <= to

  claim schedule.runs_out_in(from, to)
    == (schedule.runs_out_in(from, cut) or schedule.runs_out_in(cut, to))
}

pub proof fn exact_charge_follows_the_price(schedule: Schedule, from: Date, to: Date, price: Int) {
  require from <= to

  spec cost = schedule.exact_charge(from, to, price)
  claim (price > 0 or cost <= 0) and (price < 0 or cost >= 0)
}

// What a cycle's first days cost, and that they're all in range.
pub proof fn cost_within_a_cycle(
  schedule: Schedule,
  cycle: Cycle,
  date: Date,
  to: Date,
  price: Int,
) {
  require schedule.has_cycle(cycle, date), cycle.begins <= to <= cycle.next_begins

  spec used = time.epoch_day(to) - time.epoch_day(cycle.begins)
  spec exact = schedule.exact_charge(cycle.begins, to, price)
  claim exact == price * used / cycle.days and min(price, 0) <= exact <= max(price, 0)
  claim not schedule.runs_out_in(cycle.begins, to)

  starts_on_the_first_date(schedule)
  next = schedule.following(cycle.number)
  renewals_are_in_order(schedule, 0, next)
  time.epoch_day_round_trip(cycle.next_begins)

  cost_is_a_difference(
    schedule,
    renewal_limit,
    time.epoch_day(cycle.begins),
    time.epoch_day(to),
    price,
  )
  accrued_by(schedule, cycle, date, 0, price)
  accrued_by(schedule, cycle, date, used, price)
}
