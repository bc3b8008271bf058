// Charges lose no cent, and invent none.

part of proved

// A whole cycle costs exactly its price, and its first days cost their share, rounded toward zero.
pub proof fn a_cycle_costs_its_price(schedule: Schedule, date: Date, price: Int) {
  claim if schedule.cycle_of(date) returns some(cycle) {
    schedule.charge(cycle.begins, cycle.next_begins, price) == price
      and schedule.charge(cycle.begins, date, price) == price * cycle.days_used / cycle.days
  }

  if schedule.cycle_of(date) returns some(cycle) {
    periods.cost_within_a_cycle(schedule, cycle, date, cycle.next_begins, price)
    periods.cost_within_a_cycle(schedule, cycle, date, date, price)
    prove schedule.exact_charge(cycle.begins, cycle.next_begins, price) == price
    prove schedule.exact_charge(cycle.begins, date, price) == price * cycle.days_used / cycle.days
  }
}

// Wherever a span that has a charge is cut, both parts have one, and they add up to it. If both
// parts have one, the whole can fail only by being too large.
pub proof fn a_cut_loses_no_cent(schedule: Schedule, from: Date, cut: Date, to: Date, price: Int) {
  require from <= cut <= to

  claim if schedule.charge(from, to, price) returns whole {
    schedule.charge(from, cut, price) + schedule.charge(cut, to, price) == whole
  }

  claim if schedule.charge(from, cut, price) returns before
      and schedule.charge(cut, to, price) returns after
      and periods.fits_in_int(before + after) {
    schedule.charge(from, to, price) == before + after
  }

  periods.exact_charges_add_up(schedule, from, cut, to, price)
  periods.exact_charge_follows_the_price(schedule, cut, to, price)
}

// Nobody is paid for using what has a price, or billed for a credit or for what's free.
pub proof fn a_charge_follows_its_price(schedule: Schedule, from: Date, to: Date, price: Int) {
  claim if schedule.charge(from, to, price) returns cents {
    cents == 0 or cents.sign() == price.sign()
  }

  if from <= to {
    periods.exact_charge_follows_the_price(schedule, from, to, price)
  }
}

// A customer who cancels can always be refunded the rest of the cycle, and never more than they
// paid.
pub proof fn a_refund_is_within_the_price(schedule: Schedule, canceled: Date, price: Int) {
  require price >= 0

  claim if schedule.cycle_of(canceled) returns some(cycle) {
    0 <= schedule.charge(canceled, cycle.next_begins, price) <= price
  }

  if schedule.cycle_of(canceled) returns some(cycle) {
    periods.cost_within_a_cycle(schedule, cycle, canceled, cycle.next_begins, price)
    periods.cost_within_a_cycle(schedule, cycle, canceled, canceled, price)
    periods.a_part_runs_out(schedule, cycle.begins, canceled, cycle.next_begins)
    periods.exact_charges_add_up(schedule, cycle.begins, canceled, cycle.next_begins, price)
  }
}
