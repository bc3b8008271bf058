// Finding a schedule's renewals.

part of periods

const last_date = Date { year: 9999, month: 12, day: 31 }

// One of a schedule's dates. Renewal 0 is the first date.
pub data Renewal { number: Int, date: Date }

// The renewal numbers from `low` up to, but not including, `high`.
data NumberRange { low: Int, high: Int }

// Returns the only numbers whose renewals could be on `date`. Lower ones are before it, and higher
// ones are after it. Each search starts from these, so that none has to walk from the first date.
fn Schedule.numbers_near(self, date: Date) -> NumberRange {
  claim 0 <= result.low <= max(0, time.epoch_day(date) - time.epoch_day(@first))
  claim result.high == result.low + 2
  claim every number in 0..result.low { @day_of(number) < time.epoch_day(date) }
  claim every number: Int {
    if number >= result.high { @day_of(number) > time.epoch_day(date) }
  }

  average = i128(@period.months) * seconds_per_average_month + @period.fixed_seconds()
  elapsed = i128(max(time.days_between(@first, date), 0)) * seconds_per_day
  count = elapsed / average

  // If all months were the same length, `date` would be between renewals `count` and `count + 1`. A
  // renewal strays from its average by less than one period, even if it waits for Monday, so only
  // those two can be on either side of `date`.
  proof renewal_is_near_average(self, count + 2)
  proof renewal_is_near_average(self, count - 1)
  prove average * count <= elapsed < average * count + average
  prove every number in 0..count { @day_of(number) < time.epoch_day(date) } by {
    renewals_are_in_order(self, number, count - 1)
  }

  NumberRange { low: Int(count), high: Int(count) + 2 }
}

// Returns the first renewal that's strictly after `date`. It fails only with `:out_of_range`.
pub fn Schedule.next_renewal(self, date: Date) -> Renewal fails ScheduleError {
  claim if @runs_out_after(time.epoch_day(date)) { fails :out_of_range } else { succeeds }
  claim if succeeds { @has(result) and result.date > date }
  claim if succeeds {
    every number in 0..result.number {
      if @renews(number) { @day_of(number) <= time.epoch_day(date) }
    }
  }

  claim terminates

  for number in @numbers_near(date).low..@numbers_near(last_date).high {
    invariant every earlier in 0..number {
      if @renews(earlier) and is_in_range(@day_of(earlier)) {
        @day_of(earlier) <= time.epoch_day(date)
      }
    }

    prove every earlier in 0..number { @day_of(earlier) < @day_of(number) } by {
      renewals_are_in_order(self, earlier, number)
    }

    if @renewal(number) is some(renewal) and renewal.date > date { return renewal }
  }

  fail :out_of_range
}

// Returns the renewals from `from` up to, but not including, `to`. It fails only with `:backward`.
pub fn Schedule.renewals(self, from: Date, to: Date) -> List<Renewal> fails ScheduleError {
  claim if to < from { fails :backward } else { succeeds }
  claim if succeeds {
    every renewal in result { @has(renewal) and from <= renewal.date < to }
  }

  claim if succeeds {
    every number: Int {
      if @renews_in(number, from, to) {
        any renewal in result { renewal.number == number }
      }
    }
  }

  claim if succeeds {
    every at in 1..result.size { result[at - 1].date < result[at].date }
  }

  claim terminates

  if to < from { fail :backward }

  var found = List<Renewal>()
  for number in @numbers_near(from).low..@numbers_near(to).high {
    invariant every renewal in found { renewal.number < number }
    invariant every earlier: Int {
      if earlier < number and @renews_in(earlier, from, to) {
        any renewal in found { renewal.number == earlier }
      }
    }

    prove every renewal in found { @day_of(renewal.number) < @day_of(number) } by {
      renewals_are_in_order(self, renewal.number, number)
    }

    if @renewal(number) is some(renewal) and from <= renewal.date < to { found.push(renewal) }
  }

  found
}

// Returns the last renewal that's on or before `date`.
fn Schedule.latest_renewal(self, date: Date) -> Renewal {
  require date >= @first
  claim @has(result) and result.date <= date
  claim every number: Int {
    if number > result.number and @renews(number) { @day_of(number) > time.epoch_day(date) }
  }

  proof starts_on_the_first_date(self)
  for number in reverse 1..@numbers_near(date).high {
    invariant every later: Int {
      if later >= number and @renews(later) { @day_of(later) > time.epoch_day(date) }
    }

    proof renewals_are_in_order(self, 0, number)
    if @renewal(number) is some(renewal) and renewal.date <= date { return renewal }
  }

  Renewal { number: 0, date: @first }
}

// Returns the renewal with this number, or none if it's skipped or after the year 9999.
fn Schedule.renewal(self, number: Int) -> Renewal? {
  proved require number >= 0
  claim (result is not none) == (@renews(number) and is_in_range(@day_of(number)))
  claim if result is some(renewal) { renewal.number == number and @has(renewal) }

  months = try Int.of(i128(@period.months) * number)
  days = try Int.of(@period.whole_days() * number)
  date = Period { months, days }.add_to(@first, @rule) catch _ { return none }
  if not @keeps_off_weekends or number == 0 { return Renewal { number, date } }
  Renewal { number, date: wait_out_weekend(date) }
}
