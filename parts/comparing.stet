// Comparing two periods, from one start or from all of them.

part of periods

// How one period compares with another, when both begin on the same date.
pub type Order = shorter | equal | longer

// A starting date, and how the first period compares with the second from there.
pub data Example { start: Date, order: Order }

// How one period compares with another, over all starting dates.
pub type Comparison =
  | shorter
  | equal
  | longer
  // The examples show the two extreme outcomes, with the shorter one first. So if the second is
  // `:equal`, the period is never longer, and if the first is, it's never shorter.
  | depends(Example, Example)

// Compares this period with `other`, when both begin on `start`. It works even if they end outside
// the years 0 to 9999, and fails only with `:no_such_day`.
pub fn Period.compare_from(self, other: Period, start: Date, rule: MonthEnd) -> Order
    fails DateError {
  claim if outcome(self, other, start, rule) is some(order) {
    succeeds and result == order
  } else {
    fails :no_such_day
  }

  claim terminates

  @order_from(other, start, rule) else fail :no_such_day
}

// Compares this period with `other` from every starting date. Under `:refuse`, a start that's
// refused for either period has no outcome, and is left out.
pub fn Period.compare(self, other: Period, rule: MonthEnd) -> Comparison {
  claim never panics
  claim terminates
  claim match result {
    :shorter => stays_within(self, other, rule, :shorter, :shorter)
    :equal => stays_within(self, other, rule, :equal, :equal)
    :longer => stays_within(self, other, rule, :longer, :longer)
    :depends(low, high) => stays_within(self, other, rule, low.order, high.order)
  }

  claim if result is :depends(low, high) {
    Int(low.order) < Int(high.order)
      and low.shows(self, other, rule)
      and high.shows(self, other, rule)
  }

  claim if result is :depends(low, high) {
    low.has_room(self, other, rule) and high.has_room(self, other, rule)
  }

  if @obvious_order(other) is some(order) { return from_every_start(order) }

  (low, high) = @extremes(other, rule)
  if low.order == high.order { return from_every_start(low.order) }
  :depends(low.with_room(self, other, rule), high.with_room(self, other, rule))
}

fn from_every_start(order: Order) -> Comparison {
  match order {
    :shorter => :shorter
    :equal => :equal
    :longer => :longer
  }
}

const seconds_per_average_month = seconds_per_era / months_per_era

// The time between two periods' ends is always this close to its average. Uneven months and leap
// years account for less than 5 days, and a month-end rule for up to 3.
const most_seconds_from_average = 8 * seconds_per_day

// Returns the order without a search, if the months are the same or the lengths are far apart.
fn Period.obvious_order(self, other: Period) -> Order? {
  claim if result is some(order) {
    every rule: MonthEnd { stays_within(self, other, rule, order, order) }
  }

  claim if needs_no_search(self, other) { result is not none }

  months = i128(@months) - other.months
  average = months * seconds_per_average_month + @fixed_seconds() - other.fixed_seconds()
  if months != 0 and average.abs() <= most_seconds_from_average { return none }

  order = order_of(average)
  prove every rule: MonthEnd { stays_within(self, other, rule, order, order) } by {
    prove every start: Date { is_within(outcome(self, other, start, rule), order, order) } by {
      month_starts_near_average(month_number(start) + @months)

      // Both ends are near their averages, so the time between them is too.
      month_starts_near_average(month_number(start) + other.months)
    }
  }

  order
}

// Any 400 years have every outcome. These ones give examples that look familiar.
const first_sample_year = 2000

// Returns the first sample with each of the two extreme outcomes, with the shorter one first.
fn Period.extremes(self, other: Period, rule: MonthEnd) -> (Example, Example) {
  // The search is slow, so it's only for periods that need it.
  proved require not needs_no_search(self, other)

  claim result.0.shows(self, other, rule) and result.1.shows(self, other, rule)
  claim stays_within(self, other, rule, result.0.order, result.1.order)

  var start = Date { year: first_sample_year, month: 1, day: 1 }
  first_order = @order_from(other, start, rule) else panic("every month has a first day")
  var low = Example { start, order: first_order }, high = low
  spec var tried = 0

  while start.year < first_sample_year + years_per_era {
    decreases 31 * (12 * 10_000 - month_number(start)) - start.day

    // It tries at most five days of each month, for 400 years.
    invariant tried <= samples_before(start) <= 5 * 12 * 400

    // It stops once it has seen both a shorter and a longer outcome.
    invariant low.order != :shorter or high.order != :longer

    invariant every sample: Date {
      if is_sample(sample) and sample < start {
        is_within(outcome(self, other, sample, rule), low.order, high.order)
      }
    }

    if @order_from(other, start, rule) is some(order) {
      if Int(order) < Int(low.order) { low = Example { start, order } }
      if Int(order) > Int(high.order) { high = Example { start, order } }
    }

    if low.order == :shorter and high.order == :longer { return (low, high) }
    start = next_sample(start)
    spec tried += 1
  }

  proof samples_cover_every_start(self, other, rule, low.order, high.order)
  (low, high)
}

// No rule touches a day before the 28th, so the first of a month stands for all of those.
fn next_sample(date: Date) -> Date {
  require date.year < 9999
  claim date < result and result.year <= date.year + 1
  claim samples_before(date) < samples_before(result)
  claim month_number(result) == month_number(date)
    or month_number(result) == month_number(date) + 1 and result.day == 1
  claim every sample: Date {
    if is_sample(sample) and sample < result { sample <= date }
  }

  if days_left_in_month(date) > 0 { return date.with_day(max(date.day + 1, 28)) }
  date.with_day(1).plus_months(1) else panic("it's before the year 9999")
}

// Moves an example by as few whole eras as will let both periods end in the years 0 to 9999, so
// that a caller can try it by adding them. If no move will, it stays where it is.
fn Example.with_room(self, a: Period, b: Period, rule: MonthEnd) -> Example {
  proved require @shows(a, b, rule)
  claim result.order == @order and result.shows(a, b, rule) and result.has_room(a, b, rule)
  claim result == self
    or is_whole_eras_from(@start, result.start) and can_try(a, b, result.start, rule)
  claim every other: Date {
    if is_whole_eras_from(@start, other) and can_try(a, b, other, rule) {
      can_try(a, b, result.start, rule)
        and (result.start.year - @start.year).abs() <= (other.year - @start.year).abs()
    }
  } by {
    same_length_an_era_apart(a, @start, other, rule)
    same_length_an_era_apart(b, @start, other, rule)
  }

  a_length = a.seconds_from(@start, rule) else panic("an example isn't refused")
  b_length = b.seconds_from(@start, rule) else panic("an example isn't refused")
  begins = @start.start_of_day().seconds()
  room_before = begins + min(0, min(a_length, b_length)) - first_second
  room_after = last_second - begins - max(0, max(a_length, b_length))

  fewest_eras = -room_before.floor_div(seconds_per_era)
  most_eras = room_after.floor_div(seconds_per_era)
  if fewest_eras > most_eras { return self }

  eras = i128(0).clamp(fewest_eras, most_eras)
  proof moves_by_eras(@start, eras)
  start = Date { ..@start, year: @start.year + Int(eras) * years_per_era }
  proof same_length_an_era_apart(a, @start, start, rule)
  proof same_length_an_era_apart(b, @start, start, rule)
  Example { start, order: @order }
}

fn Period.order_from(self, other: Period, start: Date, rule: MonthEnd) -> Order? {
  claim result == outcome(self, other, start, rule)

  length = try @seconds_from(start, rule)
  other_length = try other.seconds_from(start, rule)
  order_of(length - other_length)
}

fn order_of(difference: i128) -> Order {
  if difference < 0 { :shorter } else if difference == 0 { :equal } else { :longer }
}
