// A comparison says what a caller would see by adding both periods.

part of proved

// A caller who adds both periods to a date never sees an outcome that the comparison ruled out.
pub proof fn adding_bears_out_a_comparison(a: Period, b: Period, start: Date, rule: MonthEnd) {
  claim if a.add_to(start, rule) returns a_end and b.add_to(start, rule) returns b_end {
    match a.compare(b, rule) {
      :shorter => a_end < b_end
      :equal => a_end == b_end
      :longer => a_end > b_end
      :depends(low, high) =>
        (a_end >= b_end or low.order == :shorter) and (a_end <= b_end or high.order == :longer)
    }
  }

  // This applies what `compare` claims of every start to this one.
  prove periods.is_within(periods.outcome(a, b, start, rule), :shorter, :longer)
}

// Nor does one who adds them to a moment, at any time of day. This also covers periods with part of
// a day, which can't be added to a date.
pub proof fn adding_to_a_moment_bears_out_a_comparison(
  a: Period,
  b: Period,
  start: Moment,
  rule: MonthEnd,
) {
  claim if a.add_to_moment(start, rule) returns a_end
      and b.add_to_moment(start, rule) returns b_end {
    match a.compare(b, rule) {
      :shorter => a_end < b_end
      :equal => a_end == b_end
      :longer => a_end > b_end
      :depends(low, high) =>
        (a_end >= b_end or low.order == :shorter) and (a_end <= b_end or high.order == :longer)
    }
  }

  // This applies what `compare` claims of every start to this one.
  prove periods.is_within(periods.outcome(a, b, time.date_of(start), rule), :shorter, :longer)
}

// The order from one start is the order in which the periods really end.
pub proof fn compare_from_agrees_with_adding(a: Period, b: Period, start: Moment, rule: MonthEnd) {
  claim if a.add_to_moment(start, rule) returns a_end
      and b.add_to_moment(start, rule) returns b_end {
    match a.compare_from(b, time.date(start), rule) {
      :shorter => a_end < b_end
      :equal => a_end == b_end
      :longer => a_end > b_end
    }
  }
}

// No comparison holds just because every start was refused and left out.
pub proof fn early_days_are_never_refused(a: Period, b: Period, start: Date, rule: MonthEnd) {
  require start.day <= 28

  claim a.compare_from(b, start, rule) succeeds
}

// A caller who tries the two examples sees two different outcomes, which are the stated ones.
pub proof fn examples_differ(a: Period, b: Period, rule: MonthEnd) {
  claim if a.compare(b, rule) is :depends(low, high) {
    low.start != high.start
      and low.order != high.order
      and a.compare_from(b, low.start, rule) == low.order
      and a.compare_from(b, high.start, rule) == high.order
  }
}
