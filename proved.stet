// Laws about several calls. This file is only here for its proofs, and callers can't import it.
import time { Date }
import ./periods { MonthEnd, Period }

// Adding the period found between two dates to the first succeeds, and gives the second.
pub proof fn between_leads_to_the_end(start: Date, end: Date, rule: MonthEnd) {
  claim Period.between(start, end, rule).add_to(start, rule) == end

  time.epoch_day_round_trip(end)
}

// The same holds for moments.
pub proof fn between_moments_leads_to_the_end(start: Moment, end: Moment, rule: MonthEnd) {
  claim if Period.between_moments(start, end, rule) returns period {
    period.add_to_moment(start, rule) == end
  }
}

// A caller can't add more months than were found, without passing the end or being refused. The
// months that were found don't pass it.
pub proof fn no_whole_month_is_missed(start: Date, end: Date, months: Int, rule: MonthEnd) {
  spec found = Period.between(start, end, rule).months
  claim Period { months: found }.add_to(start, rule) returns reached
    and (start <= reached <= end or end <= reached <= start)
  claim if Period { months }.add_to(start, rule) returns reached
      and (start <= reached <= end or end <= reached <= start) {
    months.abs() <= found.abs()
  }

  // Both dates are in range, so every day between them is too.
  time.epoch_day_round_trip(start)
  time.epoch_day_round_trip(end)
}

// The same holds for moments.
pub proof fn no_whole_month_is_missed_between_moments(
  start: Moment,
  end: Moment,
  months: Int,
  rule: MonthEnd,
) {
  claim if Period.between_moments(start, end, rule) returns found {
    Period { months: found.months }.add_to_moment(start, rule) returns reached
      and (start <= reached <= end or end <= reached <= start)
  }

  claim if Period.between_moments(start, end, rule) returns found
      and Period { months }.add_to_moment(start, rule) returns reached
      and (start <= reached <= end or end <= reached <= start) {
    months.abs() <= found.months.abs()
  }
}

// A simplified period ends on the same date as the original, or fails in the same way.
pub proof fn simplifying_keeps_the_end(period: Period, start: Date, rule: MonthEnd) {
  claim if period.simplified() returns simple {
    (if period.add_to(start, rule) returns end { simple.add_to(start, rule) == end })
      and (if period.add_to(start, rule) fails problem { simple.add_to(start, rule) fails problem })
  }
}

pub proof fn simplifying_keeps_the_moment(period: Period, start: Moment, rule: MonthEnd) {
  claim if period.simplified() returns simple {
    (if period.add_to_moment(start, rule) returns end { simple.add_to_moment(start, rule) == end })
      and (if period.add_to_moment(start, rule) fails problem {
        simple.add_to_moment(start, rule) fails problem
      })
  }
}

// A caller who adds both periods to a date never sees an outcome that the comparison ruled out.
pub proof fn adding_bears_out_a_comparison(a: Period, b: Period, start: Date, rule: MonthEnd) {
  claim if a.add_to(start, rule) returns a_end and b.add_to(start, rule) returns b_end {
    match a.compare(b, rule) {
      :shorter => a_end < b_end
      :equal => a_end == b_end
      :longer => a_end > b_end
      :depends(low, high) =>
        (a_end >= b_end or low.order == :shorter) and (a_end <= b_end or high.order == :longer)
    }
  }

  // This applies what `compare` claims of every start to this one.
  prove periods.is_within(periods.outcome(a, b, start, rule), :shorter, :longer)
}

// A caller who tries the two examples sees two different outcomes, which are the stated ones.
pub proof fn examples_differ(a: Period, b: Period, rule: MonthEnd) {
  claim if a.compare(b, rule) is :depends(low, high) {
    low.start != high.start
      and low.order != high.order
      and a.compare_from(b, low.start, rule) == low.order
      and a.compare_from(b, high.start, rule) == high.order
  }
}

// Renewals that are counted from one start never share a date or go backward, whatever the rule.
pub proof fn more_months_end_later(fewer: Int, more: Int, start: Date, rule: MonthEnd) {
  require fewer < more

  claim if Period { months: fewer }.add_to(start, rule) returns first
      and Period { months: more }.add_to(start, rule) returns second {
    first < second
  }
}
