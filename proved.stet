// Laws about several calls. This file is only here for its proofs, and callers can't import it.
import time { Date }
import ./periods { MonthEnd, Period }

// Adding the period found between two dates to the first succeeds, and gives the second.
pub proof fn between_leads_to_the_end(start: Date, end: Date, rule: MonthEnd) {
  claim Period.between(start, end, rule).add_to(start, rule) == end

  time.epoch_day_round_trip(end)
  if Period.between(start, end, rule).add_to(start, rule) returns reached {
    time.epoch_day_round_trip(reached)
  }
}

// The same holds for moments.
pub proof fn between_moments_leads_to_the_end(start: Moment, end: Moment, rule: MonthEnd) {
  claim if Period.between_moments(start, end, rule) returns period {
    period.add_to_moment(start, rule) == end
  }
}

// A simplified period ends on the same date as the original, or fails in the same way.
pub proof fn simplifying_keeps_the_end(period: Period, start: Date, rule: MonthEnd) {
  claim if period.simplified() returns simple {
    (if period.add_to(start, rule) returns end { simple.add_to(start, rule) == end })
      and (if period.add_to(start, rule) fails problem { simple.add_to(start, rule) fails problem })
  }
}

pub proof fn simplifying_keeps_the_moment(period: Period, start: Moment, rule: MonthEnd) {
  claim if period.simplified() returns simple {
    (if period.add_to_moment(start, rule) returns end { simple.add_to_moment(start, rule) == end })
      and (if period.add_to_moment(start, rule) fails problem {
        simple.add_to_moment(start, rule) fails problem
      })
  }
}
