import periods { MonthEnd, Period }
import time { Date }
import ./inputs { FewDays, add_days, date }
import ./model { walk }

fn months_and_days(start: Str, end: Str, rule: MonthEnd) -> (Int, Int) {
  period = Period.between(date(start), date(end), rule)
  (period.months, period.days)
}

test months_and_days {
  "2027-01-06", "2027-01-06", :clamp         => (0, 0)
  "2027-01-06", "2028-03-09", :clamp         => (14, 3)
  "2028-03-09", "2027-01-06", :clamp         => (-14, -3)
  "2027-01-31", "2027-02-28", :clamp         => (1, 0)
  "2027-02-28", "2027-01-31", :clamp         => (0, -28)
  "2027-02-28", "2027-01-31", :keep_end      => (-1, 0)
  "2027-02-28", "2027-03-30", :keep_end      => (0, 30)
  "2027-01-31", "2027-03-01", :clamp         => (1, 1)
  "2027-01-31", "2027-03-01", :first_of_next => (1, 0)
  "2027-01-31", "2027-03-01", :spill         => (0, 29)
  "2027-03-31", "2027-03-02", :spill         => (-1, -1)
  "2027-01-31", "2027-03-30", :refuse        => (0, 58)
  "0000-01-01", "9999-12-31", :refuse        => (119_999, 30)
  "9999-12-31", "0000-01-01", :refuse        => (-119_999, -30)
}

test "the period between any two dates leads from one to the other" (start: Date, end: Date) {
  rule = each(MonthEnd.all)
  expect Period.between(start, end, rule).add_to(start, rule) == end
}

test "the period between two dates has the most months that the model allows" (distance: FewDays) {
  for start in date("2027-12-25").through(date("2028-05-05")) {
    end = add_days(start, distance)
    for rule in MonthEnd.all {
      var expected = Period { days: distance }
      for count in 1..=5 {
        months = if distance < 0 { -count } else { count }
        reached = walk(start, months, 0, rule) else continue
        if start <= reached <= end or end <= reached <= start {
          expected = Period { months, days: time.days_between(reached, end) }
        }
      }

      expect Period.between(start, end, rule) == expected
    }
  }
}
