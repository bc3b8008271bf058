// A program that uses the package. It bills a subscription that began on a month's last day, and
// then asks whether a monthly plan is longer than some plans that are counted in days.
import periods { Comparison, MonthEnd, Period }
import time { Date }

const monthly = Period { months: 1 }

// Each renewal is counted from the first day. Adding a month to the previous renewal would let
// February pull all the later ones back to the 28th.
fn renewal(began: Date, number: Int, rule: MonthEnd) -> Text {
  period = monthly.times(number)
  "{period.add_to(began, rule)}" catch :no_such_day { "(skipped)" }
}

fn describe(comparison: Comparison) -> Text {
  match comparison {
    :shorter => "always shorter"
    :equal => "always equal"
    :longer => "always longer"
    :depends(low, high) => "{low.order} from {low.start}, but {high.order} from {high.start}"
  }
}

fn main() {
  began = Date { year: 2027, month: 1, day: 31 }
  Console.print("Monthly renewals from {began}:")
  for rule in MonthEnd.all {
    renewals = [1, 2, 3].map(number => renewal(began, number, rule).pad_start(12))
    Console.print("  {rule.name.pad_end(13)}{renewals.join("")}")
  }

  canceled = Date { year: 2027, month: 6, day: 10 }
  used = Period.between(began, canceled, :clamp)
  Console.print("\nCanceled on {canceled}, after {used.months} months and {used.days} days.")

  Console.print("\nOne month, next to:")
  for days in [27, 28, 30, 31, 32] {
    Console.print("  {days} days: {describe(monthly.compare(Period { days }, :clamp))}")
  }
}
