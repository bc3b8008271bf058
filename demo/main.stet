// A program that uses the package. It bills a subscription that began on a month's last day, and
// then asks whether a monthly plan is longer than some plans that are counted in days.
import periods { Comparison, MonthEnd, Period, Renewal, Schedule }
import time { Date }

const monthly = Period { months: 1 }

// Under `:refuse`, a schedule skips some renewals, so their numbers aren't in its list.
fn renewal_text(renewals: [Renewal], number: Int) -> Text {
  renewal = renewals.first_where(it => it.number == number) else return "(skipped)"
  "{renewal.date}"
}

fn describe(comparison: Comparison) -> Text {
  match comparison {
    :shorter => "always shorter"
    :equal => "always equal"
    :longer => "always longer"
    :depends(low, high) => "{low.order} from {low.start}, but {high.order} from {high.start}"
  }
}

fn main() {
  began = Date { year: 2027, month: 1, day: 31 }
  canceled = Date { year: 2027, month: 6, day: 10 }

  Console.print("Monthly renewals from {began}:")
  for rule in MonthEnd.all {
    renewals = Schedule.new(began, monthly, rule).renewals(began, canceled)
    columns = [1, 2, 3].map(number => renewal_text(renewals, number).pad_start(12))
    Console.print("  {rule.name.pad_end(13)}{columns.join("")}")
  }

  used = Period.between(began, canceled, :clamp)
  Console.print("\nCanceled on {canceled}, after {used.months} months and {used.days} days.")

  Console.print("\nOne month, next to:")
  for days in [27, 28, 30, 31, 32] {
    Console.print("  {days} days: {describe(monthly.compare(Period { days }, :clamp))}")
  }
}
