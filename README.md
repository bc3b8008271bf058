# periods
This is a Stet package for programs that bill or remind by the calendar, such as those for subscriptions and rentals. It works out when a customer renews, which billing cycle a date is in, and what part of a cycle costs.

Months vary in length, so a *period* keeps its months, days and seconds apart, and you choose what happens at the end of a short month. A *schedule* repeats a period from a first date. You can also add a period to a date, find the period between two dates, and ask whether one period is longer than another.

## Billing a customer
Add the package to your program with `stet add PATH/TO/THIS/FOLDER calendar/periods`. Then make a schedule, and ask it for dates and charges. In this program, a monthly customer cancels partway through a cycle, and is refunded the rest of it. The comment after each print shows its output.

```stet
import calendar/periods { Period, Schedule }
import time { Date }

fn main() {
  first = Date { year: 2027, month: 1, day: 31 }
  plan = Schedule.new(first, Period { months: 1 }, :clamp)
  price = 1000  // In cents, paid as each cycle begins.

  // This is the first day that the customer doesn't pay for.
  canceled = Date { year: 2027, month: 3, day: 10 }
  cycle = plan.cycle_of(canceled) else return  // Before the first date, nothing has been paid.
  Console.print("{cycle.begins} to {cycle.next_begins}")  // 2027-02-28 to 2027-03-31
  Console.print("used {cycle.days_used} of {cycle.days} days")  // used 10 of 31 days

  kept = plan.charge(cycle.begins, canceled, price)
  refund = plan.charge(canceled, cycle.next_begins, price)
  Console.print("keep {kept}, refund {refund}")  // keep 322, refund 678
}
```

demo/main.stet is another example, which you can run with `stet run demo/main.stet`.

## Month-end rules
A month-end rule says what happens when the month that's reached is too short for the starting day. There's no default, so you always choose one.

| Rule | A month after 2027-01-31 | A month after 2027-02-28 |
|-|-|-|
| `:clamp` | 2027-02-28 | 2027-03-28 |
| `:keep_end` | 2027-02-28 | 2027-03-31 |
| `:first_of_next` | 2027-03-01 | 2027-03-28 |
| `:spill` | 2027-03-03 | 2027-03-28 |
| `:refuse` | fails with `:no_such_day` | 2027-03-28 |

## Schedules
A `Schedule` has a first date, a period and a month-end rule. It answers four questions, about next renewals, cycles, lists of renewals and charges.

| Call | What it does | It can fail with, in this order |
|-|-|-|
| `Schedule.new(first, period, rule)` | Makes a schedule, whose `first`, `period` and `rule` can be read back | `:part_of_a_day`, `:not_forward` |
| `s.off_weekends()` | Makes the same schedule, but one that [keeps off weekends](#keeping-off-weekends). `keeps_off_weekends` reads that back | `PeriodTooShort` |
| `s.next_renewal(date)` | Finds the `number` and `date` of the first renewal strictly after a date | `:out_of_range` |
| `s.cycle_of(date)` | Finds the cycle that a date is in: its `number`, `begins`, `next_begins`, `days_used` before that date, and `days` in all | `:out_of_range` |
| `s.renewals(from, to)` | Lists the renewals in a span, in order | `:backward` |
| `s.charge(from, to, price)` | Finds the cents owed for a span, given the price of one cycle | `:backward`, `:out_of_range`, `:overflow` |

Apart from `PeriodTooShort`, these failures are the cases of `ScheduleError`. If one `catch` covers a period's calls too, name the type, as in `catch ScheduleError.out_of_range`. Schedules are for dates, and not moments.

- **The period's** seconds count as days, so 48 hours is two days. Its months and its days then can't be negative, or both zero. No period is too long.
- **Renewal** 0 is the first date, and renewal n is where n times the period ends from there, so February never shortens the later ones. Under `:refuse`, a refused renewal is skipped, and the others keep their numbers.
- **A cycle** runs from one renewal up to, but not including, the next that isn't skipped. It has the number of the renewal that begins it. Before the first date, `cycle_of` returns none, and the next renewal is renewal 0.
- **A span** has the days from `from` up to, but not including, `to`. It may be empty, but it's `:backward` if `to` is before `from`.
- **A charge** is the sum over the cycles that the span has days in. The first d days of a cycle of L days cost price × d ÷ L, rounded toward zero. **This is the only rounding in the package.** Later days cost the difference between two such amounts, so no cent is lost. Days before the first date are free, and a negative price is a credit.
- **The calendar ends with the year 9999.** `next_renewal` and `cycle_of` are `:out_of_range` when the next renewal is after that. So is a charge, if any of its days is in a cycle that ends at such a renewal. It's an `:overflow` only if the charge itself doesn't fit in an Int.

A next renewal, a cycle, and a list or a charge for a short span are as quick 7,000 years after the first date as in its first year. A charge for a long span is too, unless `:refuse` may skip renewals. Then it counts them, which takes a few milliseconds for the whole calendar.

### Keeping off weekends
A bank debit can't be collected on a Saturday or a Sunday. Call `off_weekends` as you make a schedule, and such renewals wait for Monday.

```stet
import calendar/periods { Period, Schedule }
import time { Date }

fn main() {
  first = Date { year: 2027, month: 1, day: 15 }
  rent = Schedule.new(first, Period { months: 1 }, :clamp).off_weekends()
  Console.print("{rent.keeps_off_weekends}")  // true

  // May 15 is a Saturday. June's renewal is back on the 15th.
  may = rent.next_renewal(Date { year: 2027, month: 5, day: 1 })
  Console.print("{may.number} on {may.date}")  // 4 on 2027-05-17
  june = rent.next_renewal(may.date)
  Console.print("{june.number} on {june.date}")  // 5 on 2027-06-15

  // The cycle is two days shorter, and still costs the price.
  Console.print("{rent.charge(may.date, june.date, 1000)}")  // 1000
}
```

- Each renewal is found as above, from the first date and under the month-end rule. If it's on a Saturday or a Sunday, it then moves to the Monday after, even if that's in the next month. There are no holidays.
- A moved renewal keeps its number, and doesn't shift the later ones. Renewal 0 never moves, and a refused renewal is still skipped.
- Next renewals, cycles, lists and charges all go by the moved dates, with the same limits and speed as for any other schedule.

## Periods
A `Period` is three Ints, `months`, `days` and `seconds`, and each has its own sign. `==` compares those counts, and `compare` compares lengths.

```stet
import calendar/periods { Period }
import time { Date }

fn main() {
  month = Period { months: 1 }
  start = Date { year: 2027, month: 1, day: 31 }

  // Two months are added all at once, so February doesn't shorten them.
  Console.print("{month.times(1).add_to(start, :clamp)}")  // 2027-02-28
  Console.print("{month.times(2).add_to(start, :clamp)}")  // 2027-03-31

  used = Period.between(start, Date { year: 2027, month: 6, day: 10 }, :clamp)
  Console.print("{used.months} months, {used.days} days")  // 4 months, 10 days

  // Is one month longer than thirty days?
  if month.compare(Period { days: 30 }, :clamp) is :depends(low, high) {
    Console.print("{low.order} from {low.start}")  // shorter from 2000-01-31
    Console.print("{high.order} from {high.start}")  // longer from 2000-01-01
  }
}
```

| Call | What it does | It can fail with |
|-|-|-|
| `Period.of(years: 1, hours: 2)` | Makes a period from years, months, weeks, days, hours, minutes and seconds | `Overflow` |
| `a.plus(b)`, `a.minus(b)`, `a.negated()`, `a.times(n)` | Works on each count separately | `Overflow` |
| `a.simplified()` | Moves whole days out of the seconds, and gives those two one sign | `Overflow` |
| `a.add_to(date, rule)` | Adds the months, then the days, then the seconds | `:no_such_day`, `:out_of_range`, `:part_of_a_day` |
| `a.add_to_moment(moment, rule)` | The same for a Moment, in UTC | `:no_such_day`, `:out_of_range` |
| `Period.between(start, end, rule)` | Finds the most months that don't pass `end`, and the days that are left | |
| `Period.between_moments(start, end, rule)` | The same for Moments, with seconds. Call `round_down(1s)` on a clock's moments first | `:out_of_range`, `:part_of_a_second` |
| `a.compare(b, rule)` | Answers `:shorter`, `:equal`, `:longer` or `:depends(low, high)` | |
| `a.compare_from(b, date, rule)` | Answers `:shorter`, `:equal` or `:longer`, for one start | `:no_such_day` |

Dates are std's `time.Date`: Gregorian, in the years 0 to 9999. A day is always 86,400 seconds, with no time zones.

Short months mean that adding a period and then its negation may not lead back, and that `between(b, a)` may not be the negation of `between(a, b)`.

## Comparing
The two examples in `:depends` show the two extreme outcomes, with the shorter one first. So one month against 31 days gives `:shorter` and `:equal`, which tells you that it's never longer. Under `:refuse`, a start that's refused for either period is left out. That hides nothing, since the rule only changes the examples' dates, and not the outcomes.

An example is one date with that outcome, and not the date on which the lengths differ most. To try it, call `compare_from`, or add both periods to it. If a period has part of a day, add them to its `start_of_day()`.

The answer is exact. Periods with the same months, or whose average lengths are more than 8 days apart, are compared at once. Others take a search of 400 years, after which the calendar repeats. That takes about a millisecond at most.

## Limits
- **A moment's month ends are UTC's,** so a local renewal can be days off, even with no clock change. Under `:clamp`, a month after 2027-03-01T08:00:00+09:00 is March 29 in that zone, and not April 1, because it starts on February 28 in UTC. Under `:refuse`, a month after 2027-01-28T20:00:00-05:00 fails with `:no_such_day`. Whenever the customer's calendar matters, use their local date, and convert the answer afterward.
- **The package promises no JSON form.** For a Period inside your own record, `json.decode` silently skips names such as `years` and `weeks`, and `json.decode_strict` refuses them.
- **A schedule of one or two days can't keep off weekends,** and asking it to fails with `PeriodTooShort`. Some of its renewals would share a Monday, and skipping those would drop bills silently. Every longer period works.
- **A pattern that takes a Schedule apart should end with `..`,** as in `Schedule { first, period, rule, .. } = plan`. Otherwise it stops compiling when Schedule gains a field.

## What's proved
The compiler proves these promises for every period, date, month-end rule and price.

**Charges**
- A whole cycle costs exactly its price. Wherever a span that has a charge is cut in two, both parts have one, and they add up to it.
- A charge never has the opposite sign to its price. At a price of zero or more, the refund for the rest of a cycle that `cycle_of` found never fails, and is never more than the price.
- A charge is the sum described under [Schedules](#schedules). It fails just when the span is backward, a day's cycle is out of range or the sum doesn't fit, in that order.

**Renewals and cycles**
- Renewal n is the date that you get by adding n times the period to the first date. If the schedule keeps off weekends, and only then, each one after renewal 0 moves from a weekend to the Monday after.
- In a schedule that keeps off weekends, no renewal after the first date is on a Saturday or a Sunday. Waiting loses no renewal, and makes none early or more than two days late.
- A span's list has all the renewals in it and no others, in order. The next renewal is the first one after the given date, and fails just when there's none by the end of 9999.
- Every date from the first date on is in exactly one cycle, unless its next renewal is out of range. That cycle isn't empty, begins on the renewal that has its number and ends at the next, and its days are counted correctly. An earlier date has no cycle.
- Making a schedule fails just when its period has part of a day or doesn't go forward. It keeps off weekends only if you ask, and asking fails just when the period is one or two days.

**Every call**
- No call panics, and every call above returns.

**Adding and finding periods**
- Arithmetic is exact, and fails just when a count of the answer doesn't fit in an Int.
- Simplifying leaves the months alone, and doesn't change the date or the moment at which a period ends.
- Adding months keeps the day of the month if the month that's reached has it, except that `:keep_end` goes from a last day to a last day. In a month that's too short, `:clamp` and `:keep_end` stop at its last day, `:first_of_next` goes to the next first, `:spill` carries the extra days over, and `:refuse` fails. From one start, more months always end later.
- The days are added after the months, and the seconds last. A moment's months and days keep its time of day.
- Adding fails just when the day is refused, the start or the end is out of range, or a date would lose part of a day.
- Adding the period found between two dates or two moments to the first succeeds, and gives the second.
- That period has as many months as fit, and its counts all point from the start toward the end. Between moments, its seconds are less than a day.
- Two moments in range have a period between them if they're whole seconds apart. `round_down(1s)` on both makes sure of that.

**Comparing**
- When comparison says shorter, equal or longer, no starting date or moment shows otherwise. Days up to the 28th are never refused, so there's always a start that shows it.
- When it says that the order depends on the start, its two dates show the two different outcomes that it states. Those are the extremes, so if they're shorter and equal, no start gives longer.
- `compare_from` gives the order in which the two periods end.

**Searches and very long periods**
- However long the periods are, finding the period between two dates tries at most four counts of months.
- A comparison's search tries at most 24,000 starts, and stops once it has seen both a shorter and a longer outcome. There's no search if the months are the same or the average lengths are more than 8 days apart.
- From a comparison's two example dates, both periods end in the years 0 to 9999, unless the start and the ends span more than 9,600 years. Past that, the examples needn't be dates that the periods can be added to, even if there are such dates, but `compare_from` still shows their outcomes.

No rule is left to a check at run time. Each call's claims are at the top of its function, and the laws about several calls are in laws/.

### Where the proofs stop
- The proofs rely on the claims of std's `time`, and take it that memory doesn't run out.
- If the months lead outside the years 0 to 9999, there's no Date to check them against. There they're proved to follow parts/terms.stet, which carries the same calendar and rules on without end.
- Where `times` overflows, there's no multiple to check a renewal against. There it's proved to follow parts/schedule_terms.stet, which multiplies without a limit.
- A comparison looks for examples from the year 2000 on, and shifts one by a multiple of 400 years if a period would end out of range. The shift is proved to be as small as it can be. Which dates it picks is only tested.
- The limits on the two searches count tries, and not time. The time of a comparison and that of a schedule's longest charge were only measured.

## What's only tested
These are checked by tests, and aren't proved:
- A schedule answers about as quickly 7,000 years on as in its first year.
- Each failure has the right message.
- A period of one or two days would have renewals share a Monday.
- A comparison's outcomes are the same under every month-end rule.
- The programs above and the demo print what they should.

The tests also compare adding, finding a period, comparing and schedules with a slow model that walks the calendar.
