# Reviews

## 2027-01-06, at f647a86
**No bug found.**

What I tried, from a separate program that added the package:
- About 934,000 calls, against a model in Python that follows SPEC.md, the tickets and README.md. None differed or panicked. They covered every call and month-end rule, month ends, leap and century years, the years 0 and 9999, the largest and smallest Ints, huge counts that nearly cancel, and moments before 1970 or with fractions of a second.
- Among those, 5,805 comparisons near a tie, each checked against every start in 400 years, with both examples tried.
- Also among them, some 9,000 schedules, with and without `off_weekends`, and with it called twice. I asked about the days around their renewals, and about empty and backward spans, credits and charges that overflow.
- The largest inputs. Listing a daily schedule's 3.65 million renewals took 0.2 s, a charge for the whole calendar under `:refuse` 5 ms, and a comparison's full search about 1 ms.
- Making or changing a Schedule without its checks, by braces, by `..` or by setting a field. None of those compiles.
- The gaps in NOTES.md: a renewal on 9999-12-31, a period for which `times` overflows, and examples past 9,600 years. Each does what the notes say.

For the owner to decide:
1. **A schedule of one or two days can't keep off weekends.** For one day from Monday 2027-01-04, `off_weekends` fails with `PeriodTooShort`, as it does for two days or 48 hours. So a daily rental that's paid by debit still has to move its dates by hand. The weekend ticket makes no such exception, but moving those renewals would leave empty cycles. This is the open question in NOTES.md.
2. **One kind of older caller needs an edit,** though the weekend ticket says that none does. `Schedule { first, period, rule } = s` compiled at 2780d88, and is now refused until the pattern ends with `..`. The compiler says what to write, and no answer changes. Neither README.md nor NOTES.md mentions it.

## 2027-01-06, at 6bc984a
**No bug found.**

What I tried, where the review above didn't look:
- Upgrading. About 119,000 calls that don't ask for `off_weekends` give the same answers and failure messages as before the weekend ticket (2780d88). The tests from then, and those from before schedules (99fe9e3), pass unedited on today's code.
- Other builds. A caller built natively, as JavaScript and as WebAssembly gave the same answers to about 140,000 calls, with no panic. They included counts near 2^31, 2^53 and 2^63. A comparison's full search took about 1 ms natively and in WebAssembly, and 5 to 24 ms in JavaScript.
- Shipping. `stet release` passes for the package, and for a caller with `must not panic` and `must terminate` that makes every call. `stet prove deps` passes in that caller, though `stet add` leaves out proofs/found/.
- That a comparison's outcomes are the same under every rule, which is only tested. In a separate model, for every pair of months in the 400-year cycle and the days 28 to 31, no rule puts two ends closer together or further apart than a start on the 1st can.
- The longest run of refused renewals, which a search found to be 15. For 25 years from 2000-02-29, cycle 0 rightly lasts 400 years. Finding it, or charging for half of it at the smallest Int, takes about 0.01 ms.
- Saving and sharing. Periods, rules, renewals, cycles and comparisons come back from JSON unchanged. A Schedule can't be read from JSON or bytes, so its checks can't be skipped that way. `==` and a Set tell a schedule from its `off_weekends` twin. A year's days, charged by separate tasks, add up to 12 prices.
- Likely slips. `<` on periods, sorting them, and dropping the result of `off_weekends` don't compile.

For the owner to decide, besides the two above:
1. **A moment's month ends are UTC's, which can put a local renewal days off.** A month after `2027-03-01T08:00:00+09:00`, under `:clamp`, is March 29 at 08:00 in that zone, and not April 1, since it starts on February 28 in UTC. Under `:refuse`, a month after `2027-01-28T20:00:00-05:00` fails with `:no_such_day`. Both follow README.md's "in UTC". But it advises adding to the local date only "across a clock change", and neither case has one.
2. **A Period that's read from JSON silently drops the units that only `Period.of` has.** With `json.decode`, a hand-written `{"months":1,"weeks":2}` is one month, and `{"years":1}` is a period of nothing. That's how std's reader treats unknown fields when the others have defaults. The package promises no JSON form, and README.md doesn't mention it.
