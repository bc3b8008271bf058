# Reviews

## 2027-01-06, at f647a86
**No bug found.**

What I tried, from a separate program that added the package:
- About 934,000 calls, against a model in Python that follows SPEC.md, the tickets and README.md. None differed or panicked. They covered every call and month-end rule, month ends, leap and century years, the years 0 and 9999, the largest and smallest Ints, huge counts that nearly cancel, and moments before 1970 or with fractions of a second.
- Among those, 5,805 comparisons near a tie, each checked against every start in 400 years, with both examples tried.
- Also among them, some 9,000 schedules, with and without `off_weekends`, and with it called twice. I asked about the days around their renewals, and about empty and backward spans, credits and charges that overflow.
- The largest inputs. Listing a daily schedule's 3.65 million renewals took 0.2 s, a charge for the whole calendar under `:refuse` 5 ms, and a comparison's full search about 1 ms.
- Making or changing a Schedule without its checks, by braces, by `..` or by setting a field. None of those compiles.
- The gaps in NOTES.md: a renewal on 9999-12-31, a period for which `times` overflows, and examples past 9,600 years. Each does what the notes say.

For the owner to decide:
1. **A schedule of one or two days can't keep off weekends.** For one day from Monday 2027-01-04, `off_weekends` fails with `PeriodTooShort`, as it does for two days or 48 hours. So a daily rental that's paid by debit still has to move its dates by hand. The weekend ticket makes no such exception, but moving those renewals would leave empty cycles. This is the open question in NOTES.md.
2. **One kind of older caller needs an edit,** though the weekend ticket says that none does. `Schedule { first, period, rule } = s` compiled at 2780d88, and is now refused until the pattern ends with `..`. The compiler says what to write, and no answer changes. Neither README.md nor NOTES.md mentions it.
