# Notes

## Open questions
SPEC.md leaves these open. Each has the answer that the package gives today.
- **Which month-end rules?** Five: clamp, keep to the end of the month, first of the next month, spill over, and refuse. None is a default.
- **Is a day always 86,400 seconds?** Yes. There are no time zones or leap seconds, so simplifying turns seconds into days.
- **Does "never longer, but sometimes equal" depend on the start?** Yes. One month against 31 days has two outcomes, so it's dependent.
- **What is the period between moments that differ by part of a second?** A failure, since rounding would break rule 1.
- **Must a comparison's examples be dates that the periods can be added to, even past 9,600 years?** No. For 9,601 years back plus a month, against the same plus 30 days, the examples are in 2000. Adding fails there with `:out_of_range`, though it works from 9999-01-31, and only `compare_from` shows the outcomes. The alternative is a search that prefers starts with room, which would only help periods of 9,600 to 10,000 years.

## Rules that must always hold
1. Adding the period found between two dates to the first gives the second, under every month-end rule.
2. Simplifying never turns days into months or months into days, and never changes where a period ends.
3. When comparison says that the order depends on the start, its two dates show different outcomes.
4. When comparison says shorter, equal or longer, no starting date shows otherwise.
5. A date moves by exactly the period, and only the month-end rule that I chose decides a short month.
6. I get an exact answer or a failure. Nothing is wrapped, rounded or dropped, and nothing crashes or hangs.
7. The period between two dates or two moments has as many months as fit, under every month-end rule.

## Other rules
- When a call has several reasons to fail, they come in this order: a given moment that's out of range, part of a day or of a second, a refused day, an end that's out of range.
- Only the end has to be in the years 0 to 9999. The months may pass outside them if the days come back.
