# Notes

## Open questions
- **What should a schedule of one or two days do about weekends?** Its renewals would share a Monday, as a daily one's Saturday, Sunday and Monday do, and the cycles between them would be empty, against rule 8. For now, asking such a schedule to keep off weekends fails, whatever its first date. The other way to keep rule 8 is to skip all but one of those renewals, but a daily customer would then pay for five days a week, and nothing would say so. Every longer period works.

## Rules that must always hold
1. Adding the period found between two dates to the first gives the second, under every month-end rule.
2. Simplifying never turns days into months or months into days, and never changes where a period ends.
3. When comparison says that the order depends on the start, its two dates show different outcomes.
4. When comparison says shorter, equal or longer, no starting date shows otherwise.
5. A date moves by exactly the period, and only the month-end rule that I chose decides a short month.
6. I get an exact answer or a failure. Nothing is wrapped or dropped, and nothing crashes or hangs. Only the charge for part of a cycle is rounded.
7. The period between two dates or two moments has as many months as fit, under every month-end rule.
8. Every date from a schedule's first date on is in exactly one cycle, and no cycle is empty.
9. Each renewal is the date I'd get by adding that multiple of the period myself. In a schedule that keeps off weekends, I'd then wait out the weekend, except for renewal 0.
10. No cent is lost or invented: a whole cycle costs exactly its price, and wherever I cut a span in two, the two charges add up to the charge for the whole.
11. In a schedule that keeps off weekends, no renewal after the first date is on a Saturday or a Sunday.
12. A schedule keeps off weekends only if I ask it to. Otherwise the day of the week changes none of its answers.

## Other rules
- No month-end rule is a default.
- When a call on a period has several reasons to fail, they come in this order: a given moment that's out of range, part of a day or of a second, a refused day, an end that's out of range.
- Only the end has to be in the years 0 to 9999. The months may pass outside them if the days come back.
- Past 9,600 years, a comparison's examples needn't be dates that the periods can be added to, even if there are such dates. For 9,601 years back plus a month, against the same plus 30 days, the examples are in 2000, and only `compare_from` shows their outcomes.
- A schedule has its renewals even where `times` would overflow, as it can if a period's huge days and seconds nearly cancel out.
- No span has the day 9999-12-31, so a renewal on that day is never listed. It can still be the next renewal, and end a cycle.
