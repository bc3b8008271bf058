# Notes

## Rules that must always hold
1. The period found between two dates or two moments has as many months as fit, and adding it to the first gives the second, under every month-end rule.
2. Simplifying never turns days into months or months into days, and never changes where a period ends.
3. When comparison says shorter, equal or longer, no starting date shows otherwise. When it says that the order depends on the start, its two dates show different outcomes.
4. A date moves by exactly the period, and only the month-end rule that I chose decides a short month.
5. I get an exact answer or a failure. Nothing is wrapped or dropped, and nothing crashes or hangs. Only the charge for part of a cycle is rounded.
6. Every date from a schedule's first date on is in exactly one cycle, and no cycle is empty.
7. Each renewal is the date I'd get by adding that multiple of the period myself. If I ask the schedule to keep off weekends, and only then, each renewal after the first date also waits out a weekend, so none of those is on a Saturday or a Sunday.
8. No cent is lost or invented: a whole cycle costs exactly its price, and wherever I cut a span in two, the two charges add up to the charge for the whole.

## Other rules
- When a call on a period has several reasons to fail, they come in this order: a given moment that's out of range, part of a day or of a second, a refused day, an end that's out of range.
- When a period is added, only its end has to be in the years 0 to 9999. The months may pass outside them if the days come back.
- A schedule has its renewals even where `times` would overflow, as it can if a period's huge days and seconds nearly cancel out.
- No span has the day 9999-12-31, so a renewal on that day is never listed. It can still be the next renewal, and end a cycle.
