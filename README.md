# periods
Lengths of time in months, days and seconds, with explicit month-end rules and a comparison that admits when the order depends on the starting date.
