#!/bin/sh
# Runs the demo, and checks all that it prints.
set -eu
printed=$(mktemp)
trap 'rm -f "$printed"' EXIT

stet run demo/main.stet > "$printed"
diff - "$printed" <<'END'
Monthly renewals from 2027-01-31:
  clamp          2027-02-28  2027-03-31  2027-04-30
  keep_end       2027-02-28  2027-03-31  2027-04-30
  first_of_next  2027-03-01  2027-03-31  2027-05-01
  spill          2027-03-03  2027-03-31  2027-05-01
  refuse          (skipped)  2027-03-31   (skipped)

Canceled on 2027-06-10, after 4 months and 10 days.

One month, next to:
  27 days: always longer
  28 days: equal from 2001-01-31, but longer from 2000-01-01
  30 days: shorter from 2000-01-31, but longer from 2000-01-01
  31 days: shorter from 2000-01-30, but equal from 2000-01-01
  32 days: always shorter
END
