#!/bin/sh
# Draws factories far larger than a real one with the built program, $PROGRAM.
set -e

# Describes 50,000 piles that each hold a day of stock. The argument says whom pile i feeds.
piles() {
  awk "BEGIN {
    print \"customer S0\ndemand 10 per day\"
    for (i = 1; i <= 50000; i++) print \"stock S\" i \"\ncount 10\nfeeds S\" ($1)
  }"
}

# The lead time is the last figure in the totals.
expect_lead_time() {
  "$PROGRAM" -o map.svg
  grep -A1 '>Lead time<' map.svg | grep -qF ">$1<" || { echo "expected a lead time of $1"; exit 1; }
}

piles 'i - 1' | expect_lead_time '50,000 days'
piles '0' | expect_lead_time '1 day'
piles 'int(i / 2)' | expect_lead_time '16 days'
