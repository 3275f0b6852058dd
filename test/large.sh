#!/bin/sh
# Draws factories far larger than a real one with the built program, $PROGRAM.
set -e

# Describes 50,000 piles that each hold a day of stock. The argument says whom pile i feeds.
piles() {
  awk "BEGIN {
    print \"customer S0\ndemand 10 per day\"
    for (i = 1; i <= 50000; i++) print \"stock S\" i \"\ncount 10\nfeeds S\" ($1)
  }"
}

# The lead time is the last figure in the totals.
expect_lead_time() {
  "$PROGRAM" -o map.svg
  grep -A1 '>Lead time<' map.svg | grep -qF ">$1<" || { echo "expected a lead time of $1"; exit 1; }
}

piles 'i - 1' | expect_lead_time '50,000 days'
piles '0' | expect_lead_time '1 day'
piles 'int(i / 2)' | expect_lead_time '16 days'

# Supplier i delivers in i weeks, to a pile of its own.
awk 'BEGIN {
  print "customer S0\ndemand 10 per day"
  for (i = 1; i <= 25000; i++) {
    print "stock S" i "\ncount 10\nfeeds S0\nsupplier M" i "\ndelivery " i " weeks\nfeeds S" i
  }
}' | expect_lead_time '125,001 days'

# Describes a line of processes, where number i works for i seconds. The arguments are how many
# there are, and their scrap.
processes() {
  awk "BEGIN {
    print \"customer S0\ndemand 10 per day\"
    for (i = 1; i <= $1; i++) {
      print \"process S\" i \"\nwork \" i \" s\nfeeds S\" (i - 1) \"\ntold by S0\"
      print \"stations 2\nuptime 80%\nscrap $2\nchangeover 30 min every 400\"
    }
  }"
}

expect_text() {
  grep -qF -- "$2" "$1" || { echo "expected '$2' in $1"; exit 1; }
}

processes 50000 0% | "$PROGRAM" --loads -o map.svg > loads.csv 2> err
expect_text loads.csv 'S50000,10,10,2880,22,2,1085.17'
expect_text map.svg 'The bottleneck is S50000, which limits deliveries to ≈0.92 a day.'

# All but the first lose their stations, and every name gets a direction mark, U+202E.
mark=$(printf '\342\200\256')
processes 50000 0% | sed "8,\$ { /^stations/d; }; s/^process S/&$mark/" | "$PROGRAM" -o map.svg
expect_text map.svg 'The bottleneck is S1, which limits deliveries to ≈8,378.18 a day.'
expect_text map.svg 'That leaves out 49,999 processes with no stations given.'

# Each process doubles the demand, so the last one starts 10 × 2^1000 parts.
processes 1000 50% | "$PROGRAM" --loads -o map.svg > loads.csv 2> err
grep -qE '^S1000,[0-9]{302},10715086[0-9]{285}6680693760,' loads.csv
