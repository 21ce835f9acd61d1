#!/bin/sh
# Runs a history far larger than a real one: 20 funds that reinvest 336 times a year for 30 years,
# with a sale every month, a split every tenth year, and a renaming of them all at the end.
set -eu

awk 'BEGIN {
  print "!Type:Invst"
  for (year = 1996; year < 2026; year++) for (month = 1; month <= 12; month++) {
    for (day = 1; day <= 28; day++) for (fund = 1; fund <= 20; fund++) {
      date = sprintf("D%d/%2d/%02d", month, day, year % 100)
      printf "%s\nNReinvDiv\nYFund %d\nQ%d\nI10 1/4\n^\n", date, fund, 4 * fund
      held[fund] += 4 * fund
      if (day < 28) continue
      printf "%s\nNSell\nYFund %d\nQ%d\n^\n", date, fund, 7 * fund
      held[fund] -= 7 * fund
      if (month < 12 || year % 10) continue
      printf "%s\nNStkSplit\nYFund %d\nQ20\n^\n", date, fund
      held[fund] *= 2
    }
  }
  for (fund = 1; fund <= 20; fund++) {
    printf "D1/2/26\nNShrsOut\nYFund %d\nQ%d\n^\n", fund, held[fund]
    printf "D1/2/26\nNShrsIn\nYTrust %d\nQ%d\n^\n", fund, held[fund]
  }
  print held[1] > "held"
}' > large.qif

"$PROGRAM" large.qif > out

# Each day costs 41.00 * (1 + 2 + ... + 20), and there are 10,080 days.
grep -q '^Cost paid  *86,788,800.00$' out
test "$(awk '$1 == "Trust" && $2 == 1 && $3 == "total" { print $4 }' out | tr -d ,)" = "$(cat held)"
# The lots that are printed add up to the cost remaining.
tr -d ,. < out | awk '
  $4 == "reinvested" { sum += $6 }
  $1 == "Cost" && $2 == "remaining" { remaining = $3 }
  END { exit !(sum > 0 && sum == remaining) }'
