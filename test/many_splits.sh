#!/bin/sh
# Runs 200,000 records in which 50,000 funds split over 25 years. Joint misses every tenth split.
set -eu
. "$(dirname "$0")/helpers.sh"

awk 'BEGIN {
  for (joint = 0; joint <= 1; joint++) {
    printf "!Account\nN%s\n^\n!Type:Invst\n", joint ? "Joint" : "IRA"
    for (fund = 0; fund < 50000; fund++) printf "D1/25/96\nNBuy\nYFund %d\nQ10\nT100\n^\n", fund
    for (fund = 0; fund < 50000; fund++) {
      day = int(fund / 6)
      date = sprintf("D%d/%d/%d", int(day / 28) % 12 + 1, day % 28 + 1, 1997 + int(day / 336))
      if (!joint || fund % 10) printf "%s\nNStkSplit\nYFund %d\nQ20\n^\n", date, fund
    }
  }
}' > splits.qif

expect_exit 1 "$PROGRAM" splits.qif
grep -q '^FLAGGED: 5,000 things to check$' out
test "$(grep -c '0 in Joint: 10 held, but only another account records this split' out)" = 5000

# One fund splits 100,000 times in two accounts, and another once in each of 20,000. The time
# mustn't grow with the square of either number.
awk 'BEGIN {
  for (account = 0; account < 20000; account++) {
    printf "!Account\nNAccount %d\n^\n!Type:Invst\n", account
    print "D1/25/1900\nNBuy\nYB\nQ1\nT1\n^\nD1/26/1900\nNStkSplit\nYB\nQ20\n^"
    if (account > 1) continue
    print "D1/27/1900\nNBuy\nYA\nQ1\nT1\n^"
    for (day = 0; day < 100000; day++) {
      printf "D%d/%d/%d\nNStkSplit\nYA\nQ1:1\n^\n", int(day / 28) % 12 + 1, day % 28 + 1, 1901 + int(day / 336)
    }
  }
}' > shared.qif

expect_exit 1 timeout 30 "$PROGRAM" shared.qif
# Each of A's splits repeats an earlier one, apart from each account's first.
grep -q '^FLAGGED: 199,998 things to check$' out
test "$(grep -c ', A in Account [01]: this repeats line ' out)" = 199998
