#!/bin/sh
# Runs 200,000 records in which 50,000 funds split over 25 years. Joint misses every tenth split.
set -eu

awk 'BEGIN {
  for (joint = 0; joint <= 1; joint++) {
    printf "!Account\nN%s\n^\n!Type:Invst\n", joint ? "Joint" : "IRA"
    for (fund = 0; fund < 50000; fund++) printf "D1/25/96\nNBuy\nYFund %d\nQ10\nT100\n^\n", fund
    for (fund = 0; fund < 50000; fund++) {
      day = int(fund / 6)
      date = sprintf("D%d/%d/%d", int(day / 28) % 12 + 1, day % 28 + 1, 1997 + int(day / 336))
      if (!joint || fund % 10) printf "%s\nNStkSplit\nYFund %d\nQ20\n^\n", date, fund
    }
  }
}' > splits.qif

code=0
"$PROGRAM" splits.qif > out || code=$?
test "$code" = 1
grep -q '^FLAGGED: 5,000 things to check$' out
test "$(grep -c '0 in Joint: 10 held, but only another account records this split' out)" = 5000
