#!/bin/sh
# Runs days that are far busier than real ones, with moves in parts and shares that pass through.
set -eu

# On one day, 25,000 funds are each renamed and then transferred in two parts, around a sale. The
# time mustn't grow with the square of their number.
awk 'BEGIN {
  print "!Account\nNOld\n^\n!Type:Invst"
  for (fund = 1; fund <= 25000; fund++) printf "D1/25/96\nNBuy\nYFund %d\nQ%d\nT%d\n^\n", fund, fund + 2, fund + 2
  for (fund = 1; fund <= 25000; fund++) {
    printf "D1/25/97\nNShrsOut\nYFund %d\nQ%d\n^\n", fund, fund + 2
    printf "D1/25/97\nNShrsIn\nYTrust %d\nQ%d\n^\n", fund, fund + 2
    printf "D1/25/97\nNShrsOut\nYTrust %d\nQ%d\n^\n", fund, fund
    printf "D1/25/97\nNSell\nYTrust %d\nQ1\n^\nD1/25/97\nNShrsOut\nYTrust %d\nQ1\n^\n", fund, fund
  }
  print "!Account\nNNew\n^\n!Type:Invst"
  for (fund = 1; fund <= 25000; fund++) printf "D1/25/97\nNShrsIn\nYTrust %d\nQ%d\n^\n", fund, fund + 1
}' > through.qif

timeout 30 "$PROGRAM" through.qif > out
test "$(grep -c '^Still held' out)" = 1
test "$(grep -c '^Trust [0-9]*  *1996-01-25  *bought ' out)" = 25000
grep -q '^Cost sold or removed  *25,000.00$' out

# A fund of 10,080 lots is transferred lot by lot, and every other lot is sold in between.
awk 'BEGIN {
  print "!Account\nNOld\n^\n!Type:Invst"
  for (year = 1996; year < 2026; year++) for (month = 1; month <= 12; month++) {
    for (day = 1; day <= 28; day++) {
      printf "D%d/%d/%d\nNReinvDiv\nYFund\nQ4\nT%d\n^\n", month, day, year, day % 2 ? 10 : 70
    }
  }
  for (lot = 1; lot <= 5040; lot++) print "D1/25/2026\nNShrsOut\nYFund\nQ4\n^\nD1/25/2026\nNSell\nYFund\nQ4\n^"
  print "!Account\nNNew\n^\n!Type:Invst\nD1/25/2026\nNShrsIn\nYFund\nQ20160\n^"
}' > parts.qif

timeout 30 "$PROGRAM" parts.qif > out
grep -q '^Fund  *total  *20,160  *50,400.00$' out
test "$(grep -c ' became ' out)" = 1

# Shares pass through 5,000 accounts, and leave one in each. The last account is written first.
awk 'BEGIN {
  for (account = 5000; account >= 0; account--) {
    printf "!Account\nNAccount %d\n^\n!Type:Invst\n", account
    if (account) printf "D1/25/97\nNShrsIn\nYFund\nQ%d\n^\n", 5001 - account
    else print "D1/25/96\nNBuy\nYFund\nQ5001\nT10002\n^"
    if (account < 5000) printf "D1/25/97\nNShrsOut\nYFund\nQ%d\n^\n", 5000 - account
  }
}' > chain.qif

timeout 30 "$PROGRAM" chain.qif > out
test "$(grep -c '^Fund  *1996-01-25  *bought  *1  *2.00 ' out)" = 5001
