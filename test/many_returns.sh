#!/bin/sh
# Runs 20 funds that reinvest 336 times a year for 30 years, and return capital every quarter. At the
# end, each spins off a trust in two parts on one day, so that the second's lots go between the first's.
set -eu
. "$(dirname "$0")/helpers.sh"

awk 'BEGIN {
  print "!Type:Invst"
  for (year = 1996; year < 2026; year++) for (month = 1; month <= 12; month++) {
    for (day = 1; day <= 28; day++) for (fund = 1; fund <= 20; fund++) {
      date = sprintf("D%d/%d/%d", month, day, year)
      printf "%s\nNReinvDiv\nYFund %d\nQ4\nT41\n^\n", date, fund
      if (day == 28 && month % 3 == 0) printf "%s\nNRtrnCap\nYFund %d\nT100.01\n^\n", date, fund
    }
  }
  for (odd = -1; odd <= 1; odd += 2) for (fund = 1; fund <= 20; fund++) {
    printf "D1/2/2026\nNRtrnCap\nYFund %d\nT%d\n^\n", fund, 1000 * fund + odd
    printf "D1/2/2026\nNBuy\nYTrust %d\nQ777\nT%d\n^\n", fund, 1000 * fund + odd
  }
}' > returns.qif

timeout 30 "$PROGRAM" returns.qif > out
grep -q '^Cost paid  *8,265,600.00$' out
grep -q '^The cost sold or removed includes 240,024.00 of capital returned.$' out
grep -q '^Trust 20  *total  *1,554  *40,000.00$' out
test "$(grep -c '^Trust .* spun off ' out)" = 403200

# On one day, 40,000 funds each spin off another, and 40,000 more returns and purchases all have one
# amount. The time mustn't grow with the square of either number.
awk 'BEGIN {
  print "!Type:Invst"
  for (fund = 1; fund <= 40000; fund++) printf "D1/25/96\nNBuy\nYFund %d\nQ10\nT99999\n^\n", fund
  for (fund = 1; fund <= 40000; fund++) {
    printf "D1/25/97\nNRtrnCap\nYFund %d\nT%d.50\n^\n", fund, fund
    printf "D1/25/97\nNBuy\nYTrust %d\nQ3\nT%d.50\n^\n", fund, fund
    printf "D1/25/97\nNRtrnCap\nYFund %d\nT7\n^\nD1/25/97\nNBuy\nYOther %d\nQ3\nT7\n^\n", fund, fund
  }
}' > crowded.qif

expect_exit 1 timeout 30 "$PROGRAM" crowded.qif
test "$(grep -c '^Trust [0-9]*  *1996-01-25  *spun off ' out)" = 40000
grep -q '^FLAGGED: 40,000 things to check$' out
test "$(grep -c 'this may be a spin-off' out)" = 40000

# One fund of 3,600 lots spins off the same trust in 120 parts on one day. The time mustn't grow with
# the square of the trust's lots.
awk 'BEGIN {
  print "!Type:Invst"
  for (year = 1996; year < 2026; year++) for (month = 1; month <= 12; month++) {
    date = sprintf("D%d/28/%d", month, year)
    for (lot = 1; lot <= 10; lot++) printf "%s\nNReinvDiv\nYFund\nQ4\nT410\n^\n", date
  }
  for (amount = 41; amount <= 160; amount++) {
    printf "D1/2/2026\nNRtrnCap\nYFund\nT%d\n^\nD1/2/2026\nNBuy\nYTrust\nQ3\nT%d\n^\n", amount, amount
  }
}' > parts.qif

timeout 5 "$PROGRAM" parts.qif > out
grep -q '^Trust  *total  *360  *12,060.00$' out

# For 30 years, two funds take turns to spend a return on each other, 336 times a year. The table
# has one row for each purchase.
awk 'BEGIN {
  print "!Type:Invst"
  for (fund = 0; fund <= 1; fund++) printf "D1/25/1995\nNBuy\nYFund %d\nQ1000\nT20000\n^\n", fund
  for (year = 1996; year < 2026; year++) for (month = 1; month <= 12; month++) {
    for (day = 1; day <= 28; day++) {
      date = sprintf("D%d/%d/%d", month, day, year)
      printf "%s\nNRtrnCap\nYFund %d\nT10\n^\n", date, day % 2
      printf "%s\nNBuy\nYFund %d\nQ0.5\nT10\n^\n", date, 1 - day % 2
    }
  }
}' > each_other.qif

expect_exit 1 timeout 30 "$PROGRAM" each_other.qif
test "$(grep -c '^Fund [01]  *[0-9-]*  *bought ' out)" = 10082
test "$(grep -c 'this may be a spin-off' out)" = 10080

# On one day, 60,000 funds each return one amount and reinvest it, beside one real spin-off of that
# amount. The time mustn't grow with the square of their number.
awk 'BEGIN {
  print "!Type:Invst"
  for (fund = 0; fund <= 60000; fund++) printf "D1/25/96\nNBuy\nYFund %d\nQ10\nT100\n^\n", fund
  for (fund = 0; fund <= 60000; fund++) {
    printf "D1/25/97\nNRtrnCap\nYFund %d\nT7\n^\n", fund
    printf "D1/25/97\nNBuy\nY%s %d\nQ3\nT7\n^\n", fund ? "Fund" : "Trust", fund
  }
}' > reinvested.qif

timeout 30 "$PROGRAM" reinvested.qif > out
test "$(grep -c ' spun off .* of its cost$' out)" = 1
grep -q '^The cost sold or removed includes 420,000.00 of capital returned.$' out
