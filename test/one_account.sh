#!/bin/sh
# Shows one of 2,000 accounts in about 200,000 records. Each buys a share for 10.00 in each of 96
# months and sells 6. Then the even ones each transfer 20 shares to the next.
set -eu

awk 'BEGIN {
  for (account = 0; account < 2000; account++) {
    printf "!Account\nNAccount %d\n^\n!Type:Invst\n", account
    for (year = 1996; year < 2004; year++) for (month = 1; month <= 12; month++) {
      printf "D%d/25/%d\nNBuy\nYFund %d\nQ1\nT10\n^\n", month, year, account / 2
    }
    printf "D1/25/2004\nNSell\nYFund %d\nQ6\n^\n", account / 2
    printf "D1/25/2005\nNShrs%s\nYFund %d\nQ20\n^\n", account % 2 ? "In" : "Out", account / 2
  }
}' > accounts.qif

timeout 30 "$PROGRAM" accounts.qif > whole
timeout 30 "$PROGRAM" accounts.qif --account 'account 1999' > out

table() { sed -n '/^Still held in Account 1999$/,/^$/p' "$1"; }
test "$(table out)" = "$(table whole)"
test "$(grep -c ' bought ' out)" = 110
test "$(grep -c ' became ' out)" = 1
grep -q '^Cost sold or removed  *60.00$' out
grep -q '^Cost remaining  *1,100.00$' out
grep -q '^Cost paid  *1,160.00$' out
grep -q '^The cost paid includes a net 200.00 transferred from other accounts.$' out
