# qiflots

Reads a QIF file of investment records, follows each purchase through splits, reinvested dividends,
renamings and sales, oldest first, and prints what's still held, when it was bought and what it cost.

Build it with `stet build`, which writes tmp/main. Then:

    $ tmp/main examples/history.qif
    Dates are read as month/day/year, because line 6 has 3/14/96.

    Still held in Brokerage
    Security    Date        How          Shares      Cost  Line
    Altria      1996-03-14  bought      200      6,184.33     6

    Index Fund  1998-06-02  bought      200      5,100.00    19
    Index Fund  1998-12-18  reinvested    3.125     88.75    26
    Index Fund  total                   203.125  5,188.75

    Splits, renamings and transfers
    1997-04-11  Philip Morris in Brokerage split 3 for 1: 100 became 300
    2003-01-27  300 Philip Morris in Brokerage became 300 Altria in Brokerage, at the same cost of 9,276.50

    Cost sold or removed   3,092.17
    Cost remaining        11,373.08
    Cost paid             14,465.25

    FLAGGED: 1 thing to check
    Line 50: 2015-09-01, Acme in Brokerage: 50 sold, but the history shows none. No purchase was invented for the missing 50.

`Line` is where the purchase is in the file. Give `-` to read standard input.

| Option | Use it when |
|-|-|
| `--dates mdy`, `dmy` or `ymd` | the file doesn't settle the order of its dates |
| `--rename "Old Name=New Name"` | the records just begin to use another name. Repeat it for each renaming |
| `--splits quicken` or `plain` | a split is flagged as unclear. Quicken writes 2 for 1 as `Q20`, and some programs as `Q2` |

It exits with 0 if nothing is flagged, 1 if there's a table with flags, and 2 if there's no table.

It follows Buy, Sell, the Reinv actions, StkSplit, ShrsIn and ShrsOut. It flags and leaves out
returns of capital, short sales and options, and doesn't divide a cost for a spin-off, so the cost
shown is what was paid and may not be the tax basis. NOTES.md has the finer rules.

## What's proved
These hold of the ledger, for any sequence of purchases, sales, splits and moves:
- Cost sold plus cost remaining equals cost paid, to the cent.
- A split leaves every purchase's date and cost alone. It multiplies the holding's shares by the
  ratio, to within half a millionth of a share.
- A sale takes the oldest shares first, and part of a purchase takes its part of the cost, to the
  nearest cent.
- A sale is flagged exactly when it's of more shares than are held. It adds no purchase and no cost.
- A renaming or a transfer changes neither the cost sold nor the cost remaining, and every lot that
  arrives is an earlier purchase with its own date.

## What's only tested
Reading the file, its numbers and its dates; settling the date order; finding renamings; ordering a
day's records; the other flags; how many shares each lot has after a split or a move, and its cost
after a move; and printing. Generated files are compared with a model that keeps every single share,
damaged files are tried for crashes, and a script runs 200,000 records. The test files were all
written for this project, and none is a real export.

Totals are checked as it runs, and it stops at about nine billion shares in one holding.
