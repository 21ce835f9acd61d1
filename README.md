# qiflots

Reads a QIF file of investment records, follows each purchase through splits, reinvested dividends,
returns of capital, spin-offs, renamings and sales, oldest first, and prints what's still held, when
it was bought and what it cost.

Build it with `stet build`, which writes tmp/main. Then:

    $ tmp/main examples/history.qif
    Dates are read as month/day/year, because line 6 has 3/14/96.

    Still held in Brokerage
    Security    Date        How          Shares      Cost  Line
    Altria      1996-03-14  bought      200      6,184.33     6

    Index Fund  1998-06-02  bought      200      5,100.00    19
    Index Fund  1998-12-18  reinvested    3.125     88.75    26
    Index Fund  total                   203.125  5,188.75

    Splits, renamings and transfers
    1997-04-11  Philip Morris in Brokerage split 3 for 1: 100 became 300
    2003-01-27  300 Philip Morris in Brokerage became 300 Altria in Brokerage, at the same cost of 9,276.50

    Cost sold or removed   3,092.17
    Cost remaining        11,373.08
    Cost paid             14,465.25

    FLAGGED: 1 thing to check
    Line 50: 2015-09-01, Acme in Brokerage: 50 sold, but the history shows none. No purchase was invented for the missing 50.

`Line` is where the purchase is in the file. Give `-` to read standard input.

| Option | Use it when |
|-|-|
| `--dates mdy`, `dmy` or `ymd` | the file doesn't settle the order of its dates |
| `--rename "Old Name=New Name"` | the records just begin to use another name. Repeat it for each renaming |
| `--splits quicken` or `plain` | a split is flagged as unclear. Quicken writes 2 for 1 as `Q20`, and some programs as `Q2` |
| `--account NAME` | you only want one account's table, changes and totals. Case doesn't matter |

It exits with 0 if nothing is flagged, 1 if there's a table with flags, and 2 if there's no table.

It follows Buy, Sell, the Reinv actions, StkSplit, ShrsIn, ShrsOut and RtrnCap. It flags and leaves
out short sales and options. The cost shown may not be the tax basis. NOTES.md has the finer rules.

A ShrsOut and a ShrsIn on one day are a renaming, a merger or a transfer. A purchase or sale between
the ShrsOut records of one of those keeps its place. Shares can also arrive and then leave on one day,
as when they're merged and then transferred, and keep their dates and cost if each step has a clear
match. If it has none, as in three renamings of one number, they count as removed and then as added.

A return of capital lowers the cost of its holding's lots, by their shares, and what's taken off counts
in "Cost sold or removed". If a Buy of another security has the same amount, account and day, and
neither has a second match, the two are a spin-off. Each of the parent's lots then gives part of its
cost to a new lot, which is shown as "spun off" with the parent lot's date and line. A purchase at
exactly 1.00 a share is taken for cash swept into a money fund, and never for a spin-off. A Buy of
the return's own security for that amount reinvests it, and then neither record matches anything.

A company is spun off once. If one account's purchases of a security match returns on two or more
days, none of them is a spin-off, not even the first. Each is followed as a plain purchase and a plain
return, and flagged as a possible spin-off. So a company that really was spun off in stages is shown
as bought on those days.

With `--account`, the line about dates, the flags and the exit code are still the whole file's. A
transfer between accounts isn't a sale, so it takes its cost out of one account's "Cost paid" and adds
it to the other's, and a line under the totals says how much.

## What can go wrong with no flag
- A split that's written plainly as `Q0.5` or `Q20` is read in Quicken's way, as 1 for 20 or 2 for 1.
  Give `--splits plain`.
- A file of a few records that are out of sequence, with no day above 12, can be read in the wrong
  date order. Give `--dates`.
- Unrelated shares of equal number that leave and arrive on one day are taken for a renaming or a
  transfer, and the new ones get the old ones' dates and cost. Give the records different dates.
- A split that no account records can't be seen, so the shares come out unsplit. Nor can one that an
  account misses within 31 days of another that it records.
- A split that's entered again more than 31 days later, or with another ratio, is followed twice.
- An unrelated purchase that matches a return of capital is taken for a spin-off, and gets the
  parent's dates, unless that security's purchases match on another day too. Give the records
  different dates.
- A spin-off that's written another way isn't recognized. If its purchase has no return, or one with
  another day, account or amount, the new shares are shown as bought on that day. Write it as a
  RtrnCap and a Buy of the same amount.
- A return or a spin-off that one account records isn't looked for in the others.

## What's proved
These rules are about the records as they were read, and reading them is only tested. A cost that's
unknown counts as 0.00 in every total. A move is a renaming, a merger or a transfer whose ShrsOut and
ShrsIn were paired, and pairing them is only tested too. If they aren't paired, as when they're a day
apart, the shares count as sold, and then as added with a flag.

Of each purchase, sale, split and move:
- Cost sold plus cost remaining equals cost paid, to the cent.
- A purchase is held with its own date, shares and cost, after those of its day or earlier, which
  stay as they were.
- A split leaves every purchase's date and cost alone. It multiplies each purchase's shares by the
  ratio, to within a millionth of a share, and the holding's total to within half of that.
- A sale takes the oldest shares first, and part of a purchase takes its part of the cost, to the
  nearest cent. It's flagged as short exactly when it's of more shares than are held.
- In a move, the oldest shares leave, and each lot arrives with its own date and cost. The number
  that arrives is the file's, shared among the lots as in a split. If too few are held, or the
  shares lose their dates and costs, that's flagged.
- If a move is in parts, with trades between them, each part puts the oldest shares in transit, with
  just their number and their cost, and the rule above is about what's in transit. That each of those
  lots has its own shares and cost, and that none stays in transit, is only tested.
- A move that changes both the security and the number of shares is flagged, unless the file gives
  the very cost that they had.
- Shares that arrive from nowhere are flagged, and so is a split of no shares.
- Unless you give `--splits`, a ratio that could mean more shares, such as `Q2` or `Q10`, is never
  read as fewer or as no change without being flagged as unclear. It may still be misread: `Q20` is
  taken as 2 for 1, and not 20 for 1.
- None of these changes any other holding.

Of each return of capital and spin-off:
- Cost sold plus cost remaining still equals cost paid, and no other holding changes.
- A return changes no shares or dates, raises no cost, and takes none below zero. Each lot of known
  cost loses its part by shares, as far as 0.00, and what's taken off counts as sold. The return is
  flagged if any of those parts is more than its lot's cost, or no shares are held.
- In a spin-off, each old lot and its new lot have the old one's date and line, and together cost
  what it did. The new lots have just the purchase's shares, divided by the old lots' shares to within
  a millionth of a share, and just the amount, divided by their costs. No total changes.
- Given a day's records, a return is followed as a spin-off exactly when it and a purchase match only
  each other, the purchase isn't among those that recur, and the parent has shares, no lot of unknown
  cost, and at least that much cost. Any other return that has a match is flagged. A return that's
  reinvested, and the purchase that reinvests it, match nothing.
- An account's purchases of a security are found to recur exactly when they match returns on two or
  more days, and then none of them is followed as a spin-off.

Of each account:
- Its cost sold plus its cost remaining equals its cost paid, to the cent.
- What a purchase, a sale or a return of capital adds to the file's totals, it adds to its own
  account's, and to no other's. A split or a spin-off changes no account's totals.
- A move between accounts takes just the cost of its shares from one's cost paid to the other's, and
  counts as sold in neither.
- The name given to `--account` is found exactly when a record that's followed is in an account of
  that name, in any case.

Of a whole file, once it has been cut into records:
- Each record in an investment section is followed or flagged, unless it's only about cash and gives
  no shares. That a sound record is followed, and not flagged and left out, is only tested.
- A record in any other section is flagged if it looks like a trade or has no closing caret.
- No record is followed twice, however a day's records are paired and ordered. But an event that's
  in the file twice is two records, and both are followed.
- No purchase is invented: every lot that's held has the line and the date of a record that brought
  shares in. The cost paid is what the purchases cost, apart from those that are half of a spin-off,
  and only flagged arrivals can add to it.
- All of the dates are read in one order, which is yours if you give `--dates`.
- Otherwise, if some order can read every date, the dates are read in the one that leaves the fewest
  records out of sequence, or the order is flagged as a guess. It's also a guess if two orders tie and
  give different days. If only month first or only day first reads them all, it's used with no flag.
- The flags above are handed to the report, though that isn't proved of the one for an unclear ratio.

Of two searches for mistakes:
- Given what was held as a split's day began, an account with records of the security is found to
  have missed the split exactly when it held some, and has no split of it within 31 days.
- Given one header's sales, if two have opposite signs, at least one of them is flagged.

## What's only tested
- That those two searches are given the right holdings and sales, and that what they find is printed.
  Which sign is the rarer.
- Cutting the file into records, and reading a number, a cost, a return's amount, a ratio, a name or a
  single date. Which account a record is in.
- Which actions are purchases, sales or only cash, what looks like a trade, which dates are evidence
  of the order, which way a list runs, and how many of its records are out of sequence.
- Which records are paired as a move, and the order in which the records are followed. That includes
  the order of two lots with one date after a move or a spin-off, and that returns and spin-offs come
  first in their day. It also includes which moves are in parts, and that shares which pass through
  are never held twice or called missing.
- The other flags, including those for an unknown cost and for an event that's in the file twice,
  such as a split within 31 days. `--rename`, the printing, and the exit code.
- That `--account` prints the right table, changes, totals and lines under them, and that the table
  and the flags are the same as without it.
- That a sound file gets a table at all. The proofs about a whole file are about the runs that make one.

Generated files are compared with six models. One keeps every single share, one has splits that some
of three accounts miss, and one has splits that repeat. One has days that are crowded with returns and
purchases of like amounts, and one has a day of moves in parts and shares that pass through. The sixth
has two accounts, fractions of shares, transfers, mergers, reverse splits, returns of capital,
spin-offs and busy days, in each date order. Its files are also tried with a record out of place, as
two exports that overlap, and one account at a time. Other generated files vary the signs of sales, the
case of names and a day's transfers. Damaged trades have to be in the table once or be flagged,
damaged files are tried for crashes, and five scripts run about 200,000 records. The test files were
all written for this project, and none is a real export.

## What's checked as it runs
Totals are checked for overflow, and it stops at about nine billion shares in one holding. It checks
that no record is in two moves. Indexes and the rest of the arithmetic are checked too, and it isn't
proved that it never crashes.
