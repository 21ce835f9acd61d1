# qiflots

qiflots tells you which shares you still hold, when you bought them and what they cost. It reads your
investment history from a QIF file, which Quicken and similar programs can export. It follows each
purchase through splits, reinvested dividends, renamings and sales, and always sells the oldest shares
first. Where the history doesn't add up, it raises a flag and doesn't invent a purchase.

The cost that it shows may not be your tax basis. Some mistakes in a file raise no flag, so read the
[limits](#limits) before you rely on a table.

## Running it
Run `stet build` in this folder, which writes the program to tmp/main. Then give it a QIF file, or `-`
to read standard input. This example uses a file that comes with the project:

    $ tmp/main examples/history.qif
    Dates are read as month/day/year, because line 6 has 3/14/96.

    Still held in Brokerage
    Security    Date        How          Shares      Cost  Line
    Altria      1996-03-14  bought      200      6,184.33     6

    Index Fund  1998-06-02  bought      200      5,100.00    19
    Index Fund  1998-12-18  reinvested    3.125     88.75    26
    Index Fund  total                   203.125  5,188.75

    Splits, renamings and transfers
    1997-04-11  Philip Morris in Brokerage split 3 for 1: 100 became 300
    2003-01-27  300 Philip Morris in Brokerage became 300 Altria in Brokerage, at the same cost of 9,276.50

    Cost sold or removed   3,092.17
    Cost remaining        11,373.08
    Cost paid             14,465.25

    FLAGGED: 1 thing to check
    Line 50: 2015-09-01, Acme in Brokerage: 50 sold, but the history shows none. No purchase was invented for the missing 50.

Each row of the table is a *lot*, which is what's left of one purchase. `Line` says where that purchase
is in the file. The flags come last, and each is something for you to check. Here, the file sells shares
of Acme that it never bought.

The program exits with 0 if nothing is flagged, with 1 if there's a table with flags, and with 2 if it
can't make a table.

## Options
| Option | When to use it |
|-|-|
| `--account NAME` | You want just one account's table, changes and totals. Case doesn't matter. The line about dates, the flags and the exit code are still the whole file's. |
| `--dates mdy`, `dmy` or `ymd` | The file doesn't settle the order of its dates, or the report's first line has it wrong. |
| `--rename "Old Name=New Name"` | The records just begin to use another name for a security. Repeat it for each renaming. |
| `--splits quicken` or `plain` | A split is flagged as unclear, or is misread. Quicken writes 2 for 1 as `Q20`, and some programs write it plainly, as `Q2`. |

## What it follows
- **Purchases, sales and splits** are the Buy, Reinv, Sell and StkSplit records. Each account has its
  own lots, and a split applies only in the account that records it.
- **A renaming, a merger or a transfer** is a ShrsOut and a ShrsIn that match on one day. This page calls
  all three *moves*. The shares keep their dates and cost. A ShrsOut with no match counts as sold, and
  is listed. A ShrsIn with no match is shown as "added", with its own date and cost, and is flagged.
- **A return of capital** is a RtrnCap. It lowers the cost of the holding's lots, and what it takes off
  counts in "Cost sold or removed".
- **A spin-off** is a RtrnCap and a Buy of another security, with the same amount, account and day. Each
  of the parent's lots gives part of its cost to a new lot, which is shown as "spun off" with the parent
  lot's date and line.

Short sales and options are flagged and left out. NOTES.md has the finer rules.

## What's proved
The compiler proves these rules for every file that gets a table. They're about the records as the
program has read them, and a cost that's unknown counts as 0.00.

- Cost sold plus cost remaining equals cost paid, to the cent, in the whole file and in each account.
- No purchase is invented. Every lot has the line and the date of a record that brought shares in.
- A sale takes the oldest shares that are held, and part of a lot takes its part of the cost, to the
  nearest cent. The sale is flagged as short exactly when it's of more shares than are held.
- A split changes no lot's date or cost. It multiplies each lot's shares by the ratio, to within a
  millionth of a share.
- Once the records of a move have been paired, the shares keep their dates and cost, or there's a flag.
- A move between accounts takes its cost from one's "Cost paid" to the other's, and counts as sold in
  neither.
- A return of capital changes no shares or dates, raises no cost, and takes no cost below zero.
- In a spin-off, each old lot and its new lot have the old one's date, and together cost what it did.
- Each record in an investment section is followed or flagged, unless it's only about cash. None is
  followed twice, though a trade that's written twice is two records.
- All of a file's dates are read in one order, which is yours if you give `--dates`.

`stet prove --list-claims` prints the exact claims, along with many finer ones.

## What's only tested
The proofs don't cover these jobs:

- Reading the file: its numbers, dates, ratios and names, what each action means, which account a record
  is in, and that a sound record isn't flagged and left out.
- Deciding which records are paired as a move, and the order in which a day's records are followed.
- Holding shares back for a move whose ShrsOut records have trades between them. Their total and its cost
  are proved, but not that each lot keeps its own, or that all of them move on.
- Most of the other flags, such as those for a repeated record or an unknown cost. The searches for a
  missed split and for a sale's odd sign have proofs, but feeding them and printing what they find don't.
- `--rename`, printing the report with or without `--account`, the exit code, and that a sound file gets a
  table at all.

The tests compare generated files with six simple models, try damaged files, and run files of about
200,000 records. All of them were written for this project, and none is a real export. It isn't proved
that the program never crashes. It checks its arithmetic as it runs, and stops at about nine billion
shares in one holding.

## Limits
To get round most of these, you edit the records in a copy of your file.

### Mistakes that raise no flag
**Dates**
- The order of the dates can be misjudged if a few records are out of sequence and no day is above 12,
  or if one date is mistyped, even in a bank account. Check the report's first line, and give `--dates`.
- A price with no date, such as `"X",25 3/8`, is read as a date. That can turn all the other dates
  round, or get the file refused. Delete the line, or give `--dates`.
- A two-digit year is from 1950 to 2049, so `3/14/48` is in 2048. Write such a year in full. An unlikely
  year, such as 1096 or 2996, is accepted too, so look over the table's dates.
- A list that has only one day is never read newest first, even if the file's other lists are. Put its
  records in the order that they happened.

**Numbers**
- A comma always marks thousands and a point never does, so `Q3,125` is 3,125 shares and `T12.500` is
  12.50. Rewrite decimal commas as points.
- A bond with a price and no total costs a hundred times too much. Add its total in a T line.

**Splits**
- A ratio that's written plainly as `Q0.5` or `Q20` is read in Quicken's way, as 1 for 20 or 2 for 1.
  Give `--splits plain`.
- A rounded ratio can leave odd shares. `Q13.333` turns 300 shares into 400, but `Q13.3` makes 399 and
  `Q13.3330` makes 399.99. Likewise `Q0.150` isn't `Q0.15`, and `Q1 / 2` isn't `Q1/2`. Write the exact
  ratio with a colon, as in `Q4:3`.
- A split that no account records can't be seen. An account also isn't told that it missed one if it has
  another within 31 days, or if it only got the security that day, as by a renaming. Add the record.
- A split that's entered again more than 31 days later, or with another ratio, is followed twice. Delete
  one of them.
- If two accounts give a split different dates, shares that are transferred in between are split twice,
  or never. Give the split one date in both.

**Moves**
- Unrelated shares that leave and arrive on one day can be taken for a move, and the new ones get the old
  ones' dates and cost. That happens if their numbers are equal, or if a whole holding leaves and any
  number of the same security arrives. Give the records different dates.
- A sale can take older shares that a move brings later that day. If the sale really came first, date it
  a day earlier.
- `--rename` accepts a misspelled new name, so check the names in the table. It also joins a later
  security that reuses the old name. Give that one another name in the file.

**Spin-offs**
- An unrelated purchase that matches a return of capital is taken for a spin-off, and gets the parent's
  dates. Give the records different dates.
- A spin-off is missed if its two records differ in day or account, or by as little as a cent, or if one
  return pays for two companies. The new shares are shown as bought that day, and "Cost paid" counts
  their cost twice. Write a RtrnCap and a Buy of the same amount for each company.
- Two funds whose returns buy each other many times on one day make a huge table. Spread the pairs over
  several days, and they're followed as plain returns and purchases, with flags.

**Accounts and joined exports**
- Accounts can disagree about a security. They may split it by different ratios, or only one may record a
  return, a spin-off, a renaming, or a split that's written as a ShrsOut and a ShrsIn. Compare their
  changes in the report, and add or correct the records.
- An export that names no account joins the last account that the file named, of any kind. And two
  exports that overlap count twice if only the second names the account. Begin each export with an
  `!Account` record.
- A record that undoes another counts again instead, whether it's a return, a ShrsOut, or a sale with a
  negative total. Only a sale's negative number of shares can be flagged. Delete both records.

### Mistakes that are flagged
In these cases there's a flag, but the table or the flag's advice may be wrong.

**Splits**
- A split that's written as a ShrsIn, a sale, and then a ShrsOut of the whole old holding loses its dates
  and cost. Write the sale after the ShrsOut.
- If two accounts each write a split as a ShrsOut and a ShrsIn, that can be taken for a transfer between
  them, and only one is flagged. If just one account writes it that way, it's told that it missed the
  other's StkSplit, and adding one would split its shares twice. Replace each such pair with a StkSplit.

**Moves**
- Shares lose their dates and cost if two accounts are combined into one on a single day, or if one number
  of shares is renamed three times in a day. Give each move its own date.
- They also lose them if a merger leaves a speck behind, or if its odd fraction is sold after it. Make the
  ShrsOut the whole holding, or write the sale before it.
- Moves that each come before the other are flagged, and can show a false shortage. Give each its own date.

**Returns and spin-offs**
- A spin-off that's written lot by lot, on each purchase's own date, is followed as plain returns and
  purchases, so the parent's costs come out wrong. Write one RtrnCap and one Buy, on the spin-off's date.
  A company that really was spun off on several days is also shown as bought on those days.
- Free shares that are written with `T0.00` have an unknown cost, and still take their part of a return,
  so the other lots' cost is lowered by less. Only the free shares are flagged. With `T0.01`, the part
  that finds no cost to lower is flagged too.

## Changing it
`stet test --scripts` runs the tests, and `stet prove` proves the claims. Start reading at
src/printout.stet, which calls the three stages in turn:

1. src/history.stet reads the file into entries, oldest first.
2. src/replay.stet follows them through the ledger, a day at a time. The steps that find a day's moves
   and put it in order are listed in src/moves/schedule.stet.
3. src/report.stet writes the report.

A module's tests are beside it. The tests of the whole command are in src/main.tests and src/command/,
five of the models are in src/models/, and the sixth is in src/repeats.tests.
