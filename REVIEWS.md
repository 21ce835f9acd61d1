# Reviews

## 2027-01-09, of 635a3a7
Two bugs were found, and neither is mended. Records are written here on one line, with `|` between
their fields, and files begin with `!Type:Invst`.

### What was tried
- 3,000 random histories in three accounts, against a separate model that was written from NOTES.md.
  They had sales, splits, transfers, renamings, spin-offs and returns, reinvested or not. Every lot
  agreed, and so did each account's table, totals, flags and exit code with `--account`.
- 10,000 files with crowded days, extreme numbers or damaged bytes. None crashed. In the undamaged
  ones that got a table, the accounts' totals added up to the file's.
- By hand: fractions, ratios, named months, control characters, UTF-16, joined exports, a file twice,
  an empty one, links, pipes, a full disk, and the report as its own input.
- Thirty years of daily trades, returns or transfers, and a million prices. Each took under a second.

### Bug 1. Two funds whose returns buy each other take gigabytes, from a file of 3 KB
Someone holds two funds, and each quarter spends one's return of capital on the other:

    D1/15/1996|NBuy|YFund A|Q1000|T20,000.00|^
    D1/15/1996|NBuy|YFund B|Q1000|T20,000.00|^
    D3/20/1996|NRtrnCap|YFund A|T100.00|^
    D3/20/1996|NBuy|YFund B|Q5|T100.00|^
    D6/20/1996|NRtrnCap|YFund B|T100.00|^
    D6/20/1996|NBuy|YFund A|Q5|T100.00|^

The last four records go on in the same way, on the 20th of every third month.

**Right:** a table that she can read, at once. The spec is for thirty years, and this is 70 records
over eight and a half. NOTES.md does make each pair a spin-off, with a new lot for each of the
parent's, so the cure may need that rule changed. But all of the lots come from just two purchases.

**Seen:** the table grows about sevenfold with each year, with no flag and exit code 0.

| Quarters | Lines printed | Time | Memory |
|-|-|-|-|
| 12 | 635 | none to speak of | 13 MB |
| 20 | 28,690 | 0.02 s | 15 MB |
| 28 | 1,346,310 | 1.1 s | 543 MB |
| 34 | 24,157,864 (1.5 GB) | 16 s | 9.4 GB |

In the last, 24,152,095 rows are for 0 shares that cost 0.00. Longer files weren't run: ten years
would need over 100 GB. It's milder in one direction. A fund that reinvests a dividend each month, and
whose monthly return buys a second fund, prints 65,714 lines after thirty years.

### Bug 2. A date that begins with "June", "July" or "Sept" can't be read
    DJune 14, 1996|NBuy|YAcme|Q100|T1,000.00|^
    DMarch 14, 1997|NBuy|YAcme|Q100|T3,000.00|^
    DMay 14, 1998|NSell|YAcme|Q100|^

**Right:** 100 Acme are held, from 1997-03-14, at 3,000.00, with no flag. NOTES.md says that a date
that names its month is the same in any order. The other ten months' full names are read, and so are
`Jun 14, 1996` and `14 June 1996`.

**Seen:** "No shares are still held.", 3,000.00 paid and sold, and exit code 1, even with
`--dates mdy`. The flag is:

    Line 2: This record (Buy Acme) was left out: its date, "June 14, 1996", can't be read as month/day/year.

### For the owner to decide
Each of these was seen. They follow the written rules, or fall between them, but could hurt.

With no flag, and exit code 0:
1. **A record that's undone counts twice.** A RtrnCap of 500 and its reversal of -500 lower the cost
   by 1,000.00. A ShrsOut of 100 and one of -100 remove 200 shares. So do two sales of 100, with totals
   of 1500 and -1500. Only a sale's negative number of shares is flagged.
2. **A split that's recorded twice, a few days apart, is followed twice.** `Q20` on 5/20/05 and again on
   5/23/05 turn 300 shares into 1,200. Between two accounts, those dates would be taken for one split.
3. **A missed split isn't seen on the day of a renaming.** Two accounts rename X to Y, and one then
   splits Y that day. The other stays unsplit, since it held no Y as the day began.
4. **A gift and an inheritance of one security on one day are joined, whatever their numbers.** All 300
   shares leave, and 1,000 arrive with no cost. The 1,000 get the old date and cost. README.md's
   warning is only about equal numbers.
5. **An export that names no account joins the last one named.** After a Roth's export, its sale takes
   the Roth's oldest shares. After a list of accounts that ends in a credit card, the table is "Still
   held in Visa". `--account` then gives the wrong shares.
6. **Ratios that are nearly simple go both ways.** `Q13.3`, or `Q1.33` with `--splits plain`, turns 300
   shares into 399, though NOTES.md only says so of two digits. `Q0.15` is 3 for 200, but `Q0.150` is
   1 for 67. `Q1/2` is 1 for 2, but `Q1 / 2` is 1 for 20.
7. **A decimal comma with three places is read as thousands.** `Q3,125` is 3,125 shares, and `T12.500`
   is 12.50, even in a day-first file.
8. **A short year can be in the future.** A purchase on `3/14/48` is shown in 2048, and a sale in 1999
   takes newer shares in its place.

With a flag, but the dates and costs are lost. The flag says to give both records the same date, which
they already have:

9. **Two accounts that are combined on one day aren't followed.** 300 X leave one and 50 leave another,
   and the new account has a ShrsIn for each. All 350 count as sold, and arrive with an unknown cost.
10. **Nor is a merger that leaves a speck behind.** A 1-for-3 split makes 100 shares 33.333333, and the
    broker's ShrsOut is for 33.333.
11. **Two accounts' splits can be taken for a transfer,** if each is written as a ShrsOut and a ShrsIn.
    When 100 become 200 in one, and 200 become 400 in the other, the first gets the second's date and
    cost. Only the second is flagged.

Still open in NOTES.md: with `--account`, a transfer changes "Cost paid", which isn't how the ticket
words it. The report says so, and the totals add up.

### What's called proved
README.md now says where four proofs stop. The rules for moves only cover records that were paired.
Unknown costs count as nothing. A reader that flagged sound records and left them out would meet the
claims, as in bug 2. And no claim or test takes the flag for an unclear ratio as far as the report,
though it was printed when tried.

## 2027-01-09, a second review, of dbb7ee5
Three more bugs were found, and none is mended. The code is the same as above, so those findings stand.
Records are written as above, and `[Old]` stands for the `!Account` and `!Type:Invst` headers of Old.

### What was tried
- 30,000 files with up to four trades, splits, transfers and renamings on one day, in two accounts.
  Each was written from a known history and compared with that, and not with a model of NOTES.md.
  Every table that differed had two moves on the day, or a sale before an incoming move (gap 3).
- By hand: splits around transfers, several ways to write a spin-off, lists of prices, odd dates and
  ratios, names that look alike, `--rename` with commas and mistakes, and bad options.
- A header before each of 100,000 records, 50,000 securities, 200 accounts, 2,000 renamings, 200,000
  unusable records, daily splits, and two mergers of 10,000 lots on one day. Each took under a second.

### Bug 1. Shares that arrive and then leave on one day stay in the table
A gift arrives, and two of its shares go in fees:

    D3/14/96|NShrsIn|YAcme|Q100|T1,000.00|^
    D3/14/96|NShrsOut|YAcme|Q2|^

**Right:** 98 Acme at 980.00, with one flag for the arrival. NOTES.md says that a day's records keep
the file's order, and that an unpaired ShrsOut counts as sold. That's what it prints if the second
record is a Sell, or is a day later.

**Seen:** 100 Acme at 1,000.00, exit code 1, and a second flag that isn't true:

    Line 8: 1996-03-14, Acme: 2 removed, but the history shows none. No purchase was invented for the missing 2.

With `Q100` in both, she should hold nothing, and is shown 100. The same happens to shares that pass
through a name or an account, so that they're held twice:

    [Old]
    D3/14/96|NBuy|YX|Q100|T1000|^
    D6/30/05|NShrsOut|YX|Q100|^
    D6/30/05|NShrsIn|YY|Q50|T1000|^
    D6/30/05|NShrsOut|YY|Q50|^
    [New]
    D6/30/05|NShrsIn|YY|Q50|^

She has 50 Y, in New. The report has 50 Y in New and 50 more in Old, with the same untrue flag. And
renaming 100 X to Y and then to Z, on one day, leaves her with 100 Z and 100 Y.

### Bug 2. A trade between two parts of a transfer is followed after both
A fund is transferred, pays a last dividend, and sends that along too:

    [Old]
    D3/14/96|NBuy|YFund|Q100|T1,000.00|^
    D6/30/05|NShrsOut|YFund|Q100|^
    D6/30/05|NReinvDiv|YFund|Q2|T50.00|^
    D6/30/05|NShrsOut|YFund|Q2|^
    [New]
    D6/30/05|NShrsIn|YFund|Q102|^

**Right:** 102 shares at 1,050.00 in New, none in Old, and no flag. The day's records keep the file's
order, and in that order she's never short. That's what it prints if the dividend is written first.

**Seen:** 100 in New and 2 in Old, exit code 1, and "102 moved, but the history shows only 100". A
later sale of the 102 is flagged as short, and the 2 stay in the table.

With a sale between the parts, the answer is wrong **with no flag**, and exit code 0:

    [Old]
    D3/14/96|NBuy|YFund|Q100|T1000|^
    D3/14/97|NBuy|YFund|Q100|T2000|^
    D3/14/98|NBuy|YFund|Q100|T9000|^
    D6/30/05|NShrsOut|YFund|Q100|^
    D6/30/05|NSell|YFund|Q100|^
    D6/30/05|NShrsOut|YFund|Q100|^
    [New]
    D6/30/05|NShrsIn|YFund|Q200|^

The sale should take 1997's shares, the oldest that are left, so that 2,000.00 is sold and 10,000.00
remains. It takes 1998's, so 9,000.00 is sold and 3,000.00 remains. NOTES.md does add up a day's
ShrsOut records to pair them, but doesn't say that this moves one ahead of a trade. A split in that
place is flagged.

### Bug 3. A fractional price with no date is read as a date
This is the least likely of the three, since it needs a price line that has lost its date.

    D3/4/96|NBuy|YX|Q1|T10|^
    D4/1/96|NBuy|YX|Q1|T10|^
    !Type:Prices
    "X",25 3/8|^

**Right:** month first, flagged as a guess, as it is when the line ends in `,""`. A price isn't a date.

**Seen:** "Dates are read as day/month/year, because line 15 has 25 3/8.", with no flag and exit code
0. The purchases are dated 3 April and 4 January. If the file also has `3/14/96`, it's refused with
exit code 2, because a line "has the day first (25 3/8)".

### For the owner to decide
Each of these was seen, and follows the written rules or falls between them. With no flag, and exit
code 0:
1. **Shares that are transferred around a split are split twice, or never.** A splits 100 into 200 on
   5/20 and sends them to B on 5/21. B, which had 10, records the same split on 5/23. She's shown 420
   shares, and has 220. Shares that go from B to A on 5/21 are never split.
2. **Accounts can disagree about one security.** One splits 2 for 1 and the other 3 for 1 on the same
   day. Or one records only the first of two splits in a month. Or only one records a spin-off, a
   renaming and the new name's splits, or a split that's written as a ShrsOut and a ShrsIn.
3. **A sale can take shares that arrive after it.** B sells its 100, which cost 9,000.00, and later
   that day receives 100 older ones that cost 1,000.00. The cost sold is 1,000.00.
4. **`--rename` accepts a misspelled new name.** With `Acme=Apx`, a sale of Apex takes the newer shares,
   and the old ones are shown as Apx. It also joins a name that's used again: with `Philip
   Morris=Altria`, a later spin-off called Philip Morris is shown as more Altria.
5. **A spin-off is missed if it's a cent out, or if one return pays for two companies.** The new shares
   get that day's date, and "Cost paid" counts their cost twice.
6. **A bond with no total costs a hundred times too much.** `Q10,000` at `I99 1/2` is 995,000.00.
7. **Two exports that overlap count twice, if only the second names the account.**
8. **One mistyped date can turn all the others round.** In a day-first file of purchases on the first
   of the month, a bank record's `01/13/97` puts them all in January. The years 1096 and 2996 pass too.
9. **More ratios that are cut short leave odd shares.** `Q13.333` turns 300 into 400, but `Q13.3330`
   into 399.99. `Q10.833`, for 13 for 12, gives 324.99.
10. **A list that has only one day is never read newest first,** even if the file's other lists are. So
    50 shares that were bought after that day's split are shown as 100.

With a flag, but a wrong table or advice:

11. **A spin-off that's written lot by lot, on each purchase's own date, goes wrong.** On the first
    date the return finds no shares, and is flagged. The next pair is taken from the first lot, with no
    flag of its own. Lots of 1,000.00 and 4,000.00 should keep 800.00 and 3,200.00, and keep 200.00 and
    4,000.00. I recall that Quicken writes spin-offs this way, but had no real export to check.
12. **An account that writes a split as a ShrsOut and a ShrsIn is told that it missed it,** if another
    has a StkSplit. Adding the record after them, as advised, makes its 200 shares 400, with no flag.
13. **A merger loses its dates and cost if the odd fraction is sold after it.** Of 100.5 X, 100 become
    50 Y, and the next record sells the 0.5. The flag says to use one date, which they already have.
14. **Free shares swallow part of a return.** 100 shares that are written with `T0.00` have an unknown
    cost. Beside 100 bought ones, a return of 400.00 lowers the cost by 200.00, and only the free
    shares are flagged.
