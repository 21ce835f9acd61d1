# Reviews

## 2027-01-09, of 635a3a7
Two bugs were found, and neither is mended. Records are written here on one line, with `|` between
their fields, and files begin with `!Type:Invst`.

### What was tried
- 3,000 random histories in three accounts, against a separate model that was written from NOTES.md.
  They had sales, splits, transfers, renamings, spin-offs and returns, reinvested or not. Every lot
  agreed, and so did each account's table, totals, flags and exit code with `--account`.
- 10,000 files with crowded days, extreme numbers or damaged bytes. None crashed. In the undamaged
  ones that got a table, the accounts' totals added up to the file's.
- By hand: fractions, ratios, named months, control characters, UTF-16, joined exports, a file twice,
  an empty one, links, pipes, a full disk, and the report as its own input.
- Thirty years of daily trades, returns or transfers, and a million prices. Each took under a second.

### Bug 1. Two funds whose returns buy each other take gigabytes, from a file of 3 KB
Someone holds two funds, and each quarter spends one's return of capital on the other:

    D1/15/1996|NBuy|YFund A|Q1000|T20,000.00|^
    D1/15/1996|NBuy|YFund B|Q1000|T20,000.00|^
    D3/20/1996|NRtrnCap|YFund A|T100.00|^
    D3/20/1996|NBuy|YFund B|Q5|T100.00|^
    D6/20/1996|NRtrnCap|YFund B|T100.00|^
    D6/20/1996|NBuy|YFund A|Q5|T100.00|^

The last four records go on in the same way, on the 20th of every third month.

**Right:** a table that she can read, at once. The spec is for thirty years, and this is 70 records
over eight and a half. NOTES.md does make each pair a spin-off, with a new lot for each of the
parent's, so the cure may need that rule changed. But all of the lots come from just two purchases.

**Seen:** the table grows about sevenfold with each year, with no flag and exit code 0.

| Quarters | Lines printed | Time | Memory |
|-|-|-|-|
| 12 | 635 | none to speak of | 13 MB |
| 20 | 28,690 | 0.02 s | 15 MB |
| 28 | 1,346,310 | 1.1 s | 543 MB |
| 34 | 24,157,864 (1.5 GB) | 16 s | 9.4 GB |

In the last, 24,152,095 rows are for 0 shares that cost 0.00. Longer files weren't run: ten years
would need over 100 GB. It's milder in one direction. A fund that reinvests a dividend each month, and
whose monthly return buys a second fund, prints 65,714 lines after thirty years.

### Bug 2. A date that begins with "June", "July" or "Sept" can't be read
    DJune 14, 1996|NBuy|YAcme|Q100|T1,000.00|^
    DMarch 14, 1997|NBuy|YAcme|Q100|T3,000.00|^
    DMay 14, 1998|NSell|YAcme|Q100|^

**Right:** 100 Acme are held, from 1997-03-14, at 3,000.00, with no flag. NOTES.md says that a date
that names its month is the same in any order. The other ten months' full names are read, and so are
`Jun 14, 1996` and `14 June 1996`.

**Seen:** "No shares are still held.", 3,000.00 paid and sold, and exit code 1, even with
`--dates mdy`. The flag is:

    Line 2: This record (Buy Acme) was left out: its date, "June 14, 1996", can't be read as month/day/year.

### For the owner to decide
Each of these was seen. They follow the written rules, or fall between them, but could hurt.

With no flag, and exit code 0:
1. **A record that's undone counts twice.** A RtrnCap of 500 and its reversal of -500 lower the cost
   by 1,000.00. A ShrsOut of 100 and one of -100 remove 200 shares. So do two sales of 100, with totals
   of 1500 and -1500. Only a sale's negative number of shares is flagged.
2. **A split that's recorded twice, a few days apart, is followed twice.** `Q20` on 5/20/05 and again on
   5/23/05 turn 300 shares into 1,200. Between two accounts, those dates would be taken for one split.
3. **A missed split isn't seen on the day of a renaming.** Two accounts rename X to Y, and one then
   splits Y that day. The other stays unsplit, since it held no Y as the day began.
4. **A gift and an inheritance of one security on one day are joined, whatever their numbers.** All 300
   shares leave, and 1,000 arrive with no cost. The 1,000 get the old date and cost. README.md's
   warning is only about equal numbers.
5. **An export that names no account joins the last one named.** After a Roth's export, its sale takes
   the Roth's oldest shares. After a list of accounts that ends in a credit card, the table is "Still
   held in Visa". `--account` then gives the wrong shares.
6. **Ratios that are nearly simple go both ways.** `Q13.3`, or `Q1.33` with `--splits plain`, turns 300
   shares into 399, though NOTES.md only says so of two digits. `Q0.15` is 3 for 200, but `Q0.150` is
   1 for 67. `Q1/2` is 1 for 2, but `Q1 / 2` is 1 for 20.
7. **A decimal comma with three places is read as thousands.** `Q3,125` is 3,125 shares, and `T12.500`
   is 12.50, even in a day-first file.
8. **A short year can be in the future.** A purchase on `3/14/48` is shown in 2048, and a sale in 1999
   takes newer shares in its place.

With a flag, but the dates and costs are lost. The flag says to give both records the same date, which
they already have:

9. **Two accounts that are combined on one day aren't followed.** 300 X leave one and 50 leave another,
   and the new account has a ShrsIn for each. All 350 count as sold, and arrive with an unknown cost.
10. **Nor is a merger that leaves a speck behind.** A 1-for-3 split makes 100 shares 33.333333, and the
    broker's ShrsOut is for 33.333.
11. **Two accounts' splits can be taken for a transfer,** if each is written as a ShrsOut and a ShrsIn.
    When 100 become 200 in one, and 200 become 400 in the other, the first gets the second's date and
    cost. Only the second is flagged.

Still open in NOTES.md: with `--account`, a transfer changes "Cost paid", which isn't how the ticket
words it. The report says so, and the totals add up.

### What's called proved
README.md now says where four proofs stop. The rules for moves only cover records that were paired.
Unknown costs count as nothing. A reader that flagged sound records and left them out would meet the
claims, as in bug 2. And no claim or test takes the flag for an unclear ratio as far as the report,
though it was printed when tried.
