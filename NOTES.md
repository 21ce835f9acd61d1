# Notes

## Rules that must always hold
1. A split changes how many shares I have, and never what they cost or when I bought them.
2. Cost sold plus cost remaining equals cost paid, to the cent, for the whole file and for one account.
3. A sale takes the oldest shares that I still have at that point in the day. It waits for a move that brings shares in later that day, unless shares there are split or leave that day, so it can take older shares that are written after it.
4. If I sold more than the history shows, I'm told, and no purchase is invented.
5. Shares that are renamed, or moved to another account, keep their dates and their cost. A transfer takes that cost from one account's "Cost paid" to the other's, and counts as sold in neither.
6. All of a file's dates are read in one order, and I'm told if that order is a guess.
7. No record that could change my shares is left out without my being told.
8. A split in one account never changes another account's shares, and I'm told when an account that held them has missed it.
9. A spin-off only divides cost. Each old lot and its new lot together cost what the old one did, to the cent, and have its date.
10. A return of capital never changes my shares or their dates, raises a cost, or takes one below zero.
11. An account's table is the same with `--account` as without it.
12. Shares that pass through a name or an account are never held twice, or called missing.

## Other rules
Dates
- If several orders fit, the likeliest is used and flagged as a guess. A file that mixes month first and day first is refused until `--dates` chooses one. If it mixes year first with either, the order that reads most dates is used and flagged.
- Every transaction's date is evidence of the order, in any account, and so is every price's. If month first and day first both fit, the one that alone puts the records in sequence is used, however few they are. Otherwise month first is the guess.
- Year first with a short year is only used if it reads more dates than the other orders. If it reads as many, puts them at least as near to a sequence and gives other days, the order that's used is flagged as a guess.
- A date that begins with a full year, or names its month, is the same in any order. A month's name may be whole, or cut to three letters or more, as in "Sept". It may be in any case, and before or after the day.
- Neither an apostrophe before a short year nor today's date has any say in its century.

The order of a day
- A day's records keep the file's order, which is reversed for a list that runs newest first: one that steps to an earlier day more often than to a later one. But a sale waits for that day's purchases, unless a split or a move of the same holding comes between.
- A day's moves happen in the order that each security's records give. If no order fits them all, or a split comes between the records of one move, that's flagged.
- Returns and spin-offs come before their day's other records, in the day's order of the returns. So shares that are bought or moved in that day take no part, but those from an earlier spin-off that day do.

Cost and shares
- A cost is the record's total (T, or else U). With no total it's shares times price plus commission, rounded half up. With neither it's shown as unknown, flagged and left out of the totals, which say so even after it's sold. Zero counts as missing.
- A cash record, such as Div or XIn, never changes shares. It's flagged if it gives a number of them other than zero.
- A minus sign on money, or on shares that go out, is ignored. A purchase of a negative number is flagged and left out.
- If the Sell and SellX records that are followed under one header have both signs, whatever their securities, each with the rarer sign is flagged, or each negative one on a tie. All of them still count as sales.
- A number whose comma can't mark thousands, such as `12,50`, is unreadable. Shares are kept to nine places.
- Names that differ only in case are the same, and the report keeps the file's spelling.
- A sale of too many sells all that's held and is flagged, however small the excess, even if rounding caused it. The rest is never taken from a later purchase.

Splits
- Without `--splits`, a split's quantity is ten times its ratio, and `Q2` to `Q10` are flagged as unclear. A ratio that was cut short is taken as the simple one, but one of only two digits, such as `Q0.67`, means just what it says. `Q3:2` and `Q3/2` are 3 for 2.
- A split rounds to six places, unless the holding already has more. A lot that's rounded to no shares stays in the table with its cost.
- An account has missed a split if it held the security as the split's day began, even if those shares leave earlier that day, and has no split of it that's followed, of any ratio, within 31 days before or after, inclusive. It's flagged at the split's line and date, with its shares as that day began. Several accounts go in the tables' order, after any flag that the split found no shares.
- A split is flagged as a repeat if its account has one of the same security and ratio up to 31 days before, inclusive, wherever that is in the file. The flag names the earliest such split, and both are followed.

Renamings and transfers
- `--rename` makes two names one security for the whole history, in every rule here. It's refused if no record that's followed has the old name. A shared ticker symbol is only flagged.
- A day's ShrsOut and ShrsIn records are added up for each security and account. They're paired if they're the same number of one security, or else the same number in one account, or else the only two left in one account. If the numbers differ, the whole holding has to leave. Nothing is paired if a third matches as well, or across days.
- If a holding's ShrsIn comes before a ShrsOut that would be short without the day's ShrsIn records, the shares pass through. Its two sums never pair with each other. Each pairs with its only match among the day's other records, by the same three signs, even if that match has a second. It has no clear match, and is followed alone, if it has two, if other shares that pass through have the same only match, or if the matches go round in a circle with each arriving before it leaves.
- A purchase or sale between a move's ShrsOut records keeps its place, and each record takes the oldest shares that are left at that point. The move is listed once, any shortage is flagged once, at its first record, and a purchase that two of its records cut arrives as one lot. Shares that arrive there to pass through keep their place too, and whether the whole holding leaves is judged with all of those. If a split is between the records too, they all leave at the first, with a flag.
- If a holding's ShrsIn is paired with its own later ShrsOut, a trade between them comes after both, unless the ShrsOut needs that purchase.
- Paired shares keep the cost that the history gives. If the ShrsIn gives another, that's flagged.
- If shares are carried over, both the security and the number change, and no ShrsIn of the pair gives a cost, the merger is still made, and is flagged as a guess at the first ShrsIn in the day's order.

Returns of capital and spin-offs
- The amount of a RtrnCap or RtrnCapX is T, or else U, whatever its sign. It's flagged and left out if that's missing, unreadable or 0.00 to the nearest cent, or if it gives shares, as a cash record would be. Repeats are flagged as trades are.
- A return is divided among its holding's lots by their shares, with the running total rounded half up to the cent, oldest first. Each part lowers its lot's cost as far as 0.00, and what's over never passes to another lot. Its sum is flagged, or the whole amount if no shares are held.
- A lot of unknown cost stays unknown, and its part of a return is neither counted nor flagged.
- If returns took any cost off, a line directly under the three totals says how much.
- A return matches a Buy or BuyX of another security, in its account and on its day, whose cost is its amount. A purchase at exactly 1.00 a share never matches. That's one whose cost equals its number of shares, whatever its price line says. Two records that match only each other are one spin-off, which changes none of the three totals.
- A Buy or BuyX of a return's own security, in its account and on its day, whose cost is its amount, reinvests that return, even at 1.00 a share. Neither record then matches anything, so they're a plain return and a plain purchase, with no flag for a possible spin-off. If several such returns or purchases are alike, that goes for all of them.
- A spin-off's new shares are divided by the parent lots' shares, as in a merger, and the amount by their costs, rounded as a return is. A new lot goes after any that are already held with its date.
- A company is spun off once. If one account's purchases of a security match returns on two or more days, none of them is a spin-off. A day counts even if a record had a second match then, or the parent couldn't have spun anything off. Several spin-offs of one company on just one day each count.
- If the matches are on several days, either record has a second match, or the parent has no shares, a lot of unknown cost, or less cost than the amount, they're followed separately, and the purchase keeps its own place in the day. Each such return is flagged, before any flag for what's over.
- Returns and spin-offs apply only in their own account, and each is listed with the splits.

One account
- `--account` takes a whole name, and the last one given counts. It's refused if no record that's followed is in that account. `--account ""` is the records that are under no account.
- A transfer is listed in both of its accounts.
- "Cost paid" is what was bought, reinvested or added in the account, plus the cost that transfers brought in, less what they took out. If those two differ, a line under the totals gives the difference. "Cost sold or removed" is what its sales, removals and returns of capital took.
- Its totals say that they leave out unknown costs if a lot of unknown cost was ever in it, even one that a transfer brought in or took out.

Damaged files
- A record with no closing caret, a repeated field, a number after a small q, an unknown action, or an unreadable date or number of shares is flagged and left out. So is one with no action, unless it has a date and neither a security nor shares.
- A trade is flagged as a repeat if one with the same day, account, security, action and amounts is under an earlier header, or has other days' trades between them. Both copies are followed, and the later is flagged.
- A missing caret is flagged in any section, since later accounts may be lost. A file that's cut between two records looks whole.
- A record outside an investment section is flagged as a trade if it has two of these: a trade's action, a security and a number of shares. A memorized one, with a K line, isn't.
- A line that isn't UTF-8 is read as Windows-1252.
