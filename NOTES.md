# Notes

## Open questions about the spec
- **How is a renaming written?** QIF has no record for one. We take a ShrsOut and a ShrsIn on the same day as one, and let the user name others with `--rename`. A shared ticker symbol is only flagged, since symbols get reused.
- **What if the whole file doesn't settle the date order?** If several orders fit, we use the likeliest and flag it. If the file mixes orders, we refuse it until `--dates` chooses one.
- **Does a return of capital lower a cost?** We say no, since cost sold plus cost remaining has to equal cost paid. It's flagged, because a tax basis would be lower.
- **Is a split's quantity the ratio, or ten times the ratio?** We follow Quicken, where `Q20` is 2 for 1. `--splits plain` reads `Q2` as 2 for 1.

## Rules that must always hold
1. A split changes how many shares I have, and never what they cost or when I bought them.
2. Cost sold plus cost remaining equals cost paid, to the cent.
3. A sale takes my oldest shares first.
4. If I sold more than the history shows, I'm told, and no purchase is invented.
5. Shares that are renamed, or moved to another account, keep their dates and their cost.
6. All of a file's dates are read in one order, and I'm told if that order is a guess.
7. No record that could change my shares is left out without my being told.
