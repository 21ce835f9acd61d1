// Follows the records that stand alone: purchases, sales, splits and plain returns of capital, and
// shares that arrive or leave unpaired.
part of replay

fn shortage(verb: Str, wanted: Shares, missing: Shares) -> Text {
  held = wanted - missing
  shown = if held == 0 { "none" } else { "only {shares_text(held)}" }
  "{shares_text(wanted)} {verb}, but the history shows {shown}. "
    + "No purchase was invented for the missing {shares_text(missing)}."
}

fn Outcome.dispose(edit self, entry: Entry, wanted: Shares, verb: Str) {
  // A sale is flagged exactly when it's of more shares than the history shows.
  claim @flags.size
    == old @flags.size + if wanted > (old @ledger).shares_at(entry.place) { 1 } else { 0 }
  claim @ledger.totals().paid == (old @ledger).totals().paid

  missing = @ledger.sell(entry.place, wanted)
  if missing > 0 { @flag(entry, shortage(verb, wanted, missing)) }
}

// Shares that leave for nowhere may be a gift or a fee, so they're listed and not flagged.
fn Outcome.remove(edit self, entry: Entry, wanted: Shares) {
  gone = min(wanted, @ledger.shares_at(entry.place))
  @dispose(entry, wanted, "removed")
  if gone > 0 {
    @changes.push(Change {
      date: entry.date,
      accounts: [entry.place.account],
      description: "{shares_text(gone)} {entry.place.label()} removed",
    })
  }
}

fn Outcome.add(edit self, entry: Entry, lot: Lot) {
  @ledger.buy(entry.place, lot)
  cost = if lot.purchase.is_cost_known {
    "the cost that the record gives"
  } else {
    "an unknown cost"
  }

  @flag(
    entry,
    "{shares_text(lot.shares)} added with no purchase, so shown with this date and {cost}. "
      + "If they came from another name or account, give both records the same date.",
  )
}

fn Outcome.split(edit self, entry: Entry, ratio: Ratio) {
  before = @ledger.shares_at(entry.place)
  if before == 0 {
    @flag(entry, "a split, but the history shows no shares to split.")
    return
  }

  @ledger.split(entry.place, ratio)
  after = @ledger.shares_at(entry.place)
  description = "{entry.place.label()} split {ratio.after} for {ratio.before}: "
    + "{shares_text(before)} became {shares_text(after)}"
  @changes.push(Change { date: entry.date, accounts: [entry.place.account], description })
}

fn Outcome.return_capital(edit self, entry: Entry, amount: Money) {
  returned = @ledger.return_capital(entry.place, amount)
  description = "{entry.place.label()} returned {money_text(amount)} of capital, "
    + "which lowered its cost by {money_text(returned.lowered)}"
  @changes.push(Change { date: entry.date, accounts: [entry.place.account], description })
  if returned.over > 0 {
    @flag(
      entry,
      "{money_text(amount)} returned, but {money_text(returned.over)} of it found no cost to lower. "
        + "That may be a taxable gain, or a purchase may be missing.",
    )
  }
}

// True if the lots that were in a place have become these, by the action.
spec fn is_done(action: entries.Action, had: [Lot], lots: [Lot]) -> Bool {
  match action {
    :buy(lot) | :arrive(lot) => lots == with_lot(had, lot)
    :sell(wanted) | :leave(wanted) =>
      are_newest(lots, had) and shares_in(lots) == max(shares_in(had) - wanted.units, 0)
    :split(ratio) => if shares_in(had) == 0 {
      lots == had
    } else {
      are_scaled(lots, had, ratio.after, ratio.before)
    }
    :return_capital(amount) => are_lowered(lots, had, amount)
  }
}

spec fn needs_flag(action: entries.Action, had: [Lot]) -> Bool {
  match action {
    :buy(_) => false
    :arrive(_) => true
    :sell(wanted) | :leave(wanted) => wanted.units > shares_in(had)
    :split(_) => shares_in(had) == 0
    :return_capital(amount) => holding.cents_over(amount, had) > 0
  }
}

// Follows an entry by itself, as no part of a move or a spin-off.
fn Outcome.follow_single(edit self, entry: Entry) {
  claim if succeeds {
    is_done(entry.action, (old @ledger).lots_at(entry.place), @ledger.lots_at(entry.place))
  }

  claim @ledger.changes_only([entry.place], old @ledger)

  spec is_doubtful = needs_flag(entry.action, (old @ledger).lots_at(entry.place))
  claim if succeeds {
    @flagged() == (old self).flagged() + if is_doubtful { [entry.line] } else { [] }
  }

  claim if succeeds { @has_followed(old self, [entry]) }

  @followed = proof_only(@followed + [entry])
  match entry.action {
    :buy(lot) => @ledger.buy(entry.place, lot)
    :arrive(lot) => @add(entry, lot)
    :sell(shares) => @dispose(entry, shares, "sold")
    :leave(shares) => @remove(entry, shares)
    :split(ratio) => @split(entry, ratio)
    :return_capital(amount) => @return_capital(entry, amount)
  }
}
