// Every holding, with the totals of what was paid and what was sold.
import unicode
import ./amounts { Money, Ratio, Shares, TooLarge, sure_to_fit }
import ./holding {
  Holding, Lot, Returned, are_divided, are_lowered, are_spun_off, are_newest, are_oldest,
  are_scaled, cost_of, shares_in, with_lot,
}
import ./totals { Books, Gain, Totals }

// Where shares are held. An account's name is empty if the file doesn't give one.
pub data Place { account: Text, security: Text, is_in_transit: Bool = false }

// Where the shares of a move wait, if it leaves this place in parts, until the last has left.
pub fn Place.in_transit(self) -> Place { Place { ..self, is_in_transit: true } }

pub fn Place.label(self) -> Text {
  if @account.is_empty() { @security } else { "{@security} in {@account}" }
}

// The tables list places in the order of this key.
pub fn Place.table_order(self) -> (Text, Text) {
  (unicode.name_key(@account), unicode.name_key(@security))
}

pub type Ledger { pub readonly holdings: Map<Place, Holding> = Map(), books: Books = Books() }
  // Cost sold plus cost remaining equals cost paid.
  claim @books.whole.sold.units + @holdings.values().sum(held => cost_of(held.lots))
    == @books.whole.paid.units

  // And so it does in each account.
  claim every account: Text {
    own = @books.of(account)
    own.sold.units + cost_in(@holdings, account) == own.paid.units
  }

spec fn cost_in(holdings: Map<Place, Holding>, account: Text) -> Int {
  holdings.entry_list().sum(held => {
    if held.key.account == account { cost_of(held.value.lots) } else { 0 }
  })
}

pub fn Ledger.new() -> Ledger { Ledger {} }

pub fn Ledger.shares_at(self, place: Place) -> Shares {
  if @holdings.get(place) is some(held) { held.shares } else { 0 }
}

pub spec fn Ledger.lots_at(self, place: Place) -> [Lot] {
  if @holdings.get(place) is some(held) { held.lots } else { [] }
}

// True if every holding but these is as it was.
pub spec fn Ledger.changes_only(self, places: [Place], before: Ledger) -> Bool {
  every other: Place {
    places.has(other) or @holdings.get(other) == before.holdings.get(other)
  }
}

// Adds up the lots themselves, so that the report's totals are a real check.
pub fn Ledger.remaining(self) -> Money {
  claim @books.whole.sold + result == @books.whole.paid

  @holdings.values().sum(held => held.cost())
}

pub fn Ledger.totals(self) -> Totals { @books.whole }
pub fn Ledger.totals_in(self, account: Text) -> Totals { @books.of(account) }

pub fn Ledger.remaining_in(self, account: Text) -> Money {
  claim result.units == cost_in(@holdings, account)
  claim @totals_in(account).sold + result == @totals_in(account).paid

  var remaining: Money = 0
  for place, held in @holdings {
    if place.account == account { remaining += held.cost() }
  }

  remaining
}

pub fn Ledger.buy(edit self, place: Place, lot: Lot) {
  claim fails
    == (old @books.whole.paid.units + lot.cost.units > Int.max_value()
      or (old self).shares_at(place).units + lot.shares.units > Int.max_value())
  claim if succeeds {
    @books.whole.paid == old @books.whole.paid + lot.cost
      and @books.whole.sold == old @books.whole.sold
  }

  claim @books.counts_in(old @books, place.account)
  claim if succeeds {
    @shares_at(place) == (old self).shares_at(place) + lot.shares
  }

  // The lot is held as it was bought, and the earlier ones are as they were.
  claim @lots_at(place)
    == if succeeds { with_lot((old self).lots_at(place), lot) } else { (old self).lots_at(place) }

  claim @changes_only([place], old self)

  if @books.whole.paid.checked_add(lot.cost) is none { fail TooLarge {} }
  @holdings.get_or_insert(place, Holding()).add(lot)
  @books.add(place.account, Totals {
    paid: lot.cost,
    has_unknown_cost: not lot.purchase.is_cost_known,
  })
}

// Sells the oldest shares, and returns how many of those wanted weren't there.
pub fn Ledger.sell(edit self, place: Place, wanted: Shares) -> Shares {
  claim result == max(wanted - (old self).shares_at(place), 0)
  claim @shares_at(place) == max((old self).shares_at(place) - wanted, 0)
  claim @books.whole.paid == old @books.whole.paid and @books.whole.sold >= old @books.whole.sold
  claim @books.counts_in(old @books, place.account)

  // What stays is the newest purchases. The oldest of them may be a part, with its part of the
  // cost.
  spec had = (old self).lots_at(place)
  claim are_newest(@lots_at(place), had)
  claim @books.whole.sold.units
    == old @books.whole.sold.units + cost_of(had) - cost_of(@lots_at(place))

  claim @changes_only([place], old self)

  edit held = @holdings.get(place) else return wanted
  taken = held.take_oldest(wanted)
  @books.add(place.account, Totals { sold: taken.cost() })
  wanted - taken.shares
}

pub fn Ledger.split(edit self, place: Place, ratio: Ratio) {
  // The shares are multiplied by the ratio, to within half a millionth of a share.
  claim if succeeds {
    (@shares_at(place).units * ratio.before - (old self).shares_at(place).units * ratio.after).abs()
      <= 500 * ratio.before
  }

  // Every purchase keeps its date and its cost.
  spec had = (old self).lots_at(place)
  claim @lots_at(place).size == had.size
  claim every i, lot in @lots_at(place) {
    lot.purchase == had[i].purchase and lot.cost == had[i].cost
  }

  // Each purchase gets its own new shares.
  claim if succeeds { are_scaled(@lots_at(place), had, ratio.after, ratio.before) }

  // It's only refused if it would make more than nine billion shares.
  claim if fails {
    (old self).shares_at(place).units * ratio.after > sure_to_fit * ratio.before
  }

  claim identical(@books, old @books)
  claim @changes_only([place], old self)

  edit held = @holdings.get(place) else return
  held.split(ratio, held.step())
}

// Lowers the cost of one holding. What's taken off counts as sold.
pub fn Ledger.return_capital(edit self, place: Place, amount: Money) -> Returned {
  spec had = (old self).lots_at(place)
  claim are_lowered(@lots_at(place), had, amount)
  claim result.lowered.units == cost_of(had) - cost_of(@lots_at(place))
  claim result.over.units == holding.cents_over(amount, had)
  claim @books.whole.paid == old @books.whole.paid
  claim @books.whole.sold == old @books.whole.sold + result.lowered
    and @books.whole.returned == old @books.whole.returned + result.lowered
  claim @books.counts_in(old @books, place.account)
  claim @changes_only([place], old self)

  edit held = @holdings.get(place) else return Returned { lowered: 0, over: amount }
  returned = held.return_capital(amount)
  @books.add(place.account, Totals { sold: returned.lowered, returned: returned.lowered })
  returned
}

// New shares that come to the holders of another security, with this much of its cost.
pub data SpinOff { parent: Place, child: Place, shares: Shares, cost: Money }
  where parent != child, parent.account == child.account, shares > 0, cost > 0

// True if the parent's lots were divided, and their new lots joined what was in the new place.
pub spec fn SpinOff.is_made(self, before: Ledger, after: Ledger) -> Bool {
  had = before.lots_at(@parent)
  any spun: [Lot] {
    are_divided(had, after.lots_at(@parent), spun)
      and are_spun_off(spun, had, @shares, @cost)
      and is_permutation(after.lots_at(@child), before.lots_at(@child) + spun)
  }
}

pub fn Ledger.can_spin_off(self, spin_off: SpinOff) -> Bool {
  spec had = @lots_at(spin_off.parent)
  claim result
    == (shares_in(had) > 0
      and cost_of(had) >= spin_off.cost.units
      and every lot in had { lot.purchase.is_cost_known })

  @holdings.get(spin_off.parent) is some(held) and held.can_spin_off(spin_off.cost)
}

pub fn Ledger.spin_off(edit self, spin_off: SpinOff) {
  proved require @can_spin_off(spin_off)
  claim if succeeds { spin_off.is_made(old self, self) }
  claim identical(@books, old @books)

  // It's only refused if more than nine billion shares would be in one place.
  claim if fails {
    (old self).shares_at(spin_off.child).units + spin_off.shares.units > sure_to_fit
  }

  claim @changes_only([spin_off.parent, spin_off.child], old self)

  // This works on copies, so that a failure loses nothing.
  var parent = copy @holdings[spin_off.parent]
  var child = copy @holdings.get(spin_off.child) else Holding()
  spun = parent.spin_off(spin_off.shares, spin_off.cost)
  child.add_all(spun.lots)
  @holdings[spin_off.parent] = parent
  @holdings[spin_off.child] = child
}

// Shares that leave one place and arrive in another, perhaps as a different number of shares.
pub data Move { from: Place, to: Place, sent: Shares, received: Shares }
  where sent > 0, received > 0

// How many of the shares sent weren't there, and the cost of those that were.
pub data Moved { missing: Shares, cost: Money, is_cost_known: Bool = true }

// The lots of a move: those that left, those that stayed behind, and those that arrived.
spec data MovedLots { left: [Lot], stayed: [Lot], arrived: [Lot] }

// True if the oldest shares left, and each lot arrived with its own date and cost.
spec fn MovedLots.carries(self, move: Move, had: [Lot]) -> Bool {
  are_oldest(@left, had)
    and are_newest(@stayed, had)
    and shares_in(@left) == min(move.sent.units, shares_in(had))
    and shares_in(@left) + shares_in(@stayed) == shares_in(had)
    and cost_of(@left) + cost_of(@stayed) == cost_of(had)
    and are_scaled(@arrived, @left, move.received.units, move.sent.units)
    and (move.sent != move.received or @arrived == @left)
    and (shares_in(@left) < move.sent.units or shares_in(@arrived) == move.received.units)
}

// True if the arrivals joined what was in the new place, and the old one has only what stayed.
spec fn MovedLots.leads(self, move: Move, before: Ledger, after: Ledger) -> Bool {
  if move.from == move.to {
    is_permutation(after.lots_at(move.to), @stayed + @arrived)
  } else {
    after.lots_at(move.from) == @stayed
      and is_permutation(after.lots_at(move.to), before.lots_at(move.to) + @arrived)
  }
}

// True if the move turns one ledger into the other, and the shares that it moves have this cost.
pub spec fn Move.is_made(self, before: Ledger, after: Ledger, cost: Money) -> Bool {
  any lots: MovedLots {
    lots.carries(self, before.lots_at(@from))
      and lots.leads(self, before, after)
      and cost_of(lots.arrived) == cost.units
  }
}

// The cents that a move of shares with this cost brings to an account, less what it takes away.
spec fn Move.brings(self, account: Text, cost: Money) -> Int {
  totals.brought(account, @from.account, @to.account, cost)
}

// Puts the oldest shares in transit, or all that there are if that's fewer.
pub fn Ledger.send(edit self, place: Place, wanted: Shares) {
  require not place.is_in_transit
  spec had = (old self).lots_at(place)
  spec waiting = (old self).lots_at(place.in_transit())
  claim are_newest(@lots_at(place), had)
  claim shares_in(@lots_at(place)) == max(shares_in(had) - wanted.units, 0)

  // Just the shares and the cost that left are added, and no purchase is invented.
  claim shares_in(@lots_at(place.in_transit()))
    == shares_in(waiting) + min(wanted.units, shares_in(had))
  claim cost_of(@lots_at(place.in_transit()))
    == cost_of(waiting) + cost_of(had) - cost_of(@lots_at(place))
  claim every lot in @lots_at(place.in_transit()) {
    any earlier in waiting + had { earlier.purchase == lot.purchase }
  }

  claim identical(@books, old @books)
  claim @changes_only([place, place.in_transit()], old self)

  edit held = @holdings.get(place) else return
  taken = held.take_oldest(wanted)
  @holdings.get_or_insert(place.in_transit(), Holding()).rejoin(taken.lots)
}

// Moves the oldest shares with their dates and costs. Nothing arrives in place of missing ones.
pub fn Ledger.move(edit self, move: Move) -> Moved {
  claim if succeeds {
    result.missing == max(move.sent - (old self).shares_at(move.from), 0)
  }

  claim @books.whole == old @books.whole

  claim if succeeds { move.is_made(old self, self, result.cost) }

  // The cost paid goes with the shares, and no account counts them as sold.
  claim if succeeds {
    every account: Text {
      brought = move.brings(account, result.cost)
      @books.gain(old @books, account) == Gain { paid: brought, transferred: brought }
    }
  }

  // It's only refused if more than nine billion shares would be in one place.
  claim if fails {
    (old self).shares_at(move.to).units + move.received.units > sure_to_fit
  }

  // No purchase is invented or given another date on the way.
  claim every lot in @lots_at(move.to) {
    any earlier in (old self).lots_at(move.from) + (old self).lots_at(move.to) {
      earlier.purchase == lot.purchase
    }
  }

  claim if fails { identical(self, old self) }
  claim @changes_only([move.from, move.to], old self)

  // This works on copies, so that a failure loses nothing.
  var source = copy @holdings.get(move.from) else {
    spec lots = MovedLots { left: [], stayed: [], arrived: [] }
    prove lots.carries(move, []) and lots.leads(move, self, self)
    return Moved { missing: move.sent, cost: 0 }
  }

  var moved = source.take_oldest(move.sent)
  spec left = moved.lots
  missing = move.sent - moved.shares
  ratio = Ratio { after: move.received.units, before: move.sent.units }
  moved.split(ratio, min(moved.step(), amounts.step_of(move.received)))
  spec lots = MovedLots { left, stayed: source.lots, arrived: moved.lots }
  prove move.sent != move.received or lots.arrived == lots.left
  prove missing > 0 or moved.shares == move.received
  prove moved.shares <= move.received
  prove source.shares <= (old self).shares_at(move.from)
  prove lots.carries(move, (old self).lots_at(move.from))
  var target = if move.to == move.from {
    source
  } else {
    copy @holdings.get(move.to) else Holding()
  }

  target.add_all(moved.lots)
  @holdings[move.from] = source
  @holdings[move.to] = target
  cost = moved.cost()
  is_cost_known = moved.is_cost_known()
  prove every account: Text {
    cost_in(@holdings, account) == cost_in(old @holdings, account) + move.brings(account, cost)
  }

  @books.transfer(move.from.account, move.to.account, cost, is_cost_known)
  prove lots.leads(move, old self, self)
  Moved { missing, cost, is_cost_known }
}
