// The shares of one security in one account, purchase by purchase.
import time
import ./amounts { Money, Ratio, Shares, Step, TooLarge }

pub table Origin | label: Str {
  bought         | "bought"
  reinvested     | "reinvested"
  added          | "added"
  spun_off       | "spun off"
}

// The record that a lot came from, or that its parent did. Nothing that happens later changes it.
pub data Purchase { line: Int, date: time.Date, origin: Origin, is_cost_known: Bool }

// What's left of a purchase.
pub data Lot { purchase: Purchase, shares: Shares, cost: Money }

pub spec fn shares_in(lots: [Lot]) -> Int { lots.sum(lot => lot.shares.units) }
pub spec fn cost_of(lots: [Lot]) -> Int { lots.sum(lot => lot.cost.units) }

pub type Holding { pub readonly lots: List<Lot> = [], pub readonly shares: Shares = 0 }
  claim @shares.units == shares_in(@lots)
  // The lots are in order, oldest first.
  claim every i in 0..@lots.size {
    every j in i..@lots.size { @lots[i].purchase.date <= @lots[j].purchase.date }
  }

pub fn Holding.new() -> Holding { Holding {} }

pub fn Holding.cost(self) -> Money {
  claim result.units == cost_of(@lots)

  @lots.sum(lot => lot.cost)
}

pub fn Holding.is_cost_known(self) -> Bool { @lots.all(lot => lot.purchase.is_cost_known) }

// A new lot goes after all those that were bought on its day or earlier.
pub spec fn with_lot(lots: [Lot], lot: Lot) -> [Lot] {
  at = lots.count(other => other.purchase.date <= lot.purchase.date)
  lots[..at] + [lot] + lots[at..]
}

pub fn Holding.add(edit self, lot: Lot) {
  claim fails == (old @shares.units + lot.shares.units > Int.max_value())
  claim if fails { self == old self }
  claim if succeeds { @lots == with_lot(old @lots, lot) }
  claim if succeeds { is_permutation(@lots, old @lots + [lot]) }
  claim if succeeds { cost_of(@lots) == cost_of(old @lots) + lot.cost.units }

  @shares = @shares.checked_add(lot.shares) else fail TooLarge {}
  var at = @lots.size
  while at > 0 and @lots[at - 1].purchase.date > lot.purchase.date { at -= 1 }
  @lots.insert(at, lot)
}

pub fn Holding.add_all(edit self, lots: [Lot]) {
  claim if fails { old @shares.units + shares_in(lots) > Int.max_value() }
  claim if succeeds { is_permutation(@lots, old @lots + lots) }
  claim if succeeds { cost_of(@lots) == cost_of(old @lots) + cost_of(lots) }

  var shares = @shares
  for lot in lots {
    shares = shares.checked_add(lot.shares) else fail TooLarge {}
  }

  // The sort is stable, so a new lot goes after those of its day that were already here.
  @shares = shares
  @lots.extend(lots)
  @lots.sort_by(lot => lot.purchase.date)
}

// Adds lots that were taken out of a holding after these were. If one was cut in two between
// them, its pieces become one lot again.
pub fn Holding.rejoin(edit self, lots: [Lot]) {
  require i128(@shares.units) + lots.sum(lot => i128(lot.shares.units)) <= Int.max_value()
  claim @shares.units == old @shares.units + shares_in(lots)
  claim cost_of(@lots) == cost_of(old @lots) + cost_of(lots)
  claim every lot in @lots {
    any earlier in old @lots + lots { earlier.purchase == lot.purchase }
  }

  for at, lot in lots {
    is_first_of_purchase = at == 0 or lots[at - 1].purchase != lot.purchase
    later = @lots.partition_point(other => other.purchase.date <= lot.purchase.date)
    if is_first_of_purchase and later > 0 and @lots[later - 1].purchase == lot.purchase {
      edit piece = @lots[later - 1]
      piece.shares += lot.shares
      piece.cost += lot.cost
      @shares += lot.shares
    } else {
      @add(lot) catch _ { never }
    }
  }
}

// True if `part` is the lot itself, or some of its shares with their part of its cost, to the
// nearest cent.
pub spec fn is_part_of(part: Lot, lot: Lot) -> Bool {
  error = part.cost.units * lot.shares.units - lot.cost.units * part.shares.units
  part == lot
    or (part.purchase == lot.purchase
      and 0 < part.shares < lot.shares
      and 2 * error.abs() <= lot.shares.units)
}

// True if `some_lots` are the oldest of the lots, of which only the last may be a part.
pub spec fn are_oldest(some_lots: [Lot], lots: [Lot]) -> Bool {
  some_lots.size <= lots.size and every i, lot in some_lots {
    if i + 1 == some_lots.size { is_part_of(lot, lots[i]) } else { lot == lots[i] }
  }
}

// True if `some_lots` are the newest of the lots, of which only the first may be a part.
pub spec fn are_newest(some_lots: [Lot], lots: [Lot]) -> Bool {
  gone = lots.size - some_lots.size
  gone >= 0 and every i, lot in some_lots {
    if i == 0 { is_part_of(lot, lots[gone]) } else { lot == lots[gone + i] }
  }
}

// Takes `wanted` shares out of a larger lot, with their part of its cost to the nearest cent.
fn Lot.take_part(edit self, wanted: Shares) -> Lot {
  require wanted < @shares
  claim result.shares == wanted and @shares == old @shares - wanted
  claim result.cost + @cost == old @cost
  claim result.purchase == old @purchase and @purchase == old @purchase
  claim 2 * (result.cost.units * old @shares.units - old @cost.units * wanted.units).abs()
    <= old @shares.units
  claim if wanted > 0 { is_part_of(result, old self) and is_part_of(self, old self) }

  cost = @cost.mul_div(wanted.units, @shares.units, :half_up) else never
  @shares -= wanted
  @cost -= cost
  Lot { purchase: @purchase, shares: wanted, cost }
}

// Takes out the oldest `wanted` shares, or all that there are if that's fewer.
pub fn Holding.take_oldest(edit self, wanted: Shares) -> Holding {
  claim result.shares == min(wanted, old @shares) and @shares == old @shares - result.shares
  claim cost_of(result.lots) + cost_of(@lots) == cost_of(old @lots)

  // No share is taken while an older one stays.
  claim every gone in result.lots {
    every kept in @lots { gone.purchase.date <= kept.purchase.date }
  }

  // No purchase is invented on either side, and a part of one has its part of the cost.
  claim are_oldest(result.lots, old @lots) and are_newest(@lots, old @lots)

  var whole_lots = 0, left: Shares = wanted
  while whole_lots < @lots.size and @lots[whole_lots].shares <= left {
    invariant left.units == wanted.units - shares_in(@lots[..whole_lots])

    left -= @lots[whole_lots].shares
    whole_lots += 1
  }

  var taken = copy @lots[..whole_lots]
  @lots.remove_range(0, whole_lots)
  if left > 0 and not @lots.is_empty() { taken.push(@lots[0].take_part(left)) }
  shares = min(wanted, @shares)
  @shares -= shares
  Holding { lots: taken, shares }
}

// The finest step that any lot is counted in.
pub fn Holding.step(self) -> Step {
  if @lots.all(lot => amounts.step_of(lot.shares) == 1000) { 1000 } else { 1 }
}

// True if each lot is the one that it was, at the same cost, with its shares multiplied by the
// ratio. They may be rounded, but by less than a millionth of a share.
pub spec fn are_scaled(lots: [Lot], had: [Lot], after: Int, before: Int) -> Bool {
  lots.size == had.size and every i, lot in lots {
    lot.purchase == had[i].purchase
      and lot.cost == had[i].cost
      and (lot.shares.units * before - had[i].shares.units * after).abs() < 1000 * before
  }
}

// Multiplies the shares by the ratio. It rounds the running total and not each lot, so that the
// errors of many small lots can't add up.
pub fn Holding.split(edit self, ratio: Ratio, step: Step) {
  claim if fails {
    old @shares.units * ratio.after > amounts.sure_to_fit * ratio.before
  }

  claim if fails { self == old self }
  claim if succeeds {
    @shares.units == amounts.steps_in(old @shares.units, ratio, step) * step
  }

  // Every lot keeps its date and its cost.
  claim @lots.size == old @lots.size
  claim every i, lot in @lots {
    lot.purchase == (old @lots)[i].purchase and lot.cost == (old @lots)[i].cost
  }

  claim cost_of(@lots) == cost_of(old @lots)
  claim if succeeds { are_scaled(@lots, old @lots, ratio.after, ratio.before) }

  // Nothing is rounded if the ratio is one for one.
  spec is_even = ratio.after == ratio.before
    and every lot in old @lots { lot.shares.units % step == 0 }
  claim if is_even { @lots == old @lots }

  var lots = List<Lot>(), before: Shares = 0, after: Shares = 0
  for at, lot in @lots {
    invariant before.units == shares_in(@lots[..at]) and after.units == shares_in(lots)
    invariant after.units == amounts.steps_in(before.units, ratio, step) * step
    invariant lots.size == at and cost_of(lots) == cost_of(@lots[..at])
    invariant are_scaled(lots, @lots[..at], ratio.after, ratio.before)
    invariant if is_even { lots == @lots[..at] and before.units % step == 0 }

    before += lot.shares
    total = ratio.apply(before, step)
    lots.push(Lot { ..lot, shares: total - after })
    after = total
  }

  self = Holding { lots, shares: after }
}

// How much of a return of capital came off the cost, and how much found no cost to lower.
pub data Returned { lowered: Money, over: Money }

// One lot's part of a return of capital, in cents.
spec fn part_returned(amount: Money, lots: [Lot], at: Int) -> Int {
  amounts.part_at(amount.units, lots.map(lot => lot.shares.units), at)
}

// True if the lot has the shares and the date of the one that was at this position, and has lost
// its part of the amount, as far as zero.
spec fn is_lowered(lot: Lot, had: [Lot], at: Int, amount: Money) -> Bool {
  was = had.get(at) else return false
  part = if was.purchase.is_cost_known { part_returned(amount, had, at) } else { 0 }
  lot.purchase == was.purchase
    and lot.shares == was.shares
    and lot.cost.units == max(was.cost.units - part, 0)
}

pub spec fn are_lowered(lots: [Lot], had: [Lot], amount: Money) -> Bool {
  lots.size == had.size and every i, lot in lots { is_lowered(lot, had, i, amount) }
}

// How much of the amount finds no cost to lower. A lot of unknown cost has no part in that.
pub spec fn cents_over(amount: Money, lots: [Lot]) -> Int {
  if shares_in(lots) == 0 { return amount.units }
  range_list(0, lots.size).sum(i => over_at(amount, lots, i))
}

spec fn over_at(amount: Money, lots: [Lot], at: Int) -> Int {
  lot = lots.get(at) else return 0
  if lot.purchase.is_cost_known {
    max(part_returned(amount, lots, at) - lot.cost.units, 0)
  } else {
    0
  }
}

// Divides the amount among the lots by their shares. What one lot can't take goes to no other.
pub fn Holding.return_capital(edit self, amount: Money) -> Returned {
  claim are_lowered(@lots, old @lots, amount) and @shares == old @shares
  claim cost_of(@lots) + result.lowered.units == cost_of(old @lots)
  claim result.over.units == cents_over(amount, old @lots)

  // No cost is raised, and no cent goes missing unless it's for a lot whose cost is unknown.
  claim every i, lot in @lots { 0 <= lot.cost <= (old @lots)[i].cost }
  claim result.lowered + result.over <= amount
  claim if @shares == 0 or @is_cost_known() { result.lowered + result.over == amount }

  if @shares == 0 { return Returned { lowered: 0, over: amount } }
  parts = amounts.divide(amount, @lots.map(lot => lot.shares.units))
  var lowered: Money = 0, over: Money = 0
  for at, part in parts {
    invariant @lots.size == parts.size and shares_in(@lots) == @shares.units

    // The lots before this one are done, and the rest are as they were.
    invariant every i, lot in @lots {
      if i < at { is_lowered(lot, old @lots, i, amount) } else { lot == (old @lots)[i] }
    }

    invariant cost_of(@lots) + lowered.units == cost_of(old @lots)
    invariant over.units == range_list(0, at).sum(i => over_at(amount, old @lots, i))
    invariant lowered.units + over.units <= parts[..at].sum(done => done.units)
    invariant if (old self).is_cost_known() {
      lowered.units + over.units == parts[..at].sum(done => done.units)
    }

    edit lot = @lots[at]
    if not lot.purchase.is_cost_known { continue }
    taken = min(part, lot.cost)
    lot.cost -= taken
    lowered += taken
    over += part - taken
  }

  Returned { lowered, over }
}

// True if there are shares to spin off from, and they're known to have cost at least the amount.
pub fn Holding.can_spin_off(self, amount: Money) -> Bool {
  @shares > 0 and @is_cost_known() and @cost() >= amount
}

// True if each old lot and its new lot have its date and line, and together cost what it did.
pub spec fn are_divided(had: [Lot], kept: [Lot], spun: [Lot]) -> Bool {
  kept.size == had.size and spun.size == had.size and every i, lot in had {
    kept[i].purchase == lot.purchase
      and kept[i].shares == lot.shares
      and spun[i].purchase == Purchase { ..lot.purchase, origin: :spun_off }
      and kept[i].cost.units + spun[i].cost.units == lot.cost.units
  }
}

// True if the new lots have the shares, divided by the old lots' shares to within a millionth of
// one, and the amount, divided by their costs.
pub spec fn are_spun_off(spun: [Lot], had: [Lot], shares: Shares, amount: Money) -> Bool {
  spun.size == had.size
    and shares_in(spun) == shares.units
    and cost_of(spun) == amount.units
    and every i, lot in spun {
      lot.cost.units == amounts.part_at(amount.units, had.map(parent => parent.cost.units), i)
        and (lot.shares.units * shares_in(had) - had[i].shares.units * shares.units).abs()
          < 1000 * shares_in(had)
    }
}

// Moves the amount out of the lots' costs, into a new lot for each of them.
pub fn Holding.spin_off(edit self, shares: Shares, amount: Money) -> Holding {
  proved require shares > 0 and amount > 0 and @can_spin_off(amount)
  claim if fails { shares.units > amounts.sure_to_fit }
  claim if succeeds { are_divided(old @lots, @lots, result.lots) }
  claim if succeeds { are_spun_off(result.lots, old @lots, shares, amount) }
  claim if succeeds { cost_of(@lots) + amount.units == cost_of(old @lots) }

  var scaled = copy self
  scaled.split(
    Ratio { after: shares.units, before: @shares.units },
    min(@step(), amounts.step_of(shares)),
  )
  parts = amounts.divide(amount, @lots.map(lot => lot.cost.units))
  var spun = List<Lot>()
  for at, cost in parts {
    invariant @lots.size == parts.size and shares_in(@lots) == @shares.units and spun.size == at
    invariant every i, lot in @lots {
      was = (old @lots)[i]
      lot.purchase == was.purchase
        and lot.shares == was.shares
        and lot.cost.units == was.cost.units - if i < at { parts[i].units } else { 0 }
    }

    invariant every i, lot in spun {
      lot.purchase == Purchase { ..(old @lots)[i].purchase, origin: :spun_off }
        and lot.shares == scaled.lots[i].shares
        and lot.cost == parts[i]
    }

    invariant shares_in(spun) == shares_in(scaled.lots[..at])
    invariant cost_of(spun) == parts[..at].sum(part => part.units)
    invariant cost_of(@lots) + cost_of(spun) == cost_of(old @lots)

    edit lot = @lots[at]
    lot.cost -= cost
    purchase = Purchase { ..lot.purchase, origin: :spun_off }
    spun.push(Lot { purchase, shares: scaled.lots[at].shares, cost })
  }

  Holding { lots: spun, shares }
}
