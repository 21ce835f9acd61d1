// The totals of what was paid and what was sold, for the whole file and for each account.
import ./amounts { Cents, Money }

// The totals of one account, or of all. Shares that change accounts take their cost paid along.
pub data Totals {
  paid: Money = 0,
  transferred: Cents = 0,  // the part of `paid` that transfers brought in, less what they took out
  sold: Money = 0,  // the cost of the shares that are gone, not what they fetched
  returned: Money = 0,  // the part of `sold` that returns of capital took off
  has_unknown_cost: Bool = false,  // of any lot that was ever there
}

fn Totals.add(edit self, more: Totals) {
  @paid += more.paid
  @transferred += more.transferred
  @sold += more.sold
  @returned += more.returned
  if more.has_unknown_cost { @has_unknown_cost = true }
}

pub type Books { pub readonly whole: Totals = Totals {}, accounts: Map<Text, Totals> = Map() }

pub fn Books.new() -> Books { Books {} }

pub fn Books.of(self, account: Text) -> Totals { @accounts.get(account) else Totals {} }

// What some totals have gained, in cents.
pub spec data Gain { paid: Int = 0, transferred: Int = 0, sold: Int = 0, returned: Int = 0 }

spec fn gain_from(was: Totals, now: Totals) -> Gain {
  Gain {
    paid: now.paid.units - was.paid.units,
    transferred: now.transferred.units - was.transferred.units,
    sold: now.sold.units - was.sold.units,
    returned: now.returned.units - was.returned.units,
  }
}

pub spec fn Books.gain(self, before: Books, account: Text) -> Gain {
  gain_from(before.of(account), @of(account))
}

// True if the account has gained just what the whole file has, by no transfer, and no other account
// has changed.
pub spec fn Books.counts_in(self, before: Books, account: Text) -> Bool {
  @gain(before, account) == Gain { ..gain_from(before.whole, @whole), transferred: 0 }
    and every other: Text { other == account or @of(other) == before.of(other) }
}

// Counts a purchase, a sale or a return of capital, in its account and in the whole file.
pub fn Books.add(edit self, account: Text, more: Totals) {
  proved require more.transferred == 0
  claim gain_from(old @whole, @whole) == gain_from(Totals {}, more)
  claim @counts_in(old self, account)

  @whole.add(more)
  @accounts.get_or_insert(account, Totals {}).add(more)
}

// The cents that a transfer with this cost brings to an account, less what it takes away.
pub spec fn brought(account: Text, from: Text, to: Text, cost: Money) -> Int {
  (if account == to { cost.units } else { 0 }) - (if account == from { cost.units } else { 0 })
}

pub fn Books.transfer(edit self, from: Text, to: Text, cost: Money, is_cost_known: Bool) {
  claim @whole == old @whole
  claim every account: Text {
    cents = brought(account, from, to, cost)
    @gain(old self, account) == Gain { paid: cents, transferred: cents }
  }

  edit giver = @accounts.get_or_insert(from, Totals {})
  giver.paid -= cost
  giver.transferred -= cost
  arrived = Totals { paid: cost, transferred: cost, has_unknown_cost: not is_cost_known }
  @accounts.get_or_insert(to, Totals {}).add(arrived)
}
