// QIF has no record for a spin-off. It's written as a return of capital from the parent, and a
// purchase of the new security for the same amount, in the same account and on the same day.
import ./amounts { Money }
import ./entries { Entry }
import ./holding { Lot }
import ./ledger { SpinOff }

// True if a return and a purchase match, given that they're on one day.
pub spec fn matches(returned: Entry, purchase: Entry) -> Bool {
  returned.action is :return_capital(amount)
    and purchase.action is :buy(lot)
    and lot.purchase.origin is :bought
    and lot.cost == amount
    and lot.cost.units * 1_000_000_000 != lot.shares.units * 100
    and purchase.place.account == returned.place.account
    and purchase.place.security != returned.place.security
}

// Cash that's swept into a money fund buys shares at exactly 1.00 each.
fn is_sweep(lot: Lot) -> Bool { i128(lot.cost.units) * 10_000_000 == lot.shares.units }

// What a return or a purchase is looked up by.
data Key { is_return: Bool, account: Text, amount: Money }

fn key_of(entry: Entry) -> Key? {
  account = entry.place.account
  match entry.action {
    :return_capital(amount) => Key { is_return: true, account, amount }
    :buy(lot) if lot.purchase.origin is :bought and not is_sweep(lot) => Key {
      is_return: false,
      account,
      amount: lot.cost,
    }
    :buy(_) | :sell(_) | :split(_) | :arrive(_) | :leave(_) => none
  }
}

// The position in its day of the only record that matches one, if there's just one.
pub type Match = nothing | only(Size) | several

// The positions of a day's returns and purchases, by their key and then by their security. So a
// search ends within three steps, however many records are alike.
pub type Candidates { groups: Groups, pub readonly day: [Entry] }
  claim are_groups_of(@groups, @day, @day.size)

type Groups = Map<Key, Map<Text, List<Size>>>

// True if the groups have just the first `count` of the day's entries, each in its own, once.
spec fn are_groups_of(groups: Groups, day: [Entry], count: Int) -> Bool {
  count <= day.size
    and (every at in 0..count {
      if key_of(day[at]) is some(key) {
        groups.get(key) is some(alike)
          and alike.get(day[at].place.security) is some(positions)
          and positions.has(at)
      }
    })
    and every key, alike in groups {
      every security, positions in alike {
        positions.size > 0
          and (positions.size == 1 or positions[0] != positions[1])
          and every at in positions {
            at < count and key_of(day[at]) == key and day[at].place.security == security
          }
      }
    }
}

pub fn Candidates.new(day: [Entry]) -> Candidates {
  claim result.day == day

  var groups: Groups = Map()
  for at, entry in day {
    invariant are_groups_of(groups, day, at)

    key = key_of(entry) else continue
    groups.get_or_insert(key, Map()).get_or_insert(entry.place.security, []).push(at)
  }

  Candidates { groups, day }
}

spec fn go_together(one: Entry, other: Entry) -> Bool { matches(one, other) or matches(other, one) }

// Finds the purchases that a return matches, or the returns that a purchase does.
fn Candidates.search(self, entry: Entry) -> Match {
  claim match result {
    :nothing => every other in @day { not go_together(entry, other) }
    :only(at) => at < @day.size
      and every i, other in @day { go_together(entry, other) == (i == at) }
    :several => any i in 0..@day.size {
      any j in 0..@day.size {
        i != j and go_together(entry, @day[i]) and go_together(entry, @day[j])
      }
    }
  }

  key = key_of(entry) else return :nothing
  alike = @groups.get(Key { ..key, is_return: not key.is_return }) else return :nothing
  var found: Size? = none
  for security, positions in alike {
    invariant if found is some(at) {
      at < @day.size and go_together(entry, @day[at]) and not _rest.has(@day[at].place.security)
    }

    invariant every i, other in @day {
      if go_together(entry, other) and not _rest.has(other.place.security) { found == i }
    }

    if security == entry.place.security { continue }
    if found is not none or positions.size > 1 { return :several }
    found = positions[0]
  }

  if found is some(at) { :only(at) } else { :nothing }
}

// True if the records at these positions match each other, and neither has a second match.
pub spec fn match_alone(day: [Entry], returned: Int, purchase: Int) -> Bool {
  0 <= returned < day.size and 0 <= purchase < day.size and every i, other in day {
    matches(day[returned], other) == (i == purchase)
      and matches(other, day[purchase]) == (i == returned)
  }
}

// A return only has its purchase to itself if that matches no other return.
pub fn Candidates.match_of(self, returned: Size) -> Match {
  require returned < @day.size and @day[returned].action is :return_capital(_)
  claim (result is :nothing) == every other in @day { not matches(@day[returned], other) }
  claim every purchase: Size {
    (result == :only(purchase)) == match_alone(@day, returned, purchase)
  }

  found = @search(@day[returned])
  if found is :only(at) and @search(@day[at]) is :several { :several } else { found }
}

// The spin-off that a return and its matching purchase would be.
pub fn of(returned: Entry, purchase: Entry) -> SpinOff {
  proved require matches(returned, purchase)
  claim result.parent == returned.place and returned.action == :return_capital(result.cost)
  claim result.child == purchase.place
    and purchase.action is :buy(bought)
    and bought.shares == result.shares

  :buy(lot) = purchase.action else never
  SpinOff { parent: returned.place, child: purchase.place, shares: lot.shares, cost: lot.cost }
}
