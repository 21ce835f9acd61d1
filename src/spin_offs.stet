// QIF has no record for a spin-off. It's written as a return of capital from the parent, and a
// purchase of the new security for the same amount, in the same account and on the same day.
import ./amounts { Money }
import ./entries { Entry }
import ./holding { Lot }
import ./ledger { SpinOff }

// Cash that's swept into a money fund buys shares at exactly 1.00 each.
fn is_sweep(lot: Lot) -> Bool { i128(lot.cost.units) * 10_000_000 == lot.shares.units }

// What a return or a purchase is looked up by.
data Key { is_return: Bool, account: Text, amount: Money }

fn key_of(entry: Entry) -> Key? {
  account = entry.place.account
  match entry.action {
    :return_capital(amount) => Key { is_return: true, account, amount }
    :buy(lot) if lot.purchase.origin is :bought and not is_sweep(lot) => Key {
      is_return: false,
      account,
      amount: lot.cost,
    }
    :buy(_) | :sell(_) | :split(_) | :arrive(_) | :leave(_) => none
  }
}

// The position in its day of the only record that matches one, if there's just one.
pub type Match = nothing | only(Size) | several

// The positions of a day's returns and purchases, by their key and then by their security. So a
// search ends within three steps, however many records are alike.
pub type Candidates { groups: Map<Key, Map<Text, List<Size>>> }

pub fn Candidates.new(day: [Entry]) -> Candidates {
  var groups = Map<Key, Map<Text, List<Size>>>()
  for at, entry in day {
    key = key_of(entry) else continue
    groups.get_or_insert(key, Map()).get_or_insert(entry.place.security, []).push(at)
  }

  Candidates { groups }
}

// Finds the purchases that a return matches, or the returns that a purchase does.
fn Candidates.search(self, entry: Entry) -> Match {
  key = key_of(entry) else return :nothing
  alike = @groups.get(Key { ..key, is_return: not key.is_return }) else return :nothing
  var found = Match.nothing
  for security, positions in alike {
    if security == entry.place.security { continue }
    if found is not :nothing or positions.size > 1 { return :several }
    found = :only(positions[0])
  }

  found
}

// A return only has its purchase to itself if that matches no other return.
pub fn Candidates.match_of(self, returned: Entry, day: [Entry]) -> Match {
  found = @search(returned)
  if found is :only(at) and @search(day[at]) is :several { :several } else { found }
}

// The spin-off that a return and its matching purchase would be.
pub fn of(returned: Entry, purchase: Entry) -> SpinOff {
  :buy(lot) = purchase.action else panic("a return only matches a purchase")
  SpinOff { parent: returned.place, child: purchase.place, shares: lot.shares, cost: lot.cost }
}
