import ./samples { lot, lot_of_unknown_cost, spun_off_lot }

fn place(security: Str) -> Place { Place { account: "", security } }

fn with_two_purchases() -> Ledger {
  var ledger = Ledger()
  ledger.buy(place("A"), lot(1995, 100, 1000))
  ledger.buy(place("A"), lot(1999, 50, 900))
  ledger
}

test "of two purchases on one day, the first is sold first" {
  var ledger = Ledger()
  ledger.buy(place("A"), lot(1995, 10, 100))
  ledger.buy(place("A"), lot(1995, 10, 300))
  expect ledger.sell(place("A"), 10) == 0
  expect ledger.holdings[place("A")].lots == [lot(1995, 10, 300)]
}

test "a sale after a split takes its part of the cost" {
  var ledger = with_two_purchases()
  ledger.split(place("A"), Ratio { after: 2, before: 1 })
  expect ledger.sell(place("A"), 210) == 0
  expect ledger.totals() == Totals { paid: 1900, sold: 1090 } and ledger.remaining() == 810
}

test "a sale of too many reports the rest, and owes nothing to a later purchase" {
  var ledger = with_two_purchases()
  expect ledger.sell(place("A"), 160) == 10
  expect ledger.sell(place("B"), 5) == 5
  ledger.buy(place("A"), lot(2001, 7, 70))
  expect ledger.holdings[place("A")].lots == [lot(2001, 7, 70)]
}

test "moved lots take their turn by the day they were bought" {
  var ledger = with_two_purchases()
  ledger.buy(place("B"), lot(1997, 1, 30))
  expect ledger.move(Move { from: place("A"), to: place("B"), sent: 150, received: 75 })
    == Moved { missing: 0, cost: 1900 }
  expect ledger.holdings[place("A")].lots.is_empty()
  expect ledger.holdings[place("B")].lots
    == [lot(1995, 50, 1000), lot(1997, 1, 30), lot(1999, 25, 900)]
}

test "only the shares that were there arrive" {
  var ledger = with_two_purchases()
  expect ledger.move(Move { from: place("A"), to: place("B"), sent: 200, received: 400 }).missing
    == 50
  expect ledger.shares_at(place("B")) == 300
}

test "shares can come back to the place they left" {
  var ledger = with_two_purchases()
  expect ledger.move(Move { from: place("A"), to: place("A"), sent: 150, received: 15 }).missing
    == 0
  expect ledger.holdings[place("A")].lots == [lot(1995, 10, 1000), lot(1999, 5, 900)]
}

test "a part of a holding moves oldest first, with its part of the cost" {
  var ledger = with_two_purchases()
  expect ledger.move(Move { from: place("A"), to: place("B"), sent: 110, received: 110 })
    == Moved { missing: 0, cost: 1180 }
  expect ledger.holdings[place("A")].lots == [lot(1999, 40, 720)]
  expect ledger.holdings[place("B")].lots == [lot(1995, 100, 1000), lot(1999, 10, 180)]
}

test "nothing comes of a move or a split in a place that never held shares" {
  var ledger = with_two_purchases()
  expect ledger.move(Move { from: place("B"), to: place("A"), sent: 5, received: 5 })
    == Moved { missing: 5, cost: 0 }
  ledger.split(place("B"), Ratio { after: 2, before: 1 })
  expect ledger == with_two_purchases()
}

test "what a return of capital takes off counts as sold" {
  var ledger = with_two_purchases()
  expect ledger.return_capital(place("A"), 1800) == Returned { lowered: 1600, over: 200 }
  expect ledger.return_capital(place("B"), 45) == Returned { lowered: 0, over: 45 }
  expect ledger.sell(place("A"), 125) == 0
  expect ledger.totals() == Totals { paid: 1900, sold: 1750, returned: 1600 }
  expect ledger.remaining() == 150
}

test "spun-off lots take their places by date, and change no total" {
  var ledger = with_two_purchases()
  ledger.buy(place("B"), lot(1995, 1, 30))
  ledger.buy(place("B"), lot(2001, 1, 70))
  ledger.spin_off(SpinOff { parent: place("A"), child: place("B"), shares: 15, cost: 190 })
  expect ledger.holdings[place("A")].lots == [lot(1995, 100, 900), lot(1999, 50, 810)]
  expect ledger.holdings[place("B")].lots
    == [lot(1995, 1, 30), spun_off_lot(1995, 10, 100), spun_off_lot(1999, 5, 90), lot(2001, 1, 70)]
  expect ledger.totals() == Totals { paid: 2000 } and ledger.remaining() == 2000
}

fn in_ira(security: Str) -> Place { Place { account: "IRA", security } }

test "each account has its own totals" {
  var ledger = with_two_purchases()
  ledger.buy(in_ira("A"), lot(1996, 10, 500))
  ledger.buy(in_ira("B"), lot_of_unknown_cost(1997, 10))
  expect ledger.return_capital(in_ira("A"), 45).over == 0
  expect ledger.sell(place("A"), 110) == 0
  ledger.spin_off(SpinOff { parent: in_ira("A"), child: in_ira("C"), shares: 1, cost: 55 })
  expect ledger.move(Move { from: in_ira("C"), to: in_ira("D"), sent: 1, received: 2 }).cost == 55
  expect ledger.totals_in("") == Totals { paid: 1900, sold: 1180 }
  expect ledger.totals_in("IRA")
    == Totals { paid: 500, sold: 45, returned: 45, has_unknown_cost: true }
  expect ledger.totals_in("Roth") == Totals {}
  expect ["", "IRA", "Roth"].map(account => ledger.remaining_in(account)) == [720, 455, 0]
}

test "a transfer takes its cost paid to the other account, and brings it back" {
  var ledger = with_two_purchases()
  _ = ledger.move(Move { from: place("A"), to: in_ira("A"), sent: 110, received: 110 })
  expect ledger.totals_in("") == Totals { paid: 720, transferred: -1180 }
  expect ledger.totals_in("IRA") == Totals { paid: 1180, transferred: 1180 }
  _ = ledger.move(Move { from: in_ira("A"), to: place("A"), sent: 110, received: 110 })
  expect ledger.totals_in("") == Totals { paid: 1900 } and ledger.totals_in("IRA") == Totals {}
}

test "an unknown cost only reaches another account with its own lot" {
  var ledger = with_two_purchases()
  ledger.buy(place("A"), lot_of_unknown_cost(2001, 10))
  _ = ledger.move(Move { from: place("A"), to: in_ira("A"), sent: 150, received: 150 })
  expect not ledger.totals_in("IRA").has_unknown_cost
  _ = ledger.move(Move { from: place("A"), to: in_ira("A"), sent: 10, received: 10 })
  expect ledger.totals_in("IRA").has_unknown_cost and ledger.totals_in("").has_unknown_cost
}

test "the largest cost can be transferred back and forth" {
  var ledger = Ledger()
  ledger.buy(place("A"), lot(1995, 1, 90_000_000_000_000_000))
  for _ in 0..3 {
    _ = ledger.move(Move { from: place("A"), to: in_ira("A"), sent: 1, received: 1 })
    _ = ledger.move(Move { from: in_ira("A"), to: place("A"), sent: 1, received: 1 })
  }

  expect ledger.totals_in("") == Totals { paid: 90_000_000_000_000_000 }
}
