import ./samples { lot, lot_of_unknown_cost, spun_off_lot }

fn holding_of(lots: [Lot]) -> Holding {
  var holding = Holding()
  for item in lots { holding.add(item) }
  holding
}

test "a sale takes the oldest shares, whatever order they were added in" {
  var holding = holding_of([lot(1999, 50, 900), lot(1995, 100, 1000), lot(2004, 10, 70)])
  taken = holding.take_oldest(120)
  expect taken.lots == [lot(1995, 100, 1000), lot(1999, 20, 360)]
  expect holding.lots == [lot(1999, 30, 540), lot(2004, 10, 70)]
}

test "no cent is lost when a lot is sold in thirds" {
  var holding = holding_of([lot(1995, 3, 100)])
  expect holding.take_oldest(1).cost() == 33.33
  expect holding.take_oldest(1).cost() == 33.34
  expect holding.take_oldest(1).cost() == 33.33
  expect holding.lots.is_empty()
}

test "a sale of too many takes only what there is" {
  var holding = holding_of([lot(1995, 100, 1000)])
  expect holding.take_oldest(150).lots == [lot(1995, 100, 1000)]
  expect holding.take_oldest(1).lots.is_empty()
}

test "too many shares to count are refused" {
  var holding = holding_of([lot(1995, 9_000_000_000, 1)])
  expect holding.add(lot(1996, 9_000_000_000, 1)) fails TooLarge {}
}

test "a split changes each lot's shares and not its cost" {
  var holding = holding_of([lot(1995, 100, 1000), lot(1999, 5, 90)])
  holding.split(Ratio { after: 3, before: 2 }, holding.step())
  expect holding.lots == [lot(1995, 150, 1000), lot(1999, 7.5, 90)]
}

test "a reverse split's thirds still add up" {
  var holding = holding_of([lot(1995, 100, 1), lot(1996, 100, 2), lot(1997, 100, 3)])
  holding.split(Ratio { after: 1, before: 3 }, holding.step())
  expect holding.lots == [lot(1995, 33.333333, 1), lot(1996, 33.333334, 2), lot(1997, 33.333333, 3)]
}

test "a split keeps all nine places of a finely counted holding" {
  var holding = holding_of([lot(1995, 0.123456789, 1)])
  holding.split(Ratio { after: 2, before: 1 }, holding.step())
  expect holding.shares == 0.246913578
}

test "a return of capital is divided by shares, and not by cost" {
  var holding = holding_of([lot(1990, 100, 1000), lot(1993, 100, 2000), lot(1995, 100, 3000)])
  expect holding.return_capital(100) == Returned { lowered: 100, over: 0 }
  expect holding.lots == [lot(1990, 100, 966.67), lot(1993, 100, 1966.66), lot(1995, 100, 2966.67)]
}

test "what's over passes to no other lot, and an unknown cost's part isn't counted" {
  unknown = lot_of_unknown_cost(1995, 100)
  var holding = holding_of([lot(1990, 100, 100), lot(1993, 100, 2000), unknown])
  expect holding.return_capital(900) == Returned { lowered: 400, over: 200 }
  expect holding.lots == [lot(1990, 100, 0), lot(1993, 100, 1700), unknown]
}

test "a lot that was rounded to no shares gets no part of a return" {
  var holding = holding_of([lot(1990, 0, 70)])
  expect holding.return_capital(5) == Returned { lowered: 0, over: 5 }
  holding.add(lot(1993, 1, 30))
  expect holding.return_capital(5) == Returned { lowered: 5, over: 0 }
  expect holding.lots == [lot(1990, 0, 70), lot(1993, 1, 25)]
}

test "a spin-off divides its shares by shares, and its cost by costs" {
  var holding = holding_of([lot(1990, 100, 4000), lot(1993, 50, 2900)])
  expect holding.spin_off(48.6126, 1931.31).lots
    == [spun_off_lot(1990, 32.4084, 1119.60), spun_off_lot(1993, 16.2042, 811.71)]
  expect holding.lots == [lot(1990, 100, 2880.40), lot(1993, 50, 2088.29)]
}

test "a spin-off may take all the cost, even from a lot with no shares" {
  var holding = holding_of([lot(1990, 0, 70), lot(1993, 1, 0), lot(1995, 2, 0.01)])
  expect holding.spin_off(0.0000001, 70.01).lots == [
    spun_off_lot(1990, 0, 70),
    spun_off_lot(1993, 0.000000033, 0),
    spun_off_lot(1995, 0.000000067, 0.01),
  ]
  expect holding.lots == [lot(1990, 0, 0), lot(1993, 1, 0), lot(1995, 2, 0)]
}

test "a spin-off needs shares, and a known cost that covers it" {
  expect holding_of([lot(1990, 1, 70)]).can_spin_off(70)
  expect not holding_of([lot(1990, 1, 70)]).can_spin_off(70.01)
  expect not holding_of([lot(1990, 0, 70)]).can_spin_off(5)
  expect not holding_of([lot(1990, 1, 70), lot_of_unknown_cost(1993, 1)]).can_spin_off(5)
}
