fn lot(year: Int, shares: Shares, cost: Money) -> Lot {
  date = time.Date.of(year, 1, 1) else panic("that's a date")
  Lot {
    purchase: Purchase { line: year, date, origin: :bought, is_cost_known: true },
    shares,
    cost,
  }
}

fn holding_of(lots: [Lot]) -> Holding {
  var holding = Holding()
  for item in lots { holding.add(item) }
  holding
}

test "a sale takes the oldest shares, whatever order they were added in" {
  var holding = holding_of([lot(1999, 50, 900), lot(1995, 100, 1000), lot(2004, 10, 70)])
  taken = holding.take_oldest(120)
  expect taken.lots == [lot(1995, 100, 1000), lot(1999, 20, 360)]
  expect holding.lots == [lot(1999, 30, 540), lot(2004, 10, 70)]
}

test "no cent is lost when a lot is sold in thirds" {
  var holding = holding_of([lot(1995, 3, 100)])
  expect holding.take_oldest(1).cost() == 33.33
  expect holding.take_oldest(1).cost() == 33.34
  expect holding.take_oldest(1).cost() == 33.33
  expect holding.lots.is_empty()
}

test "a sale of too many takes only what there is" {
  var holding = holding_of([lot(1995, 100, 1000)])
  expect holding.take_oldest(150).lots == [lot(1995, 100, 1000)]
  expect holding.take_oldest(1).lots.is_empty()
}

test "too many shares to count are refused" {
  var holding = holding_of([lot(1995, 9_000_000_000, 1)])
  expect holding.add(lot(1996, 9_000_000_000, 1)) fails TooLarge {}
}
