// Values that the tests of several modules use.
import time
import ./amounts { Money, Shares }
import ./holding { Lot, Purchase }

pub fn lot(year: Int, shares: Shares, cost: Money) -> Lot {
  date = time.Date.of(year, 1, 1) else panic("that's a date")
  Lot {
    purchase: Purchase { line: year, date, origin: :bought, is_cost_known: true },
    shares,
    cost,
  }
}
