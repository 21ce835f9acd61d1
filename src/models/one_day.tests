// Checks one day's moves against what really happened. The model does each thing in turn and writes
// it down, so it knows nothing of how records are paired or put in order.
import ../amounts { Shares, shares_text }
import ../history { Choices }
import ../printed
import ../printout
import ../replay
import ../samples { file, money }

data Spot { account: Text, fund: Text }

// A merger's number is too large to be mistaken for any other.
table Kind | factor: Int {
  transfer | 1
  renaming | 1
  merger   | 100
}

type Count = Int where 1 <= it <= 9
type Step = buy(Count) | sell(Count) | send(Count)
type Steps = List<Step> where it.size <= 8

// Each purchase has a price of its own, in cents a share, which a merger divides exactly.
data Parcel { year: Int, shares: Int, price: Int }

type Model {
  parcels: Map<Spot, List<Parcel>> = Map(),
  sent: Map<Spot, List<Parcel>> = Map(),
  records: Map<Text, List<Text>> = Map(),  // by account
  changes: List<Text> = [],
  purchases: Int = 0,
  sold: Int = 0,
}

const this_year = 1999

fn shares_in(parcels: [Parcel]) -> Int { parcels.sum(parcel => parcel.shares) }
fn cost_of(parcels: [Parcel]) -> Int { parcels.sum(parcel => parcel.shares * parcel.price) }
fn Spot.label(self) -> Text { "{@fund} in {@account}" }

fn Spot.after(self, kind: Kind) -> Spot {
  if kind is :transfer {
    Spot { ..self, account: "{@account}x" }
  } else {
    Spot { ..self, fund: "{@fund}x" }
  }
}

fn Model.held(self, spot: Spot) -> List<Parcel> { @parcels.get(spot) else [] }

fn Model.write(edit self, spot: Spot, fields: Str, year: Int = this_year) {
  @records.get_or_insert(spot.account, []).push("D1/25/{year}|Y{spot.fund}|{fields}")
}

fn Model.buy(edit self, spot: Spot, shares: Int, year: Int) {
  @purchases += 1
  parcel = Parcel { year, shares, price: 10_000 * @purchases }
  @parcels[spot] = @held(spot) + [parcel]
  @write(spot, "NBuy|Q{shares}|T{money(cost_of([parcel]))}", year)
}

// It never takes more than there are, so nothing in the file is missing.
fn Model.take_out(edit self, spot: Spot, wanted: Int, action: Str) -> List<Parcel> {
  var taken = List<Parcel>(), kept = List<Parcel>()
  for parcel in @held(spot) {
    gone = min(wanted - shares_in(taken), parcel.shares)
    if gone > 0 { taken.push(Parcel { ..parcel, shares: gone }) }
    if gone < parcel.shares { kept.push(Parcel { ..parcel, shares: parcel.shares - gone }) }
  }

  @parcels[spot] = kept
  if not taken.is_empty() { @write(spot, "N{action}|Q{shares_in(taken)}") }
  taken
}

// The pieces of one purchase travel as one.
fn Model.send(edit self, spot: Spot, wanted: Int) {
  for parcel in @take_out(spot, wanted, "ShrsOut") {
    edit sent = @sent.get_or_insert(spot, [])
    if edit sent.first_where(other => other.price == parcel.price) is some(piece) {
      piece.shares += parcel.shares
    } else {
      sent.push(parcel)
    }
  }
}

fn Model.follow(edit self, spot: Spot, steps: [Step]) {
  for step in steps {
    match step {
      :buy(count) => @buy(spot, count, this_year)
      :sell(count) => @sold += cost_of(@take_out(spot, count, "Sell"))
      :send(count) => @send(spot, count)
    }
  }
}

// Ends a move. A merger's last ShrsOut takes all that's left, so there has to be some.
fn Model.deliver(edit self, from: Spot, kind: Kind) {
  if kind is :merger {
    if @held(from).is_empty() { @buy(from, 1, this_year) }
    @send(from, shares_in(@held(from)))
  }

  to = from.after(kind)
  left = @sent[from]
  arrived = left.map(parcel => Parcel {
    ..parcel,
    shares: parcel.shares * kind.factor,
    price: parcel.price / kind.factor,
  })

  @parcels[to] = (@held(to) + arrived).sorted_by(parcel => parcel.year)
  @write(to, "NShrsIn|Q{shares_in(arrived)}|T{money(cost_of(arrived))}")
  @changes.push(
    "{shares_in(left).with_commas()} {from.label()} became {shares_in(arrived).with_commas()} {to.label()}, at the same cost of {money(cost_of(left))}"
  )
}

fn Model.rows(self) -> List<Text> {
  @parcels.keys().sorted_by(spot => (spot.account, spot.fund)).flat_map(spot => {
    @held(spot).map(parcel => {
      "{spot.label()} {parcel.year}-01-25 {parcel.shares.with_commas()} {money(cost_of([parcel]))}"
    })
  })
}

fn Model.qif(self, is_last_account_first: Bool) -> Text {
  var accounts = @records.keys().sorted()
  if is_last_account_first { accounts.reverse() }
  records = accounts.flat_map(name => ["!Account|N{name}", "!Type:Invst"] + @records[name])
  file(records)
}

fn Model.expect_printed(self, is_last_account_first: Bool) {
  shown = printed.read(printout.make(@qif(is_last_account_first), Choices {}))
  rows = shown.rows.map(row => "{row.security} in {row.account} {row.date} {row.shares} {row.cost}")
  expect rows == @rows() and shown.rows.all(row => row.how == "bought")
  expect shown.costs()[0] == money(@sold)
  expect shown.changes == @changes.map(change => "{this_year}-01-25  {change}")
  expect shown.flags.is_empty()
}

fn first_spot() -> Spot { Spot { account: "A", fund: "F" } }

fn with_old_purchases() -> Model {
  var model = Model {}
  for year in [1990, 1992, 1994] { model.buy(first_spot(), 5, year) }
  model
}

// Sends some of the old purchases, with trades before, between and after the parts.
fn Model.make_first_move(edit self, steps: [Step], kind: Kind) {
  @follow(first_spot(), steps)
  if not @sent.has(first_spot()) { @follow(first_spot(), [:buy(1), :send(1)]) }

  @deliver(first_spot(), kind)
}

test "each sale and each part of a move takes the oldest shares left at that point" (
  steps: Steps,
  kind: Kind,
  is_last_account_first: Bool,
) {
  var model = with_old_purchases()
  model.make_first_move(steps, kind)
  model.expect_printed(is_last_account_first)
}

test "shares that pass through a name or an account keep their dates and cost" (
  first_steps: Steps,
  first_kind: Kind,
  own: Count?,
  before: Steps,
  after: Steps,
  kind: Kind,
  is_last_account_first: Bool,
) {
  var model = with_old_purchases()
  middle = first_spot().after(first_kind)
  if own is some(count) { model.buy(middle, count, 1993) }
  model.follow(middle, before)
  had = shares_in(model.held(middle))
  model.make_first_move(first_steps, first_kind)

  // This ShrsOut would be short without the shares that have just arrived.
  model.send(middle, had + 1)
  model.follow(middle, after)
  model.deliver(middle, kind)
  model.expect_printed(is_last_account_first)
}

type Action = buy | sell | arrive | leave
type Index = Int where 0 <= it <= 3
type Few = Int where 1 <= it <= 3
type Crowd = List<(Action, Index, Few)> where it.size <= 12

// With so few places and numbers, unrelated records often look like a move. However they're paired,
// the numbers of shares are still the file's.
test "on any day that's never short, no shares are held twice or called missing" (
  first_held: List<(Index, Few)>,
  crowd: Crowd,
) {
  spots = [("A", "F"), ("A", "G"), ("A", "H"), ("B", "F")].map(((account, fund)) => Spot {
    account,
    fund,
  })

  var model = Model {}
  model.buy(spots[0], 1, 1990)
  for (index, count) in first_held.first_items(4) { model.buy(spots[index], count, 1992) }
  for (action, index, count) in crowd {
    spot = spots[index]
    match action {
      :buy => model.buy(spot, count, this_year)
      :sell => _ = model.take_out(spot, count, "Sell")
      :leave => _ = model.take_out(spot, count, "ShrsOut")
      :arrive => {
        model.parcels[spot] =
          model.held(spot) + [Parcel { year: this_year, shares: count, price: 0 }]
        model.write(spot, "NShrsIn|Q{count}")
      }
    }
  }

  outcome = replay.run(history.read(model.qif(false), Choices {}).entries)
  var held = Map<Spot, Shares>()
  for place, holding in outcome.ledger.holdings {
    held.get_or_insert(Spot { account: place.account, fund: place.security }, 0) += holding.shares
    expect not place.is_in_transit or holding.lots.is_empty()
  }

  // Records that look like two moves which each come first have no order that fits them.
  if outcome.flags.any(flag => flag.message.contains("can't be put in order")) { return }
  for spot in spots {
    expect shares_text(held.get(spot) else 0) == "{shares_in(model.held(spot))}"
  }

  expect not outcome.flags.any(flag => flag.message.contains("missing"))
}
