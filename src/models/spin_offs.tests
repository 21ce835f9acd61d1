// Checks a few crowded days against a model that compares every return with every purchase. There
// are few amounts, so records often have two matches, and shares and costs often have to be
// rounded.
import ../history { Choices }
import ../printed
import ../printout
import ../samples { file, money, parts_of }

type Account = ira | joint
type Fund = a | b | c
data Spot { account: Account, fund: Fund }

// The purchases of earlier years. A cost of 0 is unknown.
type Count = Int where 1 <= it <= 7
type Dollars = Int where 0 <= it <= 9
data Earlier { spot: Spot, shares: Count, dollars: Dollars }
type Past = List<Earlier> where it.size <= 8

table Kind   | action: Str | shares: Int {
  returned   | "RtrnCap"   | 0
  returned_x | "RtrnCapX"  | 0
  buy        | "Buy"       | 2
  buy_x      | "BuyX"      | 5
  reinvest   | "ReinvDiv"  | 2
}

// Five shares for five dollars are a sweep.
table Amount | dollars: Int {
  small      | 1
  large      | 5
}

data Record { kind: Kind, spot: Spot, amount: Amount }
type Day = List<Record> where it.size <= 8
type Days = List<Day> where it.size <= 3

data Parcel { year: Int, line: Int, how: Text, millionths: Int, cents: Int? }

type Model {
  year: Int = 1999,  // each day has one of its own
  parcels: Map<Spot, List<Parcel>> = Map(),
  changes: List<Text> = [],
  flags: List<Text> = [],
  paid: Int = 0,
  returned: Int = 0,
}

fn Record.is_return(self) -> Bool { @kind is :returned | :returned_x }
fn Spot.label(self) -> Text { "{@fund.name} in {@account.name}" }

fn reinvests(purchase: Record, returned: Record) -> Bool {
  returned.is_return()
    and purchase.kind is :buy | :buy_x
    and purchase.spot == returned.spot
    and purchase.amount == returned.amount
}

fn matches(day: [Record], returned: Record, purchase: Record) -> Bool {
  returned.is_return()
    and not day.any(other => reinvests(other, returned) or reinvests(purchase, other))
    and purchase.kind is :buy | :buy_x
    and purchase.spot.account == returned.spot.account
    and purchase.spot.fund != returned.spot.fund
    and purchase.amount == returned.amount
    and purchase.amount.dollars != purchase.kind.shares
}

fn days_matched(days: [List<Record>], spot: Spot) -> Int {
  days.count(day => day.any(purchase => {
    purchase.spot == spot and day.any(returned => matches(day, returned, purchase))
  }))
}

// Every record takes ten lines, with its account and its header.
fn line_of(position: Int) -> Int { 10 * position + 5 }

fn fields_of(spot: Spot, year: Int, action: Str, shares: Int, dollars: Int) -> List<Text> {
  [
    "!Account|N{spot.account.name}",
    "!Type:Invst|D1/25/{year}|N{action}|Y{spot.fund.name}|Q{shares}|T{dollars}",
  ]
}

fn Model.held(self, spot: Spot) -> List<Parcel> { @parcels.get(spot) else [] }

fn Model.add(edit self, spot: Spot, parcel: Parcel) {
  @parcels[spot] = (@held(spot) + [parcel]).sorted_by(each_one => each_one.year)
}

fn Model.buy(edit self, spot: Spot, parcel: Parcel) {
  @add(spot, parcel)
  @paid += parcel.cents else 0
}

fn Model.list_change(edit self, description: Str) { @changes.push("{@year}-01-25  {description}") }

fn Model.flag(edit self, line: Int, spot: Spot, message: Str) {
  @flags.push("Line {line}: {@year}-01-25, {spot.label()}: {message}")
}

fn Model.return_capital(edit self, line: Int, spot: Spot, cents: Int) {
  had = @held(spot)
  var lowered = 0, over = cents
  if not had.is_empty() {
    for at, part in parts_of(cents, had.map(parcel => parcel.millionths)) {
      if had[at].cents is some(cost) {
        @parcels[spot][at].cents = max(cost - part, 0)
        lowered += min(cost, part)
        over -= min(cost, part)
      } else {
        over -= part
      }
    }
  }

  @returned += lowered
  @list_change(
    "{spot.label()} returned {money(cents)} of capital, which lowered its cost by {money(lowered)}"
  )
  if over > 0 {
    @flag(
      line,
      spot,
      "{money(cents)} returned, but {money(over)} of it found no cost to lower. That may be a taxable gain, or a purchase may be missing.",
    )
  }
}

// Returns false if the parent has no shares, a lot of unknown cost, or too little cost.
fn Model.spin_off(edit self, parent: Spot, purchase: Record) -> Bool {
  had = @held(parent)
  cents = 100 * purchase.amount.dollars
  costs = had.filter_map(parcel => parcel.cents)
  if had.is_empty() or costs.size < had.size or costs.sum() < cents { return false }

  shares = parts_of(purchase.kind.shares * 1_000_000, had.map(parcel => parcel.millionths))
  for at, part in parts_of(cents, costs) {
    @parcels[parent][at].cents = costs[at] - part
    @add(purchase.spot, Parcel { ..had[at], how: "spun off", millionths: shares[at], cents: part })
  }

  @list_change(
    "{parent.label()} spun off {purchase.kind.shares} {purchase.spot.fund.name}, with {money(cents)} of its cost"
  )
  true
}

// `first` is the position in the file of the day's first record.
fn Model.follow(edit self, day: [Record], first: Int, days: [List<Record>]) {
  var spun = List<Record>()
  for at, record in day {
    if not record.is_return() { continue }
    purchases = day.filter(other => matches(day, record, other))
    if purchases is [purchase]
        and day.count(other => matches(day, other, purchase)) == 1
        and days_matched(days, purchase.spot) == 1
        and @spin_off(record.spot, purchase) {
      spun.push(purchase)
      continue
    }

    if not purchases.is_empty() {
      @flag(
        line_of(first + at),
        record.spot,
        "this may be a spin-off, but it was followed as a return of capital and a purchase. Check the cost held, and give unrelated records different dates.",
      )
    }

    @return_capital(line_of(first + at), record.spot, 100 * record.amount.dollars)
  }

  for at, record in day {
    if record.is_return() or spun.has(record) { continue }
    @buy(record.spot, Parcel {
      year: @year,
      line: line_of(first + at),
      how: if record.kind is :reinvest { "reinvested" } else { "bought" },
      millionths: record.kind.shares * 1_000_000,
      cents: 100 * record.amount.dollars,
    })
  }
}

fn Model.rows(self) -> List<Text> {
  Account.all.flat_map(account => Fund.all.flat_map(fund => {
    @held(Spot { account, fund }).map(parcel => {
      shares = "{parcel.millionths / 1_000_000}.{(parcel.millionths % 1_000_000).zero_pad(6)}"
      cost = if parcel.cents is some(cents) { money(cents) } else { "unknown" }
      "{account.name} {fund.name} {parcel.year}-01-25 {parcel.how} {shares.without_trailing_zeros()} {cost} {parcel.line}"
    })
  }))
}

fn Model.expect_printed(self, made: printout.Printout) {
  shown = printed.read(made)
  rows = shown.rows.map(row => {
    "{row.account} {row.security} {row.date} {row.how} {row.shares} {row.cost} {row.line}"
  })

  expect rows == @rows()
  expect shown.changes == @changes
  expect shown.costs() == [money(@returned), money(@paid - @returned), money(@paid)]
  expect shown.flags_with("-01-25, ").filter(flag => not flag.contains("repeats")) == @flags
}

fn check(past: [Earlier], days: [List<Record>]) {
  var model = Model {}, records = List<Text>()
  for at, earlier in past {
    records.append(fields_of(earlier.spot, 1980 + at, "Buy", earlier.shares, earlier.dollars))
    model.buy(earlier.spot, Parcel {
      year: 1980 + at,
      line: line_of(at),
      how: "bought",
      millionths: earlier.shares * 1_000_000,
      cents: if earlier.dollars > 0 { 100 * earlier.dollars } else { none },
    })
  }

  for day in days {
    model.follow(day, records.size / 2, days)
    for record in day {
      kind = record.kind
      dollars = record.amount.dollars
      records.append(fields_of(record.spot, model.year, kind.action, kind.shares, dollars))
    }

    model.year += 1
  }

  input = file(records + ["D1/25/2010|NDiv"])
  model.expect_printed(printout.make(input, Choices {}))
}

// Each fund in the IRA can afford one large spin-off, but not two.
fn usual_past() -> List<Earlier> {
  Fund.all.flat_map(fund => [(3, 2), (4, 5)].map(((shares, dollars)) => Earlier {
    spot: Spot { account: :ira, fund },
    shares,
    dollars,
  }))
}

test "each day's returns and spin-offs match the model" (past: Past, days: Days) {
  check(past, days)
  in_ira = days.map(day => {
    day.map(record => Record { ..record, spot: Spot { ..record.spot, account: :ira } })
  })

  check(usual_past() + past, in_ira)
}

test "any four returns and purchases of one amount match the model" {
  check(usual_past(), [
    List.filled_by(4, _ => Record {
      kind: each(Kind.returned, Kind.buy),
      spot: Spot { account: :ira, fund: each(Fund.all) },
      amount: :large,
    }),
  ])
}

type Spending = List<(Account, Fund, Fund)> where it.size <= 10

test "a fund that returns buy on several days is never spun off, and others still are" (
  spending: Spending,
) {
  past = Account.all.flat_map(account => Fund.all.map(fund => Earlier {
    spot: Spot { account, fund },
    shares: 1,
    dollars: 9,
  }))

  var days = List<List<Record>>()
  for (account, from, to) in spending {
    days.push([
      Record { kind: :returned, spot: Spot { account, fund: from }, amount: :small },
      Record { kind: :buy, spot: Spot { account, fund: to }, amount: :small },
    ])
  }

  check(past, days)
}
