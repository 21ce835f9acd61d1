// Checks busy files against a model that keeps a plain list of lots. They have two accounts,
// fractions of shares, transfers, mergers, reverse splits, returns of capital, spin-offs, and many
// records on one day.
import time { Date }
import ../dates { Order }
import ../history { Choices }
import ../printed
import ../printout
import ../samples { date_text, file, money, parts_of }

type Account = ira | joint
type Fund = a | b | c
data Spot { account: Account, fund: Fund }

type Count = Int where 1 <= it <= 60
type Price = Int where 1 <= it <= 9999
type Gap = Int where 1 <= it <= 300

// Chooses among the spots that hold shares, so that few steps are wasted.
type Pick = Int where 0 <= it <= 5

table Portion | eighths: Int {
  little      | 1
  half        | 4
  most        | 7
  whole       | 8
  too_many    | 9
}

table Factor     | written: Str | after: Int | before: Int {
  double         | "20"         | 2          | 1
  three_for_two  | "15"         | 3          | 2
  four_for_three | "13.333"     | 4          | 3
  one_for_three  | "1:3"        | 1          | 3
  one_for_ten    | "1"          | 1          | 10
}

// Whether a move's ShrsIn records give the cost of their shares.
type Costs = given | omitted

// Where in its day a return of capital or a spin-off is written. It happens first either way.
type Timing = first | last

type Step =
  | buy(Spot, Count, Price)
  | close(Pick, Count, Price)  // a sale of everything, written before the day's dividend
  | sell(Pick, Portion)
  | split(Pick, Factor)
  | transfer(Pick, Portion, Costs)
  | rename(Pick, Fund, Costs)
  | merge(Pick, Fund, Factor, Costs)
  | return_capital(Pick, Portion, Timing)  // of this much of the holding's cost
  | spin_off(Pick, Fund, Factor, Portion, Timing)
  | spend_returns(Pick, Fund, Portion, Timing)  // on another fund, two days running
  | wait(Gap)

type Steps = List<Step> where it.size <= 24

data Parcel { date: Date, how: Text, millionths: Int, cents: Int }
data Written { account: Account, date: Date, fields: Text }

// A split, with the same fund's shares in the other account as its day began.
data Split { spot: Spot, factor: Factor, date: Date, held_elsewhere: Int }
data Moved { from: Spot, to: Spot, sent: Int, received: Int }

// What an account's own records add up to, in cents.
data Sums { bought: Int = 0, sold: Int = 0, returned: Int = 0 }

type Model {
  today: Date,
  parcels: Map<Spot, List<Parcel>> = Map(),
  opening: Map<Spot, List<Parcel>> = Map(),
  paid: Int = 0,
  sold: Int = 0,
  returned: Int = 0,
  sums: Map<Account, Sums> = Map.of(Account.all, account => (account, Sums {})),
  shortages: Int = 0,
  excess_returns: Int = 0,
  guessed_mergers: Int = 0,
  spent_returns: Int = 0,
  spun_off: Set<Spot> = Set(),
  bought_by_returns: Set<Spot> = Set(),
  records: List<Written> = [],
  late_records: List<Written> = [],  // to be written as the day ends
  returned_today: Int? = none,
  splits: List<Split> = [],
  moved_today: List<Moved> = [],
  sold_today: Set<Spot> = Set(),
}

fn all_spots() -> List<Spot> {
  Account.all.flat_map(account => Fund.all.map(fund => Spot { account, fund }))
}

fn Spot.in_other_account(self) -> Spot {
  Spot { ..self, account: if @account is :ira { :joint } else { :ira } }
}

fn total(parcels: [Parcel]) -> Int { parcels.sum(parcel => parcel.millionths) }

fn quantity(millionths: Int) -> Text {
  whole = (millionths / 1_000_000).with_commas()
  var places = (millionths % 1_000_000).zero_pad(6)
  while places.ends_with("0") { _ = places.pop() }
  if places.is_empty() { whole } else { "{whole}.{places}" }
}

// Returns none if any lot would have to be rounded, which the proofs cover.
fn scaled(parcels: [Parcel], factor: Factor) -> List<Parcel>? {
  if parcels.any(parcel => parcel.millionths * factor.after % factor.before != 0) { return none }
  parcels.map(parcel => Parcel {
    ..parcel,
    millionths: parcel.millionths * factor.after / factor.before,
  })
}

fn Model.held(self, spot: Spot) -> List<Parcel> { @parcels.get(spot) else [] }

fn Model.portion(self, spot: Spot, portion: Portion) -> Int {
  (total(@held(spot)) * portion.eighths).ceil_div(8)
}

fn Model.write(edit self, spot: Spot, action: Str, rest: Str) {
  fields = "N{action}|Y{spot.fund.name}|{rest}"
  @records.push(Written { account: spot.account, date: @today, fields })
}

fn Model.wait(edit self, days: Int) {
  @today = @today.plus_days(days) else panic("that's within a few decades")
  @records.append(replace(edit @late_records, []))
  @returned_today = none
  @opening = @parcels
  @moved_today = []
  @sold_today = Set()
}

// Shares are bought in lots of 0.375, at a price in cents for each lot.
fn Model.buy(edit self, spot: Spot, count: Int, price: Int, is_reinvested: Bool) {
  if @returned_today == count * price { @wait(1) }  // Or it could match. Another model tries that.
  how = if is_reinvested { "reinvested" } else { "bought" }
  parcel = Parcel { date: @today, how, millionths: count * 375_000, cents: count * price }
  @parcels[spot] = @held(spot) + [parcel]
  @paid += parcel.cents
  @sums[spot.account].bought += parcel.cents
  action = if is_reinvested { "ReinvDiv" } else { "Buy" }
  @write(spot, action, "Q{quantity(parcel.millionths)}|T{money(parcel.cents)}")
}

fn Model.take_out(edit self, spot: Spot, wanted: Int) -> List<Parcel> {
  var taken = List<Parcel>(), kept = List<Parcel>(), left = wanted
  for parcel in @held(spot) {
    gone = min(left, parcel.millionths)
    cents = Int((2 * i128(parcel.cents) * gone + parcel.millionths) / (2 * parcel.millionths))
    if gone > 0 { taken.push(Parcel { ..parcel, millionths: gone, cents }) }
    if gone < parcel.millionths {
      kept.push(Parcel {
        ..parcel,
        millionths: parcel.millionths - gone,
        cents: parcel.cents - cents,
      })
    }

    left -= gone
  }

  @parcels[spot] = kept
  if left > 0 { @shortages += 1 }
  taken
}

fn Model.sell(edit self, spot: Spot, wanted: Int) {
  cents = @take_out(spot, wanted).sum(parcel => parcel.cents)
  @sold += cents
  @sums[spot.account].sold += cents
  _ = @sold_today.add(spot)
  @write(spot, "Sell", "Q{quantity(wanted)}")
}

fn Moved.is_merger(self) -> Bool { @sent != @received }

// NOTES.md says which records can't be told apart, if they're on one day.
fn Moved.resembles(self, other: Moved) -> Bool {
  @from == other.from
    or @to == other.to
    or [@sent, @received].any(number => number == other.sent or number == other.received)
    or (@is_merger() and other.is_merger() and @from.account == other.from.account)
}

// The shares leave in one record, and arrive in a record for each lot if none is missing.
fn Model.move(edit self, moved: Moved, factor: Factor?, costs: Costs) {
  is_unclear = @moved_today.any(other => moved.resembles(other)) or @sold_today.has(moved.to)
  if is_unclear { @wait(1) }
  @moved_today.push(moved)

  taken = @take_out(moved.from, moved.sent)
  arrived = if factor is some(by) { scaled(taken, by) else panic("that was tried") } else { taken }
  @parcels[moved.to] = (@held(moved.to) + arrived).sorted_by(parcel => parcel.date)
  @write(moved.from, "ShrsOut", "Q{quantity(moved.sent)}")
  if total(arrived) < moved.received {
    @write(moved.to, "ShrsIn", "Q{quantity(moved.received)}")
  } else {
    for parcel in arrived {
      cost = if costs is :given { "|T{money(parcel.cents)}" } else { "" }
      @write(moved.to, "ShrsIn", "Q{quantity(parcel.millionths)}{cost}")
    }
  }

  has_no_cost = costs is :omitted or arrived.all(parcel => parcel.cents == 0)
  if moved.is_merger() and moved.from.fund != moved.to.fund and has_no_cost {
    @guessed_mergers += 1
  }
}

fn Model.cost_portion(self, spot: Spot, portion: Portion) -> Int {
  max((@held(spot).sum(parcel => parcel.cents) * portion.eighths).ceil_div(8), 1)
}

// A return begins a day of its own, so that the steps after it are that day's other records.
fn Model.write_return(edit self, spot: Spot, cents: Int, timing: Timing) {
  @wait(1)
  @returned_today = cents
  @write(spot, "RtrnCap", "T{money(cents)}")
  if timing is :last { @late_records = @records.split_off(@records.size - 1) }
}

fn Model.return_capital(edit self, spot: Spot, cents: Int, timing: Timing) {
  @write_return(spot, cents, timing)
  parts = parts_of(cents, @held(spot).map(parcel => parcel.millionths))
  var is_over = false
  for at, part in parts {
    edit parcel = @parcels[spot][at]
    lowered = min(part, parcel.cents)
    parcel.cents -= lowered
    @sold += lowered
    @returned += lowered
    @sums[spot.account].sold += lowered
    @sums[spot.account].returned += lowered
    if lowered < part { is_over = true }
  }

  if is_over { @excess_returns += 1 }
}

// `new` has the parent's parcels, with the new fund's shares.
fn Model.spin_off(edit self, from: Spot, to: Spot, new: [Parcel], cents: Int, timing: Timing) {
  @write_return(from, cents, timing)
  @write(to, "Buy", "Q{quantity(total(new))}|T{money(cents)}")
  if timing is :last { @late_records.append(@records.split_off(@records.size - 1)) }

  _ = @spun_off.add(to)
  var held = @held(to)
  for at, part in parts_of(cents, @held(from).map(parcel => parcel.cents)) {
    @parcels[from][at].cents -= part
    held.push(Parcel { ..new[at], how: "spun off", cents: part })
  }

  @parcels[to] = held.sorted_by(parcel => parcel.date)
}

// The purchase matches the return, but it isn't the only day's that does.
fn Model.spend_return(edit self, from: Spot, to: Spot, cents: Int, timing: Timing) {
  @return_capital(from, cents, timing)
  @returned_today = none
  @buy(to, 1, cents, false)
  @returned_today = cents
  @spent_returns += 1
  _ = @bought_by_returns.add(to)
}

fn Model.pick(self, pick: Pick) -> Spot? {
  spots = all_spots().filter(spot => not @held(spot).is_empty())
  if spots.is_empty() { none } else { spots[pick % spots.size] }
}

fn Model.follow(edit self, step: Step) {
  match step {
    :buy(spot, count, price) => @buy(spot, count, price, false)
    :wait(days) => @wait(days)
    :close(pick, count, price) => if @pick(pick) is some(spot) {
      @buy(spot, count, price, true)
      @sell(spot, total(@held(spot)))
      @records.swap(@records.size - 1, @records.size - 2)
    }
    :sell(pick, portion) => if @pick(pick) is some(spot) {
      @sell(spot, @portion(spot, portion))
      if portion is :too_many { @wait(1) }  // Or a later purchase would cover it.
    }
    :split(pick, factor) => if @pick(pick) is some(spot)
        and scaled(@held(spot), factor) is some(new) {
      @parcels[spot] = new
      held_elsewhere = total(@opening.get(spot.in_other_account()) else [])
      @splits.push(Split { spot, factor, date: @today, held_elsewhere })
      @write(spot, "StkSplit", "Q{factor.written}")
    }
    :transfer(pick, portion, costs) => if @pick(pick) is some(from) {
      to = from.in_other_account()
      sent = @portion(from, portion)
      @move(Moved { from, to, sent, received: sent }, none, costs)
    }
    :rename(pick, fund, costs) => if @pick(pick) is some(from) {
      sent = total(@held(from))
      @move(Moved { from, to: Spot { ..from, fund }, sent, received: sent }, none, costs)
    }
    :merge(pick, fund, factor, costs) => if @pick(pick) is some(from)
        and scaled(@held(from), factor) is some(new) {
      to = Spot { ..from, fund }
      @move(Moved { from, to, sent: total(@held(from)), received: total(new) }, factor, costs)
    }
    :return_capital(pick, portion, timing) => if @pick(pick) is some(spot) {
      @return_capital(spot, @cost_portion(spot, portion), timing)
    }
    :spin_off(pick, fund, factor, portion, timing) => if @pick(pick) is some(from)
        and fund != from.fund
        and scaled(@held(from), factor) is some(new) {
      cents = @cost_portion(from, portion)
      is_sweep = cents * 10_000 == total(new)
      to = Spot { ..from, fund }
      is_first = not @spun_off.has(to) and not @bought_by_returns.has(to)
      if cents <= new.sum(parcel => parcel.cents) and not is_sweep and is_first {
        @spin_off(from, to, new, cents, timing)
      }
    }
    :spend_returns(pick, fund, portion, timing) => if @pick(pick) is some(from)
        and fund != from.fund
        and not @spun_off.has(Spot { ..from, fund }) {
      for _ in 0..2 {
        @spend_return(from, Spot { ..from, fund }, @cost_portion(from, portion), timing)
      }
    }
  }
}

// Each account's records are written together, as Quicken exports them.
fn Model.qif(self, order: Order, is_newest_first: Bool) -> Text {
  var lines = List<Text>()
  for account in Account.all {
    var records = @records.filter(record => record.account == account)

    // One day alone can't show which way a list runs.
    if is_newest_first and records.any(record => record.date != records[0].date) {
      records.reverse()
    }

    lines.append(["!Account|N{account.name}", "!Type:Invst"])
    for record in records {
      lines.push("D{date_text(record.date, order)}|{record.fields}")
    }
  }

  file(lines)
}

fn Model.rows(self) -> List<Text> {
  all_spots().flat_map(spot => @held(spot).map(parcel => {
    "{spot.account.name} {spot.fund.name} {parcel.date} {parcel.how} {quantity(parcel.millionths)} {money(parcel.cents)}"
  }))
}

fn Model.repeated_splits(self) -> List<Split> {
  var repeats = List<Split>()
  for at, split in @splits {
    is_repeat = @splits[..at].any(other => {
      other.spot == split.spot
        and other.factor == split.factor
        and split.date.day_number() - other.date.day_number() <= 31
    })

    if is_repeat { repeats.push(split) }
  }

  repeats
}

fn Model.missed_splits(self) -> Int {
  @splits.count(split => {
    split.held_elsewhere > 0 and not @splits.any(other => {
      other.spot == split.spot.in_other_account()
        and -31 <= other.date.day_number() - split.date.day_number() <= 31
    })
  })
}

fn note_on_returns(cents: Int) -> List<Text> {
  if cents == 0 { return [] }
  ["The cost sold or removed includes {money(cents)} of capital returned."]
}

fn Model.expect_printed(self, made: printout.Printout) {
  shown = printed.read(made)
  rows = shown.rows.map(row => {
    "{row.account} {row.security} {row.date} {row.how} {row.shares} {row.cost}"
  })

  expect rows == @rows()
  expect shown.costs() == [money(@sold), money(@paid - @sold), money(@paid)]
  expect shown.totals[3..] == note_on_returns(@returned)
  expect shown.flags_with("found no cost to lower").size == @excess_returns
  expect shown.flags_with("No purchase was invented").size == @shortages
  repeats = @repeated_splits().size
  expect shown.flags_with("repeats line").size == repeats
  expect shown.flags_with("only another account records this split").size == @missed_splits()
  expect shown.flags_with("taken for a merger").size == @guessed_mergers
  expect shown.flags_with("may be a spin-off").size == @spent_returns
  flags =
    @spent_returns + @shortages + @excess_returns + repeats + @missed_splits() + @guessed_mergers
  expect shown.flags.size == flags
}

// Every spot begins with a lot of its own date, so that it matters which shares go where.
fn model_after(steps: [Step], first_year: Int) -> Model {
  var model = Model { today: Date.of(first_year, 1, 2) else panic("that's a date") }
  for index, spot in all_spots() {
    model.buy(spot, 24 + 9 * index, 1001 + 100 * index, false)
    model.wait(1)
  }

  for step in steps { model.follow(step) }
  model.wait(1)
  model
}

type FirstYear = Int where 1950 <= it <= 2025

test "a busy file's table matches the model, unless its dates are flagged as a guess" (
  steps: Steps,
  first_year: FirstYear,
  order: Order,
  is_newest_first: Bool,
) {
  model = model_after(steps, first_year)
  input = model.qif(order, is_newest_first)
  model.expect_printed(printout.make(input, Choices { order }))

  unaided = printout.make(input, Choices {})
  if unaided.text.contains("The file doesn't settle the order of its dates.") {
    expect unaided.is_flagged
  } else {
    model.expect_printed(unaided)
  }
}

// It takes what transfers brought in to be whatever the account's own records don't explain.
fn Model.totals_in(self, account: Account) -> List<Text> {
  sums = @sums[account]
  spots = all_spots().filter(spot => spot.account == account)
  remaining = spots.flat_map(spot => @held(spot)).sum(parcel => parcel.cents)
  brought = sums.sold + remaining - sums.bought
  var lines: List<Text> = [
    "Cost sold or removed {money(sums.sold)}",
    "Cost remaining {money(remaining)}",
    "Cost paid {money(sums.bought + brought)}",
  ]
  lines.append(note_on_returns(sums.returned))
  if brought > 0 {
    lines.push("The cost paid includes a net {money(brought)} transferred from other accounts.")
  } else if brought < 0 {
    lines.push("The cost paid leaves out a net {money(-brought)} transferred to other accounts.")
  }

  lines
}

test "an account alone has its part of the whole report, and the model's totals" (
  steps: Steps,
  account: Account,
) {
  model = model_after(steps, 1996)
  input = model.qif(:mdy, false)
  whole = printed.read(printout.make(input, Choices { order: :mdy }))
  made = printout.make(input, Choices { order: :mdy }, account.name.upper_ascii())
  alone = printed.read(made)

  own_tables = whole.tables.filter((name, _) => name == account.name)
  expect alone.tables == own_tables
  expect made.text.contains("No shares are still held in {account.name}.") == own_tables.is_empty()
  expect alone.changes == whole.changes.filter(line => line.contains(" in {account.name}"))
  expect alone.totals == model.totals_in(account)
  expect alone.dates_line == whole.dates_line and alone.flags == whole.flags
}

type Offset = Int where -400 <= it <= 400

test "a cash record that's out of place changes nothing" (
  steps: Steps,
  is_newest_first: Bool,
  account: Account,
  position: u8,
  offset: Offset,
) {
  var model = model_after(steps, 1996)
  at = Int(position) % model.records.size
  date = model.records[at].date.plus_days(offset) else panic("that's within a few decades")
  model.records.insert(at, Written { account, date, fields: "NDiv|Ya|T1" })
  model.expect_printed(printout.make(model.qif(:mdy, is_newest_first), Choices { order: :mdy }))
}

test "where two exports overlap, each record that both have is flagged, and no other" (
  steps: Steps,
  ending: u8,
  beginning: u8,
) {
  model = model_after(steps, 1996)
  days = Set.of(model.records.map(record => record.date)).keys()
  last = Int(ending) % days.size
  first = Int(beginning) % (last + 2)
  earlier = model.records.filter(record => days[..=last].has(record.date))
  later = model.records.filter(record => days[first..].has(record.date))
  input = Model { ..model, records: earlier }.qif(:mdy, false)
    + Model { ..model, records: later }.qif(:mdy, false)

  in_both = earlier.size + later.size - model.records.size
  choices = Choices { order: :mdy }
  expect history.read(input, choices).flags.size == in_both + model.repeated_splits().size
  if in_both == 0 { model.expect_printed(printout.make(input, choices)) }
}
