// Checks which accounts are told of another's split, against a model that only counts shares.
import time { Date }
import ../history { Choices }
import ../printed
import ../printout
import ../samples { date_text }

// These are in the tables' order, which is neither the file's nor that of their bytes.
table Account | title: Str {
  ira         | "ira"
  joint       | "Joint"
  trust       | "Trust"
}

type Fund = a | b
data Spot { account: Account, fund: Fund }

table Gap    | days: Int {
  day        | 1
  month      | 30
  just_near  | 31
  just_apart | 32
}

type Step = buy(Spot) | sell_all(Spot) | split(Spot) | wait(Gap)
type Steps = List<Step> where it.size <= 20

// `opening` is what was held as the record's day began.
data Written { spot: Spot, date: Date, action: Text, quantity: Int, opening: Map<Spot, Int> }

type Model {
  today: Date,
  held: Map<Spot, Int> = Map(),
  opening: Map<Spot, Int> = Map(),
  records: List<Written> = [],
}

fn Model.write(edit self, spot: Spot, action: Str, quantity: Int) {
  @records.push(Written { spot, date: @today, action, quantity, opening: @opening })
}

fn Model.follow(edit self, step: Step) {
  match step {
    :buy(spot) => {
      @held.get_or_insert(spot, 0) += 5
      @write(spot, "Buy", 5)
    }
    :sell_all(spot) => if @held.swap_remove(spot) is some(shares) { @write(spot, "Sell", shares) }
    :split(spot) => {
      if edit @held.get(spot) is some(shares) { shares *= 2 }
      @write(spot, "StkSplit", 20)
    }
    :wait(gap) => {
      @today = @today.plus_days(gap.days) else panic("that's within a few years")
      @opening = @held
    }
  }
}

fn Model.flags_on(self, split: Written, line: Int) -> List<Text> {
  Account.all.filter_map(account => {
    spot = Spot { ..split.spot, account }
    shares = try split.opening.get(spot)
    has_its_own = @records.any(record => {
      record.spot == spot
        and record.action == "StkSplit"
        and -31 <= record.date.day_number() - split.date.day_number() <= 31
    })

    if account == split.spot.account or has_its_own { return none }
    "Line {line}: {split.date}, {spot.fund.name} in {account.title}: {shares.with_commas()} held, but only "
      + "another account records this split. If it applies here too, add a record of it."
  })
}

test "just the accounts that miss a split are flagged, and none gets another's" (
  first_held: List<Spot>,
  steps: Steps,
) {
  var model = Model { today: Date.of(1999, 11, 30) else panic("that's a date") }
  model.follow(:buy(Spot { account: :joint, fund: :a }))
  for spot in first_held { model.follow(:buy(spot)) }
  model.follow(:wait(:day))
  for step in steps { model.follow(step) }

  var lines = List<Text>(), expected = List<Text>()
  for account in reverse Account.all {
    lines.append(["!Account", "N{account.title}", "^", "!Type:Invst"])
    for record in model.records.filter(record => record.spot.account == account) {
      if record.action == "StkSplit" { expected.append(model.flags_on(record, lines.size + 1)) }
      lines.append(["D{date_text(record.date, :mdy)}", "N{record.action}"])
      lines.append(["Y{record.spot.fund.name}", "Q{record.quantity}", "T1", "^"])
    }
  }

  shown = printed.read(printout.make(lines.join("\n"), Choices { order: :mdy }))
  expect shown.flags_with("another account") == expected

  var held = Map<Spot, Int>()
  for row in shown.rows {
    expect row.how == "bought"
    account = Account.from_name(row.account.lower_ascii()) else panic("that's an account")
    spot = Spot { account, fund: Fund.from_name(row.security) else panic("that's a fund") }
    held.get_or_insert(spot, 0) += row.shares.replace(",", "").to_int() else panic("a number")
  }

  expect held == model.held
}
