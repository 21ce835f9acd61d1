// Checks whole files against a slow model, which keeps every single share in a list.
import ../history { Choices }
import ../printed
import ../printout
import ../samples { file, money }

type Fund = a | b | c
type Count = Int where 1 <= it <= 12
type Eighths = Int where 1 <= it <= 400

type Step =
  | buy(Fund, Count, Eighths)
  | reinvest(Fund, Count, Eighths)
  | sell(Fund, Count)
  | double(Fund)
  | rename(Fund, Fund)

type Steps = List<Step> where it.size <= 12

// A purchase is known by the number of the step that made it.
type Model {
  shares: Map<Fund, List<Int>> = Map(),
  costs: Map<Int, Int> = Map(),
  paid: Int = 0,
  short_sales: Int = 0,
}

fn Model.held(self, fund: Fund) -> List<Int> { @shares.get(fund) else [] }

fn Model.buy(edit self, purchase: Int, fund: Fund, count: Int, eighths: Int) {
  cents = (count * eighths * 100 + 4) / 8
  @costs[purchase] = cents
  @paid += cents
  @shares[fund] = @held(fund) + List.filled(count, purchase)
}

fn Model.sell(edit self, fund: Fund, count: Int) {
  held = @held(fund)
  if count > held.size { @short_sales += 1 }
  gone = held.first_items(count)
  for purchase in Set.of(gone) {
    had = held.count(share => share == purchase)
    sold = gone.count(share => share == purchase)
    @costs[purchase] -= (2 * @costs[purchase] * sold + had) / (2 * had)
  }

  @shares[fund] = held[gone.size..]
}

// Takes the step, and returns the records that say so, without their dates.
fn Model.follow(edit self, number: Int, step: Step) -> List<Text> {
  match step {
    :buy(fund, count, eighths) | :reinvest(fund, count, eighths) => {
      @buy(number, fund, count, eighths)
      action = if step is :buy(_, _, _) { "Buy" } else { "ReinvDiv" }
      ["N{action}|Y{fund.name}|Q{count}|I{eighths / 8} {eighths % 8}/8"]
    }
    :sell(fund, count) => {
      @sell(fund, count)
      ["NSell|Y{fund.name}|Q{count}|I99"]
    }
    :double(fund) => {
      if @held(fund).is_empty() { return [] }
      @shares[fund] = (@held(fund) + @held(fund)).sorted()
      ["NStkSplit|Y{fund.name}|Q20"]
    }
    :rename(from, to) => {
      moved = @held(from)
      if moved.is_empty() { return [] }
      @shares[from] = []
      @shares[to] = (@held(to) + moved).sorted()
      ["NShrsOut|Y{from.name}|Q{moved.size}", "NShrsIn|Y{to.name}|Q{moved.size}"]
    }
  }
}

// Each step has a year of its own, and they cross into this century.
fn year_of(number: Int) -> Int { 1994 + number }

fn date_field(year: Int, day: Int, is_day_first: Bool) -> Text {
  short = (year % 100).zero_pad(2)
  if is_day_first { "D{day}/3/{short}" } else { "D3/{day}/{short}" }
}

fn Model.rows(self) -> List<Text> {
  var rows = List<Text>()
  for fund in Fund.all {
    for shares in @held(fund).chunks_by(share => share) {
      cost = money(@costs[shares[0]])
      rows.push("{fund.name} {year_of(shares[0])}-03-04 {shares.size.with_commas()} {cost}")
    }
  }

  rows
}

test "the printed table matches the model" (steps: Steps, is_day_first: Bool, is_reversed: Bool) {
  var model = Model {}, records = List<Text>()
  for number, step in steps {
    date = date_field(year_of(number), 4, is_day_first)
    for record in model.follow(number, step) { records.push("{date}|{record}") }
  }

  // Only this date shows the order. Its year can't be a day, so it rules out year first too.
  records.push("{date_field(2036, 25, is_day_first)}|NDiv|T1")
  if is_reversed { records.reverse() }
  shown = printed.read(printout.make(file(records), Choices {}))
  expect shown.rows.all(row => row.how is "bought" | "reinvested")
  expect shown.rows.map(row => "{row.security} {row.date} {row.shares} {row.cost}") == model.rows()
  remaining = model.costs.values().sum()
  expect shown.costs() == [money(model.paid - remaining), money(remaining), money(model.paid)]
  expect shown.flags_with("No purchase was invented").size == model.short_sales
  expect shown.flags.is_empty() == (model.short_sales == 0)
}
