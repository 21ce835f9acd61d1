import unicode
import ./printed { without_padding }
import ./samples { file }

table Verb | text: Str {
  buy      | "Buy"
  reinvest | "ReinvLg"
  arrive   | "ShrsIn"
}

table Header | text: Str {
  right      | "!Type:Invst"
  misspelled | "!Type:Invts"
  bank       | "!Type:Bank"
  accounts   | "!Account"
  prices     | "!Type:Prices"
  memorized  | "!Type:Memorized"
}

// One of a record's date, action, security, shares, total and caret.
type Position = Int where 0 <= it <= 5

type Damage =
  | intact
  | lose(Position)
  | blank(Position)
  | repeat(Position)
  | garble(Position)
  | lower_case
  | lose_action_and_shares

data Trade { header: Header?, verb: Verb, damage: Damage }
type Trades = List<Trade> where it.size <= 8

fn lines_of(trade: Trade, shares: Int, is_under_right_header: Bool) -> List<Text> {
  var lines: List<Text> = ["D1/25/96", "N{trade.verb.text}", "YAcme", "Q{shares}", "T5", "^"]
  match trade.damage {
    :intact => {}
    :lose(at) => _ = lines.remove(at)
    :blank(at) => lines[at].truncate(1)
    :repeat(at) => lines.insert(at, copy lines[at])
    :garble(at) => lines[at] = lines[at].first_bytes(1) + if at == 5 { "" } else { "?" }

    // Under another header as well, these would leave no sign that it was a trade.
    :lower_case => if is_under_right_header { lines = lines.map(line => line.lower_ascii()) }
    :lose_action_and_shares => if is_under_right_header {
      lines = [lines[0], lines[2], lines[4], "^"]
    }
  }

  lines
}

test "each trade is in the table once or is flagged, however it's damaged" (trades: Trades) {
  var lines: List<Text> = ["D1/25/96", "NDiv", "^"], header = Header.right

  // The lines where each trade may be reported, which begin after the last caret or header.
  var spans = List<(Int, Int)>()
  for index, trade in trades {
    if trade.header is some(new) {
      header = new
      lines.push(new.text)
    }

    start = lines.find_last_where(line => line == "^" or line.starts_with("!")) else 0
    lines.append(lines_of(trade, 100 + index, header is :right))
    spans.push((start + 2, lines.size))
  }

  shown = printed.read(make(lines.join("\n"), Choices {}))
  held = shown.rows.filter(row => row.date == "1996-01-25").map(row => row.shares)
  flagged = shown.flags.map(flag => {
    flag.trim_prefix("Line ").cut(':').0.to_int() else panic("each flag has a line")
  })

  for index, (first, last) in spans {
    times = held.count(shares => shares == "{100 + index}")
    expect times == 1 or (times == 0 and flagged.any(line => first <= line <= last))
  }

  expect held.size <= trades.size
  if trades.all(trade => trade.damage is :intact and trade.header is none | some(:right)) {
    expect held.size == trades.size
  }
}

test "an unknown cost is still called unknown once it's moved or sold" {
  input = file([
    "D1/25/96|NShrsIn|YOld|Q100",
    "D1/25/97|NShrsOut|YOld|Q100",
    "D1/25/97|NShrsIn|YNew|Q100|T500",
    "D1/25/98|NSell|YNew|Q100",
  ])
  text = make(input, Choices {}).text
  expect text.contains("100 Old became 100 New, at the same unknown cost\n")
  expect text.contains("these shares keep the unknown cost that they had as Old")
  expect text.contains("These totals leave out the costs that are unknown.")
}

table Step | records: Str {
  buy      | "NBuy|YOld|Q3|T70"
  sell_old | "NSell|YOld|Q4"
  sell_new | "NSell|YNew|Q4"
  rename   | "NShrsOut|YOld|Q5;NShrsIn|YNew|Q5"
  dispute  | "NShrsOut|YNew|Q2;NShrsIn|YOld|Q2|T0.07"
}

type Steps = List<Step> where it.size <= 12

// The printout's lines, without their padding, if the second purchase has this total.
fn lines_printed(total: Int, steps: [Step]) -> List<Text> {
  var records: List<Text> = ["D1/25/90|NBuy|YOld|Q4|T30", "D1/25/91|NBuy|YOld|Q6|T{total}"]
  for index, step in steps {
    for fields in step.records.split(';') { records.push("D1/25/{2001 + index}|{fields}") }
  }

  text = make(file(records), Choices {}).text
  text.lines().map(line => without_padding(line))
}

test "nothing that depends on an unknown cost is printed as if it were known" (steps: Steps) {
  known = lines_printed(6000, steps)
  unknown = lines_printed(0, steps)
  for line in unknown {
    is_summary = line.starts_with("Cost ") or line.starts_with("FLAGGED")
    expect is_summary or line.contains("unknown") or known.has(line)
  }

  // A renaming of shares that aren't there adds some at an unknown cost, too.
  note = "These totals leave out the costs that are unknown."
  expect unknown.has(note)
  expect known.has(note) == known.any(line => line.contains("this date and an unknown cost"))
  expect known.has(note) or not known.any(line => line.contains("unknown"))
}

// Only the first two are sales that are followed.
table Outgoing | fields: Str {
  sell         | "NSell|YAcme"
  sell_x       | "NSellX|YBELL"
  remove       | "NShrsOut|YAcme"
  left_out     | "NSell|M"
}

data Signed { kind: Outgoing, is_negative: Bool }
type Lists = List<List<Signed>> where it.size <= 3

fn Signed.is_sale(self) -> Bool { @kind is :sell | :sell_x }

// Each list has a header of its own. Every record has another number of shares, so none repeats.
fn with_signs(lists: [List<Signed>]) -> (Printout, List<Text>) {
  var records: List<Text> = ["D1/25/96|NBuy|YAcme|Q99999|T700", "D1/25/96|NBuy|YBell|Q99999|T900"]
  var expected = List<Text>(), line = 13, shares = 0
  for list in lists {
    records.push("!Type:Invst")
    line += 1
    for record in list {
      shares += 1
      sign = if record.is_negative { "-" } else { "" }
      records.push("D1/25/97|{record.kind.fields}|Q{sign}{shares}")
      alike = list.count(other => other.is_sale() and other.is_negative == record.is_negative)
      unlike = list.count(other => other.is_sale()) - alike
      if record.is_sale() and (alike < unlike or (alike == unlike and record.is_negative)) {
        name = if record.kind is :sell { "Acme" } else { "Bell" }
        expected.push(
          "Line {line}: 1997-01-25, {name}: {shares} sold, though other sales here have the opposite sign. If this undoes a sale, delete both."
        )
      }

      line += 5
    }
  }

  (make(file(records), Choices {}), expected)
}

fn Printout.before_flags(self) -> Str { @text.cut_text("\nFLAGGED").0 }

test "each header's sales of the rarer sign are flagged, and signs change no table" (lists: Lists) {
  (made, expected) = with_signs(lists)
  expect printed.read(made).flags_with("opposite sign") == expected

  (plain, _) =
    with_signs(lists.map(list => list.map(record => Signed { ..record, is_negative: false })))
  expect made.before_flags() == plain.before_flags()
}

type Case = as_is | lower | upper

fn Case.of(self, name: Str) -> Text {
  match self {
    :as_is => name
    :lower => unicode.lower(name)
    :upper => unicode.upper(name)
  }
}

table Action | fields: Str {
  buy        | "NBuy|Q7|T90"
  sell       | "NSell|Q2"
  split      | "NStkSplit|Q20"
}

data Row { action: Action, is_ira: Bool, is_old: Bool, account: Case, security: Case }
type Rows = List<Row> where it.size <= 8

// The printout in lower case, for records that each have a header of their own.
fn lower_printout(rows: [Row], listed: Case, renamed: Case?) -> Text {
  var records: List<Text> = [
    "!Type:Security|N{listed.of("Old Café")}|SX",
    "N{listed.of("New")}|SX",
    "!Account|NIra",
    "!Type:Invst|D1/25/96|NBuy|YOld Café|Q9|T70",
  ]
  for index, row in rows {
    account = row.account.of(if row.is_ira { "Ira" } else { "Zoë" })
    security = row.security.of(if row.is_old { "Old Café" } else { "New" })
    records.push("!Account|N{account}")
    records.push("!Type:Invst|D1/25/{2001 + index}|{row.action.fields}|Y{security}")
  }

  renames: List<Text> = if renamed is some(case) { [case.of("Old Café=New")] } else { [] }
  unicode.lower(make(file(records), Choices { renames }).text)
}

test "the case of a name changes nothing but how it's spelled" (
  rows: Rows,
  listed: Case,
  renamed: Case?,
) {
  uniform = rows.map(row => Row { ..row, account: :as_is, security: :as_is })
  expect lower_printout(rows, listed, renamed)
    == lower_printout(uniform, :as_is, renamed.map(_ => Case.as_is))
}
