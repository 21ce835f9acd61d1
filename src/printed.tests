// Picks a report apart, for the tests that compare it with their own reckoning. It fails the test
// at a line that's out of place. Each security's name has to be one word.
import ./printout { Printout }

// One lot in a table.
pub data Row {
  account: Text,
  security: Text,
  date: Text,
  how: Text,
  shares: Text,
  cost: Text,
  line: Text,
}

pub data Printed {
  dates_line: Text,
  tables: Map<Text, List<Text>> = Map(),  // each account's lines as they're printed, with its title
  rows: List<Row> = [],
  changes: List<Text> = [],
  totals: List<Text> = [],  // the three totals and the lines under them, without their padding
  flags: List<Text> = [],
}

// The cost sold, the cost remaining and the cost paid.
pub fn Printed.costs(self) -> List<Text> {
  @totals[..3].map(line => line.words().last() else panic("a total has an amount"))
}

pub fn Printed.flags_with(self, words: Str) -> List<Text> {
  @flags.filter(flag => flag.contains(words))
}

pub fn without_padding(line: Str) -> Text { line.words().list().join(" ") }

fn row_of(account: Str, line: Str) -> Row? {
  words = line.words().list()
  match words {
    ["Security", "Date", ..] | [_, "total", _, _] => none
    [security, date, _, .., shares, cost, number] => Row {
      account,
      security,
      date,
      how: words[2..words.size - 3].join(" "),
      shares,
      cost,
      line: number,
    }
    else => panic("a table has a line that's no row")
  }
}

fn is_heading(line: Str) -> Bool {
  ["Still held", "No shares", "Splits,", "Cost sold", "FLAGGED"].any(
    start => line.starts_with(start)
  )
}

// `lines` are a heading and what's under it.
fn Printed.add(edit self, lines: [Text]) {
  heading = lines[0]
  under = lines[1..]
  if heading.strip_prefix("Still held") is some(rest) {
    account = rest.trim_prefix(" in ")
    expect not @tables.has(account)
    @tables[account] = lines
    @rows.append(under.filter_map(line => row_of(account, line)))
  } else if heading == "Splits, renamings and transfers" {
    expect not under.is_empty()
    @changes.extend(under)
  } else if heading.starts_with("Cost sold") {
    @totals.append(lines.map(line => without_padding(line)))
  } else if heading.starts_with("FLAGGED") {
    expect heading == "FLAGGED: {under.size.with_noun("thing", "things")} to check"
    expect not under.is_empty()
    @flags.extend(under)
  } else {
    expect heading.starts_with("No shares are still held") and under.is_empty()
  }
}

pub fn read(made: Printout) -> Printed {
  lines = made.text.lines().filter(line => not line.is_empty())
  var blocks = List<List<Text>>()
  for line in lines[1..] {
    if is_heading(line) { blocks.push([]) }
    blocks[blocks.size - 1].push(line)
  }

  var found = Printed { dates_line: lines[0] }
  for block in blocks { found.add(block) }
  expect made.is_flagged == not found.flags.is_empty()
  found
}
