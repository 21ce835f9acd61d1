import ./history { Choices }
import ./printed
import ./printout
import ./samples { date_text, file }

fn flags_of(records: [Text], renames: [Text] = []) -> List<Flag> {
  history.read(file(records), Choices { renames }).flags
}

test "records that two joined exports both have are flagged" {
  export: List<Text> = ["!Type:Invst|D1/25/96|NBuy|YA|Q100|T900", "D1/25/97|NStkSplit|YA|Q20"]
  expect flags_of(export + export).map(flag => flag.line else 0) == [14, 20]
}

test "a split that's recorded under both of a security's names is flagged" {
  records: List<Text> = ["D1/25/97|NStkSplit|YOld|Q20", "D1/25/97|NStkSplit|YNew|Q20"]
  expect flags_of(records).is_empty()
  expect flags_of(records, renames: ["Old=New"]) is [Flag { line: some(6), .. }]
}

test "like trades are only flagged if they stand apart" {
  trade = "D1/25/96|{each("NBuy|T9|Q1", "NSell|Q1", "NShrsIn|Q1", "NShrsOut|Q1", "NRtrnCap|T9")}|YA"
  expect flags_of([trade, "D1/25/96|NSell|YB|Q1", trade]).is_empty()
  expect flags_of([trade, "!Account|NIRA", "!Type:Invst", trade]).is_empty()
  expect flags_of([trade, "D1/26/96|NSell|YB|Q1", trade]).size == 1
  expect flags_of([trade, "!Type:Invst", trade]).size == 1
}

// The rest checks which splits are flagged, against a model that compares every two of them.

// The first two are one ratio.
table Factor    | written: Str | after: Int {
  double        | "20"         | 2
  double_again  | "4:2"        | 2
  three_for_two | "15"         | 3
}

table Day   | offset: Int {
  first     | 0
  second    | 1
  just_near | 31
  just_far  | 32
  third     | 63
}

data Split { is_ira: Bool, is_acme: Bool, factor: Factor, day: Day }
type Splits = List<Split> where it.size <= 12

fn Split.account(self) -> Text {
  if @is_ira { "IRA" } else { "Joint" }
}

fn Split.security(self) -> Text {
  if @is_acme { "Acme" } else { "Bell" }
}

fn Split.date(self) -> Date {
  Date.of(1999, 12, 15)?.plus_days(@day.offset) else panic("that's a date")
}

fn Split.is_like(self, other: Split) -> Bool {
  @is_ira == other.is_ira and @is_acme == other.is_acme and @factor.after == other.factor.after
}

// Every record takes nine lines, with its account and its header.
fn line_of(position: Int) -> Int { 9 * position + 5 }

test "a split repeats the earliest like it in the 31 days before, in any order of the file" (
  splits: Splits,
) {
  var records: List<Text> = [], expected = List<Text>()
  for at, split in splits {
    records.append([
      "!Account|N{split.account()}",
      "!Type:Invst|D{date_text(split.date(), :mdy)}|NStkSplit|Y{split.security()}|Q{split.factor.written}",
    ])
    twins = List.filled_by(splits.size, other => other).filter(other => {
      gap = split.day.offset - splits[other].day.offset
      split.is_like(splits[other]) and (0 < gap <= 31 or (gap == 0 and other < at))
    })

    earliest = twins.min_by(other => (splits[other].day.offset, other)) else continue
    expected.push(
      "Line {line_of(at)}: {split.date()}, {split.security()} in {split.account()}: this repeats line {line_of(earliest)}, and both were followed. If it only happened once, delete one of them."
    )
  }

  input = file(records + ["!Type:Invst|D1/25/2001|NDiv"])
  shown = printed.read(printout.make(input, Choices { order: :mdy }))
  expect shown.flags_with("repeats") == expected
}
