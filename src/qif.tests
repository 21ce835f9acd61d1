test "a letter names each field, and a caret ends the record" {
  sections = read("!Type:Invst\nD1/2/96\nYAcme Corp \nM\n^\n\nNSell\n^\n")
  expect sections.size == 1
  records = sections[0].records
  expect records.map(record => record.line) == [2, 7]
  expect records[0].get('Y') == "Acme Corp"
  expect records[0].get('M') is none
}

test "any line ending will do" {
  ending = each("\n", "\r\n", "\r")
  expect read("\u{feff}!Type:Invst{ending}NBuy{ending}^{ending}\u{1a}") == read("\nNBuy\n^")
}

test "a section belongs to the account named last" {
  sections = read("""
    !Option:AutoSwitch
    !Account
    NChecking
    ^
    NIRA
    ^
    !Clear:AutoSwitch
    !Account
    NBrokerage
    ^
    !type:invst
    NBuy
    ^!Type:Oth A
    T5
    ^
    """)
  expect sections.map(section => section.kind) == [:accounts, :accounts, :investments, :banking]
  expect sections[2].account == "Brokerage"
}

test "a record with no caret is marked" {
  for section in read("NBuy\n!Type:Invst\nNSell\nQ1") { expect not section.records[0].is_finished }
}

test "a line that isn't UTF-8 is Windows-1252" {
  expect decode([0x4c, 0x92, 0x4f, 0x72, 0xe9, 0x61, 0x6c]) == "L’Oréal"
  expect windows_letters.size == 32
}

table Line | text: Str       | field: Str? {
  date     | "D1/2/96"       | "D1/2/96"
  padded   | "  Y Acme\t"    | "YAcme"
  letter   | "M"             | "M"
  joined   | "^NBuy"         | "NBuy"
  caret    | "^"             | none
  blank    | " "             | none
  header   | "!Type:Invst"   | none
  option   | "!Option:Other" | none
}

table Ending | text: Str {
  unix       | "\n"
  dos        | "\r\n"
  mac        | "\r"
}

test "every field is in one record, which only a caret or a header ends" (
  lines: List<(Line, Ending)>,
) {
  var input = "", expected = List<(List<Text>, Bool)>(), fields = List<Text>()
  for index, (line, ending) in lines {
    input.add("{line.text}{ending.text}")
    if line is :caret | :joined | :header and not fields.is_empty() {
      expected.push((replace(edit fields, []), line is not :header))
    }

    if line.field is some(field) { fields.push("{index + 1} {field}") }
  }

  if not fields.is_empty() { expected.push((fields, false)) }
  records = read(input).flat_map(section => section.records)
  found = records.map(record => {
    (
      record.fields.map(field => "{field.line} {Char(field.letter)}{field.value}"),
      record.is_finished,
    )
  })

  expect found == expected
  expect records.all(record => record.line == record.fields[0].line)
}
