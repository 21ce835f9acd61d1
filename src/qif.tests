test "a letter names each field, and a caret ends the record" {
  sections = read("!Type:Invst\nD1/2/96\nYAcme Corp \nM\n^\n\nNSell\n^\n")
  expect sections.size == 1
  records = sections[0].records
  expect records.map(record => record.line) == [2, 7]
  expect records[0].get('Y') == "Acme Corp"
  expect records[0].get('M') is none
}

test "any line ending will do" {
  ending = each("\n", "\r\n", "\r")
  expect read("\u{feff}!Type:Invst{ending}NBuy{ending}^{ending}\u{1a}") == read("\nNBuy\n^")
}

test "a section belongs to the account named last" {
  sections = read("""
    !Option:AutoSwitch
    !Account
    NChecking
    ^
    NIRA
    ^
    !Clear:AutoSwitch
    !Account
    NBrokerage
    ^
    !type:invst
    NBuy
    ^!Type:Oth A
    T5
    ^
    """)
  expect sections.map(section => section.kind) == [:accounts, :accounts, :investments, :banking]
  expect sections[2].account == "Brokerage"
}

test "a record with no caret is marked" {
  for section in read("NBuy\n!Type:Invst\nNSell\nQ1") { expect not section.records[0].is_finished }
}

test "a line that isn't UTF-8 is Windows-1252" {
  expect decode([0x4c, 0x92, 0x4f, 0x72, 0xe9, 0x61, 0x6c]) == "L’Oréal"
  expect windows_letters.size == 32
}
