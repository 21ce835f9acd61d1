import ./samples { file }

fn history(records: [Text]) -> History { read(file(records), Choices {}) }

fn lines(records: [Text]) -> List<Int> { history(records).entries.map(entry => entry.line) }

test "entries come oldest first, and a day's in the order they were written" {
  expect lines([
    "D1/25/99|NSell|YA|Q1",
    "D1/25'01|NSell|YA|Q1",
    "D1/25/96|NSell|YA|Q1",
    "D1/25/99|NSell|YA|Q1",
  ]) == [11, 1, 16, 6]
}

test "a file that runs newest first is read from its end" {
  expect lines(["D1/25/99|NSell|YA|Q1", "D1/25/99|NSell|YA|Q1", "D1/25/96|NDiv"]) == [6, 1]
}

test "a date outside the investments settles the order" {
  evidence = each("!Type:Bank|D25/12/96|T5", `!Type:Prices|"A",12 3/8,"25/12/96"`)
  found = history(["D1/2/96|NSell|YA|Q1", evidence])
  expect "{found.entries[0].date}" == "1996-02-01"
  expect found.flags.is_empty()
}

test "a guess at the order is flagged until the user chooses" {
  expect history(["D1/2/96|NSell|YA|Q1"]).flags is [Flag { line: none, .. }]
  chosen = read(file(["D1/2/96|NSell|YA|Q1"]), Choices { order: :dmy })
  expect chosen.flags.is_empty() and chosen.entries[0].date.month == 2
}

test "a name keeps its first spelling" {
  found = history(["D1/25/96|NSell|YAcme|Q1", "D1/26/96|NSell|YACME|Q1"])
  expect found.entries[1].place.security == "Acme"
}

test "a record that's left out is flagged, even under the wrong header" {
  found = history([
    "D1/25/96|NBuy|YA",
    "!Type:Memorized|KI|NBuy|YA|Q1",
    "!Type:Invts|D1/25/96|NBuy|YA|Q1",
  ])
  expect found.flags == [
    Flag { line: 1, message: "This record (Buy A) was left out: it has no number of shares." },
    Flag {
      line: 12,
      message: "This record (Buy A) was left out: it isn't under a !Type:Invst header.",
    },
  ]
}

test "a trade under the wrong header is flagged even if it lacks a field" {
  trade = each("NSell|YA|T5", "NSell|Q1", "YA|Q1", "NRtrnCap|YA|T5")
  expect history(["D1/25/96|NDiv", "!Type:Bank|D1/25/96|{trade}"]).flags
    is [Flag { line: some(5), .. }]
}

test "the file's other lists aren't taken for trades" {
  other = each("!Type:Cat|NSell|DSales", "!Account|NBuy|TInvst", "!Type:Bank|D1/25/96|N101|T5")
  expect history(["D1/25/96|NDiv", other]).flags.is_empty()
}

test "a file with no investments is refused" {
  text = each("", "Dear Sir,\nthank you", "!Type:Bank\nD1/25/96\nN101\nT5\n^\n")
  expect read(text, Choices {}) fails NoInvestments {}
}

test "a file that's cut short outside its investments is flagged" {
  rest = each("!Type:Bank\nD1/25/97\nT-4", "!Account\nNRoth I", "!Type:Security\nNAcme\n")
  input = file(["D1/25/96|NBuy|YA|Q1|T1"]) + rest
  expect read(input, Choices {}).flags is [Flag { line: some(8), .. }]
}
