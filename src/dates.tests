import ./samples { date_text }

fn iso(text: Str, order: Order = :mdy) -> Text? { "{try read(text, order)}" }

expect iso("1/ 2/96") == "1996-01-02"
expect iso("1/ 2/96", :dmy) == "1996-02-01"
expect iso("96.01.02", :ymd) == "1996-01-02"
expect iso("1/ 2' 3") == "2003-01-02"
expect iso("12/25'2004") == "2004-12-25"
expect iso("1/2'55") == "1955-01-02"
expect iso("1/2/49") == "2049-01-02"
expect iso("1/2/50") == "1950-01-02"
expect iso("2/29/00") == "2000-02-29"
expect iso(each("1996-12-25", "25-Dec-96", "December 25, 1996"), each(Order.all)) == "1996-12-25"
expect iso(each("", "2/29/97", "1/2", "1/2/103", "1/2/3/4", "x/2/96", "1/2/0096")) is none

test "every day from 1950 to 2049 reads back from a two-digit year, whatever comes before it" {
  order = each(Order.all)
  mark = if order is :ymd { "/" } else { each("/", "-", ".", "'", " '", "/'") }
  first = Date.of(1950, 1, 1) else panic("that's a date")
  for day in first.through(Date.of(2049, 12, 31) else panic("that's a date")) {
    text = date_text(day, order)
    (start, some(end)) = text.cut_last('/') else panic("a date has slashes")
    expect read("{start}{mark}{end}", order) == day
  }
}

const spellings = "January Jan,February Feb,March Mar,April Apr,May,June Jun,July Jul,August Aug,"
  + "September Sep Sept,October Oct,November Nov,December Dec"

test "every month's name is read, in any case and any order, before or after the day" {
  order = each(Order.all)
  for index, names in spellings.split(',').list() {
    for name in names.words()
        .list()
        .flat_map(word => ["{word}", word.upper_ascii(), word.lower_ascii()]) {
      for text in [
        "{name} 4, 1996",
        "{name}. 04 96",
        "{name}-4'96",
        "4 {name} 1996",
        "04-{name}-96",
        "1996 {name} 4",
      ] {
        expect (text, read(text, order)) == (text, Date.of(1996, index + 1, 4))
      }
    }
  }
}

fn settled(texts: [Str]) -> Settled {
  var run = List<Written>()
  for index, text in texts { run.push(Written { line: index + 1, text }) }
  settle([run])
}

test "one late date settles the whole file" {
  expect settled(["1/2/96", "3/4/97", "25/4/98"])
    == Settled { order: :dmy, reason: :shown_by(Written { line: 3, text: "25/4/98" }) }
  expect settled(["1/2/96", "4/25/98"]) is Settled { order: :mdy, reason: :shown_by(_) }
  expect settled(["96/01/02", "98/04/25", "01/02/03"])
    is Settled { order: :ymd, reason: :shown_by(_) }
}

test "a date that's wrong in any order isn't evidence" {
  expect settled(["31/2/96", "4/25/98", "soon"]) is Settled { order: :mdy, reason: :shown_by(_) }
}

test "the sequence of the records settles what no one date does" {
  expect settled(["5/1/96", "2/3/96", "7/6/96"]) == Settled { order: :dmy, reason: :sequence }
  expect settled(["6/7/96", "3/2/96", "1/5/96"]) == Settled { order: :mdy, reason: :sequence }
}

test "an order that the file doesn't settle is called a guess" {
  expect settled(["1/2/96", "3/4/97"]) == Settled { order: :mdy, reason: :guess }
  expect settled(["1/2/05", "31/02/05"]).reason == :guess
  expect settled(["13/01/20", "14/01/05", "15/01/12"]) == Settled { order: :dmy, reason: :guess }
}

test "no guess is needed if the order makes no difference" {
  expect settled(["1/1/96", "1997-03-04"]).reason == :no_difference
  expect settle([]).reason == :no_difference
}

test "a file that mixes orders is refused" {
  expect settled(["1/25/96", "25/1/97"]) fails Mixed { .. }
}

test "dates that would be in sequence with the year first too are a guess" {
  expect settled(["15/03/14", "16/04/20"]) == Settled { order: :dmy, reason: :guess }
  expect settled(["1/1/05", "2/2/06"]) == Settled { order: :mdy, reason: :guess }
  expect settled(["15/03/14", "28/04/14", "2/05/14"])
    is Settled { order: :dmy, reason: :shown_by(_) }
}

test "a file that has the year first in some dates and last in others is a guess" {
  expect settled(["96/01/25", "01/02/03", "4/25/04", "4/26/04"])
    == Settled { order: :mdy, reason: :guess }
  expect settled(["96/01/25", "97/01/25", "98/01/25", "4/25/04"])
    == Settled { order: :ymd, reason: :guess }
}

type FirstYear = Int where 1950 <= it <= 2040
type Gap = Int where 0 <= it <= 400
type Gaps = List<Gap> where 1 <= it.size <= 8

test "dates in sequence are read as they were meant, or are called a guess" (
  first_year: FirstYear,
  gaps: Gaps,
  order: Order,
  is_reversed: Bool,
) {
  var days = List<Date>(), day = Date.of(first_year, 1, 1) else panic("that's a date")
  for gap in gaps {
    day = day.plus_days(gap) else panic("that's before 2050")
    days.push(day)
  }

  if is_reversed { days.reverse() }
  texts = days.map(meant => date_text(meant, order))
  found = settled(texts)
  for index, text in texts {
    expect read(text, order) == days[index]
    expect found.reason is :guess or read(text, found.order) == days[index]
  }

  run = texts.map(text => Written { line: 1, text })
  expect is_newest_first(run, order) == (days[0] > days[days.size - 1])
}

test "one date that's out of place doesn't hide that the year may be first" {
  texts: List<Text> = ["15/03/14", "16/04/20", "16/04/02", "17/01/28", "18/05/09", "19/05/19"]
  expect settled(texts).reason is :guess
}
