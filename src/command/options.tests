// The flags that ask for --dates, --splits or --rename, and what those options do.
import server/scenarios
import ../main { clean_report, flagged_report, refusal, run }
import ../samples { file }

with scenarios

test "options say how dates and splits are written" {
  input = file(["D1/2/96|NBuy|YA|Q5|T9", "D1/2/97|NStkSplit|YA|Q2"])
  result = run(input, "--dates dmy --splits plain")
  expect result.exit_code == 0 and result.stdout.contains("1996-02-01  bought      10  9.00")
}

test "a shared symbol suggests a renaming, and --rename follows it" {
  input = file([
    "!Type:Security|NPhilip Morris|SMO",
    "NAltria|SMO",
    "!Type:Invst|D1/25/96|NBuy|YPhilip Morris|Q100|T900",
    "D1/25' 5|NSell|YAltria|Q40",
  ])
  apart = run(input)
  expect apart.exit_code == 1 and apart.stdout.contains(`--rename "Philip Morris=Altria"`)
  joined = run(input, `--rename "Philip Morris=Altria"`)
  expect joined.exit_code == 0
  expect joined.stdout.contains("Altria    1996-01-25  bought      60  540.00")
  expect run(input, "--rename Kraft=Altria")
    == refusal(`--rename: the file has no shares of "Kraft"`)
}

fn in_need_of_options() -> Text {
  file([
    "!Type:Security|NOld Acme|SACM",
    "NNew Acme|SACM",
    "!Type:Invst|D1/2/96|NBuy|YOld Acme|Q100|T1000.00",
    "D3/4/97|NStkSplit|YOld Acme|Q2",
    "D5/6/98|NBuy|YNew Acme|Q10|T150.00",
  ])
}

test "a guessed order, a shared symbol and an unclear split are each flagged" {
  input = in_need_of_options()
  expected = """
    Dates are read as month/day/year, which is a guess.

    Still held
    Security  Date        How     Shares      Cost  Line
    New Acme  1998-05-06  bought      10    150.00    20

    Old Acme  1996-01-02  bought      20  1,000.00     9

    Splits, renamings and transfers
    1997-03-04  Old Acme split 1 for 5: 100 became 20

    Cost sold or removed      0.00
    Cost remaining        1,150.00
    Cost paid             1,150.00

    FLAGGED: 3 things to check
    The file doesn't settle the order of its dates. If they aren't month/day/year, say so with --dates.
    Line 2: Old Acme and New Acme both have the symbol ACM, but were kept apart. If one became the other, add --rename "Old Acme=New Acme".
    Line 15: This split was read as 1 for 5, as Quicken writes it. If it was 2 for 1, add --splits plain. If not, add --splits quicken.

    """
  expect run(input) == flagged_report(expected)
}

test "--dates, --splits and --rename together settle all three" {
  input = in_need_of_options()
  expected = """
    Dates are read as day/month/year, as you asked.

    Still held
    Security  Date        How     Shares      Cost  Line
    New Acme  1996-02-01  bought     200  1,000.00     9
    New Acme  1998-06-05  bought      10    150.00    20
    New Acme  total                  210  1,150.00

    Splits, renamings and transfers
    1997-04-03  New Acme split 2 for 1: 100 became 200

    Cost sold or removed      0.00
    Cost remaining        1,150.00
    Cost paid             1,150.00

    """
  expect run(input, `--dates dmy --splits plain --rename "Old Acme=New Acme"`)
    == clean_report(expected)
}
