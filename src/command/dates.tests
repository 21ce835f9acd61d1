// The order of a file's dates.
import server/scenarios
import ../main { clean_report, flagged_report, refusal, run }
import ../samples { file }

with scenarios

test "the report says when the sequence of the records settled the order" {
  input = file(["D5/1/96|NBuy|YA|Q5|T9", "D2/3/96|NDiv", "D7/6/96|NDiv"])
  result = run(input)
  expect result.exit_code == 0 and result.stdout.contains("1996-01-05")
  expect result.stdout.lines()[0]
    == "Dates are read as day/month/year, because only that puts the records in sequence."
}

test "dates that begin with June, July or Sept are read" {
  input = file([
    "!Type:Invst|DJune 14, 1996|NBuy|YAcme|Q100|T1000.00",
    "DMarch 14, 1997|NBuy|YAcme|Q100|T3000.00",
    "DMay 14, 1998|NSell|YAcme|Q100",
    "DJULY 4 98|NBuy|YAcme|Q10|T400.00",
    "DSept. 5, 1999|NBuy|YAcme|Q5|T210.00",
  ])
  expected = """
    Dates read the same with the month or the day first.

    Still held
    Security  Date        How     Shares      Cost  Line
    Acme      1997-03-14  bought     100  3,000.00     8
    Acme      1998-07-04  bought      10    400.00    19
    Acme      1999-09-05  bought       5    210.00    25
    Acme      total                  115  3,610.00

    Cost sold or removed  1,000.00
    Cost remaining        3,610.00
    Cost paid             4,610.00

    """
  expect run(input) == clean_report(expected)
}

test "a day-first file that runs newest first is followed from its end" {
  input = file([
    "!Type:Invst|D20/6' 5|NSell|YBell|Q50",
    "D15/3' 2|NSell|YAcme|Q100",
    "D1/4/99|NStkSplit|YAcme|Q13.333",
    "D2/5/97|NBuy|YBell|Q30|I20",
    "D25/1/96|NBuy|YAcme|Q300|I12 3/8|O30",
  ])
  expected = """
    Dates are read as day/month/year, because line 2 has 20/6' 5.

    Still held
    Security  Date        How     Shares      Cost  Line
    Acme      1996-01-25  bought     300  2,806.87    23

    Splits, renamings and transfers
    1999-04-01  Acme split 4 for 3: 300 became 400

    Cost sold or removed  1,535.63
    Cost remaining        2,806.87
    Cost paid             4,342.50

    FLAGGED: 1 thing to check
    Line 2: 2005-06-20, Bell: 50 sold, but the history shows only 30. No purchase was invented for the missing 20.

    """
  expect run(input) == flagged_report(expected)
}

test "a file with dates in two orders is refused" {
  input = file([
    "!Type:Invst|D1/25/96|NBuy|YAcme|Q100|T1000.00",
    "D25/1/97|NSell|YAcme|Q10",
  ])
  expect run(input) == refusal(
    "line 2 has the month first (1/25/96), but line 8 has the day first (25/1/97). Correct one, or choose with --dates"
  )
}
