// These tests run the real main on a simulated machine.
import server/scenarios { CommandResult, run_command }
import ./samples { file }

with scenarios

fn run_with(arguments: Str, input: Str) -> CommandResult {
  var ended = CommandResult {}
  scenarios.run(main, autostart: false, () => { ended = run_command(arguments, input) })
  ended
}

// Gives the command this file on its standard input.
pub fn run(input: Str, options: Str = "") -> CommandResult { run_with("- {options}", input) }

// The three ways that a run can end.
pub fn clean_report(text: Str) -> CommandResult { CommandResult { stdout: text } }
pub fn flagged_report(text: Str) -> CommandResult { CommandResult { exit_code: 1, stdout: text } }

pub fn refusal(message: Str) -> CommandResult {
  CommandResult { exit_code: 2, stderr: "qiflots: {message}\n" }
}

test "the table shows each surviving purchase" {
  input = file([
    "!Type:Invst|D1/25/96|NBuy|YZenith|Q100|I12 3/8|O30",
    "D2/1/96|NBuy|YAcme|Q1,000|T9,000",
    "D6/1/97|NReinvDiv|YZenith|Q2.125|T40",
    "D1/2/98|NStkSplit|YZenith|Q20",
    "D1/2' 3|NSell|YZenith|Q150",
  ])
  expected = """
    Dates are read as month/day/year, because line 2 has 1/25/96.

    Still held
    Security  Date        How           Shares      Cost  Line
    Acme      1996-02-01  bought      1,000     9,000.00     9

    Zenith    1996-01-25  bought         50       316.87     2
    Zenith    1997-06-01  reinvested      4.25     40.00    15
    Zenith    total                      54.25    356.87

    Splits, renamings and transfers
    1998-01-02  Zenith split 2 for 1: 102.125 became 204.25

    Cost sold or removed     950.63
    Cost remaining         9,356.87
    Cost paid             10,307.50

    """
  expect run(input) == clean_report(expected)
}

test "flags end the report, and the exit code is 1" {
  input = file([
    "!Account|NIRA",
    "!Type:Invst|D1/2/96|NSell|YA|Q5",
    "D3/4/97|NBuy|YA|Q2",
  ])
  expected = """
    Dates are read as month/day/year, which is a guess.

    Still held in IRA
    Security  Date        How     Shares     Cost  Line
    A         1997-03-04  bought       2  unknown    10

    Cost sold or removed  0.00
    Cost remaining        0.00
    Cost paid             0.00
    These totals leave out the costs that are unknown.

    FLAGGED: 3 things to check
    The file doesn't settle the order of its dates. If they aren't month/day/year, say so with --dates.
    Line 5: 1996-01-02, A in IRA: 5 sold, but the history shows none. No purchase was invented for the missing 5.
    Line 10: The cost of this purchase is unknown: it has no total and no price.

    """
  expect run(input) == flagged_report(expected)
}

test "the report says when the sequence of the records settled the order" {
  input = file(["D5/1/96|NBuy|YA|Q5|T9", "D2/3/96|NDiv", "D7/6/96|NDiv"])
  result = run(input)
  expect result.exit_code == 0 and result.stdout.contains("1996-01-05")
  expect result.stdout.lines()[0]
    == "Dates are read as day/month/year, because only that puts the records in sequence."
}

test "options say how dates and splits are written" {
  input = file(["D1/2/96|NBuy|YA|Q5|T9", "D1/2/97|NStkSplit|YA|Q2"])
  result = run(input, "--dates dmy --splits plain")
  expect result.exit_code == 0 and result.stdout.contains("1996-02-01  bought      10  9.00")
}

test "a shared symbol suggests a renaming, and --rename follows it" {
  input = file([
    "!Type:Security|NPhilip Morris|SMO",
    "NAltria|SMO",
    "!Type:Invst|D1/25/96|NBuy|YPhilip Morris|Q100|T900",
    "D1/25' 5|NSell|YAltria|Q40",
  ])
  apart = run(input)
  expect apart.exit_code == 1 and apart.stdout.contains(`--rename "Philip Morris=Altria"`)
  joined = run(input, `--rename "Philip Morris=Altria"`)
  expect joined.exit_code == 0
  expect joined.stdout.contains("Altria    1996-01-25  bought      60  540.00")
  expect run(input, "--rename Kraft=Altria")
    == refusal(`--rename: the file has no shares of "Kraft"`)
}

test "a name can't send commands to the terminal" {
  input = file(["!Account|N\u{1b}[2J", "!Type:Invst|D1/25/96|NBuy|Y\u{1b}[2J|Q5", "N\u{1b}"])
  expect not run(input).stdout.has('\u{1b}')
}

test "no table is made from a file that can't be understood" {
  expect run_with("x", "") == refusal(`"x": no such file or folder`)
  expect run("") == refusal("the file has no QIF investment records")
  expect run(file(["D1/25/96|NDiv", "D25/1/97|NDiv"])) == refusal(
    "line 1 has the month first (1/25/96), but line 4 has the day first (25/1/97). Correct one, or choose with --dates"
  )
  huge = "D1/25/96|NBuy|YA|Q9000000000|T1"
  expect run(file([huge, huge])) == refusal("line 7 makes a total too large to count")
}

test "a split that only one account records is flagged in the other" {
  input = file([
    "!Account|NIRA|TInvst",
    "!Type:Invst|D1/25/96|NBuy|YAcme|Q100|T4000.00",
    "D6/16/98|NStkSplit|YAcme|Q20",
    "!Account|NJoint|TInvst",
    "!Type:Invst|D3/14/96|NBuy|YAcme|Q100|T4200.00",
    "D9/20/01|NSell|YAcme|Q100|T3000.00",
  ])
  expected = """
    Dates are read as month/day/year, because line 6 has 1/25/96.

    Still held in IRA
    Security  Date        How     Shares      Cost  Line
    Acme      1996-01-25  bought     200  4,000.00     6

    Splits, renamings and transfers
    1998-06-16  Acme in IRA split 2 for 1: 100 became 200

    Cost sold or removed  4,200.00
    Cost remaining        4,000.00
    Cost paid             8,200.00

    FLAGGED: 1 thing to check
    Line 12: 1998-06-16, Acme in Joint: 100 held, but only another account records this split. If it applies here too, add a record of it.

    """
  expect run(input) == flagged_report(expected)
}

test "a split isn't missed by an account that records it 31 days later, or held none" {
  input = file([
    "!Account|NIRA|TInvst",
    "!Type:Invst|D1/25/96|NBuy|YAcme|Q100|T4000.00",
    "D6/16/98|NStkSplit|YAcme|Q20",
    "!Account|NJoint|TInvst",
    "!Type:Invst|D3/14/96|NBuy|YAcme|Q50|T2100.00",
    "D7/17/98|NStkSplit|YAcme|Q20",
    "!Account|NTrust|TInvst",
    "!Type:Invst|D3/14/96|NBuy|YAcme|Q10|T420.00",
    "D6/15/98|NSell|YAcme|Q10|T600.00",
    "D7/17/98|NBuy|YAcme|Q30|T900.00",
  ])
  expected = """
    Dates are read as month/day/year, because line 6 has 1/25/96.

    Still held in IRA
    Security  Date        How     Shares      Cost  Line
    Acme      1996-01-25  bought     200  4,000.00     6

    Still held in Joint
    Security  Date        How     Shares      Cost  Line
    Acme      1996-03-14  bought     100  2,100.00    22

    Still held in Trust
    Security  Date        How     Shares    Cost  Line
    Acme      1998-07-17  bought      30  900.00    50

    Splits, renamings and transfers
    1998-06-16  Acme in IRA split 2 for 1: 100 became 200
    1998-07-17  Acme in Joint split 2 for 1: 50 became 100

    Cost sold or removed    420.00
    Cost remaining        7,000.00
    Cost paid             7,420.00

    """
  expect run(input) == clean_report(expected)
}

test "splits that are 32 days apart are each flagged in the other account" {
  input = file([
    "!Account|NIRA|TInvst",
    "!Type:Invst|D1/25/96|NBuy|YAcme|Q100|T4000.00",
    "D6/16/98|NStkSplit|YAcme|Q20",
    "!Account|NJoint|TInvst",
    "!Type:Invst|D3/14/96|NBuy|YAcme|Q50|T2100.00",
    "D7/18/98|NStkSplit|YAcme|Q20",
  ])
  expected = """
    Dates are read as month/day/year, because line 6 has 1/25/96.

    Still held in IRA
    Security  Date        How     Shares      Cost  Line
    Acme      1996-01-25  bought     200  4,000.00     6

    Still held in Joint
    Security  Date        How     Shares      Cost  Line
    Acme      1996-03-14  bought     100  2,100.00    22

    Splits, renamings and transfers
    1998-06-16  Acme in IRA split 2 for 1: 100 became 200
    1998-07-18  Acme in Joint split 2 for 1: 50 became 100

    Cost sold or removed      0.00
    Cost remaining        6,100.00
    Cost paid             6,100.00

    FLAGGED: 2 things to check
    Line 12: 1998-06-16, Acme in Joint: 50 held, but only another account records this split. If it applies here too, add a record of it.
    Line 28: 1998-07-18, Acme in IRA: 200 held, but only another account records this split. If it applies here too, add a record of it.

    """
  expect run(input) == flagged_report(expected)
}

test "a sale with the rarer sign under its header is flagged" {
  input = file([
    "!Account|NIRA|TInvst",
    "!Type:Invst|D1/25/96|NBuy|YAcme|Q100|T4000.00",
    "D6/16/98|NSell|YAcme|Q30|T1500.00",
    "D6/17/98|NSell|YAcme|Q-30|T-1500.00",
    "!Account|NJoint|TInvst",
    "!Type:Invst|D1/25/96|NBuy|YBell|Q100|T1000.00",
    "D6/16/98|NSell|YBell|Q-10|T150.00",
    "D6/17/98|NSellX|YBell|Q10|T150.00",
    "D6/18/98|NSell|YBell|Q-5|T75.00",
    "!Account|NTrust|TInvst",
    "!Type:Invst|D1/25/96|NBuy|YZed|Q100|T2000.00",
    "D6/16/98|NSell|YZed|Q-10|T250.00",
    "D6/17/98|NSell|YZed|Q-20|T500.00",
  ])
  expected = """
    Dates are read as month/day/year, because line 6 has 1/25/96.

    Still held in IRA
    Security  Date        How     Shares      Cost  Line
    Acme      1996-01-25  bought      40  1,600.00     6

    Still held in Joint
    Security  Date        How     Shares    Cost  Line
    Bell      1996-01-25  bought      75  750.00    29

    Still held in Trust
    Security  Date        How     Shares      Cost  Line
    Zed       1996-01-25  bought      70  1,400.00    58

    Cost sold or removed  3,250.00
    Cost remaining        3,750.00
    Cost paid             7,000.00

    FLAGGED: 2 things to check
    Line 18: 1998-06-17, Acme in IRA: 30 sold, though other sales here have the opposite sign. If this undoes a sale, delete both.
    Line 41: 1998-06-17, Bell in Joint: 10 sold, though other sales here have the opposite sign. If this undoes a sale, delete both.

    """
  expect run(input) == flagged_report(expected)
}

test "a merger that gives no cost is flagged as a guess" {
  input = file([
    "!Account|NIRA|TInvst",
    "!Type:Invst|D1/25/96|NBuy|YAcme|Q100|T4000.00",
    "D2/26/96|NBuy|YZed|Q50|T900.00",
    "D12/28/05|NShrsOut|YAcme|Q100",
    "D12/28/05|NShrsIn|YBell|Q37",
    "D3/15/07|NShrsOut|YZed|Q50",
    "D3/15/07|NShrsIn|YNew Zed|Q80|T900.00",
  ])
  expected = """
    Dates are read as month/day/year, because line 6 has 1/25/96.

    Still held in IRA
    Security  Date        How     Shares      Cost  Line
    Bell      1996-01-25  bought      37  4,000.00     6

    New Zed   1996-02-26  bought      80    900.00    12

    Splits, renamings and transfers
    2005-12-28  100 Acme in IRA became 37 Bell in IRA, at the same cost of 4,000.00
    2007-03-15  50 Zed in IRA became 80 New Zed in IRA, at the same cost of 900.00

    Cost sold or removed      0.00
    Cost remaining        4,900.00
    Cost paid             4,900.00

    FLAGGED: 1 thing to check
    Line 23: 2005-12-28, Bell in IRA: taken for a merger from Acme, which is a guess. If that's wrong, give unrelated records different dates.

    """
  expect run(input) == flagged_report(expected)
}

test "shares that two accounts swap keep their own dates and costs" {
  input = file([
    "!Account|NIRA|TInvst",
    "!Type:Invst|D1/25/96|NBuy|YAcme|Q100|T4000.00",
    "D12/28/05|NShrsOut|YAcme|Q100",
    "D12/28/05|NShrsIn|YBell|Q100",
    "!Account|NJoint|TInvst",
    "!Type:Invst|D3/14/97|NBuy|YBell|Q100|T900.00",
    "D12/28/05|NShrsOut|YBell|Q100",
    "D12/28/05|NShrsIn|YAcme|Q100",
  ])
  expected = """
    Dates are read as month/day/year, because line 6 has 1/25/96.

    Still held in IRA
    Security  Date        How     Shares    Cost  Line
    Bell      1997-03-14  bought     100  900.00    27

    Still held in Joint
    Security  Date        How     Shares      Cost  Line
    Acme      1996-01-25  bought     100  4,000.00     6

    Splits, renamings and transfers
    2005-12-28  100 Acme in IRA became 100 Acme in Joint, at the same cost of 4,000.00
    2005-12-28  100 Bell in Joint became 100 Bell in IRA, at the same cost of 900.00

    Cost sold or removed      0.00
    Cost remaining        4,900.00
    Cost paid             4,900.00

    """
  expect run(input) == clean_report(expected)
}

test "a minus sign on a commission is ignored" {
  input = file(["!Type:Invst|D1/25/96|NBuy|YAcme|Q100|I12 3/8|O-39.00"])
  expected = """
    Dates are read as month/day/year, because line 2 has 1/25/96.

    Still held
    Security  Date        How     Shares      Cost  Line
    Acme      1996-01-25  bought     100  1,276.50     2

    Cost sold or removed      0.00
    Cost remaining        1,276.50
    Cost paid             1,276.50

    """
  expect run(input) == clean_report(expected)
}

test "accounts whose names differ only in case are one account" {
  input = file([
    "!Account|NIRA|TInvst",
    "!Type:Invst|D1/25/96|NBuy|YAcme|Q100|T4000.00",
    "!Account|NIra|TInvst",
    "!Type:Invst|D3/14/97|NBuy|YAcme|Q50|T2500.00",
    "D6/16/98|NSell|YAcme|Q40|T2400.00",
  ])
  expected = """
    Dates are read as month/day/year, because line 6 has 1/25/96.

    Still held in IRA
    Security  Date        How     Shares      Cost  Line
    Acme      1996-01-25  bought      60  2,400.00     6
    Acme      1997-03-14  bought      50  2,500.00    17
    Acme      total                  110  4,900.00

    Cost sold or removed  1,600.00
    Cost remaining        4,900.00
    Cost paid             6,500.00

    """
  expect run(input) == clean_report(expected)
}

test "a return of capital comes before its day's purchase and sale" {
  input = file([
    "!Type:Port|D1/25/90|NBuy|YRealty|Q100|T1000.00",
    "D3/15/93|NBuy|YRealty|Q100|T2000.00",
    "D6/15/95|NReinvDiv|YRealty|Q100|T3000.00",
    "D3/15/99|NBuy|YRealty|Q10|T400.00",
    "D3/15/99|NSell|YRealty|Q50|T2000.00",
    "D3/15/99|NRtrnCapX|YRealty|U-100.00|L[Checking]",
  ])
  expected = """
    Dates are read as month/day/year, because line 2 has 1/25/90.

    Still held
    Security  Date        How         Shares      Cost  Line
    Realty    1990-01-25  bought          50    483.33     2
    Realty    1993-03-15  bought         100  1,966.66     8
    Realty    1995-06-15  reinvested     100  2,966.67    14
    Realty    1999-03-15  bought          10    400.00    20
    Realty    total                      260  5,816.66

    Splits, renamings and transfers
    1999-03-15  Realty returned 100.00 of capital, which lowered its cost by 100.00

    Cost sold or removed    583.34
    Cost remaining        5,816.66
    Cost paid             6,400.00
    The cost sold or removed includes 100.00 of capital returned.

    """
  expect run(input) == clean_report(expected)
}

test "what finds no cost to lower is flagged, in the return's own account" {
  input = file([
    "!Account|NIRA|TInvst",
    "!Type:Invst|D1/25/90|NBuy|YRealty|Q100|T100.00",
    "D3/15/93|NBuy|YRealty|Q100|T2000.00",
    "D6/15/95|NBuy|YRealty|Q100",
    "D3/15/99|NRtrnCap|YRealty|T900.00",
    "!Account|NJoint|TInvst",
    "!Type:Invst|D3/15/99|NRtrnCap|YRealty|T45.00",
  ])
  expected = """
    Dates are read as month/day/year, because line 6 has 1/25/90.

    Still held in IRA
    Security  Date        How     Shares      Cost  Line
    Realty    1990-01-25  bought     100      0.00     6
    Realty    1993-03-15  bought     100  1,700.00    12
    Realty    1995-06-15  bought     100   unknown    18
    Realty    total                  300   unknown

    Splits, renamings and transfers
    1999-03-15  Realty in IRA returned 900.00 of capital, which lowered its cost by 400.00
    1999-03-15  Realty in Joint returned 45.00 of capital, which lowered its cost by 0.00

    Cost sold or removed    400.00
    Cost remaining        1,700.00
    Cost paid             2,100.00
    The cost sold or removed includes 400.00 of capital returned.
    These totals leave out the costs that are unknown.

    FLAGGED: 3 things to check
    Line 18: The cost of this purchase is unknown: it has no total and no price.
    Line 23: 1999-03-15, Realty in IRA: 900.00 returned, but 200.00 of it found no cost to lower. That may be a taxable gain, or a purchase may be missing.
    Line 33: 1999-03-15, Realty in Joint: 45.00 returned, but 45.00 of it found no cost to lower. That may be a taxable gain, or a purchase may be missing.

    """
  expect run(input) == flagged_report(expected)
}

test "a sweep, a reinvestment, or another amount, day or account is no spin-off" {
  input = file([
    "!Account|NIRA|TInvst",
    "!Type:Invst|D1/25/90|NBuy|YRealty|Q100|T2000.00",
    "D3/15/99|NRtrnCap|YRealty|T45.00",
    "D3/15/99|NBuy|YMoney Fund|Q45|T45.00",
    "D6/15/99|NRtrnCap|YRealty|T46.00",
    "D6/15/99|NBuy|YRealty|Q2|T46.00",
    "D9/15/99|NRtrnCap|YRealty|T51.00",
    "D9/15/99|NReinvDiv|YBell|Q3|T51.00",
    "D9/15/99|NBuy|YBell|Q3|T51.01",
    "D9/16/99|NBuy|YBell|Q3|T51.00",
    "!Account|NJoint|TInvst",
    "!Type:Invst|D9/15/99|NBuy|YBell|Q3|T51.00",
  ])
  expected = """
    Dates are read as month/day/year, because line 6 has 1/25/90.

    Still held in IRA
    Security    Date        How         Shares      Cost  Line
    Bell        1999-09-15  reinvested       3     51.00    39
    Bell        1999-09-15  bought           3     51.01    45
    Bell        1999-09-16  bought           3     51.00    51
    Bell        total                        9    153.01

    Money Fund  1999-03-15  bought          45     45.00    17

    Realty      1990-01-25  bought         100  1,859.00     6
    Realty      1999-06-15  bought           2     45.00    28
    Realty      total                      102  1,904.00

    Still held in Joint
    Security  Date        How     Shares   Cost  Line
    Bell      1999-09-15  bought       3  51.00    62

    Splits, renamings and transfers
    1999-03-15  Realty in IRA returned 45.00 of capital, which lowered its cost by 45.00
    1999-06-15  Realty in IRA returned 46.00 of capital, which lowered its cost by 46.00
    1999-09-15  Realty in IRA returned 51.00 of capital, which lowered its cost by 51.00

    Cost sold or removed    142.00
    Cost remaining        2,153.01
    Cost paid             2,295.01
    The cost sold or removed includes 142.00 of capital returned.

    """
  expect run(input) == clean_report(expected)
}

test "a return with no total or with shares is left out, and a repeat is flagged" {
  input = file([
    "!Account|NIRA|TInvst",
    "!Type:Invst|D1/25/90|NBuy|YRealty|Q100|T2000.00",
    "D3/15/99|NRtrnCap|YRealty|Q0|T45.00",
    "D6/15/99|NRtrnCap|YRealty",
    "D9/15/99|NRtrnCap|YRealty|Q5|T45.00",
    "!Account|NIRA|TInvst",
    "!Type:Invst|D3/15/99|NRtrnCap|YRealty|T45.00",
  ])
  expected = """
    Dates are read as month/day/year, because line 6 has 1/25/90.

    Still held in IRA
    Security  Date        How     Shares      Cost  Line
    Realty    1990-01-25  bought     100  1,910.00     6

    Splits, renamings and transfers
    1999-03-15  Realty in IRA returned 45.00 of capital, which lowered its cost by 45.00
    1999-03-15  Realty in IRA returned 45.00 of capital, which lowered its cost by 45.00

    Cost sold or removed     90.00
    Cost remaining        1,910.00
    Cost paid             2,000.00
    The cost sold or removed includes 90.00 of capital returned.

    FLAGGED: 3 things to check
    Line 18: This record (RtrnCap Realty) was left out: it has no total.
    Line 22: This record (RtrnCap Realty) was left out: its action is only about cash, but it gives a number of shares.
    Line 33: 1999-03-15, Realty in IRA: this repeats line 12, and both were followed. If it only happened once, delete one of them.

    """
  expect run(input) == flagged_report(expected)
}

test "a spin-off's lots have their parents' dates, and are sold and split like any others" {
  input = file([
    "!Account|NJoint|TInvst",
    "!Type:Invst|D1/25/90|NBuy|YATT|Q100|T4000.00",
    "D3/15/93|NBuy|YATT|Q50|T2900.00",
    "D9/30/96|NSell|YLucent|Q0.6126|T28.00",
    "D9/30/96|NRtrnCap|YATT|T1931.31",
    "D9/30/96|NBuy|YLucent|Q48.6126|T1931.31",
    "D4/1/98|NStkSplit|YLucent|Q20",
  ])
  expected = """
    Dates are read as month/day/year, because line 6 has 1/25/90.

    Still held in Joint
    Security  Date        How         Shares      Cost  Line
    ATT       1990-01-25  bought    100       2,880.40     6
    ATT       1993-03-15  bought     50       2,088.29    12
    ATT       total                 150       4,968.69

    Lucent    1990-01-25  spun off   63.5916  1,098.44     6
    Lucent    1993-03-15  spun off   32.4084    811.71    12
    Lucent    total                  96       1,910.15

    Splits, renamings and transfers
    1996-09-30  ATT in Joint spun off 48.6126 Lucent, with 1,931.31 of its cost
    1998-04-01  Lucent in Joint split 2 for 1: 48 became 96

    Cost sold or removed     21.16
    Cost remaining        6,878.84
    Cost paid             6,900.00

    """
  expect run(input) == clean_report(expected)
}

test "two spin-offs on one day take their places by date, and are spun off in turn" {
  input = file([
    "!Account|NIRA|TInvst",
    "!Type:Invst|D1/25/90|NBuy|YAcme|Q100|T1000.00",
    "D2/14/92|NBuy|YBell|Q20|T900.00",
    "D3/15/93|NBuy|YAcme|Q200|T5000.00",
    "D9/30/96|NBuyX|YCord|Q10|T300.00",
    "D9/30/96|NBuy|YBell|Q30|T600.00",
    "D9/30/96|NRtrnCap|YAcme|T600.00",
    "D9/30/96|NRtrnCapX|YAcme|T300.00",
    "D5/20/97|NSell|YBell|Q15|T800.00",
    "D9/29/00|NRtrnCap|YCord|T30.00",
    "D9/29/00|NBuy|YDyne|Q1|T30.00",
  ])
  expected = """
    Dates are read as month/day/year, because line 6 has 1/25/90.

    Still held in IRA
    Security  Date        How           Shares      Cost  Line
    Acme      1990-01-25  bought    100           850.00     6
    Acme      1993-03-15  bought    200         4,250.00    18
    Acme      total                 300         5,100.00

    Bell      1992-02-14  bought     15           675.00    12
    Bell      1993-03-15  spun off   20           500.00    18
    Bell      total                  35         1,175.00

    Cord      1990-01-25  spun off    3.333333     45.00     6
    Cord      1993-03-15  spun off    6.666667    225.00    18
    Cord      total                  10           270.00

    Dyne      1990-01-25  spun off    0.333333      5.00     6
    Dyne      1993-03-15  spun off    0.666667     25.00    18
    Dyne      total                   1            30.00

    Splits, renamings and transfers
    1996-09-30  Acme in IRA spun off 30 Bell, with 600.00 of its cost
    1996-09-30  Acme in IRA spun off 10 Cord, with 300.00 of its cost
    2000-09-29  Cord in IRA spun off 1 Dyne, with 30.00 of its cost

    Cost sold or removed    325.00
    Cost remaining        6,575.00
    Cost paid             6,900.00

    """
  expect run(input) == clean_report(expected)
}

test "a second match, or too little cost, is followed separately and flagged" {
  input = file([
    "!Account|NJoint|TInvst",
    "!Type:Invst|D1/25/90|NBuy|YAcme|Q100|T1000.00",
    "D9/30/96|NRtrnCap|YAcme|T600.00",
    "D9/30/96|NBuy|YBell|Q30|T600.00",
    "D9/30/96|NBuy|YCord|Q10|T600.00",
    "D9/29/00|NRtrnCap|YAcme|T400.01",
    "D9/29/00|NBuy|YDyne|Q5|T400.01",
  ])
  expected = """
    Dates are read as month/day/year, because line 6 has 1/25/90.

    Still held in Joint
    Security  Date        How     Shares    Cost  Line
    Acme      1990-01-25  bought     100    0.00     6

    Bell      1996-09-30  bought      30  600.00    17

    Cord      1996-09-30  bought      10  600.00    23

    Dyne      2000-09-29  bought       5  400.01    34

    Splits, renamings and transfers
    1996-09-30  Acme in Joint returned 600.00 of capital, which lowered its cost by 600.00
    2000-09-29  Acme in Joint returned 400.01 of capital, which lowered its cost by 400.00

    Cost sold or removed  1,000.00
    Cost remaining        1,600.01
    Cost paid             2,600.01
    The cost sold or removed includes 1,000.00 of capital returned.

    FLAGGED: 3 things to check
    Line 12: 1996-09-30, Acme in Joint: this may be a spin-off, but it was followed as a return of capital and a purchase. Check the cost held, and give unrelated records different dates.
    Line 29: 2000-09-29, Acme in Joint: this may be a spin-off, but it was followed as a return of capital and a purchase. Check the cost held, and give unrelated records different dates.
    Line 29: 2000-09-29, Acme in Joint: 400.01 returned, but 0.01 of it found no cost to lower. That may be a taxable gain, or a purchase may be missing.

    """
  expect run(input) == flagged_report(expected)
}

test "a spin-off comes before its day's split and merger" {
  input = file([
    "!Account|NJoint|TInvst",
    "!Type:Invst|D1/25/90|NBuy|YATT|Q100|T4000.00",
    "D3/15/93|NBuy|YATT|Q100|T6000.00",
    "D11/18/02|NStkSplit|YATT|Q2",
    "D11/18/02|NShrsOut|YBroadband|Q200",
    "D11/18/02|NShrsIn|YComcast|Q64.7|T6260.00",
    "D11/18/02|NRtrnCap|YATT|T6260.00",
    "D11/18/02|NBuy|YBroadband|Q200|T6260.00",
  ])
  expected = """
    Dates are read as month/day/year, because line 6 has 1/25/90.

    Still held in Joint
    Security  Date        How       Shares      Cost  Line
    ATT       1990-01-25  bought     20     1,496.00     6
    ATT       1993-03-15  bought     20     2,244.00    12
    ATT       total                  40     3,740.00

    Comcast   1990-01-25  spun off   32.35  2,504.00     6
    Comcast   1993-03-15  spun off   32.35  3,756.00    12
    Comcast   total                  64.7   6,260.00

    Splits, renamings and transfers
    2002-11-18  ATT in Joint spun off 200 Broadband, with 6,260.00 of its cost
    2002-11-18  ATT in Joint split 1 for 5: 200 became 40
    2002-11-18  200 Broadband in Joint became 64.7 Comcast in Joint, at the same cost of 6,260.00

    Cost sold or removed       0.00
    Cost remaining        10,000.00
    Cost paid             10,000.00

    """
  expect run(input, "--splits quicken") == clean_report(expected)
}

test "two funds that each reinvest a return aren't spin-offs of each other" {
  input = file([
    "!Account|NIRA|TInvst",
    "!Type:Invst|D1/25/90|NBuy|YPipeline|Q100|T1000.00",
    "D3/14/95|NBuy|YRealty|Q100|T2000.00",
    "D3/15/99|NRtrnCap|YPipeline|T45.00",
    "D3/15/99|NBuy|YPipeline|Q3|T45.00",
    "D3/15/99|NRtrnCapX|YRealty|T45.00",
    "D3/15/99|NBuyX|YRealty|Q2|T45.00",
  ])
  expected = """
    Dates are read as month/day/year, because line 6 has 1/25/90.

    Still held in IRA
    Security  Date        How     Shares      Cost  Line
    Pipeline  1990-01-25  bought     100    955.00     6
    Pipeline  1999-03-15  bought       3     45.00    23
    Pipeline  total                  103  1,000.00

    Realty    1995-03-14  bought     100  1,955.00    12
    Realty    1999-03-15  bought       2     45.00    34
    Realty    total                  102  2,000.00

    Splits, renamings and transfers
    1999-03-15  Pipeline in IRA returned 45.00 of capital, which lowered its cost by 45.00
    1999-03-15  Realty in IRA returned 45.00 of capital, which lowered its cost by 45.00

    Cost sold or removed     90.00
    Cost remaining        3,000.00
    Cost paid             3,090.00
    The cost sold or removed includes 90.00 of capital returned.

    """
  expect run(input) == clean_report(expected)
}

test "a reinvested return is no second match for a spin-off beside it" {
  input = file([
    "!Account|NIRA|TInvst",
    "!Type:Invst|D1/25/90|NBuy|YAcme|Q100|T1000.00",
    "D3/14/95|NBuy|YRealty|Q100|T2000.00",
    "D3/15/99|NRtrnCap|YRealty|T45.00",
    "D3/15/99|NBuy|YRealty|Q2|T45.00",
    "D3/15/99|NRtrnCap|YAcme|T45.00",
    "D3/15/99|NBuy|YBell|Q5|T45.00",
  ])
  expected = """
    Dates are read as month/day/year, because line 6 has 1/25/90.

    Still held in IRA
    Security  Date        How       Shares      Cost  Line
    Acme      1990-01-25  bought       100    955.00     6

    Bell      1990-01-25  spun off       5     45.00     6

    Realty    1995-03-14  bought       100  1,955.00    12
    Realty    1999-03-15  bought         2     45.00    23
    Realty    total                    102  2,000.00

    Splits, renamings and transfers
    1999-03-15  Realty in IRA returned 45.00 of capital, which lowered its cost by 45.00
    1999-03-15  Acme in IRA spun off 5 Bell, with 45.00 of its cost

    Cost sold or removed     45.00
    Cost remaining        3,000.00
    Cost paid             3,045.00
    The cost sold or removed includes 45.00 of capital returned.

    """
  expect run(input) == clean_report(expected)
}

test "--account shows one account, in the file's spelling" {
  input = file([
    "!Account|NIRA|TInvst",
    "!Type:Invst|D1/25/90|NBuy|YAcme|Q10|T300.00",
    "D4/11/97|NStkSplit|YAcme|Q20",
    "D5/20/98|NSell|YAcme|Q5|T200.00",
    "!Account|NJoint Brokerage|TInvst",
    "!Type:Invst|D3/14/91|NBuy|YAcme|Q100|T4000.00",
    "D12/18/92|NReinvDiv|YAcme|Q2.5|T110.00",
    "D4/11/97|NStkSplit|YAcme|Q20",
    "D6/15/99|NSell|YAcme|Q50|T1900.00",
  ])
  expected = """
    Dates are read as month/day/year, because line 6 has 1/25/90.

    Still held in Joint Brokerage
    Security  Date        How         Shares      Cost  Line
    Acme      1991-03-14  bought         150  3,000.00    28
    Acme      1992-12-18  reinvested       5    110.00    34
    Acme      total                      155  3,110.00

    Splits, renamings and transfers
    1997-04-11  Acme in Joint Brokerage split 2 for 1: 102.5 became 205

    Cost sold or removed  1,000.00
    Cost remaining        3,110.00
    Cost paid             4,110.00

    """
  expect run(input, `--account "joint BROKERAGE"`) == clean_report(expected)
}

fn ira_and_joint() -> Text {
  file([
    "!Account|NIRA|TInvst",
    "!Type:Invst|D1/25/90|NBuy|YRealty|Q100|T2000.00",
    "D2/14/92|NBuy|YBell|Q10",
    "D3/15/99|NRtrnCap|YRealty|T45.00",
    "D5/20/99|NSell|YBell|Q10|T500.00",
    "!Account|NJoint|TInvst",
    "!Type:Invst|D3/14/91|NBuy|YRealty|Q40|T900.00",
    "D6/15/98|NSell|YRealty|Q10|T300.00",
  ])
}

test "another account's flags are shown, but not the lines under its totals" {
  input = ira_and_joint()
  expected = """
    Dates are read as month/day/year, because line 6 has 1/25/90.

    Still held in Joint
    Security  Date        How     Shares    Cost  Line
    Realty    1991-03-14  bought      30  675.00    33

    Cost sold or removed  225.00
    Cost remaining        675.00
    Cost paid             900.00

    FLAGGED: 1 thing to check
    Line 12: The cost of this purchase is unknown: it has no total and no price.

    """
  expect run(input, "--account Joint") == flagged_report(expected)
}

test "the last --account counts, and has its own lines under the totals" {
  input = ira_and_joint()
  expected = """
    Dates are read as month/day/year, because line 6 has 1/25/90.

    Still held in IRA
    Security  Date        How     Shares      Cost  Line
    Realty    1990-01-25  bought     100  1,955.00     6

    Splits, renamings and transfers
    1999-03-15  Realty in IRA returned 45.00 of capital, which lowered its cost by 45.00

    Cost sold or removed     45.00
    Cost remaining        1,955.00
    Cost paid             2,000.00
    The cost sold or removed includes 45.00 of capital returned.
    These totals leave out the costs that are unknown.

    FLAGGED: 1 thing to check
    Line 12: The cost of this purchase is unknown: it has no total and no price.

    """
  expect run(input, "--account Joint --account IRA") == flagged_report(expected)
}

test "an account that holds nothing still has its changes and totals" {
  input = file([
    "!Account|NJoint|TInvst",
    "!Type:Invst|D1/25/90|NBuy|YAcme|Q100|T1000.00",
    "D2/14/92|NShrsIn|YAcme|Q20|T300.00",
    "D3/15/95|NShrsOut|YAcme|Q30",
    "D6/15/98|NSell|YAcme|Q90|T2700.00",
    "!Account|NJoint Trust|TInvst",
    "!Type:Invst|D3/14/91|NBuy|YBell|Q40|T900.00",
    "D7/14/96|NShrsOut|YBell|Q4",
  ])
  expected = """
    Dates are read as month/day/year, because line 6 has 1/25/90.

    No shares are still held in Joint.

    Splits, renamings and transfers
    1995-03-15  30 Acme in Joint removed

    Cost sold or removed  1,300.00
    Cost remaining            0.00
    Cost paid             1,300.00

    FLAGGED: 1 thing to check
    Line 12: 1992-02-14, Acme in Joint: 20 added with no purchase, so shown with this date and the cost that the record gives. If they came from another name or account, give both records the same date.

    """
  expect run(input, "--account Joint") == flagged_report(expected)
}

test "an account with no record that's followed is refused" {
  input = file([
    "!Account|NJoint|TInvst",
    "!Type:Invst|D1/25/90|NBuy|YAcme|Q100|T1000.00",
    "!Account|NRoth|TInvst",
    "!Type:Invst|D3/15/99|NDiv|YAcme|T12.00",
  ])
  expect run(input, "--account Roth") == refusal(`--account: the file has no shares in "Roth"`)
}

test "an account's spin-off and merger change none of its totals" {
  input = file([
    "!Account|NJoint|TInvst",
    "!Type:Invst|D1/25/90|NBuy|YATT|Q100|T4000.00",
    "D9/30/96|NRtrnCap|YATT|T1120.00",
    "D9/30/96|NBuy|YLucent|Q32|T1120.00",
    "!Account|NIRA|TInvst",
    "!Type:Invst|D3/15/93|NBuy|YATT|Q50|T2900.00",
    "D9/30/96|NRtrnCap|YATT|T812.00",
    "D9/30/96|NBuy|YLucent|Q16|T812.00",
    "!Account|NJoint|TInvst",
    "!Type:Invst|D11/30/06|NShrsOut|YLucent|Q32",
    "D11/30/06|NShrsIn|YAlcatel|Q6.25|T1120.00",
    "D5/21/07|NSell|YAlcatel|Q0.25|T3.00",
  ])
  expected = """
    Dates are read as month/day/year, because line 6 has 1/25/90.

    Still held in Joint
    Security  Date        How       Shares      Cost  Line
    Alcatel   1990-01-25  spun off       6  1,075.20     6

    ATT       1990-01-25  bought       100  2,880.00     6

    Splits, renamings and transfers
    1996-09-30  ATT in Joint spun off 32 Lucent, with 1,120.00 of its cost
    2006-11-30  32 Lucent in Joint became 6.25 Alcatel in Joint, at the same cost of 1,120.00

    Cost sold or removed     44.80
    Cost remaining        3,955.20
    Cost paid             4,000.00

    """
  expect run(input, "--account Joint") == clean_report(expected)
}

test "a transfer is listed in both accounts, and each one's totals add up" {
  input = file([
    "!Account|NJoint",
    "!Type:Invst|D1/25/90|NBuy|YAcme|Q100|T1000",
    "D3/15/95|NShrsOut|YAcme|Q40",
    "!Account|NIRA",
    "!Type:Invst|D3/15/95|NShrsIn|YAcme|Q40",
    "D6/15/98|NSell|YAcme|Q10",
  ])
  joint = """
    Dates are read as month/day/year, because line 5 has 1/25/90.

    Still held in Joint
    Security  Date        How     Shares    Cost  Line
    Acme      1990-01-25  bought      60  600.00     5

    Splits, renamings and transfers
    1995-03-15  40 Acme in Joint became 40 Acme in IRA, at the same cost of 400.00

    Cost sold or removed    0.00
    Cost remaining        600.00
    Cost paid             600.00
    The cost paid leaves out a net 400.00 transferred to other accounts.

    """
  ira = """
    Dates are read as month/day/year, because line 5 has 1/25/90.

    Still held in IRA
    Security  Date        How     Shares    Cost  Line
    Acme      1990-01-25  bought      30  300.00     5

    Splits, renamings and transfers
    1995-03-15  40 Acme in Joint became 40 Acme in IRA, at the same cost of 400.00

    Cost sold or removed  100.00
    Cost remaining        300.00
    Cost paid             400.00
    The cost paid includes a net 400.00 transferred from other accounts.

    """
  expect run(input, "--account Joint") == clean_report(joint)
  expect run(input, "--account IRA") == clean_report(ira)
}

test "an account that never held shares is shown, even if its name is odd or empty" {
  sale = "!Type:Invst|D1/25/96|NSell|YA|Q5"
  input = file([sale, "!Account|NZoë", sale, "!Account|NA\u{1b}B", sale])
  named = run(input, "--account ZOË")
  expect named.exit_code == 1
  expect named.stdout.contains("\nNo shares are still held in Zoë.\n\nCost sold or removed  0.00\n")
  expect run(input, `--account ""`).stdout.contains("\nNo shares are still held.\n")
  odd = run(input, "--account A\u{1b}B")
  expect odd.exit_code == 1 and not odd.stdout.has('\u{1b}')
  expect run(input, "--account Zo") == refusal(`--account: the file has no shares in "Zo"`)
}

test "a split written as ShrsIn and ShrsOut, and a merger of more than is held, keep their cost" {
  input = file([
    "!Type:Invst|D3/14/96|NBuy|YAcme|Q100|T1000.00",
    "D3/14/96|NBuy|YBell|Q80|T1600.00",
    "D5/20/01|NShrsIn|YAcme|Q200",
    "D5/20/01|NShrsOut|YAcme|Q100",
    "D6/30/05|NShrsOut|YBell|Q100",
    "D6/30/05|NShrsIn|YCord|Q50|T1600.00",
  ])
  expected = """
    Dates are read as month/day/year, because line 2 has 3/14/96.

    Still held
    Security  Date        How     Shares      Cost  Line
    Acme      1996-03-14  bought     200  1,000.00     2

    Cord      1996-03-14  bought      40  1,600.00     8

    Splits, renamings and transfers
    2001-05-20  100 Acme became 200 Acme, at the same cost of 1,000.00
    2005-06-30  100 Bell became 50 Cord, at the same cost of 1,600.00

    Cost sold or removed      0.00
    Cost remaining        2,600.00
    Cost paid             2,600.00

    FLAGGED: 1 thing to check
    Line 24: 2005-06-30, Bell: 100 moved, but the history shows only 80. No purchase was invented for the missing 20.

    """
  expect run(input) == flagged_report(expected)
}

test "a split that's entered again within 31 days is flagged, and both are followed" {
  input = file([
    "!Account|NJoint|TInvst",
    "!Type:Invst|D3/14/96|NBuy|YAcme|Q300|T3000.00",
    "D3/14/96|NBuy|YBell|Q100|T2000.00",
    "D3/14/96|NBuy|YCord|Q10|T500.00",
    "D5/20/05|NStkSplit|YAcme|Q20",
    "D5/20/05|NStkSplit|YBell|Q20",
    "D5/20/05|NStkSplit|YCord|Q20",
    "D5/23/05|NStkSplit|YCord|Q15",
    "D6/20/05|NStkSplit|YAcme|Q20",
    "D6/21/05|NStkSplit|YBell|Q20",
    "!Account|NIRA|TInvst",
    "!Type:Invst|D3/14/97|NBuy|YAcme|Q5|T90.00",
    "D5/23/05|NStkSplit|YAcme|Q20",
  ])
  expected = """
    Dates are read as month/day/year, because line 6 has 3/14/96.

    Still held in IRA
    Security  Date        How     Shares   Cost  Line
    Acme      1997-03-14  bought      10  90.00    59

    Still held in Joint
    Security  Date        How     Shares      Cost  Line
    Acme      1996-03-14  bought   1,200  3,000.00     6

    Bell      1996-03-14  bought     400  2,000.00    12

    Cord      1996-03-14  bought      30    500.00    18

    Splits, renamings and transfers
    2005-05-20  Acme in Joint split 2 for 1: 300 became 600
    2005-05-20  Bell in Joint split 2 for 1: 100 became 200
    2005-05-20  Cord in Joint split 2 for 1: 10 became 20
    2005-05-23  Cord in Joint split 3 for 2: 20 became 30
    2005-05-23  Acme in IRA split 2 for 1: 5 became 10
    2005-06-20  Acme in Joint split 2 for 1: 600 became 1,200
    2005-06-21  Bell in Joint split 2 for 1: 200 became 400

    Cost sold or removed      0.00
    Cost remaining        5,590.00
    Cost paid             5,590.00

    FLAGGED: 1 thing to check
    Line 44: 2005-06-20, Acme in Joint: this repeats line 24, and both were followed. If it only happened once, delete one of them.

    """
  expect run(input) == flagged_report(expected)
}

test "a sale between two parts of a transfer takes the oldest shares left" {
  input = file([
    "!Account|NOld|TInvst",
    "!Type:Invst|D3/14/96|NBuy|YFund|Q100|T1000.00",
    "D3/14/97|NBuy|YFund|Q100|T2000.00",
    "D3/14/98|NBuy|YFund|Q100|T9000.00",
    "D6/30/05|NShrsOut|YFund|Q100",
    "D6/30/05|NSell|YFund|Q100",
    "D6/30/05|NShrsOut|YFund|Q100",
    "!Account|NNew|TInvst",
    "!Type:Invst|D6/30/05|NShrsIn|YFund|Q200",
  ])
  expected = """
    Dates are read as month/day/year, because line 6 has 3/14/96.

    Still held in New
    Security  Date        How     Shares       Cost  Line
    Fund      1996-03-14  bought     100   1,000.00     6
    Fund      1998-03-14  bought     100   9,000.00    18
    Fund      total                  200  10,000.00

    Splits, renamings and transfers
    2005-06-30  200 Fund in Old became 200 Fund in New, at the same cost of 10,000.00

    Cost sold or removed   2,000.00
    Cost remaining        10,000.00
    Cost paid             12,000.00

    """
  expect run(input) == clean_report(expected)
}

test "a dividend between two parts of a transfer goes with the second" {
  input = file([
    "!Account|NOld|TInvst",
    "!Type:Invst|D3/14/96|NBuy|YFund|Q100|T1000.00",
    "D6/30/05|NShrsOut|YFund|Q100",
    "D6/30/05|NReinvDiv|YFund|Q2|T50.00",
    "D6/30/05|NShrsOut|YFund|Q2",
    "!Account|NNew|TInvst",
    "!Type:Invst|D6/30/05|NShrsIn|YFund|Q102",
  ])
  expected = """
    Dates are read as month/day/year, because line 6 has 3/14/96.

    Still held in New
    Security  Date        How         Shares      Cost  Line
    Fund      1996-03-14  bought         100  1,000.00     6
    Fund      2005-06-30  reinvested       2     50.00    17
    Fund      total                      102  1,050.00

    Splits, renamings and transfers
    2005-06-30  102 Fund in Old became 102 Fund in New, at the same cost of 1,050.00

    Cost sold or removed      0.00
    Cost remaining        1,050.00
    Cost paid             1,050.00

    """
  expect run(input) == clean_report(expected)
}

test "shares that arrive and then leave on one day are gone" {
  input = file([
    "!Type:Invst|D3/14/96|NShrsIn|YAcme|Q100|T1000.00",
    "D3/14/96|NShrsOut|YAcme|Q2",
    "D3/14/97|NShrsIn|YBell|Q40|T800.00",
    "D3/14/97|NShrsOut|YBell|Q40",
    "D3/14/98|NBuy|YCord|Q1|T30.00",
    "D3/14/99|NShrsIn|YCord|Q100|T2000.00",
    "D3/14/99|NShrsOut|YCord|Q2",
  ])
  expected = """
    Dates are read as month/day/year, because line 2 has 3/14/96.

    Still held
    Security  Date        How    Shares      Cost  Line
    Acme      1996-03-14  added      98    980.00     2

    Cord      1999-03-14  added      99  1,980.00    30

    Splits, renamings and transfers
    1996-03-14  2 Acme removed
    1997-03-14  40 Bell removed
    1999-03-14  2 Cord removed

    Cost sold or removed    870.00
    Cost remaining        2,960.00
    Cost paid             3,830.00

    FLAGGED: 3 things to check
    Line 2: 1996-03-14, Acme: 100 added with no purchase, so shown with this date and the cost that the record gives. If they came from another name or account, give both records the same date.
    Line 13: 1997-03-14, Bell: 40 added with no purchase, so shown with this date and the cost that the record gives. If they came from another name or account, give both records the same date.
    Line 30: 1999-03-14, Cord: 100 added with no purchase, so shown with this date and the cost that the record gives. If they came from another name or account, give both records the same date.

    """
  expect run(input) == flagged_report(expected)
}

test "shares that pass through a name or an account keep their date and cost" {
  input = file([
    "!Account|NOld|TInvst",
    "!Type:Invst|D3/14/96|NBuy|YAcme|Q100|T1000.00",
    "D6/30/05|NShrsOut|YAcme|Q100",
    "D6/30/05|NShrsIn|YBell|Q50|T1000.00",
    "D6/30/05|NShrsOut|YBell|Q50",
    "!Account|NNew|TInvst",
    "!Type:Invst|D6/30/05|NShrsIn|YBell|Q50",
    "D3/14/06|NBuy|YCord|Q30|T600.00",
    "D9/28/07|NShrsOut|YCord|Q30",
    "D9/28/07|NShrsIn|YDyne|Q30",
    "D9/28/07|NShrsOut|YDyne|Q30",
    "D9/28/07|NShrsIn|YElm|Q30",
  ])
  expected = """
    Dates are read as month/day/year, because line 6 has 3/14/96.

    Still held in New
    Security  Date        How     Shares      Cost  Line
    Bell      1996-03-14  bought      50  1,000.00     6

    Elm       2006-03-14  bought      30    600.00    38

    Splits, renamings and transfers
    2005-06-30  100 Acme in Old became 50 Bell in Old, at the same cost of 1,000.00
    2005-06-30  50 Bell in Old became 50 Bell in New, at the same cost of 1,000.00
    2007-09-28  30 Cord in New became 30 Dyne in New, at the same cost of 600.00
    2007-09-28  30 Dyne in New became 30 Elm in New, at the same cost of 600.00

    Cost sold or removed      0.00
    Cost remaining        1,600.00
    Cost paid             1,600.00

    """
  expect run(input) == clean_report(expected)
}

test "two funds whose returns buy each other aren't spun off" {
  input = file([
    "!Type:Invst|D1/15/96|NBuy|YFund A|Q1000|T20000.00",
    "D1/15/96|NBuy|YFund B|Q1000|T20000.00",
    "D3/20/96|NRtrnCap|YFund A|T100.00",
    "D3/20/96|NBuy|YFund B|Q5|T100.00",
    "D6/20/96|NRtrnCap|YFund B|T100.00",
    "D6/20/96|NBuy|YFund A|Q5|T100.00",
    "D9/20/96|NRtrnCap|YFund A|T100.00",
    "D9/20/96|NBuy|YFund B|Q5|T100.00",
    "D12/20/96|NRtrnCap|YFund B|T100.00",
    "D12/20/96|NBuy|YFund A|Q5|T100.00",
    "D9/30/97|NRtrnCap|YFund A|T2000.00",
    "D9/30/97|NBuy|YCord|Q101|T2000.00",
  ])
  expected = """
    Dates are read as month/day/year, because line 2 has 1/15/96.

    Still held
    Security  Date        How        Shares       Cost  Line
    Cord      1996-01-15  spun off    100     1,980.05     2
    Cord      1996-06-20  spun off      0.5       9.95    30
    Cord      1996-12-20  spun off      0.5      10.00    52
    Cord      total                   101     2,000.00

    Fund A    1996-01-15  bought    1,000    17,820.45     2
    Fund A    1996-06-20  bought        5        89.55    30
    Fund A    1996-12-20  bought        5        90.00    52
    Fund A    total                 1,010    18,000.00

    Fund B    1996-01-15  bought    1,000    19,801.49     8
    Fund B    1996-03-20  bought        5        99.01    19
    Fund B    1996-09-20  bought        5        99.50    41
    Fund B    total                 1,010    20,000.00

    Splits, renamings and transfers
    1996-03-20  Fund A returned 100.00 of capital, which lowered its cost by 100.00
    1996-06-20  Fund B returned 100.00 of capital, which lowered its cost by 100.00
    1996-09-20  Fund A returned 100.00 of capital, which lowered its cost by 100.00
    1996-12-20  Fund B returned 100.00 of capital, which lowered its cost by 100.00
    1997-09-30  Fund A spun off 101 Cord, with 2,000.00 of its cost

    Cost sold or removed     400.00
    Cost remaining        40,000.00
    Cost paid             40,400.00
    The cost sold or removed includes 400.00 of capital returned.

    FLAGGED: 4 things to check
    Line 14: 1996-03-20, Fund A: this may be a spin-off, but it was followed as a return of capital and a purchase. Check the cost held, and give unrelated records different dates.
    Line 25: 1996-06-20, Fund B: this may be a spin-off, but it was followed as a return of capital and a purchase. Check the cost held, and give unrelated records different dates.
    Line 36: 1996-09-20, Fund A: this may be a spin-off, but it was followed as a return of capital and a purchase. Check the cost held, and give unrelated records different dates.
    Line 47: 1996-12-20, Fund B: this may be a spin-off, but it was followed as a return of capital and a purchase. Check the cost held, and give unrelated records different dates.

    """
  expect run(input) == flagged_report(expected)
}

test "dates that begin with June, July or Sept are read" {
  input = file([
    "!Type:Invst|DJune 14, 1996|NBuy|YAcme|Q100|T1000.00",
    "DMarch 14, 1997|NBuy|YAcme|Q100|T3000.00",
    "DMay 14, 1998|NSell|YAcme|Q100",
    "DJULY 4 98|NBuy|YAcme|Q10|T400.00",
    "DSept. 5, 1999|NBuy|YAcme|Q5|T210.00",
  ])
  expected = """
    Dates read the same with the month or the day first.

    Still held
    Security  Date        How     Shares      Cost  Line
    Acme      1997-03-14  bought     100  3,000.00     8
    Acme      1998-07-04  bought      10    400.00    19
    Acme      1999-09-05  bought       5    210.00    25
    Acme      total                  115  3,610.00

    Cost sold or removed  1,000.00
    Cost remaining        3,610.00
    Cost paid             4,610.00

    """
  expect run(input) == clean_report(expected)
}

test "a day-first file that runs newest first is followed from its end" {
  input = file([
    "!Type:Invst|D20/6' 5|NSell|YBell|Q50",
    "D15/3' 2|NSell|YAcme|Q100",
    "D1/4/99|NStkSplit|YAcme|Q13.333",
    "D2/5/97|NBuy|YBell|Q30|I20",
    "D25/1/96|NBuy|YAcme|Q300|I12 3/8|O30",
  ])
  expected = """
    Dates are read as day/month/year, because line 2 has 20/6' 5.

    Still held
    Security  Date        How     Shares      Cost  Line
    Acme      1996-01-25  bought     300  2,806.87    23

    Splits, renamings and transfers
    1999-04-01  Acme split 4 for 3: 300 became 400

    Cost sold or removed  1,535.63
    Cost remaining        2,806.87
    Cost paid             4,342.50

    FLAGGED: 1 thing to check
    Line 2: 2005-06-20, Bell: 50 sold, but the history shows only 30. No purchase was invented for the missing 20.

    """
  expect run(input) == flagged_report(expected)
}

fn in_need_of_options() -> Text {
  file([
    "!Type:Security|NOld Acme|SACM",
    "NNew Acme|SACM",
    "!Type:Invst|D1/2/96|NBuy|YOld Acme|Q100|T1000.00",
    "D3/4/97|NStkSplit|YOld Acme|Q2",
    "D5/6/98|NBuy|YNew Acme|Q10|T150.00",
  ])
}

test "a guessed order, a shared symbol and an unclear split are each flagged" {
  input = in_need_of_options()
  expected = """
    Dates are read as month/day/year, which is a guess.

    Still held
    Security  Date        How     Shares      Cost  Line
    New Acme  1998-05-06  bought      10    150.00    20

    Old Acme  1996-01-02  bought      20  1,000.00     9

    Splits, renamings and transfers
    1997-03-04  Old Acme split 1 for 5: 100 became 20

    Cost sold or removed      0.00
    Cost remaining        1,150.00
    Cost paid             1,150.00

    FLAGGED: 3 things to check
    The file doesn't settle the order of its dates. If they aren't month/day/year, say so with --dates.
    Line 2: Old Acme and New Acme both have the symbol ACM, but were kept apart. If one became the other, add --rename "Old Acme=New Acme".
    Line 15: This split was read as 1 for 5, as Quicken writes it. If it was 2 for 1, add --splits plain. If not, add --splits quicken.

    """
  expect run(input) == flagged_report(expected)
}

test "--dates, --splits and --rename together settle all three" {
  input = in_need_of_options()
  expected = """
    Dates are read as day/month/year, as you asked.

    Still held
    Security  Date        How     Shares      Cost  Line
    New Acme  1996-02-01  bought     200  1,000.00     9
    New Acme  1998-06-05  bought      10    150.00    20
    New Acme  total                  210  1,150.00

    Splits, renamings and transfers
    1997-04-03  New Acme split 2 for 1: 100 became 200

    Cost sold or removed      0.00
    Cost remaining        1,150.00
    Cost paid             1,150.00

    """
  expect run(input, `--dates dmy --splits plain --rename "Old Acme=New Acme"`)
    == clean_report(expected)
}

test "a file with dates in two orders is refused" {
  input = file([
    "!Type:Invst|D1/25/96|NBuy|YAcme|Q100|T1000.00",
    "D25/1/97|NSell|YAcme|Q10",
  ])
  expect run(input) == refusal(
    "line 2 has the month first (1/25/96), but line 8 has the day first (25/1/97). Correct one, or choose with --dates"
  )
}

test "the account that a transfer reaches has its lots, and sells the oldest" {
  input = file([
    "!Account|NJoint|TInvst",
    "!Type:Invst|D1/25/90|NBuy|YAcme|Q100|T1000.00",
    "D3/15/93|NBuy|YAcme|Q50|T900.00",
    "D6/30/05|NShrsOut|YAcme|Q120",
    "!Account|NTrust|TInvst",
    "!Type:Invst|D6/30/05|NShrsIn|YAcme|Q120",
    "D7/14/08|NSell|YAcme|Q30",
  ])
  expected = """
    Dates are read as month/day/year, because line 6 has 1/25/90.

    Still held in Trust
    Security  Date        How     Shares      Cost  Line
    Acme      1990-01-25  bought      70    700.00     6
    Acme      1993-03-15  bought      20    360.00    12
    Acme      total                   90  1,060.00

    Splits, renamings and transfers
    2005-06-30  120 Acme in Joint became 120 Acme in Trust, at the same cost of 1,360.00

    Cost sold or removed    300.00
    Cost remaining        1,060.00
    Cost paid             1,360.00
    The cost paid includes a net 1,360.00 transferred from other accounts.

    """
  expect run(input, "--account Trust") == clean_report(expected)
}

test "a sale waits for the same day's incoming move, and takes its older shares" {
  input = file([
    "!Account|NOld|TInvst",
    "!Type:Invst|D1/25/90|NBuy|YAcme|Q100|T1000.00",
    "D6/30/05|NShrsOut|YAcme|Q100",
    "!Account|NNew|TInvst",
    "!Type:Invst|D3/14/99|NBuy|YAcme|Q100|T9000.00",
    "D6/30/05|NSell|YAcme|Q100",
    "D6/30/05|NShrsIn|YAcme|Q100",
  ])
  expected = """
    Dates are read as month/day/year, because line 6 has 1/25/90.

    Still held in New
    Security  Date        How     Shares      Cost  Line
    Acme      1999-03-14  bought     100  9,000.00    22

    Splits, renamings and transfers
    2005-06-30  100 Acme in Old became 100 Acme in New, at the same cost of 1,000.00

    Cost sold or removed   1,000.00
    Cost remaining         9,000.00
    Cost paid             10,000.00

    """
  expect run(input) == clean_report(expected)
}

test "shares that pass through pair with their only match, even if it has a second" {
  input = file([
    "!Account|NOld|TInvst",
    "!Type:Invst|D1/25/90|NBuy|YAcme|Q100|T1000.00",
    "D6/30/05|NShrsOut|YAcme|Q100",
    "D6/30/05|NShrsIn|YBell|Q100",
    "D6/30/05|NShrsOut|YBell|Q100",
    "D6/30/05|NShrsIn|YCord|Q100|T700.00",
    "!Account|NNew|TInvst",
    "!Type:Invst|D6/30/05|NShrsIn|YBell|Q100",
  ])
  expected = """
    Dates are read as month/day/year, because line 6 has 1/25/90.

    Still held in New
    Security  Date        How     Shares      Cost  Line
    Bell      1990-01-25  bought     100  1,000.00     6

    Still held in Old
    Security  Date        How    Shares    Cost  Line
    Cord      2005-06-30  added     100  700.00    27

    Splits, renamings and transfers
    2005-06-30  100 Acme in Old became 100 Bell in Old, at the same cost of 1,000.00
    2005-06-30  100 Bell in Old became 100 Bell in New, at the same cost of 1,000.00

    Cost sold or removed      0.00
    Cost remaining        1,700.00
    Cost paid             1,700.00

    FLAGGED: 1 thing to check
    Line 27: 2005-06-30, Cord in Old: 100 added with no purchase, so shown with this date and the cost that the record gives. If they came from another name or account, give both records the same date.

    """
  expect run(input) == flagged_report(expected)
}

test "several spin-offs of one company on one day each count" {
  input = file([
    "!Type:Invst|D1/25/90|NBuy|YAcme|Q100|T1000.00",
    "D3/15/93|NBuy|YAcme|Q100|T3000.00",
    "D9/30/96|NRtrnCap|YAcme|T400.00",
    "D9/30/96|NBuy|YBell|Q20|T400.00",
    "D9/30/96|NRtrnCap|YAcme|T200.00",
    "D9/30/96|NBuy|YBell|Q10|T200.00",
  ])
  expected = """
    Dates are read as month/day/year, because line 2 has 1/25/90.

    Still held
    Security  Date        How       Shares      Cost  Line
    Acme      1990-01-25  bought       100    850.00     2
    Acme      1993-03-15  bought       100  2,550.00     8
    Acme      total                    200  3,400.00

    Bell      1990-01-25  spun off      10    100.00     2
    Bell      1990-01-25  spun off       5     50.00     2
    Bell      1993-03-15  spun off      10    300.00     8
    Bell      1993-03-15  spun off       5    150.00     8
    Bell      total                     30    600.00

    Splits, renamings and transfers
    1996-09-30  Acme spun off 20 Bell, with 400.00 of its cost
    1996-09-30  Acme spun off 10 Bell, with 200.00 of its cost

    Cost sold or removed      0.00
    Cost remaining        4,000.00
    Cost paid             4,000.00

    """
  expect run(input) == clean_report(expected)
}
