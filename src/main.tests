// These tests run the real main on a simulated machine. So do those in command/, which are by
// subject and use the helpers here.
import server/scenarios { CommandResult, run_command }
import ./samples { file }

with scenarios

fn run_with(arguments: Str, input: Str) -> CommandResult {
  var ended = CommandResult {}
  scenarios.run(main, autostart: false, () => { ended = run_command(arguments, input) })
  ended
}

// Gives the command this file on its standard input.
pub fn run(input: Str, options: Str = "") -> CommandResult { run_with("- {options}", input) }

// The three ways that a run can end.
pub fn clean_report(text: Str) -> CommandResult { CommandResult { stdout: text } }
pub fn flagged_report(text: Str) -> CommandResult { CommandResult { exit_code: 1, stdout: text } }

pub fn refusal(message: Str) -> CommandResult {
  CommandResult { exit_code: 2, stderr: "qiflots: {message}\n" }
}

test "the table shows each surviving purchase" {
  input = file([
    "!Type:Invst|D1/25/96|NBuy|YZenith|Q100|I12 3/8|O30",
    "D2/1/96|NBuy|YAcme|Q1,000|T9,000",
    "D6/1/97|NReinvDiv|YZenith|Q2.125|T40",
    "D1/2/98|NStkSplit|YZenith|Q20",
    "D1/2' 3|NSell|YZenith|Q150",
  ])
  expected = """
    Dates are read as month/day/year, because line 2 has 1/25/96.

    Still held
    Security  Date        How           Shares      Cost  Line
    Acme      1996-02-01  bought      1,000     9,000.00     9

    Zenith    1996-01-25  bought         50       316.87     2
    Zenith    1997-06-01  reinvested      4.25     40.00    15
    Zenith    total                      54.25    356.87

    Splits, renamings and transfers
    1998-01-02  Zenith split 2 for 1: 102.125 became 204.25

    Cost sold or removed     950.63
    Cost remaining         9,356.87
    Cost paid             10,307.50

    """
  expect run(input) == clean_report(expected)
}

test "flags end the report, and the exit code is 1" {
  input = file([
    "!Account|NIRA",
    "!Type:Invst|D1/2/96|NSell|YA|Q5",
    "D3/4/97|NBuy|YA|Q2",
  ])
  expected = """
    Dates are read as month/day/year, which is a guess.

    Still held in IRA
    Security  Date        How     Shares     Cost  Line
    A         1997-03-04  bought       2  unknown    10

    Cost sold or removed  0.00
    Cost remaining        0.00
    Cost paid             0.00
    These totals leave out the costs that are unknown.

    FLAGGED: 3 things to check
    The file doesn't settle the order of its dates. If they aren't month/day/year, say so with --dates.
    Line 5: 1996-01-02, A in IRA: 5 sold, but the history shows none. No purchase was invented for the missing 5.
    Line 10: The cost of this purchase is unknown: it has no total and no price.

    """
  expect run(input) == flagged_report(expected)
}

test "a minus sign on a commission is ignored" {
  input = file(["!Type:Invst|D1/25/96|NBuy|YAcme|Q100|I12 3/8|O-39.00"])
  expected = """
    Dates are read as month/day/year, because line 2 has 1/25/96.

    Still held
    Security  Date        How     Shares      Cost  Line
    Acme      1996-01-25  bought     100  1,276.50     2

    Cost sold or removed      0.00
    Cost remaining        1,276.50
    Cost paid             1,276.50

    """
  expect run(input) == clean_report(expected)
}

test "a sale with the rarer sign under its header is flagged" {
  input = file([
    "!Account|NIRA|TInvst",
    "!Type:Invst|D1/25/96|NBuy|YAcme|Q100|T4000.00",
    "D6/16/98|NSell|YAcme|Q30|T1500.00",
    "D6/17/98|NSell|YAcme|Q-30|T-1500.00",
    "!Account|NJoint|TInvst",
    "!Type:Invst|D1/25/96|NBuy|YBell|Q100|T1000.00",
    "D6/16/98|NSell|YBell|Q-10|T150.00",
    "D6/17/98|NSellX|YBell|Q10|T150.00",
    "D6/18/98|NSell|YBell|Q-5|T75.00",
    "!Account|NTrust|TInvst",
    "!Type:Invst|D1/25/96|NBuy|YZed|Q100|T2000.00",
    "D6/16/98|NSell|YZed|Q-10|T250.00",
    "D6/17/98|NSell|YZed|Q-20|T500.00",
  ])
  expected = """
    Dates are read as month/day/year, because line 6 has 1/25/96.

    Still held in IRA
    Security  Date        How     Shares      Cost  Line
    Acme      1996-01-25  bought      40  1,600.00     6

    Still held in Joint
    Security  Date        How     Shares    Cost  Line
    Bell      1996-01-25  bought      75  750.00    29

    Still held in Trust
    Security  Date        How     Shares      Cost  Line
    Zed       1996-01-25  bought      70  1,400.00    58

    Cost sold or removed  3,250.00
    Cost remaining        3,750.00
    Cost paid             7,000.00

    FLAGGED: 2 things to check
    Line 18: 1998-06-17, Acme in IRA: 30 sold, though other sales here have the opposite sign. If this undoes a sale, delete both.
    Line 41: 1998-06-17, Bell in Joint: 10 sold, though other sales here have the opposite sign. If this undoes a sale, delete both.

    """
  expect run(input) == flagged_report(expected)
}

test "a name can't send commands to the terminal" {
  input = file(["!Account|N\u{1b}[2J", "!Type:Invst|D1/25/96|NBuy|Y\u{1b}[2J|Q5", "N\u{1b}"])
  expect not run(input).stdout.has('\u{1b}')
}

test "no table is made from a file that can't be understood" {
  expect run_with("x", "") == refusal(`"x": no such file or folder`)
  expect run("") == refusal("the file has no QIF investment records")
  expect run(file(["D1/25/96|NDiv", "D25/1/97|NDiv"])) == refusal(
    "line 1 has the month first (1/25/96), but line 4 has the day first (25/1/97). Correct one, or choose with --dates"
  )
  huge = "D1/25/96|NBuy|YA|Q9000000000|T1"
  expect run(file([huge, huge])) == refusal("line 7 makes a total too large to count")
}
