// Splits that an account misses, or enters twice.
import server/scenarios
import ../main { clean_report, flagged_report, run }
import ../samples { file }

with scenarios

test "a split that only one account records is flagged in the other" {
  input = file([
    "!Account|NIRA|TInvst",
    "!Type:Invst|D1/25/96|NBuy|YAcme|Q100|T4000.00",
    "D6/16/98|NStkSplit|YAcme|Q20",
    "!Account|NJoint|TInvst",
    "!Type:Invst|D3/14/96|NBuy|YAcme|Q100|T4200.00",
    "D9/20/01|NSell|YAcme|Q100|T3000.00",
  ])
  expected = """
    Dates are read as month/day/year, because line 6 has 1/25/96.

    Still held in IRA
    Security  Date        How     Shares      Cost  Line
    Acme      1996-01-25  bought     200  4,000.00     6

    Splits, renamings and transfers
    1998-06-16  Acme in IRA split 2 for 1: 100 became 200

    Cost sold or removed  4,200.00
    Cost remaining        4,000.00
    Cost paid             8,200.00

    FLAGGED: 1 thing to check
    Line 12: 1998-06-16, Acme in Joint: 100 held, but only another account records this split. If it applies here too, add a record of it.

    """
  expect run(input) == flagged_report(expected)
}

test "a split isn't missed by an account that records it 31 days later, or held none" {
  input = file([
    "!Account|NIRA|TInvst",
    "!Type:Invst|D1/25/96|NBuy|YAcme|Q100|T4000.00",
    "D6/16/98|NStkSplit|YAcme|Q20",
    "!Account|NJoint|TInvst",
    "!Type:Invst|D3/14/96|NBuy|YAcme|Q50|T2100.00",
    "D7/17/98|NStkSplit|YAcme|Q20",
    "!Account|NTrust|TInvst",
    "!Type:Invst|D3/14/96|NBuy|YAcme|Q10|T420.00",
    "D6/15/98|NSell|YAcme|Q10|T600.00",
    "D7/17/98|NBuy|YAcme|Q30|T900.00",
  ])
  expected = """
    Dates are read as month/day/year, because line 6 has 1/25/96.

    Still held in IRA
    Security  Date        How     Shares      Cost  Line
    Acme      1996-01-25  bought     200  4,000.00     6

    Still held in Joint
    Security  Date        How     Shares      Cost  Line
    Acme      1996-03-14  bought     100  2,100.00    22

    Still held in Trust
    Security  Date        How     Shares    Cost  Line
    Acme      1998-07-17  bought      30  900.00    50

    Splits, renamings and transfers
    1998-06-16  Acme in IRA split 2 for 1: 100 became 200
    1998-07-17  Acme in Joint split 2 for 1: 50 became 100

    Cost sold or removed    420.00
    Cost remaining        7,000.00
    Cost paid             7,420.00

    """
  expect run(input) == clean_report(expected)
}

test "splits that are 32 days apart are each flagged in the other account" {
  input = file([
    "!Account|NIRA|TInvst",
    "!Type:Invst|D1/25/96|NBuy|YAcme|Q100|T4000.00",
    "D6/16/98|NStkSplit|YAcme|Q20",
    "!Account|NJoint|TInvst",
    "!Type:Invst|D3/14/96|NBuy|YAcme|Q50|T2100.00",
    "D7/18/98|NStkSplit|YAcme|Q20",
  ])
  expected = """
    Dates are read as month/day/year, because line 6 has 1/25/96.

    Still held in IRA
    Security  Date        How     Shares      Cost  Line
    Acme      1996-01-25  bought     200  4,000.00     6

    Still held in Joint
    Security  Date        How     Shares      Cost  Line
    Acme      1996-03-14  bought     100  2,100.00    22

    Splits, renamings and transfers
    1998-06-16  Acme in IRA split 2 for 1: 100 became 200
    1998-07-18  Acme in Joint split 2 for 1: 50 became 100

    Cost sold or removed      0.00
    Cost remaining        6,100.00
    Cost paid             6,100.00

    FLAGGED: 2 things to check
    Line 12: 1998-06-16, Acme in Joint: 50 held, but only another account records this split. If it applies here too, add a record of it.
    Line 28: 1998-07-18, Acme in IRA: 200 held, but only another account records this split. If it applies here too, add a record of it.

    """
  expect run(input) == flagged_report(expected)
}

test "a split that's entered again within 31 days is flagged, and both are followed" {
  input = file([
    "!Account|NJoint|TInvst",
    "!Type:Invst|D3/14/96|NBuy|YAcme|Q300|T3000.00",
    "D3/14/96|NBuy|YBell|Q100|T2000.00",
    "D3/14/96|NBuy|YCord|Q10|T500.00",
    "D5/20/05|NStkSplit|YAcme|Q20",
    "D5/20/05|NStkSplit|YBell|Q20",
    "D5/20/05|NStkSplit|YCord|Q20",
    "D5/23/05|NStkSplit|YCord|Q15",
    "D6/20/05|NStkSplit|YAcme|Q20",
    "D6/21/05|NStkSplit|YBell|Q20",
    "!Account|NIRA|TInvst",
    "!Type:Invst|D3/14/97|NBuy|YAcme|Q5|T90.00",
    "D5/23/05|NStkSplit|YAcme|Q20",
  ])
  expected = """
    Dates are read as month/day/year, because line 6 has 3/14/96.

    Still held in IRA
    Security  Date        How     Shares   Cost  Line
    Acme      1997-03-14  bought      10  90.00    59

    Still held in Joint
    Security  Date        How     Shares      Cost  Line
    Acme      1996-03-14  bought   1,200  3,000.00     6

    Bell      1996-03-14  bought     400  2,000.00    12

    Cord      1996-03-14  bought      30    500.00    18

    Splits, renamings and transfers
    2005-05-20  Acme in Joint split 2 for 1: 300 became 600
    2005-05-20  Bell in Joint split 2 for 1: 100 became 200
    2005-05-20  Cord in Joint split 2 for 1: 10 became 20
    2005-05-23  Cord in Joint split 3 for 2: 20 became 30
    2005-05-23  Acme in IRA split 2 for 1: 5 became 10
    2005-06-20  Acme in Joint split 2 for 1: 600 became 1,200
    2005-06-21  Bell in Joint split 2 for 1: 200 became 400

    Cost sold or removed      0.00
    Cost remaining        5,590.00
    Cost paid             5,590.00

    FLAGGED: 1 thing to check
    Line 44: 2005-06-20, Acme in Joint: this repeats line 24, and both were followed. If it only happened once, delete one of them.

    """
  expect run(input) == flagged_report(expected)
}
