// Renamings, mergers and transfers.
import server/scenarios
import ../main { clean_report, flagged_report, run }
import ../samples { file }

with scenarios

test "a merger that gives no cost is flagged as a guess" {
  input = file([
    "!Account|NIRA|TInvst",
    "!Type:Invst|D1/25/96|NBuy|YAcme|Q100|T4000.00",
    "D2/26/96|NBuy|YZed|Q50|T900.00",
    "D12/28/05|NShrsOut|YAcme|Q100",
    "D12/28/05|NShrsIn|YBell|Q37",
    "D3/15/07|NShrsOut|YZed|Q50",
    "D3/15/07|NShrsIn|YNew Zed|Q80|T900.00",
  ])
  expected = """
    Dates are read as month/day/year, because line 6 has 1/25/96.

    Still held in IRA
    Security  Date        How     Shares      Cost  Line
    Bell      1996-01-25  bought      37  4,000.00     6

    New Zed   1996-02-26  bought      80    900.00    12

    Splits, renamings and transfers
    2005-12-28  100 Acme in IRA became 37 Bell in IRA, at the same cost of 4,000.00
    2007-03-15  50 Zed in IRA became 80 New Zed in IRA, at the same cost of 900.00

    Cost sold or removed      0.00
    Cost remaining        4,900.00
    Cost paid             4,900.00

    FLAGGED: 1 thing to check
    Line 23: 2005-12-28, Bell in IRA: taken for a merger from Acme, which is a guess. If that's wrong, give unrelated records different dates.

    """
  expect run(input) == flagged_report(expected)
}

test "shares that two accounts swap keep their own dates and costs" {
  input = file([
    "!Account|NIRA|TInvst",
    "!Type:Invst|D1/25/96|NBuy|YAcme|Q100|T4000.00",
    "D12/28/05|NShrsOut|YAcme|Q100",
    "D12/28/05|NShrsIn|YBell|Q100",
    "!Account|NJoint|TInvst",
    "!Type:Invst|D3/14/97|NBuy|YBell|Q100|T900.00",
    "D12/28/05|NShrsOut|YBell|Q100",
    "D12/28/05|NShrsIn|YAcme|Q100",
  ])
  expected = """
    Dates are read as month/day/year, because line 6 has 1/25/96.

    Still held in IRA
    Security  Date        How     Shares    Cost  Line
    Bell      1997-03-14  bought     100  900.00    27

    Still held in Joint
    Security  Date        How     Shares      Cost  Line
    Acme      1996-01-25  bought     100  4,000.00     6

    Splits, renamings and transfers
    2005-12-28  100 Acme in IRA became 100 Acme in Joint, at the same cost of 4,000.00
    2005-12-28  100 Bell in Joint became 100 Bell in IRA, at the same cost of 900.00

    Cost sold or removed      0.00
    Cost remaining        4,900.00
    Cost paid             4,900.00

    """
  expect run(input) == clean_report(expected)
}

test "a split written as ShrsIn and ShrsOut, and a merger of more than is held, keep their cost" {
  input = file([
    "!Type:Invst|D3/14/96|NBuy|YAcme|Q100|T1000.00",
    "D3/14/96|NBuy|YBell|Q80|T1600.00",
    "D5/20/01|NShrsIn|YAcme|Q200",
    "D5/20/01|NShrsOut|YAcme|Q100",
    "D6/30/05|NShrsOut|YBell|Q100",
    "D6/30/05|NShrsIn|YCord|Q50|T1600.00",
  ])
  expected = """
    Dates are read as month/day/year, because line 2 has 3/14/96.

    Still held
    Security  Date        How     Shares      Cost  Line
    Acme      1996-03-14  bought     200  1,000.00     2

    Cord      1996-03-14  bought      40  1,600.00     8

    Splits, renamings and transfers
    2001-05-20  100 Acme became 200 Acme, at the same cost of 1,000.00
    2005-06-30  100 Bell became 50 Cord, at the same cost of 1,600.00

    Cost sold or removed      0.00
    Cost remaining        2,600.00
    Cost paid             2,600.00

    FLAGGED: 1 thing to check
    Line 24: 2005-06-30, Bell: 100 moved, but the history shows only 80. No purchase was invented for the missing 20.

    """
  expect run(input) == flagged_report(expected)
}

test "a sale waits for the same day's incoming move, and takes its older shares" {
  input = file([
    "!Account|NOld|TInvst",
    "!Type:Invst|D1/25/90|NBuy|YAcme|Q100|T1000.00",
    "D6/30/05|NShrsOut|YAcme|Q100",
    "!Account|NNew|TInvst",
    "!Type:Invst|D3/14/99|NBuy|YAcme|Q100|T9000.00",
    "D6/30/05|NSell|YAcme|Q100",
    "D6/30/05|NShrsIn|YAcme|Q100",
  ])
  expected = """
    Dates are read as month/day/year, because line 6 has 1/25/90.

    Still held in New
    Security  Date        How     Shares      Cost  Line
    Acme      1999-03-14  bought     100  9,000.00    22

    Splits, renamings and transfers
    2005-06-30  100 Acme in Old became 100 Acme in New, at the same cost of 1,000.00

    Cost sold or removed   1,000.00
    Cost remaining         9,000.00
    Cost paid             10,000.00

    """
  expect run(input) == clean_report(expected)
}

test "a sale between two parts of a transfer takes the oldest shares left" {
  input = file([
    "!Account|NOld|TInvst",
    "!Type:Invst|D3/14/96|NBuy|YFund|Q100|T1000.00",
    "D3/14/97|NBuy|YFund|Q100|T2000.00",
    "D3/14/98|NBuy|YFund|Q100|T9000.00",
    "D6/30/05|NShrsOut|YFund|Q100",
    "D6/30/05|NSell|YFund|Q100",
    "D6/30/05|NShrsOut|YFund|Q100",
    "!Account|NNew|TInvst",
    "!Type:Invst|D6/30/05|NShrsIn|YFund|Q200",
  ])
  expected = """
    Dates are read as month/day/year, because line 6 has 3/14/96.

    Still held in New
    Security  Date        How     Shares       Cost  Line
    Fund      1996-03-14  bought     100   1,000.00     6
    Fund      1998-03-14  bought     100   9,000.00    18
    Fund      total                  200  10,000.00

    Splits, renamings and transfers
    2005-06-30  200 Fund in Old became 200 Fund in New, at the same cost of 10,000.00

    Cost sold or removed   2,000.00
    Cost remaining        10,000.00
    Cost paid             12,000.00

    """
  expect run(input) == clean_report(expected)
}

test "a dividend between two parts of a transfer goes with the second" {
  input = file([
    "!Account|NOld|TInvst",
    "!Type:Invst|D3/14/96|NBuy|YFund|Q100|T1000.00",
    "D6/30/05|NShrsOut|YFund|Q100",
    "D6/30/05|NReinvDiv|YFund|Q2|T50.00",
    "D6/30/05|NShrsOut|YFund|Q2",
    "!Account|NNew|TInvst",
    "!Type:Invst|D6/30/05|NShrsIn|YFund|Q102",
  ])
  expected = """
    Dates are read as month/day/year, because line 6 has 3/14/96.

    Still held in New
    Security  Date        How         Shares      Cost  Line
    Fund      1996-03-14  bought         100  1,000.00     6
    Fund      2005-06-30  reinvested       2     50.00    17
    Fund      total                      102  1,050.00

    Splits, renamings and transfers
    2005-06-30  102 Fund in Old became 102 Fund in New, at the same cost of 1,050.00

    Cost sold or removed      0.00
    Cost remaining        1,050.00
    Cost paid             1,050.00

    """
  expect run(input) == clean_report(expected)
}

test "shares that arrive and then leave on one day are gone" {
  input = file([
    "!Type:Invst|D3/14/96|NShrsIn|YAcme|Q100|T1000.00",
    "D3/14/96|NShrsOut|YAcme|Q2",
    "D3/14/97|NShrsIn|YBell|Q40|T800.00",
    "D3/14/97|NShrsOut|YBell|Q40",
    "D3/14/98|NBuy|YCord|Q1|T30.00",
    "D3/14/99|NShrsIn|YCord|Q100|T2000.00",
    "D3/14/99|NShrsOut|YCord|Q2",
  ])
  expected = """
    Dates are read as month/day/year, because line 2 has 3/14/96.

    Still held
    Security  Date        How    Shares      Cost  Line
    Acme      1996-03-14  added      98    980.00     2

    Cord      1999-03-14  added      99  1,980.00    30

    Splits, renamings and transfers
    1996-03-14  2 Acme removed
    1997-03-14  40 Bell removed
    1999-03-14  2 Cord removed

    Cost sold or removed    870.00
    Cost remaining        2,960.00
    Cost paid             3,830.00

    FLAGGED: 3 things to check
    Line 2: 1996-03-14, Acme: 100 added with no purchase, so shown with this date and the cost that the record gives. If they came from another name or account, give both records the same date.
    Line 13: 1997-03-14, Bell: 40 added with no purchase, so shown with this date and the cost that the record gives. If they came from another name or account, give both records the same date.
    Line 30: 1999-03-14, Cord: 100 added with no purchase, so shown with this date and the cost that the record gives. If they came from another name or account, give both records the same date.

    """
  expect run(input) == flagged_report(expected)
}

test "shares that pass through a name or an account keep their date and cost" {
  input = file([
    "!Account|NOld|TInvst",
    "!Type:Invst|D3/14/96|NBuy|YAcme|Q100|T1000.00",
    "D6/30/05|NShrsOut|YAcme|Q100",
    "D6/30/05|NShrsIn|YBell|Q50|T1000.00",
    "D6/30/05|NShrsOut|YBell|Q50",
    "!Account|NNew|TInvst",
    "!Type:Invst|D6/30/05|NShrsIn|YBell|Q50",
    "D3/14/06|NBuy|YCord|Q30|T600.00",
    "D9/28/07|NShrsOut|YCord|Q30",
    "D9/28/07|NShrsIn|YDyne|Q30",
    "D9/28/07|NShrsOut|YDyne|Q30",
    "D9/28/07|NShrsIn|YElm|Q30",
  ])
  expected = """
    Dates are read as month/day/year, because line 6 has 3/14/96.

    Still held in New
    Security  Date        How     Shares      Cost  Line
    Bell      1996-03-14  bought      50  1,000.00     6

    Elm       2006-03-14  bought      30    600.00    38

    Splits, renamings and transfers
    2005-06-30  100 Acme in Old became 50 Bell in Old, at the same cost of 1,000.00
    2005-06-30  50 Bell in Old became 50 Bell in New, at the same cost of 1,000.00
    2007-09-28  30 Cord in New became 30 Dyne in New, at the same cost of 600.00
    2007-09-28  30 Dyne in New became 30 Elm in New, at the same cost of 600.00

    Cost sold or removed      0.00
    Cost remaining        1,600.00
    Cost paid             1,600.00

    """
  expect run(input) == clean_report(expected)
}

test "shares that pass through pair with their only match, even if it has a second" {
  input = file([
    "!Account|NOld|TInvst",
    "!Type:Invst|D1/25/90|NBuy|YAcme|Q100|T1000.00",
    "D6/30/05|NShrsOut|YAcme|Q100",
    "D6/30/05|NShrsIn|YBell|Q100",
    "D6/30/05|NShrsOut|YBell|Q100",
    "D6/30/05|NShrsIn|YCord|Q100|T700.00",
    "!Account|NNew|TInvst",
    "!Type:Invst|D6/30/05|NShrsIn|YBell|Q100",
  ])
  expected = """
    Dates are read as month/day/year, because line 6 has 1/25/90.

    Still held in New
    Security  Date        How     Shares      Cost  Line
    Bell      1990-01-25  bought     100  1,000.00     6

    Still held in Old
    Security  Date        How    Shares    Cost  Line
    Cord      2005-06-30  added     100  700.00    27

    Splits, renamings and transfers
    2005-06-30  100 Acme in Old became 100 Bell in Old, at the same cost of 1,000.00
    2005-06-30  100 Bell in Old became 100 Bell in New, at the same cost of 1,000.00

    Cost sold or removed      0.00
    Cost remaining        1,700.00
    Cost paid             1,700.00

    FLAGGED: 1 thing to check
    Line 27: 2005-06-30, Cord in Old: 100 added with no purchase, so shown with this date and the cost that the record gives. If they came from another name or account, give both records the same date.

    """
  expect run(input) == flagged_report(expected)
}
