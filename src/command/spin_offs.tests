// Spin-offs, and the records that only look like one.
import server/scenarios
import ../main { clean_report, flagged_report, run }
import ../samples { file }

with scenarios

test "a spin-off's lots have their parents' dates, and are sold and split like any others" {
  input = file([
    "!Account|NJoint|TInvst",
    "!Type:Invst|D1/25/90|NBuy|YATT|Q100|T4000.00",
    "D3/15/93|NBuy|YATT|Q50|T2900.00",
    "D9/30/96|NSell|YLucent|Q0.6126|T28.00",
    "D9/30/96|NRtrnCap|YATT|T1931.31",
    "D9/30/96|NBuy|YLucent|Q48.6126|T1931.31",
    "D4/1/98|NStkSplit|YLucent|Q20",
  ])
  expected = """
    Dates are read as month/day/year, because line 6 has 1/25/90.

    Still held in Joint
    Security  Date        How         Shares      Cost  Line
    ATT       1990-01-25  bought    100       2,880.40     6
    ATT       1993-03-15  bought     50       2,088.29    12
    ATT       total                 150       4,968.69

    Lucent    1990-01-25  spun off   63.5916  1,098.44     6
    Lucent    1993-03-15  spun off   32.4084    811.71    12
    Lucent    total                  96       1,910.15

    Splits, renamings and transfers
    1996-09-30  ATT in Joint spun off 48.6126 Lucent, with 1,931.31 of its cost
    1998-04-01  Lucent in Joint split 2 for 1: 48 became 96

    Cost sold or removed     21.16
    Cost remaining        6,878.84
    Cost paid             6,900.00

    """
  expect run(input) == clean_report(expected)
}

test "two spin-offs on one day take their places by date, and are spun off in turn" {
  input = file([
    "!Account|NIRA|TInvst",
    "!Type:Invst|D1/25/90|NBuy|YAcme|Q100|T1000.00",
    "D2/14/92|NBuy|YBell|Q20|T900.00",
    "D3/15/93|NBuy|YAcme|Q200|T5000.00",
    "D9/30/96|NBuyX|YCord|Q10|T300.00",
    "D9/30/96|NBuy|YBell|Q30|T600.00",
    "D9/30/96|NRtrnCap|YAcme|T600.00",
    "D9/30/96|NRtrnCapX|YAcme|T300.00",
    "D5/20/97|NSell|YBell|Q15|T800.00",
    "D9/29/00|NRtrnCap|YCord|T30.00",
    "D9/29/00|NBuy|YDyne|Q1|T30.00",
  ])
  expected = """
    Dates are read as month/day/year, because line 6 has 1/25/90.

    Still held in IRA
    Security  Date        How           Shares      Cost  Line
    Acme      1990-01-25  bought    100           850.00     6
    Acme      1993-03-15  bought    200         4,250.00    18
    Acme      total                 300         5,100.00

    Bell      1992-02-14  bought     15           675.00    12
    Bell      1993-03-15  spun off   20           500.00    18
    Bell      total                  35         1,175.00

    Cord      1990-01-25  spun off    3.333333     45.00     6
    Cord      1993-03-15  spun off    6.666667    225.00    18
    Cord      total                  10           270.00

    Dyne      1990-01-25  spun off    0.333333      5.00     6
    Dyne      1993-03-15  spun off    0.666667     25.00    18
    Dyne      total                   1            30.00

    Splits, renamings and transfers
    1996-09-30  Acme in IRA spun off 30 Bell, with 600.00 of its cost
    1996-09-30  Acme in IRA spun off 10 Cord, with 300.00 of its cost
    2000-09-29  Cord in IRA spun off 1 Dyne, with 30.00 of its cost

    Cost sold or removed    325.00
    Cost remaining        6,575.00
    Cost paid             6,900.00

    """
  expect run(input) == clean_report(expected)
}

test "several spin-offs of one company on one day each count" {
  input = file([
    "!Type:Invst|D1/25/90|NBuy|YAcme|Q100|T1000.00",
    "D3/15/93|NBuy|YAcme|Q100|T3000.00",
    "D9/30/96|NRtrnCap|YAcme|T400.00",
    "D9/30/96|NBuy|YBell|Q20|T400.00",
    "D9/30/96|NRtrnCap|YAcme|T200.00",
    "D9/30/96|NBuy|YBell|Q10|T200.00",
  ])
  expected = """
    Dates are read as month/day/year, because line 2 has 1/25/90.

    Still held
    Security  Date        How       Shares      Cost  Line
    Acme      1990-01-25  bought       100    850.00     2
    Acme      1993-03-15  bought       100  2,550.00     8
    Acme      total                    200  3,400.00

    Bell      1990-01-25  spun off      10    100.00     2
    Bell      1990-01-25  spun off       5     50.00     2
    Bell      1993-03-15  spun off      10    300.00     8
    Bell      1993-03-15  spun off       5    150.00     8
    Bell      total                     30    600.00

    Splits, renamings and transfers
    1996-09-30  Acme spun off 20 Bell, with 400.00 of its cost
    1996-09-30  Acme spun off 10 Bell, with 200.00 of its cost

    Cost sold or removed      0.00
    Cost remaining        4,000.00
    Cost paid             4,000.00

    """
  expect run(input) == clean_report(expected)
}

test "a spin-off comes before its day's split and merger" {
  input = file([
    "!Account|NJoint|TInvst",
    "!Type:Invst|D1/25/90|NBuy|YATT|Q100|T4000.00",
    "D3/15/93|NBuy|YATT|Q100|T6000.00",
    "D11/18/02|NStkSplit|YATT|Q2",
    "D11/18/02|NShrsOut|YBroadband|Q200",
    "D11/18/02|NShrsIn|YComcast|Q64.7|T6260.00",
    "D11/18/02|NRtrnCap|YATT|T6260.00",
    "D11/18/02|NBuy|YBroadband|Q200|T6260.00",
  ])
  expected = """
    Dates are read as month/day/year, because line 6 has 1/25/90.

    Still held in Joint
    Security  Date        How       Shares      Cost  Line
    ATT       1990-01-25  bought     20     1,496.00     6
    ATT       1993-03-15  bought     20     2,244.00    12
    ATT       total                  40     3,740.00

    Comcast   1990-01-25  spun off   32.35  2,504.00     6
    Comcast   1993-03-15  spun off   32.35  3,756.00    12
    Comcast   total                  64.7   6,260.00

    Splits, renamings and transfers
    2002-11-18  ATT in Joint spun off 200 Broadband, with 6,260.00 of its cost
    2002-11-18  ATT in Joint split 1 for 5: 200 became 40
    2002-11-18  200 Broadband in Joint became 64.7 Comcast in Joint, at the same cost of 6,260.00

    Cost sold or removed       0.00
    Cost remaining        10,000.00
    Cost paid             10,000.00

    """
  expect run(input, "--splits quicken") == clean_report(expected)
}

test "a reinvested return is no second match for a spin-off beside it" {
  input = file([
    "!Account|NIRA|TInvst",
    "!Type:Invst|D1/25/90|NBuy|YAcme|Q100|T1000.00",
    "D3/14/95|NBuy|YRealty|Q100|T2000.00",
    "D3/15/99|NRtrnCap|YRealty|T45.00",
    "D3/15/99|NBuy|YRealty|Q2|T45.00",
    "D3/15/99|NRtrnCap|YAcme|T45.00",
    "D3/15/99|NBuy|YBell|Q5|T45.00",
  ])
  expected = """
    Dates are read as month/day/year, because line 6 has 1/25/90.

    Still held in IRA
    Security  Date        How       Shares      Cost  Line
    Acme      1990-01-25  bought       100    955.00     6

    Bell      1990-01-25  spun off       5     45.00     6

    Realty    1995-03-14  bought       100  1,955.00    12
    Realty    1999-03-15  bought         2     45.00    23
    Realty    total                    102  2,000.00

    Splits, renamings and transfers
    1999-03-15  Realty in IRA returned 45.00 of capital, which lowered its cost by 45.00
    1999-03-15  Acme in IRA spun off 5 Bell, with 45.00 of its cost

    Cost sold or removed     45.00
    Cost remaining        3,000.00
    Cost paid             3,045.00
    The cost sold or removed includes 45.00 of capital returned.

    """
  expect run(input) == clean_report(expected)
}

test "a second match, or too little cost, is followed separately and flagged" {
  input = file([
    "!Account|NJoint|TInvst",
    "!Type:Invst|D1/25/90|NBuy|YAcme|Q100|T1000.00",
    "D9/30/96|NRtrnCap|YAcme|T600.00",
    "D9/30/96|NBuy|YBell|Q30|T600.00",
    "D9/30/96|NBuy|YCord|Q10|T600.00",
    "D9/29/00|NRtrnCap|YAcme|T400.01",
    "D9/29/00|NBuy|YDyne|Q5|T400.01",
  ])
  expected = """
    Dates are read as month/day/year, because line 6 has 1/25/90.

    Still held in Joint
    Security  Date        How     Shares    Cost  Line
    Acme      1990-01-25  bought     100    0.00     6

    Bell      1996-09-30  bought      30  600.00    17

    Cord      1996-09-30  bought      10  600.00    23

    Dyne      2000-09-29  bought       5  400.01    34

    Splits, renamings and transfers
    1996-09-30  Acme in Joint returned 600.00 of capital, which lowered its cost by 600.00
    2000-09-29  Acme in Joint returned 400.01 of capital, which lowered its cost by 400.00

    Cost sold or removed  1,000.00
    Cost remaining        1,600.01
    Cost paid             2,600.01
    The cost sold or removed includes 1,000.00 of capital returned.

    FLAGGED: 3 things to check
    Line 12: 1996-09-30, Acme in Joint: this may be a spin-off, but it was followed as a return of capital and a purchase. Check the cost held, and give unrelated records different dates.
    Line 29: 2000-09-29, Acme in Joint: this may be a spin-off, but it was followed as a return of capital and a purchase. Check the cost held, and give unrelated records different dates.
    Line 29: 2000-09-29, Acme in Joint: 400.01 returned, but 0.01 of it found no cost to lower. That may be a taxable gain, or a purchase may be missing.

    """
  expect run(input) == flagged_report(expected)
}

test "two funds whose returns buy each other aren't spun off" {
  input = file([
    "!Type:Invst|D1/15/96|NBuy|YFund A|Q1000|T20000.00",
    "D1/15/96|NBuy|YFund B|Q1000|T20000.00",
    "D3/20/96|NRtrnCap|YFund A|T100.00",
    "D3/20/96|NBuy|YFund B|Q5|T100.00",
    "D6/20/96|NRtrnCap|YFund B|T100.00",
    "D6/20/96|NBuy|YFund A|Q5|T100.00",
    "D9/20/96|NRtrnCap|YFund A|T100.00",
    "D9/20/96|NBuy|YFund B|Q5|T100.00",
    "D12/20/96|NRtrnCap|YFund B|T100.00",
    "D12/20/96|NBuy|YFund A|Q5|T100.00",
    "D9/30/97|NRtrnCap|YFund A|T2000.00",
    "D9/30/97|NBuy|YCord|Q101|T2000.00",
  ])
  expected = """
    Dates are read as month/day/year, because line 2 has 1/15/96.

    Still held
    Security  Date        How        Shares       Cost  Line
    Cord      1996-01-15  spun off    100     1,980.05     2
    Cord      1996-06-20  spun off      0.5       9.95    30
    Cord      1996-12-20  spun off      0.5      10.00    52
    Cord      total                   101     2,000.00

    Fund A    1996-01-15  bought    1,000    17,820.45     2
    Fund A    1996-06-20  bought        5        89.55    30
    Fund A    1996-12-20  bought        5        90.00    52
    Fund A    total                 1,010    18,000.00

    Fund B    1996-01-15  bought    1,000    19,801.49     8
    Fund B    1996-03-20  bought        5        99.01    19
    Fund B    1996-09-20  bought        5        99.50    41
    Fund B    total                 1,010    20,000.00

    Splits, renamings and transfers
    1996-03-20  Fund A returned 100.00 of capital, which lowered its cost by 100.00
    1996-06-20  Fund B returned 100.00 of capital, which lowered its cost by 100.00
    1996-09-20  Fund A returned 100.00 of capital, which lowered its cost by 100.00
    1996-12-20  Fund B returned 100.00 of capital, which lowered its cost by 100.00
    1997-09-30  Fund A spun off 101 Cord, with 2,000.00 of its cost

    Cost sold or removed     400.00
    Cost remaining        40,000.00
    Cost paid             40,400.00
    The cost sold or removed includes 400.00 of capital returned.

    FLAGGED: 4 things to check
    Line 14: 1996-03-20, Fund A: this may be a spin-off, but it was followed as a return of capital and a purchase. Check the cost held, and give unrelated records different dates.
    Line 25: 1996-06-20, Fund B: this may be a spin-off, but it was followed as a return of capital and a purchase. Check the cost held, and give unrelated records different dates.
    Line 36: 1996-09-20, Fund A: this may be a spin-off, but it was followed as a return of capital and a purchase. Check the cost held, and give unrelated records different dates.
    Line 47: 1996-12-20, Fund B: this may be a spin-off, but it was followed as a return of capital and a purchase. Check the cost held, and give unrelated records different dates.

    """
  expect run(input) == flagged_report(expected)
}
