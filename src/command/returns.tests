// Returns of capital that are no spin-off.
import server/scenarios
import ../main { clean_report, flagged_report, run }
import ../samples { file }

with scenarios

test "a return of capital comes before its day's purchase and sale" {
  input = file([
    "!Type:Port|D1/25/90|NBuy|YRealty|Q100|T1000.00",
    "D3/15/93|NBuy|YRealty|Q100|T2000.00",
    "D6/15/95|NReinvDiv|YRealty|Q100|T3000.00",
    "D3/15/99|NBuy|YRealty|Q10|T400.00",
    "D3/15/99|NSell|YRealty|Q50|T2000.00",
    "D3/15/99|NRtrnCapX|YRealty|U-100.00|L[Checking]",
  ])
  expected = """
    Dates are read as month/day/year, because line 2 has 1/25/90.

    Still held
    Security  Date        How         Shares      Cost  Line
    Realty    1990-01-25  bought          50    483.33     2
    Realty    1993-03-15  bought         100  1,966.66     8
    Realty    1995-06-15  reinvested     100  2,966.67    14
    Realty    1999-03-15  bought          10    400.00    20
    Realty    total                      260  5,816.66

    Splits, renamings and transfers
    1999-03-15  Realty returned 100.00 of capital, which lowered its cost by 100.00

    Cost sold or removed    583.34
    Cost remaining        5,816.66
    Cost paid             6,400.00
    The cost sold or removed includes 100.00 of capital returned.

    """
  expect run(input) == clean_report(expected)
}

test "what finds no cost to lower is flagged, in the return's own account" {
  input = file([
    "!Account|NIRA|TInvst",
    "!Type:Invst|D1/25/90|NBuy|YRealty|Q100|T100.00",
    "D3/15/93|NBuy|YRealty|Q100|T2000.00",
    "D6/15/95|NBuy|YRealty|Q100",
    "D3/15/99|NRtrnCap|YRealty|T900.00",
    "!Account|NJoint|TInvst",
    "!Type:Invst|D3/15/99|NRtrnCap|YRealty|T45.00",
  ])
  expected = """
    Dates are read as month/day/year, because line 6 has 1/25/90.

    Still held in IRA
    Security  Date        How     Shares      Cost  Line
    Realty    1990-01-25  bought     100      0.00     6
    Realty    1993-03-15  bought     100  1,700.00    12
    Realty    1995-06-15  bought     100   unknown    18
    Realty    total                  300   unknown

    Splits, renamings and transfers
    1999-03-15  Realty in IRA returned 900.00 of capital, which lowered its cost by 400.00
    1999-03-15  Realty in Joint returned 45.00 of capital, which lowered its cost by 0.00

    Cost sold or removed    400.00
    Cost remaining        1,700.00
    Cost paid             2,100.00
    The cost sold or removed includes 400.00 of capital returned.
    These totals leave out the costs that are unknown.

    FLAGGED: 3 things to check
    Line 18: The cost of this purchase is unknown: it has no total and no price.
    Line 23: 1999-03-15, Realty in IRA: 900.00 returned, but 200.00 of it found no cost to lower. That may be a taxable gain, or a purchase may be missing.
    Line 33: 1999-03-15, Realty in Joint: 45.00 returned, but 45.00 of it found no cost to lower. That may be a taxable gain, or a purchase may be missing.

    """
  expect run(input) == flagged_report(expected)
}

test "a sweep, a reinvestment, or another amount, day or account is no spin-off" {
  input = file([
    "!Account|NIRA|TInvst",
    "!Type:Invst|D1/25/90|NBuy|YRealty|Q100|T2000.00",
    "D3/15/99|NRtrnCap|YRealty|T45.00",
    "D3/15/99|NBuy|YMoney Fund|Q45|T45.00",
    "D6/15/99|NRtrnCap|YRealty|T46.00",
    "D6/15/99|NBuy|YRealty|Q2|T46.00",
    "D9/15/99|NRtrnCap|YRealty|T51.00",
    "D9/15/99|NReinvDiv|YBell|Q3|T51.00",
    "D9/15/99|NBuy|YBell|Q3|T51.01",
    "D9/16/99|NBuy|YBell|Q3|T51.00",
    "!Account|NJoint|TInvst",
    "!Type:Invst|D9/15/99|NBuy|YBell|Q3|T51.00",
  ])
  expected = """
    Dates are read as month/day/year, because line 6 has 1/25/90.

    Still held in IRA
    Security    Date        How         Shares      Cost  Line
    Bell        1999-09-15  reinvested       3     51.00    39
    Bell        1999-09-15  bought           3     51.01    45
    Bell        1999-09-16  bought           3     51.00    51
    Bell        total                        9    153.01

    Money Fund  1999-03-15  bought          45     45.00    17

    Realty      1990-01-25  bought         100  1,859.00     6
    Realty      1999-06-15  bought           2     45.00    28
    Realty      total                      102  1,904.00

    Still held in Joint
    Security  Date        How     Shares   Cost  Line
    Bell      1999-09-15  bought       3  51.00    62

    Splits, renamings and transfers
    1999-03-15  Realty in IRA returned 45.00 of capital, which lowered its cost by 45.00
    1999-06-15  Realty in IRA returned 46.00 of capital, which lowered its cost by 46.00
    1999-09-15  Realty in IRA returned 51.00 of capital, which lowered its cost by 51.00

    Cost sold or removed    142.00
    Cost remaining        2,153.01
    Cost paid             2,295.01
    The cost sold or removed includes 142.00 of capital returned.

    """
  expect run(input) == clean_report(expected)
}

test "a return with no total or with shares is left out, and a repeat is flagged" {
  input = file([
    "!Account|NIRA|TInvst",
    "!Type:Invst|D1/25/90|NBuy|YRealty|Q100|T2000.00",
    "D3/15/99|NRtrnCap|YRealty|Q0|T45.00",
    "D6/15/99|NRtrnCap|YRealty",
    "D9/15/99|NRtrnCap|YRealty|Q5|T45.00",
    "!Account|NIRA|TInvst",
    "!Type:Invst|D3/15/99|NRtrnCap|YRealty|T45.00",
  ])
  expected = """
    Dates are read as month/day/year, because line 6 has 1/25/90.

    Still held in IRA
    Security  Date        How     Shares      Cost  Line
    Realty    1990-01-25  bought     100  1,910.00     6

    Splits, renamings and transfers
    1999-03-15  Realty in IRA returned 45.00 of capital, which lowered its cost by 45.00
    1999-03-15  Realty in IRA returned 45.00 of capital, which lowered its cost by 45.00

    Cost sold or removed     90.00
    Cost remaining        1,910.00
    Cost paid             2,000.00
    The cost sold or removed includes 90.00 of capital returned.

    FLAGGED: 3 things to check
    Line 18: This record (RtrnCap Realty) was left out: it has no total.
    Line 22: This record (RtrnCap Realty) was left out: its action is only about cash, but it gives a number of shares.
    Line 33: 1999-03-15, Realty in IRA: this repeats line 12, and both were followed. If it only happened once, delete one of them.

    """
  expect run(input) == flagged_report(expected)
}

test "two funds that each reinvest a return aren't spin-offs of each other" {
  input = file([
    "!Account|NIRA|TInvst",
    "!Type:Invst|D1/25/90|NBuy|YPipeline|Q100|T1000.00",
    "D3/14/95|NBuy|YRealty|Q100|T2000.00",
    "D3/15/99|NRtrnCap|YPipeline|T45.00",
    "D3/15/99|NBuy|YPipeline|Q3|T45.00",
    "D3/15/99|NRtrnCapX|YRealty|T45.00",
    "D3/15/99|NBuyX|YRealty|Q2|T45.00",
  ])
  expected = """
    Dates are read as month/day/year, because line 6 has 1/25/90.

    Still held in IRA
    Security  Date        How     Shares      Cost  Line
    Pipeline  1990-01-25  bought     100    955.00     6
    Pipeline  1999-03-15  bought       3     45.00    23
    Pipeline  total                  103  1,000.00

    Realty    1995-03-14  bought     100  1,955.00    12
    Realty    1999-03-15  bought       2     45.00    34
    Realty    total                  102  2,000.00

    Splits, renamings and transfers
    1999-03-15  Pipeline in IRA returned 45.00 of capital, which lowered its cost by 45.00
    1999-03-15  Realty in IRA returned 45.00 of capital, which lowered its cost by 45.00

    Cost sold or removed     90.00
    Cost remaining        3,000.00
    Cost paid             3,090.00
    The cost sold or removed includes 90.00 of capital returned.

    """
  expect run(input) == clean_report(expected)
}
