// The names of accounts, and --account.
import server/scenarios
import ../main { clean_report, flagged_report, refusal, run }
import ../samples { file }

with scenarios

test "accounts whose names differ only in case are one account" {
  input = file([
    "!Account|NIRA|TInvst",
    "!Type:Invst|D1/25/96|NBuy|YAcme|Q100|T4000.00",
    "!Account|NIra|TInvst",
    "!Type:Invst|D3/14/97|NBuy|YAcme|Q50|T2500.00",
    "D6/16/98|NSell|YAcme|Q40|T2400.00",
  ])
  expected = """
    Dates are read as month/day/year, because line 6 has 1/25/96.

    Still held in IRA
    Security  Date        How     Shares      Cost  Line
    Acme      1996-01-25  bought      60  2,400.00     6
    Acme      1997-03-14  bought      50  2,500.00    17
    Acme      total                  110  4,900.00

    Cost sold or removed  1,600.00
    Cost remaining        4,900.00
    Cost paid             6,500.00

    """
  expect run(input) == clean_report(expected)
}

test "--account shows one account, in the file's spelling" {
  input = file([
    "!Account|NIRA|TInvst",
    "!Type:Invst|D1/25/90|NBuy|YAcme|Q10|T300.00",
    "D4/11/97|NStkSplit|YAcme|Q20",
    "D5/20/98|NSell|YAcme|Q5|T200.00",
    "!Account|NJoint Brokerage|TInvst",
    "!Type:Invst|D3/14/91|NBuy|YAcme|Q100|T4000.00",
    "D12/18/92|NReinvDiv|YAcme|Q2.5|T110.00",
    "D4/11/97|NStkSplit|YAcme|Q20",
    "D6/15/99|NSell|YAcme|Q50|T1900.00",
  ])
  expected = """
    Dates are read as month/day/year, because line 6 has 1/25/90.

    Still held in Joint Brokerage
    Security  Date        How         Shares      Cost  Line
    Acme      1991-03-14  bought         150  3,000.00    28
    Acme      1992-12-18  reinvested       5    110.00    34
    Acme      total                      155  3,110.00

    Splits, renamings and transfers
    1997-04-11  Acme in Joint Brokerage split 2 for 1: 102.5 became 205

    Cost sold or removed  1,000.00
    Cost remaining        3,110.00
    Cost paid             4,110.00

    """
  expect run(input, `--account "joint BROKERAGE"`) == clean_report(expected)
}

fn ira_and_joint() -> Text {
  file([
    "!Account|NIRA|TInvst",
    "!Type:Invst|D1/25/90|NBuy|YRealty|Q100|T2000.00",
    "D2/14/92|NBuy|YBell|Q10",
    "D3/15/99|NRtrnCap|YRealty|T45.00",
    "D5/20/99|NSell|YBell|Q10|T500.00",
    "!Account|NJoint|TInvst",
    "!Type:Invst|D3/14/91|NBuy|YRealty|Q40|T900.00",
    "D6/15/98|NSell|YRealty|Q10|T300.00",
  ])
}

test "another account's flags are shown, but not the lines under its totals" {
  input = ira_and_joint()
  expected = """
    Dates are read as month/day/year, because line 6 has 1/25/90.

    Still held in Joint
    Security  Date        How     Shares    Cost  Line
    Realty    1991-03-14  bought      30  675.00    33

    Cost sold or removed  225.00
    Cost remaining        675.00
    Cost paid             900.00

    FLAGGED: 1 thing to check
    Line 12: The cost of this purchase is unknown: it has no total and no price.

    """
  expect run(input, "--account Joint") == flagged_report(expected)
}

test "the last --account counts, and has its own lines under the totals" {
  input = ira_and_joint()
  expected = """
    Dates are read as month/day/year, because line 6 has 1/25/90.

    Still held in IRA
    Security  Date        How     Shares      Cost  Line
    Realty    1990-01-25  bought     100  1,955.00     6

    Splits, renamings and transfers
    1999-03-15  Realty in IRA returned 45.00 of capital, which lowered its cost by 45.00

    Cost sold or removed     45.00
    Cost remaining        1,955.00
    Cost paid             2,000.00
    The cost sold or removed includes 45.00 of capital returned.
    These totals leave out the costs that are unknown.

    FLAGGED: 1 thing to check
    Line 12: The cost of this purchase is unknown: it has no total and no price.

    """
  expect run(input, "--account Joint --account IRA") == flagged_report(expected)
}

test "an account that holds nothing still has its changes and totals" {
  input = file([
    "!Account|NJoint|TInvst",
    "!Type:Invst|D1/25/90|NBuy|YAcme|Q100|T1000.00",
    "D2/14/92|NShrsIn|YAcme|Q20|T300.00",
    "D3/15/95|NShrsOut|YAcme|Q30",
    "D6/15/98|NSell|YAcme|Q90|T2700.00",
    "!Account|NJoint Trust|TInvst",
    "!Type:Invst|D3/14/91|NBuy|YBell|Q40|T900.00",
    "D7/14/96|NShrsOut|YBell|Q4",
  ])
  expected = """
    Dates are read as month/day/year, because line 6 has 1/25/90.

    No shares are still held in Joint.

    Splits, renamings and transfers
    1995-03-15  30 Acme in Joint removed

    Cost sold or removed  1,300.00
    Cost remaining            0.00
    Cost paid             1,300.00

    FLAGGED: 1 thing to check
    Line 12: 1992-02-14, Acme in Joint: 20 added with no purchase, so shown with this date and the cost that the record gives. If they came from another name or account, give both records the same date.

    """
  expect run(input, "--account Joint") == flagged_report(expected)
}

test "an account's spin-off and merger change none of its totals" {
  input = file([
    "!Account|NJoint|TInvst",
    "!Type:Invst|D1/25/90|NBuy|YATT|Q100|T4000.00",
    "D9/30/96|NRtrnCap|YATT|T1120.00",
    "D9/30/96|NBuy|YLucent|Q32|T1120.00",
    "!Account|NIRA|TInvst",
    "!Type:Invst|D3/15/93|NBuy|YATT|Q50|T2900.00",
    "D9/30/96|NRtrnCap|YATT|T812.00",
    "D9/30/96|NBuy|YLucent|Q16|T812.00",
    "!Account|NJoint|TInvst",
    "!Type:Invst|D11/30/06|NShrsOut|YLucent|Q32",
    "D11/30/06|NShrsIn|YAlcatel|Q6.25|T1120.00",
    "D5/21/07|NSell|YAlcatel|Q0.25|T3.00",
  ])
  expected = """
    Dates are read as month/day/year, because line 6 has 1/25/90.

    Still held in Joint
    Security  Date        How       Shares      Cost  Line
    Alcatel   1990-01-25  spun off       6  1,075.20     6

    ATT       1990-01-25  bought       100  2,880.00     6

    Splits, renamings and transfers
    1996-09-30  ATT in Joint spun off 32 Lucent, with 1,120.00 of its cost
    2006-11-30  32 Lucent in Joint became 6.25 Alcatel in Joint, at the same cost of 1,120.00

    Cost sold or removed     44.80
    Cost remaining        3,955.20
    Cost paid             4,000.00

    """
  expect run(input, "--account Joint") == clean_report(expected)
}

test "a transfer is listed in both accounts, and each one's totals add up" {
  input = file([
    "!Account|NJoint",
    "!Type:Invst|D1/25/90|NBuy|YAcme|Q100|T1000",
    "D3/15/95|NShrsOut|YAcme|Q40",
    "!Account|NIRA",
    "!Type:Invst|D3/15/95|NShrsIn|YAcme|Q40",
    "D6/15/98|NSell|YAcme|Q10",
  ])
  joint = """
    Dates are read as month/day/year, because line 5 has 1/25/90.

    Still held in Joint
    Security  Date        How     Shares    Cost  Line
    Acme      1990-01-25  bought      60  600.00     5

    Splits, renamings and transfers
    1995-03-15  40 Acme in Joint became 40 Acme in IRA, at the same cost of 400.00

    Cost sold or removed    0.00
    Cost remaining        600.00
    Cost paid             600.00
    The cost paid leaves out a net 400.00 transferred to other accounts.

    """
  ira = """
    Dates are read as month/day/year, because line 5 has 1/25/90.

    Still held in IRA
    Security  Date        How     Shares    Cost  Line
    Acme      1990-01-25  bought      30  300.00     5

    Splits, renamings and transfers
    1995-03-15  40 Acme in Joint became 40 Acme in IRA, at the same cost of 400.00

    Cost sold or removed  100.00
    Cost remaining        300.00
    Cost paid             400.00
    The cost paid includes a net 400.00 transferred from other accounts.

    """
  expect run(input, "--account Joint") == clean_report(joint)
  expect run(input, "--account IRA") == clean_report(ira)
}

test "the account that a transfer reaches has its lots, and sells the oldest" {
  input = file([
    "!Account|NJoint|TInvst",
    "!Type:Invst|D1/25/90|NBuy|YAcme|Q100|T1000.00",
    "D3/15/93|NBuy|YAcme|Q50|T900.00",
    "D6/30/05|NShrsOut|YAcme|Q120",
    "!Account|NTrust|TInvst",
    "!Type:Invst|D6/30/05|NShrsIn|YAcme|Q120",
    "D7/14/08|NSell|YAcme|Q30",
  ])
  expected = """
    Dates are read as month/day/year, because line 6 has 1/25/90.

    Still held in Trust
    Security  Date        How     Shares      Cost  Line
    Acme      1990-01-25  bought      70    700.00     6
    Acme      1993-03-15  bought      20    360.00    12
    Acme      total                   90  1,060.00

    Splits, renamings and transfers
    2005-06-30  120 Acme in Joint became 120 Acme in Trust, at the same cost of 1,360.00

    Cost sold or removed    300.00
    Cost remaining        1,060.00
    Cost paid             1,360.00
    The cost paid includes a net 1,360.00 transferred from other accounts.

    """
  expect run(input, "--account Trust") == clean_report(expected)
}

test "an account that never held shares is shown, even if its name is odd or empty" {
  sale = "!Type:Invst|D1/25/96|NSell|YA|Q5"
  input = file([sale, "!Account|NZoë", sale, "!Account|NA\u{1b}B", sale])
  named = run(input, "--account ZOË")
  expect named.exit_code == 1
  expect named.stdout.contains("\nNo shares are still held in Zoë.\n\nCost sold or removed  0.00\n")
  expect run(input, `--account ""`).stdout.contains("\nNo shares are still held.\n")
  odd = run(input, "--account A\u{1b}B")
  expect odd.exit_code == 1 and not odd.stdout.has('\u{1b}')
  expect run(input, "--account Zo") == refusal(`--account: the file has no shares in "Zo"`)
}

test "an account with no record that's followed is refused" {
  input = file([
    "!Account|NJoint|TInvst",
    "!Type:Invst|D1/25/90|NBuy|YAcme|Q100|T1000.00",
    "!Account|NRoth|TInvst",
    "!Type:Invst|D3/15/99|NDiv|YAcme|T12.00",
  ])
  expect run(input, "--account Roth") == refusal(`--account: the file has no shares in "Roth"`)
}
