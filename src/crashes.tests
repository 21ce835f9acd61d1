// Tries input that no model covers, and only looks for a panic.
import ./history { Choices }
import ./printout
import ./samples { file }

type Fund = a | b | c

fn survives(input: [u8]) {
  _ = printout.make(input, Choices {}) catch _ { return }
}

table Verb | text: Str {
  buy      | "Buy"
  sell     | "Sell"
  split    | "StkSplit"
  arrive   | "ShrsIn"
  leave    | "ShrsOut"
}

table Amount  | text: Str {
  zero        | "0"
  tiny        | "0.000000001"
  third       | "3.333"
  fraction    | "12 3/7"
  hundred     | "100"
  most_shares | "9223372036.854775807"
  most_money  | "92233720368547758.07"
}

test "extreme amounts on one day don't crash it" (rows: List<(Verb, Fund, Amount, Amount, Bool)>) {
  records = rows.map(((verb, fund, quantity, total, is_later)) => {
    "D1/{if is_later { 26 } else { 25 }}/96|N{verb.text}|Y{fund.name}|Q{quantity.text}|T{total.text}"
  })

  survives(file(records))
}

test "a damaged file doesn't crash it" (damage: List<(u16, u8?)>) {
  var input = file([
    "!Account|NIRA",
    "!Type:Invst|D1/25/96|NBuy|YA|Q1,000|I12 3/8|O3.50",
    "D1/ 2' 3|NStkSplit|YA|Q13.333",
    "D2 Mar 04|NShrsOut|YA|Q5",
    "D2004-03-02|NShrsIn|YB|Q5|T9",
    `!Type:Prices|"A",1/2,"1/2/96"`,
  ]).into_bytes()
  for (position, new_byte) in damage {
    if input.is_empty() { break }
    at = Int(position) % input.size
    if new_byte is some(byte) { input[at] = byte } else { _ = input.remove(at) }
  }

  survives(input)
}
