// Follows a few records for a test, and gives what came of them in short lines.
import ./amounts { shares_text }
import ./flags { Flag }
import ./history { Choices }
import ./ledger { Ledger }
import ./replay { Change }
import ./samples { file }

pub data Replayed { ledger: Ledger, changes: List<Change>, flags: List<Flag> }

pub fn replayed(records: [Text], renames: [Text] = []) -> Replayed {
  outcome = replay.run(history.read(file(records), Choices { order: :mdy, renames }).entries)
  Replayed { ledger: outcome.ledger, changes: outcome.changes, flags: outcome.flags }
}

pub fn Replayed.lots(self) -> List<Text> {
  var lines = List<Text>()
  for place, held in @ledger.holdings {
    for lot in held.lots {
      lines.push("{place.label()} {lot.purchase.date} {shares_text(lot.shares)} {lot.cost}")
    }
  }

  lines
}

pub fn Replayed.messages(self) -> List<Text> { @flags.map(flag => flag.message) }

pub fn Replayed.descriptions(self) -> List<Text> { @changes.map(change => change.description) }

pub fn after_two_purchases(records: [Text]) -> Replayed {
  purchases: List<Text> = ["D1/2/96|NBuy|YOld|Q100|T1000", "D1/2/97|NBuy|YOld|Q50|T900"]
  replayed(purchases + records)
}

// Old becomes 50 New, beside 40 newer ones, and some New are transferred on the same day.
pub fn merged_and_transferred(day: [Text]) -> Replayed {
  opening: List<Text> = [
    "!Account|NTo",
    "!Type:Invst|D1/2/99|NShrsIn|YNew|Q30",
    "!Account|NFrom",
    "!Type:Invst|D1/2/96|NBuy|YOld|Q100|T1000",
    "D1/2/97|NBuy|YNew|Q40|T700",
  ]
  replayed(opening + day)
}

pub const old_leaves = "D1/2/99|NShrsOut|YOld|Q100"
pub const new_arrives = "D1/2/99|NShrsIn|YNew|Q50"
pub const new_leaves = "D1/2/99|NShrsOut|YNew|Q30"

pub const out_of_turn = "this move can't be put in order with the day's splits and other moves, so the shares may be wrong. Give each of them its own date."
