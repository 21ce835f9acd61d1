// Finds sales that may undo another. Some programs write every sale as negative, so a minus sign
// only means something among sales that have none, and the other way round.
import ./amounts { shares_text }
import ./entries { Entry }
import ./flags { Flag }

fn in_section(section: [Entry]) -> List<Flag> {
  // A sale and its undoing never both pass in silence.
  claim every sale in section {
    every undoing in section {
      if sale.action is :sell(_)
          and undoing.action is :sell(_)
          and sale.is_negative != undoing.is_negative {
        result.any(flag => flag.line == sale.line or flag.line == undoing.line)
      }
    }
  }

  sales = section.count(entry => entry.action is :sell(_))
  negatives = section.count(entry => entry.action is :sell(_) and entry.is_negative)
  is_negative_rarer = negatives <= sales - negatives
  section.filter_map(entry => {
    :sell(shares) = entry.action else return none
    if entry.is_negative != is_negative_rarer { return none }
    entry.flag(
      "{shares_text(shares)} sold, though other sales here have the opposite sign. "
        + "If this undoes a sale, delete both."
    )
  })
}

// Takes each section's entries.
pub fn find(sections: [List<Entry>]) -> List<Flag> {
  sections.flat_map(section => in_section(section))
}
