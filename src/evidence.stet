// Gathers a file's dates, which are the evidence of the order that they're written in.
import ./dates { Order, Settled, Written }
import ./flags { Flag }
import ./qif { Section }

pub fn dates_of(section: Section) -> List<Written> {
  section.records.filter_map(record => {
    field = try record.field('D')
    Written { line: field.line, text: field.value }
  })
}

// A price is one line, such as "IBM",12 3/8," 1/ 2/96".
fn price_date(field: qif.Field) -> Written? {
  (_, last) = field.value.cut_last(',')
  Written { line: field.line, text: (try last).replace("\"", "").trim() }
}

// Every date in the file is evidence of the order, even in a bank account or a list of prices.
pub fn date_runs(sections: [Section]) -> List<List<Written>> {
  var runs = List<List<Written>>()
  for section in sections {
    match section.kind {
      :investments | :banking => runs.push(dates_of(section))
      :prices => for record in section.records {
        // Prices come in no set sequence, so each is a run of its own.
        for date in record.fields.filter_map(price_date) { runs.push([date]) }
      }
      :accounts | :securities | :other => {}
    }
  }

  runs
}

// The order is the one that the user chose, or else the whole file's. A guess is flagged.
pub fn settle_order(sections: [Section], chosen: Order?, edit flags: List<Flag>) -> Settled {
  if chosen is some(order) { return Settled { order, reason: :chosen } }
  settled = dates.settle(date_runs(sections))
  if settled.reason is :guess {
    message = "The file doesn't settle the order of its dates. If they aren't {settled.order.label}, say so with --dates."
    flags.push(Flag { line: none, message })
  }

  settled
}
