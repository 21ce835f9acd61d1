import time { Date }
import ./ledger { Place }

// Something that the reader of the table should check. It has no line if it's about the whole file.
pub data Flag { line: Int?, message: Text }

// A flag about what happened to a holding on a day.
pub fn Flag.about(line: Int, date: Date, place: Place, message: Str) -> Flag {
  Flag { line, message: "{date}, {place.label()}: {message}" }
}
