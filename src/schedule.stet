// Decides the order of things within a day, since QIF has no times.
import ./entries { Entry }

fn is_trade(entry: Entry) -> Bool { entry.action is not :split(_) }
fn is_outgoing(entry: Entry) -> Bool { entry.action is :sell(_) | :leave(_) }

// A day keeps the file's order, except that a sale waits for the purchases beside it. The oldest
// shares are sold first anyway, so that only matters to a sale that would otherwise be short, as
// when a fund is closed on the day of its last dividend. Nothing is moved past a split.
fn order_day(day: [Entry]) -> List<Entry> {
  day.chunks_by(is_trade).flat_map(run => run.sorted_by(is_outgoing))
}

// The entries have to be sorted by date.
pub fn of(all: [Entry]) -> List<Entry> { all.chunks_by(entry => entry.date).flat_map(order_day) }
