// Fits the entries that are followed one by one around a day's pairs. Each goes in the turn of the
// last pair that's written before it in its own place, or in turn 0.
import ../entries { Entry }
import ../ledger { Place }
import ./pairs { Pairing }
import ./turns { Turns }

// When something happens in its day. Things in the same slot keep the file's order.
pub type Slot { turn: Int, stretch: Stretch, stage: Stage }

// Nothing is moved past a split or a part in its own place, so those cut that place's day into
// stretches. A stretch is known by how many of each come before it.
data Stretch { splits: Int = 0, parts: Int = 0 }

// The order within a stretch. A sale waits for the purchases beside it. The oldest shares are sold
// first anyway, so that only matters to a sale that would otherwise be short, as when a fund is
// closed on the day of its last dividend.
type Stage = move | incoming | outgoing | cut

pub fn Slot.of_pair(turn: Int) -> Slot { Slot { turn, stretch: Stretch {}, stage: :move } }

pub fn Slot.order(self) -> (Int, Int, Int, Int) {
  (@turn, @stretch.splits, @stretch.parts, Int(@stage))
}

// How far one place has come through its day.
pub type Progress {
  stretch: Stretch = Stretch {},
  passed: Int? = none,   // the turn of the last pair that has been written here
  awaited: Int? = none,  // the turn of an incoming move that a sale has to wait for
  due: Int? = none,      // the turn of a move in parts from here, until its last part
}

// Each place's progress as the day begins. A quiet place, with no split, departure or incoming
// move, is left out, since its progress never changes.
pub fn start(day: [Entry], found: Pairing, turns: Turns) -> Map<Place, Progress> {
  var places = Map<Place, Progress>()
  for position, pair in found.pairs {
    turn = turns.of_pairs[position]
    places.get_or_insert(pair.move.to, Progress {}).awaited = turn
    if pair.is_in_parts() {
      places.get_or_insert(pair.departures[0].place, Progress {}).due = turn
    }
  }

  // A sale of the odd fraction that a merger leaves is often written before the merger. So it
  // waits, unless a split or a departure there makes its place in the day matter.
  for entry in day {
    if entry.action is :split(_) | :leave(_) {
      places.get_or_insert(entry.place, Progress {}).awaited = none
    }
  }

  places
}

pub fn Progress.new() -> Progress { Progress {} }

fn Progress.slot_at(self, stage: Stage) -> Slot {
  follows = @passed else if stage is :outgoing { @awaited } else { none }
  var turn = follows else 0

  // Whatever else is out of turn, a move comes after its parts and all that's between them.
  if @due is some(due) { turn = min(turn, due - 1) }
  Slot { turn, stretch: @stretch, stage }
}

// Gives a slot to the place's next entry, which is in no pair.
pub fn Progress.fit_single(edit self, entry: Entry) -> Slot {
  slot = @slot_at(match entry.action {
    :buy(_) | :arrive(_) => :incoming
    :sell(_) | :leave(_) => :outgoing
    :split(_) => :cut
    :return_capital(_) => panic("a day's returns of capital are followed before it's put in order")
  })

  if entry.action is :split(_) { @stretch.splits += 1 }
  slot
}

// Gives a slot to the place's next entry, which is a part.
pub fn Progress.fit_part(edit self) -> Slot {
  slot = @slot_at(:cut)
  @stretch.parts += 1
  slot
}

// Notes that a pair happens where this entry is written. If that's a departure, no part is to come.
pub fn Progress.pass(edit self, entry: Entry, turn: Int) {
  @passed = turn
  if entry.action is :leave(_) {
    @due = none
    @stretch.parts = 0
  }
}
