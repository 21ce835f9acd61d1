// Decides whether a departure and an arrival that match are really a move.
//
// There's one rule, and it needs the number of shares that the move has to draw on. Only the ledger
// knows that for sure, when the move's turn comes. But some matches can't wait that long, so
// they're judged beforehand by the count of their course.
import ../amounts { Shares }
import ../ledger { Ledger, Move }
import ./courses { Courses }
import ./pairs { Pair }
import ./routes { Route }
import ./sides { Sides, move_of }

// There's nothing to carry over from a place that holds no shares. And a part of a holding that
// leaves, with a different number arriving, is more likely a fee and a gift than a merger.
fn is_believable(move: Move, held: Shares) -> Bool {
  held > 0 and (move.sent == move.received or move.sent >= held)
}

// Drops the matches that can't wait and aren't believable, so that their records keep their own
// places in the day.
pub fn screen(take matches: List<Route>, sides: Sides, courses: Courses) -> List<Route> {
  reached = Set.of(matches.map(route => route.to))
  matches.retain(route => {
    move = move_of(sides.departures[route.from], sides.arrivals[route.to])
    course = courses.by_place[route.from]

    // It's too late to doubt a move once a part has left. And where shares pass through, a false
    // move would upset the order of the day. But there the count can't be trusted if another move
    // arrives first, since that may bring fewer shares than it says.
    is_passage = courses.passing.has(route.from) or courses.passing.has(route.to)
    is_urgent = course.is_in_parts(move) or (is_passage and not reached.has(route.from))
    not is_urgent or (course.shares_for(move) is some(held) and is_believable(move, held))
  })

  matches
}

// True if the pair is to be made as a move, now that its turn has come. One in parts has passed
// `screen`, and its shares have already left.
pub fn confirms(pair: Pair, now: Ledger) -> Bool {
  pair.is_in_parts() or is_believable(pair.move, now.shares_at(pair.move.from))
}
