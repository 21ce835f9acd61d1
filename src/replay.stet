// Follows a history through the ledger, and notes what a reader should know about it. This file
// has the whole run, and its parts follow each kind of record.
part replay/outcome, replay/singles, replay/moves, replay/returns

import time { Date }
import ./amounts { Money, Ratio, Shares, money_text, shares_text }
import ./entries { Entry }
import ./flags { Flag }
import ./holding { Lot, Purchase, are_lowered, are_newest, are_scaled, shares_in, with_lot }
import ./ledger { Ledger, Place, SpinOff }
import ./moves/belief
import ./moves/pairs { Pair }
import ./moves/schedule
import ./spin_offs { Candidates, Match }
import ./splits { Miss, Splits }

// The record at this line made a total too large to count.
pub data Overflow { line: Int }

// The entries have to be sorted by date.
pub fn run(all: [Entry]) -> Outcome {
  // Every entry is followed exactly once. Only a purchase that matches a return isn't paid for.
  claim if succeeds {
    every entry: Entry { result.times_followed(entry) == all.count_of(entry) }
  }

  claim if succeeds { result.rests_on(result.followed) }
  claim if succeeds {
    every halves in result.spun_off { spin_offs.could_match(halves.0, halves.1) }
  }

  // A company is spun off once.
  claim if succeeds {
    every halves in result.spun_off {
      not spin_offs.is_recurring(all.chunks_by(entry => entry.date), halves.1.place)
    }
  }

  // Every flag that's raised on the way is still there at the end.
  claim if succeeds { result.flags.size == Outcome.raise.calls.size }

  var outcome = Outcome { ledger: Ledger() }
  var misses = List<Miss>()
  recorded = Splits(all)
  days = all.chunks_by(entry => entry.date)
  recurring = spin_offs.recurring_places(days)
  for at, day in days {
    invariant outcome.rests_on(outcome.followed)
    invariant every halves in outcome.spun_off { may_spin_off(halves, recurring) }
    invariant outcome.flags.size == Outcome.raise.calls.size
    invariant every entry: Entry {
      outcome.times_followed(entry) == days[..at].flat_map(done => done).count_of(entry)
    }

    misses.append(recorded.missed_on(day[0].date, outcome.ledger))
    outcome.follow_day(day, recurring)
  }

  for miss in misses {
    invariant outcome.rests_on(outcome.followed)
    invariant every halves in outcome.spun_off { may_spin_off(halves, recurring) }
    invariant outcome.flags.size == Outcome.raise.calls.size

    outcome.raise(miss.flag())
  }

  outcome
}

// A day's returns of capital and spin-offs come first, and then the rest in its schedule's order.
fn Outcome.follow_day(edit self, day: [Entry], recurring: Set<Place>) {
  claim if succeeds {
    every entry: Entry {
      @times_followed(entry) == (old self).times_followed(entry) + day.count_of(entry)
    }
  }

  claim if succeeds { @builds_on(old self, recurring) }
  claim if succeeds { @flags.size == old @flags.size + Outcome.raise.calls.size }

  rest = @follow_returns(day, recurring)
  events = schedule.order_day(rest, @ledger)
  for at, event in events {
    invariant @builds_on(old self, recurring)
    invariant @flags.size == old @flags.size + Outcome.raise.calls.size
    invariant every entry: Entry {
      @times_followed(entry) + schedule.times_followed(events[at..], entry)
        == (old self).times_followed(entry) + day.count_of(entry)
    }

    @follow_event(event) catch _ { fail Overflow { line: event.entry().line } }
  }
}

fn Outcome.follow_event(edit self, event: schedule.Event) {
  claim if succeeds { @has_followed(old self, event.entries()) }

  // No flag is ever taken back.
  claim if succeeds { (old self).flagged().is_prefix_of(@flagged()) }

  match event {
    :single(entry) => @follow_single(entry)
    :part(entry) => @follow_part(entry)
    :pair(pair) => @follow_pair(pair)
    :out_of_turn(entry) => @flag(entry, out_of_turn)
  }
}
