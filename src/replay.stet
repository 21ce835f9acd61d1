// Follows a history through the ledger, and notes what a reader should know about it.
import time { Date }
import ./amounts { Money, Ratio, Shares, money_text, shares_text }
import ./entries { Entry }
import ./flags { Flag }
import ./holding { Lot, Purchase, are_lowered, are_newest, are_scaled, shares_in, with_lot }
import ./ledger { Ledger, Place, SpinOff }
import ./moves/belief
import ./moves/pairs { Pair }
import ./moves/schedule
import ./spin_offs { Candidates, Match }
import ./splits { Miss, Splits }

// Something other than a trade that changed a holding. The report lists these to be checked.
pub data Change { date: Date, accounts: List<Text>, description: Text }

pub data Outcome {
  ledger: Ledger,
  changes: List<Change> = [],
  flags: List<Flag> = [],
  followed: ProofOnly<List<Entry>> = proof_only([]),  // the entries that the ledger has been given
  spun_off: ProofOnly<List<(Entry, Entry)>> = proof_only([]),  // and the two of each spin-off
}

// How many times the entry has been followed, as itself or as half of a spin-off.
spec fn Outcome.times_followed(self, entry: Entry) -> Int {
  @followed.count_of(entry)
    + @spun_off.count(halves => halves.0 == entry)
    + @spun_off.count(halves => halves.1 == entry)
}

// A lot that's spun off has its parent's purchase.
spec fn is_written_in(entry: Entry, purchase: Purchase) -> Bool {
  entry.action is :buy(lot) | :arrive(lot)
    and (purchase == lot.purchase or purchase == Purchase { ..lot.purchase, origin: :spun_off })
}

// True if every lot that's held comes from one of these entries, and has the date that it gave.
spec fn has_only_purchases_of(ledger: Ledger, all: [Entry]) -> Bool {
  every place: Place {
    every lot in ledger.lots_at(place) {
      any entry in all { is_written_in(entry, lot.purchase) }
    }
  }
}

spec fn cost_bought(all: [Entry]) -> Int {
  all.sum(entry => if entry.action is :buy(lot) { lot.cost.units } else { 0 })
}

spec fn cost_arrived(all: [Entry]) -> Int {
  all.sum(entry => if entry.action is :arrive(lot) { lot.cost.units } else { 0 })
}

// True if no purchase is invented, and the cost paid is what the purchases cost. Only shares that
// arrive from nowhere can add to it, and they're flagged.
spec fn Outcome.rests_on(self, all: [Entry]) -> Bool {
  added = @ledger.paid.units - cost_bought(all)
  has_only_purchases_of(@ledger, all)
    and 0 <= added <= cost_arrived(all)
    and (added == 0 or @flags.size > 0)
}

// True if these entries are all that has been followed since `before`, and nothing was invented.
spec fn Outcome.has_followed(self, before: Outcome, newly: [Entry]) -> Bool {
  @followed == before.followed + newly
    and @spun_off == before.spun_off
    and (not before.rests_on(before.followed) or @rests_on(@followed))
}

// The record at this line made a total too large to count.
pub data Overflow { line: Int }

// The lines that have been flagged, in the order that they were.
spec fn Outcome.flagged(self) -> [Int?] { @flags.map(flag => flag.line) }

// Every flag is raised here, so that a claim can count them.
fn Outcome.raise(edit self, take flag: Flag) {
  claim @flagged() == (old self).flagged() + [(old flag).line]

  @flags.push(flag)
}

fn Outcome.flag(edit self, entry: Entry, message: Str) {
  claim @flagged() == (old self).flagged() + [entry.line]

  @raise(entry.flag(message))
}

fn shortage(verb: Str, wanted: Shares, missing: Shares) -> Text {
  held = wanted - missing
  shown = if held == 0 { "none" } else { "only {shares_text(held)}" }
  "{shares_text(wanted)} {verb}, but the history shows {shown}. "
    + "No purchase was invented for the missing {shares_text(missing)}."
}

fn Outcome.dispose(edit self, entry: Entry, wanted: Shares, verb: Str) {
  // A sale is flagged exactly when it's of more shares than the history shows.
  claim @flags.size
    == old @flags.size + if wanted > (old @ledger).shares_at(entry.place) { 1 } else { 0 }
  claim @ledger.paid == old @ledger.paid

  missing = @ledger.sell(entry.place, wanted)
  if missing > 0 { @flag(entry, shortage(verb, wanted, missing)) }
}

// Shares that leave for nowhere may be a gift or a fee, so they're listed and not flagged.
fn Outcome.remove(edit self, entry: Entry, wanted: Shares) {
  gone = min(wanted, @ledger.shares_at(entry.place))
  @dispose(entry, wanted, "removed")
  if gone > 0 {
    @changes.push(Change {
      date: entry.date,
      accounts: [entry.place.account],
      description: "{shares_text(gone)} {entry.place.label()} removed",
    })
  }
}

fn Outcome.add(edit self, entry: Entry, lot: Lot) {
  @ledger.buy(entry.place, lot)
  cost = if lot.purchase.is_cost_known {
    "the cost that the record gives"
  } else {
    "an unknown cost"
  }

  @flag(
    entry,
    "{shares_text(lot.shares)} added with no purchase, so shown with this date and {cost}. "
      + "If they came from another name or account, give both records the same date.",
  )
}

fn Outcome.split(edit self, entry: Entry, ratio: Ratio) {
  before = @ledger.shares_at(entry.place)
  if before == 0 {
    @flag(entry, "a split, but the history shows no shares to split.")
    return
  }

  @ledger.split(entry.place, ratio)
  after = @ledger.shares_at(entry.place)
  description = "{entry.place.label()} split {ratio.after} for {ratio.before}: "
    + "{shares_text(before)} became {shares_text(after)}"
  @changes.push(Change { date: entry.date, accounts: [entry.place.account], description })
}

fn Outcome.return_capital(edit self, entry: Entry, amount: Money) {
  returned = @ledger.return_capital(entry.place, amount)
  description = "{entry.place.label()} returned {money_text(amount)} of capital, "
    + "which lowered its cost by {money_text(returned.lowered)}"
  @changes.push(Change { date: entry.date, accounts: [entry.place.account], description })
  if returned.over > 0 {
    @flag(
      entry,
      "{money_text(amount)} returned, but {money_text(returned.over)} of it found no cost to lower. "
        + "That may be a taxable gain, or a purchase may be missing.",
    )
  }
}

// True if the lots that were in a place have become these, by the action.
spec fn is_done(action: entries.Action, had: [Lot], lots: [Lot]) -> Bool {
  match action {
    :buy(lot) | :arrive(lot) => lots == with_lot(had, lot)
    :sell(wanted) | :leave(wanted) =>
      are_newest(lots, had) and shares_in(lots) == max(shares_in(had) - wanted.units, 0)
    :split(ratio) => if shares_in(had) == 0 {
      lots == had
    } else {
      are_scaled(lots, had, ratio.after, ratio.before)
    }
    :return_capital(amount) => are_lowered(lots, had, amount)
  }
}

spec fn needs_flag(action: entries.Action, had: [Lot]) -> Bool {
  match action {
    :buy(_) => false
    :arrive(_) => true
    :sell(wanted) | :leave(wanted) => wanted.units > shares_in(had)
    :split(_) => shares_in(had) == 0
    :return_capital(amount) => holding.cents_over(amount, had) > 0
  }
}

// Follows an entry by itself, as no part of a move or a spin-off.
fn Outcome.follow_single(edit self, entry: Entry) {
  claim if succeeds {
    is_done(entry.action, (old @ledger).lots_at(entry.place), @ledger.lots_at(entry.place))
  }

  claim every other: Place {
    other == entry.place or @ledger.holdings.get(other) == (old @ledger).holdings.get(other)
  }

  spec is_doubtful = needs_flag(entry.action, (old @ledger).lots_at(entry.place))
  claim if succeeds {
    @flagged() == (old self).flagged() + if is_doubtful { [entry.line] } else { [] }
  }

  claim if succeeds { @has_followed(old self, [entry]) }

  @followed = proof_only(@followed + [entry])
  match entry.action {
    :buy(lot) => @ledger.buy(entry.place, lot)
    :arrive(lot) => @add(entry, lot)
    :sell(shares) => @dispose(entry, shares, "sold")
    :leave(shares) => @remove(entry, shares)
    :split(ratio) => @split(entry, ratio)
    :return_capital(amount) => @return_capital(entry, amount)
  }
}

// Follows one departure of a move in parts. Any shortage is flagged once, when the move is made.
fn Outcome.follow_part(edit self, entry: Entry) {
  claim is_done(entry.action, (old @ledger).lots_at(entry.place), @ledger.lots_at(entry.place))
  claim @has_followed(old self, [entry])

  :leave(shares) = entry.action else panic("only a departure is a part")
  @followed = proof_only(@followed + [entry])
  @ledger.send(entry.place, shares)
}

// Follows a pair's records one by one, so that its shares count as sold and as added.
fn Outcome.follow_as_singles(edit self, pair: Pair) {
  claim if succeeds { (old self).flagged().is_prefix_of(@flagged()) }
  claim if succeeds { @flags.size > old @flags.size }
  claim if succeeds {
    every arrival in pair.arrivals { @flagged().has(arrival.line) }
  }

  claim if succeeds { @has_followed(old self, pair.departures + pair.arrivals) }

  for at, entry in pair.departures {
    invariant @has_followed(old self, pair.departures[..at])

    @follow_single(entry)
  }

  for at, entry in pair.arrivals {
    invariant @has_followed(old self, pair.departures + pair.arrivals[..at])

    @follow_single(entry)
  }
}

// Carries a pair's shares over, with their dates and costs.
fn Outcome.make_move(edit self, pair: Pair) {
  claim @ledger.paid == old @ledger.paid and @ledger.sold == old @ledger.sold

  // It's made, and it's flagged exactly when it's of too many shares, the file disputes its cost,
  // or it's a guess.
  spec is_short = pair.move.sent > (old @ledger).shares_at(pair.move.from)
  claim if succeeds {
    any cost: Money {
      pair.move.is_made(old @ledger, @ledger, cost)
        and @flagged()
          == (old self).flagged()
            + (if is_short { [pair.departures[0].line] } else { [] })
            + (if pair.disputes(cost) { [pair.arrivals[0].line] } else { [] })
            + (if pair.is_guess() { [pair.arrivals[0].line] } else { [] })
    }
  }

  claim if succeeds { @has_followed(old self, pair.entries()) }

  @followed = proof_only(@followed + pair.entries())
  move = pair.move
  entry = pair.departures[0]
  moved = @ledger.move(move)
  prove @has_followed(old self, pair.entries())
  its_cost = if moved.is_cost_known { "cost of {money_text(moved.cost)}" } else { "unknown cost" }
  description = "{shares_text(move.sent)} {move.from.label()} became "
    + "{shares_text(move.received)} {move.to.label()}, at the same {its_cost}"
  accounts: List<Text> = [move.from.account, move.to.account]
  @changes.push(Change { date: entry.date, accounts, description })
  if moved.missing > 0 { @flag(entry, shortage("moved", move.sent, moved.missing)) }
  if pair.disputes(moved.cost) {
    @flag(
      pair.arrivals[0],
      "these shares keep the {its_cost} that they had as "
        + "{move.from.label()}, though the file gives another here.",
    )
  }

  if pair.is_guess() {
    @flag(
      pair.arrivals[0],
      "taken for a merger from {move.from.security}, which is a guess. "
        + "If that's wrong, give unrelated records different dates.",
    )
  }
}

// Makes the pair's move if it's believable, and otherwise follows its records as singles.
fn Outcome.follow_pair(edit self, pair: Pair) {
  // Shares only lose their dates and costs if that's flagged, and a move of too many always is.
  claim if succeeds and @flags.size == old @flags.size {
    pair.move.sent <= (old @ledger).shares_at(pair.move.from)
      and any cost: Money { pair.move.is_made(old @ledger, @ledger, cost) }
  }

  // Shares only take over others' dates and costs in silence if the file ties them together, by the
  // security, the number or the cost.
  claim if succeeds and @flags.size == old @flags.size {
    pair.move.from.security == pair.move.to.security
      or pair.move.sent == pair.move.received
      or (cost_arrived(pair.arrivals) > 0 and any cost: Money {
        pair.move.is_made(old @ledger, @ledger, cost) and cost.units == cost_arrived(pair.arrivals)
      })
  }

  claim if succeeds { @has_followed(old self, pair.entries()) }

  if belief.confirms(pair, @ledger) { @make_move(pair) } else { @follow_as_singles(pair) }
}

const out_of_turn = "this move can't be put in order with the day's splits and other moves, so the shares may be wrong. Give each of them its own date."

fn Outcome.follow_event(edit self, event: schedule.Event) {
  claim if succeeds { @has_followed(old self, event.entries()) }

  // No flag is ever taken back.
  claim if succeeds { (old self).flagged().is_prefix_of(@flagged()) }

  match event {
    :single(entry) => @follow_single(entry)
    :part(entry) => @follow_part(entry)
    :pair(pair) => @follow_pair(pair)
    :out_of_turn(entry) => @flag(entry, out_of_turn)
  }
}

spec fn may_spin_off(halves: (Entry, Entry), recurring: Set<Place>) -> Bool {
  spin_offs.could_match(halves.0, halves.1) and not recurring.has(halves.1.place)
}

// True if nothing has been invented since `before`, and each spin-off since then may be one.
spec fn Outcome.builds_on(self, before: Outcome, recurring: Set<Place>) -> Bool {
  (not before.rests_on(before.followed) or @rests_on(@followed)) and every halves in @spun_off {
    before.spun_off.has(halves) or may_spin_off(halves, recurring)
  }
}

fn Outcome.make_spin_off(edit self, date: Date, spin_off: SpinOff) {
  proved require @ledger.can_spin_off(spin_off)
  claim if succeeds {
    spin_off.is_made(old @ledger, @ledger) and @has_followed(old self, [])
  }

  @ledger.spin_off(spin_off)
  description = "{spin_off.parent.label()} spun off {shares_text(spin_off.shares)} "
    + "{spin_off.child.security}, with {money_text(spin_off.cost)} of its cost"
  @changes.push(Change { date, accounts: [spin_off.parent.account], description })
}

const maybe_spin_off = "this may be a spin-off, but it was followed as a return of capital and a purchase. Check the cost held, and give unrelated records different dates."

// Follows the return of capital at a position in the day. If it's a spin-off, this returns the
// position of its purchase. Nothing is spun off into the `recurring` places.
fn Outcome.follow_return(
  edit self,
  candidates: Candidates,
  at: Size,
  recurring: Set<Place>,
) -> Size? {
  proved require at < candidates.day.size and candidates.day[at].action is :return_capital(_)
  spec today = candidates.day

  // It's a spin-off exactly when two records match only each other, that doesn't recur, and the
  // parent can bear it.
  claim if succeeds {
    every purchase: Size {
      (result == purchase)
        == (spin_offs.match_alone(today, at, purchase)
          and not recurring.has(today[purchase].place)
          and (old @ledger).can_spin_off(spin_offs.of(today[at], today[purchase])))
    }
  }

  claim if succeeds and result is some(purchase) {
    spin_offs.of(today[at], today[purchase]).is_made(old @ledger, @ledger)
      and @followed == old @followed
      and @spun_off == old @spun_off + [(today[at], today[purchase])]
  }

  claim if succeeds and result is none {
    is_done(
      today[at].action,
      (old @ledger).lots_at(today[at].place),
      @ledger.lots_at(today[at].place),
    ) and @has_followed(old self, [today[at]])
  }

  // A return that has a match is never followed apart from it in silence.
  claim if succeeds
      and result is none
      and any other in today { spin_offs.matches(today, today[at], other) } {
    @flagged().has(today[at].line)
  }

  claim if succeeds { @builds_on(old self, recurring) }

  entry = candidates.day[at]
  found = candidates.match_of(at)
  if found is :only(position) {
    purchase = candidates.day[position]
    spin_off = spin_offs.of(entry, purchase)
    if not recurring.has(purchase.place) and @ledger.can_spin_off(spin_off) {
      @make_spin_off(entry.date, spin_off)
      @spun_off = proof_only(@spun_off + [(entry, purchase)])
      return position
    }
  }

  if found is not :nothing { @flag(entry, maybe_spin_off) }
  @follow_single(entry)
  none
}

fn without_gaps(take slots: List<Entry?>) -> List<Entry> {
  claim every entry: Entry { result.count_of(entry) == slots.count_of(some(entry)) }

  var filled = List<Entry>()
  for slot in take slots {
    if take slot is some(entry) { filled.push(entry) }
  }

  filled
}

// Follows a day's returns of capital and spin-offs, and returns the entries that are left.
fn Outcome.follow_returns(edit self, day: [Entry], recurring: Set<Place>) -> List<Entry> {
  claim if succeeds {
    every entry: Entry {
      @times_followed(entry) + result.count_of(entry)
        == (old self).times_followed(entry) + day.count_of(entry)
    }
  }

  claim if succeeds { @builds_on(old self, recurring) }
  claim if succeeds { @flags.size == old @flags.size + Outcome.raise.calls.size }

  candidates = Candidates(day)
  var waiting: List<Entry?> = day.map(entry => some(entry))
  for at, entry in day {
    invariant @builds_on(old self, recurring)
    invariant @flags.size == old @flags.size + Outcome.raise.calls.size
    invariant waiting.size == day.size and every i, slot in waiting {
      slot == day[i]
        or (slot is none and any done in 0..at {
          (i == done and day[i].action is :return_capital(_)) or spin_offs.match_alone(day, done, i)
        })
    }

    invariant every other: Entry {
      @times_followed(other) + waiting.count_of(some(other))
        == (old self).times_followed(other) + day.count_of(other)
    }

    if entry.action is not :return_capital(_) { continue }
    purchase = @follow_return(candidates, at, recurring) catch _ {
      fail Overflow { line: entry.line }
    }

    waiting[at] = none
    if purchase is some(position) { waiting[position] = none }
  }

  without_gaps(waiting)
}

fn Outcome.follow_day(edit self, day: [Entry], recurring: Set<Place>) {
  claim if succeeds {
    every entry: Entry {
      @times_followed(entry) == (old self).times_followed(entry) + day.count_of(entry)
    }
  }

  claim if succeeds { @builds_on(old self, recurring) }
  claim if succeeds { @flags.size == old @flags.size + Outcome.raise.calls.size }

  rest = @follow_returns(day, recurring)
  events = schedule.order_day(rest, @ledger)
  for at, event in events {
    invariant @builds_on(old self, recurring)
    invariant @flags.size == old @flags.size + Outcome.raise.calls.size
    invariant every entry: Entry {
      @times_followed(entry) + schedule.times_followed(events[at..], entry)
        == (old self).times_followed(entry) + day.count_of(entry)
    }

    @follow_event(event) catch _ { fail Overflow { line: event.entry().line } }
  }
}

// The entries have to be sorted by date.
pub fn run(all: [Entry]) -> Outcome {
  // Every entry is followed exactly once. Only a purchase that matches a return isn't paid for.
  claim if succeeds {
    every entry: Entry { result.times_followed(entry) == all.count_of(entry) }
  }

  claim if succeeds { result.rests_on(result.followed) }
  claim if succeeds {
    every halves in result.spun_off { spin_offs.could_match(halves.0, halves.1) }
  }

  // A company is spun off once.
  claim if succeeds {
    every halves in result.spun_off {
      not spin_offs.is_recurring(all.chunks_by(entry => entry.date), halves.1.place)
    }
  }

  // Every flag that's raised on the way is still there at the end.
  claim if succeeds { result.flags.size == Outcome.raise.calls.size }

  var outcome = Outcome { ledger: Ledger() }
  var misses = List<Miss>()
  recorded = Splits(all)
  days = all.chunks_by(entry => entry.date)
  recurring = spin_offs.recurring_places(days)
  for at, day in days {
    invariant outcome.rests_on(outcome.followed)
    invariant every halves in outcome.spun_off { may_spin_off(halves, recurring) }
    invariant outcome.flags.size == Outcome.raise.calls.size
    invariant every entry: Entry {
      outcome.times_followed(entry) == days[..at].flat_map(done => done).count_of(entry)
    }

    misses.append(recorded.missed_on(day[0].date, outcome.ledger))
    outcome.follow_day(day, recurring)
  }

  for miss in misses {
    invariant outcome.rests_on(outcome.followed)
    invariant every halves in outcome.spun_off { may_spin_off(halves, recurring) }
    invariant outcome.flags.size == Outcome.raise.calls.size

    outcome.raise(miss.flag())
  }

  outcome
}
