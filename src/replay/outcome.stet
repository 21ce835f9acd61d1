// What a run has come to so far, and the terms that the claims use to say that it's sound.
part of replay

// Something other than a trade that changed a holding. The report lists these to be checked.
pub data Change { date: Date, accounts: List<Text>, description: Text }

pub data Outcome {
  ledger: Ledger,
  changes: List<Change> = [],
  flags: List<Flag> = [],
  followed: ProofOnly<List<Entry>> = proof_only([]),  // the entries that the ledger has been given
  spun_off: ProofOnly<List<(Entry, Entry)>> = proof_only([]),  // and the two of each spin-off
}

// How many times the entry has been followed, as itself or as half of a spin-off.
spec fn Outcome.times_followed(self, entry: Entry) -> Int {
  @followed.count_of(entry)
    + @spun_off.count(halves => halves.0 == entry)
    + @spun_off.count(halves => halves.1 == entry)
}

// A lot that's spun off has its parent's purchase.
spec fn is_written_in(entry: Entry, purchase: Purchase) -> Bool {
  entry.action is :buy(lot) | :arrive(lot)
    and (purchase == lot.purchase or purchase == Purchase { ..lot.purchase, origin: :spun_off })
}

// True if every lot that's held comes from one of these entries, and has the date that it gave.
spec fn has_only_purchases_of(ledger: Ledger, all: [Entry]) -> Bool {
  every place: Place {
    every lot in ledger.lots_at(place) {
      any entry in all { is_written_in(entry, lot.purchase) }
    }
  }
}

spec fn cost_bought(all: [Entry]) -> Int {
  all.sum(entry => if entry.action is :buy(lot) { lot.cost.units } else { 0 })
}

spec fn cost_arrived(all: [Entry]) -> Int {
  all.sum(entry => if entry.action is :arrive(lot) { lot.cost.units } else { 0 })
}

// True if no purchase is invented, and the cost paid is what the purchases cost. Only shares that
// arrive from nowhere can add to it, and they're flagged.
spec fn Outcome.rests_on(self, all: [Entry]) -> Bool {
  added = @ledger.totals().paid.units - cost_bought(all)
  has_only_purchases_of(@ledger, all)
    and 0 <= added <= cost_arrived(all)
    and (added == 0 or @flags.size > 0)
}

// True if these entries are all that has been followed since `before`, and nothing was invented.
spec fn Outcome.has_followed(self, before: Outcome, newly: [Entry]) -> Bool {
  @followed == before.followed + newly
    and @spun_off == before.spun_off
    and (not before.rests_on(before.followed) or @rests_on(@followed))
}

// The lines that have been flagged, in the order that they were.
spec fn Outcome.flagged(self) -> [Int?] { @flags.map(flag => flag.line) }

// Every flag is raised here, so that a claim can count them.
fn Outcome.raise(edit self, take flag: Flag) {
  claim @flagged() == (old self).flagged() + [(old flag).line]

  @flags.push(flag)
}

fn Outcome.flag(edit self, entry: Entry, message: Str) {
  claim @flagged() == (old self).flagged() + [entry.line]

  @raise(entry.flag(message))
}
