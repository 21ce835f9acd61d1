// Follows a day's returns of capital, each as a spin-off or by itself.
part of replay

spec fn may_spin_off(halves: (Entry, Entry), recurring: Set<Place>) -> Bool {
  spin_offs.could_match(halves.0, halves.1) and not recurring.has(halves.1.place)
}

// True if nothing has been invented since `before`, and each spin-off since then may be one.
spec fn Outcome.builds_on(self, before: Outcome, recurring: Set<Place>) -> Bool {
  (not before.rests_on(before.followed) or @rests_on(@followed)) and every halves in @spun_off {
    before.spun_off.has(halves) or may_spin_off(halves, recurring)
  }
}

fn Outcome.make_spin_off(edit self, date: Date, spin_off: SpinOff) {
  proved require @ledger.can_spin_off(spin_off)
  claim if succeeds {
    spin_off.is_made(old @ledger, @ledger) and @has_followed(old self, [])
  }

  @ledger.spin_off(spin_off)
  description = "{spin_off.parent.label()} spun off {shares_text(spin_off.shares)} "
    + "{spin_off.child.security}, with {money_text(spin_off.cost)} of its cost"
  @changes.push(Change { date, accounts: [spin_off.parent.account], description })
}

const maybe_spin_off = "this may be a spin-off, but it was followed as a return of capital and a purchase. Check the cost held, and give unrelated records different dates."

// Follows the return of capital at a position in the day. If it's a spin-off, this returns the
// position of its purchase. Nothing is spun off into the `recurring` places.
fn Outcome.follow_return(
  edit self,
  candidates: Candidates,
  at: Size,
  recurring: Set<Place>,
) -> Size? {
  proved require at < candidates.day.size and candidates.day[at].action is :return_capital(_)
  spec today = candidates.day

  // It's a spin-off exactly when two records match only each other, that doesn't recur, and the
  // parent can bear it.
  claim if succeeds {
    every purchase: Size {
      (result == purchase)
        == (spin_offs.match_alone(today, at, purchase)
          and not recurring.has(today[purchase].place)
          and (old @ledger).can_spin_off(spin_offs.of(today[at], today[purchase])))
    }
  }

  claim if succeeds and result is some(purchase) {
    spin_offs.of(today[at], today[purchase]).is_made(old @ledger, @ledger)
      and @followed == old @followed
      and @spun_off == old @spun_off + [(today[at], today[purchase])]
  }

  claim if succeeds and result is none {
    is_done(
      today[at].action,
      (old @ledger).lots_at(today[at].place),
      @ledger.lots_at(today[at].place),
    ) and @has_followed(old self, [today[at]])
  }

  // A return that has a match is never followed apart from it in silence.
  claim if succeeds
      and result is none
      and any other in today { spin_offs.matches(today, today[at], other) } {
    @flagged().has(today[at].line)
  }

  claim if succeeds { @builds_on(old self, recurring) }

  entry = candidates.day[at]
  found = candidates.match_of(at)
  if found is :only(position) {
    purchase = candidates.day[position]
    spin_off = spin_offs.of(entry, purchase)
    if not recurring.has(purchase.place) and @ledger.can_spin_off(spin_off) {
      @make_spin_off(entry.date, spin_off)
      @spun_off = proof_only(@spun_off + [(entry, purchase)])
      return position
    }
  }

  if found is not :nothing { @flag(entry, maybe_spin_off) }
  @follow_single(entry)
  none
}

fn without_gaps(take slots: List<Entry?>) -> List<Entry> {
  claim every entry: Entry { result.count_of(entry) == slots.count_of(some(entry)) }

  var filled = List<Entry>()
  for slot in take slots {
    if take slot is some(entry) { filled.push(entry) }
  }

  filled
}

// Follows a day's returns of capital and spin-offs, and returns the entries that are left.
fn Outcome.follow_returns(edit self, day: [Entry], recurring: Set<Place>) -> List<Entry> {
  claim if succeeds {
    every entry: Entry {
      @times_followed(entry) + result.count_of(entry)
        == (old self).times_followed(entry) + day.count_of(entry)
    }
  }

  claim if succeeds { @builds_on(old self, recurring) }
  claim if succeeds { @flags.size == old @flags.size + Outcome.raise.calls.size }

  candidates = Candidates(day)
  var waiting: List<Entry?> = day.map(entry => some(entry))
  for at, entry in day {
    invariant @builds_on(old self, recurring)
    invariant @flags.size == old @flags.size + Outcome.raise.calls.size
    invariant waiting.size == day.size and every i, slot in waiting {
      slot == day[i]
        or (slot is none and any done in 0..at {
          (i == done and day[i].action is :return_capital(_)) or spin_offs.match_alone(day, done, i)
        })
    }

    invariant every other: Entry {
      @times_followed(other) + waiting.count_of(some(other))
        == (old self).times_followed(other) + day.count_of(other)
    }

    if entry.action is not :return_capital(_) { continue }
    purchase = @follow_return(candidates, at, recurring) catch _ {
      fail Overflow { line: entry.line }
    }

    waiting[at] = none
    if purchase is some(position) { waiting[position] = none }
  }

  without_gaps(waiting)
}
