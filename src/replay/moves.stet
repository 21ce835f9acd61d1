// Follows renamings, mergers and transfers, once moves/schedule has paired their records.
part of replay

// Follows one departure of a move in parts. Any shortage is flagged once, when the move is made.
fn Outcome.follow_part(edit self, entry: Entry) {
  claim is_done(entry.action, (old @ledger).lots_at(entry.place), @ledger.lots_at(entry.place))
  claim @has_followed(old self, [entry])

  :leave(shares) = entry.action else panic("only a departure is a part")
  @followed = proof_only(@followed + [entry])
  @ledger.send(entry.place, shares)
}

// Follows a pair's records one by one, so that its shares count as sold and as added.
fn Outcome.follow_as_singles(edit self, pair: Pair) {
  claim if succeeds { (old self).flagged().is_prefix_of(@flagged()) }
  claim if succeeds { @flags.size > old @flags.size }
  claim if succeeds {
    every arrival in pair.arrivals { @flagged().has(arrival.line) }
  }

  claim if succeeds { @has_followed(old self, pair.departures + pair.arrivals) }

  for at, entry in pair.departures {
    invariant @has_followed(old self, pair.departures[..at])

    @follow_single(entry)
  }

  for at, entry in pair.arrivals {
    invariant @has_followed(old self, pair.departures + pair.arrivals[..at])

    @follow_single(entry)
  }
}

// Carries a pair's shares over, with their dates and costs.
fn Outcome.make_move(edit self, pair: Pair) {
  claim @ledger.totals().paid == (old @ledger).totals().paid
    and @ledger.totals().sold == (old @ledger).totals().sold

  // It's made, and it's flagged exactly when it's of too many shares, the file disputes its cost,
  // or it's a guess.
  spec is_short = pair.move.sent > (old @ledger).shares_at(pair.move.from)
  claim if succeeds {
    any cost: Money {
      pair.move.is_made(old @ledger, @ledger, cost)
        and @flagged()
          == (old self).flagged()
            + (if is_short { [pair.departures[0].line] } else { [] })
            + (if pair.disputes(cost) { [pair.arrivals[0].line] } else { [] })
            + (if pair.is_guess() { [pair.arrivals[0].line] } else { [] })
    }
  }

  claim if succeeds { @has_followed(old self, pair.entries()) }

  @followed = proof_only(@followed + pair.entries())
  move = pair.move
  entry = pair.departures[0]
  moved = @ledger.move(move)
  prove @has_followed(old self, pair.entries())
  its_cost = if moved.is_cost_known { "cost of {money_text(moved.cost)}" } else { "unknown cost" }
  description = "{shares_text(move.sent)} {move.from.label()} became "
    + "{shares_text(move.received)} {move.to.label()}, at the same {its_cost}"
  accounts: List<Text> = [move.from.account, move.to.account]
  @changes.push(Change { date: entry.date, accounts, description })
  if moved.missing > 0 { @flag(entry, shortage("moved", move.sent, moved.missing)) }
  if pair.disputes(moved.cost) {
    @flag(
      pair.arrivals[0],
      "these shares keep the {its_cost} that they had as "
        + "{move.from.label()}, though the file gives another here.",
    )
  }

  if pair.is_guess() {
    @flag(
      pair.arrivals[0],
      "taken for a merger from {move.from.security}, which is a guess. "
        + "If that's wrong, give unrelated records different dates.",
    )
  }
}

// Makes the pair's move if it's believable, and otherwise follows its records as singles.
fn Outcome.follow_pair(edit self, pair: Pair) {
  // Shares only lose their dates and costs if that's flagged, and a move of too many always is.
  claim if succeeds and @flags.size == old @flags.size {
    pair.move.sent <= (old @ledger).shares_at(pair.move.from)
      and any cost: Money { pair.move.is_made(old @ledger, @ledger, cost) }
  }

  // Shares only take over others' dates and costs in silence if the file ties them together, by the
  // security, the number or the cost.
  claim if succeeds and @flags.size == old @flags.size {
    pair.move.from.security == pair.move.to.security
      or pair.move.sent == pair.move.received
      or (cost_arrived(pair.arrivals) > 0 and any cost: Money {
        pair.move.is_made(old @ledger, @ledger, cost) and cost.units == cost_arrived(pair.arrivals)
      })
  }

  claim if succeeds { @has_followed(old self, pair.entries()) }

  if belief.confirms(pair, @ledger) { @make_move(pair) } else { @follow_as_singles(pair) }
}

const out_of_turn = "this move can't be put in order with the day's splits and other moves, so the shares may be wrong. Give each of them its own date."
