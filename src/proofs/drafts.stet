// The lemma for the proof that the search only drops drafts that can't win.
part of drafts

// Recalls that were accounted for still are after a change, if their draft was offered with it.
// A change never lowers the floor, so a draft that was dropped isn't missed.
proof fn carries(earlier: Search, later: Search, point: Point, shares: Int, extra: Int) {
  require earlier.accounts_for(point.surplus, point.penalty)
  require later.exact_regret() <= earlier.exact_regret() and later.prices.are_paid(shares, extra)
  require earlier.prices.cut <= later.prices.cut and earlier.prices.raise <= later.prices.raise
  require if keeps(earlier.drafts, point.surplus, point.penalty) {
    later.accounts_for(point.surplus + shares, point.penalty + extra)
  }

  claim later.accounts_for(point.surplus + shares, point.penalty + extra)
}
