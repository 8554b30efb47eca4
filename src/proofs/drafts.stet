// Lemmas for the proof that the search only drops drafts that can't win.
part of drafts

// A change never lowers the floor, so a draft that's dropped can't be missed later.
proof fn floor_rises(prices: Prices, surplus: Int, penalty: Int, shares: Int, extra: Int) {
  require prices.are_paid(shares, extra)
  claim prices.floor(surplus, penalty) <= prices.floor(surplus + shares, penalty + extra)
}

// Recalls that were accounted for still are after a change, if their draft was offered with it.
proof fn carries(earlier: Search, later: Search, point: Point, shares: Int, extra: Int) {
  require earlier.accounts_for(point.surplus, point.penalty)
  require later.exact_regret() <= earlier.exact_regret() and later.prices.are_paid(shares, extra)
  require earlier.prices.cut <= later.prices.cut and earlier.prices.raise <= later.prices.raise
  require if keeps(earlier.drafts, point.surplus, point.penalty) {
    later.accounts_for(point.surplus + shares, point.penalty + extra)
  }

  claim later.accounts_for(point.surplus + shares, point.penalty + extra)

  prove earlier.prices.floor(point.surplus, point.penalty)
    <= later.prices.floor(point.surplus, point.penalty)

  floor_rises(later.prices, point.surplus, point.penalty, shares, extra)
}
