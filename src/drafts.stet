// Improves a cover by changing the loans whose rates differ from the marginal rate.
//
// If there were no lots, the ideal would be to recall all of each loan below the marginal rate and
// none of any above it. Each share that departs from that loses its distance from the marginal rate
// (the penalty), and each share too many loses the marginal rate. Together they're a cover's
// regret.
//
// The search takes one loan at a time, and keeps the draft with the lowest penalty for each total.
// It drops a draft once no later changes could make it better than the best cover so far.
import ./loans { Loan, Rate }

// A change to the recall of the loan at position `at`, with the changes that came before it.
type Change { at: Size, shares: Int, earlier: Frozen<Change>? }

// A set of recalls. Its surplus is negative if it falls short.
type Draft { surplus: Int, penalty: Int, changes: Frozen<Change>? = none }

// The least that it will cost, from here on, to recall one share fewer and one share more.
pub data Prices { cut: Rate, raise: Rate }

// Drafts by their surplus.
type Drafts = Map<Int, Draft>

pub type Search { margin: Rate, prices: Prices, best: Draft, drafts: Drafts = Map() }

// Starts from a cover that has no penalty.
pub fn Search.new(margin: Rate, prices: Prices, surplus: Int) -> Search {
  Search { margin, prices, best: Draft { surplus, penalty: 0 } }
}

pub fn Search.regret(self) -> Int { @best.penalty + @margin * @best.surplus }

pub fn Search.surplus(self) -> Int { @best.surplus }

// The best cover's changes, as a loan's position and a number of shares. A loan may have several.
pub fn Search.changes(self) -> List<(Size, Int)> {
  var found = List<(Size, Int)>(), next = @best.changes
  while next is some(change) {
    found.push((change.at, change.shares))
    next = change.earlier
  }

  found
}

// No cover that comes from such a draft has less regret than this.
fn Prices.least_regret(self, surplus: Int, penalty: Int) -> Int {
  penalty + if surplus >= 0 { @cut * surplus } else { @raise * -surplus }
}

// Notes the draft if it's the best cover yet, and keeps it if it could lead to a better one.
fn Search.offer(edit self, take draft: Draft) {
  if draft.surplus >= 0 and draft.penalty + @margin * draft.surplus < @regret() { @best = draft }
  if @prices.least_regret(draft.surplus, draft.penalty) >= @regret() { return }
  if @drafts.get(draft.surplus) is some(kept) and kept.penalty <= draft.penalty { return }
  @drafts[draft.surplus] = draft
}

// Adds a starting point that has no penalty.
pub fn Search.seed(edit self, surplus: Int) { @offer(Draft { surplus, penalty: 0 }) }

// Offers each of `sources` with one loan's recall changed by `shares`.
fn Search.offer_changed(edit self, sources: Drafts, at: Size, shares: Int, penalty: Int) {
  for surplus, source in sources {
    changes = if shares == 0 {
      source.changes
    } else {
      some(Frozen.of(Change { at, shares, earlier: source.changes }))
    }

    @offer(Draft { surplus: surplus + shares, penalty: source.penalty + penalty, changes })
  }
}

// Tries each draft with from 0 to `count` steps more. Each round doubles the number that's covered.
fn Search.try_steps(edit self, at: Size, step: Int, step_penalty: Int, count: Int) {
  var done = 0
  while done < count and (done + 1) * step_penalty < @regret() {
    more = min(done + 1, count - done)
    sources = copy @drafts
    @offer_changed(sources, at, more * step, more * step_penalty)
    done += more
  }
}

// Tries every smaller recall of a loan below the marginal rate. These come first, dearest first.
pub fn Search.try_cuts(edit self, at: Size, loan: Loan) {
  price = Rate(@margin - loan.rate)
  @prices.cut = price
  before = replace(edit @drafts, Map())
  @offer_changed(before, at, -loan.odd_shares(), price * loan.odd_shares())
  @try_steps(at, -loan.lot, price * loan.lot, loan.whole_lots())
  @offer_changed(before, at, 0, 0)
}

// Tries every recall of a loan above the marginal rate. These come last, cheapest first.
pub fn Search.try_raises(edit self, at: Size, loan: Loan) {
  price = Rate(loan.rate - @margin)
  @prices = Prices { cut: @margin, raise: price }
  before = replace(edit @drafts, Map())
  @offer_changed(before, at, 0, 0)
  @try_steps(at, loan.lot, price * loan.lot, loan.whole_lots())
  @offer_changed(before, at, loan.open, price * loan.open)
}
