// Improves a cover by changing the loans whose rates differ from the marginal rate.
//
// If there were no lots, the ideal would be to recall all of each loan below the marginal rate and
// none of any above it. Each share that departs from that loses its distance from the marginal rate
// (the penalty), and each share too many loses the marginal rate. Together they're a cover's
// regret.
//
// The search takes one loan at a time, and keeps the draft with the lowest penalty for each total.
// It drops a draft once no later changes could make it better than the best cover so far.
import ../loans { Loan, Rate, Shares }
import ../plans { is_valid_recall }
import ./slots { Slot, are_from }
import ./totals { Totals }

part proofs/drafts

// A change to the recall of the loan at position `at`, with the changes that came before it.
type Change { at: Size, shares: Int, earlier: Frozen<Change>? }

// A set of recalls. Its surplus is negative if it falls short.
type Draft { surplus: Int, penalty: Int, changes: Frozen<Change>? = none }

// The least that it will cost, from here on, to recall one share fewer and one share more.
pub data Prices { cut: Rate, raise: Rate }

// Drafts by their surplus.
type Drafts = Map<Int, Draft>

// What a search is for, in claims. `totals` are those of the loans at the marginal rate, and
// `target` is their total in the ideal cover.
pub spec data Problem { loans: List<Loan>, margin: Rate, totals: Totals, target: Int }

pub type Search {
  pub readonly problem: ProofOnly<Problem>,
  pub readonly margin: Rate,
  pub readonly prices: Prices,
  best: Draft,
  drafts: Drafts = Map(),
}
  claim @prices.cut <= @margin and @margin == @problem.margin

  // Each draft stands for valid recalls, and the best one covers the need.
  claim are_real(@drafts, @problem)
  claim @best.is_real(@problem) and @best.surplus >= 0

// A loan's recall in the ideal cover, with these changes.
pub spec fn Problem.quantity(self, at: Int, changes: [(Size, Int)]) -> Int {
  loan = @loans.get(at) else return 0
  (if loan.rate < @margin { loan.open } else { 0 }) + net_change(changes, at)
}

pub spec fn net_change(changes: [(Size, Int)], at: Int) -> Int {
  changes.sum(change => if change.0 == at { change.1 } else { 0 })
}

pub spec fn Problem.penalty(self, changes: [(Size, Int)]) -> Int {
  changes.sum(change => change.1 * ((@loans.get(change.0)?.rate else 0) - @margin))
}

// The changes leave each recall valid, and have this surplus and penalty if the loans at the
// marginal rate supply a total that they can reach.
pub spec fn Problem.admits(self, changes: [(Size, Int)], surplus: Int, penalty: Int) -> Bool {
  every change in changes { change.0 < @loans.size and @loans[change.0].rate != @margin }
    and every at in 0..@loans.size { is_valid_recall(@loans[at], @quantity(at, changes)) }
    and @totals.includes(@target + surplus - changes.sum(change => change.1))
    and penalty == @penalty(changes)
}

// No draft has changed the recall of the loan at this position.
pub spec fn Search.leaves(self, at: Int) -> Bool { all_leave(@drafts, at) }

// The later search has the same problem, and has changed no loan but the one at this position.
pub spec fn Search.changes_only(self, earlier: Search, at: Int) -> Bool {
  identical(@problem, earlier.problem) and every other in 0..@problem.loans.size {
    if other != at and earlier.leaves(other) { @leaves(other) }
  }
}

// Any set of recalls, for claims. Unlike a draft's, its numbers have no limit.
pub spec data Point { surplus: Int, penalty: Int }

pub spec fn Prices.floor(self, surplus: Int, penalty: Int) -> Int {
  penalty + if surplus >= 0 { @cut * surplus } else { @raise * -surplus }
}

spec fn keeps(drafts: Drafts, surplus: Int, penalty: Int) -> Bool {
  Int.min_value() <= surplus <= Int.max_value()
    and drafts.get(surplus) is some(draft)
    and draft.penalty <= penalty
}

// The search hasn't overlooked these recalls: they don't beat its best cover, and either nothing
// that comes from them can, or it has a draft that's as good.
pub spec fn Search.accounts_for(self, surplus: Int, penalty: Int) -> Bool {
  (surplus < 0 or @exact_regret() <= penalty + @margin * surplus)
    and (@exact_regret() <= @prices.floor(surplus, penalty) or keeps(@drafts, surplus, penalty))
}

pub spec fn Search.exact_regret(self) -> Int { @best.penalty + @margin * @best.surplus }

// The later search has the same terms, a cover that's no worse, and has overlooked nothing more.
pub spec fn Search.follows(self, earlier: Search) -> Bool {
  @margin == earlier.margin
    and @prices == earlier.prices
    and @exact_regret() <= earlier.exact_regret()
    and every point: Point {
      if earlier.accounts_for(point.surplus, point.penalty) {
        @accounts_for(point.surplus, point.penalty)
      }
    }
}

// Whether a change of `shares` costs at least what the prices say.
spec fn Prices.are_paid(self, shares: Int, penalty: Int) -> Bool { @floor(-shares, 0) <= penalty }

// Starts from a cover that has no penalty.
pub fn Search.new(
  problem: ProofOnly<Problem>,
  margin: Rate,
  prices: Prices,
  surplus: Int,
) -> Search {
  proved require prices.cut <= margin and margin == problem.margin
  proved require surplus >= 0 and problem.totals.includes(problem.target + surplus)
  claim identical(result.problem, problem)
    and every at in 0..problem.loans.size { result.leaves(at) }
  claim result.margin == margin
    and result.prices == prices
    and result.exact_regret() == margin * surplus

  Search { problem, margin, prices, best: Draft { surplus, penalty: 0 } }
}

pub fn Search.regret(self) -> Int { @best.penalty + @margin * @best.surplus }

pub fn Search.surplus(self) -> Int {
  claim result >= 0

  @best.surplus
}

// The best cover's changes, as a loan's position and a number of shares. A loan may have several.
pub fn Search.changes(self) -> List<(Size, Int)> {
  claim @problem.admits(result, @surplus(), @exact_regret() - @margin * @surplus())

  var found = List<(Size, Int)>(), next = @best.changes
  while next is some(change) {
    invariant found + listed(next) == listed(@best.changes)

    found.push((change.at, change.shares))
    next = change.earlier
  }

  found
}

// No cover that comes from such a draft has less regret than this.
fn Prices.least_regret(self, surplus: Int, penalty: Int) -> Int {
  claim result == @floor(surplus, penalty)

  penalty + if surplus >= 0 { @cut * surplus } else { @raise * -surplus }
}

// The same recalls, with one loan's changed by `shares`.
fn Draft.changed(self, at: Size, shares: Int, penalty: Int) -> Draft {
  changes = if shares == 0 {
    @changes
  } else {
    some(Frozen.of(Change { at, shares, earlier: @changes }))
  }

  Draft { surplus: @surplus + shares, penalty: @penalty + penalty, changes }
}

// Notes the draft if it's the best cover yet.
fn Search.note(edit self, draft: Draft) {
  proved require draft.is_real(@problem)

  if draft.surplus >= 0 and draft.penalty + @margin * draft.surplus < @regret() { @best = draft }
}

// Looks for a good cover quickly, so that fewer drafts are worth keeping. From a starting point
// that has no penalty, it takes each loan in turn as near to no surplus as its lots allow.
pub fn Search.guess(edit self, surplus: Int, slots: [Slot]) {
  proved require @problem.totals.includes(@problem.target + surplus)
  proved require are_from(slots, @problem.loans)
    and every slot in slots { slot.loan.rate != @margin }
  claim @changes_only(old self, -1) and @margin == old @margin and @prices == old @prices
  claim @exact_regret() <= (old self).exact_regret()

  var draft = Draft { surplus, penalty: 0 }
  for done, slot in slots {
    invariant draft.is_real(@problem)
    invariant every later in slots[done..] { draft.has(Net { at: later.at, shares: 0 }) }

    if draft.penalty >= @regret() { break }
    Slot { at, loan } = slot
    price = loan.rate - @margin
    ideal = if price < 0 { loan.open } else { 0 }
    wanted = Shares((ideal - draft.surplus).clamp(0, loan.open))
    up = loan.round_up(wanted) - ideal
    @note(draft.changed(at, up, price * up))

    // A later loan may make up the rest for less, so this one stops short of passing zero.
    shares = if price < 0 { up } else { loan.round_down(wanted) }
    draft = draft.changed(at, shares, price * shares)
  }
}

// Notes the draft, and keeps it if it could lead to a better cover.
fn Search.offer(edit self, take draft: Draft) {
  proved require draft.is_real(@problem)
  claim identical(@problem, old @problem)
  claim every net: Net {
    if any_has(@drafts, net) { any_has(old @drafts, net) or (old draft).has(net) }
  }

  claim @follows(old self)
  claim every point: Point {
    if point.surplus == old draft.surplus and point.penalty >= old draft.penalty {
      @accounts_for(point.surplus, point.penalty)
    }
  }

  @note(draft)
  if @prices.least_regret(draft.surplus, draft.penalty) >= @regret() { return }
  if @drafts.get(draft.surplus) is some(kept) and kept.penalty <= draft.penalty { return }
  @drafts[draft.surplus] = draft
}

// Adds a starting point that has no penalty.
pub fn Search.seed(edit self, surplus: Int) {
  proved require @problem.totals.includes(@problem.target + surplus)
  claim @changes_only(old self, -1)
  claim @follows(old self) and @accounts_for(surplus, 0)

  @offer(Draft { surplus, penalty: 0 })
}

// Offers each of `sources` with one loan's recall changed by `shares`.
fn Search.offer_changed(edit self, sources: Drafts, at: Size, shares: Int, penalty: Int) {
  proved require are_real(sources, @problem) and @problem.charges(at, shares, penalty)
  proved require have_room(sources, @problem, at, shares)
  claim identical(@problem, old @problem)
  claim every net: Net {
    if any_has(@drafts, net) {
      any_has(old @drafts, net) or any_has(sources, net.before(at, shares))
    }
  }

  claim @follows(old self)
  claim every point: Point {
    if keeps(sources, point.surplus, point.penalty) {
      @accounts_for(point.surplus + shares, point.penalty + penalty)
    }
  }

  for _, source in sources {
    invariant every point: Point {
      if keeps(sources, point.surplus, point.penalty) and not _rest.has(point.surplus) {
        @accounts_for(point.surplus + shares, point.penalty + penalty)
      }
    }

    draft = source.changed(at, shares, penalty)
    prove any_has(sources, Net { at, shares: net_change(listed(source.changes), at) })
    proof stays_real(@problem, source, draft, at, shares)
    @offer(draft)
  }
}

// Tries each draft with from 0 to `count` steps more. Each round doubles the number that's covered.
fn Search.try_steps(edit self, at: Size, step: Int, step_penalty: Int, count: Int) {
  proved require @prices.are_paid(step, step_penalty) and @problem.charges(at, step, step_penalty)
  proved require can_step(@drafts, @problem, at, step, count)
  claim @changes_only(old self, at)
  claim @follows(old self)
  claim every point: Point {
    every steps in 0..=count {
      if point.penalty >= 0 and (old self).accounts_for(point.surplus, point.penalty) {
        @accounts_for(point.surplus + steps * step, point.penalty + steps * step_penalty)
      }
    }
  }

  var done = 0
  while done < count and (done + 1) * step_penalty < @regret() {
    // No draft has taken more than `done` steps, so none can pass the end of the loan.
    invariant can_step(@drafts, @problem, at, step, count - done)
    invariant done >= 0 and @changes_only(old self, at)
    invariant every point: Point {
      every steps in 0..=done {
        if (old self).accounts_for(point.surplus, point.penalty) {
          @accounts_for(point.surplus + steps * step, point.penalty + steps * step_penalty)
        }
      }
    }

    more = min(done + 1, count - done)
    spec earlier = self
    sources = copy @drafts
    @offer_changed(sources, at, more * step, more * step_penalty)
    proof has_stepped(sources, @drafts, @problem, at, step, count - done, more)
    prove every point: Point {
      every steps in done + 1..=done + more {
        if (old self).accounts_for(point.surplus, point.penalty) {
          @accounts_for(point.surplus + steps * step, point.penalty + steps * step_penalty)
        }
      }
    } by {
      spec fewer = steps - more
      spec source = Point {
        surplus: point.surplus + fewer * step,
        penalty: point.penalty + fewer * step_penalty,
      }

      carries(earlier, self, source, more * step, more * step_penalty)
    }

    done += more
  }
}

// Tries every smaller recall of a loan below the marginal rate. These come first, dearest first.
pub fn Search.try_cuts(edit self, at: Size, loan: Loan) {
  proved require @prices.cut <= @margin - loan.rate and loan.rate < @margin
  proved require @problem.loans.get(at) == loan and @leaves(at)
  claim @changes_only(old self, at) and @exact_regret() <= (old self).exact_regret()
  claim @margin == old @margin and @prices == Prices { ..old @prices, cut: @margin - loan.rate }
  claim every point: Point {
    every quantity: Int {
      if point.penalty >= 0
          and (old self).accounts_for(point.surplus, point.penalty)
          and loan.allows(quantity) {
        @accounts_for(
          point.surplus - (loan.open - quantity),
          point.penalty + (@margin - loan.rate) * (loan.open - quantity),
        )
      }
    }
  }

  price = Rate(@margin - loan.rate)
  @prices.cut = price
  before = replace(edit @drafts, Map())
  @offer_changed(before, at, -loan.odd_shares(), price * loan.odd_shares())
  spec trimmed = self
  @try_steps(at, -loan.lot, price * loan.lot, loan.whole_lots())
  spec stepped = self
  @offer_changed(before, at, 0, 0)

  prove every point: Point {
    every quantity in 0..loan.open {
      if point.penalty >= 0
          and (old self).accounts_for(point.surplus, point.penalty)
          and quantity % loan.lot == 0 {
        @accounts_for(
          point.surplus - (loan.open - quantity),
          point.penalty + price * (loan.open - quantity),
        )
      }
    }
  } by {
    spec odd = loan.odd_shares()
    spec steps = loan.whole_lots() - quantity / loan.lot
    carries(old self, trimmed, point, -odd, price * odd)
    spec start = Point { surplus: point.surplus - odd, penalty: point.penalty + price * odd }
    spec end = Point {
      surplus: start.surplus + steps * -loan.lot,
      penalty: start.penalty + steps * (price * loan.lot),
    }

    prove stepped.accounts_for(end.surplus, end.penalty)
  }
}

// Tries every recall of a loan above the marginal rate. These come last, cheapest first.
pub fn Search.try_raises(edit self, at: Size, loan: Loan) {
  proved require @prices.raise <= loan.rate - @margin and loan.rate > @margin
  proved require @problem.loans.get(at) == loan and @leaves(at)
  claim @changes_only(old self, at) and @exact_regret() <= (old self).exact_regret()
  claim @margin == old @margin and @prices.raise == loan.rate - @margin
  claim every point: Point {
    every quantity: Int {
      if point.penalty >= 0
          and (old self).accounts_for(point.surplus, point.penalty)
          and loan.allows(quantity) {
        @accounts_for(point.surplus + quantity, point.penalty + (loan.rate - @margin) * quantity)
      }
    }
  }

  price = Rate(loan.rate - @margin)
  @prices = Prices { cut: @margin, raise: price }
  before = replace(edit @drafts, Map())
  @offer_changed(before, at, 0, 0)
  spec repriced = self
  @try_steps(at, loan.lot, price * loan.lot, loan.whole_lots())
  spec stepped = self
  @offer_changed(before, at, loan.open, price * loan.open)

  prove every point: Point {
    every quantity in 0..loan.open {
      if point.penalty >= 0
          and (old self).accounts_for(point.surplus, point.penalty)
          and quantity % loan.lot == 0 {
        @accounts_for(point.surplus + quantity, point.penalty + price * quantity)
      }
    }
  } by {
    spec steps = quantity / loan.lot
    carries(old self, repriced, point, 0, 0)
    spec end = Point {
      surplus: point.surplus + steps * loan.lot,
      penalty: point.penalty + steps * (price * loan.lot),
    }

    prove stepped.accounts_for(end.surplus, end.penalty)
  }
}
