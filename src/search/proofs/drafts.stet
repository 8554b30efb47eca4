// Terms and lemmas for the proofs that the search only drops drafts that can't win, and that those
// it keeps stand for valid recalls.
part of drafts

// Recalls that were accounted for still are after a change, if their draft was offered with it.
// A change never lowers the floor, so a draft that was dropped isn't missed.
proof fn carries(earlier: Search, later: Search, point: Point, shares: Int, extra: Int) {
  require earlier.accounts_for(point.surplus, point.penalty)
  require later.exact_regret() <= earlier.exact_regret() and later.prices.are_paid(shares, extra)
  require earlier.prices.cut <= later.prices.cut and earlier.prices.raise <= later.prices.raise
  require if keeps(earlier.drafts, point.surplus, point.penalty) {
    later.accounts_for(point.surplus + shares, point.penalty + extra)
  }

  claim later.accounts_for(point.surplus + shares, point.penalty + extra)
}

// The changes in a chain, latest first.
spec fn listed(changes: Frozen<Change>?) -> [(Size, Int)] {
  change = changes else return []
  [(change.at, change.shares)] + listed(change.earlier)
}

spec fn Draft.is_real(self, problem: Problem) -> Bool {
  problem.admits(listed(@changes), @surplus, @penalty)
}

spec fn are_real(drafts: Drafts, problem: Problem) -> Bool {
  every surplus, draft in drafts { draft.surplus == surplus and draft.is_real(problem) }
}

// What all of a draft's changes to one loan add up to.
spec data Net { at: Int, shares: Int }

// What it was before a change of `shares` to the loan at `at`.
spec fn Net.before(self, at: Int, shares: Int) -> Net {
  Net { at: @at, shares: if @at == at { @shares - shares } else { @shares } }
}

spec fn Draft.has(self, net: Net) -> Bool { net_change(listed(@changes), net.at) == net.shares }

spec fn any_has(drafts: Drafts, net: Net) -> Bool {
  any _, draft in drafts { draft.has(net) }
}

spec fn all_leave(drafts: Drafts, at: Int) -> Bool {
  every net: Net {
    if net.at == at and any_has(drafts, net) { net.shares == 0 }
  }
}

// The loan at `at` isn't at the marginal rate, and a change of `shares` to it has this penalty.
spec fn Problem.charges(self, at: Int, shares: Int, penalty: Int) -> Bool {
  0 <= at < @loans.size
    and @loans[at].rate != @margin
    and penalty == shares * (@loans[at].rate - @margin)
}

// The loan's recall is valid if it's this far from the ideal.
spec fn Problem.allows(self, at: Int, shares: Int) -> Bool {
  0 <= at < @loans.size and is_valid_recall(@loans[at], @quantity(at, []) + shares)
}

// Each draft can take this change.
spec fn have_room(drafts: Drafts, problem: Problem, at: Int, shares: Int) -> Bool {
  every net: Net {
    if net.at == at and any_has(drafts, net) { problem.allows(at, net.shares + shares) }
  }
}

// Each draft can take up to `count` more steps.
spec fn can_step(drafts: Drafts, problem: Problem, at: Int, step: Int, count: Int) -> Bool {
  every steps in 0..=count { have_room(drafts, problem, at, steps * step) }
}

// Once some drafts have taken `more` steps, they all have room for the rest.
proof fn has_stepped(
  earlier: Drafts,
  later: Drafts,
  problem: Problem,
  at: Int,
  step: Int,
  count: Int,
  more: Int,
) {
  require can_step(earlier, problem, at, step, count) and 0 <= more <= count
  require every net: Net {
    if any_has(later, net) {
      any_has(earlier, net) or any_has(earlier, net.before(at, more * step))
    }
  }

  claim can_step(later, problem, at, step, count - more)

  prove every steps in 0..=count - more { have_room(later, problem, at, steps * step) } by {
    prove have_room(earlier, problem, at, (steps + more) * step)
  }
}

proof fn stays_real(problem: Problem, source: Draft, draft: Draft, at: Size, shares: Int) {
  require source.is_real(problem)
    and problem.allows(at, net_change(listed(source.changes), at) + shares)
  require draft.surplus == source.surplus + shares
  require problem.charges(at, shares, draft.penalty - source.penalty)
  require listed(draft.changes)
    == if shares == 0 { listed(source.changes) } else { [(at, shares)] + listed(source.changes) }
  claim draft.is_real(problem)
  claim every net: Net {
    if draft.has(net) { source.has(net.before(at, shares)) }
  }
}
