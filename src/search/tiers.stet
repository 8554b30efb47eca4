// Finds the best cover of any book, by starting from the ideal one and driving the drafts.
//
// The marginal rate is the one at which the cheapest shares add up to the need, and it splits the
// loans into three tiers. The tied loans cost the same per share, so only their totals matter
// (totals.stet). The cheaper and dearer ones are then tried one at a time (drafts.stet).
import ../loans { Loan, Lot, Rate, Shares, max_rate }
import ../plans { Answer, covers, is_valid_plan, loss_after_change, rebate_lost }
import ./drafts { Point, Prices, Problem, Search, net_change }
import ./layout { Layout }
import ./slots {
  Slot, are_from, cost, fits, order_is_ignored, shares_taken, slots_add_up, slots_of,
}
import ./totals { Totals }

part proofs/tiers

// The loans below, at and above the marginal rate, each in the order that they're tried. `step`
// is for the totals of the tied ones.
data Tiers { margin: Rate, step: Lot, cheaper: List<Slot>, tied: List<Slot>, dearer: List<Slot> }

// The cover that would be best if there were no lots: all of each cheaper loan, and `target` shares
// from the tied ones. `layers` are the totals that those can really supply, from `tied_totals`.
pub type Ideal { tiers: Tiers, target: Int, layers: List<Totals> }

pub fn marginal_rate(loans: [Loan], need: Shares) -> Rate {
  var shares = 0
  for (rate, open) in loans.map(loan => (loan.rate, loan.open)).sorted() {
    shares += open
    if shares >= need { return rate }
  }

  panic("the loans can cover the need")
}

fn tiers_around(loans: [Loan], margin: Rate) -> Tiers {
  claim result.margin == margin and result.are_ordered() and result.divide(loans)
  claim result.add_up(loans)

  slots = slots_of(loans)
  layout = Layout.new(slots.filter(slot => slot.loan.rate == margin))
  tiers = Tiers {
    margin,
    step: layout.step,
    cheaper: slots.filter(slot => slot.loan.rate < margin).sorted_by(slot => -slot.loan.rate),
    tied: slots.filter(slot => slot.loan.rate == margin).sorted_by(slot => layout.rank(slot)),
    dearer: slots.filter(slot => slot.loan.rate > margin).sorted_by(slot => slot.loan.rate),
  }

  prove every plan: List<Int> {
    if is_valid_plan(loans, plan) {
      plan.sum()
          == shares_taken(tiers.cheaper, plan)
            + shares_taken(tiers.tied, plan)
            + shares_taken(tiers.dearer, plan)
        and rebate_lost(loans, plan)
          == cost(tiers.cheaper, plan) + cost(tiers.tied, plan) + cost(tiers.dearer, plan)
    }
  } by {
    slots_add_up(loans, slots, plan, loans.size)
    splits_by_rate(slots, plan, margin)
    prove cost(slots, plan) == rebate_lost(loans, plan)
    order_is_ignored(tiers.cheaper, slots.filter(slot => slot.loan.rate < margin), plan)
    order_is_ignored(tiers.tied, slots.filter(slot => slot.loan.rate == margin), plan)
    order_is_ignored(tiers.dearer, slots.filter(slot => slot.loan.rate > margin), plan)
  }

  prove every plan: List<Int> {
    if is_valid_plan(loans, plan) { tiers.fit(plan) }
  } by {
    prove fits(slots, plan)
    order_is_ignored(tiers.cheaper, slots.filter(slot => slot.loan.rate < margin), plan)
    order_is_ignored(tiers.tied, slots.filter(slot => slot.loan.rate == margin), plan)
    order_is_ignored(tiers.dearer, slots.filter(slot => slot.loan.rate > margin), plan)
  }

  prove tiers.cheaper.size + tiers.tied.size + tiers.dearer.size == loans.size by {
    sizes_by_rate(slots, margin)
  }

  tiers
}

// The totals of the first 0, 1, 2, … tied loans, until `target` is one of them. They may lack those
// that the later loans couldn't bring up to `low`.
fn tied_totals(tied: [Slot], step: Lot, target: Int, low: Int) -> List<Totals> {
  claim are_layers(result, tied)
  claim result[result.size - 1].includes(target) or every plan: List<Int> {
    if reaches(tied, plan, low) { result[result.size - 1].includes(shares_taken(tied, plan)) }
  }

  var layers: List<Totals> = [Totals.new(step)]
  var later = tied.sum(slot => slot.loan.open)
  for at, slot in tied {
    invariant layers.size == at + 1 and are_layers(layers, tied)
    invariant later == tied[at..].sum(next => next.loan.open)
    invariant every plan: List<Int> {
      if reaches(tied, plan, low) { layers[at].includes(shares_taken(tied[..at], plan)) }
    }

    if layers[at].has(target) { break }
    later -= slot.loan.open
    prove every plan: List<Int> {
      if reaches(tied, plan, low) { shares_taken(tied[..at + 1], plan) >= low - later }
    } by {
      rest_is_at_most_open(tied, plan, at + 1)
    }

    layers.push(layers[at].with_loan(slot.loan).without_runs_below(low - later))
  }

  layers
}

// `margin` is the marginal rate for this need.
pub fn Ideal.new(loans: [Loan], margin: Rate, need: Shares) -> Ideal {
  // Each loan costs time and memory here, even one that can't be recalled.
  proved require every loan in loans { loan.open > 0 }
  claim result.is_for(loans, need)

  tiers = tiers_around(loans, margin)
  target = need - tiers.cheaper.sum(slot => slot.loan.open)
  can_raise = tiers.dearer.sum(slot => slot.loan.open)
  layers = tied_totals(tiers.tied, tiers.step, target, target - can_raise)
  Ideal { tiers, target, layers }
}

// The distance between the tied loans' totals on either side of the target, or 0 if they reach it.
pub fn Ideal.gap(self) -> Int { @layers[@layers.size - 1].gap_around(@target) }

// The tied loans' surplus in any cover with less regret than this is from the first to the second.
// The dearer loans have to make up what it lacks, and only the cheaper ones can shed a surplus.
fn Tiers.useful_surpluses(self, prices: Prices, regret: Int) -> (Int, Int) {
  proved require @are_ordered() and prices.cut <= @margin
  proved require every slot in @cheaper { prices.cut <= @margin - slot.loan.rate }
  proved require every slot in @dearer { prices.raise <= slot.loan.rate - @margin }
  claim every plan: List<Int> {
    every target: Int {
      if @beats(plan, target, regret) { result.0 <= shares_taken(@tied, plan) - target <= result.1 }
    }
  } by {
    cuts_cost(@cheaper, plan, @margin, prices.cut)
    raises_cost(@dearer, plan, @margin, prices.raise)
    spec surplus = shares_taken(@tied, plan) - target
    spec cuts = shares_left(@cheaper, plan)
    spec raises = shares_taken(@dearer, plan)
    prove prices.cut * cuts + prices.raise * raises + @margin * (surplus - cuts + raises) < regret
    surplus_is_near(
      prices,
      @margin,
      regret,
      surplus,
      cuts,
      raises,
      @cheaper.sum(slot => slot.loan.open),
    )
  }

  can_raise = @dearer.sum(slot => slot.loan.open)
  can_cut = @cheaper.sum(slot => slot.loan.open)
  most_saved = (@margin - prices.cut) * can_cut
  (
    -min(regret / prices.raise, can_raise),
    min(regret / prices.cut, (regret + most_saved - 1) / @margin),
  )
}

// Finds the cover with the least regret. `target` is the tied loans' total in the ideal cover.
fn explore(loans: ProofOnly<List<Loan>>, tiers: Tiers, totals: Totals, target: Int) -> Search {
  proved require tiers.are_ordered() and tiers.divide(loans)
  proved require totals.includes(target) or every plan: List<Int> {
    if reaches(tiers.tied, plan, tiers.least_total(target)) {
      totals.includes(shares_taken(tiers.tied, plan))
    }
  }

  claim identical(result.problem, Problem { loans, margin: tiers.margin, totals, target })
  claim every plan: List<Int> {
    if tiers.fit(plan) and tiers.end_point(plan, target).surplus >= 0 {
      result.exact_regret()
        <= tiers.end_point(plan, target).penalty
          + tiers.margin * tiers.end_point(plan, target).surplus
    }
  }

  prices = Prices {
    cut: Rate(tiers.margin - (tiers.cheaper.first()?.loan.rate else 0)),
    raise: if tiers.dearer.first() is some(slot) {
      Rate(slot.loan.rate - tiers.margin)
    } else {
      max_rate
    },
  }

  total = totals.least_from(target) else panic("the tied loans complete the cover")
  spec problem = Problem { loans, margin: tiers.margin, totals, target }
  var search = Search.new(proof_only(problem), tiers.margin, prices, total - target)
  search.guess(total - target, tiers.cheaper)
  if totals.greatest_to(target) is some(short) { search.guess(short - target, tiers.dearer) }
  regret = search.regret()
  prove every plan: List<Int> {
    if tiers.fit(plan) { tiers.end_point(plan, target).penalty >= 0 }
  } by {
    penalty_is_not_negative(tiers, plan)
  }

  if regret == 0 { return search }

  (least, most) = tiers.useful_surpluses(prices, regret)
  nearby = totals.between(target + least, target + most)
  for at, near in nearby {
    invariant search.margin == tiers.margin
      and search.prices == prices
      and search.exact_regret() <= regret
    invariant identical(search.problem, problem)
      and every other in 0..loans.size { search.leaves(other) }
    invariant every done in nearby[..at] {
      has_seen(search, Point { surplus: done - target, penalty: 0 })
    }

    search.seed(near - target)
  }

  prove every plan: List<Int> {
    if tiers.beats(plan, target, regret) { has_seen(search, tiers.point(plan, target, 0, 0)) }
  } by {
    spec tied_total = shares_taken(tiers.tied, plan)
    raises_cost(tiers.dearer, plan, tiers.margin, prices.raise)
    cuts_cost(tiers.cheaper, plan, tiers.margin, prices.cut)
    prove reaches(tiers.tied, plan, tiers.least_total(target))
    prove totals.includes(tied_total)
    prove tiers.point(plan, target, 0, 0) == Point { surplus: tied_total - target, penalty: 0 }
    prove least <= tied_total - target <= most
    prove nearby.has(tied_total)
  }

  for at, slot in tiers.cheaper {
    invariant search.margin == tiers.margin and search.prices.raise == prices.raise
    invariant identical(search.problem, problem) and search.exact_regret() <= regret
    invariant every next in at..tiers.cheaper.size { search.leaves(tiers.cheaper[next].at) }
    invariant every later in tiers.dearer { search.leaves(later.at) }
    invariant every next in at..tiers.cheaper.size {
      search.prices.cut <= tiers.margin - tiers.cheaper[next].loan.rate
    }

    invariant every plan: List<Int> {
      if tiers.beats(plan, target, regret) { has_seen(search, tiers.point(plan, target, at, 0)) }
    }

    search.try_cuts(slot.at, slot.loan)
  }

  for at, slot in tiers.dearer {
    invariant search.margin == tiers.margin
    invariant identical(search.problem, problem) and search.exact_regret() <= regret
    invariant every next in at..tiers.dearer.size { search.leaves(tiers.dearer[next].at) }
    invariant every next in at..tiers.dearer.size {
      search.prices.raise <= tiers.dearer[next].loan.rate - tiers.margin
    }

    invariant every plan: List<Int> {
      if tiers.beats(plan, target, regret) {
        has_seen(search, tiers.point(plan, target, tiers.cheaper.size, at))
      }
    }

    search.try_raises(slot.at, slot.loan)
  }

  search
}

// Recalls all of each cheaper loan, and nothing else.
fn ideal_quantities(loans: ProofOnly<List<Loan>>, tiers: Tiers) -> List<Int> {
  proved require tiers.are_ordered() and tiers.divide(loans)
  claim result.size == loans.size and every at in 0..loans.size {
    result[at] == if loans[at].rate < tiers.margin { loans[at].open } else { 0 }
  }

  claim result.sum() == tiers.cheaper.sum(slot => slot.loan.open)
  claim rebate_lost(loans, result) == tiers.cheaper.sum(slot => slot.loan.rate * slot.loan.open)

  var quantities = List.filled(tiers.cheaper.size + tiers.tied.size + tiers.dearer.size, 0)
  for done, slot in tiers.cheaper {
    invariant quantities.size == loans.size and every at in 0..loans.size {
      quantities[at]
        == if any earlier in tiers.cheaper[..done] { earlier.at == at } {
          loans[at].open
        } else {
          0
        }
    }

    invariant quantities.sum() == tiers.cheaper[..done].sum(earlier => earlier.loan.open)
    invariant rebate_lost(loans, quantities)
      == tiers.cheaper[..done].sum(earlier => earlier.loan.rate * earlier.loan.open)

    proof loss_after_change(loans, quantities, slot.at, slot.loan.open)
    quantities[slot.at] = slot.loan.open
  }

  quantities
}

// Makes the changes, and returns the number of shares that they add.
fn apply_changes(
  problem: ProofOnly<Problem>,
  changes: [(Size, Int)],
  edit quantities: List<Int>,
) -> Int {
  proved require quantities.size == problem.loans.size
  proved require every change in changes { change.0 < quantities.size }
  claim quantities.size == problem.loans.size and every at in 0..quantities.size {
    quantities[at] == (old quantities)[at] + net_change(changes, at)
  }

  claim result == changes.sum(change => change.1)
    and quantities.sum() == (old quantities).sum() + result
  claim rebate_lost(problem.loans, quantities)
    == rebate_lost(problem.loans, old quantities)
      + problem.penalty(changes)
      + problem.margin * result

  var added = 0
  for done, (at, shares) in changes {
    invariant added == changes[..done].sum(change => change.1)
      and quantities.sum() == (old quantities).sum() + added
    invariant rebate_lost(problem.loans, quantities)
      == rebate_lost(problem.loans, old quantities)
        + problem.penalty(changes[..done])
        + problem.margin * added

    proof loss_after_change(problem.loans, quantities, at, quantities[at] + shares)
    quantities[at] += shares
    added += shares
  }

  added
}

// Recalls `total` shares from the tied loans, which have no recalls yet.
fn share_out(
  loans: ProofOnly<List<Loan>>,
  tiers: Tiers,
  layers: [Totals],
  total: Int,
  edit quantities: List<Int>,
) {
  proved require tiers.are_ordered() and are_from(tiers.tied, loans)
  proved require are_layers(layers, tiers.tied) and layers[layers.size - 1].includes(total)
  proved require is_valid_plan(loans, quantities)
    and every slot in tiers.tied { quantities[slot.at] == 0 }
  claim is_valid_plan(loans, quantities) and quantities.sum() == (old quantities).sum() + total
  claim rebate_lost(loans, quantities) == rebate_lost(loans, old quantities) + tiers.margin * total

  var left = total
  for layer in reverse 0..layers.size - 1 {
    invariant layers[layer].includes(left) and is_valid_plan(loans, quantities)
    invariant every next in 0..layer { quantities[tiers.tied[next].at] == 0 }
    invariant quantities.sum() == (old quantities).sum() + total - left
    invariant rebate_lost(loans, quantities)
      == rebate_lost(loans, old quantities) + tiers.margin * (total - left)

    slot = tiers.tied[layer]
    quantity = layers[layer].share_of(slot.loan, left)
    proof loss_after_change(loans, quantities, slot.at, quantity)
    quantities[slot.at] = quantity
    left -= quantity
  }
}

pub fn solve(loans: [Loan], ideal: Ideal, need: Shares) -> Answer {
  proved require ideal.is_for(loans, need)
  claim result.is_best(loans, need)

  Ideal { tiers, target, layers } = ideal
  ideal_loss = tiers.cheaper.sum(slot => slot.loan.rate * slot.loan.open) + tiers.margin * target
  search = explore(proof_only(loans), tiers, layers[layers.size - 1], target)
  prove every plan: List<Int> {
    if covers(plan, loans, need) {
      ideal_loss + search.exact_regret() <= rebate_lost(loans, plan)
    }
  } by {
    cost_from_ideal(tiers.cheaper, plan, tiers.margin)
    cost_from_margin(tiers.tied, plan, tiers.margin)
    prove raise_penalty(tiers.tied, plan, tiers.margin) == 0
    spec end = tiers.end_point(plan, target)
    prove rebate_lost(loans, plan) == ideal_loss + end.penalty + tiers.margin * end.surplus
  }

  // The search's best cover is turned back into a quantity for each loan.
  var quantities = ideal_quantities(proof_only(loans), tiers)
  changes = search.changes()
  added = apply_changes(search.problem, changes, edit quantities)
  prove every slot in tiers.tied { net_change(changes, slot.at) == 0 }
  share_out(proof_only(loans), tiers, layers, target + search.surplus() - added, edit quantities)
  Answer { quantities, least_loss: ideal_loss + search.regret() }
}
