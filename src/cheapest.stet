// Finds the recalls that cover a number of shares and lose the least rebate.
//
// Lots make this a knapsack problem, which going by rate alone gets wrong. The marginal rate is the
// one at which the cheapest shares add up to the need. The loans at that rate cost the same per
// share, so only their totals matter (totals.stet). The others are then tried one at a time
// (drafts.stet).
import ./drafts { Prices, Search }
import ./loans { Loan, Rate, Shares, max_rate }
import ./totals { Totals }

// A loan and its position in the caller's list.
data Slot { at: Size, loan: Loan }

// The loans below, at and above the marginal rate, each in the order that they're tried.
data Tiers { margin: Rate, cheaper: List<Slot>, tied: List<Slot>, dearer: List<Slot> }

// Some recalls, and a loss that no cover can beat.
data Answer { quantities: List<Int>, least_loss: Int }

// The rebate that the recalls lose, in shares times millionths.
pub fn loss(loans: [Loan], quantities: [Int]) -> Int {
  var total = 0
  for at, loan in loans { total += loan.rate * quantities[at] }
  total
}

fn is_cover(loans: [Loan], quantities: [Int], need: Shares) -> Bool {
  quantities.size == loans.size
    and every at, loan in loans { loan.allows(quantities[at]) }
    and quantities.sum() >= need
}

fn marginal_rate(loans: [Loan], need: Shares) -> Rate {
  var shares = 0
  for (rate, open) in loans.map(loan => (loan.rate, loan.open)).sorted() {
    shares += open
    if shares >= need { return rate }
  }

  panic("the loans can cover the need")
}

fn tiers_around(loans: [Loan], margin: Rate) -> Tiers {
  slots = List.filled_by(loans.size, at => Slot { at, loan: loans[at] })
  Tiers {
    margin,
    cheaper: slots.filter(slot => slot.loan.rate < margin).sorted_by(slot => -slot.loan.rate),
    // With the largest first, the totals soon join into runs, and fewer loans are recalled.
    tied: slots
      .filter(slot => slot.loan.rate == margin)
      .sorted_by(slot => slot.loan.odd_shares() - slot.loan.open),
    dearer: slots.filter(slot => slot.loan.rate > margin).sorted_by(slot => slot.loan.rate),
  }
}

// The totals of the first 0, 1, 2, … tied loans, until `target` is one of them.
fn tied_totals(tied: [Slot], target: Int) -> List<Totals> {
  var layers: List<Totals> = [Totals.new(tied[0].loan.lot)]
  for at, slot in tied {
    if layers[at].has(target) { break }
    layers.push(layers[at].with_loan(slot.loan))
  }

  layers
}

// Finds the cover with the least regret. `target` is the tied loans' total in the ideal cover.
fn explore(tiers: Tiers, totals: Totals, target: Int) -> Search {
  prices = Prices {
    cut: Rate(tiers.margin - (tiers.cheaper.first()?.loan.rate else 0)),
    raise: if tiers.dearer.first() is some(slot) {
      Rate(slot.loan.rate - tiers.margin)
    } else {
      max_rate
    },
  }

  total = totals.least_from(target) else panic("the tied loans complete the cover")
  var search = Search.new(tiers.margin, prices, total - target)
  regret = search.regret()
  if regret == 0 { return search }

  for near in totals.between(target - regret / prices.raise, target + regret / prices.cut) {
    search.seed(near - target)
  }

  for slot in tiers.cheaper { search.try_cuts(slot.at, slot.loan) }
  for slot in tiers.dearer { search.try_raises(slot.at, slot.loan) }
  search
}

// Turns the search's best cover back into a quantity for each loan.
fn quantities_of(tiers: Tiers, layers: [Totals], search: Search, target: Int) -> List<Int> {
  var quantities = List.filled(tiers.cheaper.size + tiers.tied.size + tiers.dearer.size, 0)
  for slot in tiers.cheaper { quantities[slot.at] = slot.loan.open }

  var tied_total = target + search.surplus()
  for (at, shares) in search.changes() {
    quantities[at] += shares
    tied_total -= shares
  }

  for layer in reverse 0..layers.size - 1 {
    slot = tiers.tied[layer]
    quantities[slot.at] = layers[layer].share_of(slot.loan, tied_total)
    tied_total -= quantities[slot.at]
  }

  quantities
}

fn solve(loans: [Loan], need: Shares) -> Answer {
  tiers = tiers_around(loans, marginal_rate(loans, need))
  target = need - tiers.cheaper.sum(slot => slot.loan.open)
  ideal_loss = tiers.cheaper.sum(slot => slot.loan.rate * slot.loan.open) + tiers.margin * target
  layers = tied_totals(tiers.tied, target)
  search = explore(tiers, layers[layers.size - 1], target)
  Answer {
    quantities: quantities_of(tiers, layers, search, target),
    least_loss: ideal_loss + search.regret(),
  }
}

// Hands back the shares that the need can do without. A loan that earns no rebate is free to
// recall, but its borrower still shouldn't be disturbed for nothing.
fn trim(loans: [Loan], edit quantities: List<Int>, need: Shares) {
  var surplus = quantities.sum() - need
  for at, loan in loans {
    kept = loan.round_up(Shares(max(quantities[at] - surplus, 0)))
    surplus -= quantities[at] - kept
    quantities[at] = kept
  }
}

// Returns the quantity to recall from each loan.
pub fn cover(loans: [Loan], need: Shares) -> List<Int> {
  require 0 < need <= loans.sum(loan => loan.open)

  Answer { quantities: found, least_loss } = solve(loans, need)
  var quantities = found
  trim(loans, edit quantities, need)
  if not is_cover(loans, quantities, need) or loss(loans, quantities) != least_loss {
    panic("the search's recalls are a cover with the least loss")
  }

  quantities
}
