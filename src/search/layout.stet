// Chooses how to build the totals of the loans at the marginal rate (totals.stet).
//
// Any step and any order give the same totals, but not in the same number of runs. A step of ten
// million takes a run for each single share, and a step of one takes a run for each lot of 100.
import ../loans { Lot }
import ./slots { Slot }

// `fillers` are the positions of the loans that go first, to fill the gaps between larger lots.
pub type Layout { pub readonly step: Lot, fillers: Set<Size> = Set() }

// This many runs take no noticeable time.
const few_runs = 10_000

// Totals join into runs a lot apart if the first loan has many lots. If no loan has several, they
// only join once they fill in every multiple of what the quantities have in common.
pub fn Layout.new(tied: [Slot]) -> Layout {
  in_lots = tied.filter(slot => slot.loan.spread() > 0)
  largest = in_lots.min_by(slot => -slot.loan.spread()) else {
    var common = 0
    for slot in tied {
      common = common.gcd(slot.loan.open).gcd(slot.loan.odd_shares())
    }

    return Layout { step: common }
  }

  by_lot = in_lots.sorted_by(slot => (slot.loan.lot, -slot.loan.spread()))
  runs = likely_runs(by_lot, tied.sum(slot => slot.loan.open))
  best = runs.entry_list().min_by(entry => entry.value) else panic("a loan has several lots")
  if best.key == largest.loan.lot or runs[largest.loan.lot] <= few_runs {
    return Layout { step: largest.loan.lot }
  }

  var fillers = Set<Size>(), gap: Int = by_lot[by_lot.size - 1].loan.lot
  for slot in by_lot {
    if gap <= 0 { break }
    fillers.add(slot.at)
    gap -= slot.loan.spread()
  }

  Layout { step: best.key, fillers }
}

// For each lot size, a guess at how many runs the totals of `shares` take with that as their step.
// The loans are in order of their lots.
fn likely_runs(by_lot: [Slot], shares: Int) -> Map<Lot, Int> {
  var runs = Map<Lot, Int>(), most_larger_lots = 0
  groups = by_lot.chunks_by(slot => slot.loan.lot).list()
  for same in reverse groups {
    lot = same[0].loan.lot
    lots = same.sum(slot => slot.loan.whole_lots())

    // A recall with odd shares is a run of its own. Each larger lot repeats it, and the smaller
    // lots then spread those over the residues.
    strays = if lot == 1 { 0 } else { (1 + most_larger_lots) * (lot / by_lot[0].loan.lot) }
    runs[lot] = shares / lots + strays
    for slot in same {
      most_larger_lots = max(most_larger_lots, slot.loan.whole_lots())
    }
  }

  runs
}

// The fillers go first, smallest lot first. Then with the largest first, fewer loans are recalled.
pub fn Layout.rank(self, slot: Slot) -> (Int, Int) {
  (if @fillers.has(slot.at) { slot.loan.lot } else { Int.max_value() }, -slot.loan.spread())
}
