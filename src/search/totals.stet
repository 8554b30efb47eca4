// The set of totals that some loans can be recalled for.
//
// Loans with millions of shares reach millions of totals, but mostly in unbroken runs a lot apart.
// So the set is kept as runs, and its size depends on the lot size and not on the quantities.
import ../loans { Loan, Lot }

// The totals from `first` to `last` that leave `residue` when they're divided by the set's step.
data Run { residue: Int, first: Int, last: Int }

pub type Totals { step: Lot, runs: List<Run> }
  claim are_aligned(@runs, @step)

// Each run ends on one of its own totals, so there's no gap before a run that starts a step later.
spec fn are_aligned(runs: [Run], step: Lot) -> Bool {
  every run in runs { run.last.floor_mod(step) == run.residue }
}

spec fn Run.holds(self, total: Int, step: Lot) -> Bool {
  @first <= total <= @last and total.floor_mod(step) == @residue
}

spec fn any_holds(runs: [Run], total: Int, step: Lot) -> Bool {
  any run in runs { run.holds(total, step) }
}

// The claims in this module say that no total is lost, so that no cover is missed, and that none is
// made up, so that the one that's chosen can be turned back into recalls.
pub spec fn Totals.includes(self, total: Int) -> Bool { any_holds(@runs, total, @step) }

// Whether one of these totals, with from 0 to `count` lots more, makes `total`.
pub spec fn Totals.reach_by_lots(self, lot: Lot, count: Int, total: Int) -> Bool {
  any lots in 0..=count { @includes(total - lots * lot) }
}

// Whether one of these totals, with a recall of the loan, makes `total`.
pub spec fn Totals.reach_by_loan(self, loan: Loan, total: Int) -> Bool {
  @includes(total - loan.open) or @reach_by_lots(loan.lot, loan.whole_lots(), total)
}

// The totals of no loans. Any `step` gives the same answers, but a common lot size is fastest.
pub fn Totals.new(step: Lot) -> Totals {
  claim every total: Int { result.includes(total) == (total == 0) }

  Totals { step, runs: [Run { residue: 0, first: 0, last: 0 }] }
}

// The first number from `low` on that's in line with the run. It may be past the run's end.
fn Run.next_from(self, low: Int, step: Lot) -> Int {
  claim result >= max(low, @first) and result.floor_mod(step) == @residue.floor_mod(step)
  claim every total: Int {
    if total >= low and @holds(total, step) { result <= total and (total - result) % step == 0 }
  }

  start = max(low, @first)
  start + (@residue - start).floor_mod(step)
}

pub fn Totals.least_from(self, low: Int) -> Int? {
  claim if result is some(least) { least >= low and @includes(least) }
  claim every total: Int {
    if total >= low and @includes(total) { result is some(least) and least <= total }
  }

  var least: Int? = none
  for run in @runs {
    total = run.next_from(low, @step)
    if total <= run.last { least = min(least else total, total) }
  }

  least
}

pub fn Totals.greatest_to(self, high: Int) -> Int? {
  claim if result is some(greatest) { greatest <= high and @includes(greatest) }

  var greatest: Int? = none
  for run in @runs {
    end = min(high, run.last)
    total = end - (end - run.residue).floor_mod(@step)
    if total >= run.first { greatest = max(greatest else total, total) }
  }

  greatest
}

// The distance between the totals on either side of `total`, or 0 if it's one of them.
pub fn Totals.gap_around(self, total: Int) -> Int {
  (@least_from(total) else total) - (@greatest_to(total) else total)
}

pub fn Totals.has(self, total: Int) -> Bool {
  claim result == @includes(total)

  @least_from(total) == total
}

// Lists the totals from `low` to `high`, in no particular order.
pub fn Totals.between(self, low: Int, high: Int) -> List<Int> {
  claim every total in low..=high {
    if @includes(total) { result.has(total) }
  }

  claim every total in result { @includes(total) }

  var found = List<Int>()
  for run in @runs {
    var total = run.next_from(low, @step)
    while total <= min(run.last, high) {
      invariant total >= run.first and total.floor_mod(@step) == run.residue

      found.push(total)
      total += @step
    }
  }

  found
}

fn Run.plus(self, shares: Int, step: Lot) -> Run {
  claim every total: Int {
    if @holds(total, step) { result.holds(total + shares, step) }
  }

  claim if @last.floor_mod(step) == @residue {
    result.last.floor_mod(step) == result.residue and every total: Int {
      if result.holds(total, step) { @holds(total - shares, step) }
    }
  }

  Run { residue: (@residue + shares).floor_mod(step), first: @first + shares, last: @last + shares }
}

// Adds each total of `other`, plus `shares`.
fn Totals.with_shifted(self, other: Totals, shares: Int) -> Totals {
  proved require other.step == @step
  claim result.step == @step
  claim every total: Int {
    if @includes(total) { result.includes(total) }
  }

  claim every total: Int {
    if other.includes(total) { result.includes(total + shares) }
  }

  claim every total: Int {
    if result.includes(total) { @includes(total) or other.includes(total - shares) }
  }

  var runs = other.runs.map(run => run.plus(shares, @step))
  runs.extend(@runs)
  runs.sort_by(run => (run.residue, run.first))
  Totals { step: @step, runs: joined(runs, @step) }
}

// Joins the neighbors that overlap or touch. The runs are in order of residue and then first.
fn joined(runs: [Run], step: Lot) -> List<Run> {
  proved require are_aligned(runs, step)
  claim are_aligned(result, step)
  claim every total: Int {
    if any_holds(runs, total, step) { any_holds(result, total, step) }
  }

  claim every total: Int {
    if any_holds(result, total, step) { any_holds(runs, total, step) }
  }

  var kept = List<Run>()
  var current = runs.first() else return kept
  for run in runs {
    if run.residue == current.residue and current.first <= run.first <= current.last + step {
      current.last = max(current.last, run.last)
    } else {
      kept.push(current)
      current = run
    }
  }

  kept.push(current)
  kept
}

// Adds from 0 to `count` lots to each total. Each round doubles the number of lots that's covered.
fn Totals.with_lots(self, lot: Lot, count: Int) -> Totals {
  proved require count >= 0
  claim result.step == @step
  claim every total: Int {
    if result.includes(total) { @reach_by_lots(lot, count, total) }
  }

  claim every total: Int {
    every lots in 0..=count {
      if @includes(total) { result.includes(total + lots * lot) }
    }
  }

  var totals = self, done = 0
  while done < count {
    invariant totals.step == @step and 0 <= done <= count
    invariant every total: Int {
      if totals.includes(total) { @reach_by_lots(lot, done, total) }
    }

    invariant every total: Int {
      every lots in 0..=done {
        if @includes(total) { totals.includes(total + lots * lot) }
      }
    }

    more = min(done + 1, count - done)
    totals = totals.with_shifted(totals, more * lot)
    done += more
  }

  totals
}

// The totals once this loan may be recalled too.
pub fn Totals.with_loan(self, loan: Loan) -> Totals {
  claim every total: Int {
    every quantity: Int {
      if @includes(total) and loan.allows(quantity) { result.includes(total + quantity) }
    }
  }

  claim every total: Int {
    if result.includes(total) { @reach_by_loan(loan, total) }
  }

  in_lots = @with_lots(loan.lot, loan.whole_lots())
  prove every total: Int {
    every quantity in 0..=loan.open {
      if @includes(total) and quantity % loan.lot == 0 { in_lots.includes(total + quantity) }
    }
  } by {
    prove 0 <= quantity / loan.lot <= loan.whole_lots()
  }

  in_lots.with_shifted(self, loan.open)
}

// Drops the runs that end below `low`.
pub fn Totals.without_runs_below(self, low: Int) -> Totals {
  claim every total: Int {
    if total >= low and @includes(total) { result.includes(total) }
  }

  claim every total: Int {
    if result.includes(total) { @includes(total) }
  }

  Totals { step: @step, runs: @runs.filter(run => run.last >= low) }
}

// Undoes `with_loan`: returns a quantity of `loan` that makes up `total` with one of these totals.
// It leaves the loan alone if it can, and otherwise takes all of it if it can, for fewer recalls.
pub fn Totals.share_of(self, loan: Loan, total: Int) -> Int {
  claim if @reach_by_loan(loan, total) { loan.allows(result) and @includes(total - result) }

  if @has(total) { return 0 }
  if @has(total - loan.open) { return loan.open }

  var too_few = 0, enough: Int = loan.whole_lots()
  while enough - too_few > 1 {
    invariant 0 <= too_few <= enough <= loan.whole_lots()
    invariant not @reach_by_lots(loan.lot, too_few, total)
    invariant if @reach_by_loan(loan, total) { @reach_by_lots(loan.lot, enough, total) }

    middle = (too_few + enough) / 2
    if @with_lots(loan.lot, middle).has(total) { enough = middle } else { too_few = middle }
  }

  enough * loan.lot
}
