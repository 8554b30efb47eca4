// Open loans, and the quantities that may be recalled from them.

// These two limits keep any amount of rebate inside an Int.
pub const max_shares = 1_000_000_000_000
pub const max_rate = 1_000_000

pub type Shares = Int where 0 <= it <= max_shares
pub type Lot = Int where 1 <= it <= max_shares

// A yearly rate in millionths, so 12,500 is 1.25%.
pub type Rate = Int where 0 <= it <= max_rate

pub data Loan { id: Text, borrower: Text, open: Shares, rate: Rate, lot: Lot }

// A notice names its loan by its id alone.
pub spec fn has_unique_ids(loans: [Loan]) -> Bool {
  every j in 0..loans.size {
    every i in 0..j { loans[i].id != loans[j].id }
  }
}

// Whether the loan may be recalled for this many shares. Zero leaves it alone.
pub fn Loan.allows(self, quantity: Int) -> Bool {
  0 <= quantity <= @open and (quantity % @lot == 0 or quantity == @open)
}

// If not, it may be recalled for any number of its open shares.
pub fn Loan.is_in_lots(self) -> Bool { @lot > 1 }

pub fn Loan.whole_lots(self) -> Shares { @open / @lot }

// Any odd shares count as one more lot.
pub fn Loan.most_lots(self) -> Shares { @open.ceil_div(@lot) }

// The distance from one lot to all of the lots. It's 0 for a loan that's all or nothing.
pub fn Loan.spread(self) -> Int { max(@whole_lots() - 1, 0) * @lot }

// The shares beyond the last whole lot, which only come back with the entire loan.
pub fn Loan.odd_shares(self) -> Shares { @open % @lot }

// The smallest recall of at least `wanted` shares, or the entire loan if it has fewer.
pub fn Loan.round_up(self, wanted: Shares) -> Shares {
  claim @allows(result) and result >= min(wanted, @open)
  claim every quantity in wanted..result { not @allows(quantity) }

  min(wanted.round_up(@lot), @open)
}

// The largest recall of at most `wanted` shares.
pub fn Loan.round_down(self, wanted: Shares) -> Shares {
  claim @allows(result) and result <= wanted

  if wanted >= @open { @open } else { wanted.round_down(@lot) }
}
