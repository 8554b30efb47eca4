// Reads shares and rates as people write them, in a file or at the prompt.
import ./loans { Rate, Shares }

pub type Percent = Decimal(4)

// Reads a number of shares, such as 2500 or 2,500.
pub fn parse_shares(text: Str) -> Shares? {
  shares = try Shares.of(try text.replace(",", "").parse_digits(10))
  if text.has(',') and text != shares.with_commas() { return none }
  shares
}

// Reads a percentage, such as 1.25 or 1.25%.
pub fn parse_rate(text: Str) -> Rate? { Rate.of((try Percent.read(text.trim_suffix("%"))).units) }
