import random
import tasks
import ../loans { Lot, Rate, max_rate }
import ../model

// Each loan is its open quantity, its rate and its lot size.
pub fn book_of(terms: [(Int, Int, Int)]) -> List<Loan> {
  terms.map(((open, rate, lot)) => {
    Loan { id: "L", borrower: "B", open: Shares(open), rate: Rate(rate), lot: Lot(lot) }
  })
}

const little_memory = tasks.Limits { memory: 16 << 20 }
const quick = tasks.Limits { ..little_memory, cpu: :total(1s) }

// This is still well under the 100 MB that NOTES.md allows.
const quick_with_room = tasks.Limits { ..quick, memory: 64 << 20 }

// Expects the search to stay within the limits, and its recalls to be valid and cover the need.
fn cover_within(limits: tasks.Limits, book: [Loan], need: Int) -> List<Int> {
  quantities = tasks.isolated(limits: limits, () => cover(book, Shares(need)))
  expect quantities.sum() >= need and every at, loan in book { loan.allows(quantities[at]) }
  quantities
}

// Counted in pairs, the same book has no single shares, so it's left to the drafts.
fn in_units(book: [Loan], unit: Int) -> List<Loan> {
  book.map(loan => Loan { ..loan, open: Shares(loan.open * unit), lot: Lot(loan.lot * unit) })
}

test "the cheapest shares go first" {
  expect cover(book_of([(500, 30, 100), (200, 10, 100), (500, 20, 100)]), 400) == [0, 200, 200]
}

test "a dearer small lot beats a cheaper large one" {
  expect cover(book_of([(5000, 10, 1000), (500, 20, 100)]), 1100) == [1000, 100]
}

test "a cheap loan is cut back when a lot of the next is needed anyway" {
  expect cover(book_of([(950, 10, 100), (5000, 11, 1000)]), 1200) == [200, 1000]
}

test "odd shares only come with the entire loan" {
  book = book_of([(250, 10, 100)])
  expect cover(book, 150) == [200] and cover(book, 201) == [250]
}

test "a free loan isn't recalled for nothing" {
  expect cover(book_of([(50, 0, 1), (1000, 10, 1000)]), 100) == [0, 1000]
  expect cover(book_of([(500, 0, 100), (900, 0, 100)]), 150) == [0, 200]
}

// The second search alone would take 200 and 300 from the first two loans.
test "trimmed recalls at 0% stand, unless other loans could supply fewer shares" {
  book = book_of([(300, 0, 200), (300, 0, 200), (500, 0, 500), (1000, 10_000, 1000)])
  expect cover(book, 1450) == [0, 0, 500, 1000]
}

test "the largest book at the highest rate" {
  book = book_of([(999_999_999_963, 1_000_000, 100), (37, 999_999, 1000)])
  expect cover(book, 999_999_999_937) == [999_999_999_900, 37]
  expect cover(book, 1_000_000_000_000) == [999_999_999_963, 37]
}

test "the largest book at the highest rate, with single shares" {
  book = book_of([(600_000_000_000, 999_999, loans.max_shares), (400_000_000_000, 1_000_000, 1)])
  expect cover(book, 399_999_999_999) == [0, 399_999_999_999]
  expect cover(book, 400_000_000_001) == [600_000_000_000, 0]
  expect cover(book, 1_000_000_000_000) == [600_000_000_000, 400_000_000_000]
}

test "a block loan beside a loan of single shares takes little memory" {
  unit = each(1, 2)
  book = book_of([(50_000_000, 42_500, 250_000), (2_000_000, 42_600, 1)])
  expect cover_within(little_memory, in_units(book, unit), 45_125_001 * unit)
    == [45_000_000 * unit, 125_001 * unit]
}

test "ten loans, of which three are all or nothing, are covered quickly" {
  book = book_of([
    (967_041, 1300, 1),
    (47_173, 1200, 1),
    (2_058_000, 2700, 2_058_000),
    (1631, 3800, 1),
    (2184, 3000, 1),
    (8254, 2600, 1),
    (40_560, 2100, 1),
    (5050, 4400, 1),
    (2_334_000, 1800, 2_334_000),
    (197_000, 4400, 197_000),
  ])

  expect cover_within(quick, book, 1_305_819) == [0, 0, 0, 0, 0, 0, 0, 0, 2_334_000, 0]
}

test "twenty loans, of which five are all or nothing, are covered quickly" {
  book = book_of([
    (830_000, 2100, 830_000),
    (57_571, 4100, 1),
    (31_733, 3800, 1),
    (381_000, 5900, 381_000),
    (17_653, 4500, 1),
    (45_622, 3700, 1),
    (191_000, 2600, 191_000),
    (4049, 5500, 1),
    (24_703, 3200, 1),
    (712_458, 2400, 1),
    (3_168_000, 2700, 3_168_000),
    (133_105, 5800, 1),
    (32_663, 4900, 1),
    (1770, 5300, 1),
    (4_538_000, 1800, 4_538_000),
    (20_771, 5900, 1),
    (28_925, 5500, 1),
    (11_189, 2900, 1),
    (16_992, 3700, 1),
    (1502, 5600, 1),
  ])

  expect cover_within(quick, book, 6_995_294) == [
    830_000, 57_571, 31_733, 381_000, 17_653, 45_622, 191_000, 4049, 24_703, 712_458,
    0, 68_464, 32_663, 1770, 4_538_000, 0, 28_925, 11_189, 16_992, 1502,
  ]
}

test "a huge all-or-nothing loan beside four dearer ones is covered quickly" {
  book = book_of([
    (50_000_000, 2500, 50_000_000),
    (5_000_000, 3000, 1),
    (5_000_000, 3500, 1),
    (5_000_000, 4000, 1),
    (5_000_000, 4500, 1),
  ])

  expect cover_within(quick, book, 18_000_000) == [0, 5_000_000, 5_000_000, 5_000_000, 3_000_000]
}

test "large lots, lots of 100 and single shares at one rate are covered exactly, quickly" {
  (large_lot, hundreds) = each((10_000_000, 25_000_000), (1_000_000, 17_000_000))
  need = each(50, 60_000_050, 70_000_050, 57_999_950 + hundreds)
  book = book_of([(40_000_000, 2500, large_lot), (hundreds, 2500, 100), (18_000_000, 2500, 1)])
  expect cover_within(quick, book, need).sum() == need
}

test "the same loans at different rates are covered quickly" {
  book = book_of([(40_000_000, 2500, 10_000_000), (25_000_000, 2700, 100), (3_000_000, 2600, 1)])
  expect cover_within(quick, book, 19_000_050) == [10_000_000, 6_000_100, 2_999_950]
  expect cover_within(quick, book, 19_900_050) == [20_000_000, 0, 0]
}

test "a few single shares beside two loans at nearly their rate take little memory" {
  book = book_of([(47, 42_500, 1), (48_000_000, 42_503, 1_000_000), (44_145_000, 42_502, 500)])
  expect cover_within(little_memory, book, 17_680_657) == [0, 0, 17_681_000]
}

// The second search of the loans at 0% can only hand back what the last lot of the other spares.
test "forty all-or-nothing loans at 0% beside a dearer one are covered quickly" {
  free =
    List.filled_by(40, at => (1_000_000 + Int(at + 1).pow(7) * 7919 % 48_999_991, 0, 50_000_000))
  lot = each(100, 10_000_000)
  need = free.sum(term => term.0) + 150
  quantities = cover_within(quick, book_of(free + [(50_000_000, 2500, lot)]), need)
  expect quantities[40] == Int(150).round_up(lot)
}

test "the last check refuses too much, a broken lot, too little and a missing loan" {
  book = book_of([(250, 10, 100)])
  expect is_cover(book, [200], 150)
  expect not is_cover(book, [each(300, 150, 100)], 150) and not is_cover(book, [], 0)
}

// The model is written from the spec's words, and needs a book of few shares.
fn check_against_model(book: [Loan], every_nth_need: Int) {
  least = model.least_losses(book)
  for need in 1..least.size by every_nth_need {
    model.check_cover(book, need, cover(book, Shares(need)), least[need])
  }
}

type SmallOpen = Int where 0 <= it <= 30
type SmallRate = Int where 0 <= it <= 6
type SmallLot = Int where 1 <= it <= 12

test "small books match the model at every need" (terms: List<(SmallOpen, SmallRate, SmallLot)>) {
  check_against_model(
    book_of(terms.first_items(7).map(term => (Int(term.0), Int(term.1), Int(term.2)))),
    1,
  )
}

test "small books with single shares match the model at every need" (seed: Int) {
  var rng = random.new(seed)
  terms = List.filled_by(7, _ => (rng.below(30), rng.below(6), [1, 1, 7, 12, 30][rng.below(5)]))
  check_against_model(book_of(terms), 1)
}

test "books with many loans at 0% match the model at every need" {
  var rng = random.new(each(0..60))
  terms = List.filled_by(6, _ => {
    (rng.below(40), [0, 0, 0, 1, 2][rng.below(5)], [1, 5, 7, 12, 40][rng.below(5)])
  })

  check_against_model(book_of(terms), 1)
}

test "books with close rates and large lots match the model" {
  var rng = random.new(each(0..40))
  lots = [10, 25, 50, 100, 73]
  terms = List.filled_by(16, _ => (rng.below(400), 500 + rng.below(5), lots[rng.below(5)]))
  check_against_model(book_of(terms), 13)
}

test "all-or-nothing loans at one rate match the model" {
  var rng = random.new(each(0..10))
  terms = List.filled_by(14, _ => (5 * rng.below(60), 7, 1000))
  check_against_model(book_of(terms), 7)
}

test "books of a hundred loans match the model" {
  var rng = random.new(each(0..3))
  rates = each(3, 40)
  lots = [50, 100, 100, 250, 1000, 73]
  terms = List.filled_by(100, _ => (rng.below(700), 100 + rng.below(rates), lots[rng.below(6)]))
  check_against_model(book_of(terms), 997)
}

// By counting in large units, the model can answer for a book that's far too large for it.
test "books of billions of shares match the model, scaled up" {
  var rng = random.new(each(0..10))
  unit = each(1_000_000, 150_000_001)
  lots = [1, 10, 25, 100, 73]
  terms = List.filled_by(16, _ => (rng.below(400), 996 + rng.below(5), lots[rng.below(5)]))
  least = model.least_losses(book_of(terms))
  book = book_of(terms.map(((open, rate, lot)) => (open * unit, rate * 1000, lot * unit)))
  for units in 1..least.size by 97 {
    need = units * unit - rng.below(unit)
    model.check_cover(book, need, cover(book, Shares(need)), least[units] * unit * 1000)
  }
}

// These reach the limits on shares and rates together, where an amount could overflow.
test "a few huge loans match every plan being tried" (seed: Int) {
  var rng = random.new(seed)
  count = 1 + rng.below(5)
  rates = [0, 1, max_rate - 1, max_rate, rng.below(max_rate), rng.below(max_rate)]
  book = book_of(List.filled_by(count, _ => {
    open = loans.max_shares / count - rng.below([1, 1000, loans.max_shares / count][rng.below(3)])
    lot = [loans.max_shares, open / 2 + 1, open / 4 + 1 + rng.below(open)][rng.below(3)]
    (open, rates[rng.below(6)], min(lot, loans.max_shares))
  }))

  plans = model.all_plans(book)
  all = book.sum(loan => loan.open)
  some_total = plans[rng.below(plans.size)].0
  for need in [1, all, 1 + rng.below(all), max(some_total, 1), min(some_total + 1, all)] {
    least = plans.filter(plan => plan.0 >= need).map(plan => plan.1).min() else panic("all covers")
    model.check_cover(book, need, cover(book, Shares(need)), least)
  }
}

// Whichever loan is cheaper, and whether or not the single shares can bridge one of the blocks.
test "blocks and single shares at two rates are covered best, in little memory" (seed: Int) {
  var rng = random.new(seed)
  blocks = 1_000_000 + rng.below(50_000_000)
  lot = [10_000, 100_000, 250_000, 1_000_000, blocks][rng.below(5)]
  singles = 1 + rng.below([lot, 20_000_000][rng.below(2)])
  rate = 42_500 + [1, 10, 100, 5_000][rng.below(4)] * [1, -1][rng.below(2)]
  book = book_of([(blocks, 42_500, lot), (singles, rate, 1)])
  need = 1 + rng.below(blocks + singles)
  least = model.valid_recalls(book[0])
      .filter(quantity => quantity + singles >= need)
      .map(quantity => quantity * 42_500 + max(need - quantity, 0) * rate)
      .min()
    else panic("all of the book covers the need")

  for unit in [1, 2] {
    quantities = cover_within(little_memory, in_units(book, unit), need * unit)
    expect quantities[0] * 42_500 + quantities[1] * rate == least * unit
  }
}

// Rates may be all the same, a step apart, ordinary, or as far apart as they can be.
fn draw_rate(edit rng: random.Rng, kind: Int) -> Int {
  match kind {
    0 => 42_500
    1 => 42_500 + rng.below(4)
    2 => 1000 + 100 * rng.below(50)
    else => [0, 1, max_rate - 1, max_rate][rng.below(4)]
  }
}

// Up to 40 loans of up to 50 million shares. The first `in_lots` have up to `most_lots` lots each,
// and the rest have single shares. Some have nothing open, as an excluded borrower's don't.
fn check_mixed_book(edit rng: random.Rng, in_lots: Int, most_lots: Int) {
  rates = rng.below(4)
  var terms = List.filled_by(in_lots + 1 + rng.below(40 - in_lots), at => {
    open = 1 + rng.below([1000, 100_000, 5_000_000, 50_000_000, 50_000_000][rng.below(5)])
    lot = if at < in_lots { open.ceil_div(1 + rng.below(most_lots)) + rng.below(2) } else { 1 }
    (if at > 0 and rng.below(12) == 0 { 0 } else { open }, draw_rate(edit rng, rates), lot)
  })

  rng.shuffle(edit terms)
  book = book_of(terms)
  all = book.sum(loan => loan.open)
  for need in [1, all] + List.filled_by(4, _ => 1 + rng.below(all)) {
    quantities = cover_within(quick, book, need)
    expect loss(book, quantities) == model.least_loss_with_singles(book, need)
    model.check_free_shares(book, need, quantities)
  }
}

test "up to ten all-or-nothing loans beside single shares are covered best, quickly" (seed: Int) {
  var rng = random.new(seed)
  check_mixed_book(edit rng, in_lots: rng.below(11), most_lots: 1)
}

test "loans of a few large lots beside single shares are covered best, quickly" (seed: Int) {
  var rng = random.new(seed)
  check_mixed_book(edit rng, in_lots: 1 + rng.below(4), most_lots: 6)
}

// Whether their rates are below, at or above the others', and wherever they are in the book.
test "loans with nothing open change no recall, and take no room in the search" {
  var rng = random.new(each(0..5))
  rates = each(0..3)
  terms = List.filled_by(14, _ => {
    open = 1 + rng.below(5_000_000)
    (open, draw_rate(edit rng, rates), open)
  })

  var padded = List<(Int, Int, Int)>()
  for term in terms {
    padded.push(term)
    for _ in 0..rng.below(200) {
      padded.push((0, draw_rate(edit rng, rates) + rng.below(3) - 1, [1, 100][rng.below(2)]))
    }
  }

  need = Shares(1 + rng.below(terms.sum(term => term.0)))
  quantities = cover_within(quick, book_of(padded), need)
  positions = List.filled_by(padded.size, at => at).filter(at => padded[at].0 > 0)
  expect positions.map(at => quantities[at]) == cover(book_of(terms), need)
}

const large_lots = [10_000, 50_000, 250_000, 1_000_000, 3_333_333, 10_000_000]
const small_lots = [10, 73, 100, 100, 500, 1000]

// Up to 50 million shares, which may end in odd shares.
fn draw_terms(edit rng: random.Rng, rates: Int, lot: Int) -> (Int, Int, Int) {
  open = rng.below([50, 50_000, 3_000_000, 50_000_000, 50_000_000, 50_000_000][rng.below(6)])
  (
    max(if rng.below(2) == 0 { open } else { open / lot * lot }, lot),
    draw_rate(edit rng, rates),
    lot,
  )
}

fn draw_needs(edit rng: random.Rng, book: [Loan]) -> List<Int> {
  all = book.sum(loan => loan.open)
  [50, all - 50, all] + List.filled_by(5, _ => 1 + rng.below(all))
}

test "large lots, small lots and single shares are covered best, quickly, at any rates" {
  var rng = random.new(each(0..60))
  rates = each(0..4)
  lots = [large_lots[rng.below(6)], small_lots[rng.below(6)], 1]
  three = book_of(lots.map(lot => draw_terms(edit rng, rates, lot)))
  var book = copy three
  rng.shuffle(edit book)
  for need in draw_needs(edit rng, book) {
    expect loss(book, cover_within(quick_with_room, book, need))
      == model.least_loss_of_three(three[0], three[1], three[2], need)
  }
}

// The single shares can make up for any lot, so an exact cover exists, and none loses less.
test "up to forty loans in any lots at one rate are covered exactly, quickly" {
  var rng = random.new(each(0..40))
  var terms = List.filled_by(2 + rng.below([4, 38][rng.below(2)]), _ => {
    draw_terms(edit rng, 0, [large_lots, small_lots][rng.below(2)][rng.below(6)])
  })

  terms.push((10_000_000 + rng.below(10_000_000), terms[0].1, 1))
  rng.shuffle(edit terms)
  book = book_of(terms)
  for need in draw_needs(edit rng, book) {
    expect loss(book, cover_within(quick_with_room, book, need)) == need * book[0].rate
  }
}
