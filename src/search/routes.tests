import random
import ../model
import ../plans { is_cover, loss }
import ./cheapest { book_of }

fn route_of(terms: [(Int, Int, Int)], need: Shares) -> Route {
  route_for(book_of(terms), need, is_whole_book: true)
}

test "single shares beside a few lots take the choices, unless only they are tied" {
  terms: List<(Int, Int, Int)> = [(700, 20, 700), (400, 10, 1), (900, 30, 1)]
  expect route_of(terms, 1000) is :choices
  expect route_of(terms, each(300, 1500)) is :drafts(_)
  expect route_for(book_of(terms), 1000, is_whole_book: false) is :drafts(_)
}

test "very large lots are a block, if they leave a gap that the other tied loans can't fill" {
  expect route_of([(40_000_000, 25, 10_000_000), (2_000_000, 25, 100)], 35_000_050) is :block(0)
  expect route_of([(40_000_000, 25, 10_000_000), (25_000_000, 25, 100)], 35_000_050) is :drafts(_)
  expect route_of([(40_000, 25, 10_000), (2000, 25, 100)], 35_050) is :drafts(_)
}

test "a block at another rate only counts if that rate is very near" {
  expect route_of([(5_000_000, 42_500, 100), (4_000_000, 42_501, 1_000_000)], 1_000_050)
    is :block(1)
  expect route_of([(5_000_000, 42_500, 100), (4_000_000, 42_600, 1_000_000)], 1_000_050)
    is :drafts(_)
}

test "trying each recall of any one loan matches the model" (seed: Int) {
  var rng = random.new(seed)
  book = book_of(List.filled_by(5, _ => (1 + rng.below(30), rng.below(6), 1 + rng.below(12))))
  at = rng.below(book.size)
  least = model.least_losses(book)
  for need in 1..least.size {
    answer = solve_around_block(book, at, Shares(need))
    expect is_cover(book, answer.quantities, Shares(need))
    expect loss(book, answer.quantities) == least[need] and answer.least_loss == least[need]
  }
}
