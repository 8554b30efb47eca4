import random
import ./book
import ./cuts { lot_objection }
import ./deductions { deduct }
import ./loans { Shares }
import ./notices { Settlement, cancelled, january, notice, returned, settled_by }

// Each row has some spellings of one id, and no two rows look the same.
const spellings: List<List<Text>> = [
  ["123"],
  ["1230"],
  ["l1", "L1"],
  ["l01", "L01"],
  ["é1", "e\u{301}1", "É1", "E\u{301}1"],
  ["e1", "E1"],
  ["maß 1", "MASS 1"],
  ["ıi", "II", "Iİ"],
]

// An id from one of two neighboring rows, and that row.
fn draw_id(edit rng: random.Rng, first_row: Int) -> (Text, Int) {
  row = first_row + rng.below(2)
  ("0".repeat(rng.below(3)) + spellings[row][rng.below(spellings[row].size)], row)
}

test "however ids are spelled, a notice holds back just the loans that it may be for" (seed: Int) {
  var rng = random.new(seed)
  first_row = rng.below(spellings.size - 1)
  ids = Set.of(List.filled_by(4, _ => draw_id(edit rng, first_row))).keys()
  lots = [20, 30, 50, 70]
  var text = "loan,borrower,open_quantity,rebate_rate,lot_size,as_of\n"
  for at, (id, _) in ids { text.add("{id},Alder,950,1,{lots[at]},2027-01-08\n") }
  listed = book.parse(text)

  // Each notice comes with the positions of the loans that it may be for.
  sent = List.filled_by(1 + rng.below(3), _ => {
    (id, row) = draw_id(edit rng, first_row)
    spelled = [id, id, id, id.replace(" ", "  ") + "\u{200b}"][rng.below(4)]
    fates: List<List<Settlement>> = [
      [],
      [cancelled(10)],
      [cancelled(490)],
      [returned(490, 8)],
      [returned(490, 9)],
    ]
    positions = List.filled_by(ids.size, at => at)
    exact = positions.filter(at => ids[at].0 == spelled)
    meant = if exact.is_empty() { positions.filter(at => ids[at].1 == row) } else { exact }
    (settled_by(notice(spelled, "Alder", 490), fates[rng.below(fates.size)]), meant)
  })

  notices = sent.map(pair => pair.0)
  for at, loan in deduct(listed, notices).loans {
    var open = 950
    for (one, meant) in sent {
      held = one.due + one.returns.sum(part => if part.day > january(8) { part.shares } else { 0 })
      if meant.has(at) and held > 0 {
        open = if one.loan == loan.id { open - held } else { 0 }
      }
    }

    expect loan.open == max(open, 0)
  }

  // A cut goes by the lots of those same loans.
  (first, meant) = sent[0]
  for shares in 10..first.due by 10 {
    total_taken_off = notices.sum(one => {
      if one.loan == first.loan { one.count_taken_off(listed.as_of) } else { 0 }
    })

    expect (lot_objection(notices, 0, cancelled(Shares(shares)), listed) is none)
      == (total_taken_off - shares == 950 or meant.all(at => (first.due - shares) % lots[at] == 0))
  }
}
