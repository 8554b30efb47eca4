// The books and notices that the scenes start from.
import server/scenarios { read_file, write_file }
import ../main { on_machine }

pub const header = "loan,borrower,open_quantity,rebate_rate,lot_size"
const dated_header = "{header},as_of"
pub const notices_header = "written_at,loan,borrower,quantity"
const records_header = "{notices_header},returned,cancelled"

pub fn write_book(rows: Str) { write_file("book.csv", "{header}\n{rows}") }

pub fn write_dated_book(rows: Str) { write_file("book.csv", "{dated_header}\n{rows}") }

// These two add the last line break, which a notices file needs and a book doesn't.
pub fn write_notices(rows: Str) { write_file("book.notices.csv", "{notices_header}\n{rows}\n") }

pub fn write_records(rows: Str) { write_file("book.notices.csv", "{records_header}\n{rows}\n") }

pub const book = """
  {header}
  L1,Alder,950,0.10,100
  L2,Birch,5000,0.11,1000
  L3,Cedar,2000,2.5,100
  """

pub const loaded = "Loaded 3 loans, 7,950 shares open.\n"

pub fn with_book(scene: fn()) {
  on_machine(settings: ["XDG_STATE_HOME=state"], files: [("book.csv", book)], scene)
}

// Notice 1 has 300 shares due, and notice 2 has none.
pub const recorded = """
  {records_header}
  2026-03-02T14:05:09Z,L1,Alder,400,100 on 2026-03-03,0
  2026-03-02T14:05:09Z,L2,Birch,1000,,1000

  """

pub fn with_records(scene: fn()) {
  with_book(() => {
    write_file("book.notices.csv", recorded)
    scene()
  })
}

// Notice 1 recalls 3,000 shares from Alder Bank, and notice 2 recalls 2,000 from Birch Capital.
pub fn with_two_notices(alder_open: Int, scene: fn()) {
  with_book(() => {
    write_book("""
      L1,Alder Bank,{alder_open},0.1,100
      L2,Birch Capital,4000,0.25,500
      """)
    write_notices("""
      2026-03-02T14:05:09.120433Z,L1,Alder Bank,3000
      2026-03-02T14:05:09.120433Z,L2,Birch Capital,2000
      """)
    scene()
  })
}

// Replaces the book of `with_two_notices` with a dated one.
pub fn redraw_two_loans(alder_open: Int, as_of: Str) {
  write_dated_book(
    "L1,Alder Bank,{alder_open},0.1,100,{as_of}\nL2,Birch Capital,4000,0.25,500,{as_of}\n"
  )
}

// The notices file's rows, without their times.
pub fn notices() -> List<Text> {
  text = read_file("book.notices.csv") else return []
  text.lines().map(line => Text(line.cut(',').1 else panic("a row has several cells")))
}
