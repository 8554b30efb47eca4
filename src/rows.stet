// Reads the rows of a CSV file by its columns' names, for both the book and its notices.
import csv
import unicode

// What's wrong with a file, in words for the trader.
pub data BadFile { message: Text }

// Passes each row's cells to `handle`, trimmed and in the order of `required` and then `optional`.
// A file has all of the optional columns or none, and this returns whether it has them. An unknown
// column is refused, since ignoring one such as "security" would recall the wrong shares.
pub fn each_row(
  text: Str,
  required: [Text],
  optional: [Text],
  handle: fn([Text]) fails BadFile,
) -> Bool {
  var has_optional = false
  {
    var reader = csv.named_reader(text, ',')
    reader.rename_columns(name => name.trim().lower_ascii())
    has_optional = optional.any(name => reader.names.has(name))
    names = if has_optional { required + optional } else { copy required }
    if reader.names.sorted() != names.sorted() {
      fail BadFile { message: "the first line must name these columns: {names.join(",")}" }
    }

    while reader.next() {
      cells = names.map(name => Text(unicode.trim(reader.get(name) else panic("it was checked"))))
      handle(cells) catch e { fail BadFile { message: "line {reader.line}: {e.message}" } }
    }
  } catch csv.ParseError(e) {
    if has_optional and e.kind is :wrong_cell_count {
      fail BadFile {
        message: "{e}. Each row needs every column, including {optional.join(" and ")}",
      }
    }

    fail BadFile { message: "{e}" }
  }

  has_optional
}
