// Reads the CSV files that people keep in spreadsheets.
import csv
import unicode

const hidden_row_message = "a quoted cell spans lines, and may hide a row"
const placeholders: List<Str> = ["N/A", "none", "unknown", "TBD", "-", "?"]

pub data Row { line: Int, cells: List<Text> }
pub data Problem { line: Int, message: Text }

// The failure for a file that can't be used. It lists the problems in the order of their lines.
pub data Unreadable { problems: List<Problem> }

// Returns the tidied cells of these columns, in the order given, for each row that isn't blank.
// In the `optional` columns a placeholder is a blank, so a row that has nothing else is skipped.
pub fn read(text: Str, columns: [Str], optional: [Str] = []) -> List<Row> {
  claim if succeeds {
    every row in result { has_no_placeholder(row.cells, columns, optional) }
  }

  read_rows(text, columns, optional) catch csv.ParseError(e) {
    fail refusal(e.line, "{e.kind.message()}")
  }
}

pub spec fn has_no_placeholder(cells: [Text], columns: [Str], optional: [Str]) -> Bool {
  cells.size == columns.size
    and every at, column in columns { not (optional.has(column) and is_placeholder(cells[at])) }
}

fn refusal(line: Int, take message: Text) -> Unreadable {
  Unreadable { problems: [Problem { line, message }] }
}

fn read_rows(text: Str, columns: [Str], optional: [Str]) -> List<Row> {
  // A named reader would refuse a repeated heading, even that of a column that isn't used.
  var reader = csv.reader(text, ',')
  header = Row { cells: if reader.next() { copy reader.row } else { [] }, line: reader.line }
  if may_hide_rows(header.cells) { fail refusal(header.line, hidden_row_message) }

  positions = positions_of(columns, header)
  var rows = List<Row>()
  while reader.next() {
    if reader.row.size != header.cells.size {
      fail csv.ParseError { line: reader.line, kind: :wrong_cell_count }
    }

    if may_hide_rows(reader.row) { fail refusal(reader.line, hidden_row_message) }

    var cells = positions.map(at => tidy(reader.row[at]))
    clear_placeholders(edit cells, columns, optional)
    if cells.any(cell => not cell.is_empty()) { rows.push(Row { line: reader.line, cells }) }
  }

  // A header that swallows a row may take its cells as more headings. Only a later row shows that.
  if rows.is_empty() and spans_lines(header.cells) { fail refusal(header.line, hidden_row_message) }

  rows
}

fn positions_of(columns: [Str], header: Row) -> List<Int> {
  names = header.cells.map(heading => tidy(heading).lower_ascii())

  // Even a column that may be blank is required, or a misspelled heading would lose it unnoticed.
  missing = columns.filter(column => not names.has(column))
  if not missing.is_empty() {
    fail refusal(header.line, "the header lacks {missing.join(", ")}")
  }

  repeated = columns.filter(column => names.count(name => name == column) > 1)
  if not repeated.is_empty() {
    fail refusal(header.line, "the header repeats {repeated.join(", ")}")
  }

  columns.map(column => names.find(column) else panic("none is missing"))
}

fn clear_placeholders(edit cells: List<Text>, columns: [Str], optional: [Str]) {
  require cells.size == columns.size
  claim has_no_placeholder(cells, columns, optional)

  for at, column in columns {
    if is_placeholder(cells[at]) and optional.has(column) { cells[at] = "" }
  }
}

// Whether a tidied cell is one of the things that people write when they have nothing to put.
pub fn is_placeholder(cell: Str) -> Bool {
  placeholders.any(word => cell.bytes.equals_no_case_ascii(word))
}

// Two stray quotes, such as ditto marks, are valid CSV that joins their lines and those between
// into one row. The commas of the rows that are lost end up inside its cells.
fn may_hide_rows(cells: [Text]) -> Bool {
  spans_lines(cells) and cells.sum(cell => cell.count(",")) >= cells.size - 1
}

fn spans_lines(cells: [Text]) -> Bool { cells.any(cell => cell.has('\n') or cell.has('\r')) }

// Removes the differences that a reader can't see: spacing, invisible characters, and whether an
// accented letter was typed as one character or two.
pub fn tidy(cell: Str) -> Text {
  var visible = ""
  for char in cell.chars {
    if not unicode.is_default_ignorable(char) { visible.push_char(char) }
  }

  unicode.nfc(unicode.words(visible).join(" "))
}
