// Reads the CSV files that people keep in spreadsheets.
import csv
import unicode

pub data Row { line: Int, cells: List<Text> }
pub data Problem { line: Int, message: Text }

// The failure for a file that can't be used. It lists the problems in the order of their lines.
pub data Unreadable { problems: List<Problem> }

// Returns the tidied cells of these columns, in the order given, for each row that isn't blank.
pub fn read(text: Str, columns: [Str]) -> List<Row> {
  read_rows(text, columns) catch csv.ParseError(e) {
    fail Unreadable { problems: [Problem { line: e.line, message: "{e.kind.message()}" }] }
  }
}

fn read_rows(text: Str, columns: [Str]) -> List<Row> {
  var reader = csv.named_reader(text, ',')
  header = copy reader.names
  header_line = reader.line
  if may_hide_rows(header) { fail hidden_rows_at(header_line) }

  reader.rename_columns(name => tidy(name).lower_ascii())

  // Even a column that may be blank is required, or a misspelled heading would lose it unnoticed.
  missing = columns.filter(column => not reader.names.any(name => name == column))
  if not missing.is_empty() {
    message = "the header lacks {missing.join(", ")}"
    fail Unreadable { problems: [Problem { line: reader.line, message }] }
  }

  var rows = List<Row>()
  while reader.next() {
    if may_hide_rows(reader.row) { fail hidden_rows_at(reader.line) }

    cells = columns.map(column => tidy(reader.get(column) else panic("the header has it")))
    if cells.any(cell => not cell.is_empty()) { rows.push(Row { line: reader.line, cells }) }
  }

  // A header that swallows a row may take its cells as more headings. Only a later row shows that.
  if rows.is_empty() and spans_lines(header) { fail hidden_rows_at(header_line) }

  rows
}

// Two stray quotes, such as ditto marks, are valid CSV that joins their lines and those between
// into one row. The commas of the rows that are lost end up inside its cells.
fn may_hide_rows(cells: [Text]) -> Bool {
  spans_lines(cells) and cells.sum(cell => cell.count(",")) >= cells.size - 1
}

fn spans_lines(cells: [Text]) -> Bool { cells.any(cell => cell.has('\n') or cell.has('\r')) }

fn hidden_rows_at(line: Int) -> Unreadable {
  message = "a quoted cell spans lines, and may hide a row"
  Unreadable { problems: [Problem { line, message }] }
}

// Removes the differences that a reader can't see: spacing, invisible characters, and whether an
// accented letter was typed as one character or two.
pub fn tidy(cell: Str) -> Text {
  var visible = ""
  for char in cell.chars {
    if not unicode.is_default_ignorable(char) { visible.push_char(char) }
  }

  unicode.nfc(unicode.words(visible).join(" "))
}
