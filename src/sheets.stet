// Reads the CSV files that people keep in spreadsheets.
import csv
import unicode

pub data Row { line: Int, cells: List<Text> }
pub data Problem { line: Int, message: Text }

// The failure for a file that can't be used. It lists the problems in the order of their lines.
pub data Unreadable { problems: List<Problem> }

// Returns the tidied cells of these columns, in the order given, for each row that isn't blank.
pub fn read(text: Str, columns: [Str]) -> List<Row> {
  read_rows(text, columns) catch csv.ParseError(e) {
    fail Unreadable { problems: [Problem { line: e.line, message: "{e.kind.message()}" }] }
  }
}

fn read_rows(text: Str, columns: [Str]) -> List<Row> {
  var reader = csv.named_reader(text, ',')
  reader.rename_columns(name => tidy(name).lower_ascii())

  // Even a column that may be blank is required, or a misspelled heading would lose it unnoticed.
  missing = columns.filter(column => not reader.names.any(name => name == column))
  if not missing.is_empty() {
    message = "the header lacks {missing.join(", ")}"
    fail Unreadable { problems: [Problem { line: reader.line, message }] }
  }

  var rows = List<Row>()
  while reader.next() {
    if reader.row.any(cell => may_hide_rows(cell, reader.names.size)) {
      message = "a quoted cell spans lines and has a row's worth of commas, so it may hide a row"
      fail Unreadable { problems: [Problem { line: reader.line, message }] }
    }

    cells = columns.map(column => tidy(reader.get(column) else panic("the header has it")))
    if cells.any(cell => not cell.is_empty()) { rows.push(Row { line: reader.line, cells }) }
  }

  rows
}

// Two stray quotes in one column, such as ditto marks, are valid CSV. All that lies between them
// becomes one cell, which has the commas of a whole number of rows.
fn may_hide_rows(cell: Str, column_count: Int) -> Bool {
  if not cell.has('\n') { return false }

  commas = cell.count(",")
  commas > 0 and commas % max(column_count - 1, 1) == 0
}

// Removes the differences that a reader can't see: spacing, invisible characters, and whether an
// accented letter was typed as one character or two.
pub fn tidy(cell: Str) -> Text {
  var visible = ""
  for char in cell.chars {
    if not unicode.is_default_ignorable(char) { visible.push_char(char) }
  }

  unicode.nfc(unicode.words(visible).join(" "))
}
