// Compares tables that have placeholders, such as "N/A", with the same tables left blank.
import ./audit { report }
import ./model { CloseRow, close_rows }
import ./requests { Request }
import ./samples { table_of, table_text }
import ./table_file

table Placeholder | written: Str {
  not_applicable  | "n/a"
  nothing         | "none"
  unknown         | "unknown"
  undecided       | "tbd"
  dash            | "-"
  question        | "?"
}

type Padding = bare | spaced | invisible | quoted

// Each bit of `capitals` says whether a letter is in upper case.
data Gap { placeholder: Placeholder, capitals: u8, padding: Padding }

fn Gap.cell(self) -> Text {
  var word = ""
  for at, byte in @placeholder.written.bytes {
    word.push(if (@capitals >> at) & 1 == 1 { byte.upper_ascii() } else { byte })
  }

  match @padding {
    :bare => word
    :spaced => " {word}\u{a0}\t"
    :invisible => "{word[..1]}\u{200b}{word[1..]}"
    :quoted => "\"{word}\""
  }
}

// Writes one of these, in turn, in each part of the row's place that's blank.
fn with_gaps(row: Str, gaps: [Gap]) -> Text {
  var cells = List<Text>()
  for at, cell in row.split(',').list() {
    is_gap = 3 <= at < 7 and cell.is_empty() and not gaps.is_empty()
    cells.push(if is_gap { gaps[at % gaps.size].cell() } else { cell })
  }

  cells.join(",")
}

// Returns why the table is refused, or its report. The changes from no rows show every answer.
fn verdict_on(lines: [Text]) -> List<Text> {
  table = table_file.read(lines.join("\n")) catch e {
    return e.problems.map(problem => "{problem.line}: {problem.message}")
  }

  report(Request { table, previous: table_of([]) }).lines
}

test "placeholders give the same report and answers as blanks" (
  drawn: List<(CloseRow, List<Gap>)>,
) {
  var blank: List<Text> = [table_text([])], filled: List<Text> = [table_text([])]
  for (close, gaps) in drawn {
    row = close_rows([close], :v4)[0].csv()
    blank.push(row)
    filled.push(with_gaps(row, gaps))
  }

  expect verdict_on(filled) == verdict_on(blank)
}

test "a row is read, skipped or refused with placeholders just as it is with blanks" {
  // A header that spans lines is refused if only blank rows follow it.
  header = table_text([]).trim() + each(",note", ",\"Last\nchecked\"")
  start = each("acme,10.0.0.0/8,office", "acme,10.0.0.0/8,remote", ",,")
  row = "{start},{each("", "Main")},{each("", "North")},{each("", "2")},{each("", "Lab")},"
  for placeholder in Placeholder.all {
    filled = with_gaps(row, [Gap { placeholder, capitals: 1, padding: :bare }])
    expect verdict_on([header, filled]) == verdict_on([header, row])
  }
}
