fn problems_in(text: Str) -> List<Problem> {
  _ = read(text, ["a", "b"]) catch e { return e.problems }
  []
}

test "columns are found by name, and others are ignored" {
  rows = read("\u{feff}note, B ,a\r\nx,2,1\r\n", ["a", "b"])
  expect rows == [Row { line: 2, cells: ["1", "2"] }]
}

test "columns that aren't used may have the same heading" {
  expect read("a,Note,b,note\n1,x,2,y", ["a", "b"]) == [Row { line: 2, cells: ["1", "2"] }]
}

table Heading | written: Str {
  a           | "a"
  loud_a      | " A"
  b           | "b"
  note        | "note"
  loud_note   | "NOTE"
  blank       | ""
  space       | " "
}

test "a header is read exactly when each wanted column is in it once" (drawn: List<Heading>) {
  headings = drawn + [Heading.b]
  numbers = List.filled_by(headings.size, at => "{at}")
  text = headings.map(heading => heading.written).join(",") + "\n" + numbers.join(",")

  if drawn.count(heading => heading is :a | :loud_a) == 1 and not drawn.has(:b) {
    a_at = drawn.find_where(heading => heading is :a | :loud_a) else panic("there's one")
    expect read(text, ["b", "a"]) == [Row { line: 2, cells: ["{drawn.size}", "{a_at}"] }]
  } else {
    expect problems_in(text).map(p => p.line) == [1]
  }
}

test "blank rows are skipped, and their lines are counted" {
  rows = read("a,b\n\n , \n\"x\ny\",\n1,2", ["a", "b"])
  expect rows == [Row { line: 4, cells: ["x y", ""] }, Row { line: 6, cells: ["1", "2"] }]
}

test "a missing column is refused" {
  expect problems_in("a,c\n1,2\n") == [Problem { line: 1, message: "the header lacks b" }]
  expect problems_in("") == [Problem { line: 1, message: "the header lacks a, b" }]
}

test "broken CSV is refused at its line" {
  expect problems_in(each("a,b\n1\n", "a,b\n1,2,3\n", "a,b\n\"1,2\n")).map(p => p.line) == [2]
  expect problems_in("a,b,A\n").map(p => p.line) == [1]
}

test "ditto marks in any column can't swallow the rows between them" {
  dittoed = each("\",2,x", "1,\",x", "1,2,\"")
  between = each("", "\n", "3,4,y\n", "3,4,y\r\n5,6,z\r\n")
  expect problems_in("a,b,note\n{dittoed}\n{between}{dittoed}\n").map(p => p.line) == [2]
}

// Returns every line of this many cells, each of which is plain or has a stray quote.
fn hand_typed_lines(cell_count: Int) -> List<Text> {
  cells: List<Text> = ["x", `"`, `"x, y`, `x"`]
  if cell_count == 1 { return cells }

  hand_typed_lines(cell_count - 1).flat_map(start => cells.map(cell => "{start},{cell}"))
}

fn loses_a_line(lines: [Text], ending: Str) -> Bool {
  rows = read(lines.join(ending) + "\n", ["a"]) catch _ { return false }
  rows.size != lines.size - 1
}

test "wherever quotes stray, a file is refused or every line that was typed is a row" {
  ending = each("\n", "\r\n", "\r")
  short_rows: List<Text> = each([], ["x"], ["x,x"])
  last_rows: List<Text> = each([], ["x,x,x"])

  full_rows = hand_typed_lines(3)
  headers: List<List<Text>> = hand_typed_lines(2).map(others => ["a,{others}"])
  for top in headers + full_rows.map(row => ["a,b,c", row]) {
    files = full_rows.map(row => top + short_rows + [row] + last_rows)
    expect files.filter(lines => loses_a_line(lines, ending)) == []
  }
}

test "a cell may have commas, line breaks or both" {
  note = each("x, y, z", "x\ny", "x, y\nz")
  expect read("a,b,note\n1,2,\"{note}\"", ["a", "b"]) == [Row { line: 2, cells: ["1", "2"] }]
}

test "a heading may have a line break" {
  expect read("a,b,\"Last\nchecked\"\n1,2,x", ["a", "b"]) == [Row { line: 3, cells: ["1", "2"] }]
}

expect tidy(" North\u{a0} \tWing\u{200b} ") == "North Wing"
expect tidy("Cafe\u{301}") == "Caf\u{e9}"
