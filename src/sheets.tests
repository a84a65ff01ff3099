fn problems_in(text: Str) -> List<Problem> {
  _ = read(text, ["a", "b"]) catch e { return e.problems }
  []
}

test "columns are found by name, and others are ignored" {
  rows = read("\u{feff}note, B ,a\r\nx,2,1\r\n", ["a", "b"])
  expect rows == [Row { line: 2, cells: ["1", "2"] }]
}

test "blank rows are skipped, and their lines are counted" {
  rows = read("a,b\n\n , \n\"x\ny\",\n1,2", ["a", "b"])
  expect rows == [Row { line: 4, cells: ["x y", ""] }, Row { line: 6, cells: ["1", "2"] }]
}

test "a missing column is refused" {
  expect problems_in("a,c\n1,2\n") == [Problem { line: 1, message: "the header lacks b" }]
  expect problems_in("") == [Problem { line: 1, message: "the header lacks a, b" }]
}

test "broken CSV is refused at its line" {
  expect problems_in(each("a,b\n1\n", "a,b\n1,2,3\n", "a,b\n\"1,2\n")).map(p => p.line) == [2]
  expect problems_in("a,b,A\n").map(p => p.line) == [1]
}

test "ditto marks in any column can't swallow the rows between them" {
  dittoed = each("\",2,x", "1,\",x", "1,2,\"")
  between = each("", "\n", "3,4,y\n", "3,4,y\r\n5,6,z\r\n")
  expect problems_in("a,b,note\n{dittoed}\n{between}{dittoed}\n").map(p => p.line) == [2]
}

test "a cell may have commas, line breaks or both" {
  note = each("x, y, z", "x\ny", "x, y\nz")
  expect read("a,b,note\n1,2,\"{note}\"", ["a", "b"]) == [Row { line: 2, cells: ["1", "2"] }]
}

expect tidy(" North\u{a0} \tWing\u{200b} ") == "North Wing"
expect tidy("Cafe\u{301}") == "Caf\u{e9}"
