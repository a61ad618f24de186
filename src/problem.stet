// An error in a model or a timetable.

pub type Code = syntax | range | limit | duplicate | unknown | arity | wrong_type | cycle

// `at` is the offset of the faulty byte in its file, or the file's size for its end.
pub data Problem { at: Size, code: Code, explanation: Text }

// Returns "LINE:COL: CODE: explanation", where `source` is the file that has the problem.
pub fn Problem.describe(self, source: [u8]) -> Text {
  before = source[..@at]
  line = before.count(byte => byte == '\n') + 1
  line_start = if before.find_last('\n') is some(line_end) { line_end + 1 } else { 0 }
  word = if @code is :wrong_type { "type" } else { @code.name }
  "{line}:{@at - line_start + 1}: {word}: {@explanation}"
}

test "lines and columns count from 1, one column per byte" {
  expect Problem { at: 0, code: :syntax, explanation: "x" }.describe("") == "1:1: syntax: x"
  expect Problem { at: 6, code: :wrong_type, explanation: "x" }.describe("a\r\né b")
    == "2:4: type: x"
}

test "after a final LF, the end of the file is on the next line" {
  expect Problem { at: 2, code: :syntax, explanation: "x" }.describe("a\n") == "2:1: syntax: x"
}
