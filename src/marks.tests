// Helpers for tests of errors.
import ./plain_reader { Fault }
import ./problem { Code, Problem }

// `marked` has a `^` just before the faulty byte.
pub fn expect_problem(code: Code, marked: Str, check: fn([u8]) fails Problem) {
  (before, some(after)) = marked.cut('^') else panic("the file has no mark")
  check((before + after).bytes) catch found {
    expect (found.code, found.at) == (code, before.size)
    return
  }

  panic("the file was accepted: {marked}")
}

// Expects the program's `check` and the simple model's to give one line, column and code, or both
// to accept the file. Returns that code, or "ok".
pub fn agreed_code(
  source: [u8],
  check: fn([u8]) fails Problem,
  plain_check: fn([u8]) fails Fault,
) -> Text {
  var found = "ok", expected = "ok", code = "ok"
  check(source) catch problem {
    found = problem.describe(source).split_text(": ")[..2].join(": ")
  }

  plain_check(source) catch fault { (expected, code) = (fault.shown(source), fault.code) }
  expect (found, source.utf8_lossy()) == (expected, source.utf8_lossy())
  code
}

// Expects each of `wanted` to be at least a fiftieth of the codes, so that none goes untried.
pub fn expect_all_common(codes: [Text], wanted: [Str]) {
  expect wanted.filter(code => codes.count(each => each == code) < codes.size / 50) == []
}
