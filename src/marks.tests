// A helper for tests of errors, whose files have a `^` just before the faulty byte.
import ./problem { Code, Problem }

pub fn expect_problem(code: Code, marked: Str, check: fn([u8]) fails Problem) {
  (before, some(after)) = marked.cut('^') else panic("the file has no mark")
  check((before + after).bytes) catch found {
    expect (found.code, found.at) == (code, before.size)
    return
  }

  panic("the file was accepted: {marked}")
}
