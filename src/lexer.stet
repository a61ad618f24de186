// Splits a model into tokens.
import ./problem { Problem }

pub const blanks = ascii_set(" \t\r")
const blanks_and_line_ends = ascii_set(" \t\r\n")
const digits = ascii_set("0123456789")
const name_bytes = ascii_set_where(c => c is 'a'..='z' | 'A'..='Z' | '0'..='9' | '_')

// `fixed` is a reserved word or a symbol. `stray` is a byte that starts no token. No grammar rule
// accepts that or a `misplaced_cr`, so the parser reports them only if nothing earlier is wrong.
pub type TokenKind = name | number | fixed | stray | misplaced_cr | end

pub data Token { kind: TokenKind, at: Size, text: [u8] }

// Whether `text` has the shape of a NAME, as a reserved word also does.
pub fn is_word(text: [u8]) -> Bool {
  text.size > 0 and not digits.has(text[0]) and text.skip(0, name_bytes) == text.size
}

pub fn is_number(text: [u8]) -> Bool { text.size > 0 and text.skip(0, digits) == text.size }

fn is_reserved(word: [u8]) -> Bool {
  match word {
    "days" | "periods" | "define" | "rule" | "each" | "never" | "at" | "most" | "least" => true
    "teacher" | "class" | "room" | "subject" | "day" | "week" | "period" | "int" | "lesson" => true
    "size" | "seats" | "where" | "or" | "and" | "not" | "runs" | "clash" => true
    "true" | "false" | "A" | "B" => true
    else => false
  }
}

// Whether a byte is a blank or LF, or follows a `#` with no CR or LF in between.
spec fn is_skippable(source: [u8], at: Int) -> Bool {
  source.get(at) is some(' ' | '\t' | '\r' | '\n') or any start in 0..=at {
    source.get(start) == '#' and every i in start..at { source.get(i) is not some('\r' | '\n') }
  }
}

spec fn follows_cr_in_comment(source: [u8], from: Int, at: Int) -> Bool {
  any start in from..at {
    source.get(start) == '#'
      and (any i in start..at { source.get(i) == '\r' })
      and every i in start..at { source.get(i) != '\n' }
  }
}

// Returns the first token that starts at or after `from`.
pub fn token_from(source: [u8], from: Size) -> Token {
  // The harm: text that an editor shows on a line of its own is never skipped.
  claim every at in from..result.at { is_skippable(source, at) }

  // Nor is a second comment, if it comes after the first one's CR.
  claim every at in from..result.at {
    source[at] is ' ' | '\t' | '\r' | '\n' or not follows_cr_in_comment(source, from, at)
  }

  var at = source.skip(from, blanks_and_line_ends)
  while source.get(at) == '#' {
    invariant every done in from..min(at + 1, source.size) {
      source[done] is ' ' | '\t' | '\r' | '\n' or not follows_cr_in_comment(source, from, done)
    }

    // Every earlier comment has ended.
    invariant at >= source.size or every start in from..at {
      source[start] != '#' or any end in start..at { source[end] == '\n' }
    }

    comment = source[at..at + source[at..].find_or_end('\n')]
    if misplaced_cr(comment) is some(cr) {
      return Token { kind: :misplaced_cr, at: at + cr, text: comment[cr..] }
    }

    at = source.skip(at + comment.size, blanks_and_line_ends)
  }

  (kind, size) = longest_token(source[at..])
  Token { kind, at, text: source[at..at + size] }
}

// Returns the place of a comment's first CR, if more than blanks follow it. An editor may show that
// text as a line of its own.
pub fn misplaced_cr(comment: [u8]) -> Size? {
  cr = try comment.find('\r')
  if comment.skip(cr, blanks) < comment.size { cr } else { none }
}

pub fn cr_problem(at: Size) -> Problem {
  explanation = "only blanks may follow a CR in a comment, since a line ends with LF"
  Problem { at, code: :syntax, explanation }
}

fn longest_token(rest: [u8]) -> (TokenKind, Size) {
  first = rest.first() else return (:end, 0)
  match first {
    '0'..='9' => (:number, rest.skip(0, digits))
    'a'..='z' | 'A'..='Z' | '_' => {
      size = rest.skip(0, name_bytes)
      (if is_reserved(rest[..size]) { :fixed } else { :name }, size)
    }
    '=' | '!' | '<' | '>' if rest.get(1) == '=' => (:fixed, 2)
    '=' | '<' | '>' | '+' | '-' | '.' | ',' | ':' | ';' | '(' | ')' => (:fixed, 1)
    else => (:stray, 1)
  }
}
