// A simple model of a timetable's errors (R14), which shares no code with the program.
import ./plain { World }
import ./plain_reader { Fault, is_name_byte, is_within, misplaced_cr }

data Word { at: Int, line_start: Int, text: List<u8> }

// Returns the words outside comments, each with the start of its line.
fn words_of(source: [u8]) -> List<Word> {
  var words = List<Word>(), line_start = 0, in_comment = false, in_word = false
  for at, byte in source {
    in_comment = byte == '#' or (in_comment and byte != '\n')
    is_text = not in_comment and byte is not ' ' | '\t' | '\r' | '\n'
    if is_text and not in_word { words.push(Word { at, line_start, text: [] }) }
    if is_text { words[words.size - 1].text.push(byte) }
    if byte == '\n' { line_start = at + 1 }
    in_word = is_text
  }

  words
}

pub fn check_timetable(source: [u8], world: World) fails Fault {
  var ids = List<List<u8>>()
  misplaced = misplaced_cr(source)
  before = source[..misplaced else source.size]
  for line_start, fields in words_of(before).group_by(word => word.line_start) {
    if fields.size != 8 { fail Fault { at: line_start, code: "syntax" } }
    kinds = ["id", "weeks", "day", "period", "teacher", "class", "room", "subject"]
    for place, field in fields {
      if code_for(field.text, kinds[place], ids, world) is some(code) {
        fail Fault { at: field.at, code }
      }
    }

    ids.push(fields[0].text)
  }

  if misplaced is some(at) { fail Fault { at, code: "syntax" } }
}

fn code_for(text: [u8], kind: Str, ids: [List<u8>], world: World) -> Text? {
  match kind {
    "id" => {
      if text[0].is_digit() or not text.all(is_name_byte) { return "syntax" }
      if ids.any(id => id == text) { return "duplicate" }
    }
    "weeks" => if text is not "A" | "B" | "AB" { return "syntax" }
    "period" => {
      if not text.all(byte => byte.is_digit()) { return "syntax" }
      if not is_within(text, 1, world.values_of("period").size) { return "range" }
    }
    else => if not world.values_of(kind).any(value => value.0.bytes == text) { return "unknown" }
  }

  none
}
