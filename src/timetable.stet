// Reads a timetable (R14).
import ./lesson { Lesson, Weeks, in_lesson_order }
import ./lexer
import ./problem { Code, Problem }
import ./school { School }
import ./syntax { Period, Type }

const field_count = 8
const field_ends = ascii_set(" \t\r#")

// `at` is an offset in the file.
data Field { at: Size, text: [u8] }

// Returns the lessons in lesson order, so that a lesson's index is its rank.
pub fn parse(source: [u8], school: School) -> List<Lesson> {
  claim if succeeds {
    any in_lesson_order(_) returned ordered { result == ordered }
  }

  var lessons = List<Lesson>(), ids = Set<[u8]>(), line_start = 0
  for line in source.split('\n') {
    fields = split_fields(line, line_start)
    if fields.size == field_count {
      lessons.push(parse_lesson(fields, school, is_new_id: ids.add(fields[0].text)))
    } else if not fields.is_empty() {
      fail Problem { at: line_start, code: :syntax, explanation: "expected {field_count} fields" }
    }

    if line.find('#') is some(start) and lexer.misplaced_cr(line[start..]) is some(cr) {
      fail lexer.cr_problem(line_start + start + cr)
    }

    line_start += line.size + 1
  }

  in_lesson_order(lessons)
}

fn split_fields(line: [u8], line_start: Size) -> List<Field> {
  var fields = List<Field>(), at = line.skip(0, lexer.blanks)
  while at < line.size and line[at] != '#' {
    size = line[at..].find_in(field_ends) else (line.size - at)
    fields.push(Field { at: line_start + at, text: line[at..at + size] })
    at = line.skip(at + size, lexer.blanks)
  }

  fields
}

// The fields are read from left to right, so the leftmost fault is the one reported.
fn parse_lesson(fields: [Field], school: School, is_new_id: Bool) -> Lesson {
  require fields.size == field_count

  id = fields[0]
  if not lexer.is_word(id.text) {
    fail id.problem(:syntax, "an ID must have the shape of a name")
  }

  if not is_new_id { fail id.problem(:duplicate, "this ID is already used") }
  Lesson {
    id: id.text.utf8_lossy(),
    weeks: fields[1].weeks(),
    day: fields[2].member(school, :day),
    period: fields[3].period(school),
    teacher: fields[4].member(school, :teacher),
    class: fields[5].member(school, :class),
    room: fields[6].member(school, :room),
    subject: fields[7].member(school, :subject),
  }
}

fn Field.problem(self, code: Code, explanation: Str) -> Problem {
  Problem { at: @at, code, explanation }
}

fn Field.weeks(self) -> Weeks {
  match @text {
    "A" => :only(:a)
    "B" => :only(:b)
    "AB" => :both
    else => fail @problem(:syntax, "expected A, B or AB")
  }
}

fn Field.period(self, school: School) -> Period {
  if not lexer.is_number(@text) { fail @problem(:syntax, "expected a period's number") }
  if @text.parse_digits(10) is some(period) and 1 <= period <= school.periods { return period }
  fail @problem(:range, "expected 1 to {school.periods}")
}

fn Field.member(self, school: School, kind: Type) -> Size {
  if school.find(@text) is some(member) and member.kind == kind { return member.index }
  fail @problem(:unknown, "the model has no such {kind.name}")
}
