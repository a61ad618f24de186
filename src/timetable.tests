import random
import ./checker
import ./faults
import ./marks
import ./plain_timetable
import ./worlds

fn read_lessons(source: [u8]) -> List<Lesson> fails Problem {
  declared = "days Tue, Mon; periods 4; teacher t, u; subject s; class c size 1; room r seats 1;"
  parse(source, checker.check(declared).school)
}

fn refuses(code: Code, marked: Str) {
  marks.expect_problem(code, marked, source => { _ = read_lessons(source) })
}

test "blanks and comments are skipped, and an ID may be any word" {
  lessons =
    read_lessons("# é\n \t\r\n\n rule\tAB Mon {"0".repeat(40)}4\ru c r s#x\r\nt B Tue 1 t c r s")
  expect lessons.map(lesson => lesson.id) == ["rule", "t"]
  expect lessons[0] == Lesson {
    id: "rule",
    weeks: :both,
    day: 1,
    period: 4,
    teacher: 1,
    class: 0,
    room: 0,
    subject: 0,
  }

  expect read_lessons("").is_empty()
}

test "lessons are ordered by first week, declared day, period and line" {
  lines = ["f B Tue 1", "e A Mon 1", "c AB Tue 2", "d A Tue 2", "b A Tue 1", "g B Tue 1"]
  lessons = read_lessons(lines.map(line => "{line} t c r s\n").join(""))
  expect lessons.map(lesson => lesson.id).join(" ") == "b c d e f g"
}

test "a line without eight fields is a syntax error at column 1" {
  line = each("  x", "x A Mon 1 t c r", "x A Mon 9 t c r s s", "x A Mon 1 t c r#s")
  refuses(:syntax, "x A Mon 1 t c r s\n^{line}\n1")
}

test "the leftmost faulty field is reported" {
  refuses(:syntax, each(" ^1x ? Mon 1", "^é A Mon 1", "x ^BA ? 1", "x A Mon ^+1") + " t c r ?")
  refuses(:duplicate, "x A Mon 1 t c r s\n^x ? Mon 1 t c r s")
  refuses(:range, "x A Mon ^{each("0", "5", "9".repeat(40))} ? c r s")
  refuses(:unknown, each("x A ^mon 0 t c r s", "x A Mon 1 ^c c r s", "x A Mon 1 t ^r r s"))
  refuses(:unknown, each("x A Mon 1 t c ^1 ?", "x A Mon 1 t c r ^s;"))
}

test "a comment that goes on after a CR is refused, unless its line has another fault" {
  refuses(:syntax, each("#^\r \rx\n?", "x A Mon 1 t c r s # a^\r# b", "^x A Mon 1 # a\r t c r s"))
  refuses(:range, "x A Mon ^5 t c r s # a\rb")
}

test "blanks and comments never change the lessons" (seed: u32) {
  world = worlds.random_world(seed)
  school = checker.check(worlds.model_text(world)).school
  expect parse(faults.untidy_timetable(world, seed, most_faults: 0), school)
    == parse(worlds.timetable_text(world), school)
}

test "a timetable is refused or read in full, however its lines end" (seed: u32) {
  world = worlds.random_world(seed)
  school = checker.check(worlds.model_text(world)).school
  var rng = random.new(seed), text = ""
  for line in [""] + worlds.timetable_text(world).lines() {
    text.add(line + worlds.pick(edit rng, ["", " # x", "#"]))
    text.add(worlds.pick(edit rng, ["\n", "\n", "\r\n", "\r\r\n", "\n\r", "\r"]))
  }

  lessons = parse(text, school) catch _ { return }
  expect lessons.size == world.lessons.size
}

fn agreed_code(seed: Int) -> Text {
  world = worlds.random_world(seed)
  school = checker.check(worlds.model_text(world)).school
  marks.agreed_code(
    faults.untidy_timetable(world, seed, most_faults: 4),
    text => { _ = parse(text, school) },
    text => plain_timetable.check_timetable(text, world),
  )
}

test "a faulty timetable has the error that the simple model gives" (seed: u32) {
  _ = agreed_code(seed)
}

test "the simple model agrees on a run of faulty timetables, in which every code is common" {
  set_time_limit(120s)
  codes = List.filled_by(2000, agreed_code)
  marks.expect_all_common(codes, ["ok", "syntax", "duplicate", "range", "unknown"])
}
