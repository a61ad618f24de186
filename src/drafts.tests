// The drafts that the tests of speed run on. Each is long enough for a bad search to take minutes.
// A test only fails on a draft where its shortcut is the one that matters, so take care in moving a
// test to another.
import random { Rng }
import ./checker
import ./lesson { Lesson }
import ./model { Model }
import ./report
import ./timetable
import ./worlds { pick }

// The columns give the size of the draft's school, which has a room for each class. Names count
// from d0, t0, s0, c0 and r0. There are five days, and every class fits every room.
pub table Draft   | periods: Int | teachers: Int | subjects: Int | classes: Int {
  // 3,000 lessons in week A, which differ only in their time and their teacher. So most look alike
  // to a rule, and its days are long. L0 is first, and L(n + 30) is in the next period after Ln,
  // with the same teacher.
  uniform         | 20           | 30            | 1             | 1

  // 1,204 lessons, whose teachers and rooms change from period to period, so that few look alike
  // and a tie leaves few partners. Classes c0 to c39 have a lesson in every period of both weeks,
  // and nothing is double booked or runs on. Then X1 to X4 are a run in week B, with a teacher, a
  // class and a room of their own.
  ordinary        | 6            | 81            | 10            | 41

  // The same 40 classes and periods, with random teachers, rooms and subjects. Hundreds of lessons
  // are double booked, or run on.
  careless        | 6            | 81            | 10            | 41

  // 2,520 lessons, one for each teacher in each period of each week. Nothing is double booked, each
  // teacher has one subject and one room, and each subject has three teachers. So many lessons
  // look alike, until a rule reads their times.
  clean           | 7            | 36            | 12            | 36

  // The clean draft and one more lesson, X, in the very last period. It double books t0, c5 and r5,
  // and gives t0 a second subject and room.
  with_late_fault | 7            | 36            | 12            | 36
}

const common_defines = """
  define next(x: lesson, y: lesson) =
    x.teacher == y.teacher and x.day == y.day and y.period - x.period == 1;
  define after(x: lesson, y: lesson) = x.day == y.day and y.period == x.period + 1;
  define class_run(x: lesson, y: lesson) =
    x.class == y.class and x.subject == y.subject and after(x, y);
  define room_run(x: lesson, y: lesson) =
    x.room == y.room and x.subject == y.subject and after(x, y);
  define apart(x: lesson, y: lesson) = not class_run(x, y) and not room_run(x, y);
  define now(x: lesson, v: week, e: day, p: period) = runs(x, v) and x.day == e and x.period == p;
  """

pub fn Draft.model_with(self, declarations: Str) -> Model {
  checker.check("""
    days d0, d1, d2, d3, d4; periods {@periods};
    teacher {List.filled_by(@teachers, n => "t{n}").join(", ")};
    subject {List.filled_by(@subjects, n => "s{n}").join(", ")};
    {List.filled_by(@classes, n => "class c{n} size 20; room r{n} seats 25;").join("\n")}
    {common_defines}
    {declarations}
    """)
}

pub fn Draft.lessons_for(self, model: Model) -> List<Lesson> {
  rows = match self {
    :uniform => uniform_rows()
    :ordinary => ordinary_rows()
    :careless => careless_rows()
    :clean => clean_rows()
    :with_late_fault => clean_rows() + ["X B d4 7 t0 c5 r5 s1"]
  }

  timetable.parse(rows.join("\n"), model.school)
}

fn uniform_rows() -> List<Text> {
  List.filled_by(3000, n => "L{n} A d{n / 600} {n / 30 % 20 + 1} t{n % 30} c0 r0 s0")
}

fn ordinary_rows() -> List<Text> {
  regular = List.filled_by(1200, n => {
    (slot, i) = (n / 40, n % 40)
    places = "t{(i + 7 * slot) % 80} c{i} r{(i + 3 * slot) % 40} s{(i + slot) % 10}"
    "L{n} AB d{slot / 6} {slot % 6 + 1} {places}"
  })

  regular + List.filled_by(4, n => "X{n + 1} B d4 {n + 3} t80 c40 r40 s0")
}

fn careless_rows() -> List<Text> {
  var rng = random.new(0)
  List.filled_by(1200, n => {
    places = "t{rng.below(40)} c{n % 40} r{rng.below(40)} s{rng.below(2)}"
    "L{n} AB d{n / 240} {n / 40 % 6 + 1} {places}"
  })
}

fn clean_rows() -> List<Text> {
  List.filled_by(2520, n => {
    (i, t) = (n / 36, n % 36)
    time = "{if i % 2 == 0 { "A" } else { "B" }} d{i / 14} {i / 2 % 7 + 1}"
    "L{i}_{t} {time} t{t} c{(t + i) % 36} r{t} s{t % 12}"
  })
}

// Runs `list` with this MAX, or `test` if there is none, on a model whose one rule is q. Returns
// the report without its total.
pub fn Draft.run(self, rule: Str, defines: Str = "", max_shown: Size? = none) -> List<Text> {
  checked = @model_with("{defines} rule q: {rule};")
  lessons = @lessons_for(checked)
  found = if max_shown is some(count) {
    report.list_breaches(checked, lessons, count)
  } else {
    report.test_rules(checked, lessons)
  }

  copy found.lines[..found.lines.size - 1]
}

// Expects `test` and `list` both to pass the rule on the clean draft.
pub fn expect_ok(rule: Str, defines: Str = "") {
  for max_shown in [Size.of(100), none] {
    expect (rule, Draft.clean.run(rule, defines, max_shown)) == (rule, ["q: ok"])
  }
}

// Ties two lessons, but leaves each with hundreds of partners. It also reads more of them, so that
// few lessons look alike.
pub fn loose_tie(edit rng: Rng, x: Str, y: Str) -> Text {
  tie = pick(edit rng, ["day", "day", "period"])
  other = pick(edit rng, ["teacher", "class", "room"])
  "{x}.{tie} == {y}.{tie} and {x}.{other} != {y}.{other}"
}

// No two lessons of the clean draft meet this, though X and another may.
pub fn fault(edit rng: Rng, x: Str, y: Str) -> Text {
  pick(edit rng, [
    "{x}.teacher == {y}.teacher and clash({x}, {y})",
    "{x}.class == {y}.class and clash({y}, {x})",
    "{x}.teacher == {y}.teacher and {x}.subject != {y}.subject",
    "{x}.room == {y}.room and {x}.teacher != {y}.teacher",
    "{x}.day == {y}.day and {x}.class.size > {y}.room.seats",
  ])
}
