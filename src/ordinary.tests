// An ordinary school of 1,204 lessons, for the tests of how much work a rule takes.
import random
import ./bindings { Bindings }
import ./checker
import ./estimate { Estimator }
import ./lesson { Lesson }
import ./machine { Machine }
import ./model { Model }
import ./timetable
import ./witness { Rank }

const days: List<Text> = ["Mon", "Tue", "Wed", "Thu", "Fri"]

pub fn model_with(declarations: Str) -> Model {
  checker.check("""
    days {days.join(", ")}; periods 6;
    teacher {List.filled_by(81, n => "t{n}").join(", ")};
    subject {List.filled_by(10, n => "s{n}").join(", ")};
    {List.filled_by(41, n => "class c{n} size 25; room r{n} seats 30;").join("\n")}
    define after(x: lesson, y: lesson) = x.day == y.day and y.period == x.period + 1;
    define class_run(x: lesson, y: lesson) =
      x.class == y.class and x.subject == y.subject and after(x, y);
    define room_run(x: lesson, y: lesson) =
      x.room == y.room and x.subject == y.subject and after(x, y);
    define apart(x: lesson, y: lesson) = not class_run(x, y) and not room_run(x, y);
    define now(x: lesson, v: week, e: day, q: period) = runs(x, v) and x.day == e and x.period == q;
    {declarations}
    """)
}

// Classes c0 to c39 have a lesson in every period, and nothing is double booked or runs on. Then X1
// to X4 are a run in week B, with a teacher, a class and a room of their own.
pub fn lessons_for(model: Model) -> List<Lesson> {
  regular = List.filled_by(1200, n => {
    (slot, i) = (n / 40, n % 40)
    places = "t{(i + 7 * slot) % 80} c{i} r{(i + 3 * slot) % 40} s{(i + slot) % 10}"
    "L{n} AB {days[slot / 6]} {slot % 6 + 1} {places}\n"
  })

  run = List.filled_by(4, n => "X{n + 1} B Fri {n + 3} t80 c40 r40 s0\n")
  timetable.parse((regular + run).join(""), model.school)
}

// The same classes and periods, with random teachers, rooms and subjects. Hundreds of lessons are
// double booked, or run on.
pub fn careless_lessons_for(model: Model) -> List<Lesson> {
  var rng = random.new(0)
  lines = List.filled_by(1200, n => {
    places = "t{rng.below(40)} c{n % 40} r{rng.below(40)} s{rng.below(2)}"
    "L{n} AB {days[n / 240]} {n / 40 % 6 + 1} {places}\n"
  })

  timetable.parse(lines.join(""), model.school)
}

// Calls `use` with a model whose one rule is `rule`, and an estimator for it.
pub fn with_estimator<T: Owned, E>(rule: Str, use: fn(Model, edit Estimator) -> T fails E) -> T {
  checked = model_with("rule z: {rule};")
  lessons = lessons_for(checked)
  routines = checked.defines.map(define => machine.compile(define.formula))
  only = checked.rules[0]
  evaluator = Machine(checked, lessons, routines, only.slot_count())
  ranks = List.filled_by(lessons.size, rank => Rank(rank))
  var estimator = Estimator(only, Bindings(checked.school, only), ranks, evaluator)
  use(checked, edit estimator)
}
