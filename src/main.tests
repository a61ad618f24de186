// These tests run the real main on a simulated machine.
import server/scenarios { CommandResult, run_command }

// Runs a command where the file m holds `model_text`, and t holds `timetable_text`.
fn expect_run(command: Str, model_text: Str, timetable_text: Str, expected: CommandResult) {
  files = [("m", model_text.bytes), ("t", timetable_text.bytes)]
  scenarios.run(main, autostart: false, files: files, () => {
    expect run_command(command) == expected
  })
}

fn failure(exit_code: Int, line: Str) -> CommandResult {
  CommandResult { exit_code, stderr: "{line}\n" }
}

const usage_line = "usage: check MODEL, test MODEL TIMETABLE, or list MODEL TIMETABLE [MAX]"

test "check counts the rules" with scenarios {
  model_text = """
    days Mon, Tue; periods 4;
    # used before declared
    rule busy: never a, b where same(a, b) and a.teacher != ann;
    define same(p: lesson, q: lesson) = p.teacher == q.teacher and clash(p, q);
    teacher ann;

    """
  expect_run("check m", model_text, "", CommandResult { stdout: "ok: 1 rules\n" })
}

test "check reports one error in the model" with scenarios {
  (declarations, line) = each(
    ("rule x: never a where a.day == 1;\n", "m:2:32: type: expected day, but this is int"),
    (
      "rule x: never a where 1;\nrule y: never a where zed;\n",
      "m:3:23: unknown: `zed` is not a variable, day, teacher, subject, class or room",
    ),
    (
      "define f(x: int) = g(x);\ndefine g(x: int) = h(x);\ndefine h(x: int) = g(x);\n",
      "m:3:8: cycle: this define calls itself",
    ),
  )
  expect_run("check m", "days Mon; periods 4;\n" + declarations, "", failure(4, line))
}

test "arguments are checked before any file is read" with scenarios {
  command = each(
    "",
    "--help",
    "check",
    "check absent t",
    "Check m",
    "test absent",
    "test m t t",
    "test m t 5",
    "list",
    "list m",
  )
  expect_run(command, "", "", failure(2, usage_line))
}

test "a model that can't be read is named as it was given" with scenarios {
  path = each("absent", "./no such file", ".", "", "--help", "m/x")
  expect_run("check '{path}'", "", "", failure(3, "{path}: cannot read"))
}

test "lessons in different weeks don't clash" with scenarios {
  model_text = """
    days Mon; periods 4; teacher ann; subject art; class c size 20; room r seats 25;
    rule busy: never a, b where a.teacher == b.teacher and clash(a, b);

    """
  timetable_text = """
    L1 A Mon 1 ann c r art
    L2 B Mon 1 ann c r art

    """
  stdout = """
    busy: ok
    0 of 1 rules broken

    """
  expect_run("test m t", model_text, timetable_text, CommandResult { stdout })
}

test "a lesson in both weeks clashes with either" with scenarios {
  model_text = """
    days Mon; periods 4; teacher ann; subject art; class c size 20; room r seats 25;
    rule busy: never a, b where a.teacher == b.teacher and clash(a, b);

    """
  timetable_text = """
    L1 A Mon 1 ann c r art
    L2 B Mon 1 ann c r art
    L3 AB Mon 1 ann c r art

    """
  stdout = """
    busy: broken by L1 L3
    1 of 1 rules broken

    """
  expect_run("test m t", model_text, timetable_text, CommandResult { exit_code: 1, stdout })
}

test "the witness is the breach that is complete first" with scenarios {
  model_text = """
    days Mon; periods 4; teacher ann, bob; subject art; class c size 20; room r seats 25;
    rule once: never a, b where a.teacher == b.teacher;
    rule gap: never a, b where a.period - b.period == 3;
    rule cap: each u: teacher: at most 1 l where l.teacher == u;

    """
  timetable_text = """
    p4 A Mon 4 ann c r art
    p3 A Mon 3 bob c r art
    p2 A Mon 2 bob c r art
    p1 A Mon 1 ann c r art

    """
  stdout = """
    once: broken by p2 p3
    gap: broken by p1 p4
    cap: broken for u=bob by p2 p3
    3 of 3 rules broken

    """
  expect_run("test m t", model_text, timetable_text, CommandResult { exit_code: 1, stdout })
}

test "the witness is the earliest over all bindings" with scenarios {
  model_text = """
    days Mon, Tue; periods 4; teacher ann, bob; subject art; class c size 30; room r seats 25;
    rule load: each t: teacher, w: week: at most 1 l where l.teacher == t and runs(l, w);
    rule used: each t: teacher: at least 4 l where l.teacher == t;
    rule fit: never l where l.class.size > l.room.seats;
    rule total: at most 3 l where true;

    """
  timetable_text = """
    x B Mon 1 ann c r art
    y AB Tue 1 ann c r art
    z B Mon 2 ann c r art

    """
  stdout = """
    load: broken for t=ann w=B by y x
    used: broken for t=bob by -
    fit: broken by y
    total: ok
    3 of 4 rules broken

    """
  expect_run("test m t", model_text, timetable_text, CommandResult { exit_code: 1, stdout })
}

test "an empty timetable, and a kind with no members" with scenarios {
  model_text = """
    days Mon, Tue; periods 2;
    rule full: each d: day, p: period: at least 1 l where l.day == d and l.period == p;
    rule nobody: each u: teacher: at least 1 l where l.teacher == u;
    rule zero: at least 0 l where false;

    """
  timetable_text = """
    # nothing yet


    """
  stdout = """
    full: broken for d=Mon p=1 by -
    nobody: ok
    zero: ok
    1 of 3 rules broken

    """
  expect_run("test m t", model_text, timetable_text, CommandResult { exit_code: 1, stdout })
}

test "a model with no rules is not broken" with scenarios {
  expect_run("test m t", "days M; periods 1;", "", CommandResult {
    stdout: "0 of 0 rules broken\n",
  })
}

test "the model is checked before the timetable is opened" with scenarios {
  head = "days Mon; periods 4;\n"
  expect_run("test m absent", head + "teacher ann\n", "", failure(4, "m:3:1: syntax: expected `;`"))
  expect_run("test m absent", head, "", failure(3, "absent: cannot read"))
}

test "an error in the timetable is reported in place of the rules" with scenarios {
  model_text = "days Mon; periods 4; teacher ann; subject art; class c size 20; room r seats 25;\n"
  expected = failure(5, "t:2:9: range: expected 1 to 4")
  expect_run("test m t", model_text, "# draft\nk A Mon 5 zed c r art\n", expected)
}

const two_classes = """
  days Mon, Tue; periods 4; teacher ann, bob; subject art;
  class c1 size 20; class c2 size 20; room r1 seats 25; room r2 seats 25;
  """

test "the first binding is reported, whichever alternative it meets" with scenarios {
  model_text = """
    {two_classes}
    rule once: each w: week: never a, b
      where runs(a, w) and clash(a, b) and (a.teacher == b.teacher or a.room == b.room);
    rule first: each k: class: never a, b where clash(a, b)
      and (a.class == k and k == c2 and a.room == b.room
        or a.class == k and a.room == b.room and k == c1);
    """
  timetable_text = """
    L1 AB Mon 1 ann c2 r1 art
    L2 AB Mon 1 bob c1 r1 art
    L3 A Mon 2 ann c1 r1 art
    L4 A Mon 2 ann c2 r2 art
    """
  stdout = """
    once: broken for w=A by L1 L2
    first: broken for k=c1 by L1 L2
    2 of 2 rules broken

    """
  expect_run("test m t", model_text, timetable_text, CommandResult { exit_code: 1, stdout })
}

test "a rule may have 40 `or`s side by side" with scenarios {
  choices = List.filled_by(40, n => {
    "(a.teacher == b.teacher or a.period + {n + 1} == b.period or a.room == b.room)"
  })

  model_text = """
    {two_classes}
    rule many: never a, b where a.day == b.day and {choices.join(" and ")};
    """
  timetable_text = """
    L1 A Mon 1 ann c1 r1 art
    L2 A Mon 2 bob c2 r2 art
    L3 A Mon 3 bob c1 r2 art
    L4 A Mon 4 ann c1 r1 art
    """
  stdout = "many: broken by L2 L3\n1 of 1 rules broken\n"
  expect_run("test m t", model_text, timetable_text, CommandResult { exit_code: 1, stdout })
}

test "a lesson that meets two alternatives counts once" with scenarios {
  model_text = """
    {two_classes}
    rule two: each t: teacher, k: class: at most 2 l where l.teacher == t or l.class == k;
    rule three: each t: teacher, k: class: at most 3 l where l.teacher == t or l.class == k;
    rule enough: each t: teacher, k: class: at least 2 l where l.teacher == t or l.class == k;
    """
  timetable_text = """
    L1 A Mon 1 ann c1 r1 art
    L2 A Mon 2 bob c2 r1 art
    L3 A Mon 3 ann c1 r1 art
    """
  stdout = """
    two: broken for t=ann k=c2 by L1 L2 L3
    three: ok
    enough: broken for t=bob k=c2 by L2
    2 of 3 rules broken

    """
  expect_run("test m t", model_text, timetable_text, CommandResult { exit_code: 1, stdout })
}

const three_teachers = """
  days Mon, Tue; periods 4; teacher ann, bob, cat; subject art;
  class c size 20; class k size 30; room r seats 25; room s seats 40;
  """

test "list shows every breach of each kind of rule" with scenarios {
  model_text = """
    {three_teachers}
    rule busy: never a, b where a.teacher == b.teacher and clash(a, b);
    rule load: each t: teacher: at most 1 l where l.teacher == t;
    rule used: each t: teacher: at least 2 l where l.teacher == t;
    rule fit: never l where l.class.size > l.room.seats;
    """
  timetable_text = """
    L1 A Mon 1 ann c r art
    L2 B Mon 1 ann c r art
    L3 AB Mon 1 ann c r art
    L4 A Tue 2 bob k s art
    """
  stdout = """
    busy: 2 breaches
    busy: broken by L1 L3
    busy: broken by L3 L2
    load: 1 breaches
    load: broken for t=ann by L1 L3 L2 (2 over)
    used: 2 breaches
    used: broken for t=cat by - (2 short)
    used: broken for t=bob by L4 (1 short)
    fit: ok
    5 breaches, 3 of 4 rules broken

    """
  expect_run("list m t", model_text, timetable_text, CommandResult { exit_code: 1, stdout })
}

test "a set is one breach, however many bindings, alternatives or orders yield it" with scenarios {
  model_text = """
    {three_teachers}
    rule busy: never a, b where a.teacher == b.teacher and clash(a, b);
    rule twice: each w: week: never a, b where runs(a, w) and runs(b, w) and clash(a, b)
      and (a.room == b.room or a.class == b.class);
    rule fit: never l where l.class.size > l.room.seats;
    """
  timetable_text = """
    q1 B Tue 3 bob k r art
    q2 AB Tue 3 cat k r art
    p1 AB Mon 1 ann c s art
    p2 AB Mon 1 ann c s art
    p3 AB Mon 1 ann c s art
    p4 A Mon 1 ann c s art
    """
  stdout = """
    busy: 6 breaches
    busy: broken by p1 p2
    busy: broken by p1 p3
    busy: broken by p2 p3
    busy: broken by p1 p4
    busy: broken by p2 p4
    busy: broken by p3 p4
    twice: 7 breaches
    twice: broken for w=A by p1 p2
    twice: broken for w=A by p1 p3
    twice: broken for w=A by p2 p3
    twice: broken for w=A by p1 p4
    twice: broken for w=A by p2 p4
    twice: broken for w=A by p3 p4
    twice: broken for w=B by q2 q1
    fit: 2 breaches
    fit: broken by q2
    fit: broken by q1
    15 breaches, 3 of 3 rules broken

    """
  expect_run("list m t", model_text, timetable_text, CommandResult { exit_code: 1, stdout })
}

test "each binding of a counting rule is one breach, with all of its matches" with scenarios {
  model_text = """
    {three_teachers}
    rule load: each t: teacher, w: week: at most 1 l where l.teacher == t and runs(l, w);
    rule late: at most 0 l where l.day == Tue or l.period == 4;
    rule daily: each d: day, g: class: at least 3 l where l.day == d and l.class == g;
    """
  timetable_text = """
    x1 AB Mon 1 bob c s art
    x2 AB Mon 2 bob c s art
    x3 AB Mon 3 ann k s art
    x4 AB Mon 4 ann k s art
    x5 A Tue 4 bob c s art
    """
  stdout = """
    load: 4 breaches
    load: broken for t=bob w=A by x1 x2 x5 (2 over)
    load: broken for t=bob w=B by x1 x2 (1 over)
    load: broken for t=ann w=A by x3 x4 (1 over)
    load: broken for t=ann w=B by x3 x4 (1 over)
    late: 1 breaches
    late: broken by x4 x5 (2 over)
    daily: 4 breaches
    daily: broken for d=Tue g=k by - (3 short)
    daily: broken for d=Mon g=c by x1 x2 (1 short)
    daily: broken for d=Mon g=k by x3 x4 (1 short)
    daily: broken for d=Tue g=c by x5 (2 short)
    9 breaches, 3 of 3 rules broken

    """
  expect_run("list m t", model_text, timetable_text, CommandResult { exit_code: 1, stdout })
}

test "a rule is cut short only if it has more than MAX breaches" with scenarios {
  model_text = """
    {three_teachers}
    rule used: each t: teacher: at least 3 l where l.teacher == t;
    rule step: each w: week: never a, b where runs(a, w) and runs(b, w) and a.period + 1 == b.period;
    rule fit: never l where l.class.size > l.room.seats;
    """
  timetable_text = """
    y1 A Mon 1 bob k r art
    y2 A Mon 2 ann c r art
    y3 B Mon 3 ann k r art
    y4 AB Mon 4 bob c r art
    """
  stdout = """
    used: more than 2 breaches
    used: broken for t=cat by - (3 short)
    used: broken for t=bob by y1 y4 (1 short)
    step: 2 breaches
    step: broken for w=A by y1 y2
    step: broken for w=B by y4 y3
    fit: 2 breaches
    fit: broken by y1
    fit: broken by y3
    more than 6 breaches, 3 of 3 rules broken

    """
  expect_run("list m t 02", model_text, timetable_text, CommandResult { exit_code: 1, stdout })
}

test "a clean draft has no breaches" with scenarios {
  model_text = """
    {three_teachers}
    rule busy: never a, b where a.teacher == b.teacher and clash(a, b);
    rule fit: never l where l.class.size > l.room.seats;
    """
  timetable_text = """
    L1 A Mon 1 ann c r art
    L2 B Mon 1 ann c r art
    """
  stdout = """
    busy: ok
    fit: ok
    0 breaches, 0 of 2 rules broken

    """
  expect_run("list m t 1000000", model_text, timetable_text, CommandResult { stdout })
}

test "list fails on its files as test does" with scenarios {
  model_text = """
    {three_teachers}
    rule busy: never a, b where a.teacher == b.teacher and clash(a, b);
    """
  timetable_text = """
    L1 A Mon 1 ann c r art
    L2 A Mon 1 ann c r art
    L1 B Mon 1 ann c r art
    """
  (command, expected) = each(
    ("list m t", failure(5, "t:3:1: duplicate: this ID is already used")),
    ("list t absent 5", failure(4, "t:1:1: syntax: expected `days`")),
    ("list m absent", failure(3, "absent: cannot read")),
  )
  expect_run(command, model_text, timetable_text, expected)
}

test "a wrong MAX is found before any file is read" with scenarios {
  most = each(
    "0",
    "000",
    "1000001",
    "18446744073709551617",
    "''",
    "+1",
    "-1",
    "' 1'",
    "1,000",
    "1e3",
    "1 1",
  )
  expect_run("list absent absent {most}", "", "", failure(2, usage_line))
}

test "MAX may have any number of leading zeros" with scenarios {
  model_text = "days M; periods 3; rule q: each p: period: at least 1 l where true;"
  stdout = """
    q: more than 1 breaches
    q: broken for p=1 by - (1 short)
    more than 1 breaches, 1 of 1 rules broken

    """
  expect_run("list m t {"0".repeat(40)}1", model_text, "", CommandResult { exit_code: 1, stdout })
}

test "a runaway rule gives its first 100 breaches" with scenarios {
  model_text = """
    {three_teachers}
    rule slip: never a, b, e, f where true;
    rule sum: never a, b, e, f where a.period + b.period + e.period + f.period > 16;
    """

  // Of 800 lessons, these come first.
  first = [31, 60, 61, 94, 109, 121, 132, 162, 169]
  lines = List.filled_by(800, at => {
    time: Text = if first.has(at + 1) { "A Mon 1" } else { "AB Tue {at % 4 + 1}" }
    "n{at + 1} {time} {["ann", "bob", "cat"][at % 3]} c r art\n"
  })

  var sets = List<Text>()
  for f, last in first {
    for e in 0..f {
      for b in 0..e {
        for a in 0..b {
          sets.push("slip: broken by n{first[a]} n{first[b]} n{first[e]} n{last}\n")
        }
      }
    }
  }

  stdout = "slip: more than 100 breaches\n{sets[..100].join("")}sum: ok\n"
    + "more than 100 breaches, 1 of 2 rules broken\n"
  expect_run("list m t", model_text, lines.join(""), CommandResult { exit_code: 1, stdout })
}

const two_subjects = """
  days Mon, Tue, Wed; periods 4; teacher ann, bob; subject theory, lab;
  class c size 20; class k size 20; room r seats 25; room s seats 25;
  """

test "a rule can ask that one lesson comes before another" with scenarios {
  model_text = """
    {two_subjects}
    rule theory_first: never a, b
      where a.class == b.class and a.subject == lab and b.subject == theory and a < b;
    rule for_k: never a, b
      where a.class == k and b.class == k and a.subject == lab and b.subject == theory and a < b;
    rule lab_first: never a, b
      where a.class == b.class and a.subject == lab and b.subject == theory and a > b;
    """
  timetable_text = """
    L1 A Tue 1 ann c r theory
    L2 A Mon 4 ann c s lab
    L3 A Wed 3 bob k s lab
    L4 A Wed 2 bob k r theory
    """
  stdout = """
    theory_first: broken by L2 L1
    for_k: ok
    lab_first: broken by L4 L3
    2 of 3 rules broken

    """
  expect_run("test m t", model_text, timetable_text, CommandResult { exit_code: 1, stdout })
}

test "week B comes after week A, and a lesson of both weeks is placed in A" with scenarios {
  model_text = """
    {two_subjects}
    rule theory_first: each g: class: never a, b
      where a.class == g and b.class == g and a.subject == lab and b.subject == theory and a < b;
    """
  timetable_text = """
    L1 B Mon 1 ann c s lab
    L2 A Wed 4 ann c r theory
    L3 B Mon 2 bob k r theory
    L4 AB Tue 1 bob k s lab
    L5 A Tue 2 bob k r theory
    L6 AB Mon 3 bob k r theory
    """
  stdout = """
    theory_first: 2 breaches
    theory_first: broken for g=k by L4 L5
    theory_first: broken for g=k by L4 L3
    2 breaches, 1 of 1 rules broken

    """
  expect_run("list m t", model_text, timetable_text, CommandResult { exit_code: 1, stdout })
}

test "each of the four comparisons orders lessons" with scenarios {
  model_text = """
    {two_subjects}
    rule lt: never a, b where a.subject == lab and b.subject == theory and a < b;
    rule le: never a, b where a.subject == lab and b.subject == theory and a <= b;
    rule gt: never a, b where a.subject == lab and b.subject == theory and a > b;
    rule ge: never a, b where a.subject == lab and b.subject == theory and (a) >= (b);
    rule both: never a, b where a.subject == lab and b.subject == theory and a < b and b < a;
    """
  timetable_text = """
    T2 B Mon 1 ann c r theory
    X AB Tue 2 ann c r lab
    T1 A Tue 1 ann c r theory
    """
  stdout = """
    lt: 1 breaches
    lt: broken by X T2
    le: 1 breaches
    le: broken by X T2
    gt: 1 breaches
    gt: broken by T1 X
    ge: 1 breaches
    ge: broken by T1 X
    both: ok
    4 breaches, 4 of 5 rules broken

    """
  expect_run("list m t", model_text, timetable_text, CommandResult { exit_code: 1, stdout })
}

test "a lesson is `<=` itself and not `<` itself, in a define too" with scenarios {
  model_text = """
    {two_subjects}
    define before(x: lesson, y: lesson) = x < y;
    define by_then(x: lesson, y: lesson) = y >= x;
    rule strict: never l where before(l, l) or l > l;
    rule loose: at most 1 l where by_then(l, l);
    rule few: at least 3 l where l <= l and not l < l;
    rule swapped: never a, b where a.room == s and before(b, a);
    """
  timetable_text = """
    L1 B Mon 1 ann c s lab
    L2 A Wed 1 ann c r lab
    """
  stdout = """
    strict: ok
    loose: 1 breaches
    loose: broken by L2 L1 (1 over)
    few: 1 breaches
    few: broken by L2 L1 (1 short)
    swapped: 1 breaches
    swapped: broken by L2 L1
    3 breaches, 3 of 4 rules broken

    """
  expect_run("list m t", model_text, timetable_text, CommandResult { exit_code: 1, stdout })
}

test "an order of lessons is broken by late ones that are like earlier ones" with scenarios {
  model_text = """
    {two_subjects}
    rule there_and_back: never a, b, e
      where a.room == r and b.room == s and e.room == r and a < b and b < e;
    rule last_in_r: never a, b where a.room == s and b.room == r and a < b;
    """
  timetable_text = """
    L1 A Mon 1 ann c r lab
    L2 A Mon 2 ann c r lab
    L3 A Mon 3 ann c r lab
    L4 A Mon 4 ann c r lab
    L5 A Tue 1 ann c s lab
    L6 B Mon 1 ann c r lab
    L7 B Mon 2 ann c s lab
    """
  stdout = """
    there_and_back: 4 breaches
    there_and_back: broken by L1 L5 L6
    there_and_back: broken by L2 L5 L6
    there_and_back: broken by L3 L5 L6
    there_and_back: broken by L4 L5 L6
    last_in_r: 1 breaches
    last_in_r: broken by L5 L6
    5 breaches, 2 of 2 rules broken

    """
  expect_run("list m t", model_text, timetable_text, CommandResult { exit_code: 1, stdout })
}

test "a lesson is only put in order with a lesson, and weeks still aren't" with scenarios {
  (rule, line) = each(
    ("never a, b where a < b.day", "m:3:30: type: expected lesson, but this is day"),
    (
      "each w: week: never a, b where a < b and w < B",
      "m:3:50: type: expected int, day or lesson, but this is week",
    ),
  )
  expect_run("check m", "{two_subjects}\nrule q: {rule};\n", "", failure(4, line))
}

test "neither of two lessons at one time is earlier, whichever is written first" with scenarios {
  model_text = """
    {two_subjects}
    rule strict: never a, b where a < b or a > b;
    rule loose: never a, b where a.subject == lab and a <= b and a >= b and a != b;
    """
  (x, y) = ("X {each("A", "AB")} Tue 2 ann c r lab", "Y A Tue 2 bob k s theory")
  (timetable_text, ids) = each(("{x}\n{y}", "X Y"), ("{y}\n{x}", "Y X"))
  stdout = "strict: ok\nloose: broken by {ids}\n1 of 2 rules broken\n"
  expect_run("test m t", model_text, timetable_text, CommandResult { exit_code: 1, stdout })
}

const one_teacher =
  "days Mon; periods 2; teacher ann; subject art; class c size 20; room r seats 25;"

const busy_rule = "rule busy: never a, b where a.teacher == b.teacher and clash(a, b);"
const lone_cr = "syntax: only blanks may follow a CR in a comment, since a line ends with LF"

test "a file whose lines end in CR alone isn't lost in a comment" with scenarios {
  draft = "# draft\rL1 A Mon 1 ann c r art\rL2 A Mon 1 ann c r art\r"
  expect_run("test m t", "{one_teacher}\n{busy_rule}\n", draft, failure(5, "t:1:8: {lone_cr}"))
  expect_run(
    "check m",
    "{one_teacher}\r# rules\r{busy_rule}\r",
    "",
    failure(4, "m:1:89: {lone_cr}"),
  )
}

test "CR LF may end a comment, and a CR outside one is a blank" with scenarios {
  expect_run(
    "test m t",
    "{one_teacher}\r{busy_rule} # once\r\n",
    "# draft\r\nL1 A Mon 1 ann c r art # first\r \t\r\nL2 A Mon 1\rann c r art # last\r",
    CommandResult { exit_code: 1, stdout: "busy: broken by L1 L2\n1 of 1 rules broken\n" },
  )
}
