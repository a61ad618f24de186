// Examples of rules that put lessons in order (R19), from the real main.
import server/scenarios { CommandResult }
import ./main { expect_run, failure }

const two_subjects = """
  days Mon, Tue, Wed; periods 4; teacher ann, bob; subject theory, lab;
  class c size 20; class k size 20; room r seats 25; room s seats 25;
  """

test "a rule can ask that one lesson comes before another" with scenarios {
  model_text = """
    {two_subjects}
    rule theory_first: never a, b
      where a.class == b.class and a.subject == lab and b.subject == theory and a < b;
    rule for_k: never a, b
      where a.class == k and b.class == k and a.subject == lab and b.subject == theory and a < b;
    rule lab_first: never a, b
      where a.class == b.class and a.subject == lab and b.subject == theory and a > b;
    """
  timetable_text = """
    L1 A Tue 1 ann c r theory
    L2 A Mon 4 ann c s lab
    L3 A Wed 3 bob k s lab
    L4 A Wed 2 bob k r theory
    """
  stdout = """
    theory_first: broken by L2 L1
    for_k: ok
    lab_first: broken by L4 L3
    2 of 3 rules broken

    """
  expect_run("test m t", model_text, timetable_text, CommandResult { exit_code: 1, stdout })
}

test "week B comes after week A, and a lesson of both weeks is placed in A" with scenarios {
  model_text = """
    {two_subjects}
    rule theory_first: each g: class: never a, b
      where a.class == g and b.class == g and a.subject == lab and b.subject == theory and a < b;
    """
  timetable_text = """
    L1 B Mon 1 ann c s lab
    L2 A Wed 4 ann c r theory
    L3 B Mon 2 bob k r theory
    L4 AB Tue 1 bob k s lab
    L5 A Tue 2 bob k r theory
    L6 AB Mon 3 bob k r theory
    """
  stdout = """
    theory_first: 2 breaches
    theory_first: broken for g=k by L4 L5
    theory_first: broken for g=k by L4 L3
    2 breaches, 1 of 1 rules broken

    """
  expect_run("list m t", model_text, timetable_text, CommandResult { exit_code: 1, stdout })
}

test "each of the four comparisons orders lessons" with scenarios {
  model_text = """
    {two_subjects}
    rule lt: never a, b where a.subject == lab and b.subject == theory and a < b;
    rule le: never a, b where a.subject == lab and b.subject == theory and a <= b;
    rule gt: never a, b where a.subject == lab and b.subject == theory and a > b;
    rule ge: never a, b where a.subject == lab and b.subject == theory and (a) >= (b);
    rule both: never a, b where a.subject == lab and b.subject == theory and a < b and b < a;
    """
  timetable_text = """
    T2 B Mon 1 ann c r theory
    X AB Tue 2 ann c r lab
    T1 A Tue 1 ann c r theory
    """
  stdout = """
    lt: 1 breaches
    lt: broken by X T2
    le: 1 breaches
    le: broken by X T2
    gt: 1 breaches
    gt: broken by T1 X
    ge: 1 breaches
    ge: broken by T1 X
    both: ok
    4 breaches, 4 of 5 rules broken

    """
  expect_run("list m t", model_text, timetable_text, CommandResult { exit_code: 1, stdout })
}

test "a lesson is `<=` itself and not `<` itself, in a define too" with scenarios {
  model_text = """
    {two_subjects}
    define before(x: lesson, y: lesson) = x < y;
    define by_then(x: lesson, y: lesson) = y >= x;
    rule strict: never l where before(l, l) or l > l;
    rule loose: at most 1 l where by_then(l, l);
    rule few: at least 3 l where l <= l and not l < l;
    rule swapped: never a, b where a.room == s and before(b, a);
    """
  timetable_text = """
    L1 B Mon 1 ann c s lab
    L2 A Wed 1 ann c r lab
    """
  stdout = """
    strict: ok
    loose: 1 breaches
    loose: broken by L2 L1 (1 over)
    few: 1 breaches
    few: broken by L2 L1 (1 short)
    swapped: 1 breaches
    swapped: broken by L2 L1
    3 breaches, 3 of 4 rules broken

    """
  expect_run("list m t", model_text, timetable_text, CommandResult { exit_code: 1, stdout })
}

test "neither of two lessons at one time is earlier, whichever is written first" with scenarios {
  model_text = """
    {two_subjects}
    rule strict: never a, b where a < b or a > b;
    rule loose: never a, b where a.subject == lab and a <= b and a >= b and a != b;
    """
  (x, y) = ("X {each("A", "AB")} Tue 2 ann c r lab", "Y A Tue 2 bob k s theory")
  (timetable_text, ids) = each(("{x}\n{y}", "X Y"), ("{y}\n{x}", "Y X"))
  stdout = "strict: ok\nloose: broken by {ids}\n1 of 2 rules broken\n"
  expect_run("test m t", model_text, timetable_text, CommandResult { exit_code: 1, stdout })
}

test "an order of lessons is broken by late ones that are like earlier ones" with scenarios {
  model_text = """
    {two_subjects}
    rule there_and_back: never a, b, e
      where a.room == r and b.room == s and e.room == r and a < b and b < e;
    rule last_in_r: never a, b where a.room == s and b.room == r and a < b;
    """
  timetable_text = """
    L1 A Mon 1 ann c r lab
    L2 A Mon 2 ann c r lab
    L3 A Mon 3 ann c r lab
    L4 A Mon 4 ann c r lab
    L5 A Tue 1 ann c s lab
    L6 B Mon 1 ann c r lab
    L7 B Mon 2 ann c s lab
    """
  stdout = """
    there_and_back: 4 breaches
    there_and_back: broken by L1 L5 L6
    there_and_back: broken by L2 L5 L6
    there_and_back: broken by L3 L5 L6
    there_and_back: broken by L4 L5 L6
    last_in_r: 1 breaches
    last_in_r: broken by L5 L6
    5 breaches, 2 of 2 rules broken

    """
  expect_run("list m t", model_text, timetable_text, CommandResult { exit_code: 1, stdout })
}

test "a lesson is only put in order with a lesson, and weeks still aren't" with scenarios {
  (rule, line) = each(
    ("never a, b where a < b.day", "m:3:30: type: expected lesson, but this is day"),
    (
      "each w: week: never a, b where a < b and w < B",
      "m:3:50: type: expected int, day or lesson, but this is week",
    ),
  )
  expect_run("check m", "{two_subjects}\nrule q: {rule};\n", "", failure(4, line))
}
