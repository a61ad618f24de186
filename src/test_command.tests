// Examples of the report of `test`, from the real main.
import server/scenarios { CommandResult }
import ./main { busy_rule, expect_run, one_teacher, two_teachers }

const two_classes = """
  days Mon, Tue; periods 4; teacher ann, bob; subject art;
  class c1 size 20; class c2 size 20; room r1 seats 25; room r2 seats 25;
  """

test "lessons in different weeks don't clash" with scenarios {
  model_text = "{one_teacher}\n{busy_rule}\n"
  timetable_text = """
    L1 A Mon 1 ann c r art
    L2 B Mon 1 ann c r art

    """
  stdout = """
    busy: ok
    0 of 1 rules broken

    """
  expect_run("test m t", model_text, timetable_text, CommandResult { stdout })
}

test "a lesson in both weeks clashes with either" with scenarios {
  model_text = "{one_teacher}\n{busy_rule}\n"
  timetable_text = """
    L1 A Mon 1 ann c r art
    L2 B Mon 1 ann c r art
    L3 AB Mon 1 ann c r art

    """
  stdout = """
    busy: broken by L1 L3
    1 of 1 rules broken

    """
  expect_run("test m t", model_text, timetable_text, CommandResult { exit_code: 1, stdout })
}

test "the witness is the breach that is complete first" with scenarios {
  model_text = """
    days Mon; periods 4; teacher ann, bob; subject art; class c size 20; room r seats 25;
    rule once: never a, b where a.teacher == b.teacher;
    rule gap: never a, b where a.period - b.period == 3;
    rule cap: each u: teacher: at most 1 l where l.teacher == u;

    """
  timetable_text = """
    p4 A Mon 4 ann c r art
    p3 A Mon 3 bob c r art
    p2 A Mon 2 bob c r art
    p1 A Mon 1 ann c r art

    """
  stdout = """
    once: broken by p2 p3
    gap: broken by p1 p4
    cap: broken for u=bob by p2 p3
    3 of 3 rules broken

    """
  expect_run("test m t", model_text, timetable_text, CommandResult { exit_code: 1, stdout })
}

test "the witness is the earliest over all bindings" with scenarios {
  model_text = """
    days Mon, Tue; periods 4; teacher ann, bob; subject art; class c size 30; room r seats 25;
    rule load: each t: teacher, w: week: at most 1 l where l.teacher == t and runs(l, w);
    rule used: each t: teacher: at least 4 l where l.teacher == t;
    rule fit: never l where l.class.size > l.room.seats;
    rule total: at most 3 l where true;

    """
  timetable_text = """
    x B Mon 1 ann c r art
    y AB Tue 1 ann c r art
    z B Mon 2 ann c r art

    """
  stdout = """
    load: broken for t=ann w=B by y x
    used: broken for t=bob by -
    fit: broken by y
    total: ok
    3 of 4 rules broken

    """
  expect_run("test m t", model_text, timetable_text, CommandResult { exit_code: 1, stdout })
}

test "an empty timetable, and a kind with no members" with scenarios {
  model_text = """
    days Mon, Tue; periods 2;
    rule full: each d: day, p: period: at least 1 l where l.day == d and l.period == p;
    rule nobody: each u: teacher: at least 1 l where l.teacher == u;
    rule zero: at least 0 l where false;

    """
  timetable_text = """
    # nothing yet


    """
  stdout = """
    full: broken for d=Mon p=1 by -
    nobody: ok
    zero: ok
    1 of 3 rules broken

    """
  expect_run("test m t", model_text, timetable_text, CommandResult { exit_code: 1, stdout })
}

test "a model with no rules is not broken" with scenarios {
  expect_run("test m t", "days M; periods 1;", "", CommandResult {
    stdout: "0 of 0 rules broken\n",
  })
}

test "an ID may be any word, and a number may have leading zeros" with scenarios {
  model_text = "{two_teachers}\nrule once: each p: period: at most 001 l where l.period == p;\n"
  timetable_text = """
    rule B Mon 002 ann c r art
    ann\tA\tMon\t2\tbob\tc\tr\tart
    A A Mon 01 bob c r art
    """
  stdout = "once: broken for p=2 by ann rule\n1 of 1 rules broken\n"
  expect_run("test m t", model_text, timetable_text, CommandResult { exit_code: 1, stdout })
}

test "integers stay exact when they are doubled 70 times" with scenarios {
  doublings = List.filled_by(70, n => "define f{n}(x: int) = f{n + 1}(x + x);")
  model_text = """
    {two_teachers}
    {doublings.join("\n")}
    define f70(x: int) = x > 1000000 and x + 1 > x and x + 1 - x == 1;
    rule up: never l where f0(l.period - 1);
    rule down: never l where f0(1 - l.period);
    """
  timetable_text = """
    L1 A Mon 1 ann c r art
    L2 A Mon 2 ann c r art
    """
  stdout = "up: broken by L2\ndown: ok\n1 of 2 rules broken\n"
  expect_run("test m t", model_text, timetable_text, CommandResult { exit_code: 1, stdout })
}

test "the first binding is reported, whichever alternative it meets" with scenarios {
  model_text = """
    {two_classes}
    rule once: each w: week: never a, b
      where runs(a, w) and clash(a, b) and (a.teacher == b.teacher or a.room == b.room);
    rule first: each k: class: never a, b where clash(a, b)
      and (a.class == k and k == c2 and a.room == b.room
        or a.class == k and a.room == b.room and k == c1);
    """
  timetable_text = """
    L1 AB Mon 1 ann c2 r1 art
    L2 AB Mon 1 bob c1 r1 art
    L3 A Mon 2 ann c1 r1 art
    L4 A Mon 2 ann c2 r2 art
    """
  stdout = """
    once: broken for w=A by L1 L2
    first: broken for k=c1 by L1 L2
    2 of 2 rules broken

    """
  expect_run("test m t", model_text, timetable_text, CommandResult { exit_code: 1, stdout })
}

test "a rule may have 40 `or`s side by side" with scenarios {
  choices = List.filled_by(40, n => {
    "(a.teacher == b.teacher or a.period + {n + 1} == b.period or a.room == b.room)"
  })

  model_text = """
    {two_classes}
    rule many: never a, b where a.day == b.day and {choices.join(" and ")};
    """
  timetable_text = """
    L1 A Mon 1 ann c1 r1 art
    L2 A Mon 2 bob c2 r2 art
    L3 A Mon 3 bob c1 r2 art
    L4 A Mon 4 ann c1 r1 art
    """
  stdout = "many: broken by L2 L3\n1 of 1 rules broken\n"
  expect_run("test m t", model_text, timetable_text, CommandResult { exit_code: 1, stdout })
}

test "a lesson that meets two alternatives counts once" with scenarios {
  model_text = """
    {two_classes}
    rule two: each t: teacher, k: class: at most 2 l where l.teacher == t or l.class == k;
    rule three: each t: teacher, k: class: at most 3 l where l.teacher == t or l.class == k;
    rule enough: each t: teacher, k: class: at least 2 l where l.teacher == t or l.class == k;
    """
  timetable_text = """
    L1 A Mon 1 ann c1 r1 art
    L2 A Mon 2 bob c2 r1 art
    L3 A Mon 3 ann c1 r1 art
    """
  stdout = """
    two: broken for t=ann k=c2 by L1 L2 L3
    three: ok
    enough: broken for t=bob k=c2 by L2
    2 of 3 rules broken

    """
  expect_run("test m t", model_text, timetable_text, CommandResult { exit_code: 1, stdout })
}
