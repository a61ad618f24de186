// Examples of the report of `list`, from the real main.
import server/scenarios { CommandResult }
import ./main { busy_rule, expect_run, two_teachers }

const three_teachers = """
  days Mon, Tue; periods 4; teacher ann, bob, cat; subject art;
  class c size 20; class k size 30; room r seats 25; room s seats 40;
  """

test "list shows every breach of each kind of rule" with scenarios {
  model_text = """
    {three_teachers}
    {busy_rule}
    rule load: each t: teacher: at most 1 l where l.teacher == t;
    rule used: each t: teacher: at least 2 l where l.teacher == t;
    rule fit: never l where l.class.size > l.room.seats;
    """
  timetable_text = """
    L1 A Mon 1 ann c r art
    L2 B Mon 1 ann c r art
    L3 AB Mon 1 ann c r art
    L4 A Tue 2 bob k s art
    """
  stdout = """
    busy: 2 breaches
    busy: broken by L1 L3
    busy: broken by L3 L2
    load: 1 breaches
    load: broken for t=ann by L1 L3 L2 (2 over)
    used: 2 breaches
    used: broken for t=cat by - (2 short)
    used: broken for t=bob by L4 (1 short)
    fit: ok
    5 breaches, 3 of 4 rules broken

    """
  expect_run("list m t", model_text, timetable_text, CommandResult { exit_code: 1, stdout })
}

test "a set is one breach, however many bindings, alternatives or orders yield it" with scenarios {
  model_text = """
    {three_teachers}
    {busy_rule}
    rule twice: each w: week: never a, b where runs(a, w) and runs(b, w) and clash(a, b)
      and (a.room == b.room or a.class == b.class);
    rule fit: never l where l.class.size > l.room.seats;
    """
  timetable_text = """
    q1 B Tue 3 bob k r art
    q2 AB Tue 3 cat k r art
    p1 AB Mon 1 ann c s art
    p2 AB Mon 1 ann c s art
    p3 AB Mon 1 ann c s art
    p4 A Mon 1 ann c s art
    """
  stdout = """
    busy: 6 breaches
    busy: broken by p1 p2
    busy: broken by p1 p3
    busy: broken by p2 p3
    busy: broken by p1 p4
    busy: broken by p2 p4
    busy: broken by p3 p4
    twice: 7 breaches
    twice: broken for w=A by p1 p2
    twice: broken for w=A by p1 p3
    twice: broken for w=A by p2 p3
    twice: broken for w=A by p1 p4
    twice: broken for w=A by p2 p4
    twice: broken for w=A by p3 p4
    twice: broken for w=B by q2 q1
    fit: 2 breaches
    fit: broken by q2
    fit: broken by q1
    15 breaches, 3 of 3 rules broken

    """
  expect_run("list m t", model_text, timetable_text, CommandResult { exit_code: 1, stdout })
}

test "each binding of a counting rule is one breach, with all of its matches" with scenarios {
  model_text = """
    {three_teachers}
    rule load: each t: teacher, w: week: at most 1 l where l.teacher == t and runs(l, w);
    rule late: at most 0 l where l.day == Tue or l.period == 4;
    rule daily: each d: day, g: class: at least 3 l where l.day == d and l.class == g;
    """
  timetable_text = """
    x1 AB Mon 1 bob c s art
    x2 AB Mon 2 bob c s art
    x3 AB Mon 3 ann k s art
    x4 AB Mon 4 ann k s art
    x5 A Tue 4 bob c s art
    """
  stdout = """
    load: 4 breaches
    load: broken for t=bob w=A by x1 x2 x5 (2 over)
    load: broken for t=bob w=B by x1 x2 (1 over)
    load: broken for t=ann w=A by x3 x4 (1 over)
    load: broken for t=ann w=B by x3 x4 (1 over)
    late: 1 breaches
    late: broken by x4 x5 (2 over)
    daily: 4 breaches
    daily: broken for d=Tue g=k by - (3 short)
    daily: broken for d=Mon g=c by x1 x2 (1 short)
    daily: broken for d=Mon g=k by x3 x4 (1 short)
    daily: broken for d=Tue g=c by x5 (2 short)
    9 breaches, 3 of 3 rules broken

    """
  expect_run("list m t", model_text, timetable_text, CommandResult { exit_code: 1, stdout })
}

test "an unmentioned `each` variable repeats a count's breaches, but not a set" with scenarios {
  model_text = """
    {two_teachers}
    rule cap: each w: week, t: teacher: at most 1 l where l.teacher == t;
    rule pair: each w: week: never a, b where clash(a, b);
    """
  timetable_text = """
    L1 A Mon 1 ann c r art
    L2 AB Mon 1 ann c r art
    L3 B Mon 2 bob c r art
    """
  stdout = """
    cap: 2 breaches
    cap: broken for w=A t=ann by L1 L2 (1 over)
    cap: broken for w=B t=ann by L1 L2 (1 over)
    pair: 1 breaches
    pair: broken for w=A by L1 L2
    3 breaches, 2 of 2 rules broken

    """
  expect_run("list m t", model_text, timetable_text, CommandResult { exit_code: 1, stdout })
}

test "a clean draft has no breaches" with scenarios {
  model_text = """
    {three_teachers}
    {busy_rule}
    rule fit: never l where l.class.size > l.room.seats;
    """
  timetable_text = """
    L1 A Mon 1 ann c r art
    L2 B Mon 1 ann c r art
    """
  stdout = """
    busy: ok
    fit: ok
    0 breaches, 0 of 2 rules broken

    """
  expect_run("list m t 1000000", model_text, timetable_text, CommandResult { stdout })
}

test "a rule is cut short only if it has more than MAX breaches" with scenarios {
  model_text = """
    {three_teachers}
    rule used: each t: teacher: at least 3 l where l.teacher == t;
    rule step: each w: week: never a, b where runs(a, w) and runs(b, w) and a.period + 1 == b.period;
    rule fit: never l where l.class.size > l.room.seats;
    """
  timetable_text = """
    y1 A Mon 1 bob k r art
    y2 A Mon 2 ann c r art
    y3 B Mon 3 ann k r art
    y4 AB Mon 4 bob c r art
    """
  stdout = """
    used: more than 2 breaches
    used: broken for t=cat by - (3 short)
    used: broken for t=bob by y1 y4 (1 short)
    step: 2 breaches
    step: broken for w=A by y1 y2
    step: broken for w=B by y4 y3
    fit: 2 breaches
    fit: broken by y1
    fit: broken by y3
    more than 6 breaches, 3 of 3 rules broken

    """
  expect_run("list m t 02", model_text, timetable_text, CommandResult { exit_code: 1, stdout })
}

test "MAX may have any number of leading zeros" with scenarios {
  model_text = "days M; periods 3; rule q: each p: period: at least 1 l where true;"
  stdout = """
    q: more than 1 breaches
    q: broken for p=1 by - (1 short)
    more than 1 breaches, 1 of 1 rules broken

    """
  expect_run("list m t {"0".repeat(40)}1", model_text, "", CommandResult { exit_code: 1, stdout })
}

test "a runaway rule gives its first 100 breaches" with scenarios {
  model_text = """
    {three_teachers}
    rule slip: never a, b, e, f where true;
    rule sum: never a, b, e, f where a.period + b.period + e.period + f.period > 16;
    """

  // Of 800 lessons, these come first.
  first = [31, 60, 61, 94, 109, 121, 132, 162, 169]
  lines = List.filled_by(800, at => {
    time: Text = if first.has(at + 1) { "A Mon 1" } else { "AB Tue {at % 4 + 1}" }
    "n{at + 1} {time} {["ann", "bob", "cat"][at % 3]} c r art\n"
  })

  var sets = List<Text>()
  for f, last in first {
    for e in 0..f {
      for b in 0..e {
        for a in 0..b {
          sets.push("slip: broken by n{first[a]} n{first[b]} n{first[e]} n{last}\n")
        }
      }
    }
  }

  stdout = "slip: more than 100 breaches\n{sets[..100].join("")}sum: ok\n"
    + "more than 100 breaches, 1 of 2 rules broken\n"
  expect_run("list m t", model_text, lines.join(""), CommandResult { exit_code: 1, stdout })
}
