// That the search's answers are right is tested in report.tests. Each of these has so many lessons
// or bindings that it only ends in time if the search skips what can't matter.
import random
import ./drafts { Draft }
import ./spellings { Speller }

test "lessons are looked up by the equations that tie them together" {
  expect Draft.uniform.run(
    "never a, b, e, f where next(e, f) and next(a, e) and next(f, b) and clash(a, b)"
  ) == ["q: ok"]
  expect Draft.uniform.run("""
    each t: teacher, u: teacher, d: day, p: period:
    at least 1 l where l.teacher == t and d == l.day and l.period - p == 0
    """)
    == ["q: ok"]
}

test "a define's equations are used when it is given a sum" {
  defines = """
    define ends_in(p: int, x: lesson, y: lesson, z: lesson) =
      next(x, y) and next(y, z) and z.period == p;
    """
  expect Draft.uniform.run("never a, b, e where ends_in(a.period + 1, a, b, e)", defines)
    == ["q: ok"]
}

test "a define's equations are used after a long list of times off" {
  times = List.filled_by(70, n => "l.teacher == t{n % 30} and l.day == d{n % 5} and l.period == 9")
  defines = """
    define off(l: lesson) = {times.join(" or ")};
    define run(x: lesson, y: lesson, z: lesson) = next(x, y) and next(y, z) and x.day != z.day;
    """
  rule = "never a, b, e where not off(a) and not off(b) and not off(e) and run(a, b, e)"
  expect Draft.uniform.run(rule, defines) == ["q: ok"]
}

test "lessons that are also put in order are still looked up" {
  defines = "define before(x: lesson, y: lesson) = x < y;"
  order = each("f < a", "a >= f", "not a <= f", "before(f, a)", "(f < a or b > e)")
  rule = "never a, b, e, f where {order} and next(a, b) and next(b, e) and next(e, f)"
  expect Draft.uniform.run(rule, defines) == ["q: ok"]
}

test "an order doesn't draw the search to the lessons that are tied more loosely" {
  // Looking b up finds nothing, but there are 600 lessons for each of e and f.
  ties = "b.period == a.period + 20 and e.day == a.day and f.day == e.day"
  order = each("a < e and e < f", "a <= e and f >= e", "(a < e or e < a) and (e < f) != (f < e)")
  expect Draft.uniform.run("never a, b, e, f where {ties} and a.teacher != t0 and {order}")
    == ["q: ok"]
}

test "an early breach is found without visiting the later lessons" {
  expect Draft.uniform.run(
    "never a, b, e, f where a.period + b.period + e.period + f.period > 5 and a.teacher != t0"
  ) == ["q: broken by L0 L1 L30 L31"]
}

test "sets that can't beat the best so far are skipped" {
  expect Draft.uniform.run(
    "never a, b, e, f where f.day == d4 and (a.teacher != f.teacher or a.period > 1)"
  ) == ["q: broken by L0 L1 L2 L2400"]
}

test "the bindings after an unbeatable one are skipped" {
  binds = List.filled_by(30, index => "p{index}: period").join(", ")
  sum = List.filled_by(30, index => "p{index}").join(" + ")
  body = each("never l", "at most 0 l")
  expect Draft.uniform.run("each {binds}: {body} where {sum} > 31")[0]
    .ends_with("p28=1 p29=3 by L0")
  expect Draft.uniform.run("each {binds}: at least 1 l where {sum} < 32")[0]
    .ends_with("p28=1 p29=3 by -")
}

test "of lessons that look alike, only the first few are tried" {
  // Comparing with `true` keeps each rule from being taken apart.
  circle = "a.day < b.day and b.day < e.day and e.day < f.day and f.day < a.day"
  expect Draft.uniform.run("never a, b, e, f where ({circle}) == true") == ["q: ok"]
  last_day = "a.day == d4 and b.day == d4 and e.day == d4 and f.day == d4"
  expect Draft.uniform.run("never a, b, e, f where ({last_day}) == true")
    == ["q: broken by L2400 L2401 L2402 L2403"]
}

test "a variable that the rule doesn't mention takes only its first value" {
  binds = List.filled_by(70, index => "w{index}: week").join(", ")
  line = Draft.uniform.run("each t: teacher, {binds}: never l where l.teacher == t and t == t29")[0]
  expect line.starts_with("q: broken for t=t29 w0=A ") and line.ends_with(" w69=A by L29")
}

test "each alternative of a rule is looked up by its own equations" {
  run = "next(a, b) and next(b, e) and next(e, f)"
  expect Draft.uniform.run("never a, b, e, f where {run} and clash(a, f) or {run} and e.day == d4")
    == ["q: broken by L2400 L2430 L2460 L2490"]
}

test "a rule with 65 alternatives is looked up too" {
  alternatives = List.filled_by(65, n => "next(a, b) and next(b, e) and a.period == e.period + {n}")
  expect Draft.uniform.run("never a, b, e where {alternatives.join(" or ")}") == ["q: ok"]
}

// A school may list an alternative for each of its teachers, classes or rooms.
test "a list of alternatives is looked up, at any length that a school would write" {
  set_time_limit(120s)
  var rng = random.new(0)
  for shortest in [2, 30, 100, 400] {
    alternatives = List.filled_by(rng.between(shortest, shortest * 3 / 2), _ => {
      teachers = ["a", "b", "e"].map(lesson => "{lesson}.teacher == t{rng.below(30)}")
      "{teachers.join(" and ")} and clash(a, b) and clash(b, e) and a.period < e.period"
    })

    expect Draft.uniform.run("never a, b, e where {alternatives.join(" or ")}") == ["q: ok"]
  }
}

test "a rule with too many alternatives to plan is still searched" {
  count = max_plans(0) + 1
  alternatives = List.filled_by(count, index => "a.period - b.period == {18 + count - index}")
  expect Draft.uniform.run("never a, b where {alternatives.join(" or ")}")
    == ["q: broken by L0 L570"]
}

test "lessons that are tied only inside an `or` are looked up" {
  expect Draft.ordinary.run("""
    each w: week: never a, b, c, d
      where runs(a, w) and runs(b, w) and runs(c, w) and runs(d, w)
      and (class_run(a, b) and class_run(b, c) and class_run(c, d)
        or room_run(a, b) and room_run(b, c) and room_run(c, d))
    """)
    == ["q: broken for w=B by X1 X2 X3 X4"]
}

test "an `or` may be in a define, spelled with `not`, beside others or inside another" {
  side_by_side =
    "never a, b, c, d where runs(a, A) and not apart(a, b) and not apart(b, c) and not apart(c, d)"
  nested = """
    never a, b, c where runs(a, A)
    and (class_run(a, b) and (class_run(b, c) or room_run(b, c))
      or room_run(a, b) and room_run(b, c))
    """
  expect Draft.ordinary.run(each(side_by_side, nested)) == ["q: ok"]
}

test "a `never` ends as it would if multiplied out by hand, wherever its `or`s are" {
  set_time_limit(120s)
  var broken = 0
  for seed in 0..40 {
    lessons: List<Text> = if seed % 4 == 0 { ["a", "b", "c"] } else { ["a", "b", "c", "d"] }
    var speller = Speller(seed, lessons.map(name => (name, "lesson")) + [("w", "week")])
    condition = speller.ties(lessons, depth: 2)
    head = "each w: week: never {lessons.join(", ")} where"
    lines = Draft.ordinary.run("{head} {condition.text}", speller.defines.join("\n"))
    expect (seed, lines)
      == (seed, Draft.ordinary.run("{head} {condition.alternatives.join(" or ")}"))
    broken += Int(lines != ["q: ok"])
  }

  expect 5 <= broken <= 35
}

// Defines f0(x) so that it takes 2^100 calls.
fn endless_defines() -> Text {
  links = List.filled_by(100, n => "define f{n}(x: int) = f{n + 1}(x + x) or f{n + 1}(x + x + 1);")
  "{links.join("\n")} define f100(x: int) = x < 0;"
}

test "a rule that is quick as written ends, even if it wouldn't when multiplied out" {
  // The second alternative is never reached. Alone, its call would be made for every lesson, or for
  // the four of teacher t80, which the estimate's sample may well lack.
  endless = each("f0(a.period)", "not (a.teacher == t80 and a.period == 4 and f0(1))")
  rule = """
    never a, b where a.day == b.day and a.class.size > b.class.size
    and (a.class == b.class or a.room == b.room and {endless})
    """
  expect Draft.ordinary.run(rule, endless_defines()) == ["q: ok"]
}

test "a rule that is quick as written ends, however many `or`s it has" {
  count = each(3, 10, 40, 1000)
  choices = List.filled_by(count, n => "(a.class == b.class or a.period + {n} == b.period)")
  tied = "never a, b where clash(a, b) and a.teacher == b.teacher and {choices.join(" and ")}"
  expect Draft.ordinary.run(tied) == ["q: ok"]
  expect Draft.ordinary.run("never a, b where {choices.join(" and ")}") == ["q: broken by L0 L40"]
}

test "the alternatives of a rule of one lesson are looked up under each binding" {
  expect Draft.ordinary.run("""
    each t: teacher, k: class, w: week, d: day, p: period:
      at most 2 l where l.teacher == t and now(l, w, d, p) or l.class == k and now(l, w, d, p)
    """)
    == ["q: ok"]
}

test "a rule of one lesson ends, with the same line, wherever its `or`s are" {
  set_time_limit(120s)
  body = each("never l", "at most 2 l", "at least 1 l")
  variables: List<(Text, Text)> = [
    ("l", "lesson"),
    ("t", "teacher"),
    ("k", "class"),
    ("d", "day"),
    ("p", "period"),
  ]
  head = "each t: teacher, k: class, d: day, p: period: {body} where"
  for seed in 0..4 {
    var speller = Speller(seed + 10 * body.size, variables)
    condition = speller.picks(depth: 1 + seed % 2)
    expect (seed, Draft.ordinary.run("{head} {condition.text}", speller.defines.join("\n")))
      == (seed, Draft.ordinary.run("{head} {condition.alternatives.join(" or ")}"))
  }
}

test "a split gets a longer turn only if it should end in it" {
  expect allowance_for_rival(Estimate { planning: 50, search: 400.0 }, as_written: 100) == 450
  expect allowance_for_rival(Estimate { planning: 50, search: 401.0 }, as_written: 100) == 150
}

test "a runaway `never` skips the bindings that can't add to its list" {
  binds = List.filled_by(30, index => "p{index}: period").join(", ")
  sum = List.filled_by(30, index => "p{index}").join(" + ")
  (body, ending) = each(
    ("never a where", "by L99"),
    ("never a, b where", "by L8 L14"),
    ("never a, b, e, f where a.teacher != b.teacher and", "by L3 L4 L6 L8"),
  )
  lines = Draft.uniform.run("each {binds}: {body} {sum} > 31", max_shown: 100)
  expect lines[0] == "q: more than 100 breaches" and lines.size == 101
  expect lines[100].ends_with("p28=1 p29=3 {ending}")
}

test "a runaway rule gives its first breaches without looking for the rest" {
  (rule, last) = each(
    ("never a, b, e, f where true", "L3 L4 L6 L8"),
    ("never a, b, e, f where a.teacher != b.teacher or clash(e, f)", "L3 L4 L6 L8"),
    ("never a, b, e, f where f.day == d4 and a.teacher != f.teacher", "L0 L6 L9 L2400"),
  )
  lines = Draft.uniform.run(rule, max_shown: 100)
  expect lines[0] == "q: more than 100 breaches" and lines[100..] == ["q: broken by {last}"]
}

test "a list is made of look-alike lessons without trying them" {
  // Comparing with `true` keeps each rule from being taken apart.
  circle = "a.day < b.day and b.day < e.day and e.day < f.day and f.day < a.day"
  expect Draft.uniform.run("never a, b, e, f where ({circle}) == true", max_shown: 1_000_000)
    == ["q: ok"]
  last_day = "a.day == d4 and b.day == d4 and e.day == d4 and f.day == d4"
  lines = Draft.uniform.run("never a, b, e, f where ({last_day}) == true", max_shown: 100)
  expect lines[0] == "q: more than 100 breaches"
  expect lines[100..] == ["q: broken by L2403 L2404 L2406 L2408"]
}

test "a variable that the rule doesn't mention gives more breaches, and no more work" {
  binds = List.filled_by(70, index => "w{index}: week").join(", ")
  head = "each {binds}, t: teacher:"
  expect Draft.uniform.run("{head} at least 100 l where l.teacher == t", max_shown: 100)
    == ["q: ok"]
  expect Draft.uniform.run("{head} never l where l.teacher == t and t == t29", max_shown: 100)[0]
    == "q: 100 breaches"
  rule = "{head} at least 1 l where l.teacher == t and t != t3 and t != t7"
  lines = Draft.uniform.run(rule, max_shown: 6)
  expect lines[0] == "q: more than 6 breaches" and lines.size == 7
  expect lines[6].ends_with(" w67=A w68=B w69=A t=t7 by - (1 short)")
}

test "a tied `never` lists all of its breaches in time, wherever its `or`s are" {
  set_time_limit(120s)
  var total = 0
  for seed in 0..20 {
    lessons: List<Text> = if seed % 4 == 0 { ["a", "b", "c"] } else { ["a", "b", "c", "d"] }
    var speller = Speller(seed, lessons.map(name => (name, "lesson")) + [("w", "week")])
    condition = speller.ties(lessons, depth: 2)
    head = "each w: week: never {lessons.join(", ")} where"
    lines = Draft.careless.run("{head} {condition.text}", speller.defines.join("\n"), 1_000_000)
    long = "{head} {condition.alternatives.join(" or ")}"
    expect (seed, lines) == (seed, Draft.careless.run(long, max_shown: 1_000_000))
    total += lines.size
  }

  expect total > 10_000
}

test "an `at most` names each match once, when its alternatives are looked up" {
  rule = """
    each t: teacher, k: class, d: day, p: period:
    at most 4 l where now(l, A, d, p) and (l.teacher == t or l.class == k)
    """
  lines = Draft.careless.run(rule, max_shown: 1_000_000)
  expect lines.size > 100

  // This is searched whole, and looked up by its day and period alone.
  expect lines == Draft.careless.run("{rule} == true", max_shown: 1_000_000)
}

test "a set that can be reached from several earlier ones is listed once" {
  // L0 to L29 all look alike.
  sets = ["L0 L1", "L0 L2", "L1 L2", "L0 L3", "L1 L3", "L2 L3"]
  expect Draft.uniform.run("never a, b where a.day == b.day", max_shown: 6)[1..]
    == sets.map(set => "q: broken by {set}")
}
