// Rules with `or`s end in time, and with the same lines, however they are written. Which forms they
// are multiplied out to is tested in splitting.tests.
import random
import ./drafts { Draft }
import ./search { max_plans }
import ./spellings { Speller }

const trio = """
  never a, b, c where a.day == b.day and a.day == c.day
  and (a.teacher == b.teacher and clash(a, b) or a.class.size > c.room.seats)
  """

const block = """
  never a, b, c, d where a.day == b.day and a.day == c.day and a.day == d.day
  and b.period == a.period + 1 and c.period == a.period + 2 and d.period == a.period + 3
  and (a.class.size > b.room.seats or a.class.size > c.room.seats or a.class.size > d.room.seats)
  """

// Defines f0(x) so that it takes 2^100 calls.
fn endless_defines() -> Text {
  links = List.filled_by(100, n => "define f{n}(x: int) = f{n + 1}(x + x) or f{n + 1}(x + x + 1);")
  "{links.join("\n")} define f100(x: int) = x < 0;"
}

// Alternatives that are written out

test "each alternative of a rule is looked up by its own equations" {
  run = "next(a, b) and next(b, e) and next(e, f)"
  expect Draft.uniform.run("never a, b, e, f where {run} and clash(a, f) or {run} and e.day == d4")
    == ["q: broken by L2400 L2430 L2460 L2490"]
}

test "a rule with 65 alternatives is looked up too" {
  alternatives = List.filled_by(65, n => "next(a, b) and next(b, e) and a.period == e.period + {n}")
  expect Draft.uniform.run("never a, b, e where {alternatives.join(" or ")}") == ["q: ok"]
}

// A school may list an alternative for each of its teachers, classes or rooms.
test "a list of alternatives is looked up, at any length that a school would write" {
  set_time_limit(120s)
  var rng = random.new(0)
  for shortest in [2, 30, 100, 400] {
    alternatives = List.filled_by(rng.between(shortest, shortest * 3 / 2), _ => {
      teachers = ["a", "b", "e"].map(lesson => "{lesson}.teacher == t{rng.below(30)}")
      "{teachers.join(" and ")} and clash(a, b) and clash(b, e) and a.period < e.period"
    })

    expect Draft.uniform.run("never a, b, e where {alternatives.join(" or ")}") == ["q: ok"]
  }
}

test "a rule with too many alternatives to plan is still searched" {
  count = max_plans(0) + 1
  alternatives = List.filled_by(count, index => "a.period - b.period == {18 + count - index}")
  expect Draft.uniform.run("never a, b where {alternatives.join(" or ")}")
    == ["q: broken by L0 L570"]
}

test "the alternatives of a rule of one lesson are looked up under each binding" {
  expect Draft.ordinary.run("""
    each t: teacher, k: class, w: week, d: day, p: period:
      at most 2 l where l.teacher == t and now(l, w, d, p) or l.class == k and now(l, w, d, p)
    """)
    == ["q: ok"]
}

// `or`s that hide ties

test "lessons that are tied only inside an `or` are looked up" {
  expect Draft.ordinary.run("""
    each w: week: never a, b, c, d
      where runs(a, w) and runs(b, w) and runs(c, w) and runs(d, w)
      and (class_run(a, b) and class_run(b, c) and class_run(c, d)
        or room_run(a, b) and room_run(b, c) and room_run(c, d))
    """)
    == ["q: broken for w=B by X1 X2 X3 X4"]
}

test "an `or` may be in a define, spelled with `not`, beside others or inside another" {
  side_by_side =
    "never a, b, c, d where runs(a, A) and not apart(a, b) and not apart(b, c) and not apart(c, d)"
  nested = """
    never a, b, c where runs(a, A)
    and (class_run(a, b) and (class_run(b, c) or room_run(b, c))
      or room_run(a, b) and room_run(b, c))
    """
  expect Draft.ordinary.run(each(side_by_side, nested)) == ["q: ok"]
}

test "a `never` ends as it would if multiplied out by hand, wherever its `or`s are" {
  set_time_limit(120s)
  var broken = 0
  for seed in 0..40 {
    lessons: List<Text> = if seed % 4 == 0 { ["a", "b", "c"] } else { ["a", "b", "c", "d"] }
    var speller = Speller(seed, lessons.map(name => (name, "lesson")) + [("w", "week")])
    condition = speller.ties(lessons, depth: 2)
    head = "each w: week: never {lessons.join(", ")} where"
    lines = Draft.ordinary.run("{head} {condition.text}", speller.defines.join("\n"))
    expect (seed, lines)
      == (seed, Draft.ordinary.run("{head} {condition.alternatives.join(" or ")}"))
    broken += Int(lines != ["q: ok"])
  }

  expect 5 <= broken <= 35
}

test "a tied `never` lists all of its breaches in time, wherever its `or`s are" {
  set_time_limit(120s)
  var total = 0
  for seed in 0..20 {
    lessons: List<Text> = if seed % 4 == 0 { ["a", "b", "c"] } else { ["a", "b", "c", "d"] }
    var speller = Speller(seed, lessons.map(name => (name, "lesson")) + [("w", "week")])
    condition = speller.ties(lessons, depth: 2)
    head = "each w: week: never {lessons.join(", ")} where"
    lines = Draft.careless.run("{head} {condition.text}", speller.defines.join("\n"), 1_000_000)
    long = "{head} {condition.alternatives.join(" or ")}"
    expect (seed, lines) == (seed, Draft.careless.run(long, max_shown: 1_000_000))
    total += lines.size
  }

  expect total > 10_000
}

test "a rule of one lesson ends, with the same line, wherever its `or`s are" {
  set_time_limit(120s)
  body = each("never l", "at most 2 l", "at least 1 l")
  variables: List<(Text, Text)> = [
    ("l", "lesson"),
    ("t", "teacher"),
    ("k", "class"),
    ("d", "day"),
    ("p", "period"),
  ]
  head = "each t: teacher, k: class, d: day, p: period: {body} where"
  for seed in 0..4 {
    var speller = Speller(seed + 10 * body.size, variables)
    condition = speller.picks(depth: 1 + seed % 2)
    expect (seed, Draft.ordinary.run("{head} {condition.text}", speller.defines.join("\n")))
      == (seed, Draft.ordinary.run("{head} {condition.alternatives.join(" or ")}"))
  }
}

test "an `at most` names each match once, when its alternatives are looked up" {
  rule = """
    each t: teacher, k: class, d: day, p: period:
    at most 4 l where now(l, A, d, p) and (l.teacher == t or l.class == k)
    """
  lines = Draft.careless.run(rule, max_shown: 1_000_000)
  expect lines.size > 100

  // This is searched whole, and looked up by its day and period alone.
  expect lines == Draft.careless.run("{rule} == true", max_shown: 1_000_000)
}

// `or`s whose alternatives can be ruled out sooner alone

test "an `or` is multiplied out when its alternatives can be ruled out sooner" {
  drafts.expect_ok(each(trio, block))
}

test "it is multiplied out on a draft with a late breach too" {
  expect Draft.with_late_fault.run(trio, max_shown: 2)
    == ["q: more than 2 breaches", "q: broken by L56_0 L69_0 X", "q: broken by L56_1 L69_0 X"]
}

test "`x and (y or z)` ends as `x and y or x and z` does, whatever makes that quick" {
  set_time_limit(120s)
  seed = each(0..8)
  var rng = random.new(seed)
  others: List<Text> = if seed % 4 == 0 { ["b", "c"] } else { ["b", "c", "d"] }
  ties = others.map(other => drafts.loose_tie(edit rng, "a", other)).join(" and ")
  faults = rng.sample(others, 2).map(other => drafts.fault(edit rng, "a", other))
  head = "never a, {others.join(", ")} where"
  long = faults.map(fault => "{ties} and {fault}").join(" or ")
  (draft, max_shown): (Draft, Size?) = each((:clean, none), (:with_late_fault, 5))
  expect draft.run("{head} {ties} and ({faults.join(" or ")})", max_shown: max_shown)
    == draft.run("{head} {long}", max_shown: max_shown)
}

test "the one `or` that helps is multiplied out alone, among others that don't" {
  set_time_limit(120s)
  others = List.filled_by(each(3, 12), n => "(b.teacher != t{n} or c.class != d.class)")
  drafts.expect_ok("""
    never a, b, c, d where a.day == b.day and a.day == c.day and a.day == d.day
    and {others.join(" and ")} and (a.period + b.period > 14 or a.period + d.period > 14)
    """)
}

// `or`s that are best left as they are

test "a rule that is quick as written ends, even if it wouldn't when multiplied out" {
  // The second alternative is never reached. Alone, its call would be made for every lesson, or for
  // the four of teacher t80, which the estimate's sample may well lack.
  endless = each("f0(a.period)", "not (a.teacher == t80 and a.period == 4 and f0(1))")
  rule = """
    never a, b where a.day == b.day and a.class.size > b.class.size
    and (a.class == b.class or a.room == b.room and {endless})
    """
  expect Draft.ordinary.run(rule, endless_defines()) == ["q: ok"]
}

test "a rule that is quick as written ends, however many `or`s it has" {
  count = each(3, 10, 40, 1000)
  choices = List.filled_by(count, n => "(a.class == b.class or a.period + {n} == b.period)")
  tied = "never a, b where clash(a, b) and a.teacher == b.teacher and {choices.join(" and ")}"
  expect Draft.ordinary.run(tied) == ["q: ok"]
  expect Draft.ordinary.run("never a, b where {choices.join(" and ")}") == ["q: broken by L0 L40"]
}
