// Each of these rules takes minutes if it's only searched as it is written.
import random { Rng }
import ./checker
import ./drafts { Draft }
import ./plain { World }
import ./timetable
import ./worlds { pick }

const trio = """
  never a, b, c where a.day == b.day and a.day == c.day
  and (a.teacher == b.teacher and clash(a, b) or a.class.size > c.room.seats)
  """

const block = """
  never a, b, c, d where a.day == b.day and a.day == c.day and a.day == d.day
  and b.period == a.period + 1 and c.period == a.period + 2 and d.period == a.period + 3
  and (a.class.size > b.room.seats or a.class.size > c.room.seats or a.class.size > d.room.seats)
  """

test "an `or` is multiplied out when its alternatives can be ruled out sooner" {
  drafts.expect_ok(each(trio, block))
}

test "it is multiplied out on a draft with a late breach too" {
  expect Draft.with_late_fault.run(trio, max_shown: 2)
    == ["q: more than 2 breaches", "q: broken by L56_0 L69_0 X", "q: broken by L56_1 L69_0 X"]
}

test "`x and (y or z)` ends as `x and y or x and z` does, whatever makes that quick" {
  set_time_limit(120s)
  seed = each(0..8)
  var rng = random.new(seed)
  others: List<Text> = if seed % 4 == 0 { ["b", "c"] } else { ["b", "c", "d"] }
  ties = others.map(other => drafts.loose_tie(edit rng, "a", other)).join(" and ")
  faults = rng.sample(others, 2).map(other => drafts.fault(edit rng, "a", other))
  head = "never a, {others.join(", ")} where"
  long = faults.map(fault => "{ties} and {fault}").join(" or ")
  (draft, max_shown): (Draft, Size?) = each((:clean, none), (:with_late_fault, 5))
  expect draft.run("{head} {ties} and ({faults.join(" or ")})", max_shown: max_shown)
    == draft.run("{head} {long}", max_shown: max_shown)
}

test "the one `or` that helps is multiplied out alone, among others that don't" {
  set_time_limit(120s)
  others = List.filled_by(each(3, 12), n => "(b.teacher != t{n} or c.class != d.class)")
  drafts.expect_ok("""
    never a, b, c, d where a.day == b.day and a.day == c.day and a.day == d.day
    and {others.join(" and ")} and (a.period + b.period > 14 or a.period + d.period > 14)
    """)
}

const four_teachers = """
  never a, b, c, d where a.subject == b.subject and b.subject == c.subject and c.subject == d.subject
  and a.teacher != b.teacher and a.teacher != c.teacher and a.teacher != d.teacher
  and b.teacher != c.teacher and b.teacher != d.teacher and c.teacher != d.teacher
  """

test "a rule that reads no times stays quick when its lessons are put in order" {
  drafts.expect_ok("{four_teachers} and {each("a < b and b < c and c < d", "a < b")}")
}

// Compares some of the lessons a to d, and nothing else.
fn comparisons(edit rng: Rng) -> Text {
  parts = List.filled_by(rng.between(1, 4), _ => {
    [x, y, z] = rng.sample(["a", "b", "c", "d"], 3) else panic("three were asked for")
    pick(edit rng, [
      "{x} {pick(edit rng, ["<", "<=", ">", ">="])} {y}",
      "not {x} < {y} and {x} != {z}",
      "({x} < {y} or {x} == {y})",
      "({x} < {y} or {y} < {z})",
      "({x} < {y}) != ({z} < {y})",
      "not in_turn({x}, {y})",
      "(before({x}, {y}) or before({z}, {x}))",
    ])
  })

  parts.join(" and ")
}

test "an unbroken rule stays quick with any comparisons of its lessons, wherever they're added" {
  set_time_limit(120s)
  seed = each(0..16)
  var rng = random.new(seed)
  other = pick(edit rng, ["teacher", "room"])
  (first, second) = (comparisons(edit rng), comparisons(edit rng))
  tied =
    "alike(a, b) and alike(b, c) and alike(c, d) and alike(a, c) and alike(a, d) and alike(b, d)"
  condition = [
    "{first} and {tied}",
    "all(a, b, c, d)",
    "{tied} and {first} or {tied} and a.subject == s0 and {second}",
    "a.subject != s1 and ({tied} and {first} or a.{other} != a.{other})",
  ][seed % 4]
  drafts.expect_ok(
    "never a, b, c, d where {condition}",
    """
      define alike(x: lesson, y: lesson) = x.subject == y.subject and x.{other} != y.{other};
      define before(x: lesson, y: lesson) = x < y;
      define in_turn(x: lesson, y: lesson) = before(x, y) or x > y;
      define all(a: lesson, b: lesson, c: lesson, d: lesson) = {tied} and {first};
      """,
  )
}

const two_subjects = """
  never a, b, c, d where a.day == b.day and b.day == c.day
  and a.teacher == d.teacher and a.subject != d.subject
  """

const apart = "a.period != b.period and b.period != c.period"

test "the lessons that rule most out are chosen first, though their names come last" {
  drafts.expect_ok("{two_subjects} and {each(apart, "(a < b or a == b) and (b < c or b == c)")}")
}

test "they are chosen first on a draft with a late breach too" {
  expect Draft.with_late_fault.run("{two_subjects} and {apart}", max_shown: 2)
    == ["q: more than 2 breaches", "q: broken by L0_0 L0_1 L2_0 X", "q: broken by L0_0 L0_2 L2_0 X"]
}

test "a tied rule ends with the same lines in any order of its names" {
  set_time_limit(120s)
  var rng = random.new(each(0..8))

  // Any tree of ties may join the lessons. The first is the one that rules most out.
  names: List<Text> = ["a", "b", "c", "d"]
  var ties: List<Text> = [drafts.fault(edit rng, "a", "b")]
  for at in 2..4 {
    ties.push(drafts.loose_tie(edit rng, names[rng.below(at)], names[at]))
  }

  rng.shuffle(edit ties)
  (draft, max_shown): (Draft, Size?) = each((:clean, none), (:with_late_fault, 5))
  expected = draft.run("never a, b, c, d where {ties.join(" and ")}", max_shown: max_shown)
  for order in [rng.sample(names, 4), ["d", "c", "b", "a"], ["c", "a", "d", "b"]] {
    rule = "never {order.join(", ")} where {ties.join(" and ")}"
    expect (rule, draft.run(rule, max_shown: max_shown)) == (rule, expected)
  }
}

// A small world seldom outlasts its first turn, so this searches each rival to its end. The rule as
// written is compared with the simple model in report.tests. Returns the rivals that were tried.
fn expect_rivals_agree(world: World, seed: Int) -> List<Rival> {
  checked = checker.check(worlds.model_text(world))
  lessons = timetable.parse(worlds.timetable_text(world), checked.school)
  defines = checked.defines.map(define => machine.compile(define.formula))
  var rng = random.new(seed), tried = List<Rival>()
  for rule in checked.rules {
    race = Race(rule, checked, lessons, defines, pick(edit rng, [Size(0), 3, 1000]))
    expected = race.job.search(race.plans, race.job.machine.limited_to(work.unlimited))
    (_, rivals) = race.rivals(200_000)
    for rival in rivals
        + [Rival { alternatives: race.written, estimate: Estimate { planning: 0, search: 0.0 } }] {
      routes = rival.alternatives.map(_ => rng.sample(rule.lesson_slots(), rule.lesson_variables))
      for form in [
        rival,
        Rival { ..rival, routes },
        Rival { ..rival, routes, has_foresight: true },
      ] {
        expect (seed, race.job.search_as(form, work.unlimited)) == (seed, expected)
      }
    }

    if loosening.without_comparisons(rule, checked.defines) is some(looser) {
      expect expected.is_empty() or find_witness(looser, checked, lessons, defines) is not none
    }

    tried.append(rivals)
  }

  tried
}

test "every rival finds the breaches that the rule as written does, by any route" {
  set_time_limit(120s)
  var rivals = List<Rival>()
  for seed in 0..150 {
    for world in [
      worlds.random_world(seed),
      worlds.long_world(seed),
      worlds.world_of_orders(seed),
    ] {
      rivals.append(expect_rivals_agree(world, seed))
    }
  }

  plain = rivals.filter(rival => not rival.has_foresight)
  expect plain.count(rival => rival.routes.is_empty()) >= 30
  expect plain.count(rival => not rival.routes.is_empty()) >= 30
  expect rivals.size - plain.size >= 30
}

test "a runaway rule gives its first breaches, though it tells two of its lessons apart" {
  set_time_limit(120s)
  rule = """
    never a, b, c, d
    where a.period + b.period + c.period + d.period > 24 and a.teacher != b.teacher
    """
  sets = ["L10_0 L10_1 L10_2 L12_0", "L10_0 L10_1 L10_3 L12_0", "L10_0 L10_2 L10_3 L12_0"]
  lines = sets.map(set => "q: broken by {set}")
  expect Draft.clean.run(rule)[0] == lines[0]
  expect Draft.clean.run(rule, max_shown: 3) == ["q: more than 3 breaches"] + lines
}

test "a runaway rule on times stays quick if any two of its lessons must agree or differ" {
  set_time_limit(120s)
  var rng = random.new(each(0..12))
  times = pick(edit rng, [
    "a.period + b.period + c.period + d.period > {rng.between(22, 27)}",
    "a.day < b.day and b.day < c.day and c.day < d.day",
  ])
  field = pick(edit rng, ["teacher", "class", "room", "subject"])
  pair = rng.sample(["a", "b", "c", "d"], 2).map(lesson => "{lesson}.{field}")
  rule = "never a, b, c, d where {times} and {pair.join(pick(edit rng, [" == ", " != "]))}"
  lines = Draft.clean.run(rule, max_shown: 100)
  expect (rule, lines[0]) == (rule, "q: more than 100 breaches")
  expect (rule, Draft.clean.run(rule)[0]) == (rule, lines[1])
}
