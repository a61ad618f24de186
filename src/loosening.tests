import random { Rng }
import ./drafts { Draft }
import ./worlds { pick }

fn rule_where(condition: Str) -> model.Model {
  Draft.ordinary.model_with("""
    define rises(x: lesson, y: lesson) = x.class == y.class and x < y;
    rule z: each t: teacher: never a, b where {condition};
    """)
}

fn loosened(condition: Str) -> Formula? {
  checked = rule_where(condition)
  without_comparisons(checked.rules[0], checked.defines)?.formula
}

test "the looser rule is the one that has no comparisons of lessons written in it" {
  (written, looser) = each(
    ("(after(a, b) or t == t0) and a < b and a != b", "after(a, b) or t == t0"),
    ("after(a, b) and (a < b or a == b) and not a == b", "after(a, b)"),
    ("after(a, b) and (a < b) == runs(a, A)", "after(a, b)"),
    ("rises(b, a) or not (a >= b or t == t0)", "b.class == a.class or not t == t0"),
    ("not rises(a, b)", "true"),
  )
  expect loosened(written) == rule_where(looser).rules[0].formula
}

test "a rule that compares no lessons has no looser one" {
  expect loosened("after(a, b) and t != t0 and (a == b or clash(a, b))") is none
}

const four_teachers = """
  never a, b, c, d where a.subject == b.subject and b.subject == c.subject and c.subject == d.subject
  and a.teacher != b.teacher and a.teacher != c.teacher and a.teacher != d.teacher
  and b.teacher != c.teacher and b.teacher != d.teacher and c.teacher != d.teacher
  """

test "a rule that reads no times stays quick when its lessons are put in order" {
  drafts.expect_ok("{four_teachers} and {each("a < b and b < c and c < d", "a < b")}")
}

// Compares some of the lessons a to d, and nothing else.
fn comparisons(edit rng: Rng) -> Text {
  parts = List.filled_by(rng.between(1, 4), _ => {
    [x, y, z] = rng.sample(["a", "b", "c", "d"], 3) else panic("three were asked for")
    pick(edit rng, [
      "{x} {pick(edit rng, ["<", "<=", ">", ">="])} {y}",
      "not {x} < {y} and {x} != {z}",
      "({x} < {y} or {x} == {y})",
      "({x} < {y} or {y} < {z})",
      "({x} < {y}) != ({z} < {y})",
      "not in_turn({x}, {y})",
      "(before({x}, {y}) or before({z}, {x}))",
    ])
  })

  parts.join(" and ")
}

test "an unbroken rule stays quick with any comparisons of its lessons, wherever they're added" {
  set_time_limit(120s)
  seed = each(0..16)
  var rng = random.new(seed)
  other = pick(edit rng, ["teacher", "room"])
  (first, second) = (comparisons(edit rng), comparisons(edit rng))
  tied =
    "alike(a, b) and alike(b, c) and alike(c, d) and alike(a, c) and alike(a, d) and alike(b, d)"
  condition = [
    "{first} and {tied}",
    "all(a, b, c, d)",
    "{tied} and {first} or {tied} and a.subject == s0 and {second}",
    "a.subject != s1 and ({tied} and {first} or a.{other} != a.{other})",
  ][seed % 4]
  drafts.expect_ok(
    "never a, b, c, d where {condition}",
    """
      define alike(x: lesson, y: lesson) = x.subject == y.subject and x.{other} != y.{other};
      define before(x: lesson, y: lesson) = x < y;
      define in_turn(x: lesson, y: lesson) = before(x, y) or x > y;
      define all(a: lesson, b: lesson, c: lesson, d: lesson) = {tied} and {first};
      """,
  )
}
