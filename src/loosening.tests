import ./drafts { Draft }

fn rule_where(condition: Str) -> model.Model {
  Draft.ordinary.model_with("""
    define rises(x: lesson, y: lesson) = x.class == y.class and x < y;
    rule z: each t: teacher: never a, b where {condition};
    """)
}

fn loosened(condition: Str) -> Formula? {
  checked = rule_where(condition)
  without_comparisons(checked.rules[0], checked.defines)?.formula
}

test "the looser rule is the one that has no comparisons of lessons written in it" {
  (written, looser) = each(
    ("(after(a, b) or t == t0) and a < b and a != b", "after(a, b) or t == t0"),
    ("after(a, b) and (a < b or a == b) and not a == b", "after(a, b)"),
    ("after(a, b) and (a < b) == runs(a, A)", "after(a, b)"),
    ("rises(b, a) or not (a >= b or t == t0)", "b.class == a.class or not t == t0"),
    ("not rises(a, b)", "true"),
  )
  expect loosened(written) == rule_where(looser).rules[0].formula
}

test "a rule that compares no lessons has no looser one" {
  expect loosened("after(a, b) and t != t0 and (a == b or clash(a, b))") is none
}
