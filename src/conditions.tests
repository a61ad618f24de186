import ./checker
import ./model { Model }

fn model_with(expression: Str) -> Model {
  checker.check("""
    days Mon; periods 4;
    define near(x: lesson, p: int) = x.period >= p and x.period <= p + 1;
    define apart(x: lesson, y: lesson) = x.day != y.day or not near(y, x.period);
    rule r: never a, b where {expression};
    """)
}

fn expect_conjuncts(expression: Str, parts: [Str]) {
  whole = model_with(expression)
  expect conjuncts(whole.rules[0].formula, whole.defines)
    == parts.map(part => model_with(part).rules[0].formula)
}

test "a formula is split through `and`, `not` and calls" {
  expect_conjuncts("true and (a == b and not (false or runs(a, A)))", [
    "true",
    "a == b",
    "not false",
    "not runs(a, A)",
  ])
  expect_conjuncts("not apart(b, a)", [
    "b.day == a.day",
    "a.period >= b.period",
    "a.period <= b.period + 1",
  ])
}

test "a choice, or a call that is given a sum, stays whole" {
  expression = each("a == b or true", "not (a == b and true)", "near(a, b.period + 1)")
  expect_conjuncts(expression, [expression])
}
