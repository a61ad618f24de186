import random { Rng }
import ./checker
import ./model { Model }
import ./worlds { pick }

fn model_with(expression: Str) -> Model {
  checker.check("""
    days Mon; periods 4;
    define near(x: lesson, p: int) = x.period >= p and x.period <= p + 1;
    define apart(x: lesson, y: lesson) = x.day != y.day or not near(y, x.period);
    rule r: never a, b where {expression};
    """)
}

fn expect_conjuncts(expression: Str, parts: [Str]) {
  whole = model_with(expression)
  expect conjuncts(whole.rules[0].formula, whole.defines)
    == parts.map(part => model_with(part).rules[0].formula)
}

test "a formula is split through `and`, `not` and calls" {
  expect_conjuncts("true and (a == b and not (false or runs(a, A)))", [
    "true",
    "a == b",
    "not false",
    "not runs(a, A)",
  ])
  expect_conjuncts("not apart(b, a)", [
    "b.day == a.day",
    "a.period >= b.period",
    "a.period <= b.period + 1",
  ])
}

test "a sum takes the place of its parameter" {
  expect_conjuncts("near(a, b.period - 2)", [
    "a.period >= b.period - 2",
    "a.period <= b.period - 2 + 1",
  ])
}

test "a choice stays whole" {
  expression = each("a == b or true", "not (a == b and true)")
  expect_conjuncts(expression, [expression])
}

// An expression in X, Y and N, with its calls, and with each call written out by hand.
data Wording { with_calls: Text, written_out: Text }

fn as_is(expression: Str) -> Wording { Wording { with_calls: expression, written_out: expression } }

fn random_call(edit rng: Rng, defines: [Wording]) -> Wording {
  define = rng.below(defines.size)
  (x, y) = if rng.chance(0.5) { ("X", "Y") } else { ("Y", "X") }
  n = pick(edit rng, ["N", "2", "N + 1", "3 - N", "X.period - 1", "N - Y.room.seats"])
  body = defines[define].written_out.replace("X", "@").replace("Y", y).replace("@", x)
  Wording { with_calls: "f{define}({x}, {y}, {n})", written_out: "({body.replace("N", "({n})")})" }
}

fn random_condition(edit rng: Rng) -> Wording {
  if rng.chance(0.1) {
    list = List.filled_by(rng.between(1, 300), at => "X.period == {at} and Y.room.seats == N")
    return as_is("not ({list.join(" or ")})")
  }

  as_is(pick(edit rng, [
    "X.day == Y.day",
    "clash(X, Y)",
    "X.period + N == Y.period",
    "not (X.period - N != Y.period or X.period > N)",
    "(runs(X, A) or Y.period == N)",
  ]))
}

fn random_wording(edit rng: Rng, defines: [Wording]) -> Wording {
  var parts = List.filled_by(rng.between(1, 3), _ => random_condition(edit rng))
  for _ in 0..min(defines.size, rng.between(1, 2)) { parts.push(random_call(edit rng, defines)) }
  rng.shuffle(edit parts)
  Wording {
    with_calls: parts.map(part => part.with_calls).join(" and "),
    written_out: parts.map(part => part.written_out).join(" and "),
  }
}

// A plan is made from the conjuncts alone, so this shows that defines don't slow a search.
test "a rule that uses defines has the conditions that it would have if written out" {
  set_time_limit(120s)
  for seed in 0..100 {
    var rng = random.new(seed), defines = List<Wording>(), text = "days Mon; periods 4;\n"
    for at in 0..rng.between(1, 3) {
      defines.push(random_wording(edit rng, defines))
      text.add("define f{at}(X: lesson, Y: lesson, N: int) = {defines[at].with_calls};\n")
    }

    rule = random_wording(edit rng, defines)
    text.add("rule with_calls: each N: period: never X, Y where {rule.with_calls};\n")
    text.add("rule written_out: each N: period: never X, Y where {rule.written_out};\n")
    checked = checker.check(text)
    found = checked.rules.map(each => conjuncts(each.formula, checked.defines))
    expect (seed, found[0] == found[1]) == (seed, true)
  }
}
