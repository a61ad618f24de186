import ./drafts { Draft }
import ./sampler { with_sampler }

// What the rule is multiplied out to, or none if it's left as it is.
fn split_of(rule: Str, max_alternatives: Int = 1000) -> List<Alternative>? {
  with_sampler(rule, work.unlimited, (checked, take sampler) => {
    var estimator = Estimator(sampler)
    written = conditions.conjuncts(checked.rules[0].formula, checked.defines)
    multiply_out([written], max_alternatives, checked.defines, edit estimator)?.alternatives
  })
}

fn split_size(rule: Str, max_alternatives: Int = 1000) -> Int? {
  split_of(rule, max_alternatives)?.size
}

const side_by_side =
  "never a, b, c, d where not apart(a, b) and not apart(b, c) and not apart(c, d)"

test "an `or` that hides equations is multiplied out" {
  expect split_size("never a, b where a.day < b.day and (a.class == b.class or a.room == b.room)")
    == 2
  expect split_size(side_by_side) == 8
}

test "an `or` is multiplied out for the sake of one inside it" {
  expect split_size("""
    never a, b where a.period < b.period and not apart(a, b) or a.day <= b.day and not apart(b, a)
    """)
    == 4
}

test "an `or` is left whole if splitting it wouldn't narrow the search" {
  expect split_size(
    "never a, b where " + each(
      "a.day < b.day or a.period < b.period",
      "a.class == b.class and (a.class == b.class or a.teacher == b.teacher)",
      "clash(a, b) and a.teacher == b.teacher and (a.class == b.class or a.room == b.room)",
    )
  ) is none
}

test "the `or` that helps is found among many that don't" {
  others = List.filled_by(70, n => "not (a.teacher == t{n} and b.period == 3)").join(" and ")
  expect split_size("never a, b where {others} and not apart(a, b)") == 2
}

test "there are never more alternatives than are allowed" {
  max_alternatives = each(1..=8)
  expect (split_size(side_by_side, max_alternatives) else 1) <= max_alternatives
}

test "the alternatives keep their written order" {
  rule = "never a, b where a.day < b.day and (a.class == b.class or a.room == b.room)"
  by_hand = Draft.ordinary.model_with("""
    rule first: never a, b where a.day < b.day and a.class == b.class;
    rule second: never a, b where a.day < b.day and a.room == b.room;
    """)
  expect split_of(rule) == by_hand.rules.map(each => conditions.conjuncts(each.formula, []))
}

fn long_size(condition: Str, max_alternatives: Int = 1000) -> Int? {
  checked = Draft.ordinary.model_with("rule z: never a, b, c where {condition};")
  written = conditions.conjuncts(checked.rules[0].formula, checked.defines)
  var meter = Meter(work.unlimited)
  long_form([written], max_alternatives, checked.defines, edit meter)?.size
}

test "the long form splits each `or` that has an equation, or a part with fewer variables" {
  expect long_size("a < b and (a.day < b.day or a.day < c.day)") == 2
  expect long_size("not apart(a, b) and (a < c or b < c and (a < b or c.period > 1))") == 6
  expect long_size("not apart(a, b) and not apart(b, c)", max_alternatives: 3) is none
  expect long_size("(a.day < b.day or a < b) and (a.day == d0 or a.period == 1)") is none
}

test "a short form splits one `or`, and those with an equation come first" {
  checked = Draft.ordinary.model_with("""
    rule z: never a, b, c where (a < b or a < c or b < c) and (a < b or b < a) and not apart(a, b);
    """)
  written = conditions.conjuncts(checked.rules[0].formula, checked.defines)
  var meter = Meter(work.unlimited)
  sizes = List.filled_by(3, nth => short_form([written], nth, 9, checked.defines, edit meter)?.size)
  expect sizes == [2, 3, none]
  expect short_form([written], 1, 2, checked.defines, edit meter) is none
}
