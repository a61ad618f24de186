import ./conditions
import ./sampler { with_sampler }

fn estimate_of(rule: Str) -> Estimate {
  with_sampler(rule, work.unlimited, (checked, take sampler) => {
    var estimator = Estimator(sampler)
    estimator.estimate(conditions.conjuncts(checked.rules[0].formula, checked.defines))
  })
}

fn is_about(guess: F64, truth: F64) -> Bool { truth / 1.5 < guess < truth * 1.5 }

test "the sample stands for all of the lessons" {
  guess = estimate_of("never a, b where a.class == b.class")
  expect is_about(F64(guess.planning), F64(2 * 1204 * (work.to_file_lesson + 3)))

  // Each lesson finds the 30 of its class, and an empty check takes 3 units.
  expect is_about(guess.search, F64(1204 * (3 + work.to_look_up + 30 * 3)))
}

test "an equation narrows a search, unless it is inside an `or`" {
  untied = estimate_of("never a, b where a.day < b.day").search
  expect estimate_of("never a, b where a.day < b.day and a.room == b.room").search < untied / 20.0
  expect estimate_of("never a, b where a.class == b.class or a.room == b.room").search > untied
}

test "every binding is searched, unless a condition on the binding rules it out" {
  once = estimate_of("never a, b where true").search
  expect is_about(estimate_of("each t: teacher: never a, b where t == t").search, once * 81.0)

  // The sample can't tell none of the bindings from a few of them.
  expect once < estimate_of("each t: teacher: never a, b where t != t").search < once * 4.0
}

test "a rule of one lesson is quick where matches are common" {
  rare = estimate_of("each p: period: at least 1 l where l.period < p - 6").search
  expect estimate_of("each p: period: at least 1 l where l.period > p - 6").search < rare / 20.0
}
