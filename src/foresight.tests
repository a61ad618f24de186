import ./drafts { Draft }

// What foresight says of the rule's whole plan, and how many answers it kept on the way.
fn foresee(condition: Str, horizon: Int = 1204) -> (ProofSet?, Int) {
  checked = Draft.ordinary.model_with("rule z: never a, b, c where {condition};")
  lessons = Draft.ordinary.lessons_for(checked)
  race = Race(
    checked.rules[0],
    checked,
    lessons,
    checked.defines.map(define => machine.compile(define.formula)),
    0,
  )
  steps = race.plans[0].steps
  var foresight = Foresight(steps, horizon, race.job.machine.facts)
  var evaluator = race.job.machine.limited_to(work.unlimited)
  (foresight.earliest(steps, edit evaluator), foresight.known.size)
}

test "foresight finds the earliest set, or that there is none before the horizon" {
  chain = "a.day < b.day and b.day < c.day and a.class != c.class"
  expect foresee(chain).0 == [480, 240, 1]
  expect foresee(chain, horizon: 480).0 is none
}

test "it lets a lesson be chosen twice, and counts it twice" {
  expect foresee("a.period + b.period + c.period > 16").0 == [201, 160]
}

test "lessons with the same sum share an answer" {
  // There is one answer for the whole plan, 6 for a period and 11 for the sum of two.
  expect foresee("a.period + b.period + c.period > 18") == (none, 18)
}
