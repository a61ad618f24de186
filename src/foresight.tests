import random
import ./drafts { Draft }
import ./worlds { pick }

// What foresight says of the rule's whole plan, and how many answers it kept on the way.
fn foresee(condition: Str, horizon: Int = 1204) -> (ProofSet?, Int) {
  checked = Draft.ordinary.model_with("rule z: never a, b, c where {condition};")
  lessons = Draft.ordinary.lessons_for(checked)
  context = Context(checked, lessons)
  runner = Runner(Job(checked.rules[0], context, 0))
  steps = runner.plans[0].steps
  var foresight = Foresight(steps, horizon, runner.job.machine.facts)
  var evaluator = runner.job.machine.limited_to(work.unlimited)
  (foresight.earliest(steps, edit evaluator), foresight.known.size)
}

test "foresight finds the earliest set, or that there is none before the horizon" {
  chain = "a.day < b.day and b.day < c.day and a.class != c.class"
  expect foresee(chain).0 == [480, 240, 1]
  expect foresee(chain, horizon: 480).0 is none
}

test "it lets a lesson be chosen twice, and counts it twice" {
  expect foresee("a.period + b.period + c.period > 16").0 == [201, 160]
}

test "lessons with the same sum share an answer" {
  // There is one answer for the whole plan, 6 for a period and 11 for the sum of two.
  expect foresee("a.period + b.period + c.period > 18") == (none, 18)
}

test "it gives up when its table is full, though it has work to spare" {
  // The last step finds no lesson, and needs an answer for each pair of those before it.
  condition = "a.class != b.class and c.period == a.period + b.period + 6 and (a < c or b < c)"
  expect foresee(condition) fails TableFull {}
}

test "a runaway rule gives its first breaches, though it tells two of its lessons apart" {
  set_time_limit(120s)
  rule = """
    never a, b, c, d
    where a.period + b.period + c.period + d.period > 24 and a.teacher != b.teacher
    """
  sets = ["L10_0 L10_1 L10_2 L12_0", "L10_0 L10_1 L10_3 L12_0", "L10_0 L10_2 L10_3 L12_0"]
  lines = sets.map(set => "q: broken by {set}")
  expect Draft.clean.run(rule)[0] == lines[0]
  expect Draft.clean.run(rule, max_shown: 3) == ["q: more than 3 breaches"] + lines
}

test "a runaway rule on times stays quick if any two of its lessons must agree or differ" {
  set_time_limit(120s)
  var rng = random.new(each(0..12))
  times = pick(edit rng, [
    "a.period + b.period + c.period + d.period > {rng.between(22, 27)}",
    "a.day < b.day and b.day < c.day and c.day < d.day",
  ])
  field = pick(edit rng, ["teacher", "class", "room", "subject"])
  pair = rng.sample(["a", "b", "c", "d"], 2).map(lesson => "{lesson}.{field}")
  rule = "never a, b, c, d where {times} and {pair.join(pick(edit rng, [" == ", " != "]))}"
  lines = Draft.clean.run(rule, max_shown: 100)
  expect (rule, lines[0]) == (rule, "q: more than 100 breaches")
  expect (rule, Draft.clean.run(rule)[0]) == (rule, lines[1])
}
