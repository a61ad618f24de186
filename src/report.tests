import random
import ./checker
import ./conditions
import ./estimate { Estimator }
import ./lexer
import ./plain { World }
import ./sampler { Sampler }
import ./splitting
import ./timetable
import ./work
import ./worlds

fn lines_for(world: World) -> List<Text> {
  checked = checker.check(worlds.model_text(world))
  test_rules(checked, timetable.parse(worlds.timetable_text(world), checked.school)).lines
}

test "P5: the report agrees with the simple model" (seed: u32) {
  set_time_limit(120s)
  world = worlds.random_world(seed)
  expect lines_for(world) == world.expected_lines()
}

// Generated seeds lean toward a few values, so this tries many different ones. It also expects both
// verdicts to be common, and returns how many rules were `is_wanted`, so that a test can tell that
// its worlds still reach what they were made for.
fn expect_agreement(
  world_count: Int,
  make_world: fn(Int) -> World,
  is_wanted: fn(Trial) -> Bool,
) -> Int {
  var rules = 0, broken = 0, wanted = 0
  for seed in 0..world_count {
    world = make_world(seed)
    checked = checker.check(worlds.model_text(world))
    lessons = timetable.parse(worlds.timetable_text(world), checked.school)
    lines = test_rules(checked, lessons).lines
    expect (seed, lines) == (seed, world.expected_lines())
    expect_same_lists(seed, world, checked, lessons)
    for at, rule in checked.rules {
      rules += 1
      broken += Int(lines[at].contains(": broken"))
      wanted += Int(is_wanted(Trial { rule, model: checked, lessons, line: lines[at] }))
    }
  }

  expect rules / 4 < broken < rules * 3 / 4
  wanted
}

// Tries `list` with a MAX that is small, one that is about a rule's count, and the largest.
fn expect_same_lists(seed: Int, world: World, checked: Model, lessons: [Lesson]) {
  all = world.all_breaches()
  count = all[seed % all.size].size
  for max_shown in Set.of([1 + seed % 5, max(count - seed % 2, 1), 1_000_000]) {
    expect (seed, max_shown, list_breaches(checked, lessons, max_shown).lines)
      == (seed, max_shown, world.expected_list(all, max_shown))
  }
}

data Trial { rule: read Rule, model: read Model, lessons: [Lesson], line: Str }

test "P5: it agrees on a run of worlds, in which both verdicts are common" {
  set_time_limit(120s)
  _ = expect_agreement(1500, worlds.random_world, _ => true)
}

test "P5: it agrees on long timetables, where a breach may come late" {
  set_time_limit(120s)
  late_breaches = expect_agreement(400, worlds.long_world, trial => {
    trial.rule.lesson_variables > 1
      and trial.lessons[8..].any(lesson => trial.line.ends_with(" {lesson.id}"))
  })

  expect late_breaches >= 60
}

test "P5: it agrees on rules of many `each` variables" {
  set_time_limit(120s)
  _ = expect_agreement(400, worlds.world_of_many_bindings, _ => true)
}

test "P5: it agrees on rules with too many alternatives to plan, and on those just short of it" {
  set_time_limit(120s)
  too_wide = expect_agreement(
    200,
    seed => worlds.wide_world(seed, search.max_plans(0)),
    trial => {
      conditions.alternatives(trial.rule.formula, trial.model.defines).size
        > search.max_plans(trial.lessons.size)
    },
  )

  expect 50 < too_wide < 150
}

test "P5: it agrees on rules that are multiplied out" {
  set_time_limit(120s)
  multiplied = expect_agreement(100, worlds.world_of_choices, is_worth_multiplying_out)
  expect multiplied >= 40
}

fn is_worth_multiplying_out(trial: Trial) -> Bool {
  context = Context(trial.model, trial.lessons)
  ranks = context.all_ranks()
  var estimator = Estimator(Sampler(trial.rule, context, ranks, work.unlimited))
  written = conditions.conjuncts(trial.rule.formula, trial.model.defines)
  split = splitting.multiply_out([written], 1000, trial.model.defines, edit estimator) catch _ {
    panic("the estimator has no limit")
  }

  split is not none
}

test "P5: it agrees on defines that are too large to copy into a rule" {
  set_time_limit(120s)
  too_large = expect_agreement(200, worlds.bulky_world, trial => {
    conditions.conjuncts(trial.rule.formula, trial.model.defines)
      .any(part => part is :call(_, arguments) and arguments.all(term => term.size == 1))
  })

  expect too_large >= 100
}

test "P5: it agrees on integers that are too large for an Int" {
  set_time_limit(120s)
  _ = expect_agreement(300, worlds.world_of_large_numbers, _ => true)
}

test "P5: it agrees on rules that put lessons in order" {
  set_time_limit(120s)
  _ = expect_agreement(400, worlds.world_of_orders, _ => true)
}

test "P6: reordering the lines never changes which rules are broken" (seed: u32, order: u32) {
  var world = if each(true, false) {
    worlds.random_world(seed)
  } else {
    worlds.world_of_orders(seed)
  }

  var rng = random.new(order)
  before = lines_for(world).map(line => line.ends_with(": ok"))
  rng.shuffle(edit world.lessons)
  expect lines_for(world).map(line => line.ends_with(": ok")) == before
}

// Models that are only just wrong are the ones that a gap in the checks would let through. So this
// puts each of a model's tokens in turn in one place of its rules and defines.
test "P7: a model that is accepted can be tested" (seed: u32, place: u16) {
  set_time_limit(120s)
  world = worlds.random_world(seed)
  text = worlds.model_text(world)
  var tokens = List<lexer.Token>(), token = lexer.token_from(text, 0)
  while token.kind is not :end {
    tokens.push(token)
    token = lexer.token_from(text, token.at + token.text.size)
  }

  replaced = tokens[random.new(i128(seed) + place).below(tokens.size)]
  for word in Set.of(tokens.map(each => each.text)) {
    source = concat([text[..replaced.at], " ", word, " ", text[replaced.at + replaced.text.size..]])
    checked = checker.check(source) catch _ { continue }
    lessons = timetable.parse(worlds.timetable_text(world), checked.school) catch _ { [] }
    expect test_rules(checked, lessons).lines.size == checked.rules.size + 1
  }
}
