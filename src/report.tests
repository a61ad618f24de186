import random
import ./checker
import ./lexer
import ./plain { World }
import ./timetable
import ./worlds

fn lines_for(world: World) -> List<Text> {
  checked = checker.check(worlds.model_text(world))
  test_rules(checked, timetable.parse(worlds.timetable_text(world), checked.school)).lines
}

test "P5: the report agrees with the simple model" (seed: u32) {
  set_time_limit(120s)
  world = worlds.random_world(seed)
  expect lines_for(world) == world.expected_lines()
}

// Generated seeds lean toward a few values, so this tries many different ones. Returns the rules'
// lines, once it has checked that both verdicts are common.
fn agreed_lines(world_count: Int, make_world: fn(Int) -> World) -> List<Text> {
  var verdicts = List<Text>()
  for seed in 0..world_count {
    world = make_world(seed)
    lines = lines_for(world)
    expect (seed, lines) == (seed, world.expected_lines())
    verdicts.extend(lines[..world.rules.size])
  }

  broken = verdicts.count(line => line.contains(": broken"))
  expect verdicts.size / 4 < broken < verdicts.size * 3 / 4
  verdicts
}

test "P5: it agrees on a run of worlds, in which both verdicts are common" {
  set_time_limit(120s)
  _ = agreed_lines(1500, worlds.random_world)
}

test "P5: it agrees on long timetables, where a breach may come late" {
  set_time_limit(120s)
  var late_breaches = 0
  for seed in 0..400 {
    world = worlds.long_world(seed)
    checked = checker.check(worlds.model_text(world))
    lessons = timetable.parse(worlds.timetable_text(world), checked.school)
    lines = test_rules(checked, lessons).lines
    expect (seed, lines) == (seed, world.expected_lines())
    for at, rule in checked.rules {
      is_late = lessons[8..].any(lesson => lines[at].ends_with(" {lesson.id}"))
      if rule.lesson_variables > 1 and is_late { late_breaches += 1 }
    }
  }

  expect late_breaches >= 60
}

test "P5: it agrees on rules of many `each` variables" {
  set_time_limit(120s)
  _ = agreed_lines(400, worlds.world_of_many_bindings)
}

test "P6: reordering the lines never changes which rules are broken" (seed: u32, order: u32) {
  var world = worlds.random_world(seed), rng = random.new(order)
  before = lines_for(world).map(line => line.ends_with(": ok"))
  rng.shuffle(edit world.lessons)
  expect lines_for(world).map(line => line.ends_with(": ok")) == before
}

// Models that are only just wrong are the ones that a gap in the checks would let through. So this
// puts each of a model's tokens in turn in one place of its rules and defines.
test "P7: a model that is accepted can be tested" (seed: u32, place: u16) {
  set_time_limit(120s)
  world = worlds.random_world(seed)
  text = worlds.model_text(world)
  var tokens = List<lexer.Token>(), token = lexer.token_from(text, 0)
  while token.kind is not :end {
    tokens.push(token)
    token = lexer.token_from(text, token.at + token.text.size)
  }

  replaced = tokens[random.new(i128(seed) + place).below(tokens.size)]
  for word in Set.of(tokens.map(each => each.text)) {
    source = concat([text[..replaced.at], " ", word, " ", text[replaced.at + replaced.text.size..]])
    checked = checker.check(source) catch _ { continue }
    lessons = timetable.parse(worlds.timetable_text(world), checked.school) catch _ { [] }
    expect test_rules(checked, lessons).lines.size == checked.rules.size + 1
  }
}
