import random
import ./checker
import ./plain { World }
import ./timetable
import ./worlds { pick }

// A small world seldom outlasts its first turn, so this searches each rival to its end. The rule as
// written is compared with the simple model in report.tests. Returns the rivals that were tried.
fn expect_rivals_agree(world: World, seed: Int) -> List<Rival> {
  checked = checker.check(worlds.model_text(world))
  lessons = timetable.parse(worlds.timetable_text(world), checked.school)
  context = Context(checked, lessons)
  var rng = random.new(seed), tried = List<Rival>()
  for rule in checked.rules {
    runner = Runner(Job(rule, context, pick(edit rng, [Size(0), 3, 1000])))
    expected = runner.job.search(runner.plans, runner.job.machine.limited_to(work.unlimited))
    rivals = runner.lineup(200_000).rivals
    for rival in rivals + [Rival { alternatives: runner.written, planning: 0, search: none }] {
      routes = rival.alternatives.map(_ => rng.sample(rule.lesson_slots(), rule.lesson_variables))
      for form in [
        rival,
        Rival { ..rival, routes },
        Rival { ..rival, routes, has_foresight: true },
      ] {
        expect (seed, runner.job.search_as(form, work.unlimited)) == (seed, expected)
      }
    }

    if loosening.without_comparisons(rule, checked.defines) is some(looser) {
      expect expected.is_empty() or find_witness(looser, context) is not none
    }

    tried.append(rivals)
  }

  tried
}

test "every rival finds the breaches that the rule as written does, by any route" {
  set_time_limit(120s)
  var rivals = List<Rival>()
  for seed in 0..150 {
    for world in [
      worlds.random_world(seed),
      worlds.long_world(seed),
      worlds.world_of_orders(seed),
    ] {
      rivals.append(expect_rivals_agree(world, seed))
    }
  }

  plain = rivals.filter(rival => not rival.has_foresight)
  expect plain.count(rival => rival.routes.is_empty()) >= 30
  expect plain.count(rival => not rival.routes.is_empty()) >= 30
  expect rivals.size - plain.size >= 30
}
