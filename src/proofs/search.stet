part of search

spec fn is_no_worse(best: Candidate?, before: Candidate?) -> Bool {
  if before is some(earlier) { is_no_later(best, earlier.binding, earlier.lessons) } else { true }
}

spec fn is_made_of(best: Candidate?, binding: Int, ranks: [Int]) -> Bool {
  best is some(found) and found.binding == binding and is_permutation(found.lessons, ranks)
}

// Whether all that has changed since `before` is the lessons of these steps, and a better best.
spec fn Search.has_tried(self, before: Search, steps: [Step]) -> Bool {
  @machine.is_like(before.machine)
    and @binding == before.binding
    and @chosen == before.chosen
    and agree_outside(steps, numbers(@machine.variables), numbers(before.machine.variables))
    and is_no_worse(@best, before.best)
    and if @best is some(best) { best.binding <= @binding } else { true }
}

spec fn Search.is_ready(self, rule: Rule) -> Bool {
  @machine.variables.size == rule.slot_count()
    and @machine.has_small_variables()
    and @chosen.is_empty()
    and if @best is some(best) { best.binding <= @binding } else { true }
}

// The values of the binding that is being tried.
spec fn Search.values(self, rule: Rule) -> [Int] {
  numbers(@machine.variables)[..min(rule.each_variables.size, @machine.variables.size)]
}

// Whether all that has changed since `before` is the rule's lessons, and a better best.
spec fn Search.has_searched(self, before: Search, rule: Rule) -> Bool {
  @is_ready(rule)
    and @machine.is_like(before.machine)
    and @binding == before.binding
    and @values(rule) == before.values(rule)
    and is_no_worse(@best, before.best)
}

spec fn agree_outside(steps: [Step], a: [Int], b: [Int]) -> Bool {
  a.size == b.size and every slot in 0..a.size {
    a[slot] == b[slot] or any step in steps { step.slot == slot }
  }
}

spec fn picks(steps: [Step], variables: [Int]) -> [Int] {
  steps.map(step => variables.get(step.slot) else 0)
}

// The ways to give `steps` their lessons, from a point in the search. Each is a list of variables.
spec data Ways {
  facts: Facts,
  start: List<Int>,
  chosen: List<Int>,
  steps: List<Step>,
  horizon: Int,
}

spec fn Ways.has(self, variables: [Int]) -> Bool {
  agree_outside(@steps, variables, @start)
    and all_allow(@steps, @facts, variables)
    and are_different(@lessons(variables))
    and every rank in picks(@steps, variables) { rank < @horizon }
}

spec fn Ways.lessons(self, variables: [Int]) -> [Int] { @chosen + picks(@steps, variables) }

spec fn Ways.next_lesson(self, variables: [Int]) -> Int { picks(@steps, variables).first() else 0 }

// The ways that are left once the next step has the lesson that it has in `start`.
spec fn Ways.after(self, start: [Int]) -> Ways {
  Ways {
    ..self,
    start,
    chosen: @chosen + [@next_lesson(start)],
    steps: @steps[min(1, @steps.size)..],
  }
}

// Whether `best` is what it was before, or is one of these ways.
spec fn Ways.have_found(self, best: Candidate?, before: Candidate?, binding: Int) -> Bool {
  best == before or any variables: List<Int> {
    @has(variables) and is_made_of(best, binding, @lessons(variables))
  }
}

// The next step can't see what later steps, or earlier tries, have left in their variables.
proof fn probes_alike(steps: [Step], facts: Facts, a: [Int], b: [Int]) {
  require steps.size > 0, are_in_order(steps), agree_outside(steps, a, b)
  claim facts.terms(steps[0].probe, a) == facts.terms(steps[0].probe, b)
  claim if a.get(steps[0].slot) == b.get(steps[0].slot) {
    facts.is_true(steps[0].check.formula, a) == facts.is_true(steps[0].check.formula, b)
  }

  meaning.terms_ignore_the_rest(facts, steps[0].probe, a, b)
  if a.get(steps[0].slot) == b.get(steps[0].slot) {
    meaning.ignores_the_rest(facts, steps[0].check.formula, a, b)
  }
}

proof fn one_step_on(ways: Ways, start: [Int], variables: [Int]) {
  require ways.steps.size > 0,
    are_in_order(ways.steps),
    agree_outside(ways.steps, start, ways.start)
  require ways.steps[0].slot < start.size, ways.next_lesson(start) < ways.horizon
  require ways.steps[0].lessons.has(
    Key { numbers: ways.facts.terms(ways.steps[0].probe, ways.start) },
    ways.next_lesson(start),
  )
  claim (ways.has(variables) and ways.next_lesson(variables) == ways.next_lesson(start))
    == (ways.facts.is_true(ways.steps[0].check.formula, start) and ways.after(start).has(variables))
  claim if ways.after(start).has(variables) {
    ways.after(start).lessons(variables) == ways.lessons(variables)
  }

  prove picks(ways.steps, variables)
    == [ways.next_lesson(variables)] + picks(ways.steps[1..], variables)

  if agree_outside(ways.steps, variables, start) {
    probes_alike(ways.steps, ways.facts, variables, start)
    probes_alike(ways.steps, ways.facts, variables, ways.start)
  }
}

proof fn only_gets_later(ways: Ways, variables: [Int], rank: Int) {
  require ways.steps.size > 0, 0 <= rank <= ways.next_lesson(variables)
  claim weight(ways.lessons(variables)) >= weight(ways.chosen) + witness.power_of_two(rank)

  if rank < ways.next_lesson(variables) { witness.power_grows(rank, ways.next_lesson(variables)) }
  prove weight(ways.lessons(variables))
    == weight(ways.chosen) + weight(picks(ways.steps, variables))
}
