part of search

spec fn is_made_of(found: Candidate, binding: Int, ranks: [Int]) -> Bool {
  found.binding == binding and is_permutation(found.lessons, ranks)
}

// Whether all that has changed since `before` is the lessons of these steps, and more breaches
// found.
spec fn Search.has_tried(self, before: Search, steps: [Step]) -> Bool {
  @machine.is_like(before.machine)
    and @binding == before.binding
    and @chosen == before.chosen
    and agree_outside(steps, numbers(@machine.variables), numbers(before.machine.variables))
    and @found.follows(before.found)
    and @found.is_up_to(@binding)
}

spec fn Search.is_ready(self, rule: Rule) -> Bool {
  @machine.variables.size == rule.slot_count()
    and @machine.has_small_variables()
    and @chosen.is_empty()
    and @found.is_by_set == (rule.quantifier is :never_all)
    and @found.is_up_to(@binding)
}

// The values of the binding that is being tried.
spec fn Search.values(self, rule: Rule) -> [Int] {
  numbers(@machine.variables)[..min(rule.each_variables.size, @machine.variables.size)]
}

// Whether all that has changed since `before` is the rule's lessons, and more breaches found.
spec fn Search.has_searched(self, before: Search, rule: Rule) -> Bool {
  @is_ready(rule)
    and @machine.is_like(before.machine)
    and @binding == before.binding
    and @values(rule) == before.values(rule)
    and @found.follows(before.found)
}

spec fn agree_outside(steps: [Step], a: [Int], b: [Int]) -> Bool {
  a.size == b.size and every slot in 0..a.size {
    a[slot] == b[slot] or any step in steps { step.slot == slot }
  }
}

spec fn picks(steps: [Step], variables: [Int]) -> [Int] {
  steps.map(step => variables.get(step.slot) else 0)
}

// The ways to give `steps` their lessons, from a point in the search. Each is a list of variables.
spec data Ways {
  facts: Facts,
  start: List<Int>,
  chosen: List<Int>,
  steps: List<Step>,
  horizon: Int,
}

spec fn Search.ways(self, steps: [Step], horizon: Int) -> Ways {
  Ways {
    facts: @machine.facts,
    start: numbers(@machine.variables),
    chosen: @chosen,
    steps,
    horizon,
  }
}

spec fn Ways.has(self, variables: [Int]) -> Bool {
  agree_outside(@steps, variables, @start)
    and all_allow(@steps, @facts, variables)
    and are_different(@lessons(variables))
    and every rank in picks(@steps, variables) { rank < @horizon }
}

spec fn Ways.lessons(self, variables: [Int]) -> [Int] { @chosen + picks(@steps, variables) }

spec fn Ways.next_lesson(self, variables: [Int]) -> Int { picks(@steps, variables).first() else 0 }

// What the next step looks its lessons up by.
spec fn Ways.key(self) -> Key {
  Key { numbers: if @steps.first() is some(step) { @facts.terms(step.probe, @start) } else { [] } }
}

// The ways that are left once the next step has the lesson that it has in `start`.
spec fn Ways.after(self, start: [Int]) -> Ways {
  Ways {
    ..self,
    start,
    chosen: @chosen + [@next_lesson(start)],
    steps: @steps[min(1, @steps.size)..],
  }
}

// Whether each breach in `found` was there before, or is one of these ways.
spec fn Ways.have_found(self, found: Shortlist, before: Shortlist, binding: Int) -> Bool {
  every each in found.all() {
    before.all().has(each) or any variables: List<Int> {
      @has(variables) and is_made_of(each, binding, @lessons(variables))
    }
  }
}

// The next step can't see what later steps, or earlier tries, have left in their variables.
proof fn probes_alike(steps: [Step], facts: Facts, a: [Int], b: [Int]) {
  require steps.size > 0, are_in_order(steps), agree_outside(steps, a, b)
  claim facts.terms(steps[0].probe, a) == facts.terms(steps[0].probe, b)
  claim if a.get(steps[0].slot) == b.get(steps[0].slot) {
    facts.is_true(steps[0].check.formula, a) == facts.is_true(steps[0].check.formula, b)
  }

  meaning.terms_ignore_the_rest(facts, steps[0].probe, a, b)
  if a.get(steps[0].slot) == b.get(steps[0].slot) {
    meaning.ignores_the_rest(facts, steps[0].check.formula, a, b)
  }
}

proof fn lookup_misses_no_way(ways: Ways) {
  require ways.steps.size > 0, are_in_order(ways.steps)
  claim every variables: List<Int> {
    if ways.has(variables) {
      ways.steps[0].lessons.has(ways.key(), ways.next_lesson(variables))
    }
  } by {
    probes_alike(ways.steps, ways.facts, variables, ways.start)
  }
}

// The ways that begin with the next lesson in `start` are those that are left once it is accepted.
proof fn one_step_on(ways: Ways, start: [Int]) {
  spec rest = ways.after(start)

  require ways.steps.size > 0,
    are_in_order(ways.steps),
    agree_outside(ways.steps, start, ways.start)
  require ways.steps[0].slot < start.size, ways.next_lesson(start) < ways.horizon
  require ways.steps[0].lessons.has(ways.key(), ways.next_lesson(start))

  claim every variables: List<Int> {
    (ways.has(variables) and ways.next_lesson(variables) == ways.next_lesson(start))
        == (ways.facts.is_true(ways.steps[0].check.formula, start) and rest.has(variables))
      and if rest.has(variables) { rest.lessons(variables) == ways.lessons(variables) }
  } by {
    if agree_outside(ways.steps, variables, start) {
      probes_alike(ways.steps, ways.facts, variables, ways.start)
    }
  }
}

// What the steps' variables held at the start makes no difference.
proof fn starts_alike(ways: Ways, again: Ways) {
  require identical(again, Ways { ..ways, start: again.start })
  require agree_outside(ways.steps, again.start, ways.start)
  claim every variables: List<Int> {
    again.has(variables) == ways.has(variables)
      and again.lessons(variables) == ways.lessons(variables)
  }
}

proof fn keeps_the_binding(plan: Plan, rule: Rule, a: [Int], b: [Int]) {
  require plan.can_be_followed(rule), agree_outside(plan.steps, a, b), a.size == rule.slot_count()
  claim a[..rule.each_variables.size] == b[..rule.each_variables.size]
}

// What is found among the ways that are left is found among all of the ways.
proof fn found_further_on(
  ways: Ways,
  rest: Ways,
  found: Shortlist,
  before: Shortlist,
  first: Shortlist,
  binding: Int,
) {
  require ways.have_found(before, first, binding), rest.have_found(found, before, binding)
  require every variables: List<Int> {
    if rest.has(variables) {
      ways.has(variables) and rest.lessons(variables) == ways.lessons(variables)
    }
  }

  claim ways.have_found(found, first, binding)
}

proof fn only_gets_later(ways: Ways, rank: Int) {
  require ways.steps.size > 0, rank >= 0
  claim every variables: List<Int> {
    if ways.next_lesson(variables) >= rank {
      weight(ways.lessons(variables)) >= weight(ways.chosen) + witness.power_of_two(rank)
    }
  } by {
    if rank < ways.next_lesson(variables) { witness.power_grows(rank, ways.next_lesson(variables)) }
  }
}

spec fn are_worth_trying(ranks: [Rank], inputs: [Input], rule: Rule, facts: Facts) -> Bool {
  witness.is_ascending(ranks)
    and (every rank in ranks { rank < facts.lessons.size })
    and if rule.lesson_variables > 1 {
      lookalikes.are_inputs_of(inputs, rule, facts)
        and lookalikes.are_enough(ranks, rule, facts)
        and lookalikes.are_firsts(ranks, inputs, rule.lesson_variables, facts)
    } else {
      every rank in 0..facts.lessons.size { is_among(rank, ranks) }
    }
}

spec fn any_allows(plans: [Plan], facts: Facts, variables: [Int]) -> Bool {
  any each in plans { each.allows(facts, variables) }
}

// Whether the plans allow just the choices among `ranks` that meet one of the alternatives.
spec fn cover(
  plans: [Plan],
  alternatives: [Alternative],
  ranks: [Rank],
  rule: Rule,
  facts: Facts,
) -> Bool {
  (every each in plans { each.can_be_followed(rule) }) and every variables: List<Int> {
    if variables.size == rule.slot_count() {
      any_allows(plans, facts, variables)
        == (conditions.any_holds(alternatives, facts, variables)
          and every slot in rule.each_variables.size..variables.size {
            is_among(variables[slot], ranks)
          })
    }
  }
}

spec fn fits_rule(variables: [Int], rule: Rule, facts: Facts) -> Bool {
  facts.is_true(rule.formula, variables)
    and every slot in rule.each_variables.size..variables.size {
      0 <= variables[slot] < facts.lessons.size
    }
}

// The plans allow nothing that the rule doesn't, and those of a rule of one variable are exact.
spec fn are_plans_for(plans: [Plan], rule: Rule, facts: Facts) -> Bool {
  (every each in plans { each.can_be_followed(rule) }) and every variables: List<Int> {
    if variables.size == rule.slot_count()
        and (rule.lesson_variables == 1 or any_allows(plans, facts, variables)) {
      any_allows(plans, facts, variables) == fits_rule(variables, rule, facts)
    }
  }
}

spec fn Job.has_plans(self, plans: [Plan]) -> Bool {
  are_plans_for(plans, @rule, @machine.facts)
    and cover(plans, [[@rule.formula]], @ranks, @rule, @machine.facts)
}

// The breaches that one round of the search looks for.
spec data Goal { rule: Rule, plans: List<Plan>, horizon: Int, facts: Facts }

spec fn Goal.has(self, values: [Int], ranks: [Int]) -> Bool {
  @facts.is_breach(@rule, values, ranks)
    and (@rule.quantifier is not :never_all
      or (any_allows(@plans, @facts, values + ranks) and every rank in ranks { rank < @horizon }))
}

// Whether each breach in `found` was there before, or is one of these under this binding.
spec fn Goal.has_found(
  self,
  found: Shortlist,
  before: Shortlist,
  binding: Int,
  values: [Int],
) -> Bool {
  every each in found.all() {
    before.all().has(each)
      or any ranks: List<Int> { @has(values, ranks) and is_made_of(each, binding, ranks) }
  }
}

spec fn allows_set(
  plan: Plan,
  rule: Rule,
  facts: Facts,
  values: [Int],
  ranks: [Int],
  horizon: Int,
) -> Bool {
  ranks.size == rule.lesson_variables
    and plan.allows(facts, values + ranks)
    and are_different(ranks)
    and every rank in ranks { rank < horizon }
}

// Whether each breach that is new since `before` is a set that the plan allows.
spec fn Search.has_found_by(self, before: Search, plan: Plan, rule: Rule, horizon: Int) -> Bool {
  every each in @found.all() {
    before.found.all().has(each) or any ranks: List<Int> {
      allows_set(plan, rule, before.machine.facts, before.values(rule), ranks, horizon)
        and is_made_of(each, @binding, ranks)
    }
  }
}

// Whether just the sets that the plan allows have been offered since `before`.
spec fn Search.has_followed(self, before: Search, plan: Plan, rule: Rule, horizon: Int) -> Bool {
  @has_searched(before, rule)
    and @has_found_by(before, plan, rule, horizon)
    and every ranks: List<Int> {
      if allows_set(plan, rule, before.machine.facts, before.values(rule), ranks, horizon) {
        @found.covers(@binding, ranks)
      }
    }
}

// Each set that a plan allows is one of the ways to follow it, and each way is such a set.
proof fn following_finds_sets(ways: Ways, plan: Plan, rule: Rule, values: [Int]) {
  spec may_start = ways.facts.is_true(plan.precondition.formula, ways.start)

  require plan.can_be_followed(rule), identical(ways.steps, plan.steps), ways.chosen.size == 0
  require values.size == rule.each_variables.size, fit_in_code(ways.start)
  require ways.start.size == rule.slot_count(), ways.start[..values.size] == values

  claim every ranks: List<Int> {
    if allows_set(plan, rule, ways.facts, values, ranks, ways.horizon) {
      may_start and any variables: List<Int> {
        ways.has(variables) and weight(ways.lessons(variables)) == weight(ranks)
      }
    }
  } by {
    ways_are_sets(ways, plan, rule, values, ranks)
  }

  claim every variables: List<Int> {
    if may_start and ways.has(variables) {
      any ranks: List<Int> {
        allows_set(plan, rule, ways.facts, values, ranks, ways.horizon)
          and is_permutation(ways.lessons(variables), ranks)
      }
    }
  } by {
    prove variables == values + variables[values.size..]
    ways_are_sets(ways, plan, rule, values, variables[values.size..])
  }
}

// So whatever was found among those ways is a set that the plan allows.
proof fn ways_found_are_sets(search: Search, before: Search, plan: Plan, rule: Rule, horizon: Int) {
  spec ways = before.ways(plan.steps, horizon)

  require before.is_ready(rule), plan.can_be_followed(rule)
  require if ways.facts.is_true(plan.precondition.formula, ways.start) {
    ways.have_found(search.found, before.found, search.binding)
  } else {
    identical(search.found, before.found)
  }

  claim search.has_found_by(before, plan, rule, horizon)

  following_finds_sets(ways, plan, rule, before.values(rule))
}

// The steps choose the rule's lessons, in another order.
proof fn ways_are_sets(ways: Ways, plan: Plan, rule: Rule, values: [Int], ranks: [Int]) {
  require plan.can_be_followed(rule), identical(ways.steps, plan.steps), ways.chosen.size == 0
  require values.size == rule.each_variables.size, ranks.size == rule.lesson_variables
  require ways.start.size == rule.slot_count(), ways.start[..values.size] == values
  claim is_permutation(ways.lessons(values + ranks), ranks)
  claim allows_set(plan, rule, ways.facts, values, ranks, ways.horizon)
    == (ways.facts.is_true(plan.precondition.formula, ways.start) and ways.has(values + ranks))

  only_lessons_differ(plan, rule, ways.facts, values + ranks, ways.start)
  picks_each_lesson(plan, rule, values, ranks)
}

proof fn only_lessons_differ(plan: Plan, rule: Rule, facts: Facts, a: [Int], b: [Int]) {
  require plan.can_be_followed(rule), a.size == b.size == rule.slot_count()
  require a[..rule.each_variables.size] == b[..rule.each_variables.size]
  claim agree_outside(plan.steps, a, b)
  claim facts.is_true(plan.precondition.formula, a) == facts.is_true(plan.precondition.formula, b)

  meaning.ignores_the_rest(facts, plan.precondition.formula, a, b)
}

proof fn picks_each_lesson(plan: Plan, rule: Rule, values: [Int], ranks: [Int]) {
  require plan.can_be_followed(rule)
  require values.size == rule.each_variables.size, ranks.size == rule.lesson_variables
  claim is_permutation(picks(plan.steps, values + ranks), ranks)

  places = plan.steps.map(step => step.slot - values.size)
  prove every step in plan.steps { slots_of(plan.steps).has(step.slot) }
  witness.same_members(places, range_list(0, ranks.size))
  permutation_map(places, range_list(0, ranks.size), place => ranks.get(place) else 0)
  prove places.map(place => ranks.get(place) else 0) == picks(plan.steps, values + ranks)
  prove range_list(0, ranks.size).map(place => ranks.get(place) else 0) == ranks
}

spec fn is_match(rank: Int, rule: Rule, facts: Facts, values: [Int]) -> Bool {
  0 <= rank < facts.lessons.size and facts.is_true(rule.formula, values + [rank])
}

spec fn are_first_matches(
  matches: [Rank],
  wanted: Int,
  rule: Rule,
  facts: Facts,
  values: [Int],
) -> Bool {
  witness.is_ascending(matches)
    and matches.size <= wanted
    and (every rank in matches { is_match(rank, rule, facts, values) })
    and every rank: Int {
      if is_match(rank, rule, facts, values) and not is_among(rank, matches) {
        matches.size == wanted and every earlier in matches { earlier < rank }
      }
    }
}

spec fn is_allowed(rank: Int, plans: [Plan], facts: Facts, values: [Int]) -> Bool {
  Rank.of(rank) is not none and any_allows(plans, facts, values + [rank])
}

spec fn are_first_allowed(
  matches: [Rank],
  wanted: Int,
  plans: [Plan],
  facts: Facts,
  values: [Int],
) -> Bool {
  witness.is_ascending(matches)
    and matches.size <= wanted
    and (every rank in matches { is_allowed(rank, plans, facts, values) })
    and every rank: Int {
      if is_allowed(rank, plans, facts, values) {
        witness.has_or_ends_before(rank, matches, wanted)
      }
    }
}

// A plan of one step allows the lessons that the step finds and accepts.
proof fn one_step_finds_matches(plan: Plan, rule: Rule, facts: Facts, start: [Int]) {
  spec values = start[..rule.each_variables.size]

  require rule.lesson_variables == 1, start.size == rule.slot_count(), fit_in_code(start)
  require plan.can_be_followed(rule)

  claim plan.steps.size == 1 and plan.steps[0].slot == values.size
  claim every rank: Int {
    is_allowed(rank, [plan], facts, values)
      == (facts.is_true(plan.precondition.formula, start)
        and plan.steps[0].lessons.has(
          Key { numbers: facts.terms(plan.steps[0].probe, start) },
          rank,
        )
        and facts.is_true(plan.steps[0].check.formula, values + [rank]))
  } by {
    only_lessons_differ(plan, rule, facts, values + [rank], start)
    probes_alike(plan.steps, facts, values + [rank], start)
  }
}

proof fn decides_at_most(goal: Goal, values: [Int], matches: [Rank], limit: Int) {
  require goal.rule.quantifier is :at_most(written) and written == limit,
    values.size == goal.rule.each_variables.size
  require are_first_matches(matches, limit + 1, goal.rule, goal.facts, values)
  claim if matches.size > limit { goal.has(values, matches) }
  claim every ranks: List<Int> {
    if goal.has(values, ranks) { matches.size > limit and weight(matches) <= weight(ranks) }
  } by {
    if ranks.first_where(rank => not is_among(rank, matches)) is some(later) {
      witness.horizon_divides(matches, ranks, later)
    } else {
      witness.part_is_no_later(ranks, matches)
    }
  }
}

proof fn decides_at_least(goal: Goal, values: [Int], matches: [Rank], needed: Int) {
  require goal.rule.quantifier is :at_least(least) and least == needed,
    values.size == goal.rule.each_variables.size
  require are_first_matches(matches, needed, goal.rule, goal.facts, values),
    goal.facts.lessons.size <= Size.max_items()
  claim if matches.size < needed { goal.has(values, matches) }
  claim every ranks: List<Int> {
    if goal.has(values, ranks) { matches.size < needed and weight(matches) <= weight(ranks) }
  } by {
    witness.part_is_no_later(matches, ranks)
  }
}

// Whether `found` has only breaches that are looked for.
spec fn Goal.is_real(self, found: Shortlist, bindings: Bindings) -> Bool {
  every each in found.all() {
    any values: List<Int>, ranks: List<Int> {
      bindings.has(values)
        and @has(values, ranks)
        and is_made_of(each, bindings.number(values), ranks)
    }
  }
}

// Whether `found` covers all of the breaches under the first `count` bindings.
spec fn Goal.is_covered(self, found: Shortlist, bindings: Bindings, count: Int) -> Bool {
  every values: List<Int>, ranks: List<Int> {
    if bindings.has(values) and bindings.number(values) < count and @has(values, ranks) {
      found.covers(bindings.number(values), ranks)
    }
  }
}

proof fn one_binding_on(
  goal: Goal,
  all: Bindings,
  found: Shortlist,
  before: Shortlist,
  tried: [Int],
) {
  spec number = all.number(tried)

  require all.has(tried),
    fit_in_code(tried),
    goal.is_real(before, all),
    goal.is_covered(before, all, number)
  require found.follows(before), goal.has_found(found, before, number, tried)
  require every ranks: List<Int> {
    if goal.has(tried, ranks) { found.covers(number, ranks) }
  }

  claim goal.is_real(found, all) and goal.is_covered(found, all, number + 1)

  prove every values: List<Int> {
    if all.has(values) and all.number(values) == number { values == tried }
  } by {
    bindings.none_is_missed(all, values, tried)
  }
}

proof fn is_unbeatable(goal: Goal, all: Bindings, found: Shortlist, next: Candidate, count: Int) {
  require goal.is_covered(found, all, count), found.next == next, next.binding < count
  require every rank in next.lessons { rank < smallest_set(goal.rule) }
  claim goal.is_covered(found, all, all.total())

  witness.weight_below(next.lessons, smallest_set(goal.rule))
  prove every values: List<Int>, ranks: List<Int> {
    if goal.has(values, ranks) { weight(next.lessons) <= weight(ranks) }
  } by {
    witness.least_weight(ranks)
  }
}

proof fn has_all_there_are(
  goal: Goal,
  all: Bindings,
  kept: [Rank],
  in_sight: [Rank],
  found: Shortlist,
  count: Int,
) {
  require goal.rule.quantifier is :never_all, found.is_by_set, found.is_up_to(count)
  require goal.is_covered(found, all, count),
    cover(goal.plans, [[goal.rule.formula]], kept, goal.rule, goal.facts)
  require goal.rule.slot_count() <= Size.max_items()
  require every rank in kept { rank >= goal.horizon or is_among(rank, in_sight) }
  require every ranks: List<Int> {
    if shortlist.are_some_of(ranks, goal.rule.lesson_variables, in_sight) {
      found.has_weight(weight(ranks))
    }
  }

  claim goal.is_covered(found, all, all.total())

  prove every values: List<Int>, ranks: List<Int> {
    if goal.has(values, ranks) { found.has_weight(weight(ranks)) }
  }
}
