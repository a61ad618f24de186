// Finds a rule's first breaches, of which the very first is its witness (R12, R13, R16, R17).
//
// This file has the search itself, which follows plans. job.stet makes those, and turns.stet
// decides which are followed and for how long.
part job, turns, rivals, foresight, proofs/search, proofs/foresight, proofs/listing

import ./bindings { Bindings }
import ./breaches { Breach, Scope, Skipped }
import ./conditions { Alternative, stand_for }
import ./context { Context }
import ./estimate { Estimator }
import ./exact { Value, numbers }
import ./lookalikes
import ./loosening
import ./lookup { Key }
import ./machine { Machine }
import ./meaning { Facts, comes_before, fit_in_code, is_at, is_binding, is_reached }
import ./model { Define, Input, Rule, Slot, Term }
import ./plan { Plan, Route, Step, Survey, all_allow, are_in_order, slots_of }
import ./sampler { Sampler }
import ./shortlist { Shortlist }
import ./splitting { Split }
import ./witness { Candidate, ProofSet, Rank, are_different, is_among, weight }
import ./work { Meter }

// Returns none if the rule isn't broken.
pub fn find_witness(rule: Rule, context: Context) -> Breach? {
  spec facts = context.facts()
  proved require context.can_test(rule)
  claim if result is some(found) { facts.is_witness(rule, found.binding, found.lessons) }

  // The harm: a rule that is broken never passes as ok.
  claim if result is none { not facts.is_broken(rule) }

  find_breaches(rule, context, 0).first()
}

// Returns the first `max_shown` breaches, and one more if there is one. That one lacks its
// `surplus`.
pub fn find_breaches(rule: Rule, context: Context, max_shown: Size) -> List<Breach> {
  spec facts = context.facts()
  proved require context.can_test(rule)
  claim is_list(result, max_shown, rule, facts)

  // The harm: a rule that is broken never passes as ok, and the list begins with its witness.
  claim result.is_empty() == not facts.is_broken(rule)
  claim if result.first() is some(found) { facts.is_witness(rule, found.binding, found.lessons) }

  race(rule, context, max_shown)
}

// Whether these are the breaches that `find_breaches` promises.
spec fn is_answer(first: [Breach], max_shown: Int, rule: Rule, facts: Facts) -> Bool {
  is_list(first, max_shown, rule, facts)
    and (first.size > 0) == facts.is_broken(rule)
    and (first.size == 0 or facts.is_witness(rule, first[0].binding, first[0].lessons))
}

spec fn is_list(first: [Breach], max_shown: Int, rule: Rule, facts: Facts) -> Bool {
  facts.are_first_breaches(rule, first, max_shown + 1) and every at, each in first {
    if rule.quantifier is :at_most(_) and at < max_shown {
      facts.has_surplus(rule, each)
    } else {
      each.surplus.is_empty()
    }
  }
}

// `binding` is the number of the binding that is being tried, and `chosen` has the lessons of the
// steps that are under way. `foresight` is none in a search that goes without.
type Search {
  machine: Machine,
  found: Shortlist,
  foresight: Foresight?,
  binding: Int = 0,
  chosen: List<Rank> = [],
}

// Gives the first `max_shown` breaches of an `at most` the rest of their matches. Only those that
// are shown are worth the time and the memory.
fn Search.add_surplus(
  edit self,
  edit first: [Breach],
  max_shown: Size,
  rule: Rule,
  all: Bindings,
  plans: [Plan],
) {
  spec facts = old @machine.facts
  proved require @is_ready(rule), rule.lesson_variables == 1, are_plans_for(plans, rule, facts)
  proved require all.skip_for(facts.school, rule)
  proved require every each in first { each.binding.size == rule.each_variables.size }
  claim if succeeds { have_surplus(first, old first, max_shown, rule, facts) }

  var known = Map<List<Int>, List<Rank>>()
  for at in 0..min(first.size, max_shown) {
    invariant have_surplus(first, old first, at, rule, facts)
    invariant every values, matches in known { are_all_matches(matches, rule, facts, values) }

    values = all.first_alike(first[at].binding)
    if not known.has(values) {
      @machine.set_first(values)
      all_matches = @first_matches(plans, rule, @machine.lessons.size + 1)
      proof no_match_is_left(all_matches, rule, facts, values)
      known[values] = all_matches
    }

    matches = known.get(values) else panic("they were just found")
    proof same_matches(matches, rule, facts, values, first[at].binding)
    first[at].surplus = later_than(first[at].lessons, matches)
  }
}

fn later_than(lessons: ProofSet, ranks: [Rank]) -> List<Rank> {
  proved require witness.is_ascending(ranks)
  claim witness.is_ascending(result) and every rank: Int {
    is_among(rank, result) == (is_among(rank, ranks) and every named in lessons { named < rank })
  }

  last = lessons.first() else return copy ranks
  ranks.filter(rank => rank > last)
}

// Tries the bindings in order. Once the very first lessons are a proof set, and no proof set can
// have fewer, no later binding can win. Nor can one add to a `never` that has every set of the
// `kept` lessons so far. That takes long to see, so it's checked ever more rarely.
fn Search.try_bindings(
  edit self,
  rule: Rule,
  bindings: Bindings,
  kept: [Rank],
  plans: [Plan],
  horizon: Int,
) {
  spec goal = Goal { rule, plans, horizon, facts: old @machine.facts }
  proved require @is_ready(rule), @found.all().size == 0, are_plans_for(plans, rule, goal.facts)
  proved require bindings.are_for(goal.facts.school, rule), witness.is_ascending(kept)
  proved require cover(plans, [[rule.formula]], kept, rule, goal.facts)
  claim if succeeds {
    @is_ready(rule) and @machine.is_like(old @machine) and @found.follows(old @found)
  }

  claim if succeeds {
    goal.is_real(@found, bindings) and goal.is_covered(@found, bindings, bindings.total())
  }

  @binding = 0
  while bindings.values(@binding) is some(values) {
    // All that is found is real, and the bindings so far have nothing to add.
    invariant goal.is_real(@found, bindings) and goal.is_covered(@found, bindings, @binding)

    if @found.is_by_set and @binding.is_power_of_two() {
      in_sight = kept[..kept.partition_point(rank => rank < horizon)]
      if @found.has_every_set(rule.lesson_variables, in_sight) {
        proof has_all_there_are(goal, bindings, kept, in_sight, @found, @binding)
        return
      }
    }

    spec before = @found
    @machine.set_first(values)
    @try_binding(rule, plans, horizon)
    proof one_binding_on(goal, bindings, @found, before, values)
    if @found.next is some(next) and next.lessons.all(rank => rank < smallest_set(rule)) {
      proof is_unbeatable(goal, bindings, @found, next, @binding + 1)
      return
    }

    @binding += 1
  }
}

fn smallest_set(rule: Rule) -> Int {
  match rule.quantifier {
    :never_all => rule.lesson_variables
    :at_most(limit) => limit + 1
    :at_least(_) => 0
  }
}

fn Search.try_binding(edit self, rule: Rule, plans: [Plan], horizon: Int) {
  spec goal = Goal { rule, plans, horizon, facts: old @machine.facts }
  spec values = (old self).values(rule)
  proved require @is_ready(rule),
    are_plans_for(plans, rule, goal.facts),
    @found.is_open_to(@binding)
  claim if succeeds {
    @has_searched(old self, rule) and goal.has_found(@found, old @found, @binding, values)
  }

  claim every ranks: List<Int> {
    if succeeds and goal.has(values, ranks) { @found.covers(@binding, ranks) }
  }

  match rule.quantifier {
    :never_all => for at, each in plans {
      invariant @has_searched(old self, rule)
        and goal.has_found(@found, old @found, @binding, values)
      invariant every ranks: List<Int> {
        if goal.has(values, ranks) and any_allows(plans[..at], goal.facts, values + ranks) {
          @found.covers(@binding, ranks)
        }
      }

      @follow(each, rule, horizon)

      // What one plan allows is a breach. Said apart, this needs no long search.
      prove every ranks: List<Int> {
        if allows_set(each, rule, goal.facts, values, ranks, horizon) { goal.has(values, ranks) }
      }
    }
    :at_most(limit) => {
      matches = @first_matches(plans, rule, limit + 1)
      proof decides_at_most(goal, values, matches, limit)
      if witness.at_most(limit, matches) is some(too_many) { @offer(too_many) }
    }
    :at_least(needed) => {
      matches = @first_matches(plans, rule, needed)
      proof decides_at_least(goal, values, matches, needed)
      if witness.at_least(needed, matches) is some(too_few) { @offer(too_few) }
    }
  }
}

// Offers the sets before `horizon` that one plan of a `never` allows.
fn Search.follow(edit self, plan: Plan, rule: Rule, horizon: Int) {
  spec values = (old self).values(rule)
  proved require @is_ready(rule), plan.can_be_followed(rule), @found.is_by_set
  claim if succeeds { @has_followed(old self, plan, rule, horizon) }

  spec ways = @ways(plan.steps, horizon)
  proof following_finds_sets(ways, plan, rule, values)
  if @machine.holds(plan.precondition) {
    @look_ahead(plan.steps, horizon)
    spec (again, before) = (@ways(plan.steps, horizon), @found)
    proof starts_alike(ways, again)
    @assign(plan.steps, horizon)
    proof found_further_on(ways, again, @found, before, old @found, @binding)
    prove @has_tried(old self, plan.steps)
    proof keeps_the_binding(plan, rule, numbers(@machine.variables), ways.start)
  }

  // Taken apart, the claim needs no long search.
  prove @has_searched(old self, rule)
  proof ways_found_are_sets(self, old self, plan, rule, horizon)
}

// Keeps this proof set of the current binding, if it is among the first so far.
fn Search.offer(edit self, ranks: [Rank]) {
  proved require @found.is_open_to(@binding)
  claim identical(self, Search { ..old self, found: @found }) and @found.follows(old @found)
  claim @found.covers(@binding, ranks)
  claim every each in @found.all() {
    (old @found).all().has(each) or is_made_of(each, @binding, ranks)
  }

  @found.offer(Candidate { binding: @binding, lessons: witness.proof_set(ranks) })
}

// Gives the step's variable this lesson, and says whether the conditions so far allow it.
fn Search.accepts(edit self, step: Step, rank: Rank) -> Bool {
  @machine.set(step.slot, rank)
  @machine.holds(step.check)
}

// The first `wanted` lessons that match a rule of one variable, or all of them if there are fewer.
fn Search.first_matches(edit self, plans: [Plan], rule: Rule, wanted: Size) -> List<Rank> {
  spec facts = old @machine.facts
  spec values = (old self).values(rule)
  proved require @is_ready(rule), rule.lesson_variables == 1, are_plans_for(plans, rule, facts)
  claim if succeeds {
    @has_searched(old self, rule) and identical(@found, old @found)
  }

  claim if succeeds { are_first_matches(result, wanted, rule, facts, values) }

  var matches = List<Rank>()
  for at, each in plans {
    invariant @has_searched(old self, rule) and identical(@found, old @found)
    invariant are_first_allowed(matches, wanted, plans[..at], facts, values)

    allowed = @first_allowed(each, rule, wanted)
    matches = if at == 0 { allowed } else { witness.first_of_both(matches, allowed, wanted) }
  }

  matches
}

// The same, for the lessons that one plan allows.
fn Search.first_allowed(edit self, plan: Plan, rule: Rule, wanted: Size) -> List<Rank> {
  spec facts = old @machine.facts
  spec values = (old self).values(rule)
  proved require @is_ready(rule), rule.lesson_variables == 1, plan.can_be_followed(rule)
  claim if succeeds {
    @has_searched(old self, rule) and identical(@found, old @found)
  }

  claim if succeeds { are_first_allowed(result, wanted, [plan], facts, values) }

  step = plan.steps[0]
  @machine.spend(work.to_look_up)
  candidates = step.lessons.get(@machine.values(step.probe))
  proof one_step_finds_matches(plan, rule, facts, numbers(@machine.variables))
  var matches = List<Rank>()
  if not @machine.holds(plan.precondition) { return matches }
  for at, rank in candidates {
    invariant every each: Int {
      is_among(each, matches)
        == (is_among(each, candidates[..at]) and is_allowed(each, [plan], facts, values))
    }

    if matches.size == wanted { break }
    is_accepted = @accepts(step, rank)
    prove numbers(@machine.variables) == values + [rank]
    if is_accepted { matches.push(rank) }
  }

  matches
}

// Tries the ways to give the remaining steps lessons before `horizon` that differ from each other
// and from those chosen.
fn Search.assign(edit self, steps: [Step], horizon: Int) {
  spec ways = (old self).ways(steps, horizon)
  proved require are_in_order(steps), are_different(@chosen), @machine.has_small_variables()
  proved require @found.is_by_set, @found.is_up_to(@binding)
  proved require @can_foresee(steps, horizon)
  claim has_same_outlook(@foresight, old @foresight)
  claim if succeeds {
    @has_tried(old self, steps) and ways.have_found(@found, old @found, @binding)
  }

  claim every variables: List<Int> {
    if succeeds and ways.has(variables) { @found.covers(@binding, ways.lessons(variables)) }
  }

  step = steps.first() else return @offer(@chosen)
  @machine.spend(work.to_look_up)
  candidates = step.lessons.get(@machine.values(step.probe))
  proof lookup_misses_no_way(ways)
  if not @could_finish(steps, horizon) { return }
  for at, rank in candidates {
    invariant @has_tried(old self, steps) and ways.have_found(@found, old @found, @binding)
    invariant every variables: List<Int> {
      if ways.has(variables) and is_among(ways.next_lesson(variables), candidates[..at]) {
        @found.covers(@binding, ways.lessons(variables))
      }
    }

    if @chosen.has(rank) { continue }
    if rank >= horizon or not @could_win_with(rank) {
      proof only_gets_later(ways, rank)
      break
    }

    is_accepted = @accepts(step, rank)
    proof one_step_on(ways, numbers(@machine.variables))
    if not is_accepted { continue }
    @chosen.push(rank)
    spec (rest, before) = (@ways(steps[1..], horizon), @found)
    @assign(steps[1..], horizon)
    proof found_further_on(ways, rest, @found, before, old @found, @binding)
    _ = @chosen.pop()
  }
}

// Adding a lesson to a set only makes it later, and so does using a later lesson in place of
// `rank`. A tie can't win either, since `next` is from this binding or an earlier one.
fn Search.could_win_with(self, rank: Rank) -> Bool {
  claim result
    or (@found.next is some(next)
      and weight(next.lessons) <= weight(@chosen) + witness.power_of_two(rank))

  next = @found.next else return true
  witness.is_earlier(witness.proof_set(@chosen + [rank]), next.lessons)
}
