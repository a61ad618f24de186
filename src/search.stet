// Finds a rule's witness (R12, R13).
part proofs/search

import ./bindings { Bindings }
import ./conditions
import ./exact { numbers }
import ./lesson { Lesson }
import ./lookalikes
import ./lookup { Key }
import ./machine { Machine, Routine }
import ./meaning { Facts }
import ./model { Define, Formula, Model, Rule, defines_hide_ranks, signatures_of }
import ./plan { Plan, Step, all_allow, are_in_order, slots_of }
import ./witness { Candidate, Rank, are_different, is_among, is_no_later, weight }

// Each plan keeps its own lists of lessons, so a rule with more alternatives is searched whole.
pub const max_plans = 64

// `binding` is the number of the binding that is being tried, and `chosen` has the lessons of the
// steps that are under way.
type Search { machine: Machine, binding: Int = 0, chosen: List<Rank> = [], best: Candidate? = none }

// Returns none if the rule isn't broken. `defines` has the routines of the model's defines.
pub fn find_witness(
  rule: Rule,
  bindings: Bindings,
  model: Model,
  lessons: [Lesson],
  defines: [Routine],
) -> Candidate? {
  proved require machine.can_run(defines, model.defines)
  proved require defines_hide_ranks(model.defines), rule.hides_ranks(signatures_of(model.defines))

  var search = Search { machine: Machine(model, lessons, defines, rule.slot_count()) }
  ranks = search.lessons_to_try(rule, model.defines)
  plans = search.plan(rule, model.defines, ranks)

  // A set that lies wholly before some rank is earlier than any that doesn't. So this looks only
  // before a horizon, which it doubles, and an early breach is found without visiting later
  // lessons.
  var horizon = if rule.lesson_variables == 1 { lessons.size } else { rule.lesson_variables }
  loop {
    invariant search.is_ready(rule) and search.best is none

    search.try_bindings(rule, bindings, plans, horizon)
    if search.best is not none or horizon >= lessons.size { return search.best }
    horizon *= 2
  }
}

fn Search.lessons_to_try(self, rule: Rule, defines: [Define]) -> List<Rank> {
  proved require identical(@machine.facts.defines, defines)
  proved require defines_hide_ranks(defines), rule.hides_ranks(signatures_of(defines))
  claim witness.is_ascending(result)

  if rule.lesson_variables > 1 { return lookalikes.first_of_each(rule, defines, @machine) }
  List.filled_by(@machine.lessons.size, rank => Rank(rank))
}

// The proof sets of `never … where x or y` are those of x and those of y, so each gets its own
// plan. A rule of one variable has one plan.
fn Search.plan(edit self, rule: Rule, defines: [Define], ranks: [Rank]) -> List<Plan> {
  proved require @is_ready(rule), witness.is_ascending(ranks)
  claim @machine.is_like(old @machine) and identical(self, Search { ..old self, machine: @machine })
  claim every each in result { each.can_be_followed(rule) }

  var plans = List<Plan>()
  for alternative in alternatives_to_plan(rule, defines) {
    plans.push(Plan(conditions.conjuncts(alternative, defines), rule, ranks, edit @machine))
  }

  plans
}

fn alternatives_to_plan(rule: Rule, defines: [Define]) -> List<Formula> {
  if rule.lesson_variables == 1 { return [rule.formula] }
  alternatives = conditions.alternatives(rule.formula, defines)
  if alternatives.size > max_plans { [rule.formula] } else { alternatives }
}

// Tries the bindings in order. Once the very first lessons are a proof set, and no proof set can
// have fewer, no later binding can win.
fn Search.try_bindings(edit self, rule: Rule, bindings: Bindings, plans: [Plan], horizon: Int) {
  proved require @is_ready(rule), @best is none, every each in plans { each.can_be_followed(rule) }
  claim @is_ready(rule) and @machine.is_like(old @machine)

  @binding = 0
  while bindings.values(@binding) is some(values) {
    invariant @is_ready(rule) and @machine.is_like(old @machine) and @binding >= 0

    @machine.set_first(values)
    @try_binding(rule, plans, horizon)
    if @best is some(best) and best.lessons.all(rank => rank < smallest_set(rule)) { return }
    @binding += 1
  }
}

fn smallest_set(rule: Rule) -> Int {
  match rule.quantifier {
    :never_all => rule.lesson_variables
    :at_most(limit) => limit + 1
    :at_least(_) => 0
  }
}

fn Search.try_binding(edit self, rule: Rule, plans: [Plan], horizon: Int) {
  proved require @is_ready(rule), every each in plans { each.can_be_followed(rule) }
  claim @has_searched(old self, rule)

  match rule.quantifier {
    :never_all => for each in plans {
      invariant @has_searched(old self, rule)

      if @machine.holds(each.precondition) { @assign(each.steps, horizon) }
    }
    :at_most(limit) => {
      matches = @first_matches(plans[0], limit + 1)
      if witness.at_most(limit, matches) is some(too_many) { @offer(too_many) }
    }
    :at_least(needed) => {
      matches = @first_matches(plans[0], needed)
      if witness.at_least(needed, matches) is some(too_few) { @offer(too_few) }
    }
  }
}

// Keeps this proof set of the current binding, if it beats the best so far.
fn Search.offer(edit self, ranks: [Rank]) {
  claim identical(self, Search { ..old self, best: @best }) and is_no_worse(@best, old @best)
  claim is_no_later(@best, @binding, ranks)
  claim @best == old @best or is_made_of(@best, @binding, ranks)

  found = Candidate { binding: @binding, lessons: witness.proof_set(ranks) }
  @best = if @best is some(best) { witness.choose([best, found]) } else { found }
}

// Gives the step's variable this lesson, and says whether the conditions so far allow it.
fn Search.accepts(edit self, step: Step, rank: Rank) -> Bool {
  @machine.set(step.slot, rank)
  @machine.holds(step.check)
}

// The first `wanted` lessons that a plan of one step accepts, or all of them if there are fewer.
fn Search.first_matches(edit self, plan: Plan, wanted: Size) -> List<Rank> {
  require plan.steps.size == 1
  claim identical(self, Search { ..old self, machine: @machine }) and @machine.is_like(old @machine)
  claim agree_outside(plan.steps, numbers(@machine.variables), numbers(old @machine.variables))

  var matches = List<Rank>()
  if not @machine.holds(plan.precondition) { return matches }
  step = plan.steps[0]
  for rank in step.lessons.get(@machine.values(step.probe)) {
    if matches.size == wanted { break }
    if @accepts(step, rank) { matches.push(rank) }
  }

  matches
}

// Tries the ways to give the remaining steps lessons before `horizon` that differ from each other
// and from those chosen.
fn Search.assign(edit self, steps: [Step], horizon: Int) {
  spec ways = Ways {
    facts: old @machine.facts,
    start: numbers(old @machine.variables),
    chosen: old @chosen,
    steps,
    horizon,
  }

  proved require are_in_order(steps), are_different(@chosen), @machine.has_small_variables()
  proved require if @best is some(best) { best.binding <= @binding }
  claim @has_tried(old self, steps) and ways.have_found(@best, old @best, @binding)
  claim every variables: List<Int> {
    if ways.has(variables) { is_no_later(@best, @binding, ways.lessons(variables)) }
  }

  step = steps.first() else {
    prove ways.has(ways.start)
    return @offer(@chosen)
  }

  candidates = step.lessons.get(@machine.values(step.probe))
  prove every variables: List<Int> {
    if ways.has(variables) { is_among(ways.next_lesson(variables), candidates) }
  } by {
    probes_alike(steps, ways.facts, variables, ways.start)
  }

  for at, rank in candidates {
    invariant @has_tried(old self, steps) and ways.have_found(@best, old @best, @binding)
    invariant every variables: List<Int> {
      if ways.has(variables) and is_among(ways.next_lesson(variables), candidates[..at]) {
        is_no_later(@best, @binding, ways.lessons(variables))
      }
    }

    if @chosen.has(rank) { continue }
    if rank >= horizon or not @could_win_with(rank) {
      prove every variables: List<Int> {
        if ways.has(variables) and ways.next_lesson(variables) >= rank {
          weight(ways.lessons(variables)) >= weight(ways.chosen) + witness.power_of_two(rank)
        }
      } by {
        only_gets_later(ways, variables, rank)
      }

      break
    }

    is_accepted = @accepts(step, rank)
    spec rest = ways.after(numbers(@machine.variables))
    prove every variables: List<Int> {
      (ways.has(variables) and ways.next_lesson(variables) == rank)
          == (is_accepted and rest.has(variables))
        and if rest.has(variables) { rest.lessons(variables) == ways.lessons(variables) }
    } by {
      one_step_on(ways, rest.start, variables)
    }

    if not is_accepted { continue }
    @chosen.push(rank)
    @assign(steps[1..], horizon)
    _ = @chosen.pop()
  }
}

// Adding a lesson to a set only makes it later, and so does using a later lesson in place of
// `rank`. A tie can't win either, since the best so far is from this binding or an earlier one.
fn Search.could_win_with(self, rank: Rank) -> Bool {
  claim result
    or (@best is some(best)
      and weight(best.lessons) <= weight(@chosen) + witness.power_of_two(rank))

  best = @best else return true
  witness.is_earlier(witness.proof_set(@chosen + [rank]), best.lessons)
}
