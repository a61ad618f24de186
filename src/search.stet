// Finds a rule's witness (R12, R13).
import ./bindings { Bindings }
import ./conditions
import ./lesson { Lesson }
import ./lookalikes
import ./machine { Machine, Routine }
import ./model { Define, Model, Rule, defines_hide_ranks, signatures_of }
import ./plan { Plan, Step }
import ./witness { Candidate, Rank }

// Each plan keeps its own lists of lessons, so a rule with more alternatives is searched whole.
pub const max_plans = 64

// `binding` is the number of the binding that is being tried, and `chosen` has the lessons of the
// steps that are under way.
type Search { machine: Machine, binding: Int = 0, chosen: List<Rank> = [], best: Candidate? = none }

// Returns none if the rule isn't broken. `defines` has the routines of the model's defines.
pub fn find_witness(
  rule: Rule,
  bindings: Bindings,
  model: Model,
  lessons: [Lesson],
  defines: [Routine],
) -> Candidate? {
  proved require machine.can_run(defines, model.defines)
  proved require defines_hide_ranks(model.defines), rule.hides_ranks(signatures_of(model.defines))

  var search = Search { machine: Machine(model, lessons, defines, rule.slot_count()) }
  match rule.quantifier {
    :never_all => {
      plans = search.plan_alternatives(rule, model.defines)
      search.never_all(plans, bindings, rule.lesson_variables)
    }
    :at_most(limit) => search.at_most(search.plan(rule, model.defines), bindings, limit)
    :at_least(needed) => search.at_least(search.plan(rule, model.defines), bindings, needed)
  }

  search.best
}

// Plans a rule of one variable, over all the lessons.
fn Search.plan(edit self, rule: Rule, defines: [Define]) -> Plan {
  proved require @machine.variables.size == rule.slot_count()

  ranks = List.filled_by(@machine.lessons.size, rank => Rank(rank))
  Plan(conditions.conjuncts(rule.formula, defines), rule, ranks, edit @machine)
}

// The proof sets of `never … where x or y` are those of x and those of y, so each gets its own
// plan.
fn Search.plan_alternatives(edit self, rule: Rule, defines: [Define]) -> List<Plan> {
  proved require @machine.variables.size == rule.slot_count()
  proved require identical(@machine.facts.defines, defines), rule.quantifier is :never_all
  proved require defines_hide_ranks(defines), rule.hides_ranks(signatures_of(defines))

  if rule.lesson_variables == 1 { return [@plan(rule, defines)] }
  ranks = lookalikes.first_of_each(rule, defines, @machine)
  var alternatives = conditions.alternatives(rule.formula, defines)
  if alternatives.size > max_plans { alternatives = [rule.formula] }
  alternatives.map(each => Plan(conditions.conjuncts(each, defines), rule, ranks, edit @machine))
}

fn Search.at_most(edit self, plan: Plan, bindings: Bindings, limit: Size) {
  @each_binding(bindings, smallest_set: limit + 1, (edit search) => {
    matches = search.first_matches(plan, limit + 1)
    if witness.at_most(limit, matches) is some(too_many) { search.offer(too_many) }
  })
}

fn Search.at_least(edit self, plan: Plan, bindings: Bindings, needed: Size) {
  @each_binding(bindings, smallest_set: 0, (edit search) => {
    matches = search.first_matches(plan, needed)
    if witness.at_least(needed, matches) is some(too_few) { search.offer(too_few) }
  })
}

// A set that lies wholly before some rank is earlier than any that doesn't. So this looks only
// before a horizon, which it doubles, and an early breach is found without visiting later lessons.
fn Search.never_all(edit self, plans: [Plan], bindings: Bindings, variables: Size) {
  lesson_count = @machine.lessons.size
  var horizon = if variables == 1 { lesson_count } else { variables }
  loop {
    @each_binding(bindings, smallest_set: variables, (edit search) => {
      for plan in plans {
        if search.machine.holds(plan.precondition) { search.assign(plan.steps, horizon) }
      }
    })

    if @best is not none or horizon >= lesson_count { return }
    horizon *= 2
  }
}

// Tries the bindings in order. No proof set has fewer lessons than `smallest_set`, so once that
// many of the very first lessons are one, no later binding can win.
fn Search.each_binding(edit self, bindings: Bindings, smallest_set: Size, visit: fn(edit Search)) {
  @binding = 0
  while bindings.values(@binding) is some(values) {
    for slot, value in values { @machine.set(slot, value) }
    visit(edit self)
    if @best is some(best) and best.lessons.all(rank => rank < smallest_set) { return }
    @binding += 1
  }
}

// Keeps this proof set of the current binding, if it beats the best so far.
fn Search.offer(edit self, ranks: [Rank]) {
  found = Candidate { binding: @binding, lessons: witness.proof_set(ranks) }
  @best = if @best is some(best) { witness.choose([best, found]) } else { found }
}

// Gives the step's variable this lesson, and says whether the conditions so far allow it.
fn Search.accepts(edit self, step: Step, rank: Rank) -> Bool {
  @machine.set(step.slot, rank)
  @machine.holds(step.check)
}

// The first `wanted` lessons that a plan of one step accepts, or all of them if there are fewer.
fn Search.first_matches(edit self, plan: Plan, wanted: Size) -> List<Rank> {
  require plan.steps.size == 1

  var matches = List<Rank>()
  if not @machine.holds(plan.precondition) { return matches }
  step = plan.steps[0]
  for rank in step.lessons.get(@machine.values(step.probe)) {
    if matches.size == wanted { break }
    if @accepts(step, rank) { matches.push(rank) }
  }

  matches
}

// Tries the ways to give the remaining steps lessons before `horizon` that differ from each other
// and from those chosen.
fn Search.assign(edit self, steps: [Step], horizon: Int) {
  step = steps.first() else return @offer(@chosen)
  for rank in step.lessons.get(@machine.values(step.probe)) {
    if @chosen.has(rank) { continue }
    if rank >= horizon or not @could_win_with(rank) { break }
    if not @accepts(step, rank) { continue }
    @chosen.push(rank)
    @assign(steps[1..], horizon)
    _ = @chosen.pop()
  }
}

// Adding a lesson to a set only makes it later, and so does using a later lesson in place of
// `rank`. A tie can't win either, since the best so far is from this binding or an earlier one.
fn Search.could_win_with(self, rank: Rank) -> Bool {
  best = @best else return true
  witness.is_earlier(witness.proof_set(@chosen + [rank]), best.lessons)
}
