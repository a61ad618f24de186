// Finds a rule's witness (R12, R13).
import ./bindings { Bindings }
import ./conditions
import ./lesson { Lesson }
import ./machine { Machine, Routine }
import ./model { Model, Rule }
import ./plan { Plan, Step }
import ./witness { Candidate, Rank }

// `chosen` has the lessons of the steps that are under way.
type Search { machine: Machine, binding: Int = 0, chosen: List<Rank> = [], best: Candidate? = none }

// Returns none if the rule isn't broken. `defines` has the routines of the model's defines.
pub fn find_witness(
  rule: Rule,
  bindings: Bindings,
  model: Model,
  lessons: [Lesson],
  defines: [Routine],
) -> Candidate? {
  slots = rule.each_variables.size + rule.lesson_variables
  var search = Search { machine: Machine(model.school, lessons, defines, slots) }
  ranks = List.filled_by(lessons.size, rank => Rank(rank))
  plan = Plan(conditions.conjuncts(rule.formula, model.defines), rule, ranks, edit search.machine)
  while bindings.values(search.binding) is some(values) {
    for slot, value in values { search.machine.set(slot, value) }
    match rule.quantifier {
      :never_all => if search.machine.holds(plan.precondition) { search.assign(plan.steps) }
      :at_most(limit) => if witness.at_most(limit, search.first_matches(plan, limit + 1))
          is some(too_many) {
        search.offer(too_many)
      }
      :at_least(needed) => {
        matches = search.first_matches(plan, needed)
        if matches.size < needed { search.offer(matches) }
      }
    }

    search.binding += 1
  }

  search.best
}

// Keeps this proof set of the current binding, if it beats the best so far.
fn Search.offer(edit self, ranks: [Rank]) {
  found = Candidate { binding: @binding, lessons: witness.proof_set(ranks) }
  @best = if @best is some(best) { witness.choose([best, found]) } else { found }
}

// Gives the step's variable this lesson, and says whether the conditions so far allow it.
fn Search.accepts(edit self, step: Step, rank: Rank) -> Bool {
  @machine.set(step.slot, rank)
  @machine.holds(step.check)
}

// The first `wanted` lessons that a plan of one step accepts, or all of them if there are fewer.
fn Search.first_matches(edit self, plan: Plan, wanted: Size) -> List<Rank> {
  require plan.steps.size == 1

  var matches = List<Rank>()
  if not @machine.holds(plan.precondition) { return matches }
  step = plan.steps[0]
  for rank in step.candidates(@machine.values(step.probe)) {
    if matches.size == wanted { break }
    if @accepts(step, rank) { matches.push(rank) }
  }

  matches
}

// Tries the ways to give the remaining steps lessons that differ from each other and those chosen.
fn Search.assign(edit self, steps: [Step]) {
  step = steps.first() else return @offer(@chosen)
  for rank in step.candidates(@machine.values(step.probe)) {
    if @chosen.has(rank) or not @accepts(step, rank) { continue }
    @chosen.push(rank)
    @assign(steps[1..])
    _ = @chosen.pop()
  }
}
