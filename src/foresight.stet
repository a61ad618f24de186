// Works out how early a plan's remaining steps could end, so that a search can skip the lessons
// that lead nowhere. Those steps often need little of the lessons so far, such as the sum of their
// periods, so one answer serves for many. It lets a lesson be chosen twice, so the true end may be
// later.
part of search

// With more answers than this, too few of them are used again to be worth the time or the memory.
const max_foreseen = 100_000

// `keys[n]` is all that the last n steps need of the variables before them. `known` has the answer
// of `earliest` for some n and the values of its key.
type Foresight {
  horizon: Int,
  keys: List<List<Term>>,
  known: Map<(Size, List<Value>), ProofSet?> = Map(),
}

fn Foresight.new(steps: [Step], horizon: Int) -> Foresight {
  var keys: List<List<Term>> = [[]]
  for step in reverse steps {
    needed = conditions.deciding_terms(step.check.formula) + keys[keys.size - 1]
    keys.push(step.probe + given_parts(needed, step.slot))
  }

  Foresight { horizon, keys }
}

// The part of each term that depends on variables other than `slot`.
fn given_parts(terms: [Term], slot: Slot) -> List<Term> {
  parts =
    terms.map(term => term.filter(addend => addend.operand.slot() is some(own) and own != slot))
  Set.of(parts.filter(part => not part.is_empty())).keys()
}

// Returns a set that is no later than any that these last steps can choose before the horizon,
// or none if they can't choose one.
fn Foresight.earliest(edit self, steps: [Step], edit evaluator: Machine) -> ProofSet? {
  step = steps.first() else return []
  evaluator.spend(work.to_foresee)
  entry = (steps.size, evaluator.values(@keys[steps.size]))
  if @known.get(entry) is some(answer) { return answer }

  var best: ProofSet? = none
  for rank in step.lessons.get(evaluator.values(step.probe)) {
    if rank >= @horizon or (best is some(set) and set.all(last => last < rank)) { break }
    evaluator.set(step.slot, rank)
    if not evaluator.holds(step.check) { continue }
    rest = @earliest(steps[1..], edit evaluator) else continue
    both = witness.with_same_weight(rest + [rank])
    if best is some(set) and not witness.is_earlier(both, set) { continue }
    best = both
  }

  if @known.size == max_foreseen { fail work.OverLimit {} }
  @known[entry] = best
  best
}

// Whether the steps that are left might add a set to those found.
fn Search.could_finish(edit self, steps: [Step], horizon: Int, edit foresight: Foresight) -> Bool {
  rest = foresight.earliest(steps, edit @machine) else return false
  if rest.first() is some(last) and last >= horizon { return false }
  next = @found.next else return true
  witness.is_earlier(witness.with_same_weight(@chosen + rest), next.lessons)
}

// Returns foresight for the plan, and uses it to offer the plan's sets that end soonest. The search
// would otherwise begin with its first lessons, whose sets may end late and so rule little out.
fn Search.look_ahead(edit self, plan: Plan, rule: Rule, horizon: Int) -> Foresight? {
  if not @machine.holds(plan.precondition) { return none }
  @machine.spend(work.to_plan_node * plan.steps.sum(step => step.check.formula.size()))
  var ahead = Foresight(plan.steps, horizon)
  soonest = ahead.earliest(plan.steps, edit @machine)?.first() else horizon
  var foresight: Foresight? = ahead, gap = 1
  while soonest + gap < horizon and @could_win_with(soonest + gap) {
    @follow(plan, rule, soonest + gap, edit foresight)
    gap *= 2
  }

  foresight
}
