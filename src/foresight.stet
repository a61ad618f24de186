// Works out how early a plan's remaining steps could end, so that a search can skip the lessons
// that lead nowhere. Those steps often need little of the lessons so far, such as the sum of their
// periods, so one answer serves for many. It lets a lesson be chosen twice, so the true end may be
// later.
part of search

// With more answers than this, too few of them are used again to be worth the time or the memory.
const max_foreseen = 100_000

// Foresight has that many answers and needs another, so the search that uses it is given up.
data TableFull {}

// `keys[n]` is all that the last n steps need of the variables before them. `known` has the answer
// of `earliest` for some n and the values of its key.
type Foresight {
  horizon: Int,
  keys: List<List<Term>>,
  known: Map<(Size, List<Value>), ProofSet?> = Map(),
  outlook: ProofOnly<Outlook>,
}
  claim @horizon == @outlook.horizon
  claim @keys.size == @outlook.steps.size + 1 and @outlook.has_keys(@keys)
  claim every entry, least in @known {
    entry.0 < @keys.size
      and @outlook.is_bound(least, @outlook.last(entry.0), @keys[entry.0], numbers(entry.1))
  }

fn Foresight.new(steps: [Step], horizon: Int, facts: ProofOnly<Facts>) -> Foresight {
  spec outlook = Outlook { facts, steps, horizon }
  proved require are_in_order(steps)
  claim identical(result.outlook, outlook)

  var keys: List<List<Term>> = [[]]
  for at, step in reverse steps {
    invariant keys.size == steps.size - at + 1 and outlook.has_keys(keys)

    keys.push(key_of(step, keys[keys.size - 1]))
  }

  Foresight { horizon, keys, outlook: proof_only(outlook) }
}

// What a search starts with, until it comes to its first plan.
fn Foresight.blank(facts: ProofOnly<Facts>) -> Foresight { Foresight([], 0, facts) }

// What the step and those after it need, if the later ones need `next`.
fn key_of(step: Step, next: [Term]) -> List<Term> {
  claim leads_on(result, step, next)
  claim every slot: Slot {
    if model.terms_mention(result, slot) {
      step.needs(slot) or (slot != step.slot and model.terms_mention(next, slot))
    }
  }

  var key = copy step.probe
  needed = conditions.deciding_terms(step.check.formula) + next
  for at, term in needed {
    invariant step.probe.is_prefix_of(key)
    invariant every facts: Facts, a: List<Int>, b: List<Int> {
      if facts.agree_on(key, a, b) and a.get(step.slot) == b.get(step.slot) {
        facts.agree_on(needed[..at], a, b)
      }
    }

    given = given_part(term, step.slot)
    if not given.is_empty() { key.push_unique(given) }
  }

  key
}

// The part of a sum that depends on variables other than `slot`.
fn given_part(term: Term, slot: Slot) -> Term {
  claim every other: Slot {
    if model.term_mentions(result, other) { other != slot and model.term_mentions(term, other) }
  }

  claim every facts: Facts, a: List<Int>, b: List<Int> {
    if facts.term(result, a) == facts.term(result, b) and a.get(slot) == b.get(slot) {
      facts.term(term, a) == facts.term(term, b)
    }
  }

  var given = Term()
  for at, addend in term {
    invariant every facts: Facts, a: List<Int>, b: List<Int> {
      if a.get(slot) == b.get(slot) {
        facts.term(term[..at], a) - facts.term(given, a)
          == facts.term(term[..at], b) - facts.term(given, b)
      }
    }

    if addend.operand.slot() is some(own) and own != slot {
      given.push(addend)
    } else {
      prove every facts: Facts, a: List<Int>, b: List<Int> {
        if a.get(slot) == b.get(slot) { facts.addend(addend, a) == facts.addend(addend, b) }
      } by {
        meaning.operand_ignores_the_rest(facts, addend.operand, a, b)
      }
    }
  }

  given
}

// Returns a set that is no later than any that these last steps can choose before the horizon, or
// none if they can't choose one.
fn Foresight.earliest(edit self, steps: [Step], edit evaluator: Machine) -> ProofSet? {
  spec start = numbers((old evaluator).variables)
  spec outlook = old @outlook
  proved require @outlook.ends_with(steps), identical(@outlook.facts, evaluator.facts)
  proved require evaluator.has_small_variables()
  claim identical(self, Foresight { ..old self, known: @known })
  claim if succeeds {
    evaluator.is_like(old evaluator) and agree_outside(steps, numbers(evaluator.variables), start)
  }

  claim if succeeds {
    outlook.is_bound(
      result,
      steps,
      @keys[steps.size],
      outlook.facts.terms(@keys[steps.size], start),
    )
  }

  step = steps.first() else return []
  spec (key, next) = (@keys[steps.size], @keys[steps.size - 1])
  evaluator.spend(work.to_foresee)
  entry = (steps.size, evaluator.values(@keys[steps.size]))
  if @known.get(entry) is some(answer) { return answer }

  var best: ProofSet? = none
  candidates = step.lessons.get(evaluator.values(step.probe))
  proof way_begins(outlook, steps, key, next, start)
  for at, rank in candidates {
    invariant identical(self, Foresight { ..old self, known: @known })
    invariant evaluator.is_like(old evaluator)
      and agree_outside(steps, numbers(evaluator.variables), start)
    invariant every variables: List<Int> {
      if outlook.has_way(steps, key, numbers(entry.1), variables)
          and is_among(variables.get(step.slot) else 0, candidates[..at]) {
        is_no_heavier(best, picks(steps, variables))
      }
    }

    if rank >= @horizon or (best is some(set) and not witness.is_earlier([rank], set)) {
      prove every later: Int {
        if rank < later { witness.power_of_two(rank) <= witness.power_of_two(later) }
      } by {
        witness.power_grows(rank, later)
      }

      break
    }

    evaluator.set(step.slot, rank)
    proof key_stays(outlook.facts, key, steps, numbers(evaluator.variables), start)
    proof way_goes_on(outlook, steps, key, next, numbers(evaluator.variables))
    if not evaluator.holds(step.check) { continue }
    rest = @earliest(steps[1..], edit evaluator) else continue
    both = witness.with_same_weight(rest + [rank])
    if best is some(set) and not witness.is_earlier(both, set) { continue }
    best = both
  }

  prove outlook.is_bound(best, steps, key, numbers(entry.1))
  if @known.size == max_foreseen { fail TableFull {} }
  @known[entry] = best
  best
}

// Whether the steps that are left might add a set to those found.
fn Search.could_finish(edit self, steps: [Step], horizon: Int) -> Bool {
  spec ways = (old self).ways(steps, horizon)
  proved require steps.size > 0, @can_foresee(steps, horizon)
  proved require @machine.has_small_variables(), @found.is_up_to(@binding)
  claim has_same_outlook(@foresight, old @foresight)
  claim if succeeds {
    @has_tried(old self, steps) and identical(@found, old @found)
  }

  claim every variables: List<Int> {
    if succeeds and not result and ways.has(variables) {
      @found.covers(@binding, ways.lessons(variables))
    }
  }

  edit ahead = @foresight else return true
  least = ahead.earliest(steps, edit @machine)
  proof ways_were_foreseen(ways, ahead.outlook, ahead.keys[steps.size], least)
  rest = least else return false
  if rest.first() is some(last) and last >= horizon { return false }
  next = @found.next else return true
  witness.is_earlier(witness.with_same_weight(@chosen + rest), next.lessons)
}

// If the search has foresight, turns it to a plan's steps, and offers their sets that end soonest.
// Those of the first lessons may end late, and so rule little out.
fn Search.look_ahead(edit self, steps: [Step], horizon: Int) {
  spec ways = (old self).ways(steps, horizon)
  proved require are_in_order(steps), @chosen.is_empty(), @machine.has_small_variables()
  proved require @found.is_by_set, @found.is_up_to(@binding)
  claim if succeeds { @can_foresee(steps, horizon) }
  claim if succeeds {
    @has_tried(old self, steps) and ways.have_found(@found, old @found, @binding)
  }

  edit ahead = @foresight else return
  @machine.spend(work.to_plan_node * steps.sum(step => step.check.formula.size()))
  ahead = Foresight(steps, horizon, @machine.facts)
  soonest = ahead.earliest(steps, edit @machine)?.first() else horizon
  var gap = 1
  while soonest + gap < horizon and @could_win_with(soonest + gap) {
    invariant @has_tried(old self, steps) and ways.have_found(@found, old @found, @binding)

    @assign(steps, soonest + gap)
    gap *= 2
  }
}
