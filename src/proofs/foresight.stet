part of search

// What some foresight is about: the whole of a plan's steps, and its horizon.
spec data Outlook { facts: Facts, steps: List<Step>, horizon: Int }

spec fn Outlook.last(self, count: Int) -> [Step] {
  @steps[(@steps.size - count).clamp(0, @steps.size)..]
}

spec fn Outlook.ends_with(self, steps: [Step]) -> Bool {
  steps.size <= @steps.size and identical(steps, @last(steps.size))
}

// Whether there is no foresight, or it can be used for these steps.
spec fn Search.can_foresee(self, steps: [Step], horizon: Int) -> Bool {
  if @foresight is some(ahead) {
    identical(ahead.outlook.facts, @machine.facts)
      and ahead.outlook.ends_with(steps)
      and horizon <= ahead.outlook.horizon
  } else {
    true
  }
}

spec fn has_same_outlook(foresight: Foresight?, before: Foresight?) -> Bool {
  if foresight is some(ahead) {
    before is some(earlier) and identical(ahead.outlook, earlier.outlook)
  } else {
    before is none
  }
}

// Whether `key` decides what the step looks up, and with the step's own lesson, whether that is
// accepted and what the next key is.
spec fn leads_on(key: [Term], step: Step, next: [Term]) -> Bool {
  every facts: Facts, a: List<Int>, b: List<Int> {
    if facts.terms(key, a) == facts.terms(key, b) {
      facts.terms(step.probe, a) == facts.terms(step.probe, b)
        and if a.get(step.slot) == b.get(step.slot) {
          facts.is_true(step.check.formula, a) == facts.is_true(step.check.formula, b)
            and facts.terms(next, a) == facts.terms(next, b)
        }
    }
  }
}

spec fn is_given(key: [Term], steps: [Step]) -> Bool {
  every step in steps { not model.terms_mention(key, step.slot) }
}

spec fn Outlook.has_keys(self, keys: [List<Term>]) -> Bool {
  1 <= keys.size <= @steps.size + 1 and every count in 1..keys.size {
    leads_on(keys[count], @steps[@steps.size - count], keys[count - 1])
      and is_given(keys[count], @last(count))
  }
}

// Whether `variables` has these values for `key`, and is a way to take the steps before the
// horizon.
spec fn Outlook.has_way(self, steps: [Step], key: [Term], values: [Int], variables: [Int]) -> Bool {
  @facts.terms(key, variables) == values
    and all_allow(steps, @facts, variables)
    and every rank in picks(steps, variables) { rank < @horizon }
}

spec fn is_no_heavier(least: ProofSet?, ranks: [Int]) -> Bool {
  least is some(set) and weight(set) <= weight(ranks)
}

spec fn Outlook.is_bound(
  self,
  least: ProofSet?,
  steps: [Step],
  key: [Term],
  values: [Int],
) -> Bool {
  every variables: List<Int> {
    if @has_way(steps, key, values, variables) { is_no_heavier(least, picks(steps, variables)) }
  }
}

// The steps can't change what they are given.
proof fn key_stays(facts: Facts, key: [Term], steps: [Step], a: [Int], b: [Int]) {
  require is_given(key, steps), agree_outside(steps, a, b)
  claim facts.terms(key, a) == facts.terms(key, b)

  meaning.terms_ignore_the_rest(facts, key, a, b)
}

// A way begins with a lesson that the first step looks up, and weighs at least as much.
proof fn way_begins(outlook: Outlook, steps: [Step], key: [Term], next: [Term], start: List<Int>) {
  spec facts = outlook.facts

  require steps.size > 0, leads_on(key, steps[0], next)

  claim every variables: List<Int> {
    if outlook.has_way(steps, key, facts.terms(key, start), variables) {
      variables.get(steps[0].slot) is some(rank)
        and steps[0].lessons.has(Key { numbers: facts.terms(steps[0].probe, start) }, rank)
        and rank < outlook.horizon
        and weight(picks(steps, variables))
          == witness.power_of_two(rank) + weight(picks(steps[1..], variables))
    }
  }
}

// The ways that begin with the lesson in `now` pass the step's check, and go on from the next key.
proof fn way_goes_on(outlook: Outlook, steps: [Step], key: [Term], next: [Term], now: List<Int>) {
  spec facts = outlook.facts

  require steps.size > 0, leads_on(key, steps[0], next)

  claim every variables: List<Int> {
    if outlook.has_way(steps, key, facts.terms(key, now), variables)
        and variables.get(steps[0].slot) == now.get(steps[0].slot) {
      facts.is_true(steps[0].check.formula, now)
        and outlook.has_way(steps[1..], next, facts.terms(next, now), variables)
    }
  }
}

// The search's ways are among those that were foreseen, and they repeat no lesson.
proof fn ways_were_foreseen(ways: Ways, outlook: Outlook, key: [Term], least: ProofSet?) {
  require identical(ways.facts, outlook.facts), ways.horizon <= outlook.horizon
  require is_given(key, ways.steps)
  require outlook.is_bound(least, ways.steps, key, ways.facts.terms(key, ways.start))
  claim every variables: List<Int> {
    if ways.has(variables) {
      least is some(set)
        and weight(ways.chosen) + weight(set) <= weight(ways.lessons(variables))
        and (set.size == 0 or set[0] < ways.horizon)
    }
  } by {
    key_stays(ways.facts, key, ways.steps, variables, ways.start)
    if least is some(set) and set.size > 0 and set[0] >= ways.horizon {
      witness.weight_below(picks(ways.steps, variables), set[0])
    }
  }
}
