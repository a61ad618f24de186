part of plan

// Whether each lesson variable is open or has one step, and no step needs a later one's lesson.
spec fn is_under_way(steps: [Step], open: [Slot], rule: Rule) -> Bool {
  steps.size + open.size == rule.lesson_variables
    and is_ascending(open)
    and are_in_order(steps)
    and (every slot: Slot {
      rule.is_lesson_slot(slot) == (open.has(slot) or slots_of(steps).has(slot))
    })
    and every step in steps {
      every slot in open { step.slot != slot and not step.needs(slot) }
    }
}

proof fn stays_under_way(steps: [Step], step: Step, open: [Slot], at: Int, rule: Rule) {
  require is_under_way(steps, open, rule), 0 <= at < open.size, step.slot == open[at]
  require every slot in open { not step.needs(slot) }
  claim is_under_way(steps + [step], open.without(at), rule)
}

spec fn are_met_so_far(
  conditions: [Condition],
  open: [Slot],
  facts: Facts,
  variables: [Int],
) -> Bool {
  every condition in conditions {
    (any slot in open { condition.slots.has(slot) }) or facts.is_true(condition.formula, variables)
  }
}

spec fn choose_among(steps: [Step], ranks: [Rank], variables: [Int]) -> Bool {
  every step in steps {
    variables.get(step.slot) is some(rank) and is_among(rank, ranks)
  }
}

proof fn tests_no_less(
  conditions: [Condition],
  open: [Slot],
  at: Int,
  facts: Facts,
  variables: [Int],
) {
  require 0 <= at < open.size, is_ascending(open)
  claim are_met_so_far(conditions, open.without(at), facts, variables)
    == (are_met_so_far(conditions, open, facts, variables)
      and are_met(testable(conditions, open[at], open), facts, variables))
}
