// Plans the search for lessons that meet some conditions: which variable gets its lesson first, and
// where each condition is tested. A plan decides how long a search takes, and never what it finds.
part survey, proofs/plan

import random
import ./exact { numbers }
import ./lookup { Key, Lookup }
import ./conditions { Alternative, negated }
import ./machine { Machine, Routine }
import ./meaning { Facts }
import ./model { Formula, Rule, Slot, Term, term_of }
import ./sampler { Sampler }
import ./syntax { Field }
import ./witness { Rank, is_among, is_ascending }
import ./work

// The order in which the lesson variables get their lessons.
pub type Route = List<Slot>

// `precondition` needs only a binding. Then each step gives a lesson to one variable.
pub data Plan { precondition: Routine, steps: List<Step> }

pub spec fn Plan.allows(self, facts: Facts, variables: [Int]) -> Bool {
  facts.is_true(@precondition.formula, variables) and all_allow(@steps, facts, variables)
}

pub spec fn all_allow(steps: [Step], facts: Facts, variables: [Int]) -> Bool {
  every step in steps { step.allows(facts, variables) }
}

// Whether each lesson variable has one step, and nothing is tested before its lessons are chosen.
pub spec fn Plan.can_be_followed(self, rule: Rule) -> Bool {
  rule.are_lesson_slots(slots_of(@steps))
    and are_in_order(@steps)
    and every step in @steps { not @precondition.formula.mentions(step.slot) }
}

pub spec fn slots_of(steps: [Step]) -> [Slot] { steps.map(step => step.slot) }

pub spec fn are_in_order(steps: [Step]) -> Bool {
  every j in 0..steps.size {
    every i in 0..=j {
      not steps[i].needs(steps[j].slot) and (i == j or steps[i].slot != steps[j].slot)
    }
  }
}

// A step has the conditions that become testable once `slot` has a lesson. `lessons` is filed by a
// lesson's own side of the equations among those, and `probe` has the other side of each. `check`
// has the conditions that the lookup doesn't ensure.
pub data Step { slot: Slot, lessons: Lookup, probe: List<Term>, check: Routine }

// Whether the step finds and accepts the lesson that its slot has in `variables`.
pub spec fn Step.allows(self, facts: Facts, variables: [Int]) -> Bool {
  variables.get(@slot) is some(rank)
    and @lessons.has(Key { numbers: facts.terms(@probe, variables) }, rank)
    and facts.is_true(@check.formula, variables)
}

// Whether `slot` must have its value before the step begins.
pub spec fn Step.needs(self, slot: Slot) -> Bool {
  model.terms_mention(@probe, slot) or (slot != @slot and @check.formula.mentions(slot))
}

type Condition { formula: Formula, slots: Set<Slot> }
  claim every slot: Slot { @slots.has(slot) == @formula.mentions(slot) }

fn Condition.new(take formula: Formula) -> Condition {
  Condition { slots: formula.slots(), formula }
}

fn Condition.waits_for(self, open: [Slot]) -> Bool { open.any(slot => @slots.has(slot)) }
fn Condition.has_one_variable(self) -> Bool { @slots.size == 1 }

spec fn are_met(conditions: [Condition], facts: Facts, variables: [Int]) -> Bool {
  every condition in conditions { facts.is_true(condition.formula, variables) }
}

// `ranks` has the lessons to choose from, in ascending order. With no `route`, this guesses one.
pub fn Plan.new(
  formulas: [Formula],
  rule: Rule,
  ranks: [Rank],
  edit evaluator: Machine,
  route: [Slot] = [],
) -> Plan {
  proved require is_ascending(ranks), evaluator.variables.size == rule.slot_count()
  claim if succeeds {
    evaluator.is_like(old evaluator) and result.can_be_followed(rule)
  }

  claim every variables: List<Int> {
    if succeeds and variables.size == rule.slot_count() {
      result.allows(evaluator.facts, variables)
        == (evaluator.facts.are_true(formulas, variables)
          and every slot in rule.each_variables.size..variables.size {
            is_among(variables[slot], ranks)
          })
    }
  }

  evaluator.spend(work_to_arrange(formulas))
  conditions = conditions_of(formulas)
  var open = rule.lesson_slots(), steps = List<Step>()
  precondition = machine.compile(lessonless(conditions, open))
  while next_place(conditions, open, route) is some(at) {
    invariant evaluator.is_like(old evaluator) and is_under_way(steps, open, rule)
    invariant every variables: List<Int> {
      if variables.size == rule.slot_count() {
        (evaluator.facts.is_true(precondition.formula, variables)
            and all_allow(steps, evaluator.facts, variables))
          == (are_met_so_far(conditions, open, evaluator.facts, variables)
            and choose_among(steps, ranks, variables))
      }
    }

    step = Step(open[at], testable(conditions, open[at], open), ranks, edit evaluator)
    proof stays_under_way(steps, step, open, at, rule)
    prove every variables: List<Int> {
      are_met_so_far(conditions, open.without(at), evaluator.facts, variables)
        == (are_met_so_far(conditions, open, evaluator.facts, variables)
          and are_met(testable(conditions, open[at], open), evaluator.facts, variables))
    } by {
      tests_no_less(conditions, open, at, evaluator.facts, variables)
    }

    steps.push(step)
    _ = open.remove(at)
  }

  Plan { precondition, steps }
}

// The part of planning that doesn't depend on how many lessons there are.
pub fn work_to_arrange(formulas: [Formula]) -> Int {
  work.to_plan_node * formulas.sum(formula => formula.size())
}

// The conditions that mention none of the `open` variables.
fn lessonless(conditions: [Condition], open: [Slot]) -> Formula {
  claim every slot in open { not result.mentions(slot) }
  claim every facts: Facts, variables: List<Int> {
    facts.is_true(result, variables) == are_met_so_far(conditions, open, facts, variables)
  }

  :all(
    conditions
      .filter(condition => not condition.waits_for(open))
      .map(condition => condition.formula)
  )
}

fn conditions_of(formulas: [Formula]) -> List<Condition> {
  claim every facts: Facts, variables: List<Int> {
    are_met(result, facts, variables) == facts.are_true(formulas, variables)
  }

  (formulas + formulas.flat_map(implied_equations)).map(formula => Condition(formula))
}

// Lessons that clash share a day and a period, so one can be looked up by the other's.
fn implied_equations(formula: Formula) -> List<Formula> {
  claim every facts: Facts, variables: List<Int> {
    if facts.is_true(formula, variables) { facts.are_true(result, variables) }
  }

  :clash(first, second) = formula else return []
  [Field.day, :period].map(field => {
    Formula.compare(term_of(:field(first, field)), :equal, term_of(:field(second, field)))
  })
}

// The conditions that wait only for `slot`, where `open` has the variables that have no step yet.
fn testable(conditions: [Condition], slot: Slot, open: [Slot]) -> List<Condition> {
  conditions.filter(condition => {
    condition.slots.has(slot) and open.all(other => other == slot or not condition.slots.has(other))
  })
}

// The place in `open` of the variable that gets the next step.
fn next_place(conditions: [Condition], open: [Slot], route: [Slot]) -> Int? {
  claim if result is some(at) { 0 <= at < open.size } else { open.size == 0 }

  route.filter_map(slot => open.find(slot)).first()
    else open.find_max_by(slot => narrowing(testable(conditions, slot, open)))
}

// A guess at how well these conditions narrow the choice of a lesson. Those that tie it to what is
// already chosen count the most, and of those, equations. An order of lessons only rules out about
// half, so it doesn't count, and adding one never draws a rule away from its best lookup.
fn narrowing(take conditions: List<Condition>) -> (Int, Int, Int) {
  conditions.retain(condition => not is_only_order(condition.formula))
  ties = conditions.filter(condition => not condition.has_one_variable())
  (ties.count(tie => tie.formula is :compare(_, :equal, _)), ties.size, conditions.size)
}

fn is_only_order(formula: Formula) -> Bool {
  match formula {
    :earlier(_, _) => true
    :constant(_) | :compare(_, _, _) | :runs(_, _) | :clash(_, _) | :call(_, _) => false
    :negation(inner) => is_only_order(inner)
    :same(left, right) => is_only_order(left) and is_only_order(right)
    :all(operands) | :any(operands) => operands.all(operand => is_only_order(operand))
  }
}

fn Step.new(slot: Slot, conditions: [Condition], ranks: [Rank], edit evaluator: Machine) -> Step {
  proved require is_ascending(ranks),
    every condition in conditions { condition.formula.mentions(slot) }
  claim if succeeds { result.slot == slot and evaluator.is_like(old evaluator) }
  claim every other: Slot {
    if succeeds and result.needs(other) {
      other != slot and any condition in conditions { condition.formula.mentions(other) }
    }
  }

  claim every variables: List<Int> {
    if succeeds and slot < variables.size == evaluator.variables.size {
      result.allows(evaluator.facts, variables)
        == (is_among(variables[slot], ranks) and are_met(conditions, evaluator.facts, variables))
    }
  }

  Parts { filters, own, probe, checks } = sort_out(conditions, slot)
  lessons = file_lessons(ranks, slot, machine.compile(:all(filters)), own, edit evaluator)
  Step { slot, lessons, probe, check: machine.compile(:all(checks)) }
}

// A step's conditions. `filters` and `own` mention only its lesson, and each term of `own` has to
// equal its partner in `probe`.
data Parts {
  filters: List<Formula> = [],
  own: List<Term> = [],
  probe: List<Term> = [],
  checks: List<Formula> = [],
}

spec fn Parts.are_met(self, facts: Facts, variables: [Int]) -> Bool {
  facts.are_true(@filters, variables)
    and facts.are_true(@checks, variables)
    and facts.terms(@own, variables) == facts.terms(@probe, variables)
}

spec fn Parts.are_sorted(self, conditions: [Condition], slot: Slot) -> Bool {
  @own.size == @probe.size and not model.terms_mention(@probe, slot) and every other: Slot {
    (other == slot
        or not (Formula.all(@filters).mentions(other) or model.terms_mention(@own, other)))
      and if Formula.all(@checks).mentions(other) or model.terms_mention(@probe, other) {
        any condition in conditions { condition.formula.mentions(other) }
      }
  }
}

fn sort_out(conditions: [Condition], slot: Slot) -> Parts {
  proved require every condition in conditions { condition.formula.mentions(slot) }
  claim result.are_sorted(conditions, slot)
  claim every facts: Facts, variables: List<Int> {
    result.are_met(facts, variables) == are_met(conditions, facts, variables)
  }

  var parts = Parts {}
  for at, condition in conditions {
    invariant parts.are_sorted(conditions, slot)
    invariant every facts: Facts, variables: List<Int> {
      parts.are_met(facts, variables) == are_met(conditions[..at], facts, variables)
    }

    if condition.has_one_variable() {
      parts.filters.push(condition.formula)
    } else if condition.formula is :compare(left, :equal, right) {
      (own_side, other_side) = solve_for(slot, left, right)
      parts.own.push(own_side)
      parts.probe.push(other_side)
    } else {
      parts.checks.push(condition.formula)
    }
  }

  parts
}

// What depends on one lesson alone is worked out once, here, and not in the search.
fn file_lessons(
  ranks: [Rank],
  slot: Slot,
  filter: Routine,
  own: [Term],
  edit evaluator: Machine,
) -> Lookup {
  proved require is_ascending(ranks)
  proved require every other: Slot {
    if filter.formula.mentions(other) or model.terms_mention(own, other) { other == slot }
  }

  claim if succeeds { evaluator.is_like(old evaluator) }
  claim if succeeds {
    is_filed(result, ranks, slot, filter.formula, own, evaluator.facts)
  }

  var lessons = Lookup()
  for at, rank in ranks {
    invariant every key: Key, other: Rank {
      if lessons.has(key, other) { ranks[..at].has(other) }
    }

    evaluator.set(slot, rank)
    prove every variables: List<Int> {
      if variables.get(slot) == rank {
        evaluator.facts.is_true(filter.formula, variables)
            == evaluator.facts.is_true(filter.formula, numbers(evaluator.variables))
          and evaluator.facts.terms(own, variables)
            == evaluator.facts.terms(own, numbers(evaluator.variables))
      }
    } by {
      meaning.ignores_the_rest(
        evaluator.facts,
        filter.formula,
        variables,
        numbers(evaluator.variables),
      )
      meaning.terms_ignore_the_rest(evaluator.facts, own, variables, numbers(evaluator.variables))
    }

    if not evaluator.holds(filter) { continue }
    evaluator.spend(work.to_file_lesson)
    lessons.add(evaluator.values(own), rank)
  }

  lessons
}

// Whether `lessons` has just the ranks that pass the filter, each under its own values.
spec fn is_filed(
  lessons: Lookup,
  ranks: [Rank],
  slot: Slot,
  filter: Formula,
  own: [Term],
  facts: Facts,
) -> Bool {
  every key: Key, variables: List<Int> {
    if variables.get(slot) is some(rank) {
      lessons.has(key, rank)
        == (is_among(rank, ranks)
          and facts.is_true(filter, variables)
          and key.numbers == facts.terms(own, variables))
    }
  }
}

// Rearranges `left == right`, so that one side has just the addends that mention `slot`.
fn solve_for(slot: Slot, left: Term, right: Term) -> (Term, Term) {
  claim every facts: Facts, variables: List<Int> {
    facts.term(result.0, variables) - facts.term(result.1, variables)
      == facts.term(left, variables) - facts.term(right, variables)
  }

  claim every other: Slot {
    (if model.term_mentions(result.0, other) { other == slot })
      and if model.term_mentions(result.1, other) {
        other != slot and (model.term_mentions(left, other) or model.term_mentions(right, other))
      }
  }

  difference = left + negated(right)
  own_side = difference.filter(addend => addend.operand.slot() == slot)
  other_side = difference.filter(addend => addend.operand.slot() != slot)
  prove every facts: Facts, variables: List<Int> {
    facts.term(own_side, variables) + facts.term(other_side, variables)
      == facts.term(difference, variables)
  }

  (own_side, negated(other_side))
}
