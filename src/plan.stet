// Plans the search for lessons that meet some conditions: which variable gets its lesson first, and
// where each condition is tested. A plan decides how long a search takes, and never what it finds.
import ./exact { Value }
import ./machine { Machine, Routine }
import ./model { Addend, Formula, Rule, Slot, Term, term_of }
import ./syntax { Field }
import ./witness { Rank }

// `precondition` needs only a binding. Then each step gives a lesson to one variable.
pub data Plan { precondition: Routine, steps: List<Step> }

// A step has the conditions that become testable once `slot` has a lesson. `groups` has the lessons
// by their own side of the equations among those, and `probe` has the other side of each. `check`
// has the conditions that looking up a group doesn't ensure.
pub type Step {
  pub readonly slot: Slot,
  pub readonly probe: List<Term>,
  pub readonly check: Routine,
  groups: Map<List<Value>, List<Rank>>,
}

// `waits_for` has the lesson variables that it mentions and that have no step yet.
data Condition { formula: Formula, waits_for: List<Slot>, has_one_variable: Bool }

// `ranks` has the lessons to choose from, in ascending order.
pub fn Plan.new(formulas: [Formula], rule: Rule, ranks: [Rank], edit evaluator: Machine) -> Plan {
  first_slot = rule.each_variables.size
  var conditions = (formulas + formulas.flat_map(implied_equations)).map(formula => {
    slots = formula.slots()
    waits_for = slots.keys().filter(slot => slot >= first_slot)
    Condition { formula, waits_for, has_one_variable: slots.size == 1 }
  })

  lessonless = conditions.filter(condition => condition.waits_for.is_empty())
  precondition = machine.compile(:all(lessonless.map(condition => condition.formula)))
  var slots = List.filled_by(rule.lesson_variables, index => Slot(first_slot + index))
  var steps = List<Step>()
  while slots.find_max_by(slot => narrowing(testable(conditions, slot))) is some(at) {
    slot = slots.remove(at)
    steps.push(Step(slot, testable(conditions, slot), ranks, edit evaluator))
    for edit condition in conditions { condition.waits_for.retain(other => other != slot) }
  }

  Plan { precondition, steps }
}

// Lessons that clash share a day and a period, so one can be looked up by the other's.
fn implied_equations(formula: Formula) -> List<Formula> {
  :clash(first, second) = formula else return []
  [Field.day, :period].map(field => {
    Formula.compare(term_of(:field(first, field)), :equal, term_of(:field(second, field)))
  })
}

// The conditions that wait only for `slot`.
fn testable(conditions: [Condition], slot: Slot) -> List<Condition> {
  conditions.filter(condition => condition.waits_for == [slot])
}

// A guess at how well these conditions narrow the choice of a lesson. Those that tie it to what is
// already chosen count the most, and of those, equations.
fn narrowing(conditions: [Condition]) -> (Int, Int, Int) {
  ties = conditions.filter(condition => not condition.has_one_variable)
  (ties.count(tie => tie.formula is :compare(_, :equal, _)), ties.size, conditions.size)
}

fn Step.new(slot: Slot, conditions: [Condition], ranks: [Rank], edit evaluator: Machine) -> Step {
  var filters = List<Formula>(), checks = List<Formula>(), own = List<Term>(), probe = List<Term>()
  for condition in conditions {
    if condition.has_one_variable {
      filters.push(condition.formula)
    } else if condition.formula is :compare(left, :equal, right) {
      (own_side, other_side) = solve_for(slot, left, right)
      own.push(own_side)
      probe.push(other_side)
    } else {
      checks.push(condition.formula)
    }
  }

  // What depends on this lesson alone is worked out once, here, and not in the search.
  filter = machine.compile(:all(filters))
  var groups = Map<List<Value>, List<Rank>>()
  for rank in ranks {
    evaluator.set(slot, rank)
    if evaluator.holds(filter) { groups.get_or_insert(evaluator.values(own), []).push(rank) }
  }

  Step { slot, probe, check: machine.compile(:all(checks)), groups }
}

// Rearranges `left == right`, so that one side has just the addends that mention `slot`.
fn solve_for(slot: Slot, left: Term, right: Term) -> (Term, Term) {
  difference = left + negated(right)
  own_side = difference.filter(addend => addend.operand.slot() == slot)
  (own_side, negated(difference.filter(addend => addend.operand.slot() != slot)))
}

fn negated(term: Term) -> Term {
  term.map(addend => Addend { ..addend, is_subtracted: not addend.is_subtracted })
}

// The lessons that are worth trying at this step, in ascending order. `key` has the values of its
// `probe`, given what is chosen so far.
pub fn Step.candidates(self, key: [Value]) -> [Rank] {
  if @groups.get(key) is some(ranks) { ranks } else { [] }
}
