// Plans the search for lessons that meet some conditions: which variable gets its lesson first, and
// where each condition is tested. A plan decides how long a search takes, and never what it finds.
import ./machine { Machine, Routine }
import ./model { Formula, Rule, Slot }
import ./witness { Rank }

// `precondition` needs only a binding. Then each step gives a lesson to one variable.
pub data Plan { precondition: Routine, steps: List<Step> }

// `check` has the conditions that become testable here, and that `candidates` doesn't ensure.
pub type Step { pub readonly slot: Slot, pub readonly check: Routine, ranks: List<Rank> }

// `waits_for` has the lesson variables that it mentions and that have no step yet.
data Condition { formula: Formula, waits_for: List<Slot>, has_one_variable: Bool }

// `ranks` has the lessons to choose from, in ascending order.
pub fn Plan.new(formulas: [Formula], rule: Rule, ranks: [Rank], edit evaluator: Machine) -> Plan {
  first_slot = rule.each_variables.size
  var conditions = formulas.map(formula => {
    slots = formula.slots()
    waits_for = slots.keys().filter(slot => slot >= first_slot)
    Condition { formula, waits_for, has_one_variable: slots.size == 1 }
  })

  precondition = compile_all(conditions.filter(condition => condition.waits_for.is_empty()))
  var slots = List.filled_by(rule.lesson_variables, index => Slot(first_slot + index))
  var steps = List<Step>()
  while slots.find_max_by(slot => narrowing(testable(conditions, slot))) is some(at) {
    slot = slots.remove(at)
    steps.push(Step(slot, testable(conditions, slot), ranks, edit evaluator))
    for edit condition in conditions { condition.waits_for.retain(other => other != slot) }
  }

  Plan { precondition, steps }
}

// The conditions that wait only for `slot`.
fn testable(conditions: [Condition], slot: Slot) -> List<Condition> {
  conditions.filter(condition => condition.waits_for == [slot])
}

// A guess at how well these conditions narrow the choice of a lesson. Those that tie it to what is
// already chosen count the most.
fn narrowing(conditions: [Condition]) -> (Int, Int) {
  (conditions.count(condition => not condition.has_one_variable), conditions.size)
}

fn compile_all(conditions: [Condition]) -> Routine {
  machine.compile(:all(conditions.map(condition => condition.formula)))
}

fn Step.new(slot: Slot, conditions: [Condition], ranks: [Rank], edit evaluator: Machine) -> Step {
  // What depends on this lesson alone is tested once, here, and not in the search.
  filter = compile_all(conditions.filter(condition => condition.has_one_variable))
  check = compile_all(conditions.filter(condition => not condition.has_one_variable))
  var passed = List<Rank>()
  for rank in ranks {
    evaluator.set(slot, rank)
    if evaluator.holds(filter) { passed.push(rank) }
  }

  Step { slot, check, ranks: passed }
}

// The lessons that are worth trying at this step, in ascending order.
pub fn Step.candidates(self) -> [Rank] { @ranks }
