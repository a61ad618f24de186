// Leaves the comparisons of lessons out of a `never`. An order reads the lessons' times, so that
// far fewer of them look alike. The looser rule may be much quicker, and if nothing breaks that,
// nothing breaks the rule itself.
import ./conditions
import ./meaning { Facts }
import ./model { Define, Formula, Rule, Term, defines_hide_ranks, signatures_of }
import ./copy_budget { CopyBudget }

// Calls nest too deeply for recursion, so those below this many levels are left as they are.
const max_depth = 500

// `left_out` counts the comparisons that have been left out so far.
type Loosener { rule: read Rule, defines: [Define], budget: CopyBudget, left_out: Int = 0 }

// Returns none if the rule compares no lessons.
pub fn without_comparisons(rule: Rule, defines: [Define]) -> Rule? {
  proved require defines_hide_ranks(defines), rule.hides_ranks(signatures_of(defines))
  proved require rule.slot_count() <= Size.max_items()
  claim if result is some(looser) { looser.hides_ranks(signatures_of(defines)) }
  claim every facts: Facts {
    if facts.has_defines(defines) and result is some(looser) and facts.is_broken(rule) {
      facts.is_broken(looser)
    }
  }

  if rule.lesson_variables == 1 { return none }
  var loosener = Loosener { rule, defines, budget: CopyBudget(rule.formula, shares: 1) }
  formula = loosener.loosen(rule.formula, true, depth: 0)
  if loosener.left_out == 0 { none } else { Rule { ..rule, formula } }
}

// Returns a formula whose value is `wanted` whenever this one's is.
fn Loosener.loosen(edit self, formula: Formula, wanted: Bool, depth: Int) -> Formula {
  spec signatures = signatures_of(old @defines)
  claim identical(@defines, old @defines)
  claim every facts: Facts, variables: List<Int> {
    if facts.has_defines(old @defines) and facts.is_true(formula, variables) == wanted {
      facts.is_true(result, variables) == wanted
    }
  }

  claim every is_lesson: List<Bool> {
    if defines_hide_ranks(old @defines) and formula.hides_ranks(is_lesson, signatures) {
      result.hides_ranks(is_lesson, signatures)
    }
  }

  before = @left_out
  match formula {
    :earlier(_, _) => @leave_out(wanted)
    :compare(left, comparison, _) if @is_lesson(left) and (comparison is :unequal) == wanted =>
      @leave_out(wanted)
    :constant(_) | :compare(_, _, _) | :runs(_, _) | :clash(_, _) => formula
    :negation(inner) => opposite(@loosen(inner, not wanted, depth + 1))
    :all(operands) => joined(operands.map(operand => @loosen(operand, wanted, depth + 1)), false)
    :any(operands) => joined(operands.map(operand => @loosen(operand, wanted, depth + 1)), true)
    :same(left, right) => {
      _ = @loosen(left, wanted, depth + 1)
      _ = @loosen(right, wanted, depth + 1)
      if @left_out == before { formula } else { :constant(wanted) }
    }
    :call(_, _) => {
      if depth > max_depth { return formula }
      body = conditions.inlined(formula, @defines, edit @budget) else return formula
      looser = @loosen(body, wanted, depth + 1)
      if @left_out == before { formula } else { looser }
    }
  }
}

fn Loosener.leave_out(edit self, wanted: Bool) -> Formula {
  @left_out += 1
  :constant(wanted)
}

fn Loosener.is_lesson(self, term: Term) -> Bool {
  term is [addend] and addend.operand is :variable(slot) and slot >= @rule.each_variables.size
}

// These two leave no constant inside a formula, so it has the shape that it would have if the
// comparisons had never been written.
fn opposite(take formula: Formula) -> Formula {
  if formula is :constant(truth) { :constant(not truth) } else { :negation(formula) }
}

// Joins the operands by `or` if `decisive` is true, and otherwise by `and`.
fn joined(take operands: List<Formula>, decisive: Bool) -> Formula {
  if operands.has(:constant(decisive)) { return :constant(decisive) }
  operands.retain(operand => operand is not :constant(_))
  if operands.is_empty() { return :constant(not decisive) }
  if operands.size == 1 { return operands.remove(0) }
  if decisive { :any(operands) } else { :all(operands) }
}
