// Takes a formula apart, so that a search can test each part as soon as its variables have values.
import ./meaning { Facts }
import ./model { Addend, Define, Formula, Operand, Slot, Term }
import ./copy_budget { CopyBudget }

// Conditions that all have to hold. It is one of the ways to meet a rule, and gets its own plan.
pub type Alternative = List<Formula>

pub spec fn any_holds(alternatives: [Alternative], facts: Facts, variables: [Int]) -> Bool {
  any each in alternatives { facts.are_true(each, variables) }
}

// Whether the formula holds exactly when one of the alternatives does.
pub spec fn stand_for(alternatives: [Alternative], formula: Formula, facts: Facts) -> Bool {
  every variables: List<Int> {
    any_holds(alternatives, facts, variables) == facts.is_true(formula, variables)
  }
}

// Returns formulas that all hold exactly when `formula` does. `shares` is the number of formulas
// that have to share one rule's budget for copies of defines.
pub fn conjuncts(formula: Formula, defines: [Define], shares: Size = 1) -> List<Formula> {
  claim every facts: Facts, variables: List<Int> {
    if facts.has_defines(defines) {
      facts.are_true(result, variables) == facts.is_true(formula, variables)
    }
  }

  // Calls nest too deeply for recursion, so the parts wait on a stack.
  var parts = List<Formula>(), waiting = List<Formula>(), budget = CopyBudget(formula, shares)
  split(formula, true, edit waiting)
  while waiting.pop() is some(part) {
    invariant every facts: Facts, variables: List<Int> {
      if facts.has_defines(defines) {
        (facts.are_true(parts, variables) and facts.are_true(waiting, variables))
          == facts.is_true(formula, variables)
      }
    }

    if inlined(part, defines, edit budget) is some(body) {
      split(body, true, edit waiting)
    } else {
      parts.push(part)
    }
  }

  parts
}

// Returns formulas of which at least one holds exactly when `formula` does.
pub fn alternatives(formula: Formula, defines: [Define]) -> List<Formula> {
  claim every facts: Facts, variables: List<Int> {
    if facts.has_defines(defines) {
      facts.is_true(:any(result), variables) == facts.is_true(formula, variables)
    }
  }

  conjuncts(:negation(formula), defines).map(part => Formula.negation(part))
}

// Adds parts that all hold exactly when the formula's value is `wanted`, from the last to the
// first.
fn split(formula: Formula, wanted: Bool, edit parts: List<Formula>) {
  claim every facts: Facts, variables: List<Int> {
    facts.are_true(parts, variables)
      == (facts.are_true(old parts, variables) and facts.is_true(formula, variables) == wanted)
  }

  match formula {
    :negation(inner) => split(inner, not wanted, edit parts)
    :all(operands) | :any(operands)
      if wanted == (formula is :all(_)) => for at, operand in reverse operands {
        invariant every facts: Facts, variables: List<Int> {
          facts.are_true(parts, variables)
            == (facts.are_true(old parts, variables) and every done in at..operands.size {
              facts.is_true(operands[done], variables) == wanted
            })
        }

        split(operand, wanted, edit parts)
      }
    :compare(left, :unequal, right) if not wanted => parts.push(:compare(left, :equal, right))
    else => parts.push(if wanted { formula } else { :negation(formula) })
  }
}

// If `part` is a call or its negation, and the budget allows, returns it with the define written
// out.
pub fn inlined(part: Formula, defines: [Define], edit budget: CopyBudget) -> Formula? {
  claim every is_lesson: List<Bool> {
    if model.defines_hide_ranks(defines)
        and part.hides_ranks(is_lesson, model.signatures_of(defines))
        and result is some(body) {
      body.hides_ranks(is_lesson, model.signatures_of(defines))
    }
  }

  claim every facts: Facts, variables: List<Int> {
    if facts.has_defines(defines) and result is some(body) {
      facts.is_true(body, variables) == facts.is_true(part, variables)
    }
  }

  if part is :negation(inner) { return :negation(try inlined(inner, defines, edit budget)) }
  :call(define, arguments) = part else return none
  body = defines[define].formula
  if not budget.reserve(define, body, arguments) { return none }
  prove every facts: Facts, variables: List<Int> {
    if facts.has_defines(defines) {
      facts.is_true(part, variables) == facts.is_true(body, facts.terms(arguments, variables))
    }
  } by {
    meaning.call_means_its_define(facts, define, facts.terms(arguments, variables))
  }

  substitute(body, arguments)
}

fn substitute(formula: Formula, arguments: [Term]) -> Formula {
  claim every inner: List<Bool>, outer: List<Bool>, defines: List<Define> {
    if model.are_arguments(arguments, inner, outer)
        and formula.hides_ranks(inner, model.signatures_of(defines)) {
      result.hides_ranks(outer, model.signatures_of(defines))
    }
  }

  claim every facts: Facts, variables: List<Int> {
    facts.is_true(result, variables) == facts.is_true(formula, facts.terms(arguments, variables))
  }

  match formula {
    :constant(truth) => :constant(truth)
    :compare(left, comparison, right) =>
      :compare(in_term(left, arguments), comparison, in_term(right, arguments))
    :runs(lesson, week) => :runs(in_operand(lesson, arguments), in_operand(week, arguments))
    :clash(first, second) => :clash(in_operand(first, arguments), in_operand(second, arguments))
    :earlier(first, second) => :earlier(in_operand(first, arguments), in_operand(second, arguments))
    :call(define, terms) => :call(define, terms.map(term => in_term(term, arguments)))
    :same(left, right) => :same(substitute(left, arguments), substitute(right, arguments))
    :negation(inner) => :negation(substitute(inner, arguments))
    :all(operands) => :all(operands.map(operand => substitute(operand, arguments)))
    :any(operands) => :any(operands.map(operand => substitute(operand, arguments)))
  }
}

// Whether a term that is one lesson, or that hides every rank, still does with the arguments in it.
spec fn keeps_kind(term: [Addend], substituted: [Addend], arguments: [Term]) -> Bool {
  every inner: List<Bool>, outer: List<Bool> {
    if model.are_arguments(arguments, inner, outer) {
      (model.is_one_lesson(substituted, outer) or not model.is_one_lesson(term, inner))
        and (model.is_rankless(substituted, outer) or not model.is_rankless(term, inner))
    }
  }
}

fn in_term(term: Term, arguments: [Term]) -> Term {
  claim keeps_kind(term, result, arguments)
  claim every facts: Facts, variables: List<Int> {
    facts.term(result, variables) == facts.term(term, facts.terms(arguments, variables))
  }

  term.flat_map(addend => in_addend(addend, arguments))
}

fn in_addend(addend: Addend, arguments: [Term]) -> Term {
  claim keeps_kind([addend], result, arguments)
  claim every facts: Facts, variables: List<Int> {
    facts.term(result, variables) == facts.addend(addend, facts.terms(arguments, variables))
  }

  term: Term = match addend.operand {
    :variable(slot) => arguments[slot]
    :constant(_) | :field(_, _) => model.term_of(in_operand(addend.operand, arguments))
  }

  if addend.is_subtracted { negated(term) } else { term }
}

fn in_operand(operand: Operand, arguments: [Term]) -> Operand {
  claim every inner: List<Bool>, outer: List<Bool> {
    if model.are_arguments(arguments, inner, outer) {
      (result.is_lesson(outer) or not operand.is_lesson(inner))
        and (result.is_rankless(outer) or not operand.is_rankless(inner))
    }
  }

  claim every facts: Facts, variables: List<Int> {
    facts.operand(result, variables) == facts.operand(operand, facts.terms(arguments, variables))
  }

  match operand {
    :constant(number) => :constant(number)
    :variable(slot) => {
      if not model.is_one_operand(arguments[slot]) { panic("only an int can be a sum") }
      arguments[slot][0].operand
    }
    :field(owner, field) => :field(in_operand(owner, arguments), field)
  }
}

// Whether the values of these terms decide the formula's.
pub spec fn are_deciding(terms: [Term], formula: Formula) -> Bool {
  every facts: Facts, a: List<Int>, b: List<Int> {
    if facts.agree_on(terms, a, b) { facts.is_true(formula, a) == facts.is_true(formula, b) }
  }
}

pub fn deciding_terms(formula: Formula) -> List<Term> {
  claim are_deciding(result, formula)
  claim every slot: Slot {
    if model.terms_mention(result, slot) { formula.mentions(slot) }
  }

  match formula {
    :constant(_) => []
    :compare(left, _, right) => [left + negated(right)]
    :runs(first, second) | :clash(first, second) | :earlier(first, second) => [
      model.term_of(first),
      model.term_of(second),
    ]
    :call(_, arguments) => arguments
    :same(left, right) => deciding_terms(left) + deciding_terms(right)
    :negation(inner) => deciding_terms(inner)
    :all(operands) | :any(operands) => {
      var terms = List<Term>()
      for at, operand in operands {
        invariant every done in operands[..at] { are_deciding(terms, done) }

        terms.append(deciding_terms(operand))
      }

      terms
    }
  }
}

pub fn negated(term: Term) -> Term {
  claim every facts: Facts, variables: List<Int> {
    facts.term(result, variables) == -facts.term(term, variables)
  }

  claim every slot: Slot {
    model.term_mentions(result, slot) == model.term_mentions(term, slot)
  }

  term.map(addend => Addend { ..addend, is_subtracted: not addend.is_subtracted })
}
