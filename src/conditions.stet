// Takes a formula apart, so that a search can test each part as soon as its variables have values.
import ./meaning { Facts }
import ./model { Addend, Define, Formula, Operand, Slot, Term }

// How many nodes of defines one split may copy in place of their calls. Copying them all could take
// exponential room. Calls past this are evaluated as calls, so it never changes an answer.
pub const max_inlined_size = 2000

type Splitter { defines: [Define], room: Int = max_inlined_size, parts: List<Formula> = [] }

// Returns formulas that all hold exactly when `formula` does.
pub fn conjuncts(formula: Formula, defines: [Define]) -> List<Formula> {
  claim every facts: Facts, variables: List<Int> {
    if facts.has_defines(defines) {
      facts.are_true(result, variables) == facts.is_true(formula, variables)
    }
  }

  var splitter = Splitter { defines }
  splitter.split(formula, true)
  splitter.parts
}

// Returns formulas of which at least one holds exactly when `formula` does.
pub fn alternatives(formula: Formula, defines: [Define]) -> List<Formula> {
  claim every facts: Facts, variables: List<Int> {
    if facts.has_defines(defines) {
      facts.is_true(:any(result), variables) == facts.is_true(formula, variables)
    }
  }

  conjuncts(:negation(formula), defines).map(part => Formula.negation(part))
}

// Adds parts that all hold exactly when the formula's value is `wanted`.
fn Splitter.split(edit self, formula: Formula, wanted: Bool) {
  claim identical(@defines, old @defines)
  claim every facts: Facts, variables: List<Int> {
    if facts.has_defines(@defines) {
      facts.are_true(@parts, variables)
        == (facts.are_true(old @parts, variables) and facts.is_true(formula, variables) == wanted)
    }
  }

  match formula {
    :negation(inner) => return @split(inner, not wanted)
    :all(operands) | :any(operands) if wanted == (formula is :all(_)) => {
      for at, operand in operands {
        invariant every facts: Facts, variables: List<Int> {
          if facts.has_defines(@defines) {
            facts.are_true(@parts, variables)
              == (facts.are_true(old @parts, variables)
                and every done in 0..at { facts.is_true(operands[done], variables) == wanted })
          }
        }

        @split(operand, wanted)
      }

      return
    }
    :call(define, arguments) => if @inlined(define, arguments) is some(body) {
      return @split(body, wanted)
    }
    :compare(left, :unequal, right) if not wanted =>
      return @parts.push(:compare(left, :equal, right))
    else => {}
  }

  @parts.push(if wanted { formula } else { :negation(formula) })
}

// Returns the define's formula in the caller's variables, if there's room.
fn Splitter.inlined(edit self, define: Size, arguments: [Term]) -> Formula? {
  claim identical(self, Splitter { ..old self, room: @room })
  claim every facts: Facts, variables: List<Int> {
    if facts.has_defines(@defines) and result is some(body) {
      facts.is_true(body, variables) == facts.is_true(:call(define, arguments), variables)
    }
  }

  if @room <= 0 { return none }
  body = @defines[define].formula
  body.walk(_ => @room -= 1)
  @room -= body.operands().size * (arguments.map(term => term.size).max() else 1)
  if @room < 0 { return none }
  prove every facts: Facts, variables: List<Int> {
    if facts.has_defines(@defines) {
      facts.is_true(:call(define, arguments), variables)
        == facts.is_true(body, facts.terms(arguments, variables))
    }
  } by {
    meaning.call_means_its_define(facts, define, facts.terms(arguments, variables))
  }

  substitute(body, arguments)
}

fn substitute(formula: Formula, arguments: [Term]) -> Formula {
  claim every facts: Facts, variables: List<Int> {
    facts.is_true(result, variables) == facts.is_true(formula, facts.terms(arguments, variables))
  }

  match formula {
    :constant(truth) => :constant(truth)
    :compare(left, comparison, right) =>
      :compare(in_term(left, arguments), comparison, in_term(right, arguments))
    :runs(lesson, week) => :runs(in_operand(lesson, arguments), in_operand(week, arguments))
    :clash(first, second) => :clash(in_operand(first, arguments), in_operand(second, arguments))
    :call(define, terms) => :call(define, terms.map(term => in_term(term, arguments)))
    :same(left, right) => :same(substitute(left, arguments), substitute(right, arguments))
    :negation(inner) => :negation(substitute(inner, arguments))
    :all(operands) => :all(operands.map(operand => substitute(operand, arguments)))
    :any(operands) => :any(operands.map(operand => substitute(operand, arguments)))
  }
}

fn in_term(term: Term, arguments: [Term]) -> Term {
  claim every facts: Facts, variables: List<Int> {
    facts.term(result, variables) == facts.term(term, facts.terms(arguments, variables))
  }

  term.flat_map(addend => in_addend(addend, arguments))
}

fn in_addend(addend: Addend, arguments: [Term]) -> Term {
  claim every facts: Facts, variables: List<Int> {
    facts.term(result, variables) == facts.addend(addend, facts.terms(arguments, variables))
  }

  term: Term = match addend.operand {
    :variable(slot) => arguments[slot]
    :constant(_) | :field(_, _) => model.term_of(in_operand(addend.operand, arguments))
  }

  if addend.is_subtracted { negated(term) } else { term }
}

fn in_operand(operand: Operand, arguments: [Term]) -> Operand {
  claim every facts: Facts, variables: List<Int> {
    facts.operand(result, variables) == facts.operand(operand, facts.terms(arguments, variables))
  }

  match operand {
    :constant(number) => :constant(number)
    :variable(slot) => {
      if not model.is_one_operand(arguments[slot]) { panic("only an int can be a sum") }
      arguments[slot][0].operand
    }
    :field(owner, field) => :field(in_operand(owner, arguments), field)
  }
}

pub fn negated(term: Term) -> Term {
  claim every facts: Facts, variables: List<Int> {
    facts.term(result, variables) == -facts.term(term, variables)
  }

  claim every slot: Slot {
    model.term_mentions(result, slot) == model.term_mentions(term, slot)
  }

  term.map(addend => Addend { ..addend, is_subtracted: not addend.is_subtracted })
}
