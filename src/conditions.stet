// Takes a formula apart, so that a search can test each part as soon as its variables have values.
import ./model { Addend, Define, Formula, Operand, Term }

// How many nodes of defines one split may copy in place of their calls. Copying them all could take
// exponential room. Calls past this are evaluated as calls, so it never changes an answer.
pub const max_inlined_size = 2000

type Splitter { defines: [Define], room: Int = max_inlined_size, parts: List<Formula> = [] }

// Returns formulas that all hold exactly when `formula` does.
pub fn conjuncts(formula: Formula, defines: [Define]) -> List<Formula> {
  var splitter = Splitter { defines }
  splitter.split(formula, true)
  splitter.parts
}

// Returns formulas of which at least one holds exactly when `formula` does.
pub fn alternatives(formula: Formula, defines: [Define]) -> List<Formula> {
  conjuncts(:negation(formula), defines).map(part => Formula.negation(part))
}

// Adds parts that all hold exactly when the formula's value is `wanted`.
fn Splitter.split(edit self, formula: Formula, wanted: Bool) {
  match formula {
    :negation(inner) => return @split(inner, not wanted)
    :all(operands) | :any(operands) if wanted == (formula is :all(_)) => {
      for operand in operands { @split(operand, wanted) }
      return
    }
    :call(define, arguments) => if @inlined(define, arguments) is some(body) {
      return @split(body, wanted)
    }
    :compare(left, :unequal, right) if not wanted =>
      return @parts.push(:compare(left, :equal, right))
    else => {}
  }

  @parts.push(if wanted { formula } else { :negation(formula) })
}

// Returns the define's formula in the caller's variables, if there's room and no argument is a sum.
fn Splitter.inlined(edit self, define: Size, arguments: [Term]) -> Formula? {
  if @room <= 0 or arguments.any(term => term.size > 1) { return none }
  body = @defines[define].formula
  body.walk(_ => @room -= 1)
  @room -= body.operands().size
  if @room < 0 { return none }
  substitute(body, arguments.map(term => term[0].operand))
}

fn substitute(formula: Formula, arguments: [Operand]) -> Formula {
  match formula {
    :constant(truth) => :constant(truth)
    :compare(left, comparison, right) =>
      :compare(in_term(left, arguments), comparison, in_term(right, arguments))
    :runs(lesson, week) => :runs(in_operand(lesson, arguments), in_operand(week, arguments))
    :clash(first, second) => :clash(in_operand(first, arguments), in_operand(second, arguments))
    :call(define, terms) => :call(define, terms.map(term => in_term(term, arguments)))
    :same(left, right) => :same(substitute(left, arguments), substitute(right, arguments))
    :negation(inner) => :negation(substitute(inner, arguments))
    :all(operands) => :all(operands.map(operand => substitute(operand, arguments)))
    :any(operands) => :any(operands.map(operand => substitute(operand, arguments)))
  }
}

fn in_term(term: Term, arguments: [Operand]) -> Term {
  term.map(addend => Addend { ..addend, operand: in_operand(addend.operand, arguments) })
}

fn in_operand(operand: Operand, arguments: [Operand]) -> Operand {
  match operand {
    :constant(number) => :constant(number)
    :variable(slot) => arguments[slot]
    :field(owner, field) => :field(in_operand(owner, arguments), field)
  }
}
