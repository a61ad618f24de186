// A model that has passed its checks, with every name looked up.
//
// Every value but a bool is a number: a declared name is its index in its kind, week A is 0 and
// week B is 1, and a lesson is its rank.
part inputs, lesson_uses

import ./school { School }
import ./syntax { Comparison, Field, Number, Quantifier, Type }

// A variable's place among those of its define or rule. A rule's `each` variables come first.
pub type Slot = Size

pub type Operand = constant(Int) | variable(Slot) | field(Operand, Field)
pub data Addend { is_subtracted: Bool, operand: Operand }

// An expression that isn't a bool, as a flat sum. Unless it's an int, it has just one addend.
pub type Term = List<Addend>

// An expression that is a bool. A `call` holds an index into the model's defines.
pub type Formula =
  | constant(Bool)
  | compare(Term, Comparison, Term)
  | runs(lesson: Operand, week: Operand)
  | clash(Operand, Operand)
  | earlier(Operand, than: Operand)
  | call(define: Size, List<Term>)
  | same(Formula, Formula)
  | negation(Formula)
  | all(List<Formula>)
  | any(List<Formula>)

// `at` is the offset of the define's name, and `is_lesson` says which parameters are lessons.
pub data Define { at: Size, is_lesson: ProofOnly<List<Bool>>, formula: Formula }

// What an `each` variable runs through.
pub type Domain = weeks | periods | declared(Type)
pub data EachVariable { name: Text, domain: Domain }

pub type LessonCount = Int where 1 <= it <= syntax.max_never_variables

pub data Rule {
  name: Text,
  each_variables: List<EachVariable>,
  quantifier: Quantifier,
  lesson_variables: LessonCount,
  formula: Formula,
} where quantifier is :never_all or lesson_variables == 1

pub fn Rule.slot_count(self) -> Int { @each_variables.size + @lesson_variables }

pub spec fn Rule.is_lesson_slot(self, slot: Int) -> Bool {
  @each_variables.size <= slot < @slot_count()
}

// Whether `slots` has each lesson variable once, in any order.
pub spec fn Rule.are_lesson_slots(self, slots: [Slot]) -> Bool {
  slots.size == @lesson_variables and every slot: Slot { slots.has(slot) == @is_lesson_slot(slot) }
}

pub fn Rule.lesson_slots(self) -> List<Slot> {
  claim @are_lesson_slots(result) and every at, slot in result { slot == @each_variables.size + at }

  List.filled_by(@lesson_variables, index => Slot(@each_variables.size + index))
}

pub data Model { school: School, defines: List<Define>, rules: List<Rule> }

// R8: no chain of calls is longer than there are defines, so none comes back to where it began.
pub spec fn has_no_cycle(defines: [Define]) -> Bool {
  every define in 0..defines.size { chains_end_within(defines.size, define, defines) }
}

pub spec fn chains_end_within(length: Int, define: Int, defines: [Define]) -> Bool {
  length > 0 and 0 <= define < defines.size and every callee in 0..defines.size {
    if defines[define].formula.calls(callee) { chains_end_within(length - 1, callee, defines) }
  }
}

pub fn term_of(take operand: Operand) -> Term { [Addend { is_subtracted: false, operand }] }

pub fn is_one_operand(term: Term) -> Bool { term is [addend] and not addend.is_subtracted }

// How many formulas and operands this one is made of, without following calls.
pub fn Formula.size(self) -> Int {
  1 + match self {
    :constant(_) => 0
    :compare(left, _, right) => left.size + right.size
    :runs(_, _) | :clash(_, _) | :earlier(_, _) => 2
    :call(_, arguments) => arguments.sum(term => term.size)
    :same(left, right) => left.size() + right.size()
    :negation(inner) => inner.size()
    :all(operands) | :any(operands) => operands.sum(operand => operand.size())
  }
}
