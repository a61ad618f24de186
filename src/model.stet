// A model that has passed its checks, with every name looked up.
//
// Every value but a bool is a number: a declared name is its index in its kind, week A is 0 and
// week B is 1, and a lesson is its rank.
import ./school { School }
import ./syntax { Comparison, Field, Number, Quantifier, Type }

// A variable's place among those of its define or rule. A rule's `each` variables come first.
pub type Slot = Size

pub type Operand = constant(Int) | variable(Slot) | field(Operand, Field)
pub data Addend { is_subtracted: Bool, operand: Operand }

// An expression that isn't a bool, as a flat sum. Unless it's an int, it has just one addend.
pub type Term = List<Addend>

// An expression that is a bool. A `call` holds an index into the model's defines.
pub type Formula =
  | constant(Bool)
  | compare(Term, Comparison, Term)
  | runs(lesson: Operand, week: Operand)
  | clash(Operand, Operand)
  | call(define: Size, List<Term>)
  | same(Formula, Formula)
  | negation(Formula)
  | all(List<Formula>)
  | any(List<Formula>)

pub data Define { formula: Formula }

// What an `each` variable runs through.
pub type Domain = weeks | periods | declared(Type)
pub data EachVariable { name: Text, domain: Domain }

pub data Rule {
  name: Text,
  each_variables: List<EachVariable>,
  quantifier: Quantifier,
  lesson_variables: Size,
  formula: Formula,
}

pub data Model { school: School, defines: List<Define>, rules: List<Rule> }

pub fn term_of(take operand: Operand) -> Term { [Addend { is_subtracted: false, operand }] }
