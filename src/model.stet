// A model that has passed its checks, with every name looked up.
//
// Every value but a bool is a number: a declared name is its index in its kind, week A is 0 and
// week B is 1, and a lesson is its rank.
import ./school { School }
import ./syntax { Comparison, Field, Number, Quantifier, Type }

// A variable's place among those of its define or rule. A rule's `each` variables come first.
pub type Slot = Size

pub type Operand = constant(Int) | variable(Slot) | field(Operand, Field)
pub data Addend { is_subtracted: Bool, operand: Operand }

// An expression that isn't a bool, as a flat sum. Unless it's an int, it has just one addend.
pub type Term = List<Addend>

// An expression that is a bool. A `call` holds an index into the model's defines.
pub type Formula =
  | constant(Bool)
  | compare(Term, Comparison, Term)
  | runs(lesson: Operand, week: Operand)
  | clash(Operand, Operand)
  | call(define: Size, List<Term>)
  | same(Formula, Formula)
  | negation(Formula)
  | all(List<Formula>)
  | any(List<Formula>)

// `at` is the offset of the define's name.
pub data Define { at: Size, formula: Formula }

// What an `each` variable runs through.
pub type Domain = weeks | periods | declared(Type)
pub data EachVariable { name: Text, domain: Domain }

pub type LessonCount = Int where 1 <= it <= syntax.max_never_variables

pub data Rule {
  name: Text,
  each_variables: List<EachVariable>,
  quantifier: Quantifier,
  lesson_variables: LessonCount,
  formula: Formula,
} where quantifier is :never_all or lesson_variables == 1

pub fn Rule.slot_count(self) -> Int { @each_variables.size + @lesson_variables }

pub spec fn Rule.is_lesson_slot(self, slot: Int) -> Bool {
  @each_variables.size <= slot < @slot_count()
}

// Whether `slots` has each lesson variable once, in any order.
pub spec fn Rule.are_lesson_slots(self, slots: [Slot]) -> Bool {
  slots.size == @lesson_variables and every slot: Slot { slots.has(slot) == @is_lesson_slot(slot) }
}

pub fn Rule.lesson_slots(self) -> List<Slot> {
  claim @are_lesson_slots(result) and every at, slot in result { slot == @each_variables.size + at }

  slots = List.filled_by(@lesson_variables, index => Slot(@each_variables.size + index))
  prove every slot: Slot {
    if @is_lesson_slot(slot) { slots[slot - @each_variables.size] == slot }
  }

  slots
}

pub data Model { school: School, defines: List<Define>, rules: List<Rule> }

// R8: no chain of calls is longer than there are defines, so none comes back to where it began.
pub spec fn has_no_cycle(defines: [Define]) -> Bool {
  every define in 0..defines.size { chains_end_within(defines.size, define, defines) }
}

pub spec fn chains_end_within(length: Int, define: Int, defines: [Define]) -> Bool {
  length > 0 and 0 <= define < defines.size and every callee in 0..defines.size {
    if defines[define].formula.calls(callee) { chains_end_within(length - 1, callee, defines) }
  }
}

pub fn term_of(take operand: Operand) -> Term { [Addend { is_subtracted: false, operand }] }

pub fn is_one_operand(term: Term) -> Bool { term is [addend] and not addend.is_subtracted }

// Visits this formula and every formula inside it, but doesn't follow calls.
pub fn Formula.walk(self, visit: fn(Formula)) {
  visit(self)
  match self {
    :constant(_) | :compare(_, _, _) | :runs(_, _) | :clash(_, _) | :call(_, _) => {}
    :negation(inner) => inner.walk(visit)
    :same(left, right) => {
      left.walk(visit)
      right.walk(visit)
    }
    :all(operands) | :any(operands) => for operand in operands { operand.walk(visit) }
  }
}

pub spec fn Formula.calls(self, define: Int) -> Bool {
  match self {
    :constant(_) | :compare(_, _, _) | :runs(_, _) | :clash(_, _) => false
    :call(callee, _) => callee == define
    :negation(inner) => inner.calls(define)
    :same(left, right) => left.calls(define) or right.calls(define)
    :all(operands) | :any(operands) => any operand in operands { operand.calls(define) }
  }
}

// The defines that this formula calls directly.
pub fn Formula.callees(self) -> List<Int> {
  claim every define: Int { result.has(define) == @calls(define) }

  var callees = Set<Int>()
  @add_callees(edit callees)
  callees.keys()
}

fn Formula.add_callees(self, edit callees: Set<Int>) {
  claim every define: Int {
    callees.has(define) == ((old callees).has(define) or @calls(define))
  }

  match self {
    :constant(_) | :compare(_, _, _) | :runs(_, _) | :clash(_, _) => {}
    :call(define, _) => callees.add(define)
    :negation(inner) => inner.add_callees(edit callees)
    :same(left, right) => {
      left.add_callees(edit callees)
      right.add_callees(edit callees)
    }
    :all(operands) | :any(operands) => for operand in operands { operand.add_callees(edit callees) }
  }
}

// The operands that this formula itself reads, without those of the formulas inside it.
fn Formula.own_operands(self) -> List<Operand> {
  match self {
    :compare(left, _, right) => (left + right).map(addend => addend.operand)
    :runs(first, second) | :clash(first, second) => [first, second]
    :call(_, arguments) => arguments.flat_map(term => term.map(addend => addend.operand))
    :constant(_) | :same(_, _) | :negation(_) | :all(_) | :any(_) => []
  }
}

// Every operand in this formula, without following calls.
pub fn Formula.operands(self) -> List<Operand> {
  var operands = List<Operand>()
  @walk(part => operands.append(part.own_operands()))
  operands
}

pub spec fn Formula.mentions(self, slot: Int) -> Bool {
  match self {
    :constant(_) => false
    :compare(left, _, right) => term_mentions(left, slot) or term_mentions(right, slot)
    :runs(first, second) | :clash(first, second) => first.mentions(slot) or second.mentions(slot)
    :call(_, arguments) => terms_mention(arguments, slot)
    :negation(inner) => inner.mentions(slot)
    :same(left, right) => left.mentions(slot) or right.mentions(slot)
    :all(operands) | :any(operands) => any operand in operands { operand.mentions(slot) }
  }
}

pub spec fn terms_mention(terms: [Term], slot: Int) -> Bool {
  any term in terms { term_mentions(term, slot) }
}

pub spec fn term_mentions(term: [Addend], slot: Int) -> Bool {
  any addend in term { addend.operand.mentions(slot) }
}

pub spec fn Operand.mentions(self, slot: Int) -> Bool {
  match self {
    :constant(_) => false
    :variable(own) => own == slot
    :field(owner, _) => owner.mentions(slot)
  }
}

// The variables that this formula's value can depend on.
pub fn Formula.slots(self) -> Set<Slot> {
  claim every slot: Slot { result.has(slot) == @mentions(slot) }

  var slots = Set<Slot>()
  @add_slots(edit slots)
  slots
}

fn Formula.add_slots(self, edit slots: Set<Slot>) {
  claim every slot: Slot {
    slots.has(slot) == ((old slots).has(slot) or @mentions(slot))
  }

  match self {
    :constant(_) => {}
    :compare(left, _, right) => {
      add_term_slots(left, edit slots)
      add_term_slots(right, edit slots)
    }
    :runs(first, second) | :clash(first, second) => {
      first.add_slot(edit slots)
      second.add_slot(edit slots)
    }
    :call(_, arguments) => for term in arguments { add_term_slots(term, edit slots) }
    :negation(inner) => inner.add_slots(edit slots)
    :same(left, right) => {
      left.add_slots(edit slots)
      right.add_slots(edit slots)
    }
    :all(operands) | :any(operands) => for operand in operands { operand.add_slots(edit slots) }
  }
}

fn add_term_slots(term: Term, edit slots: Set<Slot>) {
  claim every slot: Slot {
    slots.has(slot) == ((old slots).has(slot) or term_mentions(term, slot))
  }

  for addend in term { addend.operand.add_slot(edit slots) }
}

fn Operand.add_slot(self, edit slots: Set<Slot>) {
  if @slot() is some(slot) { slots.add(slot) }
}

pub fn Operand.slot(self) -> Slot? {
  claim every slot: Slot { (result == slot) == @mentions(slot) }

  match self {
    :constant(_) => none
    :variable(slot) => slot
    :field(owner, _) => owner.slot()
  }
}
