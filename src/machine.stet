// Evaluates formulas (R9).
//
// 200 defines with 100 parentheses each are too deep for a recursive evaluator. So a formula is
// compiled to a flat routine, and the calls that are under way are kept in a list.
part proofs/machine

import ./answers { Answers }
import ./exact { Value, numbers }
import ./lesson { Lesson, clash, is_earlier, runs }
import ./meaning { Facts }
import ./model { Define, Formula, Model, Operand, Slot, Term }
import ./school { School }
import ./syntax { Comparison, Field, Week }
import ./work { Meter }

// Instructions work on one bool, which is the routine's answer when it ends.
type Instruction =
  | set(Bool)
  | compare(Term, Comparison, Term)
  | runs(Operand, Operand)
  | clash(Operand, Operand)
  | earlier(Operand, Operand)
  | call(define: Size, List<Term>)
  | negate
  | save
  | compare_with_saved
  | jump_if(Bool, target: Size)

// The code runs from its last instruction to its first, so that a jump's target is already known
// when the jump is written. A target is the number of instructions that are left to run.
pub type Routine { code: List<Instruction>, pub readonly formula: Formula }
  claim evaluates(@code, @formula, then: [])

pub fn compile(formula: Formula) -> Routine {
  claim identical(result.formula, formula)

  var code = List<Instruction>()
  add(edit code, formula)
  Routine { code, formula }
}

// Adds instructions that evaluate `formula` before the code that is already there.
fn add(edit code: List<Instruction>, formula: Formula) {
  claim (old code).is_prefix_of(code) and evaluates(code, formula, then: old code)

  match formula {
    :constant(truth) => code.push(:set(truth))
    :compare(left, comparison, right) => code.push(:compare(left, comparison, right))
    :runs(lesson, week) => code.push(:runs(lesson, week))
    :clash(first, second) => code.push(:clash(first, second))
    :earlier(first, second) => code.push(:earlier(first, second))
    :call(define, arguments) => code.push(:call(define, arguments))
    :same(left, right) => {
      code.push(:compare_with_saved)
      add(edit code, right)
      code.push(:save)
      add(edit code, left)
    }
    :negation(inner) => {
      code.push(:negate)
      add(edit code, inner)
    }
    :all(operands) => add_until(edit code, false, operands)
    :any(operands) => add_until(edit code, true, operands)
  }
}

// Evaluates the operands in turn, until one of them gives `decisive`.
fn add_until(edit code: List<Instruction>, decisive: Bool, operands: [Formula]) {
  claim (old code).is_prefix_of(code) and evaluates_until(code, decisive, operands, then: old code)

  end = code.size
  if operands.is_empty() { return code.push(:set(not decisive)) }
  for at, operand in reverse operands {
    invariant if at == operands.size {
      code.size == end
    } else {
      evaluates_until(code, decisive, operands[at..], then: old code)
    }

    if at < operands.size - 1 { code.push(:jump_if(decisive, end)) }
    add(edit code, operand)
  }
}

// Evaluates the formulas of one rule. `variables` holds that rule's variables, and above them the
// arguments of each call that is under way. `routines` has one for each define. Once it has failed
// with `OverLimit`, it is of no use.
pub type Machine {
  school: read School,
  pub readonly lessons: [Lesson],
  routines: [Routine],
  pub readonly variables: List<Value>,
  pub readonly facts: ProofOnly<Facts>,
  pub readonly meter: Meter = Meter(work.unlimited),
}
  claim identical(@facts.school, @school) and @facts.lessons == @lessons
  claim can_run(@routines, @facts.defines)

// Whether `routines` has the routine of each define, and no call leads into a cycle.
pub spec fn can_run(routines: [Routine], defines: [Define]) -> Bool {
  model.has_no_cycle(defines)
    and routines.size == defines.size
    and every at, routine in routines { identical(routine.formula, defines[at].formula) }
}

// A routine that is running. `code` is what is left of it, and its variables start at `base`.
data Frame { code: [Instruction], base: Size }

// A call that is under way, the frame that waits for its answer, and how many calls preceded it.
data Call { define: Size, caller: Frame, calls_before: Int }

pub fn Machine.new(model: Model, lessons: [Lesson], routines: [Routine], slots: Size) -> Machine {
  proved require can_run(routines, model.defines)

  Machine {
    school: model.school,
    lessons,
    routines,
    variables: List.filled(slots, Value.small(0)),
    facts: proof_only(meaning.facts_of(model, lessons)),
  }
}

// A copy that has done no work yet, and may do this much.
pub fn Machine.limited_to(take self, limit: Int) -> Machine {
  claim result.is_like(old self)

  Machine { ..self, meter: Meter(limit) }
}

// Counts work that is done for this machine's rule outside it.
pub fn Machine.spend(edit self, amount: Int) {
  claim identical(self, Machine { ..old self, meter: @meter })

  @meter.spend(amount)
}

// Whether the two differ only in their meters and the values of their variables.
pub spec fn Machine.is_like(self, other: Machine) -> Bool {
  identical(@facts, other.facts)
    and @variables.size == other.variables.size
    and (@has_small_variables() or not other.has_small_variables())
}

pub spec fn Machine.has_small_variables(self) -> Bool {
  every value in @variables { value is :small(_) }
}

pub fn Machine.set(edit self, slot: Slot, value: Int) {
  claim @is_like(old self) and slot < @variables.size
  claim numbers(@variables) == numbers(old @variables).with_item_at(slot, value)

  @variables[slot] = :small(value)
}

pub fn Machine.set_first(edit self, values: [Int]) {
  claim @is_like(old self) and values.size <= @variables.size
  claim numbers(@variables)[..values.size] == values

  for slot, value in values { @set(slot, value) }
}

pub fn Machine.values(self, terms: [Term]) -> List<Value> {
  claim numbers(result) == @facts.terms(terms, numbers(@variables))

  terms.map(term => @term(term, @variables))
}

pub fn Machine.holds(edit self, routine: Routine) -> Bool {
  claim if succeeds {
    result == @facts.is_true(routine.formula, numbers(@variables))
  }

  claim if succeeds { identical(self, Machine { ..old self, meter: @meter }) }

  spec wanted = @facts.is_true(routine.formula, numbers(@variables))
  var frame = Frame { code: routine.code, base: 0 }
  var truth = false, saved = List<Bool>(), calls = List<Call>()
  var answers = Answers.new(), calls_made = 0
  @meter.spend(work.to_start_routine)
  loop {
    invariant identical(self, Machine { ..old self, variables: @variables, meter: @meter })
    invariant answers.are_right(@facts)
    invariant leads_to(wanted, old @variables, @facts, frame, calls, @variables, truth, saved)

    if frame.code.is_empty() {
      call = calls.pop() else return truth
      if not calls.is_empty() {
        answers.offer(call.define, @variables[frame.base..], truth, calls_made - call.calls_before)
      }

      @variables.truncate(frame.base)
      frame = call.caller
      continue
    }

    @meter.spend(1)
    code = frame.code
    frame.code = code[..code.size - 1]
    variables = @variables[frame.base..]
    match code[code.size - 1] {
      :set(constant) => truth = constant
      :compare(left, comparison, right) => {
        order = @term(left, variables).compare(@term(right, variables))
        truth = satisfies(order, comparison)
      }
      :runs(lesson, week) =>
        truth = runs(@lesson(lesson, variables), Week.all[@index(week, variables)])
      :clash(first, second) => truth = clash(@lesson(first, variables), @lesson(second, variables))
      :earlier(first, second) =>
        truth = is_earlier(@lesson(first, variables), @lesson(second, variables))
      :call(define, arguments) => {
        base = @variables.size
        @push_arguments(arguments, frame.base)
        proof if define < @routines.size {
          meaning.call_means_its_define(@facts, define, numbers(@variables[base..]))
        }

        if answers.get(define, @variables[base..]) is some(answer) {
          truth = answer
          @variables.truncate(base)
        } else {
          calls.push(Call { define, caller: frame, calls_before: calls_made })
          frame = Frame { code: @routines[define].code, base }
        }

        calls_made += 1
      }
      :negate => truth = not truth
      :save => saved.push(truth)
      :compare_with_saved => truth = truth == (saved.pop() else panic("a save comes first"))
      :jump_if(decisive, target) => if truth == decisive { frame.code = frame.code[..target] }
    }
  }
}

fn Machine.push_arguments(edit self, arguments: [Term], base: Size) {
  require base <= @variables.size
  claim identical(self, Machine { ..old self, variables: @variables })
  claim (old @variables).is_prefix_of(@variables)
  claim numbers(@variables[old @variables.size..])
    == @facts.terms(arguments, numbers((old @variables)[base..]))

  end = @variables.size
  for argument in arguments {
    value = @term(argument, @variables[base..end])
    @variables.push(value)
  }
}

fn satisfies(order: Int, comparison: Comparison) -> Bool {
  match comparison {
    :equal => order == 0
    :unequal => order != 0
    :less => order < 0
    :less_or_equal => order <= 0
    :greater => order > 0
    :greater_or_equal => order >= 0
  }
}

fn Machine.term(self, term: Term, variables: [Value]) -> Value {
  claim result.number() == @facts.term(term, numbers(variables))

  var total = Value.small(0)
  for addend in term {
    value: Value = match addend.operand {
      :variable(slot) => variables[slot]
      :constant(_) | :field(_, _) => :small(@index(addend.operand, variables))
    }

    total = if addend.is_subtracted { total.minus(value) } else { total.plus(value) }
  }

  total
}

// Evaluates any operand but an int variable, which alone may be large.
fn Machine.index(self, operand: Operand, variables: [Value]) -> Int {
  claim result == @facts.operand(operand, numbers(variables))

  match operand {
    :constant(number) => number
    :variable(slot) => {
      :small(index) = variables[slot] else panic("only an int can be large")
      index
    }
    :field(owner, field) => @field(@index(owner, variables), field)
  }
}

fn Machine.lesson(self, operand: Operand, variables: [Value]) -> read Lesson {
  @lessons[@index(operand, variables)]
}

pub fn Machine.field(self, owner: Int, field: Field) -> Int {
  claim result == @facts.field(owner, field)

  match field {
    :teacher => @lessons[owner].teacher
    :class => @lessons[owner].class
    :room => @lessons[owner].room
    :subject => @lessons[owner].subject
    :day => @lessons[owner].day
    :period => @lessons[owner].period
    :size => @school.class_sizes[owner]
    :seats => @school.room_seats[owner]
  }
}
