// What a formula's value can depend on. None of this follows calls.
part of model

// `weeks` and a `field` stand for that of any lesson, class or room.
pub type Input = variable(Slot) | define(Size) | field(Field) | weeks

pub spec fn Formula.reads(self, input: Input) -> Bool {
  match self {
    :constant(_) => false
    :compare(left, _, right) => term_reads(left, input) or term_reads(right, input)
    :runs(lesson, week) => input is :weeks or lesson.reads(input) or week.reads(input)
    :clash(first, second) | :earlier(first, second) =>
      input is :weeks | :field(:day | :period) or first.reads(input) or second.reads(input)
    :call(define, arguments) => input == :define(define) or terms_read(arguments, input)
    :negation(inner) => inner.reads(input)
    :same(left, right) => left.reads(input) or right.reads(input)
    :all(operands) | :any(operands) => any operand in operands { operand.reads(input) }
  }
}

pub spec fn terms_read(terms: [Term], input: Input) -> Bool {
  any term in terms { term_reads(term, input) }
}

pub spec fn term_reads(term: [Addend], input: Input) -> Bool {
  any addend in term { addend.operand.reads(input) }
}

pub spec fn Operand.reads(self, input: Input) -> Bool {
  match self {
    :constant(_) => false
    :variable(slot) => input == :variable(slot)
    :field(owner, field) => input == :field(field) or owner.reads(input)
  }
}

pub spec fn Formula.mentions(self, slot: Slot) -> Bool { @reads(:variable(slot)) }
pub spec fn terms_mention(terms: [Term], slot: Slot) -> Bool { terms_read(terms, :variable(slot)) }
pub spec fn term_mentions(term: [Addend], slot: Slot) -> Bool { term_reads(term, :variable(slot)) }
pub spec fn Operand.mentions(self, slot: Slot) -> Bool { @reads(:variable(slot)) }

pub spec fn Formula.calls(self, define: Int) -> Bool {
  Size.of(define) is some(at) and @reads(:define(at))
}

pub fn Formula.inputs(self) -> List<Input> {
  claim every input: Input { result.has(input) == @reads(input) }

  var inputs = Set<Input>()
  @add_inputs(edit inputs)
  inputs.keys()
}

pub fn Formula.slots(self) -> Set<Slot> {
  claim every slot: Slot { result.has(slot) == @mentions(slot) }

  Set.of(@inputs().filter_map(input => if input is :variable(slot) { slot } else { none }))
}

pub fn Formula.callees(self) -> List<Int> {
  claim every define: Size { result.has(define) == @calls(define) }

  @inputs().filter_map(input => if input is :define(define) { Int(define) } else { none })
}

fn Formula.add_inputs(self, edit inputs: Set<Input>) {
  claim every input: Input {
    inputs.has(input) == ((old inputs).has(input) or @reads(input))
  }

  match self {
    :constant(_) => {}
    :compare(left, _, right) => {
      add_term_inputs(left, edit inputs)
      add_term_inputs(right, edit inputs)
    }
    :runs(first, second) | :clash(first, second) | :earlier(first, second) => {
      inputs.add(:weeks)
      if self is not :runs(_, _) { inputs.extend([:field(:day), :field(:period)]) }
      first.add_inputs(edit inputs)
      second.add_inputs(edit inputs)
    }
    :call(define, arguments) => {
      inputs.add(:define(define))
      for term in arguments { add_term_inputs(term, edit inputs) }
    }
    :negation(inner) => inner.add_inputs(edit inputs)
    :same(left, right) => {
      left.add_inputs(edit inputs)
      right.add_inputs(edit inputs)
    }
    :all(operands) | :any(operands) => for operand in operands { operand.add_inputs(edit inputs) }
  }
}

fn add_term_inputs(term: Term, edit inputs: Set<Input>) {
  claim every input: Input {
    inputs.has(input) == ((old inputs).has(input) or term_reads(term, input))
  }

  for addend in term { addend.operand.add_inputs(edit inputs) }
}

fn Operand.add_inputs(self, edit inputs: Set<Input>) {
  claim every input: Input {
    inputs.has(input) == ((old inputs).has(input) or @reads(input))
  }

  match self {
    :constant(_) => {}
    :variable(slot) => inputs.add(:variable(slot))
    :field(owner, field) => {
      inputs.add(:field(field))
      owner.add_inputs(edit inputs)
    }
  }
}

pub fn Operand.slot(self) -> Slot? {
  claim every slot: Slot { (result == slot) == @mentions(slot) }

  match self {
    :constant(_) => none
    :variable(slot) => slot
    :field(owner, _) => owner.slot()
  }
}
