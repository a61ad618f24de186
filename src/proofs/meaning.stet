part of meaning

// Without a cycle, the limit on depth never cuts a call short.
pub proof fn call_means_its_define(facts: Facts, define: Size, arguments: [Int]) {
  require model.has_no_cycle(facts.defines), define < facts.defines.size
  claim facts.is_true_within(facts.defines.size - 1, facts.defines[define].formula, arguments)
    == facts.is_true(facts.defines[define].formula, arguments)

  is_deep_enough(facts, facts.defines.size - 1, facts.defines[define].formula, arguments)
}

proof fn is_deep_enough(facts: Facts, depth: Int, formula: Formula, variables: [Int]) {
  require depth >= 0
  require every callee in 0..facts.defines.size {
    if formula.calls(callee) { model.chains_end_within(depth, callee, facts.defines) }
  }

  decreases (depth, node_count(formula))
  claim facts.is_true_within(depth, formula, variables)
    == facts.is_true_within(depth + 1, formula, variables)

  if formula is :call(define, arguments) and define < facts.defines.size {
    prove formula.calls(define)
    is_deep_enough(
      facts,
      depth - 1,
      facts.defines[define].formula,
      facts.terms(arguments, variables),
    )
  }

  if formula is :negation(inner) { is_deep_enough(facts, depth, inner, variables) }
  if formula is :same(left, right) {
    is_deep_enough(facts, depth, left, variables)
    is_deep_enough(facts, depth, right, variables)
  }

  if formula is :all(operands) | :any(operands) {
    prove every operand in operands {
      facts.is_true_within(depth, operand, variables)
        == facts.is_true_within(depth + 1, operand, variables)
    } by {
      is_deep_enough(facts, depth, operand, variables)
    }
  }
}

// A formula's value depends only on the variables that it mentions.
pub proof fn ignores_the_rest(facts: Facts, formula: Formula, a: [Int], b: [Int]) {
  require every slot: Slot {
    if formula.mentions(slot) { a.get(slot) == b.get(slot) }
  }

  claim facts.is_true(formula, a) == facts.is_true(formula, b)

  if formula is :compare(left, _, right) {
    term_ignores_the_rest(facts, left, a, b)
    term_ignores_the_rest(facts, right, a, b)
  }

  if formula is :runs(first, second) | :clash(first, second) | :earlier(first, second) {
    operand_ignores_the_rest(facts, first, a, b)
    operand_ignores_the_rest(facts, second, a, b)
  }

  if formula is :call(_, arguments) { terms_ignore_the_rest(facts, arguments, a, b) }
  if formula is :negation(inner) { ignores_the_rest(facts, inner, a, b) }
  if formula is :same(left, right) {
    ignores_the_rest(facts, left, a, b)
    ignores_the_rest(facts, right, a, b)
  }

  if formula is :all(operands) | :any(operands) {
    prove every operand in operands { facts.is_true(operand, a) == facts.is_true(operand, b) } by {
      ignores_the_rest(facts, operand, a, b)
    }
  }
}

pub proof fn terms_ignore_the_rest(facts: Facts, terms: [Term], a: [Int], b: [Int]) {
  require every slot: Slot {
    if model.terms_mention(terms, slot) { a.get(slot) == b.get(slot) }
  }

  claim facts.terms(terms, a) == facts.terms(terms, b)

  prove every term in terms { facts.term(term, a) == facts.term(term, b) } by {
    term_ignores_the_rest(facts, term, a, b)
  }
}

proof fn term_ignores_the_rest(facts: Facts, term: [Addend], a: [Int], b: [Int]) {
  require every slot: Slot {
    if model.term_mentions(term, slot) { a.get(slot) == b.get(slot) }
  }

  claim facts.term(term, a) == facts.term(term, b)

  prove every addend in term { facts.addend(addend, a) == facts.addend(addend, b) } by {
    operand_ignores_the_rest(facts, addend.operand, a, b)
  }
}

pub proof fn operand_ignores_the_rest(facts: Facts, operand: Operand, a: [Int], b: [Int]) {
  require every slot: Slot {
    if operand.mentions(slot) { a.get(slot) == b.get(slot) }
  }

  claim facts.operand(operand, a) == facts.operand(operand, b)
}

pub spec fn Facts.agree_on(self, terms: [Term], a: [Int], b: [Int]) -> Bool {
  every term in terms { @term(term, a) == @term(term, b) }
}

// Claims that are about every list only cover those that code could hold.
pub spec fn fit_in_code(numbers: [Int]) -> Bool {
  numbers.size <= Size.max_items()
    and every number in numbers { Int.min_value() <= number <= Int.max_value() }
}
