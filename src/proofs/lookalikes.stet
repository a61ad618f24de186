part of lookalikes

// Whether two values are the same, or are lessons that agree in all of the inputs.
spec fn look_alike(a: Int, b: Int, inputs: [Input], facts: Facts) -> Bool {
  a == b
    or (0 <= a < facts.lessons.size and 0 <= b < facts.lessons.size and every input in inputs {
      if is_aspect(input) { value_of(a, input, facts) == value_of(b, input, facts) }
    })
}

// Whether two lists of variables differ only in look-alike lessons, and repeat them alike.
spec fn are_alike(a: [Int], b: [Int], is_lesson: [Bool], inputs: [Input], facts: Facts) -> Bool {
  a.size == b.size == is_lesson.size and every slot in 0..a.size {
    if is_lesson[slot] {
      look_alike(a[slot], b[slot], inputs, facts) and every other in 0..a.size {
        if is_lesson[other] { (a[slot] == a[other]) == (b[slot] == b[other]) }
      }
    } else {
      a[slot] == b[slot]
    }
  }
}

proof fn same_operand(
  operand: Operand,
  a: [Int],
  b: [Int],
  is_lesson: [Bool],
  inputs: [Input],
  facts: Facts,
) {
  require are_alike(a, b, is_lesson, inputs, facts), operand.is_rankless(is_lesson)
  require every input: Input {
    if operand.reads(input) { inputs.has(input) }
  }

  claim facts.operand(operand, a) == facts.operand(operand, b)

  if operand is :field(owner, field) {
    prove operand.reads(:field(field))
    if field.needs is not :lesson { same_operand(owner, a, b, is_lesson, inputs, facts) }
  }
}

proof fn same_term(
  term: [Addend],
  a: [Int],
  b: [Int],
  is_lesson: [Bool],
  inputs: [Input],
  facts: Facts,
) {
  require are_alike(a, b, is_lesson, inputs, facts)
  require every input: Input {
    if model.term_reads(term, input) { inputs.has(input) }
  }

  claim if model.is_rankless(term, is_lesson) { facts.term(term, a) == facts.term(term, b) }

  if model.is_rankless(term, is_lesson) {
    prove every addend in term { facts.addend(addend, a) == facts.addend(addend, b) } by {
      same_operand(addend.operand, a, b, is_lesson, inputs, facts)
    }
  }
}

// A formula can't tell look-alike lessons apart.
proof fn same_truth(
  depth: Int,
  formula: Formula,
  a: [Int],
  b: [Int],
  is_lesson: [Bool],
  inputs: [Input],
  facts: Facts,
) {
  require are_alike(a, b, is_lesson, inputs, facts), model.defines_hide_ranks(facts.defines)
  require formula.hides_ranks(is_lesson, model.signatures_of(facts.defines))
  require has_inputs_of(inputs, formula), follows_calls(inputs, facts.defines, inputs.size)
  decreases (depth, meaning.node_count(formula))
  claim facts.is_true_within(depth, formula, a) == facts.is_true_within(depth, formula, b)

  if formula is :compare(left, _, right) {
    same_term(left, a, b, is_lesson, inputs, facts)
    same_term(right, a, b, is_lesson, inputs, facts)
  }

  if formula is :runs(_, week) { same_operand(week, a, b, is_lesson, inputs, facts) }

  if formula is :clash(_, _) | :earlier(_, _) {
    prove formula.reads(:weeks), formula.reads(:field(:day)), formula.reads(:field(:period))
  }

  if formula is :call(define, arguments) and depth > 0 {
    called = facts.defines[define]
    prove formula.reads(:define(define))
    same_arguments(arguments, called.is_lesson, a, b, is_lesson, inputs, facts)
    same_truth(
      depth - 1,
      called.formula,
      facts.terms(arguments, a),
      facts.terms(arguments, b),
      called.is_lesson,
      inputs,
      facts,
    )
  }

  if formula is :negation(inner) { same_truth(depth, inner, a, b, is_lesson, inputs, facts) }
  if formula is :same(left, right) {
    same_truth(depth, left, a, b, is_lesson, inputs, facts)
    same_truth(depth, right, a, b, is_lesson, inputs, facts)
  }

  if formula is :all(operands) | :any(operands) {
    prove every operand in operands {
      facts.is_true_within(depth, operand, a) == facts.is_true_within(depth, operand, b)
    } by {
      same_truth(depth, operand, a, b, is_lesson, inputs, facts)
    }
  }
}

proof fn same_arguments(
  terms: [model.Term],
  signature: [Bool],
  a: [Int],
  b: [Int],
  is_lesson: [Bool],
  inputs: [Input],
  facts: Facts,
) {
  require are_alike(a, b, is_lesson, inputs, facts),
    model.are_arguments(terms, signature, is_lesson)
  require every input: Input {
    if model.terms_read(terms, input) { inputs.has(input) }
  }

  claim are_alike(facts.terms(terms, a), facts.terms(terms, b), signature, inputs, facts)

  prove every at, term in terms { signature[at] or facts.term(term, a) == facts.term(term, b) } by {
    same_term(term, a, b, is_lesson, inputs, facts)
  }
}

// Swaps the lessons of a breach for earlier look-alikes, until all of them are kept.
proof fn swap_in_kept(
  kept: [Rank],
  inputs: [Input],
  aspects: [Input],
  rule: Rule,
  facts: Facts,
  values: List<Int>,
  ranks: List<Int>,
) {
  require rule.quantifier is :never_all,
    facts.is_breach(rule, values, ranks),
    ranks.size <= 4,
    facts.lessons.size <= Size.max_items()
  require model.defines_hide_ranks(facts.defines),
    rule.hides_ranks(model.signatures_of(facts.defines))
  require has_inputs_of(inputs, rule.formula), follows_calls(inputs, facts.defines, inputs.size)
  require every input in inputs {
    if is_aspect(input) { aspects.has(input) }
  }

  require every rank in 0..facts.lessons.size {
    is_among(rank, kept)
      or count_before(rank, sort_of(rank, aspects, facts), aspects, facts) >= rule.lesson_variables
  }

  decreases weight(ranks)
  claim has_stand_in(kept, rule, facts, values, weight(ranks))

  if ranks.find_where(rank => not is_among(rank, kept)) is some(at) {
    sort = sort_of(ranks[at], aspects, facts)
    earlier = range_list(0, ranks[at]).filter(rank => sort_of(rank, aspects, facts) == sort)
    one_is_unused(earlier, ranks, at)
    if earlier.first_where(rank => not ranks.has(rank)) is some(unused) {
      swapped = ranks.with_item_at(at, unused)
      prove look_alike(ranks[at], unused, inputs, facts)
      prove are_alike(values + ranks, values + swapped, rule.is_lesson(), inputs, facts)
      same_truth(
        facts.defines.size,
        rule.formula,
        values + ranks,
        values + swapped,
        rule.is_lesson(),
        inputs,
        facts,
      )
      witness.power_grows(unused, ranks[at])
      swap_in_kept(kept, inputs, aspects, rule, facts, values, swapped)
    }
  }
}

proof fn one_is_unused(earlier: [Int], ranks: [Int], at: Int) {
  require 0 <= at < ranks.size <= earlier.size,
    witness.are_different(earlier),
    not earlier.has(ranks[at])
  claim any rank in earlier { not ranks.has(rank) }

  if every rank in earlier { ranks.has(rank) } { pigeonhole(earlier, rank => rank, ranks) }
}

// Whether a breach stays one when lesson `to` takes the place of lesson `from`.
pub spec fn can_swap(from: Int, to: Int, rule: Rule, facts: Facts) -> Bool {
  opaque
  every values: List<Int>, ranks: List<Int>, at: Size {
    if facts.is_breach(rule, values, ranks) and ranks.get(at) == from and not ranks.has(to) {
      facts.is_breach(rule, values, ranks.with_item_at(at, to))
    }
  }
}

proof fn look_alikes_swap(from: Int, to: Int, inputs: [Input], rule: Rule, facts: Facts) {
  require are_inputs_of(inputs, rule, facts)
  require 0 <= from < facts.lessons.size, 0 <= to < facts.lessons.size
  require sort_of(from, inputs.filter(is_aspect), facts)
    == sort_of(to, inputs.filter(is_aspect), facts)
  claim can_swap(from, to, rule, facts)

  prove every values: List<Int>, ranks: List<Int>, at: Size {
    if facts.is_breach(rule, values, ranks) and ranks.get(at) == from and not ranks.has(to) {
      facts.is_breach(rule, values, ranks.with_item_at(at, to))
    }
  } by {
    swapped = ranks.with_item_at(at, to)
    same_truth(
      facts.defines.size,
      rule.formula,
      values + ranks,
      values + swapped,
      rule.is_lesson(),
      inputs,
      facts,
    )
  }
}

// Whether each link of `next` keeps a breach one, both ways, and each set before `horizon` that
// isn't all of `kept` lessons is one link on from another.
pub spec fn are_links(
  next: Map<Rank, Rank>,
  kept: [Rank],
  rule: Rule,
  facts: Facts,
  horizon: Int,
) -> Bool {
  (every rank, later in next {
    rank < later < horizon
      and can_swap(rank, later, rule, facts)
      and can_swap(later, rank, rule, facts)
  })
    and every ranks: List<Int> {
      if ranks.size == rule.lesson_variables
          and every rank in ranks { 0 <= rank < min(horizon, facts.lessons.size) } {
        (every rank in ranks { is_among(rank, kept) })
          or any rank, later in next { ranks.has(later) and not ranks.has(rank) }
      }
    }
}

pub proof fn chain_has_links(
  next: Map<Rank, Rank>,
  kept: [Rank],
  inputs: [Input],
  rule: Rule,
  facts: Facts,
  horizon: Int,
) {
  spec aspects = inputs.filter(is_aspect)
  spec end = min(horizon, facts.lessons.size)

  require are_inputs_of(inputs, rule, facts), are_firsts(kept, inputs, rule.lesson_variables, facts)
  require is_chain(next, aspects, facts, end)

  claim are_links(next, kept, rule, facts, horizon)

  prove every rank, later in next {
    can_swap(rank, later, rule, facts) and can_swap(later, rank, rule, facts)
  } by {
    look_alikes_swap(rank, later, inputs, rule, facts)
  }

  prove every ranks: List<Int> {
    if (every rank in ranks { 0 <= rank < end })
        and every rank, later in next { ranks.has(rank) or not ranks.has(later) } {
      every rank in ranks { place_in_sort(rank, aspects, facts) < ranks.size }
    }
  } by {
    prove every rank in ranks { place_in_sort(rank, aspects, facts) < ranks.size } by {
      has_whole_chain(ranks, rank, next, aspects, facts, end)
    }
  }
}

// If no link leads into a set from outside, it has all that come before a member in its sort.
proof fn has_whole_chain(
  ranks: [Int],
  member: Int,
  next: Map<Rank, Rank>,
  aspects: [Input],
  facts: Facts,
  end: Int,
) {
  require is_chain(next, aspects, facts, end), ranks.has(member), 0 <= member < end
  require every rank, later in next { ranks.has(rank) or not ranks.has(later) }
  decreases member
  claim place_in_sort(member, aspects, facts) < ranks.count(rank => rank <= member)

  prove every rank, later in next {
    if later == member {
      place_in_sort(member, aspects, facts) < ranks.count(each => each <= member)
    }
  } by {
    has_whole_chain(ranks, rank, next, aspects, facts, end)
  }
}
