// What an expression means (R9, R19), and what breaks a rule (R11 to R13, R16, R17). Only claims
// use this, so it is written to be plain and not quick.
//
// `variables` has the value of each slot. An index that is out of range has some meaning here, but
// a model that has passed its checks has none.
part proofs/meaning

import ./breaches { Breach }
import ./lesson { Lesson, clash, is_earlier, runs }
import ./model { Addend, Define, Domain, Formula, Model, Operand, Rule, Slot, Term }
import ./school { School }
import ./syntax { Comparison, Field }
import ./witness { weight }

// All that an expression can depend on, apart from its variables. `lessons` is in lesson order.
pub spec data Facts { school: School, defines: List<Define>, lessons: List<Lesson> }

pub spec fn facts_of(model: Model, lessons: [Lesson]) -> Facts {
  Facts { school: model.school, defines: model.defines, lessons }
}

pub spec fn Facts.has_defines(self, defines: [Define]) -> Bool {
  identical(@defines, defines) and model.has_no_cycle(defines)
}

pub spec fn Facts.field(self, owner: Int, field: Field) -> Int {
  lesson = @lessons.get(owner)
  match field {
    :teacher => lesson?.teacher else 0
    :class => lesson?.class else 0
    :room => lesson?.room else 0
    :subject => lesson?.subject else 0
    :day => lesson?.day else 0
    :period => lesson?.period else 0
    :size => @school.class_sizes.get(owner) else 0
    :seats => @school.room_seats.get(owner) else 0
  }
}

pub spec fn Facts.operand(self, operand: Operand, variables: [Int]) -> Int {
  match operand {
    :constant(number) => number
    :variable(slot) => variables.get(slot) else 0
    :field(owner, field) => @field(@operand(owner, variables), field)
  }
}

pub spec fn Facts.addend(self, addend: Addend, variables: [Int]) -> Int {
  value = @operand(addend.operand, variables)
  if addend.is_subtracted { -value } else { value }
}

pub spec fn Facts.term(self, term: [Addend], variables: [Int]) -> Int {
  term.sum(addend => @addend(addend, variables))
}

pub spec fn Facts.terms(self, terms: [Term], variables: [Int]) -> [Int] {
  terms.map(term => @term(term, variables))
}

pub spec fn compares(left: Int, comparison: Comparison, right: Int) -> Bool {
  match comparison {
    :equal => left == right
    :unequal => left != right
    :less => left < right
    :less_or_equal => left <= right
    :greater => left > right
    :greater_or_equal => left >= right
  }
}

pub spec fn Facts.runs(self, rank: Int, week: Int) -> Bool {
  @lessons.get(rank) is some(lesson) and runs(lesson, if week == 0 { :a } else { :b })
}

pub spec fn Facts.clash(self, first: Int, second: Int) -> Bool {
  @lessons.get(first) is some(a) and @lessons.get(second) is some(b) and clash(a, b)
}

pub spec fn Facts.is_earlier(self, first: Int, second: Int) -> Bool {
  @lessons.get(first) is some(a) and @lessons.get(second) is some(b) and is_earlier(a, b)
}

// Calls can't nest deeper than there are defines, unless there is a cycle.
pub spec fn Facts.is_true(self, formula: Formula, variables: [Int]) -> Bool {
  @is_true_within(@defines.size, formula, variables)
}

pub spec fn Facts.are_true(self, formulas: [Formula], variables: [Int]) -> Bool {
  every formula in formulas { @is_true(formula, variables) }
}

pub spec fn Facts.is_true_within(self, depth: Int, formula: Formula, variables: [Int]) -> Bool {
  decreases (depth, node_count(formula))

  match formula {
    :constant(truth) => truth
    :compare(left, comparison, right) =>
      compares(@term(left, variables), comparison, @term(right, variables))
    :runs(lesson, week) => @runs(@operand(lesson, variables), @operand(week, variables))
    :clash(first, second) => @clash(@operand(first, variables), @operand(second, variables))
    :earlier(first, second) => @is_earlier(@operand(first, variables), @operand(second, variables))
    :call(define, arguments) => depth > 0
      and define < @defines.size
      and @is_true_within(depth - 1, @defines[define].formula, @terms(arguments, variables))
    :same(left, right) =>
      @is_true_within(depth, left, variables) == @is_true_within(depth, right, variables)
    :negation(inner) => not @is_true_within(depth, inner, variables)
    :all(operands) => every operand in operands { @is_true_within(depth, operand, variables) }
    :any(operands) => any operand in operands { @is_true_within(depth, operand, variables) }
  }
}

// R11
pub spec fn is_binding(values: [Int], rule: Rule, school: School) -> Bool {
  values.size == rule.each_variables.size and every slot, variable in rule.each_variables {
    first_value(variable.domain) <= values[slot] <= last_value(variable.domain, school)
  }
}

pub spec fn first_value(domain: Domain) -> Int {
  if domain is :periods { 1 } else { 0 }
}

pub spec fn last_value(domain: Domain, school: School) -> Int {
  match domain {
    :weeks => 1
    :periods => school.periods
    :declared(kind) => school.names_of(kind).size - 1
  }
}

// R11: the first variable in which two bindings differ decides their order.
pub spec fn is_no_later_binding(a: [Int], b: [Int]) -> Bool {
  a.size == b.size and every slot in 0..a.size {
    if a[..slot] == b[..slot] { a[slot] <= b[slot] }
  }
}

// R12: whether the lessons `ranks` are a proof set of the rule, under the binding `values`. For a
// `never`, they are in the order of its variables.
pub spec fn Facts.is_breach(self, rule: Rule, values: [Int], ranks: [Int]) -> Bool {
  values.size == rule.each_variables.size
    and @are_different_lessons(ranks)
    and match rule.quantifier {
      :never_all => ranks.size == rule.lesson_variables and @is_true(rule.formula, values + ranks)
      :at_most(limit) => ranks.size == limit + 1
        and every rank in ranks { @is_true(rule.formula, values + [rank]) }
      :at_least(needed) => ranks.size < needed and every rank in 0..@lessons.size {
        ranks.has(rank) == @is_true(rule.formula, values + [rank])
      }
    }
}

pub spec fn Facts.are_different_lessons(self, ranks: [Int]) -> Bool {
  witness.are_different(ranks) and every rank in ranks { 0 <= rank < @lessons.size }
}

// R12
pub spec fn Facts.is_broken(self, rule: Rule) -> Bool {
  any values: List<Int>, ranks: List<Int> {
    is_binding(values, rule, @school) and @is_breach(rule, values, ranks)
  }
}

// R13: whether `lessons` is the earliest proof set, and `binding` the first that yields it. The
// earlier of two sets has the smaller weight (P2).
pub spec fn Facts.is_witness(self, rule: Rule, binding: [Int], lessons: [Int]) -> Bool {
  is_binding(binding, rule, @school)
    and (any ranks: List<Int> {
      is_permutation(lessons, ranks) and @is_breach(rule, binding, ranks)
    })
    and every values: List<Int>, ranks: List<Int> {
      if is_binding(values, rule, @school) and @is_breach(rule, values, ranks) {
        weight(lessons) < weight(ranks)
          or (weight(lessons) == weight(ranks) and is_no_later_binding(binding, values))
      }
    }
}

// Whether `values` is a binding that yields this proof set. Only one set has each weight.
pub spec fn Facts.yields(self, rule: Rule, values: [Int], lessons: [Int]) -> Bool {
  is_binding(values, rule, @school) and any ranks: List<Int> {
    @is_breach(rule, values, ranks) and weight(ranks) == weight(lessons)
  }
}

// R16: whether this is one of the breaches that `list` counts. For a `never`, that is a proof set
// with its first binding. Otherwise it is a binding with its earliest proof set.
pub spec fn Facts.is_listed(self, rule: Rule, binding: [Int], lessons: [Int]) -> Bool {
  @yields(rule, binding, lessons)
    and if rule.quantifier is :never_all {
      every values: List<Int> {
        if @yields(rule, values, lessons) { binding <= values }
      }
    } else {
      every ranks: List<Int> {
        if @is_breach(rule, binding, ranks) { weight(lessons) <= weight(ranks) }
      }
    }
}

pub spec fn is_at(breach: Breach, values: [Int], ranks: [Int]) -> Bool {
  breach.binding == values and weight(breach.lessons) == weight(ranks)
}

// R17
pub spec fn comes_before(breach: Breach, values: [Int], ranks: [Int]) -> Bool {
  weight(breach.lessons) < weight(ranks)
    or (weight(breach.lessons) == weight(ranks) and breach.binding < values)
}

pub spec fn are_in_list_order(first: [Breach]) -> Bool {
  every j in 0..first.size {
    every i in 0..j { comes_before(first[i], first[j].binding, first[j].lessons) }
  }
}

// Whether a list of the first `wanted` breaches has this one, or is full before it.
pub spec fn is_reached(first: [Breach], wanted: Int, values: [Int], ranks: [Int]) -> Bool {
  (any each in first { is_at(each, values, ranks) })
    or (first.size == wanted and every each in first { comes_before(each, values, ranks) })
}

// R18: whether these are the rule's first `wanted` breaches, or all of them if there are fewer.
pub spec fn Facts.are_first_breaches(self, rule: Rule, first: [Breach], wanted: Int) -> Bool {
  first.size <= wanted
    and are_in_list_order(first)
    and (every each in first { @is_listed(rule, each.binding, each.lessons) })
    and every values: List<Int>, ranks: List<Int> {
      if @is_listed(rule, values, ranks) { is_reached(first, wanted, values, ranks) }
    }
}

// R16: whether `surplus` has just the matches that come after the breach's `lessons`, in order.
pub spec fn Facts.has_surplus(self, rule: Rule, breach: Breach) -> Bool {
  witness.is_ascending(breach.surplus) and every rank: Int {
    witness.is_among(rank, breach.surplus)
      == (0 <= rank < @lessons.size
        and @is_true(rule.formula, breach.binding + [rank])
        and every named in breach.lessons { named < rank })
  }
}

pub spec fn node_count(formula: Formula) -> Int {
  claim result >= 1
  claim if formula is :all(operands) | :any(operands) {
    every operand in operands { node_count(operand) < result }
  }

  match formula {
    :constant(_) | :compare(_, _, _) | :runs(_, _) | :clash(_, _) | :earlier(_, _) | :call(_, _) =>
      1
    :same(left, right) => 1 + node_count(left) + node_count(right)
    :negation(inner) => 1 + node_count(inner)
    :all(operands) | :any(operands) => 1 + operands.sum(operand => node_count(operand))
  }
}
