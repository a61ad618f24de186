// Lessons look alike to a rule if they agree in all that it reads. If a proof set of a `never` has
// one of them and lacks an earlier one, swapping the two gives an earlier proof set. So a rule with
// N variables needs only the first N of each sort.
part proofs/lookalikes

import ./lesson { runs }
import ./machine { Machine }
import ./meaning { Facts }
import ./model { Addend, Define, Formula, Input, Operand, Rule }
import ./witness { Rank, is_among, weight }

// Returns the lessons that the witness of a `never` can be made of, in ascending order.
pub fn first_of_each(rule: Rule, defines: [Define], machine: Machine) -> List<Rank> {
  proved require identical(machine.facts.defines, defines), rule.quantifier is :never_all
  proved require model.defines_hide_ranks(defines), rule.hides_ranks(model.signatures_of(defines))
  claim witness.is_ascending(result) and every rank in result { rank < machine.lessons.size }
  claim are_enough(result, rule, machine.facts)

  inputs = all_inputs(rule.formula, defines)
  kept = first_of_each_sort(inputs.filter(is_aspect), rule.lesson_variables, machine)
  prove every values: List<Int>, ranks: List<Int> {
    if machine.facts.is_breach(rule, values, ranks) {
      has_stand_in(kept, rule, machine.facts, values, weight(ranks))
    }
  } by {
    swap_in_kept(kept, inputs, inputs.filter(is_aspect), rule, machine.facts, values, ranks)
  }

  kept
}

// Gives each lesson before `horizon` the next one there that looks alike, if there is one.
pub fn next_of_each(
  rule: Rule,
  defines: [Define],
  machine: Machine,
  horizon: Int,
) -> Map<Rank, Rank> {
  aspects = all_inputs(rule.formula, defines).filter(is_aspect)
  var next = Map<Rank, Rank>(), latest = Map<List<Int>, Rank>()
  for rank in 0..min(horizon, machine.lessons.size) {
    if latest.put(sort(rank, aspects, machine), rank) is some(earlier) { next[earlier] = rank }
  }

  next
}

// For every breach there is one of `kept` lessons, under the same binding, that is no later.
pub spec fn are_enough(kept: [Rank], rule: Rule, facts: Facts) -> Bool {
  every values: List<Int>, ranks: List<Int> {
    if facts.is_breach(rule, values, ranks) {
      has_stand_in(kept, rule, facts, values, weight(ranks))
    }
  }
}

pub spec fn has_stand_in(
  kept: [Rank],
  rule: Rule,
  facts: Facts,
  values: [Int],
  most_weight: Int,
) -> Bool {
  any ranks: List<Int> {
    facts.is_breach(rule, values, ranks)
      and weight(ranks) <= most_weight
      and every rank in ranks { is_among(rank, kept) }
  }
}

// Whether lessons can differ in this input.
fn is_aspect(input: Input) -> Bool {
  input is :weeks or (input is :field(field) and field.needs is :lesson)
}

// What the formula may read, by itself or through calls.
fn all_inputs(formula: Formula, defines: [Define]) -> List<Input> {
  claim has_inputs_of(result, formula) and follows_calls(result, defines, result.size)

  var inputs = formula.inputs(), done = 0
  while done < inputs.size {
    invariant 0 <= done <= inputs.size
      and has_inputs_of(inputs, formula)
      and follows_calls(inputs, defines, done)

    if inputs[done] is :define(at) {
      inputs.append(defines[at].formula.inputs().filter(input => not inputs.has(input)))
    }

    done += 1
  }

  inputs
}

spec fn has_inputs_of(inputs: [Input], formula: Formula) -> Bool {
  every input: Input {
    if formula.reads(input) { inputs.has(input) }
  }
}

// Whether `inputs` has the inputs of each define that is among its first `count`.
spec fn follows_calls(inputs: [Input], defines: [Define], count: Int) -> Bool {
  every place in 0..min(count, inputs.size) {
    if inputs[place] is :define(at) and defines.get(at) is some(define) {
      has_inputs_of(inputs, define.formula)
    }
  }
}

// A lesson is only left out if `wanted` earlier ones are of its sort.
fn first_of_each_sort(aspects: [Input], wanted: Size, machine: Machine) -> List<Rank> {
  claim witness.is_ascending(result) and every rank in result { rank < machine.lessons.size }
  claim every rank in 0..machine.lessons.size {
    is_among(rank, result)
      or count_before(rank, sort_of(rank, aspects, machine.facts), aspects, machine.facts) >= wanted
  }

  var ranks = List<Rank>(), counts = Map<List<Int>, Int>()
  for rank in 0..machine.lessons.size {
    invariant witness.is_ascending(ranks) and every kept in ranks { kept < rank }
    invariant every sort: List<Int> {
      (counts.get(sort) else 0) == count_before(rank, sort, aspects, machine.facts)
    }

    invariant every done in 0..rank {
      is_among(done, ranks)
        or count_before(done, sort_of(done, aspects, machine.facts), aspects, machine.facts)
          >= wanted
    }

    edit count = counts.get_or_insert(sort(rank, aspects, machine), 0)
    count += 1
    if count <= wanted { ranks.push(rank) }
  }

  ranks
}

fn sort(rank: Rank, aspects: [Input], machine: Machine) -> List<Int> {
  claim result == sort_of(rank, aspects, machine.facts)

  lesson = machine.lessons[rank]
  aspects.map(aspect => if aspect is :field(field) {
    machine.field(rank, field)
  } else {
    Int(runs(lesson, :a)) + 2 * Int(runs(lesson, :b))
  })
}

spec fn value_of(rank: Int, aspect: Input, facts: Facts) -> Int {
  if aspect is :field(field) {
    facts.field(rank, field)
  } else {
    Int(facts.runs(rank, 0)) + 2 * Int(facts.runs(rank, 1))
  }
}

spec fn sort_of(rank: Int, aspects: [Input], facts: Facts) -> [Int] {
  aspects.map(aspect => value_of(rank, aspect, facts))
}

spec fn count_before(rank: Int, sort: [Int], aspects: [Input], facts: Facts) -> Int {
  range_list(0, rank).count(earlier => sort_of(earlier, aspects, facts) == sort)
}
