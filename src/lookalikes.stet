// Lessons look alike to a rule if they agree in all that it reads. If a proof set of a `never` has
// one of them and lacks an earlier one, swapping the two gives an earlier proof set. So a rule with
// N variables needs only the first N of each sort, and its other breaches follow by swapping back.
part proofs/lookalikes

import ./lesson { runs }
import ./machine { Machine }
import ./meaning { Facts }
import ./model { Addend, Define, Formula, Input, Operand, Rule }
import ./witness { Rank, is_among, weight }

// Whether `inputs` has all that a `never` reads, and it can't tell lessons apart in any other way.
pub spec fn are_inputs_of(inputs: [Input], rule: Rule, facts: Facts) -> Bool {
  rule.quantifier is :never_all
    and has_inputs_of(inputs, rule.formula)
    and follows_calls(inputs, facts.defines, inputs.size)
    and model.defines_hide_ranks(facts.defines)
    and rule.hides_ranks(model.signatures_of(facts.defines))
}

// Whether a lesson is only left out of `kept` if `wanted` earlier ones are of its sort.
pub spec fn are_firsts(kept: [Rank], inputs: [Input], wanted: Int, facts: Facts) -> Bool {
  every rank in 0..facts.lessons.size {
    is_among(rank, kept) or place_in_sort(rank, inputs.filter(is_aspect), facts) >= wanted
  }
}

// Returns the lessons that the witness of a `never` can be made of, in ascending order.
pub fn first_of_each(rule: Rule, inputs: [Input], machine: Machine) -> List<Rank> {
  proved require are_inputs_of(inputs, rule, machine.facts)
  claim witness.is_ascending(result) and every rank in result { rank < machine.lessons.size }
  claim are_enough(result, rule, machine.facts)
  claim are_firsts(result, inputs, rule.lesson_variables, machine.facts)

  kept = first_of_each_sort(inputs.filter(is_aspect), rule.lesson_variables, machine)
  prove every values: List<Int>, ranks: List<Int> {
    if machine.facts.is_breach(rule, values, ranks) {
      has_stand_in(kept, rule, machine.facts, values, weight(ranks))
    }
  } by {
    swap_in_kept(kept, inputs, inputs.filter(is_aspect), rule, machine.facts, values, ranks)
  }

  kept
}

// Gives each lesson before `horizon` the next one there that looks alike, if there is one.
pub fn next_of_each(inputs: [Input], machine: Machine, horizon: Int) -> Map<Rank, Rank> {
  spec facts = machine.facts
  proved require horizon >= 0
  claim is_chain(result, inputs.filter(is_aspect), facts, min(horizon, facts.lessons.size))

  aspects = inputs.filter(is_aspect)
  var next = Map<Rank, Rank>(), latest = Map<List<Int>, Rank>()
  for rank in 0..min(horizon, machine.lessons.size) {
    invariant is_chain(next, aspects, facts, rank)
    invariant every sort: List<Int> {
      if latest.get(sort) is some(last) {
        last < rank
          and not next.has(last)
          and sort_of(last, aspects, facts) == sort
          and count_before(rank, sort, aspects, facts) == place_in_sort(last, aspects, facts) + 1
      } else {
        count_before(rank, sort, aspects, facts) == 0
      }
    }

    if latest.put(sort(rank, aspects, machine), rank) is some(earlier) { next[earlier] = rank }
  }

  next
}

// For every breach there is one of `kept` lessons, under the same binding, that is no later.
pub spec fn are_enough(kept: [Rank], rule: Rule, facts: Facts) -> Bool {
  every values: List<Int>, ranks: List<Int> {
    if facts.is_breach(rule, values, ranks) {
      has_stand_in(kept, rule, facts, values, weight(ranks))
    }
  }
}

pub spec fn has_stand_in(
  kept: [Rank],
  rule: Rule,
  facts: Facts,
  values: [Int],
  most_weight: Int,
) -> Bool {
  any ranks: List<Int> {
    facts.is_breach(rule, values, ranks)
      and weight(ranks) <= most_weight
      and every rank in ranks { is_among(rank, kept) }
  }
}

// Whether lessons can differ in this input.
fn is_aspect(input: Input) -> Bool {
  input is :weeks or (input is :field(field) and field.needs is :lesson)
}

// What the formula may read, by itself or through calls.
pub fn all_inputs(formula: Formula, defines: [Define]) -> List<Input> {
  claim has_inputs_of(result, formula) and follows_calls(result, defines, result.size)

  var inputs = formula.inputs(), done = 0
  while done < inputs.size {
    invariant 0 <= done <= inputs.size
      and has_inputs_of(inputs, formula)
      and follows_calls(inputs, defines, done)

    if inputs[done] is :define(at) {
      inputs.append(defines[at].formula.inputs().filter(input => not inputs.has(input)))
    }

    done += 1
  }

  inputs
}

pub spec fn has_inputs_of(inputs: [Input], formula: Formula) -> Bool {
  every input: Input {
    if formula.reads(input) { inputs.has(input) }
  }
}

// Whether `inputs` has the inputs of each define that is among its first `count`.
pub spec fn follows_calls(inputs: [Input], defines: [Define], count: Int) -> Bool {
  every place in 0..min(count, inputs.size) {
    if inputs[place] is :define(at) and defines.get(at) is some(define) {
      has_inputs_of(inputs, define.formula)
    }
  }
}

// A lesson is only left out if `wanted` earlier ones are of its sort.
fn first_of_each_sort(aspects: [Input], wanted: Size, machine: Machine) -> List<Rank> {
  claim witness.is_ascending(result) and every rank in result { rank < machine.lessons.size }
  claim every rank in 0..machine.lessons.size {
    is_among(rank, result)
      or count_before(rank, sort_of(rank, aspects, machine.facts), aspects, machine.facts) >= wanted
  }

  var ranks = List<Rank>(), counts = Map<List<Int>, Int>()
  for rank in 0..machine.lessons.size {
    invariant witness.is_ascending(ranks) and every kept in ranks { kept < rank }
    invariant every sort: List<Int> {
      (counts.get(sort) else 0) == count_before(rank, sort, aspects, machine.facts)
    }

    invariant every done in 0..rank {
      is_among(done, ranks)
        or count_before(done, sort_of(done, aspects, machine.facts), aspects, machine.facts)
          >= wanted
    }

    edit count = counts.get_or_insert(sort(rank, aspects, machine), 0)
    count += 1
    if count <= wanted { ranks.push(rank) }
  }

  ranks
}

fn sort(rank: Rank, aspects: [Input], machine: Machine) -> List<Int> {
  claim result == sort_of(rank, aspects, machine.facts)

  lesson = machine.lessons[rank]
  aspects.map(aspect => if aspect is :field(field) {
    machine.field(rank, field)
  } else {
    Int(runs(lesson, :a)) + 2 * Int(runs(lesson, :b))
  })
}

spec fn value_of(rank: Int, aspect: Input, facts: Facts) -> Int {
  if aspect is :field(field) {
    facts.field(rank, field)
  } else {
    Int(facts.runs(rank, 0)) + 2 * Int(facts.runs(rank, 1))
  }
}

spec fn sort_of(rank: Int, aspects: [Input], facts: Facts) -> [Int] {
  aspects.map(aspect => value_of(rank, aspect, facts))
}

spec fn count_before(rank: Int, sort: [Int], aspects: [Input], facts: Facts) -> Int {
  range_list(0, rank).count(earlier => sort_of(earlier, aspects, facts) == sort)
}

spec fn place_in_sort(rank: Int, aspects: [Input], facts: Facts) -> Int {
  count_before(rank, sort_of(rank, aspects, facts), aspects, facts)
}

// Whether `next` links all of the lessons of each sort that come before `end`, in order.
spec fn is_chain(next: Map<Rank, Rank>, aspects: [Input], facts: Facts, end: Int) -> Bool {
  (every rank, later in next {
    rank < later < end
      and sort_of(rank, aspects, facts) == sort_of(later, aspects, facts)
      and place_in_sort(later, aspects, facts) == place_in_sort(rank, aspects, facts) + 1
  })
    and every rank in 0..end {
      place_in_sort(rank, aspects, facts) == 0 or any _, later in next { later == rank }
    }
}
