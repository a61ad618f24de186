// Finds a rule's witness (R12, R13).
import ./bindings { Bindings }
import ./lesson { Lesson }
import ./machine { Machine, Routine }
import ./model { Rule, Slot }
import ./school { School }
import ./witness { Candidate, Rank }

type Search {
  machine: Machine,
  condition: Routine,
  first_lesson_slot: Slot,
  binding: Int = 0,
  best: Candidate? = none,
}

// Returns none if the rule isn't broken.
pub fn find_witness(
  rule: Rule,
  bindings: Bindings,
  school: School,
  lessons: [Lesson],
  defines: [Routine],
) -> Candidate? {
  var search = Search {
    machine: Machine(school, lessons, defines, rule.each_variables.size + rule.lesson_variables),
    condition: machine.compile(rule.formula),
    first_lesson_slot: rule.each_variables.size,
  }

  while bindings.values(search.binding) is some(values) {
    for slot, value in values { search.machine.set(slot, value) }
    match rule.quantifier {
      :never_all => {
        var chosen = List<Rank>()
        search.assign(edit chosen, rule.lesson_variables)
      }
      :at_most(limit) => if witness.at_most(limit, search.first_matches(limit + 1)) is some(ranks) {
        search.offer(ranks)
      }
      :at_least(needed) => {
        ranks = search.first_matches(needed)
        if ranks.size < needed { search.offer(ranks) }
      }
    }

    search.binding += 1
  }

  search.best
}

// Keeps this proof set of the current binding, if it beats the best so far.
fn Search.offer(edit self, ranks: [Rank]) {
  found = Candidate { binding: @binding, lessons: witness.proof_set(ranks) }
  @best = if @best is some(best) { witness.choose([best, found]) } else { found }
}

// The first `wanted` lessons that the rule is true of, or all of them if there are fewer.
fn Search.first_matches(edit self, wanted: Size) -> List<Rank> {
  var ranks = List<Rank>()
  for rank in 0..@machine.lessons.size {
    if ranks.size == wanted { break }
    @machine.set(@first_lesson_slot, rank)
    if @machine.holds(@condition) { ranks.push(rank) }
  }

  ranks
}

// Tries every way to give different lessons to the variables after those that have `chosen`.
fn Search.assign(edit self, edit chosen: List<Rank>, variables: Size) {
  if chosen.size == variables {
    if @machine.holds(@condition) { @offer(chosen) }
    return
  }

  for rank in 0..@machine.lessons.size {
    if chosen.has(rank) { continue }
    @machine.set(@first_lesson_slot + chosen.size, rank)
    chosen.push(rank)
    @assign(edit chosen, variables)
    _ = chosen.pop()
  }
}
