// The search skips breaches that only repeat an earlier one: those with a later lesson that looks
// alike, and those with a later value for a variable that the rule ignores. This puts them back,
// and puts all of them in order (R16, R17).
import sorted { SortedMap }
import ./bindings { Bindings }
import ./witness { ProofSet, Rank }

// `binding` has the values of the rule's `each` variables. For `at most N`, `lessons` has the first
// N + 1 matches, and `surplus` has the rest, in ascending order.
pub data Breach { lessons: ProofSet, binding: List<Int>, surplus: List<Rank> = [] }

// R17: lists compare item by item, just as R13 compares sets and R11 orders bindings.
pub Breach is Ordered

// What was skipped. `lessons` has the next look-alike of each lesson that has one.
pub type Skipped = lessons(Map<Rank, Rank>) | bindings(Bindings)

// The first `wanted` of the breaches that were `found`, and of those that they stand for.
pub fn first_of_all(take found: List<Breach>, skipped: Skipped, wanted: Size) -> List<Breach> {
  var first = List<Breach>(), waiting = SortedMap<Breach, ()>()
  for breach in take found { _ = waiting.put(breach, ()) }
  while first.size < wanted {
    breach = waiting.pop_first()?.key else break
    for later in take skipped.after(breach) { _ = waiting.put(later, ()) }
    first.push(breach)
  }

  first
}

// The breaches that are one step on from this one. Each that was skipped is some steps on from one
// that wasn't.
fn Skipped.after(self, breach: Breach) -> List<Breach> {
  match self {
    :lessons(next_alike) => breach.lessons.filter_map(rank => {
      next = try next_alike.get(rank)
      if breach.lessons.has(next) { return none }
      swapped = breach.lessons.map(each => if each == rank { next } else { each })
      Breach { binding: breach.binding, lessons: witness.proof_set(swapped) }
    })
    :bindings(all) => {
      binding = all.next_alike(breach.binding) else return []
      [Breach { binding, lessons: breach.lessons }]
    }
  }
}
