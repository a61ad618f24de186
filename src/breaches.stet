// The search skips breaches that only repeat an earlier one: those with a later lesson that looks
// alike, and those with a later value for a variable that the rule ignores. This puts them back,
// and puts all of them in order (R16, R17).
part proofs/breaches

import sorted { SortedMap }
import ./bindings { Bindings }
import ./meaning {
  Facts, are_in_list_order, comes_before, fit_in_code, is_at, is_binding, is_reached,
}
import ./lookalikes
import ./model { Rule }
import ./witness { ProofSet, Rank, is_among, is_set, power_of_two, weight }

// `binding` has the values of the rule's `each` variables. For `at most N`, `lessons` has the first
// N + 1 matches, and `surplus` has the rest, in ascending order.
pub data Breach { lessons: ProofSet, binding: List<Int>, surplus: List<Rank> = [] }

// R17: lists compare item by item, just as R13 compares sets and R11 orders bindings.
pub Breach is Ordered

// What was skipped. `lessons` has the next look-alike of each lesson that has one.
pub type Skipped = lessons(Map<Rank, Rank>) | bindings(Bindings)

// Breaches that wait for their turn. One that is added twice is there once.
type Queue { map: SortedMap<Breach, ()> }
  claim @map.is_valid()

spec fn Queue.has(self, breach: Breach) -> Bool {
  any entry in @map.entries() { entry.key == breach }
}

fn Queue.new() -> Queue {
  claim every breach: Breach { not result.has(breach) }

  Queue { map: SortedMap() }
}

fn Queue.add_all(edit self, take more: List<Breach>) {
  claim every breach: Breach {
    @has(breach) == ((old self).has(breach) or (old more).has(breach))
  }

  for at, added in take more {
    invariant @map.is_valid() and every breach: Breach {
      @has(breach) == ((old self).has(breach) or (old more)[..at].has(breach))
    }

    _ = @map.put(added, ())
  }
}

fn Queue.pop_first(edit self) -> Breach? {
  claim every breach: Breach { (old self).has(breach) == (@has(breach) or result == breach) }
  claim every breach: Breach {
    if @has(breach) { result is some(first) and first < breach }
  }

  @map.pop_first()?.key
}

// The first `wanted` of the breaches that were `found`, and of those that they stand for.
pub fn first_of_all(
  take found: List<Breach>,
  skipped: Skipped,
  wanted: Size,
  scope: ProofOnly<Scope>,
) -> List<Breach> {
  proved require skipped.fits(scope), every each in found { scope.has(each) }
  claim is_closure(result, old found, skipped, wanted, scope)

  var first = List<Breach>(), waiting = Queue()
  waiting.add_all(found)
  while first.size < wanted {
    invariant is_under_way(first, waiting, old found, skipped, scope) and first.size <= wanted

    spec before = waiting
    breach = waiting.pop_first() else break
    spec rest = waiting
    later = skipped.after(breach, scope)
    spec added = later
    waiting.add_all(later)
    proof one_breach_on(first, breach, added, before, rest, waiting, old found, skipped, scope)
    first.push(breach)
  }

  proof ends_closed(first, waiting, old found, skipped, wanted, scope)
  first
}

// The breaches that are one step on from this one. Each that was skipped is some steps on from one
// that wasn't.
fn Skipped.after(self, breach: Breach, scope: ProofOnly<Scope>) -> List<Breach> {
  proved require @fits(scope), scope.has(breach)
  claim @are_steps(breach, result, scope)

  match self {
    :lessons(next_alike) => {
      var later = List<Breach>()
      for at, rank in breach.lessons {
        invariant every each in later { scope.has(each) and breach < each }
        invariant every done in breach.lessons[..at] {
          if next_alike.get(done) is some(next) and not breach.lessons.has(next) {
            any each in later {
              each.binding == breach.binding and is_swap(breach.lessons, done, next, each.lessons)
            }
          }
        }

        next = next_alike.get(rank) else continue
        if breach.lessons.has(next) { continue }
        var swapped = List<Rank>()
        swapped.extend(breach.lessons)
        swapped[at] = next
        step = Breach { binding: breach.binding, lessons: witness.proof_set(swapped) }
        proof swap_is_a_step(breach, rank, next, step, scope)
        later.push(step)
      }

      later
    }
    :bindings(all) => {
      binding = all.next_alike(breach.binding) else return []
      proof alike_are_listed(scope.rule, scope.facts, breach.binding, binding, breach.lessons)
      [Breach { binding, lessons: breach.lessons }]
    }
  }
}
