// Keeps the first few of the breaches that a search comes upon, in whatever order it does (R17).
import ./witness { Candidate, ProofSet, is_earlier }

// `held` has the first `room` breaches, with the latest on top. `next` is the first of the rest, so
// with no room it is the witness. If `is_by_set`, a set is one breach whatever its binding, and
// `sets` has those that are held.
pub type Shortlist {
  room: Size,
  is_by_set: Bool,
  held: Heap<Candidate> = Heap(),
  sets: Set<ProofSet> = Set(),
  pub readonly next: Candidate? = none,
}

pub fn Shortlist.new(room: Size, is_by_set: Bool) -> Shortlist { Shortlist { room, is_by_set } }

fn is_later(a: Candidate, b: Candidate) -> Bool {
  is_earlier(b.lessons, a.lessons)
    or (a.binding > b.binding and not is_earlier(a.lessons, b.lessons))
}

// Bindings must be offered in their order, since a set keeps the one that it first came with.
pub fn Shortlist.offer(edit self, take found: Candidate) {
  if @sets.has(found.lessons) { return }
  left_out = @hold(found) else return
  @next = if @next is some(next) { witness.choose([next, left_out]) } else { left_out }
}

// Returns the breach that there is no room for, if any.
fn Shortlist.hold(edit self, take found: Candidate) -> Candidate? {
  is_full = @held.size >= @room
  if is_full and not (@held.peek() is some(latest) and is_later(latest, found)) { return found }
  if @is_by_set { @sets.add(found.lessons) }
  if not is_full {
    @held.push(found, is_later)
    return none
  }

  left_out = @held.replace_first(found, is_later)
  _ = @sets.swap_remove(left_out.lessons)
  left_out
}

// The breaches that are held, and `next`, in no order.
pub fn Shortlist.into_list(take self) -> List<Candidate> {
  Shortlist { held, next, .. } = take self
  var all = held.into_list()
  if next is some(last) { all.push(last) }
  all
}
