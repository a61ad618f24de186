// Keeps the first few of the breaches that a search comes upon, in whatever order it does (R17).
import ./witness { Candidate, ProofSet, Rank, is_earlier, is_no_later, weight }

// `held` has the first `room` breaches, with the latest on top. `next` is the first of the rest, so
// with no room it is the witness. If `is_by_set`, a set is one breach whatever its binding, and
// `sets` has those that are held.
pub type Shortlist {
  pub readonly room: Size,
  pub readonly is_by_set: Bool,
  held: Heap<Candidate> = Heap(),
  sets: Set<ProofSet> = Set(),
  pub readonly next: Candidate? = none,
}
  claim @held.size <= @room
  claim every set in @sets {
    @is_by_set and any each in @held.items() { each.lessons == set }
  }

pub spec fn Shortlist.all(self) -> [Candidate] {
  if @next is some(next) { @held.items() + [next] } else { @held.items() }
}

// Whether the set `ranks` of this binding is a breach that is held, or comes no sooner than `next`.
pub spec fn Shortlist.covers(self, binding: Int, ranks: [Int]) -> Bool {
  is_no_later(@next, binding, ranks) or any each in @held.items() {
    if @is_by_set {
      weight(each.lessons) == weight(ranks) and each.binding <= binding
    } else {
      each.binding == binding and weight(each.lessons) <= weight(ranks)
    }
  }
}

// Whether it has only had more breaches offered since it was `before`.
pub spec fn Shortlist.follows(self, before: Shortlist) -> Bool {
  @room == before.room
    and @is_by_set == before.is_by_set
    and (every each in before.held.items() {
      @held.items().has(each) or is_no_later(@next, each.binding, each.lessons)
    })
    and if before.next is some(next) {
      is_no_later(@next, next.binding, next.lessons)
    } else {
      true
    }
}

pub spec fn Shortlist.is_up_to(self, binding: Int) -> Bool {
  every each in @all() { each.binding <= binding }
}

pub fn Shortlist.new(room: Size, is_by_set: Bool) -> Shortlist {
  claim result.room == room and result.is_by_set == is_by_set and result.all().size == 0

  Shortlist { room, is_by_set }
}

fn is_later(a: Candidate, b: Candidate) -> Bool {
  is_earlier(b.lessons, a.lessons)
    or (a.binding > b.binding and not is_earlier(a.lessons, b.lessons))
}

// Bindings must be offered in their order, since a set keeps the one that it first came with.
pub fn Shortlist.offer(edit self, take found: Candidate) {
  spec offered = old found
  proved require @is_up_to(found.binding)
  claim @follows(old self) and @covers(offered.binding, offered.lessons)
  claim every each in @all() { each == offered or (old self).all().has(each) }

  if @sets.has(found.lessons) { return }
  left_out = @hold(found) else return
  @next = if @next is some(next) { witness.choose([next, left_out]) } else { left_out }
}

// Returns the breach that there is no room for, if any.
fn Shortlist.hold(edit self, take found: Candidate) -> Candidate? {
  is_full = @held.size >= @room
  if is_full and not (@held.peek() is some(latest) and is_later(latest, found)) { return found }
  if @is_by_set { @sets.add(found.lessons) }
  if not is_full {
    @held.push(found, is_later)
    return none
  }

  left_out = @held.replace_first(found, is_later)
  _ = @sets.swap_remove(left_out.lessons)
  left_out
}

// Whether nothing would change if `chosen` were offered with any `count` of `ranks`. Those are in
// ascending order, and come before all of `chosen`.
pub fn Shortlist.has_every_set(self, count: Size, ranks: [Rank], chosen: ProofSet = []) -> Bool {
  if @next is some(next) and not is_earlier(chosen, next.lessons) { return true }
  if count == 0 { return @sets.has(chosen) }
  for at, rank in ranks {
    if not @has_every_set(count - 1, ranks[..at], copy chosen + [rank]) { return false }
  }

  true
}

// The breaches that are held, and `next`, in no order.
pub fn Shortlist.into_list(take self) -> List<Candidate> {
  claim result == (old self).all()

  Shortlist { held, next, .. } = take self
  var all = held.into_list()
  if next is some(last) { all.push(last) }
  all
}
