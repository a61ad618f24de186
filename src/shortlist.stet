// Keeps the first few of the breaches that a search comes upon, in whatever order it does (R17).
import ./witness { Candidate, ProofSet, Rank, is_earlier, is_no_later, weight }

// `held` has the first `capacity` breaches, with the latest on top. `next` is the first of the
// rest, so with no capacity it is the witness. If `is_by_set`, a set is one breach whatever its
// binding, and `sets` has those that are held.
pub type Shortlist {
  pub readonly capacity: Size,
  pub readonly is_by_set: Bool,
  held: Heap<Candidate> = Heap(),
  sets: Set<ProofSet> = Set(),
  pub readonly next: Candidate? = none,
}
  claim @held.size <= @capacity and is_heap(@held.items(), is_later)
  claim @held.items().all_distinct(each => identity(each, @is_by_set))
  claim if @next is some(next) {
    @held.size == @capacity and every each in @held.items() { is_ahead(each, next, @is_by_set) }
  }

  claim every each in @held.items() { @sets.has(each.lessons) == @is_by_set }
  claim every set in @sets {
    @is_by_set and any each in @held.items() { each.lessons == set }
  }

// What tells one breach from another (R16).
pub spec fn identity(breach: Candidate, is_by_set: Bool) -> Int {
  if is_by_set { weight(breach.lessons) } else { breach.binding }
}

spec fn is_ahead(a: Candidate, b: Candidate, is_by_set: Bool) -> Bool {
  is_no_later(a, b.binding, b.lessons) and identity(a, is_by_set) != identity(b, is_by_set)
}

// Whether a breach of this binding may be offered. If it isn't by set, a binding has only one.
pub spec fn Shortlist.is_open_to(self, binding: Int) -> Bool {
  @is_up_to(if @is_by_set { binding } else { binding - 1 })
}

pub spec fn Shortlist.all(self) -> [Candidate] {
  if @next is some(next) { @held.items() + [next] } else { @held.items() }
}

// Whether the set `ranks` of this binding is a breach that is held, or comes no sooner than `next`.
pub spec fn Shortlist.covers(self, binding: Int, ranks: [Int]) -> Bool {
  is_no_later(@next, binding, ranks)
    or any each in @held.items() { @is_same_breach(each, binding, ranks) }
}

// Whether the set `ranks` of this binding is only another form of `breach`, and no sooner.
pub spec fn Shortlist.is_same_breach(self, breach: Candidate, binding: Int, ranks: [Int]) -> Bool {
  if @is_by_set {
    weight(breach.lessons) == weight(ranks) and breach.binding <= binding
  } else {
    breach.binding == binding and weight(breach.lessons) <= weight(ranks)
  }
}

// Whether it has only had more breaches offered since it was `before`.
pub spec fn Shortlist.follows(self, before: Shortlist) -> Bool {
  @capacity == before.capacity
    and @is_by_set == before.is_by_set
    and (every each in before.held.items() {
      @held.items().has(each) or is_no_later(@next, each.binding, each.lessons)
    })
    and if before.next is some(next) {
      is_no_later(@next, next.binding, next.lessons)
    } else {
      true
    }
}

pub spec fn Shortlist.is_up_to(self, binding: Int) -> Bool {
  every each in @all() { each.binding <= binding }
}

pub fn Shortlist.new(capacity: Size, is_by_set: Bool) -> Shortlist {
  claim result.capacity == capacity and result.is_by_set == is_by_set and result.all().size == 0

  Shortlist { capacity, is_by_set }
}

fn is_later(a: Candidate, b: Candidate) -> Bool {
  claim result == not is_no_later(a, b.binding, b.lessons)

  is_earlier(b.lessons, a.lessons)
    or (a.binding > b.binding and not is_earlier(a.lessons, b.lessons))
}

// Bindings must be offered in their order, since a set keeps the one that it first came with.
pub fn Shortlist.offer(edit self, take found: Candidate) {
  spec offered = old found
  proved require @is_open_to(found.binding)
  claim @follows(old self) and @covers(offered.binding, offered.lessons)
  claim every each in @all() { each == offered or (old self).all().has(each) }

  if @sets.has(found.lessons) { return }
  prove every each in @held.items() {
    identity(each, @is_by_set) != identity(found, @is_by_set)
  } by {
    witness.lists_compare_alike(each.lessons, found.lessons)
  }

  if @held.size < @capacity {
    if @is_by_set { @sets.add(found.lessons) }
    return @held.push(found, is_later)
  }

  var left_out = found
  if @held.peek() is some(latest) and is_later(latest, left_out) {
    if @is_by_set { @sets.add(left_out.lessons) }
    left_out = @held.replace_first(left_out, is_later)
    _ = @sets.swap_remove(left_out.lessons)
  }

  @next = if @next is some(next) { witness.choose([next, left_out]) } else { left_out }
}

pub spec fn Shortlist.has_weight(self, wanted: Int) -> Bool {
  (@next is some(next) and weight(next.lessons) <= wanted)
    or any each in @held.items() { weight(each.lessons) == wanted }
}

pub spec fn are_some_of(some_ranks: [Int], count: Int, ranks: [Rank]) -> Bool {
  some_ranks.size == count
    and witness.are_different(some_ranks)
    and every rank in some_ranks { witness.is_among(rank, ranks) }
}

// Whether nothing would change if `chosen` were offered with any `count` of `ranks`. Those are in
// ascending order, and come before all of `chosen`.
pub fn Shortlist.has_every_set(self, count: Size, ranks: [Rank], chosen: ProofSet = []) -> Bool {
  claim every rest: List<Int> {
    if result and are_some_of(rest, count, ranks) { @has_weight(weight(chosen) + weight(rest)) }
  }

  if @next is some(next) and not is_earlier(chosen, next.lessons) { return true }
  if count == 0 { return @sets.has(chosen) }
  for at, rank in ranks {
    invariant every rest: List<Int> {
      if are_some_of(rest, count, ranks[..at]) { @has_weight(weight(chosen) + weight(rest)) }
    }

    if not @has_every_set(count - 1, ranks[..at], copy chosen + [rank]) { return false }
    prove every rest: List<Int> {
      if are_some_of(rest, count, ranks[..at + 1]) { @has_weight(weight(chosen) + weight(rest)) }
    } by {
      if rest.find_where(each => each == rank) is some(place) {
        prove are_some_of(rest.without(place), count - 1, ranks[..at])
      }
    }
  }

  true
}

// The breaches that are held, and `next`, in no order.
pub fn Shortlist.into_list(take self) -> List<Candidate> {
  claim result == (old self).all()

  Shortlist { held, next, .. } = take self
  var all = held.into_list()
  if next is some(last) { all.push(last) }
  all
}

pub proof fn is_in_order(found: Shortlist) {
  claim found.all().all_distinct(each => identity(each, found.is_by_set))
  claim found.all().size <= found.capacity + 1
  claim if found.next is some(next) {
    found.all().size == found.capacity + 1
      and every each in found.all() { is_no_later(each, next.binding, next.lessons) }
  }
}

// Of the forms of a breach that it covers, it has the first.
pub proof fn has_the_first_form(found: Shortlist, breach: Candidate, binding: Int, ranks: [Int]) {
  require found.all().has(breach), found.covers(binding, ranks)
  require identity(breach, found.is_by_set) == if found.is_by_set { weight(ranks) } else { binding }
  claim found.is_same_breach(breach, binding, ranks)
}
