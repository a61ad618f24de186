// Proof sets, and how the earliest one is chosen (R12, R13).
part proofs/witness

// A lesson's place in lesson order, from 0.
pub type Rank = Size

// A set of lessons, listed from its last lesson to its first.
pub type ProofSet = List<Rank> where every i in 1..it.size { it[i - 1] > it[i] }

pub data Candidate { binding: Int, lessons: ProofSet }

pub spec fn is_among(rank: Int, ranks: [Rank]) -> Bool {
  any each in ranks { each == rank }
}

pub spec fn are_different(ranks: [Int]) -> Bool {
  every j in 0..ranks.size {
    every i in 0..j { ranks[i] != ranks[j] }
  }
}

pub spec fn is_ascending(ranks: [Rank]) -> Bool {
  every j in 0..ranks.size {
    every i in 0..j { ranks[i] < ranks[j] }
  }
}

// `ranks` may be in any order, but mustn't repeat a lesson.
pub fn proof_set(ranks: [Rank]) -> ProofSet {
  claim is_permutation(result, ranks) and weight(result) == weight(ranks)

  ranks.sorted().reversed()
}

// The set that comes where these lessons would, if one that is repeated counted each time. Two of
// one lesson weigh as much as the next.
pub fn with_same_weight(ranks: [Rank]) -> ProofSet {
  claim weight(result) == weight(ranks)

  var set = List<Rank>()
  for at, rank in ranks {
    invariant weight(set) == weight(ranks[..at])

    var carry = rank
    while set.find(carry) is some(place) {
      invariant weight(set) + power_of_two(carry) == weight(ranks[..at]) + power_of_two(rank)

      _ = set.remove(place)
      carry += 1
    }

    set.push(carry)
  }

  proof_set(set)
}

pub spec fn power_of_two(exponent: Int) -> Int {
  claim result >= 1

  if exponent <= 0 { 1 } else { 2 * power_of_two(exponent - 1) }
}

// The sum of 2 to the power of each rank.
pub spec fn weight(ranks: [Int]) -> Int {
  claim result >= 0 and result == ranks.sum(rank => power_of_two(rank))

  if ranks.size == 0 { 0 } else { power_of_two(ranks[0]) + weight(ranks[1..]) }
}

// P2: whether `first` is strictly earlier than `second`.
pub fn is_earlier(first: ProofSet, second: ProofSet) -> Bool {
  claim result == (weight(first) < weight(second))

  for at in 0..min(first.size, second.size) {
    invariant weight(first) - weight(first[at..]) == weight(second) - weight(second[at..])

    if first[at] < second[at] {
      proof outweighs(second[at], first[at..])
      return true
    }

    if first[at] > second[at] {
      proof outweighs(first[at], second[at..])
      return false
    }
  }

  first.size < second.size
}

// P3: the earliest lessons that break `at most limit`, given the matching ones in ascending order.
pub fn at_most(limit: Size, matching: [Rank]) -> List<Rank>? {
  claim (result is not none) == (matching.size > limit)
  claim if result is some(ranks) { ranks == matching[..limit + 1] }

  if matching.size > limit { copy matching[..limit + 1] } else { none }
}

// R12: the set that breaks `at least needed`, given the matching lessons.
pub fn at_least(needed: Size, matching: [Rank]) -> List<Rank>? {
  claim (result is not none) == (matching.size < needed)
  claim if result is some(ranks) { ranks == matching }

  if matching.size < needed { copy matching } else { none }
}

// The first `wanted` lessons that are in either list, or all of them if there are fewer. One that
// is in both counts once.
pub fn first_of_both(a: [Rank], b: [Rank], wanted: Size) -> List<Rank> {
  proved require is_ascending(a), is_ascending(b)
  claim is_ascending(result) and result.size <= wanted
  claim every rank in result { is_among(rank, a) or is_among(rank, b) }
  claim every rank: Int {
    if has_or_ends_before(rank, a, wanted) or has_or_ends_before(rank, b, wanted) {
      has_or_ends_before(rank, result, wanted)
    }
  }

  var merged = List<Rank>(), i = 0, j = 0
  while merged.size < wanted and (i < a.size or j < b.size) {
    invariant every rank in merged {
      (i == a.size or rank < a[i]) and (j == b.size or rank < b[j])
    }

    invariant every rank: Int {
      is_among(rank, merged) == (is_among(rank, a[..i]) or is_among(rank, b[..j]))
    }

    next = if j == b.size or (i < a.size and a[i] < b[j]) { a[i] } else { b[j] }
    merged.push(next)
    if a.get(i) == next { i += 1 }
    if b.get(j) == next { j += 1 }
  }

  merged
}

// Whether a list of the first `wanted` lessons has this one, or is full before it.
pub spec fn has_or_ends_before(rank: Int, first: [Rank], wanted: Int) -> Bool {
  is_among(rank, first) or (first.size == wanted and every earlier in first { earlier < rank })
}

// P4: the candidate with the earliest set, and the least binding number among ties.
pub fn choose(candidates: [Candidate]) -> Candidate? {
  claim (result is none) == candidates.is_empty()
  claim if result is some(chosen) { candidates.has(chosen) }
  claim if result is some(chosen) {
    every other in candidates { is_as_good(chosen, other) }
  }

  if candidates.is_empty() { return none }
  var best = 0
  for at, candidate in candidates {
    leader = candidates[best]
    if is_earlier(candidate.lessons, leader.lessons) {
      best = at
    } else if candidate.binding < leader.binding
        and not is_earlier(leader.lessons, candidate.lessons) {
      best = at
    }
  }

  candidates[best]
}

spec fn is_as_good(chosen: Candidate, other: Candidate) -> Bool {
  weight(chosen.lessons) < weight(other.lessons)
    or (weight(chosen.lessons) == weight(other.lessons) and chosen.binding <= other.binding)
}

// Whether `best` beats the set `ranks` of this binding, or ties with it.
pub spec fn is_no_later(best: Candidate?, binding: Int, ranks: [Int]) -> Bool {
  best is some(chosen)
    and (weight(chosen.lessons) < weight(ranks)
      or (weight(chosen.lessons) == weight(ranks) and chosen.binding <= binding))
}
