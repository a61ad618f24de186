part of witness

pub proof fn power_grows(low: Int, high: Int) {
  require 0 <= low < high
  claim 2 * power_of_two(low) <= power_of_two(high)
}

// One lesson outweighs any set of earlier ones.
proof fn outweighs(rank: Rank, earlier: [Rank]) {
  require every i in 1..earlier.size { earlier[i - 1] > earlier[i] }
  require earlier.size == 0 or earlier[0] < rank
  claim weight(earlier) < power_of_two(rank)

  if earlier.size > 0 { outweighs(earlier[0], earlier[1..]) }
}

// A set that lies wholly before the horizon is earlier than any that doesn't.
pub proof fn horizon_divides(inside: [Int], outside: [Int], horizon: Int) {
  require are_different(inside), every rank in inside { 0 <= rank < horizon }
  require horizon >= 0, any rank in outside { rank >= horizon }
  claim weight(inside) < weight(outside)

  weight_below(inside, horizon)
  if outside.find_where(rank => rank >= horizon) is some(at) {
    if outside[at] > horizon { power_grows(horizon, outside[at]) }
  }
}

pub proof fn weight_below(ranks: [Int], horizon: Int) {
  require are_different(ranks), horizon >= 0, every rank in ranks { 0 <= rank < horizon }
  decreases horizon
  claim weight(ranks) < power_of_two(horizon)

  if horizon > 0 {
    if ranks.find_where(rank => rank == horizon - 1) is some(at) {
      weight_below(ranks.without(at), horizon - 1)
    } else {
      weight_below(ranks, horizon - 1)
    }
  }
}

// No set is earlier than as many of the very first lessons.
pub proof fn least_weight(ranks: [Int]) {
  require are_different(ranks), every rank in ranks { rank >= 0 }
  decreases ranks.size
  claim weight(ranks) >= power_of_two(ranks.size) - 1

  if ranks.find_where(rank => rank >= ranks.size - 1) is some(at) {
    if ranks[at] >= ranks.size { power_grows(ranks.size - 1, ranks[at]) }
    least_weight(ranks.without(at))
  } else if ranks.size > 0 {
    pigeonhole_in_range(ranks, rank => rank, 0, ranks.size - 1)
  }
}

pub proof fn part_is_no_later(part: [Int], whole: [Int]) {
  require are_different(part), every rank in part { whole.has(rank) }
  decreases part.size
  claim weight(part) <= weight(whole) and part.size <= whole.size
  claim if part.size == whole.size { weight(part) == weight(whole) }

  if part.size > 0 and whole.find_where(rank => rank == part[0]) is some(at) {
    part_is_no_later(part[1..], whole.without(at))
  }
}

pub proof fn same_members(part: [Int], whole: [Int]) {
  require are_different(part), part.size == whole.size, every rank in part { whole.has(rank) }
  decreases part.size
  claim is_permutation(part, whole)

  if part.size > 0 and whole.find_where(rank => rank == part[0]) is some(at) {
    same_members(part[1..], whole.without(at))
  }
}

pub proof fn descending_are_different(ranks: [Int]) {
  require every i in 1..ranks.size { ranks[i - 1] > ranks[i] }
  claim every j in 0..ranks.size {
    every i in 0..j { ranks[i] > ranks[j] }
  }
}

// Sets are in the same order as their lists.
pub proof fn lists_compare_alike(a: [Rank], b: [Rank]) {
  require every i in 1..a.size { a[i - 1] > a[i] }
  require every i in 1..b.size { b[i - 1] > b[i] }
  decreases a.size
  claim (a < b) == (weight(a) < weight(b)) and (a == b) == (weight(a) == weight(b))

  if a.size > 0 and b.size > 0 {
    if a[0] < b[0] { outweighs(b[0], a) }
    if b[0] < a[0] { outweighs(a[0], b) }
    lists_compare_alike(a[1..], b[1..])
  }
}

pub spec fn is_set(ranks: [Int]) -> Bool {
  are_different(ranks) and every rank in ranks { rank >= 0 }
}

// Only one set has each weight.
pub proof fn same_weight(a: [Int], b: [Int]) {
  require is_set(a), is_set(b), weight(a) == weight(b)
  claim is_permutation(a, b)

  same_weight_below(a, b, max(a.max() else 0, b.max() else 0) + 1)
}

proof fn same_weight_below(a: [Int], b: [Int], horizon: Int) {
  require is_set(a), is_set(b), weight(a) == weight(b), horizon >= 0
  require every rank in a { rank < horizon }, every rank in b { rank < horizon }
  decreases horizon
  claim is_permutation(a, b)

  if horizon > 0 {
    match (a.find_where(rank => rank == horizon - 1), b.find_where(rank => rank == horizon - 1)) {
      (some(i), some(j)) => same_weight_below(a.without(i), b.without(j), horizon - 1)
      (some(_), none) => horizon_divides(b, a, horizon - 1)
      (none, some(_)) => horizon_divides(a, b, horizon - 1)
      (none, none) => same_weight_below(a, b, horizon - 1)
    }
  }
}
