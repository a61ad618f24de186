// Lessons, filed by the values of some terms.
import ./exact { Value, numbers }
import ./witness { Rank, is_among, is_ascending }

pub type Lookup { groups: Map<List<Value>, List<Rank>> = Map() }
  claim every _, ranks in @groups { is_ascending(ranks) }

// A key as claims see it. Its numbers have no limit.
pub spec data Key { numbers: List<Int> }

pub spec fn Lookup.has(self, key: Key, rank: Int) -> Bool {
  any values, ranks in @groups { numbers(values) == key.numbers and is_among(rank, ranks) }
}

pub fn Lookup.new() -> Lookup {
  claim every key: Key, rank: Int { not result.has(key, rank) }

  Lookup {}
}

pub fn Lookup.add(edit self, take values: List<Value>, rank: Rank) {
  proved require every key: Key, other: Rank {
    if @has(key, other) { other < rank }
  }

  claim every key: Key, other: Int {
    @has(key, other)
      == ((old self).has(key, other) or (key.numbers == numbers(old values) and other == rank))
  }

  prove if @groups.get(values) is some(ranks) {
    every other in ranks { @has(Key { numbers: numbers(values) }, other) }
  }

  @groups.get_or_insert(values, []).push(rank)
}

pub fn Lookup.get(self, values: [Value]) -> [Rank] {
  claim is_ascending(result)
  claim every rank: Int {
    is_among(rank, result) == @has(Key { numbers: numbers(values) }, rank)
  }

  prove every other, _ in @groups {
    if numbers(other) == numbers(values) { other == values }
  } by {
    exact.lists_have_one_form(other, values)
  }

  if @groups.get(values) is some(ranks) { ranks } else { [] }
}

// How many other lessons a lesson is filed with, on average.
pub fn Lookup.mean_companions(self) -> F64 {
  var pairs = 0.0, lessons = 0
  for _, ranks in @groups {
    pairs += F64(ranks.size) * F64(ranks.size - 1)
    lessons += ranks.size
  }

  if lessons == 0 { 0.0 } else { pairs / F64(lessons) }
}
