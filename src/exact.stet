// Exact integers (R9). A chain of defines can double its argument 200 times, so no fixed width is
// enough, but ordinary numbers shouldn't pay for an allocation.
import big

// A number is `large` only if it doesn't fit in an Int, so `==` compares values.
pub type Value = small(Int) | large(Large)
pub type Large = big.Integer where it.to_int() is none

pub spec fn Value.number(self) -> Int {
  match self {
    :small(number) => number
    :large(number) => number.value()
  }
}

pub spec fn numbers(values: [Value]) -> [Int] { values.map(value => value.number()) }

// A number has just one form, so a lookup by its value can't miss it.
proof fn has_one_form(a: Value, b: Value) {
  claim (a == b) == (a.number() == b.number())

  if a is :large(first) and b is :large(second) { first.equals_by_value(second) }
}

pub proof fn lists_have_one_form(a: [Value], b: [Value]) {
  require numbers(a) == numbers(b)
  claim a == b

  prove every at in 0..a.size { a[at] == b[at] } by { has_one_form(a[at], b[at]) }
}

pub inline fn Value.plus(self, other: Value) -> Value {
  claim result.number() == @number() + other.number()

  if self is :small(a) and other is :small(b) and a.checked_add(b) is some(sum) {
    return :small(sum)
  }

  narrowed(@widened().add(other.widened()))
}

pub inline fn Value.minus(self, other: Value) -> Value {
  claim result.number() == @number() - other.number()

  if self is :small(a) and other is :small(b) and a.checked_sub(b) is some(difference) {
    return :small(difference)
  }

  narrowed(@widened().sub(other.widened()))
}

// Returns -1, 0 or 1 if this is less than, equal to or greater than `other`.
pub inline fn Value.compare(self, other: Value) -> Int {
  claim result == Int(@number() > other.number()) - Int(@number() < other.number())

  if self is :small(a) and other is :small(b) { return Int(a > b) - Int(a < b) }
  @widened().compare(other.widened())
}

fn Value.widened(self) -> big.Integer {
  match self {
    :small(number) => big.Integer.from_int(number)
    :large(number) => number
  }
}

fn narrowed(take number: big.Integer) -> Value {
  if number.to_int() is some(small) { :small(small) } else { :large(number) }
}

test "sums and differences are exact" (a: Int, b: Int, c: Int) {
  value = Value.small(a).plus(:small(b)).minus(:small(c))
  expected = i128(a) + i128(b) - i128(c)
  expect value.widened().to_i128() == expected
  expect value.compare(:small(a)) == Int(b > c) - Int(b < c)
  expect value.plus(:small(c)).minus(:small(b)) == :small(a)
}
