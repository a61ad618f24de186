test "the set that is complete sooner is earlier" {
  expect is_earlier(proof_set([1, 2]), proof_set([0, 3]))
  expect not is_earlier(proof_set([0, 3]), proof_set([1, 2]))
}

test "a set that runs out first is earlier, and no set is earlier than itself" {
  expect is_earlier([], [0])
  expect is_earlier([900], [900, 0])
  expect not is_earlier([4, 2], [4, 2])
}

test "at most N is broken by the first N + 1 matches" {
  expect at_most(0, []) is none
  expect at_most(2, [3, 5]) is none
  expect at_most(1, [3, 5, 8]) == [3, 5]
}

test "at least N is broken by all the matches, if there are fewer than N" {
  expect at_least(0, []) is none
  expect at_least(2, [3, 5]) is none
  expect at_least(1, []) == []
  expect at_least(3, [3, 5]) == [3, 5]
}

test "the earliest set is chosen, and a tie goes to the first binding" {
  late = Candidate { binding: 0, lessons: [3, 0] }
  early = Candidate { binding: 1, lessons: [2, 1] }
  tied = Candidate { binding: 2, lessons: [2, 1] }
  expect choose([]) is none
  expect choose([late, tied, early]) == early
  expect choose([early, tied, late]) == early
}

test first_of_both {
  [1, 4, 6], [2, 4, 5], 9 => [1, 2, 4, 5, 6]
  [1, 4, 6], [2, 4, 5], 4 => [1, 2, 4, 5]
  [], [3, 7], 1           => [3]
  [3], [3], 0             => []
}
