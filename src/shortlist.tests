fn in_order(candidates: [Candidate]) -> List<Candidate> {
  candidates.sorted_by(each => (each.lessons[..], each.binding))
}

test "with no capacity, only the witness is kept" {
  var found = Shortlist(0, is_by_set: true)
  for binding, lessons in [[3, 0], [2, 1], [2, 1], [4, 0]] {
    found.offer(Candidate { binding, lessons: witness.proof_set(lessons.map(rank => Size(rank))) })
  }

  expect found.into_list() == [Candidate { binding: 1, lessons: [2, 1] }]
}

// Each mask is a set of four lessons, and is offered under a binding of its own.
test "the first breaches are kept, and one more" (masks: List<u8>, is_by_set: Bool) {
  capacity = each(0, 1, 2, 5, 16)
  var found = Shortlist(capacity, is_by_set), all = List<Candidate>()
  for binding, mask in masks {
    ranks = List.filled_by(4, rank => Size(rank)).filter(rank => (mask >> rank & 1) == 1)
    candidate = Candidate { binding, lessons: witness.proof_set(ranks) }
    found.offer(candidate)
    if not (is_by_set and all.any(each => each.lessons == candidate.lessons)) {
      all.push(candidate)
    }
  }

  expected = in_order(all)
  expect found.next == expected.get(capacity)
  expect in_order(found.into_list()) == expected.first_items(capacity + 1)
}

test "it has every set only if none that comes before `next` is missing" {
  var found = Shortlist(2, is_by_set: true)
  for lessons in [ProofSet([1, 0]), [5, 1], [9, 0]] {
    found.offer(Candidate { binding: 0, lessons })
  }

  expect found.has_every_set(2, [0, 1, 9])
  expect not found.has_every_set(2, [0, 1, 5, 9])

  found.offer(Candidate { binding: 1, lessons: [5, 0] })
  expect found.has_every_set(2, [0, 1, 5, 9])
}
