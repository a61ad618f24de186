test "a set that can be reached from several earlier ones is listed once" {
  // Lessons 0 to 3 all look alike.
  skipped = Skipped.lessons(Map.of_pairs([(Rank(0), Rank(1)), (1, 2), (2, 3)]))
  first = first_of_all([Breach { lessons: [1, 0], binding: [] }], skipped, 9)
  expect first.map(each => each.lessons) == [[1, 0], [2, 0], [2, 1], [3, 0], [3, 1], [3, 2]]
}
