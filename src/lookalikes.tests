// On the uniform draft, hundreds of lessons look alike to a rule that only reads their days.
import ./drafts { Draft }

test "of lessons that look alike, only the first few are tried" {
  // Comparing with `true` keeps each rule from being taken apart.
  circle = "a.day < b.day and b.day < e.day and e.day < f.day and f.day < a.day"
  expect Draft.uniform.run("never a, b, e, f where ({circle}) == true") == ["q: ok"]
  last_day = "a.day == d4 and b.day == d4 and e.day == d4 and f.day == d4"
  expect Draft.uniform.run("never a, b, e, f where ({last_day}) == true")
    == ["q: broken by L2400 L2401 L2402 L2403"]
}

test "a list is made of look-alike lessons without trying them" {
  // Comparing with `true` keeps each rule from being taken apart.
  circle = "a.day < b.day and b.day < e.day and e.day < f.day and f.day < a.day"
  expect Draft.uniform.run("never a, b, e, f where ({circle}) == true", max_shown: 1_000_000)
    == ["q: ok"]
  last_day = "a.day == d4 and b.day == d4 and e.day == d4 and f.day == d4"
  lines = Draft.uniform.run("never a, b, e, f where ({last_day}) == true", max_shown: 100)
  expect lines[0] == "q: more than 100 breaches"
  expect lines[100..] == ["q: broken by L2403 L2404 L2406 L2408"]
}

test "a set that can be reached from several earlier ones is listed once" {
  // L0 to L29 all look alike.
  sets = ["L0 L1", "L0 L2", "L1 L2", "L0 L3", "L1 L3", "L2 L3"]
  expect Draft.uniform.run("never a, b where a.day == b.day", max_shown: 6)[1..]
    == sets.map(set => "q: broken by {set}")
}
