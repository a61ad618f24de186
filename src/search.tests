// That the search's answers are right is tested in report.tests. Each of these has so many lessons
// or bindings that it only ends in time if the search skips what can't matter.
import ./drafts { Draft }

test "an early breach is found without visiting the later lessons" {
  expect Draft.uniform.run(
    "never a, b, e, f where a.period + b.period + e.period + f.period > 5 and a.teacher != t0"
  ) == ["q: broken by L0 L1 L30 L31"]
}

test "sets that can't beat the best so far are skipped" {
  expect Draft.uniform.run(
    "never a, b, e, f where f.day == d4 and (a.teacher != f.teacher or a.period > 1)"
  ) == ["q: broken by L0 L1 L2 L2400"]
}

test "a runaway rule gives its first breaches without looking for the rest" {
  (rule, last) = each(
    ("never a, b, e, f where true", "L3 L4 L6 L8"),
    ("never a, b, e, f where a.teacher != b.teacher or clash(e, f)", "L3 L4 L6 L8"),
    ("never a, b, e, f where f.day == d4 and a.teacher != f.teacher", "L0 L6 L9 L2400"),
  )
  lines = Draft.uniform.run(rule, max_shown: 100)
  expect lines[0] == "q: more than 100 breaches" and lines[100..] == ["q: broken by {last}"]
}

test "the bindings after an unbeatable one are skipped" {
  binds = List.filled_by(30, index => "p{index}: period").join(", ")
  sum = List.filled_by(30, index => "p{index}").join(" + ")
  body = each("never l", "at most 0 l")
  expect Draft.uniform.run("each {binds}: {body} where {sum} > 31")[0]
    .ends_with("p28=1 p29=3 by L0")
  expect Draft.uniform.run("each {binds}: at least 1 l where {sum} < 32")[0]
    .ends_with("p28=1 p29=3 by -")
}

test "a runaway `never` skips the bindings that can't add to its list" {
  binds = List.filled_by(30, index => "p{index}: period").join(", ")
  sum = List.filled_by(30, index => "p{index}").join(" + ")
  (body, ending) = each(
    ("never a where", "by L99"),
    ("never a, b where", "by L8 L14"),
    ("never a, b, e, f where a.teacher != b.teacher and", "by L3 L4 L6 L8"),
  )
  lines = Draft.uniform.run("each {binds}: {body} {sum} > 31", max_shown: 100)
  expect lines[0] == "q: more than 100 breaches" and lines.size == 101
  expect lines[100].ends_with("p28=1 p29=3 {ending}")
}

test "a variable that the rule doesn't mention takes only its first value" {
  binds = List.filled_by(70, index => "w{index}: week").join(", ")
  line = Draft.uniform.run("each t: teacher, {binds}: never l where l.teacher == t and t == t29")[0]
  expect line.starts_with("q: broken for t=t29 w0=A ") and line.ends_with(" w69=A by L29")
}

test "a variable that the rule doesn't mention gives more breaches, and no more work" {
  binds = List.filled_by(70, index => "w{index}: week").join(", ")
  head = "each {binds}, t: teacher:"
  expect Draft.uniform.run("{head} at least 100 l where l.teacher == t", max_shown: 100)
    == ["q: ok"]
  expect Draft.uniform.run("{head} never l where l.teacher == t and t == t29", max_shown: 100)[0]
    == "q: 100 breaches"
  rule = "{head} at least 1 l where l.teacher == t and t != t3 and t != t7"
  lines = Draft.uniform.run(rule, max_shown: 6)
  expect lines[0] == "q: more than 6 breaches" and lines.size == 7
  expect lines[6].ends_with(" w67=A w68=B w69=A t=t7 by - (1 short)")
}
