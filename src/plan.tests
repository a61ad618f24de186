// Each of these rules only ends in time if its lessons are looked up, and in a good order.
import ./drafts { Draft }

test "lessons are looked up by the equations that tie them together" {
  expect Draft.uniform.run(
    "never a, b, e, f where next(e, f) and next(a, e) and next(f, b) and clash(a, b)"
  ) == ["q: ok"]
  expect Draft.uniform.run("""
    each t: teacher, u: teacher, d: day, p: period:
    at least 1 l where l.teacher == t and d == l.day and l.period - p == 0
    """)
    == ["q: ok"]
}

test "a define's equations are used when it is given a sum" {
  defines = """
    define ends_in(p: int, x: lesson, y: lesson, z: lesson) =
      next(x, y) and next(y, z) and z.period == p;
    """
  expect Draft.uniform.run("never a, b, e where ends_in(a.period + 1, a, b, e)", defines)
    == ["q: ok"]
}

test "a define's equations are used after a long list of times off" {
  times = List.filled_by(70, n => "l.teacher == t{n % 30} and l.day == d{n % 5} and l.period == 9")
  defines = """
    define off(l: lesson) = {times.join(" or ")};
    define run(x: lesson, y: lesson, z: lesson) = next(x, y) and next(y, z) and x.day != z.day;
    """
  rule = "never a, b, e where not off(a) and not off(b) and not off(e) and run(a, b, e)"
  expect Draft.uniform.run(rule, defines) == ["q: ok"]
}

test "lessons that are also put in order are still looked up" {
  defines = "define before(x: lesson, y: lesson) = x < y;"
  order = each("f < a", "a >= f", "not a <= f", "before(f, a)", "(f < a or b > e)")
  rule = "never a, b, e, f where {order} and next(a, b) and next(b, e) and next(e, f)"
  expect Draft.uniform.run(rule, defines) == ["q: ok"]
}

test "an order doesn't draw the search to the lessons that are tied more loosely" {
  // Looking b up finds nothing, but there are 600 lessons for each of e and f.
  ties = "b.period == a.period + 20 and e.day == a.day and f.day == e.day"
  order = each("a < e and e < f", "a <= e and f >= e", "(a < e or e < a) and (e < f) != (f < e)")
  expect Draft.uniform.run("never a, b, e, f where {ties} and a.teacher != t0 and {order}")
    == ["q: ok"]
}
