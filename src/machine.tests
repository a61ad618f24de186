import ./checker
import ./context { Context }
import ./timetable

const head = """
  days Tue, Mon; periods 9; teacher ann, bob; subject art, gym;
  class c size 20; class d size 31; room r seats 25; room s seats 30;
  """

// Evaluates `expression` where the lessons x, y and z share a day and a period.
fn evaluate(expression: Str, defines: Str = "", limit: Int = work.unlimited) -> Bool {
  checked = checker.check("{head} {defines} rule q: never x, y, z where {expression};")
  lines = "x A Mon 3 ann c r art\ny AB Mon 3 bob d s gym\nz B Mon 3 ann c r art"
  lessons = timetable.parse(lines, checked.school)
  context = Context(checked, lessons)
  var machine = context.machine_for(checked.rules[0]).limited_to(limit)
  for slot in 0..3 { machine.set(slot, slot) }
  machine.holds(compile(checked.rules[0].formula))
}

// Defines f0 to f199, where each but the last is `step` with the next one's name in place of `$`.
fn chain(step: Str, last: Str) -> Text {
  var defines = "define f199(n: int) = {last};"
  for index in 0..199 {
    defines.add("define f{index}(n: int) = {step.replace("$", "f{index + 1}")};")
  }

  defines
}

test "operators have their usual meanings" {
  expression = each(
    "1 - 2 - 3 == 0 - 4 and 1 - (2 - (3 - 4)) + 2 == 0",
    "1 < 2 and 2 <= 2 and 3 > 2 and 2 >= 2 and not 2 < 2 and not 2 > 2 and Tue < x.day",
    "false and false or true",
    "(true == (false == false)) != (true != true)",
    "y.class.size - y.room.seats + x.period == 4 and c.size < r.seats",
    "y.teacher == bob and y.class == d and y.room == s and y.subject == gym",
    "x == x and x != z and A != B",
    "runs(x, A) and not runs(x, B) and runs(y, A) and runs(y, B) and runs(z, B)",
    "clash(x, y) and clash(z, y) and clash(x, x) and not clash(x, z)",
    "x < z and y < z and z > y and y <= z and z >= y and not z < y and not z <= y and not y >= z",
    "x <= y and y <= x and x >= y and x <= x and not x < y and not y < x and not x < x",
  )
  expect evaluate(expression) and not evaluate("not ({expression})")
}

test "a call has its own variables" {
  defines = """
    define fits(k: class, o: room) = k.size <= o.seats;
    define ok(w: week, l: lesson) = fits(l.class, l.room) == runs(l, w);
    """
  expect evaluate("ok(A, x) and not ok(B, y) and ok(B, z) and x.teacher == ann", defines)
}

test "integers are exact beyond any fixed width" {
  defines = chain("$(n + n + n)", "n > 1000000 and n + 1 > n and n + 1 - n == 1 and 0 - n < 0")
  expect evaluate("f0(1) and not f0(0) and not f0(0 - 1)", defines)
}

test "repeated calls don't take exponential time" {
  defines = chain("$(n + 1) and $(n + 1) and not $(0 - 500)", "n == 199")
  expect evaluate("f0(0) and not f0(1)", defines)
}

test "the deepest defines don't run out of stack" {
  step = "false or true and not false == (".repeat(99) + "$(n + 1)" + ")".repeat(99)
  expect evaluate("f0(0) and not f0(1)", chain(step, "n == 199"))
}

test "only the work that is done counts toward the limit, even inside a call" {
  endless = chain("$(n + n) or $(n + n + 1)", "n < 0")
  expect evaluate("true or f0(1)", endless, limit: 10)
  expect evaluate("false or f0(1)", endless, limit: 10_000) fails work.OverLimit {}
}
