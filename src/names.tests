import ./marks
import ./parser
import ./problem { Code }

const head = "days Mon; periods 4;\n"

fn check_text(source: [u8]) { check(parser.parse(source)) }

fn refuses(code: Code, marked: Str) { marks.expect_problem(code, head + marked, check_text) }

test "names may be used before they are declared, and variables are local" {
  check_text("""
    days Mon, mon; periods 4;
    rule r: each x: day: never a where f(a) and a.teacher == ann and x == Mon;
    define f(a: lesson) = true; rule s: at most 1 x where true; teacher ann;
    """)
}

test "all kinds of declaration share one namespace" {
  refuses(:duplicate, each("teacher ^Mon;", "subject s, ^s;", "class c size 1; room ^c seats 1;"))
  refuses(:duplicate, "define f(x: int) = true; rule ^f: never a where true;")
}

test "a variable can't repeat a variable or any global name" {
  refuses(:duplicate, "define f(x: int, ^x: day) = true;")
  refuses(:duplicate, "define f(^f: int) = true;")
  refuses(:duplicate, "rule r: each t: teacher: at least 1 ^t where true;")
  refuses(:duplicate, "rule r: never ^later where true; teacher Mon, later;")
}

test "only a define can be called, and neither a define nor a rule is a value" {
  expression = each("^zed", "^f", "^r", "^x", "^a(1)", "^Mon(1)", "^r(zed)", "f((^zed).size + y)")
  refuses(:unknown, "define f(x: int) = true; rule r: never a where not 1 == {expression};")
}

test "a duplicate is reported before an earlier unknown name" {
  refuses(:duplicate, "rule r: never a where zed; teacher ^Mon;")
}
