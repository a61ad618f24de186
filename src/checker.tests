import ./marks
import ./problem { Code }

const head = "days Mon; periods 4;\n"

fn refuses(code: Code, marked: Str) {
  marks.expect_problem(code, head + marked, source => { _ = check(source) })
}

test "a define that calls itself is a cycle, even where the call can't be reached" {
  refuses(:cycle, "define ^f(x: int) = true or not (true == f(x));")
}

test "a define that leads into a cycle, or lies between two, is not at fault" {
  refuses(:cycle, """
    define before(x: int) = g(x); define between(x: int) = i(x);
    define ^g(x: int) = h(x); define h(x: int) = g(x) and between(x); define i(x: int) = i(x);
    """)
}

test "two routes to one define are no cycle" {
  defines = "define f(x: int) = g(x) and h(x); define g(x: int) = h(x); define h(x: int) = true;"
  expect check(head + defines).defines.size == 3
}

test "the first phase with an error wins, wherever the others are" {
  cycle = "define f(x: int) = f(x);"
  refuses(:wrong_type, "{cycle} define g(x: int) = ^x;")
  refuses(:unknown, "{cycle} define g(x: int) = x; define h(x: int) = ^y;")
  refuses(:duplicate, "{cycle} define g(x: int) = x; define h(x: int) = y; subject ^f;")
  refuses(:range, "{cycle} define g(x: int) = x; subject f; room r seats ^1000001;")
}
