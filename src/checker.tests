import ./faults
import ./marks
import ./plain_checker
import ./problem { Code }

const head = "days Mon; periods 4;\n"

fn refuses(code: Code, marked: Str) {
  marks.expect_problem(code, head + marked, source => { _ = check(source) })
}

test "a define that calls itself is a cycle, even where the call can't be reached" {
  refuses(:cycle, "define ^f(x: int) = true or not (true == f(x));")
}

test "a define that leads into a cycle, or lies between two, is not at fault" {
  refuses(:cycle, """
    define before(x: int) = g(x); define between(x: int) = i(x);
    define ^g(x: int) = h(x); define h(x: int) = g(x) and between(x); define i(x: int) = i(x);
    """)
}

test "two routes to one define are no cycle" {
  defines = "define f(x: int) = g(x) and h(x); define g(x: int) = h(x); define h(x: int) = true;"
  expect check(head + defines).defines.size == 3
}

test "the first phase with an error wins, wherever the others are" {
  cycle = "define f(x: int) = f(x);"
  refuses(:wrong_type, "{cycle} define g(x: int) = ^x;")
  refuses(:unknown, "{cycle} define g(x: int) = x; define h(x: int) = ^y;")
  refuses(:duplicate, "{cycle} define g(x: int) = x; define h(x: int) = y; subject ^f;")
  refuses(:range, "{cycle} define g(x: int) = x; subject f; room r seats ^1000001;")
}

fn agreed_code(source: [u8]) -> Text {
  marks.agreed_code(source, text => { _ = check(text) }, plain_checker.check_model)
}

test "a faulty model has the error that R1 picks from a list of them all" (seed: u32) {
  _ = agreed_code(faults.misworded_model(seed))
  _ = agreed_code(faults.misspelled_model(seed))
}

test "the simple model agrees on a run of misworded models, in which every code is common" {
  set_time_limit(120s)
  codes = List.filled_by(2000, seed => agreed_code(faults.misworded_model(seed)))
  marks.expect_all_common(codes, ["ok", "duplicate", "unknown", "type", "arity", "cycle"])
}
