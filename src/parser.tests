import ./faults
import ./marks
import ./plain_reader
import ./problem { Code }

const head = "days Mon; periods 4;\n"

fn refuses(code: Code, marked: Str) {
  marks.expect_problem(code, marked, source => { _ = parse(source) })
}

fn rule_where(expression: Str) -> Text { "{head}rule r: never a where {expression};" }

test "every form is read" {
  document = parse("""
    days Mon, Tue; periods 0100; teacher t, u; subject s; class c size 0; room r seats 1000000;
    define f(x: int, l: lesson) = not not x - 1 + l.class.size <= 2 or (true != false) and f(x, l);
    rule a: each w: week, p: period: never k, l, m, n where runs(k, A) and clash(l, m);
    rule b: at most 0 l where w == B; rule d: at least 3 l where true;
    """)
  expect document.periods == 100 and document.declarations.size == 11
}

test "`or` binds loosest, then `and`, `not`, comparisons, sums and fields" {
  :rule(rule) = parse(rule_where("not 1 + a.period < 3 and x or y")).declarations[1]
    else panic("expected a rule")
  :any([first, _]) = rule.expression.form else panic("expected `or`")
  :all([negation, _]) = first.form else panic("expected `and`")
  :negated(1, comparison) = negation.form else panic("expected `not`")
  :compare(left, :less, _) = comparison.form else panic("expected `<`")
  expect left.form is :sum([_, addend]) and addend.operand.form is :fields(_, [:period])
}

test "syntax is at the first token that can't continue" {
  refuses(:syntax, each("^", "days ^;", "days Mon,^;", "days ^A;", "days Mon; periods 4 # c^"))
  refuses(:syntax, head + each("^;", "^days Tue;", "teacher ann\n^", "class c ^seats 1;", "^é"))
  refuses(:syntax, head + each("define f(^) = true;", "define f(x: ^bool)", "define f(x: int)^==1"))
  refuses(:syntax, head + each("rule r: at most 1 a^, b", "rule r: at ^1", "rule r: ^where"))
  refuses(:syntax, rule_where(each("1 < 2 ^< 3", "a == ^not b", "^-1", "a.^week", "runs^", "f(^)")))
  refuses(:syntax, rule_where(each("a ^! b", "1^a", "(a^", "a^)", "true^(1)", "a ^b $")))
}

test "numbers have ranges, but syntax wins at one position" {
  refuses(:range, "days Mon; periods ^{each("0", "101", "99999999999999999999999")} $")
  refuses(:range, head + each("room r seats ^1000001;", "rule r: at most ^1000001"))
  refuses(:range, rule_where("^1000001 $"))
  refuses(:syntax, rule_where("1 ^1000001"))
  expect parse("days Mon; periods {"0".repeat(50)}7;").periods == 7
}

test "a never has at most 4 variables" {
  refuses(:limit, head + "rule r: never a, b, c, d, ^e $")
  refuses(:syntax, head + "rule r: never a, b, c, d, ^where")
}

test "at most 100 parentheses are open at once" {
  deepest = "(".repeat(100) + "true" + ")".repeat(100)
  _ = parse(rule_where("{deepest} and {deepest}"))
  refuses(:limit, rule_where("(".repeat(100) + each("^(", "f^(", "runs^(")))
  refuses(:limit, rule_where("f(".repeat(100) + "^("))
  refuses(:syntax, rule_where("(".repeat(100) + "1^("))
}

test "a model has at most 200 defines" {
  full = head + "define f(x: int) = true;".repeat(200)
  _ = parse(full)
  refuses(:limit, full + "^define $")
}

fn agreed_code(source: [u8]) -> Text {
  marks.agreed_code(
    source,
    text => { _ = parse(text) },
    text => { _ = plain_reader.read_model(text) },
  )
}

test "a misspelled model has the error that the grammar itself gives" (seed: u32) {
  _ = agreed_code(faults.misspelled_model(seed))
}

test "the simple model agrees on a run of misspelled models, in which every code is common" {
  set_time_limit(120s)
  codes = List.filled_by(1000, seed => agreed_code(faults.misspelled_model(seed)))
  marks.expect_all_common(codes, ["ok", "syntax", "range", "limit"])
}
