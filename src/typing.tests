import ./marks
import ./parser
import ./problem { Code }

const head = """
  days Mon; periods 4; teacher ann; subject art; class c size 1; room r seats 2;
  define f(x: period, l: lesson) = true;
  """

fn rule_where(expression: Str) -> Text {
  "{head} rule q: each p: period: never a where {expression};"
}

fn refuses(code: Code, marked: Str) {
  marks.expect_problem(code, marked, source => { _ = check(parser.parse(source)) })
}

test "well-typed expressions are accepted" {
  expression = each(
    "a.teacher == ann and a.subject != art or not a.class == c",
    "(a).room.seats - (c.size + p) >= 0 and a.day < Mon",
    "runs(a, (A)) == clash(a, a) and (a == a) != (A == B) and f(p + 1, a)",
    "a < a or a <= (a) or (a) > a or a >= a",
  )
  expect check(parser.parse(rule_where(expression))).rules.size == 1
}

test "an operand of the wrong type is reported at its first token" {
  refuses(:wrong_type, rule_where(each("true or ^1", "^p + 1 and true", "not not ^a", "^a.day")))
  refuses(:wrong_type, rule_where(each("1 + ^Mon == 2", "a.day == ^1", "true == ^1", "1 < ^true")))
  refuses(:wrong_type, rule_where(each("^ann < ann", "^true >= 1", "^A < B", "^art <= art")))
  refuses(:wrong_type, rule_where(each("^c > c", "^r < r", "a <= ^1", "a > ^(a.day)", "1 < ^a")))
  refuses(:wrong_type, rule_where(each("^a.size == 1", "1 == ^a.room.size", "^c.day.day == Mon")))
  refuses(:wrong_type, rule_where(each("runs(a, ^a)", "clash(^A, 1)", "f(^true, a)", "f(1, ^c)")))
}

test "an opening parenthesis counts as a first token" {
  refuses(:wrong_type, rule_where(each("^((1))", "1 == ^(Mon)", "^(c).seats == 1", "^(1 + true)")))
  refuses(:wrong_type, rule_where(each("(^c.seats) == 1", "(1 + ^true) == 1", "((^1 or true))")))
}

test "a define must be a bool, even if it is unused" {
  refuses(:wrong_type, "{head} define g(x: int) = ^x;")
}

test "`each` can't run through ints or lessons" {
  refuses(:wrong_type, "{head} rule q: each d: day, x: ^{each("int", "lesson")}: never a where 1;")
}

test "arity wins over type at one position, but not over an earlier one" {
  refuses(:arity, rule_where(each("^f(true)", "^runs(a)", "^clash(a, a, a)", "^f(1) + 1")))
  refuses(
    :arity,
    rule_where(each("^f(1).size.size", "^f(1) < 1", "1 == ^f(1)", "f(^f(1) or true, a)")),
  )
  refuses(:wrong_type, rule_where(each("^(f(1)) + 1", "^1 or f(1)", "f(^not f(1), a)")))
}
