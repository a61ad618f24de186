// A model as it was written, before its names are looked up.
//
// Each `at` is the offset of a first token. A chain such as `a + b + c` is one node with a list, so
// only parentheses make a tree deeper, and their limit bounds every recursion over it.

pub const max_number = 1_000_000
pub const max_periods = 100
pub const max_never_variables = 4

pub type Number = Int where 0 <= it <= max_number
pub type Period = Int where 1 <= it <= max_periods

pub type Type = bool | int | teacher | class | room | subject | day | week | lesson
pub type Week = a | b

pub table TypeWord | meaning: Type {
  teacher          | :teacher
  class            | :class
  room             | :room
  subject          | :subject
  day              | :day
  week             | :week
  period           | :int
  int              | :int
  lesson           | :lesson
}

pub table Field | needs: Type | gives: Type {
  teacher       | :lesson     | :teacher
  class         | :lesson     | :class
  room          | :lesson     | :room
  subject       | :lesson     | :subject
  day           | :lesson     | :day
  period        | :lesson     | :int
  size          | :class      | :int
  seats         | :room       | :int
}

pub table Comparison | symbol: Str {
  equal              | "=="
  unequal            | "!="
  less               | "<"
  less_or_equal      | "<="
  greater            | ">"
  greater_or_equal   | ">="
}

pub data Expr { at: Size, form: Form }

pub type Form =
  | number(Number)
  | truth(Bool)
  | week(Week)
  | name(Text)
  | group(Expr)
  | call(Callee, List<Expr>)
  | fields(Expr, List<Field>)
  | sum(List<Addend>)
  | compare(Expr, Comparison, Expr)
  | negated(times: Size, Expr)
  | all(List<Expr>)
  | any(List<Expr>)

pub type Callee = runs | clash | define(Text)
pub data Addend { is_subtracted: Bool, operand: Expr }

pub data Name { text: Text, at: Size }
pub data Bind { name: Name, word: TypeWord, word_at: Size }

// `never` alone is a reserved word in Stet.
pub type Quantifier = never_all | at_most(Number) | at_least(Number)

pub data Define { name: Name, parameters: List<Bind>, expression: Expr }

pub data Rule {
  name: Name,
  binds: List<Bind>,
  quantifier: Quantifier,
  lessons: List<Name>,
  expression: Expr,
}

pub type Declaration =
  | day(Name)
  | teacher(Name)
  | subject(Name)
  | class(Name, size: Number)
  | room(Name, seats: Number)
  | define(Define)
  | rule(Rule)

pub fn Declaration.name(self) -> read Name {
  match self {
    :day(name) | :teacher(name) | :subject(name) | :class(name, _) | :room(name, _) => name
    :define(define) => define.name
    :rule(rule) => rule.name
  }
}

// The variables that belong to a define or a rule, in written order.
pub fn Declaration.variables(self) -> List<Name> {
  match self {
    :define(define) => define.parameters.map(bind => bind.name)
    :rule(rule) => rule.binds.map(bind => bind.name) + rule.lessons
    :day(_) | :teacher(_) | :subject(_) | :class(_, _) | :room(_, _) => []
  }
}

// The declarations are in file order, with one for each name.
pub data Document { periods: Period, declarations: List<Declaration> }
