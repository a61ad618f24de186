// The types phase (R5 to R7), which turns a document with sound names into a model.
//
// A form's type doesn't depend on its operands. So an expression's own type is tested before
// anything inside it, from left to right, and the first error that is met is the earliest.
import ./model { Addend, Domain, EachVariable, Formula, Model, Operand, Term }
import ./problem { Problem }
import ./school { Member, School }
import ./syntax { Bind, Callee, Comparison, Declaration, Document, Expr, Type }

// The types of some variables, each at its slot, or the parameters' types of some defines.
type Table<T> { items: List<T> = [], places: Map<Text, Size> = Map() }

fn Table.add(edit self, name: Str, take item: T) {
  @places[name] = @items.size
  @items.push(item)
}

type Scope {
  school: read School,
  signatures: read Table<List<Type>>,
  variables: Table<Type> = Table {},
}

spec fn lesson_flags(kinds: [Type]) -> [Bool] { kinds.map(kind => kind is :lesson) }
spec fn Scope.is_lesson(self) -> [Bool] { lesson_flags(@variables.items) }

spec fn flags_of(signatures: [List<Type>]) -> [List<Bool>] {
  signatures.map(kinds => lesson_flags(kinds))
}

spec fn Scope.hides_ranks(self, formula: Formula) -> Bool {
  formula.hides_ranks(@is_lesson(), flags_of(@signatures.items))
}

spec fn signatures_in(declarations: [Declaration]) -> [List<Type>] {
  last = declarations.last() else return []
  before = signatures_in(declarations[..declarations.size - 1])
  if last is :define(define) {
    before + [define.parameters.map(bind => bind.word.meaning)]
  } else {
    before
  }
}

pub fn check(document: Document) -> Model {
  claim if succeeds { result.hides_ranks() }

  school = School(document)
  var signatures = Table<List<Type>> {}
  for at, declaration in document.declarations {
    invariant signatures.items == signatures_in(document.declarations[..at])

    :define(define) = declaration else continue
    signatures.add(define.name.text, define.parameters.map(bind => bind.word.meaning))
  }

  var defines = List<model.Define>(), rules = List<model.Rule>()
  for at, declaration in document.declarations {
    invariant model.signatures_of(defines) == flags_of(signatures_in(document.declarations[..at]))
    invariant every define in defines {
      define.formula.hides_ranks(define.is_lesson, flags_of(signatures.items))
    }

    invariant every rule in rules { rule.hides_ranks(flags_of(signatures.items)) }

    var scope = Scope { school, signatures }
    match declaration {
      :define(define) => defines.push(scope.define(define))
      :rule(rule) => rules.push(scope.rule(rule))
      :day(_) | :teacher(_) | :subject(_) | :class(_, _) | :room(_, _) => {}
    }
  }

  Model { school, defines, rules }
}

fn Scope.declare(edit self, binds: [Bind]) {
  claim @variables.items == old @variables.items + binds.map(bind => bind.word.meaning)
  claim identical(@signatures, old @signatures)

  for bind in binds { @variables.add(bind.name.text, bind.word.meaning) }
}

fn Scope.define(edit self, define: syntax.Define) -> model.Define {
  @declare(define.parameters)
  model.Define {
    at: define.name.at,
    is_lesson: proof_only(@is_lesson()),
    formula: @formula(define.expression),
  }
}

fn Scope.rule(edit self, rule: syntax.Rule) -> model.Rule {
  proved require @variables.items.is_empty()
  claim if succeeds { result.hides_ranks(flags_of(old @signatures.items)) }

  each_variables =
    rule.binds.map(bind => EachVariable { name: bind.name.text, domain: domain(bind) })
  @declare(rule.binds)
  @declare(rule.lessons.map(name => Bind { name, word: :lesson, word_at: name.at }))
  checked = model.Rule {
    name: rule.name.text,
    each_variables,
    quantifier: rule.quantifier,
    lesson_variables: rule.lessons.size,
    formula: @formula(rule.expression),
  }

  prove checked.is_lesson() == @is_lesson()
  checked
}

fn domain(bind: Bind) -> Domain {
  match bind.word {
    :week => :weeks
    :period => :periods
    :teacher | :class | :room | :subject | :day => :declared(bind.word.meaning)
    :int | :lesson => {
      explanation = "`each` can't run through the type {bind.word.name}"
      fail Problem { at: bind.word_at, code: :wrong_type, explanation }
    }
  }
}

fn Scope.member(self, name: Str) -> Member {
  @school.find(name) else panic("the names phase found every name")
}

fn Scope.callee(self, name: Str) -> Size {
  @signatures.places.get(name) else panic("the names phase found every define")
}

spec fn Scope.is_lesson_variable(self, expression: Expr) -> Bool {
  expression.form is :name(name)
    and @variables.places.get(name) is some(slot)
    and @variables.items.get(slot) == :lesson
}

fn Scope.type_of(self, expression: Expr) -> Type {
  claim expression.form is :group(_) or (result is :lesson) == @is_lesson_variable(expression)

  match expression.form {
    :number(_) | :sum(_) => :int
    :week(_) => :week
    :name(name) => if @variables.places.get(name) is some(slot) {
      @variables.items[slot]
    } else {
      @member(name).kind
    }
    :group(inner) => @type_of(inner)
    :fields(_, fields) => fields[fields.size - 1].gives
    :truth(_) | :call(_, _) | :compare(_, _, _) | :negated(_, _) | :all(_) | :any(_) => :bool
  }
}

// Fails with a `type` error at the expression's first token, unless `arity` shares that position.
fn Scope.refuse(self, expression: Expr, wanted: Str, found: Type) {
  @check_leading_call(expression)
  explanation = "expected {wanted}, but this is {found.name}"
  fail Problem { at: expression.at, code: :wrong_type, explanation }
}

fn Scope.check_leading_call(self, expression: Expr) {
  match expression.form {
    :call(callee, arguments) => _ = @parameters(expression.at, callee, arguments.size)
    :fields(first, _) | :compare(first, _, _) => @check_leading_call(first)
    :sum(addends) => @check_leading_call(addends[0].operand)
    :all(operands) | :any(operands) => @check_leading_call(operands[0])
    :number(_) | :truth(_) | :week(_) | :name(_) | :group(_) | :negated(_, _) => {}
  }
}

fn Scope.check_type(self, expression: Expr, wanted: Type) {
  found = @type_of(expression)
  if found != wanted { @refuse(expression, wanted.name, found) }
}

// Returns the types that the call at `at` needs, if it has that many arguments.
fn Scope.parameters(self, at: Size, callee: Callee, argument_count: Size) -> List<Type> {
  parameters: List<Type> = match callee {
    :runs => [:lesson, :week]
    :clash => [:lesson, :lesson]
    :define(name) => @signatures.items[@callee(name)]
  }

  if argument_count != parameters.size {
    explanation = "expected {parameters.size.with_noun("argument", "arguments")}"
    fail Problem { at, code: :arity, explanation }
  }

  parameters
}

fn Scope.formula(self, expression: Expr) -> Formula {
  claim if succeeds { @hides_ranks(result) }

  @check_type(expression, :bool)
  match expression.form {
    :truth(value) => :constant(value)
    :group(inner) => @formula(inner)
    :call(callee, arguments) => @call(expression.at, callee, arguments)
    :compare(left, comparison, right) => @comparison(left, comparison, right)
    :negated(times, inner) => if times % 2 == 0 {
      @formula(inner)
    } else {
      :negation(@formula(inner))
    }
    :all(operands) => :all(operands.map(operand => @formula(operand)))
    :any(operands) => :any(operands.map(operand => @formula(operand)))
    :number(_) | :week(_) | :name(_) | :fields(_, _) | :sum(_) => panic("this form is no bool")
  }
}

fn Scope.call(self, at: Size, callee: Callee, arguments: [Expr]) -> Formula {
  claim if succeeds { @hides_ranks(result) }

  var terms = List<Term>()
  for index, wanted in @parameters(at, callee, arguments.size) {
    terms.push(@term(arguments[index], wanted))
  }

  match callee {
    :runs => :runs(terms[0][0].operand, terms[1][0].operand)
    :clash => :clash(terms[0][0].operand, terms[1][0].operand)
    :define(name) => :call(@callee(name), terms)
  }
}

fn Scope.comparison(self, left: Expr, comparison: Comparison, right: Expr) -> Formula {
  claim if succeeds { @hides_ranks(result) }

  kind = @type_of(left)
  if comparison is not :equal | :unequal and kind is not :int | :day | :lesson {
    @refuse(left, "int, day or lesson", kind)
  }

  if kind is :lesson {
    return compare_lessons(@term(left, kind), comparison, @term(right, kind))
  }

  if kind is not :bool {
    return :compare(@term(left, kind), comparison, @term(right, kind))
  }

  same = Formula.same(@formula(left), @formula(right))
  if comparison is :equal { same } else { :negation(same) }
}

// R19
fn compare_lessons(left: Term, comparison: Comparison, right: Term) -> Formula {
  (a, b) = (left[0].operand, right[0].operand)
  match comparison {
    :equal | :unequal => :compare(left, comparison, right)
    :less => :earlier(a, than: b)
    :greater => :earlier(b, than: a)
    :less_or_equal => :negation(:earlier(b, than: a))
    :greater_or_equal => :negation(:earlier(a, than: b))
  }
}

fn Scope.term(self, expression: Expr, wanted: Type) -> Term {
  claim if succeeds {
    if wanted is :lesson {
      model.is_one_lesson(result, @is_lesson())
    } else {
      model.is_rankless(result, @is_lesson())
    }
  }

  @check_type(expression, wanted)
  match expression.form {
    :number(number) => model.term_of(:constant(number))
    :week(week) => model.term_of(:constant(Int(week)))
    :name(name) => model.term_of(@named(name))
    :group(inner) => @term(inner, wanted)
    :fields(base, fields) => model.term_of(@fields(base, fields))
    :sum(addends) => @sum(addends)
    :truth(_) | :call(_, _) | :compare(_, _, _) | :negated(_, _) | :all(_) | :any(_) =>
      panic("no term is a bool")
  }
}

fn Scope.named(self, name: Str) -> Operand {
  if @variables.places.get(name) is some(slot) { return :variable(slot) }
  :constant(@member(name).index)
}

fn Scope.fields(self, base: Expr, fields: [syntax.Field]) -> Operand {
  claim if succeeds { result.is_rankless(@is_lesson()) }

  // Whatever stands before any of the dots starts at the base's first token.
  for index in 1..fields.size {
    (found, wanted) = (fields[index - 1].gives, fields[index].needs)
    if found != wanted { @refuse(base, wanted.name, found) }
  }

  var operand = @term(base, fields[0].needs)[0].operand
  for at, field in fields {
    invariant if at == 0 and fields[0].needs is :lesson {
      operand.is_lesson(@is_lesson())
    } else {
      operand.is_rankless(@is_lesson())
    }

    operand = :field(operand, field)
  }

  operand
}

fn Scope.sum(self, addends: [syntax.Addend]) -> Term {
  claim if succeeds { model.is_rankless(result, @is_lesson()) }

  var sum = Term()
  for outer in addends {
    for inner in take @term(outer.operand, :int) {
      sum.push(Addend { ..inner, is_subtracted: inner.is_subtracted != outer.is_subtracted })
    }
  }

  sum
}
