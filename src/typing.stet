// The types phase (R5 to R7), which turns a document with sound names into a model.
//
// A form's type doesn't depend on its operands. So an expression's own type is tested before
// anything inside it, from left to right, and the first error that is met is the earliest.
import ./model { Addend, Domain, EachVariable, Formula, Model, Operand, Slot, Term }
import ./problem { Problem }
import ./school { Member, School }
import ./syntax { Bind, Callee, Comparison, Document, Expr, Type }

data Signature { index: Size, parameters: List<Type> }
data Variable { slot: Slot, kind: Type }

type Scope {
  school: read School,
  signatures: read Map<Text, Signature>,
  variables: Map<Text, Variable> = Map(),
}

pub fn check(document: Document) -> Model {
  school = School(document)
  var signatures = Map<Text, Signature>()
  for declaration in document.declarations {
    :define(define) = declaration else continue
    parameters = define.parameters.map(bind => bind.word.meaning)
    signatures[define.name.text] = Signature { index: signatures.size, parameters }
  }

  var defines = List<model.Define>(), rules = List<model.Rule>()
  for declaration in document.declarations {
    var scope = Scope { school, signatures }
    match declaration {
      :define(define) => defines.push(scope.define(define))
      :rule(rule) => rules.push(scope.rule(rule))
      :day(_) | :teacher(_) | :subject(_) | :class(_, _) | :room(_, _) => {}
    }
  }

  Model { school, defines, rules }
}

fn Scope.declare(edit self, name: Str, kind: Type) {
  @variables[name] = Variable { slot: @variables.size, kind }
}

fn Scope.define(edit self, define: syntax.Define) -> model.Define {
  for bind in define.parameters { @declare(bind.name.text, bind.word.meaning) }
  model.Define { at: define.name.at, formula: @formula(define.expression) }
}

fn Scope.rule(edit self, rule: syntax.Rule) -> model.Rule {
  for bind in rule.binds { @declare(bind.name.text, bind.word.meaning) }
  for lesson in rule.lessons { @declare(lesson.text, :lesson) }
  model.Rule {
    name: rule.name.text,
    each_variables: rule.binds.map(bind => EachVariable {
      name: bind.name.text,
      domain: domain(bind),
    }),
    quantifier: rule.quantifier,
    lesson_variables: rule.lessons.size,
    formula: @formula(rule.expression),
  }
}

fn domain(bind: Bind) -> Domain {
  match bind.word {
    :week => :weeks
    :period => :periods
    :teacher | :class | :room | :subject | :day => :declared(bind.word.meaning)
    :int | :lesson => {
      explanation = "`each` can't run through the type {bind.word.name}"
      fail Problem { at: bind.word_at, code: :wrong_type, explanation }
    }
  }
}

fn Scope.member(self, name: Str) -> Member {
  @school.find(name) else panic("the names phase found every name")
}

fn Scope.signature(self, name: Str) -> read Signature {
  @signatures.get(name) else panic("the names phase found every define")
}

fn Scope.type_of(self, expression: Expr) -> Type {
  match expression.form {
    :number(_) | :sum(_) => :int
    :week(_) => :week
    :name(name) => @variables.get(name)?.kind else @member(name).kind
    :group(inner) => @type_of(inner)
    :fields(_, fields) => fields[fields.size - 1].gives
    :truth(_) | :call(_, _) | :compare(_, _, _) | :negated(_, _) | :all(_) | :any(_) => :bool
  }
}

// Fails with a `type` error at the expression's first token, unless `arity` shares that position.
fn Scope.refuse(self, expression: Expr, wanted: Str, found: Type) {
  @check_leading_call(expression)
  explanation = "expected {wanted}, but this is {found.name}"
  fail Problem { at: expression.at, code: :wrong_type, explanation }
}

fn Scope.check_leading_call(self, expression: Expr) {
  match expression.form {
    :call(callee, arguments) => _ = @parameters(expression.at, callee, arguments.size)
    :fields(first, _) | :compare(first, _, _) => @check_leading_call(first)
    :sum(addends) => @check_leading_call(addends[0].operand)
    :all(operands) | :any(operands) => @check_leading_call(operands[0])
    :number(_) | :truth(_) | :week(_) | :name(_) | :group(_) | :negated(_, _) => {}
  }
}

fn Scope.check_type(self, expression: Expr, wanted: Type) {
  found = @type_of(expression)
  if found != wanted { @refuse(expression, wanted.name, found) }
}

// Returns the types that the call at `at` needs, if it has that many arguments.
fn Scope.parameters(self, at: Size, callee: Callee, argument_count: Size) -> List<Type> {
  parameters: List<Type> = match callee {
    :runs => [:lesson, :week]
    :clash => [:lesson, :lesson]
    :define(name) => @signature(name).parameters
  }

  if argument_count != parameters.size {
    explanation = "expected {parameters.size.with_noun("argument", "arguments")}"
    fail Problem { at, code: :arity, explanation }
  }

  parameters
}

fn Scope.formula(self, expression: Expr) -> Formula {
  @check_type(expression, :bool)
  match expression.form {
    :truth(value) => :constant(value)
    :group(inner) => @formula(inner)
    :call(callee, arguments) => @call(expression.at, callee, arguments)
    :compare(left, comparison, right) => @comparison(left, comparison, right)
    :negated(times, inner) => if times % 2 == 0 {
      @formula(inner)
    } else {
      :negation(@formula(inner))
    }
    :all(operands) => :all(operands.map(operand => @formula(operand)))
    :any(operands) => :any(operands.map(operand => @formula(operand)))
    :number(_) | :week(_) | :name(_) | :fields(_, _) | :sum(_) => panic("this form is no bool")
  }
}

fn Scope.call(self, at: Size, callee: Callee, arguments: [Expr]) -> Formula {
  var terms = List<Term>()
  for index, wanted in @parameters(at, callee, arguments.size) {
    terms.push(@term(arguments[index], wanted))
  }

  match callee {
    :runs => :runs(terms[0][0].operand, terms[1][0].operand)
    :clash => :clash(terms[0][0].operand, terms[1][0].operand)
    :define(name) => :call(@signature(name).index, terms)
  }
}

fn Scope.comparison(self, left: Expr, comparison: Comparison, right: Expr) -> Formula {
  kind = @type_of(left)
  if comparison is not :equal | :unequal and kind is not :int | :day {
    @refuse(left, "int or day", kind)
  }

  if kind is not :bool {
    return :compare(@term(left, kind), comparison, @term(right, kind))
  }

  same = Formula.same(@formula(left), @formula(right))
  if comparison is :equal { same } else { :negation(same) }
}

fn Scope.term(self, expression: Expr, wanted: Type) -> Term {
  @check_type(expression, wanted)
  match expression.form {
    :number(number) => model.term_of(:constant(number))
    :week(week) => model.term_of(:constant(Int(week)))
    :name(name) => model.term_of(@named(name))
    :group(inner) => @term(inner, wanted)
    :fields(base, fields) => model.term_of(@fields(base, fields))
    :sum(addends) => @sum(addends)
    :truth(_) | :call(_, _) | :compare(_, _, _) | :negated(_, _) | :all(_) | :any(_) =>
      panic("no term is a bool")
  }
}

fn Scope.named(self, name: Str) -> Operand {
  if @variables.get(name) is some(variable) { return :variable(variable.slot) }
  :constant(@member(name).index)
}

fn Scope.fields(self, base: Expr, fields: [syntax.Field]) -> Operand {
  // Whatever stands before any of the dots starts at the base's first token.
  for index in 1..fields.size {
    (found, wanted) = (fields[index - 1].gives, fields[index].needs)
    if found != wanted { @refuse(base, wanted.name, found) }
  }

  var operand = @term(base, fields[0].needs)[0].operand
  for field in fields { operand = :field(operand, field) }
  operand
}

fn Scope.sum(self, addends: [syntax.Addend]) -> Term {
  var sum = Term()
  for outer in addends {
    for inner in take @term(outer.operand, :int) {
      sum.push(Addend { ..inner, is_subtracted: inner.is_subtracted != outer.is_subtracted })
    }
  }

  sum
}
