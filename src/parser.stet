// The reading phase (R2): the grammar and the limits.
//
// A limit is only tested on a token that the grammar accepts, so `syntax` wins at one position.
import ./lexer { Token }
import ./problem { Problem }
import ./syntax { Addend, Bind, Callee, Comparison, Declaration, Define, Document, Expr, Field }
import ./syntax { Form, Name, Number, Period, Quantifier, Rule, TypeWord }

const max_open_parentheses = 100
const max_defines = 200

type Parser { source: [u8], token: Token, open_parentheses: Int = 0, defines: Int = 0 }

pub fn parse(source: [u8]) -> Document {
  var parser = Parser { source, token: lexer.token_from(source, 0) }
  parser.document()
}

fn Parser.advance(edit self) {
  @token = lexer.token_from(@source, @token.at + @token.text.size)
}

fn Parser.sees(self, text: Str) -> Bool { @token.text == text.bytes }

fn Parser.eat(edit self, text: Str) -> Bool {
  if not @sees(text) { return false }
  @advance()
  true
}

fn Parser.pass(edit self, text: Str) {
  if not @eat(text) { fail @expected("`{text}`") }
}

fn Parser.expected(self, what: Str) -> Problem {
  if @token.kind is :misplaced_cr { return lexer.cr_problem(@token.at) }
  Problem { at: @token.at, code: :syntax, explanation: "expected {what}" }
}

fn too_many(at: Size, limit: Int, what: Str) -> Problem {
  Problem { at, code: :limit, explanation: "more than {limit} {what}" }
}

fn Parser.open(edit self) {
  at = @token.at
  @pass("(")
  @open_parentheses += 1
  if @open_parentheses > max_open_parentheses {
    fail too_many(at, max_open_parentheses, "open parentheses")
  }
}

fn Parser.close(edit self) {
  @pass(")")
  @open_parentheses -= 1
}

fn Parser.name(edit self) -> Name {
  if @token.kind is not :name { fail @expected("a name") }
  name = Name { text: @token.text.utf8_lossy(), at: @token.at }
  @advance()
  name
}

fn Parser.names(edit self) -> List<Name> {
  var names: List<Name> = [@name()]
  while @eat(",") { names.push(@name()) }
  names
}

fn Parser.number_in(edit self, low: Int, high: Int) -> Int {
  claim if succeeds { low <= result <= high }

  if @token.kind is not :number { fail @expected("a number") }
  if @token.text.parse_digits(10) is some(number) and low <= number <= high {
    @advance()
    return number
  }

  fail Problem { at: @token.at, code: :range, explanation: "expected {low} to {high}" }
}

fn Parser.number(edit self) -> Number { @number_in(0, syntax.max_number) }

fn Parser.document(edit self) -> Document {
  @pass("days")
  var declarations = @names().map(name => Declaration.day(name))
  @pass(";")
  @pass("periods")
  periods = @number_in(1, syntax.max_periods)
  @pass(";")
  while @token.kind is not :end {
    @declare(edit declarations)
    @pass(";")
  }

  Document { periods, declarations }
}

fn Parser.declare(edit self, edit declarations: List<Declaration>) {
  at = @token.at
  if @eat("teacher") {
    for name in @names() { declarations.push(:teacher(name)) }
  } else if @eat("subject") {
    for name in @names() { declarations.push(:subject(name)) }
  } else if @eat("class") {
    name = @name()
    @pass("size")
    declarations.push(:class(name, @number()))
  } else if @eat("room") {
    name = @name()
    @pass("seats")
    declarations.push(:room(name, @number()))
  } else if @eat("define") {
    @defines += 1
    if @defines > max_defines { fail too_many(at, max_defines, "defines") }
    declarations.push(:define(@define()))
  } else if @eat("rule") {
    declarations.push(:rule(@rule()))
  } else {
    fail @expected("a declaration")
  }
}

fn Parser.define(edit self) -> Define {
  name = @name()
  @open()
  parameters = @binds()
  @close()
  @pass("=")
  Define { name, parameters, expression: @expression() }
}

fn Parser.rule(edit self) -> Rule {
  name = @name()
  @pass(":")
  var binds = List<Bind>()
  if @eat("each") {
    binds = @binds()
    @pass(":")
  }

  quantifier = @quantifier()
  var lessons: List<Name> = [@name()]
  while quantifier is :never_all and @eat(",") {
    lesson = @name()
    if lessons.size == syntax.max_never_variables {
      fail too_many(lesson.at, syntax.max_never_variables, "variables after `never`")
    }

    lessons.push(lesson)
  }

  @pass("where")
  Rule { name, binds, quantifier, lessons, expression: @expression() }
}

fn Parser.quantifier(edit self) -> Quantifier {
  if @eat("never") { return :never_all }
  if not @eat("at") { fail @expected("`never` or `at`") }
  if @eat("most") { return :at_most(@number()) }
  if @eat("least") { return :at_least(@number()) }
  fail @expected("`most` or `least`")
}

fn Parser.binds(edit self) -> List<Bind> {
  var binds = List<Bind>()
  loop {
    name = @name()
    @pass(":")
    word = TypeWord.all.first_where(word => @sees(word.name)) else fail @expected("a type")
    binds.push(Bind { name, word, word_at: @token.at })
    @advance()
    if not @eat(",") { return binds }
  }
}

fn Parser.expression(edit self) -> Expr {
  first = @conjunction()
  if not @sees("or") { return first }
  at = first.at
  var operands: List<Expr> = [first]
  while @eat("or") { operands.push(@conjunction()) }
  Expr { at, form: :any(operands) }
}

fn Parser.conjunction(edit self) -> Expr {
  first = @negation()
  if not @sees("and") { return first }
  at = first.at
  var operands: List<Expr> = [first]
  while @eat("and") { operands.push(@negation()) }
  Expr { at, form: :all(operands) }
}

fn Parser.negation(edit self) -> Expr {
  at = @token.at
  var times = 0
  while @eat("not") { times += 1 }
  operand = @comparison()
  if times == 0 { operand } else { Expr { at, form: :negated(times, operand) } }
}

fn Parser.comparison(edit self) -> Expr {
  left = @sum()
  comparison = Comparison.all.first_where(each => @sees(each.symbol)) else return left
  @advance()
  Expr { at: left.at, form: :compare(left, comparison, @sum()) }
}

fn Parser.sum(edit self) -> Expr {
  first = @postfix()
  if not (@sees("+") or @sees("-")) { return first }
  at = first.at
  var addends: List<Addend> = [Addend { is_subtracted: false, operand: first }]
  while @sees("+") or @sees("-") {
    is_subtracted = @sees("-")
    @advance()
    addends.push(Addend { is_subtracted, operand: @postfix() })
  }

  Expr { at, form: :sum(addends) }
}

fn Parser.postfix(edit self) -> Expr {
  at = @token.at
  atom = Expr { at, form: @atom() }
  var fields = List<Field>()
  while @eat(".") {
    field = Field.all.first_where(field => @sees(field.name)) else fail @expected("a field")
    fields.push(field)
    @advance()
  }

  if fields.is_empty() { atom } else { Expr { at, form: :fields(atom, fields) } }
}

fn Parser.atom(edit self) -> Form {
  if @token.kind is :number { return :number(@number()) }
  if @token.kind is :name {
    name = @name().text
    return if @sees("(") { @call(:define(name)) } else { :name(name) }
  }

  if @eat("true") { return :truth(true) }
  if @eat("false") { return :truth(false) }
  if @eat("A") { return :week(:a) }
  if @eat("B") { return :week(:b) }
  if @eat("runs") { return @call(:runs) }
  if @eat("clash") { return @call(:clash) }
  if not @sees("(") { fail @expected("an expression") }

  @open()
  inner = @expression()
  @close()
  :group(inner)
}

fn Parser.call(edit self, take callee: Callee) -> Form {
  @open()
  var arguments: List<Expr> = [@expression()]
  while @eat(",") { arguments.push(@expression()) }
  @close()
  :call(callee, arguments)
}
