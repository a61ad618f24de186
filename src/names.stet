// The duplicates phase (R3) and the names phase (R4).
//
// Each walks the file from its start, so the first error that it meets is the earliest.
import ./problem { Problem }
import ./syntax { Declaration, Document, Expr, Name }

// Each global name, with the first declaration of it.
type Globals = Map<Str, read Declaration>

pub fn check(document: Document) {
  var globals = Globals()
  for declaration in document.declarations {
    name = declaration.name().text[..]
    if not globals.has(name) { globals[name] = declaration }
  }

  for declaration in document.declarations { refuse_duplicates(declaration, globals) }
  for declaration in document.declarations {
    variables = Set.of(declaration.variables().map(variable => variable.text))
    match declaration {
      :define(define) => refuse_unknown(define.expression, variables, globals)
      :rule(rule) => refuse_unknown(rule.expression, variables, globals)
      :day(_) | :teacher(_) | :subject(_) | :class(_, _) | :room(_, _) => {}
    }
  }
}

fn refuse_duplicates(declaration: Declaration, globals: Globals) {
  name = declaration.name()
  first = globals.get(name.text) else panic("every declaration was entered")
  if first.name().at != name.at { fail duplicate(name, "is already declared") }

  var seen = Set<Text>()
  for variable in declaration.variables() {
    if globals.has(variable.text) { fail duplicate(variable, "is also a global name") }
    if not seen.add(variable.text) { fail duplicate(variable, "is already a variable here") }
  }
}

fn duplicate(name: Name, reason: Str) -> Problem {
  Problem { at: name.at, code: :duplicate, explanation: "`{name.text}` {reason}" }
}

fn refuse_unknown(expression: Expr, variables: Set<Text>, globals: Globals) {
  match expression.form {
    :number(_) | :truth(_) | :week(_) => {}
    :name(name) => {
      is_member = globals.get(name) is some(global) and global is not :define(_) | :rule(_)
      if not (is_member or variables.has(name)) {
        explanation = "`{name}` is not a variable, day, teacher, subject, class or room"
        fail Problem { at: expression.at, code: :unknown, explanation }
      }
    }
    :call(callee, arguments) => {
      if callee is :define(name) and globals.get(name) is not some(:define(_)) {
        fail Problem { at: expression.at, code: :unknown, explanation: "`{name}` is not a define" }
      }

      for argument in arguments { refuse_unknown(argument, variables, globals) }
    }
    :group(inner) | :fields(inner, _) | :negated(_, inner) =>
      refuse_unknown(inner, variables, globals)
    :sum(addends) => for addend in addends { refuse_unknown(addend.operand, variables, globals) }
    :compare(left, _, right) => {
      refuse_unknown(left, variables, globals)
      refuse_unknown(right, variables, globals)
    }
    :all(operands) | :any(operands) => for operand in operands {
      refuse_unknown(operand, variables, globals)
    }
  }
}
