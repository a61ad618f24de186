// A simple model of the phases after reading (R3 to R8), which shares no code with the program. It
// lists every error of every phase, and only then picks one by R1.
import ./plain_reader { Fault, Node }

// `kind` is a type, "define" or "rule". Only a define has `parameters` and `callees`.
data Named {
  name: Text,
  at: Int,
  kind: Text,
  parameters: List<Text> = [],
  callees: List<Text> = [],
}

type Checker { globals: [Named], variables: List<Named> = [], faults: List<Fault> = [] }

pub fn check_model(source: [u8]) fails Fault {
  tree = plain_reader.read_model(source)
  declarations = children(tree, "decl")
  globals = named(tree.children[1], "day") + declarations.flat_map(globals_of)
  var checker = Checker { globals }
  for at, global in globals {
    checker.refuse_repeat(global, globals[..at])
    if checker.calls_itself(global) { checker.add(global.at, "cycle") }
  }

  for declaration in declarations { checker.check_declaration(declaration) }
  first = checker.faults.min_by(fault => (phase(fault), fault.at, fault.code != "arity"))
  if first is some(fault) { fail fault }
}

fn phase(fault: Fault) -> Int {
  match fault.code {
    "duplicate" => 2
    "unknown" => 3
    "type" | "arity" => 4
    else => 5
  }
}

fn children(node: Node, kind: Str) -> List<Node> {
  node.children.filter(child => child.kind == kind)
}

// The names that are directly in `node`, or in its list of names.
fn named(node: Node, kind: Str) -> List<Named> {
  names = children(node, "NAME") + children(node, "names").flat_map(list => list.children)
  names
    .filter(name => name.kind == "NAME")
    .map(name => Named { name: name.text, at: name.at, kind })
}

// The words that name the types of a declaration's parameters or `each` variables.
fn type_words(declaration: Node) -> List<Node> {
  children(declaration, "binds")
    .flat_map(binds => children(binds, "type"))
    .map(word => word.children[0])
}

fn type_named(word: Str) -> Text {
  if word == "period" { "int" } else { word }
}

fn globals_of(declaration: Node) -> List<Named> {
  globals = named(declaration, declaration.children[0].text)
  if globals[0].kind != "define" { return globals }
  parameters = type_words(declaration).map(word => type_named(word.text))
  [Named { ..globals[0], parameters, callees: callees(declaration) }]
}

fn callees(node: Node) -> List<Text> {
  is_call = node.kind == "atom" and node.children.size > 1 and node.children[0].kind == "NAME"
  inner = node.children.flat_map(callees)
  if is_call { inner + [node.children[0].text] } else { inner }
}

fn Checker.add(edit self, at: Int, code: Str) { @faults.push(Fault { at, code }) }

fn Checker.refuse_repeat(edit self, named: Named, others: [Named]) {
  if others.any(other => other.name == named.name) { @add(named.at, "duplicate") }
}

fn Checker.calls_itself(self, define: Named) -> Bool {
  var reached = Set.of(define.callees)
  for _ in @globals {
    for global in @globals {
      if reached.has(global.name) { reached.extend(global.callees) }
    }
  }

  reached.has(define.name)
}

fn Checker.check_declaration(edit self, declaration: Node) {
  words = type_words(declaration)
  var variables = children(declaration, "binds").flat_map(binds => named(binds, ""))
  for at, word in words { variables[at].kind = type_named(word.text) }
  var expressions = children(declaration, "expr")
  for body in children(declaration, "body") {
    variables.append(named(body, "lesson"))
    expressions.append(children(body, "expr"))
    for word in words {
      if word.text is "int" | "lesson" { @add(word.at, "type") }
    }
  }

  for at, variable in variables { @refuse_repeat(variable, @globals + variables[..at]) }
  @variables = variables
  for expression in expressions { @need(expression, "bool") }
}

fn Checker.need(edit self, node: Node, wanted: Str) {
  if @type_of(node) != wanted { @add(node.at, "type") }
}

// R6. It also lists the errors inside `node`.
fn Checker.type_of(edit self, node: Node) -> Text {
  if node.kind == "atom" { return @type_of_atom(node) }
  operands = node.children.filter(child => child.kind != "FIXED")
  if node.children.size == 1 { return @type_of(operands[0]) }
  match node.kind {
    "sum" => {
      for operand in operands { @need(operand, "int") }
      "int"
    }
    "cmp" => {
      left = @type_of(operands[0])
      is_ordering = node.children[1].text is not "==" | "!="
      if is_ordering and left is not "int" | "day" | "lesson" { @add(node.at, "type") }
      @need(operands[1], left)
      "bool"
    }
    "post" => {
      var found = @type_of(operands[0])
      for field in operands[1..] {
        (needs, gives) = field_types(field.children[0].text)
        if found != needs { @add(node.at, "type") }
        found = gives
      }

      found
    }
    else => {
      for operand in operands { @need(operand, "bool") }
      "bool"
    }
  }
}

fn field_types(field: Str) -> (Text, Text) {
  match field {
    "size" => ("class", "int")
    "seats" => ("room", "int")
    else => ("lesson", type_named(field))
  }
}

fn Checker.type_of_atom(edit self, atom: Node) -> Text {
  first = atom.children[0]
  if first.text == "(" { return @type_of(atom.children[1]) }
  if atom.children.size > 1 {
    @check_call(first, children(atom, "expr"))
    return "bool"
  }

  if first.kind == "INT" { return "int" }
  if first.kind == "FIXED" {
    return if first.text is "A" | "B" { "week" } else { "bool" }
  }

  values = @variables + @globals.filter(global => global.kind is not "define" | "rule")
  if values.first_where(value => value.name == first.text) is some(value) { return value.kind }
  @add(first.at, "unknown")
  "unknown"
}

fn Checker.check_call(edit self, callee: Node, arguments: [Node]) {
  define = @globals.first_where(global => global.kind == "define" and global.name == callee.text)
  if callee.kind == "NAME" and define is none { @add(callee.at, "unknown") }
  parameters: List<Text> = match callee.text {
    "runs" => ["lesson", "week"]
    "clash" => ["lesson", "lesson"]
    else => define?.parameters else []
  }

  if arguments.size != parameters.size { @add(callee.at, "arity") }
  for at, argument in arguments { @need(argument, parameters.get(at) else "nothing") }
}
