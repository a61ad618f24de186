// Makes random valid inputs for the simple model, and writes them as the program's two files.
import random { Rng }
import ./plain { Body, Define, Expr, Lesson, Rule, Variable, World }

const lesson_fields: List<Text> = ["day", "period", "teacher", "class", "room", "subject"]
const orderings: List<Text> = ["<", "<=", ">", ">="]
const comparisons: List<Text> = ["==", "!="] + orderings

type Maker { rng: Rng, world: World, scope: List<Variable> = [] }

// Kinds have few members, so that lessons often agree.
pub fn random_world(seed: Int) -> World {
  var rng = random.new(seed)
  variables = 1 + rng.below(4)
  lesson_count = rng.below([15, 14, 10, 8][variables - 1])
  var maker = Maker(rng, lesson_count, most_members: 3)
  for _ in 0..4 {
    maker.add_rule(maker.any_body(), variables, bind_count: maker.rng.below(3))
    for _ in 0..maker.rng.below(4) { maker.restrict_rule(maker.condition(maker.rng.below(2))) }
  }

  maker.world
}

// Has as many lessons as the simple model can list the sets of. Its rules tie their lessons by
// equations, as real ones do, and some need a lesson of week B alone, so that a breach comes late.
pub fn long_world(seed: Int) -> World {
  var rng = random.new(seed)
  variables = 1 + rng.below(4)
  most_lessons = [300, 70, 24, 13][variables - 1]
  (lesson_count, most_members) =
    (rng.between(most_lessons * 2 / 3, most_lessons), rng.between(2, 6))
  var maker = Maker(rng, lesson_count, most_members)
  for _ in 0..2 {
    needed = maker.rng.below(lesson_count / 4)
    body = pick(edit maker.rng, [Body.forbids, :forbids, :most(variables - 1), :least(needed)])
    maker.add_rule(body, variables, bind_count: Int(maker.rng.chance(0.25)))
    maker.restrict_rule(maker.ties(maker.rng.below(4)))
    in_week_a = Expr.call("runs", [maker.value("lesson"), :literal("A", 0)])
    if maker.rng.chance(0.5) { maker.restrict_rule(:negated(in_week_a)) }
  }

  maker.world
}

// Has rules that put their lessons in order, directly or in a define, and that read little else.
// There are few times, so lessons often share one, or look alike in all but their time.
pub fn world_of_orders(seed: Int) -> World {
  var rng = random.new(seed)
  variables = rng.between(2, 4)
  lesson_count = rng.between(variables, [20, 12, 8][variables - 2])
  var maker = Maker(rng, lesson_count, most_members: 2)
  maker.world.defines = []
  maker.scope = maker.variables("l", 2, ["lesson"])
  maker.define_as(maker.order())
  for _ in 0..3 {
    maker.add_rule(:forbids, variables, bind_count: maker.rng.below(2))
    maker.rewrite_rule(:binary(maker.uses_of_binds(), "and", maker.ties(maker.rng.below(3))))
    for _ in 0..maker.rng.between(1, 4) {
      maker.restrict_rule(match maker.rng.below(6) {
        0 => maker.call()
        1 => :negated(maker.order())
        2 => :binary(maker.order(), pick(edit maker.rng, ["or", "==", "!="]), maker.order())
        else => maker.order()
      })
    }
  }

  maker.world
}

// Has rules of three to five `each` variables, most of which pick out lessons.
pub fn world_of_many_bindings(seed: Int) -> World {
  var rng = random.new(seed)
  lesson_count = rng.below(7)
  var maker = Maker(rng, lesson_count, most_members: 3)
  for _ in 0..2 {
    maker.add_rule(maker.any_body(), 1 + maker.rng.below(2), bind_count: maker.rng.between(3, 5))
    maker.restrict_rule(maker.uses_of_binds())
  }

  maker.world
}

// Has rules whose equations are inside an `or`, and enough lessons and bindings for it to be worth
// multiplying out. A lesson often meets several of the alternatives.
pub fn world_of_choices(seed: Int) -> World {
  var rng = random.new(seed)
  variables = pick(edit rng, [1, 1, 2])
  var maker = Maker(rng, [100, 70][variables - 1], most_members: 10)
  count = maker.rng.below(2)
  body = if variables == 2 {
    Body.forbids
  } else {
    pick(edit maker.rng, [Body.most(count), :least(count + 1)])
  }

  maker.add_rule(body, variables, bind_count: [3, 1][variables - 1])
  alternatives = List.filled_by(maker.rng.between(2, 3), _ => {
    Expr.binary(maker.uses_of_binds(), "and", maker.ties(4 * (variables - 1)))
  })

  maker.restrict_rule(joined(alternatives, "or"))
  maker.world
}

// Has one `never` of about `alternatives` alternatives. Some 64 seldom hold, and the rest never do.
pub fn wide_world(seed: Int, alternatives: Int) -> World {
  var rng = random.new(seed)
  lesson_count = rng.between(2, 5)
  var maker = Maker(rng, lesson_count, most_members: 6)
  maker.add_rule(:forbids, 2, bind_count: maker.rng.below(2))
  count = maker.rng.between(alternatives - 2, alternatives + 4)
  var parts = List.filled_by(64, _ => Expr.binary(maker.ties(5), "and", maker.condition(1)))
  parts.grow_to(count, :literal("false", 0))
  maker.rng.shuffle(edit parts)
  maker.rewrite_rule(balanced(parts, "or"))
  maker.world
}

// Has rules that call several defines, which are padded. A rule reaches each through a chain whose
// links call the next one twice, so that it would be copied in 32 to 256 times.
pub fn bulky_world(seed: Int) -> World {
  var rng = random.new(seed)
  lesson_count = rng.below(5)
  var maker = Maker(rng, lesson_count, most_members: 3)
  maker.add_define()
  var links = List<Define>()
  for edit define in maker.world.defines {
    links.push(define)
    arguments = define.parameters.map(parameter => Expr.variable(parameter.name))
    zeros = List.filled(maker.rng.between(10, 50), Expr.literal("0", 0))
    padding = Expr.binary(balanced(zeros, "+"), "==", :literal("0", 0))
    define.body = :binary(:call(define.name, arguments), "and", padding)
    define.name += "_"
    for _ in 0..maker.rng.between(5, 8) {
      links.push(define)
      call = Expr.call(define.name, arguments)
      define.body = :binary(call, "and", call)
      define.name += "_"
    }
  }

  for _ in 0..2 {
    maker.add_rule(maker.any_body(), 2, bind_count: 0)
    maker.restrict_rule(maker.call())
    maker.restrict_rule(maker.call())
  }

  World { ..maker.world, defines: links + maker.world.defines }
}

fn balanced(parts: [Expr], operator: Str) -> Expr {
  half = parts.size / 2
  if half == 0 { return parts[0] }
  :binary(balanced(parts[..half], operator), operator, balanced(parts[half..], operator))
}

// Has rules that call a chain of defines. Each link about doubles x and y, so that the end of the
// chain compares numbers that are near the ends of an Int, or far beyond them.
pub fn world_of_large_numbers(seed: Int) -> World {
  var rng = random.new(seed)
  lesson_count = rng.between(1, 5)
  var maker = Maker(rng, lesson_count, most_members: 3)
  maker.world.defines = []
  maker.scope =
    [("x", "int"), ("y", "int"), ("l", "lesson")].map(((name, kind)) => Variable { name, kind })
  maker.define_as(maker.large_comparison())
  for _ in 0..pick(edit maker.rng, [60, 61, 62, 63, 64, 65, 100]) {
    // A second call is what makes the program remember answers.
    operator = pick(edit maker.rng, ["and", "or", "==", "!="])
    calls = List.filled_by(1 + Int(maker.rng.chance(0.03)), _ => maker.doubling_call())
    maker.define_as(joined(calls, operator))
  }

  // Only the head of the chain may be called.
  chain = maker.world.defines.split_off(0)
  maker.world.defines = [chain[chain.size - 1]]
  for _ in 0..2 {
    maker.add_rule(maker.any_body(), 2, bind_count: 0)
    maker.rewrite_rule(maker.call())
  }

  World { ..maker.world, defines: chain }
}

fn Maker.doubling_call(edit self) -> Expr {
  doubles = ["x", "y"].map(name => {
    double = Expr.binary(:variable(name), "+", :variable(name))
    if @rng.chance(0.03) {
      Expr.binary(double, "-", :field(:variable("l"), "period"))
    } else {
      double
    }
  })

  :call("f{@world.defines.size - 1}", doubles + [Expr.variable("l")])
}

fn Maker.large_comparison(edit self) -> Expr {
  sides = List.filled_by(2, _ => {
    addends = List.filled_by(@rng.between(1, 3), _ => pick(edit @rng, [
      Expr.variable("x"),
      :variable("y"),
      :literal("1", 1),
    ]))
    joined(addends, pick(edit @rng, ["+", "-"]))
  })

  :binary(sides[0], pick(edit @rng, comparisons), sides[1])
}

// Only a world with no lessons may lack members of some kind.
fn Maker.new(take rng: Rng, lesson_count: Int, most_members: Int) -> Maker {
  var values = Map<Text, List<(Text, Int)>>()
  values["week"] = [("A", 0), ("B", 1)]
  values["period"] =
    List.filled_by(1 + rng.below(most_members + 1), index => ("{index + 1}", index + 1))
  for kind in ["day", "teacher", "class", "room", "subject"] {
    may_lack = lesson_count == 0 and kind != "day"
    count = if may_lack { rng.below(2) } else { 1 + rng.below(most_members) }
    values[kind] = List.filled_by(count, index => ("{kind}{9 - index}", index))
  }

  sizes = List.filled_by(most_members, _ => rng.below(4))
  seats = List.filled_by(most_members, _ => rng.below(4))
  var maker = Maker { rng, world: World { values, sizes, seats } }
  for _ in 0..lesson_count { maker.add_lesson() }
  for _ in 0..maker.rng.below(4) { maker.add_define() }
  maker
}

pub fn pick<T: Copy>(edit rng: Rng, items: [T]) -> T { items[rng.below(items.size)] }

fn Maker.add_lesson(edit self) {
  fields = Map.of(lesson_fields, kind => (kind, pick(edit @rng, @world.values_of(kind)).1))
  weeks = pick(edit @rng, ["A", "B", "AB"])
  @world.lessons.push(Lesson { id: "L{@world.lessons.size}", weeks, fields })
}

fn Maker.variables(edit self, prefix: Str, count: Int, kinds: [Text]) -> List<Variable> {
  List.filled_by(count, index => Variable { name: "{prefix}{index}", kind: pick(edit @rng, kinds) })
}

fn Maker.add_define(edit self) {
  @scope = @variables("l", 1 + @rng.below(2), ["lesson"])
    + @variables("p", @rng.below(3), lesson_fields + ["int", "week"])
  @rng.shuffle(edit @scope)
  @define_as(@condition(2))
}

// Adds a define whose parameters are the variables in scope.
fn Maker.define_as(edit self, body: Expr) {
  @world.defines.push(Define { name: "f{@world.defines.size}", parameters: @scope, body })
}

fn Maker.any_body(edit self) -> Body {
  pick(edit @rng, [Body.forbids, :forbids, :most(@rng.below(4)), :least(@rng.below(4))])
}

fn Maker.add_rule(edit self, body: Body, most_variables: Int, bind_count: Int) {
  binds = @variables("e", bind_count, lesson_fields + ["week"])
  lessons = @variables("l", if body is :forbids { most_variables } else { 1 }, ["lesson"])
  @scope = binds + lessons
  test = @condition(2)
  name = "r{@world.rules.size}"
  @world.rules.push(Rule { name, binds, body, lessons: lessons.map(lesson => lesson.name), test })
}

// These two change the latest rule, whose variables are still in scope.
fn Maker.rewrite_rule(edit self, test: Expr) { @world.rules[@world.rules.size - 1].test = test }

fn Maker.restrict_rule(edit self, condition: Expr) {
  @rewrite_rule(:binary(@world.rules[@world.rules.size - 1].test, "and", condition))
}

fn joined(parts: [Expr], operator: Str) -> Expr {
  var whole = parts.first() else return :literal("true", 1)
  for part in parts[1..] { whole = :binary(whole, operator, part) }
  whole
}

// Conditions that each tie two lessons together.
fn Maker.ties(edit self, count: Int) -> Expr {
  lessons = @scope.filter(variable => variable.kind == "lesson")
  ties = List.filled_by(count, _ => {
    pair = @rng.sample(lessons, min(2, lessons.size))
    (first, second) = (Expr.variable(pair[0].name), Expr.variable(pair[pair.size - 1].name))
    field = pick(edit @rng, lesson_fields)
    match @rng.below(5) {
      0 => Expr.call("clash", [first, second])
      1 => :binary(
        :binary(:field(first, "period"), "-", :field(second, "period")),
        "==",
        @value("int"),
      )
      else => :binary(:field(first, field), "==", :field(second, field))
    }
  })

  joined(ties, "and")
}

// A condition that puts two different lessons in order.
fn Maker.order(edit self) -> Expr {
  pair = @rng.sample(@scope.filter(variable => variable.kind == "lesson"), 2)
  :lesson_order(:variable(pair[0].name), pick(edit @rng, orderings), :variable(pair[1].name))
}

// Conditions that tie a lesson to most of the `each` variables.
fn Maker.uses_of_binds(edit self) -> Expr {
  binds = @scope.filter(variable => variable.kind != "lesson" and @rng.chance(0.7))
  conditions = binds.map(bind => if bind.kind == "week" {
    Expr.call("runs", [@value("lesson"), :variable(bind.name)])
  } else {
    :binary(:field(@value("lesson"), bind.kind), "==", :variable(bind.name))
  })

  joined(conditions, "and")
}

fn Maker.condition(edit self, depth: Int) -> Expr {
  match @rng.below(if depth == 0 { 12 } else { 24 }) {
    0 => if @rng.chance(0.7) { :literal("true", 1) } else { :literal("false", 0) }
    1 => :call("runs", [@value("lesson"), @value("week")])
    2 => :call("clash", [@value("lesson"), @value("lesson")])
    3..=5 if not @world.defines.is_empty() => @call()
    3..=11 => {
      kind = pick(edit @rng, lesson_fields + ["int", "week", "lesson"])
      operators = comparisons[..if kind is "int" | "period" | "day" | "lesson" { 6 } else { 2 }]
      left = @value(kind)
      operator: Text = if @rng.chance(0.5) { "==" } else { pick(edit @rng, operators) }
      if kind == "lesson" and orderings.has(operator) {
        :lesson_order(left, operator, @value(kind))
      } else {
        :binary(left, operator, @value(kind))
      }
    }
    12..=14 => :negated(@condition(depth - 1))
    else => {
      operator = pick(edit @rng, ["and", "and", "and", "or", "or", "or", "==", "!="])
      :binary(@condition(depth - 1), operator, @condition(depth - 1))
    }
  }
}

fn Maker.call(edit self) -> Expr {
  define = pick(edit @rng, @world.defines)
  :call(define.name, define.parameters.map(parameter => @value(parameter.kind)))
}

fn Maker.value(edit self, kind: Str) -> Expr {
  variables = @scope.filter(variable => variable.kind == kind)
  if kind == "lesson" or (not variables.is_empty() and @rng.chance(0.4)) {
    return :variable(pick(edit @rng, variables).name)
  }

  if kind == "int" {
    return match @rng.below(8) {
      0 => :field(@value("class"), "size")
      1 => :field(@value("room"), "seats")
      2..=4 => :binary(@value("period"), pick(edit @rng, ["+", "-"]), @value("int"))
      else => @value("period")
    }
  }

  if kind == "week" or (not @world.values_of(kind).is_empty() and @rng.chance(0.25)) {
    (text, value) = pick(edit @rng, @world.values_of(kind))
    return :literal(text, value)
  }

  :field(@value("lesson"), kind)
}

// Writes only the parentheses that the grammar needs, where `level` is how tightly it must bind.
fn write(expr: Expr, level: Int = 0) -> Text {
  (text, own_level): (Text, Int) = match expr {
    :literal(word, _) | :variable(word) => (word, 5)
    :field(owner, field) => ("{write(owner, 5)}.{field}", 5)
    :call(name, arguments) => ("{name}({arguments.map(argument => write(argument)).join(", ")})", 5)
    :negated(inner) => ("not {write(inner, 2)}", 2)
    :binary(left, "or", right) => ("{write(left, 0)} or {write(right, 1)}", 0)
    :binary(left, "and", right) => ("{write(left, 1)} and {write(right, 2)}", 1)
    :binary(left, sign, right) if sign is "+" | "-" =>
      ("{write(left, 4)} {sign} {write(right, 5)}", 4)
    :binary(left, operator, right) | :lesson_order(left, operator, right) =>
      ("{write(left, 4)} {operator} {write(right, 4)}", 3)
  }

  if own_level < level { "({text})" } else { text }
}

fn write_binds(binds: [Variable]) -> Text {
  binds.map(bind => "{bind.name}: {bind.kind}").join(", ")
}

pub fn model_text(world: World) -> Text {
  var text = "days {world.values_of("day").map(day => day.0).join(", ")};\n"
  text.add("periods {world.values_of("period").size};\n")
  for rule in world.rules {
    binds = if rule.binds.is_empty() { "" } else { "each {write_binds(rule.binds)}: " }
    body: Text = match rule.body {
      :forbids => "never"
      :most(n) => "at most {n}"
      :least(n) => "at least {n}"
    }

    text.add(
      "rule {rule.name}: {binds}{body} {rule.lessons.join(", ")} where {write(rule.test)};\n"
    )
  }

  for define in reverse world.defines {
    text.add("define {define.name}({write_binds(define.parameters)}) = {write(define.body)};\n")
  }

  for (name, _) in world.values_of("teacher") { text.add("teacher {name};\n") }
  for (name, _) in world.values_of("subject") { text.add("subject {name};\n") }
  for (name, at) in world.values_of("class") { text.add("class {name} size {world.sizes[at]};\n") }
  for (name, at) in world.values_of("room") { text.add("room {name} seats {world.seats[at]};\n") }
  text
}

pub fn timetable_text(world: World) -> Text {
  var text = ""
  for lesson in world.lessons {
    text.add("{lesson.id} {lesson.weeks}")
    for kind in lesson_fields {
      (word, _) = world.values_of(kind).first_where(value => value.1 == lesson.get(kind))
        else panic("a lesson's values are declared")
      text.add(" {word}")
    }

    text.add("\n")
  }

  text
}
