// The simple model of P5, written from SPEC.md. It lists every binding and every proof set, and
// shares no code with the program.

// Every value is a number. A bool is 0 or 1, a lesson is its line, and a name is its place.
// An i128 holds the largest that a world works out, and would panic if it didn't.
pub type Expr =
  | literal(Text, Int)
  | variable(Text)
  | field(Expr, Text)
  | binary(Expr, operator: Text, Expr)
  | lesson_order(Expr, operator: Text, Expr)
  | negated(Expr)
  | call(Text, List<Expr>)

pub data Variable { name: Text, kind: Text }
pub data Define { name: Text, parameters: List<Variable>, body: Expr }
pub type Body = forbids | most(Int) | least(Int)
pub data Rule { name: Text, binds: List<Variable>, body: Body, lessons: List<Text>, test: Expr }

// `fields` has the day, period, teacher, class, room and subject.
pub data Lesson { id: Text, weeks: Text, fields: Map<Text, Int> }

// `values` lists how each kind's values are written, and the number that stands for each.
pub data World {
  values: Map<Text, List<(Text, Int)>>,
  sizes: List<Int>,
  seats: List<Int>,
  defines: List<Define> = [],
  rules: List<Rule> = [],
  lessons: List<Lesson> = [],
}

type Scope = Map<Text, i128>

pub fn World.values_of(self, kind: Str) -> [(Text, Int)] { @values.get(kind) else panic("a kind") }
pub fn Lesson.get(self, field: Str) -> Int { @fields.get(field) else panic("a field") }

fn World.evaluate(self, expr: Expr, scope: Scope) -> i128 {
  match expr {
    :literal(_, value) => value
    :variable(name) => scope.get(name) else panic("a variable")
    :field(owner, "size") => @sizes[Int(@evaluate(owner, scope))]
    :field(owner, "seats") => @seats[Int(@evaluate(owner, scope))]
    :field(owner, field) => @lessons[Int(@evaluate(owner, scope))].get(field)
    :binary(left, operator, right) =>
      apply(@evaluate(left, scope), operator, @evaluate(right, scope))
    :lesson_order(left, operator, right) =>
      apply(@start(@evaluate(left, scope)), operator, @start(@evaluate(right, scope)))
    :negated(inner) => 1 - @evaluate(inner, scope)
    :call(name, arguments) => @call(name, arguments.map(argument => @evaluate(argument, scope)))
  }
}

fn apply(left: i128, operator: Str, right: i128) -> i128 {
  match operator {
    "or" => max(left, right)
    "and" => min(left, right)
    "+" => left + right
    "-" => left - right
    "==" => Int(left == right)
    "!=" => Int(left != right)
    "<" => Int(left < right)
    "<=" => Int(left <= right)
    ">" => Int(left > right)
    ">=" => Int(left >= right)
    else => panic("an operator")
  }
}

// R19: the period in which a lesson first takes place, counted through the whole fortnight.
fn World.start(self, line: i128) -> Int {
  lesson = @lessons[Int(line)]
  days_before_week = if lesson.weeks.contains("A") { 0 } else { @values_of("day").size }
  (days_before_week + lesson.get("day")) * @values_of("period").size + lesson.get("period")
}

fn World.call(self, name: Str, values: [i128]) -> i128 {
  if name == "runs" {
    return Int(@lessons[Int(values[0])].weeks.contains(["A", "B"][Int(values[1])]))
  }

  if name == "clash" {
    a = @lessons[Int(values[0])]
    b = @lessons[Int(values[1])]
    share = ["A", "B"].any(week => a.weeks.contains(week) and b.weeks.contains(week))
    return Int(a.get("day") == b.get("day") and a.get("period") == b.get("period") and share)
  }

  define = @defines.first_where(define => define.name == name) else panic("a define")
  var scope = Scope()
  for index, parameter in define.parameters { scope[parameter.name] = values[index] }
  @evaluate(define.body, scope)
}

// R10, as a key that sorts lines.
fn World.place(self, line: Int) -> (Bool, Int, Int, Int) {
  lesson = @lessons[line]
  (lesson.weeks == "B", lesson.get("day"), lesson.get("period"), line)
}

// R11: each binding, with how it's reported.
fn World.bindings(self, binds: [Variable]) -> List<(Scope, Text)> {
  var bindings: List<(Scope, Text)> = [(Scope(), if binds.is_empty() { "" } else { " for" })]
  for bind in binds {
    bindings = bindings.flat_map(((scope, shown)) => @values_of(bind.kind).map(((text, value)) => {
      var wider = copy scope
      wider[bind.name] = value
      (wider, "{shown} {bind.name}={text}")
    }))
  }

  bindings
}

// Every list of `size` of the lines in which `may_follow` allows each after those before it.
fn selections(lines: [Int], size: Int, may_follow: fn([Int], Int) -> Bool) -> List<List<Int>> {
  var lists: List<List<Int>> = [[]]
  for _ in 0..size {
    lists = lists.flat_map(
      list => lines.filter(line => may_follow(list, line)).map(line => list + [line])
    )
  }

  lists
}

// R12
fn World.proof_sets(self, rule: Rule, binding: Scope) -> List<List<Int>> {
  lines = List.filled_by(@lessons.size, line => line)
  match rule.body {
    :forbids => selections(lines, rule.lessons.size, (list, line) => not list.has(line))
      .filter(list => @is_true(rule, binding, list))
    :most(n) => {
      matching = lines.filter(line => @is_true(rule, binding, [line]))
      selections(matching, n + 1, (list, line) => list.all(other => other < line))
    }
    :least(n) => {
      matching = lines.filter(line => @is_true(rule, binding, [line]))
      if matching.size < n { [matching] } else { [] }
    }
  }
}

fn World.is_true(self, rule: Rule, binding: Scope, lines: [Int]) -> Bool {
  var scope = copy binding
  for index, name in rule.lessons { scope[name] = lines[index] }
  @evaluate(rule.test, scope) == 1
}

// R13. Lists compare item by item, and one that runs out is less.
fn World.verdict(self, rule: Rule) -> Text {
  var verdict = "ok", earliest: List<(Bool, Int, Int, Int)>? = none
  for (binding, shown) in @bindings(rule.binds) {
    for set in @proof_sets(rule, binding) {
      places = set.map(line => @place(line)).sorted()
      if earliest is some(best) and best <= places.reversed() { continue }
      earliest = places.reversed()
      ids = places.map(place => @lessons[place.3].id).join(" ")
      verdict = "broken{shown} by {if set.is_empty() { "-" } else { ids }}"
    }
  }

  verdict
}

pub fn World.expected_lines(self) -> List<Text> {
  lines = @rules.map(rule => "{rule.name}: {@verdict(rule)}")
  lines + ["{lines.count(line => not line.ends_with(": ok"))} of {lines.size} rules broken"]
}

// R16 and R17: each breach's line, but for the rule's name.
fn World.breaches(self, rule: Rule) -> List<Text> {
  var found = List<(List<(Bool, Int, Int, Int)>, Text)>(), seen = Set<List<Int>>()
  in_order = List.filled_by(@lessons.size, line => line).sorted_by(line => @place(line))
  for (binding, shown) in @bindings(rule.binds) {
    matching = if rule.body is :forbids {
      []
    } else {
      in_order.filter(line => @is_true(rule, binding, [line]))
    }

    // The lessons that are named, how many of them are compared, and the line's ending.
    breaches: List<(List<Int>, Int, Text)> = match rule.body {
      :forbids => @proof_sets(rule, binding)
        .map(set => (set.sorted_by(line => @place(line)), set.size, Text("")))
      :most(n) if matching.size > n => [(matching, n + 1, " ({matching.size - n} over)")]
      :least(n) if matching.size < n => [(matching, matching.size, " ({n - matching.size} short)")]
      else => []
    }

    for (set, compared, ending) in breaches {
      if rule.body is :forbids and not seen.add(set) { continue }
      ids = if set.is_empty() { "-" } else { set.map(line => @lessons[line].id).join(" ") }
      places = set[..compared].map(line => @place(line)).reversed()
      found.push((places, "broken{shown} by {ids}{ending}"))
    }
  }

  // The sort is stable, so ties stay in binding order.
  found.sorted_by(breach => breach.0[..]).map(breach => breach.1)
}

// Each rule's breaches, which `expected_list` takes so that it can be tried with many a MAX.
pub fn World.all_breaches(self) -> List<List<Text>> { @rules.map(rule => @breaches(rule)) }

// R18
pub fn World.expected_list(self, breaches: [List<Text>], max_shown: Int) -> List<Text> {
  var lines = List<Text>()
  for at, rule in @rules {
    count = breaches[at].size
    heading: Text = if count == 0 {
      "ok"
    } else if count > max_shown {
      "more than {max_shown} breaches"
    } else {
      "{count} breaches"
    }

    for line in [heading] + breaches[at].first_items(max_shown) {
      lines.push("{rule.name}: {line}")
    }
  }

  start = if breaches.any(each => each.size > max_shown) { "more than " } else { "" }
  total = breaches.sum(each => min(each.size, max_shown))
  broken = breaches.count(each => not each.is_empty())
  lines + ["{start}{total} breaches, {broken} of {@rules.size} rules broken"]
}
