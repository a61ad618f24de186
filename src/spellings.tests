// Makes random conditions for the ordinary and the careless draft, in which an `or` may stand
// anywhere.
import random { Rng }
import ./worlds { pick }

// `alternatives` is the same condition multiplied out by hand, with no `or` in any of them.
pub data Spelling { text: Text, alternatives: List<Text> }

// Each of `defines` takes all of the rule's `variables`, under the same names.
pub type Speller { rng: Rng, variables: List<(Text, Text)>, pub readonly defines: List<Text> = [] }

// `variables` has the name and the type of each.
pub fn Speller.new(seed: Int, take variables: List<(Text, Text)>) -> Speller {
  Speller { rng: random.new(seed), variables }
}

fn Speller.one_of(edit self, conditions: [Text]) -> Spelling {
  text = pick(edit @rng, conditions)
  Spelling { text, alternatives: [text] }
}

fn Speller.both(edit self, first: Spelling, second: Spelling) -> Spelling {
  (x, y) = if @rng.chance(0.5) { (first, second) } else { (second, first) }
  Spelling {
    text: "{x.text} and {y.text}",
    alternatives: x.alternatives.flat_map(
      left => y.alternatives.map(right => "{left} and {right}")
    ),
  }
}

fn Speller.either(edit self, x: Spelling, y: Spelling) -> Spelling {
  var text = pick(edit @rng, ["({x.text} or {y.text})", "not (not ({x.text}) and not ({y.text}))"])
  if @rng.chance(0.3) {
    name = "f{@defines.size}"
    parameters = @variables.map(((variable, kind)) => "{variable}: {kind}")
    @defines.push("define {name}({parameters.join(", ")}) = {text};")
    text = "{name}({@variables.map(variable => variable.0).join(", ")})"
  }

  Spelling { text, alternatives: x.alternatives + y.alternatives }
}

// A condition on the lessons and a week w, in which each alternative ties all of the lessons
// together. The alternatives needn't tie them in the same order.
pub fn Speller.ties(edit self, lessons: [Text], depth: Int) -> Spelling {
  if depth > 0 and @rng.chance(0.6) {
    other_order = @rng.sample(lessons, lessons.size)
    choice = @either(@ties(lessons, depth - 1), @ties(other_order, depth - 1))
    x = pick(edit @rng, lessons)
    return @both(choice, @one_of(["runs({x}, w)", "w == B", "{x}.day > d0", "true"]))
  }

  [x, y] = lessons else {
    middle = @rng.between(1, lessons.size - 2)
    return @both(@ties(lessons[..middle + 1], depth), @ties(lessons[middle..], depth))
  }

  @one_of([
    "class_run({x}, {y})",
    "room_run({x}, {y})",
    "{x}.teacher == {y}.teacher and after({x}, {y})",
    "clash({x}, {y}) and {x}.room == {y}.room",
  ])
}

// A condition on a lesson l, in which each alternative picks a few lessons out by some of a teacher
// t, a class k, a day d and a period p.
pub fn Speller.picks(edit self, depth: Int) -> Spelling {
  if depth == 0 {
    return @one_of([
      "l.teacher == t and now(l, A, d, p)",
      "l.class == k and now(l, B, d, p)",
      "l.teacher == t and l.class == k",
      "l.teacher == t and l.period == p + 1",
    ])
  }

  choice = @either(@picks(depth - 1), @picks(@rng.below(depth)))
  @both(choice, @one_of(["l.day == d", "l.period >= p", "l.day > d0", "d != d1"]))
}
