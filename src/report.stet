// Tests every rule, and words the verdicts.
import ./bindings
import ./lesson { Lesson }
import ./machine
import ./meaning { facts_of }
import ./model { Model, Rule, has_no_cycle }
import ./school { School }
import ./search { Witness }

// `lines` has one line for each rule, and then the total.
pub data Report { lines: List<Text>, broken_rules: Size }

// `lessons` must be in lesson order.
pub fn test_rules(model: Model, lessons: [Lesson]) -> Report {
  proved require has_no_cycle(model.defines), model.hides_ranks()
  spec facts = facts_of(model, lessons)
  claim result.lines.size == model.rules.size + 1
  claim every at, rule in model.rules {
    (result.lines[at] == "{rule.name}: ok") == not facts.is_broken(rule)
  }

  claim result.broken_rules == model.rules.count(rule => facts.is_broken(rule))
  claim result.lines[model.rules.size] == "{result.broken_rules} of {model.rules.size} rules broken"

  defines = model.defines.map(define => machine.compile(define.formula))
  var lines = List<Text>(), broken_rules = 0
  for at, rule in model.rules {
    invariant lines.size == at
      and broken_rules == model.rules[..at].count(done => facts.is_broken(done))

    if search.find_witness(rule, model, lessons, defines) is some(witness) {
      lines.push("{rule.name}: {describe(witness, rule, model.school, lessons)}")
      broken_rules += 1
    } else {
      lines.push("{rule.name}: ok")
    }
  }

  lines.push("{broken_rules} of {model.rules.size} rules broken")
  Report { lines, broken_rules }
}

fn describe(witness: Witness, rule: Rule, school: School, lessons: [Lesson]) -> Text {
  claim result.starts_with("broken")

  values = bindings.describe(witness.binding, rule, school)
  ids = witness.lessons.reversed().map(rank => lessons[rank].id)
  for_part = if values.is_empty() { "" } else { " for {values.join(" ")}" }
  "broken{for_part} by {if ids.is_empty() { "-" } else { ids.join(" ") }}"
}
