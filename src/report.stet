// Tests every rule, and words the verdicts.
import ./bindings
import ./breaches { Breach }
import ./context { Context }
import ./lesson { Lesson }
import ./meaning { facts_of }
import ./model { Model, Rule, has_no_cycle }
import ./school { School }
import ./search

// `lines` has each rule's lines, and then the total.
pub data Report { lines: List<Text>, broken_rules: Size }

// `lessons` must be in lesson order.
pub fn test_rules(model: Model, lessons: [Lesson]) -> Report {
  proved require has_no_cycle(model.defines), model.hides_ranks()
  spec facts = facts_of(model, lessons)
  claim result.lines.size == model.rules.size + 1
  claim every at, rule in model.rules {
    (result.lines[at] == "{rule.name}: ok") == not facts.is_broken(rule)
  }

  claim result.broken_rules == model.rules.count(rule => facts.is_broken(rule))
  claim result.lines[model.rules.size] == "{result.broken_rules} of {model.rules.size} rules broken"

  context = Context(model, lessons)
  var lines = List<Text>(), broken_rules = 0
  for at, rule in model.rules {
    invariant lines.size == at
      and broken_rules == model.rules[..at].count(done => facts.is_broken(done))

    if search.find_witness(rule, context) is some(witness) {
      lines.push("{rule.name}: {describe(witness, rule, model.school, lessons)}")
      broken_rules += 1
    } else {
      lines.push("{rule.name}: ok")
    }
  }

  lines.push("{broken_rules} of {model.rules.size} rules broken")
  Report { lines, broken_rules }
}

// The same for `list`, which has a heading for each rule, and a line for each of its first
// `max_shown` breaches (R18).
pub fn list_breaches(model: Model, lessons: [Lesson], max_shown: Size) -> Report {
  proved require has_no_cycle(model.defines), model.hides_ranks()
  spec facts = facts_of(model, lessons)
  claim result.broken_rules == model.rules.count(rule => facts.is_broken(rule))

  context = Context(model, lessons)
  var lines = List<Text>(), broken_rules = 0, total = 0, is_any_cut = false
  for rule in model.rules {
    found = search.find_breaches(rule, context, max_shown)
    if found.is_empty() {
      lines.push("{rule.name}: ok")
      continue
    }

    (shown, is_cut) = (found.first_items(max_shown), found.size > max_shown)
    lines.push("{rule.name}: {tally(shown.size, is_cut)}")
    for breach in shown {
      lines.push(
        "{rule.name}: {describe(breach, rule, model.school, lessons)}{margin(breach, rule)}"
      )
    }

    broken_rules += 1
    total += shown.size
    is_any_cut = is_any_cut or is_cut
  }

  lines.push("{tally(total, is_any_cut)}, {broken_rules} of {model.rules.size} rules broken")
  Report { lines, broken_rules }
}

fn tally(count: Int, is_cut: Bool) -> Text {
  "{if is_cut { "more than " } else { "" }}{count} breaches"
}

// R16: how far a breach is from the rule's count.
fn margin(breach: Breach, rule: Rule) -> Text {
  matches = breach.lessons.size + breach.surplus.size
  match rule.quantifier {
    :never_all => ""
    :at_most(limit) => " ({matches - limit} over)"
    :at_least(needed) => " ({needed - matches} short)"
  }
}

fn describe(breach: Breach, rule: Rule, school: School, lessons: [Lesson]) -> Text {
  claim result.starts_with("broken")

  values = bindings.describe(breach.binding, rule, school)
  ids = (breach.lessons.reversed() + breach.surplus).map(rank => lessons[rank].id)
  for_part = if values.is_empty() { "" } else { " for {values.join(" ")}" }
  "broken{for_part} by {if ids.is_empty() { "-" } else { ids.join(" ") }}"
}
