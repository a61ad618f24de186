// The bindings of a rule's `each` variables, numbered from 0 in their order (R11).
import ./model { Domain, Rule }
import ./school { School }

// `counts` says how many values each variable runs through. Their product may not fit in an Int.
pub type Bindings { school: read School, rule: read Rule, counts: List<Size> }

pub fn Bindings.new(school: School, rule: Rule) -> Bindings {
  // A variable that the rule never mentions changes no proof set, and of bindings that tie, the
  // first is reported. So only its first value is needed.
  mentioned = rule.formula.slots()
  counts: List<Size> = List.filled_by(rule.each_variables.size, slot => {
    all_values = count(school, rule.each_variables[slot].domain)
    if mentioned.has(slot) { all_values } else { min(all_values, 1) }
  })

  Bindings { school, rule, counts }
}

fn count(school: School, domain: Domain) -> Size {
  match domain {
    :weeks => 2
    :periods => school.periods
    :declared(kind) => school.names_of(kind).size
  }
}

// The variables' values in one binding, or none if there aren't that many bindings.
pub fn Bindings.values(self, number: Int) -> List<Int>? {
  var values = List.filled(@counts.size, 0), rest = number
  for slot, count in reverse @counts {
    if count == 0 { return none }
    values[slot] = rest % count + Int(@rule.each_variables[slot].domain is :periods)
    rest /= count
  }

  if rest == 0 { values } else { none }
}

// Returns "VAR=VALUE" for each variable, in written order.
pub fn Bindings.describe(self, number: Int) -> List<Text> {
  values = @values(number) else panic("only a binding that was tried is described")
  var items = List<Text>()
  for slot, variable in @rule.each_variables {
    shown: Text = match variable.domain {
      :weeks => if values[slot] == 0 { "A" } else { "B" }
      :periods => "{values[slot]}"
      :declared(kind) => @school.names_of(kind)[values[slot]]
    }

    items.push("{variable.name}={shown}")
  }

  items
}
