// The bindings of a rule's `each` variables, numbered from 0 in their order (R11).
part proofs/bindings

import random { Rng }
import ./meaning { first_value, is_binding, last_value }
import ./model { Domain, Rule, Slot }
import ./school { School }

// `counts` says how many values each variable runs through. Their product may not fit in an Int.
// `skipped` says how many later values each has besides.
pub type Bindings { rule: read Rule, counts: List<Size>, skipped: List<Size> }
  claim @counts.size == @rule.each_variables.size == @skipped.size

// Whether `values` is one of the bindings that are tried.
pub spec fn Bindings.has(self, values: [Int]) -> Bool {
  values.size == @counts.size
    and every slot in 0..values.size { 0 <= @values_before(values, slot) < @counts[slot] }
}

// How many values of one variable come before the one that it has.
spec fn Bindings.values_before(self, values: [Int], slot: Int) -> Int {
  if 0 <= slot < min(values.size, @counts.size) {
    values[slot] - first_value(@rule.each_variables[slot].domain)
  } else {
    0
  }
}

pub spec fn Bindings.total(self) -> Int { @total_from(0) }
pub spec fn Bindings.number(self, values: [Int]) -> Int { @number_from(values, 0) }

// How many bindings the variables from `slot` on have.
spec fn Bindings.total_from(self, slot: Int) -> Int {
  decreases @counts.size - slot
  claim result >= 0

  if 0 <= slot < @counts.size { @counts[slot] * @total_from(slot + 1) } else { 1 }
}

// A binding's number, if only the variables from `slot` on are counted.
spec fn Bindings.number_from(self, values: [Int], slot: Int) -> Int {
  decreases @counts.size - slot

  if not (0 <= slot < @counts.size) { return 0 }
  @values_before(values, slot) * @total_from(slot + 1) + @number_from(values, slot + 1)
}

// Whether these are the rule's bindings, but for the later values of variables that it ignores.
pub spec fn Bindings.are_for(self, school: School, rule: Rule) -> Bool {
  every values: List<Int> {
    @has(values)
      == (is_binding(values, rule, school) and every slot, variable in rule.each_variables {
        rule.formula.mentions(slot) or values[slot] == first_value(variable.domain)
      })
  }
}

// Whether just those later values are `skipped`.
pub spec fn Bindings.skip_for(self, school: School, rule: Rule) -> Bool {
  identical(@rule.each_variables, rule.each_variables)
    and every slot, variable in rule.each_variables {
      @skipped[slot]
        == if rule.formula.mentions(slot) {
          0
        } else {
          max(last_value(variable.domain, school) - first_value(variable.domain), 0)
        }
    }
}

// Whether two bindings differ only in variables that the rule ignores.
pub spec fn are_alike(a: [Int], b: [Int], rule: Rule) -> Bool {
  a.size == b.size and every slot: Slot {
    if slot < a.size and rule.formula.mentions(slot) { a[slot] == b[slot] }
  }
}

pub fn Bindings.new(school: School, rule: Rule) -> Bindings {
  claim result.are_for(school, rule) and result.skip_for(school, rule)

  // A variable that the rule never mentions changes no proof set, and of bindings that tie, the
  // first is reported. So only its first value is needed.
  mentioned = rule.formula.slots()
  counts: List<Size> = List.filled_by(rule.each_variables.size, slot => {
    all_values = count(school, rule.each_variables[slot].domain)
    if mentioned.has(slot) { all_values } else { min(all_values, 1) }
  })

  skipped: List<Size> = List.filled_by(counts.size, slot => {
    count(school, rule.each_variables[slot].domain) - counts[slot]
  })

  Bindings { rule, counts, skipped }
}

fn count(school: School, domain: Domain) -> Size {
  match domain {
    :weeks => 2
    :periods => school.periods
    :declared(kind) => school.names_of(kind).size
  }
}

// The variables' values in one binding, or none if there aren't that many bindings.
pub fn Bindings.values(self, number: Int) -> List<Int>? {
  require number >= 0
  claim (result is not none) == (number < @total())
  claim if result is some(values) { @has(values) and @number(values) == number }

  var values = List.filled(@counts.size, 0), rest = number
  for slot, count in reverse @counts {
    invariant 0 <= @number_from(values, slot) < @total_from(slot)
    invariant number == rest * @total_from(slot) + @number_from(values, slot)

    if count == 0 {
      proof no_bindings(self, slot, 0)
      return none
    }

    values[slot] = rest % count + @first_value(slot)
    rest /= count
  }

  if rest == 0 { values } else { none }
}

// The binding that is tried in place of `values`.
pub fn Bindings.first_alike(self, values: [Int]) -> List<Int> {
  claim every school: School, rule: Rule {
    if @skip_for(school, rule) { are_alike(result, values, rule) }
  }

  List.filled_by(values.size, slot => if @skipped[slot] > 0 {
    @first_value(slot)
  } else {
    values[slot]
  })
}

pub spec fn is_later_alike(later: [Int], values: [Int], rule: Rule, school: School) -> Bool {
  is_binding(later, rule, school) and are_alike(later, values, rule) and values < later
}

// The next binding that differs only in variables that the rule never mentions.
pub fn Bindings.next_alike(self, values: [Int]) -> List<Int>? {
  proved require values.size == @rule.each_variables.size
  claim every school: School, rule: Rule {
    if @skip_for(school, rule) and is_binding(values, rule, school) and result is some(next) {
      is_later_alike(next, values, rule, school)
    }
  }

  claim every school: School, rule: Rule, other: List<Int> {
    if @skip_for(school, rule)
        and is_binding(values, rule, school)
        and is_later_alike(other, values, rule, school) {
      result is some(next) and next <= other
    }
  }

  var next = copy values
  for slot, skipped in reverse @skipped {
    invariant next.size == values.size and every at in 0..values.size {
      if at < slot or @skipped[at] == 0 {
        next[at] == values[at]
      } else {
        next[at] == @first_value(at) and values[at] - next[at] >= @skipped[at]
      }
    }

    if skipped == 0 { continue }
    if values[slot] - @first_value(slot) < skipped {
      next[slot] += 1
      return next
    }

    next[slot] = @first_value(slot)
  }

  none
}

fn Bindings.first_value(self, slot: Size) -> Int {
  Int(@rule.each_variables[slot].domain is :periods)
}

pub fn Bindings.rough_total(self) -> F64 {
  var total = 1.0
  for count in @counts { total *= F64(count) }
  total
}

// The variables' values in a random binding, or none if there are no bindings.
pub fn Bindings.draw(self, edit rng: Rng) -> List<Int>? {
  if @counts.has(0) { return none }
  List.filled_by(@counts.size, slot => { rng.below(@counts[slot]) + @first_value(slot) })
}

// Returns "VAR=VALUE" for each variable, in written order.
pub fn describe(values: [Int], rule: Rule, school: School) -> List<Text> {
  var items = List<Text>()
  for slot, variable in rule.each_variables {
    shown: Text = match variable.domain {
      :weeks => if values[slot] == 0 { "A" } else { "B" }
      :periods => "{values[slot]}"
      :declared(kind) => school.names_of(kind)[values[slot]]
    }

    items.push("{variable.name}={shown}")
  }

  items
}
