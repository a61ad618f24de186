part of bindings

// R11: the first variable in which two bindings differ decides their order.
pub proof fn first_variable_changes_slowest(bindings: Bindings, a: [Int], b: [Int], slot: Int) {
  require bindings.has(a), bindings.has(b), 0 <= slot < a.size
  require a[..slot] == b[..slot], a[slot] < b[slot]
  claim bindings.number(a) < bindings.number(b)

  same_start(bindings, a, b, slot)
  decides(bindings, a, b, slot)
}

// The harm: a binding is never missed. It has a number, and no other binding has that number.
pub proof fn none_is_missed(bindings: Bindings, a: [Int], b: [Int]) {
  require bindings.has(a), bindings.has(b)
  claim 0 <= bindings.number(a) < bindings.total()
  claim if bindings.number(a) == bindings.number(b) { a == b }

  is_below_total(bindings, a, 0)
  is_unique(bindings, a, b, 0)
}

proof fn is_below_total(bindings: Bindings, values: [Int], slot: Int) {
  require bindings.has(values), 0 <= slot <= values.size
  decreases values.size - slot
  claim 0 <= bindings.number_from(values, slot) < bindings.total_from(slot)

  if slot < values.size { is_below_total(bindings, values, slot + 1) }
}

proof fn decides(bindings: Bindings, a: [Int], b: [Int], slot: Int) {
  require bindings.has(a), bindings.has(b), 0 <= slot < a.size, a[slot] < b[slot]
  claim bindings.number_from(a, slot) < bindings.number_from(b, slot)

  is_below_total(bindings, a, slot + 1)
}

proof fn is_unique(bindings: Bindings, a: [Int], b: [Int], slot: Int) {
  require bindings.has(a), bindings.has(b), 0 <= slot <= a.size
  decreases a.size - slot
  claim if bindings.number_from(a, slot) == bindings.number_from(b, slot) { a[slot..] == b[slot..] }

  if slot < a.size {
    if a[slot] < b[slot] { decides(bindings, a, b, slot) }
    is_unique(bindings, a, b, slot + 1)
  }
}

proof fn same_start(bindings: Bindings, a: [Int], b: [Int], slot: Int) {
  require bindings.has(a), bindings.has(b), 0 <= slot <= a.size, a[..slot] == b[..slot]
  claim bindings.number(a) - bindings.number_from(a, slot)
    == bindings.number(b) - bindings.number_from(b, slot)

  if slot > 0 { same_start(bindings, a, b, slot - 1) }
}

proof fn no_bindings(bindings: Bindings, empty: Int, slot: Int) {
  require 0 <= slot <= empty < bindings.counts.size, bindings.counts[empty] == 0
  decreases empty - slot
  claim bindings.total_from(slot) == 0

  if slot < empty { no_bindings(bindings, empty, slot + 1) }
}

// The binding that is tried in place of `values`.
pub spec fn tried_for(values: [Int], rule: Rule) -> [Int] {
  range_list(0, min(values.size, rule.each_variables.size)).map(slot => {
    if Size.of(slot) is some(at) and rule.formula.mentions(at) {
      values[slot]
    } else {
      first_value(rule.each_variables[slot].domain)
    }
  })
}

pub proof fn is_tried_first(bindings: Bindings, school: School, rule: Rule, values: List<Int>) {
  require bindings.are_for(school, rule), is_binding(values, rule, school)
  claim bindings.has(tried_for(values, rule))
  claim every other: List<Int> {
    if bindings.has(other) and bindings.number(other) <= bindings.number(tried_for(values, rule)) {
      meaning.is_no_later_binding(other, values)
    }
  } by {
    tried = tried_for(values, rule)
    prove every slot in 0..values.size {
      if other[..slot] == values[..slot] { other[slot] <= values[slot] }
    } by {
      first_variable_changes_slowest(bindings, tried, other, slot)
    }
  }
}

pub proof fn stands_in(rule: Rule, school: School, values: List<Int>, tried: List<Int>) {
  require is_binding(values, rule, school), tried == tried_for(values, rule)
  claim is_binding(tried, rule, school) and are_alike(values, tried, rule) and tried <= values
  claim tried == tried_for(tried, rule)
  claim if meaning.fit_in_code(values) { meaning.fit_in_code(tried) }
}

// Bindings are numbered in the order of their lists.
pub proof fn numbers_compare_alike(bindings: Bindings, a: List<Int>, b: List<Int>) {
  require bindings.has(a), bindings.has(b)
  claim (bindings.number(a) < bindings.number(b)) == (a < b)
  claim (bindings.number(a) == bindings.number(b)) == (a == b)

  prove every slot in 0..a.size {
    if a[..slot] == b[..slot] {
      (a[slot] >= b[slot] or bindings.number(a) < bindings.number(b))
        and (b[slot] >= a[slot] or bindings.number(b) < bindings.number(a))
    }
  } by {
    if a[slot] < b[slot] { first_variable_changes_slowest(bindings, a, b, slot) }
    if b[slot] < a[slot] { first_variable_changes_slowest(bindings, b, a, slot) }
  }
}
