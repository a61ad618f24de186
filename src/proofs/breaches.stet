part of breaches

// The breaches of a rule that lie before `horizon`. The search tried only the `kept` lessons.
pub spec data Scope { rule: Rule, facts: Facts, kept: List<Rank>, horizon: Int }

pub spec fn Scope.has(self, breach: Breach) -> Bool {
  @facts.is_listed(@rule, breach.binding, breach.lessons)
    and breach.surplus.is_empty()
    and every rank in breach.lessons { rank < @horizon }
}

pub spec fn Skipped.fits(self, scope: Scope) -> Bool {
  match self {
    :lessons(next) => scope.rule.quantifier is :never_all
      and lookalikes.are_links(next, scope.kept, scope.rule, scope.facts, scope.horizon)
    :bindings(all) =>
      scope.rule.quantifier is not :never_all and all.skip_for(scope.facts.school, scope.rule)
  }
}

// Whether `after` weighs what `before` does with lesson `to` in the place of lesson `from`.
spec fn is_swap(before: [Int], from: Int, to: Int, after: [Int]) -> Bool {
  before.has(from)
    and not before.has(to)
    and weight(after) == weight(before) - power_of_two(from) + power_of_two(to)
}

// Whether steps from `breach` should come to this set and binding.
spec fn Skipped.leads(self, breach: Breach, values: [Int], ranks: [Int], scope: Scope) -> Bool {
  match self {
    :lessons(next) => breach.binding == values
      and any rank, later in next { is_swap(breach.lessons, rank, later, ranks) }
    :bindings(_) => weight(breach.lessons) == weight(ranks)
      and bindings.is_later_alike(values, breach.binding, scope.rule, scope.facts.school)
  }
}

spec fn Skipped.approaches(
  self,
  breach: Breach,
  values: [Int],
  ranks: [Int],
  scope: Scope,
) -> Bool {
  is_at(breach, values, ranks) or @leads(breach, values, ranks, scope)
}

spec fn Skipped.are_steps(self, breach: Breach, later: [Breach], scope: Scope) -> Bool {
  (every each in later { scope.has(each) and breach < each })
    and every values: List<Int>, ranks: List<Int> {
      if @leads(breach, values, ranks, scope) {
        any each in later { @approaches(each, values, ranks, scope) }
      }
    }
}

proof fn order_is_r17(a: Breach, b: Breach) {
  require a.surplus.is_empty(), b.surplus.is_empty()
  claim (a < b) == comes_before(a, b.binding, b.lessons)
  claim (a == b) == is_at(a, b.binding, b.lessons)

  witness.lists_compare_alike(a.lessons, b.lessons)
}

proof fn order_is_transitive(a: Breach, b: Breach, c: Breach) {
  require a < b, b < c
  claim a < c
}

proof fn leads_later(skipped: Skipped, breach: Breach, values: [Int], ranks: [Int], scope: Scope) {
  require skipped.fits(scope), skipped.leads(breach, values, ranks, scope)
  claim comes_before(breach, values, ranks)

  if skipped is :lessons(next) {
    prove every rank, later in next { power_of_two(rank) < power_of_two(later) } by {
      witness.power_grows(rank, later)
    }
  }
}

// A swap of look-alikes keeps the bindings that yield a set.
proof fn swap_keeps_bindings(
  rule: Rule,
  facts: Facts,
  before: [Int],
  from: Rank,
  to: Rank,
  after: [Int],
) {
  require is_set(before),
    is_swap(before, from, to, after),
    lookalikes.can_swap(from, to, rule, facts)
  claim every values: List<Int> {
    if facts.yields(rule, values, before) { facts.yields(rule, values, after) }
  } by {
    prove every ranks: List<Int> {
      if facts.is_breach(rule, values, ranks) and weight(ranks) == weight(before) {
        facts.yields(rule, values, after)
      }
    } by {
      witness.same_weight(ranks, before)
      if ranks.find_where(rank => rank == from) is some(at) {
        prove facts.is_breach(rule, values, ranks.with_item_at(at, to)) by {
          unfold lookalikes.can_swap(from, to, rule, facts)
        }
      }
    }
  }
}

proof fn swap_stays_listed(
  scope: Scope,
  values: List<Int>,
  before: [Int],
  from: Rank,
  to: Rank,
  after: [Int],
) {
  require scope.rule.quantifier is :never_all, scope.facts.is_listed(scope.rule, values, before)
  require is_set(before),
    is_set(after),
    is_swap(before, from, to, after),
    is_swap(after, to, from, before)
  require lookalikes.can_swap(from, to, scope.rule, scope.facts),
    lookalikes.can_swap(to, from, scope.rule, scope.facts)
  claim scope.facts.is_listed(scope.rule, values, after)

  swap_keeps_bindings(scope.rule, scope.facts, before, from, to, after)
  swap_keeps_bindings(scope.rule, scope.facts, after, to, from, before)
}

proof fn swap_is_a_step(breach: Breach, from: Rank, to: Rank, step: Breach, scope: Scope) {
  require scope.rule.quantifier is :never_all, scope.has(breach), from < to < scope.horizon
  require lookalikes.can_swap(from, to, scope.rule, scope.facts),
    lookalikes.can_swap(to, from, scope.rule, scope.facts)
  require step.binding == breach.binding, step.surplus.is_empty(), not breach.lessons.has(to)
  require any at, rank in breach.lessons {
    rank == from and is_permutation(step.lessons, breach.lessons.with_item_at(at, to))
  }

  claim scope.has(step) and breach < step and is_swap(breach.lessons, from, to, step.lessons)

  witness.descending_are_different(breach.lessons)
  witness.descending_are_different(step.lessons)
  witness.power_grows(from, to)
  swap_stays_listed(scope, breach.binding, breach.lessons, from, to, step.lessons)
  order_is_r17(breach, step)
}

// Bindings that differ only in variables that the rule ignores have the same breaches.
pub proof fn same_breaches(rule: Rule, facts: Facts, a: [Int], b: [Int], ranks: [Int]) {
  require bindings.are_alike(a, b, rule), facts.is_breach(rule, a, ranks)
  claim facts.is_breach(rule, b, ranks)

  meaning.ignores_the_rest(facts, rule.formula, a + ranks, b + ranks)
}

pub proof fn alike_yield_alike(rule: Rule, facts: Facts, a: [Int], b: [Int]) {
  require bindings.are_alike(a, b, rule)
  claim every ranks: List<Int> {
    facts.is_breach(rule, a, ranks) == facts.is_breach(rule, b, ranks)
  } by {
    if facts.is_breach(rule, a, ranks) { same_breaches(rule, facts, a, b, ranks) }
  }
}

proof fn alike_are_listed(rule: Rule, facts: Facts, a: [Int], b: [Int], lessons: [Int]) {
  require rule.quantifier is not :never_all, facts.is_listed(rule, a, lessons)
  require bindings.are_alike(a, b, rule), is_binding(b, rule, facts.school)
  claim facts.is_listed(rule, b, lessons)

  alike_yield_alike(rule, facts, a, b)
}

// Whatever the breaches so far lead to is in `first`, or one that is waiting leads there.
spec fn is_under_way(
  first: [Breach],
  waiting: Queue,
  found: [Breach],
  skipped: Skipped,
  scope: Scope,
) -> Bool {
  are_in_list_order(first)
    and (every each in first { scope.has(each) })
    and (every later: Breach {
      if waiting.has(later) {
        scope.has(later) and every each in first { each < later }
      }
    })
    and every values: List<Int>, ranks: List<Int> {
      if is_approached(first, found, skipped, values, ranks, scope) {
        is_pending(first, waiting, skipped, values, ranks, scope)
      }
    }
}

spec fn is_pending(
  first: [Breach],
  waiting: Queue,
  skipped: Skipped,
  values: [Int],
  ranks: [Int],
  scope: Scope,
) -> Bool {
  (any each in first { is_at(each, values, ranks) }) or any later: Breach {
    waiting.has(later) and skipped.approaches(later, values, ranks, scope)
  }
}

spec fn is_approached(
  first: [Breach],
  found: [Breach],
  skipped: Skipped,
  values: [Int],
  ranks: [Int],
  scope: Scope,
) -> Bool {
  (any each in found { skipped.approaches(each, values, ranks, scope) })
    or any each in first { skipped.approaches(each, values, ranks, scope) }
}

proof fn one_breach_on(
  first: [Breach],
  breach: Breach,
  added: [Breach],
  before: Queue,
  rest: Queue,
  after: Queue,
  found: [Breach],
  skipped: Skipped,
  scope: Scope,
) {
  require is_under_way(first, before, found, skipped, scope),
    skipped.are_steps(breach, added, scope)
  require every each: Breach {
    before.has(each) == (rest.has(each) or each == breach)
      and after.has(each) == (rest.has(each) or added.has(each))
      and if rest.has(each) { breach < each }
  }

  claim is_under_way(first + [breach], after, found, skipped, scope)

  prove every each in first { comes_before(each, breach.binding, breach.lessons) } by {
    order_is_r17(each, breach)
  }

  prove every each in added { after.has(each) }
  prove every later: Breach {
    if after.has(later) {
      scope.has(later) and every each in first + [breach] { each < later }
    }
  } by {
    prove every each in first { each < later } by { order_is_transitive(each, breach, later) }
  }

  prove every values: List<Int>, ranks: List<Int> {
    if is_approached(first + [breach], found, skipped, values, ranks, scope) {
      is_pending(first + [breach], after, skipped, values, ranks, scope)
    }
  } by {
    if skipped.leads(breach, values, ranks, scope) {
      prove any each in added { skipped.approaches(each, values, ranks, scope) }
    } else if not is_at(breach, values, ranks) {
      prove is_pending(first, before, skipped, values, ranks, scope)
    }
  }
}

pub spec fn is_closure(
  first: [Breach],
  found: [Breach],
  skipped: Skipped,
  wanted: Int,
  scope: Scope,
) -> Bool {
  first.size <= wanted
    and are_in_list_order(first)
    and (every each in first { scope.has(each) })
    and every values: List<Int>, ranks: List<Int> {
      if is_approached(first, found, skipped, values, ranks, scope) {
        is_reached(first, wanted, values, ranks)
      }
    }
}

proof fn ends_closed(
  first: [Breach],
  waiting: Queue,
  found: [Breach],
  skipped: Skipped,
  wanted: Int,
  scope: Scope,
) {
  require is_under_way(first, waiting, found, skipped, scope),
    skipped.fits(scope),
    first.size <= wanted
  require first.size == wanted or every later: Breach { not waiting.has(later) }
  claim is_closure(first, found, skipped, wanted, scope)

  prove every later: Breach, values: List<Int>, ranks: List<Int> {
    if waiting.has(later) and skipped.approaches(later, values, ranks, scope) {
      every each in first { comes_before(each, values, ranks) }
    }
  } by {
    if skipped.leads(later, values, ranks, scope) {
      leads_later(skipped, later, values, ranks, scope)
    }

    prove every each in first { comes_before(each, values, ranks) } by { order_is_r17(each, later) }
  }
}

// Whether the search tries this binding, and these lessons.
pub spec fn Scope.tries(self, values: [Int], ranks: [Int]) -> Bool {
  values == bindings.tried_for(values, @rule) and every rank in ranks { is_among(rank, @kept) }
}

// Whether this breach lies before the horizon. `ranks` is in the order of the rule's variables.
pub spec fn Scope.sees(self, values: [Int], ranks: [Int]) -> Bool {
  @facts.is_listed(@rule, values, ranks)
    and @facts.is_breach(@rule, values, ranks)
    and every rank in ranks { rank < @horizon }
}

// Whether `found` has the first `wanted` of the breaches that the search tries, in any order.
pub spec fn Scope.were_found(self, found: [Breach], wanted: Int) -> Bool {
  found.size <= wanted
    and found.all_distinct(each => (weight(each.lessons), each.binding))
    and (every each in found { @has(each) })
    and every values: List<Int>, ranks: List<Int> {
      if @sees(values, ranks) and @tries(values, ranks) { is_reached(found, wanted, values, ranks) }
    }
}

// Whether `first` has the first `wanted` of all the breaches before the horizon, in order.
pub spec fn Scope.are_first(self, first: [Breach], wanted: Int) -> Bool {
  first.size <= wanted
    and are_in_list_order(first)
    and (every each in first { @has(each) })
    and every values: List<Int>, ranks: List<Int> {
      if @sees(values, ranks) { is_reached(first, wanted, values, ranks) }
    }
}

// If `wanted` different breaches are reached, the list is full by the last of them.
proof fn fills_up(first: [Breach], found: [Breach], values: [Int], ranks: [Int]) {
  require first.size <= found.size, found.all_distinct(each => (weight(each.lessons), each.binding))
  require every each in found {
    is_reached(first, found.size, each.binding, each.lessons) and comes_before(each, values, ranks)
  }

  claim first.size == found.size and every each in first { comes_before(each, values, ranks) }

  if every each in found {
    any other in first { is_at(other, each.binding, each.lessons) }
  } {
    pigeonhole(
      found,
      each => (weight(each.lessons), each.binding),
      first.map(each => (weight(each.lessons), each.binding)),
    )
  }
}

pub proof fn closure_is_complete(
  first: [Breach],
  found: [Breach],
  skipped: Skipped,
  wanted: Int,
  scope: Scope,
) {
  require is_closure(first, found, skipped, wanted, scope),
    skipped.fits(scope),
    scope.were_found(found, wanted)
  require scope.keeps_enough()
  claim scope.are_first(first, wanted)

  prove every values: List<Int>, ranks: List<Int> {
    if scope.sees(values, ranks) { is_reached(first, wanted, values, ranks) }
  } by {
    reaches(first, found, skipped, wanted, scope, values, ranks)
  }
}

// Only a `never` leaves lessons out.
pub spec fn Scope.keeps_enough(self) -> Bool {
  @rule.quantifier is :never_all or every rank in 0..@facts.lessons.size { is_among(rank, @kept) }
}

proof fn reaches(
  first: [Breach],
  found: [Breach],
  skipped: Skipped,
  wanted: Int,
  scope: Scope,
  values: List<Int>,
  ranks: List<Int>,
) {
  require is_closure(first, found, skipped, wanted, scope),
    skipped.fits(scope),
    scope.were_found(found, wanted)
  require scope.keeps_enough(), scope.sees(values, ranks), fit_in_code(values), fit_in_code(ranks)
  require every each in found { is_reached(first, wanted, each.binding, each.lessons) }
  decreases weight(ranks)
  claim is_reached(first, wanted, values, ranks)

  if every rank in ranks { is_among(rank, scope.kept) } {
    tried: List<Int> = bindings.tried_for(values, scope.rule)
    is_tried_in_its_place(scope, values, tried, ranks)
    bindings.stands_in(scope.rule, scope.facts.school, values, tried)
    prove scope.tries(tried, ranks)
    prove is_reached(found, wanted, tried, ranks)
    if any each in found { is_at(each, tried, ranks) } {
      prove is_approached(first, found, skipped, values, ranks, scope)
    } else {
      fills_up(first, found, values, ranks)
    }
  } else if skipped is :lessons(next) {
    prove every rank, later in next {
      if ranks.has(later) and not ranks.has(rank) { is_reached(first, wanted, values, ranks) }
    } by {
      if ranks.find_where(each => each == later) is some(at) {
        earlier: List<Int> = ranks.with_item_at(at, rank)
        witness.power_grows(rank, later)
        prove scope.facts.is_breach(scope.rule, values, earlier) by {
          unfold lookalikes.can_swap(later, rank, scope.rule, scope.facts)
        }

        swap_stays_listed(scope, values, ranks, later, rank, earlier)
        prove fit_in_code(earlier)
        prove scope.sees(values, earlier)
        reaches(first, found, skipped, wanted, scope, values, earlier)
        prove every each in first {
          if is_at(each, values, earlier) { skipped.leads(each, values, ranks, scope) }
        } by {
          witness.descending_are_different(each.lessons)
          witness.same_weight(each.lessons, earlier)
          prove is_swap(each.lessons, rank, later, ranks)
        }

        if any each in first { is_at(each, values, earlier) } {
          prove is_approached(first, found, skipped, values, ranks, scope)
        }
      }
    }
  }
}

proof fn is_tried_in_its_place(
  scope: Scope,
  values: List<Int>,
  tried: List<Int>,
  ranks: List<Int>,
) {
  require scope.sees(values, ranks), tried == bindings.tried_for(values, scope.rule)
  claim scope.sees(tried, ranks) and tried == bindings.tried_for(tried, scope.rule)
  claim tried == values
    or (scope.rule.quantifier is not :never_all
      and bindings.is_later_alike(values, tried, scope.rule, scope.facts.school))

  bindings.stands_in(scope.rule, scope.facts.school, values, tried)
  alike_yield_alike(scope.rule, scope.facts, values, tried)
  prove scope.facts.yields(scope.rule, tried, ranks)
}
