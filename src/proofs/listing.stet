// From what a round of the search found, to the rule's first breaches and its witness.
part of search

spec fn Goal.scope(self, kept: [Rank]) -> Scope {
  Scope { rule: @rule, facts: @facts, kept, horizon: @horizon }
}

// What a round of the search began with, and what it came to.
spec fn Goal.was_searched(self, all: Bindings, kept: [Rank], found: Shortlist) -> Bool {
  all.are_for(@facts.school, @rule)
    and @horizon >= if @rule.quantifier is :never_all { 0 } else { @facts.lessons.size }
    and cover(@plans, [[@rule.formula]], kept, @rule, @facts)
    and @rule.slot_count() <= Size.max_items()
    and @facts.lessons.size <= Size.max_items()
    and found.is_by_set == (@rule.quantifier is :never_all)
    and @is_real(found, all)
    and @is_covered(found, all, all.total())
}

proof fn is_sought(
  goal: Goal,
  all: Bindings,
  kept: [Rank],
  found: Shortlist,
  values: List<Int>,
  ranks: List<Int>,
) {
  require goal.was_searched(all, kept, found),
    all.has(values),
    goal.facts.is_breach(goal.rule, values, ranks)
  require goal.rule.quantifier is not :never_all
    or every rank in ranks { rank < goal.horizon and is_among(rank, kept) }
  claim found.covers(all.number(values), ranks)

  bindings.none_is_missed(all, values, values)
}

// The plans of a `never` choose only among the kept lessons.
proof fn is_kept(
  goal: Goal,
  all: Bindings,
  kept: [Rank],
  found: Shortlist,
  values: List<Int>,
  ranks: List<Int>,
) {
  require goal.was_searched(all, kept, found),
    goal.has(values, ranks),
    goal.rule.quantifier is :never_all
  claim every rank in ranks { is_among(rank, kept) }
}

// Nothing that the search looked for is the same breach as one that it found, and comes sooner.
proof fn found_is_listed(
  goal: Goal,
  all: Bindings,
  kept: [Rank],
  found: Shortlist,
  each: Candidate,
  values: List<Int>,
  ranks: List<Int>,
) {
  spec rule = goal.rule
  spec facts = goal.facts

  require goal.was_searched(all, kept, found), found.all().has(each)
  require all.has(values), goal.has(values, ranks), is_made_of(each, all.number(values), ranks)

  claim facts.is_listed(rule, values, each.lessons)

  prove weight(each.lessons) == weight(ranks)
  prove facts.yields(rule, values, each.lessons)
  if rule.quantifier is :never_all {
    // Any other form of this set has the same lessons, so the search looked for that too.
    is_kept(goal, all, kept, found, values, ranks)
    prove every other: List<Int>, order: List<Int> {
      if is_binding(other, rule, facts.school)
          and facts.is_breach(rule, other, order)
          and weight(order) == weight(ranks) {
        values <= other
      }
    } by {
      tried: List<Int> = bindings.tried_for(other, rule)
      bindings.stands_in(rule, facts.school, other, tried)
      bindings.is_tried_first(all, facts.school, rule, other)
      breaches.same_breaches(rule, facts, other, tried, order)
      witness.same_weight(order, ranks)
      is_sought(goal, all, kept, found, tried, order)
      shortlist.has_the_first_form(found, each, all.number(tried), order)
      bindings.numbers_compare_alike(all, tried, values)
    }
  } else {
    prove every other: List<Int> {
      if facts.is_breach(rule, values, other) { weight(each.lessons) <= weight(other) }
    } by {
      // The search looked for every proof set of this binding.
      is_sought(goal, all, kept, found, values, other)
      shortlist.has_the_first_form(found, each, all.number(values), other)
    }
  }
}

proof fn found_the_first(
  goal: Goal,
  all: Bindings,
  kept: [Rank],
  found: Shortlist,
  tried: [Breach],
) {
  spec scope = goal.scope(kept)

  require goal.was_searched(all, kept, found), stand_for_found(tried, found, all)

  claim scope.were_found(tried, found.capacity + 1)

  shortlist.is_in_order(found)
  prove every at, breach in tried { scope.has(breach) } by {
    each = found.all()[at]
    prove every values: List<Int>, ranks: List<Int> {
      if all.has(values)
          and goal.has(values, ranks)
          and is_made_of(each, all.number(values), ranks) {
        scope.has(breach)
      }
    } by {
      bindings.none_is_missed(all, values, breach.binding)
      found_is_listed(goal, all, kept, found, each, values, ranks)
    }
  }

  prove tried.all_distinct(each => (weight(each.lessons), each.binding))
  prove every values: List<Int>, ranks: List<Int> {
    if scope.sees(values, ranks) and scope.tries(values, ranks) {
      is_reached(tried, found.capacity + 1, values, ranks)
    }
  } by {
    is_sought(goal, all, kept, found, values, ranks)
    covered_is_reached(scope, all, found, tried, values, ranks)
  }
}

// Whether `tried` has the breaches in `found`, with values in place of their bindings' numbers.
spec fn stand_for_found(tried: [Breach], found: Shortlist, all: Bindings) -> Bool {
  tried.size == found.all().size and every at, each in tried {
    each.lessons == found.all()[at].lessons
      and each.surplus.is_empty()
      and all.has(each.binding)
      and all.number(each.binding) == found.all()[at].binding
  }
}

proof fn covered_is_reached(
  scope: Scope,
  all: Bindings,
  found: Shortlist,
  tried: [Breach],
  values: List<Int>,
  ranks: List<Int>,
) {
  require stand_for_found(tried, found, all), every each in tried { scope.has(each) }
  require found.is_by_set == (scope.rule.quantifier is :never_all)
  require scope.sees(values, ranks), all.has(values), found.covers(all.number(values), ranks)
  claim is_reached(tried, found.capacity + 1, values, ranks)

  prove every at, each in tried {
    (found.all()[at].binding < all.number(values)) == (each.binding < values)
      and (found.all()[at].binding == all.number(values)) == (each.binding == values)
  } by {
    bindings.numbers_compare_alike(all, each.binding, values)
  }

  if not witness.is_no_later(found.next, all.number(values), ranks) {
    prove every at, each in tried {
      if found.is_same_breach(found.all()[at], all.number(values), ranks) {
        is_at(each, values, ranks)
      }
    } by {
      prove scope.has(each)
      if found.is_by_set { prove scope.facts.yields(scope.rule, each.binding, ranks) }
    }
  }
}

// With no breach found, or just the first wanted, those that were skipped can't matter.
proof fn needs_no_steps(
  goal: Goal,
  all: Bindings,
  kept: [Rank],
  inputs: [Input],
  found: Shortlist,
  tried: [Breach],
) {
  spec scope = goal.scope(kept)
  spec rule = goal.rule
  spec facts = goal.facts

  require goal.was_searched(all, kept, found), are_worth_trying(kept, inputs, rule, facts)
  require stand_for_found(tried, found, all), scope.were_found(tried, found.capacity + 1)
  require found.capacity == 0 or tried.size == 0

  claim scope.are_first(tried, found.capacity + 1)

  shortlist.is_in_order(found)
  prove every values: List<Int>, ranks: List<Int> {
    if scope.sees(values, ranks) { is_reached(tried, found.capacity + 1, values, ranks) }
  } by {
    first: List<Int> = bindings.tried_for(values, rule)
    bindings.is_tried_first(all, facts.school, rule, values)
    breaches.same_breaches(rule, facts, values, first, ranks)
    prove lookalikes.has_stand_in(kept, rule, facts, first, weight(ranks))
    prove every other: List<Int> {
      if facts.is_breach(rule, first, other)
          and weight(other) <= weight(ranks)
          and every rank in other { is_among(rank, kept) } {
        witness.is_no_later(found.next, all.number(first), ranks)
      }
    } by {
      if any rank in other { rank >= goal.horizon } {
        witness.horizon_divides(ranks, other, goal.horizon)
      }

      is_sought(goal, all, kept, found, first, other)
    }

    prove witness.is_no_later(found.next, all.number(first), ranks)
    bindings.numbers_compare_alike(all, tried[0].binding, first)
    prove is_at(tried[0], values, ranks) or comes_before(tried[0], values, ranks)
  }
}

// Once the list is full, or the horizon is past the last lesson, nothing beyond it can matter.
proof fn nothing_is_beyond(scope: Scope, first: [Breach], wanted: Int) {
  require scope.are_first(first, wanted), scope.horizon >= 0
  require first.size == wanted or scope.horizon >= scope.facts.lessons.size
  claim scope.facts.are_first_breaches(scope.rule, first, wanted)

  prove every values: List<Int>, lessons: List<Int>, ranks: List<Int> {
    if scope.facts.is_listed(scope.rule, values, lessons)
        and scope.facts.is_breach(scope.rule, values, ranks)
        and weight(ranks) == weight(lessons) {
      is_reached(first, wanted, values, lessons)
    }
  } by {
    if any rank in ranks { rank >= scope.horizon } {
      prove every each in first { comes_before(each, values, lessons) } by {
        witness.horizon_divides(each.lessons, ranks, scope.horizon)
      }
    }
  }
}

spec fn are_all_matches(matches: [Rank], rule: Rule, facts: Facts, values: [Int]) -> Bool {
  witness.is_ascending(matches) and every rank: Int {
    is_among(rank, matches) == is_match(rank, rule, facts, values)
  }
}

proof fn no_match_is_left(matches: [Rank], rule: Rule, facts: Facts, values: [Int]) {
  require are_first_matches(matches, facts.lessons.size + 1, rule, facts, values)
  claim are_all_matches(matches, rule, facts, values)

  pigeonhole_in_range(matches, rank => rank, 0, facts.lessons.size)
}

proof fn same_matches(matches: [Rank], rule: Rule, facts: Facts, a: [Int], b: [Int]) {
  require are_all_matches(matches, rule, facts, a), bindings.are_alike(a, b, rule)
  claim are_all_matches(matches, rule, facts, b)

  prove every rank: Int {
    is_match(rank, rule, facts, a) == is_match(rank, rule, facts, b)
  } by {
    meaning.ignores_the_rest(facts, rule.formula, a + [rank], b + [rank])
  }
}

spec fn differ_in_surplus(a: [Breach], b: [Breach]) -> Bool {
  a.size == b.size and every at in 0..a.size {
    a[at].lessons == b[at].lessons and a[at].binding == b[at].binding
  }
}

// Whether all that has changed since `before` is that the first `count` have their surplus.
spec fn have_surplus(
  first: [Breach],
  before: [Breach],
  count: Int,
  rule: Rule,
  facts: Facts,
) -> Bool {
  differ_in_surplus(first, before) and every at, each in first {
    if at < count { facts.has_surplus(rule, each) } else { each.surplus == before[at].surplus }
  }
}

proof fn surplus_changes_no_order(
  before: [Breach],
  first: [Breach],
  wanted: Int,
  rule: Rule,
  facts: Facts,
) {
  require facts.are_first_breaches(rule, before, wanted), differ_in_surplus(first, before)
  claim facts.are_first_breaches(rule, first, wanted)
}

// Every proof set, under every binding, is no sooner than some breach that is listed.
proof fn first_is_no_later(
  first: [Breach],
  wanted: Int,
  rule: Rule,
  facts: Facts,
  all: Bindings,
  values: List<Int>,
  ranks: List<Int>,
) {
  require facts.are_first_breaches(rule, first, wanted), wanted > 0, all.are_for(facts.school, rule)
  require all.has(values), facts.is_breach(rule, values, ranks)
  decreases (weight(ranks), all.number(values))
  claim first.size > 0 and (is_at(first[0], values, ranks) or comes_before(first[0], values, ranks))

  spec holds =
    first.size > 0 and (is_at(first[0], values, ranks) or comes_before(first[0], values, ranks))
  prove facts.yields(rule, values, ranks)
  prove every other: List<Int> {
    if facts.is_breach(rule, values, other) and weight(other) < weight(ranks) { holds }
  } by {
    first_is_no_later(first, wanted, rule, facts, all, values, other)
  }

  prove every other: List<Int>, order: List<Int> {
    if is_binding(other, rule, facts.school)
        and facts.is_breach(rule, other, order)
        and weight(order) == weight(ranks)
        and other < values {
      holds
    }
  } by {
    tried: List<Int> = bindings.tried_for(other, rule)
    bindings.is_tried_first(all, facts.school, rule, other)
    breaches.same_breaches(rule, facts, other, tried, order)
    first_is_no_later(first, wanted, rule, facts, all, tried, order)
  }

  prove holds or facts.is_listed(rule, values, ranks)
}

proof fn begins_with_the_witness(
  first: [Breach],
  wanted: Int,
  rule: Rule,
  facts: Facts,
  all: Bindings,
) {
  require facts.are_first_breaches(rule, first, wanted), wanted > 0, all.are_for(facts.school, rule)
  claim (first.size > 0) == facts.is_broken(rule)
  claim if first.size > 0 { facts.is_witness(rule, first[0].binding, first[0].lessons) }

  prove every values: List<Int>, ranks: List<Int> {
    if is_binding(values, rule, facts.school) and facts.is_breach(rule, values, ranks) {
      first.size > 0
        and (weight(first[0].lessons) < weight(ranks)
          or (weight(first[0].lessons) == weight(ranks)
            and meaning.is_no_later_binding(first[0].binding, values)))
    }
  } by {
    tried: List<Int> = bindings.tried_for(values, rule)
    bindings.stands_in(rule, facts.school, values, tried)
    bindings.is_tried_first(all, facts.school, rule, values)
    breaches.same_breaches(rule, facts, values, tried, ranks)
    first_is_no_later(first, wanted, rule, facts, all, tried, ranks)
  }

  if first.size > 0 {
    prove every ranks: List<Int> {
      if facts.is_breach(rule, first[0].binding, ranks)
          and weight(ranks) == weight(first[0].lessons) {
        is_permutation(first[0].lessons, ranks)
      }
    } by {
      witness.same_weight(first[0].lessons, ranks)
    }
  }
}
