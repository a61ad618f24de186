// Searches a rule as it is written or multiplied out, whichever ends first.
//
// No estimate can foresee an early breach, which makes any plan quick. So the rule as written goes
// first, and what is spent on another form of it, in time and in memory, is never more than a few
// times what it has had. Each turn starts afresh, with more work allowed than the last.
part of search

// A search of up to about this much work isn't worth improving on.
const least_allowance = 10_000

const growth_per_turn = 4

// Besides its planning, the multiplied-out rule gets as much work as the written one has had, or
// four times as much if that should be enough for it to end.
fn allowance_for_split(split: Estimate, as_written: Int) -> Int {
  longer = 4 * as_written
  split.planning + if split.search <= F64(longer) { longer } else { as_written }
}

fn Job.decide(self, written: [Alternative], defines: [Define]) -> List<Breach> {
  spec facts = @machine.facts
  proved require facts.has_defines(defines), stand_for(written, @rule.formula, facts)
  claim if succeeds { is_list(result, @most, @rule, facts) }

  var evaluator = @machine.limited_to(work.unlimited)
  plans = @plan(written, edit evaluator)
  if not written.any(each => each.any(splitting.is_choice)) { return @search(plans, evaluator) }
  var allowance = max(evaluator.meter.spent, least_allowance)
  loop {
    { return @search(plans, @machine.limited_to(allowance)) } catch _ {}
    if @try_rivals(written, defines, allowance) is some(first) { return first }
    allowance *= growth_per_turn
  }
}

// Gives the rule's other forms a turn, once `allowance` has been too little for it as written.
fn Job.try_rivals(
  self,
  written: [Alternative],
  defines: [Define],
  allowance: Int,
) -> List<Breach>? {
  spec facts = @machine.facts
  proved require facts.has_defines(defines), stand_for(written, @rule.formula, facts)
  claim if result is some(first) { is_list(first, @most, @rule, facts) }

  most_plans = max_plans(@ranks.size)
  var estimator = Estimator(@rule, @bindings, @ranks, @machine.limited_to(allowance))
  promising = splitting.multiply_out(written, most_plans, defines, edit estimator) catch _ { none }
  if promising is some(split) and @try_split(split, allowance) is some(first) { return first }

  // The estimate only foresees what lookups save, so the long form is tried whatever it says.
  var meter = Meter(allowance)
  long = splitting.long_form(written, most_plans, defines, edit meter) catch _ { none }
  @attempt(try long, allowance)
}

fn Job.try_split(self, split: Split, allowance: Int) -> List<Breach>? {
  proved require stand_for(split.alternatives, @rule.formula, @machine.facts)
  claim if result is some(first) { is_list(first, @most, @rule, @machine.facts) }

  // Planning is what takes memory, so the rule as written has to use a good part as much first.
  if split.estimate.planning > allowance * growth_per_turn { return none }
  @attempt(split.alternatives, allowance_for_split(split.estimate, allowance))
}

// Plans and searches one form of the rule, or returns none if that takes more work than `limit`.
fn Job.attempt(self, alternatives: [Alternative], limit: Int) -> List<Breach>? {
  proved require stand_for(alternatives, @rule.formula, @machine.facts)
  claim if result is some(first) { is_list(first, @most, @rule, @machine.facts) }

  var evaluator = @machine.limited_to(limit)
  plans = @plan(alternatives, edit evaluator) catch _ { return none }
  @search(plans, evaluator) catch _ { return none }
}
