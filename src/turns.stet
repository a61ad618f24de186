// Searches a rule as it is written or in another form, whichever ends first.
//
// No estimate can foresee an early breach, which makes any plan quick. So the rule as written goes
// first, and what is spent on another form of it, in time and in memory, is never more than a few
// times what it has had. Each turn starts afresh, with more work allowed than the last.
part of search

// A search of up to about this much work isn't worth improving on.
const least_allowance = 10_000

const growth_per_turn = 4

// Besides its planning, the multiplied-out rule gets as much work as the written one has had, or
// four times as much if that should be enough for it to end.
fn allowance_for_split(split: Estimate, as_written: Int) -> Int {
  longer = 4 * as_written
  split.planning + if split.search <= F64(longer) { longer } else { as_written }
}

// A rule's turns. `plans` are those of `written`, and `allowance` is the work that they get next.
type Race {
  job: Job,
  defines: [Define],
  written: List<Alternative>,
  plans: List<Plan>,
  allowance: Int,
}
  claim @job.machine.facts.has_defines(@defines)
  claim stand_for(@written, @job.rule.formula, @job.machine.facts) and @job.has_plans(@plans)

fn Race.new(rule: Rule, model: Model, lessons: [Lesson], defines: [Routine], most: Size) -> Race {
  proved require machine.can_run(defines, model.defines)
  proved require defines_hide_ranks(model.defines), rule.hides_ranks(signatures_of(model.defines))
  claim identical(result.job.rule, rule) and result.job.most == most
  claim identical(result.job.machine.facts, meaning.facts_of(model, lessons))

  job = Job(rule, model, lessons, defines, most)
  written = alternatives_as_written(rule, model.defines, job.ranks.size)
  var evaluator = job.machine.limited_to(work.unlimited)
  plans = job.plan(written, edit evaluator) catch _ { panic("only a turn has a limit") }
  allowance = max(evaluator.meter.spent, least_allowance)
  Race { job, defines: model.defines, written, plans, allowance }
}

// Takes turns with a looser rule, until that turns out to be broken. If it isn't, nor is this one.
fn Race.run_beside(
  edit self,
  looser: Rule,
  model: Model,
  lessons: [Lesson],
  defines: [Routine],
) -> List<Breach>? {
  spec facts = meaning.facts_of(model, lessons)
  proved require machine.can_run(defines, model.defines), identical(@job.machine.facts, facts)
  proved require defines_hide_ranks(model.defines), looser.hides_ranks(signatures_of(model.defines))
  proved require facts.is_broken(looser) or not facts.is_broken(@job.rule)
  claim identical(@job, old @job)
  claim if result is some(first) { @job.is_answer(first) }

  if @take_turn() is some(first) { return first }
  var other = Race(looser, model, lessons, defines, 0)
  loop {
    if other.allowance > @allowance {
      if @take_turn() is some(first) { return first }
    } else if other.take_turn() is some(found) {
      return if found.is_empty() { found } else { none }
    }
  }
}

fn Race.finish(edit self) -> List<Breach> {
  claim (old @job).is_answer(result)

  if not @written.any(each => each.any(splitting.is_choice)) { @allowance = work.unlimited }
  loop {
    if @take_turn() is some(first) { return first }
  }
}

fn Race.take_turn(edit self) -> List<Breach>? {
  claim identical(@job, old @job)
  claim if result is some(first) { @job.is_answer(first) }

  {
    return @job.search(@plans, @job.machine.limited_to(@allowance))
  } catch _ {}

  if @job.try_rivals(@written, @defines, @allowance) is some(first) { return first }
  @allowance *= growth_per_turn
  none
}

// Gives the rule's other forms a turn, once `allowance` has been too little for it as written.
fn Job.try_rivals(
  self,
  written: [Alternative],
  defines: [Define],
  allowance: Int,
) -> List<Breach>? {
  spec facts = @machine.facts
  proved require facts.has_defines(defines), stand_for(written, @rule.formula, facts)
  claim if result is some(first) { @is_answer(first) }

  most_plans = max_plans(@ranks.size)
  var estimator = Estimator(@rule, @bindings, @ranks, @machine.limited_to(allowance))
  promising = splitting.multiply_out(written, most_plans, defines, edit estimator) catch _ { none }
  if promising is some(split) and @try_split(split, allowance) is some(first) { return first }

  // The estimate only foresees what lookups save, so the long form is tried whatever it says.
  var meter = Meter(allowance)
  long = splitting.long_form(written, most_plans, defines, edit meter) catch _ { none }
  @attempt(try long, allowance)
}

fn Job.try_split(self, split: Split, allowance: Int) -> List<Breach>? {
  proved require stand_for(split.alternatives, @rule.formula, @machine.facts)
  claim if result is some(first) { @is_answer(first) }

  // Planning is what takes memory, so the rule as written has to use a good part as much first.
  if split.estimate.planning > allowance * growth_per_turn { return none }
  @attempt(split.alternatives, allowance_for_split(split.estimate, allowance))
}

// Plans and searches one form of the rule, or returns none if that takes more work than `limit`.
fn Job.attempt(self, alternatives: [Alternative], limit: Int) -> List<Breach>? {
  proved require stand_for(alternatives, @rule.formula, @machine.facts)
  claim if result is some(first) { @is_answer(first) }

  var evaluator = @machine.limited_to(limit)
  plans = @plan(alternatives, edit evaluator) catch _ { return none }
  @search(plans, evaluator) catch _ { return none }
}
