// What all of the turns at one rule share, and how a turn gets from some alternatives to the rule's
// first breaches: it plans them, searches up to ever later horizons, and adds what was skipped.
part of search

// Each plan keeps its own lists of the lessons, so the more lessons, the fewer plans fit in memory.
// A rule with more alternatives than this is searched whole, and none is multiplied out to more.
pub fn max_plans(lesson_count: Size) -> Int { (2_000_000 / max(lesson_count, 1)).clamp(64, 1000) }

// What every attempt at one rule starts from. `ranks` has the lessons that are worth trying, and
// `inputs` has what told them apart. `max_shown` is how many breaches will be shown.
type Job {
  rule: read Rule,
  context: read Context,
  bindings: Bindings,
  inputs: List<Input>,
  ranks: List<Rank>,
  machine: Machine,
  max_shown: Size,
}
  claim identical(@machine.facts, @context.facts())
  claim @bindings.are_for(@machine.facts.school, @rule)
    and @bindings.skip_for(@machine.facts.school, @rule)
  claim are_worth_trying(@ranks, @inputs, @rule, @machine.facts)
  claim @machine.variables.size == @rule.slot_count() and @machine.has_small_variables()

spec fn Job.is_answer(self, first: [Breach]) -> Bool {
  is_answer(first, @max_shown, @rule, @machine.facts)
}

spec fn Job.has_form(self, alternatives: [Alternative]) -> Bool {
  stand_for(alternatives, @rule.formula, @machine.facts)
}

fn Job.new(rule: Rule, context: Context, max_shown: Size) -> Job {
  proved require context.can_test(rule)
  claim identical(result.rule, rule) and result.max_shown == max_shown
  claim identical(result.context, context)

  evaluator = context.machine_for(rule)
  has_several = rule.lesson_variables > 1
  inputs: List<Input> = if has_several {
    lookalikes.all_inputs(rule.formula, context.model.defines)
  } else {
    []
  }

  ranks = if has_several {
    lookalikes.first_of_each(rule, inputs, evaluator)
  } else {
    context.all_ranks()
  }

  bindings = Bindings(context.model.school, rule)
  Job { rule, context, bindings, inputs, ranks, machine: evaluator, max_shown }
}

fn Job.defines(self) -> [Define] { @context.model.defines }
fn Job.max_plans(self) -> Int { max_plans(@ranks.size) }
fn Job.sampler(self, limit: Int) -> Sampler { Sampler(@rule, @context, @ranks, limit) }

// The proof sets of `never … where x or y` are those of x and those of y, so each gets its own
// plan. A rule of one variable starts with one plan, since it often needs just its first matches.
fn Job.alternatives_as_written(self) -> List<Alternative> {
  claim @has_form(result)

  if @rule.lesson_variables > 1 {
    outermost = conditions.alternatives(@rule.formula, @defines())
    if outermost.size <= @max_plans() {
      return outermost.map(each => conditions.conjuncts(each, @defines(), shares: outermost.size))
    }
  }

  [conditions.conjuncts(@rule.formula, @defines())]
}

// `routes` has one for each alternative, or is empty if they're to be guessed.
fn Job.plan(
  self,
  alternatives: [Alternative],
  routes: [Route],
  edit evaluator: Machine,
) -> List<Plan> {
  spec facts = @machine.facts
  proved require evaluator.is_like(@machine), stand_for(alternatives, @rule.formula, facts)
  claim if succeeds { evaluator.is_like(@machine) and @has_plans(result) }

  var plans = List<Plan>()
  for at, alternative in alternatives {
    invariant cover(plans, alternatives[..at], @ranks, @rule, facts)

    plans.push(Plan(alternative, @rule, @ranks, edit evaluator, routes.get(at) else []))
  }

  plans
}

fn Job.search(
  self,
  plans: [Plan],
  take evaluator: Machine,
  take foresight: Foresight? = none,
) -> List<Breach> {
  spec facts = @machine.facts
  proved require evaluator.is_like(@machine), @has_plans(plans)
  claim if succeeds { @is_answer(result) }

  nothing_yet = Shortlist(@max_shown, is_by_set: @rule.quantifier is :never_all)
  var search = Search { machine: evaluator, found: nothing_yet, foresight }
  lesson_count = @machine.lessons.size

  // A set that lies wholly before some rank is earlier than any that doesn't. So this looks only
  // before a horizon, which it doubles, and an early breach is found without visiting later
  // lessons.
  var horizon = if @rule.lesson_variables == 1 { lesson_count } else { @rule.lesson_variables }
  loop {
    search.try_bindings(@rule, @bindings, @ranks, plans, horizon)
    spec goal = Goal { rule: @rule, plans, horizon, facts }
    var first = @first_breaches(replace(edit search.found, nothing_yet), horizon, proof_only(goal))
    if first.size > @max_shown or horizon >= lesson_count {
      proof nothing_is_beyond(goal.scope(@ranks), first, @max_shown + 1)
      spec before = first
      if @rule.quantifier is :at_most(_) {
        search.add_surplus(edit first, @max_shown, @rule, @bindings, plans)
      }

      proof surplus_changes_no_order(before, first, @max_shown + 1, @rule, facts)
      proof begins_with_the_witness(first, @max_shown + 1, @rule, facts, @bindings)
      return first
    }

    horizon *= 2
  }
}

// The first breaches before `horizon`, with those that the search skipped.
fn Job.first_breaches(
  self,
  take found: Shortlist,
  horizon: Int,
  goal: ProofOnly<Goal>,
) -> List<Breach> {
  proved require identical(goal.rule, @rule),
    identical(goal.facts, @machine.facts),
    goal.horizon == horizon
  proved require goal.was_searched(@bindings, @ranks, found), found.capacity == @max_shown
  claim goal.scope(@ranks).are_first(result, @max_shown + 1)

  spec scope = goal.scope(@ranks)
  tried = found.into_list().map(each => Breach {
    binding: @bindings.values(each.binding) else panic("this binding was tried"),
    lessons: each.lessons,
  })

  proof found_the_first(goal, @bindings, @ranks, old found, tried)

  // What was skipped comes after what stands for it, so it can't be the very first.
  if @max_shown == 0 or tried.is_empty() {
    proof needs_no_steps(goal, @bindings, @ranks, @inputs, old found, tried)
    return tried
  }

  skipped = @skipped(horizon, proof_only(scope))
  spec unordered = tried
  first = breaches.first_of_all(tried, skipped, @max_shown + 1, proof_only(scope))
  proof breaches.closure_is_complete(first, unordered, skipped, @max_shown + 1, scope)
  first
}

fn Job.skipped(self, horizon: Int, scope: ProofOnly<Scope>) -> Skipped {
  proved require horizon >= 0,
    identical(scope, Scope { rule: @rule, facts: @machine.facts, kept: @ranks, horizon })
  claim result.fits(scope)

  if @rule.quantifier is not :never_all { return :bindings(@bindings) }
  if @rule.lesson_variables == 1 { return :lessons(Map()) }
  next = lookalikes.next_of_each(@inputs, @machine, horizon)
  proof lookalikes.chain_has_links(next, @ranks, @inputs, @rule, @machine.facts, horizon)
  :lessons(next)
}
