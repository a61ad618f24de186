// Searches a rule as it is written or in another form, whichever ends first.
//
// No estimate can foresee an early breach, which makes any plan quick. So the rule as written goes
// first, and what is spent on another form of it, in time and in memory, is never more than a few
// times what it has had. Each turn starts afresh, with more work allowed than the last.
part of search

// A search of up to about this much work isn't worth improving on.
const least_allowance = 10_000

const growth_per_turn = 4

// A rival is the favorite if it should be this many times as quick as the rule as written.
const clear_lead = 2.0

// An estimate leaves out the earlier horizons, and may be poor, so a search gets this many times
// it.
const margin = 3.0

// With no favorite, the rule as written gets enough to end, unless that is over this many times its
// last turn. Then the other rivals go first.
const longest_turn = 32

const unknown = Survey { as_guessed: F64.infinity(), by_routes: F64.infinity() }

// Another way to search a rule. `routes` is empty if they're to be guessed.
data Rival {
  alternatives: List<Alternative>,
  routes: List<Route> = [],
  has_foresight: Bool = false,
  estimate: Estimate,
}

fn Rival.repeats(self, other: Rival) -> Bool { Rival { ..self, estimate: other.estimate } == other }

// Besides its planning, a promising rival gets as much work as the written rule has had, or up to
// four times as much if that should be enough for it to end.
fn allowance_for_rival(rival: Estimate, as_written: Int) -> Int {
  longer = 4 * as_written
  enough = (rival.search * margin).to_int_clamped(as_written, longer)
  rival.planning + if rival.search <= F64(longer) { enough } else { as_written }
}

// A rule's turns. `plans` are those of `written`. `planning` is the work that they took to make,
// and `allowance` is the work that they get next.
type Race { job: Job, written: List<Alternative>, plans: List<Plan>, planning: Int, allowance: Int }
  claim stand_for(@written, @job.rule.formula, @job.machine.facts) and @job.has_plans(@plans)

fn Race.new(rule: Rule, context: Context, max_shown: Size) -> Race {
  proved require context.can_test(rule)
  claim identical(result.job.rule, rule) and result.job.max_shown == max_shown
  claim identical(result.job.context, context)

  job = Job(rule, context, max_shown)
  written = alternatives_as_written(rule, context.model.defines, job.ranks.size)
  var evaluator = job.machine.limited_to(work.unlimited)
  plans = job.plan(written, [], edit evaluator) catch _ { panic("only a turn has a limit") }
  planning = evaluator.meter.spent

  // Multiplying out may pay at once, but no other rival could make up for its planning so soon.
  allowance = max(planning, least_allowance)
    * if could_split(written) { 1 } else { growth_per_turn }
  Race { job, written, plans, planning, allowance }
}

fn could_split(written: [Alternative]) -> Bool {
  written.any(each => each.any(splitting.could_gain))
}

// Takes turns with a looser rule, until that turns out to be broken. If it isn't, nor is this one.
fn Race.run_beside(edit self, looser: Rule) -> List<Breach>? {
  spec facts = old @job.context.facts()
  proved require @job.context.can_test(looser)
  proved require facts.is_broken(looser) or not facts.is_broken(@job.rule)
  claim identical(@job, old @job)
  claim if result is some(first) { @job.is_answer(first) }

  if @take_turn() is some(first) { return first }
  context = @job.context
  var other = Race(looser, context, 0)

  // Unless many more lessons look alike to it, the looser rule is seldom the quicker.
  share = if other.job.ranks.size <= @job.ranks.size * 3 / 4 { 1 } else { 8 }
  loop {
    if other.allowance > @allowance / share {
      if @take_turn() is some(first) { return first }
    } else if other.take_turn() is some(found) {
      return if found.is_empty() { found } else { none }
    }
  }
}

fn Race.finish(edit self) -> List<Breach> {
  claim (old @job).is_answer(result)

  // Two lessons with no `each` variable make as many pairs from either end.
  has_routes = @job.rule.lesson_variables > 1 and @job.rule.slot_count() > 2
  if not (has_routes or could_split(@written)) { @allowance = work.unlimited }

  loop {
    if @take_turn() is some(first) { return first }
  }
}

// Gives the rule a turn as it is written, and then one to each of its rivals.
fn Race.take_turn(edit self) -> List<Breach>? {
  claim identical(@job, old @job)
  claim if result is some(first) { @job.is_answer(first) }

  had = @allowance
  { return @job.search(@plans, @job.machine.limited_to(had)) } catch _ {}
  @allowance *= growth_per_turn
  split = @split(had)
  if split is some(rival) and @job.attempt(rival, had) is some(first) { return first }

  (as_written, all_rivals) = @rivals(had)
  rivals = all_rivals.filter(rival => not (split is some(tried) and rival.repeats(tried)))
  favorite = favorite_of(rivals, as_written)
  if favorite is some(at) {
    if @job.attempt(rivals[at], had) is some(first) { return first }
  } else if (as_written * margin).to_int(had / 4, had * longest_turn) is some(enough) {
    // An estimate under that range has been proved wrong.
    @allowance = max(@allowance, enough)
    return none
  }

  // Any other rival is an outsider, and they share one turn.
  share = had / max(rivals.size, 2)
  for at, rival in rivals {
    if at == favorite { continue }
    if @job.search_as(rival, share) is some(first) { return first }
  }

  none
}

fn favorite_of(rivals: [Rival], as_written: F64) -> Int? {
  best = try rivals.find_min_by(rival => rival.estimate.total())
  if rivals[best].estimate.total() * clear_lead < as_written { best } else { none }
}

// The rule with those of its `or`s multiplied out whose lookups should save work.
fn Race.split(self, allowance: Int) -> Rival? {
  claim if result is some(rival) { @job.has_form(rival.alternatives) }

  if not could_split(@written) { return none }
  var estimator = Estimator(@job.sampler(allowance))
  split = splitting.multiply_out(
    @written,
    max_plans(@job.ranks.size),
    @job.context.model.defines,
    edit estimator,
  ) catch _ {
    none
  }

  Split { alternatives, estimate } = try split
  Rival { alternatives, estimate }
}

// Returns about how much work the rule takes as written, and its other forms that are worth a turn.
fn Race.rivals(self, allowance: Int) -> (F64, List<Rival>) {
  claim every rival in result.1 { @job.has_form(rival.alternatives) }

  var meter = Meter(allowance / 4)
  long = splitting.long_form(
    @written,
    max_plans(@job.ranks.size),
    @job.context.model.defines,
    edit meter,
  ) catch _ {
    none
  }

  forms = @forms_to_survey(long, allowance / 8)
  surveys = plan.survey(forms, @job.max_shown + 1, @job.sampler(allowance / 2)) else []
  as_written = surveys.first() else unknown
  var rivals = @reroutings(@written, as_written)

  // The long form always gets a turn, since it may be quick for a reason that no survey sees.
  if long is some(form) {
    found = if forms.get(1) == form { surveys.get(1) else unknown } else { unknown }
    rivals.push(@rival(form, [], found.as_guessed))
    rivals.append(@reroutings(form, found))
  }

  // A short form only does if it should be the quickest of all.
  if surveys.find_min_by(each => each.by_routes) is some(at) and at > 0 and forms[at] != long {
    rivals.push(@rival(forms[at], surveys[at].routes, surveys[at].by_routes))
  }

  (as_written.as_guessed, rivals)
}

// The rule as written, and as many of its long and short forms as `limit` allows a survey of.
fn Race.forms_to_survey(self, long: List<Alternative>?, limit: Int) -> List<List<Alternative>> {
  proved require if long is some(form) { @job.has_form(form) }
  claim every form in result { @job.has_form(form) }

  var forms: List<List<Alternative>> = [@written]
  var meter = Meter(limit), nth = 0
  if long is some(form) and plan.work_to_survey(form, @job.rule) <= limit { forms.push(form) }
  {
    while splitting.short_form(
      @written,
      nth,
      max_plans(@job.ranks.size),
      @job.context.model.defines,
      edit meter,
    ) is some(form) {
      meter.spend(plan.work_to_survey(form, @job.rule))
      forms.push_unique(form)
      nth += 1
    }
  } catch _ {}

  forms
}

// The ways to search a form by the routes that its survey found.
fn Race.reroutings(self, form: [Alternative], found: Survey) -> List<Rival> {
  claim every rival in result { identical(rival.alternatives, form) }

  var rivals = List<Rival>()
  if found.by_routes * clear_lead < found.as_guessed {
    rivals.push(@rival(form, found.routes, found.by_routes))
  }

  // Foresight may save nearly all of the work, or none, and only trying it can tell.
  if @job.rule.lesson_variables > 2 {
    rivals.push(Rival { ..@rival(form, found.routes, F64.infinity()), has_foresight: true })
  }

  rivals
}

fn Race.rival(self, alternatives: [Alternative], routes: [Route], search: F64) -> Rival {
  planning = @planning / @written.size * alternatives.size
  Rival { alternatives, routes, estimate: Estimate { planning, search } }
}

spec fn Job.has_form(self, alternatives: [Alternative]) -> Bool {
  stand_for(alternatives, @rule.formula, @machine.facts)
}

// Gives a promising rival its turn, once the rule as written has had `as_written`.
fn Job.attempt(self, rival: Rival, as_written: Int) -> List<Breach>? {
  proved require @has_form(rival.alternatives)
  claim if result is some(first) { @is_answer(first) }

  // Planning is what takes memory, so the rule as written has to use a good part as much first.
  if rival.estimate.planning > as_written * growth_per_turn { return none }
  @search_as(rival, allowance_for_rival(rival.estimate, as_written))
}

// Returns none if planning and searching the rival takes more work than `limit`, or its foresight
// fills up.
fn Job.search_as(self, rival: Rival, limit: Int) -> List<Breach>? {
  proved require @has_form(rival.alternatives)
  claim if result is some(first) { @is_answer(first) }

  if rival.estimate.planning > limit { return none }
  var evaluator = @machine.limited_to(limit)
  plans = @plan(rival.alternatives, rival.routes, edit evaluator) catch _ { return none }
  foresight: Foresight? = if rival.has_foresight { Foresight.blank(evaluator.facts) } else { none }
  @search(plans, evaluator, foresight) catch _ { return none }
}
