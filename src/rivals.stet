// Makes the other forms of a rule that might be quicker to search. turns.stet says how much work
// that may take, and gives them their turns.
part of search

// Another way to search a rule. `routes` is empty if they're to be guessed. `planning` and `search`
// are about how much work it takes, and the second is none if nothing can tell.
data Rival {
  alternatives: List<Alternative>,
  routes: List<Route> = [],
  has_foresight: Bool = false,
  planning: Int,
  search: F64?,
}

fn Rival.total(self) -> F64? { F64(@planning) + try @search }

fn Rival.repeats(self, other: Rival) -> Bool {
  @alternatives == other.alternatives
    and @routes == other.routes
    and @has_foresight == other.has_foresight
}

// A round's rivals. `written_search` is about how much work the rule takes as written, or none if
// the round was too short for a survey.
data Lineup { written_search: F64?, rivals: List<Rival> }

fn could_split(written: [Alternative]) -> Bool {
  written.any(each => each.any(splitting.could_gain))
}

fn Runner.could_have_rivals(self) -> Bool {
  // Two lessons with no `each` variable make as many pairs from either end.
  has_routes = @job.rule.lesson_variables > 1 and @job.rule.slot_count() > 2
  has_routes or could_split(@written)
}

// The rule with those of its `or`s multiplied out whose lookups should save work.
fn Runner.split(self, allowance: Int) -> Rival? {
  claim if result is some(rival) { @job.has_form(rival.alternatives) }

  if not could_split(@written) { return none }
  var estimator = Estimator(@job.sampler(Share.choosing_split.of(allowance)))
  split = splitting.multiply_out(
    @written,
    @job.max_plans(),
    @job.defines(),
    edit estimator,
  ) catch _ {
    none
  }

  Split { alternatives, estimate } = try split
  Rival { alternatives, planning: estimate.planning, search: estimate.search }
}

// The rule's other forms that are worth a turn, besides one that has just had its own.
fn Runner.lineup(self, allowance: Int, besides: Rival? = none) -> Lineup {
  claim every rival in result.rivals { @job.has_form(rival.alternatives) }

  var meter = Meter(Share.making_long_form.of(allowance))
  long = splitting.long_form(@written, @job.max_plans(), @job.defines(), edit meter) catch _ {
    none
  }

  forms = @forms_to_survey(long, Share.choosing_forms.of(allowance))
  sampler = @job.sampler(Share.surveying.of(allowance))
  surveys = plan.survey(forms, @job.max_shown + 1, sampler) else []
  var rivals = @reroutings(@written, surveys.first())

  // The long form always gets a turn, since it may be quick for a reason that no survey sees.
  if long is some(form) {
    found: Survey? = if forms.get(1) == form { surveys.get(1) } else { none }
    rivals.push(@rival(form, [], found?.as_guessed))
    rivals.append(@reroutings(form, found))
  }

  // A short form only does if it should be the quickest of all.
  if surveys.find_min_by(each => each.by_routes) is some(at) and at > 0 and forms[at] != long {
    rivals.push(@rival(forms[at], surveys[at].routes, surveys[at].by_routes))
  }

  if besides is some(tried) { rivals.retain(rival => not rival.repeats(tried)) }
  Lineup { written_search: surveys.first()?.as_guessed, rivals }
}

// The rule as written, and as many of its long and short forms as `limit` allows a first pass of.
fn Runner.forms_to_survey(self, long: List<Alternative>?, limit: Int) -> List<List<Alternative>> {
  proved require if long is some(form) { @job.has_form(form) }
  claim every form in result { @job.has_form(form) }

  var forms: List<List<Alternative>> = [@written]
  var meter = Meter(limit), nth = 0
  if long is some(form) and plan.work_to_survey(form, @job.rule) <= limit { forms.push(form) }
  {
    while splitting.short_form(@written, nth, @job.max_plans(), @job.defines(), edit meter)
        is some(form) {
      meter.spend(plan.work_to_survey(form, @job.rule))
      forms.push_unique(form)
      nth += 1
    }
  } catch _ {}

  forms
}

// The ways to search a form by the routes that its survey found, if it had one.
fn Runner.reroutings(self, form: [Alternative], survey: Survey?) -> List<Rival> {
  claim every rival in result { identical(rival.alternatives, form) }

  var rivals = List<Rival>()
  if survey is some(found) and found.by_routes * clear_lead < found.as_guessed {
    rivals.push(@rival(form, found.routes, found.by_routes))
  }

  // Foresight may save nearly all of the work, or none, and only trying it can tell.
  if @job.rule.lesson_variables > 2 {
    rivals.push(Rival { ..@rival(form, survey?.routes else [], none), has_foresight: true })
  }

  rivals
}

fn Runner.rival(self, alternatives: [Alternative], routes: [Route], search: F64?) -> Rival {
  Rival { alternatives, routes, planning: @planning / @written.size * alternatives.size, search }
}

// Returns none if planning and searching the rival takes more work than `limit`, or its foresight
// fills up.
fn Job.search_as(self, rival: Rival, limit: Int) -> List<Breach>? {
  proved require @has_form(rival.alternatives)
  claim if result is some(first) { @is_answer(first) }

  if rival.planning > limit { return none }
  var evaluator = @machine.limited_to(limit)
  plans = @plan(rival.alternatives, rival.routes, edit evaluator) catch _ { return none }
  foresight: Foresight? = if rival.has_foresight { Foresight.blank(evaluator.facts) } else { none }
  @search(plans, evaluator, foresight) catch _ { return none }
}
