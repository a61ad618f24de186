// Finds the quickest route for a plan, by trying each step on random lessons. Counting a step's
// ties can't tell one that leaves hundreds of lessons from one that leaves none, but a trial can.
// sampler.stet says how this differs from an estimate.
part of plan

const least_trials = 32
const most_trials = 16_384

// A pass takes about twice the work of the last, and is wasted if it meets the limit. So one only
// begins while the limit is this many times what has been spent.
const headroom = 4

// A search may meet a set of four lessons in this many orders.
const orders_of_a_set = 24

// Where no trial gets through, the later steps are still compared, as if this many ways had.
const imagined_ways = 0.001

// About how much work one form of a rule takes to search: by the routes that a plan would guess,
// and by `routes`, which has the quickest for each alternative.
pub data Survey { as_guessed: F64 = 0.0, by_routes: F64 = 0.0, routes: List<Route> = [] }

// Some lessons for the steps so far, which stand for `ways` such choices.
data Trial { variables: List<Int>, ways: F64 }

// The start of a route, the work that it takes, and the trials that got through it.
data Stage { route: Route, work: F64, trials: List<Trial>, is_imagined: Bool }

// A pass makes `trial_count` trials of each step. A search stops once it has `wanted` breaches, so
// the next pass needs only the lessons before `horizon`.
type Surveyor {
  sampler: Sampler,
  wanted: Int,
  trial_count: Size = least_trials,
  horizon: Rank = Size.max_items(),
}

// About how much work the first pass takes for one form.
pub fn work_to_survey(form: [Alternative], rule: Rule) -> Int {
  steps = rule.lesson_variables << (rule.lesson_variables - 1)
  trying = steps * least_trials * (work.to_file_lesson + work.to_make_trial)
  form.sum(formulas => work_to_arrange(formulas) + trying)
}

// Surveys each form in ever larger passes, within the sampler's limit. Returns none if that is too
// little for the passes that it begins.
pub fn survey(forms: [List<Alternative>], wanted: Int, take sampler: Sampler) -> List<Survey>? {
  limit = sampler.machine.meter.limit

  // A later survey has another limit, so it doesn't repeat this one's bad luck.
  sampler.rng = random.new(limit)
  var surveyor = Surveyor { sampler, wanted }
  loop {
    found = forms.map(form => surveyor.survey(form)) catch _ { return none }
    if surveyor.sampler.spent() > limit / headroom or surveyor.trial_count >= most_trials {
      return found
    }

    surveyor.trial_count *= 2
    surveyor.sampler.stop_before(surveyor.horizon)
  }
}

fn Surveyor.survey(edit self, form: [Alternative]) -> Survey {
  var found = Survey {}
  for formulas in form {
    @sampler.machine.spend(work_to_arrange(formulas))
    (quickest, as_guessed) = @compare_routes(conditions_of(formulas))
    if @sampler.rule.lesson_variables > 1 and not quickest.is_imagined {
      @lower_horizon(quickest.trials)
    }

    found.as_guessed += as_guessed
    found.by_routes += quickest.work
    found.routes.push(quickest.route)
  }

  found
}

// Returns the quickest route, and the work of the one that a plan would guess. What is left to do
// depends only on which variables are open, so only the quickest way to each set of them goes on.
fn Surveyor.compare_routes(edit self, conditions: [Condition]) -> (Stage, F64) {
  var open_as_guessed = @sampler.rule.lesson_slots()
  start = @start(lessonless(conditions, open_as_guessed))
  var as_guessed = start.work, stages = Map.of_pairs([(copy open_as_guessed, start)])
  while next_place(conditions, open_as_guessed, []) is some(guess) {
    var longer = Map<List<Slot>, Stage>()
    for open, stage in stages {
      for at, slot in open {
        next = @extend(stage, slot, testable(conditions, slot, open))
        if open == open_as_guessed and at == guess { as_guessed += next.work - stage.work }
        rest = open[..at] + open[at + 1..]
        if longer.get(rest) is some(other) and other.work <= next.work { continue }
        longer[rest] = next
      }
    }

    stages = longer
    _ = open_as_guessed.remove(guess)
  }

  (stages.swap_remove(open_as_guessed) else panic("every route ends with none open"), as_guessed)
}

fn Surveyor.start(edit self, precondition: Formula) -> Stage {
  routine = machine.compile(precondition)
  ways = @sampler.bindings.rough_total() / F64(@trial_count)
  var stage = Stage { route: [], work: 0.0, trials: [], is_imagined: false }
  for _ in 0..@trial_count {
    var variables = @sampler.draw_binding() else break
    variables.grow_to(@sampler.rule.slot_count(), 0)
    (is_met, checking) = @sampler.measure(routine, variables)
    stage.work += ways * checking
    if is_met { stage.trials.push(Trial { variables, ways }) }
  }

  stage
}

// Each trial goes on from a random one of the stage's, with one of the lessons that it looks up.
fn Surveyor.extend(edit self, stage: Stage, slot: Slot, conditions: [Condition]) -> Stage {
  proved require every condition in conditions { condition.formula.mentions(slot) }

  var next = Stage { ..stage, route: stage.route + [slot], trials: [] }
  sample = @sampler.about(@trial_count)
  if stage.trials.is_empty() or sample.is_empty() { return next }
  step = Step(slot, conditions, sample, edit @sampler.machine)
  scale = F64(@sampler.ranks.size) / F64(sample.size)
  for _ in 0..@trial_count {
    var trial = copy stage.trials[@sampler.rng.below(stage.trials.size)]
    trial.ways *= F64(stage.trials.size) / F64(@trial_count)
    next.work += trial.ways * F64(work.to_look_up)
    @sampler.machine.spend(work.to_make_trial)
    @sampler.machine.set_first(trial.variables)
    candidates = step.lessons.get(@sampler.machine.values(step.probe))
    rank = @sampler.rng.choice(candidates) else continue
    if stage.route.any(chosen => trial.variables[chosen] == rank) { continue }
    trial.variables[slot] = rank
    trial.ways *= F64(candidates.size) * scale
    (is_accepted, checking) = @sampler.measure(step.check, trial.variables)
    next.work += trial.ways * checking
    if is_accepted { next.trials.push(trial) }
  }

  if next.trials.is_empty() {
    next.is_imagined = true
    next.trials = stage.trials.map(trial => {
      var variables = copy trial.variables
      variables[slot] = sample[@sampler.rng.below(sample.size)]
      Trial { variables, ways: imagined_ways / F64(stage.trials.size) }
    })
  }

  next
}

// These trials are breaches. Finds the lesson by which they stand for all that are wanted.
fn Surveyor.lower_horizon(edit self, breaches: [Trial]) {
  first_slot = @sampler.rule.each_variables.size
  ends = breaches.map(each => (each.variables[first_slot..].max() else 0, each.ways))
  var ways = 0.0
  for (last, more) in ends.sorted_by(end => end.0) {
    ways += more
    if ways >= F64(@wanted * orders_of_a_set) {
      @horizon = min(@horizon, last)
      return
    }
  }
}
