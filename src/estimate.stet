// Guesses how much work some conditions take to plan and to search, by planning them for a sample
// of the lessons. sampler.stet says how this differs from a survey.
import ./model { Formula }
import ./plan { Plan, work_to_arrange }
import ./sampler { Sampler }
import ./witness { Rank, is_ascending }
import ./work

// A sample has one lesson in 16, or more if that would be under 256.
const max_scale = 16
const min_sample_size = 256

const trial_count = 32

// A search can be too long for an Int to count.
pub data Estimate { planning: Int, search: F64 }

pub fn Estimate.total(self) -> F64 { F64(@planning) + @search }

// Each lesson in `sample` stands for `scale` lessons. Each of `trials` has a random value for every
// variable, and stands for an equal share of the bindings.
pub type Estimator { sampler: Sampler, sample: List<Rank>, scale: Int, trials: List<List<Int>> }
  claim is_ascending(@sample)

pub fn Estimator.new(take sampler: Sampler) -> Estimator {
  (ranks, lesson_count) = (sampler.ranks, sampler.rule.lesson_variables)
  scale = (ranks.size / min_sample_size).clamp(1, max_scale)
  sample = sampler.one_in(scale)
  var trials = List<List<Int>>()
  while trials.size < trial_count and not ranks.is_empty() {
    values = sampler.draw_binding() else break
    trials.push(
      values + List.filled_by(lesson_count, _ => Int(ranks[sampler.rng.below(ranks.size)]))
    )
  }

  Estimator { sampler, sample, scale, trials }
}

pub fn Estimator.spent(self) -> Int { @sampler.spent() }
pub fn Estimator.spend(edit self, amount: Int) { @sampler.machine.spend(amount) }

pub fn Estimator.estimate(edit self, conditions: [Formula]) -> Estimate {
  require @sampler.machine.variables.size == @sampler.rule.slot_count()

  before = @spent()
  trial_plan = Plan(conditions, @sampler.rule, @sample, edit @sampler.machine)
  arranging = work_to_arrange(conditions)
  filing = @spent() - before - arranging

  group_sizes = trial_plan.steps.map(step => 1.0 + step.lessons.mean_companions() * F64(@scale))
  var search = 0.0
  for at in 0..@trials.size { search += @search_one_binding(trial_plan, group_sizes, at) }

  Estimate {
    planning: arranging + filing * @scale,
    search: search * @sampler.bindings.rough_total() / F64(trial_count),
  }
}

// This takes every lesson that is looked up to go on to the next step. If it allowed for what the
// checks reject, an `or` that is checked early would hide the work that its lookups could save.
fn Estimator.search_one_binding(
  edit self,
  trial_plan: Plan,
  group_sizes: [F64],
  trial: Size,
) -> F64 {
  // A few bindings can take nearly all of the time, and the trials may have none of them. So the
  // first trial stands for those.
  is_worst_case = trial == 0
  (may_start, starting) = @sampler.measure(trial_plan.precondition, @trials[trial])
  if not (may_start or is_worst_case) { return starting }
  var total = starting, ways = 1.0
  for at, step in trial_plan.steps {
    total += ways * F64(work.to_look_up)
    (is_accepted, checking) = @sampler.measure(step.check, @trials[trial])

    // A rule of one lesson stops at its first few matches, so it's quick where those are common.
    stops_early = @sampler.rule.lesson_variables == 1 and is_accepted and not is_worst_case
    if not stops_early { ways *= group_sizes[at] }
    total += ways * checking
  }

  total
}
