// Guesses how much work some conditions take to plan and to search, by planning them for a sample
// of the lessons. A wrong guess can cost time, but never changes an answer.
import random
import ./bindings { Bindings }
import ./machine { Machine, Routine }
import ./model { Formula, Rule }
import ./plan { Plan, work_to_arrange }
import ./witness { Rank, is_ascending }
import ./work

// A sample has one lesson in 16, or more if that would be under 256.
const max_scale = 16
const min_sample_size = 256

const trial_count = 32

// A search can be too long for an Int to count.
pub data Estimate { planning: Int, search: F64 }

pub fn Estimate.total(self) -> F64 { F64(@planning) + @search }

// Each lesson in `sample` stands for `scale` lessons. Each of `trials` has a random value for every
// variable, and stands for an equal share of the bindings.
pub type Estimator {
  rule: read Rule,
  machine: Machine,
  sample: List<Rank>,
  scale: Int,
  trials: List<List<Int>>,
  binding_count: F64,
}
  claim is_ascending(@sample)

// All of the estimator's own work counts toward `machine`'s limit.
pub fn Estimator.new(
  rule: Rule,
  bindings: Bindings,
  ranks: [Rank],
  take machine: Machine,
) -> Estimator {
  proved require is_ascending(ranks)

  // Timetables are regular, so taking every 16th lesson could miss most classes altogether.
  var rng = random.new(0), sample = List<Rank>()
  scale = (ranks.size / min_sample_size).clamp(1, max_scale)
  for at, rank in ranks {
    invariant is_ascending(sample) and every kept in sample { ranks[..at].has(kept) }

    if rng.below(scale) == 0 { sample.push(rank) }
  }

  var trials = List<List<Int>>()
  while trials.size < trial_count and not ranks.is_empty() {
    values = bindings.draw(edit rng) else break
    lessons = List.filled_by(rule.lesson_variables, _ => Int(ranks[rng.below(ranks.size)]))
    trials.push(values + lessons)
  }

  Estimator { rule, machine, sample, scale, trials, binding_count: bindings.rough_total() }
}

pub fn Estimator.spent(self) -> Int { @machine.meter.spent }
pub fn Estimator.spend(edit self, amount: Int) { @machine.spend(amount) }

pub fn Estimator.estimate(edit self, conditions: [Formula]) -> Estimate {
  require @machine.variables.size == @rule.slot_count()

  before = @spent()
  trial_plan = Plan(conditions, @rule, @sample, edit @machine)
  arranging = work_to_arrange(conditions)
  filing = @spent() - before - arranging

  group_sizes = trial_plan.steps.map(step => 1.0 + step.lessons.mean_companions() * F64(@scale))
  var search = 0.0
  for at in 0..@trials.size {
    @machine.set_first(@trials[at])

    // A few bindings can take nearly all of the time, and the trials may have none of them. So the
    // first trial stands for those.
    search += @search_one_binding(trial_plan, group_sizes, is_worst_case: at == 0)
  }

  Estimate {
    planning: arranging + filing * @scale,
    search: search * @binding_count / F64(trial_count),
  }
}

// This takes every lesson that is looked up to go on to the next step. If it allowed for what the
// checks reject, an `or` that is checked early would hide the work that its lookups could save.
fn Estimator.search_one_binding(
  edit self,
  trial_plan: Plan,
  group_sizes: [F64],
  is_worst_case: Bool,
) -> F64 {
  (may_start, starting) = @measure(trial_plan.precondition)
  if not (may_start or is_worst_case) { return starting }
  var total = starting, ways = 1.0
  for at, step in trial_plan.steps {
    total += ways * F64(work.to_look_up)
    (is_accepted, checking) = @measure(step.check)

    // A rule of one lesson stops at its first few matches, so it's quick where those are common.
    stops_early = @rule.lesson_variables == 1 and is_accepted and not is_worst_case
    if not stops_early { ways *= group_sizes[at] }
    total += ways * checking
  }

  total
}

// Returns the routine's answer, and the work that it took.
fn Estimator.measure(edit self, routine: Routine) -> (Bool, F64) {
  before = @spent()
  truth = @machine.holds(routine)
  (truth, F64(@spent() - before))
}
