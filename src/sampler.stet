// Tries a rule's conditions on random bindings and lessons, to guess how much work a search takes.
// A wrong guess can cost time, but never changes an answer.
//
// Two kinds of guess are made, and neither could stand in for the other:
// - An estimate (estimate.stet) decides which `or`s to multiply out. It is asked about every part
//   that a split might have, so it plans just one route, on one sample for all of them. It counts
//   what the lookups leave, since those are what a split gains, and ignores what the checks reject.
// - A survey (survey.stet) decides in which order to choose the lessons. That turns on what the
//   checks reject, so it takes thousands of trials down every route, and only suits a few forms.
import random { Rng }
import ./bindings { Bindings }
import ./context { Context }
import ./machine { Machine, Routine }
import ./model { Rule }
import ./witness { Rank, is_ascending }

// `ranks` has the lessons to draw from. All of a guess's own work counts toward `machine`'s limit.
pub type Sampler {
  pub readonly rule: read Rule,
  pub readonly bindings: Bindings,
  pub readonly ranks: [Rank],
  pub machine: Machine,
  pub rng: Rng = random.new(0),
}
  claim is_ascending(@ranks)

pub fn Sampler.new(rule: Rule, context: Context, ranks: [Rank], limit: Int) -> Sampler {
  proved require is_ascending(ranks)

  machine = context.machine_for(rule).limited_to(limit)
  Sampler { rule, bindings: Bindings(context.model.school, rule), ranks, machine }
}

pub fn Sampler.spent(self) -> Int { @machine.meter.spent }

// Returns the routine's answer for these variables, and the work that it took.
pub fn Sampler.measure(edit self, routine: Routine, variables: [Int]) -> (Bool, F64) {
  before = @spent()
  @machine.set_first(variables)
  truth = @machine.holds(routine)
  (truth, F64(@spent() - before))
}

// Returns none if the rule has no bindings.
pub fn Sampler.draw_binding(edit self) -> List<Int>? { @bindings.draw(edit @rng) }

// About one lesson in `scale`. Timetables are regular, so taking every 16th could miss most classes
// altogether. Each lesson has its own chance, so that pairs are in proportion too.
pub fn Sampler.one_in(edit self, scale: Int) -> List<Rank> {
  claim is_ascending(result)

  var sample = List<Rank>()
  for rank in @ranks {
    if @rng.below(scale) == 0 { sample.push(rank) }
  }

  sample
}

// About `count` lessons, with random gaps. This doesn't visit the others, so it suits a guess that
// needs a new sample at every step.
pub fn Sampler.about(edit self, count: Size) -> List<Rank> {
  claim is_ascending(result)

  gap = max(@ranks.size / count, 1)
  var sample = List<Rank>(), at = @rng.below(gap)
  while at < @ranks.size {
    sample.push(@ranks[at])
    at += @rng.between(1, 2 * gap - 1)
  }

  sample
}

// Draws no more lessons from `horizon` on.
pub fn Sampler.stop_before(edit self, horizon: Rank) {
  @ranks = @ranks[..@ranks.partition_point(rank => rank < horizon)]
}
