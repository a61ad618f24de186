// Decides which form of a rule is searched next, and how much work it gets. The first to end gives
// the answer. rivals.stet makes the other forms.
//
// No estimate can foresee an early breach, which makes any plan quick. So the rule as written goes
// first, and what is spent on another form of it, in time and in memory, is never more than a few
// times what it has had. Each turn starts afresh, and each round has a larger allowance than the
// last. The turns of a round are:
//
//   1. The rule as written, which gets the allowance.
//   2. The split, if multiplying out some `or`s should save work.
//   3. The favorite, if a survey finds that another rival should be clearly quicker.
//   4. The rest, which are outsiders. With no favorite, they wait if the rule as written should end
//      soon, and its next allowance is made large enough for that.
//
// The split and the favorite are the promising rivals. A rule that compares lessons also has a
// looser rule, whose own rounds come between these.
part of search

// Who gets how much work, as a fraction of the round's allowance.
table Share           | times: Int | over: Int {
  // Rounds grow fast enough that the earlier ones add only a third to the last.
  next_round          | 4          | 1

  // The rule as written may skip ahead this far, if that should let it end.
  longest_next_round  | 32         | 1

  // An estimate that it needs less than this isn't believed, since its turn has disproved it.
  least_believed      | 1          | 4

  // Choosing the split plans all of its parts on a sample, and is lost if it's cut short.
  choosing_split      | 1          | 1

  // Finding the other rivals takes less than one turn in all. The survey has the largest part,
  // since its findings improve with its trials. The forms that are chosen for it are limited by the
  // work of their first pass, which has to fit well within that part.
  making_long_form    | 1          | 4
  choosing_forms      | 1          | 8
  surveying           | 1          | 2

  // Planning is what takes memory, so a promising rival waits until it needs no more than this.
  promising_planning  | 4          | 1

  // Besides that it gets the allowance, or up to this much if that should let it end. Given this
  // much regardless, one that was slower than it promised would take most of every round.
  promising_search    | 4          | 1

  // More outsiders mustn't slow a rule that is quick as written, so they share one turn. Even one
  // alone gets only half, since nothing says that it is any quicker.
  all_outsiders       | 1          | 1
  one_outsider        | 1          | 2

  // A looser rule is seldom the quicker, so its rounds lag behind. They keep level if many more
  // lessons look alike to it.
  looser              | 1          | 8
  much_smaller_looser | 1          | 1
}

fn Share.of(self, allowance: Int) -> Int { allowance * @times / @over }

// A search of up to about this much work isn't worth improving on.
const least_allowance = 10_000

// A form is clearly quicker than another if it should be this many times as quick.
const clear_lead = 2.0

// An estimate leaves out the earlier horizons, and may be poor, so a search gets this many times
// it.
const margin = 3.0

// A looser rule is much smaller if it has to try no more than this percentage of the lessons.
const much_smaller_percent = 75

// A rule in the race. `plans` are those of `written`, and `planning` is the work that they took to
// make. `allowance` is that of its next round.
type Runner {
  job: Job,
  written: List<Alternative>,
  plans: List<Plan>,
  planning: Int,
  allowance: Int,
}
  claim @job.has_form(@written) and @job.has_plans(@plans)

fn Runner.new(take job: Job) -> Runner {
  claim identical(result.job, old job)

  written = job.alternatives_as_written()
  var evaluator = job.machine.limited_to(work.unlimited)
  plans = job.plan(written, [], edit evaluator) catch _ { panic("only a turn has a limit") }
  planning = evaluator.meter.spent
  Runner { job, written, plans, planning, allowance: first_allowance(written, planning) }
}

// Multiplying out may pay at once, but no other rival could make up for its planning so soon. So a
// rule with nothing to multiply out skips a round.
fn first_allowance(written: [Alternative], planning: Int) -> Int {
  least = max(planning, least_allowance)
  if could_split(written) { least } else { Share.next_round.of(least) }
}

// Gives rounds to the rule, and to its looser rule until that turns out to be broken. If it isn't,
// nor is the rule itself.
fn race(rule: Rule, context: Context, max_shown: Size) -> List<Breach> {
  proved require context.can_test(rule)
  claim is_answer(result, max_shown, rule, context.facts())

  var runner = Runner(Job(rule, context, max_shown))
  looser_rule = loosening.without_comparisons(rule, context.model.defines)

  // Most rules end in their first round, before a looser rule is worth planning.
  if runner.take_round(is_alone: looser_rule is none) is some(first) { return first }
  var looser: Runner? = if looser_rule is some(each) { Runner(Job(each, context, 0)) } else { none }
  loop {
    invariant if looser is some(other) {
      other.job.machine.facts.is_broken(other.job.rule) or not context.facts().is_broken(rule)
    }

    if edit looser is some(other) and other.is_due_before(runner) {
      found = other.take_round(is_alone: false) else continue
      if found.is_empty() { return found }
      looser = none
    } else if runner.take_round(is_alone: looser is none) is some(first) {
      return first
    }
  }
}

// Whether this looser rule has its next round before the rule itself does.
fn Runner.is_due_before(self, stricter: Runner) -> Bool {
  is_much_smaller = @job.ranks.size * 100 <= stricter.job.ranks.size * much_smaller_percent
  share: Share = if is_much_smaller { :much_smaller_looser } else { :looser }
  @allowance <= share.of(stricter.allowance)
}

// Returns none if no turn of the round ends. A rule that is alone in the race, and can have no
// rivals, has nothing to stop for.
fn Runner.take_round(edit self, is_alone: Bool) -> List<Breach>? {
  claim identical(@job, old @job)
  claim if result is some(first) { @job.is_answer(first) }

  limit = if is_alone and not @could_have_rivals() { work.unlimited } else { @allowance }
  { return @job.search(@plans, @job.machine.limited_to(limit)) } catch _ {}

  split = @split(@allowance)
  if split is some(rival)
      and allowance_for_rival(rival, @allowance) is some(given)
      and @job.search_as(rival, given) is some(first) {
    return first
  }

  lineup = @lineup(@allowance, besides: split)
  schedule = Schedule(lineup, @allowance)
  for turn in schedule.turns {
    if @job.search_as(lineup.rivals[turn.rival], turn.limit) is some(first) { return first }
  }

  @allowance = schedule.next_allowance
  none
}

// The work for a promising rival's planning and search, or none if it has to wait.
fn allowance_for_rival(rival: Rival, allowance: Int) -> Int? {
  if rival.planning > Share.promising_planning.of(allowance) { return none }
  longest = Share.promising_search.of(allowance)
  rival.planning
    + if rival.search is some(search) and search <= F64(longest) {
      (search * margin).to_int_clamped(allowance, longest)
    } else {
      allowance
    }
}

// `rival` is a place in a lineup.
data Turn { rival: Size, limit: Int }

// The turns of the favorite and the outsiders, in order, and the allowance of the round after.
data Schedule { turns: List<Turn>, next_allowance: Int }

fn Schedule.new(lineup: Lineup, allowance: Int) -> Schedule {
  var turns = List<Turn>()
  next_allowance = Share.next_round.of(allowance)
  favorite = favorite_of(lineup)
  if favorite is none and enough_as_written(lineup, allowance) is some(enough) {
    return Schedule { turns, next_allowance: max(next_allowance, enough) }
  }

  if favorite is some(at) and allowance_for_rival(lineup.rivals[at], allowance) is some(limit) {
    turns.push(Turn { rival: at, limit })
  }

  for at in 0..lineup.rivals.size {
    if at == favorite { continue }
    equal_part = Share.all_outsiders.of(allowance) / lineup.rivals.size
    turns.push(Turn { rival: at, limit: min(equal_part, Share.one_outsider.of(allowance)) })
  }

  Schedule { turns, next_allowance }
}

// The place of the quickest rival, if that should be clearly quicker than the rule as written.
fn favorite_of(lineup: Lineup) -> Size? {
  var favorite: Size? = none, to_beat = (try lineup.written_search) / clear_lead
  for at, rival in lineup.rivals {
    if rival.total() is some(total) and total < to_beat { (favorite, to_beat) = (at, total) }
  }

  favorite
}

// The allowance in which the rule as written should end, if that is near enough to wait for.
fn enough_as_written(lineup: Lineup, allowance: Int) -> Int? {
  needed = (try lineup.written_search) * margin
  needed.to_int(Share.least_believed.of(allowance), Share.longest_next_round.of(allowance))
}
