// Multiplies `x and (y or z)` out to `x and y or x and z`, so that the equations in y and z can be
// looked up, and their other conditions tested sooner. Each alternative needs its own plan, so
// `multiply_out` only splits an `or` where that should save work. `long_form` splits all that
// could, and `short_form` one of them.
import ./conditions { Alternative, any_holds }
import ./estimate { Estimate, Estimator }
import ./meaning { Facts }
import ./model { Define, Formula }
import ./plan { work_to_arrange }
import ./work { Meter }

// A split has to leave less than this share of the work, and so do all of them together.
const share_after_one_split = 0.9
const share_after_all_splits = 0.5

// A rule multiplied out, and about how much work it takes.
pub data Split { alternatives: List<Alternative>, estimate: Estimate }

data Branch { conditions: Alternative, estimate: Estimate }

fn Branch.new(take conditions: Alternative, edit estimator: Estimator) -> Branch {
  claim if succeeds { identical(result.conditions, old conditions) }

  Branch { estimate: estimator.estimate(conditions), conditions }
}

spec fn any_is_met(branches: [Branch], facts: Facts, variables: [Int]) -> Bool {
  any branch in branches { facts.are_true(branch.conditions, variables) }
}

fn total(branches: [Branch]) -> F64 { branches.sum(branch => branch.estimate.total()) }

// Whether this is an `or` that the search has to check. One of a single variable is no such cost,
// since it's worked out once for each value.
fn is_choice(condition: Formula) -> Bool {
  condition is :any(_) | :negation(:all(_)) and condition.slots().size > 1
}

// The `or` at `whole[at]`, taken apart. Each of its `options` makes an alternative with the rest of
// `whole`. Those are made one at a time, since a split is often given up before its last.
type Choice { whole: [Formula], at: Size, options: List<Formula>, defines: [Define] }
  claim @at < @whole.size

spec fn Choice.is_met_by(self, option: Formula, facts: Facts, variables: [Int]) -> Bool {
  facts.are_true(@whole[..@at] + @whole[@at + 1..], variables) and facts.is_true(option, variables)
}

fn Choice.new(whole: [Formula], at: Size, defines: [Define]) -> Choice {
  require at < whole.size
  claim identical(result.defines, defines)
  claim every facts: Facts, variables: List<Int> {
    if facts.has_defines(defines) {
      facts.are_true(whole, variables)
        == any option in result.options { result.is_met_by(option, facts, variables) }
    }
  }

  Choice { whole, at, options: conditions.alternatives(whole[at], defines), defines }
}

// The conditions that all of the options share come first, and then this one's own.
fn Choice.alternative(self, option: Formula) -> Alternative {
  claim every facts: Facts, variables: List<Int> {
    if facts.has_defines(@defines) {
      facts.are_true(result, variables) == @is_met_by(option, facts, variables)
    }
  }

  own = conditions.conjuncts(option, @defines, shares: @options.size)
  @whole[..@at] + @whole[@at + 1..] + own
}

// Returns none if there's nothing to multiply out, or that would give over `max_alternatives`.
pub fn long_form(
  written: [Alternative],
  max_alternatives: Int,
  defines: [Define],
  edit meter: Meter,
) -> List<Alternative>? {
  claim every facts: Facts, variables: List<Int> {
    if succeeds and result is some(long) and facts.has_defines(defines) {
      any_holds(long, facts, variables) == any_holds(written, facts, variables)
    }
  }

  var done = List<Alternative>(), waiting = written.reversed()
  while waiting.pop() is some(whole) {
    invariant every facts: Facts, variables: List<Int> {
      if facts.has_defines(defines) {
        (any_holds(done, facts, variables) or any_holds(waiting, facts, variables))
          == any_holds(written, facts, variables)
      }
    }

    if whole.find_where(could_gain) is some(at) {
      max_parts = max_alternatives - done.size - waiting.size
      parts = try multiplied(whole, at, max_parts, defines, edit meter)
      waiting.append(parts.reversed())
    } else {
      done.push(whole)
    }
  }

  if done.size > written.size { done } else { none }
}

// Multiplies out just one `or` of each alternative, which is the `nth` that could gain. Returns
// none if no alternative has that many, or there would be over `max_alternatives`.
pub fn short_form(
  written: [Alternative],
  nth: Size,
  max_alternatives: Int,
  defines: [Define],
  edit meter: Meter,
) -> List<Alternative>? {
  claim every facts: Facts, variables: List<Int> {
    if succeeds and result is some(short) and facts.has_defines(defines) {
      any_holds(short, facts, variables) == any_holds(written, facts, variables)
    }
  }

  var done = List<Alternative>()
  for index, whole in written {
    invariant every facts: Facts, variables: List<Int> {
      if facts.has_defines(defines) {
        any_holds(done, facts, variables) == any_holds(written[..index], facts, variables)
      }
    }

    if choices(whole, 0).filter(at => could_gain(whole[at])).get(nth) is some(at) {
      max_parts = max_alternatives - done.size - (written.size - index - 1)
      done.append(try multiplied(whole, at, max_parts, defines, edit meter))
    } else {
      done.push(whole)
    }
  }

  if done.size > written.size { done } else { none }
}

// Returns an alternative for each of those of `whole[at]`, or none if it has over `max_parts`.
fn multiplied(
  whole: [Formula],
  at: Size,
  max_parts: Int,
  defines: [Define],
  edit meter: Meter,
) -> List<Alternative>? {
  claim every facts: Facts, variables: List<Int> {
    if succeeds and result is some(parts) and facts.has_defines(defines) {
      any_holds(parts, facts, variables) == facts.are_true(whole, variables)
    }
  }

  choice = Choice(whole, at, defines)
  if choice.options.size > max_parts { return none }
  shared = work_to_arrange(whole[..at]) + work_to_arrange(whole[at + 1..])
  meter.spend(work_to_arrange(choice.options) + shared * choice.options.size)
  choice.options.map(option => choice.alternative(option))
}

// Splitting a choice can only help if some part of it can be looked up, or needs fewer variables.
pub fn could_gain(condition: Formula) -> Bool {
  is_choice(condition)
    and (may_have_equation(condition, wanted: true)
      or fewest_variables(condition) < condition.slots().size)
}

fn fewest_variables(formula: Formula) -> Int {
  match formula {
    :negation(inner) => fewest_variables(inner)
    :all(operands) | :any(operands) => operands.map(fewest_variables).min() else 0
    else => formula.slots().size
  }
}

// Returns at most `max_alternatives`, or none if `written` is about as quick as it is.
pub fn multiply_out(
  written: [Alternative],
  max_alternatives: Int,
  defines: [Define],
  edit estimator: Estimator,
) -> Split? {
  claim every facts: Facts, variables: List<Int> {
    if succeeds and result is some(split) and facts.has_defines(defines) {
      any_holds(split.alternatives, facts, variables) == any_holds(written, facts, variables)
    }
  }

  var done = List<Branch>(), waiting = written.map(each => Branch(each, edit estimator))
  limit = total(waiting) * share_after_all_splits
  while waiting.pop() is some(branch) {
    invariant every facts: Facts, variables: List<Int> {
      if facts.has_defines(defines) {
        (any_is_met(done, facts, variables) or any_is_met(waiting, facts, variables))
          == any_holds(written, facts, variables)
      }
    }

    max_parts = max_alternatives - done.size - waiting.size
    parts = best_split(branch, 0, max_parts, defines, edit estimator)
    if parts.size == 1 { done.append(parts) } else { waiting.append(parts) }
  }

  if total(done) >= limit { return none }
  estimate = Estimate {
    planning: done.sum(branch => branch.estimate.planning),
    search: done.sum(branch => branch.estimate.search),
  }

  // This restores the written order, which decides how soon a breach prunes the later plans.
  done.reverse()
  Split { alternatives: done.map(branch => branch.conditions), estimate }
}

// Splits the branch at the best of its choices from `first` on, or returns it whole.
fn best_split(
  branch: Branch,
  first: Size,
  max_parts: Int,
  defines: [Define],
  edit estimator: Estimator,
) -> List<Branch> {
  claim every facts: Facts, variables: List<Int> {
    if succeeds and facts.has_defines(defines) {
      any_is_met(result, facts, variables) == facts.are_true(branch.conditions, variables)
    }
  }

  var best: List<Branch> = [branch]
  if branch.estimate.search <= F64(branch.estimate.planning) { return best }
  began = estimator.spent()
  for at in choices(branch.conditions, first) {
    // Looking any further would cost more than it could save.
    if F64(estimator.spent() - began) > total(best) { break }
    limit = total(best) * share_after_one_split
    best = split_at(branch.conditions, at, max_parts, limit, defines, edit estimator) else continue
  }

  best
}

// The places of the choices from `first` on. Those with an equation are likeliest to help, so they
// come first.
fn choices(whole: [Formula], first: Size) -> List<Size> {
  List
    .filled_by(whole.size, at => Size(at))
    .filter(at => at >= first and is_choice(whole[at]))
    .sorted_by(at => not may_have_equation(whole[at], wanted: true))
}

fn may_have_equation(formula: Formula, wanted: Bool) -> Bool {
  match formula {
    :constant(_) | :runs(_, _) | :earlier(_, _) | :same(_, _) => false
    :compare(_, comparison, _) => comparison == if wanted { :equal } else { :unequal }
    :clash(_, _) => wanted
    :call(_, _) => true
    :negation(inner) => may_have_equation(inner, not wanted)
    :all(operands) | :any(operands) => operands.any(operand => may_have_equation(operand, wanted))
  }
}

// Returns a branch for each alternative of the choice `whole[at]`, unless there would be more than
// `max_parts`, or their work would reach `limit`.
fn split_at(
  whole: [Formula],
  at: Size,
  max_parts: Int,
  limit: F64,
  defines: [Define],
  edit estimator: Estimator,
) -> List<Branch>? {
  claim every facts: Facts, variables: List<Int> {
    if succeeds and result is some(parts) and facts.has_defines(defines) {
      any_is_met(parts, facts, variables) == facts.are_true(whole, variables)
    }
  }

  choice = Choice(whole, at, defines)
  estimator.spend(work_to_arrange(choice.options))
  if choice.options.size > max_parts { return none }
  var parts = List<Branch>()
  for index, option in choice.options {
    invariant every facts: Facts, variables: List<Int> {
      if facts.has_defines(defines) {
        any_is_met(parts, facts, variables)
          == any done in choice.options[..index] { choice.is_met_by(done, facts, variables) }
      }
    }

    branch = Branch(choice.alternative(option), edit estimator)

    // The option's equations may be inside a further `or`, so it's judged once that is split too.
    parts_left = max_parts - parts.size - (choice.options.size - index - 1)
    parts.append(best_split(branch, whole.size - 1, parts_left, defines, edit estimator))
    if total(parts) >= limit { return none }
  }

  parts
}
