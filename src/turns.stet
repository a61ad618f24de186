// Searches a rule as it is written or multiplied out, whichever ends first.
//
// No estimate can foresee an early breach, which makes any plan quick. So the rule as written goes
// first, and what is spent on another form of it, in time and in memory, is never more than a few
// times what it has had. Each turn starts afresh, with more work allowed than the last.
part of search

// A search of up to about this much work isn't worth improving on.
const least_allowance = 10_000

const growth_per_turn = 4

// Besides its planning, the multiplied-out rule gets as much work as the written one has had, or
// four times as much if that should be enough for it to end.
fn allowance_for_split(split: Estimate, as_written: Int) -> Int {
  longer = 4 * as_written
  split.planning + if split.search <= F64(longer) { longer } else { as_written }
}

fn Job.decide(self, written: [Alternative], defines: [Define]) -> List<Breach> {
  spec facts = @machine.facts
  proved require facts.has_defines(defines), stand_for(written, @rule.formula, facts)
  claim if succeeds { is_list(result, @most, @rule, facts) }

  var evaluator = @machine.limited_to(work.unlimited)
  plans = @plan(written, edit evaluator)
  if written.any(each => each.any(splitting.is_choice)) {
    var allowance = max(evaluator.meter.spent, least_allowance)
    loop {
      { return @search(plans, @machine.limited_to(allowance)) } catch _ {}
      {
        var estimator = Estimator(@rule, @bindings, @ranks, @machine.limited_to(allowance))
        split = splitting.multiply_out(written, max_plans(@ranks.size), defines, edit estimator)
          else break
        return @take_turns(plans, split, allowance)
      } catch _ {
        allowance *= growth_per_turn
      }
    }
  }

  @search(plans, evaluator)
}

// `plans` are those of the rule as written, for which `tried` was too little work.
fn Job.take_turns(self, plans: [Plan], split: Split, tried: Int) -> List<Breach> {
  proved require @has_plans(plans), stand_for(split.alternatives, @rule.formula, @machine.facts)
  claim is_list(result, @most, @rule, @machine.facts)

  var allowance = tried
  loop {
    // Planning is what takes memory, so the rule as written has to use half as much work first.
    if allowance < split.estimate.planning / 2 {
      allowance = split.estimate.planning / 2
    } else {
      {
        var evaluator = @machine.limited_to(allowance_for_split(split.estimate, allowance))
        split_plans = @plan(split.alternatives, edit evaluator)
        return @search(split_plans, evaluator)
      } catch _ {
        allowance *= growth_per_turn
      }
    }

    { return @search(plans, @machine.limited_to(allowance)) } catch _ {}
  }
}
