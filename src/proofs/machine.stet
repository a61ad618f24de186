part of machine

spec data State { variables: List<Int>, truth: Bool, saved: List<Bool> }

// How running `code` ends, if each call gives what its define means.
spec fn run(code: [Instruction], facts: Facts, state: State) -> State {
  decreases code.size

  instruction = code.last() else return state
  rest = code[..code.size - 1]
  if instruction is :jump_if(decisive, target) and state.truth == decisive and target <= rest.size {
    return run(rest[..target], facts, state)
  }

  run(rest, facts, after(instruction, facts, state))
}

spec fn after(instruction: Instruction, facts: Facts, state: State) -> State {
  State { variables, truth, saved } = state
  match instruction {
    :set(constant) => State { variables, truth: constant, saved }
    :compare(left, comparison, right) => State {
      variables,
      truth: meaning.compares(
        facts.term(left, variables),
        comparison,
        facts.term(right, variables),
      ),
      saved,
    }
    :runs(lesson, week) => State {
      variables,
      truth: facts.is_true(:runs(lesson, week), variables),
      saved,
    }
    :clash(first, second) => State {
      variables,
      truth: facts.is_true(:clash(first, second), variables),
      saved,
    }
    :earlier(first, second) => State {
      variables,
      truth: facts.is_true(:earlier(first, second), variables),
      saved,
    }
    :call(define, arguments) => State {
      variables,
      truth: facts.is_true(:call(define, arguments), variables),
      saved,
    }
    :negate => State { variables, truth: not truth, saved }
    :save => State { variables, truth, saved: saved + [truth] }
    :compare_with_saved => if saved.size == 0 {
      state
    } else {
      State { variables, truth: truth == saved[saved.size - 1], saved: saved[..saved.size - 1] }
    }
    :jump_if(_, _) => state
  }
}

// Running `code` is like running `then`, starting from the formula's value.
spec fn evaluates(code: [Instruction], formula: Formula, then: [Instruction]) -> Bool {
  every facts: Facts, state: State {
    run(code, facts, state)
      == run(then, facts, State { ..state, truth: facts.is_true(formula, state.variables) })
  }
}

spec fn evaluates_until(
  code: [Instruction],
  decisive: Bool,
  operands: [Formula],
  then: [Instruction],
) -> Bool {
  every facts: Facts, state: State {
    is_decided = any operand in operands { facts.is_true(operand, state.variables) == decisive }
    run(code, facts, state) == run(then, facts, State { ..state, truth: is_decided == decisive })
  }
}

// Whether the frame and the calls that wait for it go on to give `wanted`, leaving
// `first_variables`. Each of those calls gets the answer that its define means.
spec fn leads_to(
  wanted: Bool,
  first_variables: [Value],
  facts: Facts,
  frame: Frame,
  calls: [Call],
  variables: [Value],
  truth: Bool,
  saved: [Bool],
) -> Bool {
  decreases calls.size

  if frame.base > variables.size { return false }
  end = run(frame.code, facts, State { variables: numbers(variables[frame.base..]), truth, saved })
  call = calls.last()
    else return frame.base == 0 and variables == first_variables and end.truth == wanted
  answers.is_right(facts, call.define, variables[frame.base..], end.truth)
    and leads_to(
      wanted,
      first_variables,
      facts,
      call.caller,
      calls[..calls.size - 1],
      variables[..frame.base],
      end.truth,
      end.saved,
    )
}
