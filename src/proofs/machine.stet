part of machine

spec data State { variables: List<Int>, truth: Bool, saved: List<Bool> }

// How running `code` ends, if each call gives what its define means.
spec fn run(code: [Instruction], facts: Facts, state: State) -> State {
  decreases code.size

  instruction = code.last() else return state
  rest = code[..code.size - 1]
  if instruction is :jump_if(decisive, target) and state.truth == decisive and target <= rest.size {
    return run(rest[..target], facts, state)
  }

  run(rest, facts, after(instruction, facts, state))
}

spec fn after(instruction: Instruction, facts: Facts, state: State) -> State {
  State { variables, truth, saved } = state
  match instruction {
    :set(constant) => State { variables, truth: constant, saved }
    :compare(left, comparison, right) => State {
      variables,
      truth: meaning.compares(
        facts.term(left, variables),
        comparison,
        facts.term(right, variables),
      ),
      saved,
    }
    :runs(lesson, week) => State {
      variables,
      truth: facts.is_true(:runs(lesson, week), variables),
      saved,
    }
    :clash(first, second) => State {
      variables,
      truth: facts.is_true(:clash(first, second), variables),
      saved,
    }
    :call(define, arguments) => State {
      variables,
      truth: facts.is_true(:call(define, arguments), variables),
      saved,
    }
    :negate => State { variables, truth: not truth, saved }
    :save => State { variables, truth, saved: saved + [truth] }
    :compare_with_saved => if saved.size == 0 {
      state
    } else {
      State { variables, truth: truth == saved[saved.size - 1], saved: saved[..saved.size - 1] }
    }
    :jump_if(_, _) => state
  }
}

// Running `code` is like running `then`, starting from the formula's value.
spec fn evaluates(code: [Instruction], formula: Formula, then: [Instruction]) -> Bool {
  every facts: Facts, state: State {
    run(code, facts, state)
      == run(then, facts, State { ..state, truth: facts.is_true(formula, state.variables) })
  }
}

spec fn evaluates_until(
  code: [Instruction],
  decisive: Bool,
  operands: [Formula],
  then: [Instruction],
) -> Bool {
  every facts: Facts, state: State {
    is_decided = any operand in operands { facts.is_true(operand, state.variables) == decisive }
    run(code, facts, state) == run(then, facts, State { ..state, truth: is_decided == decisive })
  }
}
