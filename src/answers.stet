// Remembers what calls of defines gave. Without it, defines that each call the next one twice
// would take 2^200 steps.
import ./exact { Value, numbers }
import ./meaning { Facts }

// The bar for keeping an answer rises by one call each time that this many more are kept.
const answers_per_step = 100_000

pub type Answers { known: Map<(Size, List<Value>), Bool> = Map() }

pub spec fn is_right(facts: Facts, define: Size, arguments: [Value], answer: Bool) -> Bool {
  facts.defines.get(define) is some(called)
    and answer == facts.is_true(called.formula, numbers(arguments))
}

pub spec fn Answers.are_right(self, facts: Facts) -> Bool {
  every call, answer in @known { is_right(facts, call.0, call.1, answer) }
}

pub fn Answers.new() -> Answers {
  claim every facts: Facts { result.are_right(facts) }

  Answers {}
}

pub fn Answers.get(self, define: Size, arguments: [Value]) -> Bool? {
  claim every facts: Facts {
    if @are_right(facts) and result is some(answer) { is_right(facts, define, arguments, answer) }
  }

  if @known.is_empty() { none } else { @known.get((define, copy arguments)) }
}

// Keeps the answer if it was costly enough, where `cost` counts the calls that it took, itself
// included. The rising bar slows the growth of memory. Dropping answers to stay under a fixed size
// would have them worked out over and over.
pub fn Answers.offer(edit self, define: Size, arguments: [Value], answer: Bool, cost: Int) {
  claim every facts: Facts {
    if (old self).are_right(facts) and is_right(facts, define, arguments, answer) {
      @are_right(facts)
    }
  }

  if cost > 1 + @known.size / answers_per_step { @known[(define, copy arguments)] = answer }
}

test "only costly answers are kept, and the bar rises as they pile up" {
  var answers = Answers()
  answers.offer(0, [], true, cost: 1)
  expect answers.get(0, []) is none

  for n in 0..=answers_per_step { answers.offer(0, [:small(n)], n == 0, cost: 2) }
  expect answers.get(0, [:small(0)]) == true and answers.get(0, [:small(1)]) == false
  expect answers.get(0, [:small(answers_per_step)]) is none
  expect answers.get(1, [:small(0)]) is none
}
