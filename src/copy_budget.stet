// Limits how much of its defines is copied into a rule, since copying them all could take
// exponential space. A call that doesn't fit is evaluated as a call, so this never changes an
// answer.
import ./model { Formula, Term }

// The copies may be this many times the size of the formula and of the defines that it reaches. So
// each define brings its own budget, and a long one doesn't crowd out the others.
const max_growth = 32

// However long the model is, this bounds the memory that one rule's copies take.
const max_copied_size = 1_000_000

// `sizes` has the size of each define that has been reached.
pub type CopyBudget { limit: Int, written: Int, copied: Int = 0, sizes: Map<Size, Int> = Map() }

pub fn CopyBudget.new(formula: Formula, shares: Size) -> CopyBudget {
  CopyBudget { limit: max_copied_size / shares, written: formula.size() }
}

// Pays for one copy of a define, and returns whether enough was left.
pub fn CopyBudget.reserve(edit self, define: Size, body: Formula, arguments: [Term]) -> Bool {
  if not @sizes.has(define) {
    @sizes[define] = body.size()
    @written += @sizes[define]
  }

  // Any operand may be a parameter, and turn into the longest of the arguments.
  size = @sizes[define] * (arguments.map(term => term.size).max() else 1)
  if @copied + size > min(max_growth * @written, @limit) { return false }
  @copied += size
  true
}

test "a define brings a budget for some copies, however much others have taken" {
  (short, long) = (Formula.constant(true), Formula.all(List.filled(999, Formula.constant(true))))
  var budget = CopyBudget(short, shares: 1)
  for _ in 0..max_growth { expect budget.reserve(0, long, []) }
  expect not budget.reserve(0, long, [])
  expect budget.reserve(1, long, [])
}

test "formulas that share a rule's budget get a part each" {
  var budget = CopyBudget(:constant(true), shares: max_copied_size / 2)
  expect List.filled_by(3, _ => budget.reserve(0, :constant(true), [])) == [true, true, false]
}
