// Lessons look alike to a rule if they agree in all that it reads. If a proof set of a `never` has
// one of them and lacks an earlier one, swapping the two gives an earlier proof set. So a rule with
// N variables needs only the first N of each sort.
import graph
import ./lesson { Weeks }
import ./machine { Machine }
import ./model { Define, Formula, Operand, Rule }
import ./syntax { Field }
import ./witness { Rank }

// What a rule may read of a lesson.
type Aspects { fields: Set<Field> = Set(), has_weeks: Bool = false }

// Returns the lessons that the witness of a `never` can be made of, in ascending order.
pub fn first_of_each(rule: Rule, defines: [Define], machine: Machine) -> List<Rank> {
  claim witness.is_ascending(result)

  var aspects = Aspects {}
  aspects.add(rule.formula)
  for define in graph.reachable(rule.formula.callees(), at => defines[at].formula.callees()) {
    aspects.add(defines[define].formula)
  }

  fields = aspects.fields.keys()
  var ranks = List<Rank>(), counts = Map<(List<Int>, Weeks?), Int>()
  for rank, lesson in machine.lessons {
    weeks: Weeks? = if aspects.has_weeks { lesson.weeks } else { none }
    edit count = counts.get_or_insert((fields.map(field => machine.field(rank, field)), weeks), 0)
    count += 1
    if count <= rule.lesson_variables { ranks.push(rank) }
  }

  ranks
}

fn Aspects.add(edit self, formula: Formula) {
  for operand in formula.operands() { @add_operand(operand) }
  formula.walk(part => {
    if part is :clash(_, _) { @fields.extend([:day, :period]) }
    if part is :clash(_, _) | :runs(_, _) { @has_weeks = true }
  })
}

fn Aspects.add_operand(edit self, operand: Operand) {
  :field(owner, field) = operand else return
  if field.needs is :lesson { @fields.add(field) } else { @add_operand(owner) }
}
