// A model and a timetable, made ready once for all of the model's rules to be tested.
import ./lesson { Lesson }
import ./machine { Machine, Routine }
import ./meaning { Facts }
import ./model { Model, Rule, defines_hide_ranks, has_no_cycle, signatures_of }
import ./witness { Rank }

// `lessons` is in lesson order, and `routines` has the routine of each of the model's defines.
pub type Context {
  pub readonly model: read Model,
  pub readonly lessons: [Lesson],
  routines: List<Routine>,
}
  claim machine.can_run(@routines, @model.defines) and defines_hide_ranks(@model.defines)

pub spec fn Context.facts(self) -> Facts { meaning.facts_of(@model, @lessons) }

// Whether the rule uses its lessons as a checked one does. It needn't be one of the model's own.
pub spec fn Context.can_test(self, rule: Rule) -> Bool {
  rule.hides_ranks(signatures_of(@model.defines))
}

pub fn Context.new(model: Model, lessons: [Lesson]) -> Context {
  proved require has_no_cycle(model.defines), defines_hide_ranks(model.defines)
  claim identical(result.model, model) and identical(result.lessons, lessons)

  routines = model.defines.map(define => machine.compile(define.formula))
  Context { model, lessons, routines }
}

pub fn Context.machine_for(self, rule: Rule) -> Machine {
  Machine(@model, @lessons, @routines, rule.slot_count())
}

pub fn Context.all_ranks(self) -> List<Rank> { List.filled_by(@lessons.size, rank => Rank(rank)) }
