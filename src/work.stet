// Measures work, so that a slow way to test a rule can be given up for another. The unit is one of
// the machine's instructions, and the other costs are rough timings in that unit.

pub const to_start_routine = 2
pub const to_look_up = 8
pub const to_file_lesson = 20
pub const to_foresee = 12
pub const to_make_trial = 20

// For each formula and operand that a condition is made of.
pub const to_plan_node = 50

// This would take centuries.
pub const unlimited = Int.max_value()

pub data OverLimit {}

pub type Meter { pub readonly limit: Int, pub readonly spent: Int = 0 }

pub fn Meter.new(limit: Int) -> Meter { Meter { limit } }

pub inline fn Meter.spend(edit self, amount: Int) {
  @spent += amount
  if @spent > @limit { fail OverLimit {} }
}
