// Far more than can move in one step of the model.
const max_liters = 1_000_000_000

pub type Liters = Int where 0 <= it <= max_liters

// Turns a stream of fractions of a liter into whole liters. What's rounded off is carried to the
// next reading, so a trickle adds up, and the count is never more than half a liter out.
pub type Meter { carried: F64 = 0.0 }

pub fn Meter.new() -> Meter { Meter {} }

pub fn Meter.count(edit self, liters: F64) -> Liters {
  claim if not liters > 0.0 { result == 0 }

  if not liters > 0.0 { return 0 }
  due = @carried + liters
  whole =
    due.round_half_ceiling().to_int(0, max_liters) else panic("checked inputs bound every flow")
  @carried = due - F64(whole)
  whole
}
