// Far more than can move in one step of the model.
const max_count = 1_000_000_000

pub type Count = Int where 0 <= it <= max_count

// Counts a stream in whole liters or joules. What's rounded off is carried to the next reading, so
// a trickle adds up, and the count is never more than a half out.
pub type Meter { carried: F64 = 0.0 }

pub fn Meter.new() -> Meter { Meter {} }

pub fn Meter.count(edit self, amount: F64) -> Count {
  claim if not amount > 0.0 { result == 0 }

  if not amount > 0.0 { return 0 }
  due = @carried + amount
  whole =
    due.round_half_ceiling().to_int(0, max_count) else panic("checked inputs bound every flow")
  @carried = due - F64(whole)
  whole
}
