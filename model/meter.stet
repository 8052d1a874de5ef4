// Far more than can move in one step of the model.
const max_amount = 1_000_000_000
const max_count = max_amount + 1

pub type Count = Int where 0 <= it <= max_count

// The most that floating point can lose from one reading.
const slack = 1e-5

// Counts a stream in whole liters or joules. What's rounded off is carried to the next reading, so
// a trickle adds up, and the count is never more than a half out.
pub type Meter { carried: F64 = 0.0 }
  claim @carried.abs() <= 0.5 + slack

pub fn Meter.new() -> Meter { Meter {} }

// Whether `amount` has all gone into `counted` or been carried, since the meter was as `before`.
pub spec fn Meter.accounts_for(self, before: Meter, counted: Int, amount: F64) -> Bool {
  opaque

  if not amount > 0.0 { return counted == 0 and identical(self, before) }
  0 <= counted <= max_count and (F64(counted) + @carried - before.carried - amount).abs() <= slack
}

pub fn Meter.count(edit self, amount: F64) -> Count {
  claim never panics except [moved_too_much]
  claim if not amount > 0.0 { result == 0 }
  claim if amount > 0.0 { F64(result) <= amount + 2.0 }
  claim @accounts_for(old self, result, amount)

  if not amount > 0.0 { return 0 }
  if amount > F64(max_amount) { moved_too_much(amount) }
  due = @carried + amount

  // As far as the proof knows, rounding may have left a hair over a half to pay back.
  whole = max((due + 0.5).floor(), 0.0).to_int(0, max_count) else panic("the amount is bounded")
  @carried = due - F64(whole)
  whole
}

// It has a function of its own so that a claim can allow this panic and no other.
pub fn moved_too_much(amount: F64) -> never {
  proved require amount > 1e9

  panic("checked inputs bound every flow")
}
