// Adds to a running total of liters, seconds or joules.
pub fn add(edit total: Size, amount: Size) {
  claim total == old total + amount

  total = Size.of(total + amount) else panic("the largest pool needs millennia to fill a total")
}
