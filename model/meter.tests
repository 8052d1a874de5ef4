test "the count stays within half a liter of what has flowed" (milliliters: List<u16>) {
  var meter = Meter.new(), counted = 0, flowed = 0
  for amount in milliliters {
    counted += meter.count(F64(amount) / 1000.0)
    flowed += amount
    expect (counted * 1000 - flowed).abs() <= 500
  }
}

test "a trickle adds up" {
  var meter = Meter.new(), counted = 0
  for _ in 0..3000 { counted += meter.count(0.001) }
  expect counted == 3
}

test "a half that was rounded up is paid back, however little comes next" {
  var meter = Meter.new()
  expect meter.count(0.5) == 1
  expect meter.count(1e-300) == 0
}
