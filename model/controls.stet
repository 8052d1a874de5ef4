// The valve positions and the pump command.
pub data Controls {
  // The tap that refills the pool.
  tap_open: Bool = false,
}
