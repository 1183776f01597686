// The clients have no clock. Each gets a timeout at a fixed interval, and measures time in those.

pub const timeout_interval = 25ms

// How many timeouts it takes for at least this long to pass.
pub fn timeouts_in(span: Duration) -> Size {
  require span >= 0s

  span.micros().ceil_div(timeout_interval.micros())
}

test timeouts_in {
  1us  => 1
  75ms => 3
  76ms => 4
  1s   => 40
}
