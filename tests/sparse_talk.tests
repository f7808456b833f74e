// The drift of a producer that doesn't send its silences, and may pause during them.

import ./receiver { Receiver, on_clock }

// It sends the first `talk` blocks of each `cycle`, and pauses before each. Returns the time of the
// first estimate. They all have to be right.
fn first_estimate(talk: Int, cycle: Int, pause: Duration) -> Duration? {
  var call = Receiver {}, first: Duration? = none
  for n in 0..30_000 {
    if n % cycle >= talk { continue }
    at = on_clock(n * 20ms, 100.0) + n / cycle * pause
    _ = call.receive(at, 960 * n)
    ppm = call.matcher.drift_ppm() else continue
    expect ppm.is_near(100.0, 5.0)
    first = first else at
  }

  first
}

test "pauses in the silences of someone who seldom talks aren't drift" {
  (cycle, pause) = each((1500, 20ms), (500, 5ms))
  _ = first_estimate(talk: 50, cycle, pause)
}

test "ordinary talk gets an estimate, with or without pauses in its silences" {
  expect first_estimate(talk: 250, cycle: 500, pause: each(0ms, 20ms)) is some(at) and at < 20s
}
