// Compares a call with the same one when every block is sent. The extra delay is how many fewer
// items have left the buffer, after a read.

import ./call { Call, Receiver }

// How the two stood after one read.
data Reading {
  at: Duration,
  extra_delay: F64,
  // How many more slips are owed than with every block.
  extra_owed: F64,
  // The items that the error in the drift comes to, so far.
  explained: F64,
  // How far the ratio is from the true drift, in ppm.
  ratio_error: F64,
}

pub type Comparison { readings: List<Reading> = [] }

// No item may be lost on the way.
pub fn compare(call: Call) -> Comparison { Pair(call).finish() }

pub fn Comparison.since(self, time: Duration) -> Comparison {
  Comparison { readings: @readings.filter(reading => reading.at >= time) }
}

// As if both matchers had made the slips that they owe.
pub fn Comparison.once_paid(self) -> Comparison {
  Comparison {
    readings: @readings.map(reading => {
      Reading { ..reading, extra_delay: reading.extra_delay - reading.extra_owed, extra_owed: 0.0 }
    }),
  }
}

// The furthest that the extra delay was from 0.
pub fn Comparison.shift(self) -> F64 { @largest(reading => reading.extra_delay.abs()) }

// The most of that which the error in the drift didn't explain.
pub fn Comparison.unexplained_shift(self) -> F64 {
  @largest(reading => reading.extra_delay.abs() - reading.explained)
}

pub fn Comparison.ratio_error(self) -> F64 { @largest(reading => reading.ratio_error) }

fn Comparison.largest(self, measure: fn(Reading) -> F64) -> F64 {
  expect not @readings.is_empty()
  var most = 0.0
  for reading in @readings { most = max(most, measure(reading)) }
  most
}

// Runs the two calls side by side, for a test that has to step in on the way.
pub data Pair {
  quiet: Receiver,
  whole: Receiver,
  expected_ppm: F64,
  explained: F64 = 0.0,
  comparison: Comparison = Comparison {},
}

pub fn Pair.new(call: Call) -> Pair {
  Pair {
    quiet: Receiver(call),
    whole: Receiver(call.with_every_block()),
    expected_ppm: call.expected_ppm else 0.0,
  }
}

pub fn Pair.expect_drift(edit self, ppm: F64) {
  @quiet.matcher.expect_drift(ppm)
  @whole.matcher.expect_drift(ppm)
  @expected_ppm = ppm
}

pub fn Pair.read_until(edit self, time: Duration) {
  while @quiet.now() < time { @read() }
}

// Goes on to the end of the call. No item may have been lost.
pub fn Pair.finish(take self) -> Comparison {
  @read_until(@quiet.call.length)
  @quiet.expect_nothing_lost()
  @comparison
}

fn Pair.read(edit self) {
  @quiet.write_until_read()
  @whole.write_until_read()
  (at, drift_ppm) = (@quiet.next_read, @quiet.call.drift_ppm())
  is_missed = @quiet.call.consumer.missed.has(@quiet.tick)
  error_ppm = ((@quiet.matcher.drift_ppm() else @expected_ppm) - drift_ppm).abs()

  // The other matcher knows better during a silence, and once it has an estimate.
  is_guessing = not @quiet.is_next_block_sent() or @whole.matcher.drift_ppm() is not none
  @quiet.read()
  @whole.read()
  if is_missed { return }
  if is_guessing { @explained += error_ppm / 1e6 * 480.0 }
  @comparison.readings.push(Reading {
    at,
    extra_delay: F64(@whole.items_gone() - @quiet.items_gone()),
    extra_owed: @quiet.matcher.slips_owed() - @whole.matcher.slips_owed(),
    explained: @explained,
    ratio_error: ((F64(@quiet.matcher.ratio) - 1.0) * 1e6 - drift_ppm).abs(),
  })
}
