// Pauses among late reports, where no drift is better than a false one.

import ratematch { Matcher, Settings }

// A producer that pauses once in every `gap`, and whose lateness is a Lehmer sequence from `x`.
data Case {
  target: Size,
  block: Duration,
  lateness: Duration,
  x: Int,
  pause: Duration,
  gap: Duration,
  ppm: Int = 0,
}

fn Case.report_times(self) -> List<Duration> {
  var times = List<Duration>(), x = @x
  for n in 0..=20m.ms() / @block.ms() {
    x = x * 48_271 % 2_147_483_647
    due = (n * @block).micros()
    by_clock = due.mul_div(1_000_000, 1_000_000 + @ppm, :half_even) else panic("it's small")
    at = by_clock * 1us + due / @gap.micros() * @pause + x % @lateness.micros() * 1us
    times.push(max(at, times.last() else at))
  }

  times
}

data Outcome { first_estimate: Duration? = none, worst_error: F64 = 0.0 }

// The consumer converts 480 items every 10 ms, from 5 ms.
fn Case.run(self) -> Outcome {
  var matcher = Matcher(Settings { rate: 48_000.0, target: @target, capacity: 2 * @target })
  var outcome = Outcome {}, next_read = 5ms
  for at in @report_times() {
    while next_read < at {
      _ = matcher.convert(next_read, 480, lookahead: 1)
      outcome.note(next_read, matcher, @ppm)
      next_read += 10ms
    }

    _ = matcher.write(at, 48 * @block.ms())
    outcome.note(at, matcher, @ppm)
  }

  outcome
}

fn Outcome.note(edit self, at: Duration, matcher: Matcher, true_ppm: Int) {
  ppm = matcher.drift_ppm() else return
  @first_estimate = @first_estimate else at
  @worst_error = max(@worst_error, (ppm - F64(true_ppm)).abs())
}

const large_blocks = Case {
  target: 96_000,
  block: 450ms,
  lateness: 8ms,
  x: 6,
  pause: 10ms,
  gap: 10s,
}

expect large_blocks.report_times()[..3] == [1626us, 452_764us, 906_375us]

test "pauses among large, late blocks aren't drift" {
  expect large_blocks.run().worst_error < 400.0
}

test "the shortest pauses, two seconds apart, aren't drift among blocks as late as the jitter" {
  expect Case { ..large_blocks, lateness: 2ms, pause: 4ms, gap: 2100ms }.run().worst_error < 400.0
}

test "the drift is found between pauses when small blocks are late" {
  outcome = Case { ..large_blocks, target: 4800, block: 20ms, x: 1, ppm: 100 }.run()
  expect outcome.first_estimate is some(at) and at <= 60s
  expect outcome.worst_error < 50.0
}

test "the drift is found between pauses when large blocks are only a little late" {
  outcome = Case { ..large_blocks, lateness: 1ms, x: 1, ppm: 100 }.run()
  expect outcome.first_estimate is some(at) and at <= 10m
  expect outcome.worst_error < 50.0
}

// This is outside README.md's limit, so it's a sample, and other seeds may do worse.
test "these short pauses aren't drift, though reports are five times as late as they are long" {
  case = Case { target: 4800, block: 10ms, lateness: 20ms, x: 45, pause: 4ms, gap: 3100ms }
  expect case.run().worst_error < 400.0
}
