// Short pauses, when the target or the response time is long.

import ratematch { Settings }
import ./rig { Rig, Side, Stream, audio }

const one_second = Settings { rate: 48_000.0, target: 48_000, capacity: 96_000 }
const two_seconds = Settings { rate: 48_000.0, target: 96_000, capacity: 192_000 }

// Both streams have 10 ms blocks, and the consumer starts 5 ms after the producer.
fn start(settings: Settings, ppm: F64 = 0.0, lateness: Duration = 0s) -> Rig {
  var rig = Rig(settings, Stream { block: 480, ppm, lateness }, Stream { block: 480 })
  rig.pause_consumer(5ms)
  rig
}

// In 20 minutes of pauses, there's an estimate by 10 minutes, and none is ever wrong.
fn expect_true_drift(edit rig: Rig, side: Side, pause: Duration, gap: Duration) {
  for _ in 0..2 {
    expect rig.run_with_pauses(10m, side, pause, () => gap) < 5.0
    expect rig.matcher.drift_ppm() is not none
  }
}

test "a producer's short pauses aren't drift when the buffer is long, and real drift is found" {
  var rig = start(two_seconds, ppm: each(0.0, 100.0))
  expect_true_drift(edit rig, :producer, 10ms, gap: 20s)
}

test "short pauses aren't drift when reads are schedules" {
  var rig = start(two_seconds)
  rig.harmless_every = 1
  expect_true_drift(edit rig, :producer, 10ms, gap: 20s)
}

test "a consumer's short pauses aren't drift" {
  var rig = start(one_second)
  expect_true_drift(edit rig, :consumer, 5ms, gap: 10s)
}

test "short pauses aren't drift when just the response time is long" {
  var rig = start(Settings { ..audio, response_time: 60s })
  expect_true_drift(edit rig, :producer, 5ms, gap: 5s)
}

test "pauses that begin later don't move the drift" {
  var rig = start(one_second, ppm: 100.0)
  expect rig.run(10m).drift_error < 5.0 and rig.matcher.drift_ppm() is not none
  expect rig.run_with_pauses(30m, :producer, 10ms, () => 10s) < 5.0
}

test "a clock that changes its rate is followed between the pauses" {
  var rig = start(one_second, ppm: 100.0)
  expect rig.run_with_pauses(15m, :producer, 10ms, () => 10s) < 5.0
  rig.producer.ppm = each(-200.0, 300.0)
  _ = rig.run_with_pauses(640s, :producer, 10ms, () => 10s)
  expect rig.run_with_pauses(1m, :producer, 10ms, () => 10s) < 5.0
}

test "a clock that speeds up is followed before its old rate has been forgotten" {
  var rig = start(Settings { ..audio, response_time: 40s }, ppm: 100.0)
  _ = rig.run(5m)
  rig.producer.ppm = 300.0
  _ = rig.run(160s)
  expect rig.matcher.drift_ppm() is some(ppm) and 200.0 < ppm < 300.0
}

test "when the pauses stop, the fill goes back to its target and not past it" {
  var rig = start(two_seconds)
  _ = rig.run_with_pauses(20m, :producer, 10ms, () => 20s)
  for _ in 0..20 { expect rig.run(1m).mean_fill < 96_048.0 }
  expect rig.run(1m).mean_fill > 95_952.0
}

test "late reports hardly matter when the buffer is long" {
  var rig = start(two_seconds, ppm: 100.0, lateness: 8ms)
  for _ in 0..2 {
    expect rig.run(10m).drift_error < 5.0 and rig.matcher.drift_ppm() is not none
  }
}
