import random
import ./rig { Rig, Stream, audio }

fn settled_rig() -> Rig {
  var rig = Rig(audio, Stream { block: 480, ppm: 100.0 }, Stream { block: 256, ppm: -50.0 })
  _ = rig.run(80s)
  rig
}

type Paused = producer | consumer | both

test "a pause moves neither the drift nor the ratio, and the fill comes back afterward" {
  paused = each(Paused.all)
  pause = each(3ms, 20ms, 300ms, 90s)
  var rig = settled_rig()
  if paused is not :consumer { rig.pause_producer(pause) }
  if paused is not :producer { rig.pause_consumer(pause) }

  during = rig.run(pause)
  expect during.drift_error < 0.05
  expect 149.0 < during.low_ppm and during.high_ppm < 151.0

  expect rig.run(140s).drift_error < 0.05
  expect rig.run(10s).mean_fill.is_near(2400.0, 2.0)
}

test "the smoothed fill shows that a pause has drained the buffer" {
  var rig = settled_rig()
  rig.pause_producer(20s)
  _ = rig.run(20s)
  expect rig.buffered < 256 and rig.matcher.smoothed_fill().is_near(F64(rig.buffered), 1.0)
}

test "the ratio doesn't jump when the consumer comes back to a full buffer" {
  var rig = settled_rig()
  rig.pause_consumer(60s)
  _ = rig.run(60s)
  expect rig.matcher.goal == 1.001
  expect rig.run(6ms).high_ppm.is_near(155.0, 1.0)
}

test "discarding the backlog after a pause leaves the ratio little to do" {
  var rig = settled_rig()
  rig.pause_consumer(5s)
  _ = rig.run(5s)
  rig.buffered -= rig.matcher.discard_to(2400)
  after = rig.run(60s)

  // What's left is at most half a block, which is 5 ms to be made up in 10 s.
  expect 150.0 - 500.0 < after.low_ppm and after.high_ppm < 150.0 + 500.0
  expect rig.matcher.underruns == 0
}

test "a paused producer that reports empty blocks is still paused" {
  var rig = settled_rig()
  goal = rig.matcher.goal
  rig.pause_producer(5s)
  for _ in 0..500 {
    _ = rig.run(10ms)
    _ = rig.matcher.write(rig.matcher.last_read else panic("the consumer is running"), 0)
  }

  expect rig.matcher.goal == goal and rig.matcher.underruns == 1
  expect rig.run(20s).drift_error < 0.05
}

// One 4 ms pause that was taken for drift would be worth about 100 ppm.
test "frequent pauses among late reports aren't drift" (seed: u16) {
  producer = Stream { block: 480, ppm: 100.0, lateness: 1ms }
  var rig = Rig(audio, producer, Stream { block: 256, lateness: 1ms }, seed)
  var rng = random.new(seed)
  _ = rig.run(70s)
  for _ in 0..20 {
    pause = rng.choice([4ms, 6ms, 10ms, 100ms, 2s]) else panic("there are choices")
    if rng.chance(0.5) { rig.pause_producer(pause) } else { rig.pause_consumer(pause) }
    error = rig.run(pause + rng.below(10_000) * 1ms).drift_error
    expect error < 20.0
  }
}

// Returns the worst error in the drift, when the producer pauses in its first six seconds.
fn error_after_early_pause(seed: u16) -> F64 {
  producer = Stream { block: 480, ppm: 100.0, lateness: 1ms }
  var rig = Rig(audio, producer, Stream { block: 256, lateness: 1ms }, seed)
  _ = rig.run(1ms + Int(seed) % 6000 * 1ms)
  rig.pause_producer(4ms)
  error = rig.run(20s).drift_error
  expect rig.matcher.drift_ppm() is not none
  error
}

test "a short pause while the first estimate is being made isn't drift" (seed: u16) {
  expect error_after_early_pause(seed) < 100.0
}

test "a late report just before a pause isn't taken as punctual" {
  expect error_after_early_pause(4012) < 20.0
}
