// Harmless places that always come at the same point of the sawtooth.

import random
import ratematch { Settings }
import ./rig { Rig, Stream, audio }

// The consumer schedules from 5 ms on, and just the first item of each block is harmless.
fn slipping_rig(settings: Settings, producer: Stream, consumer: Stream) -> Rig {
  var rig = Rig(settings, producer, consumer)
  rig.harmless_every = producer.block
  rig.pause_consumer(5ms)
  rig
}

// Runs for a time, and returns how far the items that were really buffered averaged above the
// target.
fn surplus_over(edit rig: Rig, time: Duration) -> F64 {
  rig.run(time).mean_fill - F64(rig.matcher.settings.target)
}

fn duration(seconds: F64) -> Duration {
  Duration.from_float_seconds(seconds) else panic("it's small")
}

// Its drift is from 50 to 200 ppm, either way, and the target has room for a block of each stream.
fn any_rig(edit rng: random.Rng) -> Rig {
  (block, read) = (4 * rng.between(100, 1024), 4 * rng.between(100, [120, 1024][rng.below(2)]))
  target = max(block + read, 4800) + rng.below(3000)
  settings = Settings { ..audio, target, capacity: 2 * target, response_time: 10s }
  ppm = F64(rng.between(50, 200) * [-1, 1][rng.below(2)])
  pieces = [1, 1, 4][rng.below(3)]
  var rig = slipping_rig(settings, Stream { block, ppm, pieces }, Stream { block: read, pieces })
  rig.first_harmless = rng.below(block)
  rig
}

test "the fill averages its target when only the start of each large block is harmless" {
  (target, ppm) = each((4800, 100.0), (7600, -100.0))
  settings = Settings { ..audio, target, capacity: 2 * target }
  var rig = slipping_rig(settings, Stream { block: 4096, ppm }, Stream { block: 480 })
  _ = rig.run(15m)
  expect surplus_over(edit rig, 5m).abs() <= 200.0
  expect rig.matcher.ledger.refused == 0 and rig.matcher.underruns == 0
}

test "the fill averages its target, wherever in a block the harmless places are" (seed: u32) {
  var rng = random.new(seed), rig = any_rig(edit rng)
  rig.harmless_in_a_row = 4
  if rng.chance(0.3) { rig.producer.tail = 4 * rng.below(rig.producer.block / 4) }
  _ = rig.run(4m)
  expect surplus_over(edit rig, 1m).abs() <= F64(rig.matcher.settings.target / 64) + 24.0
  expect rig.matcher.ledger.refused == 0 and rig.matcher.underruns == 0
}

test "slips that are out of date don't carry the average past the target" (seed: u32) {
  var rng = random.new(seed), rig = any_rig(edit rng)
  rig.harmless_every = 1
  _ = rig.run(2m)
  rig.harmless_every = 0
  while rig.matcher.slips_owed().abs() < 1500.0 { _ = rig.run(1s) }

  // A pause does some or all of the debt's work, and the consumer's may overflow the buffer.
  direction = if rig.producer.ppm > 0.0 { 1.0 } else { -1.0 }
  pause = duration(rng.float() * if direction > 0.0 or rng.chance(0.5) { 0.06 } else { 0.5 })
  if direction > 0.0 { rig.pause_producer(pause) } else { rig.pause_consumer(pause) }
  wait = [0.001, 0.3, 3.0][rng.below(3)] * rng.float()
  _ = rig.run(duration(max(rig.next_write, rig.next_read) - rig.now + wait))

  // Then every place is harmless. The averages are over enough blocks for their ends not to matter.
  var unpaid = copy rig
  rig.harmless_every = 1
  _ = rig.run(500ms)
  _ = unpaid.run(500ms)
  rig.harmless_every = 0
  expect direction * surplus_over(edit rig, 10s)
    >= min(direction * surplus_over(edit unpaid, 10s), 0.0) - 24.0
}
