// Blocks that are long beside the response time, or beside the time between two pauses.

import random
import ratematch { Settings }
import ./rig { Rig, Stream }

// An item lasts a millisecond.
const roomy = Settings { rate: 1000.0, target: 8000, capacity: 16_000 }

// Both streams have the same blocks, of 0.4 s to 4 s. The response time is from 1 s to a minute.
fn any_rig(edit rng: random.Rng) -> Rig {
  settings = Settings {
    ..roomy,
    max_trim: if rng.chance(0.5) { 1000 } else { 50_000 },
    response_time: rng.between(1, if rng.chance(0.5) { 20 } else { 60 }) * 1s,
  }

  block = if rng.chance(0.7) { rng.between(400, 1000) } else { rng.between(1000, 4000) }
  Rig(settings, Stream { block, ppm: F64(rng.between(-500, 500)) }, Stream { block })
}

test "one late report among the first few isn't drift" {
  settings = Settings { ..roomy, response_time: 2s }
  var rig = Rig(settings, Stream { block: 1000 }, Stream { block: 100 })
  _ = rig.run(500ms)
  rig.stall_producer(2900us)
  expect rig.run(1m).drift_error < 5.0 and rig.matcher.drift_ppm() is not none
}

test "whatever the blocks, no estimate rests on one report that's later than the jitter" (
  seed: u32,
) {
  var rng = random.new(seed)
  for _ in 0..10 {
    var rig = any_rig(edit rng)
    _ = rig.run(rng.between(1, 6 * rig.producer.block) * 1ms)
    rig.stall_producer(rng.between(2100, if rng.chance(0.5) { 5000 } else { 100_000 }) * 1us)
    expect rig.run(2m).drift_error < 5.0 and rig.matcher.drift_ppm() is not none
  }
}

// The producer pauses after `start`, and then once in every `gap`. Returns the worst drift error.
fn error_among_pauses(edit rig: Rig, start: Duration, pause: Duration, gap: Duration) -> F64 {
  _ = rig.run(start)
  rig.pause_producer(pause)
  rig.run_with_pauses(2m, :producer, pause, () => gap)
}

// None of these is a stutter, which takes a pause in most seconds or between most reports.
test "pauses in up to half of the seconds aren't drift when blocks are large" {
  (response_time, block, gap) = each(
    (5s, 1500, 3004ms),
    (7s, 489, 2120ms),
    (10s, 450, 2104ms),
    (10s, 975, 2904ms),
    (20s, 450, 2004ms),
  )

  settings = Settings { ..roomy, response_time }
  var rig = Rig(settings, Stream { block, ppm: 400.0 }, Stream { block: 100 })
  expect error_among_pauses(edit rig, start: 1ms + gap * each(0..10) / 10, pause: 4ms, gap) < 5.0
}

// There may be too little between these to measure, but then there has to be no estimate.
test "whatever the blocks, pauses that fall just short of a stutter aren't drift" (seed: u32) {
  var rng = random.new(seed)
  for _ in 0..10 {
    var rig = any_rig(edit rng)
    pause = rng.between(4, if rng.chance(0.7) { 6 } else { 100 }) * 1ms
    gap = pause + max(rig.producer.block, 1000) * rng.between(2010, 3000) * 1us
    expect error_among_pauses(edit rig, start: rng.between(1, gap.ms()) * 1ms, pause, gap) < 5.0
  }
}

// These would pass for 1300 ppm or more. Noise in runs of two or three reports can be half of that.
test "frequent pauses aren't drift when large blocks are up to half of the jitter late" {
  (response_time, block, gap) = each((20s, 972, 3s), (40s, 966, 2700ms), (60s, 950, 2500ms))
  settings = Settings { ..roomy, max_trim: 50_000, response_time }
  producer = Stream { block, ppm: 400.0, lateness: 1ms }
  var rig = Rig(settings, producer, Stream { block: 100 }, seed: each(0..20))
  expect error_among_pauses(edit rig, start: 1ms, pause: 4ms, gap) < 700.0
}

test "blocks that are very late get no estimate by chance, and always get one with a wide jitter" {
  settings = Settings { ..roomy, response_time: 100s, jitter: each(2ms, 60ms) }
  var measured = 0
  for seed in 0..100 {
    producer = Stream { block: 450, ppm: 100.0, lateness: 20ms }
    var rig = Rig(settings, producer, Stream { block: 500 }, seed)
    _ = rig.run(100s)
    measured += Int(rig.matcher.drift_ppm() is not none)
  }

  expect measured == if settings.jitter == 60ms { 100 } else { 0 }
}
