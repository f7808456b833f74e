// README.md's rule about pauses, across settings, clocks, stalls and late reports. The tests that
// take a seed draw those at random. Most are chosen samples, which say nothing of other mixes.

import random
import ratematch { Jitter, Settings, Trim }
import ./rig { Rig, Side, Stream }

fn pick<T: Copy>(edit rng: random.Rng, choices: [T]) -> T {
  rng.choice(choices) else panic("there are choices")
}

// An item lasts a millisecond, and blocks last from 20 ms to 4 s.
fn any_rig(edit rng: random.Rng) -> Rig {
  target = pick(edit rng, [50, 300, 1000, 2000, 8000])
  blocks = [20, 25, 100, 450, 900, 1000, 2000, 4000].filter(block => 2 * block <= target)
  var settings = Settings {
    rate: 1000.0,
    target,
    capacity: 2 * target,
    max_trim: pick<Trim>(edit rng, [1000, 1000, 50_000]),
    jitter: pick<Jitter>(edit rng, [200us, 2ms, 2ms, 15ms]),
  }

  if rng.chance(0.5) {
    settings.response_time = pick(edit rng, [2s, 10s, 17s, 60s, 300s, 900s])
  }

  producer = Stream { block: pick(edit rng, blocks), ppm: F64(rng.between(-900, 900)) }
  consumer = Stream { block: pick(edit rng, blocks), ppm: F64(rng.between(-900, 900)) }
  var rig = Rig(settings, producer, consumer)
  if rng.chance(0.5) { rig.harmless_every = 1 }
  rig
}

test "whatever the settings, pauses aren't drift, and the drift is found between them" (seed: u32) {
  var rng = random.new(seed)
  var rig = any_rig(edit rng)
  settings = rig.matcher.settings
  side = pick(edit rng, Side.all)
  pause = settings.jitter * pick(edit rng, [2, 2, 3, 5, 50])

  // A run between pauses has at least three seconds, and three reports.
  block = max(rig.producer.block, rig.consumer.block) * 1ms
  least_gap = pause + max(pick(edit rng, [3s, 4s, 5s, 10s, 20s, 70s]), 3 * block)
  most_gap = least_gap * pick(edit rng, [1, 2, 5])

  // Pauses begin at once, or when there's already an estimate.
  response = settings.response_time else max(10s, 100 * settings.target * 1ms)
  if rng.chance(0.25) { expect rig.run(response).drift_error < 5.0 }

  time = max(2 * response, max(1m, 30 * block))
  error = rig.run_with_pauses(time, side, pause, () => {
    rng.between(least_gap.ms(), most_gap.ms()) * 1ms
  })

  expect error < 5.0 and rig.matcher.drift_ppm() is not none
}

const two_seconds = Settings { rate: 1000.0, target: 2000, capacity: 4000 }

// A single second has no punctual report in some of these, but a tenth of the response time has.
// With the default jitter, only the smallest blocks are sure of an estimate.
test "a long response time and a wide jitter make up for reports that are seldom punctual" {
  (block, lateness) = each((10, 8ms), (40, 20ms), (100, 30ms), (500, 8ms), (1000, 4ms))
  jitter = each(2ms, 3 * lateness)
  producer = Stream { block, ppm: 100.0, lateness }
  var rig =
    Rig(Settings { ..two_seconds, jitter }, producer, Stream { block: 100 }, seed: each(0..8))
  expect rig.run(5m).drift_error < 15.0
  if block == 10 or jitter > lateness { expect rig.matcher.drift_ppm() is not none }
  expect rig.run(20m).drift_error < 4.0
}

// Only one report in six is within 2 ms, so even the main track's checkpoints are often late.
test "a stream with no checkpoint to spare is measured if the jitter is three times its lateness" {
  settings = Settings { ..two_seconds, response_time: 100s, jitter: each(2ms, 36ms) }
  producer = Stream { block: 1000, ppm: 100.0, lateness: 12ms }
  var rig = Rig(settings, producer, Stream { block: 500 }, seed: each(0..20))
  expect rig.run(200s).drift_error < 100.0
  expect (rig.matcher.drift_ppm() is not none) == (settings.jitter == 36ms)
}

test "stalls that are made up change nothing, however often they come" {
  (stall, gap) = each((5ms, 1s), (500ms, 2s), (1500ms, 3s), (5s, 15s))
  var rig = Rig(two_seconds, Stream { block: 20, ppm: each(-300.0, 300.0) }, Stream { block: 100 })
  while rig.now < 300.0 {
    expect rig.run(gap).drift_error < 0.5
    rig.stall_producer(stall)
  }

  expect rig.matcher.drift_ppm() is not none
}

test "pauses among stalls aren't drift" {
  (stall, gap) = each((500ms, 3s), (1500ms, 5s), (5s, 15s))
  var rig = Rig(two_seconds, Stream { block: 20, ppm: 100.0 }, Stream { block: 100 })
  while rig.now < 300.0 {
    expect rig.run(gap).drift_error < 5.0
    rig.stall_producer(stall)
    expect rig.run(gap).drift_error < 5.0
    rig.pause_producer(10ms)
  }

  expect rig.matcher.drift_ppm() is not none
}

// Only the finest track has enough to report here, and a coarser one has the better slope.
test "the drift is found between frequent pauses, with a stall among them now and then" {
  var rig = Rig(two_seconds, Stream { block: 40, ppm: 100.0 }, Stream { block: 500 })
  for n in 0..100 {
    if n % 3 == 0 { rig.stall_producer(1500ms) }
    expect rig.run(1250ms).drift_error < 5.0
    rig.pause_producer(10ms)
    expect rig.run(1260ms).drift_error < 5.0
  }

  expect rig.matcher.drift_ppm() is not none
}

// The producer stalls and pauses in turn, once each in every `gap`. Returns the worst drift error.
fn error_among_stalls(
  edit rig: Rig,
  time: Duration,
  pause: Duration,
  stall: Duration,
  gap: Duration,
) -> F64 {
  end = rig.now + time.float_seconds()
  var error = 0.0
  while rig.now < end {
    rig.stall_producer(stall)
    error = max(error, rig.run(gap / 2).drift_error)
    rig.pause_producer(pause)
    error = max(error, rig.run(gap / 2 + pause).drift_error)
  }

  error
}

// These would pass for 800 ppm or more. There's too little steady running to measure between them.
test "pauses aren't drift when stalls come as often as they do" {
  (block, pause, gap) = each((10, 4ms, 5s), (100, 4ms, 5s), (450, 4ms, 5s), (1000, 10ms, 10s))
  var rig = Rig(two_seconds, Stream { block, ppm: 100.0 }, Stream { block: 500 })
  if each(false, true) { _ = rig.run(200s) }
  expect error_among_stalls(edit rig, 100 * (gap + pause), pause, stall: 1500ms, gap) < 5.0
}

// These would pass for 800 ppm.
test "pauses among frequent stalls aren't drift when reports are a little late too" {
  settings = Settings { ..two_seconds, response_time: 40s }
  producer = Stream { block: 100, ppm: 100.0, lateness: 1ms }
  var rig = Rig(settings, producer, Stream { block: 500 }, seed: each(0..20))
  expect error_among_stalls(edit rig, 10m, pause: 4ms, stall: 1500ms, gap: 5s) < 300.0
}

// The stall holds up its last report by just over a millisecond.
test "a stall that ends on a slightly late report doesn't hide the pauses" {
  settings = Settings { ..two_seconds, response_time: 57s }
  producer = Stream { block: 106, ppm: 112.0, lateness: 403us }
  var rig = Rig(settings, producer, Stream { block: 500 }, seed: 1_483_611_301)
  expect error_among_stalls(edit rig, 5m, pause: 4ms, stall: 1485ms, gap: 4789ms) < 300.0
}

// The pauses would pass for 660 ppm or more. The runs between them are so short that late reports
// can put an estimate about 300 ppm off, even with pauses that are far too long to pass for drift.
test "pauses among stalls aren't drift if the other reports are within half of the jitter" (
  seed: u32,
) {
  var rng = random.new(seed)
  settings = Settings { ..two_seconds, response_time: rng.between(20, 60) * 1s }
  producer = Stream {
    block: rng.between(50, 150),
    ppm: F64(rng.between(-500, 500)),
    lateness: rng.between(0, 1000) * 1us,
  }

  var rig = Rig(settings, producer, Stream { block: 500 }, seed)
  (stall, gap) = (rng.between(1000, 1500) * 1ms, rng.between(4500, 6000) * 1ms)
  expect error_among_stalls(edit rig, 5m, pause: 4ms, stall, gap) < 500.0
}

// Each of these would pass for 400 ppm or more without one of the estimate's precautions. They're
// samples, and not a promise about every such mix. They're outside README.md's limit.
test "no estimate is better than a wrong one, among pauses, stalls and late reports" {
  (response_time, block, lateness, pause, gap, stall) = each(
    (10s, 100, 4ms, 4ms, 1s, 0ms),
    (10s, 450, 8ms, 4ms, 1s, 0ms),
    (40s, 10, 4ms, 4ms, 1s, 0ms),
    (40s, 10, 0ms, 4ms, 2s, 1500ms),
    (40s, 100, 1ms, 4ms, 2s, 1500ms),
    (40s, 100, 4ms, 4ms, 2s, 1500ms),
    (40s, 100, 4ms, 4ms, 10s, 1500ms),
    (40s, 450, 4ms, 10ms, 20s, 50ms),
  )

  settings = Settings { ..two_seconds, response_time }
  producer = Stream { block, ppm: 100.0, lateness }
  var rig = Rig(settings, producer, Stream { block: 500 }, seed: each(0..4))
  expect error_among_stalls(edit rig, 200s, pause, stall, gap) < 100.0
}

test "pauses aren't drift when it takes a few seconds to get a punctual report" {
  producer = Stream { block: 100, ppm: 100.0, lateness: 20ms }
  var rig = Rig(two_seconds, producer, Stream { block: 100 }, seed: each(0..8))

  // These would pass for 1000 ppm.
  expect rig.run_with_pauses(20m, :producer, 20ms, () => 20s) < 100.0
}

test "a few large blocks between pauses are enough to measure" {
  (block, gap) = each((450, 3s), (900, 3s), (990, 3s), (2000, 4s), (2000, 6s), (4000, 12s))
  settings = Settings {
    rate: 1000.0,
    target: 8000,
    capacity: 16_000,
    response_time: each(17s, 200s),
  }

  var rig = Rig(settings, Stream { block, ppm: 400.0 }, Stream { block: 100 })
  expect rig.run_with_pauses(200s, :producer, 4ms, () => gap + 4ms) < 5.0
  expect rig.matcher.drift_ppm() is not none
}

test "a backlog at the start doesn't hide the pauses after it" {
  var rig = Rig(two_seconds, Stream { block: 20, ppm: 100.0 }, Stream { block: 100 })
  rig.stall_producer(30s)
  expect rig.run_with_pauses(200s, :producer, 10ms, () => 10s) < 5.0
  expect rig.matcher.drift_ppm() is not none
}

// A report that's late by less than the pause can make a checkpoint that's part of the way up it.
// If those parts were counted, they would come to as much as 800 ppm. Noise reaches 103 ppm, at the
// worst of all the seeds.
test "the shortest pauses aren't drift among reports that are later than they are long" (
  seed: u16,
) {
  var rng = random.new(seed)
  settings = Settings { ..two_seconds, response_time: pick(edit rng, [40s, 200s]) }
  producer = Stream { block: 10, ppm: F64(rng.between(-200, 200)), lateness: 8ms }
  var rig = Rig(settings, producer, Stream { block: 100 }, seed)
  error = rig.run_with_pauses(200s, :producer, 4ms, () => rng.between(4900, 5100) * 1ms)
  expect error < 110.0
  expect rig.matcher.drift_ppm() is not none
}

test "no stutter passes for more drift than the jitter and the trim can explain" (seed: u32) {
  var rng = random.new(seed)
  var rig = any_rig(edit rng)
  settings = rig.matcher.settings
  rig.producer.ppm = 0.0
  rig.consumer.ppm = 0.0
  side = pick(edit rng, Side.all)
  block = if side is :producer { rig.producer.block } else { rig.consumer.block }

  // README.md's limit, as a share of the time that the items take.
  seconds = max(F64(block) / 1000.0, 1.0)
  limit = F64(settings.max_trim) / 1e6 + settings.jitter.float_seconds() / seconds

  // The stutter takes up from half of the limit to three times it.
  gap = max(pick(edit rng, [100, 250, 500, 1000]), block) * 1ms
  pause = gap * rng.between(50, 300) * ((limit * 1e6).round().to_int() else panic("it's small"))
    / 100_000_000

  response = settings.response_time else max(10s, 100 * settings.target * 1ms)
  error = rig.run_with_pauses(response + 30s, side, pause, () => gap + pause)
  expect error <= 1e6 * limit / (1.0 - limit)
}
