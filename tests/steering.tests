import random
import ratematch { Matcher, Settings }
import ./rig { Rig, Stream, audio }

test "the fill settles on its target, and blocks don't make the ratio wobble" {
  (written, read) = each((480, 256), (480, 480), (1024, 1000), (64, 1024))
  var rig = Rig(audio, Stream { block: written }, Stream { block: read, due: 0.003 })
  _ = rig.run(80s)
  settled = rig.run(20s)
  expect settled.mean_fill.is_near(2400.0, 2.0) and rig.matcher.smoothed_fill().is_near(2400.0, 2.0)
  expect -2.0 < settled.low_ppm and settled.high_ppm < 2.0
  expect rig.matcher.underruns == 0 and rig.matcher.ledger.refused == 0
}

test "a backlog drains without overshooting, even when the ratio has to change slowly" {
  settings = Settings { ..audio, max_slew: each(2, 100) }
  var rig = Rig(settings, Stream { block: 480 }, Stream { block: 512 })
  rig.buffered += rig.matcher.write(0s, 4000)
  for _ in 0..40 { expect rig.run(10s).mean_fill > 2390.0 }
  expect rig.run(10s).mean_fill < 2410.0
}

test "the ratio stops at its limit" {
  direction = each(-1.0, 1.0)
  settings = Settings { ..audio, max_trim: 50 }
  var rig = Rig(settings, Stream { block: 480, ppm: direction * 200.0 }, Stream { block: 256 })
  trace = rig.run(60s)
  expect rig.matcher.ratio == if direction > 0.0 { 1.00005 } else { 0.99995 }
  expect -50.001 < trace.low_ppm and trace.high_ppm < 50.001
}

test "a buffer that's at its target is left alone until the drift is known" {
  var rig = Rig(audio, Stream { block: 1 }, Stream { block: 1 })
  trace = rig.run(2s)
  expect rig.matcher.drift_ppm() is none and -2.0 < trace.low_ppm and trace.high_ppm < 2.0
}

test "most of a small error is corrected in the response time, and not much sooner" {
  response = each(2s, 20s, 10m)
  settings = Settings {
    rate: 1000.0,
    target: 200,
    capacity: 400,
    max_trim: 50_000,
    max_slew: 100_000,
    response_time: response,
  }

  var rig = Rig(settings, Stream { block: 10 }, Stream { block: 10, due: 0.005 })
  _ = rig.run(6 * response)
  rig.buffered += rig.matcher.write(rig.matcher.last_write else panic("it's running"), 50)
  _ = rig.run(response / 4)
  expect rig.run(100ms).mean_fill > 235.0
  _ = rig.run(response * 3 / 4)
  expect 210.0 < rig.run(100ms).mean_fill < 220.0
}

test "a discard shows in the smoothed fill at once, so the ratio stops draining" {
  var matcher = Matcher(audio)
  _ = matcher.write(0s, 4800)
  expect matcher.convert(0s, 480) is not none
  _ = matcher.write(1m, 1)
  expect matcher.goal == 1.001
  _ = matcher.discard_to(2400)
  expect matcher.smoothed_fill() == 2400.0
  _ = matcher.write(1m, 1)
  expect matcher.goal == 1
}

test "the block that finishes filling the buffer isn't taken for a surplus" {
  var matcher = Matcher(audio)
  _ = matcher.write(0s, 3000)
  expect matcher.convert(0s, 480) is not none
  expect matcher.smoothed_fill() == 2400.0
}

test "whatever the settings, the fill settles on its target and the ratio on the drift" (
  seed: u32,
) {
  var rng = random.new(seed)
  target = rng.between(200, 8000)
  producer = Stream {
    block: rng.between(target / 10, target / 2),
    ppm: F64(rng.between(-300, 300)),
  }

  consumer = Stream {
    block: rng.between(target / 10, target / 2),
    ppm: F64(rng.between(-300, 300)),
  }

  var rig = Rig(Settings { rate: 1000.0, target, capacity: 2 * target }, producer, consumer)
  if rng.chance(0.5) { rig.harmless_every = 1 }

  response = target * 100ms
  _ = rig.run(12 * response)

  // This is long, so that a part of a sawtooth at each end doesn't show in the mean.
  settled = rig.run(10 * response)

  // Slips leave up to a 64th of the target owed.
  owed = if rig.harmless_every is none { 0 } else { target / 64 }
  expect settled.mean_fill.is_near(F64(target), F64(owed) + 2.0)
  expect rig.true_drift_ppm() - 5.0 < settled.low_ppm
    and settled.high_ppm < rig.true_drift_ppm() + 5.0
  expect rig.matcher.underruns == 0 and rig.matcher.ledger.refused == 0
}

type Event =
  | convert
  | schedule
  | schedule_with_nothing_harmless
  | pause_producer
  | pause_consumer
  | discard

type History = List<Event> where it.size <= 6

test "whatever has happened before, the fill settles on its target" (history: History, seed: u16) {
  var rng = random.new(seed)
  settings = Settings { rate: 1000.0, target: 200, capacity: 400, max_trim: 5000, max_slew: 1000 }
  producer = Stream { block: 50, ppm: F64(rng.between(-2000, 2000)) }
  var rig = Rig(settings, producer, Stream { block: 32 })
  for event in history {
    match event {
      :convert => rig.harmless_every = none
      :schedule => rig.harmless_every = 10
      :schedule_with_nothing_harmless => rig.harmless_every = 0
      :pause_producer => rig.pause_producer(rng.below(1000) * 1ms)
      :pause_consumer => rig.pause_consumer(rng.below(1000) * 1ms)
      :discard => rig.buffered -= rig.matcher.discard_to(rng.below(400))
    }

    _ = rig.run(rng.between(1, 60_000) * 1ms)
  }

  rig.harmless_every = if rng.chance(0.5) { none } else { 1 }
  _ = rig.run(4m)

  // Slips leave up to a 64th of the target owed.
  owed = if rig.harmless_every is none { 0.0 } else { 3.0 }
  expect rig.run(20s).mean_fill.is_near(200.0, owed + 2.0)
}
