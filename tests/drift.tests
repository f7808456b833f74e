import random
import ratematch { Matcher, Settings }
import ./rig { Rig, Stream, audio }

test "the ratio settles on the true drift, with the fill at its target" {
  (fast, slow) = each((100.0, -50.0), (-400.0, 400.0), (700.0, 700.0), (3.0, 0.0))
  (written, read) = each((480, 256), (480, 480), (1024, 1000))
  var rig = Rig(audio, Stream { block: written, ppm: fast }, Stream { block: read, ppm: slow })
  _ = rig.run(100s)
  settled = rig.run(20s)
  drift = rig.true_drift_ppm()
  expect rig.matcher.drift_ppm() is not none and settled.drift_error < 0.05
  expect drift - 2.0 < settled.low_ppm and settled.high_ppm < drift + 2.0
  expect settled.mean_fill.is_near(2400.0, 2.0)
  expect rig.matcher.underruns == 0 and rig.matcher.ledger.refused == 0
}

test "late reports on both sides barely show in the ratio" {
  producer = Stream { block: 480, ppm: 80.0, lateness: 4ms }
  var rig = Rig(audio, producer, Stream { block: 256, lateness: 1ms }, seed: each(1..5))
  _ = rig.run(100s)
  settled = rig.run(60s)
  expect settled.drift_error < 1.5
  expect 50.0 < settled.low_ppm and settled.high_ppm < 110.0
  expect settled.mean_fill.is_near(2400.0, 3.0) and rig.matcher.underruns == 0
}

test "a drift beyond the ratio's range is still reported" {
  var rig = Rig(audio, Stream { block: 480, ppm: 1500.0 }, Stream { block: 256 })
  _ = rig.run(200s)
  expect rig.matcher.drift_ppm() is some(ppm) and ppm.is_near(1500.0, 0.1)
  expect rig.matcher.ratio == 1.001 and rig.matcher.ledger.refused > 0
}

test "a large buffer with slow blocks settles without any tuning" {
  settings = Settings { rate: 1000.0, target: 4000, capacity: 8000 }
  var rig = Rig(settings, Stream { block: 2000, ppm: 200.0 }, Stream { block: 700 })
  _ = rig.run(2h)
  settled = rig.run(1h)
  expect 195.0 < settled.low_ppm and settled.high_ppm < 205.0
  expect settled.mean_fill.is_near(4000.0, 2.0) and rig.matcher.underruns == 0
}

test "reads that wait for the buffer to fill are ticks of the consumer's clock" {
  // This takes 20 s to fill.
  settings = Settings { rate: 1000.0, target: 20_000, capacity: 40_000, response_time: 10s }
  var rig = Rig(settings, Stream { block: 10, ppm: 100.0 }, Stream { block: 10, ppm: -200.0 })
  rig.harmless_every = each(none, 1)
  expect rig.run(10s).drift_error < 0.5 and rig.matcher.drift_ppm() is not none
  expect rig.matcher.ledger.read == 0
}

test "a discard keeps the drift" {
  var rig = Rig(audio, Stream { block: 480, ppm: 100.0 }, Stream { block: 256 })
  _ = rig.run(20s)
  drift = rig.matcher.drift_ppm()
  rig.buffered -= rig.matcher.discard_to(each(0, 1000))
  expect drift is not none and rig.matcher.drift_ppm() == drift
}

test "underruns, overflows and discards make no difference to the drift" (seed: u8) {
  roomy = Settings { rate: 1000.0, target: 100, capacity: 1000, response_time: 2s }
  var calm = Matcher(roomy), troubled = Matcher(Settings { ..roomy, target: 12, capacity: 15 })
  var rng = random.new(seed)
  for block in 0..1000 {
    written_at = block * 9999us + rng.below(500) * 1us
    _ = calm.write(written_at, 10)
    _ = troubled.write(written_at, 10)
    if rng.chance(0.1) { _ = troubled.discard_to(rng.below(16)) }

    read_at = block * 10ms + 5ms + rng.below(500) * 1us
    _ = calm.convert(read_at, 10)
    if rng.chance(0.5) {
      _ = troubled.convert(read_at, 10, lookahead: rng.below(8))
    } else {
      _ = troubled.schedule(read_at, 10, (_, _) => true)
    }

    expect troubled.drift_ppm() == calm.drift_ppm()
  }

  expect calm.drift_ppm() is not none and calm.underruns == 0 and calm.ledger.refused == 0
  expect troubled.underruns > 0 and troubled.ledger.refused > 0 and troubled.ledger.dropped > 0
}

test "blocks of uneven sizes give the true drift, and pauses among them don't move it" (seed: u8) {
  var rng = random.new(seed), matcher = Matcher(audio), paused = 0s
  var written = 0, read = 0
  while read < 60 * 48_000 {
    // Each stream reports a block when it's complete. The producer's items are 200 ppm longer.
    write_size = rng.between(1, 1000)
    written += write_size
    if rng.below(500) == 0 { paused += 4ms }
    _ = matcher.write(written * 1_000_200us / 48_000 + paused, write_size)
    while read < written {
      read_size = rng.between(1, 1000)
      read += read_size
      _ = matcher.convert(read * 1s / 48_000, read_size)
    }

    if matcher.drift_ppm() is some(ppm) { expect ppm.is_near(-200.0, 1.0) }
  }

  expect matcher.drift_ppm() is not none
}

test "the timestamps' origin makes no difference" {
  origin = each(-1_000_000h, -5s, 500_000h)
  var plain = Matcher(audio), shifted = Matcher(audio)
  for block in 0..1500 {
    _ = plain.write(block * 9999us, 480)
    _ = shifted.write(origin + block * 9999us, 480)
    expect shifted.convert(origin + block * 10ms, 480)?.taken
      == plain.convert(block * 10ms, 480)?.taken
    expect shifted.ratio == plain.ratio and shifted.drift_ppm() == plain.drift_ppm()
  }

  expect plain.drift_ppm() is not none
}
