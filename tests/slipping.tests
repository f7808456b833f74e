import ratematch { Settings }
import ./rig { Rig, Stream, audio }

test "video slips about one frame in a thousand, and always the same way" {
  ppm = each(-900.0, 900.0)
  settings = Settings { rate: 30.0, target: 4, capacity: 8, max_trim: 2000 }
  var rig = Rig(settings, Stream { block: 1, ppm, lateness: 5ms }, Stream { block: 1 })
  rig.harmless_every = 30
  _ = rig.run(10m)
  before = rig.matcher.ledger
  expect rig.run(1h).mean_fill.is_near(4.0, 1.1)
  drops = rig.matcher.ledger.dropped - before.dropped
  repeats = rig.matcher.ledger.repeated - before.repeated

  // An hour has 108,000 frames.
  expect min(drops, repeats) == 0 and (F64(drops - repeats) - ppm * 0.108).abs() <= 1.0
  expect rig.matcher.underruns == 0 and rig.matcher.ledger.refused == 0
}

test "late reports cause no slips when the clocks agree" {
  producer = Stream { block: 480, lateness: 4ms }
  var rig = Rig(audio, producer, Stream { block: 256, lateness: 1ms }, seed: each(1..5))
  rig.harmless_every = 1
  _ = rig.run(100s)
  before = rig.matcher.ledger
  _ = rig.run(200s)
  expect rig.matcher.ledger.dropped - before.dropped + rig.matcher.ledger.repeated - before.repeated
    <= 5
}

test "a long wait for a harmless place is made up without overshooting" {
  ppm = each(-200.0, 200.0)
  var rig = Rig(audio, Stream { block: 480, ppm }, Stream { block: 256 })
  rig.harmless_every = 0
  _ = rig.run(120s)
  expect rig.matcher.ledger.dropped == 0 and rig.matcher.ledger.repeated == 0
  expect rig.trim_ppm().is_near(ppm, 1.0)
  expect (rig.run(1s).mean_fill - 2400.0).is_near(rig.matcher.slips_owed(), 20.0)

  rig.harmless_every = 100
  _ = rig.run(5s)
  for _ in 0..20 { expect rig.run(2s).mean_fill.is_near(2400.0, 45.0) }
  expect min(rig.matcher.ledger.dropped, rig.matcher.ledger.repeated) == 0
  expect rig.matcher.underruns == 0
}

test "with no harmless place for hours, the debt stays bounded and the stream recovers" {
  ppm = each(-900.0, 900.0)
  settings = Settings { rate: 100.0, target: 20, capacity: 40, max_trim: 2000 }
  var rig = Rig(settings, Stream { block: 4, ppm }, Stream { block: 3 })
  rig.harmless_every = 0
  _ = rig.run(3h)
  expect rig.matcher.slips_owed().abs() < 25.0

  underruns = rig.matcher.underruns
  rig.harmless_every = 10
  _ = rig.run(5m)
  expect rig.run(1m).mean_fill.is_near(20.0, 1.1) and rig.matcher.underruns == underruns
}

test "the fill returns to its target when reads give up on slips, and become conversions" {
  var rig = Rig(audio, Stream { block: 480, ppm: each(-200.0, 200.0) }, Stream { block: 256 })
  rig.harmless_every = 0
  _ = rig.run(120s)
  expect rig.matcher.slips_owed().abs() > 900.0

  rig.harmless_every = none
  _ = rig.run(120s)
  expect rig.run(10s).mean_fill.is_near(2400.0, 2.0) and rig.matcher.underruns == 0
}
