import ratematch { Settings }
import ./rig { Rig, Stream, audio }

test "the ratio settles on the true drift, with the fill at its target" {
  (fast, slow) = each((100.0, -50.0), (-400.0, 400.0), (700.0, 700.0), (3.0, 0.0))
  (written, read) = each((480, 256), (480, 480), (1024, 1000))
  var rig = Rig(audio, Stream { block: written, ppm: fast }, Stream { block: read, ppm: slow })
  _ = rig.run(100s)
  settled = rig.run(20s)
  drift = rig.true_drift_ppm()
  expect rig.matcher.drift_ppm() is not none and settled.drift_error < 0.05
  expect drift - 2.0 < settled.low_ppm and settled.high_ppm < drift + 2.0
  expect settled.mean_fill.is_near(2400.0, 2.0)
  expect rig.matcher.underruns == 0 and rig.matcher.ledger.refused == 0
}

test "late reports on both sides barely show in the ratio" {
  producer = Stream { block: 480, ppm: 80.0, lateness: 4ms }
  var rig = Rig(audio, producer, Stream { block: 256, lateness: 1ms }, seed: each(1..5))
  _ = rig.run(100s)
  settled = rig.run(60s)
  expect settled.drift_error < 1.5
  expect 50.0 < settled.low_ppm and settled.high_ppm < 110.0
  expect settled.mean_fill.is_near(2400.0, 3.0) and rig.matcher.underruns == 0
}

test "a drift beyond the ratio's range is still reported" {
  var rig = Rig(audio, Stream { block: 480, ppm: 1500.0 }, Stream { block: 256 })
  _ = rig.run(200s)
  expect rig.matcher.drift_ppm() is some(ppm) and ppm.is_near(1500.0, 0.1)
  expect rig.matcher.ratio == 1.001 and rig.matcher.ledger.refused > 0
}

test "a large buffer with slow blocks settles without any tuning" {
  settings = Settings { rate: 1000.0, target: 4000, capacity: 8000 }
  var rig = Rig(settings, Stream { block: 2000, ppm: 200.0 }, Stream { block: 700 })
  _ = rig.run(2h)
  settled = rig.run(1h)
  expect 195.0 < settled.low_ppm and settled.high_ppm < 205.0
  expect settled.mean_fill.is_near(4000.0, 2.0) and rig.matcher.underruns == 0
}
