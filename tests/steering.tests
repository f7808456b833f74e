import ratematch { Settings }
import ./rig { Rig, Stream, audio }

test "the fill settles on its target, and blocks don't make the ratio wobble" {
  (written, read) = each((480, 256), (480, 480), (1024, 1000), (64, 1024))
  var rig = Rig(audio, Stream { block: written }, Stream { block: read, due: 0.003 })
  _ = rig.run(80s)
  settled = rig.run(20s)
  expect settled.mean_fill.is_near(2400.0, 2.0) and rig.matcher.smoothed_fill().is_near(2400.0, 2.0)
  expect -2.0 < settled.low_ppm and settled.high_ppm < 2.0
  expect rig.matcher.underruns == 0 and rig.matcher.ledger.refused == 0
}

test "a backlog drains without overshooting, even when the ratio has to change slowly" {
  settings = Settings { ..audio, max_slew: each(2, 100) }
  var rig = Rig(settings, Stream { block: 480 }, Stream { block: 512 })
  rig.buffered += rig.matcher.write(0s, 4000)
  for _ in 0..40 { expect rig.run(10s).mean_fill > 2390.0 }
  expect rig.run(10s).mean_fill < 2410.0
}

test "the ratio stops at its limit" {
  direction = each(-1.0, 1.0)
  settings = Settings { ..audio, max_trim: 50 }
  var rig = Rig(settings, Stream { block: 480, ppm: direction * 200.0 }, Stream { block: 256 })
  trace = rig.run(60s)
  expect rig.matcher.ratio == if direction > 0.0 { 1.00005 } else { 0.99995 }
  expect -50.001 < trace.low_ppm and trace.high_ppm < 50.001
}
