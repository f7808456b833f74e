const reads = Settings { rate: 1000.0, target: 100, capacity: 200 }

// For 100 s, its reads of 10 items take `micros` too long. `timestamp` is given when each was due.
fn consumer(micros: Int, measured: F64?, timestamp: fn(Duration) -> Duration) -> Tempo {
  var tempo = Tempo(1.0)
  for n in 0..10_000 {
    tempo.record(reads, measured, timestamp(n * (10ms + micros * 1us)), 10)
  }

  tempo
}

test "a slow clock is followed, whatever it was measured as" {
  measured = each(none, 1.0005, 0.9995)
  expect consumer(5, measured, due => due).slowness(measured).is_near(1.0005, 2e-5)
}

test "a pause is left out, and so is a read that's extra" {
  (measured, pause) = (each(none, 1.0005), each(2100us, 20ms, 1s, -10ms))
  tempo = consumer(5, measured, due => if due > 55s { due + pause } else { due })
  expect tempo.slowness(measured).is_near(1.0005, 1e-9)
}

test "a pause in the first span is left out, though it could be drift and has no other to go by" {
  var tempo = Tempo(1.0)
  for n in 0..1000 {
    at = n * 10_005us + if n > 25 { 10ms } else { 0ms }
    tempo.record(Settings { ..reads, max_trim: 100_000 }, none, at, 10)
  }

  expect tempo.slowness(none).is_near(1.0005, 1e-9)
}

test "a stall that's made up adds nothing" {
  end = each(50_200ms, 50_501ms, 53s)
  tempo = consumer(0, none, due => if due > 50s { max(due, end) } else { due })
  expect tempo.slowness(none).is_near(1.0, 1e-9)
}

test "a coarse clock's steps count if they're within the jitter" {
  (micros, resolution) = (each(5, -5), 2ms)
  tempo = consumer(micros, 1.0, due => due - due % resolution)
  (truth, tolerance) = (1.0 + F64(micros) / 1e4, 1.1 * resolution.float_seconds() / 100.0)
  expect tempo.slowness(1.0).is_near(truth, tolerance)
  expect tempo.corrected(1.0).is_near(truth, tolerance)
}

test "late reads don't correct the producer's measurement" {
  tempo = consumer(5, 1.0, due => due + due.ms().pow(3) % 7919 * 1us)
  expect tempo.corrected(1.0).is_near(1.0, 1e-5)
}
