const reads = Settings { rate: 1000.0, target: 100, capacity: 200 }

// Its reads of 10 items take 5 microseconds too long, for 100 s. One of them is `pause` later.
fn slow_consumer(pause: Duration) -> Lag {
  var lag = Lag()
  for n in 0..10_000 {
    lag.record(reads, if n == 5500 { 10_005us + pause } else { 10_005us }, 10)
  }

  lag
}

test "a slow clock's lag adds up, until a restart" {
  lag = slow_consumer(pause: 0s)
  expect lag.seconds(reads).is_near(0.050, 0.001)
  expect lag.restarted().seconds(reads) == 0.0
}

test "a pause is left out, along with the stretch that it's in" {
  expect slow_consumer(pause: each(20ms, 1s)).seconds(reads).is_near(0.045, 0.001)
}

test "a stall that's made up adds no lag" {
  var lag = Lag()
  lag.record(reads, 210ms, 10)
  for n in 0..400 {
    lag.record(reads, if n < 20 { 0ms } else { 10ms }, 10)
  }

  expect lag.seconds(reads).is_near(0.0, 1e-5)
}
