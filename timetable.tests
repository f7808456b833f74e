const blocks = Settings { rate: 1000.0, target: 100, capacity: 200 }

// It has had a block of 20 items in every `period`, and the last was at 2 s.
fn steady(period: Duration = 20ms) -> Timetable {
  var timetable = Timetable()
  for n in 0..=100 {
    _ = timetable.record(blocks, 1.0, 2s - (100 - n) * period, 20, 20)
  }

  timetable
}

test "the items before a punctual block were due until half a block before it" {
  var timetable = steady()
  expect timetable.record(blocks, 1.0, 3s, advance: 1000, new: 20).age.is_near(0.010, 1e-9)
}

test "a late block hardly moves the time when they were due" {
  var timetable = steady()
  expect timetable.record(blocks, 1.0, 3040ms, advance: 1000, new: 20).age.is_near(0.050, 0.002)
}

test "a slow clock's items are due later" {
  var timetable = steady(20_020us)
  expect timetable.record(blocks, 1.001, 12_010ms, 10_000, 20).age.is_near(0.010, 1e-4)
}

test "after a pause, items are due by the blocks that follow it" {
  var timetable = steady()
  _ = timetable.record(blocks, 1.0, 10m, advance: 20, new: 20)
  expect timetable.record(blocks, 1.0, 10m + 1s, advance: 1000, new: 20).age.is_near(0.010, 1e-9)
}

test "a guess goes at the latest slowness, whatever was assumed before it" {
  var timetable = Timetable()
  assumed = each(0.9, 1.0, 1.1)
  for n in 0..=100 { _ = timetable.record(blocks, assumed, n * 22ms, 20, 20) }
  expect timetable.guess(blocks, 1.1, 3311ms) is some(guess) and guess.items.is_near(1000.0, 1e-6)
}

test "the block after a silence is judged by the guess" {
  var timetable = steady(20_020us)
  guess = timetable.guess(blocks, 1.001, 12_000ms)
  expect timetable.record(blocks, 1.0, 12_010ms, 10_000, 20, guess).age.is_near(0.010, 1e-4)
}

test "after a long guess, a late block hardly moves the past, and the next few outweigh it" {
  var timetable = steady()
  long_guess = timetable.guess(blocks, 1.0, 302s)
  expect timetable.record(blocks, 1.0, 302_040ms, 300_000, 20, long_guess).age.is_near(0.050, 0.002)
  for n in 0..19 {
    _ = timetable.record(blocks, 1.0, 302_040ms + max(n - 1, 0) * 20ms, 20, 20)
  }

  expect timetable.guess(blocks, 1.0, 303_390ms) is some(guess) and guess.items.is_near(1000.0, 4.0)
}
