// Reports of 0 items, such as those from the callback of a stream that's paused.

import ratematch { Matcher, Settings }

// What a user can read from a matcher.
fn expect_same_readings(a: Matcher, b: Matcher) {
  expect a.ratio == b.ratio and a.goal == b.goal and a.phase == b.phase
  expect a.ledger == b.ledger and a.underruns == b.underruns and a.is_filling == b.is_filling
  expect a.last_write == b.last_write and a.last_read == b.last_read
  expect a.drift_ppm() == b.drift_ppm() and a.smoothed_fill() == b.smoothed_fill()
  expect a.slips_owed() == b.slips_owed()
}

test "a paused consumer that asks for 0 items comes back to the ratio that it left" {
  is_schedule = each(false, true)
  settings = Settings { rate: 48_000.0, target: 1440, capacity: 2880 }
  var polling = Matcher(settings), silent = Matcher(settings)
  for block in 0..14_000 {
    expect polling.write(block * 10ms, 480) == silent.write(block * 10ms, 480)
    at = block * 10ms + 5ms
    if 100s <= at < 120s {
      if is_schedule {
        expect polling.schedule(at, 0, (_, _) => true)?.taken == 0
      } else {
        expect polling.convert(at, 0, lookahead: 1)?.taken == 0
      }

      expect 0.999_999 < polling.ratio < 1.000_001
    } else {
      expect polling.convert(at, 480, lookahead: 1) == silent.convert(at, 480, lookahead: 1)
      expect_same_readings(polling, silent)
    }

    if at == 120_005ms { expect 1.000_002 < polling.ratio < 1.000_004 }
  }
}
