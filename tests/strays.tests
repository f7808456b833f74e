// One block has a position that's nothing to do with the others'.

import ratematch { Matcher, Placement, Settings }
import ./receiver { Receiver, on_clock }

fn after_a_stray() -> Matcher {
  var matcher = Matcher(Settings { rate: 1000.0, target: 8, capacity: 16 })
  _ = matcher.write_numbered(0ms, 4, position: 0)
  _ = matcher.write_numbered(1ms, 1, position: 1000)
  for position in [4, 8, 12, 16] {
    expect matcher.write_numbered(position * 1ms, 4, position) == Placement { skipped: 4 }
  }

  matcher
}

test "once the capacity's worth of items were far behind, the next such block starts afresh" {
  var matcher = after_a_stray()
  expect matcher.write_numbered(20ms, 4, position: 20) == Placement { stored: 4 }
  expect matcher.write_numbered(24ms, 4, position: 24) == Placement { stored: 4 }
  expect matcher.ledger.buffered == 13 and matcher.ledger.skipped == 16
}

test "a new item clears the count of those that were far behind" {
  var matcher = after_a_stray()
  _ = matcher.write_numbered(17ms, 1, position: 1001)
  expect matcher.write_numbered(20ms, 4, position: 20) == Placement { skipped: 4 }
  expect matcher.write_numbered(24ms, 4, position: 24) == Placement { skipped: 4 }
  expect matcher.ledger.buffered == 6
}

test "a stray costs a call ten blocks, whether or not it's within the longest gap" {
  stray = each(1_000_000_000, 17_280_000)
  var call = Receiver {}
  for n in 0..30_000 {
    if n == 3001 { _ = call.receive(60s, stray) }
    at = on_clock(n * 20ms, 100.0)
    expect call.receive(at, 960 * n).skipped == if 3001 <= n <= 3010 { 960 } else { 0 }
    if at >= 10s { expect call.matcher.drift_ppm() is not none }
    if call.matcher.drift_ppm() is some(ppm) { expect ppm.is_near(100.0, 1.0) }
    if at >= 4m { expect call.matcher.smoothed_fill().is_near(4800.0, 24.0) }
  }

  expect call.matcher.ledger.skipped == 9600 and call.matcher.ledger.refused == 0
  expect call.matcher.underruns <= 1
}
