// One block has a position that's nothing to do with the others'.

import ratematch { Matcher, Placement, Settings }
import ./call { Call, Receiver }

fn after_a_stray() -> Matcher {
  var matcher = Matcher(Settings { rate: 1000.0, target: 8, capacity: 16 })
  _ = matcher.write_numbered(0ms, 4, position: 0)
  _ = matcher.write_numbered(1ms, 1, position: 1000)
  for position in [4, 8, 12, 16] {
    expect matcher.write_numbered(position * 1ms, 4, position) == Placement { skipped: 4 }
  }

  matcher
}

test "once the capacity's worth of items were far behind, the next such block starts afresh" {
  var matcher = after_a_stray()
  expect matcher.write_numbered(20ms, 4, position: 20) == Placement { stored: 4 }
  expect matcher.write_numbered(24ms, 4, position: 24) == Placement { stored: 4 }
  expect matcher.ledger.buffered == 13 and matcher.ledger.skipped == 16
}

test "a new item clears the count of those that were far behind" {
  var matcher = after_a_stray()
  _ = matcher.write_numbered(17ms, 1, position: 1001)
  expect matcher.write_numbered(20ms, 4, position: 20) == Placement { skipped: 4 }
  expect matcher.write_numbered(24ms, 4, position: 24) == Placement { skipped: 4 }
  expect matcher.ledger.buffered == 6
}

// Sixteen positions lie between 83 and 100, which is just the capacity.
test "a block only counts as far behind if more than the capacity lies between it and the newest" {
  (second, stored, buffered, skipped) = each((82, 2, 5, 16), (83, 0, 3, 18))
  var matcher = Matcher(Settings { rate: 1000.0, target: 8, capacity: 16 })
  _ = matcher.write_numbered(0ms, 1, position: 100)
  for n, (position, count) in [(second, 1), (0, 4), (4, 4), (8, 4), (12, 3)] {
    expect matcher.write_numbered((n + 1) * 1ms, count, position) == Placement { skipped: count }
  }

  expect matcher.write_numbered(6ms, 2, position: 15).stored == stored
  expect matcher.write_numbered(7ms, 2, position: 17).stored == 2
  expect matcher.ledger.buffered == buffered and matcher.ledger.skipped == skipped
}

test "a stray costs a call ten blocks, whether or not it's within the longest gap" {
  stray = each(1_000_000_000, 17_280_000)
  var receiver = Receiver(Call {})
  for n in 0..receiver.call.blocks() {
    if n == 3001 {
      receiver.read_until(60s)
      _ = receiver.matcher.write_numbered(60s, 960, stray)
    }

    at = receiver.next_write
    expect receiver.write()?.skipped == if 3001 <= n <= 3010 { 960 } else { 0 }
    if at >= 10s { expect receiver.matcher.drift_ppm() is not none }
    if receiver.matcher.drift_ppm() is some(ppm) { expect ppm.is_near(100.0, 1.0) }
    if at >= 4m {
      expect receiver.matcher.smoothed_fill().is_near(4800.0, 24.0)
    }
  }

  expect receiver.matcher.ledger.skipped == 9600 and receiver.matcher.ledger.refused == 0
  expect receiver.matcher.underruns <= 1
}
