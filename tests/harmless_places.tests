// Harmless places that always come at the same point of the sawtooth.

import ratematch { Matcher, Settings }

const frames = Settings { rate: 48_000.0, target: 4800, capacity: 9600 }

// Plain writes and schedules, from a producer that's `ppm` fast.
data Link {
  matcher: Matcher = Matcher(frames),
  ppm: F64 = 100.0,
  block: Size = 4096,
  read: Size = 480,
  // The items of each block that are harmless.
  first_harmless: Int = 0,
  harmless: Int = 1,
  // In seconds.
  now: F64 = 0.0,
  next_write: F64 = 0.0,
  next_read: F64 = 0.005,
}

// Returns how far the items that were really buffered averaged above the target.
fn Link.run(edit self, seconds: F64) -> F64 {
  end = @now + seconds
  var surplus = -F64(@matcher.settings.target)
  loop {
    next = min(min(@next_write, @next_read), end)
    surplus += F64(@matcher.ledger.buffered) * (next - @now) / seconds
    @now = next
    if @now == end { return surplus }
    at = Duration.from_float_seconds(@now) else panic("it's small")
    if @next_write <= @next_read { @write(at) } else { @schedule(at) }
  }
}

fn Link.write(edit self, at: Duration) {
  _ = @matcher.write(at, @block)
  @next_write += F64(@block) / 48_000.0 / (1.0 + @ppm / 1e6)
}

fn Link.schedule(edit self, at: Duration) {
  front = @matcher.ledger.written - @matcher.ledger.buffered - @first_harmless
  (block, harmless) = (@block, @harmless)
  _ = @matcher.schedule(at, @read, (place, _) => (front + place).floor_mod(block) < harmless)
  @next_read += F64(@read) / 48_000.0
}

test "the fill averages its target when only the start of each large block is harmless" {
  (target, ppm) = each((4800, 100.0), (7600, -100.0))
  var link = Link { matcher: Matcher(Settings { ..frames, target, capacity: 2 * target }), ppm }
  _ = link.run(900.0)
  expect link.run(300.0).abs() <= 200.0
  expect link.matcher.ledger.refused == 0 and link.matcher.underruns == 0
}
