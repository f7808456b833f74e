// Harmless places that always come at the same point of the sawtooth.

import random
import ratematch { Matcher, Settings }

const frames = Settings { rate: 48_000.0, target: 4800, capacity: 9600 }

// Plain writes and schedules, from a producer that's `ppm` fast.
data Link {
  matcher: Matcher = Matcher(frames),
  ppm: F64 = 100.0,
  block: Size = 4096,
  read: Size = 480,
  // Each block, and each read, is made in this many calls at once.
  pieces: Int = 1,
  // This many of each block's last items are written by themselves, when they're due.
  tail: Size = 0,
  // The items of each block that are harmless.
  first_harmless: Int = 0,
  harmless: Int = 1,
  // In seconds.
  now: F64 = 0.0,
  next_write: F64 = 0.0,
  next_read: F64 = 0.005,
}

// Returns how far the items that were really buffered averaged above the target.
fn Link.run(edit self, seconds: F64) -> F64 {
  end = @now + seconds
  var surplus = -F64(@matcher.settings.target)
  loop {
    next = min(min(@next_write, @next_read), end)
    surplus += F64(@matcher.ledger.buffered) * (next - @now) / seconds
    @now = next
    if @now == end { return surplus }
    at = Duration.from_float_seconds(@now) else panic("it's small")
    if @next_write <= @next_read { @write(at) } else { @schedule(at) }
  }
}

fn Link.write(edit self, at: Duration) {
  is_tail = @tail > 0 and @matcher.ledger.written % @block > 0
  count = if is_tail { @tail } else { @block - @tail }
  for _ in 0..@pieces { _ = @matcher.write(at, count / @pieces) }
  next = if @tail > 0 { @block - count } else { @block }
  @next_write += F64(next) / 48_000.0 / (1.0 + @ppm / 1e6)
}

fn Link.schedule(edit self, at: Duration) {
  (block, harmless) = (@block, @harmless)
  for _ in 0..@pieces {
    front = @matcher.ledger.written - @matcher.ledger.buffered - @first_harmless
    _ = @matcher.schedule(
      at,
      @read / @pieces,
      (place, _) => (front + place).floor_mod(block) < harmless,
    )
  }

  @next_read += F64(@read) / 48_000.0
}

test "the fill averages its target when only the start of each large block is harmless" {
  (target, ppm) = each((4800, 100.0), (7600, -100.0))
  var link = Link { matcher: Matcher(Settings { ..frames, target, capacity: 2 * target }), ppm }
  _ = link.run(900.0)
  expect link.run(300.0).abs() <= 200.0
  expect link.matcher.ledger.refused == 0 and link.matcher.underruns == 0
}

// Its drift is from 50 to 200 ppm, either way, and the target has room for a block of each stream.
fn any_link(edit rng: random.Rng) -> Link {
  (block, read) = (4 * rng.between(100, 1024), 4 * rng.between(100, [120, 1024][rng.below(2)]))
  target = max(block + read, 4800) + rng.below(3000)
  Link {
    matcher: Matcher(Settings { ..frames, target, capacity: 2 * target, response_time: 10s }),
    ppm: F64(rng.between(50, 200) * [-1, 1][rng.below(2)]),
    block,
    read,
    pieces: [1, 1, 4][rng.below(3)],
    first_harmless: rng.below(block),
  }
}

test "the fill averages its target, wherever in a block the harmless places are" (seed: u32) {
  var rng = random.new(seed), link = any_link(edit rng)
  link.harmless = 4
  if rng.chance(0.3) { link.tail = 4 * rng.below(link.block / 4) }
  _ = link.run(240.0)
  expect link.run(60.0).abs() <= F64(link.matcher.settings.target / 64) + 24.0
  expect link.matcher.ledger.refused == 0 and link.matcher.underruns == 0
}

test "slips that are out of date don't carry the average past the target" (seed: u32) {
  var rng = random.new(seed), link = any_link(edit rng)
  link.harmless = link.block
  _ = link.run(120.0)
  link.harmless = 0
  while link.matcher.slips_owed().abs() < 1500.0 { _ = link.run(1.0) }

  // A pause does some or all of the debt's work, and the consumer's may overflow the buffer.
  direction = if link.ppm > 0.0 { 1.0 } else { -1.0 }
  pause = rng.float() * if direction > 0.0 or rng.chance(0.5) { 0.06 } else { 0.5 }
  if direction > 0.0 { link.next_write += pause } else { link.next_read += pause }
  wait = [0.001, 0.3, 3.0][rng.below(3)] * rng.float()
  _ = link.run(max(link.next_write, link.next_read) - link.now + wait)

  // Then every place is harmless. The averages are over enough blocks for their ends not to matter.
  var unpaid = copy link
  link.harmless = link.block
  _ = link.run(0.5)
  _ = unpaid.run(0.5)
  link.harmless = 0
  expect direction * link.run(10.0) >= min(direction * unpaid.run(10.0), 0.0) - 24.0
}
