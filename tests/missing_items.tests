// Steers through lost packets and unsent silence, beside a matcher that gets every block.

import random
import ratematch { Matcher, Settings }

const voice = Settings { rate: 48_000.0, target: 4800, capacity: 9600, longest_gap: 96_000 }

type Missing = nothing | lost | silence

fn Missing.has(self, block: Int) -> Bool {
  match self {
    :nothing => false
    :lost => block % 10 == 7
    :silence => block % 200 >= 125
  }
}

// A producer of 20 ms blocks, and a consumer that covers and then reads every 10 ms.
data Call {
  missing: Missing,
  cover: Size,
  settings: Settings = voice,
  ppm: F64 = 100.0,
  blocks: Int = 30_000,
  // Each block is late by up to this.
  lateness: Duration = 0s,
  // A block that follows a missing one is this much later, as when a radio has to wake.
  waking: Duration = 0s,
  // Each block starts with this many items that the one before it had too.
  overlap: Size = 0,
  // Reads are of whole items, and any of them may slip.
  is_scheduled: Bool = false,
}

// The readings after a write.
data Sample {
  at: Duration,
  buffered: Int,
  // The items from the front of the buffer to the end of the block.
  delay: Int,
  trim_ppm: F64,
  drift_ppm: F64?,
  smoothed_fill: F64,
}

// Returns a sample for each block that came. No item may be lost on the way.
fn Call.run(self) -> Map<Int, Sample> {
  var matcher = Matcher(@settings), samples = Map<Int, Sample>(), next_read = 5ms
  var rng = random.new(1), at = 0s
  for block in 0..@blocks {
    waking = if @missing.has(block - 1) { @waking } else { 0s }
    at = max(at, @due(block) + waking + @lateness * rng.below(1000) / 1000)
    while next_read < at {
      _ = matcher.cover_to(@cover)
      if @is_scheduled {
        _ = matcher.schedule(next_read, 480, (_, _) => true)
      } else {
        _ = matcher.convert(next_read, 480, lookahead: 1)
      }

      next_read += 10ms
    }

    if @missing.has(block) { continue }
    overlap = if block == 0 { 0 } else { @overlap }
    _ = matcher.write_numbered(at, 960 + overlap, position: 960 * block - overlap)
    samples[block] = Sample {
      at,
      buffered: matcher.ledger.buffered,
      delay: 960 * (block + 1) - (matcher.ledger.written - matcher.ledger.buffered),
      trim_ppm: (F64(matcher.ratio) - 1.0) * 1e6,
      drift_ppm: matcher.drift_ppm(),
      smoothed_fill: matcher.smoothed_fill(),
    }
  }

  expect matcher.ledger.refused == 0 and matcher.ledger.skipped == 0 and matcher.underruns == 0
  samples
}

fn Call.due(self, block: Int) -> Duration {
  micros = F64(block) * 20_000.0 / (1.0 + @ppm / 1e6)
  (micros.round().to_int() else panic("it's small")) * 1us
}

test "neither loss nor silence shifts the delay, the ratio or the drift" {
  call = Call { missing: each(:lost, :silence), cover: each(482, 4800) }
  whole = Call { ..call, missing: :nothing, cover: 0 }.run()
  for block, sample in call.run() {
    expect sample.at < 10s or sample.drift_ppm is not none
    if sample.drift_ppm is some(ppm) { expect ppm.is_near(100.0, 1.0) }
    if sample.at < 2m { continue }
    expect 75.0 <= sample.trim_ppm <= 125.0
    expect (sample.buffered - whole[block].buffered).abs() <= 96
  }
}

test "how far the consumer covers makes no difference to the steering" {
  call = Call { missing: each(:nothing, :lost, :silence), cover: 482, blocks: 3000 }
  least = call.run()
  for block, sample in Call { ..call, cover: each(5000, 9600) }.run() {
    expect sample.trim_ppm.is_near(least[block].trim_ppm, 0.001)
    expect sample.smoothed_fill.is_near(least[block].smoothed_fill, 0.001)
  }
}

test "drops and repeats keep the delay too, however far the consumer covers" {
  (missing, cover) = (each(Missing.all), each(482, 9600))
  call = Call { missing, cover, ppm: each(-300.0, 300.0), blocks: 9000, is_scheduled: true }
  whole = Call { ..call, missing: :nothing, cover: 0 }.run()
  for block, sample in call.run() {
    if sample.at >= 2m { expect (sample.delay - whole[block].delay).abs() <= 48 }
  }
}

test "the block after a silence doesn't shift the delay by being late or long" {
  base = Call { missing: :silence, cover: 482, blocks: 9000 }
  call = each(Call { ..base, waking: 15ms }, Call { ..base, overlap: 960 })
  whole = Call { ..call, missing: :nothing }.run()
  for block, sample in call.run() {
    // The late block itself finds fewer items buffered.
    if sample.at < 2m or block % 200 == 0 { continue }
    expect (sample.buffered - whole[block].buffered).abs() <= 24
    expect 50.0 <= sample.trim_ppm <= 150.0
  }
}

// With every block there, this lateness moves the ratio between 44 and 159 ppm. It goes on being
// steered through a silence, by the few blocks before it, so that adds a little more than loss
// does.
test "among late reports, missing items don't shift the delay or add much wobble" {
  call = Call { missing: each(:lost, :silence), cover: 482, blocks: 15_000, lateness: 8ms }
  whole = Call { ..call, missing: :nothing }.run()
  for block, sample in call.run() {
    if sample.at < 2m { continue }
    expect (sample.buffered - whole[block].buffered).abs() <= 24
    expect 0.0 <= sample.trim_ppm <= if call.missing is :silence { 210.0 } else { 200.0 }
  }
}

// It has run for a minute, and then covered for a second of silence. The next block is due at 61 s.
fn matcher_in_silence(cover: Size) -> Matcher {
  var matcher = Matcher(voice)
  for tick in 0..6100 {
    if tick < 6000 and tick % 2 == 0 { _ = matcher.write_numbered(tick * 10ms, 960, 480 * tick) }
    _ = matcher.cover_to(cover)
    _ = matcher.convert(tick * 10ms + 5ms, 480, lookahead: 1)
  }

  matcher
}

test "the goal and the smoothed fill hold through a silence, even if an old block comes again" {
  var matcher = matcher_in_silence(each(482, 9600))
  goal = matcher.goal
  expect matcher.write_numbered(61s, 960, position: 960 * 2999).skipped == 960
  expect matcher.goal == goal and 0.999_99 < goal < 1.000_01
  expect matcher.smoothed_fill().is_near(4800.0, 5.0)
}

test "in a silence, only a read that delivers stand-ins changes the goal" {
  var matcher = matcher_in_silence(482)
  goal = matcher.goal

  // The consumer has missed five reads.
  _ = matcher.cover_to(482)
  expect matcher.convert(61_055ms, 0) is not none and matcher.goal == goal
  if each(true, false) {
    expect matcher.convert(61_055ms, 960) is none and matcher.goal == goal
  } else {
    expect matcher.convert(61_055ms, 480) is not none and matcher.goal > goal
  }
}

test "a silence that ends with a jump or a new sender isn't taken for a shortage" {
  var matcher = matcher_in_silence(4800)
  match each(0, 1, 2) {
    0 => _ = matcher.write_numbered(61s, 960, position: 1 << 40)
    1 => _ = matcher.write(61s, 960)
    else => {
      matcher.forget_numbering()
      _ = matcher.write_numbered(61s, 960, position: 0)
    }
  }

  expect matcher.smoothed_fill().is_near(4800.0, 300.0)
}

test "the smoothed fill falls to what's buffered, once a silence outlasts the longest gap" {
  var matcher = matcher_in_silence(4800)
  for tick in 6100..7500 {
    _ = matcher.cover_to(4800)
    _ = matcher.convert(tick * 10ms + 5ms, 480, lookahead: 1)
  }

  expect matcher.underruns == 1
  expect matcher.smoothed_fill().is_near(F64(matcher.ledger.buffered), 1.0)
}

// Its blocks are uneven, and go missing in bursts. Some come after the next one, or come twice.
test "whatever goes missing, the delay is what it would have been" (seed: u16) {
  var rng = random.new(seed)
  settings = Settings { rate: 1000.0, target: 200, capacity: 400, longest_gap: 100_000 }
  var lossy = Matcher(settings), whole = Matcher(settings)
  nanos_per_item = rng.between(999_700, 1_000_300)
  (losing, finding) = (0.1 * rng.float(), 0.1 + 0.9 * rng.float())
  var position = 0, last_count = 0, is_missing = false, next_read = 5ms
  while position < 150_000 {
    count = rng.between(10, 40)
    at = (position + count) * nanos_per_item / 1000 * 1us
    while next_read < at {
      _ = lossy.cover_to(rng.between(27, 400))
      _ = lossy.convert(next_read, 25, lookahead: 1)
      _ = whole.convert(next_read, 25, lookahead: 1)
      next_read += 25ms
    }

    _ = whole.write(at, count)
    is_missing = position > 1000 and rng.chance(if is_missing { 1.0 - finding } else { losing })
    if not is_missing {
      _ = lossy.write_numbered(at, count, position)
      if rng.chance(0.3) {
        _ = lossy.write_numbered(at, last_count, position - last_count)
      }

      if at > 2m { expect (lossy.ledger.read - whole.ledger.read).abs() <= 4 }
    }

    position += count
    last_count = count
  }

  expect lossy.underruns == 0 and lossy.ledger.refused == 0
}
