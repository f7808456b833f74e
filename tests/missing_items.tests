// Steers through lost packets and unsent silence, beside a matcher that gets every block.

import random
import ratematch { Matcher, Settings }
import ./call { Call, Consumer, Producer, Receiver, Stretch, listed, voice }

type Missing = nothing | lost | silence

// It loses one block in ten, or is silent for the last 1.5 s of every 4 s.
fn call_with(missing: Missing, cover: Size = 482, length: Duration = 10m) -> Call {
  silences: List<Stretch> = match missing {
    :nothing => []
    :lost => [Stretch { first: 7, end: 8, cycle: 10 }]
    :silence => [Stretch { first: 125, end: 200, cycle: 200 }]
  }

  Call { producer: Producer { silences }, consumer: Consumer { cover }, length }
}

// The readings after a write.
data Sample {
  at: Duration,
  buffered: Int,
  // The items from the front of the buffer to the end of the block.
  delay: Int,
  trim_ppm: F64,
  drift_ppm: F64?,
  smoothed_fill: F64,
}

// Returns a sample for each block that came. No item may be lost on the way. Each block but the
// first starts with `overlap` items that the one before it had too.
fn samples(call: Call, overlap: Size = 0) -> Map<Int, Sample> {
  var receiver = Receiver(call), found = Map<Int, Sample>()
  for block in 0..call.blocks() {
    at = receiver.next_write
    if receiver.write(if block == 0 { 0 } else { overlap }) is none { continue }
    matcher = receiver.matcher
    found[block] = Sample {
      at,
      buffered: matcher.ledger.buffered,
      delay: 960 * (block + 1) - receiver.items_gone(),
      trim_ppm: (F64(matcher.ratio) - 1.0) * 1e6,
      drift_ppm: matcher.drift_ppm(),
      smoothed_fill: matcher.smoothed_fill(),
    }
  }

  receiver.expect_nothing_lost()
  found
}

test "neither loss nor silence shifts the delay, the ratio or the drift" {
  call = call_with(each(:lost, :silence), cover: each(482, 4800))
  whole = samples(call_with(:nothing, cover: 0))
  for block, sample in samples(call) {
    expect sample.at < 10s or sample.drift_ppm is not none
    if sample.drift_ppm is some(ppm) { expect ppm.is_near(100.0, 1.0) }
    if sample.at < 2m { continue }
    expect 75.0 <= sample.trim_ppm <= 125.0
    expect (sample.buffered - whole[block].buffered).abs() <= 96
  }
}

test "how far the consumer covers makes no difference to the steering" {
  missing = each(Missing.all)
  least = samples(call_with(missing, cover: 482, length: 1m))
  for block, sample in samples(call_with(missing, cover: each(5000, 9600), length: 1m)) {
    expect sample.trim_ppm.is_near(least[block].trim_ppm, 0.001)
    expect sample.smoothed_fill.is_near(least[block].smoothed_fill, 0.001)
  }
}

test "drops and repeats keep the delay too, however far the consumer covers" {
  var call = call_with(each(Missing.all), cover: each(482, 9600), length: 3m)
  call.producer.ppm = each(-300.0, 300.0)
  call.consumer.is_scheduled = true
  whole =
    samples(Call { ..call.with_every_block(), consumer: Consumer { ..call.consumer, cover: 0 } })
  for block, sample in samples(call) {
    if sample.at >= 2m { expect (sample.delay - whole[block].delay).abs() <= 48 }
  }
}

// The block that ends each silence is late, as when a radio has to wake.
fn waking(block: Int) -> Duration {
  if block > 0 and block % 200 == 0 { 15ms } else { 0s }
}

test "the block after a silence doesn't shift the delay by being late or long" {
  (is_late, overlap) = each((true, 0), (false, 960))
  var call = call_with(:silence, length: 3m)
  whole = samples(call.with_every_block(), overlap)
  if is_late { call.producer.delay = waking }
  for block, sample in samples(call, overlap) {
    // The late block itself finds fewer items buffered.
    if sample.at < 2m or block % 200 == 0 { continue }
    expect (sample.buffered - whole[block].buffered).abs() <= 24
    expect 50.0 <= sample.trim_ppm <= 150.0
  }
}

// With every block there, this lateness moves the ratio between 44 and 159 ppm. It goes on being
// steered through a silence, by the few blocks before it, so that adds a little more than loss
// does.
test "among late reports, missing items don't shift the delay or add much wobble" {
  missing = each(Missing.lost, :silence)
  var call = call_with(missing, length: 5m), rng = random.new(1)
  call.producer.delay =
    listed(_, List.filled_by(call.blocks() + 1, _ => 8ms * rng.below(1000) / 1000))
  whole = samples(call.with_every_block())
  for block, sample in samples(call) {
    if sample.at < 2m { continue }
    expect (sample.buffered - whole[block].buffered).abs() <= 24
    expect 0.0 <= sample.trim_ppm <= if missing is :silence { 210.0 } else { 200.0 }
  }
}

test "talk that's shorter than the target stays in the buffer while reads are waiting" {
  producer = Producer { silences: [Stretch { first: 4, end: Int.max_value() }] }
  var receiver = Receiver(Call { producer })
  while receiver.now() < 1m {
    receiver.read()
    expect receiver.matcher.is_filling and receiver.items_gone() == 0
  }

  expect receiver.matcher.underruns == 0 and receiver.matcher.ledger.buffered == 3840
}

// It has run for a minute, and then covered for a second of silence. The next block is due at 61 s.
// The silence lasts for 14 s more, but the longest gap is just 2 s.
fn in_silence(cover: Size) -> Receiver {
  var receiver = Receiver(Call {
    settings: Settings { ..voice, longest_gap: 96_000 },
    producer: Producer { ppm: 0.0, silences: [Stretch { first: 3000, end: 3750 }] },
    consumer: Consumer { cover },
  })

  receiver.read_until(61s)
  receiver
}

test "the goal and the smoothed fill hold through a silence, even if an old block comes again" {
  var matcher = in_silence(each(482, 9600)).matcher
  goal = matcher.goal
  expect matcher.write_numbered(61s, 960, position: 960 * 2999).skipped == 960
  expect matcher.goal == goal and 0.999_99 < goal < 1.000_01
  expect matcher.smoothed_fill().is_near(4800.0, 5.0)
}

test "in a silence, only a read that delivers stand-ins changes the goal" {
  var matcher = in_silence(482).matcher
  goal = matcher.goal

  // The consumer has missed five reads.
  _ = matcher.cover_to(482)
  expect matcher.convert(61_055ms, 0) is not none and matcher.goal == goal
  if each(true, false) {
    expect matcher.convert(61_055ms, 960) is none and matcher.goal == goal
  } else {
    expect matcher.convert(61_055ms, 480) is not none and matcher.goal > goal
  }
}

test "a silence that ends with a jump or a new sender isn't taken for a shortage" {
  var matcher = in_silence(4800).matcher
  match each(0, 1, 2) {
    0 => _ = matcher.write_numbered(61s, 960, position: 1 << 40)
    1 => _ = matcher.write(61s, 960)
    else => {
      matcher.forget_numbering()
      _ = matcher.write_numbered(61s, 960, position: 0)
    }
  }

  expect matcher.smoothed_fill().is_near(4800.0, 300.0)
}

test "the smoothed fill falls to what's buffered, once a silence outlasts the longest gap" {
  var receiver = in_silence(4800)
  receiver.read_until(75s)
  matcher = receiver.matcher
  expect matcher.underruns == 1
  expect matcher.smoothed_fill().is_near(F64(matcher.ledger.buffered), 1.0)
}

// Its blocks are uneven, and go missing in bursts. Some come after the next one, or come twice.
test "whatever goes missing, the delay is what it would have been" (seed: u16) {
  var rng = random.new(seed)
  settings = Settings { rate: 1000.0, target: 200, capacity: 400, longest_gap: 100_000 }
  var lossy = Matcher(settings), whole = Matcher(settings)
  nanos_per_item = rng.between(999_700, 1_000_300)
  (losing, finding) = (0.1 * rng.float(), 0.1 + 0.9 * rng.float())
  var position = 0, last_count = 0, is_missing = false, next_read = 5ms
  while position < 150_000 {
    count = rng.between(10, 40)
    at = (position + count) * nanos_per_item / 1000 * 1us
    while next_read < at {
      _ = lossy.cover_to(rng.between(27, 400))
      _ = lossy.convert(next_read, 25, lookahead: 1)
      _ = whole.convert(next_read, 25, lookahead: 1)
      next_read += 25ms
    }

    _ = whole.write(at, count)
    is_missing = position > 1000 and rng.chance(if is_missing { 1.0 - finding } else { losing })
    if not is_missing {
      _ = lossy.write_numbered(at, count, position)
      if rng.chance(0.3) {
        _ = lossy.write_numbered(at, last_count, position - last_count)
      }

      if at > 2m { expect (lossy.ledger.read - whole.ledger.read).abs() <= 4 }
    }

    position += count
    last_count = count
  }

  expect lossy.underruns == 0 and lossy.ledger.refused == 0
}
