// One simulated voice call, for the tests of numbered blocks and covering. A Call says what
// happens, and a Receiver reports that to a matcher. The defaults are a call in which nothing goes
// wrong.

import random
import ratematch { Matcher, Placement, Settings }

pub const voice = Settings { rate: 48_000.0, target: 4800, capacity: 9600, longest_gap: 48_000_000 }

// It has room for a source at another rate. Its consumer has to cover to 530.
pub const wide = Settings { ..voice, max_trim: 100_000 }

// The blocks or reads from `first` up to `end`, which are counted from 0. With a `cycle`, it's
// those of each run of that many.
pub data Stretch { first: Int, end: Int, cycle: Int? = none }

pub fn Stretch.has(self, n: Int) -> Bool {
  @first <= (@cycle.map(cycle => n % cycle) else n) < @end
}

// Block n has 960 items from position 960 × n, and is due at n × 20 ms.
pub data Producer {
  // How fast its clock really is.
  ppm: F64 = 100.0,
  // The blocks that aren't sent.
  silences: List<Stretch> = [],
  // How much later block n is dated. That's a pause if it lasts.
  delay: fn(Int) -> Duration = on_time,
  // Each block after the first is also late by up to this, at random.
  lateness: Duration = 0s,
}

// Every 10 ms, from 5 ms, it covers and then reads 480 items. Its timing is given as a producer's.
pub data Consumer {
  ppm: F64 = 0.0,
  // The reads that aren't made.
  missed: Stretch = Stretch { first: 0, end: 0 },
  delay: fn(Int) -> Duration = on_time,
  lateness: Duration = 0s,
  cover: Size = 482,
  // Reads are of whole items, and any of them may slip. Otherwise they're conversions.
  is_scheduled: Bool = false,
}

pub data Call {
  settings: Settings = voice,
  producer: Producer = Producer {},
  consumer: Consumer = Consumer {},
  length: Duration = 10m,
  // Every timestamp is rounded down to this.
  resolution: Duration = 1us,
  // The drift that the matcher is told to expect, before any report.
  expected_ppm: F64? = none,
  // It's for the lateness, which doesn't depend on which reports are left out.
  seed: Int = 1,
}

pub fn Call.blocks(self) -> Int { @length.ms() / 20 }

pub fn Call.reads(self) -> Int { @length.ms() / 10 }

pub fn Call.drift_ppm(self) -> F64 { ((1e6 + @producer.ppm) / (1e6 + @consumer.ppm) - 1.0) * 1e6 }

pub fn Call.with_every_block(self) -> Call {
  Call { ..self, producer: Producer { ..@producer, silences: [] } }
}

// Makes a call's reports in the order of their times, with a write first in a tie.
pub data Receiver {
  call: Call,
  matcher: Matcher,
  rng: random.Rng,
  // The numbers of the next block and the next read, and their times.
  block: Int = 0,
  tick: Int = 0,
  next_write: Duration = 0s,
  next_read: Duration = 0s,
}

pub fn Receiver.new(call: Call) -> Receiver {
  var receiver = Receiver { call, matcher: Matcher(call.settings), rng: random.new(call.seed) }
  if call.expected_ppm is some(ppm) { receiver.matcher.expect_drift(ppm) }
  receiver.next_write = call.producer.delay(0)
  receiver.time_next_read()
  receiver
}

// When the next read is due, by the consumer's own clock.
pub fn Receiver.now(self) -> Duration { @tick * 10ms + 5ms }

pub fn Receiver.is_next_block_sent(self) -> Bool {
  not @call.producer.silences.any(silence => silence.has(@block))
}

// Goes on to the end of the next block, and returns its placement if it's sent. The block starts
// with `overlap` items that the one before it had too.
pub fn Receiver.write(edit self, overlap: Size = 0) -> Placement? {
  while @next_read < @next_write { @make_read() }
  @make_write(overlap)
}

// Goes on to the end of the next read.
pub fn Receiver.read(edit self) {
  @write_until_read()
  @make_read()
}

// Makes just the writes that come before the next read.
pub fn Receiver.write_until_read(edit self) {
  while @next_write <= @next_read { _ = @make_write(overlap: 0) }
}

// Goes on until the next read is due at `time` or later, by the consumer's own clock.
pub fn Receiver.read_until(edit self, time: Duration) {
  while @now() < time { @read() }
}

// How many items have ever left the buffer.
pub fn Receiver.items_gone(self) -> Int { @matcher.ledger.written - @matcher.ledger.buffered }

pub fn Receiver.expect_nothing_lost(self) {
  expect @matcher.ledger.refused == 0 and @matcher.ledger.skipped == 0 and @matcher.underruns == 0
}

fn Receiver.make_write(edit self, overlap: Size) -> Placement? {
  placement = if @is_next_block_sent() {
    @matcher.write_numbered(@timestamp(@next_write), 960 + overlap, 960 * @block - overlap)
  } else {
    none
  }

  @block += 1
  due = on_clock(@block * 20ms, @call.producer.ppm) + @call.producer.delay(@block)
  @next_write = max(@next_write, due + up_to(edit @rng, @call.producer.lateness))
  placement
}

fn Receiver.make_read(edit self) {
  if not @call.consumer.missed.has(@tick) {
    _ = @matcher.cover_to(@call.consumer.cover)
    if @call.consumer.is_scheduled {
      _ = @matcher.schedule(@timestamp(@next_read), 480, (_, _) => true)
    } else {
      _ = @matcher.convert(@timestamp(@next_read), 480, lookahead: 1)
    }
  }

  @tick += 1
  @time_next_read()
}

fn Receiver.time_next_read(edit self) {
  due = on_clock(@now(), @call.consumer.ppm) + @call.consumer.delay(@tick)
  @next_read = max(@next_read, due + up_to(edit @rng, @call.consumer.lateness))
}

fn Receiver.timestamp(self, at: Duration) -> Duration { at - at % @call.resolution }

fn on_time(_: Int) -> Duration { 0s }

// A `delay` for a test whose bounds were set for one sample of lateness.
pub fn listed(n: Int, delays: List<Duration>) -> Duration { delays[n] }

fn up_to(edit rng: random.Rng, most: Duration) -> Duration { most * rng.below(1001) / 1000 }

// When a clock that's `ppm` fast shows a time.
pub fn on_clock(time: Duration, ppm: F64) -> Duration {
  micros = F64(time.micros()) / (1.0 + ppm / 1e6)
  (micros.round().to_int() else panic("it's small")) * 1us
}
