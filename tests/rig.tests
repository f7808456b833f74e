// Two simulated streams around a matcher. The rig knows their true clocks, and the matcher doesn't.

import random
import ratematch { Matcher, Settings }

pub const audio = Settings { rate: 48_000.0, target: 2400, capacity: 4800 }

// How late a stream's reports are, from not at all to its `lateness`.
pub type Pattern =
  | scattered
  // This share of them is as late as can be, and the rest are punctual.
  | all_or_nothing(F64)
  // A sawtooth with this many cycles in a second, as from polling. It falls if that's negative.
  | creeping(F64)

pub data Stream {
  block: Size,
  // How fast its clock really is.
  ppm: F64 = 0.0,
  // Each report is late by up to this.
  lateness: Duration = 0s,
  pattern: Pattern = :scattered,
  // Each report is made in this many calls at once.
  pieces: Int = 1,
  // This many of each block's last items are reported by themselves, when they're due.
  tail: Size = 0,
  is_tail_next: Bool = false,
  // When its next report is due, in seconds.
  due: F64 = 0.0,
}

pub type Side = producer | consumer

// What happened during one call of `run`.
pub data Trace {
  low_ppm: F64 = F64.infinity(),
  high_ppm: F64 = -F64.infinity(),
  // The fill's average over time, which the rig works out for itself.
  mean_fill: F64 = 0.0,
  // The furthest that an estimate of the drift was from the truth, in ppm.
  drift_error: F64 = 0.0,
}

pub data Rig {
  matcher: Matcher,
  producer: Stream,
  consumer: Stream,
  rng: random.Rng,
  now: F64 = 0.0,
  next_write: F64 = 0.0,
  next_read: F64 = 0.0,
  buffered: Int = 0,
  // With this, reads are of whole items, and one in this many is harmless. 0 means that none is.
  harmless_every: Int? = none,
  // Each harmless place is the first of this many in a row, and this is the number of one of them.
  harmless_in_a_row: Int = 1,
  first_harmless: Int = 0,
  // The number in the stream of the item at the front of the buffer.
  front: Int = 0,
}

pub fn Rig.new(settings: Settings, producer: Stream, consumer: Stream, seed: Int = 1) -> Rig {
  Rig { matcher: Matcher(settings), producer, consumer, rng: random.new(seed) }
}

pub fn Rig.run(edit self, time: Duration) -> Trace {
  end = @now + time.float_seconds()
  var trace = Trace {}
  loop {
    next = min(min(@next_write, @next_read), end)
    trace.mean_fill += F64(@buffered) * (next - @now) / time.float_seconds()
    @now = next
    if @now == end { return trace }
    if @next_write <= @next_read { @write() } else { @read() }
    expect @buffered == @matcher.ledger.buffered
    trace.low_ppm = min(trace.low_ppm, @trim_ppm())
    trace.high_ppm = max(trace.high_ppm, @trim_ppm())
    if @matcher.drift_ppm() is some(estimate) {
      trace.drift_error = max(trace.drift_error, (estimate - @true_drift_ppm()).abs())
    }
  }
}

pub fn Rig.trim_ppm(self) -> F64 { (F64(@matcher.ratio) - 1.0) * 1e6 }

pub fn Rig.true_drift_ppm(self) -> F64 {
  ((1e6 + @producer.ppm) / (1e6 + @consumer.ppm) - 1.0) * 1e6
}

pub fn Rig.pause_producer(edit self, time: Duration) {
  @producer.due += time.float_seconds()
  @next_write += time.float_seconds()
}

pub fn Rig.pause_consumer(edit self, time: Duration) {
  @consumer.due += time.float_seconds()
  @next_read += time.float_seconds()
}

// Holds up the producer's reports. Unlike a pause, it's made up as soon as it ends.
pub fn Rig.stall_producer(edit self, time: Duration) { @next_write += time.float_seconds() }

// Runs for at least `time`, and one side pauses each time that `gap` has passed. Returns the
// furthest that an estimate of the drift was from the truth, in ppm.
pub fn Rig.run_with_pauses(
  edit self,
  time: Duration,
  side: Side,
  pause: Duration,
  gap: fn() -> Duration,
) -> F64 {
  end = @now + time.float_seconds()
  var error = 0.0
  while @now < end {
    error = max(error, @run(gap()).drift_error)
    if side is :producer { @pause_producer(pause) } else { @pause_consumer(pause) }
  }

  error
}

fn Rig.write(edit self) {
  for _ in 0..@producer.pieces { @buffered += @matcher.write(@timestamp(), @producer.piece()) }
  @next_write = max(@now, @producer.tick(@matcher.settings.rate, edit @rng))
}

fn Rig.read(edit self) {
  before = @trim_ppm()
  elapsed = @timestamp() - (@matcher.last_read else @timestamp())
  for _ in 0..@consumer.pieces {
    taken = if @harmless_every is some(gap) { @read_whole(gap) } else { @read_converted() }
    @buffered -= taken
    @front += taken
  }

  // The allowance is for the rig's own rounding.
  limit = F64(@matcher.settings.max_slew) * elapsed.float_seconds()
  expect (@trim_ppm() - before).abs() <= limit + 1e-9
  @next_read = max(@now, @consumer.tick(@matcher.settings.rate, edit @rng))
}

fn Rig.read_converted(edit self) -> Int {
  @matcher.convert(@timestamp(), @consumer.piece())?.taken else 0
}

fn Rig.read_whole(edit self, gap: Int) -> Int {
  (front, in_a_row) = (@front - @first_harmless, @harmless_in_a_row)
  made = @matcher.schedule(@timestamp(), @consumer.piece(), (place, _) => {
    gap > 0 and (front + place).floor_mod(gap) < in_a_row
  }) else return 0

  expect (made.drops + made.repeats).all(place => (front + place).floor_mod(gap) < in_a_row)
  made.taken
}

fn Rig.timestamp(self) -> Duration {
  Duration.from_float_seconds(@now) else panic("a test is shorter than a Duration's range")
}

// How many items its next report has.
fn Stream.count(self) -> Size {
  if @is_tail_next { @tail } else { @block - @tail }
}

fn Stream.piece(self) -> Size { @count() / @pieces }

// Moves on by a report, and returns when the next one will be made.
fn Stream.tick(edit self, rate: F64, edit rng: random.Rng) -> F64 {
  @is_tail_next = @tail > 0 and not @is_tail_next
  @due += F64(@count()) / (rate * (1.0 + @ppm / 1e6))
  share = match @pattern {
    :scattered => rng.float()
    :all_or_nothing(chance) => if rng.chance(chance) { 1.0 } else { 0.0 }
    :creeping(cycles) => @due * cycles - (@due * cycles).floor()
  }

  @due + share * @lateness.float_seconds()
}
