// The receiving end of a voice call, for tests that choose each block that's sent.

import ratematch { Matcher, Placement, Settings }

pub const voice = Settings { rate: 48_000.0, target: 4800, capacity: 9600, longest_gap: 48_000_000 }

// Its consumer covers and then converts every 10 ms, from 5 ms.
pub data Receiver { matcher: Matcher = Matcher(voice), next_read: Duration = 5ms }

// Makes the reads that come before a block of 20 ms, and then writes it.
pub fn Receiver.receive(edit self, at: Duration, position: Int) -> Placement {
  while @next_read < at {
    _ = @matcher.cover_to(482)
    _ = @matcher.convert(@next_read, 480, lookahead: 1)
    @next_read += 10ms
  }

  @matcher.write_numbered(at, 960, position)
}

// When a clock that's `ppm` fast shows a time.
pub fn on_clock(time: Duration, ppm: F64) -> Duration {
  micros = F64(time.micros()) / (1.0 + ppm / 1e6)
  (micros.round().to_int() else panic("it's small")) * 1us
}
