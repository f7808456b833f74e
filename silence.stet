// Guesses what a silent producer has made, while reads deliver stand-ins for it.

import ./clocks { Clocks }
import ./settings { Settings }
import ./tempo { Tempo }
import ./timetable { Guess, Timetable }

pub type Silence {
  // The consumer's, since this began.
  tempo: Tempo,
  // As of the latest read.
  pub readonly guess: Guess,
}

// A silence that begins with a read at `at`. It's none if there has been no block to go by.
pub fn begin(settings: Settings, clocks: Clocks, timetable: Timetable, at: Duration) -> Silence? {
  tempo = Tempo(clocks.consumer.rough_slowness(settings, at))
  slowness = clocks.producer_slowness(settings, :silence(tempo))
  Silence { guess: try timetable.guess(settings, slowness, at), tempo }
}

// Brings the guess up to a read of `count` items.
pub fn Silence.record(
  edit self,
  settings: Settings,
  clocks: Clocks,
  timetable: Timetable,
  at: Duration,
  count: Size,
) {
  @tempo.record(settings, clocks.consumer.slowness, at, count)
  slowness = clocks.producer_slowness(settings, :silence(@tempo))
  @guess = timetable.guess(settings, slowness, at) else return
}
