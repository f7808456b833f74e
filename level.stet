// Smooths the sawtooth out of a buffer's fill.
//
// This is two low-pass filters in a row, solved exactly in continuous time. Each fill counts for as
// long as it lasted. Sampling it at each transfer would instead turn the beat between two block
// sizes into a slow wave, which no filter could tell from a real change.

pub type Level {
  // Each filter's time constant, in seconds.
  time_constant: F64,
  at: Duration? = none,
  fill: F64 = 0.0,
  offsets: Offsets = Offsets { first: 0.0, second: 0.0 },
}

// How far each filter's output is above the fill.
data Offsets { first: F64, second: F64 }

pub fn Level.new(time_constant: F64) -> Level { Level { time_constant } }

pub fn Level.mean(self) -> F64 { @fill + @offsets.second }

// Records that the fill changed at a time, which may be before the latest change.
pub fn Level.record(edit self, at: Duration, fill: F64) {
  latest = @at else at
  var step = Offsets { first: @fill - fill, second: @fill - fill }
  if at < latest { step = @decayed(step, latest - at) }
  earlier = if at > latest { @decayed(@offsets, at - latest) } else { @offsets }
  @offsets = Offsets { first: earlier.first + step.first, second: earlier.second + step.second }
  @fill = fill
  @at = max(at, latest)
}

// Forgets the past, as if the fill had averaged `mean` until now.
pub fn Level.restart(edit self, fill: F64, mean: F64) {
  @fill = fill
  @offsets = Offsets { first: mean - fill, second: mean - fill }
}

fn Level.decayed(self, offsets: Offsets, elapsed: Duration) -> Offsets {
  age = elapsed.float_seconds() / @time_constant
  decay = (-age).exp()
  Offsets { first: offsets.first * decay, second: (offsets.second + offsets.first * age) * decay }
}
