// Smooths the sawtooth out of a buffer's fill.
//
// This is two low-pass filters in a row, solved exactly in continuous time. Each fill counts for as
// long as it lasted. Sampling it at each transfer would instead turn the beat between two block
// sizes into a slow wave, which no filter could tell from a real change.
//
// Stand-ins that cover for missing items are left out, since they go in whenever the user likes.
// Once a later block shows that the items are missing, they're counted from when they were due.

import ./timetable { Due, Guess }

pub type Level {
  // Each filter's time constant, in seconds.
  time_constant: F64,
  at: Duration? = none,
  fill: F64 = 0.0,
  offsets: Offsets = Offsets { first: 0.0, second: 0.0 },
  // The stand-ins that `fill` leaves out.
  uncounted: F64 = 0.0,
  // The mean at the last block or restart. It stands while the filters are short of stand-ins.
  held: F64 = 0.0,
}

// How far each filter's output is above the fill.
data Offsets { first: F64, second: F64 }

pub fn Level.new(time_constant: F64) -> Level { Level { time_constant } }

pub fn Level.mean(self) -> F64 {
  if @uncounted > 0.0 { @held } else { @fill + @offsets.second }
}

// What the mean would be if the items of a guess had come on time. `covered` is how many stand-ins
// are past the newest item.
pub fn Level.mean_with(self, guess: Guess, covered: Size) -> F64 {
  // A restart may have counted some of those already.
  missing = guess.items - (F64(covered) - @uncounted)
  var level = self
  if missing > 0.0 {
    level.record(guess.at, @fill + @uncounted + missing)
    level.backdate(guess.at, missing, Due { age: 0.0, spacing: guess.spacing })
  }

  level.fill + level.offsets.second
}

// Records that the fill changed at a time, which may be before the latest change.
pub fn Level.record(edit self, at: Duration, fill: F64) {
  latest = @at else at
  counted = fill - @uncounted
  var step = Offsets { first: @fill - counted, second: @fill - counted }
  if at < latest { step = @decayed(step, (latest - at).float_seconds()) }
  if at > latest { @offsets = @decayed(@offsets, (at - latest).float_seconds()) }
  @add(step)
  @fill = counted
  @at = max(at, latest)
}

// Records that stand-ins were appended past the newest item.
pub fn Level.cover(edit self, stand_ins: Size) { @uncounted += F64(stand_ins) }

// Records a numbered block. It had `kept` new items that weren't refused, `appended` stand-ins and
// items, and left `covered` stand-ins past them. Whatever else it adds to the fill was missing.
pub fn Level.record_block(
  edit self,
  at: Duration,
  fill: F64,
  kept: Size,
  appended: Size,
  covered: Size,
  due: Due,
) {
  passed = max(@uncounted - F64(covered), 0.0)
  @uncounted = min(@uncounted, F64(covered))
  @record(at, fill)
  missing = passed + F64(appended - kept)
  if missing > 0.0 { @backdate(at, missing, due) }
  @held = @fill + @offsets.second
}

// Counts the stand-ins that were left out, when no block is going to say when they were due.
pub fn Level.stop_covering(edit self) {
  if @uncounted > 0.0 { @restart(@fill + @uncounted, mean: @held) }
}

// Forgets the past, as if the fill had averaged `mean` until now.
pub fn Level.restart(edit self, fill: F64, mean: F64) {
  @fill = fill
  @offsets = Offsets { first: mean - fill, second: mean - fill }
  @uncounted = 0.0
  @held = mean
}

// Takes items that were recorded as one step at `at`, and spreads them evenly over when they were
// due. What's left of that ramp is the average of what's left of a step at each of its moments.
fn Level.backdate(edit self, at: Duration, items: F64, due: Due) {
  length = items * due.spacing / @time_constant
  first = -(-length).expm1() / length
  ramp = Offsets { first: -items * first, second: -items * (2.0 * first - (-length).exp()) }
  since = ((@at else at) - at).float_seconds()
  @add(@decayed(Offsets { first: items, second: items }, since))
  @add(@decayed(ramp, since + due.age))
}

fn Level.add(edit self, more: Offsets) {
  @offsets = Offsets { first: @offsets.first + more.first, second: @offsets.second + more.second }
}

fn Level.decayed(self, offsets: Offsets, seconds: F64) -> Offsets {
  age = seconds / @time_constant
  decay = (-age).exp()
  Offsets { first: offsets.first * decay, second: (offsets.second + offsets.first * age) * decay }
}
