# ratematch
A producer and a consumer that claim the same rate never quite have it, as with a microphone and a
speaker that each run on their own clock. So the buffer between them slowly empties or overflows.
This package keeps that buffer near the fill that you choose.

You keep the buffer, and tell a `Matcher` the time and the number of items of each write and read.
It estimates how far the clocks differ, and gives you a gently changing ratio to
[resample](#resampling) by. For items that can't be interpolated, such as video frames, it
[schedules rare drops and repeats](#dropping-and-repeating) instead. If your blocks are numbered, it
also keeps time through [lost packets and unsent silence](#lost-packets-and-silence).

Before you rely on it, read its [limits](#limits), [what's proved](#whats-proved) and
[what's only tested](#whats-only-tested).

## Getting started
To see it at work, with a drifting clock and a pause, run `stet run demo/main.stet` in this folder.
To use it, run `stet add PATH-TO-THIS-FOLDER clocks/ratematch` in your own project. Each example
below is a whole program, so you can save it there as example.stet and run `stet run example.stet`.
Its comments show what it prints.

These words are used throughout:
- An **item** is one sample or frame, and a **block** is the items of one write or read. A
  **report** is a call that tells the matcher of one.
- The **fill** is how many items are buffered, and the **target** is the average fill to aim for.
  Blocks make the fill rise and fall around its average, which is the **sawtooth**.
- The **drift** is how much faster the producer's clock is than the consumer's, in parts per million
  (ppm). A **pause** is time that a stream loses and never makes up, and isn't drift.
- The **ratio** is how many items to take from the buffer for each one that's delivered.
- A **slip** is one item that's dropped or repeated, to follow the ratio without resampling.
- A **stand-in** is an item that you make up in place of one that's missing, such as a silent
  sample. To **cover** is to append stand-ins before a read, in case the next block doesn't come.
- A **break** is a point in the buffer where numbered items stop following on from those before
  them, as after a jump. A late item from before the latest break is skipped.
- An **underrun** is when the buffer runs out of the items that reads need. At the start, and after
  an underrun, reads are **waiting**: they return none until one of them finds the target buffered.

## Resampling
This is the package's main job. Call `write` for each block that the producer makes, and `convert`
for each one that the consumer needs.
```stet
import clocks/ratematch { Matcher, Settings }

fn main() {
  var matcher = Matcher(Settings { rate: 48_000.0, target: 960, capacity: 1920 })
  var buffer = List<F64>()
  start = Clock.monotonic()

  // Whenever the producer has a block. Items that don't fit are lost.
  block = List.filled(480, 0.5)
  for _ in 0..2 {
    stored = matcher.write(Clock.monotonic() - start, block.size)
    buffer.extend(block[..stored])
  }

  // Whenever the consumer needs one. While the buffer fills, it gets none, and plays silence.
  var out = [0.0; 256]
  if matcher.convert(Clock.monotonic() - start, out.size, lookahead: 1) is some(conversion) {
    for output in 0..out.size {
      (item, fraction) = conversion.position(output)
      out[output] = buffer[item] + (buffer[item + 1] - buffer[item]) * fraction
    }

    buffer.remove_range(0, conversion.taken)
  }

  Console.print("{out[0]}, with {matcher.ledger.buffered} left")  // 0.5, with 704 left
}
```
For a resampler of your own, use `conversion.phase` and `conversion.ratio`. The ratio is inputs per
output, so above 1 it drains the buffer. Some resamplers want its reciprocal.

## Dropping and repeating
For items that can't be interpolated, call `schedule` in place of `convert`. It only slips at places
that you say are harmless.
```stet
import clocks/ratematch { Matcher, Settings }

fn main() {
  var matcher = Matcher(Settings { rate: 25.0, target: 4, capacity: 8 })
  var buffer = List<Text>()
  for n, frame in ["title", "still", "still", "chase"] {
    if matcher.write(n * 40ms, 1) == 1 { buffer.push(frame) }
  }

  // The closure marks places, counted from the front. It's also told if it's a :drop or a :repeat.
  if matcher.schedule(125ms, 2, (place, _) => buffer[place] == "still") is some(schedule) {
    for output in 0..2 { Console.print(buffer[schedule.source(output)]) }  // title, still
    buffer.remove_range(0, schedule.taken)
  }
}
```
Given enough harmless places, the buffer's real average settles near the target, wherever they fall
in a block. So a slip may pass the target at a high or low point of the sawtooth. But slips that are
out of date, as after a pause or an overflow, stop once the average has reached it.

## Lost packets and silence
If each block says where in the stream it belongs, call `write_numbered` in place of `write`. Blocks
may then be lost, repeated or reordered, and the producer needn't send its silences.
```stet
import clocks/ratematch { Matcher, Settings }

fn receive(edit matcher: Matcher, edit buffer: List<u8>, at: Duration, position: Int, items: [u8]) {
  placement = matcher.write_numbered(at, items.size, position)
  rest = items[placement.skipped..]
  for i in 0..placement.overwriting { buffer[placement.place + i] = rest[i] }
  buffer.grow_by(placement.stand_ins, '.')
  buffer.extend(rest[placement.overwriting..][..placement.stored])
}

fn play(edit matcher: Matcher, edit buffer: List<u8>, at: Duration, count: Size) {
  // Cover for what the read needs and a drop, in case the next block is missing.
  buffer.grow_by(matcher.cover_to(count + 1), '.')
  schedule = matcher.schedule(at, count, (_, _) => false) else return
  Console.print(List.filled_by(count, output => buffer[schedule.source(output)]).utf8_lossy())
  buffer.remove_range(0, schedule.taken)
}

fn main() {
  var matcher = Matcher(Settings { rate: 1000.0, target: 8, capacity: 16, longest_gap: 2000 })
  var buffer = List<u8>()
  receive(edit matcher, edit buffer, 0ms, position: 100, "abcd")
  receive(edit matcher, edit buffer, 4ms, position: 104, "efgh")
  play(edit matcher, edit buffer, 5ms, 6)  // abcdef
  receive(edit matcher, edit buffer, 10ms, position: 112, "mnop")
  receive(edit matcher, edit buffer, 11ms, position: 108, "ij")  // It's late, and "kl" is lost.
  play(edit matcher, edit buffer, 11ms, 6)  // ghij..
  play(edit matcher, edit buffer, 17ms, 6)  // mnop..
}
```
`write_numbered` takes the position of the block's first item in the stream. That's any Int, and it
doesn't wrap, so unwrap a 32-bit RTP timestamp first. The first block goes at the buffer's end, and
starts the numbering. An item is *new* if it's past all of the numbering's positions. Items that are
left after those that you skip, overwrite with and store are refused.

- **Jumps** are looked for first. If more than `longest_gap` positions lie between the newest item
  and the block, it goes at the end, after a break, with no stand-ins.
- **Gaps.** Each position between the buffer's end and the block gets a stand-in. They only get the
  room that the whole block leaves, up to the capacity, or up to the target while reads are waiting
  (`is_filling`). If that cuts the gap short, there's a break before the block.
- **Reordering.** An item that isn't new is skipped if its place has left the buffer, or it's from
  before the numbering's start or latest break. Any other item whose place is buffered overwrites
  it, even a duplicate.
- **Pauses.** New items are never skipped. If the first one's place has left the buffer, they go at
  the end, after a break. That's an underrun, unless reads were already waiting.
- **Refused items** never get stand-ins, and there's a break after them.
- **Covering.** `cover_to(fill)` returns how many stand-ins to append before a read, and they take
  the next positions. Cover to what the read takes at the highest ratio, rounded up, plus any
  lookahead, such as 482 for 480 outputs and a lookahead of 1. Stand-ins never pass the capacity, or
  reach more than `longest_gap` past the newest item. There are none while reads are waiting, or
  without a numbering.
- **Strays.** A block with items is *far behind* if more than the capacity's worth of positions lie
  between its last item and the newest. It's skipped, and its items are counted. Once that count has
  reached the capacity, the next such block starts a new numbering. Any new item or new numbering
  clears the count. So among blocks that come in order, **one stray gets no more real items skipped
  than twice the capacity plus two blocks.**
- **A new sender** needs `forget_numbering()`, or as many of its items may be skipped as after a
  stray. A plain write that has items forgets the numbering too. The buffer and the drift stay.

Stand-ins count as written, and are read, slipped and discarded like any item. `ledger` has totals
of `stand_ins`, and of `skipped` and `overwriting` items, which don't count as written.
Numbering your writes consecutively, without covering, changes no answer.

The ratio is steered as if missing items had come on time. So within the
[limits](#limits), neither loss, silence nor how far you cover shifts the delay, which is how
long items wait in the buffer. `smoothed_fill()` counts missing items that way too, and holds while
stand-ins cover past the newest item. An item that first comes in a later block, as a redundant copy
does, isn't missing. It's late, and the delay allows for that.

### Silences and the drift
For the drift, a block is a report of as many items as it advances the newest position by, and one
that starts a numbering of just its own. But over a long silence a pause looks just like drift. So
**a silence counts as a pause if it's longer than the talk before it,** and the block after it is a
report of just its own items.

Here a silence is a gap of more than half a second, or of twice `jitter` if that's more. The talk is
the items that have come since the block that ended the last silence. With exact timestamps, talk
of three seconds and three blocks at a time gets an estimate, however long the silences.

### Long silences
A covered silence may begin at any time, and last up to `longest_gap`. While reads deliver stand-ins
for it, the ratio goes on being steered, and schedules go on slipping where you say it's harmless.
If a silence isn't covered, the ratio only finishes the move that it had begun.

Nothing says how fast a silent producer's clock runs. So it's taken to go at the last estimate of
the drift, or else at [the one that you expect](#a-drift-that-you-already-know), or with no drift.
The delay may shift by that guess's error, and is steered back afterwards.
[The limits](#in-a-silence) say by how much.

## A drift that you already know
An estimate takes several seconds to find. If you know the drift from an earlier call between the
same devices, give it to `expect_drift`.
```stet
import clocks/ratematch { Matcher, Settings }

// Takes the drift that was saved for a pair of devices, and returns the one to save now.
fn call(saved_ppm: F64?) -> F64? {
  var matcher = Matcher(Settings { rate: 48_000.0, target: 4800, capacity: 9600 })
  if saved_ppm is some(ppm) { matcher.expect_drift(ppm) }
  Console.print("starts at {F64(matcher.ratio).to_fixed(5)}")

  // A minute of a producer that's 100 ppm fast.
  for n in 0..6000 {
    _ = matcher.write(n * 9999us, 480)
    _ = matcher.convert(n * 10ms + 5ms, 480)
  }

  // A call that got no estimate leaves the saved drift as it was.
  matcher.drift_ppm() else saved_ppm
}

fn main() {
  saved_ppm = call(none)  // starts at 1.00000
  _ = call(saved_ppm)  // starts at 1.00010
}
```
`expect_drift` takes ppm, as `drift_ppm()` gives them, so save one for each direction. Until there's
an estimate, the fill is steered around it and a silent producer goes at it, for both kinds of read.
From the first estimate on it isn't used, and giving it changes nothing. It never shows in
`drift_ppm()`.

- **Give it at any time.** It replaces any earlier value, and lasts through underruns, discards and
  new numberings. During a covered silence it goes for all of that silence, so the delay that has
  built up is steered back without waiting for the producer.
- **The ratio starts there** if no read has asked for items yet. After one has, even if it returned
  none, the ratio keeps to `max_slew`, and heads there from the next block with new items or the
  next read in a covered silence. By default, 250 ppm then takes 2.5 s.
- **A value that isn't finite** fails with `NotFinite`, and changes nothing. One that's beyond
  `max_trim` counts as `max_trim`.
- **A wrong value** acts like a drift that isn't known. While there's no estimate, the fill sits off
  its target by about the error times the response time, which is 1 ms for 100 ppm by default.

## Settings
| Setting | Default | Meaning |
|-|-|-|
| `rate` | | Items per second, as both streams claim. |
| `target` | | The average fill to aim for. Allow for a block of each stream, and for late reports. |
| `capacity` | | What the buffer holds. Twice the target is usual, and it can't be under the target. Leave room above that for a block of each stream, or the ratio will keep the buffer overflowing. |
| `max_trim` | 1000 ppm | How far the ratio may be from 1. It has to be more than the drift, and than each stream's error against the timestamps' clock. |
| `max_slew` | 100 ppm/s | How fast the ratio may change. |
| `jitter` | 2 ms | How late even the most punctual reports can be, including the clock's resolution. A longer delay that's never made up is a pause. If you poll for whole blocks, add the polling period. If the drift stays none, see [Late reports](#with-late-reports). |
| `response_time` | 10 s, or 100 times as long as the target lasts if that's more | About how long it takes to correct most of an error in the fill. If it's under about 100 blocks, they make the ratio wobble. |
| `longest_gap` | The capacity | The most items in a row that may be missing from numbered writes, and get stand-ins. Make it longer than your longest silence. |

## Using it
- **Timestamps** are Durations from any origin, on one clock for both streams, and say when the
  buffer was touched. One that's before its own stream's last fails with `OutOfOrder`. Numbered
  and plain writes are one stream.
- **A report of 0 items** has to be in order too, but it changes nothing, and its timestamp isn't
  remembered. Such a read returns none if reads are waiting for a target that the buffer hasn't
  reached, and otherwise a result with no outputs that takes nothing.
- **Don't retry** a read that returned none, or items that were refused. They have already counted
  as ticks of their stream's clock.
- **Pauses** needn't be announced. After an underrun, reads return none until the buffer is back at
  its target. A backlog drains gently, or at once with `discard_to(target)`, which returns how many
  items to remove from the front.
- **Readings** are `ratio`, `drift_ppm()`, `smoothed_fill()`, `slips_owed()`, `underruns`, and the
  totals in `ledger`. The drift is none for about the first 0.7 of the response time, and until
  each stream has made at least seven reports. With late reports it may stay none, and the fill is
  steered around the expected drift, if you gave one.
- **Tasks** share the matcher along with the buffer, as tests/tasks.tests does.
- **A call** takes under 100 ns on average with 10 ms blocks, and about 500 ns with 2 s blocks, plus
  your closure while a slip is due. Numbering and covering add under 100 ns to a block, and a
  covered silence may double or triple the time of a large read. Only a schedule that has a slip
  allocates.

## Limits
All of the package's limits are here:
- [In the buffer](#in-the-buffer): what the settings need, short talk, covering and strays.
- [With exact timestamps](#with-exact-timestamps): what can pass for drift, or leave no estimate.
- [With late reports](#with-late-reports): how late they may be, and the setting that helps.
- [In a silence](#in-a-silence): what can shift the delay.

Unless it says otherwise, an example is a call of 48,000 items a second, with a target of 4,800.

### In the buffer
- **The fill only settles with suitable settings.** It needs a response time of about 100 blocks or
  more, and a capacity with room above the target for a block of each stream. Settings that fall
  short are still accepted.
- **Talk that's shorter than the target stays in the buffer while reads are waiting.** Covering adds
  nothing then, so an 80 ms hello at the start of a call isn't played until more items come.
- **Covering past the target adds delay after a producer's pause or a new numbering, and may get
  items refused.** The new items go behind the stand-ins that are already there. For example, if you
  cover to 9,600, a pause of 1 s gets 480 items refused, and adds about 85 ms that then has to
  drain.
- **Slips that are out of date can miss the target a little.** For the first second or so after a
  pause or an overflow, uneven or late blocks can put them off by about their unevenness or
  lateness.
- **Positions can't say which block is the stray.** So a run of very old blocks that's longer than
  the capacity is played, and strays that keep clearing the count keep the real blocks out.

### With exact timestamps
Apart from the exceptions below, a pause of twice `jitter` or more is left out of the drift, at any
target and response time. A shorter one may not be. To measure between pauses, it's enough that the
stream runs for three seconds and three reports at a time. A silence that's longer than the talk
before it counts as a pause, here and with late reports.
- **A stutter can pass for drift.** That's a pause in most seconds, or between most reports of a
  stream that reports less than once a second. It may pass for drift if the stream loses no more
  than `jitter` in each second's worth of items, plus `max_trim` of the time that they take. For a
  stream that reports less often, read each report for each second. What it loses is the average,
  and includes its own clock's error. By default, this *limit for a stutter* is 3 ms in each second,
  or 4 ms between reports that are 2 s apart.
- **A stall that's made up slowly can pass for drift.** A stall is a delay that's made up, and
  usually isn't taken for drift. But one that's made up no faster than the limit for a stutter has
  the very same reports as a pause and a fast clock. So it shows as drift if it goes on for about a
  quarter of the time or more. One that's somewhat faster than that limit can show too. With a
  response time of 2 s, a 50 ms stall that's made up at 5 ms a second puts the reading off for 10 s,
  by up to 2,900 ppm. If a silence begins just then, that reading stands all through it.
- **Short pauses can briefly pass for drift after a clock changes its rate.** With a response time
  of 30 s and a 4 ms pause every 5 s, a clock that goes from 300 ppm slow to 300 ppm fast later
  reads as low as -568 ppm, for 3 s. An estimate may also wait at such a time, since exact
  timestamps can look late around close pauses.
- **Short talk may get no estimate.** That goes for talk of under three seconds or three blocks
  between longer silences, even if it never pauses. A second now and then gets none.

### With late reports
Timestamps can't always tell pauses from lateness, so **an estimate that's in doubt is refused.**
The last one then stands, or the drift stays none.

The matcher keeps the most punctual report of each half second, or every report if they're further
apart, and looks at the last 64 steps from one to the next. If any of those reports was late, the
steps that are within a sixth of `jitter` of the estimate have to outnumber the rest by four. A step
that loses more than `jitter` isn't counted, since it may be a pause, and a stall counts once.

By default, 20 ms blocks that are up to 8 ms late get an estimate, and so do 450 ms blocks up to
1 ms late. At 2 ms late, those hardly ever do. A block is due when its last item is, so uneven
blocks that you report as they begin count as late.

**The limit for late reports** is this. Pauses aren't mistaken for drift if the response time is at
least 10 s and 100 blocks, as the default is, the stream's clock keeps one rate that's within
`max_trim`, and the stream fits either row. The times in brackets are for the default `jitter`.

| Each pause lasts at least | Each report is late by at most | Between pauses it runs for at least |
|-|-|-|
| Twice `jitter` (4 ms) | The shortest pause less `jitter` (8 ms for a 10 ms pause), if lateness is spread evenly and at random | Three blocks and 3 s, or three blocks and 2 s if the response time is a minute or more |
| Twice `jitter` (4 ms) | A quarter of `jitter` (0.5 ms), in any pattern | Three blocks and 3 s |

Inside the limit there may be no estimate, and noise still shows in one. But the stream puts it off
by less than 1.5 times `jitter` in its shortest run, however long its pauses are. Count a run as no
longer than a fifth of the response time, since the first estimates rest on so little. That's
300 ppm for runs of 10 s and a response time of 200 s, or 1500 ppm for a response time of 10 s.

**Outside the limit,** you'll most often get no estimate, or a right one. But some or all of the
pauses may pass for drift, up to the limit for a stutter (3000 ppm by default), and a false estimate
may stand for good. For example, with 10 ms blocks up to 20 ms late and a 4 ms pause every 3.1 s,
about 1 run of 20 minutes in 200 is more than 400 ppm off at some time. A stall counts as lateness
here. So does polling, whose lateness isn't random, so it needs the second row.

**The setting that helps is `jitter`.**
- If your pauses are too short for the limit, lower it to half of the shortest. Fewer late streams
  then get an estimate.
- If your reports are too late, raise it to four times their lateness. That fits the second row if
  your pauses are at least eight times the lateness.
- If the drift stays none, three times the lateness is usually enough to get an estimate. Count a
  coarse clock's resolution as lateness. Pauses under twice the new `jitter` may then pass for
  drift.
- No setting brings in reports that are as late as the pauses are long. A longer response time
  takes noise out of an estimate, but doesn't do that.

**Estimates can be far off when reports are very late and the response time is short,** even with no
pauses. With reports 30 ms late on average and a 5 s response time, errors of 2,000 ppm have been
seen. The default `jitter` refuses nearly all such estimates, but a wider one lets them through, so
lengthen the response time when you widen it.

**A noisy estimate, or a coarse clock's wrong one, displaces a right expected drift,** since any
estimate takes its place. For example, with a 10 ms clock, streams that are 500 and 400 ppm fast
read as no drift, so a later silence shifts the delay by 100 ppm of its length.

### In a silence
- **The delay may shift by the guess's error times the length of the silence,** and is steered back
  afterwards. For example, a drift of 100 ppm that isn't known yet adds 30 ms in five minutes. If
  that's more than the buffer has to spare, the silence ends with a gap that's cut short, or with an
  underrun.
- **A pause just before a silence can't be told from lateness.** The guess starts from how late the
  last four targets or so of items came, so the delay may be off by part of either until the
  producer is back.
- **A producer's pause inside a silence isn't seen.** Only the consumer's is, so if both streams
  pause there, the silence may end in an underrun.
- **A consumer's short pause may go unnoticed,** if it's no longer than about `jitter` plus the
  reads' lateness. The backlog from a longer one drains gently. It isn't in the buffer yet, so
  `discard_to` can't remove it.
- **Late reads and a coarse clock shift the delay a little.** The guess keeps in step with the items
  that the consumer asks for, so these errors don't add up. However long the silence, they move the
  delay by no more than about the reads' lateness, or the clock's resolution for each stream.
  `jitter` has to cover that resolution.
- **If the timestamps' clock changes its rate in a silence, that shows as drift,** since only the
  consumer is being measured. If NTP makes it 200 ppm faster, a drift of 100 ppm reads as 300, and
  the delay shifts by that error.
- **The consumer's clock has to be within `max_trim` of the timestamps' own.** Otherwise its error
  may pass for pauses and add to the guess's, whatever drift you expect. Raise `max_trim` to cover
  it.
- **A schedule that's covered to just its count has nothing to drop,** so its drops wait until the
  silence ends.
- **A very large drift can move a schedule's delay, even if it's expected.** With schedules and a
  producer that's 88,435 ppm fast, a mute moves the delay by about 425 items for a while.

## What's proved
`stet prove` shows that these hold for every input, and `stet test` runs the tests below.
- Items written plus repeats equal items read, dropped and still buffered. The totals start at 0,
  and each call changes them by just what it tells you to do. The refused total is exactly the items
  that didn't fit.
- You're never told to store more than fits, or to take or read an item that isn't buffered. That
  includes a conversion's lookahead, and the places that your closure is asked about.
- Each item of a numbered block is skipped, overwrites, is stored or is refused, and each gap and
  each call of `cover_to` gets its stand-ins, by exactly the rules above. You're never told to
  overwrite a place that isn't buffered, or to skip a new item.
- Within one numbering, no item gets two places or goes in out of order, and between breaks they're
  as far apart as their positions are.
- Whatever positions came before them, blocks that come in order have no more items skipped than
  twice the capacity plus two of the largest of them.
- A read returns none only if it lacks the items, or is waiting for the target. It waits at the
  start, after an underrun and after a discard to below the target. `underruns` counts exactly.
- Fractions of an item carry over exactly, from one conversion to the next and from one schedule to
  the next. `Conversion.position` gives the exact item, and a fraction that's under 1 and right to
  10^-15.
- `Schedule.source` gives the items in order. Each is delivered once, unless it's one that you
  marked and it's dropped, or delivered twice. A repeat that's split between two reads doesn't slip
  again.
- Slips are made just when they're due, at the earliest harmless places. Whole slips that are owed
  beyond a 64th of the target are due, as long as they don't carry the matcher's own figure for the
  average fill past the target. That this figure is right is only tested.
- An underrun or a discard cancels the whole slips that are owed, and keeps the fraction. So do
  conversions, once they've delivered the target with no schedule between them. Nothing else cancels
  any.
- The ratio stays within `max_trim`. Between any two reads that ask for items, it changes no faster
  than `max_slew`.
- Each such read moves the ratio as far as that allows toward `goal`, which is where it's heading.
  But it holds while reads are waiting, and a gap between reads counts for no longer than the target
  lasts. Nothing else moves it, except an expected drift before the first such read.
- `goal` changes only with a write that has new items, a read that gets its items when the buffer
  has only stand-ins past the newest item, or an expected drift before the first read. So in a
  silence that isn't covered, the ratio does no more than finish the move that it had begun.
- Until a read has asked for items, an expected drift within `max_trim` sets the ratio, to a
  millionth of a ppm. A value is refused just if it isn't finite. Giving a drift changes nothing if
  it's refused, or if there's an estimate.
- The drift reading depends only on the settings, each stream's timestamps, counts and positions,
  and when you forget the numbering. All that counts of a block is how many new items it has, and
  how many of its numbering are missing before them. Reads that return none and items that are
  refused still count. Covering, discards and an expected drift make no difference. Once there's a
  reading, it never goes back to none.
- A report that's out of order fails, and changes nothing. A report of 0 items changes nothing
  either, and such a read takes nothing.

The proofs stop at your buffer: they assume that you store and remove what you're told to. Those
about schedules are for a closure that marks any fixed set of places. The laws that span several
calls are in proved.stet.

**No proof says that the drift, the smoothed fill or the goal is right.** So it's only tested that
pauses aren't taken for drift, and that the fill reaches its target. The same goes for the guess at
a silent producer, which decides the slips in a silence. It's proved that only `expect_drift`
changes the expected drift. But it's only tested that the matcher keeps your latest value, steers by
it, and lets the estimate take over.

## What's checked at run time
A call panics if its settings or numbers are outside their types' ranges, if `position` or `source`
is given an output that the read doesn't have, or if a total passes 2^63 items.

## What's only tested
The smoothing, the estimate and the choice of goal use floats, and are tested on simulated clocks
with late reports, stalls and pauses:
- The estimate finds the true drift, leaves out pauses, and keeps to the limit for a stutter. That's
  tried with targets from 50 ms to 8 s and response times from 2 s to 15 minutes, for both streams
  and both kinds of read, with regular and random pauses. Pauses that fall just short of a stutter
  are tried with large blocks.
- Pauses aren't drift within the limit for late reports, and doubtful estimates are refused.
  tests/limit.tests draws streams from inside the limit, and a search of 5,000,000 of them found
  none that broke it. The worst was off by 70% of what it allows. Pauses among stalls, and other
  streams outside the limit, are only sampled.
- Pauses among silences and losses aren't drift, and the right silences count as pauses.
  tests/sparse_talk.tests draws them, with exact timestamps.
- The fill settles near its target without overshooting, most of an error is corrected in the
  response time, and blocks don't make the ratio wobble. It settles again after any mix of pauses,
  discards and kinds of read.
- Loss, silence and covering don't shift the delay or the drift. That's tried with both kinds of
  read, late reports, and uneven blocks that go missing in bursts.
- A long silence shifts the delay by no more than its limits say. The tests compare the delay with
  that when every block is sent, for silences of up to ten minutes. tests/any_silences.tests draws
  their starts and lengths, both clocks, the kind of read, how far it covers, the consumer's pauses,
  late reads and coarse timestamps. Late blocks are only sampled, in tests/long_silences.tests.
- The fill is steered around an expected drift, a silent producer goes at it, and the first estimate
  takes over from it. That's tried with both kinds of read, with right, wrong and wild values, and
  on drawn silences, with drifts of up to 9%. Giving it partway through a call or a silence is only
  sampled.
- Numbering writes consecutively, without covering, leaves the ratio and every read as they'd be
  with plain writes.
- The real average settles near the target wherever the harmless places are, and slips that are out
  of date don't carry it past. tests/harmless_places.tests draws blocks, places and pauses.
- Noise hardly adds any slips.
- `slips_owed()` is the exact debt, as a float.
