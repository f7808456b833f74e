# Reviews
Bugs 1, 2 and 4 have since been fixed, and so have the gaps about a stray position and about one
harmless place in each block. The owner has decided that the other findings need no change.

## 2027-01-07, at 1f234a2
I tried README.md's examples, extreme expected drifts, a two-day call, video with targets of 2 to 8
frames, and 4,000 drawn calls with silences, loss, both kinds of read and the right drift given.
Those were fine. Then I mixed silences with late reports, coarse clocks and pauses, and found two
bugs.

The inputs are TICKET.md's calls: its settings, block n of 960 items from position 960 × n every
20 ms, and a consumer that covers to 482 and converts 480 every 10 ms, from 5 ms. A stream that's
100 ppm fast has its times divided by 1.0001. "The mute" leaves out blocks 150 to 14,999.

### Bug 1: a mute shifts the delay though the expected drift is right, if reads are late or coarse
**Input.** The producer is 500 ppm fast and the consumer 400 ppm. Every timestamp is rounded down to
10 ms, and `jitter` is 10 ms to match. The matcher is told the true drift, 99.96. Then the mute.

**Right answer.** An extra delay near 0, give or take the clock's 480 items, and nothing refused.
The drift reading is none for the whole mute, so the producer goes at the expected drift, and that
has no error (rules 16, 17 and 19). README.md's limit for long silences doesn't leave this out.

**What it did.** The extra delay reached 5,220 items (109 ms), and 32 real items were refused after
the mute. With schedules it reached 5,179. With exact timestamps it stays within 10. Also seen:
- Both clocks 400 ppm fast, and never told: 5,260 items, and 51 refused.
- A 4 ms clock with the default `jitter`, 300 and 200 ppm fast, and told: 2,655 items.
- Default settings, the producer 100 ppm fast and exact, told 100, and each read up to 20 ms late at
  random: 20 of 1,000 calls were over 480 items off, and the worst 2,885. At 25 ms, one call of
  1,000 was 5,665 short, and had an underrun. At 30 ms, which the tests use, none was over 163.

### Bug 2: pauses during silences pass for drift, with exact timestamps
**Input.** The producer is 100 ppm fast, and talks for 1 s in every 30: block n is sent if
n mod 1,500 is under 50. It pauses for 20 ms in each silence, as a microphone might on unmuting, so
block n is dated (n ÷ 1,500, rounded down) × 20 ms later. That goes on for ten minutes.

**Right answer.** A drift of 100 ppm, or none (SPEC.md and rule 4). Each pause is ten times
`jitter`, and there's one in 30 s and in 50 reports, so it's no stutter.

**What it did.** From 180 s on, the drift read -566 ppm, and that's the value that a caller would
save for the next call. When five minutes of plain silence followed, the buffer overflowed and 77
items were refused. It reads 100 without the pauses, or with the same pauses and every block sent.
Talk of 2 s does it too, with 5 ms pauses. With talk of 0.1 s, it also replaces a right estimate.

### Known gaps that could hurt, for the owner to decide
- **A link with no estimate can't survive a mute, even when it's told.** TICKET.md's case 5 with the
  mute comes up 8,678 items short, and has an underrun. With `max_trim` at 6000 it's within 90.
- **One stray position silences the call.** At 60 s, one extra block that's numbered five minutes
  ahead, so within `longest_gap`, gets every real block skipped until 360 s.
- **A consumer's pause in a silence can't be caught up.** After a 1 s pause at 290 s in the mute,
  `discard_to(target)` removes nothing. Talk resumes 95 ms late, and takes 90 s or so to drain.
- **A noisy estimate displaces a right expected drift.** Told 100, with blocks up to 8 ms late and
  five minutes of silence from 8 s, 21 of 100 calls were over 480 items off, and the worst 1,031.
  With reads up to 25 ms late and no silence, one call still read -297 for 100 after an hour.
- **A short hello isn't played.** If 80 ms of talk is followed by silence, reads wait for the target
  and covering adds nothing, so all of it is still in the buffer a minute later.

## 2027-01-07, at 33e28ee
A second look at the same code, from a program that imports it. I found three more bugs. Each needs
rarer input than bugs 1 and 2, which are still open.

These were fine: 12,000 drawn streams with exact timestamps and pauses (response times from 0.1 s to
weeks, blocks up to ten minutes, uneven and lost blocks, `jitter` up to 300 ms), 2,000 drawn calls
with silences at other rates and block sizes, silences with a block every 400 ms, reads in bursts,
discards just before a mute, far and negative time origins, the demo, and the time that plain writes
and conversions take. I also drew 4,000 single stalls, and 3,000 clocks that change their rate.

The inputs are the calls described above, with a producer that's 100 ppm fast unless I say otherwise.

### Bug 3: one stall passes for drift, though it's made up faster than README.md's limit
**Input.** `response_time` is 2 s, which is 100 blocks. The producer stalls once for 50 ms, and makes
it up at 5 ms a second: a block that's due at t ≥ 60 s is late by max(0, 50 ms - 0.005 × (t - 60 s)).

**Right answer.** About 100 ppm throughout. README.md says that a stall isn't drift, unless it's made
up at 3 ms a second or less. It asks for no response time there.

**What it did.** The drift was over 100 ppm off from 67 s to 77 s, and reached 2,964 ppm. When blocks
3,600 to 9,599 weren't sent either, that reading stood through the silence, and the call came up
4,729 items short and had an underrun. Made up at 50 ms a second, the same stall reads 106 at most.
The default response time shows it less: the stall at 1.3 s, and not 60 s, reads as 401 ppm.

### Bug 4: an early mute shifts the delay if the expected drift is large, though it's exactly right
**Input.** `max_trim` is 100,000, and the consumer covers to 530. The producer is 81,250 ppm slow,
as a 44.1 kHz source is, so its times are divided by 0.91875. The matcher is told -81,250 before any
report. Timestamps are exact, and nothing pauses. Then the mute.

**Right answer.** An extra delay near 0, since the guess has no error (rules 16, 17 and 19).

**What it did.** The delay fell by 1,598 items, a third of the target, and stayed there until the mute
ended. At 88,435 ppm fast, and told so, it rose by 1,739. That's about 20 items for each 1,000 ppm,
so it's harmless at the default `max_trim`. A mute that begins at block 1,500 stays within 1 item.

### Bug 5: pauses pass for drift for a moment, after a clock changes its rate
**Input.** The target is 14,400 and the capacity 28,800, so the response time is 30 s. The producer
is 300 ppm slow until block 12,000, and 300 ppm fast from there, as a new sender might be. It pauses
for 4 ms before every 250th block. Timestamps are exact, and every block is sent.

**Right answer.** Readings from -300 to 300. Each pause is twice `jitter`, and they're 5 s apart
(rule 4). Rule 8 lets an estimate wait here, but not include the pauses.

**What it did.** The readings at 343, 344 and 345 s were under -310, and as low as -568 ppm, when the
clock had been fast for 100 s. With no pauses, or with pauses of 5 ms, none is under -300.

### More gaps that could hurt, for the owner to decide
In the first two, the program keeps one rule at the cost of another.
- **One harmless place in each block can hold the fill off its target for good.** With plain writes
  of 4,096, and schedules that mark just each block's first item, the fill averages 6,100 and not
  4,800 (rule 7). Marking every 4,201st item, which is fewer, gives 4,884. With a target of 7,600
  and a producer 100 ppm slow, it averages 6,190. The other rule is that no slip passes the target.
- **Covering past the target shifts the delay after a pause or a new sender** (rule 16), as the rules
  for placing blocks require. Covering to 9,600, a 1 s pause of the producer at 60 s got 480 real
  items refused, and added 85 ms, which took 90 s to drain. `forget_numbering()` does the same.
- **A stray position beyond `longest_gap` silences the call too, and for longer.** After one extra
  block at 60 s, numbered 1,000,000,000, every real block was skipped for the rest of the call.
  There was no underrun, and `smoothed_fill()` still read 4,799. Only `ledger` shows it.
- **The timestamps' clock doesn't cancel out in a silence.** With blocks 1,500 to 14,999 left out,
  and that clock 200 ppm faster from 60 s, as NTP may make it, the drift went from 100 to 300 ppm.
  The call came up 2,313 items short. With every block sent, it reads from 95 to 100.
- **If both streams pause in a silence, only the consumer's pause is seen.** Told 100, with both 1 s
  later from 100 s on, the mute came up 8,400 items short, and ended in an underrun. README.md's
  limit for silences doesn't name a producer's pause that's inside one.
