# Reviews

## 2027-01-07, at 1f234a2
I tried README.md's examples, extreme expected drifts, a two-day call, video with targets of 2 to 8
frames, and 4,000 drawn calls with silences, loss, both kinds of read and the right drift given.
Those were fine. Then I mixed silences with late reports, coarse clocks and pauses, and found two
bugs.

The inputs are TICKET.md's calls: its settings, block n of 960 items from position 960 × n every
20 ms, and a consumer that covers to 482 and converts 480 every 10 ms, from 5 ms. A stream that's
100 ppm fast has its times divided by 1.0001. "The mute" leaves out blocks 150 to 14,999.

### Bug 1: a mute shifts the delay though the expected drift is right, if reads are late or coarse
**Input.** The producer is 500 ppm fast and the consumer 400 ppm. Every timestamp is rounded down to
10 ms, and `jitter` is 10 ms to match. The matcher is told the true drift, 99.96. Then the mute.

**Right answer.** An extra delay near 0, give or take the clock's 480 items, and nothing refused.
The drift reading is none for the whole mute, so the producer goes at the expected drift, and that
has no error (rules 16, 17 and 19). README.md's limit for long silences doesn't leave this out.

**What it did.** The extra delay reached 5,220 items (109 ms), and 32 real items were refused after
the mute. With schedules it reached 5,179. With exact timestamps it stays within 10. Also seen:
- Both clocks 400 ppm fast, and never told: 5,260 items, and 51 refused.
- A 4 ms clock with the default `jitter`, 300 and 200 ppm fast, and told: 2,655 items.
- Default settings, the producer 100 ppm fast and exact, told 100, and each read up to 20 ms late at
  random: 20 of 1,000 calls were over 480 items off, and the worst 2,885. At 25 ms, one call of
  1,000 was 5,665 short, and had an underrun. At 30 ms, which the tests use, none was over 163.

### Bug 2: pauses during silences pass for drift, with exact timestamps
**Input.** The producer is 100 ppm fast, and talks for 1 s in every 30: block n is sent if
n mod 1,500 is under 50. It pauses for 20 ms in each silence, as a microphone might on unmuting, so
block n is dated (n ÷ 1,500, rounded down) × 20 ms later. That goes on for ten minutes.

**Right answer.** A drift of 100 ppm, or none (SPEC.md and rule 4). Each pause is ten times
`jitter`, and there's one in 30 s and in 50 reports, so it's no stutter.

**What it did.** From 180 s on, the drift read -566 ppm, and that's the value that a caller would
save for the next call. When five minutes of plain silence followed, the buffer overflowed and 77
items were refused. It reads 100 without the pauses, or with the same pauses and every block sent.
Talk of 2 s does it too, with 5 ms pauses. With talk of 0.1 s, it also replaces a right estimate.

### Known gaps that could hurt, for the owner to decide
- **A link with no estimate can't survive a mute, even when it's told.** TICKET.md's case 5 with the
  mute comes up 8,678 items short, and has an underrun. With `max_trim` at 6000 it's within 90.
- **One stray position silences the call.** At 60 s, one extra block that's numbered five minutes
  ahead, so within `longest_gap`, gets every real block skipped until 360 s.
- **A consumer's pause in a silence can't be caught up.** After a 1 s pause at 290 s in the mute,
  `discard_to(target)` removes nothing. Talk resumes 95 ms late, and takes 90 s or so to drain.
- **A noisy estimate displaces a right expected drift.** Told 100, with blocks up to 8 ms late and
  five minutes of silence from 8 s, 21 of 100 calls were over 480 items off, and the worst 1,031.
  With reads up to 25 ms late and no silence, one call still read -297 for 100 after an hour.
- **A short hello isn't played.** If 80 ms of talk is followed by silence, reads wait for the target
  and covering adds nothing, so all of it is still in the buffer a minute later.
