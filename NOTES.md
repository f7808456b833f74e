# Notes

## Open questions
- **Should rule 4 win over rule 8 when few reports are punctual?** Rule 4 can be broken today, when
  short, frequent pauses are hard to tell from late reports or stalls. It's likeliest when reports
  are later than the pauses are long, and it can happen at the default settings. A false estimate
  stands until there's a better one, which may be never. In 20 runs of 20 minutes each:
  - 450 ms blocks up to 8 ms late, a 10 ms pause every 10 s and a 2 s target: 9 showed up to
    1000 ppm, and 8 still did at the end.
  - 10 ms blocks up to 20 ms late, a 4 ms pause every 3 s and a 100 ms target: 12 showed up to
    1500 ppm for a time.
  - 450 ms blocks up to 2 ms late, a 4 ms pause every 2.1 s and a 2 s target: 2 showed 1700 ppm.

  Each known way to do better makes late reports matter more. Always making the main fit wary, in
  `main_slope`, removes about a fifth of such cases, and leaves about 1 in 100 late streams that
  never pause with no estimate.
- **Should a response time of only a few blocks be refused?** It's accepted, though it breaks
  rule 7. The ratio wobbles by a few ppm at 100 blocks, and by over 100 ppm at about 20. The default
  is at least 200 blocks, if the target allows for two.
- **Should a capacity that's barely over the target be refused?** It's accepted, though the fill
  can't then average the target, so the ratio keeps the buffer overflowing. Like the response time,
  what's enough depends on the blocks, which the settings don't give.
- **What about a stall that's made up very slowly?** If it's made up no faster than the limit for a
  stutter (3 ms a second, by default), its reports are the very same as those of a pause and then a
  fast clock. When that goes on for about a quarter of the time or more, it's taken for them, as
  rules 4 and 8 ask, and shows as drift.

## Rules that must always hold
1. No item goes missing or appears from nowhere: items written plus repeats equal items read,
   dropped and still buffered.
2. No fraction of an item is lost between calls, however the stream is cut into blocks.
3. My ratio never changes faster than its limit, between reads that ask for items, and never leaves
   its range.
4. A paused stream is never mistaken for drift, however long my buffer or my response time. `jitter`
   draws the line between a pause and noise, and README.md gives the one exception, for a stutter.
   After a pause the ratio may steer the fill back to its target, but the drift may not move.
5. Nothing is dropped or repeated except where I said that it's harmless.
6. I'm never told to read an item that isn't there, or to store one that doesn't fit.
7. While both streams run, my buffer settles near its target, and block transfers don't make the
   ratio wobble.
8. Real drift is still found between the pauses.
9. Items that don't fit are refused, and count as neither written nor dropped.
10. The drift depends on my settings, timestamps and counts alone, whatever reads, overflows and
    discards do to the buffer.
11. A report of 0 items changes nothing.

## Other rules
- A read is all or nothing. Items that are left when a stream ends, short of a read or of the
  target, stay in the user's buffer.
- A read that returns none still counts as a tick of the consumer's clock, and refused items as
  ticks of the producer's. So neither should be retried.
- After a gap between reads, the ratio moves by no more than its limit allows in the time that the
  target lasts.
- The drift comes from about the last 6.4 response times of each stream. If pauses and stalls leave
  too little of that to measure, the last estimate stands.
- A stream isn't measured if its rate is further from the claimed one than the limit for a stutter.
  With a response time over 10 s, that narrows toward `max_trim`, even if both are off alike.
- Up to a 64th of the target is left owed, in either direction, before any slip is made.
- No drop takes the buffer below its target, and no repeat leaves it above. Slips go to the earliest
  harmless places.
- An underrun or a discard cancels the whole slips that are owed, and keeps the fraction.
- Items that `discard_to` removes count as dropped. Discarding to below the target makes reads wait,
  and is a discard even if there's nothing to remove. Any other call that removes nothing isn't one.
- A matcher may be used for both kinds of read, and each kind keeps its own fraction. Once
  conversions have delivered the target with no schedule between them, the whole slips that are owed
  are canceled, and the ratio steers the fill back instead.
