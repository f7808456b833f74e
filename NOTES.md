# Notes

## Open questions
- **May an estimate wait when exact timestamps look late?** A short run between two pauses, or a
  pause just as the clock changes its rate, looks like a late report. That makes no difference to a
  steady clock. But while the rate is changing, an estimate that trails it by more than a sixth of
  `jitter` in each step is then refused, and the last one stands until the next catches up. It
  happened at some time in 1.5% of drawn streams that both paused and changed rate, mostly with
  blocks of over a second. I let rule 4 win over rule 8 there too.

## Rules that must always hold
1. No item goes missing or appears from nowhere: items written plus repeats equal items read,
   dropped and still buffered.
2. No fraction of an item is lost between calls, however the stream is cut into blocks.
3. My ratio never changes faster than its limit, between reads that ask for items, and never leaves
   its range.
4. Within [README.md's limit](README.md#the-limit), a paused stream is never mistaken for drift,
   even if that leaves me with no estimate. With exact timestamps that holds however long my buffer
   or my response time, and README.md gives the one exception, for a stutter. `jitter` draws the
   line between a pause and noise. After a pause the ratio may steer the fill back to its target,
   but the drift may not move.
5. Nothing is dropped or repeated except where I said that it's harmless.
6. I'm never told to read an item that isn't there, or to store one that doesn't fit.
7. While both streams run, my buffer settles near its target, and block transfers don't make the
   ratio wobble. That needs a response time of about 100 blocks or more, and a capacity with room
   above the target for a block of each stream. Settings that fall short are still accepted.
8. With exact timestamps, and clocks within `max_trim`, real drift is found between the pauses. With
   late reports, rule 4 comes first: an estimate that's in doubt is refused, and the last one stands
   or the drift stays none.
9. Items that don't fit are refused, and count as neither written nor dropped.
10. The drift depends on my settings, timestamps and counts alone, whatever reads, overflows and
    discards do to the buffer.
11. A report of 0 items changes nothing.

## Other rules
- A read is all or nothing. Items that are left when a stream ends, short of a read or of the
  target, stay in the user's buffer.
- A read that returns none still counts as a tick of the consumer's clock, and refused items as
  ticks of the producer's. So neither should be retried.
- After a gap between reads, the ratio moves by no more than its limit allows in the time that the
  target lasts.
- The drift comes from about the last 6.4 response times of each stream. If pauses and stalls leave
  too little of that to measure, the last estimate stands.
- With a response time under 5 s, estimates are judged by the most punctual report of each tenth of
  it, and not of each half second.
- A stream isn't measured if its rate is further from the claimed one than the limit for a stutter.
  With a response time over 10 s, that narrows toward `max_trim`, even if both are off alike.
- Up to a 64th of the target is left owed, in either direction, before any slip is made.
- No drop takes the buffer below its target, and no repeat leaves it above. Slips go to the earliest
  harmless places.
- An underrun or a discard cancels the whole slips that are owed, and keeps the fraction.
- Items that `discard_to` removes count as dropped. Discarding to below the target makes reads wait,
  and is a discard even if there's nothing to remove. Any other call that removes nothing isn't one.
- A matcher may be used for both kinds of read, and each kind keeps its own fraction. Once
  conversions have delivered the target with no schedule between them, the whole slips that are owed
  are canceled, and the ratio steers the fill back instead.
